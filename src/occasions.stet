// Groups a year's rites into occasions, which are gatherings that have no host or invitations yet.
import ./family { Ancestor }
import ./rites { Rite }
import ./rules { may_be_one_gathering, may_come_before, times_honored }

spec fn are_gathered(combine_same_day: Bool, occasions: [List<Rite>]) -> Bool {
  (every held in occasions { may_be_one_gathering(combine_same_day, held) })
    and every j in 0..occasions.size {
      every i in 0..j {
        may_come_before(combine_same_day, occasions[i][0], occasions[j][0])
      }
    }
}

// Returns the rites of each gathering, in order of date. The shared rite is always a gathering of
// its own, and comes first on its day.
pub fn gather(all: [Rite], combine_same_day: Bool) -> List<List<Rite>> {
  proved require rites.have_different_kinds(all)
  claim every held in result {
    held.size > 0 and every rite in held { all.has(rite) and rite.day == held[0].day }
  }

  claim every ancestor: Ancestor {
    result.sum(held => times_honored(held, ancestor)) == times_honored(all, ancestor)
  }

  claim every rite in all {
    any held in result { held[0].day == rite.day }
  }

  claim are_gathered(combine_same_day, result)

  in_order = all.sorted_by(rite => (rite.day, rite.kind is not :shared))
  prove every j in 0..in_order.size {
    every i in 0..j { may_come_before(false, in_order[i], in_order[j]) }
  }

  var occasions = List<List<Rite>>()
  for at, rite in in_order {
    invariant every held in occasions {
      held.size > 0 and every each in held { all.has(each) and each.day == held[0].day }
    }

    invariant every ancestor: Ancestor {
      occasions.sum(held => times_honored(held, ancestor))
        == times_honored(in_order[..at], ancestor)
    }

    invariant every k in 0..at {
      any held in occasions { held[0].day == in_order[k].day }
    }

    invariant are_gathered(combine_same_day, occasions)
    invariant every held in occasions {
      every k in at..in_order.size { may_come_before(false, held[0], in_order[k]) }
    }

    if combine_same_day and edit occasions.last() is some(held) and can_join(held[0], rite) {
      held.push(rite)
    } else {
      occasions.push([rite])
    }
  }

  occasions
}

fn can_join(earlier: Rite, later: Rite) -> Bool {
  earlier.day == later.day and earlier.kind is not :shared
}
