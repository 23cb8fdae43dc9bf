// Groups a year's rites into occasions, which are gatherings that have no host or invitations yet.
import ./family { Ancestor, Family, is_checked }
import ./lunar { Year }
import ./rites { Rite }
import ./rules { is_owed_a_rite, may_be_one_gathering, may_come_before, times_honored }

spec fn are_gathered(combine_same_day: Bool, occasions: [List<Rite>]) -> Bool {
  (every held in occasions { may_be_one_gathering(combine_same_day, held) })
    and every j in 0..occasions.size {
      every i in 0..j {
        may_come_before(combine_same_day, occasions[i][0], occasions[j][0])
      }
    }
}

// Returns the rites of each of this year's gatherings.
pub fn occasions_in(family: Family, year: Year) -> List<List<Rite>> {
  proved require is_checked(family)
  claim succeeds == rules.has_records_for(family, year)
  claim if succeeds {
    are_occasions(result)
      and are_due_in(year, result)
      and are_gathered(family.customs.combine_same_day, result)
  }

  claim if succeeds {
    family.head_in(year.number) is some(head) and every held in result {
      every rite in held {
        rite.day == held[0].day and rites.keeps_the_rules(family, head, year, rite)
      }
    }
  }

  claim if succeeds {
    family.head_in(year.number) is some(head) and every ancestor: Ancestor {
      result.sum(held => times_honored(held, ancestor)) == Int(
        family.ancestors.has(ancestor) and is_owed_a_rite(family, head, year.number, ancestor)
      )
    }
  }

  claim if succeeds {
    family.head_in(year.number) is some(head) and every ancestor in family.ancestors {
      if is_owed_a_rite(family, head, year.number, ancestor) {
        any held in result {
          rules.day_of_rite(family, head, year, ancestor) == held[0].day
        }
      }
    }
  }

  all = rites.of_year(family, year)
  gather(all, family.customs.combine_same_day)
}

// Returns those of the ancestors who are honored on none of these occasions.
pub fn left_out_of(occasions: [List<Rite>], ancestors: [Ancestor]) -> List<Ancestor> {
  claim result == ancestors.filter(each => occasions.sum(held => times_honored(held, each)) == 0)

  honored = Set.of(occasions.flat_map(held => held.flat_map(rite => rite.ancestors)))
  prove every each in ancestors {
    honored.has(each) == any held in occasions {
      any rite in held { rite.ancestors.has(each) }
    }
  }

  prove every each in ancestors {
    honored.has(each) == (occasions.sum(held => times_honored(held, each)) > 0)
  } by {
    honored_if_in_a_rite(occasions, each)
  }

  ancestors.filter(each => not honored.has(each))
}

proof fn honored_if_in_a_rite(occasions: [List<Rite>], ancestor: Ancestor) {
  claim occasions.sum(held => times_honored(held, ancestor)) >= 0
  claim (occasions.sum(held => times_honored(held, ancestor)) > 0) == any held in occasions {
    any rite in held { rite.ancestors.has(ancestor) }
  }
}

// No occasion is empty, and only one can be the shared rite.
pub spec fn are_occasions(occasions: [List<Rite>]) -> Bool {
  (every held in occasions { held.size > 0 }) and every j in 0..occasions.size {
    every i in 0..j {
      not (occasions[i][0].kind is :shared and occasions[j][0].kind is :shared)
    }
  }
}

// Each rite is for somebody, and is due in this year.
pub spec fn are_due_in(year: Year, occasions: [List<Rite>]) -> Bool {
  opaque
  every held in occasions {
    every rite in held { rite.ancestors.size > 0 and year.has(rite.due) }
  }
}

// Returns the rites of each gathering, in order of date. The shared rite is always a gathering of
// its own, and comes first on its day.
fn gather(all: [Rite], combine_same_day: Bool) -> List<List<Rite>> {
  proved require rites.have_different_kinds(all)
  claim every held in result {
    held.size > 0 and every rite in held { all.has(rite) and rite.day == held[0].day }
  }

  claim every ancestor: Ancestor {
    result.sum(held => times_honored(held, ancestor)) == times_honored(all, ancestor)
  }

  claim every rite in all {
    any held in result { held[0].day == rite.day }
  }

  claim are_gathered(combine_same_day, result)

  in_order = all.sorted_by(rite => (rite.day, rite.kind is not :shared))
  prove every j in 0..in_order.size {
    every i in 0..j { may_come_before(false, in_order[i], in_order[j]) }
  }

  var occasions = List<List<Rite>>()
  for at, rite in in_order {
    invariant every held in occasions {
      held.size > 0 and every each in held { all.has(each) and each.day == held[0].day }
    }

    invariant every ancestor: Ancestor {
      occasions.sum(held => times_honored(held, ancestor))
        == times_honored(in_order[..at], ancestor)
    }

    invariant every k in 0..at {
      any held in occasions { held[0].day == in_order[k].day }
    }

    invariant are_gathered(combine_same_day, occasions)
    invariant every held in occasions {
      every k in at..in_order.size { may_come_before(false, held[0], in_order[k]) }
    }

    if combine_same_day and edit occasions.last() is some(held) and can_join(held[0], rite) {
      held.push(rite)
    } else {
      occasions.push([rite])
    }
  }

  occasions
}

fn can_join(earlier: Rite, later: Rite) -> Bool {
  earlier.day == later.day and earlier.kind is not :shared
}
