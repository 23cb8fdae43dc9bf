// Groups a year's rites into occasions, which are gatherings that have no host or invitations yet.
import ./family { Ancestor, Family, is_checked }
import ./lunar { Day, Year }
import ./rites { Rite }
import ./rules { is_owed_a_rite, may_be_one_gathering, may_come_before, times_honored }

// Either the shared rite, or one or more rites at home that are held together.
pub type Occasion {
  pub readonly day: Day,
  pub readonly is_shared: Bool,
  pub readonly rites: List<Rite>,
}
  claim @rites.size > 0
  claim every rite in @rites { rite.day == @day and (rite.kind is :shared) == @is_shared }

fn Occasion.new(take rite: Rite) -> Occasion {
  Occasion { day: rite.day, is_shared: rite.kind is :shared, rites: [rite] }
}

fn Occasion.can_take(self, rite: Rite) -> Bool {
  rite.day == @day and not @is_shared and rite.kind is not :shared
}

// All of a year's occasions, in the order in which they're printed and get their hosts.
pub type Agenda {
  pub readonly year: Year,
  pub readonly occasions: List<Occasion>,
  pub readonly shared_at: Size?,  // This is the shared rite's position, if it's held this year.

  // The same rites before they're gathered, in the order that any gathering would have them in.
  pub readonly rites: List<Rite>,
}
  claim if @shared_at is some(at) { at < @occasions.size }
  claim every at, occasion in @occasions { occasion.is_shared == (@shared_at == at) }
  claim every rite in @rites { @year.has(rite.due) and is_held_among(@occasions, rite) }

pub spec fn is_held_among(occasions: [Occasion], rite: Rite) -> Bool {
  any occasion in occasions {
    occasion.day == rite.day and occasion.is_shared == (rite.kind is :shared)
  }
}

spec fn are_gathered(combine_same_day: Bool, occasions: [Occasion]) -> Bool {
  (every occasion in occasions { may_be_one_gathering(combine_same_day, occasion.rites) })
    and every j in 0..occasions.size {
      every i in 0..j {
        may_come_before(combine_same_day, occasions[i].rites[0], occasions[j].rites[0])
      }
    }
}

pub fn agenda_for(family: Family, year: Year) -> Agenda {
  proved require is_checked(family)
  claim succeeds == rules.has_records_for(family, year)
  claim if succeeds {
    result.year == year and are_gathered(family.customs.combine_same_day, result.occasions)
  }

  claim if succeeds {
    family.head_in(year.number) is some(head) and every occasion in result.occasions {
      every rite in occasion.rites { rites.keeps_the_rules(family, head, year, rite) }
    }
  }

  claim if succeeds {
    family.head_in(year.number) is some(head) and every ancestor: Ancestor {
      result.occasions.sum(occasion => times_honored(occasion.rites, ancestor)) == Int(
        family.ancestors.has(ancestor) and is_owed_a_rite(family, head, year.number, ancestor)
      )
    }
  }

  claim if succeeds {
    family.head_in(year.number) is some(head) and every ancestor in family.ancestors {
      if is_owed_a_rite(family, head, year.number, ancestor) {
        any occasion in result.occasions {
          rules.day_of_rite(family, head, year, ancestor) == occasion.day
        }
      }
    }
  }

  claim if succeeds {
    family.head_in(year.number) is some(head) and every occasion in result.occasions {
      any ancestor in family.ancestors {
        is_owed_a_rite(family, head, year.number, ancestor)
          and rules.day_of_rite(family, head, year, ancestor) == occasion.day
      }
    }
  }

  claim if succeeds {
    every occasion in result.occasions {
      every rite in occasion.rites {
        rules.passes_over_no_choice(family, year, rite.ancestors, occasion.day)
      }
    }
  }

  all = rites.of_year(family, year)
  occasions = gather(all, family.customs.combine_same_day)
  prove every occasion in occasions {
    occasion.rites[0].ancestors.has(occasion.rites[0].ancestors[0])
  }

  Agenda {
    year,
    shared_at: occasions.find_where(occasion => occasion.is_shared),
    occasions,
    rites: all,
  }
}

// Returns those of the ancestors who are honored on none of these occasions.
pub fn left_out_of(occasions: [Occasion], ancestors: [Ancestor]) -> List<Ancestor> {
  claim result
    == ancestors.filter(each => occasions.sum(occasion => times_honored(occasion.rites, each)) == 0)

  honored = Set.of(occasions.flat_map(occasion => occasion.rites.flat_map(rite => rite.ancestors)))
  prove every each in ancestors {
    honored.has(each) == any occasion in occasions {
      any rite in occasion.rites { rite.ancestors.has(each) }
    }
  }

  prove every each in ancestors {
    honored.has(each) == (occasions.sum(occasion => times_honored(occasion.rites, each)) > 0)
  } by {
    honored_if_in_a_rite(occasions, each)
  }

  ancestors.filter(each => not honored.has(each))
}

proof fn honored_if_in_a_rite(occasions: [Occasion], ancestor: Ancestor) {
  spec times = occasions.sum(occasion => times_honored(occasion.rites, ancestor))

  claim times >= 0
  claim (times > 0) == any occasion in occasions {
    any rite in occasion.rites { rite.ancestors.has(ancestor) }
  }
}

// Returns the occasions in order of date. The shared rite is always one of its own, and comes first
// on its day.
fn gather(all: [Rite], combine_same_day: Bool) -> List<Occasion> {
  proved require rites.have_different_kinds(all)
  claim every occasion in result {
    every rite in occasion.rites { all.has(rite) }
  }

  claim every ancestor: Ancestor {
    result.sum(occasion => times_honored(occasion.rites, ancestor)) == times_honored(all, ancestor)
  }

  claim every rite in all { is_held_among(result, rite) }

  claim are_gathered(combine_same_day, result)

  sorted = all.sorted_by(rite => (rite.day, rite.kind is not :shared))
  spec in_order = sorted
  prove every j in 0..in_order.size {
    every i in 0..j { may_come_before(false, in_order[i], in_order[j]) }
  }

  var occasions = List<Occasion>()
  for at, rite in take sorted {
    invariant every occasion in occasions {
      every each in occasion.rites { all.has(each) }
    }

    invariant every ancestor: Ancestor {
      occasions.sum(occasion => times_honored(occasion.rites, ancestor))
        == times_honored(in_order[..at], ancestor)
    }

    invariant every k in 0..at { is_held_among(occasions, in_order[k]) }

    invariant are_gathered(combine_same_day, occasions)
    invariant every occasion in occasions {
      every k in at..in_order.size { may_come_before(false, occasion.rites[0], in_order[k]) }
    }

    if combine_same_day and edit occasions.last() is some(last) and last.can_take(rite) {
      last.rites.push(rite)
    } else {
      occasions.push(Occasion(rite))
    }
  }

  occasions
}
