// Decides which rites a lunar year has, who is honored in each, and on what day.
part proofs/rites

import unicode
import ./choices { Choices, allowed_day, are_all_applied }
import ./customs { is_new_year }
import ./family { Ancestor, Family, Head, have_rite_keys, is_checked }
import ./lunar { Day, MonthDay, Year }
import ./rules {
  follows_customs, has_its_company, is_near_anniversary, is_owed_a_rite, moves_only_if_marked,
  sorts_generations, times_honored,
}

pub type Kind = shared | combined(name: Text) | own(name: Text, generation: Int)

// Two kinds are the same rite if their keys are equal, however a combined rite's name was typed.
fn Kind.key(self) -> Kind {
  if self is :combined(name) { :combined(unicode.name_key(name)) } else { self }
}

pub data Rite {
  kind: Kind,
  ancestors: List<Ancestor>,  // They're in the order of the family's records.
  date: MonthDay,             // This is the memorial date, or the shared rite's date.
  due: Day,                   // This is the day that the customs give.
  day: Day,                   // The rite is held on this day, which differs if it has moved.
}

pub type MissingRecord = head(year: Int) | memorial(name: Text, year: Int)

MissingRecord is Shown {
  fn text(self) -> Text {
    match self {
      :head(year) => "the family lists no head for lunar year {year}"
      :memorial(name, year) => "{name} has a rite at home in {year}, but no memorial date"
    }
  }
}

// Only a rite at home is held on the eve, and the eve of 1/1 is the last day of the year before.
fn has_new_years_eve(family: Family, head: Head, ancestor: Ancestor) -> Bool {
  family.customs.on_eve
    and ancestor.memorial is some(date)
    and is_new_year(date)
    and kind_for(family, head, ancestor) is not :shared
}

fn died_before(ancestor: Ancestor, year: Int) -> Bool {
  died_in = ancestor.died_in else return true
  died_in < year
}

// Rites begin with the first anniversary. Its eve is still in the year of a death on 1/1.
fn may_be_honored(family: Family, head: Head, ancestor: Ancestor, year: Int) -> Bool {
  died_before(ancestor, year)
    or (ancestor.died_in == year and has_new_years_eve(family, head, ancestor))
}

// A rite goes by the first of those who may be honored in it. Unless that puts it on the eve of
// 1/1, it would come too soon for any who died this year, so they wait for the next.
fn honored_among(family: Family, head: Head, year: Int, candidates: [Ancestor]) -> List<Ancestor> {
  require candidates.size > 0
  proved require every ancestor in candidates {
    candidates == rules.candidates_with(family, head, year, ancestor)
  }

  claim result.size > 0 and result[0] == candidates[0]
  claim result == candidates.filter(ancestor => is_owed_a_rite(family, head, year, ancestor))
  claim every wanted: Ancestor {
    result.sum(ancestor => Int(ancestor == wanted))
      == if is_owed_a_rite(family, head, year, wanted) {
        candidates.sum(ancestor => Int(ancestor == wanted))
      } else {
        0
      }
  } by {
    count_of_filtered(candidates, ancestor => is_owed_a_rite(family, head, year, ancestor), wanted)
  }

  claim every ancestor in result { result == rules.company_of(family, head, year, ancestor) } by {
    a_company_is_its_owed_candidates(family, head, year, ancestor)
  }

  ends_the_year = has_new_years_eve(family, head, candidates[0])
  candidates.filter(ancestor => ends_the_year or died_before(ancestor, year))
}

fn kind_for(family: Family, head: Head, ancestor: Ancestor) -> Kind {
  if head.generation - ancestor.generation > family.customs.generations_at_home { return :shared }
  if ancestor.combined_rite is some(name) { return :combined(name) }
  :own(ancestor.name, ancestor.generation)
}

fn may_move(family: Family, rite: Rite) -> Bool {
  if rite.kind is :shared { return family.shared_rite.movable }
  rite.ancestors.all(each => each.movable)
}

// Returns the day on which the rite would be held if the family had chosen none.
pub fn unchosen_day(family: Family, year: Year, rite: Rite) -> Day {
  require year.has(rite.due)

  if not may_move(family, rite) { return rite.due }
  family.customs.weekend_day(year, rite.due)
}

fn schedule(
  family: Family,
  year: Year,
  choices: Choices,
  take kind: Kind,
  take ancestors: List<Ancestor>,
) -> Rite {
  require ancestors.size > 0
  proved require choices.family == family, choices.year == year.number
  claim succeeds == (rules.day_for(family, year, old kind is :shared, old ancestors) is not none)
  claim if succeeds {
    result.kind == old kind
      and result.ancestors == old ancestors
      and year.has(result.due)
      and year.has(result.day)
      and moves_only_if_marked(family, year.number, result)
      and rules.keeps_choices(family, year.number, result.ancestors, result.day)
      and follows_customs(family, year, result)
      and rules.day_for(family, year, result.kind is :shared, result.ancestors) == result.day
      and is_near_anniversary(year, result.date, rules.is_on_eve(family, result), result.due)
  }

  (date, on_eve) = if kind is :shared {
    (family.shared_rite.date, false)
  } else {
    first = ancestors[0]
    memorial = first.memorial else fail MissingRecord.memorial(first.name, year.number)
    (memorial, family.customs.on_eve)
  }

  due = family.customs.due_day(year, date, on_eve)
  var rite = Rite { kind, ancestors, date, due, day: due }
  rite.day = if choices.for_rite(rite.ancestors) is some(choice) {
    allowed_day(choice, year, due, may_move(family, rite))
  } else {
    unchosen_day(family, year, rite)
  }

  rite
}

pub spec fn keeps_the_rules(family: Family, head: Head, year: Year, rite: Rite) -> Bool {
  year.has(rite.due)
    and year.has(rite.day)
    and moves_only_if_marked(family, year.number, rite)
    and rules.keeps_choices(family, year.number, rite.ancestors, rite.day)
    and follows_customs(family, year, rite)
    and is_near_anniversary(year, rite.date, rules.is_on_eve(family, rite), rite.due)
    and rules.honors_nobody_too_soon(family, year, rite)
    and sorts_generations(family, head, rite)
    and has_its_company(family, head, year.number, rite)
    and rite.ancestors.size > 0
    and every ancestor in rite.ancestors {
      family.ancestors.has(ancestor)
        and is_owed_a_rite(family, head, year.number, ancestor)
        and rules.day_of_rite(family, head, year, ancestor) == rite.day
    }
}

pub spec fn have_different_kinds(rites: [Rite]) -> Bool {
  every j in 0..rites.size {
    every i in 0..j { rites[i].kind != rites[j].kind }
  }
}

// Returns the year's rites, in the order in which the records first name an ancestor of each.
pub fn of_year(family: Family, year: Year) -> List<Rite> {
  proved require is_checked(family)
  claim succeeds == rules.has_records_for(family, year)
  claim if succeeds {
    family.head_in(year.number) is some(head) and every ancestor in family.ancestors {
      if is_owed_a_rite(family, head, year.number, ancestor) {
        any rite in result { rite.ancestors.has(ancestor) }
      }
    }
  }

  claim if succeeds {
    family.head_in(year.number) is some(head) and every ancestor: Ancestor {
      times_honored(result, ancestor) == Int(
        family.ancestors.has(ancestor) and is_owed_a_rite(family, head, year.number, ancestor)
      )
    }
  }

  claim if succeeds {
    family.head_in(year.number) is some(head)
      and every rite in result { keeps_the_rules(family, head, year, rite) }
  }

  claim if succeeds { have_different_kinds(result) }

  head = family.head_in(year.number) else fail MissingRecord.head(year.number)
  prove every ancestor in family.ancestors { kind_for(family, head, ancestor).key() returns _ }
  candidates = family.ancestors.filter(each => may_be_honored(family, head, each, year.number))
  groups = candidates.group_by(ancestor => kind_for(family, head, ancestor).key())
  spec entries = groups.entry_list()
  prove every group in entries {
    every ancestor in group.value {
      family.ancestors.has(ancestor) and kind_for(family, head, ancestor).key() == group.key
    }
  }

  prove every group in entries {
    every ancestor in group.value {
      group.value == rules.candidates_with(family, head, year.number, ancestor)
    }
  } by {
    a_kind_is_a_company(family, head, year.number, ancestor, group.key)
  }

  prove every wanted: Ancestor {
    entries.sum(group => group.value.sum(ancestor => Int(ancestor == wanted)))
      == candidates.sum(ancestor => Int(ancestor == wanted))
  } by {
    sum_by_groups(
      candidates,
      ancestor => kind_for(family, head, ancestor).key(),
      groups,
      ancestor => Int(ancestor == wanted),
    )
  }

  prove every ancestor in candidates {
    any group in entries { group.value.has(ancestor) }
  }

  choices = Choices(family, year)
  var rites = List<Rite>()
  for at, group in groups.entry_list() {
    invariant every wanted: Ancestor {
      times_honored(rites, wanted)
        == if is_owed_a_rite(family, head, year.number, wanted) {
          entries[..at].sum(done => done.value.sum(ancestor => Int(ancestor == wanted)))
        } else {
          0
        }
    }

    invariant every rite in rites { keeps_the_rules(family, head, year, rite) }

    invariant rites.size == at and every k in 0..at { rites[k].kind.key() == entries[k].key }

    invariant every k in 0..at {
      every ancestor in entries[k].value {
        if is_owed_a_rite(family, head, year.number, ancestor) { rites[k].ancestors.has(ancestor) }
      }
    }

    honored = honored_among(family, head, year.number, group.value)
    prove every ancestor in honored {
      group.value.has(ancestor) and is_owed_a_rite(family, head, year.number, ancestor)
    }

    prove every ancestor in honored {
      rules.day_of_rite(family, head, year, ancestor)
        == rules.day_for(family, year, group.key is :shared, honored)
    }

    prove honored.has(honored[0])
    rite = schedule(family, year, choices, kind_for(family, head, honored[0]), honored)
    prove rules.honors_nobody_too_soon(family, year, rite)
    prove keeps_the_rules(family, head, year, rite)
    rites.push(rite)
  }

  prove every wanted: Ancestor {
    candidates.sum(ancestor => Int(ancestor == wanted)) == candidates.count_of(wanted)
  }

  prove every k in 0..entries.size {
    every ancestor in entries[k].value {
      if is_owed_a_rite(family, head, year.number, ancestor) {
        any rite in rites { rite.ancestors.has(ancestor) }
      }
    }
  }

  // This step and the next spare the prover a long search.
  prove every ancestor in candidates {
    if is_owed_a_rite(family, head, year.number, ancestor) {
      any rite in rites { rite.ancestors.has(ancestor) }
    }
  }

  prove every ancestor in candidates {
    if is_owed_a_rite(family, head, year.number, ancestor) {
      rules.day_of_rite(family, head, year, ancestor) is not none
    }
  }

  proof applied_if_honored(family, head, year.number, rites)
  choices.check_honored(rites)
  rites
}
