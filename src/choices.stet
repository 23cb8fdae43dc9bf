// The days that the family has chosen for its rites in one lunar year.
import time { Date }
import ./family {
  Ancestor, AncestorKey, ChosenDay, Family, has_sound_choices, identity, is_choice_for,
}
import ./lunar { Day, Year }
import ./rites { Rite }
import ./rules
import ./week

// A choice that refuses its year, or the year that its date is in.
pub data UnusableChoice { choice: ChosenDay, reason: Reason }

pub type Reason =
  | not_honored
  | clashes_with(ChosenDay)
  | outside_year(first: Date, last: Date)
  | misfiled(year_of_date: Int)
  | not_movable(due: Date)
  | too_far(due: Date)
  | weekday

UnusableChoice is Shown {
  fn text(self) -> Text {
    why = match @reason {
      :not_honored => "that ancestor isn't honored in that year"
      :clashes_with(other) => "{other.date} is chosen for {other.ancestor}, who is in the same rite"
      :outside_year(first, last) => "that year runs from {first} to {last}"
      :misfiled(year) => "that day is in lunar year {year}"
      :not_movable(due) => "the rite is due on {due}, and isn't marked movable"
      :too_far(due) => "the rite is due on {due}, and has to be less than a week from that day"
      :weekday => "a movable rite has to be on a Saturday or a Sunday"
    }

    who = "{@choice.ancestor} (generation {@choice.generation})"
    "{@choice.date} can't be chosen for {who} in lunar year {@choice.year}: {why}"
  }
}

// Only the proofs keep the family and the year.
pub type Choices {
  pub readonly family: ProofOnly<Family>,
  pub readonly year: ProofOnly<Int>,
  by_ancestor: Map<AncestorKey, ChosenDay>,
}
  claim has_choices(@family, @year, @by_ancestor)

spec fn has_choices(family: Family, year: Int, by_ancestor: Map<AncestorKey, ChosenDay>) -> Bool {
  opaque
  (every key, choice in by_ancestor {
    family.chosen_days.has(choice)
      and choice.year == year
      and identity(choice.ancestor, choice.generation) == key
  })
    and every choice in family.chosen_days {
      if choice.year == year {
        by_ancestor.get(identity(choice.ancestor, choice.generation)) == choice
      }
    }
}

// Refuses a choice of one of this year's days that's filed under another year, since the plan would
// pass it over.
pub fn Choices.new(family: Family, year: Year) -> Choices fails UnusableChoice {
  proved require has_sound_choices(family)
  claim succeeds == rules.has_no_misfiled_choice(family, year)
  claim if succeeds { result.family == family and result.year == year.number }

  (first, last) = (Date.from_day_number(year.first_day), Date.from_day_number(year.last_day))
  chosen = family.chosen_days.filter(each => each.year == year.number or first <= each.date <= last)
  if chosen.first_where(each => each.year != year.number) is some(choice) {
    fail UnusableChoice { choice, reason: :misfiled(year.number) }
  }

  by_ancestor = Map.of_pairs(chosen.map(each => (each.ancestor_key(), each)))
  Choices { family: proof_only(family), year: proof_only(year.number), by_ancestor }
}

// Returns the choice for the rite that honors these ancestors. Naming any of them will do.
pub fn Choices.for_rite(self, ancestors: [Ancestor]) -> ChosenDay? fails UnusableChoice {
  spec chosen = rules.chosen_day(@family, @year, ancestors)

  claim succeeds == if chosen is some(day) { rules.keeps_choices(@family, @year, ancestors, day) }
  claim if succeeds {
    if result is some(choice) { chosen == choice.date.day_number() } else { chosen is none }
  }

  if @by_ancestor.is_empty() { return none }

  var first: ChosenDay? = none
  for at, ancestor in ancestors {
    invariant if first is some(found) {
      @family.chosen_days.has(found) and rules.applies_to(found, @year, ancestors)
    }

    invariant every k in 0..at {
      every each in @family.chosen_days {
        if each.year == @year and is_choice_for(each, ancestors[k]) {
          first is some(found) and found.date == each.date
        }
      }
    }

    choice = @by_ancestor.get(ancestor.key()) else continue
    if first is some(other) {
      if other.date != choice.date { fail UnusableChoice { choice, reason: :clashes_with(other) } }
    } else {
      first = choice
    }
  }

  first
}

pub spec fn are_all_applied(family: Family, year: Int, all: [Rite]) -> Bool {
  opaque
  every choice in family.chosen_days {
    if choice.year == year {
      any rite in all { rules.applies_to(choice, year, rite.ancestors) }
    }
  }
}

// Refuses a choice for someone who is in none of the year's rites.
pub fn Choices.check_honored(self, all: [Rite]) fails UnusableChoice {
  claim succeeds == are_all_applied(@family, @year, all)

  if @by_ancestor.is_empty() { return }

  honored = Set.of(all.flat_map(rite => rite.ancestors.map(each => each.key())))
  prove every rite in all {
    every each in rite.ancestors { each.key() returns _ }
  }

  prove every key in honored {
    any rite in all {
      any each in rite.ancestors { identity(each.name, each.generation) == key }
    }
  }

  for key, choice in @by_ancestor {
    if not honored.has(key) { fail UnusableChoice { choice, reason: :not_honored } }
  }
}

// Returns the chosen day, if the rite may be held on it. A choice overrides the custom for which
// weekend to take, but not the rules on which rites move, and how far.
pub fn allowed_day(choice: ChosenDay, year: Year, due: Day, is_movable: Bool) -> Day
    fails UnusableChoice {
  claim succeeds == rules.may_be_chosen(year, due, is_movable, choice.date.day_number())
  claim if succeeds { result == choice.date.day_number() }

  day = choice.date.day_number()
  if not year.has(day) {
    (first, last) = (Date.from_day_number(year.first_day), Date.from_day_number(year.last_day))
    fail UnusableChoice { choice, reason: :outside_year(first, last) }
  }

  due_date = Date.from_day_number(due)
  if is_movable {
    if (day - due).abs() >= 7 { fail UnusableChoice { choice, reason: :too_far(due_date) } }
    if not week.is_weekend(day) { fail UnusableChoice { choice, reason: :weekday } }
  } else if day != due {
    fail UnusableChoice { choice, reason: :not_movable(due_date) }
  }

  day
}
