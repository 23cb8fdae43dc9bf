import time
import ./samples { jong_han, kims, korean_table, lady_yi, sang_ro, yeong_su, yong_gyun }

fn rites_of(family: Family, year: Int) -> List<Rite> { of_year(family, korean_table().year(year)) }

// Returns the rite in which the example's ancestor at this position is honored.
fn rite_for(family: Family, year: Int, position: Int) -> Rite {
  rites_of(family, year).first_where(rite => rite.ancestors.has(family.ancestors[position]))
    else panic("the ancestor is honored")
}

fn held_on(family: Family, year: Int, position: Int) -> Text {
  "{time.Date.from_day_number(rite_for(family, year, position).day)}"
}

test "a new head moves the oldest generation at home into the shared rite" {
  expect rite_for(kims(), 2027, yong_gyun).kind == :own("Kim Yong-gyun", 24)

  shared = rite_for(kims(), 2028, yong_gyun)
  expect shared.kind == :shared
  expect shared.ancestors.map(ancestor => ancestor.generation) == [22, 23, 24]
}

// Rule 18
test "the shared rite is never on the eve, and only moves if it's marked" {
  var family = kims()
  expect held_on(family, 2027, sang_ro) == "2027-11-13"
  family.shared_rite.movable = false
  expect held_on(family, 2027, sang_ro) == "2027-11-12"
}

// Rule 18
test "there's no shared rite until someone is in it" {
  var family = kims()
  family.ancestors.remove_range(0, yong_gyun)
  expect not rites_of(family, 2027).any(rite => rite.kind is :shared)
}

// Rule 19
test "a combined rite is on the first ancestor's date, and only moves if all are movable" {
  var family = kims()
  expect held_on(family, 2027, each(jong_han, lady_yi)) == "2027-09-19"
  family.ancestors[each(jong_han, lady_yi)].movable = false
  expect held_on(family, 2027, each(jong_han, lady_yi)) == "2027-09-21"
}

// Rule 19
test "a combined rite passes to the next ancestor's date when the first joins the shared rite" {
  var family = kims()
  family.ancestors[yong_gyun].combined_rite = family.ancestors[jong_han].combined_rite
  expect rite_for(family, 2027, lady_yi).date == MonthDay { month: 3, day: 30 }
  expect rite_for(family, 2028, lady_yi).date == MonthDay { month: 8, day: 22 }
}

// Rule 19, Rule 23
test "a combined rite is one rite however its name was typed, and goes by the first spelling" {
  // Korean syllables can be stored whole or as their letters, and look the same either way.
  (first, second) = each(
    ("합사", "\u{1112}\u{1161}\u{11b8}\u{1109}\u{1161}"),
    ("Elders", "Elders "),
    ("Elders", "elders"),
  )

  var family = kims()
  for position in yong_gyun..=lady_yi { family.ancestors[position].combined_rite = first }
  for position in each(jong_han, lady_yi)..=lady_yi {
    family.ancestors[position].combined_rite = second
  }

  rite = rite_for(family, 2027, lady_yi)
  expect rite.ancestors == family.ancestors[yong_gyun..=lady_yi]
  expect rite.kind == :combined(first)
}

test "rites begin with the first anniversary" {
  var family = kims()
  expect not rites_of(family, each(2025, 2026)).any(rite => rite.kind is :own("Kim Yeong-su", _))
  expect held_on(family, 2027, yeong_su) == "2027-11-28"

  family.ancestors[yeong_su].memorial = MonthDay { month: 1, day: 1 }
  expect held_on(family, 2026, yeong_su) == "2027-02-06"
  family.customs.on_eve = false
  expect not rites_of(family, 2026).any(rite => rite.kind is :own("Kim Yeong-su", _))
}

// Rule 14, Rule 19
test "a record that a year needs is never guessed" {
  var family = kims()
  family.ancestors[yong_gyun].memorial = none
  expect rites_of(family, 2027) fails MissingRecord.memorial("Kim Yong-gyun", 2027)
  expect rite_for(family, 2028, yong_gyun).kind == :shared

  _ = family.heads.remove(0)
  expect rites_of(family, 2027) fails MissingRecord.head(2027)
}
