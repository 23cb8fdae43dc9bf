// Plans for a death on New Year's Day, in a family that holds its rites on the eve.
import ./customs { LeapMonth }
import ./family { Ancestor, Family, SharedRite }
import ./lunar { MonthDay, Table }
import ./notice { Holidays }
import ./plan
import ./report
import ./samples { date, kims, korean_table }

const new_years_day = MonthDay { month: 1, day: 1 }
const leap_new_years_day = MonthDay { month: 1, day: 1, leap: true }

fn kim(month: Int, day: Int) -> Ancestor {
  Ancestor { name: "Kim", generation: 26, memorial: MonthDay { month, day } }
}

fn yi() -> Ancestor {
  Ancestor { name: "Yi", generation: 26, memorial: new_years_day, died_in: 2027 }
}

fn alone(ancestor: Ancestor) -> Family { Family { ..kims(), ancestors: [ancestor] } }

fn combined(ancestors: [Ancestor]) -> Family {
  Family { ..kims(), ancestors: ancestors.map(each => Ancestor { ..each, combined_rite: "Both" }) }
}

// Returns the printed plan on one line, without its heading, hosts and deadlines.
fn outline(family: Family, year: Int, months: Table = korean_table()) -> Text {
  holidays = Holidays { from: date("2026-01-01"), through: date("2030-12-31"), days: Map() }
  report.text(family.name, plan.for_year(months, holidays, family, year))
    .lines()[2..]
    .filter(line => not line.is_blank() and not line.contains("Invite by"))
    .map(line => line.cut_text(" (").0.trim())
    .join("; ")
}

fn waiting(names: Str) -> Text { "; Rites not yet begun:; {names}" }

test "she isn't honored on the day of her death, in a combined rite for 1/2" {
  family = combined([kim(1, 2), yi()])
  expect outline(family, 2027)
    == `Sun 2027-02-07; Combined rite "Both" for 1/2; Kim` + waiting("Yi")
  expect outline(family, 2028) == `Thu 2028-01-27; Combined rite "Both" for 1/2; Kim; Yi`
}

// Rule 20
test "until she's honored, she doesn't keep a combined rite from moving" {
  family = combined([Ancestor { ..kim(3, 3), movable: true }, yi()])
  expect outline(family, 2027)
    == `Sat 2027-04-10; Combined rite "Both" for 3/3, moved from Thu 2027-04-08; Kim`
      + waiting("Yi")
  expect outline(family, 2028) == `Mon 2028-03-27; Combined rite "Both" for 3/3; Kim; Yi`
}

// Rule 7
test "if she's listed first, a combined rite goes by her date from the year of her death" {
  family = combined([yi(), kim(3, 3)])
  expect outline(family, 2026)
    == `Sat 2026-04-18; Combined rite "Both" for 3/3; Kim` + waiting("Yi")
  expect outline(family, 2027) == `Wed 2028-01-26; Combined rite "Both" for 1/1; Yi; Kim`
}

test "she joins a combined rite for 1/1 in the year of her death" {
  expect outline(combined([kim(1, 1), yi()]), 2027)
    == `Wed 2028-01-26; Combined rite "Both" for 1/1; Kim; Yi`
}

test "she joins the shared rite in the year after her death, whatever its date" {
  var family = alone(yi())
  family.customs.generations_at_home = 0
  expect outline(family, 2027) == "No gatherings." + waiting("Yi")
  expect outline(family, 2028)
    == "Sat 2028-12-02; Shared rite for 10/15, moved from Thu 2028-11-30; Yi"

  family.shared_rite.date = new_years_day
  expect outline(family, 2027) == "No gatherings." + waiting("Yi")
}

test "an ancestor who isn't honored at home that year doesn't decide whether she is" {
  absent = each(
    Ancestor { ..kim(3, 3), died_in: 2027 },
    Ancestor { ..kim(3, 3), died_in: 2028 },
    Ancestor { ..kim(3, 3), generation: 20 },
  )
  listed = if absent.died_in is none { "" } else { waiting("Kim") }
  expect outline(combined([absent, yi()]), 2027)
    .ends_with(`Wed 2028-01-26; Combined rite "Both" for 1/1; Yi` + listed)

  not_yet_dead = Ancestor { ..yi(), name: "Pak", died_in: 2028 }
  expect outline(combined([not_yet_dead, kim(1, 2), yi()]), 2027)
    == `Sun 2027-02-07; Combined rite "Both" for 1/2; Kim` + waiting("Pak; Yi")
}

test "she doesn't join a rite for another date that happens to end the year" {
  // The last month of 2028 is short, so its 30th is the next New Year's Day.
  var family = combined([kim(12, 30), Ancestor { ..yi(), died_in: 2028 }])
  family.customs.missing_thirtieth = :next_day
  expect outline(family, 2028)
    == `Mon 2029-02-12; Combined rite "Both" for 12/30; Kim` + waiting("Yi")
}

// Rule 21.
// Such a rite doesn't wait for the first anniversary.
test "a death at the year's end joins a combined rite in the next, however early that's held" {
  widow = Ancestor { ..yi(), memorial: MonthDay { month: 12, day: 30 } }
  expect outline(combined([kim(1, 2), widow]), 2028)
    == `Thu 2028-01-27; Combined rite "Both" for 1/2; Kim; Yi`
}

// The example's table, with 2028 repeating month 1 and not month 5. Leap 1 begins on 2028-02-25.
fn leap_table() -> Table {
  var months = copy korean_table().months, position = 0
  for edit month in months {
    if month.year != 2028 { continue }
    month.number = max(position, 1)
    month.leap = position == 1
    position += 1
  }

  Table.new(months)
}

// Rule 7
test "a death on leap 1/1 is honored on the eve of its first anniversary" {
  var family = alone(Ancestor { ..yi(), memorial: leap_new_years_day, died_in: 2028 })
  family.customs.leap_month = each(LeapMonth.all)
  expect outline(family, 2027, leap_table()) == "No gatherings." + waiting("Yi")
  expect outline(family, 2028, leap_table()) == "Mon 2029-02-12; Rite for leap 1/1; Yi"
  expect outline(family, 2029, leap_table()) == "Sat 2030-02-02; Rite for leap 1/1; Yi"
}

test "an older death on leap 1/1 ends every year, even one that repeats month 1" {
  var family = alone(Ancestor { ..yi(), memorial: leap_new_years_day, died_in: none })
  family.customs.leap_month = each(LeapMonth.all)
  expect outline(family, 2027, leap_table()) == "Wed 2028-01-26; Rite for leap 1/1; Yi"
  expect outline(family, 2028, leap_table()) == "Mon 2029-02-12; Rite for leap 1/1; Yi"
  expect outline(family, 2029, leap_table()) == "Sat 2030-02-02; Rite for leap 1/1; Yi"
}

test "leap 1/1 counts as 1/1 in a combined rite, for the one who has died and for the first listed" {
  date = each(new_years_day, leap_new_years_day)
  widow = Ancestor { ..yi(), memorial: each(new_years_day, leap_new_years_day), died_in: 2028 }
  expect outline(combined([Ancestor { ..kim(1, 1), memorial: date }, widow]), 2028, leap_table())
    == "Mon 2029-02-12; Combined rite \"Both\" for {date}; Kim; Yi"
  expect outline(combined([kim(1, 2), widow]), 2028, leap_table())
    == `Thu 2028-01-27; Combined rite "Both" for 1/2; Kim` + waiting("Yi")
}

// Rule 18
test "leap 1/2 keeps to the leap month, and so does leap 1/1 if it isn't taken on the eve" {
  var family = alone(Ancestor { ..yi(), memorial: leap_new_years_day, died_in: none })
  family.customs.on_eve = false
  expect outline(family, 2028, leap_table()) == "Fri 2028-02-25; Rite for leap 1/1; Yi"

  family.customs.on_eve = true
  family.ancestors[0].memorial = MonthDay { month: 1, day: 2, leap: true }
  expect outline(family, 2028, leap_table()) == "Fri 2028-02-25; Rite for leap 1/2; Yi"

  family.customs.generations_at_home = 0
  family.shared_rite = SharedRite { date: leap_new_years_day }
  expect outline(family, 2028, leap_table()) == "Fri 2028-02-25; Shared rite for leap 1/1; Yi"
}
