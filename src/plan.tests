import time
import ./family { Head, SharedRite }
import ./samples { date, day, hosts_in, kims, korean_holidays, korean_table, plan_for, yong_gyun }

// Gives each gathering's date, and the number of its rites.
fn outline(family: Family, year: Int) -> List<(Text, Int)> {
  plan_for(family, year).gatherings
    .map(each => ("{time.Date.from_day_number(each.day)}", each.rites.size))
}

test "a missing thirtieth can bring two rites together, if the family combines them" {
  var family = kims()
  expect outline(family, 2027) == [
    ("2027-05-04", 2),
    ("2027-06-13", 1),
    ("2027-09-19", 1),
    ("2027-11-13", 1),
    ("2027-11-28", 1),
  ]

  family.customs.combine_same_day = false
  expect outline(family, 2027)[..2] == [("2027-05-04", 1), ("2027-05-04", 1)]
}

// Rule 18
test "the shared rite is never combined with one at home" {
  var family = kims()
  family.shared_rite = SharedRite { date: lunar.MonthDay { month: 3, day: 28 } }
  if each(false, true) {
    family.ancestors = family.ancestors[yong_gyun..] + family.ancestors[..yong_gyun]
  }

  expect outline(family, 2027)[..2] == [("2027-05-04", 1), ("2027-05-04", 2)]
}

test "a family with no ancestors has no gatherings" {
  expect outline(Family { ..kims(), ancestors: [] }, 2027) == []
}

test "a year outside the table is refused" {
  expect plan_for(kims(), each(2024, 2031)) fails lunar.OutsideTable.year(_, 2025, 2030)
}

test "the shared rite takes the first turn, and the rites at home follow by date" {
  // The shared rite is the fourth gathering, and 2027 starts with the third household.
  expect hosts_in(kims(), 2027) == "Andong, Daegu, Seoul, Seoul, Andong"
}

// Rule 27
test "the shared rite passes down the list each year, even before the first turn's year" {
  family = Family { ..kims(), first_turn_year: 2027 }
  hosts = [2025, 2026, 2027, 2028, 2029, 2030].flat_map(year => {
    plan_for(family, year).gatherings
      .filter(each => each.rites[0].kind is :shared)
      .map(each => each.host)
  })

  expect hosts == ["Daegu", "Seoul", "Andong", "Daegu", "Seoul", "Andong"]
}

test "over a round of years with the same gatherings, every host has as many" {
  hosts =
    [2028, 2029, 2030].flat_map(year => plan_for(kims(), year).gatherings.map(each => each.host))
  expect hosts.size == 15
  name = each("Andong", "Daegu", "Seoul")
  expect hosts.count(host => host == name) == 5
}

test "each household's notice is counted from the day that a rite has moved to" {
  moved = plan_for(kims(), 2027).gatherings[2]
  expect (moved.rites[0].due, moved.day) == (day("2027-09-21"), day("2027-09-19"))
  expect moved.invitations[2..] == [
    Invitation { household: "Seoul", send_by: day("2027-09-08") },
    Invitation { household: "Jeju", send_by: day("2027-09-01") },
    Invitation { household: "Toronto", send_by: day("2027-08-03") },
  ]
}

// Rule 26
test "a year whose holidays aren't listed is refused" {
  expect for_year(
    korean_table(),
    korean_holidays(),
    kims(),
    each(2026, 2029),
  ) fails notice.OutsideHolidays { .. }
}

test "the first and last years of the solar calendar are planned or refused" {
  shape = samples.YearShape { is_long: [true; 13], leap_month: none }
  holidays = Holidays { from: date("0000-01-01"), through: date("9999-12-31"), days: Map() }
  var family = Family { ..kims(), heads: [Head { from_year: 0, generation: Int.max_value() }] }

  family.shared_rite.date = lunar.MonthDay { month: 12, day: 30 }
  last = Table.new(samples.months_of(9999, day("9999-01-06"), shape))
  expect for_year(last, holidays, family, 9999).gatherings[0].day == day("9999-12-26")

  family.shared_rite.date = lunar.MonthDay { month: 1, day: 1 }
  first = Table.new(samples.months_of(0, day("0000-01-01"), shape))
  expect for_year(first, holidays, family, 0) fails notice.OutsideHolidays { .. }
}
