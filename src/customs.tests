import time
import ./samples { day, korean_table }

const plain = Customs {
  leap_month: :regular_month,
  missing_thirtieth: :twenty_ninth,
  on_eve: false,
  weekend: :nearest,
  combine_same_day: false,
  generations_at_home: 4,
}

fn due(customs: Customs, year: Int, month: Int, day_of_month: Int, leap: Bool = false) -> Text {
  date = MonthDay { month, day: day_of_month, leap }
  "{time.Date.from_day_number(customs.due_day(korean_table().year(year), date, customs.on_eve))}"
}

fn moved(weekend: Weekend, year: Int, date: Str) -> Text {
  held = Customs { ..plain, weekend }.weekend_day(korean_table().year(year), day(date))
  "{time.Date.from_day_number(held)}"
}

test "a death in a regular month is never honored in its repeat" {
  expect due(Customs { ..plain, leap_month: each(LeapMonth.all) }, 2028, 5, 10) == "2028-06-02"
}

test "a death in a leap month follows the custom" {
  expect due(plain, 2028, 5, 10, leap: true) == "2028-06-02"

  in_leap = Customs { ..plain, leap_month: :leap_month_if_any }
  expect due(in_leap, 2028, 5, 10, leap: true) == "2028-07-02"
  expect due(in_leap, 2027, 5, 10, leap: true) == "2027-06-14"  // No month is repeated.
  expect due(in_leap, 2025, 5, 10, leap: true) == "2025-06-05"  // Another month is.
}

test "a missing thirtieth follows the custom" {
  next_day = Customs { ..plain, missing_thirtieth: :next_day }
  expect due(plain, 2027, 3, 30) == "2027-05-05"
  expect due(next_day, 2027, 3, 30) == "2027-05-06"
  expect due(each(plain, next_day), 2028, 3, 30) == "2028-04-24"  // This month has its thirtieth.
}

test "a short leap month lacks the thirtieth that its regular month has" {
  expect due(Customs { ..plain, leap_month: :leap_month_if_any }, 2028, 5, 30, leap: true)
    == "2028-07-21"
}

// Rule 15
test "the eve is the day before the one that the other customs give" {
  eve = Customs { ..plain, on_eve: true }
  expect due(eve, 2027, 8, 15) == "2027-09-14"
  expect due(eve, 2028, 6, 1) == "2028-07-21"  // This ends leap month 5.
  expect due(eve, 2027, 3, 30) == "2027-05-04"
  expect due(Customs { ..eve, missing_thirtieth: :next_day }, 2027, 3, 30) == "2027-05-05"
}

// Rule 16
test "no custom takes a rite out of its lunar year" {
  expect due(Customs { ..plain, on_eve: true }, 2027, 1, 1) == "2028-01-26"
  expect due(Customs { ..plain, missing_thirtieth: :next_day }, 2028, 12, 30) == "2029-02-12"
  expect moved(each(Weekend.all), 2026, "2026-02-17") == "2026-02-21"
  expect moved(each(Weekend.all), 2027, "2028-01-26") == "2028-01-23"
}

// Rule 17
test "a rite moves to the weekend that the family prefers" {
  weekday = each("2027-03-01", "2027-03-03", "2027-03-05")
  expect moved(:before, 2027, weekday) == "2027-02-28"
  expect moved(:after, 2027, weekday) == "2027-03-06"
  expect moved(:nearest, 2027, "2027-03-03") == "2027-02-28"
  expect moved(:nearest, 2027, "2027-03-04") == "2027-03-06"
}

// Rule 17
test "a rite that's due on a weekend stays there" {
  date = each("2027-03-06", "2027-03-07")
  expect moved(each(Weekend.all), 2027, date) == date
}
