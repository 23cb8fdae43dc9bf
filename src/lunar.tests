import ./samples { YearShape, date, day, korean_table, months_of }

fn lunar_date(solar: Str) -> Text {
  found = korean_table().date_of(date(solar))
  "{found.month_day} of {found.year}"
}

test "well-known days have their lunar dates" {
  expect lunar_date("2027-02-06") == "12/30 of 2026"
  expect lunar_date("2027-02-07") == "1/1 of 2027"
  expect lunar_date("2025-10-06") == "8/15 of 2025"
  expect lunar_date("2025-07-24") == "6/30 of 2025"
  expect lunar_date("2025-07-25") == "leap 6/1 of 2025"
}

test "the table's first and last days are known, and their neighbors are refused" {
  expect lunar_date("2025-01-29") == "1/1 of 2025"
  expect lunar_date("2031-01-22") == "12/29 of 2030"
  expect lunar_date(each("2025-01-28", "2031-01-23", "0000-01-01", "9999-12-31")) fails :date(..)
}

test "a year has all its months, or is refused" {
  year = korean_table().year(2028)
  expect year.months.size == 13
  expect (year.first_day, year.last_day) == (day("2028-01-27"), day("2029-02-12"))
  expect korean_table().year(each(2024, 2031, -1, Int.max_value())) fails :year(_, 2025, 2030)
}

test "a year of any shape is accepted" (shape: YearShape) {
  months = months_of(2000, 0, shape)
  expect Table.new(months).year(2000).last_day == months.sum(month => month.days) - 1
}

test "a table that lacks any one row is refused" {
  var months = copy korean_table().months
  _ = months.remove(each(0..months.size))
  expect Table.new(months) fails _
}

test "a slip in a row is named" {
  good = korean_table().months
  expect Table.new([]) fails :empty
  expect Table.new(good[1..]) fails :starts_midyear(_)
  expect Table.new(good[..12]) fails :ends_midyear(_)

  var months = copy good
  months[1].days = 30
  expect Table.new(months) fails :not_adjacent(Month { number: 2, .. }, Month { number: 3, .. })

  months = copy good
  months[6].leap = false
  expect Table.new(months) fails :out_of_order(Month { number: 6, .. }, Month { number: 6, .. })

  months = copy good
  months[7] = Month { ..months[7], number: 6, leap: true }
  expect Table.new(months) fails :second_leap_month(_)

  late = months_of(9999, day("9999-01-01"), YearShape { is_long: [true; 13], leap_month: none })
  overrun = Month { ..late[11], leap: true, first_day: late[11].last_day() + 1 }
  expect Table.new(late + [overrun]) fails :ends_too_late(_)
}
