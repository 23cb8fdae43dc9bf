import ./samples { day, korean_holidays }

fn send_by(gathering: Str, notice: Int) -> Text {
  "{Date.from_day_number(korean_holidays().deadline(day(gathering), notice))}"
}

// Rule 25
test "notice is counted in working days" {
  expect send_by("2027-07-08", 1) == "2027-07-07"
  expect send_by(each("2027-07-10", "2027-07-11", "2027-07-12"), 1) == "2027-07-09"
  expect send_by("2027-07-12", 6) == "2027-07-02"
}

// Rule 25
test "public holidays push a deadline back" {
  expect send_by("2027-09-19", 2) == "2027-09-13"  // Chuseok is Tuesday to Thursday.
  expect send_by("2028-10-10", 2) == "2028-09-29"
}

test "a holiday on a weekend is only skipped once" {
  expect send_by("2027-06-08", 2) == "2027-06-04"
}

// Rule 26
test "a count that leaves the list of holidays is refused" {
  expect send_by("2027-01-06", 2) == "2027-01-04"
  expect send_by("2027-01-06", each(3, Int.max_value())) fails OutsideHolidays { .. }
  expect send_by("2029-01-01", 1) == "2028-12-29"
  expect send_by(each("2029-01-02", "2027-01-01", "0000-01-01"), 1) fails OutsideHolidays { .. }
}

// Rule 26
test "a deadline may be earlier than the table of months" {
  var family = samples.kims()
  family.shared_rite.date = lunar.MonthDay { month: 1, day: 1 }
  deadline = samples.plan_for(family, 2025).gatherings[0].invitations[0].send_by
  expect deadline < samples.korean_table().months[0].first_day
}

test "a holiday with a mistyped year is refused" {
  text = samples.holidays_json.utf8_lossy().replace("2027-03-01", "2072-03-01")
  expect Holidays.from_json(text) fails json.Error { .. }
}
