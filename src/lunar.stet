// The table of lunar months. Nothing here works a month out: what the table lacks is refused.
part proofs/lunar

import csv
import json { Json }
import time

// A day as a count from 1970-01-01. `Date.day_number` and `Date.from_day_number` convert.
pub type Day = time.DayNumber

pub type MonthNumber = Int where 1 <= it <= 12
pub type MonthLength = Int where 29 <= it <= 30
pub type DayOfMonth = Int where 1 <= it <= 30

// A leap month follows the regular month whose number it repeats.
pub data Month {
  year: time.Year,
  number: MonthNumber,
  leap: Bool,
  first_day: Day,
  days: MonthLength,
}

pub fn Month.last_day(self) -> Int { @first_day + @days - 1 }

pub fn Month.has(self, day: Int) -> Bool { @first_day <= day <= @last_day() }

fn Month.month_day(self, day: Day) -> MonthDay {
  require @has(day)

  MonthDay { month: @number, day: day - @first_day + 1, leap: @leap }
}

Month is Shown {
  fn text(self) -> Text {
    "{if @leap { "leap " } else { "" }}month {@number} of {@year}"
  }
}

// A date of the lunar calendar with no year, such as a memorial date.
pub data MonthDay is Json { month: MonthNumber, day: DayOfMonth, leap: Bool = false }

MonthDay is Shown {
  fn text(self) -> Text { "{if @leap { "leap " } else { "" }}{@month}/{@day}" }
}

pub data Date { year: time.Year, month_day: MonthDay }

pub type BadTable =
  | empty
  | starts_midyear(Month)
  | ends_midyear(Month)
  | ends_too_late(Month)
  | out_of_order(previous: Month, next: Month)
  | not_adjacent(previous: Month, next: Month)
  | second_leap_month(Month)

BadTable is Shown {
  fn text(self) -> Text {
    match self {
      :empty => "the table has no months"
      :starts_midyear(month) => "the table needs whole years, but starts with {month}"
      :ends_midyear(month) => "the table needs whole years, but ends with {month}"
      :ends_too_late(month) => "{month} ends after 9999-12-31"
      :out_of_order(previous, next) => "{next} can't come straight after {previous}"
      :not_adjacent(previous, next) => "{next} doesn't start on the day after {previous} ends"
      :second_leap_month(month) => "{month} is the second leap month of its year"
    }
  }
}

// Holds what was asked for, and then the first and the last that the table has.
pub type OutsideTable =
  | year(wanted: Int, first: time.Year, last: time.Year)
  | date(wanted: time.Date, first: time.Date, last: time.Date)

OutsideTable is Shown {
  fn text(self) -> Text {
    match self {
      :year(wanted, first, last) =>
        "lunar year {wanted} is outside the table of months, which covers {first} to {last}"
      :date(wanted, first, last) =>
        "{wanted} is outside the table of months, which covers {first} to {last}"
    }
  }
}

// `next` starts the day after `previous` ends, and either repeats it or has the next number.
spec fn follows(previous: Month, next: Month) -> Bool {
  spec months_on = 12 * (next.year - previous.year) + next.number - previous.number

  next.first_day == previous.first_day + previous.days
    and if next.leap { months_on == 0 and not previous.leap } else { months_on == 1 }
}

// The months run from a new year without a break, but may stop anywhere.
spec fn run_from_new_year(months: [Month]) -> Bool {
  months.size > 0
    and months[0].number == 1
    and not months[0].leap
    and every i in 1..months.size { follows(months[i - 1], months[i]) }
}

spec fn are_whole_years(months: [Month]) -> Bool {
  run_from_new_year(months)
    and months[months.size - 1].number == 12
    and Day.of(months[months.size - 1].last_day()) is not none
}

spec fn has_one_leap_month_at_most(months: [Month]) -> Bool {
  every j in 0..months.size {
    every i in 0..j {
      if months[i].leap and months[j].leap { months[i].year != months[j].year }
    }
  }
}

// One or more whole lunar years, with no day missing or repeated.
pub type Table { pub readonly months: List<Month> }
  claim are_whole_years(@months)

pub fn Table.new(take months: List<Month>) -> Table fails BadTable {
  // Rule 13: Every sound table is accepted as it is, and no other.
  claim succeeds == (are_whole_years(old months) and has_one_leap_month_at_most(old months))
  claim if succeeds { result.months == old months }

  first = months.first() else fail BadTable.empty
  if first.number != 1 or first.leap { fail BadTable.starts_midyear(first) }

  var leap_years = Set<Int>()
  for i in 1..months.size {
    // The rows that have passed so far run on without a break.
    invariant every k in 1..i { follows(months[k - 1], months[k]) }
    invariant every k in 0..i {
      if months[k].leap { leap_years.has(months[k].year) }
    }

    invariant every year in leap_years {
      any k in 0..i { months[k].leap and months[k].year == year }
    }

    previous = months[i - 1]
    month = months[i]
    if not is_named_next(previous, month) { fail BadTable.out_of_order(previous, month) }
    if month.first_day != previous.last_day() + 1 { fail BadTable.not_adjacent(previous, month) }
    if month.leap and not leap_years.add(month.year) { fail BadTable.second_leap_month(month) }
  }

  last = months[months.size - 1]
  if last.number != 12 { fail BadTable.ends_midyear(last) }
  if Day.of(last.last_day()) is none { fail BadTable.ends_too_late(last) }

  Table { months }
}

fn is_named_next(previous: Month, next: Month) -> Bool {
  if next.leap {
    next.year == previous.year and next.number == previous.number
  } else if previous.number == 12 {
    next.year == previous.year + 1 and next.number == 1
  } else {
    next.year == previous.year and next.number == previous.number + 1
  }
}

data Row {
  year: time.Year,
  month: MonthNumber,
  leap: Bool,
  first_day: time.Date,
  days: MonthLength,
}

Row is csv.Csv

// Reads CSV that has the columns year, month, leap, first_day and days.
pub fn Table.from_csv(text: Str) -> Table fails BadTable | csv.ParseError | csv.RecordError {
  rows = csv.decode<Row>(text, ',', csv.RecordOptions { trim_cells: true })
  Table.new(rows.map(row => Month {
    year: row.year,
    number: row.month,
    leap: row.leap,
    first_day: row.first_day.day_number(),
    days: row.days,
  }))
}

// Returns the lunar date of a solar one.
pub fn Table.date_of(self, date: time.Date) -> Date fails OutsideTable {
  spec wanted = date.day_number()

  claim never panics

  // Rule 3: A date is converted exactly when the table has it.
  claim succeeds == @months.any(month => 0 <= wanted - month.first_day < month.days)
  claim if succeeds {
    any month in @months {
      month.year == result.year
        and month.number == result.month_day.month
        and month.leap == result.month_day.leap
        and month.first_day + result.month_day.day - 1 == wanted
    }
  }

  day = date.day_number()
  month = @months.first_where(month => month.has(day)) else {
    first = time.Date.from_day_number(@months[0].first_day)
    last = time.Date.from_day_number(@months[@months.size - 1].last_day())
    fail OutsideTable.date(date, first, last)
  }

  Date { year: month.year, month_day: month.month_day(day) }
}

// One lunar year of a table: its twelve regular months, and its leap month if it has one.
pub type Year {
  pub readonly number: time.Year,
  pub readonly months: List<Month>,
  pub readonly first_day: Day,
  pub readonly last_day: Day,
} where last_day - first_day + 1 >= 12 * 29
  claim every wanted in 1..=12 {
    @months.any(month => month.number == wanted and not month.leap)
  }
  claim every day: Day {
    (@first_day <= day <= @last_day) == @months.any(month => month.has(day))
  }
  claim every month in @months {
    @first_day <= month.first_day and month.last_day() <= @last_day
  }
  claim every month in @months {
    if month.first_day == @first_day { month.number == 1 }
  }

pub fn Table.year(self, number: Int) -> Year fails OutsideTable {
  claim never panics
  claim succeeds == @months.any(month => month.year == number)
  claim if succeeds {
    result.number == number
      and result.months == @months.filter(month => month.year == number)
      and result.first_day == result.months[0].first_day
      and result.last_day == result.months[result.months.size - 1].last_day()
  }

  months = @months.filter(month => month.year == number)
  first = months.first()
    else fail OutsideTable.year(number, @months[0].year, @months[@months.size - 1].year)
  proof one_year_is_whole(@months, number)
  proof year_has_every_month_and_day(months)
  last_day = months[months.size - 1].last_day()
  Year { number: first.year, first_day: first.first_day, last_day, months }
}

pub fn Year.has(self, day: Int) -> Bool { @first_day <= day <= @last_day }

pub fn Year.month_day(self, day: Day) -> MonthDay {
  require @has(day)
  claim never panics
  claim any month in @months {
    month.number == result.month
      and month.leap == result.leap
      and month.first_day + result.day - 1 == day
  }

  month = @months.first_where(month => month.has(day)) else panic("a year's months leave no gap")
  month.month_day(day)
}
