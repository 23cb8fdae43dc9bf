// A family's own customs, and the day that they give a rite in a lunar year.
import ./lunar { Day, MonthDay, Year }
import ./rules
import ./week

// Where a death in a leap month is honored.
pub type LeapMonth =
  | regular_month      // always in the regular month of that number
  | leap_month_if_any  // in the leap month, in a year that repeats that same month

// Where a death on the 30th is honored when the month has 29 days.
pub type MissingThirtieth = twenty_ninth | next_day

// Which weekend a movable rite goes to. From a Wednesday, `nearest` goes to the one before.
pub type Weekend = before | after | nearest

pub type GenerationCount = Int where it >= 0

// No custom has a default, since families differ and a wrong guess would go unnoticed.
pub data Customs {
  leap_month: LeapMonth,
  missing_thirtieth: MissingThirtieth,
  on_eve: Bool,  // Rites at home are held the day before the anniversary.
  weekend: Weekend,
  combine_same_day: Bool,                // Rites at home that fall on one day are one gathering.
  generations_at_home: GenerationCount,  // This counts up from the head, whose parents are 1.
}

fn Customs.month_for(self, year: Year, date: MonthDay) -> lunar.Month {
  claim never panics
  claim result
    == year.months.first_where(month => month.number == date.month and month.leap == result.leap)
  claim year.months.has(result) and result.number == date.month
  claim result.leap
    == (date.leap
      and @leap_month == :leap_month_if_any
      and year.months.any(month => month.number == date.month and month.leap))

  leap = date.leap
    and @leap_month == :leap_month_if_any
    and year.months.any(month => month.number == date.month and month.leap)
  year.months.first_where(month => month.number == date.month and month.leap == leap)
    else panic("a year has all twelve regular months")
}

// Returns the day that stands for `date` in this year. After a short last month, that may be the
// first day of the next year.
fn Customs.anniversary(self, year: Year, date: MonthDay) -> Int {
  month = @month_for(year, date)
  if date.day <= month.days { return month.first_day + date.day - 1 }

  match @missing_thirtieth {
    :twenty_ninth => month.last_day()
    :next_day => month.last_day() + 1
  }
}

// With rites on the eve, a rite for this date ends the year. Leap 1/1 counts as 1/1 under either
// custom, since keeping it in the leap month would put its rites a month apart, and then two years.
pub fn is_new_year(date: MonthDay) -> Bool { date.month == 1 and date.day == 1 }

// Returns the day on which a rite for `date` falls due, before any move to a weekend.
pub fn Customs.due_day(self, year: Year, date: MonthDay, on_eve: Bool) -> Day {
  claim year.has(result) and result == rules.customary_day(self, year, date, on_eve)
  claim rules.is_near_anniversary(year, date, on_eve, result)

  // Two days can lie outside the year: the eve of 1/1, and the day after a short last month. Either
  // would leave one year without its rite, so both are kept on this year's last day, which is the
  // eve of the next 1/1.
  if on_eve and is_new_year(date) { return year.last_day }
  min(@anniversary(year, date) - Int(on_eve), year.last_day)
}

// Returns the day on which a movable rite is held. It never leaves its lunar year.
pub fn Customs.weekend_day(self, year: Year, due: Day) -> Day {
  require year.has(due)
  claim year.has(result) and week.is_weekend(result) and (result - due).abs() <= 5
  claim if week.is_weekend(due) { result == due }
  claim result == rules.customary_weekend(self, year, due)

  if week.is_weekend(due) { return due }

  sunday_before = due - week.days_since_monday(due) - 1
  saturday_after = sunday_before + 6
  if not year.has(sunday_before) { return saturday_after }
  if not year.has(saturday_after) { return sunday_before }

  match @weekend {
    :before => sunday_before
    :after => saturday_after
    :nearest => if due - sunday_before <= saturday_after - due {
      sunday_before
    } else {
      saturday_after
    }
  }
}
