// The days of the week.
import time
import ./lunar { Day }

// Returns 0 for a Monday, and 6 for a Sunday. Day 0 was a Thursday.
pub fn days_since_monday(day: Day) -> Int { (day + 3).floor_mod(7) }

pub fn is_weekend(day: Day) -> Bool {
  claim result == (time.Date.from_day_number(day).weekday() >= 6)

  days_since_monday(day) >= 5
}

const short_names: [Str; 7] = ["Mon", "Tue", "Wed", "Thu", "Fri", "Sat", "Sun"]

pub fn short_name(day: Day) -> Str { short_names[days_since_monday(day)] }
