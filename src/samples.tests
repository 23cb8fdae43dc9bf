// What the tests of several modules share.
import time
import ./family { Agreement, Ancestor, ChosenDay, Excuse, Family, Generation, Name, UsualHost }
import ./lunar
import ./notice { Holidays }
import ./plan { Plan }

pub const months_csv: [u8] = embed "../example/months.csv"
pub const family_json: [u8] = embed "../example/family.json"
pub const holidays_json: [u8] = embed "../example/holidays.json"

// The Korean calendar for 2025 to 2030. 2025 repeats month 6, and 2028 repeats month 5.
pub fn korean_table() -> lunar.Table { lunar.Table.from_csv(months_csv.utf8_lossy()) }

pub fn kims() -> Family { Family.from_json(family_json.utf8_lossy()) }

// Where each of the Kims is in the list of ancestors.
pub const sang_ro = 0
pub const yong_gyun = 2
pub const tae_jin = 3
pub const jong_han = 4
pub const lady_yi = 5
pub const hyeon_dong = 6
pub const yeong_su = 7

// Kim Yeong-su's date is 12/10 here, so his rite of lunar 2027 is due on 2028-01-05.
pub fn kims_with_late_rite() -> Family {
  var family = kims()
  family.ancestors[yeong_su].memorial = lunar.MonthDay { month: 12, day: 10 }
  family
}

// She isn't one of the example's ancestors.
pub fn lady_pak(month: lunar.MonthNumber, day_of_month: lunar.DayOfMonth) -> Ancestor {
  memorial = lunar.MonthDay { month, day: day_of_month }
  Ancestor { name: "Lady Pak of Miryang", generation: 27, memorial }
}

// The example's records, with these fields as their `hosting`.
pub fn json_with_hosting(fields: Str) -> Text {
  family_json.utf8_lossy().replace(`"heads"`, `"hosting": {` + fields + `}, "heads"`)
}

// The example's family, with an account from 2027 on and this JSON for its other fields.
pub fn kims_with(fields: Str) -> Family {
  Family.from_json(
    json_with_hosting(`"from_year": 2027` + if fields == "" { "" } else { ", {fields}" })
  )
}

pub fn choice(ancestor: Name, generation: Generation, day: Str) -> ChosenDay {
  ChosenDay { year: 2027, ancestor, generation, date: date(day) }
}

pub fn agreement(day: Str, household: Name) -> Agreement {
  Agreement { date: date(day), household }
}

pub fn excuse(household: Name, from: Str, through: Str) -> Excuse {
  Excuse { household, from: date(from), through: date(through) }
}

pub fn usual(ancestor: Name, generation: Generation, household: Name) -> UsualHost {
  UsualHost { ancestor, generation, household }
}

// These cover 2027 and 2028.
pub fn korean_holidays() -> Holidays { Holidays.from_json(holidays_json.utf8_lossy()) }

// Plans any year of the example's table, as if there were no holidays but those of 2027 and 2028.
pub fn plan_for(family: Family, year: Int) -> Plan {
  holidays = Holidays { ..korean_holidays(), from: date("2024-01-01"), through: date("2031-12-31") }
  plan.for_year(korean_table(), holidays, family, year)
}

pub fn hosts_of(planned: Plan) -> Text { planned.gatherings.map(each => each.host).join(", ") }

pub fn hosts_in(family: Family, year: Int) -> Text { hosts_of(plan_for(family, year)) }

pub fn date(text: Str) -> time.Date { time.Date.parse(text) else panic("that's a date") }

pub fn day(text: Str) -> lunar.Day { date(text).day_number() }

// Any shape that a table may give a year, including those that the moon never would.
pub data YearShape { is_long: [Bool; 13], leap_month: lunar.MonthNumber? }

pub fn months_of(year: time.Year, first_day: lunar.Day, shape: YearShape) -> List<lunar.Month> {
  var months = List<lunar.Month>(), next_day = first_day
  for number in 1..=12 {
    for leap in [false, true] {
      if leap and shape.leap_month != number { continue }
      days = if shape.is_long[months.size] { 30 } else { 29 }
      months.push(lunar.Month { year, number, leap, first_day: next_day, days })
      next_day += days
    }
  }

  months
}

// Chains years of these shapes, each from the day after the one before it ends.
pub fn months_from(
  first_year: time.Year,
  first_day: lunar.Day,
  shapes: [YearShape],
) -> List<lunar.Month> {
  var months = List<lunar.Month>()
  for at, shape in shapes {
    next_day = months.last().map(month => month.last_day() + 1) else first_day
    months.extend(months_of(first_year + at, next_day, shape))
  }

  months
}
