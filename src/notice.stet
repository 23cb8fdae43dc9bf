// Counts invitation deadlines back from a gathering, around weekends and public holidays.
import json { Json }
import time { Date }
import ./lunar { Day }
import ./week

// Every public holiday from one date through another, each with its name. The span is stated, so
// that a year whose holidays were never entered isn't taken to have none.
pub data Holidays is Json { from: Date, through: Date, days: Map<Date, Text> }
  where from <= through and days.all((date, _) => from <= date <= through),
    "needs its days to be between \"from\" and \"through\", in that order"

pub fn Holidays.from_json(text: Str) -> Holidays fails json.Error {
  json.decode_strict<Holidays>(text)
}

pub type WorkingDays = Int where it >= 1

pub data OutsideHolidays { gathering: Date, from: Date, through: Date }

OutsideHolidays is Shown {
  fn text(self) -> Text {
    "the notice for {@gathering} needs days outside the list of holidays, which covers {@from} to {@through}"
  }
}

fn Holidays.is_working_day(self, day: Day) -> Bool {
  not week.is_weekend(day) and not @days.has(Date.from_day_number(day))
}

// Counts the working days from `first` up to `end`, which is left out.
pub spec fn working_days(holidays: Holidays, first: Int, end: Int) -> Int {
  decreases end - first
  claim result >= 0

  if first >= end { return 0 }
  is_working = Day.of(first) is some(day)
    and Date.from_day_number(day).weekday() <= 5
    and not holidays.days.has(Date.from_day_number(day))
  Int(is_working) + working_days(holidays, first + 1, end)
}

// `send_by` is the last day that leaves the full notice, and the list covers every day counted.
pub spec fn is_deadline(holidays: Holidays, send_by: Int, gathering: Int, notice: Int) -> Bool {
  working_days(holidays, send_by, gathering) == notice
    and working_days(holidays, send_by + 1, gathering) < notice
    and holidays.from.day_number() <= send_by
    and gathering - 1 <= holidays.through.day_number()
}

// The list of holidays reaches far enough, both ways, to count this notice.
pub spec fn can_count(holidays: Holidays, gathering: Int, notice: Int) -> Bool {
  gathering - 1 <= holidays.through.day_number()
    and working_days(holidays, holidays.from.day_number(), gathering) >= notice
}

proof fn starting_sooner_counts_more(holidays: Holidays, sooner: Int, later: Int, end: Int) {
  require sooner <= later
  claim working_days(holidays, sooner, end) >= working_days(holidays, later, end)
}

// Returns the working day that is `notice` working days before the gathering.
pub fn Holidays.deadline(self, gathering: Day, notice: WorkingDays) -> Day fails OutsideHolidays {
  claim if succeeds { is_deadline(self, result, gathering, notice) }

  // Rule 3: A count that would leave the list of holidays is refused.
  claim succeeds == can_count(self, gathering, notice)

  if gathering - 1 <= @through.day_number() {
    var counted = 0
    for day in reverse @from.day_number()..gathering {
      invariant counted == working_days(self, day, gathering) and counted < notice

      counted += Int(@is_working_day(day))
      proof starting_sooner_counts_more(self, @from.day_number(), day, gathering)
      if counted == notice { return day }
    }
  }

  fail OutsideHolidays {
    gathering: Date.from_day_number(gathering),
    from: @from,
    through: @through,
  }
}
