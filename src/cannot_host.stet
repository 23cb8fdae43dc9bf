// The refusals of both ways of hosting, which the library offers as one type.
import time { Date }
import ./family { Name }

// Why a year can't be hosted as the records stand. The first two come from the account, and the
// last two from the turns of a year before it.
pub type CannotHost =
  | nobody_free(Date)
  | no_gathering(agreed: Date)
  | turn_while_excused(date: Date, host: Name, from_year: time.Year)
  | turn_against_agreement(date: Date, host: Name, agreed: Name, from_year: time.Year)

CannotHost is Shown {
  fn text(self) -> Text {
    match self {
      :nobody_free(date) => "every household that could host on {date} is excused"
      :no_gathering(date) => "a host is agreed for {date}, but there's no gathering on that day"
      :turn_while_excused(date, host, from_year) => turn_text(date, host, "it's excused", from_year)
      :turn_against_agreement(date, host, agreed, from_year) =>
        turn_text(date, host, "{agreed} is agreed for", from_year)
    }
  }
}

fn turn_text(date: Date, host: Name, clash: Str, from_year: time.Year) -> Text {
  "the gathering on {date} is {host}'s turn, but {clash} that day, "
    + "and the account of hosting only starts in lunar year {from_year}"
}
