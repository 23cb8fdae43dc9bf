// The command that drives the library. It's the only module that reads files or prints.
// It imports the library by name, so it can only use what anyone else can.
import cli
import io
import rite_calendar { BadFamily, Family, Holidays, Table }
import system
import time

// Turns a lineage's lunar memorial dates into yearly gatherings. FOLDER holds months.csv,
// family.json and holidays.json.
type Command =
  | plan(folder: cli.File, year: Int)  // list a lunar year's gatherings, hosts and deadlines
  | hosts(folder: cli.File, year: Int)  // show what each household has hosted by that year's end
  | lunar(folder: cli.File, date: time.Date)  // give the lunar date of a day, such as 2027-02-07

Command is cli.Cli

// The ways that a run can fail. Each one holds the message for the user.
type Failure = refused(Text) | bad_file(Text)

fn load<T: Owned, E: Shown>(folder: Path, name: Str, parse: fn(Str) -> T fails E) -> T {
  text = io.read_text("{folder}/{name}") catch e { fail Failure.bad_file("{e.unquoted()}") }
  parse(text) catch e { fail Failure.bad_file("{name}: {e}") }
}

fn load_months(folder: Path) -> Table { load(folder, "months.csv", text => Table.from_csv(text)) }

fn load_family(folder: Path) -> Family {
  load(folder, "family.json", text => Family.from_json(text))
}

fn show_plan(folder: Path, year: Int) -> Text {
  months = load_months(folder)
  holidays = load(folder, "holidays.json", text => Holidays.from_json(text))
  family = load_family(folder)
  planned = rite_calendar.plan_year(months, holidays, family, year) catch e {
    if e is BadFamily(problem) { fail Failure.bad_file("family.json: {problem}") }
    fail Failure.refused("{e}")
  }

  rite_calendar.plan_text(family.name, planned)
}

fn show_account(folder: Path, year: Int) -> Text {
  months = load_months(folder)
  family = load_family(folder)
  tallies = rite_calendar.hosting_account(months, family, year) catch e {
    if e is BadFamily(problem) { fail Failure.bad_file("family.json: {problem}") }
    fail Failure.refused("{e}")
  }

  rite_calendar.account_text(tallies)
}

fn show_lunar_date(folder: Path, date: time.Date) -> Text {
  months = load_months(folder)
  found = months.date_of(date) catch e { fail Failure.refused("{e}") }
  "{date} is {found.month_day} of lunar year {found.year}\n"
}

fn run(command: Command) -> Text {
  match command {
    :plan(folder, year) => show_plan(folder.path(), year)
    :hosts(folder, year) => show_account(folder.path(), year)
    :lunar(folder, date) => show_lunar_date(folder.path(), date)
  }
}

fn report_error(exit_code: u8, message: Str) -> u8 {
  io.report(exit_code, "rites: {system.unquoted_line(message)}")
}

fn main() -> u8 {
  command = cli.read<Command>("rites") catch e { return cli.report(e) }
  output = run(command) catch failure {
    return match failure {
      :refused(message) => report_error(1, message)
      :bad_file(message) => report_error(2, message)
    }
  }

  io.with_stdout(print => print(output)) catch e {
    return report_error(3, "the output is incomplete: {e}")
  }

  0
}
