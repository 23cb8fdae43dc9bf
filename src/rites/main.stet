// The command that drives the library. It's the only module that reads files or prints.
// It imports the library by name, so it can only use what anyone else can.
import cli
import io
import rite_calendar { BadFamily, Family, Holidays, Table }
import system
import time

// Turns a lineage's lunar memorial dates into yearly gatherings. FOLDER holds months.csv,
// family.json and holidays.json.
type Command =
  | plan(folder: cli.File, year: Int)  // list a lunar year's gatherings, hosts and deadlines
  | hosts(folder: cli.File, year: Int)  // show what each household has hosted by that year's end
  | lunar(folder: cli.File, date: time.Date)  // give the lunar date of a day, such as 2027-02-07

Command is cli.Cli

// A file couldn't be read, or couldn't be understood.
data BadFile { message: Text }

BadFile is Shown {
  fn text(self) -> Text { @message }
}

fn load<T: Owned, E: Shown>(folder: Path, name: Str, parse: fn(Str) -> T fails E) -> T {
  text = io.read_text("{folder}/{name}") catch e { fail BadFile { message: "{e.unquoted()}" } }
  parse(text) catch e { fail BadFile { message: "{name}: {e}" } }
}

fn load_months(folder: Path) -> Table { load(folder, "months.csv", text => Table.from_csv(text)) }

fn load_family(folder: Path) -> Family {
  load(folder, "family.json", text => Family.from_json(text))
}

fn show_plan(folder: Path, year: Int) -> Text {
  months = load_months(folder)
  holidays = load(folder, "holidays.json", text => Holidays.from_json(text))
  family = load_family(folder)
  rite_calendar.plan_text(family.name, rite_calendar.plan_year(months, holidays, family, year))
}

fn show_account(folder: Path, year: Int) -> Text {
  months = load_months(folder)
  family = load_family(folder)
  rite_calendar.account_text(rite_calendar.hosting_account(months, family, year))
}

fn show_lunar_date(folder: Path, date: time.Date) -> Text {
  months = load_months(folder)
  found = months.date_of(date)
  "{date} is {found.month_day} of lunar year {found.year}\n"
}

fn run(command: Command) -> Text {
  match command {
    :plan(folder, year) => show_plan(folder.path(), year)
    :hosts(folder, year) => show_account(folder.path(), year)
    :lunar(folder, date) => show_lunar_date(folder.path(), date)
  }
}

fn report_error(exit_code: u8, message: Str) -> u8 {
  io.report(exit_code, "rites: {system.unquoted_line(message)}")
}

fn main() -> u8 {
  command = cli.read<Command>("rites") catch e { return cli.report(e) }
  output = run(command) catch e {
    return match e {
      BadFile(problem) => report_error(2, "{problem}")
      BadFamily(problem) => report_error(2, "family.json: {problem}")
      // The files are sound, but the library refuses what was asked.
      else => report_error(1, "{e}")
    }
  }

  io.with_stdout(print => print(output)) catch e {
    return report_error(3, "the output is incomplete: {e}")
  }

  0
}
