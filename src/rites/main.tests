// These tests run the real main on a simulated machine.
import json
import server/scenarios { CommandResult, run_command, write_file }
import ../family { Agreement, Ancestor, ChosenDay, Excuse, Family, Hosting, Name }
import ../lunar { MonthDay }
import ../model { World, middle_year }
import ../samples {
  agreement, choice, date, excuse, jong_han, kims, kims_with, lady_yi, usual, yeong_su,
}

// Runs a test's commands on a machine that has the example's files in the folder kim.
fn with_example(scene: fn()) {
  scenarios.run(main, autostart: false, () => {
    write_file("kim/months.csv", samples.months_csv)
    write_file("kim/family.json", samples.family_json)
    write_file("kim/holidays.json", samples.holidays_json)
    scene()
  })
}

fn failure(exit_code: u8, message: Str) -> CommandResult {
  CommandResult { exit_code, stderr: "rites: {message}\n" }
}

test "lunar converts a date in the table, and refuses one outside it" with scenarios {
  with_example(() => {
    expect run_command("lunar kim 2028-06-23")
      == CommandResult { stdout: "2028-06-23 is leap 5/1 of lunar year 2028\n" }
    expect run_command("lunar kim 2031-01-23") == failure(
      1,
      "2031-01-23 is outside the table of months, which covers 2025-01-29 to 2031-01-22",
    )
  })
}

test "a missing or faulty table is reported" with scenarios {
  with_example(() => {
    expect run_command("lunar lee 2027-02-07")
      == failure(2, "lee/months.csv: no such file or folder")

    write_file("kim/months.csv", "year,month,leap,first_day,days\n2027,1,false,2027-02-07,31\n")
    expect run_command("lunar kim 2027-02-07")
      == failure(2, "months.csv: days: must be 29 to 30, on line 2")

    write_file("kim/months.csv", "year,month,leap,first_day,days\n2027,1,false,2027-02-07,29\n")
    expect run_command("lunar kim 2027-02-07")
      == failure(2, "months.csv: the table needs whole years, but ends with month 1 of 2027")
  })
}

test "a faulty command line exits with 2, and prints no plan" with scenarios {
  arguments = each("", "plan kim", "plan kim soon", "hosts kim", "lunar kim 2027-02-30")
  with_example(() => {
    ran = run_command(arguments)
    expect (ran.exit_code, ran.stdout) == (2, "")
  })
}

const plan_for_2027: [u8] = embed "../../example/2027.txt"

test "plan prints the year" with scenarios {
  with_example(() => {
    expect run_command("plan kim 2027") == CommandResult { stdout: plan_for_2027.utf8_lossy() }

    leap_year = run_command("plan kim 2028").stdout
    expect leap_year.contains("Thu 2028-01-27 to Mon 2029-02-12, with leap month 5\n")
    expect leap_year.contains("Sat 2028-07-01 (lunar leap 5/9), hosted by Seoul\n")
  })
}

fn write_family(family: Family) { write_file("kim/family.json", json.encode(family)) }

test "plan ends with an ancestor whose rites haven't begun" with scenarios {
  var family = samples.kims_with_late_rite()
  died_in = each(2027, 4359)
  family.ancestors[yeong_su].died_in = died_in
  with_example(() => {
    write_family(Family { ..family, ancestors: family.ancestors[..yeong_su] })
    without_him = run_command("plan kim 2027").stdout
    expect without_him.count("hosted by") == 4

    write_family(family)
    stdout = without_him
      + "\nRites not yet begun:\n  Kim Yeong-su (generation 28), died in lunar year {died_in}\n"
    expect run_command("plan kim 2027") == CommandResult { stdout }
  })
}

test "plan adds nothing if everyone is honored" with scenarios {
  with_example(() => {
    write_family(samples.kims_with_late_rite())
    printed = run_command("plan kim 2027").stdout
    expect printed.contains("\nWed 2028-01-05 (lunar 12/9), hosted by Andong\n")
    expect printed.ends_with(": Andong, Daegu, Seoul\n") and not printed.contains("not yet begun")
  })
}

test "plan lists those who aren't honored in the order of the records" with scenarios {
  yi = Ancestor {
    name: "Yi",
    generation: 26,
    memorial: MonthDay { month: 3, day: 3 },
    died_in: 2029,
  }

  kim = Ancestor { name: "Kim", generation: 25, memorial: MonthDay { month: 1, day: 1 } }
  with_example(() => {
    write_family(Family { ..kims(), ancestors: [yi, Ancestor { ..kim, died_in: 2028 }] })
    stdout = """
      The Kims of Andong, lunar year 2027
      Sun 2027-02-07 to Wed 2028-01-26

      No gatherings.

      Rites not yet begun:
        Yi (generation 26), died in lunar year 2029
        Kim (generation 25), died in lunar year 2028

      """
    expect run_command("plan kim 2027") == CommandResult { stdout }

    // The eve of his first anniversary is in the year of his death.
    write_family(Family { ..kims(), ancestors: [yi, Ancestor { ..kim, died_in: 2027 }] })
    printed = run_command("plan kim 2027").stdout
    expect printed.contains("\nWed 2028-01-26 (lunar 12/")
    expect printed.ends_with(
      "\n\nRites not yet begun:\n  Yi (generation 26), died in lunar year 2029\n"
    )
  })
}

fn months_csv(months: [lunar.Month]) -> Text {
  rows = months.map(month => {
    first_day = time.Date.from_day_number(month.first_day)
    "{month.year},{month.number},{month.leap},{first_day},{month.days}\n"
  })

  "year,month,leap,first_day,days\n" + rows.join("")
}

test "plan prints what the model does, from the three files" (world: World) with scenarios {
  scenarios.run(main, autostart: false, () => {
    write_file("lee/months.csv", months_csv(world.months()))
    write_file("lee/family.json", json.encode(world.records()))
    write_file("lee/holidays.json", json.encode(world.public_holidays()))
    for year in middle_year - 1..=middle_year + 1 {
      ran = run_command("plan lee {year}")
      if world.expected_text(year) is some(stdout) {
        expect ran == CommandResult { stdout }
      } else {
        first = if world.year_before is none { middle_year } else { middle_year - 1 }
        last = if world.year_after is none { middle_year } else { middle_year + 1 }
        expect ran == failure(
          1,
          "lunar year {year} is outside the table of months, which covers {first} to {last}",
        )
      }
    }
  })
}

test "plan prints nothing for a year that the tables don't cover" with scenarios {
  with_example(() => {
    expect run_command("plan kim 2031")
      == failure(1, "lunar year 2031 is outside the table of months, which covers 2025 to 2030")
    expect run_command("plan kim 2029") == failure(
      1,
      "the notice for 2029-05-11 needs days outside the list of holidays, "
        + "which covers 2027-01-01 to 2028-12-31",
    )
  })
}

test "plan reports a slip in the family's records" with scenarios {
  records = samples.family_json.utf8_lossy()
  with_example(() => {
    write_file("kim/family.json", records.replace("Daegu", "Seoul"))
    expect run_command("plan kim 2027")
      == failure(2, "family.json: the household Seoul is listed twice")

    write_file(
      "kim/family.json",
      records.replace(`"generation": 23`, `"generation": 22`).replace("Byeong-hak", "Sang-ro"),
    )
    expect run_command("plan kim 2027")
      == failure(2, "family.json: Kim Sang-ro is listed twice in generation 22")

    write_file("kim/family.json", records.replace("1999", "2028"))
    expect run_command("plan kim 2027") == failure(2, "family.json: two heads begin in 2028")

    write_file(
      "kim/family.json",
      records.replace(`"notice_days": 5`, `"notice_days": 5, "hosts": false`),
    )
    expect run_command("plan kim 2027") == failure(2, "family.json: no household can host")

    write_file("kim/family.json", records.replace(`"day": 30`, `"day": 31`))
    expect run_command("plan kim 2027")
      == failure(2, `family.json: "ancestors[2].memorial.day": must be 1 to 30`)

    write_file("kim/family.json", records.replace(`, "memorial": {"month": 3, "day": 30}`, ""))
    expect run_command("plan kim 2027")
      == failure(1, "Kim Yong-gyun has a rite at home in 2027, but no memorial date")
  })
}

fn write_hosting(fields: Str) {
  write_file("kim/family.json", samples.json_with_hosting(fields))
}

test "hosts prints a line for every household, and needs no holidays" with scenarios {
  scenarios.run(main, autostart: false, () => {
    write_file("kim/months.csv", samples.months_csv)
    write_hosting(`"from_year": 2027`)
    stdout = """
      Andong: 1 this year, 3 in all, 1 shared
      Daegu: 2 this year, 3 in all, 0 shared
      Seoul: 2 this year, 4 in all, 1 shared
      Jeju: 0 this year, 0 in all, 0 shared
      Toronto: 0 this year, 0 in all, 0 shared

      """
    expect run_command("hosts kim 2028") == CommandResult { stdout }
  })
}

test "hosts refuses a year that has no account" with scenarios {
  with_example(() => {
    expect run_command("hosts kim 2027")
      == failure(1, `the family keeps no account, since its records have no "hosting"`)

    write_hosting(`"from_year": 2028`)
    expect run_command("hosts kim 2027")
      == failure(1, "the account of hosting starts in 2028, after lunar year 2027")
    expect run_command("hosts kim 2040")
      == failure(1, "lunar year 2040 is outside the table of months, which covers 2025 to 2030")
  })
}

test "both commands refuse a year that can't be hosted, and the years after it" with scenarios {
  arguments = "{each("plan", "hosts")} kim {each(2027, 2028)}"
  with_example(() => {
    write_hosting(`"from_year": 2024`)
    expect run_command(arguments)
      == failure(1, "lunar year 2024 is outside the table of months, which covers 2025 to 2030")

    write_hosting(`"from_year": 2027, "agreed": [{"date": "2027-06-14", "household": "Andong"}]`)
    expect run_command(arguments)
      == failure(1, "a host is agreed for 2027-06-14, but there's no gathering on that day")

    excuses = ["Andong", "Daegu", "Seoul"].map(
      name => `{"household": "` + name + `", "from": "2027-09-19", "through": "2027-09-19"}`
    )
    write_hosting(`"from_year": 2027, "excused": [` + excuses.join(", ") + "]")
    expect run_command(arguments)
      == failure(1, "every household that could host on 2027-09-19 is excused")
  })
}

// The account starts in 2028, so Andong has the gathering on 2028-01-05 by its turn in lunar 2027.
fn write_late_account(agreed: [Agreement] = [], excused: [Excuse] = []) {
  hosting = Hosting { from_year: 2028, agreed, excused }
  write_family(Family { ..samples.kims_with_late_rite(), hosting })

  // His next rite is in January 2029, which the example's holidays don't reach.
  holidays = Holidays { ..samples.korean_holidays(), through: date("2029-12-31") }
  write_file("kim/holidays.json", json.encode(holidays))
}

fn mourning(household: Name) -> Excuse { excuse(household, "2028-01-01", "2028-12-31") }

fn refused_turn(day: Str, host: Str, clash: Str) -> CommandResult {
  failure(
    1,
    "the gathering on {day} is {host}'s turn, but {clash} that day, "
      + "and the account of hosting only starts in lunar year 2028",
  )
}

test "a year before the account is refused if a host is excused, and no other year is"
    with scenarios {
  with_example(() => {
    write_late_account(excused: [mourning("andong")])
    expect run_command("plan kim 2027") == refused_turn("2028-01-05", "Andong", "it's excused")
    expect run_command("plan kim 2028").exit_code == 0
    expect run_command("hosts kim 2028").stdout
      .starts_with("Andong: 1 this year, 1 in all, 0 shared\n")
  })
}

test "a year before the account is refused if another host is agreed" with scenarios {
  with_example(() => {
    write_late_account(agreed: [agreement("2028-01-05", "jeju")])
    expect run_command("plan kim 2027")
      == refused_turn("2028-01-05", "Andong", "Jeju is agreed for")
    expect run_command("plan kim 2028").exit_code == 0
  })
}

// Rule 27
test "an agreement refuses a day before the account on which two households have turns"
    with scenarios {
  var family = Family { ..kims(), hosting: Hosting { from_year: 2028 } }
  family.customs.combine_same_day = false
  expect samples.hosts_in(family, 2027) == "Andong, Daegu, Seoul, Andong, Seoul, Daegu"
  expect samples.plan_for(family, 2027).gatherings[..2]
    .all(each => each.day == samples.day("2027-05-04"))

  (agreed, other) = each(("Andong", "Daegu"), ("Daegu", "Andong"))
  family.hosting = Hosting { from_year: 2028, agreed: [agreement("2027-05-04", agreed)] }
  with_example(() => {
    write_family(family)
    expect run_command("plan kim 2027")
      == refused_turn("2027-05-04", other, "{agreed} is agreed for")
  })
}

test "a year before the account reports its earliest clash, and an excuse before anything else"
    with scenarios {
  excused: List<Excuse> = [excuse("Daegu", "2027-06-13", "2027-06-13")]
  hosting = Hosting { from_year: 2028, agreed: [agreement("2027-06-13", "Jeju")], excused }
  with_example(() => {
    write_family(Family { ..kims(), hosting })
    expect run_command("plan kim 2027") == refused_turn("2027-06-13", "Daegu", "it's excused")

    // These holidays begin too late for May's notice.
    var holidays = samples.korean_holidays()
    holidays.days.retain((day, _) => day >= date("2027-04-01"))
    write_file("kim/holidays.json", json.encode(Holidays { ..holidays, from: date("2027-04-01") }))
    expect run_command("plan kim 2027") == refused_turn("2027-06-13", "Daegu", "it's excused")

    write_family(Family {
      ..kims(),
      hosting: Hosting { ..hosting, agreed: [agreement("2027-05-04", "Jeju")] },
    })

    expect run_command("plan kim 2027")
      == refused_turn("2027-05-04", "Andong", "Jeju is agreed for")
  })
}

test "a year before the account is planned if nothing clashes with its turns" with scenarios {
  with_example(() => {
    write_late_account()
    by_turn = run_command("plan kim 2027")
    expect by_turn.stdout.contains("\nWed 2028-01-05 (lunar 12/9), hosted by Andong\n")

    write_late_account(excused: [mourning("Daegu")])
    expect run_command("plan kim 2027") == by_turn

    write_late_account(agreed: [agreement("2028-01-05", "ANDONG"), agreement("2028-01-06", "Jeju")])
    expect run_command("plan kim 2027") == by_turn
  })
}

test "both commands report a slip in hosting, even for a year before it" with scenarios {
  arguments = "{each("plan", "hosts")} kim {each(2026, 2027)}"
  with_example(() => {
    write_hosting(
      `"from_year": 2027, "agreed": [{"date": "2027-06-13", "household": "Andong"}], `
        + `"excused": [{"household": "Andong", "from": "2027-06-13", "through": "2027-06-13"}]`
    )
    expect run_command(arguments)
      == failure(2, "family.json: Andong is both agreed and excused on 2027-06-13")

    write_hosting(`"from_year": 2027, "shared_host": "Busan"`)
    expect run_command(arguments)
      == failure(2, `family.json: "hosting" names Busan, which isn't one of the households`)

    write_hosting(
      `"from_year": 2027, "excused": [{"household": "Jeju", "from": "2027-06-13", "through": "2027-06-12"}]`
    )
    expect run_command(arguments)
      == failure(2, `family.json: "hosting.excused[0]": ends before it begins`)
  })
}

fn write_choices(family: Family, chosen_days: [ChosenDay]) {
  write_family(Family { ..family, chosen_days })
}

test "both commands report a faulty choice, whatever year is asked for" with scenarios {
  arguments = "{each("plan", "hosts")} kim {each(2027, 2028, 2031)}"
  with_example(() => {
    write_choices(kims(), [choice("Kim Jong-han", 25, "2027-09-25")])
    expect run_command(arguments) == failure(
      2,
      `family.json: "chosen_days" names Kim Jong-han, who isn't an ancestor in generation 25`,
    )

    write_choices(kims(), List.filled(2, choice("Kim Jong-han", 26, "2027-09-25")))
    expect run_command(arguments)
      == failure(2, `family.json: Kim Jong-han of generation 26 is in "chosen_days" twice for 2027`)
  })
}

test "both commands report an unknown household first, then a usual host's ancestor, then a choice's"
    with scenarios {
  arguments = "{each("plan", "hosts")} kim 2027"
  (household, fault) = each(
    ("Jeju", "Kim Nobody, who isn't an ancestor in generation 25"),
    ("Busan", "Busan, which isn't one of the households"),
  )

  hosting = Hosting { from_year: 2027, usual: [usual("Kim Nobody", 25, household)] }
  with_example(() => {
    write_choices(Family { ..kims(), hosting }, [choice("Kim Nobody", 25, "2027-09-25")])
    expect run_command(arguments) == failure(2, "family.json: \"hosting\" names {fault}")
  })
}

test "both commands report faulty records, and not the table, for a year that it lacks"
    with scenarios {
  arguments = "{each("plan", "hosts")} kim 2040"
  with_example(() => {
    write_hosting(`"from_year": 2027, "shared_host": "Nobody"`)
    expect run_command(arguments)
      == failure(2, `family.json: "hosting" names Nobody, which isn't one of the households`)

    write_file("kim/family.json", samples.family_json.utf8_lossy().replace("Daegu", "Seoul"))
    expect run_command(arguments) == failure(2, "family.json: the household Seoul is listed twice")

    write_family(Family { ..kims(), households: [] })
    expect run_command(arguments) == failure(2, "family.json: no household can host")

    write_family(kims())
    expect run_command("plan kim 2040")
      == failure(1, "lunar year 2040 is outside the table of months, which covers 2025 to 2030")
  })
}

test "both commands refuse a choice that can't be used, and the account's later years"
    with scenarios {
  arguments = "{each("plan", "hosts")} kim {each(2027, 2028)}"
  for_him = choice("Kim Jong-han", 26, "2027-09-25")
  for_her = "can't be chosen for Lady Yi of Jeonju (generation 26) in lunar year 2027"
  with_example(() => {
    var family = kims_with("")
    write_choices(family, [for_him, choice("Lady Yi of Jeonju", 26, "2027-09-26")])
    expect run_command(arguments) == failure(
      1,
      "2027-09-26 {for_her}: 2027-09-25 is chosen for Kim Jong-han, who is in the same rite",
    )

    write_choices(family, [choice("Lady Yi of Jeonju", 26, "2028-09-23")])
    why = if arguments == "plan kim 2028" {
      "that day is in lunar year 2028"
    } else {
      "that year runs from 2027-02-07 to 2028-01-26"
    }

    expect run_command(arguments) == failure(1, "2028-09-23 {for_her}: {why}")

    write_choices(family, [choice("Lady Yi of Jeonju", 26, "2027-09-24")])
    expect run_command(arguments)
      == failure(1, "2027-09-24 {for_her}: a movable rite has to be on a Saturday or a Sunday")

    write_choices(family, [choice("Lady Yi of Jeonju", 26, "2027-10-02")])
    expect run_command(arguments) == failure(
      1,
      "2027-10-02 {for_her}: the rite is due on 2027-09-21, and has to be less than a week from that day",
    )

    family.ancestors[jong_han].movable = false
    write_choices(family, [choice("Lady Yi of Jeonju", 26, "2027-09-25")])
    expect run_command(arguments)
      == failure(1, "2027-09-25 {for_her}: the rite is due on 2027-09-21, and isn't marked movable")

    family.ancestors[lady_yi].died_in = 2027
    write_choices(family, [choice("Lady Yi of Jeonju", 26, "2027-09-25")])
    expect run_command(arguments)
      == failure(1, "2027-09-25 {for_her}: that ancestor isn't honored in that year")
  })
}

// Rule 32
test "a choice that's filed under its solar year refuses both years" with scenarios {
  var family = samples.kims_with_late_rite()
  family.ancestors[yeong_su].movable = true
  chosen = choice("Kim Yeong-su", 28, "2028-01-08")
  for_him = "2028-01-08 can't be chosen for Kim Yeong-su (generation 28) in lunar year 2028"
  with_example(() => {
    write_choices(family, [ChosenDay { ..chosen, year: 2028 }])
    expect run_command("plan kim 2027") == failure(1, "{for_him}: that day is in lunar year 2027")
    expect run_command("plan kim 2028")
      == failure(1, "{for_him}: that year runs from 2028-01-27 to 2029-02-12")

    write_choices(family, [chosen])
    expect run_command("plan kim 2027").stdout
        .lines()
        .last_where(line => line.contains("hosted by"))
      == "Sat 2028-01-08 (lunar 12/12), hosted by Andong"
  })
}

// Rule 32
test "a misfiled choice refuses the year of its date, and later ones only in the account"
    with scenarios {
  misfiled = ChosenDay { ..choice("Kim Jong-han", 26, "2027-09-25"), year: 2072 }
  refused = failure(
    1,
    "2027-09-25 can't be chosen for Kim Jong-han (generation 26) in lunar year 2072: "
      + "that day is in lunar year 2027",
  )

  command = each("plan", "hosts")
  with_example(() => {
    for family in [kims(), Family { ..kims(), hosting: Hosting { from_year: 2028 } }] {
      write_family(family)
      without_it = run_command("{command} kim 2028")
      write_choices(family, [misfiled])
      expect run_command("plan kim 2027") == refused
      expect run_command("{command} kim 2028") == without_it
    }

    write_choices(kims_with(""), [misfiled])
    for year in 2027..=2028 { expect run_command("{command} kim {year}") == refused }
  })
}

test "both commands refuse an agreement for the day that a choice has left" with scenarios {
  arguments = "{each("plan", "hosts")} kim {each(2027, 2028)}"
  with_example(() => {
    family = kims_with(`"agreed": [{"date": "2027-09-19", "household": "Jeju"}]`)
    write_choices(family, [choice("Kim Jong-han", 26, "2027-09-25")])
    expect run_command(arguments)
      == failure(1, "a host is agreed for 2027-09-19, but there's no gathering on that day")
  })
}

table InputFile | path: Str           | contents: [u8] {
  months        | "kim/months.csv"    | samples.months_csv
  family        | "kim/family.json"   | samples.family_json
  holidays      | "kim/holidays.json" | samples.holidays_json
}

// Digits are the likeliest slip, and the likeliest to get past a parser.
type Damage = digit(Digit) | byte(u8) | cut
type Digit = u8 where '0' <= it <= '9'

fn Damage.apply(self, contents: [u8], position: u16) -> List<u8> {
  var damaged = copy contents
  at = Int(position) % damaged.size
  match self {
    :digit(digit) =>
      damaged[at + (damaged[at..].find_where(byte => byte.is_digit()) else 0)] = digit
    :byte(byte) => damaged[at] = byte
    :cut => damaged.truncate(at)
  }

  damaged
}

test "a damaged file gives a plan or a refusal, and never a crash" (
  file: InputFile,
  position: u16,
  damage: Damage,
) with scenarios {
  damaged = damage.apply(file.contents, position)
  with_example(() => {
    write_file(file.path, damaged)
    ran = run_command("plan kim 2027")
    expect ran.exit_code <= 2
    expect (ran.stdout == "") == (ran.exit_code != 0)
  })
}

const every_hosting_field = """
  "from_year": 2027, "shared_host": "Andong",
  "hosted_before": [\{"household": "Seoul", "gatherings": 2}],
  "usual": [\{"ancestor": "Kim Tae-jin", "generation": 25, "household": "Andong"}],
  "agreed": [\{"date": "2027-06-13", "household": "Jeju"}],
  "excused": [\{"household": "Daegu", "from": "2027-05-01", "through": "2027-12-31"}]
  """

test "both commands accept or refuse damaged hosting alike, and never crash" (
  position: u16,
  damage: Damage,
) with scenarios {
  with_example(() => {
    write_hosting(every_hosting_field)
    expect run_command("hosts kim 2027").stdout
      .starts_with("Andong: 2 this year, 2 in all, 1 shared\n")

    write_hosting(damage.apply(every_hosting_field, position).utf8_lossy())
    planned = run_command("plan kim 2028")
    expect planned.exit_code <= 2
    expect (planned.stdout == "") == (planned.exit_code != 0)

    // A year before the account has a plan, but no figures.
    counted = run_command("hosts kim 2028")
    if counted.stderr.contains("the account of hosting starts in") {
      expect (planned.exit_code, counted.exit_code) == (0, 1)
    } else {
      expect (counted.exit_code, counted.stderr) == (planned.exit_code, planned.stderr)
    }
  })
}

const two_choices = """
  \{"year": 2027, "ancestor": "Kim Jong-han", "generation": 26, "date": "2027-09-25"},
  \{"year": 2027, "ancestor": "Kim Byeong-hak", "generation": 23, "date": "2027-11-14"}
  """

fn write_choice_text(choices: Str) {
  records = samples.json_with_hosting(`"from_year": 2027`)
  write_file(
    "kim/family.json",
    records.replace(`"heads"`, "\"chosen_days\": [{choices}], \"heads\""),
  )
}

test "both commands accept or refuse damaged choices alike, and never crash" (
  position: u16,
  damage: Damage,
) with scenarios {
  with_example(() => {
    write_choice_text(two_choices)
    expect run_command("plan kim 2027").stdout.contains("\nSat 2027-09-25 (lunar 8/25), hosted by")

    write_choice_text(damage.apply(two_choices, position).utf8_lossy())
    planned = run_command("plan kim 2027")
    expect planned.exit_code <= 2
    expect (planned.stdout == "") == (planned.exit_code != 0)

    counted = run_command("hosts kim 2027")
    expect (counted.exit_code, counted.stderr) == (planned.exit_code, planned.stderr)
  })
}
