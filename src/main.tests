// These tests run the real main on a simulated machine.
import server/scenarios { CommandResult, run_command, write_file }
import ./samples

// Runs a test's commands on a machine that has the example's files in the folder kim.
fn with_example(scene: fn()) {
  scenarios.run(main, autostart: false, () => {
    write_file("kim/months.csv", samples.months_csv)
    scene()
  })
}

fn failure(exit_code: u8, message: Str) -> CommandResult {
  CommandResult { exit_code, stderr: "rites: {message}\n" }
}

test "lunar converts a date in the table, and refuses one outside it" with scenarios {
  with_example(() => {
    expect run_command("lunar kim 2028-06-23")
      == CommandResult { stdout: "2028-06-23 is leap 5/1 of lunar year 2028\n" }
    expect run_command("lunar kim 2031-01-23") == failure(
      1,
      "2031-01-23 is outside the table of months, which covers 2025-01-29 to 2031-01-22",
    )
  })
}

test "a missing or faulty table is reported" with scenarios {
  with_example(() => {
    expect run_command("lunar lee 2027-02-07")
      == failure(2, "lee/months.csv: no such file or folder")

    write_file("kim/months.csv", "year,month,leap,first_day,days\n2027,1,false,2027-02-07,31\n")
    expect run_command("lunar kim 2027-02-07")
      == failure(2, "months.csv: days: must be 29 to 30, on line 2")

    write_file("kim/months.csv", "year,month,leap,first_day,days\n2027,1,false,2027-02-07,29\n")
    expect run_command("lunar kim 2027-02-07")
      == failure(2, "months.csv: the table needs whole years, but ends with month 1 of 2027")
  })
}
