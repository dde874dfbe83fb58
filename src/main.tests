// Tests the command itself, by running the real main on a simulated machine. What it says about
// each kind of case is tested in end_to_end/.
import server/scenarios { CommandResult, run_command, write_file }

const leap_year = """
  sentencing: 2027-03-01
  disputed: 10 days
  offer: A
  term Theft: 1 year
  """

pub fn with_tool(scene: fn()) {
  scenarios.run(main, autostart: false, files: [("case", leap_year)], scene)
}

test "a case comes from a file or from standard input" with scenarios {
  with_tool(() => {
    result = run_command("case")
    expect result.exit_code == 0
    expect result.stdout.contains(
      "A      Fri Feb 18, 2028  Tue Feb 29, 2028             354 to 365"
    )
    expect run_command("", input: leap_year) == result
  })
}

test "an invisible character may end the input" with scenarios {
  with_tool(() => {
    expect run_command("", input: "{leap_year}\u{200b}") == run_command("case")
  })
}

const example: [u8] = embed "../examples/burglary.txt"

test "the example in README.md" with scenarios {
  with_tool(() => {
    write_file("example", example)
    report = run_command("example").stdout
    expect report.contains("Prison       Sat Jul 22, 2028  Sat Mar 31, 2029             509 to 761")
    expect report.contains("County jail  Fri Jun 2, 2028   Tue Aug 22, 2028             459 to 540")
  })
}

test "--every sets how often a calendar has a row" with scenarios {
  with_tool(() => {
    expect not run_command("case").stdout.contains("Apr 30")
    expect run_command("case --every month").stdout.contains("Apr 30")
    expect run_command("case --every day").stdout.contains("Apr 29")
    expect run_command("case --every week")
      == refusal(2, "--every has to be one of year, month, day (see --help)")
  })
}

pub fn refusal(exit_code: u8, message: Str) -> CommandResult {
  CommandResult { exit_code, stderr: "release-dates: {message}\n" }
}

test "each way to fail has its message and exit code" with scenarios {
  with_tool(() => {
    expect run_command("x") == refusal(2, "\"x\": no such file or folder")
    expect run_command("", input: "") == refusal(1, "there's no \"sentencing:\" line")
    expect run_command("", input: "{leap_year}, minimum 2 years")
      == refusal(1, "line 4: the minimum is longer than the term")

    write_file("binary", [u8(255), 254])
    expect run_command("binary") == refusal(1, "the case file has to be plain text, saved as UTF-8")
    expect run_command("--help").stdout.contains("usage")
  })
}
