// Tests the command itself, by running the real main on a simulated machine. What it says about
// each kind of case is tested in end_to_end/.
import server/scenarios { CommandResult, run_command, write_file }

const leap_year = """
  sentencing: 2027-03-01
  disputed: 10 days
  offer: A
  term Theft: 1 year
  """

pub fn with_tool(scene: fn()) {
  scenarios.run(main, autostart: false, files: [("case", leap_year)], scene)
}

test "a case comes from a file or from standard input" with scenarios {
  with_tool(() => {
    result = run_command("case")
    expect result.exit_code == 0
    expect result.stdout.contains(
      "A      Fri Feb 18, 2028  Tue Feb 29, 2028             354 to 365"
    )
    expect run_command("", input: leap_year) == result
  })
}

test "an invisible character may end the input" with scenarios {
  with_tool(() => {
    expect run_command("", input: "{leap_year}\u{200b}") == run_command("case")
  })
}

const example: [u8] = embed "../examples/burglary.txt"

const readme: Str = embed "../README.md"
const first_case: Str = embed "../examples/two-offers.txt"

// As Markdown sets off a block, with a blank line on each side.
fn as_block(text: Str) -> Text {
  lines = text.lines().map(line => if line.is_empty() { "\n" } else { "    {line}\n" })
  "\n\n{lines.join("")}\n"
}

test "README.md shows its first case, and all that the command prints for it" with scenarios {
  with_tool(() => {
    write_file("two-offers.txt", first_case)
    result = run_command("two-offers.txt")
    expect result.exit_code == 0
    expect readme.contains(as_block(first_case)) and readme.contains(as_block(result.stdout))
  })
}

test "the fuller example that README.md starts people from" with scenarios {
  with_tool(() => {
    write_file("example", example)
    report = run_command("example").stdout
    expect report.contains("Prison       Sat Jul 22, 2028  Sat Mar 31, 2029             509 to 761")
    expect report.contains("County jail  Fri Jun 2, 2028   Tue Aug 22, 2028             459 to 540")
  })
}

test "--every sets how often a calendar has a row" with scenarios {
  with_tool(() => {
    expect not run_command("case").stdout.contains("Apr 30")
    expect run_command("case --every month").stdout.contains("Apr 30")
    expect run_command("case --every day").stdout.contains("Apr 29")
    expect run_command("case --every week")
      == refusal(2, "--every has to be one of year, month, day (see --help)")
  })
}

pub fn refusal(exit_code: u8, message: Str) -> CommandResult {
  CommandResult { exit_code, stderr: "release-dates: {message}\n" }
}

test "each way to fail has its message and exit code" with scenarios {
  with_tool(() => {
    expect run_command("x") == refusal(2, "\"x\": no such file or folder")
    expect run_command("", input: "") == refusal(1, "there's no \"sentencing:\" line")
    expect run_command("", input: "{leap_year}, minimum 2 years")
      == refusal(1, "line 4: the minimum is longer than the term")

    write_file("binary", [u8(255), 254])
    expect run_command("binary") == refusal(1, "the case file has to be plain text, saved as UTF-8")
    expect run_command("--help").stdout.contains("usage")
  })
}
