// The tests in this folder each give the real command a case, and check all that it prints.
import server/scenarios { CommandResult, run_command }
import ../main { refusal, with_tool }

const reports = embed "reports/"

// The command has to print reports/NAME.txt, word for word.
pub fn expect_report(case: Str, name: Str, options: Str = "") {
  (_, bytes) = reports.first_where(((file, _)) => file == "{name}.txt") else panic("no such report")
  stdout = bytes.utf8() else panic("a report is text")
  with_tool(() => {
    expect run_command(options, input: case) == CommandResult { exit_code: 0, stdout }
  })
}

pub fn expect_refusal(case: Str, message: Str) {
  with_tool(() => { expect run_command("", input: case) == refusal(1, message) })
}
