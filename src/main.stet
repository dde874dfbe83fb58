// release-dates [FILE] [--every year|month|day]
import cli
import io
import system
import ./calendar { Spacing }
import ./case_file
import ./report

// Shows the range of release dates that each plea offer in a case file could mean.
data Options {
  file: cli.File?,           // the case file, or else standard input
  spacing: Spacing = :year,  // how often a calendar has a row
}

Options is cli.Cli { file as "FILE", spacing as "--every" }

fn stop(exit_code: u8, message: Str) -> u8 {
  io.report(exit_code, "release-dates: {system.unquoted_line(message)}")
}

fn read_input(file: cli.File?) -> List<u8> { io.reader_or_stdin(file?.path()).read_all() }

fn main() -> u8 {
  options = cli.read<Options>("release-dates") catch e { return cli.report(e) }
  bytes = read_input(options.file) catch e { return stop(2, "{e}") }
  text = bytes.utf8() else return stop(1, "the case file has to be plain text, saved as UTF-8")
  case = case_file.parse(text) catch problem {
    place = if problem.line is some(line) { "line {line}: " } else { "" }
    return stop(1, "{place}{problem.message}")
  }

  io.write_stdout(report.write(case, options.spacing)) catch e {
    return stop(3, "the report is incomplete: {e.text()}")
  }

  0
}
