// redivide [--json] [FILE]
//
// Reads a case as JSON, and prints its revised settlement statement.
import cli
import io
import json
import system
import ./cases { Case }
import ./report
import ./statements

// Redoes the settlement statement for the case in FILE, or on standard input.
data Options {
  file: cli.FileOrDash?,
  as_json: Bool,  // print the statement as JSON
}

Options is cli.Cli { file as "FILE", as_json as "--json" }

fn render(input: [u8], as_json: Bool) -> Text {
  // A misspelled field is refused, since skipping "disputed" or "payments" would release money.
  statement = statements.redivide(json.decode_strict<Case>(input))
  if as_json { json.pretty(json.encode(statement)) + "\n" } else { report.text(statement) }
}

fn report_error(exit_code: u8, message: Str) -> u8 {
  io.report(exit_code, "redivide: {system.unquoted_line(message)}")
}

fn main() -> u8 {
  options = cli.read<Options>("redivide") catch e { return cli.report(e) }
  input = io.reader_or_stdin(options.file?.path()).read_all() catch e {
    return report_error(2, "{e}")
  }

  output = render(input, options.as_json) catch e { return report_error(1, "{e}") }
  io.with_stdout(add => add(output)) catch e {
    return report_error(3, "the output is incomplete: {e}")
  }

  0
}
