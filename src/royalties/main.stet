// The command that drives the library.
import cli
import io
import json
import royalties { Statement, recalculate }
import system
import royalties/records { Records }
import royalties/report

// Recalculates a license's royalties from the records in a JSON file, or on standard input.
data Options {
  file: cli.File?,
  sales: Bool,  // list each sale too
  json: Bool,   // print the whole statement as JSON
}

Options is cli.Cli { file as "FILE" }

fn render(statement: Statement, options: Options) -> Text {
  if options.json { return json.pretty(json.encode(statement)) + "\n" }
  if options.sales {
    return "{report.sales(statement)}\n{report.summary(statement)}"
  }

  report.summary(statement)
}

fn report_error(exit_code: u8, message: Str) -> u8 {
  io.report(exit_code, "royalties: {system.unquoted_line(message)}")
}

fn main() -> u8 {
  options = cli.read<Options>("royalties") catch e { return cli.report(e) }
  source = io.reader_or_stdin(options.file?.path()).read_all() catch e {
    return report_error(2, "{e}")
  }

  statement = recalculate(Records.from_json(source)) catch e { return report_error(1, "{e}") }
  output = render(statement, options)
  io.with_stdout(add => add(output)) catch e {
    return report_error(3, "the output is incomplete: {e}")
  }

  0
}
