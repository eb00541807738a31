// The command: reads a set of books as JSON, and prints what the library makes of them.
import cli
import io
import json
import system
import ./books { Books }
import ./display
import ./report

// Corrects the value-added tax that was reclaimed on an estimate, and adjusts it for assets.
data Options {
  file: cli.FileOrDash,  // the books, as JSON, or - for standard input
  json: Bool,            // print JSON, for another program
}

Options is cli.Cli { file as "BOOKS" }

fn answer(input: [u8], as_json: Bool) -> Text {
  // A misspelled "sold" or "asset" would change the return, so unknown names are refused.
  settled = report.settle(json.decode_strict<Books>(input))
  if as_json { return json.encode(settled.years) + "\n" }
  settled.years.map(year => display.year_return(year)).join("\n")
}

fn stop(exit_code: u8, message: Str) -> u8 {
  io.report(exit_code, "reclaim: {system.unquoted_line(message)}")
}

fn main() -> u8 {
  options = cli.read<Options>("reclaim") catch e { return cli.report(e) }
  input = io.reader_or_stdin(options.file.path()).read_all() catch e { return stop(2, "{e}") }
  output = answer(input, options.json) catch e { return stop(1, "{e}") }
  io.with_stdout(add => add(output)) catch e { return stop(3, "the output is incomplete: {e}") }
  0
}
