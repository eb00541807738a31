// The command: reads a set of books as JSON, and prints what the library makes of them.
import cli
import io
import json
import reclaim
import system
import time { Year }
import ./display

// Corrects the value-added tax that was reclaimed on an estimate, and adjusts it for assets.
data Options {
  file: cli.FileOrDash,  // the books, as JSON, or - for standard input
  year: Year?,           // print only this year's return
  purchase: Text?,       // print only this purchase's history
  json: Bool,            // print JSON, for another program
} where year is none or purchase is none, "give --year or --purchase, but not both"

Options is cli.Cli {
  file as "BOOKS", year as "--year YEAR", purchase as "--purchase ID"
}

pub type Format = text | json

pub fn answer(input: [u8], format: Format, year: Year? = none, purchase: Str? = none) -> Text {
  as_json = format is :json
  settled = reclaim.settle(reclaim.read_books(input))
  if year is some(wanted) {
    found = settled.return_for(wanted) else fail NotInBooks.year(wanted)
    return if as_json { json.encode(found) + "\n" } else { display.year_return(found) }
  }

  if purchase is some(id) {
    found = settled.history_of(id) else fail NotInBooks.purchase(id)
    return if as_json { json.encode(found.lines) + "\n" } else { display.purchase_history(found) }
  }

  if as_json { return json.encode(settled.years) + "\n" }
  settled.years.map(each => display.year_return(each)).join("\n")
}

type NotInBooks = year(Year) | purchase(Text)

NotInBooks is Shown {
  fn text(self) -> Text {
    match self {
      :year(year) => "the books have no year {year}"
      :purchase(id) => "the books have no purchase \"{id}\""
    }
  }
}

fn stop(exit_code: u8, message: Str) -> u8 {
  io.report(exit_code, "reclaim: {system.unquoted_line(message)}")
}

fn main() -> u8 {
  options = cli.read<Options>("reclaim") catch e { return cli.report(e) }
  input = io.reader_or_stdin(options.file.path()).read_all() catch e { return stop(2, "{e}") }
  format: Format = if options.json { :json } else { :text }
  output = answer(input, format, options.year, options.purchase) catch e { return stop(1, "{e}") }

  io.with_stdout(add => add(output)) catch e { return stop(3, "the output is incomplete: {e}") }
  0
}
