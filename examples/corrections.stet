// Reads books as JSON from standard input, and prints each year's correction.
import io
import json
import reclaim

fn main() {
  source = io.read_stdin()
  report = reclaim.settle(json.decode<reclaim.Books>(source))
  for year in report.years { Console.print("{year.year}: {year.correction}") }
}
