// Reads books as JSON from standard input, and prints each year's correction.
import io
import reclaim

fn main() {
  source = io.read_stdin()
  report = reclaim.settle(reclaim.read_books(source))
  for year in report.years { Console.print("{year.year}: {year.correction}") }
}
