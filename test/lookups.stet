// Settles large books as a caller would, and looks up every purchase by its id.
import random
import reclaim { Books, Purchase, Rounding, Rules, Sales, YearFigures }

const count = 400_000

fn books_with(ids: [Text]) -> Books {
  sales = Sales { taxable: 695_000, exempt: 305_000 }
  Books {
    rules: Rules {
      rounding: Rounding { places: 0, direction: :up },
      threshold: 10,
      periods: Map(),
    },
    years: [YearFigures { year: 2024, estimate: 80, sales }],
    purchases: ids.map(id => Purchase { id, year: 2024, tax: 100, use: :mixed }),
  }
}

fn invoice_id(number: Int) -> Text { "INV-2024-{number.zero_pad(7)}" }

// Looks up each of these numbers' ids. The books have those below `count`.
fn check_lookups(id_of: fn(Int) -> Text, numbers: [Int]) {
  started = Clock.monotonic()
  report = reclaim.settle(books_with(List.filled_by(count, id_of)))
  for done, number in numbers {
    id = id_of(number)
    is_right = match report.history_of(id) {
      some(found) => found.purchase == id and found.reclaimed() == 70
      none => number >= count
    }

    if not is_right { panic("the wrong history for {id}") }
    if Clock.monotonic() - started > 10s { panic("only {done} lookups in 10 s, up to {id}") }
  }
}

// A lookup mustn't depend on the one before it, on the ids being sorted, or on where they differ.
// One that finds nothing has to be as quick.
fn main() {
  last_to_first = List.filled_by(count + 1, i => count - i)
  var shuffled = List.filled_by(2 * count, i => i), rng = random.new(1)
  rng.shuffle(edit shuffled)

  padding = "x".repeat(40)
  for numbers in [last_to_first, shuffled] {
    check_lookups(invoice_id, numbers)
    check_lookups(number => "{number}", numbers)
    check_lookups(number => "{padding}{number}{padding}", numbers)
  }
}
