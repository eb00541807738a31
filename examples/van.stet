// Calls the library directly: a van is bought in 2024, and sold with tax in 2025.
import reclaim { Books, Purchase, Rounding, Rules, Sale, Sales, YearFigures }

fn van_books() -> Books {
  rules = Rules {
    rounding: Rounding { places: 0, direction: :up },
    threshold: 10,
    periods: Map.of_pairs([("equipment", 5)]),
  }

  years: List<YearFigures> = [
    YearFigures { year: 2024, estimate: 80, sales: Sales { taxable: 700_000, exempt: 300_000 } },
    YearFigures { year: 2025, sales: Sales { taxable: 500_000, exempt: 500_000 } },
  ]

  sold = Sale { year: 2025, treatment: :taxable }
  van = Purchase { id: "van", year: 2024, tax: 5000, use: :mixed, asset: "equipment", sold }
  Books { rules, years, purchases: [van] }
}

fn main() {
  for year in reclaim.settle(van_books()).years {
    Console.print("{year.year}: {year.correction}")
    for line in year.lines {
      Console.print("  {line.purchase} {line.reason.name} {line.amount}")
    }
  }
}

test "the van's first year is a repayment, and its second an extra claim" {
  expect reclaim.settle(van_books()).years.map(year => "{year.correction}") == ["-500.00", "700.00"]
}

test "a caller can compare reports" {
  report = reclaim.settle(van_books())
  expect report == reclaim.settle(van_books())
  expect report != reclaim.settle(Books { ..van_books(), purchases: [] })
}
