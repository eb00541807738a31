import ./books { Rules }
import ./calendar { YearFigures }
import ./model { Plan }
import ./purchases { Sale }
import ./shares { Rounding, Sales }

const rules = Rules {
  rounding: Rounding { places: 0, direction: :up },
  threshold: 10,
  periods: Map.of_pairs([("equipment", 5)]),
}

const years: List<YearFigures> = [
  YearFigures { year: 2024, estimate: 80, sales: Sales { taxable: 70, exempt: 30 } },
  YearFigures { year: 2025, estimate: none, sales: Sales { taxable: 50, exempt: 50 } },
  YearFigures { year: 2026, estimate: none, sales: none },
]

const rent = Purchase { id: "rent", year: 2024, tax: 1000, use: :mixed }

fn totals_of(purchases: [Purchase]) -> List<Text> {
  settle(Books { rules, years, purchases }).years.map(
    each => "{each.year}: {each.provisional} {each.correction} {each.lines.map(line => line.purchase).join(",")}"
  )
}

test "each year's lines are added up, with the provisional claims kept apart" {
  sold = Sale { year: 2025, treatment: :taxable }
  van = Purchase { ..rent, id: "van", tax: 5000, asset: "equipment", sold }
  expect totals_of([Purchase { ..rent, id: "fuel", year: 2026 }, van, rent]) == [
    "2024: 4800.00 -600.00 van,van,rent,rent",
    "2025: 0.00 700.00 van,van",
    "2026: 500.00 0.00 fuel",
  ]
}

test "books may have no purchases, or no years either" {
  expect totals_of([]) == ["2024: 0.00 0.00 ", "2025: 0.00 0.00 ", "2026: 0.00 0.00 "]
  expect settle(Books { rules, years: [], purchases: [] }).years.is_empty()
  expect settle(Books { rules, years: [], purchases: [rent] }) fails :in_purchase(
    _,
    :unknown_year(2024),
  )
}

test "the most tax that fits is settled, and a cent more is refused" {
  largest = Purchase { ..rent, tax: Money.units(Int.max_value()), use: :taxable }
  expect totals_of([largest])[0] == "2024: 92233720368547758.07 0.00 rent,rent"
  expect totals_of([largest, Purchase { ..rent, id: "pen", tax: 0.01 }]) fails :too_much_tax
}

test "the report agrees with a plain model" (plan: Plan) {
  books = plan.books()
  found = settle(books).years
  expect found.size == books.years.size
  for each in found {
    expected = model.lines_in(each.year, books)
    expect each.lines.map(line => "{line.purchase} {line.reason.name} {line.amount.units}")
      == expected.map(line => "{line.id} {line.reason} {line.cents}")
    expect each.correction.units
      == expected.filter(line => line.reason != "provisional").sum(line => line.cents)
  }
}

test "entering later years never changes a settled one" (plan: Plan, kept: u8) {
  books = plan.books()
  count = 1 + kept % books.years.size
  last = books.years[count - 1].year

  var earlier = Books { ..books, years: copy books.years[..count] }
  earlier.purchases.retain(purchase => purchase.year <= last)
  for edit purchase in earlier.purchases {
    purchase.use_changes.retain(change => change.year <= last)
    if purchase.sold is some(sale) and sale.year > last { purchase.sold = none }
  }

  expect settle(earlier).years == settle(books).years[..count]
}
