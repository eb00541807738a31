import ./src/model { ModelLine }
import ./src/plans { Plan }
import ./src/samples { rent, rules }

const years: List<YearFigures> = [
  YearFigures { year: 2024, estimate: 80, sales: Sales { taxable: 70, exempt: 30 } },
  YearFigures { year: 2025, estimate: none, sales: Sales { taxable: 50, exempt: 50 } },
  YearFigures { year: 2026, estimate: none, sales: none },
]

fn totals_of(purchases: [Purchase]) -> List<Text> {
  settle(Books { rules, years, purchases }).years.map(
    each => "{each.year}: {each.provisional} {each.correction} {each.lines.map(line => line.purchase).join(",")}"
  )
}

test "each year's lines are added up, with the provisional claims kept apart" {
  sold = Sale { year: 2025, treatment: :taxable }
  van = Purchase { ..rent, id: "van", tax: 5000, asset: "equipment", sold }
  expect totals_of([Purchase { ..rent, id: "fuel", year: 2026 }, van, rent]) == [
    "2024: 4800.00 -600.00 van,van,rent,rent",
    "2025: 0.00 700.00 van,van",
    "2026: 500.00 0.00 fuel",
  ]
}

test "books may have no purchases, or no years either" {
  expect totals_of([]) == ["2024: 0.00 0.00 ", "2025: 0.00 0.00 ", "2026: 0.00 0.00 "]
  expect settle(Books { rules, years: [], purchases: [] }).years.is_empty()
  expect settle(Books { rules, years: [], purchases: [rent] }) fails :in_purchase(
    _,
    :unknown_year(2024),
  )
}

test "the most tax that fits is settled, and a cent more is refused" {
  largest = Purchase { ..rent, tax: Money.units(Int.max_value()), use: :taxable }
  expect totals_of([largest])[0] == "2024: 92233720368547758.07 0.00 rent,rent"
  expect totals_of([largest, Purchase { ..rent, id: "pen", tax: 0.01 }]) fails :too_much_tax
}

test "the most tax that fits can all be repaid, or all be claimed, at one year's end" {
  (intended, real, totals) = each(
    (Use.taxable, Use.exempt, "92233720368547758.07 -92233720368547758.07"),
    (Use.exempt, Use.taxable, "0.00 92233720368547758.07"),
  )

  use_changes: List<UseChange> = [UseChange { year: 2024, use: real }]
  pen = Purchase { id: "pen", year: 2024, tax: 0.01, use: intended, use_changes }
  rest = Purchase { ..pen, id: "rest", tax: Money.units(Int.max_value() - 1) }
  expect totals_of([pen, rest])[0] == "2024: {totals} pen,pen,rest,rest"
}

test "debit notes count toward the most tax that fits, and credit notes don't" {
  most = Money.units(Int.max_value())
  debit = TaxNote { ref: "DN", year: 2025, tax: most - 1000 }
  credit = TaxNote { ref: "CN", year: 2026, tax: -most }
  largest = Purchase { ..rent, use: :taxable, tax_notes: [debit, credit] }
  expect settle(Books { rules, years, purchases: [largest] }).years.map(each => each.amendments)
    == [0, most - 1000, -most]
  expect totals_of([largest, Purchase { ..rent, id: "pen", tax: 0.01 }]) fails :too_much_tax

  again = TaxNote { ref: "DN-2", year: 2026, tax: 0.01 }
  expect totals_of([Purchase { ..largest, tax_notes: [debit, credit, again] }]) fails :too_much_tax
}

test "a saved return reads back, whether or not its year had sales" (plan: Plan) {
  returns = settle(plan.books()).years
  expect json.decode_strict<List<YearReturn>>(json.encode(returns)) == returns
}

test "histories are in the purchases' order, and each is found by its id" (plan: Plan) {
  books = plan.books()
  report = settle(books)
  expect report.histories.map(each => each.purchase) == books.purchases.map(each => each.id)
  for history in report.histories { expect report.history_of(history.purchase) == history }
  expect report.history_of("purchase") is none
}

fn as_modeled(line: Line) -> ModelLine {
  // This names every field, so that a new one can't be left out of the comparison.
  Line {
    purchase,
    year,
    reason,
    old_share,
    new_share,
    years: covered,
    amount,
    total,
    ref,
    tax,
    uncapped,
  } = line

  ModelLine {
    id: purchase,
    year,
    reason: reason.name,
    from: old_share.units,
    to: new_share.units,
    years: covered,
    cents: amount.units,
    total: total.units,
    ref,
    tax: tax?.units,
    uncapped: uncapped?.units,
  }
}

test "the report agrees with a plain model" (plan: Plan) {
  books = plan.books()
  found = settle(books)
  histories = books.purchases.map(purchase => model.lines_of(purchase, books))
  expect found.histories.map(each => each.lines.map(as_modeled)) == histories

  expect found.years.map(each => each.year) == books.years.map(each => each.year)
  for each in found.years {
    expected = histories.flat_map(lines => lines.filter(line => line.year == each.year))
    expect each.lines.map(as_modeled) == expected
    expect each.estimate.units == model.estimate_in(each.year, books)
    expect each.true_share?.units == model.true_share_in(each.year, books)
    expect each.no_sales == model.has_no_sales(each.year, books)
    expect each.provisional.units == cents_for(expected, ["provisional"])
    expect each.correction.units == cents_for(expected, ["settlement", "yearly_use", "sale"])
    expect each.amendments.units
      == cents_for(expected, ["late_invoice", "credit_note", "debit_note"])
  }
}

fn cents_for(lines: [ModelLine], reasons: [Str]) -> Int {
  lines.filter(line => reasons.has(line.reason)).sum(line => line.cents)
}

// The books as they stood when their first `count` years had been entered.
fn first_years_of(books: Books, count: Size) -> Books {
  last = books.years[count - 1].year
  var earlier = Books { ..books, years: copy books.years[..count] }
  earlier.purchases.retain(purchase => purchase.booked_year() <= last)
  for edit purchase in earlier.purchases { purchase.tax_notes.retain(note => note.year <= last) }
  forget_events_after(edit earlier, last)
  earlier
}

fn forget_events_after(edit books: Books, year: Int) {
  for edit purchase in books.purchases {
    purchase.use_changes.retain(change => change.year <= year)
    if purchase.sold is some(sale) and sale.year > year { purchase.sold = none }
  }
}

test "entering later years never changes a settled one" (plan: Plan, kept: u8) {
  books = plan.books()
  count = 1 + kept % books.years.size
  expect settle(first_years_of(books, count)).years == settle(books).years[..count]
}

test "closing a year leaves its provisional claims and amendments as they were made" (
  plan: Plan,
  kept: u8,
  knows_events: Bool,
) {
  books = plan.books()
  at = kept % books.years.size
  var during = first_years_of(books, at + 1)
  during.years[at].sales = none
  if not knows_events { forget_events_after(edit during, during.years[at].year - 1) }

  while_open = settle(during).years
  in_the_end = settle(books).years
  expect while_open[..at] == in_the_end[..at]
  expect while_open[at].lines
    == in_the_end[at].lines.filter(line => line.reason is not (:settlement | :yearly_use | :sale))
  expect while_open[at].provisional == in_the_end[at].provisional
  expect while_open[at].amendments == in_the_end[at].amendments
  expect while_open[at].correction == 0
}

test "a purchase ends as it would have, had the corrected tax been entered on time" (plan: Plan) {
  books = plan.books()
  on_time = books.purchases.map(purchase => Purchase {
    ..purchase,
    tax: purchase.tax + purchase.tax_notes.sum(note => note.tax),
    booked: none,
    tax_notes: [],
  })

  expect settle(books).histories.map(each => (each.tax, each.reclaimed()))
    == settle(Books { ..books, purchases: on_time }).histories
      .map(each => (each.tax, each.reclaimed()))
}

// The same books, with every taxable sale's tax charged left out or replaced.
fn all_charged(books: Books, tax_charged: Amount?) -> Books {
  var changed = copy books
  for edit purchase in changed.purchases {
    if edit purchase.sold is some(sale) and sale.treatment is :taxable {
      sale.tax_charged = tax_charged
    }
  }

  changed
}

test "tax charged adds at most itself to any total, and a cap never adds to one" (plan: Plan) {
  books = plan.books()
  for_nothing = settle(all_charged(books, 0)).histories
  uncapped = settle(all_charged(books, none)).histories
  for at, history in settle(books).histories {
    for i, line in history.lines {
      expect line.total <= uncapped[at].lines[i].total
      if books.purchases[at].sold?.tax_charged is some(charged) {
        expect 0 <= line.total - for_nothing[at].lines[i].total <= charged
      }
    }
  }
}

test "tax charged counts toward no limit" (plan: Plan) {
  books = plan.books()
  expect settle(all_charged(books, Amount.units(Int.max_value()))).years
    == settle(all_charged(books, none)).years
}

test "a line says what it would be for without the cap, just when that differs" (
  plan: Plan,
  charged_cents: u8,
) {
  // Drawn books seldom have a cap that's low enough to matter, so each set is also tried with one.
  for books in [plan.books(), all_charged(plan.books(), Amount.units(charged_cents))] {
    without_cap = settle(all_charged(books, none)).histories
    for at, history in settle(books).histories {
      for i, line in history.lines {
        uncapped = without_cap[at].lines[i].amount
        expect line.uncapped == if line.amount == uncapped { none } else { uncapped }
      }
    }
  }
}
