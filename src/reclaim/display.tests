import json
import reclaim { Books, Purchase, Sales, TaxNote, YearFigures }
import ../samples { rent, rules }

// An id that's a run of any one character, so that it may be long, wide, invisible or unsafe.
data LongId { filler: Char, count: u8, times: Times }
type Times = Int where 1 <= it <= 8

// It has a purchase, and so a line, for each id.
fn open_return_with_ids(ids: [Text]) -> YearReturn {
  open_return(ids.map(id => Purchase { ..rent, id }))
}

// The return for 2024, while that year is open.
fn open_return(purchases: [Purchase]) -> YearReturn {
  years: List<YearFigures> = [YearFigures { year: 2024, estimate: 80 }]
  reclaim.settle(Books { rules, years, purchases }).years[0]
}

test "an id of over 100 bytes is cut in its column, and ends its row in full" {
  fits = "x".repeat(100)
  expect year_return(open_return_with_ids([fits, fits + "y"])).lines()[3..] == [
    "2024  {fits}   provisional    0%  80%  800.00  800.00",
    "2024  {fits}…  provisional    0%  80%  800.00  800.00  {fits}y",
  ]
}

test "each row has its whole id, and its size is bounded whatever the others are" (
  drawn: List<LongId>,
) {
  ids = List.filled_by(drawn.size, i => {
    LongId { filler, count, times } = drawn[i]
    "{i}:" + "{filler}".repeat(Int(count) * times)
  })

  rows = year_return(open_return_with_ids(ids)).lines().map(row => Text(row))
  for i, row in rows.last_items(ids.size) {
    expect drawn[i].filler.is_unsafe_to_print() or row.contains(ids[i])

    // A control character's one byte is shown as three.
    expect row.size <= 500 + 3 * ids[i].size
  }
}

fn noted(id: Str, ref: Str) -> Purchase {
  Purchase { ..rent, id, tax_notes: [TaxNote { ref, year: 2024, tax: -1 }] }
}

test "a long reference widens no other row, even one that ends with a long id" {
  id = "x".repeat(101)
  ref = "r".repeat(20_000)
  short = year_return(open_return([noted("van", "CN-1"), noted(id, "CN-2")]))
  expect short.ends_with("799.20  tax -1.00, ref CN-2  {id}\n")
  expect year_return(open_return([noted("van", ref), noted(id, "CN-2")]))
    == short.replace("CN-1", ref)
}

test "a reference can't forge a row, or send a terminal its codes" {
  expect year_return(open_return([noted("van", "a\nb\u{1b}[2J")]))
    .ends_with("ref a\u{fffd}b\u{fffd}[2J\n")
}

// Few amounts, so that zero is common, and so is a measured share that equals the estimate.
type FewCents = Int where 0 <= it <= 2
data SmallYear { taxable: FewCents, exempt: FewCents, estimate: Percent? }

test "a share is called true only if sales measured it, and otherwise the return says why" (
  drawn: List<SmallYear>,
) {
  var years = List.filled_by(drawn.size, i => YearFigures {
    year: 2000 + i,
    estimate: drawn[i].estimate,
    sales: Sales { taxable: Money.units(drawn[i].taxable), exempt: Money.units(drawn[i].exempt) },
  })

  years.push(YearFigures { year: 2000 + drawn.size })
  years[0].estimate = 50
  for i, settled in reclaim.settle(Books { rules, years, purchases: [] }).years {
    cents = drawn.get(i).map(year => year.taxable + year.exempt)
    printed = year_return(settled)
    expect printed.contains("The true share is") == (cents is some(sold) and sold > 0)
    expect printed.contains("There were no sales") == (cents == 0)
    expect json.encode(settled).contains("no_sales") == (cents == 0)
  }
}
