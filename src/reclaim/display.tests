import reclaim { Books, Purchase, Rounding, Rules, YearFigures }

// An id that's a run of any one character, so that it may be long, wide, invisible or unsafe.
data LongId { filler: Char, count: u8, times: Times }
type Times = Int where 1 <= it <= 8

// An open year with a purchase, and so a line, for each id.
fn return_with(ids: [Text]) -> YearReturn {
  rules = Rules { rounding: Rounding { places: 0, direction: :up }, threshold: 10, periods: Map() }
  years: List<YearFigures> = [YearFigures { year: 2024, estimate: 80 }]
  purchases = ids.map(id => Purchase { id, year: 2024, tax: 1000, use: :mixed })
  reclaim.settle(Books { rules, years, purchases }).years[0]
}

test "an id of over 100 bytes is cut in its column, and ends its row in full" {
  fits = "x".repeat(100)
  expect year_return(return_with([fits, fits + "y"])).lines()[3..] == [
    "2024  {fits}   provisional    0%  80%  800.00  800.00",
    "2024  {fits}…  provisional    0%  80%  800.00  800.00  {fits}y",
  ]
}

test "each row has its whole id, and its size is bounded whatever the others are" (
  drawn: List<LongId>,
) {
  ids = List.filled_by(drawn.size, i => {
    LongId { filler, count, times } = drawn[i]
    "{i}:" + "{filler}".repeat(Int(count) * times)
  })

  rows = year_return(return_with(ids)).lines().map(row => Text(row))
  for i, row in rows.last_items(ids.size) {
    expect drawn[i].filler.is_unsafe_to_print() or row.contains(ids[i])

    // A control character's one byte is shown as three.
    expect row.size <= 500 + 3 * ids[i].size
  }
}
