import ../reclaim { Books, History, Sale, Sales, UseChange, YearFigures, settle }
import ./samples { rules, with_notes }

const van = Purchase { id: "van", year: 2025, tax: 1000, use: :mixed, asset: "vehicle" }

// Settles these purchases from 2024 to 2027, whose true shares are 90%, 80%, 70% and 60%.
fn histories_of(purchases: [Purchase]) -> List<History> {
  years = List.filled_by(4, i => YearFigures {
    year: 2024 + i,
    estimate: 50,
    sales: Sales { taxable: Amount.units(9 - i), exempt: Amount.units(1 + i) },
  })

  settle(Books { rules, years, purchases }).histories
}

fn van_changed_in(years: [Year]) -> Purchase {
  Purchase { ..van, use_changes: years.map(year => UseChange { year, use: :exempt }) }
}

fn sale_in(year: Year) -> Sale { Sale { year, treatment: :taxable } }

test "an invoice can't be claimed twice" {
  expect histories_of([van, Purchase { ..van, year: 2026 }]) fails :in_purchase("van", :repeated_id)
}

test "the first purchase with a mistake is named, whether or not that's a repeated id" {
  boat = Purchase { ..van, id: "boat", asset: "boat" }
  expect histories_of([van, boat, van]) fails :in_purchase("boat", :unknown_kind(_))
  expect histories_of([van, van, boat]) fails :in_purchase("van", :repeated_id)
}

test "an asset needs a period" {
  expect histories_of([Purchase { ..van, asset: "boat" }]) fails :in_purchase(
    _,
    :unknown_kind("boat"),
  )
}

test "a year outside the books is refused" {
  purchase = each(
    Purchase { ..van, year: 2023 },
    Purchase { ..van, year: 2028 },
    Purchase { ..van, sold: sale_in(2028) },
    van_changed_in([9999]),
  )

  expect histories_of([purchase]) fails :in_purchase(_, :unknown_year(_))
}

test "nothing happens to an asset before it's bought" {
  purchase = each(van_changed_in([2024]), Purchase { ..van, sold: sale_in(2024) })
  expect histories_of([purchase]) fails :in_purchase(_, :before_purchase(2024))
}

test "an asset's use can change in the year of its sale, but not after it" {
  changed = van_changed_in([2026])
  expect histories_of([Purchase { ..changed, sold: sale_in(2026) }])[0].reclaimed() == 400
  expect histories_of([Purchase { ..changed, sold: sale_in(2025) }]) fails :in_purchase(
    _,
    :used_after_sale(2026),
  )
}

test "a year has one use" {
  expect histories_of([van_changed_in([2026, 2027, 2026])]) fails :in_purchase(_, :two_uses(2026))
}

test "only an asset is sold, or changes use after its first year" {
  expect histories_of([Purchase { ..van_changed_in([2025]), asset: none }])[0].reclaimed() == 0

  purchase = each(van_changed_in([2026]), Purchase { ..van, sold: sale_in(2025) })
  expect histories_of([Purchase { ..purchase, asset: none }]) fails :in_purchase(_, :not_an_asset)
}

test "an exempt sale has no tax charged, even if it's zero or the period is over" {
  sold = Sale { year: each(2025, 2027), treatment: :exempt, tax_charged: Amount.units(each(0, 1)) }
  expect histories_of([Purchase { ..van, sold }]) fails :in_purchase("van", :tax_on_exempt_sale)
  expect histories_of([Purchase { ..van, sold: Sale { ..sold, treatment: :taxable } }]).size == 1
}

test "an invoice is booked within the books, and not before its purchase" {
  expect histories_of([Purchase { ..van, booked: 2024 }]) fails :in_purchase(
    "van",
    :booked_early(2024),
  )
  expect histories_of([Purchase { ..van, booked: 2028 }]) fails :in_purchase(
    "van",
    :unknown_year(2028),
  )
}

test "a mistaken note is refused, by its purchase and its reference" {
  (purchase, mistake) = each(
    (with_notes(van, [(2024, 1)]), NoteMistake.before_purchase(2024)),
    (Purchase { ..with_notes(van, [(2025, 1)]), booked: 2026 }, NoteMistake.before_booking(2025)),
    (with_notes(van, [(2028, 1)]), NoteMistake.unknown_year(2028)),
    (with_notes(van, [(2025, 0)]), NoteMistake.zero_tax),
    (with_notes(van, [(2025, -1000.01)]), NoteMistake.tax_below_zero),
    (with_notes(van, [(2025, Money.units(Int.min_value()))]), NoteMistake.tax_below_zero),
  )

  expect histories_of([purchase]) fails :in_purchase("van", :in_note("N-0", found))
    and found == mistake
}

test "the tax so far goes by year, and then as listed" {
  expect histories_of([with_notes(van, [(2026, -1100), (2025, 100)])])[0].tax == 0
  expect histories_of([with_notes(van, [(2026, 100), (2026, -1100)])])[0].tax == 0

  too_soon = each(
    with_notes(van, [(2026, 100), (2025, -1100)]),
    with_notes(van, [(2026, -1), (2026, -1000), (2026, 100)]),
  )
  expect histories_of([too_soon]) fails :in_purchase(_, :in_note("N-1", :tax_below_zero))
}

test "purchases may share a reference, but one can't repeat it" {
  noted = with_notes(van, [(2025, -1), (2027, 2)])
  expect histories_of([noted, Purchase { ..noted, id: "car" }]).size == 2

  var repeated = copy noted
  repeated.tax_notes[1].ref = "N-0"
  expect histories_of([repeated]) fails :in_purchase("van", :in_note("N-0", :repeated_ref))
}
