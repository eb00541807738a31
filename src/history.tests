import ./purchases { Sale, Treatment, UseChange }
import ./samples { rent, with_notes }

const van = Purchase { ..rent, id: "van" }

// Tax years from 2024 on, with these true shares, and an estimate of 80% in each.
fn years_with(true_shares: [Percent?]) -> List<TaxYear> {
  List.filled_by(true_shares.size, i => TaxYear {
    year: 2024 + i,
    estimate: 80,
    true_share: true_shares[i],
  })
}

fn amounts_of(
  purchase: Purchase,
  years: [TaxYear],
  period: Period = 1,
  threshold: Percent = 10,
) -> Text {
  follow(purchase, years, period, threshold).lines.map(line => "{line.amount}").join(" ")
}

test "an estimate that was too high is repaid, and one that was too low is topped up" {
  expect amounts_of(rent, years_with([70])) == "800.00 -100.00"
  expect amounts_of(rent, years_with([80.5])) == "800.00 5.00"
}

test "an open year has only the provisional claim" {
  expect amounts_of(rent, years_with([none])) == "800.00"
}

test "a purchase with a use of its own ignores the year's share" {
  years = years_with([70])
  expect amounts_of(Purchase { ..rent, use: :taxable }, years) == "1000.00 0.00"
  expect amounts_of(Purchase { ..rent, use: :exempt }, years) == "0.00 0.00"
  expect amounts_of(Purchase { ..rent, use: :measured(25) }, years) == "250.00 0.00"
}

test "the year is settled by the real use, and not the intended one" {
  stock = Purchase { ..rent, use: :taxable, use_changes: [UseChange { year: 2024, use: :exempt }] }
  expect amounts_of(stock, years_with([70])) == "1000.00 -1000.00"
}

test "an asset is adjusted by a year's part of each change, until its period ends" {
  years = years_with([70, 50, 50, 95, 0])
  expect amounts_of(van, years, period: 4) == "800.00 -100.00 -50.00 -50.00 62.50"
  expect amounts_of(rent, years, period: 1) == "800.00 -100.00"
}

test "a change of exactly the threshold doesn't pass it" {
  expect amounts_of(van, years_with([70, 60, 59.99, 80, 80.01]), period: 5)
    == "800.00 -100.00 0.00 -20.02 0.00 20.02"
}

test "small changes add up, since each is measured from the settled share" {
  expect amounts_of(van, years_with([80, 74, 68]), period: 5) == "800.00 0.00 0.00 -24.00"
}

test "a change of use adjusts an asset, though the year's share stays the same" {
  let_out = Purchase { ..van, use_changes: [UseChange { year: 2026, use: :exempt }] }
  expect amounts_of(let_out, years_with([80, 80, 80, 80]), period: 5)
    == "800.00 0.00 0.00 -160.00 -160.00"
}

test "an open year adjusts nothing" {
  expect amounts_of(van, years_with([80, 50, none]), period: 5) == "800.00 0.00 -60.00"
}

test "rounding never repays more than was reclaimed" {
  // A fifth of 3 cents rounds to 1 cent, and four of those would be too many.
  tiny = Purchase { ..van, tax: 0.03 }
  expect amounts_of(tiny, years_with([100, 0, 0, 0, 0]), period: 5)
    == "0.02 0.01 -0.01 0.00 -0.01 0.00"
}

test "rounding doesn't drift over a long period" {
  // Each year repays 2.5 cents. Rounding each of those alike would end 19 cents out.
  years = years_with(List.filled_by(40, i => if i == 0 { 100 } else { 0 }))
  history = follow(Purchase { ..van, tax: 1 }, years, 40, 10)
  expect history.lines[1..6].map(line => "{line.total}").join(" ") == "1.00 0.98 0.95 0.93 0.90"
  expect history.reclaimed() == 0.03
}

fn van_sold(year: Year, treatment: Treatment) -> Purchase {
  Purchase { ..van, sold: Sale { year, treatment } }
}

test "a sale follows its year's own adjustment, and settles the years after it once" {
  years = years_with([80, 60, 0, 0, 0])
  expect amounts_of(van_sold(2025, :taxable), years, period: 5) == "800.00 0.00 -40.00 120.00"
  expect amounts_of(van_sold(2025, :exempt), years, period: 5) == "800.00 0.00 -40.00 -480.00"
}

test "a sale in the year of purchase settles all the other years" {
  expect amounts_of(van_sold(2024, :exempt), years_with([70]), period: 5)
    == "800.00 -100.00 -560.00"
}

test "a sale in the period's last year, or later, has no years to settle" {
  sold = van_sold(each(2025, 2026), :exempt)
  expect amounts_of(sold, years_with([80, 80, 80]), period: 2) == "800.00 0.00 0.00"
}

test "a sale that doesn't pass the threshold closes the period for nothing" {
  expect amounts_of(van_sold(2024, :taxable), years_with([90, 0, 0]), period: 5)
    == "800.00 100.00 0.00"
}

test "a sale waits until its year is closed" {
  expect amounts_of(van_sold(2024, :exempt), years_with([none]), period: 5) == "800.00"
  expect amounts_of(van_sold(2025, :exempt), years_with([80, none]), period: 5) == "800.00 0.00"
}

test "an invoice that's booked in its own year isn't late" {
  years = years_with([70, 50])
  expect follow(Purchase { ..van, booked: 2024 }, years, 5, 10) == follow(van, years, 5, 10)
}

test "a late invoice claims what stood at the end of the year before, and then goes on" {
  years = years_with([70, 50, 50, 95, 0])
  expect amounts_of(Purchase { ..van, booked: 2025 }, years, period: 4)
    == "700.00 -50.00 -50.00 62.50"
  expect amounts_of(Purchase { ..van, booked: 2027 }, years, period: 4) == "600.00 62.50"
  expect amounts_of(Purchase { ..van, booked: 2028 }, years, period: 4) == "662.50"
}

test "a late invoice counts a sale before its booked year, and comes before a sale in it" {
  years = years_with([80, 60, 0])
  sold = van_sold(2025, :exempt)
  expect amounts_of(Purchase { ..sold, booked: 2025 }, years, period: 5) == "800.00 -40.00 -480.00"
  expect amounts_of(Purchase { ..sold, booked: 2026 }, years, period: 5) == "280.00"
}

test "a note in the year of purchase goes by the provisional share, open or closed" {
  expect amounts_of(with_notes(van, [(2024, -500)]), years_with([none])) == "800.00 -400.00"
  expect amounts_of(with_notes(van, [(2024, -500)]), years_with([70])) == "800.00 -400.00 -50.00"
}

test "a note goes by the standing share, and later adjustments by the changed tax" {
  expect amounts_of(with_notes(van, [(2026, 1000)]), years_with([80, 40, 40]), period: 4)
    == "800.00 0.00 -100.00 700.00 -200.00"
}

test "a note has a line even if it's for nothing, whatever the threshold, and after the period" {
  expect amounts_of(with_notes(van, [(2026, -1)]), years_with([0, 80, 80])) == "800.00 -800.00 0.00"
  expect amounts_of(with_notes(van, [(2026, -1)]), years_with([80, 0, 0]), threshold: 100)
    == "800.00 0.00 -0.80"
}

fn van_capped(year: Year, tax_charged: Amount) -> Purchase {
  Purchase { ..van, sold: Sale { year, treatment: :taxable, tax_charged } }
}

test "a sale claims at most the tax charged, and only then says what it would have been" {
  (charged, amount, uncapped): (Amount, Money, Money?) = each(
    (0, 0, 120),
    (119.99, 119.99, 120),
    (120, 120, none),
    (Amount.units(Int.max_value()), 120, none),
  )

  lines = follow(van_capped(2025, charged), years_with([80, 100]), 5, 10).lines
  expect lines.map(line => line.amount) == [800, 0, 40, amount]
  expect lines.map(line => line.uncapped) == [none, none, none, uncapped]
}

test "a cap leaves the settlement of the sale's year alone" {
  expect amounts_of(van_capped(2024, 1), years_with([85]), period: 5) == "800.00 50.00 1.00"
}

test "a cap does nothing to a sale that has no years to settle" {
  expect amounts_of(van_capped(each(2025, 2026), 0), years_with([50, 100, 100]), period: 2)
    == "800.00 -300.00 250.00"
}

// The van stands at 80% before its sale, which would add 12% of its tax.
fn capped_and_noted(charged: Amount, year: Year, tax: Money) -> Text {
  noted = with_notes(van_capped(2025, charged), [(year, tax)])
  amounts_of(noted, years_with([80, 80, none]), period: 5)
}

test "a note in the year of a sale comes before the cap" {
  expect capped_and_noted(100, 2025, -500) == "800.00 0.00 -400.00 0.00 60.00"
  expect capped_and_noted(150, 2025, 1000) == "800.00 0.00 800.00 0.00 150.00"
}

test "a credit note after a capped sale repays only the part of its claim that's lost" {
  expect capped_and_noted(100, 2026, -100) == "800.00 0.00 0.00 100.00 -80.00"
  expect capped_and_noted(100, 2026, -500) == "800.00 0.00 0.00 100.00 -440.00"
  expect capped_and_noted(100, 2026, -1000) == "800.00 0.00 0.00 100.00 -900.00"
}

test "a debit note after a sale can't take its claim past the cap" {
  expect capped_and_noted(100, 2026, 1000) == "800.00 0.00 0.00 100.00 800.00"
  expect capped_and_noted(150, 2026, 1000) == "800.00 0.00 0.00 120.00 830.00"
}

test "a late invoice counts an earlier sale at its cap" {
  years = years_with([80, 80, none])
  sold = van_capped(2025, 100)
  expect amounts_of(Purchase { ..sold, booked: 2025 }, years, period: 5) == "800.00 0.00 100.00"
  expect amounts_of(Purchase { ..sold, booked: 2026 }, years, period: 5) == "900.00"
}
