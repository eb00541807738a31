import ./purchases { UseChange }

const rent = Purchase { id: "rent", year: 2024, tax: 1000, use: :mixed }

// Tax years from 2024 on, with these true shares, and an estimate of 80% in each.
fn years_with(true_shares: [Percent?]) -> List<TaxYear> {
  List.filled_by(true_shares.size, i => TaxYear {
    year: 2024 + i,
    estimate: 80,
    true_share: true_shares[i],
  })
}

fn amounts_of(history: History) -> Text { history.lines.map(line => "{line.amount}").join(" ") }

test "an estimate that was too high is repaid, and one that was too low is topped up" {
  expect amounts_of(follow(rent, years_with([70]))) == "800.00 -100.00"
  expect amounts_of(follow(rent, years_with([80.5]))) == "800.00 5.00"
}

test "an open year has only the provisional claim" {
  expect amounts_of(follow(rent, years_with([none]))) == "800.00"
}

test "a purchase with a use of its own ignores the year's share" {
  years = years_with([70])
  expect amounts_of(follow(Purchase { ..rent, use: :taxable }, years)) == "1000.00 0.00"
  expect amounts_of(follow(Purchase { ..rent, use: :exempt }, years)) == "0.00 0.00"
  expect amounts_of(follow(Purchase { ..rent, use: :measured(25) }, years)) == "250.00 0.00"
}

test "the year is settled by the real use, and not the intended one" {
  stock = Purchase { ..rent, use: :taxable, use_changes: [UseChange { year: 2024, use: :exempt }] }
  expect amounts_of(follow(stock, years_with([70]))) == "1000.00 -1000.00"
}
