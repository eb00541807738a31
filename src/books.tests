import ./samples { rent, rules }

test "each purchase is followed from its own year, for its own kind's period" {
  // The true shares from 2024 to 2027 are 90%, 80%, 70% and 60%.
  years = List.filled_by(4, i => TaxYear {
    year: 2024 + i,
    estimate: 50,
    true_share: Percent.units(9000 - 1000 * i),
  })

  van = Purchase { ..rent, id: "van", year: 2025, asset: "vehicle" }
  shed = Purchase { ..van, id: "shed", asset: "building" }
  books = Books { rules, years: [], purchases: [van, shed, rent] }
  histories = follow_purchases(books, years, first_repeat: none)
  expect histories.map(each => "{each.purchase} {each.period} {each.reclaimed()}")
    == ["van 2 800.00", "shed 10 780.00", "rent 1 900.00"]
}
