const up = Rounding { places: 0, direction: :up }
const first = YearFigures { year: 2024, estimate: 80, sales: Sales { taxable: 695, exempt: 305 } }

test "a year with no estimate uses the last year's true share" {
  expect tax_years([first, YearFigures { year: 2025, estimate: none, sales: none }], up) == [
    TaxYear { year: 2024, estimate: 80, true_share: 70 },
    TaxYear { year: 2025, estimate: 70, true_share: none },
  ]
}

test "a later year may have an estimate of its own" {
  expect tax_years([first, YearFigures { ..first, year: 2025, estimate: 55 }], up)[1].estimate == 55
}

test "the estimate stands in a year when nothing was sold" {
  idle = YearFigures { ..first, sales: Sales { taxable: 0, exempt: 0 } }
  expect tax_years([idle], up)[0].true_share == 80
}

test "a year that's repeated, early or after a gap is refused" {
  year: Year = each(2024, 2023, 2026)
  expect tax_years([first, YearFigures { ..first, year }], up) fails :year_out_of_order(_, 2024)
}

test "the first year needs an estimate" {
  expect tax_years([YearFigures { ..first, estimate: none }], up) fails :no_first_estimate(2024)
}

test "only the last year may be open" {
  figures = [YearFigures { ..first, sales: none }, YearFigures { ..first, year: 2025 }]
  expect tax_years(figures, up) fails :no_final_sales(2024)
}
