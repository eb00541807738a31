// What every law starts from: the claims of `settle`, which fix each line of a report.
part of stability

spec fn tax_years_of(report: Report) -> [TaxYear] { returns.tax_years_of(report.years) }

// What `settle` claims of these books and their report.
spec fn is_report_of(report: Report, books: Books) -> Bool {
  calendar.come_from(tax_years_of(report), books.years, books.rules.rounding)
    and guarantees.follows_every_purchase(report.histories, books, tax_years_of(report))
    and guarantees.traces_every_line(report.years, report.histories)
}

// A purchase with its history, in books that have these rules and years.
spec data Followed { purchase: Purchase, history: History, rules: Rules, years: [TaxYear] }

spec fn is_sound(followed: Followed) -> Bool {
  Followed { purchase, history, rules, years } = followed
  calendar.is_run(years)
    and guarantees.follows_supplied_rules(history, purchase, rules, years)
    and validity.is_good_purchase(purchase, rules, years[0].year, years.size)
}

spec fn course_of(followed: Followed) -> [Step] {
  Followed { purchase, history, rules, years } = followed
  if not guarantees.follows_supplied_rules(history, purchase, rules, years) { return [] }
  course.steps_of(purchase, years[purchase.year - years[0].year..], history.period, rules.threshold)
}

spec fn entries_of(followed: Followed) -> Entries {
  guarantees.entries_for(followed.purchase, course_of(followed), followed.history.period)
}

spec fn followed_at(report: Report, books: Books, at: Int) -> Followed {
  require 0 <= at < min(books.purchases.size, report.histories.size)

  Followed {
    purchase: books.purchases[at],
    history: report.histories[at],
    rules: books.rules,
    years: tax_years_of(report),
  }
}

spec fn are_sound(
  purchases: [Purchase],
  histories: [History],
  rules: Rules,
  years: [TaxYear],
) -> Bool {
  histories.size == purchases.size and every i in 0..purchases.size {
    is_sound(Followed { purchase: purchases[i], history: histories[i], rules, years })
  }
}

proof fn report_is_sound(report: Report, books: Books) {
  require is_report_of(report, books) and validity.are_good(books)

  claim are_sound(books.purchases, report.histories, books.rules, tax_years_of(report))
}

proof fn is_in_return(report: Report, at: Size, line: Line) {
  require guarantees.traces_every_line(report.years, report.histories) and at < report.years.size

  claim report.years[at].lines.has(line)
    == (line.year == report.years[at].year and report.histories.any(each => each.lines.has(line)))
}

proof fn same_tax_years(
  a: [TaxYear],
  a_figures: [YearFigures],
  b: [TaxYear],
  b_figures: [YearFigures],
  rounding: Rounding,
  count: Int,
) {
  require calendar.come_from(a, a_figures, rounding) and calendar.come_from(b, b_figures, rounding)
  require 0 <= count <= min(a.size, b.size) and a_figures[..count] == b_figures[..count]

  claim a[..count] == b[..count]

  if count > 0 {
    same_tax_years(a, a_figures, b, b_figures, rounding, count - 1)
  }
}
