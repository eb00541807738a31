// Why the laws of rule 7 hold. They follow from the claims of `settle`, which fix every line.
part of stability

spec fn tax_years_of(report: Report) -> [TaxYear] { report.years.map(each => each.tax_year()) }

// What `settle` claims of these books and their report.
spec fn is_report_of(report: Report, books: Books) -> Bool {
  calendar.come_from(tax_years_of(report), books.years, books.rules.rounding)
    and guarantees.all_hold(report.histories, books, tax_years_of(report))
    and guarantees.traces_every_line(report.years, report.histories)
}

proof fn same_claims(before: Books, first: Report, after: Books, second: Report, at: Size) {
  require is_report_of(first, before) and is_report_of(second, after)
  require keeps_what_was_claimed_on(before, after, at)

  claim every line in first.years[at].lines {
    if line.reason is :provisional { second.years[at].lines.has(line) }
  }

  a_years = tax_years_of(first)
  b_years = tax_years_of(second)
  same_tax_years(a_years, before.years, b_years, after.years, before.rules.rounding, at)
  prove a_years[at].year == b_years[at].year and a_years[at].estimate == b_years[at].estimate
  prove a_years[0].year == b_years[0].year and a_years[at].year == a_years[0].year + at
  prove every line in first.years[at].lines {
    if line.reason is :provisional { second.years[at].lines.has(line) }
  } by {
    is_in_return(first, at, line)
    if first.histories.find_where(each => each.lines.has(line)) is some(i) {
      bought = before.purchases[i]
      prove guarantees.hold_for(first.histories[i], bought, before.rules, a_years)
      claim_comes_first(first.histories[i], bought, before.rules, a_years, line)
      if after.purchases.find_where(
        kept => is_bought_alike(bought, before.rules, kept, after.rules)
      ) is some(j) {
        same_claim(
          first.histories[i],
          bought,
          before.rules,
          a_years,
          second.histories[j],
          after.purchases[j],
          after.rules,
          b_years,
          at,
        )
        prove second.histories[j].lines.has(line)
        is_in_return(second, at, line)
      }
    }
  }
}

proof fn is_in_return(report: Report, at: Size, line: Line) {
  require guarantees.traces_every_line(report.years, report.histories) and at < report.years.size

  claim report.years[at].lines.has(line)
    == (line.year == report.years[at].year and report.histories.any(each => each.lines.has(line)))
}

proof fn claim_comes_first(
  history: History,
  purchase: Purchase,
  rules: Rules,
  years: [TaxYear],
  line: Line,
) {
  require guarantees.hold_for(history, purchase, rules, years)
  require history.lines.has(line) and line.reason is :provisional

  claim line == history.lines[0] and line.year == purchase.year
}

proof fn same_claim(
  a: History,
  a_purchase: Purchase,
  a_rules: Rules,
  a_years: [TaxYear],
  b: History,
  b_purchase: Purchase,
  b_rules: Rules,
  b_years: [TaxYear],
  at: Size,
) {
  require guarantees.hold_for(a, a_purchase, a_rules, a_years)
  require guarantees.hold_for(b, b_purchase, b_rules, b_years)
  require is_bought_alike(a_purchase, a_rules, b_purchase, b_rules)
  require a_years[0].year == b_years[0].year and a_purchase.year == a_years[0].year + at
  require a_years[at].estimate == b_years[at].estimate

  claim a.lines[0] == b.lines[0]
}

proof fn same_tax_years(
  a: [TaxYear],
  a_figures: [YearFigures],
  b: [TaxYear],
  b_figures: [YearFigures],
  rounding: Rounding,
  count: Int,
) {
  require calendar.come_from(a, a_figures, rounding) and calendar.come_from(b, b_figures, rounding)
  require 0 <= count <= min(a.size, b.size) and a_figures[..count] == b_figures[..count]

  claim a[..count] == b[..count]

  if count > 0 {
    same_tax_years(a, a_figures, b, b_figures, rounding, count - 1)
  }
}
