// Why the laws of rule 7 hold. They follow from the claims of `settle`, which fix every line.
part of stability

spec fn tax_years_of(report: Report) -> [TaxYear] { report.years.map(each => each.tax_year()) }

// What `settle` claims of these books and their report.
spec fn is_report_of(report: Report, books: Books) -> Bool {
  calendar.come_from(tax_years_of(report), books.years, books.rules.rounding)
    and guarantees.all_hold(report.histories, books, tax_years_of(report))
    and guarantees.traces_every_line(report.years, report.histories)
}

// A provisional line is the first of some history, and that purchase is in the other books too.
proof fn same_claims(before: Books, first: Report, after: Books, second: Report, at: Size) {
  require is_report_of(first, before) and is_report_of(second, after)
  require keeps_what_was_claimed_on(before, after, at)

  claim every line in first.years[at].lines {
    if line.reason is :provisional { second.years[at].lines.has(line) }
  }

  a_years = tax_years_of(first)
  b_years = tax_years_of(second)
  same_tax_years(a_years, before.years, b_years, after.years, before.rules.rounding, at)
  prove a_years[at].year == b_years[at].year and a_years[at].estimate == b_years[at].estimate
  prove every line in first.years[at].lines {
    if line.reason is :provisional { second.years[at].lines.has(line) }
  } by {
    is_in_return(first, at, line)
    if first.histories.find_where(each => each.lines.has(line)) is some(i) {
      bought = before.purchases[i]
      claim_comes_first(first.histories[i], bought, before.rules, a_years, line)
      if after.purchases.find_where(
        kept => is_bought_alike(bought, before.rules, kept, after.rules)
      ) is some(j) {
        same_claim(
          first.histories[i],
          bought,
          before.rules,
          a_years,
          second.histories[j],
          after.purchases[j],
          after.rules,
          b_years,
          at,
        )
        prove second.histories[j].lines.has(line)
      }
    }
  }
}

proof fn is_in_return(report: Report, at: Size, line: Line) {
  require guarantees.traces_every_line(report.years, report.histories) and at < report.years.size

  claim report.years[at].lines.has(line)
    == (line.year == report.years[at].year and report.histories.any(each => each.lines.has(line)))
}

proof fn claim_comes_first(
  history: History,
  purchase: Purchase,
  rules: Rules,
  years: [TaxYear],
  line: Line,
) {
  require guarantees.hold_for(history, purchase, rules, years)
  require history.lines.has(line) and line.reason is :provisional

  claim line == history.lines[0] and line.year == purchase.year
}

proof fn same_claim(
  a: History,
  a_purchase: Purchase,
  a_rules: Rules,
  a_years: [TaxYear],
  b: History,
  b_purchase: Purchase,
  b_rules: Rules,
  b_years: [TaxYear],
  at: Size,
) {
  require guarantees.hold_for(a, a_purchase, a_rules, a_years)
  require guarantees.hold_for(b, b_purchase, b_rules, b_years)
  require is_bought_alike(a_purchase, a_rules, b_purchase, b_rules)
  require a_years[0].year == b_years[0].year and a_purchase.year == a_years[0].year + at
  require a_years[at].estimate == b_years[at].estimate

  claim a.lines[0] == b.lines[0]
}

proof fn same_tax_years(
  a: [TaxYear],
  a_figures: [YearFigures],
  b: [TaxYear],
  b_figures: [YearFigures],
  rounding: Rounding,
  count: Int,
) {
  require calendar.come_from(a, a_figures, rounding) and calendar.come_from(b, b_figures, rounding)
  require 0 <= count <= min(a.size, b.size) and a_figures[..count] == b_figures[..count]

  claim a[..count] == b[..count]

  if count > 0 {
    same_tax_years(a, a_figures, b, b_figures, rounding, count - 1)
  }
}

// A purchase with its history, in books that have these rules and years.
spec data Followed { purchase: Purchase, history: History, rules: Rules, years: [TaxYear] }

spec fn is_sound(followed: Followed) -> Bool {
  Followed { purchase, history, rules, years } = followed
  calendar.is_run(years)
    and guarantees.hold_for(history, purchase, rules, years)
    and validity.is_good_purchase(purchase, rules, years[0].year, years.size)
}

// One purchase, in two sets of books that agree on their first `count` years.
spec fn are_twins(a: Followed, b: Followed, count: Int) -> Bool {
  is_sound(a)
    and is_sound(b)
    and 1 <= count <= min(a.years.size, b.years.size)
    and a.years[..count] == b.years[..count]
    and a.rules.threshold == b.rules.threshold
    and a.purchase.year <= a.years[count - 1].year
    and is_bought_alike(a.purchase, a.rules, b.purchase, b.rules)
    and has_events_of(a.purchase, b.purchase, a.years[count - 1].year)
    and has_events_of(b.purchase, a.purchase, a.years[count - 1].year)
}

// No year has two changes of use, so their order doesn't matter.
proof fn same_use(a: Purchase, b: Purchase, end: Int, last: Int, year: Int) {
  require validity.has_good_changes(a, end) and a.use == b.use and year <= last
  require has_events_of(a, b, last) and has_events_of(b, a, last)

  claim a.use_in(year) == b.use_in(year)
}

spec fn is_traced_alike(a: Line, b: Line) -> Bool {
  a.purchase == b.purchase
    and a.year == b.year
    and a.reason == b.reason
    and a.old_share == b.old_share
    and a.new_share == b.new_share
    and a.years == b.years
}

// If one has a line within those years, the other has a line with the same trace in the same place.
proof fn same_trace(a: Followed, b: Followed, count: Int, i: Int) {
  require are_twins(a, b, count)
  require 0 <= i < a.history.lines.size and a.history.lines[i].year <= a.years[count - 1].year

  claim i < b.history.lines.size and is_traced_alike(a.history.lines[i], b.history.lines[i])

  last = a.years[count - 1].year
  end = a.years[0].year + a.years.size
  start = a.purchase.year - a.years[0].year
  prove a.years[0] == b.years[0]
    and a.years[start] == b.years[start]
    and a.years[count - 1] == b.years[count - 1]
  prove a.history.period == b.history.period
  same_use(a.purchase, b.purchase, end, last, a.purchase.year)
  same_use(a.purchase, b.purchase, end, last, a.history.lines[i].year)

  // Only a yearly line needs help, to find its year.
  if i >= 2 and a.history.lines[i].reason is not :sale {
    prove guarantees.is_yearly_line(a.history.lines[i], a.purchase, a.years[start + i - 1])
    prove a.years[start + i - 1] == b.years[start + i - 1]
    prove i < b.history.lines.size
      and guarantees.is_yearly_line(b.history.lines[i], b.purchase, b.years[start + i - 1])
  }
}

// The traces fix the totals, and the totals fix the amounts.
proof fn same_lines(a: History, b: History, threshold: Percent, count: Int) {
  require a.tax == b.tax and a.period == b.period
  require guarantees.rounds_only_totals(a.lines, a.tax, a.period, threshold)
  require guarantees.rounds_only_totals(b.lines, b.tax, b.period, threshold)
  require 0 <= count <= min(a.lines.size, b.lines.size)
  require every i in 0..count { is_traced_alike(a.lines[i], b.lines[i]) }

  claim a.lines[..count] == b.lines[..count]

  if count > 0 {
    same_lines(a, b, threshold, count - 1)
    shares = guarantees.traced(a.lines[..count], threshold)
    prove shares == guarantees.traced(b.lines[..count], threshold)
    one_nearest_cent(a.lines[count - 1].total, b.lines[count - 1].total, a.tax, shares, a.period)
  }
}

proof fn one_nearest_cent(a: Amount, b: Amount, tax: Amount, shares: Int, period: Int) {
  require period >= 1
  require guarantees.is_mean_share(a, tax, shares, period)
    and guarantees.is_mean_share(b, tax, shares, period)

  claim a == b
}

proof fn same_year_of_history(a: Followed, b: Followed, count: Int, year: Int) {
  require are_twins(a, b, count) and year <= a.years[count - 1].year

  claim guarantees.dated(a.history.lines, year) == guarantees.dated(b.history.lines, year)

  last = a.years[count - 1].year
  a_lines = a.history.lines
  b_lines = b.history.lines
  shared = a_lines.find_where(line => line.year > last) else a_lines.size
  prove every i in 0..shared { i < b_lines.size and is_traced_alike(a_lines[i], b_lines[i]) } by {
    same_trace(a, b, count, i)
  }

  same_lines(a.history, b.history, a.rules.threshold, shared)

  // By symmetry, `b` has no more lines in those years than `a` has.
  if shared < b_lines.size and b_lines[shared].year <= last { same_trace(b, a, count, shared) }
  nothing_dated_after(a.history, shared, year)
  nothing_dated_after(b.history, shared, year)
}

proof fn nothing_dated_after(history: History, count: Int, year: Int) {
  require 0 <= count <= history.lines.size
  require count == history.lines.size or history.lines[count].year > year

  claim guarantees.dated(history.lines, year) == guarantees.dated(history.lines[..count], year)

  decreases history.lines.size - count

  if count < history.lines.size { nothing_dated_after(history, count + 1, year) }
}

spec fn are_sound(
  purchases: [Purchase],
  histories: [History],
  rules: Rules,
  years: [TaxYear],
) -> Bool {
  histories.size == purchases.size and every i in 0..purchases.size {
    is_sound(Followed { purchase: purchases[i], history: histories[i], rules, years })
  }
}

spec fn lines_in(year: Int, histories: [History]) -> [Line] {
  guarantees.dated(histories.flat_map(history => history.lines), year)
}

// Takes purchases off the ends of both lists: a later one by itself, or else a pair of twins.
proof fn same_year(
  a: [Purchase],
  a_histories: [History],
  a_rules: Rules,
  a_years: [TaxYear],
  b: [Purchase],
  b_histories: [History],
  b_rules: Rules,
  b_years: [TaxYear],
  count: Int,
  year: Int,
) {
  require are_sound(a, a_histories, a_rules, a_years)
    and are_sound(b, b_histories, b_rules, b_years)
  require 1 <= count <= min(a_years.size, b_years.size) and a_years[..count] == b_years[..count]
  require a_rules.threshold == b_rules.threshold and year <= a_years[count - 1].year
  require are_alike_until(a_years[count - 1].year, a, a_rules, b, b_rules)

  claim lines_in(year, a_histories) == lines_in(year, b_histories)

  decreases a.size + b.size

  last = a_years[count - 1].year
  i = a.size - 1
  j = b.size - 1
  if i >= 0 and a[i].year > last {
    same_year(
      a[..i],
      a_histories[..i],
      a_rules,
      a_years,
      b,
      b_histories,
      b_rules,
      b_years,
      count,
      year,
    )
    nothing_dated_after(a_histories[i], 0, year)
  } else if j >= 0 and b[j].year > last {
    same_year(
      a,
      a_histories,
      a_rules,
      a_years,
      b[..j],
      b_histories[..j],
      b_rules,
      b_years,
      count,
      year,
    )
    nothing_dated_after(b_histories[j], 0, year)
  } else if i >= 0 and j >= 0 {
    same_year(
      a[..i],
      a_histories[..i],
      a_rules,
      a_years,
      b[..j],
      b_histories[..j],
      b_rules,
      b_years,
      count,
      year,
    )
    same_year_of_history(
      Followed { purchase: a[i], history: a_histories[i], rules: a_rules, years: a_years },
      Followed { purchase: b[j], history: b_histories[j], rules: b_rules, years: b_years },
      count,
      year,
    )
  }
}

proof fn same_returns(before: Books, first: Report, after: Books, second: Report, count: Size) {
  require is_report_of(first, before) and is_report_of(second, after)
  require validity.are_good(before) and validity.are_good(after)
  require agree_on_first_years(before, after, count)

  claim first.years[..count] == second.years[..count]

  a_years = tax_years_of(first)
  b_years = tax_years_of(second)
  same_tax_years(a_years, before.years, b_years, after.years, before.rules.rounding, count)

  // Both reports have to be sound for `same_year` to compare them.
  report_is_sound(first, before)
  report_is_sound(second, after)  // The argument is the same for each.
  prove every at in 0..count { first.years[at] == second.years[at] } by {
    same_year(
      before.purchases,
      first.histories,
      before.rules,
      a_years,
      after.purchases,
      second.histories,
      after.rules,
      b_years,
      count,
      a_years[at].year,
    )
  }
}

proof fn report_is_sound(report: Report, books: Books) {
  require is_report_of(report, books) and validity.are_good(books)

  claim are_sound(books.purchases, report.histories, books.rules, tax_years_of(report))
}
