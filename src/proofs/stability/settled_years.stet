// Why `settled_years_stand` holds.
part of stability

proof fn same_returns(before: Books, first: Report, after: Books, second: Report, count: Size) {
  require is_report_of(first, before) and is_report_of(second, after)
  require validity.are_good(before) and validity.are_good(after)
  require agree_on_first_years(before, after, count)

  claim first.years[..count] == second.years[..count]

  a_years = tax_years_of(first)
  b_years = tax_years_of(second)
  same_tax_years(a_years, before.years, b_years, after.years, before.rules.rounding, count)

  // Both reports have to be sound for `same_year` to compare them.
  report_is_sound(first, before)
  report_is_sound(second, after)  // The argument is the same for each.
  prove every at in 0..count { first.years[at] == second.years[at] } by {
    same_year(
      before.purchases,
      first.histories,
      before.rules,
      a_years,
      after.purchases,
      second.histories,
      after.rules,
      b_years,
      count,
      a_years[at].year,
    )
  }
}

spec fn lines_in(year: Int, histories: [History]) -> [Line] {
  guarantees.dated(histories.flat_map(history => history.lines), year)
}

// Takes purchases off the ends of both lists: a later one by itself, or else a pair of twins.
proof fn same_year(
  a: [Purchase],
  a_histories: [History],
  a_rules: Rules,
  a_years: [TaxYear],
  b: [Purchase],
  b_histories: [History],
  b_rules: Rules,
  b_years: [TaxYear],
  count: Int,
  year: Int,
) {
  require are_sound(a, a_histories, a_rules, a_years)
    and are_sound(b, b_histories, b_rules, b_years)
  require 1 <= count <= min(a_years.size, b_years.size) and a_years[..count] == b_years[..count]
  require a_rules.threshold == b_rules.threshold and year <= a_years[count - 1].year
  require are_alike_until(a_years[count - 1].year, a, a_rules, b, b_rules)

  claim lines_in(year, a_histories) == lines_in(year, b_histories)

  decreases a.size + b.size

  last = a_years[count - 1].year
  i = a.size - 1
  j = b.size - 1
  if i >= 0 and booked_in(a[i]) > last {
    same_year(
      a[..i],
      a_histories[..i],
      a_rules,
      a_years,
      b,
      b_histories,
      b_rules,
      b_years,
      count,
      year,
    )
    nothing_dated_after(a_histories[i], 0, year)
  } else if j >= 0 and booked_in(b[j]) > last {
    same_year(
      a,
      a_histories,
      a_rules,
      a_years,
      b[..j],
      b_histories[..j],
      b_rules,
      b_years,
      count,
      year,
    )
    nothing_dated_after(b_histories[j], 0, year)
  } else if i >= 0 and j >= 0 {
    same_year(
      a[..i],
      a_histories[..i],
      a_rules,
      a_years,
      b[..j],
      b_histories[..j],
      b_rules,
      b_years,
      count,
      year,
    )
    same_year_of_history(
      Followed { purchase: a[i], history: a_histories[i], rules: a_rules, years: a_years },
      Followed { purchase: b[j], history: b_histories[j], rules: b_rules, years: b_years },
      Cutoff { last, is_closed: true },
      year,
    )
  }
}

proof fn same_year_of_history(a: Followed, b: Followed, until: Cutoff, year: Int) {
  require are_twins(a, b, until) and until.is_closed and year <= until.last

  claim guarantees.dated(a.history.lines, year) == guarantees.dated(b.history.lines, year)

  a_lines = a.history.lines
  b_lines = b.history.lines
  shared = a_lines.find_where(line => line.year > until.last) else a_lines.size
  same_first_lines(a, b, until, shared)

  // By symmetry, `b` has no more lines in those years than `a` has.
  if shared < b_lines.size and b_lines[shared].year <= until.last {
    same_first_lines(b, a, until, shared + 1)
  }

  nothing_dated_after(a.history, shared, year)
  nothing_dated_after(b.history, shared, year)
}

proof fn nothing_dated_after(history: History, count: Int, year: Int) {
  require 0 <= count <= history.lines.size
  require count == history.lines.size or history.lines[count].year > year

  claim guarantees.dated(history.lines, year) == guarantees.dated(history.lines[..count], year)

  decreases history.lines.size - count

  if count < history.lines.size { nothing_dated_after(history, count + 1, year) }
}
