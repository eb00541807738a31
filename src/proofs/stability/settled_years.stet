// Why `settled_years_stand` holds.
part of stability

proof fn same_returns(before: Settled, after: Settled, count: Size) {
  require before.is_sound() and after.is_sound()
  require agree_on_first_years(before.books, after.books, count)

  claim before.report.years[..count] == after.report.years[..count]

  same_tax_years(before, after, count)
  prove every at in 0..count { before.report.years[at] == after.report.years[at] } by {
    year = before.years()[at].year
    same_year(before, before.books.purchases.size, after, after.books.purchases.size, count, year)
  }
}

spec fn lines_in(year: Int, histories: [History]) -> [Line] {
  guarantees.dated(histories.flat_map(history => history.lines), year)
}

// The first `i` purchases of `a` have the same lines in this year as the first `j` of `b`. The
// proof takes purchases off their ends: one that's booked after the first `count` years, or else a
// pair.
proof fn same_year(a: Settled, i: Int, b: Settled, j: Int, count: Int, year: Int) {
  require a.is_sound() and 0 <= i <= a.books.purchases.size
  require b.is_sound() and 0 <= j <= b.books.purchases.size
  require 1 <= count <= min(a.years().size, b.years().size)
  require a.years()[..count] == b.years()[..count]

  spec last = a.years()[count - 1].year

  require a.books.rules.threshold == b.books.rules.threshold and year <= last
  require are_alike_until(
    last,
    a.books.purchases[..i],
    a.books.rules,
    b.books.purchases[..j],
    b.books.rules,
  )

  claim lines_in(year, a.report.histories[..i]) == lines_in(year, b.report.histories[..j])

  decreases i + j

  if i > 0 { purchase_is_sound(a, i - 1) }
  if j > 0 { purchase_is_sound(b, j - 1) }
  if i > 0 and booked_in(a.books.purchases[i - 1]) > last {
    same_year(a, i - 1, b, j, count, year)
    nothing_dated_after(a.report.histories[i - 1], 0, year)
  } else if j > 0 and booked_in(b.books.purchases[j - 1]) > last {
    same_year(a, i, b, j - 1, count, year)
    nothing_dated_after(b.report.histories[j - 1], 0, year)
  } else if i > 0 and j > 0 {
    same_year(a, i - 1, b, j - 1, count, year)
    same_events_with_no_cap(a.books.purchases[i - 1], b.books.purchases[j - 1], last)
    until = Cutoff { last, is_closed: true }
    same_year_of_history(a.followed(i - 1), b.followed(j - 1), until, year)
  }
}

proof fn same_year_of_history(a: Followed, b: Followed, until: Cutoff, year: Int) {
  require agree_on_everything(a, b, until) and until.is_closed and year <= until.last

  claim guarantees.dated(a.history.lines, year) == guarantees.dated(b.history.lines, year)

  a_lines = a.history.lines
  b_lines = b.history.lines
  shared = a_lines.find_where(line => line.year > until.last) else a_lines.size
  same_first_lines(a, b, until, shared)

  // By symmetry, `b` has no more lines in those years than `a` has.
  if shared < b_lines.size and b_lines[shared].year <= until.last {
    same_first_lines(b, a, until, shared + 1)
  }

  nothing_dated_after(a.history, shared, year)
  nothing_dated_after(b.history, shared, year)
}

proof fn nothing_dated_after(history: History, count: Int, year: Int) {
  require 0 <= count <= history.lines.size
  require count == history.lines.size or history.lines[count].year > year

  claim guarantees.dated(history.lines, year) == guarantees.dated(history.lines[..count], year)

  decreases history.lines.size - count

  if count < history.lines.size { nothing_dated_after(history, count + 1, year) }
}
