// Why `ends_as_if_on_time` holds.
part of stability

// Both have the same course, and each ends at its last step, with all of its notes applied.
proof fn same_ending(books: Books, first: Report, on_time: Books, second: Report, at: Size) {
  require is_report_of(first, books) and is_report_of(second, on_time)
  require validity.are_good(books) and validity.are_good(on_time)
  require has_it_on_time(on_time, books, at)

  claim first.histories[at].reclaimed() == second.histories[at].reclaimed()

  years = tax_years_of(first)
  same_tax_years(
    years,
    books.years,
    tax_years_of(second),
    on_time.years,
    books.rules.rounding,
    years.size,
  )

  // Both reports have to be sound for their purchases to be compared.
  report_is_sound(first, books)
  report_is_sound(second, on_time)  // The argument is the same for each.
  a = followed_at(first, books, at)
  b = followed_at(second, on_time, at)
  prove is_sound(a) and is_sound(b) and a.years == b.years
  same_last_total(a, b, Cutoff { last: years[0].year + years.size - 1, is_closed: true })
}

proof fn same_last_total(a: Followed, b: Followed, until: Cutoff) {
  require are_used_alike(a, b, until) and a.years == b.years
  require until.is_closed and until.last == a.years[0].year + a.years.size - 1
  require a.history.tax == b.history.tax and a.history.period == b.history.period

  claim a.history.reclaimed() == b.history.reclaimed()

  same_steps(a, b, until)  // Each has the other's steps.
  same_steps(b, a, until)
  ends_at_last_step(a)
  ends_at_last_step(b)
}

proof fn ends_at_last_step(followed: Followed) {
  require is_sound(followed)

  spec steps = course_of(followed)
  spec lines = followed.history.lines

  claim steps.size >= 1
    and steps[steps.size - 1].year < followed.years[0].year + followed.years.size
  claim followed.history.reclaimed().units == guarantees.total_at(
    steps[steps.size - 1],
    followed.history.tax.units,
    followed.history.period,
  )

  purchase = followed.purchase
  years = followed.years[purchase.year - followed.years[0].year..]
  entries = entries_of(followed)
  history.course_is_in_order(
    steps, purchase, years, followed.history.period, followed.rules.threshold,
  )
  history.notes_add_up(lines, entries, lines.size)
  prove followed.history.reclaimed() == lines[lines.size - 1].total
}
