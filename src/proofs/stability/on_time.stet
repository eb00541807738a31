// Why `ends_as_if_on_time` holds.
part of stability

// Both have the same course, and each ends at its last step, with all of its notes applied.
proof fn same_ending(real: Settled, on_time: Settled, at: Size) {
  require real.is_sound() and on_time.is_sound() and has_it_on_time(on_time.books, real.books, at)

  claim real.report.histories[at].reclaimed() == on_time.report.histories[at].reclaimed()

  followed_through_same_years(real, on_time, at)
  same_last_total(real.followed(at), on_time.followed(at))
}

proof fn same_last_total(a: Followed, b: Followed) {
  require agree_on_uses_and_cap(a, b, a.end_of_books()) and a.years == b.years
  require a.history.tax == b.history.tax and a.history.period == b.history.period

  claim a.history.reclaimed() == b.history.reclaimed()

  same_steps(a, b, a.end_of_books())  // `b` has the steps of `a`,
  same_steps(b, a, a.end_of_books())  // and `a` has those of `b`.
  ends_at_last_step(a)
  ends_at_last_step(b)
}

proof fn ends_at_last_step(followed: Followed) {
  require followed.is_sound()

  spec steps = followed.steps()
  spec lines = followed.history.lines

  claim steps.size >= 1
    and steps[steps.size - 1].year < followed.years[0].year + followed.years.size
  claim followed.history.reclaimed().units == guarantees.total_at(
    steps[steps.size - 1],
    followed.history.tax.units,
    followed.history.period,
  )

  steps_are_in_books(followed)
  history.notes_add_up(lines, followed.entries(), lines.size)
  prove followed.history.reclaimed() == lines[lines.size - 1].total
}
