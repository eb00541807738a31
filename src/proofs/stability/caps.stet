// Why `every_cap_is_shown` holds.
part of stability

// Both have the same shares at each step, so their lines are merged alike, and have the same
// amounts before any cap. Those are the amounts of the one that has none.
proof fn same_but_for_cap(real: Settled, without_cap: Settled, at: Size) {
  require real.is_sound() and without_cap.is_sound()
  require has_it_without_cap(without_cap.books, real.books, at)

  claim shows_caps(real.report.histories[at].lines, without_cap.report.histories[at].lines)

  followed_through_same_years(real, without_cap, at)
  a = real.followed(at)
  b = without_cap.followed(at)
  same_entries_but_for_cap(a, b)
  prove every line in b.history.lines { line.amount == guarantees.uncapped_amount(line) }
  same_uncapped_amounts(a, b, a.history.lines.size)
}

spec fn have_same_shares(a: [Step], b: [Step]) -> Bool {
  a.size == b.size
    and every i in 0..a.size { a[i].year == b[i].year and a[i].shares == b[i].shares }
}

spec fn differ_only_in_cap(a: Entries, b: Entries) -> Bool {
  a.invoiced == b.invoiced
    and a.period == b.period
    and a.notes == b.notes
    and a.late_in == b.late_in
    and have_same_shares(a.steps, b.steps)
}

proof fn same_entries_but_for_cap(a: Followed, b: Followed) {
  spec until = a.end_of_books()

  require agree_on_uses(a, b, until)
    and a.years == b.years
    and b.purchase == with_no_cap(a.purchase)

  claim differ_only_in_cap(a.entries(), b.entries())

  a_steps = a.steps()
  b_steps = b.steps()
  steps_are_in_books(a)
  steps_are_in_books(b)
  prove every i in 0..a_steps.size {
    i < b_steps.size
      and a_steps[i].year == b_steps[i].year
      and a_steps[i].shares == b_steps[i].shares
  } by {
    same_shares(a, b, until, i)
  }

  if b_steps.size > 0 { same_shares(b, a, until, b_steps.size - 1) }
  prove a.history.period == b.history.period
  booked = booked_in(a.purchase)
  prove a_steps.find_last_where(step => step.year < booked)
    == b_steps.find_last_where(step => step.year < booked)
}

proof fn same_uncapped_amounts(a: Followed, b: Followed, count: Int) {
  spec a_lines = a.history.lines
  spec b_lines = b.history.lines

  require guarantees.shows_everything(a_lines, a.entries())
  require guarantees.shows_everything(b_lines, b.entries())
  require differ_only_in_cap(a.entries(), b.entries()) and 0 <= count <= a_lines.size
  require every line in b_lines { line.amount == guarantees.uncapped_amount(line) }

  claim note_count(a_lines[..count]) == note_count(b_lines[..count])
  claim shows_caps(a_lines[..count], b_lines[..count])

  if count > 0 {
    i = count - 1
    same_uncapped_amounts(a, b, i)
    history.line_shows_entry(a_lines, a.entries(), i)
    history.line_shows_entry(b_lines, b.entries(), i)

    // The years decide whether a note or a step comes next, and those agree.
    prove is_note(a_lines[i].reason) == is_note(b_lines[i].reason)
  }
}
