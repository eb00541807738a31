// A purchase has the same lines in two sets of books, for as long as they agree on all of it.
part of stability

spec fn has_notes_of(b: [TaxNote], a: [TaxNote], last: Int) -> Bool {
  every i in 0..a.size {
    if a[i].year <= last { i < b.size and a[..i + 1] == b[..i + 1] }
  }
}

// Up to `last` the two apply the same notes, and all that they apply afterward are later.
proof fn same_notes(a: [TaxNote], b: [TaxNote], last: Int, year: Int) {
  require a.filter(note => note.year <= last) == b.filter(note => note.year <= last)

  spec shared = purchases.applied_until(a, min(last, year))
  spec all = purchases.applied_until(a, year)

  claim shared.is_prefix_of(all) and shared.is_prefix_of(purchases.applied_until(b, year))
  claim if year <= last { all == purchases.applied_until(b, year) }
  claim every i in shared.size..all.size { all[i].year > last }

  decreases year + 1

  if year >= 0 {
    same_notes(a, b, last, year - 1)
    if year <= last {
      year_of_earlier(a, last, year)
      year_of_earlier(b, last, year)
    }
  }
}

proof fn year_of_earlier(notes: [TaxNote], last: Int, year: Int) {
  require year <= last

  claim purchases.of_year(notes.filter(note => note.year <= last), year)
    == purchases.of_year(notes, year)
}

spec fn has_entries_of(b: Entries, a: Entries, until: Cutoff) -> Bool {
  a.invoiced == b.invoiced
    and a.period == b.period
    and a.late_in == b.late_in
    and a.steps.size >= 1
    and b.steps.size >= 1
    and a.steps[0] == b.steps[0]
    and has_steps_of(b.steps, a.steps, until)
    and has_notes_of(b.notes, a.notes, until.last)
}

proof fn same_entries(a: Followed, b: Followed, until: Cutoff) {
  require agree_on_everything(a, b, until)

  claim has_entries_of(b.entries(), a.entries(), until)

  a_steps = a.steps()
  b_steps = b.steps()
  same_steps(a, b, until)  // `b` has the steps of `a`,
  same_steps(b, a, until)  // and `a` has those of `b`.
  same_start(a_steps, b_steps, booked_in(a.purchase), until)
  same_notes(a.purchase.tax_notes, b.purchase.tax_notes, until.last, 9999)
  prove has_notes_of(
    purchases.applied(b.purchase.tax_notes),
    purchases.applied(a.purchase.tax_notes),
    until.last,
  )
}

proof fn same_start(a: [Step], b: [Step], booked: Int, until: Cutoff) {
  require has_steps_of(a, b, until) and has_steps_of(b, a, until) and booked <= until.last
  require a.size >= 1 and a[0].reason is :provisional and a[0].year <= booked

  spec start = a.find_last_where(step => step.year < booked) else 0

  claim start == (b.find_last_where(step => step.year < booked) else 0)
  claim start < b.size and a[start] == b[start] and has_steps_of(b[start..], a[start..], until)
}

// Each has the other's entries up to the cutoff, and its lines show its own.
spec fn are_merged_alike(a: Followed, b: Followed, until: Cutoff) -> Bool {
  a.history.purchase == b.history.purchase
    and guarantees.shows_everything(a.history.lines, a.entries())
    and guarantees.shows_everything(b.history.lines, b.entries())
    and has_entries_of(a.entries(), b.entries(), until)
    and has_entries_of(b.entries(), a.entries(), until)
}

// They have the same steps and notes for their first `count` lines, of which `noted` are notes.
spec fn have_same_first(a: Entries, b: Entries, count: Int, noted: Int) -> Bool {
  reached = max(count - noted - 1, 0)
  0 <= noted <= min(a.notes.size, b.notes.size)
    and reached < min(a.steps.size, b.steps.size)
    and a.notes[..noted] == b.notes[..noted]
    and a.steps[reached] == b.steps[reached]
}

// The lines so far fix which step or note is next, and that fixes its line.
proof fn same_next_line(a: Followed, b: Followed, until: Cutoff, i: Int) {
  spec a_lines = a.history.lines
  spec b_lines = b.history.lines

  require are_merged_alike(a, b, until)
  require 0 <= i < a_lines.size and i <= b_lines.size and a_lines[..i] == b_lines[..i]
  require place(a_lines[i].year, a_lines[i].reason) <= last_place(until)
  require have_same_first(a.entries(), b.entries(), i, note_count(a_lines[..i]))

  claim i < b_lines.size and a_lines[i] == b_lines[i]
  claim have_same_first(a.entries(), b.entries(), i + 1, note_count(a_lines[..i + 1]))

  noted = note_count(a_lines[..i + 1])
  history.line_shows_entry(a_lines, a.entries(), i)

  prove have_same_first(a.entries(), b.entries(), i + 1, noted)
  history.line_shows_entry(b_lines, b.entries(), i)
  prove is_note(a_lines[i].reason) == is_note(b_lines[i].reason)
  shares = a.entries().steps[i - noted].shares
  one_rounded_mean(a_lines[i].new_share, b_lines[i].new_share, shares, a.history.period)
}

proof fn one_rounded_mean(a: Percent, b: Percent, shares: Int, period: Int) {
  require period >= 1

  claim if guarantees.is_rounded_mean(a, shares, period)
      and guarantees.is_rounded_mean(b, shares, period) {
    a == b
  }
}

proof fn same_lines(a: Followed, b: Followed, until: Cutoff, count: Int) {
  spec lines = a.history.lines

  require are_merged_alike(a, b, until) and 0 <= count <= lines.size
  require count == 0 or place(lines[count - 1].year, lines[count - 1].reason) <= last_place(until)

  claim count <= b.history.lines.size and lines[..count] == b.history.lines[..count]
  claim have_same_first(a.entries(), b.entries(), count, note_count(lines[..count]))

  if count > 0 {
    same_lines(a, b, until, count - 1)
    same_next_line(a, b, until, count - 1)
  }
}

proof fn same_first_lines(a: Followed, b: Followed, until: Cutoff, count: Int) {
  spec lines = a.history.lines

  require agree_on_everything(a, b, until) and 0 <= count <= lines.size
  require count == 0 or place(lines[count - 1].year, lines[count - 1].reason) <= last_place(until)

  claim count <= b.history.lines.size and lines[..count] == b.history.lines[..count]

  same_entries(a, b, until)  // Each has the other's entries.
  same_entries(b, a, until)
  same_lines(a, b, until, count)
}
