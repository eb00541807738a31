// A purchase has the same lines in two sets of books, for as long as they agree on all of it.
part of stability

spec fn has_notes_of(b: [TaxNote], a: [TaxNote], last: Int) -> Bool {
  every i in 0..a.size {
    if a[i].year <= last { i < b.size and a[..i + 1] == b[..i + 1] }
  }
}

// Up to `last` the two apply the same notes, and all that they apply afterward are later.
proof fn same_notes(a: [TaxNote], b: [TaxNote], last: Int, year: Int) {
  require a.filter(note => note.year <= last) == b.filter(note => note.year <= last)

  spec shared = purchases.applied_until(a, min(last, year))
  spec all = purchases.applied_until(a, year)

  claim shared.is_prefix_of(all) and shared.is_prefix_of(purchases.applied_until(b, year))
  claim if year <= last { all == purchases.applied_until(b, year) }
  claim every i in shared.size..all.size { all[i].year > last }

  decreases year + 1

  if year >= 0 {
    same_notes(a, b, last, year - 1)
    if year <= last {
      year_of_earlier(a, last, year)
      year_of_earlier(b, last, year)
    }
  }
}

proof fn year_of_earlier(notes: [TaxNote], last: Int, year: Int) {
  require year <= last

  claim purchases.of_year(notes.filter(note => note.year <= last), year)
    == purchases.of_year(notes, year)
}

spec fn has_entries_of(b: Entries, a: Entries, until: Cutoff) -> Bool {
  a.invoiced == b.invoiced
    and a.period == b.period
    and a.late_in == b.late_in
    and a.steps.size >= 1
    and b.steps.size >= 1
    and a.steps[0] == b.steps[0]
    and has_steps_of(b.steps, a.steps, until)
    and has_notes_of(b.notes, a.notes, until.last)
}

proof fn same_entries(a: Followed, b: Followed, until: Cutoff) {
  require agree_on_everything(a, b, until)

  claim has_entries_of(b.entries(), a.entries(), until)

  a_steps = a.steps()
  b_steps = b.steps()
  same_steps(a, b, until)  // `b` has the steps of `a`,
  same_steps(b, a, until)  // and `a` has those of `b`.
  same_start(a_steps, b_steps, booked_in(a.purchase), until)
  same_notes(a.purchase.tax_notes, b.purchase.tax_notes, until.last, 9999)
  prove has_notes_of(
    purchases.applied(b.purchase.tax_notes),
    purchases.applied(a.purchase.tax_notes),
    until.last,
  )
}

proof fn same_start(a: [Step], b: [Step], booked: Int, until: Cutoff) {
  require has_steps_of(a, b, until) and has_steps_of(b, a, until) and booked <= until.last
  require a.size >= 1 and a[0].reason is :provisional and a[0].year <= booked

  spec start = a.find_last_where(step => step.year < booked) else 0

  claim start == (b.find_last_where(step => step.year < booked) else 0)
  claim start < b.size and a[start] == b[start] and has_steps_of(b[start..], a[start..], until)
}

// Two histories whose entries agree up to the cutoff.
spec fn are_merged_alike(
  a: History,
  a_entries: Entries,
  b: History,
  b_entries: Entries,
  until: Cutoff,
) -> Bool {
  a.purchase == b.purchase
    and a_entries.period >= 1
    and guarantees.shows_everything(a.lines, a_entries)
    and guarantees.shows_everything(b.lines, b_entries)
    and has_entries_of(a_entries, b_entries, until)
    and has_entries_of(b_entries, a_entries, until)
}

// They have the same steps and notes for their first `count` lines, of which `noted` are notes.
spec fn have_same_first(a: Entries, b: Entries, count: Int, noted: Int) -> Bool {
  reached = max(count - noted - 1, 0)
  0 <= noted <= min(a.notes.size, b.notes.size)
    and reached < min(a.steps.size, b.steps.size)
    and a.notes[..noted] == b.notes[..noted]
    and a.steps[reached] == b.steps[reached]
}

// The lines so far fix which step or note is next, and that fixes its line.
proof fn same_next_line(
  a: History,
  a_entries: Entries,
  b: History,
  b_entries: Entries,
  until: Cutoff,
  i: Int,
) {
  require are_merged_alike(a, a_entries, b, b_entries, until)
  require 0 <= i < a.lines.size and i <= b.lines.size and a.lines[..i] == b.lines[..i]
  require place(a.lines[i].year, a.lines[i].reason) <= last_place(until)
  require have_same_first(a_entries, b_entries, i, note_count(a.lines[..i]))

  claim i < b.lines.size and a.lines[i] == b.lines[i]
  claim have_same_first(a_entries, b_entries, i + 1, note_count(a.lines[..i + 1]))

  noted = note_count(a.lines[..i + 1])
  history.line_shows_entry(a.lines, a_entries, i)

  prove have_same_first(a_entries, b_entries, i + 1, noted)
  history.line_shows_entry(b.lines, b_entries, i)
  prove is_note(a.lines[i].reason) == is_note(b.lines[i].reason)
  shares = a_entries.steps[i - noted].shares
  one_rounded_mean(a.lines[i].new_share, b.lines[i].new_share, shares, a_entries.period)
}

proof fn one_rounded_mean(a: Percent, b: Percent, shares: Int, period: Int) {
  require period >= 1

  claim if guarantees.is_rounded_mean(a, shares, period)
      and guarantees.is_rounded_mean(b, shares, period) {
    a == b
  }
}

proof fn same_lines(
  a: History,
  a_entries: Entries,
  b: History,
  b_entries: Entries,
  until: Cutoff,
  count: Int,
) {
  require are_merged_alike(a, a_entries, b, b_entries, until) and 0 <= count <= a.lines.size
  require count == 0
    or place(a.lines[count - 1].year, a.lines[count - 1].reason) <= last_place(until)

  claim count <= b.lines.size and a.lines[..count] == b.lines[..count]
  claim have_same_first(a_entries, b_entries, count, note_count(a.lines[..count]))

  if count > 0 {
    same_lines(a, a_entries, b, b_entries, until, count - 1)
    same_next_line(a, a_entries, b, b_entries, until, count - 1)
  }
}

proof fn same_first_lines(a: Followed, b: Followed, until: Cutoff, count: Int) {
  spec lines = a.history.lines

  require agree_on_everything(a, b, until) and 0 <= count <= lines.size
  require count == 0 or place(lines[count - 1].year, lines[count - 1].reason) <= last_place(until)

  claim count <= b.history.lines.size and lines[..count] == b.history.lines[..count]

  same_entries(a, b, until)  // Each has the other's entries.
  same_entries(b, a, until)
  same_lines(a.history, a.entries(), b.history, b.entries(), until, count)
}
