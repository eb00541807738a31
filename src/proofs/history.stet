// Why a history keeps the rules, given that its course does.
part of history

// The booked year and the notes have passed their checks.
pub spec fn can_book(purchase: Purchase, years: [TaxYear]) -> Bool {
  end = purchase.year + years.size
  purchase.year <= validity.booked_in(purchase) < end
    and validity.most_tax(purchase) <= Int.max_value()
    and validity.are_good_notes(purchases.applied(purchase.tax_notes), purchase, end)
}

// None of the step's sums of shares is over 100% for each year.
spec fn fits(step: Step, period: Int) -> Bool {
  step.shares <= period * 10_000
    and if step.cap is some(cap) { cap.shares_before <= period * 10_000 }
}

// The steps and the notes are each in order, from the booked year on, and the tax always fits.
spec fn can_merge(entries: Entries, booked: Int) -> Bool {
  Entries { period, late_in, steps, notes, .. } = entries
  steps.size >= 1
    and (late_in is not none or (steps[0].reason is :provisional and steps[0].year == booked))
    and steps.all(step => fits(step, period))
    and (every i in 1..steps.size {
      steps[i].year >= booked
        and steps[i].reason is :settlement | :yearly_use | :sale
        and place(steps[i - 1].year, steps[i - 1].reason) <= place(steps[i].year, steps[i].reason)
    })
    and notes.all(note => note.year >= booked)
    and notes.sorted((a, b) => a.year < b.year)
    and every noted in 0..=notes.size { 0 <= tax_so_far(entries, noted) <= Int.max_value() }
}

// A line of this year and reason would be in order at the history's end.
spec fn can_add(history: History, year: Int, reason: Reason) -> Bool {
  last = history.lines.last() else return true
  place(last.year, last.reason) <= place(year, reason)
    and reason is not (:provisional | :late_invoice)
}

// Neither the next step nor the next note belongs before this line.
spec fn comes_first(line: Line, reached: Int, noted: Int, entries: Entries) -> Bool {
  here = place(line.year, line.reason)
  (if entries.steps.get(reached + 1) is some(step) { here <= place(step.year, step.reason) })
    and if entries.notes.get(noted) is some(note) { here <= place(note.year, :credit_note) }
}

proof fn one_more_entry(before: [Line], after: [Line], reached: Int, noted: Int, entries: Entries) {
  require after.size == before.size + 1 and after[..before.size] == before
  require guarantees.shows_entries_in_turn(before, entries)
  require before.size == reached + noted and note_count(after) == noted
  require guarantees.shows_entry(after[before.size], reached, noted, entries)

  claim guarantees.shows_entries_in_turn(after, entries)
}

pub proof fn course_is_in_order(
  steps: [Step],
  purchase: Purchase,
  years: [TaxYear],
  period: Int,
  threshold: Percent,
) {
  require course.can_follow(purchase, years)
    and guarantees.is_course(steps, purchase, years, period, threshold)

  claim steps.size >= 1 and steps[0].reason is :provisional and steps[0].year == purchase.year
  claim every i in 1..steps.size {
    (if i == 1 { steps[i].reason is :settlement } else { steps[i].reason is :yearly_use | :sale })
      and place(steps[i - 1].year, steps[i - 1].reason) <= place(steps[i].year, steps[i].reason)
  }

  claim every step in steps {
    purchase.year <= step.year < purchase.year + min(period, years.size)
      and fits(step, period)
      and if purchase.sold is some(sale) { step.year <= sale.year }
  }
}

// What's right for one line, with all that the lines so far add to the tax.
pub proof fn line_shows_entry(lines: [Line], entries: Entries, i: Int) {
  require guarantees.shows_entries_in_turn(lines, entries) and 0 <= i < lines.size

  spec noted = note_count(lines[..i + 1])

  claim guarantees.shows_entry(lines[i], i - noted, noted, entries)
  claim noted == note_count(lines[..i]) + if is_note(lines[i].reason) { 1 } else { 0 }
}

pub proof fn notes_add_up(lines: [Line], entries: Entries, count: Int) {
  require guarantees.shows_entries_in_turn(lines, entries) and 0 <= count <= lines.size

  claim entries.invoiced + guarantees.noted_tax(lines[..count])
    == tax_so_far(entries, note_count(lines[..count]))

  if count > 0 { notes_add_up(lines, entries, count - 1) }
}

proof fn keeps_the_rules(
  history: History,
  purchase: Purchase,
  steps: [Step],
  years: [TaxYear],
  threshold: Percent,
) {
  spec lines = history.lines
  spec period = history.period
  spec entries = guarantees.entries_for(purchase, steps, period)

  require course.can_follow(purchase, years) and can_book(purchase, years)
  require guarantees.is_course(steps, purchase, years, period, threshold)
  require is_permutation(entries.notes, purchase.tax_notes)
  require guarantees.shows_entries_in_turn(lines, entries)

  claim tax_so_far(entries, entries.notes.size) == validity.tax_after(purchase, purchase.tax_notes)
  claim every i in 0..lines.size {
    guarantees.line_keeps_rules(history, i, purchase, steps, years, threshold)
  } by {
    // The line's date is that of its step or its note.
    line_shows_entry(lines, entries, i)
    course_is_in_order(steps, purchase, years, period, threshold)

    // Its total is within the tax so far, which is within the most that the purchase can have.
    noted = note_count(lines[..i + 1])
    validity.stays_under_most_tax(purchase, entries.notes)
    mean_is_within(tax_so_far(entries, noted), entries.steps[i - noted].shares, period)

    // Its amount is fair on that tax.
    notes_add_up(lines, entries, i + 1)
    line_is_fair(history, purchase, entries, steps, threshold, i)
  }
}

proof fn mean_is_within(tax: Int, shares: Int, period: Int) {
  require period >= 1 and tax >= 0 and shares <= period * 10_000

  claim guarantees.cents_at_mean_share(tax, shares, period) <= tax
}

proof fn line_is_fair(
  history: History,
  purchase: Purchase,
  entries: Entries,
  steps: [Step],
  threshold: Percent,
  i: Int,
) {
  spec lines = history.lines
  spec period = history.period
  spec start = steps.size - entries.steps.size

  require start >= 0 and entries.steps == steps[start..] and entries.period == period
  require start == 0 or entries.late_in is not none
  require guarantees.shows_entries_in_turn(lines, entries) and 0 <= i < lines.size
  require guarantees.adjusts_past_threshold(steps, period, threshold)
  require every at in 0..steps.size { (at < 2) == (steps[at].reason is :provisional | :settlement) }
  require guarantees.caps_only_the_sale(steps, purchase)
  require every at in 0..steps.size - 1 { steps[at].reason is not :sale }

  claim guarantees.keeps_to_cap(lines[i], purchase)
  claim guarantees.is_fair(
    lines[i],
    tax_so_far(entries, note_count(lines[..i + 1])),
    period,
    threshold,
  )

  line_shows_entry(lines, entries, i)
  line = lines[i]
  noted = note_count(lines[..i + 1])
  tax = tax_so_far(entries, noted)
  at = start + i - noted
  if line.reason is :provisional | :settlement {
    same_share_each_year(line.total, tax, line.new_share, period)
  } else if line.reason is :yearly_use | :sale {
    line_shows_entry(lines, entries, i - 1)
    prove line.amount.units == line.total.units - lines[i - 1].total.units
    gap_is_fair(tax, steps[at - 1].shares, steps[at], period, threshold)
  }
}

// The mean of a period in which every year has one share is that share.
proof fn same_share_each_year(total: Amount, tax: Int, share: Percent, period: Int) {
  require period >= 1
    and total.units == guarantees.cents_at_mean_share(tax, period * share.units, period)

  claim amounts.is_nearest_cent(total, tax * share.units, 10_000)
}

proof fn gap_is_fair(tax: Int, shares: Int, step: Step, period: Int, threshold: Percent) {
  require period >= 1 and step.shares == shares + guarantees.counted_change(step, threshold)

  claim guarantees.is_fair_adjustment(
    guarantees.cents_at_mean_share(tax, step.shares, period)
      - guarantees.cents_at_mean_share(tax, shares, period),
    tax,
    step.new_share.units - step.old_share.units,
    step.years,
    period,
    threshold,
  )
}
