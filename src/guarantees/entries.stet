// Every field of every line, given the steps of the purchase's course and its notes.
part of guarantees

// All that a purchase's lines have to show.
pub spec data Entries {
  invoiced: Int,  // in cents
  period: Int,
  late_in: Int?,     // a late invoice's booked year
  steps: [Step],     // for a late invoice, from the last step before that year
  notes: [TaxNote],  // in the order in which they apply
}

pub spec fn entries_for(purchase: Purchase, steps: [Step], period: Int) -> Entries {
  booked = booked_in(purchase)
  Entries {
    invoiced: purchase.tax.units,
    period,
    late_in: if booked > purchase.year { booked } else { none },
    steps: steps[(steps.find_last_where(step => step.year < booked) else 0)..],
    notes: purchases.applied(purchase.tax_notes),
  }
}

// Each step and each note has one line, and there are no others.
pub spec fn shows_everything(lines: [Line], entries: Entries) -> Bool {
  lines.size == entries.steps.size + entries.notes.size
    and note_count(lines) == entries.notes.size
    and shows_entries_in_turn(lines, entries)
}

pub spec fn note_count(lines: [Line]) -> Int { lines.count(line => is_note(line.reason)) }

pub spec fn shows_entries_in_turn(lines: [Line], entries: Entries) -> Bool {
  opaque
  every i in 0..lines.size {
    noted = note_count(lines[..i + 1])
    shows_entry(lines[i], i - noted, noted, entries)
  }
}

// With this line, the step at `reached` stands, and the first `noted` notes have been applied.
// Rounding never drifts, since its total is worked out from just those. A year's notes come before
// its other steps, and after the first line.
pub spec fn shows_entry(line: Line, reached: Int, noted: Int, entries: Entries) -> Bool {
  Entries { period, steps, notes, .. } = entries
  if not (0 <= reached < steps.size and 0 <= noted <= notes.size) { return false }
  step = steps[reached]
  if line.total.units != total_at(step, tax_so_far(entries, noted), period) { return false }
  if not shows_uncapped(line, reached, noted, entries) { return false }

  if is_note(line.reason) {
    return noted >= 1
      and shows_note(line, notes[noted - 1])
      and shows_standing_share(line, step.shares, period)
      and (reached + 1 == steps.size or line.year <= steps[reached + 1].year)
  }

  if line.ref is not none or line.tax is not none { return false }
  if reached == 0 and entries.late_in is some(booked) {
    return line.reason is :late_invoice
      and line.year == booked
      and shows_standing_share(line, step.shares, period)
  }

  shows_step(line, step) and (reached == 0 or noted == notes.size or line.year < notes[noted].year)
}

pub spec fn tax_so_far(entries: Entries, noted: Int) -> Int {
  entries.invoiced + entries.notes.first_items(noted).sum(note => note.tax.units)
}

// What would be reclaimed with no cap, in cents. It's nothing before the first step.
pub spec fn uncapped_total(reached: Int, noted: Int, entries: Entries) -> Int {
  step = entries.steps.get(reached) else return 0
  cents_at_mean_share(tax_so_far(entries, noted), step.shares, entries.period)
}

// What's reclaimed while this step stands, in cents.
pub spec fn total_at(step: Step, tax: Int, period: Int) -> Int {
  uncapped = cents_at_mean_share(tax, step.shares, period)
  cap = step.cap else return uncapped
  min(uncapped, cents_at_mean_share(tax, cap.shares_before, period) + cap.tax_charged.units)
}

// The tax at the mean of a period's shares, which add up to `shares`, to the nearest cent.
pub spec fn cents_at_mean_share(tax: Int, shares: Int, period: Int) -> Int {
  opaque
  divisor = period * 10_000
  if divisor <= 0 { 0 } else { (2 * tax * shares + divisor).floor_div(2 * divisor) }
}

// That formula does give the nearest cent, with a half going up.
pub proof fn mean_share_gives_nearest_cent(total: Amount, tax: Int, shares: Int, period: Int) {
  require period >= 1

  claim (total.units == cents_at_mean_share(tax, shares, period))
    == is_nearest_cent(total, tax * shares, period * 10_000)
}

pub spec fn shows_note(line: Line, note: TaxNote) -> Bool {
  line.year == note.year
    and line.ref == note.ref
    and line.tax == note.tax
    and (line.reason is :credit_note) == (note.tax < 0)
}

// From nothing to the mean of the shares, to the nearest hundredth, over the whole period.
pub spec fn shows_standing_share(line: Line, shares: Int, period: Int) -> Bool {
  line.old_share == 0 and line.years == period and is_rounded_mean(line.new_share, shares, period)
}

pub spec fn is_rounded_mean(share: Percent, shares: Int, period: Int) -> Bool {
  opaque
  -period < 2 * (share.units * period - shares) <= period
}

pub spec fn shows_step(line: Line, step: Step) -> Bool {
  line.year == step.year
    and line.reason == step.reason
    and line.old_share == step.old_share
    and line.new_share == step.new_share
    and line.years == step.years
}
