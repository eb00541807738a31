// The rules of NOTES.md, as statements about a report's lines. Only proofs use them.
import ./amounts { Amount, Percent, is_nearest_cent }
import ./books { Books, Rules }
import ./calendar { TaxYear }
import ./course { Step }
import ./history { History, Line, Reason }
import ./purchases { Purchase, TaxNote }
import ./returns { YearReturn }
import ./validity { booked_in }

// Every purchase has its history, in the same order.
pub spec fn follows_every_purchase(histories: [History], books: Books, years: [TaxYear]) -> Bool {
  histories.size == books.purchases.size and every i in 0..histories.size {
    follows_supplied_rules(histories[i], books.purchases[i], books.rules, years)
  }
}

// The history keeps the rules, with the period and the threshold that were supplied.
pub spec fn follows_supplied_rules(
  history: History,
  purchase: Purchase,
  rules: Rules,
  years: [TaxYear],
) -> Bool {
  first = years.first() else return false
  start = purchase.year - first.year
  if not (0 <= start < years.size) { return false }
  is_its_period = if purchase.asset is some(kind) {
    rules.periods.get(kind) == history.period
  } else {
    history.period == 1
  }

  is_its_period and is_history_of(history, purchase, years[start..], rules.threshold)
}

// The purchase's course keeps rules 2 to 5 and 9, and its lines show that course and its notes.
// `years` runs from the year of purchase.
pub spec fn is_history_of(
  history: History,
  purchase: Purchase,
  years: [TaxYear],
  threshold: Percent,
) -> Bool {
  if not course.can_follow(purchase, years) { return false }
  lines = history.lines
  period = history.period
  if not (course.steps_of(purchase, years, period, threshold) returns _) { return false }
  steps = course.steps_of(purchase, years, period, threshold)
  is_course(steps, purchase, years, period, threshold)
    and shows_everything(lines, entries_for(purchase, steps, period))
    and history.purchase == purchase.id
    and history.tax.units == validity.tax_after(purchase, purchase.tax_notes)
    and history.tax.units == purchase.tax.units + noted_tax(lines)
    and every i in 0..lines.size {
      is_timely(lines[i], purchase, period)
        and lines[i].year < purchase.year + years.size
        and lines[i].total.units <= validity.most_tax(purchase)
        and is_fair(lines[i], purchase.tax.units + noted_tax(lines[..i + 1]), period, threshold)
        and keeps_to_cap(lines[i], purchase)
        and gains_at_most_tax_charged(
          lines[i],
          purchase.tax.units + noted_tax(lines[..i + 1]),
          purchase,
          steps,
          period,
        )
    }
}

// Rule 1. After every line, the amounts so far add up to between zero and the tax after the notes
// so far. `invoiced` is in cents.
pub spec fn stays_within_tax(lines: [Line], invoiced: Int) -> Bool {
  every i in 0..lines.size {
    lines[..i + 1].sum(line => line.amount) == lines[i].total
      and 0 <= lines[i].total.units <= invoiced + noted_tax(lines[..i + 1])
  }
}

// What the notes on these lines add to the tax, in cents.
pub spec fn noted_tax(lines: [Line]) -> Int { lines.sum(line => line.tax?.units else 0) }

// The lines are in date order, so those totals are the ones that the returns pass through. Only
// the first line is a provisional claim or a late invoice.
pub spec fn is_in_order(lines: [Line]) -> Bool {
  every i in 1..lines.size {
    place(lines[i - 1].year, lines[i - 1].reason) <= place(lines[i].year, lines[i].reason)
      and lines[i].reason is not (:provisional | :late_invoice)
  }
}

// A number that's lower for a line that comes earlier.
pub spec fn place(year: Int, reason: Reason) -> Int {
  4 * year + match reason {
    :provisional | :late_invoice => 0
    :credit_note | :debit_note => 1
    :settlement | :yearly_use => 2
    :sale => 3
  }
}

pub spec fn is_note(reason: Reason) -> Bool { reason is :credit_note | :debit_note }

// Rules 3 and 5. No line is dated before the booked year. Only a note or a late invoice is dated
// after the adjustment period, or after a sale.
pub spec fn is_timely(line: Line, purchase: Purchase, period: Int) -> Bool {
  is_held = line.year < purchase.year + period
    and if purchase.sold is some(sale) { line.year <= sale.year }
  booked_in(purchase) <= line.year
    and (is_held or is_note(line.reason) or line.reason is :late_invoice)
}

// Rules 2 and 4, in money and before any cap. `tax` is in cents, after the notes so far.
pub spec fn is_fair(line: Line, tax: Int, period: Int, threshold: Percent) -> Bool {
  opaque
  change = line.new_share.units - line.old_share.units
  match line.reason {
    :provisional | :settlement => is_nearest_cent(line.total, tax * line.new_share.units, 10_000)
    :yearly_use | :sale => is_fair_adjustment(
      (line.uncapped else line.amount).units,
      tax,
      change,
      line.years,
      period,
      threshold,
    )
    :late_invoice | :credit_note | :debit_note => true
  }
}

// It's for nothing unless the change passes the threshold, and then it's less than a cent from
// these years' part of the change.
pub spec fn is_fair_adjustment(
  cents: Int,
  tax: Int,
  change: Int,
  years: Int,
  period: Int,
  threshold: Percent,
) -> Bool {
  if -threshold.units <= change <= threshold.units { return cents == 0 }
  divisor = period * 10_000
  -divisor < cents * divisor - tax * change * years < divisor
}

// Rule 9. A sale's line is for at most the tax charged. It gives another amount only if it
// was lowered from that to just the tax charged. Only a note's or a late invoice's line can give
// one too, and rule 11 says when.
pub spec fn keeps_to_cap(line: Line, purchase: Purchase) -> Bool {
  charged = purchase.sold?.tax_charged else return line.uncapped is none
  if is_note(line.reason) or line.reason is :late_invoice { return true }
  if line.reason is not :sale { return line.uncapped is none }
  uncapped = line.uncapped else return line.amount <= charged
  line.amount == charged and uncapped > charged
}

// Rule 9, as the tax office sees it. Whatever line follows a sale, the total is at most the tax
// charged above what the shares before the sale give. `tax` is in cents, after the notes so far.
pub spec fn gains_at_most_tax_charged(
  line: Line,
  tax: Int,
  purchase: Purchase,
  steps: [Step],
  period: Int,
) -> Bool {
  opaque
  sale = purchase.sold else return true
  charged = sale.tax_charged else return true
  unsold = steps.find_last_where(step => step.reason is not :sale) else return false
  if line.reason is :sale or line.year > sale.year {
    line.total.units <= cents_at_mean_share(tax, steps[unsold].shares, period) + charged.units
  }
}

// All that a purchase's lines have to show.
pub spec data Entries {
  invoiced: Int,  // in cents
  period: Int,
  late_in: Int?,     // a late invoice's booked year
  steps: [Step],     // for a late invoice, from the last step before that year
  notes: [TaxNote],  // in the order in which they apply
}

pub spec fn entries_for(purchase: Purchase, steps: [Step], period: Int) -> Entries {
  booked = booked_in(purchase)
  Entries {
    invoiced: purchase.tax.units,
    period,
    late_in: if booked > purchase.year { booked } else { none },
    steps: steps[(steps.find_last_where(step => step.year < booked) else 0)..],
    notes: purchases.applied(purchase.tax_notes),
  }
}

// Each step and each note has one line, and there are no others.
pub spec fn shows_everything(lines: [Line], entries: Entries) -> Bool {
  lines.size == entries.steps.size + entries.notes.size
    and note_count(lines) == entries.notes.size
    and shows_entries_in_turn(lines, entries)
}

pub spec fn note_count(lines: [Line]) -> Int { lines.count(line => is_note(line.reason)) }

pub spec fn shows_entries_in_turn(lines: [Line], entries: Entries) -> Bool {
  opaque
  every i in 0..lines.size {
    noted = note_count(lines[..i + 1])
    shows_entry(lines[i], i - noted, noted, entries)
  }
}

// With this line, the step at `reached` stands, and the first `noted` notes have been applied.
// Rounding never drifts, since its total is worked out from just those. A year's notes come before
// its other steps, and after the first line.
pub spec fn shows_entry(line: Line, reached: Int, noted: Int, entries: Entries) -> Bool {
  Entries { period, steps, notes, .. } = entries
  if not (0 <= reached < steps.size and 0 <= noted <= notes.size) { return false }
  step = steps[reached]
  if not shows_total(line, step, tax_so_far(entries, noted), period) { return false }

  before = if is_note(line.reason) {
    uncapped_total(reached, noted - 1, entries)
  } else {
    uncapped_total(reached - 1, noted, entries)
  }

  if not shows_cap(line, uncapped_total(reached, noted, entries) - before) { return false }

  if is_note(line.reason) {
    return noted >= 1
      and shows_note(line, notes[noted - 1])
      and shows_standing_share(line, step.shares, period)
      and (reached + 1 == steps.size or line.year <= steps[reached + 1].year)
  }

  if line.ref is not none or line.tax is not none { return false }
  if reached == 0 and entries.late_in is some(booked) {
    return line.reason is :late_invoice
      and line.year == booked
      and shows_standing_share(line, step.shares, period)
  }

  shows_step(line, step) and (reached == 0 or noted == notes.size or line.year < notes[noted].year)
}

pub spec fn tax_so_far(entries: Entries, noted: Int) -> Int {
  entries.invoiced + entries.notes.first_items(noted).sum(note => note.tax.units)
}

pub spec fn shows_total(line: Line, step: Step, tax: Int, period: Int) -> Bool {
  line.total.units == total_at(step, tax, period)
}

// Rule 11. The line gives `uncapped`, its amount in cents without the cap, unless it's for just
// that.
pub spec fn shows_cap(line: Line, uncapped: Int) -> Bool {
  (line.uncapped else line.amount).units == uncapped and line.uncapped != line.amount
}

// What would be reclaimed with no cap, in cents. It's nothing before the first step.
pub spec fn uncapped_total(reached: Int, noted: Int, entries: Entries) -> Int {
  step = entries.steps.get(reached) else return 0
  cents_at_mean_share(tax_so_far(entries, noted), step.shares, entries.period)
}

// What's reclaimed while this step stands, in cents.
pub spec fn total_at(step: Step, tax: Int, period: Int) -> Int {
  uncapped = cents_at_mean_share(tax, step.shares, period)
  cap = step.cap else return uncapped
  min(uncapped, cents_at_mean_share(tax, cap.shares_before, period) + cap.tax_charged.units)
}

// The tax at the mean of a period's shares, which add up to `shares`, to the nearest cent.
pub spec fn cents_at_mean_share(tax: Int, shares: Int, period: Int) -> Int {
  opaque
  divisor = period * 10_000
  if divisor <= 0 { 0 } else { (2 * tax * shares + divisor).floor_div(2 * divisor) }
}

// That formula does give the nearest cent, with a half going up.
pub proof fn mean_share_gives_nearest_cent(total: Amount, tax: Int, shares: Int, period: Int) {
  require period >= 1

  claim (total.units == cents_at_mean_share(tax, shares, period))
    == is_nearest_cent(total, tax * shares, period * 10_000)
}

pub spec fn shows_note(line: Line, note: TaxNote) -> Bool {
  line.year == note.year
    and line.ref == note.ref
    and line.tax == note.tax
    and (line.reason is :credit_note) == (note.tax < 0)
}

// From nothing to the mean of the shares, to the nearest hundredth, over the whole period.
pub spec fn shows_standing_share(line: Line, shares: Int, period: Int) -> Bool {
  line.old_share == 0 and line.years == period and is_rounded_mean(line.new_share, shares, period)
}

pub spec fn is_rounded_mean(share: Percent, shares: Int, period: Int) -> Bool {
  opaque
  -period < 2 * (share.units * period - shares) <= period
}

pub spec fn shows_step(line: Line, step: Step) -> Bool {
  line.year == step.year
    and line.reason == step.reason
    and line.old_share == step.old_share
    and line.new_share == step.new_share
    and line.years == step.years
}

// These are the steps of the purchase, as if it had been booked on time.
pub spec fn is_course(
  steps: [Step],
  purchase: Purchase,
  years: [TaxYear],
  period: Int,
  threshold: Percent,
) -> Bool {
  opaque
  years.size >= 1
    and settles_at_true_share(steps, purchase, years[0])
    and traces_first_year(steps, purchase, years[0], period)
    and stays_within_period(steps, purchase, period)
    and adjusts_past_threshold(steps, period, threshold)
    and revisits_each_year(steps, purchase, years, period)
    and settles_sale_once(steps, purchase, years, period)
    and caps_only_the_sale(steps, purchase)
}

// Rule 2. The first step claims on the estimate. If the year is closed, the second one goes to the
// true share, and if it's open there's no other.
pub spec fn settles_at_true_share(steps: [Step], purchase: Purchase, year: TaxYear) -> Bool {
  if steps.size == 0 { return false }
  is_claimed = steps[0].reason is :provisional and steps[0].year == purchase.year
  true_share = year.true_share else return is_claimed and steps.size == 1
  is_claimed
    and steps.size >= 2
    and steps[1].reason is :settlement
    and steps[1].year == purchase.year
    and steps[1].new_share == purchase.use_in(purchase.year).share(true_share)
}

// Rule 6. The claim is shown as going from nothing to the estimated share, and the settlement as
// going on from there. Both cover the whole period.
pub spec fn traces_first_year(
  steps: [Step],
  purchase: Purchase,
  year: TaxYear,
  period: Int,
) -> Bool {
  estimated = purchase.use.share(year.estimate)
  claimed = steps.first() else return false
  is_traced = claimed.old_share == 0 and claimed.new_share == estimated and claimed.years == period
  settlement = steps.get(1) else return is_traced
  is_traced and settlement.old_share == estimated and settlement.years == period
}

// Rule 3. No step is dated outside the adjustment period.
pub spec fn stays_within_period(steps: [Step], purchase: Purchase, period: Int) -> Bool {
  every step in steps { purchase.year <= step.year < purchase.year + period }
}

// Rule 4. The first two steps put every year at one share. Each later one is measured from the
// settled share, and moves its own years' shares if it passes the threshold.
pub spec fn adjusts_past_threshold(steps: [Step], period: Int, threshold: Percent) -> Bool {
  every i in 0..steps.size {
    step = steps[i]
    step.shares <= period * 10_000
      and if i < 2 {
        step.shares == period * step.new_share.units
      } else {
        step.old_share == steps[1].new_share
          and step.shares == steps[i - 1].shares + counted_change(step, threshold)
      }
  }
}

// (new share − old share) × years, in hundredths of a point, if it passes the threshold.
pub spec fn counted_change(step: Step, threshold: Percent) -> Int {
  change = step.new_share.units - step.old_share.units
  if -threshold.units <= change <= threshold.units { 0 } else { change * step.years }
}

// Rule 4 again. Each closed year of the period, up to any sale, has one step for its use. Only a
// sale's step can follow those.
pub spec fn revisits_each_year(
  steps: [Step],
  purchase: Purchase,
  years: [TaxYear],
  period: Int,
) -> Bool {
  held = if purchase.sold is some(sale) { sale.year - purchase.year + 1 } else { years.size }
  revisited = min(min(closed_years(years), held), period)
  sales = if is_sale_due(purchase, years, period) { 1 } else { 0 }
  steps.size == 1 + revisited + sales
    and every age in 1..revisited { is_yearly_step(steps[age + 1], purchase, years[age]) }
}

// Rule 5. No step is dated after a sale. If it's due, the last step settles every year from then
// to the end of the period. No other step is a sale's.
pub spec fn settles_sale_once(
  steps: [Step],
  purchase: Purchase,
  years: [TaxYear],
  period: Int,
) -> Bool {
  is_due = is_sale_due(purchase, years, period)
  is_once = every i in 0..steps.size {
    (steps[i].reason is :sale) == (is_due and i == steps.size - 1)
  }

  sale = purchase.sold else return is_once
  last = steps.last() else return false
  settles_the_rest = last.year == sale.year
    and sale.year + last.years == purchase.year + period - 1
    and last.new_share == if sale.treatment is :taxable { 100 } else { 0 }

  is_once and steps.all(step => step.year <= sale.year) and (not is_due or settles_the_rest)
}

// Rule 9. A sale's step has a cap if its tax charged is given, which counts from the step before.
pub spec fn caps_only_the_sale(steps: [Step], purchase: Purchase) -> Bool {
  every i in 0..steps.size {
    if steps[i].reason is :sale and purchase.sold?.tax_charged is some(charged) {
      i >= 1
        and steps[i].cap is some(cap)
        and cap.tax_charged == charged
        and cap.shares_before == steps[i - 1].shares
    } else {
      steps[i].cap is none
    }
  }
}

// The year of the sale is closed, and the period has years left after it.
pub spec fn is_sale_due(purchase: Purchase, years: [TaxYear], period: Int) -> Bool {
  sale = purchase.sold else return false
  sale.year - purchase.year < closed_years(years) and sale.year < purchase.year + period - 1
}

pub spec fn closed_years(years: [TaxYear]) -> Int {
  if years.last() is some(last) and last.true_share is none { years.size - 1 } else { years.size }
}

pub spec fn is_yearly_step(step: Step, purchase: Purchase, year: TaxYear) -> Bool {
  true_share = year.true_share else return false
  step.reason is :yearly_use
    and step.year == year.year
    and step.years == 1
    and step.new_share == purchase.use_in(year.year).share(true_share)
}

// Rule 6. Each return has just the histories' lines of its year, and no line is left without a
// return. That its totals are the sums of its lines is a claim of every YearReturn.
pub spec fn traces_every_line(years: [YearReturn], histories: [History]) -> Bool {
  lines = histories.flat_map(history => history.lines)
  sorts_lines(years, lines)
}

pub spec fn sorts_lines(years: [YearReturn], lines: [Line]) -> Bool {
  is_exact = every i in 0..years.size {
    years[i].year == years[0].year + i and years[i].lines == dated(lines, years[i].year)
  }

  is_exact and every line in lines {
    years.size > 0 and 0 <= line.year - years[0].year < years.size
  }
}

pub spec fn dated(lines: [Line], year: Int) -> [Line] { lines.filter(line => line.year == year) }
