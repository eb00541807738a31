// What `settle` promises of a report, by the numbers of the rules in NOTES.md. A purchase's history
// is described in three layers: its course of shares, the lines that show that course and its
// notes, and the rules that each of those lines keeps. The first two are in this module's parts.
part guarantees/course, guarantees/entries

import ./amounts { Amount, Money, Percent, is_nearest_cent }
import ./books { Books, Rules }
import ./calendar { TaxYear }
import ./course { Step }
import ./history { History, Line, Reason }
import ./purchases { Purchase, TaxNote }
import ./returns { YearReturn }
import ./validity { booked_in }

// Every purchase has its history, in the same order.
pub spec fn follows_every_purchase(histories: [History], books: Books, years: [TaxYear]) -> Bool {
  histories.size == books.purchases.size and every i in 0..histories.size {
    follows_supplied_rules(histories[i], books.purchases[i], books.rules, years)
  }
}

// The history keeps the rules, with the period and the threshold that were supplied.
pub spec fn follows_supplied_rules(
  history: History,
  purchase: Purchase,
  rules: Rules,
  years: [TaxYear],
) -> Bool {
  first = years.first() else return false
  start = purchase.year - first.year
  if not (0 <= start < years.size) { return false }
  is_its_period = if purchase.asset is some(kind) {
    rules.periods.get(kind) == history.period
  } else {
    history.period == 1
  }

  is_its_period and is_history_of(history, purchase, years[start..], rules.threshold)
}

// The purchase's course keeps rules 2 to 5 and 9, and its lines show that course and its notes.
// `years` runs from the year of purchase.
pub spec fn is_history_of(
  history: History,
  purchase: Purchase,
  years: [TaxYear],
  threshold: Percent,
) -> Bool {
  if not course.can_follow(purchase, years) { return false }
  lines = history.lines
  period = history.period
  if not (course.steps_of(purchase, years, period, threshold) returns _) { return false }
  steps = course.steps_of(purchase, years, period, threshold)
  is_course(steps, purchase, years, period, threshold)
    and shows_everything(lines, entries_for(purchase, steps, period))
    and history.purchase == purchase.id
    and history.tax.units == validity.tax_after(purchase, purchase.tax_notes)
    and history.tax.units == purchase.tax.units + noted_tax(lines)
    and every i in 0..lines.size {
      line_keeps_rules(history, i, purchase, steps, years, threshold)
    }
}

// All that's promised of the history's line at `i`, besides that it shows its step or its note.
pub spec fn line_keeps_rules(
  history: History,
  i: Int,
  purchase: Purchase,
  steps: [Step],
  years: [TaxYear],
  threshold: Percent,
) -> Bool {
  line = history.lines.get(i) else return false
  tax = purchase.tax.units + noted_tax(history.lines[..i + 1])
  is_timely(line, purchase, history.period)
    and line.year < purchase.year + years.size
    and line.total.units <= validity.most_tax(purchase)
    and is_fair(line, tax, history.period, threshold)
    and keeps_to_cap(line, purchase)
    and gains_at_most_tax_charged(line, tax, purchase, steps, history.period)
}

// Rule 1. After every line, the amounts so far add up to between zero and the tax after the notes
// so far. `invoiced` is in cents.
pub spec fn stays_within_tax(lines: [Line], invoiced: Int) -> Bool {
  every i in 0..lines.size {
    lines[..i + 1].sum(line => line.amount) == lines[i].total
      and 0 <= lines[i].total.units <= invoiced + noted_tax(lines[..i + 1])
  }
}

// What the notes on these lines add to the tax, in cents.
pub spec fn noted_tax(lines: [Line]) -> Int { lines.sum(line => line.tax?.units else 0) }

// The lines are in date order, so those totals are the ones that the returns pass through. Only
// the first line is a provisional claim or a late invoice.
pub spec fn is_in_order(lines: [Line]) -> Bool {
  every i in 1..lines.size {
    place(lines[i - 1].year, lines[i - 1].reason) <= place(lines[i].year, lines[i].reason)
      and lines[i].reason is not (:provisional | :late_invoice)
  }
}

// A number that's lower for a line that comes earlier.
pub spec fn place(year: Int, reason: Reason) -> Int {
  4 * year + match reason {
    :provisional | :late_invoice => 0
    :credit_note | :debit_note => 1
    :settlement | :yearly_use => 2
    :sale => 3
  }
}

pub spec fn is_note(reason: Reason) -> Bool { reason is :credit_note | :debit_note }

// Rules 3 and 5. No line is dated before the booked year. Only a note or a late invoice is dated
// after the adjustment period, or after a sale.
pub spec fn is_timely(line: Line, purchase: Purchase, period: Int) -> Bool {
  is_held = line.year < purchase.year + period
    and if purchase.sold is some(sale) { line.year <= sale.year }
  booked_in(purchase) <= line.year
    and (is_held or is_note(line.reason) or line.reason is :late_invoice)
}

// Rules 2 and 4, in money and before any cap. `tax` is in cents, after the notes so far.
pub spec fn is_fair(line: Line, tax: Int, period: Int, threshold: Percent) -> Bool {
  opaque
  change = line.new_share.units - line.old_share.units
  match line.reason {
    :provisional | :settlement => is_nearest_cent(line.total, tax * line.new_share.units, 10_000)
    :yearly_use | :sale =>
      is_fair_adjustment(uncapped_amount(line).units, tax, change, line.years, period, threshold)
    :late_invoice | :credit_note | :debit_note => true
  }
}

// It's for nothing unless the change passes the threshold, and then it's less than a cent from
// these years' part of the change.
pub spec fn is_fair_adjustment(
  cents: Int,
  tax: Int,
  change: Int,
  years: Int,
  period: Int,
  threshold: Percent,
) -> Bool {
  if -threshold.units <= change <= threshold.units { return cents == 0 }
  divisor = period * 10_000
  -divisor < cents * divisor - tax * change * years < divisor
}

// Rule 11, which is all that `uncapped` means. A line has it just when its amount would differ
// without the cap, and then it gives that other amount. The line leaves the purchase at the step
// `reached`, with `noted` notes applied.
pub spec fn shows_uncapped(line: Line, reached: Int, noted: Int, entries: Entries) -> Bool {
  before = if is_note(line.reason) {
    uncapped_total(reached, noted - 1, entries)
  } else {
    uncapped_total(reached - 1, noted, entries)
  }

  uncapped_amount(line).units == uncapped_total(reached, noted, entries) - before
    and line.uncapped != line.amount
}

pub spec fn uncapped_amount(line: Line) -> Money { line.uncapped else line.amount }

// Rule 9. A sale's line is for its uncapped amount, or for the tax charged if that's less. The cap
// changes no other line, except for a note or a late invoice, which the next rule limits.
pub spec fn keeps_to_cap(line: Line, purchase: Purchase) -> Bool {
  uncapped = uncapped_amount(line)
  charged = purchase.sold?.tax_charged else return line.amount == uncapped
  match line.reason {
    :sale => line.amount == min(uncapped, charged)
    :provisional | :settlement | :yearly_use => line.amount == uncapped
    :late_invoice | :credit_note | :debit_note => true
  }
}

// Rule 9, as the tax office sees it. Whatever line follows a sale, the total is at most the tax
// charged above what the shares before the sale give. `tax` is in cents, after the notes so far.
pub spec fn gains_at_most_tax_charged(
  line: Line,
  tax: Int,
  purchase: Purchase,
  steps: [Step],
  period: Int,
) -> Bool {
  opaque
  sale = purchase.sold else return true
  charged = sale.tax_charged else return true
  unsold = steps.find_last_where(step => step.reason is not :sale) else return false
  if line.reason is :sale or line.year > sale.year {
    line.total.units <= cents_at_mean_share(tax, steps[unsold].shares, period) + charged.units
  }
}

// Rule 6. Each return has just the histories' lines of its year, and no line is left without a
// return. That its totals are the sums of its lines is a claim of every YearReturn.
pub spec fn traces_every_line(years: [YearReturn], histories: [History]) -> Bool {
  lines = histories.flat_map(history => history.lines)
  sorts_lines(years, lines)
}

pub spec fn sorts_lines(years: [YearReturn], lines: [Line]) -> Bool {
  is_exact = every i in 0..years.size {
    years[i].year == years[0].year + i and years[i].lines == dated(lines, years[i].year)
  }

  is_exact and every line in lines {
    years.size > 0 and 0 <= line.year - years[0].year < years.size
  }
}

pub spec fn dated(lines: [Line], year: Int) -> [Line] { lines.filter(line => line.year == year) }
