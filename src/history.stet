// Follows one purchase through the years, and lists all that's reclaimed or repaid on it.
part proofs/history

import json { Json }
import time { Year }
import ./amounts { Amount, Money, Percent, Points, fraction_of, whole }
import ./calendar { TaxYear }
import ./course { Step }
import ./guarantees { Entries, is_note, note_count, place, tax_so_far }
import ./purchases { Name, Purchase, TaxNote }
import ./spread { Period }
import ./validity

pub type Reason =
  | provisional   // the claim made during the year of purchase, on the estimate
  | settlement    // its correction, once that year's sales are final
  | yearly_use    // a later year of an asset's adjustment period
  | sale          // all the years of the period that come after an asset's sale
  | late_invoice  // all that would have stood reclaimed, had the invoice been booked on time
  | credit_note   // a note that lowers the tax
  | debit_note    // a note that raises it

// These lines count in a return's amendments, and in neither of its other totals.
pub fn Reason.is_amendment(self) -> Bool { self is :late_invoice | :credit_note | :debit_note }

// `total` is the tax, after the notes so far, at the exact standing share, to the nearest cent, and
// `amount` is the gap from the total before. So an adjustment is tax × (new_share − old_share) ×
// years ÷ period, to within a cent, or 0 if it doesn't pass the threshold. A note or a late invoice
// goes from 0 to the standing share, which is shown to the nearest hundredth. From a sale on, the
// total is less if the sale would otherwise add more to it than its `tax_charged`.
pub data Line {
  purchase: Name,
  year: Year,
  reason: Reason,
  old_share: Percent,       // the share that had been reclaimed
  new_share: Percent,       // the share that the use gives
  years: Size,              // how many years of the adjustment period it covers
  amount: Money,            // reclaimed if positive, and repaid if negative
  total: Amount,            // all that's reclaimed on the purchase, after this line
  ref: Name? = none,        // only on a note's line
  tax: Money? = none,       // the note's own tax
  uncapped: Money? = none,  // what `amount` would have been without the cap, if that differs
}

pub Line is Json

// A purchase that isn't an asset has a period of one year.
pub type History {
  pub readonly purchase: Name,
  pub readonly tax: Amount,  // after all its notes
  pub readonly period: Period,
  pub readonly lines: List<Line> = [],
}
  claim guarantees.stays_within_tax(@lines, @tax.units - guarantees.noted_tax(@lines))
  claim guarantees.is_in_order(@lines)
  claim every line in @lines { line.purchase == @purchase }

// All that's reclaimed on the purchase so far.
pub fn History.reclaimed(self) -> Amount {
  claim result == @lines.sum(line => line.amount) and result <= @tax

  @lines.last()?.total else 0
}

// `years` runs from the year of purchase to the end of the books.
pub fn follow(purchase: Purchase, years: [TaxYear], period: Period, threshold: Percent) -> History {
  proved require course.can_follow(purchase, years) and can_book(purchase, years)

  claim result.period == period and guarantees.is_history_of(result, purchase, years, threshold)

  steps = course.steps_of(purchase, years, period, threshold)
  notes = purchase.notes_in_order()
  proof course_is_in_order(steps, purchase, years, period, threshold)
  proof validity.stays_under_most_tax(purchase, notes)
  history = history_from(purchase, steps, notes, period)
  proof keeps_the_rules(history, purchase, steps, years, threshold)
  history
}

// Gives a line to each note, and to each step from the booked year on.
fn history_from(
  purchase: Purchase,
  all_steps: [Step],
  notes: [TaxNote],
  period: Period,
) -> History {
  spec entries = guarantees.entries_for(purchase, all_steps, period)

  proved require notes == entries.notes and can_merge(entries, validity.booked_in(purchase))

  claim never panics
  claim terminates
  claim result.purchase == purchase.id and result.period == period
  claim result.tax.units == tax_so_far(entries, notes.size)
  claim result.tax.units == purchase.tax.units + guarantees.noted_tax(result.lines)
  claim guarantees.shows_everything(result.lines, entries)

  // The steps before the booked year have no lines. A late invoice claims what they came to.
  booked = purchase.booked_year()
  steps = all_steps[(all_steps.find_last_where(step => step.year < booked) else 0)..]
  prove steps == entries.steps

  var draft = Draft { history: History { purchase: purchase.id, tax: purchase.tax, period } }
  draft.history.lines.reserve_exact(steps.size + notes.size)
  if booked > purchase.year {
    draft.add_late_invoice(booked, steps[0])
  } else {
    draft.add_step(steps[0])
  }

  proof one_more_entry([], draft.history.lines, 0, 0, entries)

  var reached = 0, noted = 0
  while reached + 1 < steps.size or noted < notes.size {
    spec lines = draft.history.lines

    invariant 0 <= reached < steps.size and 0 <= noted <= notes.size
    invariant draft.history.purchase == purchase.id and draft.history.period == period
    invariant lines.size == 1 + reached + noted and note_count(lines) == noted
    invariant draft.history.tax.units == tax_so_far(entries, noted)
    invariant draft.history.tax.units == purchase.tax.units + guarantees.noted_tax(lines)
    invariant draft.uncapped_total.units == guarantees.uncapped_total(reached, noted, entries)
    invariant guarantees.shows_entries_in_turn(lines, entries)
    invariant comes_first(lines[reached + noted], reached, noted, entries)
    decreases steps.size + notes.size - reached - noted

    spec before = draft.history.lines

    // A year's notes come before its settlement, yearly use or sale.
    is_note_next = noted < notes.size
      and (reached + 1 == steps.size or notes[noted].year <= steps[reached + 1].year)
    if is_note_next {
      prove tax_so_far(entries, noted + 1) == draft.history.tax.units + notes[noted].tax.units
      draft.add_note(notes[noted], steps[reached])
      noted += 1
    } else {
      reached += 1
      draft.add_step(steps[reached])
    }

    proof one_more_entry(before, draft.history.lines, reached, noted, entries)
  }

  draft.history
}

// A history that's still being written, with what it would have reclaimed so far without a cap.
type Draft { history: History, uncapped_total: Amount = 0 }

// What happened, as a line shows it. These are its fields of the same names.
data Trace {
  year: Year,
  reason: Reason,
  old_share: Percent,
  new_share: Percent,
  years: Size,
  ref: Name? = none,
  tax: Money? = none,
}

// Where a purchase stands after a line.
data Balance { tax: Amount, total: Amount, uncapped_total: Amount }

fn Draft.add_step(edit self, step: Step) {
  proved require fits(step, @history.period) and can_add(@history, step.year, step.reason)

  Step { year, reason, old_share, new_share, years, .. } = step
  trace = Trace { year, reason, old_share, new_share, years }
  @add_line(trace, balance_at(step, @history.tax, @history.period))
}

// `latest` is the last step before the booked year.
fn Draft.add_late_invoice(edit self, booked: Year, latest: Step) {
  proved require fits(latest, @history.period) and @history.lines.is_empty()

  trace = amendment_trace(booked, :late_invoice, latest, @history.period)
  @add_line(trace, balance_at(latest, @history.tax, @history.period))
}

// A note changes the tax, and keeps the shares and the cap of the latest step.
fn Draft.add_note(edit self, note: TaxNote, latest: Step) {
  proved require fits(latest, @history.period) and can_add(@history, note.year, :credit_note)
  proved require 0 <= @history.tax.units + note.tax.units <= Int.max_value()

  reason: Reason = if note.tax < 0 { :credit_note } else { :debit_note }
  trace = amendment_trace(note.year, reason, latest, @history.period)
  balance = balance_at(latest, @history.tax + note.tax, @history.period)
  @add_line(Trace { ..trace, ref: note.ref, tax: note.tax }, balance)
}

// Adds the line that brings the purchase to this balance. Only totals are ever rounded, and a line
// is the gap between two of them, so rounding errors can't pile up past zero or the tax paid.
fn Draft.add_line(edit self, take trace: Trace, after: Balance) {
  proved require can_add(@history, trace.year, trace.reason) and after.total <= after.tax
  proved require after.tax.units == @history.tax.units + (trace.tax?.units else 0)

  Trace { year, reason, old_share, new_share, years, ref, tax } = take trace
  amount = after.total - @history.reclaimed()
  uncapped = after.uncapped_total - @uncapped_total
  @uncapped_total = after.uncapped_total
  @history.tax = after.tax
  @history.lines.push(Line {
    purchase: @history.purchase,
    year,
    reason,
    old_share,
    new_share,
    years,
    amount,
    total: after.total,
    ref,
    tax,
    uncapped: if uncapped == amount { none } else { uncapped },
  })
}

// An amendment is shown as going from nothing to the standing share, which is the mean of the
// latest step's shares, over the whole period.
fn amendment_trace(year: Year, reason: Reason, latest: Step, period: Period) -> Trace {
  proved require latest.shares <= period * whole

  claim guarantees.is_rounded_mean(result.new_share, latest.shares, period)

  standing = Points.units(latest.shares).div(period, :half_up)
  Trace { year, reason, old_share: 0, new_share: standing, years: period }
}

// The sale's part of a total is worked out from the tax so far, and not kept from the sale's line,
// so that a later note ends where the corrected tax would have.
fn balance_at(step: Step, tax: Amount, period: Period) -> Balance {
  proved require fits(step, period)

  claim result.tax == tax and result.total <= tax
  claim result.total.units == guarantees.total_at(step, tax.units, period)
  claim result.uncapped_total.units
    == guarantees.cents_at_mean_share(tax.units, step.shares, period)

  uncapped_total = at_mean_share(tax, step.shares, period)
  cap = step.cap else return Balance { tax, total: uncapped_total, uncapped_total }
  before_sale = at_mean_share(tax, cap.shares_before, period)
  total = before_sale + min(uncapped_total - before_sale, cap.tax_charged)
  Balance { tax, total, uncapped_total }
}

fn at_mean_share(tax: Amount, shares: Size, period: Period) -> Amount {
  proved require shares <= period * whole

  claim result.units == guarantees.cents_at_mean_share(tax.units, shares, period) and result <= tax

  fraction_of(tax, shares, period * whole)
}
