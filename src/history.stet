// Follows one purchase through the years, and lists all that's reclaimed or repaid on it.
part proofs/history

import json { Json }
import time { Year }
import ./amounts { Amount, Money, Percent, Points, fraction_of, whole }
import ./calendar { TaxYear }
import ./course { Cap, Step }
import ./guarantees { Entries, is_note, note_count, place, tax_so_far }
import ./purchases { Name, Purchase, TaxNote }
import ./spread { Period }
import ./validity

pub type Reason =
  | provisional   // the claim made during the year of purchase, on the estimate
  | settlement    // its correction, once that year's sales are final
  | yearly_use    // a later year of an asset's adjustment period
  | sale          // all the years of the period that come after an asset's sale
  | late_invoice  // all that would have stood reclaimed, had the invoice been booked on time
  | credit_note   // a note that lowers the tax
  | debit_note    // a note that raises it

// These lines count in a return's amendments, and in neither of its other totals.
pub fn Reason.is_amendment(self) -> Bool { self is :late_invoice | :credit_note | :debit_note }

// `total` is the tax, after the notes so far, at the exact standing share, to the nearest cent, and
// `amount` is the gap from the total before. So an adjustment is tax × (new_share − old_share) ×
// years ÷ period, to within a cent, or 0 if it doesn't pass the threshold. A note or a late invoice
// goes from 0 to the standing share, which is shown to the nearest hundredth. From a sale on, the
// total is less if the sale would otherwise add more to it than its `tax_charged`.
pub data Line {
  purchase: Name,
  year: Year,
  reason: Reason,
  old_share: Percent,       // the share that had been reclaimed
  new_share: Percent,       // the share that the use gives
  years: Size,              // how many years of the adjustment period it covers
  amount: Money,            // reclaimed if positive, and repaid if negative
  total: Amount,            // all that's reclaimed on the purchase, after this line
  ref: Name? = none,        // only on a note's line
  tax: Money? = none,       // the note's own tax
  uncapped: Money? = none,  // what `amount` would have been without the cap, if that differs
}

pub Line is Json

// A purchase that isn't an asset has a period of one year.
pub type History {
  pub readonly purchase: Name,
  pub readonly tax: Amount,  // after all its notes
  pub readonly period: Period,
  pub readonly lines: List<Line> = [],
}
  claim guarantees.stays_within_tax(@lines, @tax.units - guarantees.noted_tax(@lines))
  claim guarantees.is_in_order(@lines)
  claim every line in @lines { line.purchase == @purchase }

// `years` runs from the year of purchase to the end of the books.
pub fn follow(purchase: Purchase, years: [TaxYear], period: Period, threshold: Percent) -> History {
  proved require course.can_follow(purchase, years) and can_book(purchase, years)

  claim result.period == period and guarantees.is_history_of(result, purchase, years, threshold)

  steps = course.steps_of(purchase, years, period, threshold)
  notes = purchase.notes_in_order()

  // The steps before the booked year have no lines. A late invoice claims what they came to.
  booked = purchase.booked_year()
  start = steps.find_last_where(step => step.year < booked) else 0
  spec entries = guarantees.entries_for(purchase, steps, period)
  prove entries == entries_of(purchase, steps[start..], notes, period)
  proof course_is_in_order(steps, purchase, years, period, threshold)
  proof validity.stays_under_most_tax(purchase, notes)
  history = history_from(purchase, steps[start..], notes, period)
  proof keeps_the_rules(history, purchase, steps, notes, years, threshold)
  history
}

// Gives a line to each step and each note. Only the first step may be from before the booked year.
fn history_from(purchase: Purchase, steps: [Step], notes: [TaxNote], period: Period) -> History {
  spec entries = entries_of(purchase, steps, notes, period)

  proved require can_merge(entries, validity.booked_in(purchase))

  claim never panics
  claim terminates
  claim result.purchase == purchase.id and result.period == period
  claim result.tax.units == guarantees.tax_so_far(entries, notes.size)
  claim result.tax.units == purchase.tax.units + guarantees.noted_tax(result.lines)
  claim guarantees.shows_everything(result.lines, entries)

  var history = History { purchase: purchase.id, tax: purchase.tax, period }
  history.lines.reserve_exact(steps.size + notes.size)
  booked = purchase.booked_year()
  is_late = booked > purchase.year
  first = if is_late { amendment(booked, :late_invoice, steps[0], period) } else { steps[0] }
  var in_full: Amount = 0
  history.add(first, edit in_full)
  proof one_more_right([], history.lines, 0, 0, entries)

  var reached = 0, noted = 0
  while reached + 1 < steps.size or noted < notes.size {
    invariant 0 <= reached < steps.size and 0 <= noted <= notes.size
    invariant history.purchase == purchase.id and history.period == period
    invariant history.lines.size == 1 + reached + noted
      and guarantees.note_count(history.lines) == noted
    invariant history.tax.units == guarantees.tax_so_far(entries, noted)
    invariant history.tax.units == purchase.tax.units + guarantees.noted_tax(history.lines)
    invariant in_full.units == guarantees.total_without_cap(reached, noted, entries)
    invariant guarantees.are_right(history.lines, entries)
    invariant comes_first(history.lines[reached + noted], reached, noted, entries)
    decreases steps.size + notes.size - reached - noted

    spec before = history.lines

    // A year's notes come before its settlement, yearly use or sale.
    is_note_next = noted < notes.size
      and (reached + 1 == steps.size or notes[noted].year <= steps[reached + 1].year)
    if is_note_next {
      prove guarantees.tax_so_far(entries, noted + 1) == history.tax.units + notes[noted].tax.units
      history.add_note(notes[noted], steps[reached], edit in_full)
      noted += 1
    } else {
      reached += 1
      history.add(steps[reached], edit in_full)
    }

    proof one_more_right(before, history.lines, reached, noted, entries)
  }

  history
}

// An amendment keeps the shares and the cap of the latest step. It's shown as going from nothing to
// the standing share, which is the mean of those shares, over the whole period.
fn amendment(year: Year, reason: Reason, latest: Step, period: Period) -> Step {
  proved require latest.shares <= period * whole

  claim guarantees.is_rounded_mean(result.new_share, latest.shares, period)

  standing = Points.units(latest.shares).div(period, :half_up)
  Step { ..latest, year, reason, old_share: 0, new_share: standing, years: period }
}

// All that's reclaimed on the purchase so far.
pub fn History.reclaimed(self) -> Amount {
  claim result == @lines.sum(line => line.amount) and result <= @tax

  @lines.last()?.total else 0
}

inline fn History.add_note(edit self, note: TaxNote, latest: Step, edit in_full: Amount) {
  reason: Reason = if note.tax < 0 { :credit_note } else { :debit_note }
  @add(amendment(note.year, reason, latest, @period), edit in_full, note)
}

// Adds the line that brings what's reclaimed to the tax at the mean of the step's shares, or to its
// cap. Only totals are ever rounded, and a line is the gap between two of them, so rounding errors
// can't pile up past zero or the tax paid. `in_full` is the running total as it would be with no
// cap.
fn History.add(edit self, step: Step, edit in_full: Amount, note: TaxNote? = none) {
  proved require fits(step, @period)
    and 0 <= @tax.units + (note?.tax.units else 0) <= Int.max_value()
  proved require if @lines.last() is some(last) {
    guarantees.place(last.year, last.reason) <= guarantees.place(step.year, step.reason)
      and step.reason is not (:provisional | :late_invoice)
  }

  claim guarantees.shows_total(@lines[@lines.size - 1], step, @tax.units, @period)
  claim in_full.units == guarantees.mean_share(@tax.units, step.shares, @period)
  claim guarantees.shows_cap(@lines[@lines.size - 1], in_full.units - old in_full.units)

  Step { year, reason, old_share, new_share, years, shares, cap } = step
  tax: Amount = @tax + (note?.tax else 0)
  in_full_before = replace(edit in_full, at_mean_share(tax, shares, @period))
  total = if cap is some(limit) { capped(in_full, limit, tax, @period) } else { in_full }
  amount = total - @reclaimed()
  usual = in_full - in_full_before
  uncapped: Money? = if amount == usual { none } else { usual }
  @tax = tax
  @lines.push(Line {
    purchase: @purchase,
    year,
    reason,
    old_share,
    new_share,
    years,
    amount,
    total,
    ref: note?.ref,
    tax: note?.tax,
    uncapped,
  })
}

// The sale's part of a total is worked out from the tax so far, and not kept from the sale's line,
// so that a later note ends where the corrected tax would have.
fn capped(in_full: Amount, cap: Cap, tax: Amount, period: Period) -> Amount {
  proved require cap.shares_before <= period * whole

  before_sale = at_mean_share(tax, cap.shares_before, period)
  before_sale + min(in_full - before_sale, cap.tax_charged)
}

fn at_mean_share(tax: Amount, shares: Size, period: Period) -> Amount {
  proved require shares <= period * whole

  claim result.units == guarantees.mean_share(tax.units, shares, period) and result <= tax

  fraction_of(tax, shares, period * whole)
}
