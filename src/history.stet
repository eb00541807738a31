// Follows one purchase through the years, and lists all that's reclaimed or repaid on it.
import json { Json }
import time { Year }
import ./amounts { Amount, Money, Percent, Points, fraction_of, whole }
import ./calendar { TaxYear }
import ./course { Step }
import ./guarantees
import ./purchases { Name, Purchase, TaxNote }
import ./spread { Period }

pub type Reason =
  | provisional   // the claim made during the year of purchase, on the estimate
  | settlement    // its correction, once that year's sales are final
  | yearly_use    // a later year of an asset's adjustment period
  | sale          // all the years of the period that come after an asset's sale
  | late_invoice  // all that would have stood reclaimed, had the invoice been booked on time
  | credit_note   // a note that lowers the tax
  | debit_note    // a note that raises it

// These lines count in a return's amendments, and in neither of its other totals.
pub fn Reason.is_amendment(self) -> Bool { self is :late_invoice | :credit_note | :debit_note }

// `total` is the tax, after the notes so far, at the exact standing share, to the nearest cent, and
// `amount` is the gap from the total before. So an adjustment is tax × (new_share − old_share) ×
// years ÷ period, to within a cent, or 0 if it doesn't pass the threshold. A note or a late invoice
// goes from 0 to the standing share, which is shown to the nearest hundredth.
pub data Line {
  purchase: Name,
  year: Year,
  reason: Reason,
  old_share: Percent,  // the share that had been reclaimed
  new_share: Percent,  // the share that the use gives
  years: Size,         // how many years of the adjustment period it covers
  amount: Money,       // reclaimed if positive, and repaid if negative
  total: Amount,       // all that's reclaimed on the purchase, after this line
  ref: Name? = none,   // only on a note's line
  tax: Money? = none,  // the note's own tax
}

pub Line is Json

// A purchase that isn't an asset has a period of one year.
pub type History {
  pub readonly purchase: Name,
  pub readonly tax: Amount,  // after all its notes
  pub readonly period: Period,
  pub readonly lines: List<Line> = [],
}
  claim guarantees.stays_within_tax(@lines, @tax)
  claim guarantees.is_in_order(@lines)
  claim every line in @lines { line.purchase == @purchase }

// `years` runs from the year of purchase to the end of the books.
pub fn follow(purchase: Purchase, years: [TaxYear], period: Period, threshold: Percent) -> History {
  proved require years.size >= 1 and years[0].year == purchase.year and calendar.is_run(years)
  proved require if purchase.sold is some(sale) { 0 <= sale.year - purchase.year < years.size }

  claim result.purchase == purchase.id and result.tax == purchase.tax and result.period == period
  claim guarantees.settles_at_true_share(result.lines, purchase, years[0])
  claim guarantees.traces_first_year(result.lines, purchase, years[0], period)
  claim guarantees.stays_within_period(result.lines, purchase, period)
  claim guarantees.adjusts_past_threshold(result.lines, purchase.tax, period, threshold)
  claim guarantees.rounds_only_totals(result.lines, purchase.tax, period, threshold)
  claim guarantees.revisits_each_year(result.lines, purchase, years, period)
  claim guarantees.settles_sale_once(result.lines, purchase, years, period)

  var history = History { purchase: purchase.id, tax: purchase.tax, period }
  steps = course.steps_of(purchase, years, period, threshold)

  // The steps before the booked year have no lines. A late invoice claims what they came to.
  booked = purchase.booked_year()
  start = steps.find_last_where(step => step.year < booked) else 0
  notes = purchase.notes_in_order()
  history.lines.reserve_exact(steps.size - start + notes.size)
  history.add(
    if booked > purchase.year {
      amendment(booked, :late_invoice, steps[start].shares, period)
    } else {
      steps[0]
    }
  )

  var reached = start, noted = 0
  while reached + 1 < steps.size or noted < notes.size {
    // A year's notes come before its settlement, yearly use or sale.
    is_note_next = noted < notes.size
      and (reached + 1 == steps.size or notes[noted].year <= steps[reached + 1].year)
    if is_note_next {
      history.add_note(notes[noted], steps[reached].shares)
      noted += 1
    } else {
      reached += 1
      history.add(steps[reached])
    }
  }

  history
}

// An amendment changes no share. It's shown as going from nothing to the standing share, which is
// the mean of `shares`, over the whole period.
fn amendment(year: Year, reason: Reason, shares: Size, period: Period) -> Step {
  standing = Points.units(shares).div(period, :half_up)
  Step { year, reason, old_share: 0, new_share: standing, years: period, shares }
}

// All that's reclaimed on the purchase so far.
pub fn History.reclaimed(self) -> Amount {
  claim result == @lines.sum(line => line.amount) and result <= @tax

  @lines.last()?.total else 0
}

fn History.add_note(edit self, note: TaxNote, shares: Size) {
  reason: Reason = if note.tax < 0 { :credit_note } else { :debit_note }
  @add(amendment(note.year, reason, shares, @period), note)
}

// Adds the line that brings what's reclaimed to the tax at the mean of the step's shares. Only
// totals are ever rounded, and a line is the gap between two of them, so rounding errors can't pile
// up past zero or the tax paid.
fn History.add(edit self, step: Step, note: TaxNote? = none) {
  Step { year, reason, old_share, new_share, years, shares } = step
  tax: Amount = @tax + (note?.tax else 0)
  total = fraction_of(tax, shares, @period * whole)
  amount = total - @reclaimed()
  @tax = tax
  @lines.push(Line {
    purchase: @purchase,
    year,
    reason,
    old_share,
    new_share,
    years,
    amount,
    total,
    ref: note?.ref,
    tax: note?.tax,
  })
}
