// All that the accountants supply, and the checks that it has to pass.
import json { Json }
import time { Year }
import ./amounts { Amount, Percent }
import ./calendar { TaxYear, YearFigures }
import ./guarantees
import ./history { History }
import ./problems { Mistake, NoteMistake, Problem }
import ./purchases { Purchase, TaxNote }
import ./shares { Rounding }
import ./spread { Period }
import ./validity

pub data Books { rules: Rules, years: List<YearFigures>, purchases: List<Purchase> }
pub Books is Json

// A country's rules. None has a default, since a wrong guess would give a plausible wrong return.
pub data Rules {
  rounding: Rounding,  // of each year's true share
  threshold: Percent,  // the percentage points that an asset's change of share has to exceed
  periods: Map<Text, Period>,  // for each kind of asset
}

// Checks every purchase, and follows it through the years. The Map has each history's position, by
// its purchase's id.
pub fn follow_purchases(books: Books, years: [TaxYear]) -> (List<History>, Map<Text, Size>) {
  proved require calendar.is_run(years)
  proved require validity.total_tax(books.purchases) <= Int.max_value()

  spec first_year = years.first()?.year else 0

  claim succeeds
    == validity.are_good_purchases(books.purchases, books.rules, first_year, years.size)
  claim if succeeds { guarantees.all_hold(result.0, books, years) }
  claim if succeeds { guarantees.finds_every_history(result.1, result.0) }

  positions = positions_until_repeat(books.purchases)
  var histories = List<History>()
  for at, purchase in books.purchases {
    // No purchase so far is mistaken.
    invariant validity.are_good_purchases(
      books.purchases[..at],
      books.rules,
      first_year,
      years.size,
    )

    // The loop never gets past the first repeated id, which is where `positions` stops.
    invariant at <= positions.size

    if at == positions.size { fail Problem.in_purchase(purchase.id, :repeated_id) }

    history = checked_history(purchase, books.rules, years) catch mistake {
      fail Problem.in_purchase(purchase.id, mistake)
    }

    histories.push(history)
  }

  (histories, positions)
}

// Each id's position, for the purchases before the first one that repeats an id. On large books,
// filling the Map in a loop of its own is quicker than filling it as they're followed.
fn positions_until_repeat(purchases: [Purchase]) -> Map<Text, Size> {
  claim result.size <= purchases.size
  claim every i in 0..result.size { result.get(purchases[i].id) == i }
  claim every id, at in result { at < result.size and purchases[at].id == id }
  claim if purchases.get(result.size) is some(next) { result.has(next.id) }

  var positions = Map<Text, Size>()
  positions.reserve(purchases.size)
  for at, purchase in purchases {
    if positions.has(purchase.id) { break }
    positions[purchase.id] = at
  }

  positions
}

fn checked_history(purchase: Purchase, rules: Rules, years: [TaxYear]) -> History {
  proved require calendar.is_run(years) and validity.most_tax(purchase) <= Int.max_value()

  claim succeeds
    == validity.is_good_purchase(purchase, rules, years.first()?.year else 0, years.size)
  claim if succeeds { guarantees.hold_for(result, purchase, rules, years) }

  start = position_of(purchase.year, years)
  period = period_of(purchase, rules)
  check_use_changes(purchase, years)
  if purchase.sold is some(sale) {
    if purchase.asset is none { fail Mistake.not_an_asset }
    check_event_year(purchase, sale.year, years)
    if sale.treatment is :exempt and sale.tax_charged is not none {
      fail Mistake.tax_on_exempt_sale
    }
  }

  booked = purchase.booked_year()
  if booked < purchase.year { fail Mistake.booked_early(booked) }
  _ = position_of(booked, years)
  check_notes(purchase, years[years.size - 1].year)

  history.follow(purchase, years[start..], period, rules.threshold)
}

fn period_of(purchase: Purchase, rules: Rules) -> Period {
  kind = purchase.asset else return 1
  rules.periods.get(kind) else fail Mistake.unknown_kind(kind)
}

fn check_use_changes(purchase: Purchase, years: [TaxYear]) {
  proved require years.size >= 1 and years[0].year <= purchase.year

  claim succeeds == validity.has_good_changes(purchase, years[0].year + years.size)

  var changed = Set<Year>()
  for at, change in purchase.use_changes {
    invariant every seen in changed {
      any i in 0..at { purchase.use_changes[i].year == seen }
    }

    // And the other way round, so `changed` has just the years so far.
    invariant every i in 0..at { changed.has(purchase.use_changes[i].year) }

    year = change.year
    check_event_year(purchase, year, years)
    if purchase.asset is none and year > purchase.year { fail Mistake.not_an_asset }
    if purchase.sold is some(sale) and year > sale.year { fail Mistake.used_after_sale(year) }
    if changed.has(year) { fail Mistake.two_uses(year) }
    changed.add(year)
  }
}

fn check_notes(purchase: Purchase, last_year: Year) {
  proved require purchase.year <= purchase.booked_year()
  proved require validity.most_tax(purchase) <= Int.max_value()

  claim never panics
  claim succeeds
    == validity.are_good_notes(purchases.applied(purchase.tax_notes), purchase, last_year + 1)

  notes = purchase.notes_in_order()
  proof validity.stays_under_most_tax(purchase, notes)
  var refs = Set<Str>(), tax: Amount = purchase.tax
  for at, note in notes {
    invariant validity.are_good_notes(notes[..at], purchase, last_year + 1)
    invariant tax.units == validity.tax_after(purchase, notes[..at])
    invariant every ref: Str { refs.has(ref) == notes[..at].any(each => each.ref == ref) }

    prove validity.tax_after(purchase, notes[..at + 1]) == tax.units + note.tax.units
    if refs.has(note.ref) { fail Mistake.in_note(note.ref, :repeated_ref) }
    refs.add(note.ref)

    if mistake_in(note, purchase, tax, last_year) is some(mistake) {
      fail Mistake.in_note(note.ref, mistake)
    }

    tax += note.tax
  }
}

// `tax` is the purchase's, after the notes before this one.
fn mistake_in(note: TaxNote, purchase: Purchase, tax: Amount, last_year: Year) -> NoteMistake? {
  if note.year < purchase.year { return :before_purchase(note.year) }
  if note.year < purchase.booked_year() { return :before_booking(note.year) }
  if note.year > last_year { return :unknown_year(note.year) }
  if note.tax == 0 { return :zero_tax }
  if note.tax < -tax { return :tax_below_zero }
  none
}

// A year past the end of the books is refused too, or a mistyped one would hide a sale for good.
fn check_event_year(purchase: Purchase, year: Year, years: [TaxYear]) {
  if year < purchase.year { fail Mistake.before_purchase(year) }
  _ = position_of(year, years)
}

fn position_of(year: Year, years: [TaxYear]) -> Size {
  if years.first() is some(first) and 0 <= year - first.year < years.size {
    return year - first.year
  }

  fail Mistake.unknown_year(year)
}
