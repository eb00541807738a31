// The checks that purchases have to pass. A refusal names the first mistake that's found, so the
// order of the checks shows. The years' own checks are in calendar.stet.
import time { Year }
import ./amounts { Amount, Money }
import ./books { Rules }
import ./calendar { TaxYear }
import ./problems { Mistake, NoteMistake, Problem }
import ./purchases { Purchase, TaxNote }
import ./validity

// No year's total can be further from zero than all the tax and debit notes together, so it's
// enough that this fits.
pub fn check_total_tax(purchases: [Purchase]) {
  claim succeeds == (validity.total_tax(purchases) <= Int.max_value())

  var total: Money = 0
  for purchase in purchases {
    total = total.checked_add(purchase.tax) else fail Problem.too_much_tax
    for note in purchase.tax_notes {
      if note.tax > 0 {
        total = total.checked_add(note.tax) else fail Problem.too_much_tax
      }
    }
  }
}

// `is_repeat` says whether an earlier purchase has the same id.
pub fn check_purchase(purchase: Purchase, rules: Rules, years: [TaxYear], is_repeat: Bool) {
  proved require calendar.is_run(years) and validity.most_tax(purchase) <= Int.max_value()

  spec first_year = years.first()?.year else 0

  claim succeeds
    == (not is_repeat and validity.is_good_purchase(purchase, rules, first_year, years.size))

  if is_repeat { fail Mistake.repeated_id }
  check_in_books(purchase.year, years)
  check_kind(purchase, rules)
  check_use_changes(purchase, years)
  check_sale(purchase, years)
  check_booking(purchase, years)
  check_notes(purchase, years[years.size - 1].year)
}

fn check_kind(purchase: Purchase, rules: Rules) {
  kind = purchase.asset else return
  if not rules.periods.has(kind) { fail Mistake.unknown_kind(kind) }
}

fn check_use_changes(purchase: Purchase, years: [TaxYear]) {
  proved require years.size >= 1 and years[0].year <= purchase.year

  claim succeeds == validity.has_good_changes(purchase, years[0].year + years.size)

  var changed = Set<Year>()
  for at, change in purchase.use_changes {
    invariant every seen in changed {
      any i in 0..at { purchase.use_changes[i].year == seen }
    }

    // And the other way round, so `changed` has just the years so far.
    invariant every i in 0..at { changed.has(purchase.use_changes[i].year) }

    year = change.year
    check_event_year(purchase, year, years)
    if purchase.asset is none and year > purchase.year { fail Mistake.not_an_asset }
    if purchase.sold is some(sale) and year > sale.year { fail Mistake.used_after_sale(year) }
    if changed.has(year) { fail Mistake.two_uses(year) }
    changed.add(year)
  }
}

fn check_sale(purchase: Purchase, years: [TaxYear]) {
  sale = purchase.sold else return
  if purchase.asset is none { fail Mistake.not_an_asset }
  check_event_year(purchase, sale.year, years)
  if sale.treatment is :exempt and sale.tax_charged is not none { fail Mistake.tax_on_exempt_sale }
}

fn check_booking(purchase: Purchase, years: [TaxYear]) {
  booked = purchase.booked else return
  if booked < purchase.year { fail Mistake.booked_early(booked) }
  check_in_books(booked, years)
}

fn check_notes(purchase: Purchase, last_year: Year) {
  proved require purchase.year <= purchase.booked_year()
  proved require validity.most_tax(purchase) <= Int.max_value()

  claim never panics
  claim succeeds
    == validity.are_good_notes(purchases.applied(purchase.tax_notes), purchase, last_year + 1)

  notes = purchase.notes_in_order()
  if notes.is_empty() { return }

  proof validity.stays_under_most_tax(purchase, notes)
  var refs = Set<Str>(), tax: Amount = purchase.tax
  for at, note in notes {
    invariant validity.are_good_notes(notes[..at], purchase, last_year + 1)
    invariant tax.units == validity.tax_after(purchase, notes[..at])
    invariant every ref: Str { refs.has(ref) == notes[..at].any(each => each.ref == ref) }

    prove validity.tax_after(purchase, notes[..at + 1]) == tax.units + note.tax.units
    if refs.has(note.ref) { fail Mistake.in_note(note.ref, :repeated_ref) }
    refs.add(note.ref)

    if mistake_in(note, purchase, tax, last_year) is some(mistake) {
      fail Mistake.in_note(note.ref, mistake)
    }

    tax += note.tax
  }
}

// `tax` is the purchase's, after the notes before this one.
fn mistake_in(note: TaxNote, purchase: Purchase, tax: Amount, last_year: Year) -> NoteMistake? {
  if note.year < purchase.year { return :before_purchase(note.year) }
  if note.year < purchase.booked_year() { return :before_booking(note.year) }
  if note.year > last_year { return :unknown_year(note.year) }
  if note.tax == 0 { return :zero_tax }
  if note.tax < -tax { return :tax_below_zero }
  none
}

// A year past the end of the books is refused too, or a mistyped one would hide a sale for good.
fn check_event_year(purchase: Purchase, year: Year, years: [TaxYear]) {
  if year < purchase.year { fail Mistake.before_purchase(year) }
  check_in_books(year, years)
}

fn check_in_books(year: Year, years: [TaxYear]) {
  is_in_books = years.first() is some(first) and 0 <= year - first.year < years.size
  if not is_in_books { fail Mistake.unknown_year(year) }
}
