// Rules 7, 8 and 11, as laws about two sets of books: what's been returned stays as it was,
// whatever is entered afterward, it ends the same whenever it's entered, and it shows what a cap
// changed. Only proofs use this.

// What the laws' proofs share.
part proofs/stability/reports, proofs/stability/courses, proofs/stability/lines

// A proof for each law.
part proofs/stability/settled_years, proofs/stability/provisional_claims
part proofs/stability/amendments, proofs/stability/on_time, proofs/stability/caps

import ./amounts { Amount, Percent }
import ./books { Books, Rules }
import ./calendar { TaxYear }
import ./course { Step }
import ./guarantees { Entries, is_note, note_count, place }
import ./history { History, Line }
import ./purchases { Purchase, Sale, TaxNote }
import ../reclaim { Report, settle }
import ./returns
import ./validity { booked_in }

// The first `count` returns depend on nothing that's dated after them.
pub proof fn settled_years_stand(before: Books, after: Books, count: Size) {
  require agree_on_first_years(before, after, count)

  claim if settle(before) returns first and settle(after) returns second {
    first.years[..count] == second.years[..count]
  }

  if settle(before) returns first and settle(after) returns second {
    same_returns(
      Settled { books: before, report: first },
      Settled { books: after, report: second },
      count,
    )
  }
}

// Both have the same rules and figures for those years, and the same purchases booked in them, in
// the same order. Later purchases and late invoices may be anywhere among those, and may be of new
// kinds.
spec fn agree_on_first_years(before: Books, after: Books, count: Size) -> Bool {
  if not (1 <= count <= min(before.years.size, after.years.size)) { return false }
  last = before.years[count - 1].year
  before.rules.rounding == after.rules.rounding
    and before.rules.threshold == after.rules.threshold
    and before.years[..count] == after.years[..count]
    and are_alike_until(last, before.purchases, before.rules, after.purchases, after.rules)
}

spec fn are_alike_until(
  last: Int,
  a: [Purchase],
  a_rules: Rules,
  b: [Purchase],
  b_rules: Rules,
) -> Bool {
  a_bought = a.filter(purchase => booked_in(purchase) <= last)
  b_bought = b.filter(purchase => booked_in(purchase) <= last)
  a_bought.size == b_bought.size and every i in 0..a_bought.size {
    is_bought_alike(a_bought[i], a_rules, b_bought[i], b_rules)
      and have_same_events(a_bought[i], b_bought[i], last)
      and have_same_notes(a_bought[i], b_bought[i], last)
  }
}

// Later notes may be listed anywhere among those up to `last`.
spec fn have_same_notes(a: Purchase, b: Purchase, last: Int) -> Bool {
  a.tax_notes.filter(note => note.year <= last) == b.tax_notes.filter(note => note.year <= last)
}

spec fn have_same_events(a: Purchase, b: Purchase, last: Int) -> Bool {
  has_events_of(a, b, last) and has_events_of(b, a, last)
}

// `purchase` has each of the other's changes of use, and its sale, that are dated up to `last`.
spec fn has_events_of(purchase: Purchase, other: Purchase, last: Int) -> Bool {
  other.use_changes.all(change => change.year > last or purchase.use_changes.has(change))
    and if other.sold is some(sale) { sale.year > last or purchase.sold == sale }
}

// That condition isn't too strict to meet. Adding later years, and the purchases that are booked in
// them, meets it.
pub proof fn adding_later_entries_agrees(before: Books, after: Books) {
  require before.years.size >= 1 and before.years.is_prefix_of(after.years)
  require before.rules == after.rules and before.purchases.is_prefix_of(after.purchases)
  require every added in after.purchases[before.purchases.size..] {
    booked_in(added) > before.years[before.years.size - 1].year
  }

  claim agree_on_first_years(before, after, before.years.size)
}

// Closing a year leaves its provisional claims as they were made. `at` is the year's position.
pub proof fn provisional_claims_stand(before: Books, after: Books, at: Size) {
  require keeps_what_was_claimed_on(before, after, at)

  claim if settle(before) returns first and settle(after) returns second {
    every line in first.years[at].lines {
      if line.reason is :provisional { second.years[at].lines.has(line) }
    }
  }

  if settle(before) returns first and settle(after) returns second {
    same_claims(
      Settled { books: before, report: first },
      Settled { books: after, report: second },
      at,
    )
  }
}

// The earlier years' figures, this year's estimate and its invoices are all still there. Its sales,
// the real uses, sales of assets, more invoices, notes and later years may have been added.
spec fn keeps_what_was_claimed_on(before: Books, after: Books, at: Size) -> Bool {
  figures = before.years.get(at) else return false
  again = after.years.get(at) else return false
  before.rules.rounding == after.rules.rounding
    and before.years[..at] == after.years[..at]
    and figures.year == again.year
    and figures.estimate == again.estimate
    and every bought in before.purchases {
      bought.year != figures.year
        or any kept in after.purchases { is_bought_alike(bought, before.rules, kept, after.rules) }
    }
}

// Closing a year leaves the lines of its notes and late invoices as they were.
pub proof fn amendments_stand(before: Books, after: Books, at: Size) {
  require keeps_what_was_amended(before, after, at)

  claim if settle(before) returns first and settle(after) returns second {
    every line in first.years[at].lines {
      if line.reason is :late_invoice | :credit_note | :debit_note {
        second.years[at].lines.has(line)
      }
    }
  }

  if settle(before) returns first and settle(after) returns second {
    same_amendments(
      Settled { books: before, report: first },
      Settled { books: after, report: second },
      at,
    )
  }
}

// The earlier years' figures and events, this year's estimate, and the invoices and notes so far
// are all still there. Its sales, the real uses, sales of assets, more invoices and later years may
// have been added.
spec fn keeps_what_was_amended(before: Books, after: Books, at: Size) -> Bool {
  figures = before.years.get(at) else return false
  again = after.years.get(at) else return false
  before.rules.rounding == after.rules.rounding
    and before.rules.threshold == after.rules.threshold
    and before.years[..at] == after.years[..at]
    and figures.year == again.year
    and figures.estimate == again.estimate
    and every bought in before.purchases {
      booked_in(bought) > figures.year or any kept in after.purchases {
        is_amended_alike(bought, before.rules, kept, after.rules, figures.year)
      }
    }
}

spec fn is_amended_alike(
  a: Purchase,
  a_rules: Rules,
  b: Purchase,
  b_rules: Rules,
  year: Int,
) -> Bool {
  is_bought_alike(a, a_rules, b, b_rules)
    and have_same_events(a, b, year - 1)
    and have_same_notes(a, b, year)
}

// Rule 8. The purchase at `at` ends with what it would have, had it been booked on time with its
// corrected tax and no notes.
pub proof fn ends_as_if_on_time(books: Books, on_time: Books, at: Size) {
  require has_it_on_time(on_time, books, at)

  claim if settle(books) returns first and settle(on_time) returns second {
    first.histories[at].reclaimed() == second.histories[at].reclaimed()
  }

  if settle(books) returns first and settle(on_time) returns second {
    same_ending(Settled { books, report: first }, Settled { books: on_time, report: second }, at)
  }
}

spec fn has_it_on_time(on_time: Books, books: Books, at: Size) -> Bool {
  real = books.purchases.get(at) else return false
  ideal = on_time.purchases.get(at) else return false
  identical(on_time.rules, books.rules)
    and on_time.years == books.years
    and ideal == Purchase { ..real, tax: ideal.tax, booked: none, tax_notes: [] }
    and ideal.tax.units == validity.tax_after(real, real.tax_notes)
}

// Rule 11. Each line of the purchase at `at` has `uncapped` just when its amount isn't the one that
// it has without the sale's `tax_charged`, and then it gives that one.
pub proof fn every_cap_is_shown(books: Books, without_cap: Books, at: Size) {
  require has_it_without_cap(without_cap, books, at)

  claim if settle(books) returns first and settle(without_cap) returns second {
    shows_caps(first.histories[at].lines, second.histories[at].lines)
  }

  if settle(books) returns first and settle(without_cap) returns second {
    same_but_for_cap(
      Settled { books, report: first },
      Settled { books: without_cap, report: second },
      at,
    )
  }
}

spec fn shows_caps(lines: [Line], uncapped: [Line]) -> Bool {
  lines.size == uncapped.size and every i in 0..lines.size {
    if lines[i].amount == uncapped[i].amount {
      lines[i].uncapped is none
    } else {
      lines[i].uncapped == uncapped[i].amount
    }
  }
}

spec fn has_it_without_cap(without_cap: Books, books: Books, at: Size) -> Bool {
  real = books.purchases.get(at) else return false
  other = without_cap.purchases.get(at) else return false
  identical(without_cap.rules, books.rules)
    and without_cap.years == books.years
    and other == with_no_cap(real)
}

spec fn with_no_cap(purchase: Purchase) -> Purchase {
  Purchase { ..purchase, sold: purchase.sold.map(sale => Sale { ..sale, tax_charged: none }) }
}

// It's the same invoice, booked in the same year.
spec fn is_bought_alike(a: Purchase, a_rules: Rules, b: Purchase, b_rules: Rules) -> Bool {
  a.id == b.id
    and a.tax == b.tax
    and booked_in(a) == booked_in(b)
    and have_same_year_use_and_period(a, a_rules, b, b_rules)
}

spec fn have_same_year_use_and_period(
  a: Purchase,
  a_rules: Rules,
  b: Purchase,
  b_rules: Rules,
) -> Bool {
  a.year == b.year
    and a.use == b.use
    and a.asset == b.asset
    and if a.asset is some(kind) { a_rules.periods.get(kind) == b_rules.periods.get(kind) }
}
