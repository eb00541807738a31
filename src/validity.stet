// Which books are good, from README.md and NOTES.md. `settle` accepts exactly these. Only proofs
// use this, and it shares nothing with the checks that refuse books.
import ./books { Books, Rules }
import ./calendar
import ./purchases { Purchase, TaxNote }

pub spec fn are_good(books: Books) -> Bool {
  first_year = books.years.first()?.year else 0
  calendar.is_complete(books.years)
    and total_tax(books.purchases) <= Int.max_value()
    and are_good_purchases(books.purchases, books.rules, first_year, books.years.size)
}

// In cents, with the debit notes.
pub spec fn total_tax(purchases: [Purchase]) -> Int { purchases.sum(each => most_tax(each)) }

pub spec fn most_tax(purchase: Purchase) -> Int {
  claim result >= purchase.tax.units

  purchase.tax.units + debits(purchase.tax_notes)
}

pub spec fn debits(notes: [TaxNote]) -> Int { notes.sum(note => max(note.tax.units, 0)) }

// The purchase's tax after these notes, in cents.
pub spec fn tax_after(purchase: Purchase, notes: [TaxNote]) -> Int {
  purchase.tax.units + notes.sum(note => note.tax.units)
}

pub spec fn booked_in(purchase: Purchase) -> Int { purchase.booked else purchase.year }

// The books have `year_count` years, from `first_year` on.
pub spec fn are_good_purchases(
  purchases: [Purchase],
  rules: Rules,
  first_year: Int,
  year_count: Int,
) -> Bool {
  every i in 0..purchases.size {
    is_good_purchase(purchases[i], rules, first_year, year_count)
      and every earlier in 0..i { purchases[earlier].id != purchases[i].id }
  }
}

pub spec fn is_good_purchase(
  purchase: Purchase,
  rules: Rules,
  first_year: Int,
  year_count: Int,
) -> Bool {
  end = first_year + year_count
  first_year <= purchase.year < end
    and (if purchase.asset is some(kind) { rules.periods.has(kind) } else { purchase.sold is none })
    and (if purchase.sold is some(sale) { purchase.year <= sale.year < end })
    and (if purchase.sold is some(sale) { sale.tax_charged is none or sale.treatment is :taxable })
    and has_good_changes(purchase, end)
    and purchase.year <= booked_in(purchase) < end
    and are_good_notes(purchases.applied(purchase.tax_notes), purchase, end)
}

// Each note is dated from the booked year up to `end`, changes the tax without taking it below
// zero, and has a reference of its own.
pub spec fn are_good_notes(notes: [TaxNote], purchase: Purchase, end: Int) -> Bool {
  every i in 0..notes.size {
    booked_in(purchase) <= notes[i].year < end
      and notes[i].tax != 0
      and tax_after(purchase, notes[..i + 1]) >= 0
      and every earlier in 0..i { notes[earlier].ref != notes[i].ref }
  }
}

// Each change of use has a year of its own, while the purchase is still held, and before `end`.
pub spec fn has_good_changes(purchase: Purchase, end: Int) -> Bool {
  changes = purchase.use_changes
  every i in 0..changes.size {
    year = changes[i].year
    purchase.year <= year < end
      and (purchase.asset is not none or year == purchase.year)
      and (if purchase.sold is some(sale) { year <= sale.year })
      and every earlier in 0..i { changes[earlier].year != year }
  }
}

// The tax so far is never more than the invoice and all its debit notes.
pub proof fn stays_under_most_tax(purchase: Purchase, notes: [TaxNote]) {
  require is_permutation(notes, purchase.tax_notes)

  claim every count in 0..=notes.size { tax_after(purchase, notes[..count]) <= most_tax(purchase) }

  prove every count in 0..=notes.size {
    tax_after(purchase, notes[..count]) <= most_tax(purchase)
  } by {
    prove notes[..count].sum(note => note.tax.units) <= debits(notes[..count])
  }
}
