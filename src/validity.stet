// Which books are good, from README.md and NOTES.md. `settle` accepts exactly these. Only proofs
// use this, and it shares nothing with the checks that refuse books.
import ./books { Books, Rules }
import ./calendar
import ./purchases { Purchase }

pub spec fn are_good(books: Books) -> Bool {
  first_year = books.years.first()?.year else 0
  calendar.is_complete(books.years)
    and total_tax(books.purchases) <= Int.max_value()
    and are_good_purchases(books.purchases, books.rules, first_year, books.years.size)
}

// In cents.
pub spec fn total_tax(purchases: [Purchase]) -> Int { purchases.sum(each => each.tax.units) }

// The books have `year_count` years, from `first_year` on.
pub spec fn are_good_purchases(
  purchases: [Purchase],
  rules: Rules,
  first_year: Int,
  year_count: Int,
) -> Bool {
  every i in 0..purchases.size {
    is_good_purchase(purchases[i], rules, first_year, year_count)
      and every earlier in 0..i { purchases[earlier].id != purchases[i].id }
  }
}

pub spec fn is_good_purchase(
  purchase: Purchase,
  rules: Rules,
  first_year: Int,
  year_count: Int,
) -> Bool {
  end = first_year + year_count
  first_year <= purchase.year < end
    and (if purchase.asset is some(kind) { rules.periods.has(kind) } else { purchase.sold is none })
    and (if purchase.sold is some(sale) { purchase.year <= sale.year < end })
    and has_good_changes(purchase, end)
}

// Each change of use has a year of its own, while the purchase is still held, and before `end`.
pub spec fn has_good_changes(purchase: Purchase, end: Int) -> Bool {
  changes = purchase.use_changes
  every i in 0..changes.size {
    year = changes[i].year
    purchase.year <= year < end
      and (purchase.asset is not none or year == purchase.year)
      and (if purchase.sold is some(sale) { year <= sale.year })
      and every earlier in 0..i { changes[earlier].year != year }
  }
}
