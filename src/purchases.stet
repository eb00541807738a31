// What the accountants know about a purchase.
part proofs/purchases

import time { Year }
import ./amounts { Amount, Money, Percent }
import ./shares { Use }

pub type Name = Text where not it.is_blank(), "can't be blank"

pub data Purchase {
  id: Name,
  year: Year,
  tax: Amount,                        // the tax paid, from the invoice
  use: Use,                           // what it was bought for
  asset: Name? = none,                // its kind, if it's a long-lived asset
  use_changes: List<UseChange> = [],  // in any order
  sold: Sale? = none,
  booked: Year? = none,  // when its invoice reached the books, if not in the year of purchase
  tax_notes: List<TaxNote> = [],
}

// A supplier's change to the tax on its invoice, in the year that it reached the books. Negative
// tax is a credit note, and positive tax a debit note.
pub data TaxNote { ref: Name, year: Year, tax: Money }

// The use for the whole of this year, and until the next change. A change in the year of purchase
// says that the real use wasn't the intended one.
pub data UseChange { year: Year, use: Use }

// An asset's sale. It counts as that kind of use in every year of the period after this one.
pub data Sale {
  year: Year,
  treatment: Treatment,
  tax_charged: Amount? = none,  // to the buyer of a taxable sale, whose extra claim it caps
}

pub table Treatment | share: Percent {
  taxable           | 100
  exempt            | 0
}

pub fn Purchase.booked_year(self) -> Year { @booked else @year }

// The order in which they apply: by year, and then as listed.
pub fn Purchase.notes_in_order(self) -> List<TaxNote> {
  claim result == applied(@tax_notes) and is_permutation(result, @tax_notes)
  claim result.sorted((a, b) => a.year < b.year)

  var notes = copy @tax_notes
  notes.sort_by_int(note => note.year)
  proof sorting_applies(notes, @tax_notes)
  notes
}

pub spec fn applied(notes: [TaxNote]) -> [TaxNote] { applied_until(notes, 9999) }

// Each year's notes in turn, up to the year `last`.
pub spec fn applied_until(notes: [TaxNote], last: Int) -> [TaxNote] {
  decreases last + 1

  if last < 0 { [] } else { applied_until(notes, last - 1) + of_year(notes, last) }
}

pub spec fn of_year(notes: [TaxNote], year: Int) -> [TaxNote] {
  notes.filter(note => note.year == year)
}

pub fn Purchase.use_in(self, year: Int) -> Use {
  // It's the latest change up to that year, or else what it was bought for.
  claim if @use_changes.all(change => change.year > year) {
    result == @use
  } else {
    any latest in @use_changes {
      latest.year <= year
        and latest.use == result
        and @use_changes.all(other => not (latest.year < other.year <= year))
    }
  }

  so_far = @use_changes.filter(change => change.year <= year)
  latest = so_far.max_by(change => change.year) else return @use
  latest.use
}

test "a use lasts until the next change, whatever order they're listed in" {
  use_changes: List<UseChange> = [
    UseChange { year: 2028, use: :taxable },
    UseChange { year: 2026, use: :exempt },
  ]
  van = Purchase { id: "van", year: 2024, tax: 100, use: :mixed, use_changes }
  expect [2025, 2026, 2027, 2028, 2040].map(year => van.use_in(year))
    == [Use.mixed, Use.exempt, Use.exempt, Use.taxable, Use.taxable]
}
