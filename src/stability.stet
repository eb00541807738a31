// Rule 7, as laws about two sets of books: what's been returned stays as it was, whatever is
// entered afterward. Only proofs use this.
part proofs/stability

import ./books { Books, Rules }
import ./calendar { TaxYear, YearFigures }
import ./guarantees
import ./history { History, Line }
import ./purchases { Purchase }
import ./report { Report, settle }
import ./shares { Rounding }

// Closing a year leaves its provisional claims as they were made. `at` is the year's position.
pub proof fn provisional_claims_stand(before: Books, after: Books, at: Size) {
  require keeps_what_was_claimed_on(before, after, at)

  claim if settle(before) returns first and settle(after) returns second {
    every line in first.years[at].lines {
      if line.reason is :provisional { second.years[at].lines.has(line) }
    }
  }

  if settle(before) returns first and settle(after) returns second {
    same_claims(before, first, after, second, at)
  }
}

// The earlier years' figures, this year's estimate and its invoices are all still there. Its sales,
// the real uses, sales of assets, late invoices and later years may have been added.
spec fn keeps_what_was_claimed_on(before: Books, after: Books, at: Size) -> Bool {
  figures = before.years.get(at) else return false
  again = after.years.get(at) else return false
  before.rules.rounding == after.rules.rounding
    and before.years[..at] == after.years[..at]
    and figures.year == again.year
    and figures.estimate == again.estimate
    and every bought in before.purchases {
      bought.year != figures.year
        or any kept in after.purchases { is_bought_alike(bought, before.rules, kept, after.rules) }
    }
}

// It's the same invoice, with the same intended use and the same adjustment period.
spec fn is_bought_alike(a: Purchase, a_rules: Rules, b: Purchase, b_rules: Rules) -> Bool {
  a.id == b.id
    and a.year == b.year
    and a.tax == b.tax
    and a.use == b.use
    and a.asset == b.asset
    and if a.asset is some(kind) { a_rules.periods.get(kind) == b_rules.periods.get(kind) }
}
