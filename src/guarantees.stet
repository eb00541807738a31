// The rules of NOTES.md, as statements about the lines of one purchase. Only proofs use them.
import ./amounts { Amount, is_nearest_cent }
import ./calendar { TaxYear }
import ./history { Line }
import ./purchases { Purchase }

// Rule 1. After every line, the amounts so far add up to between zero and the tax paid.
pub spec fn stays_within_tax(lines: [Line], tax: Amount) -> Bool {
  every i in 0..lines.size {
    lines[..i + 1].sum(line => line.amount) == lines[i].total and 0 <= lines[i].total <= tax
  }
}

// Rule 2. The first line claims on the estimate. If the year is closed, the second one brings the
// total to the true share, and if it's open there's no other.
pub spec fn settles_at_true_share(lines: [Line], purchase: Purchase, year: TaxYear) -> Bool {
  if lines.size == 0 { return false }
  estimated = purchase.use.share(year.estimate)
  is_claimed = lines[0].reason is :provisional
    and lines[0].year == purchase.year
    and is_nearest_cent(lines[0].total, purchase.tax.units * estimated.units, 10_000)

  true_share = year.true_share else return is_claimed and lines.size == 1
  settled = purchase.use_in(purchase.year).share(true_share)
  is_claimed
    and lines.size >= 2
    and lines[1].reason is :settlement
    and lines[1].year == purchase.year
    and lines[1].new_share == settled
    and is_nearest_cent(lines[1].total, purchase.tax.units * settled.units, 10_000)
}
