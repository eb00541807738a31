// Follows one purchase through the years, and lists all that's reclaimed or repaid on it.
import time { Year }
import ./amounts { Amount, Money, Percent, fraction_of, whole }
import ./calendar { TaxYear }
import ./guarantees
import ./purchases { Name, Purchase }

pub type Reason =
  | provisional  // the claim made during the year of purchase, on the estimate
  | settlement   // its correction, once that year's sales are final

pub data Line {
  purchase: Name,
  year: Year,
  reason: Reason,
  old_share: Percent,  // the share that had been reclaimed
  new_share: Percent,  // the share that the use gives
  amount: Money,       // reclaimed if positive, and repaid if negative
  total: Amount,       // all that's reclaimed on the purchase, after this line
}

pub data History { purchase: Name, tax: Amount, lines: List<Line> = [] }

// `years` runs from the year of purchase to the end of the books.
pub fn follow(purchase: Purchase, years: [TaxYear]) -> History {
  require years.size >= 1

  claim result.purchase == purchase.id and result.tax == purchase.tax
  claim guarantees.stays_within_tax(result.lines, purchase.tax)
  claim guarantees.settles_at_true_share(result.lines, purchase, years[0])

  var history = History { purchase: purchase.id, tax: purchase.tax }
  estimated = purchase.use.share(years[0].estimate)
  history.add(purchase.year, :provisional, 0, estimated, at_share(purchase.tax, estimated))

  true_share = years[0].true_share else return history
  settled = purchase.use_in(purchase.year).share(true_share)
  history.add(purchase.year, :settlement, estimated, settled, at_share(purchase.tax, settled))
  history
}

fn at_share(tax: Amount, share: Percent) -> Amount { fraction_of(tax, share.units, whole) }

// All that's reclaimed on the purchase so far.
pub fn History.reclaimed(self) -> Amount { @lines.last()?.total else 0 }

// Adds the line that brings what's reclaimed to `total`. Only totals are ever rounded, and a line
// is the gap between two of them, so rounding errors can't pile up past zero or the tax paid.
fn History.add(
  edit self,
  year: Year,
  reason: Reason,
  old_share: Percent,
  new_share: Percent,
  total: Amount,
) {
  amount = total - @reclaimed()
  @lines.push(Line { purchase: @purchase, year, reason, old_share, new_share, amount, total })
}
