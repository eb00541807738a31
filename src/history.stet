// Follows one purchase through the years, and lists all that's reclaimed or repaid on it.
import json { Json }
import time { Year }
import ./amounts { Amount, Money, Percent, fraction_of, whole }
import ./calendar { TaxYear }
import ./guarantees
import ./purchases { Name, Purchase }
import ./spread { Period, Spread }

pub type Reason =
  | provisional  // the claim made during the year of purchase, on the estimate
  | settlement   // its correction, once that year's sales are final
  | yearly_use   // a later year of an asset's adjustment period
  | sale         // all the years of the period that come after an asset's sale

// `amount` is tax × (new_share − old_share) × years ÷ period, to within a cent, or 0 if it's an
// adjustment that doesn't pass the threshold. `total` is their exact sum, to the nearest cent.
pub data Line {
  purchase: Name,
  year: Year,
  reason: Reason,
  old_share: Percent,  // the share that had been reclaimed
  new_share: Percent,  // the share that the use gives
  years: Size,         // how many years of the adjustment period it covers
  amount: Money,       // reclaimed if positive, and repaid if negative
  total: Amount,       // all that's reclaimed on the purchase, after this line
}

pub Line is Json

// A purchase that isn't an asset has a period of one year.
pub type History {
  pub readonly purchase: Name,
  pub readonly tax: Amount,
  pub readonly period: Period,
  pub readonly lines: List<Line> = [],
}
  claim guarantees.stays_within_tax(@lines, @tax)
  claim guarantees.is_in_order(@lines)
  claim every line in @lines { line.purchase == @purchase }

// `years` runs from the year of purchase to the end of the books.
pub fn follow(purchase: Purchase, years: [TaxYear], period: Period, threshold: Percent) -> History {
  proved require years.size >= 1 and years[0].year == purchase.year and calendar.is_run(years)
  proved require if purchase.sold is some(sale) { 0 <= sale.year - purchase.year < years.size }

  claim result.purchase == purchase.id and result.tax == purchase.tax and result.period == period
  claim guarantees.settles_at_true_share(result.lines, purchase, years[0])
  claim guarantees.traces_first_year(result.lines, purchase, years[0], period)
  claim guarantees.stays_within_period(result.lines, purchase, period)
  claim guarantees.adjusts_past_threshold(result.lines, purchase.tax, period, threshold)
  claim guarantees.rounds_only_totals(result.lines, purchase.tax, period, threshold)
  claim guarantees.revisits_each_year(result.lines, purchase, years, period)
  claim guarantees.settles_sale_once(result.lines, purchase, years, period)

  var history = History { purchase: purchase.id, tax: purchase.tax, period }
  estimated = purchase.use.share(years[0].estimate)
  claimed = fraction_of(purchase.tax, estimated.units, whole)
  history.add(purchase.year, :provisional, 0, estimated, period, claimed)
  proof guarantees.same_share_each_year(claimed, purchase.tax, estimated, period)
  proof guarantees.one_more_total(history, threshold)

  settled = share_in(purchase, years[0]) else return history
  var asset = Spread.new(purchase.tax, period, settled)
  history.add(purchase.year, :settlement, estimated, settled, period, asset.reclaimed())
  proof guarantees.one_more_total(history, threshold)

  years_owned = if purchase.sold is some(sale) { sale.year - purchase.year + 1 } else { years.size }
  for age in 1..min(period, years_owned) {
    invariant history.lines.size == age + 1 and history.lines[1].new_share == settled
    invariant history.reclaimed() == asset.reclaimed() and asset.open_years == period - age
    invariant asset.tax == purchase.tax and asset.period == period and asset.settled == settled
    invariant guarantees.adjusts_past_threshold(history.lines, purchase.tax, period, threshold)
    invariant guarantees.rounds_only_totals(history.lines, purchase.tax, period, threshold)
    invariant guarantees.traced(history.lines, threshold) == asset.all_shares()
    invariant age <= guarantees.closed_years(years)
    invariant every past in 1..age {
      guarantees.is_yearly_line(history.lines[past + 1], purchase, years[past])
    }

    share = share_in(purchase, years[age]) else return history
    asset.close(1, share, threshold)
    history.add(years[age].year, :yearly_use, settled, share, 1, asset.reclaimed())
    proof guarantees.one_more_total(history, threshold)
  }

  remaining = asset.open_years
  if purchase.sold is some(sale) and remaining > 0 {
    asset.close(remaining, sale.treatment.share, threshold)
    history.add(sale.year, :sale, settled, sale.treatment.share, remaining, asset.reclaimed())
    proof guarantees.one_more_total(history, threshold)
  }

  history
}

// The share that the purchase's use gave in this year, or none if the year is still open.
fn share_in(purchase: Purchase, year: TaxYear) -> Percent? {
  purchase.use_in(year.year).share(try year.true_share)
}

// All that's reclaimed on the purchase so far.
pub fn History.reclaimed(self) -> Amount {
  claim result == @lines.sum(line => line.amount) and result <= @tax

  @lines.last()?.total else 0
}

// Adds the line that brings what's reclaimed to `total`. Only totals are ever rounded, and a line
// is the gap between two of them, so rounding errors can't pile up past zero or the tax paid.
fn History.add(
  edit self,
  year: Year,
  reason: Reason,
  old_share: Percent,
  new_share: Percent,
  years: Size,
  total: Amount,
) {
  proved require total <= @tax
  proved require if @lines.last() is some(last) { last.year <= year and reason is not :provisional }

  amount = total - @reclaimed()
  @lines.push(Line {
    purchase: @purchase,
    year,
    reason,
    old_share,
    new_share,
    years,
    amount,
    total,
  })
}
