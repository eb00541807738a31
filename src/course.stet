// The course of a purchase: the shares at which its years stand as time goes by. It doesn't depend
// on the purchase's tax.
import time { Year }
import ./amounts { Percent }
import ./calendar { TaxYear }
import ./history { Reason }
import ./purchases { Purchase }
import ./spread { Period, Spread }

// The first five fields are those of the line that shows this step.
pub data Step {
  year: Year,
  reason: Reason,
  old_share: Percent,
  new_share: Percent,
  years: Size,
  shares: Size,  // the sum of the period's shares afterward, in hundredths of a point
}

// `years` runs from the year of purchase to the end of the books.
pub fn steps_of(
  purchase: Purchase,
  years: [TaxYear],
  period: Period,
  threshold: Percent,
) -> List<Step> {
  estimated = purchase.use.share(years[0].estimate)
  var steps = List<Step>()
  steps.push(step(purchase.year, :provisional, 0, estimated, period, period * estimated.units))

  settled = share_in(purchase, years[0]) else return steps
  var asset = Spread.new(period, settled)
  steps.push(step(purchase.year, :settlement, estimated, settled, period, asset.all_shares()))

  years_owned = if purchase.sold is some(sale) { sale.year - purchase.year + 1 } else { years.size }
  for age in 1..min(period, years_owned) {
    share = share_in(purchase, years[age]) else return steps
    asset.close(1, share, threshold)
    steps.push(step(years[age].year, :yearly_use, settled, share, 1, asset.all_shares()))
  }

  remaining = asset.open_years
  if purchase.sold is some(sale) and remaining > 0 {
    asset.close(remaining, sale.treatment.share, threshold)
    steps.push(step(sale.year, :sale, settled, sale.treatment.share, remaining, asset.all_shares()))
  }

  steps
}

// The share that the purchase's use gave in this year, or none if the year is still open.
fn share_in(purchase: Purchase, year: TaxYear) -> Percent? {
  purchase.use_in(year.year).share(try year.true_share)
}

fn step(
  year: Year,
  reason: Reason,
  old_share: Percent,
  new_share: Percent,
  years: Size,
  shares: Size,
) -> Step {
  Step { year, reason, old_share, new_share, years, shares }
}
