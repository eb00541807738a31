// The course of a purchase: the shares at which its years stand as time goes by. It doesn't depend
// on the purchase's tax.
import time { Year }
import ./amounts { Amount, Percent }
import ./calendar { TaxYear }
import ./guarantees
import ./history { Reason }
import ./purchases { Purchase }
import ./spread { Period, Spread }

// The first five fields are those of the line that shows this step.
pub data Step {
  year: Year,
  reason: Reason,
  old_share: Percent,
  new_share: Percent,
  years: Size,
  shares: Size,      // the sum of the period's shares afterward, in hundredths of a point
  cap: Cap? = none,  // from a sale on, if its tax charged is given
}

// What's reclaimed may be at most `tax_charged` more than the shares before the sale would give.
pub data Cap { tax_charged: Amount, shares_before: Size }

// `years` runs from the year of purchase to the end of the books, which include any sale.
pub spec fn can_follow(purchase: Purchase, years: [TaxYear]) -> Bool {
  years.size >= 1
    and years[0].year == purchase.year
    and calendar.is_run(years)
    and if purchase.sold is some(sale) { 0 <= sale.year - purchase.year < years.size }
}

pub fn steps_of(
  purchase: Purchase,
  years: [TaxYear],
  period: Period,
  threshold: Percent,
) -> List<Step> {
  proved require can_follow(purchase, years)

  claim never panics
  claim guarantees.settles_at_true_share(result, purchase, years[0])
  claim guarantees.traces_first_year(result, purchase, years[0], period)
  claim guarantees.stays_within_period(result, purchase, period)
  claim guarantees.adjusts_past_threshold(result, period, threshold)
  claim guarantees.revisits_each_year(result, purchase, years, period)
  claim guarantees.settles_sale_once(result, purchase, years, period)
  claim guarantees.caps_only_the_sale(result, purchase)

  estimated = purchase.use.share(years[0].estimate)
  var steps = List<Step>()
  steps.push(step(purchase.year, :provisional, 0, estimated, period, period * estimated.units))

  settled = share_in(purchase, years[0]) else return steps
  var asset = Spread.new(period, settled)
  steps.push(step(purchase.year, :settlement, estimated, settled, period, asset.all_shares()))

  years_owned = if purchase.sold is some(sale) { sale.year - purchase.year + 1 } else { years.size }
  for age in 1..min(period, years_owned) {
    invariant steps.size == age + 1 and steps[1].new_share == settled
    invariant steps[age].shares == asset.all_shares() and asset.open_years == period - age

    // The steps so far keep rule 4.
    invariant guarantees.adjusts_past_threshold(steps, period, threshold)

    // Each year so far is closed.
    invariant age <= guarantees.closed_years(years)

    // And each has its own step.
    invariant every past in 1..age {
      guarantees.is_yearly_step(steps[past + 1], purchase, years[past])
    }

    share = share_in(purchase, years[age]) else return steps
    asset.close(1, share, threshold)
    steps.push(step(years[age].year, :yearly_use, settled, share, 1, asset.all_shares()))
  }

  remaining = asset.open_years
  if purchase.sold is some(sale) and remaining > 0 {
    cap = sale.tax_charged.map(tax_charged => Cap {
      tax_charged,
      shares_before: asset.all_shares(),
    })

    asset.close(remaining, sale.treatment.share, threshold)
    sold = step(sale.year, :sale, settled, sale.treatment.share, remaining, asset.all_shares())
    steps.push(Step { ..sold, cap })
  }

  steps
}

// The share that the purchase's use gave in this year, or none if the year is still open.
fn share_in(purchase: Purchase, year: TaxYear) -> Percent? {
  purchase.use_in(year.year).share(try year.true_share)
}

fn step(
  year: Year,
  reason: Reason,
  old_share: Percent,
  new_share: Percent,
  years: Size,
  shares: Size,
) -> Step {
  Step { year, reason, old_share, new_share, years, shares }
}
