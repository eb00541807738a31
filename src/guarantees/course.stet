// The rules for a purchase's course: which steps it has, and the shares at which they leave its
// years.
part of guarantees

// These are the steps of the purchase, as if it had been booked on time.
pub spec fn is_course(
  steps: [Step],
  purchase: Purchase,
  years: [TaxYear],
  period: Int,
  threshold: Percent,
) -> Bool {
  opaque
  years.size >= 1
    and settles_at_true_share(steps, purchase, years[0])
    and traces_first_year(steps, purchase, years[0], period)
    and stays_within_period(steps, purchase, period)
    and adjusts_past_threshold(steps, period, threshold)
    and revisits_each_year(steps, purchase, years, period)
    and settles_sale_once(steps, purchase, years, period)
    and caps_only_the_sale(steps, purchase)
}

// Rule 2. The first step claims on the estimate. If the year is closed, the second one goes to the
// true share, and if it's open there's no other.
pub spec fn settles_at_true_share(steps: [Step], purchase: Purchase, year: TaxYear) -> Bool {
  if steps.size == 0 { return false }
  is_claimed = steps[0].reason is :provisional and steps[0].year == purchase.year
  true_share = year.true_share else return is_claimed and steps.size == 1
  is_claimed
    and steps.size >= 2
    and steps[1].reason is :settlement
    and steps[1].year == purchase.year
    and steps[1].new_share == purchase.use_in(purchase.year).share(true_share)
}

// Rule 6. The claim is shown as going from nothing to the estimated share, and the settlement as
// going on from there. Both cover the whole period.
pub spec fn traces_first_year(
  steps: [Step],
  purchase: Purchase,
  year: TaxYear,
  period: Int,
) -> Bool {
  estimated = purchase.use.share(year.estimate)
  claimed = steps.first() else return false
  is_traced = claimed.old_share == 0 and claimed.new_share == estimated and claimed.years == period
  settlement = steps.get(1) else return is_traced
  is_traced and settlement.old_share == estimated and settlement.years == period
}

// Rule 3. No step is dated outside the adjustment period.
pub spec fn stays_within_period(steps: [Step], purchase: Purchase, period: Int) -> Bool {
  every step in steps { purchase.year <= step.year < purchase.year + period }
}

// Rule 4. The first two steps put every year at one share. Each later one is measured from the
// settled share, and moves its own years' shares if it passes the threshold.
pub spec fn adjusts_past_threshold(steps: [Step], period: Int, threshold: Percent) -> Bool {
  every i in 0..steps.size {
    step = steps[i]
    step.shares <= period * 10_000
      and if i < 2 {
        step.shares == period * step.new_share.units
      } else {
        step.old_share == steps[1].new_share
          and step.shares == steps[i - 1].shares + counted_change(step, threshold)
      }
  }
}

// (new share − old share) × years, in hundredths of a point, if it passes the threshold.
pub spec fn counted_change(step: Step, threshold: Percent) -> Int {
  change = step.new_share.units - step.old_share.units
  if -threshold.units <= change <= threshold.units { 0 } else { change * step.years }
}

// Rule 4 again. Each closed year of the period, up to any sale, has one step for its use. Only a
// sale's step can follow those.
pub spec fn revisits_each_year(
  steps: [Step],
  purchase: Purchase,
  years: [TaxYear],
  period: Int,
) -> Bool {
  held = if purchase.sold is some(sale) { sale.year - purchase.year + 1 } else { years.size }
  revisited = min(min(closed_years(years), held), period)
  sales = if is_sale_due(purchase, years, period) { 1 } else { 0 }
  steps.size == 1 + revisited + sales
    and every age in 1..revisited { is_yearly_step(steps[age + 1], purchase, years[age]) }
}

// Rule 5. No step is dated after a sale. If it's due, the last step settles every year from then
// to the end of the period. No other step is a sale's.
pub spec fn settles_sale_once(
  steps: [Step],
  purchase: Purchase,
  years: [TaxYear],
  period: Int,
) -> Bool {
  is_due = is_sale_due(purchase, years, period)
  is_once = every i in 0..steps.size {
    (steps[i].reason is :sale) == (is_due and i == steps.size - 1)
  }

  sale = purchase.sold else return is_once
  last = steps.last() else return false
  settles_the_rest = last.year == sale.year
    and sale.year + last.years == purchase.year + period - 1
    and last.new_share == if sale.treatment is :taxable { 100 } else { 0 }

  is_once and steps.all(step => step.year <= sale.year) and (not is_due or settles_the_rest)
}

// Rule 9. A sale's step has a cap if its tax charged is given, which counts from the step before.
pub spec fn caps_only_the_sale(steps: [Step], purchase: Purchase) -> Bool {
  every i in 0..steps.size {
    if steps[i].reason is :sale and purchase.sold?.tax_charged is some(charged) {
      i >= 1
        and steps[i].cap is some(cap)
        and cap.tax_charged == charged
        and cap.shares_before == steps[i - 1].shares
    } else {
      steps[i].cap is none
    }
  }
}

// The year of the sale is closed, and the period has years left after it.
pub spec fn is_sale_due(purchase: Purchase, years: [TaxYear], period: Int) -> Bool {
  sale = purchase.sold else return false
  sale.year - purchase.year < closed_years(years) and sale.year < purchase.year + period - 1
}

pub spec fn closed_years(years: [TaxYear]) -> Int {
  if years.last() is some(last) and last.true_share is none { years.size - 1 } else { years.size }
}

pub spec fn is_yearly_step(step: Step, purchase: Purchase, year: TaxYear) -> Bool {
  true_share = year.true_share else return false
  step.reason is :yearly_use
    and step.year == year.year
    and step.years == 1
    and step.new_share == purchase.use_in(year.year).share(true_share)
}
