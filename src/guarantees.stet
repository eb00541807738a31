// The rules of NOTES.md, as statements about a report's lines. Only proofs use them.
import ./amounts { Amount, Percent, is_nearest_cent }
import ./books { Books, Rules }
import ./calendar { TaxYear }
import ./history { History, Line }
import ./purchases { Purchase }
import ../reclaim { YearReturn }

// Every purchase has its history, in the same order.
pub spec fn all_hold(histories: [History], books: Books, years: [TaxYear]) -> Bool {
  histories.size == books.purchases.size and every i in 0..histories.size {
    hold_for(histories[i], books.purchases[i], books.rules, years)
  }
}

// The history keeps rules 2 to 5, with the period and the threshold that were supplied. Rule 1 is
// a claim of every History.
pub spec fn hold_for(history: History, purchase: Purchase, rules: Rules, years: [TaxYear]) -> Bool {
  first = years.first() else return false
  start = purchase.year - first.year
  if not (0 <= start < years.size) { return false }
  lines = history.lines
  period = history.period
  is_its_period = if purchase.asset is some(kind) {
    rules.periods.get(kind) == period
  } else {
    period == 1
  }

  history.purchase == purchase.id
    and history.tax == purchase.tax
    and is_its_period
    and settles_at_true_share(lines, purchase, years[start])
    and traces_first_year(lines, purchase, years[start], period)
    and stays_within_period(lines, purchase, period)
    and adjusts_past_threshold(lines, purchase.tax, period, rules.threshold)
    and rounds_only_totals(lines, purchase.tax, period, rules.threshold)
    and revisits_each_year(lines, purchase, years[start..], period)
    and settles_sale_once(lines, purchase, years[start..], period)
}

// Rule 1. After every line, the amounts so far add up to between zero and the tax paid.
pub spec fn stays_within_tax(lines: [Line], tax: Amount) -> Bool {
  every i in 0..lines.size {
    lines[..i + 1].sum(line => line.amount) == lines[i].total and 0 <= lines[i].total <= tax
  }
}

// The lines are in date order, so those totals are the ones that the returns pass through. Only
// the first line is a provisional claim.
pub spec fn is_in_order(lines: [Line]) -> Bool {
  every i in 1..lines.size {
    lines[i - 1].year <= lines[i].year and lines[i].reason is not :provisional
  }
}

// Rule 2. The first line claims on the estimate. If the year is closed, the second one brings the
// total to the true share, and if it's open there's no other.
pub spec fn settles_at_true_share(lines: [Line], purchase: Purchase, year: TaxYear) -> Bool {
  if lines.size == 0 { return false }
  estimated = purchase.use.share(year.estimate)
  is_claimed = lines[0].reason is :provisional
    and lines[0].year == purchase.year
    and is_nearest_cent(lines[0].total, purchase.tax.units * estimated.units, 10_000)

  true_share = year.true_share else return is_claimed and lines.size == 1
  settled = purchase.use_in(purchase.year).share(true_share)
  is_claimed
    and lines.size >= 2
    and lines[1].reason is :settlement
    and lines[1].year == purchase.year
    and lines[1].new_share == settled
    and is_nearest_cent(lines[1].total, purchase.tax.units * settled.units, 10_000)
}

// Rule 6. The claim is shown as going from nothing to the estimated share, and the settlement as
// going on from there. Both cover the whole period.
pub spec fn traces_first_year(
  lines: [Line],
  purchase: Purchase,
  year: TaxYear,
  period: Int,
) -> Bool {
  estimated = purchase.use.share(year.estimate)
  claimed = lines.first() else return false
  is_traced = claimed.old_share == 0 and claimed.new_share == estimated and claimed.years == period
  settlement = lines.get(1) else return is_traced
  is_traced and settlement.old_share == estimated and settlement.years == period
}

// Rule 3. No line is dated outside the adjustment period.
pub spec fn stays_within_period(lines: [Line], purchase: Purchase, period: Int) -> Bool {
  every line in lines { purchase.year <= line.year < purchase.year + period }
}

// Rule 4. Each line after the settlement is a fair adjustment, measured from the settled share.
pub spec fn adjusts_past_threshold(
  lines: [Line],
  tax: Amount,
  period: Int,
  threshold: Percent,
) -> Bool {
  every i in 2..lines.size {
    line = lines[i]
    change = line.new_share.units - line.old_share.units
    line.old_share == lines[1].new_share
      and is_fair_adjustment(line.amount.units, tax, change, line.years, period, threshold)
  }
}

// It's for nothing unless the change passes the threshold, and then it's less than a cent from
// these years' part of the change.
pub spec fn is_fair_adjustment(
  cents: Int,
  tax: Amount,
  change: Int,
  years: Int,
  period: Int,
  threshold: Percent,
) -> Bool {
  if -threshold.units <= change <= threshold.units { return cents == 0 }
  divisor = period * 10_000
  -divisor < cents * divisor - tax.units * change * years < divisor
}

// Rounding never drifts. After every line, the total is the exact sum of what the lines so far
// trace, rounded once to the nearest cent.
pub spec fn rounds_only_totals(
  lines: [Line],
  tax: Amount,
  period: Int,
  threshold: Percent,
) -> Bool {
  opaque
  every i in 0..lines.size {
    is_mean_share(lines[i].total, tax, traced(lines[..i + 1], threshold), period)
  }
}

// `total` is the tax at the mean of a period's shares, which add up to `shares`.
pub spec fn is_mean_share(total: Amount, tax: Amount, shares: Int, period: Int) -> Bool {
  opaque
  is_nearest_cent(total, tax.units * shares, period * 10_000)
}

// The sum of (new share − old share) × years, in hundredths of a point, leaving out the adjustments
// that don't pass the threshold.
pub spec fn traced(lines: [Line], threshold: Percent) -> Int {
  opaque
  lines.sum(line => counted_change(line, threshold))
}

pub spec fn counted_change(line: Line, threshold: Percent) -> Int {
  change = line.new_share.units - line.old_share.units
  is_adjustment = line.reason is :yearly_use | :sale
  if is_adjustment and -threshold.units <= change <= threshold.units { return 0 }
  change * line.years
}

// Rule 4 again. Each closed year of the period, up to any sale, has one line for its use. Only a
// sale's line can follow those.
pub spec fn revisits_each_year(
  lines: [Line],
  purchase: Purchase,
  years: [TaxYear],
  period: Int,
) -> Bool {
  held = if purchase.sold is some(sale) { sale.year - purchase.year + 1 } else { years.size }
  revisited = min(min(closed_years(years), held), period)
  sales = if is_sale_due(purchase, years, period) { 1 } else { 0 }
  lines.size == 1 + revisited + sales
    and every age in 1..revisited { is_yearly_line(lines[age + 1], purchase, years[age]) }
}

// Rule 5. No line is dated after a sale. If it's due, the last line settles every year from then
// to the end of the period. No other line is a sale's.
pub spec fn settles_sale_once(
  lines: [Line],
  purchase: Purchase,
  years: [TaxYear],
  period: Int,
) -> Bool {
  is_due = is_sale_due(purchase, years, period)
  is_once = every i in 0..lines.size {
    (lines[i].reason is :sale) == (is_due and i == lines.size - 1)
  }

  sale = purchase.sold else return is_once
  last = lines.last() else return false
  settles_the_rest = last.year == sale.year
    and sale.year + last.years == purchase.year + period - 1
    and last.new_share == if sale.treatment is :taxable { 100 } else { 0 }

  is_once and lines.all(line => line.year <= sale.year) and (not is_due or settles_the_rest)
}

// The year of the sale is closed, and the period has years left after it.
pub spec fn is_sale_due(purchase: Purchase, years: [TaxYear], period: Int) -> Bool {
  sale = purchase.sold else return false
  sale.year - purchase.year < closed_years(years) and sale.year < purchase.year + period - 1
}

pub spec fn closed_years(years: [TaxYear]) -> Int {
  if years.last() is some(last) and last.true_share is none { years.size - 1 } else { years.size }
}

pub spec fn is_yearly_line(line: Line, purchase: Purchase, year: TaxYear) -> Bool {
  true_share = year.true_share else return false
  line.reason is :yearly_use
    and line.year == year.year
    and line.years == 1
    and line.new_share == purchase.use_in(year.year).share(true_share)
}

// Rule 6. Each return has just the histories' lines of its year, and no line is left without a
// return. That its totals are the sums of its lines is a claim of every YearReturn.
pub spec fn traces_every_line(years: [YearReturn], histories: [History]) -> Bool {
  lines = histories.flat_map(history => history.lines)
  sorts_lines(years, lines)
}

pub spec fn sorts_lines(years: [YearReturn], lines: [Line]) -> Bool {
  is_exact = every i in 0..years.size {
    years[i].year == years[0].year + i and years[i].lines == dated(lines, years[i].year)
  }

  is_exact and every line in lines {
    years.size > 0 and 0 <= line.year - years[0].year < years.size
  }
}

pub spec fn dated(lines: [Line], year: Int) -> [Line] { lines.filter(line => line.year == year) }

// Adding a line to its own year's return keeps the lines sorted.
pub proof fn one_more_line(before: [YearReturn], after: [YearReturn], sorted: [Line], line: Line) {
  require sorts_lines(before, sorted), after.size == before.size
  require before.size > 0 and 0 <= line.year - before[0].year < before.size
  require every i in 0..after.size {
    after[i].year == before[i].year
      and after[i].lines
        == if before[i].year == line.year { before[i].lines + [line] } else { before[i].lines }
  }

  claim sorts_lines(after, sorted + [line])
}

// A history's newest line keeps its totals exact, if that line's own total is.
pub proof fn one_more_total(history: History, threshold: Percent) {
  require history.lines.size >= 1

  spec earlier = history.lines[..history.lines.size - 1]
  spec newest = history.lines[earlier.size]
  spec shares = traced(earlier, threshold) + counted_change(newest, threshold)

  require rounds_only_totals(earlier, history.tax, history.period, threshold)
  require is_mean_share(newest.total, history.tax, shares, history.period)

  claim traced(history.lines, threshold) == shares
  claim rounds_only_totals(history.lines, history.tax, history.period, threshold)
}

// A share of the tax is the mean of a period in which every year has that share.
pub proof fn same_share_each_year(total: Amount, tax: Amount, share: Percent, period: Int) {
  require period >= 1 and is_nearest_cent(total, tax.units * share.units, 10_000)

  claim is_mean_share(total, tax, share.units * period, period)
}
