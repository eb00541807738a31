// Why a year's totals can't overflow, once all the tax together fits in an amount. A purchase's
// lines in one year are neighbors, so together they only move its total from one point between zero
// and its tax to another. Only proofs use this.
import ./history { History }
import ../reclaim { YearReturn }

// In cents.
pub spec fn total_tax(histories: [History]) -> Int { histories.sum(each => each.tax.units) }

// Neither of the year's totals is more than `limit` cents from zero.
pub spec fn is_within(year: YearReturn, limit: Int) -> Bool {
  0 <= year.provisional.units <= limit and -limit <= year.correction.units <= limit
}

// The year was within `limit`, and has since been given its part of the history's first `count`
// lines.
pub spec fn is_partway(year: YearReturn, limit: Int, history: History, count: Int) -> Bool {
  if count == 0 { return is_within(year, limit) }
  last = history.lines[count - 1]
  if year.year > last.year { return is_within(year, limit) }

  tax = history.tax.units
  has_room = last.total.units - tax - limit <= year.correction.units <= last.total.units + limit
  is_within(year, limit + tax) and (year.year < last.year or has_room)
}
