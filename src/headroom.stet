// Why a year's totals can't overflow, once all the tax and debit notes together fit in an amount. A
// purchase's lines in one of a year's totals are neighbors, so together they only move what's
// reclaimed on it from one point between zero and its peak to another. Only proofs use this.
import ./history { History }
import ./returns { YearReturn }

// The most that's ever reclaimed on the purchase, in cents.
pub spec fn peak(history: History) -> Int {
  opaque

  claim result >= 0 and history.lines.all(line => line.total.units <= result)
  claim result == 0 or history.lines.any(line => line.total.units == result)

  history.lines.max_by(line => line.total)?.total.units else 0
}

pub spec fn all_peaks(histories: [History]) -> Int { histories.sum(each => peak(each)) }

// None of the year's totals is more than `limit` cents from zero.
pub spec fn is_within(year: YearReturn, limit: Int) -> Bool {
  0 <= year.provisional.units <= limit
    and -limit <= year.amendments.units <= limit
    and -limit <= year.correction.units <= limit
}

// The year was within `limit`, and has since been given its part of the history's first `count`
// lines.
pub spec fn is_partway(year: YearReturn, limit: Int, history: History, count: Int) -> Bool {
  if count == 0 { return is_within(year, limit) }
  last = history.lines[count - 1]
  if year.year > last.year { return is_within(year, limit) }

  low = last.total.units - peak(history) - limit
  high = last.total.units + limit
  has_room = low <= year.correction.units <= high
    and if last.reason is not (:settlement | :yearly_use | :sale) {
      low <= year.amendments.units <= high and -limit <= year.correction.units <= limit
    }

  is_within(year, limit + peak(history)) and (year.year < last.year or has_room)
}
