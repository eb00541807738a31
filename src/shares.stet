// What share of its tax a purchase may reclaim: from the year's sales, and from how it's used.
import ./amounts { Amount, Percent, whole }

// A year's final sales, without tax.
pub data Sales { taxable: Amount, exempt: Amount }

// How a country rounds the true share. Most of the EU rounds it up, to 0 places.
pub data Rounding { places: Places, direction: Direction }
pub type Places = Int where 0 <= it <= 2
pub type Direction = up | nearest | down

pub type Use =
  | taxable            // only for taxable sales
  | exempt             // only for exempt sales
  | mixed              // for both, so it follows the year's share
  | measured(Percent)  // for both, with a taxable part of its own, as by floor area

// The share that this use may reclaim, in a year whose own share is `of_year`.
pub fn Use.share(self, of_year: Percent) -> Percent {
  claim if self is :taxable { result == 100 }
  claim if self is :exempt { result == 0 }
  claim if self is :mixed { result == of_year }
  claim if self is :measured(part) { result == part }

  match self {
    :taxable => 100
    :exempt => 0
    :mixed => of_year
    :measured(part) => part
  }
}

// The taxable part of a year's sales, rounded by the country's rule, or none if nothing was sold.
pub fn true_share(sales: Sales, rounding: Rounding) -> Percent? {
  claim (result is none) == (sales.taxable == 0 and sales.exempt == 0)
  claim if result is some(share) { is_true_share(share, sales, rounding) }

  // In an i128, no sales are too large to add up.
  taxable = i128(sales.taxable.units)
  all_sales = taxable + sales.exempt.units
  if all_sales == 0 { return none }

  step = step_size(rounding.places)
  scaled = taxable * (whole / step)
  steps = match rounding.direction {
    :up => (scaled + all_sales - 1) / all_sales
    :nearest => (2 * scaled + all_sales) / (2 * all_sales)
    :down => scaled / all_sales
  }

  amounts.Points.units(Int(steps) * step)
}

// The gap between two rounded shares, in hundredths of a point.
table step_size(places: Places) -> Int {
  0    => 100
  1    => 10
  else => 1
}

// `share` has no more places than it should, and is beside the exact ratio on the right side.
pub spec fn is_true_share(share: Percent, sales: Sales, rounding: Rounding) -> Bool {
  step = if rounding.places == 0 { 100 } else if rounding.places == 1 { 10 } else { 1 }
  all_sales = sales.taxable.units + sales.exempt.units
  excess = share.units * all_sales - 10_000 * sales.taxable.units
  is_close = match rounding.direction {
    :up => 0 <= excess < step * all_sales
    :nearest => -step * all_sales < 2 * excess <= step * all_sales
    :down => -step * all_sales < excess <= 0
  }

  share.units % step == 0 and is_close
}
