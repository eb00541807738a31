// Turns the figures for a run of tax years into each year's estimate and true share.
import time { Year }
import ./amounts { Percent }
import ./problems { Problem }
import ./shares { Rounding, Sales }

// What the accountants supply for a year. With no estimate, it uses the last year's true share.
// With no sales it's still open, which only the last year may be.
pub data YearFigures { year: Year, estimate: Percent? = none, sales: Sales? = none }

// `true_share` is none while the year is open. If it closed with `no_sales`, that's just its
// estimate.
pub data TaxYear { year: Year, estimate: Percent, true_share: Percent?, no_sales: Bool = false }

pub fn tax_years(figures: [YearFigures], rounding: Rounding) -> List<TaxYear> {
  claim succeeds == is_complete(figures)
  claim if succeeds { is_run(result) and come_from(result, figures, rounding) }

  var years = List<TaxYear>()
  for at, entry in figures {
    invariant is_run(years) and come_from(years, figures[..at], rounding)

    estimate = estimate_for(entry, years.last())
    var year = TaxYear { year: entry.year, estimate, true_share: none }
    if entry.sales is some(sales) {
      measured = shares.true_share(sales, rounding)
      year.true_share = measured else estimate
      year.no_sales = measured is none
    }

    years.push(year)
  }

  years
}

// Fails unless this year can follow the one before it.
fn estimate_for(entry: YearFigures, year_before: TaxYear?) -> Percent {
  previous = year_before else {
    return entry.estimate else fail Problem.no_first_estimate(entry.year)
  }

  if entry.year != previous.year + 1 { fail Problem.year_out_of_order(entry.year, previous.year) }
  last_share = previous.true_share else fail Problem.no_final_sales(previous.year)
  entry.estimate else last_share
}

// The years are consecutive, and only the last one may be open.
pub spec fn is_run(years: [TaxYear]) -> Bool {
  every i in 0..years.size {
    years[i].year == years[0].year + i and (i == years.size - 1 or years[i].true_share is not none)
  }
}

pub spec fn is_complete(figures: [YearFigures]) -> Bool {
  every i in 0..figures.size {
    if i == 0 {
      figures[0].estimate is not none
    } else {
      figures[i].year == figures[i - 1].year + 1 and figures[i - 1].sales is not none
    }
  }
}

pub spec fn come_from(years: [TaxYear], figures: [YearFigures], rounding: Rounding) -> Bool {
  years.size == figures.size and every i in 0..years.size {
    years[i].year == figures[i].year
      and has_true_share(years[i], figures[i].sales, rounding)
      and match figures[i].estimate {
        some(given) => years[i].estimate == given
        none => i > 0 and years[i - 1].true_share == years[i].estimate
      }
  }
}

spec fn has_true_share(year: TaxYear, final_sales: Sales?, rounding: Rounding) -> Bool {
  sales = final_sales else return year.true_share is none and not year.no_sales
  share = year.true_share else return false
  if sales.taxable == 0 and sales.exempt == 0 { return share == year.estimate and year.no_sales }
  shares.is_true_share(share, sales, rounding) and not year.no_sales
}
