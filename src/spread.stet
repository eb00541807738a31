// The shares of the years of an asset's adjustment period. Every year starts at the share that was
// settled for the year of purchase, and is then closed once, at a share of its own.
import ./amounts { Percent, whole }

// A number of years, counting the year of purchase. The calendar has no room for more.
pub type Period = Int where 1 <= it <= 9999

pub type Spread {
  pub readonly period: Period,
  pub readonly settled: Percent,
  pub readonly open_years: Size,
  closed_shares: Size,  // the sum of the closed years' shares, in hundredths of a point
} where open_years < period and closed_shares <= (period - open_years) * whole

// The year of purchase is closed from the start.
pub fn Spread.new(period: Period, settled: Percent) -> Spread {
  Spread { period, settled, open_years: period - 1, closed_shares: settled.units }
}

// Closes the next years at the share that their use gave, if it differs from the settled share by
// more than the threshold. Otherwise they close at the settled share.
pub fn Spread.close(edit self, years: Size, share: Percent, threshold: Percent) {
  require years <= @open_years

  passes = (share - @settled).abs() > threshold
  counted = if passes { share } else { @settled }
  self = Spread {
    ..self,
    open_years: @open_years - years,
    closed_shares: @closed_shares + years * counted.units,
  }
}

// The sum of every year's share, closed or open, in hundredths of a point.
pub fn Spread.all_shares(self) -> Int { @closed_shares + @open_years * @settled.units }
