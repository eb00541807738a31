// Why a set of books is refused. Each of these would otherwise give a wrong return, silently.
import time { Year }

pub type Problem =
  | year_out_of_order(found: Year, previous: Year)
  | no_first_estimate(Year)
  | no_final_sales(Year)

pub Problem is Shown {
  fn text(self) -> Text {
    match self {
      :year_out_of_order(found, previous) =>
        "year {found} comes after {previous}, but the years must be in order, with no gaps"
      :no_first_estimate(year) => "year {year} needs an estimate, since it's the first"
      :no_final_sales(year) => "year {year} needs its final sales, since a later year follows it"
    }
  }
}
