// Why a set of books is refused. Each of these would otherwise give a wrong return, silently.
import time { Year }

pub type Problem =
  | year_out_of_order(found: Year, previous: Year)
  | no_first_estimate(Year)
  | no_final_sales(Year)
  | too_much_tax
  | in_purchase(id: Text, Mistake)

pub type Mistake =
  | repeated_id
  | unknown_kind(Text)
  | unknown_year(Year)
  | before_purchase(Year)
  | used_after_sale(Year)
  | two_uses(Year)
  | not_an_asset
  | tax_on_exempt_sale
  | booked_early(Year)
  | in_note(ref: Text, NoteMistake)

pub type NoteMistake =
  | repeated_ref
  | zero_tax
  | unknown_year(Year)
  | before_purchase(Year)
  | before_booking(Year)
  | tax_below_zero

pub Problem is Shown {
  fn text(self) -> Text {
    match self {
      :year_out_of_order(found, previous) =>
        "year {found} comes after {previous}, but the years must be in order, with no gaps"
      :no_first_estimate(year) => "year {year} needs an estimate, since it's the first"
      :no_final_sales(year) => "year {year} needs its final sales, since a later year follows it"
      :too_much_tax => "the purchases' tax adds up to more than an amount can hold"
      :in_purchase(id, mistake) => "purchase \"{id}\": {mistake}"
    }
  }
}

pub Mistake is Shown {
  fn text(self) -> Text {
    match self {
      :repeated_id => "another purchase has the same id"
      :unknown_kind(kind) => "the rules have no period for an asset of the kind \"{kind}\""
      :unknown_year(year) => "{year} isn't one of the books' years"
      :before_purchase(year) => "it's sold or changes use in {year}, before it was bought"
      :used_after_sale(year) => "it changes use in {year}, after it was sold"
      :two_uses(year) => "it has two changes of use in {year}"
      :not_an_asset => "only an asset can be sold, or change use in a later year"
      :tax_on_exempt_sale => "its sale is exempt, so it can't have tax charged"
      :booked_early(year) => "it's booked in {year}, before it was bought"
      :in_note(ref, mistake) => "note \"{ref}\": {mistake}"
    }
  }
}

pub NoteMistake is Shown {
  fn text(self) -> Text {
    match self {
      :repeated_ref => "another of its notes has the same reference"
      :zero_tax => "its tax is zero"
      :unknown_year(year) => "{year} isn't one of the books' years"
      :before_purchase(year) => "it's dated {year}, before the purchase"
      :before_booking(year) => "it's dated {year}, before the invoice was booked"
      :tax_below_zero => "it takes the tax so far below zero"
    }
  }
}
