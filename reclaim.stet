// Corrects the value-added tax that was reclaimed on an estimate, and adjusts it for assets.
// `read_books` reads a set of books from JSON, and `settle` turns them into a return for each year.
pub module

import json
import ./src/amounts
import ./src/books { follow_purchases }
import ./src/calendar
import ./src/checks
import ./src/guarantees
import ./src/history
import ./src/index { Index }
import ./src/problems
import ./src/purchases
import ./src/returns
import ./src/shares
import ./src/spread
import ./src/validity

// What the accountants supply.
pub type Books = books.Books
pub type Rules = books.Rules
pub type Rounding = shares.Rounding
pub type Places = shares.Places
pub type Direction = shares.Direction
pub type Period = spread.Period
pub type YearFigures = calendar.YearFigures
pub type Sales = shares.Sales
pub type Purchase = purchases.Purchase
pub type TaxNote = purchases.TaxNote
pub type Name = purchases.Name
pub type Use = shares.Use
pub type UseChange = purchases.UseChange
pub type Sale = purchases.Sale
pub type Treatment = purchases.Treatment

// What a report holds, and why books are refused.
pub type YearReturn = returns.YearReturn
pub type History = history.History
pub type Line = history.Line
pub type Reason = history.Reason
pub type Problem = problems.Problem
pub type Mistake = problems.Mistake
pub type NoteMistake = problems.NoteMistake

// Exact numbers, with two places.
pub type Money = amounts.Money
pub type Amount = amounts.Amount
pub type Points = amounts.Points
pub type Percent = amounts.Percent

// The same lines twice: by year, and by purchase.
pub type Report {
  pub readonly years: List<YearReturn>,
  pub readonly histories: List<History>,  // in the order of the purchases
  positions: Map<Text, Size>,             // of each purchase's history, by its id
}
  claim index.finds_every_history(@positions, @histories)

pub Report is Equal

// Reads books as the command does. Don't use `json.decode`, which skips a name that it doesn't
// know, since a misspelled "sold" or "tax_charged" would then change the return.
pub fn read_books(source: [u8]) -> Books fails json.Error { json.decode_strict<Books>(source) }

pub fn settle(books: Books) -> Report fails Problem {
  claim never panics
  claim terminates
  claim succeeds == validity.are_good(books)
  claim if succeeds {
    tax_years = returns.tax_years_of(result.years)
    calendar.come_from(tax_years, books.years, books.rules.rounding)
      and guarantees.follows_every_purchase(result.histories, books, tax_years)
  }

  claim if succeeds { guarantees.traces_every_line(result.years, result.histories) }

  years = calendar.tax_years(books.years, books.rules.rounding)
  checks.check_total_tax(books.purchases)
  Index { positions, first_repeat } = take Index.of(books.purchases)
  histories = follow_purchases(books, years, first_repeat)
  Report { years: returns.gather(histories, years), histories, positions }
}

pub fn Report.return_for(self, year: Int) -> read YearReturn? {
  claim (result is none) == @years.all(each => each.year != year)
  claim if result is some(found) { found.year == year and @years.has(found) }

  @years.first_where(each => each.year == year)
}

// It's as quick for large books as for small ones.
pub fn Report.history_of(self, purchase_id: Str) -> read History? {
  claim never panics
  claim (result is none) == @histories.all(each => each.purchase != purchase_id)
  claim if result is some(found) { found.purchase == purchase_id and @histories.has(found) }

  @histories[try @positions.get(purchase_id)]
}
