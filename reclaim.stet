// Corrects the value-added tax that was reclaimed on an estimate, and adjusts it for assets.
// `read_books` reads a set of books from JSON, and `settle` turns them into a return for each year.
pub module

import json { Json }
import time { Year }
import ./src/amounts
import ./src/books { follow_purchases }
import ./src/calendar { TaxYear }
import ./src/checks
import ./src/guarantees
import ./src/headroom
import ./src/history
import ./src/index { Index }
import ./src/problems
import ./src/purchases
import ./src/shares
import ./src/spread
import ./src/validity

// What the accountants supply.
pub type Books = books.Books
pub type Rules = books.Rules
pub type Rounding = shares.Rounding
pub type Places = shares.Places
pub type Direction = shares.Direction
pub type Period = spread.Period
pub type YearFigures = calendar.YearFigures
pub type Sales = shares.Sales
pub type Purchase = purchases.Purchase
pub type TaxNote = purchases.TaxNote
pub type Name = purchases.Name
pub type Use = shares.Use
pub type UseChange = purchases.UseChange
pub type Sale = purchases.Sale
pub type Treatment = purchases.Treatment

// What a report traces, and why books are refused.
pub type History = history.History
pub type Line = history.Line
pub type Reason = history.Reason
pub type Problem = problems.Problem
pub type Mistake = problems.Mistake
pub type NoteMistake = problems.NoteMistake

// Exact numbers, with two places.
pub type Money = amounts.Money
pub type Amount = amounts.Amount
pub type Points = amounts.Points
pub type Percent = amounts.Percent

// The same lines twice: by year, and by purchase.
pub type Report {
  pub readonly years: List<YearReturn>,
  pub readonly histories: List<History>,  // in the order of the purchases
  positions: Map<Text, Size>,             // of each purchase's history, by its id
}
  claim index.finds_every_history(@positions, @histories)

pub Report is Equal

pub type YearReturn {
  pub readonly year: Year,
  pub readonly estimate: Percent,
  pub readonly true_share: Percent?,    // none while the year is open
  pub readonly no_sales: Bool = false,  // nothing was sold, so the true share is the estimate
  pub readonly provisional: Money,      // claimed during the year, on its own purchases
  // at its end: an extra claim if positive, a repayment if negative
  pub readonly correction: Money,
  pub readonly amendments: Money,  // from its notes and late invoices
  pub readonly lines: List<Line>,  // in the order of the purchases
}
  claim @provisional == @lines.filter(line => line.reason is :provisional).sum(line => line.amount)
  claim @amendments
    == @lines
      .filter(line => line.reason is :late_invoice | :credit_note | :debit_note)
      .sum(line => line.amount)
  claim @provisional + @correction + @amendments == @lines.sum(line => line.amount)

pub YearReturn is Json { omits_defaults = true }

// Reads books as the command does. Don't use `json.decode`, which skips a name that it doesn't
// know, since a misspelled "sold" or "tax_charged" would then change the return.
pub fn read_books(source: [u8]) -> Books fails json.Error { json.decode_strict<Books>(source) }

pub fn settle(books: Books) -> Report fails Problem {
  claim never panics
  claim terminates
  claim succeeds == validity.are_good(books)
  claim if succeeds {
    tax_years = result.years.map(each => each.tax_year())
    calendar.come_from(tax_years, books.years, books.rules.rounding)
      and guarantees.all_hold(result.histories, books, tax_years)
  }

  claim if succeeds { guarantees.traces_every_line(result.years, result.histories) }

  years = calendar.tax_years(books.years, books.rules.rounding)
  checks.check_total_tax(books.purchases)
  Index { positions, first_repeat } = take Index.of(books.purchases)
  checks.check_purchases(books, years, first_repeat)

  histories = follow_purchases(books, years)
  prove headroom.all_peaks(histories) <= validity.total_tax(books.purchases)
  Report { years: gather(histories, years), histories, positions }
}

pub fn Report.return_for(self, year: Int) -> read YearReturn? {
  claim (result is none) == @years.all(each => each.year != year)
  claim if result is some(found) { found.year == year and @years.has(found) }

  @years.first_where(each => each.year == year)
}

// It's as quick for large books as for small ones.
pub fn Report.history_of(self, purchase_id: Str) -> read History? {
  claim never panics
  claim (result is none) == @histories.all(each => each.purchase != purchase_id)
  claim if result is some(found) { found.purchase == purchase_id and @histories.has(found) }

  @histories[try @positions.get(purchase_id)]
}

fn gather(histories: [History], years: [TaxYear]) -> List<YearReturn> {
  proved require calendar.is_run(years)
  proved require headroom.all_peaks(histories) <= Int.max_value()
  proved require every history in histories {
    every line in history.lines {
      years.size > 0 and 0 <= line.year - years[0].year < years.size
    }
  }

  claim never panics
  claim result.map(each => each.tax_year()) == years
  claim guarantees.traces_every_line(result, histories)

  var gathered = years.map(year => YearReturn.new(year))
  for at, history in histories {
    // The returns hold the earlier purchases' lines, so their totals are within those peaks.
    invariant guarantees.traces_every_line(gathered, histories[..at])
    invariant every each in gathered {
      headroom.is_within(each, headroom.all_peaks(histories[..at]))
    }

    spec limit = headroom.all_peaks(histories[..at])
    prove 0 <= limit and limit + headroom.peak(history) <= headroom.all_peaks(histories)
    spec done = histories[..at].flat_map(each => each.lines)
    for done_lines, line in history.lines {
      // Each return holds just its year's lines, of those that have been seen so far.
      invariant guarantees.sorts_lines(gathered, done + history.lines[..done_lines])
      invariant every each in gathered { headroom.is_partway(each, limit, history, done_lines) }

      spec before = gathered
      spec sorted = done + history.lines[..done_lines]
      prove line.amount.units
        == line.total.units
          - if done_lines == 0 { 0 } else { history.lines[done_lines - 1].total.units }
      gathered[line.year - years[0].year].add(line)

      // Without this step, the search for the invariant is long.
      prove headroom.is_partway(gathered[line.year - years[0].year], limit, history, done_lines + 1)
      proof guarantees.one_more_line(before, gathered, sorted, line)
    }
  }

  gathered
}

fn YearReturn.new(tax_year: TaxYear) -> YearReturn {
  TaxYear { year, estimate, true_share, no_sales } = tax_year
  YearReturn {
    year,
    estimate,
    true_share,
    no_sales,
    provisional: 0,
    correction: 0,
    amendments: 0,
    lines: [],
  }
}

internal spec fn YearReturn.tax_year(self) -> TaxYear {
  TaxYear { year: @year, estimate: @estimate, true_share: @true_share, no_sales: @no_sales }
}

fn YearReturn.add(edit self, take line: Line) {
  match line.reason {
    :provisional => @provisional += line.amount
    :settlement | :yearly_use | :sale => @correction += line.amount
    :late_invoice | :credit_note | :debit_note => @amendments += line.amount
  }

  @lines.push(line)
}
