// Sorts the purchases' lines into a return for each year, and adds them up.
import json { Json }
import time { Year }
import ./amounts { Money, Percent }
import ./calendar { TaxYear }
import ./guarantees
import ./headroom
import ./history { History, Line }

pub type YearReturn {
  pub readonly year: Year,
  pub readonly estimate: Percent,
  pub readonly true_share: Percent?,    // none while the year is open
  pub readonly no_sales: Bool = false,  // nothing was sold, so the true share is the estimate
  pub readonly provisional: Money,      // claimed during the year, on its own purchases
  // at its end: an extra claim if positive, a repayment if negative
  pub readonly correction: Money,
  pub readonly amendments: Money,  // from its notes and late invoices
  pub readonly lines: List<Line>,  // in the order of the purchases
}
  claim @provisional == @lines.filter(line => line.reason is :provisional).sum(line => line.amount)
  claim @amendments
    == @lines
      .filter(line => line.reason is :late_invoice | :credit_note | :debit_note)
      .sum(line => line.amount)
  claim @provisional + @correction + @amendments == @lines.sum(line => line.amount)

pub YearReturn is Json { omits_defaults = true }

// The years as the returns show them.
pub spec fn tax_years_of(returns: [YearReturn]) -> [TaxYear] {
  returns.map(each => TaxYear {
    year: each.year,
    estimate: each.estimate,
    true_share: each.true_share,
    no_sales: each.no_sales,
  })
}

// Gives each year a return, with its lines from all the histories.
pub fn gather(histories: [History], years: [TaxYear]) -> List<YearReturn> {
  proved require calendar.is_run(years)
  proved require headroom.all_peaks(histories) <= Int.max_value()
  proved require every history in histories {
    every line in history.lines {
      years.size > 0 and 0 <= line.year - years[0].year < years.size
    }
  }

  claim never panics
  claim tax_years_of(result) == years
  claim guarantees.traces_every_line(result, histories)

  var gathered = years.map(year => YearReturn.new(year))
  for at, history in histories {
    // The returns hold the earlier purchases' lines, so their totals are within those peaks.
    invariant guarantees.traces_every_line(gathered, histories[..at])
    invariant every each in gathered {
      headroom.is_within(each, headroom.all_peaks(histories[..at]))
    }

    spec limit = headroom.all_peaks(histories[..at])
    prove 0 <= limit and limit + headroom.peak(history) <= headroom.all_peaks(histories)
    spec done = histories[..at].flat_map(each => each.lines)
    for done_lines, line in history.lines {
      // Each return holds just its year's lines, of those that have been seen so far.
      invariant guarantees.sorts_lines(gathered, done + history.lines[..done_lines])
      invariant every each in gathered { headroom.is_partway(each, limit, history, done_lines) }

      spec before = gathered
      spec sorted = done + history.lines[..done_lines]
      prove line.amount.units
        == line.total.units
          - if done_lines == 0 { 0 } else { history.lines[done_lines - 1].total.units }
      gathered[line.year - years[0].year].add(line)

      // Without this step, the search for the invariant is long.
      prove headroom.is_partway(gathered[line.year - years[0].year], limit, history, done_lines + 1)
      proof one_more_line(before, gathered, sorted, line)
    }
  }

  gathered
}

fn YearReturn.new(tax_year: TaxYear) -> YearReturn {
  TaxYear { year, estimate, true_share, no_sales } = tax_year
  YearReturn {
    year,
    estimate,
    true_share,
    no_sales,
    provisional: 0,
    correction: 0,
    amendments: 0,
    lines: [],
  }
}

fn YearReturn.add(edit self, take line: Line) {
  match line.reason {
    :provisional => @provisional += line.amount
    :settlement | :yearly_use | :sale => @correction += line.amount
    :late_invoice | :credit_note | :debit_note => @amendments += line.amount
  }

  @lines.push(line)
}

// Adding a line to its own year's return keeps the lines sorted.
proof fn one_more_line(before: [YearReturn], after: [YearReturn], sorted: [Line], line: Line) {
  require guarantees.sorts_lines(before, sorted), after.size == before.size
  require before.size > 0 and 0 <= line.year - before[0].year < before.size
  require every i in 0..after.size {
    after[i].year == before[i].year
      and after[i].lines
        == if before[i].year == line.year { before[i].lines + [line] } else { before[i].lines }
  }

  claim guarantees.sorts_lines(after, sorted + [line])
}
