// All that the accountants supply, and the walk through its purchases.
import json { Json }
import ./amounts { Percent }
import ./calendar { TaxYear, YearFigures }
import ./checks
import ./guarantees
import ./headroom
import ./history { History }
import ./index
import ./problems { Problem }
import ./purchases { Purchase }
import ./shares { Rounding }
import ./spread { Period }
import ./validity

pub data Books { rules: Rules, years: List<YearFigures>, purchases: List<Purchase> }
pub Books is Json

// A country's rules. None has a default, since a wrong guess would give a plausible wrong return.
pub data Rules {
  rounding: Rounding,  // of each year's true share
  threshold: Percent,  // the percentage points that an asset's change of share has to exceed
  periods: Map<Text, Period>,  // for each kind of asset
}

// Follows each purchase as soon as it has passed its checks. Checking them all in a loop of its own
// makes `settle` about 6% slower on large books.
pub fn follow_purchases(books: Books, years: [TaxYear], first_repeat: Size?) -> List<History> {
  proved require calendar.is_run(years) and index.is_first_repeat(first_repeat, books.purchases)
  proved require validity.total_tax(books.purchases) <= Int.max_value()

  spec first_year = years.first()?.year else 0

  claim succeeds
    == validity.are_good_purchases(books.purchases, books.rules, first_year, years.size)
  claim if succeeds { guarantees.follows_every_purchase(result, books, years) }
  claim if succeeds {
    headroom.all_peaks(result) <= validity.total_tax(books.purchases)
  }

  var histories = List<History>()
  histories.reserve_exact(books.purchases.size)
  for at, purchase in books.purchases {
    // No purchase so far is mistaken.
    invariant validity.are_good_purchases(
      books.purchases[..at],
      books.rules,
      first_year,
      years.size,
    )

    is_repeat = first_repeat == at
    checks.check_purchase(purchase, books.rules, years, is_repeat) catch mistake {
      fail Problem.in_purchase(purchase.id, mistake)
    }

    histories.push(follow_purchase(purchase, books.rules, years))
  }

  histories
}

fn follow_purchase(purchase: Purchase, rules: Rules, years: [TaxYear]) -> History {
  proved require calendar.is_run(years) and validity.most_tax(purchase) <= Int.max_value()
  proved require validity.is_good_purchase(purchase, rules, years.first()?.year else 0, years.size)

  claim guarantees.follows_supplied_rules(result, purchase, rules, years)

  start = purchase.year - years[0].year
  history.follow(purchase, years[start..], period_of(purchase, rules), rules.threshold)
}

fn period_of(purchase: Purchase, rules: Rules) -> Period {
  proved require if purchase.asset is some(kind) { rules.periods.has(kind) }

  kind = purchase.asset else return 1
  rules.periods.get(kind) else never
}
