// A slow, plain version of the rules in SPEC.md, README.md and NOTES.md. It shares the library's
// input types, but none of its functions.
import ./amounts { Amount }
import ./books { Books }
import ./purchases { Purchase, Sale, TaxNote }
import ./shares { Sales, Use }

// Shares are in hundredths of a point, and money is in cents.
pub data ModelLine {
  id: Text,
  year: Int,
  reason: Text,
  from: Int,
  to: Int,
  years: Int,
  cents: Int,
  total: Int,
  ref: Text?,
  tax: Int?,
  uncapped: Int?,
}

// A purchase's lines, each found by working out its total before and after it.
pub fn lines_of(purchase: Purchase, books: Books) -> List<ModelLine> {
  var lines = List<ModelLine>(), reclaimed = 0, tax = purchase.tax
  for stage in with_notes(as_booked(stages(purchase, books), purchase), purchase, books) {
    Stage { year, reason, from, to, years, shares, note } = stage
    tax += note?.tax else 0
    usual = mean_share_of(tax, shares) - reclaimed
    var cents = usual
    if purchase.sold is some(sale) and sale.tax_charged is some(charged) {
      if reason == "sale" and usual > charged.units {
        cents = charged.units
      } else if year > sale.year {
        // It stands where it would have, had this tax been entered on time.
        on_time = Purchase { ..purchase, tax, booked: none, tax_notes: [] }
        cents = lines_of(on_time, books).sum(line => line.cents) - reclaimed
      }
    }

    total = reclaimed + cents
    lines.push(ModelLine {
      id: purchase.id,
      year,
      reason,
      from,
      to,
      years,
      cents,
      total,
      ref: note?.ref,
      tax: note?.tax.units,
      uncapped: none,
    })

    reclaimed = total
  }

  if purchase.sold is some(sale) and sale.tax_charged is not none {
    without_cap = Purchase { ..purchase, sold: Sale { ..sale, tax_charged: none } }
    for i, usual in lines_of(without_cap, books) {
      if usual.cents != lines[i].cents { lines[i].uncapped = usual.cents }
    }
  }

  lines
}

// An event in a purchase's life. `shares` has the share of each year of its period afterward.
data Stage {
  year: Int,
  reason: Text,
  from: Int,
  to: Int,
  years: Int,
  shares: List<Int>,
  note: TaxNote? = none,
}

// Each year runs: provisional or late invoice, its notes as listed, and then the rest.
fn with_notes(booked: [Stage], purchase: Purchase, books: Books) -> List<Stage> {
  var found = copy booked[..1]
  for figures in books.years {
    for note in purchase.tax_notes {
      if note.year != figures.year { continue }
      reason = if note.tax > 0 { "debit_note" } else { "credit_note" }
      found.push(Stage { ..amendment(note.year, reason, found[found.size - 1].shares), note })
    }

    found.extend(booked[1..].filter(stage => stage.year == figures.year))
  }

  found
}

// A late invoice stands in for all the stages before its booked year.
fn as_booked(on_time: [Stage], purchase: Purchase) -> List<Stage> {
  booked = purchase.booked else purchase.year
  var found = on_time.filter(stage => stage.year >= booked)
  if on_time.filter(stage => stage.year < booked).last() is some(missed) {
    found.insert(0, amendment(booked, "late_invoice", missed.shares))
  }

  found
}

fn amendment(year: Int, reason: Str, shares: [Int]) -> Stage {
  standing = (2 * shares.sum() + shares.size) / (2 * shares.size)
  Stage { year, reason, from: 0, to: standing, years: shares.size, shares }
}

fn stages(purchase: Purchase, books: Books) -> List<Stage> {
  bought = Int(purchase.year)
  period = if purchase.asset is some(kind) {
    books.rules.periods.get(kind) else panic("it's planned")
  } else {
    1
  }

  threshold = books.rules.threshold.units
  estimated = share_for(purchase.use, estimate_in(bought, books))
  var use = purchase.use, settled = 0, shares = List.filled(period, estimated)
  var found: List<Stage> = [
    Stage { year: bought, reason: "provisional", from: 0, to: estimated, years: period, shares },
  ]

  for year in bought..bought + period {
    of_year = true_share_in(year, books) else break
    for change in purchase.use_changes {
      if change.year == year { use = change.use }
    }

    share = share_for(use, of_year)
    if year == bought {
      settled = share
      shares = List.filled(period, settled)
      found.push(Stage {
        year,
        reason: "settlement",
        from: estimated,
        to: settled,
        years: period,
        shares,
      })
    } else {
      if (share - settled).abs() > threshold { shares[year - bought] = share }
      found.push(Stage { year, reason: "yearly_use", from: settled, to: share, years: 1, shares })
    }

    if purchase.sold is some(sale) and sale.year == year and year < bought + period - 1 {
      deemed = if sale.treatment is :taxable { 10_000 } else { 0 }
      var years = 0
      for later in year + 1..bought + period {
        years += 1
        if (deemed - settled).abs() > threshold { shares[later - bought] = deemed }
      }

      found.push(Stage { year, reason: "sale", from: settled, to: deemed, years, shares })
      break
    }
  }

  found
}

fn mean_share_of(tax: Amount, shares: [Int]) -> Int {
  divisor = i128(shares.size) * 10_000
  Int((2 * i128(tax.units) * shares.sum() + divisor) / (2 * divisor))
}

fn share_for(use: Use, of_year: Int) -> Int {
  match use {
    :taxable => 10_000
    :exempt => 0
    :mixed => of_year
    :measured(part) => part.units
  }
}

pub fn estimate_in(year: Int, books: Books) -> Int {
  if books.years.first_where(each => each.year == year)?.estimate is some(given) {
    return given.units
  }

  true_share_in(year - 1, books) else panic("the year before is closed")
}

pub fn has_no_sales(year: Int, books: Books) -> Bool {
  books.years.any(each => each.year == year and each.sales == Sales { taxable: 0, exempt: 0 })
}

// Counts up through the allowed shares until the next one would be too high.
pub fn true_share_in(year: Int, books: Books) -> Int? {
  figures = try books.years.first_where(each => each.year == year)
  sales = try figures.sales
  all_sales = i128(sales.taxable.units) + sales.exempt.units
  if all_sales == 0 { return estimate_in(year, books) }

  step = 100 / 10.pow(books.rules.rounding.places)
  exact = i128(sales.taxable.units) * 10_000
  var below = 0
  for stride in [100, step] {
    while all_sales * (below + stride) <= exact { below += stride }
  }

  goes_up = match books.rules.rounding.direction {
    :up => all_sales * below < exact
    :nearest => all_sales * (below + step) - exact <= exact - all_sales * below
    :down => false
  }

  if goes_up { below + step } else { below }
}
