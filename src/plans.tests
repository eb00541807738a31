// Generates books that are valid by construction. A test takes a `Plan`, and calls its `books`.
import ./amounts { Amount, Money, Percent }
import ./books { Books, Rules }
import ./calendar { YearFigures }
import ./purchases { Purchase, Sale, TaxNote, Treatment, UseChange }
import ./shares { Rounding, Sales, Use }

// The periods are short, so that the years outlast them.
pub data Plan {
  rounding: Rounding,
  threshold: Percent,
  first_estimate: Percent,
  years: [(Percent?, Sales); 8],
  is_last_open: Bool,
  purchases: List<PlannedPurchase>,
}

pub data PlannedPurchase {
  tax_cents: u32,
  use: Use,
  bought: Offset,
  period: ShortPeriod?,
  uses: [Use?; 8],
  sold: (Offset, Treatment)?,
  charged_cents: u32?,  // if it's sold with tax
  booking_delay: Offset?,
  notes: [PlannedNote?; 6],
}

// A credit note takes off at most all the tax so far.
data PlannedNote { delay: Offset, cents: u32, is_credit: Bool }

type Offset = Int where 0 <= it < 8
type ShortPeriod = Int where 1 <= it <= 10

pub fn Plan.books(self) -> Books {
  var years = List.filled_by(8, i => YearFigures {
    year: 2020 + i,
    estimate: @years[i].0,
    sales: @years[i].1,
  })

  years[0].estimate = @first_estimate
  if @is_last_open { years[7].sales = none }

  var rules = Rules { rounding: @rounding, threshold: @threshold, periods: Map() }
  for period in 1..=10 { rules.periods["kind {period}"] = period }

  purchases = List.filled_by(@purchases.size, i => @purchases[i].purchase("purchase {i}"))
  Books { rules, years, purchases }
}

fn PlannedPurchase.purchase(self, id: Str) -> Purchase {
  var purchase = Purchase { id, year: 2020 + @bought, tax: Amount.units(@tax_cents), use: @use }
  purchase.booked = @booking_delay.map(delay => purchase.year + delay % (8 - @bought))
  var last_used = Int(@bought)
  if @period is some(period) {
    purchase.asset = "kind {period}"
    last_used = 7
    if @sold is some((delay, treatment)) {
      last_used = @bought + delay % (8 - @bought)
      charged = if treatment is :taxable { @charged_cents } else { none }
      tax_charged = charged.map(cents => Amount.units(cents))
      purchase.sold = Sale { year: 2020 + last_used, treatment, tax_charged }
    }
  }

  for i in reverse @bought..last_used + 1 {
    if @uses[i] is some(use) { purchase.use_changes.push(UseChange { year: 2020 + i, use }) }
  }

  purchase.tax_notes = @tax_notes(purchase.booked else purchase.year)
  purchase
}

// They're listed as they were drawn, with their years in any order.
fn PlannedPurchase.tax_notes(self, booked: Int) -> List<TaxNote> {
  var listed = List<TaxNote?>.filled(@notes.size, none), tax_so_far = Int(@tax_cents)
  for year in booked..2028 {
    for i, drawn in @notes {
      note = drawn else continue
      if booked + note.delay % (2028 - booked) != year { continue }
      cents = if note.is_credit { -min(Int(note.cents), tax_so_far) } else { Int(note.cents) }
      if cents != 0 {
        listed[i] = TaxNote { ref: "note {i}", year, tax: Money.units(cents) }
      }

      tax_so_far += cents
    }
  }

  listed.filter_map(note => note)
}
