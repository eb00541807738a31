// Lays out a report for people to read.
import printf
import reclaim { History, Line, Money, Percent, YearReturn }
import unicode

pub fn year_return(year: YearReturn) -> Text {
  "{year.year}: {outcome(year)}\n{basis(year)}\n{amendments(year)}{line_table(year.lines)}"
}

pub fn purchase_history(history: History) -> Text {
  id = printf.replace_control_chars(history.purchase)
  "{id}: reclaimed {money(history.reclaimed())} of {money(history.tax)}\n{line_table(history.lines)}"
}

fn outcome(year: YearReturn) -> Text {
  if year.true_share is none { return "still open" }
  if year.correction < 0 { return "repay {money(-year.correction)}" }
  if year.correction > 0 { return "claim {money(year.correction)} more" }
  "nothing to repay or claim"
}

fn basis(year: YearReturn) -> Text {
  claimed =
    "Claimed {money(year.provisional)} during the year, on an estimate of {percent(year.estimate)}."
  share = year.true_share else return claimed
  if year.no_sales {
    return "{claimed} There were no sales, so the estimate stands as the true share."
  }

  "{claimed} The true share is {percent(share)}."
}

// Lines that cancel out still get their sentence.
fn amendments(year: YearReturn) -> Text {
  if not year.lines.any(line => line.reason.is_amendment()) { return "" }
  "Notes and late invoices: {money(year.amendments)}.\n"
}

// Every row is padded to the widest id, so a longer one is cut short in its column, and given in
// full after its own row's columns. This counts bytes, since a control character has no width until
// the table replaces it.
const max_id_bytes = 100

fn line_table(lines: [Line]) -> Text {
  if lines.is_empty() { return "" }

  var rows: List<List<Text>> = [["year", "purchase", "reason", "from", "to", "amount", "total"]]
  for line in lines {
    is_long = line.purchase.size > max_id_bytes
    var row: List<Text> = [
      "{line.year}",
      if is_long { "{line.purchase.first_bytes(max_id_bytes)}…" } else { line.purchase },
      reason(line),
      percent(line.old_share),
      percent(line.new_share),
      money(line.amount),
      money(line.total),
    ]

    // These share the last cell, which is never padded, so none can widen another row.
    var ending = List<Text>()
    if line.ref is some(ref) and line.tax is some(tax) {
      ending.push("tax {money(tax)}, ref {ref}")
    }

    if is_long { ending.push(line.purchase) }
    if line.uncapped is some(uncapped) { ending.push("capped from {money(uncapped)}") }
    if not ending.is_empty() { row.push(ending.join("  ")) }
    rows.push(row)
  }

  unicode.format_table(rows, [:left, :left, :left, :right, :right, :right, :right])
}

fn reason(line: Line) -> Text {
  match line.reason {
    :provisional => "provisional"
    :settlement => "settlement"
    :yearly_use => "yearly use"
    :sale => "sale, {line.years.with_noun("year", "years")} left"
    :late_invoice => "late invoice"
    :credit_note => "credit note"
    :debit_note => "debit note"
  }
}

fn money(amount: Money) -> Text { amount.text().with_commas() }

fn percent(share: Percent) -> Text { "{share.text().without_trailing_zeros()}%" }
