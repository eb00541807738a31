// Why `provisional_claims_stand` holds.
part of stability

// A provisional line is the first of some history, and that purchase is in the other books too.
proof fn same_claims(before: Books, first: Report, after: Books, second: Report, at: Size) {
  require is_report_of(first, before) and is_report_of(second, after)
  require keeps_what_was_claimed_on(before, after, at)

  claim every line in first.years[at].lines {
    if line.reason is :provisional { second.years[at].lines.has(line) }
  }

  a_years = tax_years_of(first)
  b_years = tax_years_of(second)
  same_tax_years(a_years, before.years, b_years, after.years, before.rules.rounding, at)
  prove a_years[at].year == b_years[at].year and a_years[at].estimate == b_years[at].estimate
  prove every line in first.years[at].lines {
    if line.reason is :provisional { second.years[at].lines.has(line) }
  } by {
    is_in_return(first, at, line)
    if first.histories.find_where(each => each.lines.has(line)) is some(i) {
      bought = before.purchases[i]
      claim_comes_first(first.histories[i], bought, before.rules, a_years, line)
      if after.purchases.find_where(
        kept => is_bought_alike(bought, before.rules, kept, after.rules)
      ) is some(j) {
        same_claim(
          first.histories[i],
          bought,
          before.rules,
          a_years,
          second.histories[j],
          after.purchases[j],
          after.rules,
          b_years,
          at,
        )
        prove second.histories[j].lines.has(line)
      }
    }
  }
}

proof fn claim_comes_first(
  history: History,
  purchase: Purchase,
  rules: Rules,
  years: [TaxYear],
  line: Line,
) {
  require guarantees.follows_supplied_rules(history, purchase, rules, years)
  require history.lines.has(line) and line.reason is :provisional

  claim line == history.lines[0] and line.year == purchase.year

  first_line(Followed { purchase, history, rules, years })
}

proof fn same_claim(
  a: History,
  a_purchase: Purchase,
  a_rules: Rules,
  a_years: [TaxYear],
  b: History,
  b_purchase: Purchase,
  b_rules: Rules,
  b_years: [TaxYear],
  at: Size,
) {
  require guarantees.follows_supplied_rules(a, a_purchase, a_rules, a_years)
  require guarantees.follows_supplied_rules(b, b_purchase, b_rules, b_years)
  require is_bought_alike(a_purchase, a_rules, b_purchase, b_rules)
  require a_years[0].year == b_years[0].year and a_purchase.year == a_years[0].year + at
  require a_years[at].estimate == b_years[at].estimate
  require a.lines.size >= 1 and a.lines[0].reason is :provisional

  claim b.lines.size >= 1 and a.lines[0] == b.lines[0]

  first_line(Followed { purchase: a_purchase, history: a, rules: a_rules, years: a_years })
  first_line(Followed { purchase: b_purchase, history: b, rules: b_rules, years: b_years })
}

proof fn first_line(followed: Followed) {
  spec purchase = followed.purchase
  spec lines = followed.history.lines

  require guarantees.follows_supplied_rules(
    followed.history, purchase, followed.rules, followed.years,
  )

  spec estimated =
    purchase.use.share(followed.years[purchase.year - followed.years[0].year].estimate)

  claim lines.size >= 1 and lines[0].year == max(booked_in(purchase), purchase.year)
  claim lines[0].reason is :provisional | :late_invoice
  claim (lines[0].reason is :provisional) == (booked_in(purchase) <= purchase.year)
  claim if lines[0].reason is :provisional {
    lines[0].old_share == 0
      and lines[0].new_share == estimated
      and lines[0].years == followed.history.period
      and lines[0].amount == lines[0].total
      and lines[0].ref is none
      and lines[0].tax is none
      and lines[0].uncapped is none
      and amounts.is_nearest_cent(lines[0].total, purchase.tax.units * estimated.units, 10_000)
  }

  history.line_shows_entry(lines, entries_of(followed), 0)
}
