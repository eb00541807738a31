// Why `provisional_claims_stand` holds.
part of stability

// A provisional line is the first of some history, and that purchase is in the other books too.
proof fn same_claims(before: Settled, after: Settled, at: Size) {
  require before.is_sound() and after.is_sound()
  require keeps_what_was_claimed_on(before.books, after.books, at)

  claim every line in before.report.years[at].lines {
    if line.reason is :provisional { after.report.years[at].lines.has(line) }
  }

  same_tax_years(before, after, at)
  prove before.years()[at].year == after.years()[at].year
    and before.years()[at].estimate == after.years()[at].estimate
  prove every line in before.report.years[at].lines {
    if line.reason is :provisional { after.report.years[at].lines.has(line) }
  } by {
    is_in_return(before.report, at, line)
    if before.report.histories.find_where(each => each.lines.has(line)) is some(i) {
      a = before.followed(i)
      purchase_is_sound(before, i)
      claim_comes_first(a, line)
      if after.books.purchases.find_where(
        kept => is_bought_alike(a.purchase, a.rules, kept, after.books.rules)
      ) is some(j) {
        purchase_is_sound(after, j)  // `same_claim` needs both to be sound.
        same_claim(a, after.followed(j), at)
        prove after.report.histories[j].lines.has(line)
      }
    }
  }
}

proof fn claim_comes_first(followed: Followed, line: Line) {
  require followed.is_sound() and followed.history.lines.has(line) and line.reason is :provisional

  claim line == followed.history.lines[0] and line.year == followed.purchase.year

  first_line(followed)
}

// `at` is the position of the year of purchase.
proof fn same_claim(a: Followed, b: Followed, at: Size) {
  require a.is_sound()
    and b.is_sound()
    and is_bought_alike(a.purchase, a.rules, b.purchase, b.rules)
  require a.years[0].year == b.years[0].year and a.purchase.year == a.years[0].year + at
  require a.years[at].estimate == b.years[at].estimate
  require a.history.lines.size >= 1 and a.history.lines[0].reason is :provisional

  claim b.history.lines.size >= 1 and a.history.lines[0] == b.history.lines[0]

  first_line(a)
  first_line(b)
}

proof fn first_line(followed: Followed) {
  spec purchase = followed.purchase
  spec lines = followed.history.lines

  require followed.is_sound()

  spec estimated =
    purchase.use.share(followed.years[purchase.year - followed.years[0].year].estimate)

  claim lines.size >= 1 and lines[0].year == max(booked_in(purchase), purchase.year)
  claim lines[0].reason is :provisional | :late_invoice
  claim (lines[0].reason is :provisional) == (booked_in(purchase) <= purchase.year)
  claim if lines[0].reason is :provisional {
    lines[0].old_share == 0
      and lines[0].new_share == estimated
      and lines[0].years == followed.history.period
      and lines[0].amount == lines[0].total
      and lines[0].ref is none
      and lines[0].tax is none
      and lines[0].uncapped is none
      and amounts.is_nearest_cent(lines[0].total, purchase.tax.units * estimated.units, 10_000)
  }

  history.line_shows_entry(lines, followed.entries(), 0)
}
