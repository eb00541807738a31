// Why `amendments_stand` holds.
part of stability

// Such a line comes before its year's closing, so its purchase has it in both sets of books.
proof fn same_amendments(before: Settled, after: Settled, at: Size) {
  require before.is_sound() and after.is_sound()
  require keeps_what_was_amended(before.books, after.books, at)

  claim every line in before.report.years[at].lines {
    if line.reason is :late_invoice | :credit_note | :debit_note {
      after.report.years[at].lines.has(line)
    }
  }

  a_years = before.years()
  b_years = after.years()
  year = before.books.years[at].year
  same_tax_years(before, after, at)
  prove a_years[at].year == year
    and b_years[at].year == year
    and a_years[at].estimate == b_years[at].estimate
  prove year == a_years[0].year + at and year == b_years[0].year + at
  prove every line in before.report.years[at].lines {
    if line.reason is :late_invoice | :credit_note | :debit_note {
      after.report.years[at].lines.has(line)
    }
  } by {
    is_in_return(before.report, at, line)
    is_in_return(after.report, at, line)
    if before.report.histories.find_where(each => each.lines.has(line)) is some(i) {
      a = before.followed(i)
      purchase_is_sound(before, i)
      prove booked_in(a.purchase) <= year
      if after.books.purchases.find_where(
        kept => is_amended_alike(a.purchase, a.rules, kept, after.books.rules, year)
      ) is some(j) {
        purchase_is_sound(after, j)
        both_have_line(a, after.followed(j), Cutoff { last: year, is_closed: false }, line)
      }
    }
  }
}

proof fn both_have_line(a: Followed, b: Followed, until: Cutoff, line: Line) {
  require agree_on_everything(a, b, until) and a.history.lines.has(line)
  require place(line.year, line.reason) <= last_place(until)

  claim b.history.lines.has(line)

  if a.history.lines.find(line) is some(i) { same_first_lines(a, b, until, i + 1) }
}
