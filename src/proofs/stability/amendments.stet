// Why `amendments_stand` holds.
part of stability

// Such a line comes before its year's closing, so its purchase's twin has it too.
proof fn same_amendments(before: Books, first: Report, after: Books, second: Report, at: Size) {
  require is_report_of(first, before) and is_report_of(second, after)
  require validity.are_good(before) and validity.are_good(after)
  require keeps_what_was_amended(before, after, at)

  claim every line in first.years[at].lines {
    if line.reason is :late_invoice | :credit_note | :debit_note {
      second.years[at].lines.has(line)
    }
  }

  a_years = tax_years_of(first)
  b_years = tax_years_of(second)
  year = before.years[at].year
  same_tax_years(a_years, before.years, b_years, after.years, before.rules.rounding, at)
  report_is_sound(first, before)
  report_is_sound(second, after)
  prove a_years[at].year == year
    and b_years[at].year == year
    and a_years[at].estimate == b_years[at].estimate
  prove year == a_years[0].year + at and year == b_years[0].year + at
  prove every line in first.years[at].lines {
    if line.reason is :late_invoice | :credit_note | :debit_note {
      second.years[at].lines.has(line)
    }
  } by {
    is_in_return(first, at, line)
    is_in_return(second, at, line)
    if first.histories.find_where(each => each.lines.has(line)) is some(i) {
      a = followed_at(first, before, i)
      prove is_sound(a) and booked_in(a.purchase) <= year
      if after.purchases.find_where(
        kept => is_amended_alike(a.purchase, before.rules, kept, after.rules, year)
      ) is some(j) {
        b = followed_at(second, after, j)
        prove is_sound(b)
        twin_has_line(a, b, Cutoff { last: year, is_closed: false }, line)
        prove second.histories[j].lines.has(line)
      }
    }
  }
}

proof fn twin_has_line(a: Followed, b: Followed, until: Cutoff, line: Line) {
  require are_twins(a, b, until) and a.history.lines.has(line)
  require place(line.year, line.reason) <= last_place(until)

  claim b.history.lines.has(line)

  if a.history.lines.find(line) is some(i) { same_first_lines(a, b, until, i + 1) }
}
