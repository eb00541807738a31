// Why the laws of rules 7, 8 and 11 hold. They follow from the claims of `settle`, which fix every
// line.
part of stability

spec fn tax_years_of(report: Report) -> [TaxYear] { returns.tax_years_of(report.years) }

// What `settle` claims of these books and their report.
spec fn is_report_of(report: Report, books: Books) -> Bool {
  calendar.come_from(tax_years_of(report), books.years, books.rules.rounding)
    and guarantees.follows_every_purchase(report.histories, books, tax_years_of(report))
    and guarantees.traces_every_line(report.years, report.histories)
}

// A provisional line is the first of some history, and that purchase is in the other books too.
proof fn same_claims(before: Books, first: Report, after: Books, second: Report, at: Size) {
  require is_report_of(first, before) and is_report_of(second, after)
  require keeps_what_was_claimed_on(before, after, at)

  claim every line in first.years[at].lines {
    if line.reason is :provisional { second.years[at].lines.has(line) }
  }

  a_years = tax_years_of(first)
  b_years = tax_years_of(second)
  same_tax_years(a_years, before.years, b_years, after.years, before.rules.rounding, at)
  prove a_years[at].year == b_years[at].year and a_years[at].estimate == b_years[at].estimate
  prove every line in first.years[at].lines {
    if line.reason is :provisional { second.years[at].lines.has(line) }
  } by {
    is_in_return(first, at, line)
    if first.histories.find_where(each => each.lines.has(line)) is some(i) {
      bought = before.purchases[i]
      claim_comes_first(first.histories[i], bought, before.rules, a_years, line)
      if after.purchases.find_where(
        kept => is_bought_alike(bought, before.rules, kept, after.rules)
      ) is some(j) {
        same_claim(
          first.histories[i],
          bought,
          before.rules,
          a_years,
          second.histories[j],
          after.purchases[j],
          after.rules,
          b_years,
          at,
        )
        prove second.histories[j].lines.has(line)
      }
    }
  }
}

proof fn is_in_return(report: Report, at: Size, line: Line) {
  require guarantees.traces_every_line(report.years, report.histories) and at < report.years.size

  claim report.years[at].lines.has(line)
    == (line.year == report.years[at].year and report.histories.any(each => each.lines.has(line)))
}

proof fn claim_comes_first(
  history: History,
  purchase: Purchase,
  rules: Rules,
  years: [TaxYear],
  line: Line,
) {
  require guarantees.follows_supplied_rules(history, purchase, rules, years)
  require history.lines.has(line) and line.reason is :provisional

  claim line == history.lines[0] and line.year == purchase.year

  first_line(Followed { purchase, history, rules, years })
}

proof fn same_claim(
  a: History,
  a_purchase: Purchase,
  a_rules: Rules,
  a_years: [TaxYear],
  b: History,
  b_purchase: Purchase,
  b_rules: Rules,
  b_years: [TaxYear],
  at: Size,
) {
  require guarantees.follows_supplied_rules(a, a_purchase, a_rules, a_years)
  require guarantees.follows_supplied_rules(b, b_purchase, b_rules, b_years)
  require is_bought_alike(a_purchase, a_rules, b_purchase, b_rules)
  require a_years[0].year == b_years[0].year and a_purchase.year == a_years[0].year + at
  require a_years[at].estimate == b_years[at].estimate
  require a.lines.size >= 1 and a.lines[0].reason is :provisional

  claim b.lines.size >= 1 and a.lines[0] == b.lines[0]

  first_line(Followed { purchase: a_purchase, history: a, rules: a_rules, years: a_years })
  first_line(Followed { purchase: b_purchase, history: b, rules: b_rules, years: b_years })
}

proof fn first_line(followed: Followed) {
  spec purchase = followed.purchase
  spec lines = followed.history.lines

  require guarantees.follows_supplied_rules(
    followed.history, purchase, followed.rules, followed.years,
  )

  spec estimated =
    purchase.use.share(followed.years[purchase.year - followed.years[0].year].estimate)

  claim lines.size >= 1 and lines[0].year == max(booked_in(purchase), purchase.year)
  claim lines[0].reason is :provisional | :late_invoice
  claim (lines[0].reason is :provisional) == (booked_in(purchase) <= purchase.year)
  claim if lines[0].reason is :provisional {
    lines[0].old_share == 0
      and lines[0].new_share == estimated
      and lines[0].years == followed.history.period
      and lines[0].amount == lines[0].total
      and lines[0].ref is none
      and lines[0].tax is none
      and lines[0].uncapped is none
      and amounts.is_nearest_cent(lines[0].total, purchase.tax.units * estimated.units, 10_000)
  }

  history.line_shows_entry(lines, entries_of(followed), 0)
}

proof fn same_tax_years(
  a: [TaxYear],
  a_figures: [YearFigures],
  b: [TaxYear],
  b_figures: [YearFigures],
  rounding: Rounding,
  count: Int,
) {
  require calendar.come_from(a, a_figures, rounding) and calendar.come_from(b, b_figures, rounding)
  require 0 <= count <= min(a.size, b.size) and a_figures[..count] == b_figures[..count]

  claim a[..count] == b[..count]

  if count > 0 {
    same_tax_years(a, a_figures, b, b_figures, rounding, count - 1)
  }
}

// A purchase with its history, in books that have these rules and years.
spec data Followed { purchase: Purchase, history: History, rules: Rules, years: [TaxYear] }

spec fn is_sound(followed: Followed) -> Bool {
  Followed { purchase, history, rules, years } = followed
  calendar.is_run(years)
    and guarantees.follows_supplied_rules(history, purchase, rules, years)
    and validity.is_good_purchase(purchase, rules, years[0].year, years.size)
}

spec fn course_of(followed: Followed) -> [Step] {
  Followed { purchase, history, rules, years } = followed
  if not guarantees.follows_supplied_rules(history, purchase, rules, years) { return [] }
  course.steps_of(purchase, years[purchase.year - years[0].year..], history.period, rules.threshold)
}

spec fn entries_of(followed: Followed) -> Entries {
  guarantees.entries_for(followed.purchase, course_of(followed), followed.history.period)
}

// A point in time: the end of the year `last`, or else just before that year is closed.
spec data Cutoff { last: Int, is_closed: Bool }

spec fn last_place(until: Cutoff) -> Int {
  place(until.last, if until.is_closed { :sale } else { :credit_note })
}

spec fn last_closed(until: Cutoff) -> Int {
  if until.is_closed { until.last } else { until.last - 1 }
}

// Two purchases whose years and uses agree up to the cutoff, though their sales' caps may differ.
spec fn have_same_uses(a: Followed, b: Followed, until: Cutoff) -> Bool {
  if not (is_sound(a) and is_sound(b)) { return false }
  at = until.last - a.years[0].year
  closed = last_closed(until) - a.years[0].year + 1
  0 <= at < min(a.years.size, b.years.size)
    and a.years[0].year == b.years[0].year
    and a.years[..closed] == b.years[..closed]
    and a.years[at].estimate == b.years[at].estimate
    and a.rules.threshold == b.rules.threshold
    and starts_alike(a.purchase, a.rules, b.purchase, b.rules)
    and has_uses_of(a.purchase, b.purchase, last_closed(until))
    and has_uses_of(b.purchase, a.purchase, last_closed(until))
}

// Like `has_events_of`, but it leaves out the sale's tax charged.
spec fn has_uses_of(purchase: Purchase, other: Purchase, last: Int) -> Bool {
  other.use_changes.all(change => change.year > last or purchase.use_changes.has(change))
    and if other.sold is some(sale) and sale.year <= last {
      purchase.sold is some(own) and own.year == sale.year and own.treatment == sale.treatment
    }
}

// Their caps agree too.
spec fn are_used_alike(a: Followed, b: Followed, until: Cutoff) -> Bool {
  have_same_uses(a, b, until)
    and has_events_of(a.purchase, b.purchase, last_closed(until))
    and has_events_of(b.purchase, a.purchase, last_closed(until))
}

// One purchase, in two sets of books that agree up to the cutoff.
spec fn are_twins(a: Followed, b: Followed, until: Cutoff) -> Bool {
  are_used_alike(a, b, until)
    and booked_in(a.purchase) <= until.last
    and is_bought_alike(a.purchase, a.rules, b.purchase, b.rules)
    and have_same_notes(a.purchase, b.purchase, until.last)
}

// No year has two changes of use, so their order doesn't matter.
proof fn same_use(a: Purchase, b: Purchase, end: Int, last: Int, year: Int) {
  require validity.has_good_changes(a, end) and a.use == b.use and year <= last
  require has_uses_of(a, b, last) and has_uses_of(b, a, last)

  claim a.use_in(year) == b.use_in(year)
}

spec fn is_traced_alike(a: Step, b: Step) -> Bool {
  a.year == b.year
    and a.reason == b.reason
    and a.old_share == b.old_share
    and a.new_share == b.new_share
    and a.years == b.years
}

spec fn has_course(followed: Followed, steps: [Step]) -> Bool {
  Followed { purchase, history, rules, years } = followed
  is_sound(followed)
    and guarantees.is_course(
      steps,
      purchase,
      years[purchase.year - years[0].year..],
      history.period,
      rules.threshold,
    )
}

// If one has a step by the cutoff, the other has a step with the same trace in the same place.
proof fn same_trace(
  a: Followed,
  a_steps: [Step],
  b: Followed,
  b_steps: [Step],
  until: Cutoff,
  i: Int,
) {
  require have_same_uses(a, b, until) and has_course(a, a_steps) and has_course(b, b_steps)
  require 0 <= i < a_steps.size and place(a_steps[i].year, a_steps[i].reason) <= last_place(until)

  claim i < b_steps.size and is_traced_alike(a_steps[i], b_steps[i])

  end = a.years[0].year + a.years.size
  start = a.purchase.year - a.years[0].year
  period = a.history.period
  history.course_is_in_order(a_steps, a.purchase, a.years[start..], period, a.rules.threshold)
  prove guarantees.settles_at_true_share(a_steps, a.purchase, a.years[start])
    and guarantees.settles_at_true_share(b_steps, b.purchase, b.years[start])
  if i >= 1 {
    prove a_steps[i].year <= last_closed(until) and a.years[start] == b.years[start]
    same_use(a.purchase, b.purchase, end, last_closed(until), a.purchase.year)
    prove b_steps.size >= 2 and is_traced_alike(a_steps[1], b_steps[1])
  }

  if i >= 2 {
    prove guarantees.revisits_each_year(a_steps, a.purchase, a.years[start..], period)
      and guarantees.revisits_each_year(b_steps, b.purchase, b.years[start..], period)
    prove guarantees.settles_sale_once(a_steps, a.purchase, a.years[start..], period)
      and guarantees.settles_sale_once(b_steps, b.purchase, b.years[start..], period)
    if a_steps[i].reason is not :sale {
      prove guarantees.is_yearly_step(a_steps[i], a.purchase, a.years[start + i - 1])
      prove i < b_steps.size
        and guarantees.is_yearly_step(b_steps[i], b.purchase, b.years[start + i - 1])
    }

    prove guarantees.adjusts_past_threshold(a_steps, period, a.rules.threshold)
      and guarantees.adjusts_past_threshold(b_steps, period, a.rules.threshold)
  }
}

// The traces fix the sums of the shares, and with the sale they fix its cap.
proof fn same_step(
  a: Followed,
  a_steps: [Step],
  b: Followed,
  b_steps: [Step],
  until: Cutoff,
  i: Int,
) {
  require are_used_alike(a, b, until) and has_course(a, a_steps) and has_course(b, b_steps)
  require 0 <= i < a_steps.size and place(a_steps[i].year, a_steps[i].reason) <= last_place(until)

  claim i < b_steps.size and a_steps[i] == b_steps[i]

  decreases i

  period = a.history.period
  same_trace(a, a_steps, b, b_steps, until, i)
  if i >= 2 { same_step(a, a_steps, b, b_steps, until, i - 1) }
  prove guarantees.adjusts_past_threshold(a_steps, period, a.rules.threshold)
    and guarantees.adjusts_past_threshold(b_steps, period, a.rules.threshold)
}

// `b` has each of the steps that `a` has by the cutoff, in the same place.
spec fn has_steps_of(b: [Step], a: [Step], until: Cutoff) -> Bool {
  every i in 0..a.size {
    if place(a[i].year, a[i].reason) <= last_place(until) { i < b.size and a[i] == b[i] }
  }
}

proof fn same_steps(a: Followed, b: Followed, until: Cutoff) {
  require are_used_alike(a, b, until)

  claim has_steps_of(course_of(b), course_of(a), until)

  a_steps = course_of(a)
  b_steps = course_of(b)
  prove every i in 0..a_steps.size {
    if place(a_steps[i].year, a_steps[i].reason) <= last_place(until) {
      i < b_steps.size and a_steps[i] == b_steps[i]
    }
  } by {
    same_step(a, a_steps, b, b_steps, until, i)
  }
}

spec fn has_notes_of(b: [TaxNote], a: [TaxNote], last: Int) -> Bool {
  every i in 0..a.size {
    if a[i].year <= last { i < b.size and a[..i + 1] == b[..i + 1] }
  }
}

// Up to `last` the two apply the same notes, and all that they apply afterward are later.
proof fn same_notes(a: [TaxNote], b: [TaxNote], last: Int, year: Int) {
  require a.filter(note => note.year <= last) == b.filter(note => note.year <= last)

  spec shared = purchases.applied_until(a, min(last, year))
  spec all = purchases.applied_until(a, year)

  claim shared.is_prefix_of(all) and shared.is_prefix_of(purchases.applied_until(b, year))
  claim if year <= last { all == purchases.applied_until(b, year) }
  claim every i in shared.size..all.size { all[i].year > last }

  decreases year + 1

  if year >= 0 {
    same_notes(a, b, last, year - 1)
    if year <= last {
      year_of_earlier(a, last, year)
      year_of_earlier(b, last, year)
    }
  }
}

proof fn year_of_earlier(notes: [TaxNote], last: Int, year: Int) {
  require year <= last

  claim purchases.of_year(notes.filter(note => note.year <= last), year)
    == purchases.of_year(notes, year)
}

spec fn has_entries_of(b: Entries, a: Entries, until: Cutoff) -> Bool {
  a.invoiced == b.invoiced
    and a.period == b.period
    and a.late_in == b.late_in
    and a.steps.size >= 1
    and b.steps.size >= 1
    and a.steps[0] == b.steps[0]
    and has_steps_of(b.steps, a.steps, until)
    and has_notes_of(b.notes, a.notes, until.last)
}

proof fn same_entries(a: Followed, b: Followed, until: Cutoff) {
  require are_twins(a, b, until)

  claim has_entries_of(entries_of(b), entries_of(a), until)

  a_steps = course_of(a)
  b_steps = course_of(b)
  same_steps(a, b, until)
  same_steps(b, a, until)
  prove a.history.period == b.history.period
  same_start(a_steps, b_steps, booked_in(a.purchase), until)
  same_notes(a.purchase.tax_notes, b.purchase.tax_notes, until.last, 9999)
  prove has_notes_of(
    purchases.applied(b.purchase.tax_notes),
    purchases.applied(a.purchase.tax_notes),
    until.last,
  )
}

proof fn same_start(a: [Step], b: [Step], booked: Int, until: Cutoff) {
  require has_steps_of(a, b, until) and has_steps_of(b, a, until) and booked <= until.last
  require a.size >= 1 and a[0].reason is :provisional and a[0].year <= booked

  spec start = a.find_last_where(step => step.year < booked) else 0

  claim start == (b.find_last_where(step => step.year < booked) else 0)
  claim start < b.size and a[start] == b[start] and has_steps_of(b[start..], a[start..], until)
}

// Two histories whose entries agree up to the cutoff.
spec fn are_merged_alike(
  a: History,
  a_entries: Entries,
  b: History,
  b_entries: Entries,
  until: Cutoff,
) -> Bool {
  a.purchase == b.purchase
    and a_entries.period >= 1
    and guarantees.shows_everything(a.lines, a_entries)
    and guarantees.shows_everything(b.lines, b_entries)
    and has_entries_of(a_entries, b_entries, until)
    and has_entries_of(b_entries, a_entries, until)
}

// They have the same steps and notes for their first `count` lines, of which `noted` are notes.
spec fn have_same_first(a: Entries, b: Entries, count: Int, noted: Int) -> Bool {
  reached = max(count - noted - 1, 0)
  0 <= noted <= min(a.notes.size, b.notes.size)
    and reached < min(a.steps.size, b.steps.size)
    and a.notes[..noted] == b.notes[..noted]
    and a.steps[reached] == b.steps[reached]
}

// The lines so far fix which step or note is next, and that fixes its line.
proof fn same_next_line(
  a: History,
  a_entries: Entries,
  b: History,
  b_entries: Entries,
  until: Cutoff,
  i: Int,
) {
  require are_merged_alike(a, a_entries, b, b_entries, until)
  require 0 <= i < a.lines.size and i <= b.lines.size and a.lines[..i] == b.lines[..i]
  require place(a.lines[i].year, a.lines[i].reason) <= last_place(until)
  require have_same_first(a_entries, b_entries, i, note_count(a.lines[..i]))

  claim i < b.lines.size and a.lines[i] == b.lines[i]
  claim have_same_first(a_entries, b_entries, i + 1, note_count(a.lines[..i + 1]))

  noted = note_count(a.lines[..i + 1])
  history.line_shows_entry(a.lines, a_entries, i)

  prove have_same_first(a_entries, b_entries, i + 1, noted)
  history.line_shows_entry(b.lines, b_entries, i)
  prove is_note(a.lines[i].reason) == is_note(b.lines[i].reason)
  shares = a_entries.steps[i - noted].shares
  one_rounded_mean(a.lines[i].new_share, b.lines[i].new_share, shares, a_entries.period)
}

proof fn one_rounded_mean(a: Percent, b: Percent, shares: Int, period: Int) {
  require period >= 1

  claim if guarantees.is_rounded_mean(a, shares, period)
      and guarantees.is_rounded_mean(b, shares, period) {
    a == b
  }
}

proof fn same_lines(
  a: History,
  a_entries: Entries,
  b: History,
  b_entries: Entries,
  until: Cutoff,
  count: Int,
) {
  require are_merged_alike(a, a_entries, b, b_entries, until) and 0 <= count <= a.lines.size
  require count == 0
    or place(a.lines[count - 1].year, a.lines[count - 1].reason) <= last_place(until)

  claim count <= b.lines.size and a.lines[..count] == b.lines[..count]
  claim have_same_first(a_entries, b_entries, count, note_count(a.lines[..count]))

  if count > 0 {
    same_lines(a, a_entries, b, b_entries, until, count - 1)
    same_next_line(a, a_entries, b, b_entries, until, count - 1)
  }
}

proof fn same_first_lines(a: Followed, b: Followed, until: Cutoff, count: Int) {
  spec lines = a.history.lines

  require are_twins(a, b, until) and 0 <= count <= lines.size
  require count == 0 or place(lines[count - 1].year, lines[count - 1].reason) <= last_place(until)

  claim count <= b.history.lines.size and lines[..count] == b.history.lines[..count]

  same_entries(a, b, until)  // Each has the other's entries.
  same_entries(b, a, until)
  same_lines(a.history, entries_of(a), b.history, entries_of(b), until, count)
}

proof fn same_year_of_history(a: Followed, b: Followed, until: Cutoff, year: Int) {
  require are_twins(a, b, until) and until.is_closed and year <= until.last

  claim guarantees.dated(a.history.lines, year) == guarantees.dated(b.history.lines, year)

  a_lines = a.history.lines
  b_lines = b.history.lines
  shared = a_lines.find_where(line => line.year > until.last) else a_lines.size
  same_first_lines(a, b, until, shared)

  // By symmetry, `b` has no more lines in those years than `a` has.
  if shared < b_lines.size and b_lines[shared].year <= until.last {
    same_first_lines(b, a, until, shared + 1)
  }

  nothing_dated_after(a.history, shared, year)
  nothing_dated_after(b.history, shared, year)
}

proof fn nothing_dated_after(history: History, count: Int, year: Int) {
  require 0 <= count <= history.lines.size
  require count == history.lines.size or history.lines[count].year > year

  claim guarantees.dated(history.lines, year) == guarantees.dated(history.lines[..count], year)

  decreases history.lines.size - count

  if count < history.lines.size { nothing_dated_after(history, count + 1, year) }
}

spec fn are_sound(
  purchases: [Purchase],
  histories: [History],
  rules: Rules,
  years: [TaxYear],
) -> Bool {
  histories.size == purchases.size and every i in 0..purchases.size {
    is_sound(Followed { purchase: purchases[i], history: histories[i], rules, years })
  }
}

spec fn lines_in(year: Int, histories: [History]) -> [Line] {
  guarantees.dated(histories.flat_map(history => history.lines), year)
}

// Takes purchases off the ends of both lists: a later one by itself, or else a pair of twins.
proof fn same_year(
  a: [Purchase],
  a_histories: [History],
  a_rules: Rules,
  a_years: [TaxYear],
  b: [Purchase],
  b_histories: [History],
  b_rules: Rules,
  b_years: [TaxYear],
  count: Int,
  year: Int,
) {
  require are_sound(a, a_histories, a_rules, a_years)
    and are_sound(b, b_histories, b_rules, b_years)
  require 1 <= count <= min(a_years.size, b_years.size) and a_years[..count] == b_years[..count]
  require a_rules.threshold == b_rules.threshold and year <= a_years[count - 1].year
  require are_alike_until(a_years[count - 1].year, a, a_rules, b, b_rules)

  claim lines_in(year, a_histories) == lines_in(year, b_histories)

  decreases a.size + b.size

  last = a_years[count - 1].year
  i = a.size - 1
  j = b.size - 1
  if i >= 0 and booked_in(a[i]) > last {
    same_year(
      a[..i],
      a_histories[..i],
      a_rules,
      a_years,
      b,
      b_histories,
      b_rules,
      b_years,
      count,
      year,
    )
    nothing_dated_after(a_histories[i], 0, year)
  } else if j >= 0 and booked_in(b[j]) > last {
    same_year(
      a,
      a_histories,
      a_rules,
      a_years,
      b[..j],
      b_histories[..j],
      b_rules,
      b_years,
      count,
      year,
    )
    nothing_dated_after(b_histories[j], 0, year)
  } else if i >= 0 and j >= 0 {
    same_year(
      a[..i],
      a_histories[..i],
      a_rules,
      a_years,
      b[..j],
      b_histories[..j],
      b_rules,
      b_years,
      count,
      year,
    )
    same_year_of_history(
      Followed { purchase: a[i], history: a_histories[i], rules: a_rules, years: a_years },
      Followed { purchase: b[j], history: b_histories[j], rules: b_rules, years: b_years },
      Cutoff { last, is_closed: true },
      year,
    )
  }
}

proof fn same_returns(before: Books, first: Report, after: Books, second: Report, count: Size) {
  require is_report_of(first, before) and is_report_of(second, after)
  require validity.are_good(before) and validity.are_good(after)
  require agree_on_first_years(before, after, count)

  claim first.years[..count] == second.years[..count]

  a_years = tax_years_of(first)
  b_years = tax_years_of(second)
  same_tax_years(a_years, before.years, b_years, after.years, before.rules.rounding, count)

  // Both reports have to be sound for `same_year` to compare them.
  report_is_sound(first, before)
  report_is_sound(second, after)  // The argument is the same for each.
  prove every at in 0..count { first.years[at] == second.years[at] } by {
    same_year(
      before.purchases,
      first.histories,
      before.rules,
      a_years,
      after.purchases,
      second.histories,
      after.rules,
      b_years,
      count,
      a_years[at].year,
    )
  }
}

proof fn report_is_sound(report: Report, books: Books) {
  require is_report_of(report, books) and validity.are_good(books)

  claim are_sound(books.purchases, report.histories, books.rules, tax_years_of(report))
}

spec fn followed_at(report: Report, books: Books, at: Int) -> Followed {
  require 0 <= at < min(books.purchases.size, report.histories.size)

  Followed {
    purchase: books.purchases[at],
    history: report.histories[at],
    rules: books.rules,
    years: tax_years_of(report),
  }
}

// Such a line comes before its year's closing, so its purchase's twin has it too.
proof fn same_amendments(before: Books, first: Report, after: Books, second: Report, at: Size) {
  require is_report_of(first, before) and is_report_of(second, after)
  require validity.are_good(before) and validity.are_good(after)
  require keeps_what_was_amended(before, after, at)

  claim every line in first.years[at].lines {
    if line.reason is :late_invoice | :credit_note | :debit_note {
      second.years[at].lines.has(line)
    }
  }

  a_years = tax_years_of(first)
  b_years = tax_years_of(second)
  year = before.years[at].year
  same_tax_years(a_years, before.years, b_years, after.years, before.rules.rounding, at)
  report_is_sound(first, before)
  report_is_sound(second, after)
  prove a_years[at].year == year
    and b_years[at].year == year
    and a_years[at].estimate == b_years[at].estimate
  prove year == a_years[0].year + at and year == b_years[0].year + at
  prove every line in first.years[at].lines {
    if line.reason is :late_invoice | :credit_note | :debit_note {
      second.years[at].lines.has(line)
    }
  } by {
    is_in_return(first, at, line)
    is_in_return(second, at, line)
    if first.histories.find_where(each => each.lines.has(line)) is some(i) {
      a = followed_at(first, before, i)
      prove is_sound(a) and booked_in(a.purchase) <= year
      if after.purchases.find_where(
        kept => is_amended_alike(a.purchase, before.rules, kept, after.rules, year)
      ) is some(j) {
        b = followed_at(second, after, j)
        prove is_sound(b)
        twin_has_line(a, b, Cutoff { last: year, is_closed: false }, line)
        prove second.histories[j].lines.has(line)
      }
    }
  }
}

proof fn twin_has_line(a: Followed, b: Followed, until: Cutoff, line: Line) {
  require are_twins(a, b, until) and a.history.lines.has(line)
  require place(line.year, line.reason) <= last_place(until)

  claim b.history.lines.has(line)

  if a.history.lines.find(line) is some(i) { same_first_lines(a, b, until, i + 1) }
}

// Both have the same course, and each ends at its last step, with all of its notes applied.
proof fn same_ending(books: Books, first: Report, on_time: Books, second: Report, at: Size) {
  require is_report_of(first, books) and is_report_of(second, on_time)
  require validity.are_good(books) and validity.are_good(on_time)
  require has_it_on_time(on_time, books, at)

  claim first.histories[at].reclaimed() == second.histories[at].reclaimed()

  years = tax_years_of(first)
  same_tax_years(
    years,
    books.years,
    tax_years_of(second),
    on_time.years,
    books.rules.rounding,
    years.size,
  )

  // Both reports have to be sound for their purchases to be compared.
  report_is_sound(first, books)
  report_is_sound(second, on_time)  // The argument is the same for each.
  a = followed_at(first, books, at)
  b = followed_at(second, on_time, at)
  prove is_sound(a) and is_sound(b) and a.years == b.years
  same_last_total(a, b, Cutoff { last: years[0].year + years.size - 1, is_closed: true })
}

proof fn same_last_total(a: Followed, b: Followed, until: Cutoff) {
  require are_used_alike(a, b, until) and a.years == b.years
  require until.is_closed and until.last == a.years[0].year + a.years.size - 1
  require a.history.tax == b.history.tax and a.history.period == b.history.period

  claim a.history.reclaimed() == b.history.reclaimed()

  same_steps(a, b, until)  // Each has the other's steps.
  same_steps(b, a, until)
  ends_at_last_step(a)
  ends_at_last_step(b)
}

proof fn ends_at_last_step(followed: Followed) {
  require is_sound(followed)

  spec steps = course_of(followed)
  spec lines = followed.history.lines

  claim steps.size >= 1
    and steps[steps.size - 1].year < followed.years[0].year + followed.years.size
  claim followed.history.reclaimed().units == guarantees.total_at(
    steps[steps.size - 1],
    followed.history.tax.units,
    followed.history.period,
  )

  purchase = followed.purchase
  years = followed.years[purchase.year - followed.years[0].year..]
  entries = entries_of(followed)
  history.course_is_in_order(
    steps, purchase, years, followed.history.period, followed.rules.threshold,
  )
  history.notes_add_up(lines, entries, lines.size)
  prove followed.history.reclaimed() == lines[lines.size - 1].total
}

// Both have the same shares at each step, so their lines are merged alike, and have the same
// amounts before any cap. Those are the amounts of the one that has none.
proof fn same_but_for_cap(
  books: Books,
  first: Report,
  without_cap: Books,
  second: Report,
  at: Size,
) {
  require is_report_of(first, books) and is_report_of(second, without_cap)
  require validity.are_good(books) and validity.are_good(without_cap)
  require has_it_without_cap(without_cap, books, at)

  claim shows_caps(first.histories[at].lines, second.histories[at].lines)

  years = tax_years_of(first)
  same_tax_years(
    years,
    books.years,
    tax_years_of(second),
    without_cap.years,
    books.rules.rounding,
    years.size,
  )

  report_is_sound(first, books)
  report_is_sound(second, without_cap)  // The argument is the same for each.
  a = followed_at(first, books, at)
  b = followed_at(second, without_cap, at)
  prove is_sound(a) and is_sound(b) and a.years == b.years
  until = Cutoff { last: years[0].year + years.size - 1, is_closed: true }
  same_entries_but_for_cap(a, b, until)
  prove every line in b.history.lines { line.amount == guarantees.uncapped_amount(line) }
  same_uncapped_amounts(
    a.history.lines,
    entries_of(a),
    b.history.lines,
    entries_of(b),
    a.history.lines.size,
  )
}

spec fn have_same_shares(a: [Step], b: [Step]) -> Bool {
  a.size == b.size
    and every i in 0..a.size { a[i].year == b[i].year and a[i].shares == b[i].shares }
}

spec fn differ_only_in_cap(a: Entries, b: Entries) -> Bool {
  a.invoiced == b.invoiced
    and a.period == b.period
    and a.notes == b.notes
    and a.late_in == b.late_in
    and have_same_shares(a.steps, b.steps)
}

proof fn same_shares(a: Followed, b: Followed, until: Cutoff, i: Int) {
  spec a_steps = course_of(a)
  spec b_steps = course_of(b)

  require have_same_uses(a, b, until) and 0 <= i < a_steps.size
  require until.is_closed and until.last == a.years[0].year + a.years.size - 1

  claim i < b_steps.size
    and a_steps[i].year == b_steps[i].year
    and a_steps[i].shares == b_steps[i].shares

  decreases i

  period = a.history.period
  years = a.years[a.purchase.year - a.years[0].year..]
  history.course_is_in_order(a_steps, a.purchase, years, period, a.rules.threshold)
  same_trace(a, a_steps, b, b_steps, until, i)
  if i >= 2 { same_shares(a, b, until, i - 1) }
  prove guarantees.adjusts_past_threshold(a_steps, period, a.rules.threshold)
    and guarantees.adjusts_past_threshold(b_steps, period, a.rules.threshold)
}

proof fn same_entries_but_for_cap(a: Followed, b: Followed, until: Cutoff) {
  require have_same_uses(a, b, until)
    and a.years == b.years
    and is_without_cap(b.purchase, a.purchase)
  require until.is_closed and until.last == a.years[0].year + a.years.size - 1

  claim differ_only_in_cap(entries_of(a), entries_of(b))

  a_steps = course_of(a)
  b_steps = course_of(b)
  prove every i in 0..a_steps.size {
    i < b_steps.size
      and a_steps[i].year == b_steps[i].year
      and a_steps[i].shares == b_steps[i].shares
  } by {
    same_shares(a, b, until, i)
  }

  if b_steps.size > 0 { same_shares(b, a, until, b_steps.size - 1) }
  prove a.history.period == b.history.period
  booked = booked_in(a.purchase)
  prove a_steps.find_last_where(step => step.year < booked)
    == b_steps.find_last_where(step => step.year < booked)
}

proof fn same_uncapped_amounts(
  a: [Line],
  a_entries: Entries,
  b: [Line],
  b_entries: Entries,
  count: Int,
) {
  require guarantees.shows_everything(a, a_entries) and guarantees.shows_everything(b, b_entries)
  require differ_only_in_cap(a_entries, b_entries) and 0 <= count <= a.size
  require every line in b { line.amount == guarantees.uncapped_amount(line) }

  claim note_count(a[..count]) == note_count(b[..count])
  claim shows_caps(a[..count], b[..count])

  if count > 0 {
    i = count - 1
    same_uncapped_amounts(a, a_entries, b, b_entries, i)
    history.line_shows_entry(a, a_entries, i)
    history.line_shows_entry(b, b_entries, i)

    // The years decide whether a note or a step comes next, and those agree.
    prove is_note(a[i].reason) == is_note(b[i].reason)
  }
}
