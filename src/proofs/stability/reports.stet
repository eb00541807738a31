// What every law starts from: the claims of `settle`, which fix each line of a report.
part of stability

// A set of books, with the report that `settle` made of them.
spec data Settled { books: Books, report: Report }

spec fn Settled.years(self) -> [TaxYear] { returns.tax_years_of(@report.years) }

// What `settle` claims of them.
spec fn Settled.is_sound(self) -> Bool {
  validity.are_good(@books)
    and calendar.come_from(@years(), @books.years, @books.rules.rounding)
    and guarantees.follows_every_purchase(@report.histories, @books, @years())
    and guarantees.traces_every_line(@report.years, @report.histories)
}

spec fn Settled.followed(self, at: Int) -> Followed {
  require 0 <= at < min(@books.purchases.size, @report.histories.size)

  Followed {
    purchase: @books.purchases[at],
    history: @report.histories[at],
    rules: @books.rules,
    years: @years(),
  }
}

// A purchase with its history, in books that have these rules and years.
spec data Followed { purchase: Purchase, history: History, rules: Rules, years: [TaxYear] }

// What `settle` claims of this one purchase.
spec fn Followed.is_sound(self) -> Bool {
  calendar.is_run(@years)
    and guarantees.follows_supplied_rules(@history, @purchase, @rules, @years)
    and validity.is_good_purchase(@purchase, @rules, @years[0].year, @years.size)
}

spec fn Followed.steps(self) -> [Step] {
  if not guarantees.follows_supplied_rules(@history, @purchase, @rules, @years) { return [] }
  own_years = @years[@purchase.year - @years[0].year..]
  course.steps_of(@purchase, own_years, @history.period, @rules.threshold)
}

spec fn Followed.entries(self) -> Entries {
  guarantees.entries_for(@purchase, @steps(), @history.period)
}

proof fn purchase_is_sound(settled: Settled, at: Int) {
  require settled.is_sound() and 0 <= at < settled.books.purchases.size

  claim settled.followed(at).is_sound()
}

proof fn is_in_return(report: Report, at: Size, line: Line) {
  require guarantees.traces_every_line(report.years, report.histories) and at < report.years.size

  claim report.years[at].lines.has(line)
    == (line.year == report.years[at].year and report.histories.any(each => each.lines.has(line)))
}

// The same figures give the same estimates and true shares.
proof fn same_tax_years(a: Settled, b: Settled, count: Int) {
  require a.is_sound() and b.is_sound() and a.books.rules.rounding == b.books.rules.rounding
  require 0 <= count <= min(a.books.years.size, b.books.years.size)
  require a.books.years[..count] == b.books.years[..count]

  claim a.years()[..count] == b.years()[..count]

  if count > 0 { same_tax_years(a, b, count - 1) }
}

// How a law begins if it compares the purchases at `at`, in books with the same rules and figures.
proof fn followed_through_same_years(a: Settled, b: Settled, at: Size) {
  require a.is_sound() and b.is_sound() and at < min(a.books.purchases.size, b.books.purchases.size)
  require a.books.rules.rounding == b.books.rules.rounding and a.books.years == b.books.years

  claim a.followed(at).is_sound() and b.followed(at).is_sound() and a.years() == b.years()

  same_tax_years(a, b, a.books.years.size)

  // A sound report is sound for each of its purchases.
  purchase_is_sound(a, at)
  purchase_is_sound(b, at)  // The argument is the same for each.
}
