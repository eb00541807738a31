// A purchase has the same steps in two sets of books, for as long as they agree on its uses.
part of stability

// A point in time: the end of the year `last`, or else just before that year is closed.
spec data Cutoff { last: Int, is_closed: Bool }

spec fn Followed.end_of_books(self) -> Cutoff {
  Cutoff { last: (@years.first()?.year else 0) + @years.size - 1, is_closed: true }
}

spec fn last_place(until: Cutoff) -> Int {
  place(until.last, if until.is_closed { :sale } else { :credit_note })
}

spec fn last_closed(until: Cutoff) -> Int {
  if until.is_closed { until.last } else { until.last - 1 }
}

proof fn steps_are_in_books(followed: Followed) {
  require followed.is_sound()

  claim followed.steps().size >= 1
  claim every step in followed.steps() { step.year <= followed.end_of_books().last }
}

// Two purchases can agree up to a cutoff in three degrees, each of which includes the one before.
// The first fixes their steps' shares. It covers the books' years and threshold, and the purchases'
// uses and sales, but not the tax charged on those sales.
spec fn agree_on_uses(a: Followed, b: Followed, until: Cutoff) -> Bool {
  if not (a.is_sound() and b.is_sound()) { return false }
  at = until.last - a.years[0].year
  closed = last_closed(until) - a.years[0].year + 1
  0 <= at < min(a.years.size, b.years.size)
    and a.years[0].year == b.years[0].year
    and a.years[..closed] == b.years[..closed]
    and a.years[at].estimate == b.years[at].estimate
    and a.rules.threshold == b.rules.threshold
    and have_same_year_use_and_period(a.purchase, a.rules, b.purchase, b.rules)
    and have_same_events(with_no_cap(a.purchase), with_no_cap(b.purchase), last_closed(until))
}

// The second adds the tax charged, and fixes their whole steps.
spec fn agree_on_uses_and_cap(a: Followed, b: Followed, until: Cutoff) -> Bool {
  agree_on_uses(a, b, until) and have_same_events(a.purchase, b.purchase, last_closed(until))
}

// The third adds the invoice, which has been booked by then, and its notes. It fixes their lines.
spec fn agree_on_everything(a: Followed, b: Followed, until: Cutoff) -> Bool {
  agree_on_uses_and_cap(a, b, until)
    and booked_in(a.purchase) <= until.last
    and is_bought_alike(a.purchase, a.rules, b.purchase, b.rules)
    and have_same_notes(a.purchase, b.purchase, until.last)
}

proof fn same_events_with_no_cap(a: Purchase, b: Purchase, last: Int) {
  require have_same_events(a, b, last)

  claim have_same_events(with_no_cap(a), with_no_cap(b), last)
}

// No year has two changes of use, so their order doesn't matter.
proof fn same_use(a: Purchase, b: Purchase, end: Int, last: Int, year: Int) {
  require validity.has_good_changes(a, end) and a.use == b.use and year <= last
  require have_same_events(with_no_cap(a), with_no_cap(b), last)

  claim a.use_in(year) == b.use_in(year)
}

spec fn is_traced_alike(a: Step, b: Step) -> Bool {
  a.year == b.year
    and a.reason == b.reason
    and a.old_share == b.old_share
    and a.new_share == b.new_share
    and a.years == b.years
}

// If one has a step by the cutoff, the other has a step with the same trace in the same place.
proof fn same_trace(a: Followed, b: Followed, until: Cutoff, i: Int) {
  spec a_steps = a.steps()
  spec b_steps = b.steps()

  require agree_on_uses(a, b, until)
  require 0 <= i < a_steps.size and place(a_steps[i].year, a_steps[i].reason) <= last_place(until)

  claim i < b_steps.size and is_traced_alike(a_steps[i], b_steps[i])

  end = a.years[0].year + a.years.size
  start = a.purchase.year - a.years[0].year
  period = a.history.period
  history.course_is_in_order(a_steps, a.purchase, a.years[start..], period, a.rules.threshold)
  prove guarantees.settles_at_true_share(a_steps, a.purchase, a.years[start])
    and guarantees.settles_at_true_share(b_steps, b.purchase, b.years[start])
  if i >= 1 {
    prove a_steps[i].year <= last_closed(until) and a.years[start] == b.years[start]
    same_use(a.purchase, b.purchase, end, last_closed(until), a.purchase.year)
    prove b_steps.size >= 2 and is_traced_alike(a_steps[1], b_steps[1])
  }

  if i >= 2 {
    prove guarantees.revisits_each_year(a_steps, a.purchase, a.years[start..], period)
      and guarantees.revisits_each_year(b_steps, b.purchase, b.years[start..], period)
    prove guarantees.settles_sale_once(a_steps, a.purchase, a.years[start..], period)
      and guarantees.settles_sale_once(b_steps, b.purchase, b.years[start..], period)
    if a_steps[i].reason is not :sale {
      prove guarantees.is_yearly_step(a_steps[i], a.purchase, a.years[start + i - 1])
      prove i < b_steps.size
        and guarantees.is_yearly_step(b_steps[i], b.purchase, b.years[start + i - 1])
    }

    prove guarantees.adjusts_past_threshold(a_steps, period, a.rules.threshold)
      and guarantees.adjusts_past_threshold(b_steps, period, a.rules.threshold)
  }
}

// The traces fix the sums of the shares, so the two steps can differ only in their caps.
proof fn same_shares(a: Followed, b: Followed, until: Cutoff, i: Int) {
  spec a_steps = a.steps()
  spec b_steps = b.steps()

  require agree_on_uses(a, b, until)
  require 0 <= i < a_steps.size and place(a_steps[i].year, a_steps[i].reason) <= last_place(until)

  claim i < b_steps.size and is_traced_alike(a_steps[i], b_steps[i])
  claim a_steps[i].shares == b_steps[i].shares

  decreases i

  period = a.history.period
  same_trace(a, b, until, i)
  if i >= 2 { same_shares(a, b, until, i - 1) }
  prove guarantees.adjusts_past_threshold(a_steps, period, a.rules.threshold)
    and guarantees.adjusts_past_threshold(b_steps, period, a.rules.threshold)
}

// `b` has each of the steps that `a` has by the cutoff, in the same place.
spec fn has_steps_of(b: [Step], a: [Step], until: Cutoff) -> Bool {
  every i in 0..a.size {
    if place(a[i].year, a[i].reason) <= last_place(until) { i < b.size and a[i] == b[i] }
  }
}

proof fn same_steps(a: Followed, b: Followed, until: Cutoff) {
  require agree_on_uses_and_cap(a, b, until)

  claim has_steps_of(b.steps(), a.steps(), until)

  a_steps = a.steps()
  b_steps = b.steps()
  prove every i in 0..a_steps.size {
    if place(a_steps[i].year, a_steps[i].reason) <= last_place(until) {
      i < b_steps.size and a_steps[i] == b_steps[i]
    }
  } by {
    same_shares(a, b, until, i)

    // A sale's cap is fixed by its tax charged and the shares of the step before.
    if i >= 1 { same_shares(a, b, until, i - 1) }
  }
}
