import ./amounts { Money }

fn share_of(taxable: Amount, exempt: Amount, places: Places, direction: Direction) -> Percent? {
  true_share(Sales { taxable, exempt }, Rounding { places, direction })
}

test "the true share is rounded by the country's rule" {
  expect share_of(1, 2, 0, :up) == 34
  expect share_of(1, 2, 1, :up) == 33.4
  expect share_of(1, 2, 2, :nearest) == 33.33
  expect share_of(2, 1, 2, :nearest) == 66.67
  expect share_of(2, 1, 0, :down) == 66
}

test "an exact share isn't rounded, and a half goes up" {
  expect share_of(70, 30, each(0, 1, 2), each(Direction.all)) == 70
  expect share_of(70.5, 29.5, 0, :nearest) == 71
}

test "sales of one kind give all or nothing" {
  direction = each(Direction.all)
  expect share_of(0.01, 0, 0, direction) == 100
  expect share_of(0, 0.01, 0, direction) == 0
}

test "a year with no sales has no true share" { expect share_of(0, 0, 0, :up) is none }

test "the largest sales don't overflow" {
  largest = Money.units(Int.max_value())
  expect share_of(largest, largest, 2, each(Direction.all)) == 50
}

test "only mixed use follows the year's share" {
  expect Use.taxable.share(60) == 100
  expect Use.exempt.share(60) == 0
  expect Use.mixed.share(60) == 60
  expect Use.measured(12.5).share(60) == 12.5
}
