// Exact money and percentages, and the one place where money is rounded.

// Positive when the tax office pays the business, and negative when the business repays.
pub type Money = Decimal(2)
pub type Amount = Money where it >= 0

pub type Points = Decimal(2)
pub type Percent = Points where 0 <= it <= 100

// 100%, in the hundredths of a point that `Percent.units` counts.
pub const whole = 10_000

// Returns `numerator / denominator` of an amount, to the nearest cent. Half a cent goes up.
pub fn fraction_of(amount: Amount, numerator: Int, denominator: Int) -> Amount {
  require 0 <= numerator <= denominator and denominator >= 1

  claim result <= amount
  claim is_nearest_cent(result, amount.units * numerator, denominator)

  amount.mul_div(numerator, denominator, :half_up) else never
}

pub spec fn is_nearest_cent(money: Money, cents: Int, divisor: Int) -> Bool {
  -divisor < 2 * (money.units * divisor - cents) <= divisor
}

test "a fraction is rounded to the nearest cent" {
  expect fraction_of(100, 1, 3) == 33.33
  expect fraction_of(100, 2, 3) == 66.67
  expect fraction_of(0.01, 1, 2) == 0.01
}

test "the largest amount is shared exactly" {
  largest = Money.units(Int.max_value())
  expect fraction_of(largest, whole, whole) == largest
  expect fraction_of(largest, 0, whole) == 0
}
