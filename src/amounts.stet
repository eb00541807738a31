// Exact money and percentages, how they're read, and the one place where money is rounded.
import format
import json { Json }

// Positive when the tax office pays the business, and negative when the business repays.
pub type Money = Decimal(2)
pub type Amount = Money where it >= 0

pub type Points = Decimal(2)
pub type Percent = Points where 0 <= it <= 100

// 100%, in the hundredths of a point that `Percent.units` counts.
pub const whole = 10_000

pub Money is Json {
  fn put_to(self, edit out: json.Out, _: format.Levels) { out.put_units(@units, 2) }

  fn get_from<I: format.Reader of json.In>(edit input: I, _: format.Levels) -> Money? {
    Money.units(try read_hundredths(edit input))
  }
}

pub Points is Json {
  fn put_to(self, edit out: json.Out, _: format.Levels) { out.put_units(@units, 2) }

  fn get_from<I: format.Reader of json.In>(edit input: I, _: format.Levels) -> Points? {
    Points.units(try read_hundredths(edit input))
  }
}

// A Decimal's usual reader takes 6.000 as six, though whoever wrote it may have meant six thousand.
// So this looks at how the number is written, before it reads the value in the usual way.
fn read_hundredths<I: format.Reader of json.In>(edit input: I) -> Int? {
  written = input.own(here => {
    var ahead = copy here
    ahead.digits()
  })

  hundredths = try input.units(2)
  input.read_or_unfit(
    if digits_after_point(try written) <= 2 { hundredths } else { none },
    "must have at most 2 digits after the point",
  )
}

const digits = ascii_set("0123456789")

// An exponent's digits don't count.
fn digits_after_point(number: Str) -> Size {
  (_, after_point) = number.cut('.')
  after_point?.skip(0, digits) else 0
}

// Returns `numerator / denominator` of an amount, to the nearest cent. Half a cent goes up.
pub fn fraction_of(amount: Amount, numerator: Int, denominator: Int) -> Amount {
  require 0 <= numerator <= denominator and denominator >= 1

  claim result <= amount
  claim is_nearest_cent(result, amount.units * numerator, denominator)

  amount.mul_div(numerator, denominator, :half_up) else never
}

pub spec fn is_nearest_cent(money: Money, cents: Int, divisor: Int) -> Bool {
  -divisor < 2 * (money.units * divisor - cents) <= divisor
}

test "a fraction is rounded to the nearest cent" {
  expect fraction_of(100, 1, 3) == 33.33
  expect fraction_of(100, 2, 3) == 66.67
  expect fraction_of(0.01, 1, 2) == 0.01
}

test "the largest amount is shared exactly" {
  largest = Money.units(Int.max_value())
  expect fraction_of(largest, whole, whole) == largest
  expect fraction_of(largest, 0, whole) == 0
}
