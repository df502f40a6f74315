// Exact amounts and percentages. A license uses one currency, with two decimal places.
pub module

// An amount that may be negative, such as a difference.
pub type Amount = Decimal(2)
pub type Money = Amount where it >= 0

pub type FourPlaces = Decimal(4)

// 2.5 means 2.5%.
pub type Percent = FourPlaces where 0 <= it <= 100

// 100%, counted in a Percent's smallest units.
internal const whole = 1_000_000

// The claims about rates and floors are stated in terms of this.
claim whole == FourPlaces(100).units

internal fn percent_of(amount: Money, percent: Percent, rounding: Round) -> Money {
  Amount.units(amount.units.mul_div(percent.units, whole, rounding) else never)
}

pub data TooLarge {}

TooLarge is Shown {
  fn text(self) -> Text {
    "the amounts add up to more than {Amount.units(Int.max_value())}"
  }
}

internal fn add(a: Money, b: Money) -> Money { a.checked_add(b) else fail TooLarge {} }

internal fn total(amounts: [Money]) -> Money {
  claim fails == (amounts.sum(amount => amount.units) > Int.max_value())
  claim if succeeds { result.units == amounts.sum(amount => amount.units) }

  var sum: Money = 0
  for amount in amounts { sum = add(sum, amount) }
  sum
}

expect total([1.25, 2]) == 3.25
expect total([Amount.units(Int.max_value()), 0.01]) fails TooLarge {}
expect percent_of(200, 2.5, :half_up) == 5
expect percent_of(0.10, 5, :half_up) == 0.01
expect percent_of(0.10, 5, :floor) == 0
