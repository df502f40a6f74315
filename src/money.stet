// Exact amounts and percentages. A license uses one currency, with two decimal places.

// An amount that may be negative, such as a difference.
pub type Amount = Decimal(2)
pub type Money = Amount where it >= 0

pub type FourPlaces = Decimal(4)

// 2.5 means 2.5%.
pub type Percent = FourPlaces where 0 <= it <= 100

// 100%, counted in a Percent's smallest units.
pub const whole = 1_000_000

pub fn percent_of(amount: Money, percent: Percent, rounding: Round) -> Money {
  Amount.units(amount.units.mul_div(percent.units, whole, rounding) else never)
}

expect percent_of(200, 2.5, :half_up) == 5
expect percent_of(0.10, 5, :half_up) == 0.01
expect percent_of(0.10, 5, :floor) == 0
