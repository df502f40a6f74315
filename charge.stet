// The royalty on one sale at a known rate, after deducting royalties paid to others.
pub module

import ./money { Money, Percent, percent_of, whole }

// A royalty rate, and the lowest that deductions may bring it.
pub data Rate { percent: Percent, floor: Percent }
  where floor <= percent, "the floor is above the rate"

pub data Charge { gross: Money, deduction: Money, royalty: Money }

// The part of what was paid to others that the license lets the manufacturer deduct.
pub fn deductible(paid_to_others: Money, share: Percent) -> Money {
  // It's the share, rounded down to a cent.
  claim result.units == paid_to_others.units * share.units / whole

  percent_of(paid_to_others, share, :floor)
}

pub fn charge(net_sales: Money, rate: Rate, allowed: Money) -> Charge {
  // The gross royalty is the rate times the sale, to the nearest cent.
  claim result.gross.units == (net_sales.units * rate.percent.units + whole / 2) / whole
  claim result.royalty == result.gross - result.deduction and result.deduction <= allowed

  // A deduction never leaves less than the floor, even by a fraction of a cent.
  claim if result.deduction > 0 {
    result.royalty.units * whole >= net_sales.units * rate.floor.units
  }

  // A deduction is cut short only if one more cent would break the floor.
  claim if result.deduction < allowed {
    (result.royalty.units - 1) * whole < net_sales.units * rate.floor.units
  }

  gross = percent_of(net_sales, rate.percent, :half_up)
  lowest = percent_of(net_sales, rate.floor, :ceiling)
  deduction = if gross > lowest { min(allowed, gross - lowest) } else { 0 }
  Charge { gross, deduction, royalty: gross - deduction }
}

// A lower rate with a floor that's no higher never costs more, whatever is deducted.
pub proof fn a_lower_rate_never_costs_more(
  net_sales: Money,
  low: Rate,
  high: Rate,
  allowed: Money,
) {
  require low.percent <= high.percent, low.floor <= high.floor

  claim charge(net_sales, low, allowed).royalty <= charge(net_sales, high, allowed).royalty
}

// Nor does deducting a larger share.
pub proof fn a_larger_share_never_costs_more(
  net_sales: Money,
  rate: Rate,
  paid_to_others: Money,
  small: Percent,
  large: Percent,
) {
  require small <= large

  claim charge(net_sales, rate, deductible(paid_to_others, large)).royalty
    <= charge(net_sales, rate, deductible(paid_to_others, small)).royalty
}
