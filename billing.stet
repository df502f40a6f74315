// Works out the bill for each period that's still to be paid for.
pub module

import time { Month, Year }
import ./credit { Bill }
import ./license { License }
import ./line { Line, are_too_large }
import ./money { Money }
import ./period { Frequency }

// The royalties on a year's sales after one month, and through another.
pub spec fn earned_between(year: Int, after: Int, through: Int, lines: [Line]) -> Int {
  lines.sum(
    line => if line.sale.sold_on.year == year and after < line.sale.sold_on.month <= through {
      line.after.charge.royalty.units
    } else {
      0
    }
  )
}

// The bill is for one of the license's periods, with that period's sales and its year's minimum.
pub spec fn is_right_bill(bill: Bill, lines: [Line], license: License) -> Bool {
  months_before = bill.last_month - license.payments.months
  bill.last_month % license.payments.months == 0
    and bill.earned.units == earned_between(bill.year, months_before, bill.last_month, lines)
    and bill.earned_before.units == earned_between(bill.year, 0, months_before, lines)
    and bill.minimum == license.minimum_in(bill.year)
    and bill.minimum_due == license.minimum_due
}

// The bill is for the very next period, and starts from what its year has paid by then.
pub spec fn is_next(bill: Bill, earlier: Bill, payments: Frequency) -> Bool {
  if earlier.last_month == 12 {
    bill.year == earlier.year + 1 and bill.last_month == payments.months and bill.paid_before == 0
  } else {
    bill.year == earlier.year
      and bill.last_month == earlier.last_month + payments.months
      and bill.paid_before == earlier.paid_so_far()
  }
}

// Has every period after `paid_through`, to the end of `last_year`.
internal fn coming_bills(
  lines: [Line],
  license: License,
  paid_through: Year,
  last_year: Year,
) -> List<Bill> {
  by_period = earned_by_period(lines, license.payments)
  var bills = List<Bill>()
  var year = paid_through + 1, month = 0, earned_before: Money = 0, paid_before: Money = 0
  while year <= last_year {
    month += license.payments.months
    earned = by_period.get((year, month)) else 0
    earned_so_far = money.add(earned_before, earned)
    bill = Bill {
      year,
      earned,
      minimum: license.minimum_in(year),
      minimum_due: license.minimum_due,
      last_month: month,
      earned_before,
      paid_before,
    }

    bills.push(bill)
    if month < 12 {
      earned_before = earned_so_far
      paid_before = bill.paid_so_far()
    } else {
      year += 1
      month = 0
      earned_before = 0
      paid_before = 0
    }
  }

  bills
}

// A period goes by its year and its last month.
fn earned_by_period(lines: [Line], payments: Frequency) -> Map<(Year, Month), Money> {
  claim if fails { are_too_large(lines) }

  var by_period = Map<(Year, Month), Money>()
  for line in lines {
    edit sum =
      by_period.get_or_insert((line.year(), payments.period_end(line.sale.sold_on.month)), 0)
    sum = money.add(sum, line.earned())
  }

  by_period
}
