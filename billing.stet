// Works out where a part-paid year stands, and the bill for each period that's still to be paid
// for.
pub module

import time { Month, Year }
import ./credit { Bill }
import ./license { License }
import ./line { Line, are_too_large }
import ./money { Amount, Money }
import ./period { Frequency, PaidThrough }
import ./records { Records }

// A year that's been paid for only in part. `billed` and `earned` are the royalties on its paid
// periods' sales, as they were and as they are now.
pub data PartPaidYear {
  year: Year,
  billed: Money,
  earned: Money,
  paid_so_far: Money,
  owed_so_far: Money,
  overpaid: Amount,  // It's negative if too little has been paid.
}

// The royalties on a year's sales after one month, and through another.
pub spec fn earned_between(year: Int, after: Int, through: Int, lines: [Line]) -> Int {
  lines.sum(
    line => if line.sale.sold_on.year == year and after < line.sale.sold_on.month <= through {
      line.after.charge.royalty.units
    } else {
      0
    }
  )
}

// The bill is for one of the license's periods, with that period's sales and its year's minimum.
pub spec fn is_right_bill(bill: Bill, lines: [Line], license: License) -> Bool {
  months_before = bill.last_month - license.payments.months
  bill.last_month % license.payments.months == 0
    and bill.earned.units == earned_between(bill.year, months_before, bill.last_month, lines)
    and bill.earned_before.units == earned_between(bill.year, 0, months_before, lines)
    and bill.minimum == license.minimum_in(bill.year)
    and bill.minimum_due == license.minimum_due
}

// The bill is for the very next period, and starts from what its year has paid by then.
pub spec fn is_next(bill: Bill, earlier: Bill, payments: Frequency) -> Bool {
  if earlier.last_month == 12 {
    bill.year == earlier.year + 1 and bill.last_month == payments.months and bill.paid_before == 0
  } else {
    bill.year == earlier.year
      and bill.last_month == earlier.last_month + payments.months
      and bill.paid_before == earlier.paid_so_far()
  }
}

internal fn part_paid_year(records: Records, lines: [Line]) -> PartPaidYear? {
  last_month = Month.of(records.paid_through.months_paid()) else return none
  year = records.paid_through.last_day().year
  var billed: Money = 0, earned: Money = 0
  for line in lines {
    if line.year() == year and line.sale.sold_on.month <= last_month {
      billed = money.add(billed, line.billed())
      earned = money.add(earned, line.earned())
    }
  }

  minimum = records.license.minimum_in(year)
  so_far = Bill { year, earned, minimum, minimum_due: records.license.minimum_due, last_month }
  paid_so_far = records.paid_so_far else Bill { ..so_far, earned: billed }.owed_so_far()
  owed_so_far = so_far.owed_so_far()
  PartPaidYear {
    year,
    billed,
    earned,
    paid_so_far,
    owed_so_far,
    overpaid: paid_so_far - owed_so_far,
  }
}

// Has every period after `paid_through`, to the end of `last_year`.
internal fn coming_bills(
  lines: [Line],
  license: License,
  paid_through: PaidThrough,
  part_paid: PartPaidYear?,
  last_year: Year,
) -> List<Bill> {
  by_period = earned_by_period(lines, license.payments)
  var bills = List<Bill>()
  var year = paid_through.open_year(), month = paid_through.months_paid()
  var earned_before: Money = part_paid?.earned else 0
  var paid_before: Money = part_paid?.paid_so_far else 0
  while year <= last_year {
    month += license.payments.months
    earned = by_period.get((year, month)) else 0
    earned_so_far = money.add(earned_before, earned)
    bill = Bill {
      year,
      earned,
      minimum: license.minimum_in(year),
      minimum_due: license.minimum_due,
      last_month: month,
      earned_before,
      paid_before,
    }

    bills.push(bill)
    if month < 12 {
      earned_before = earned_so_far
      paid_before = bill.paid_so_far()
    } else {
      year += 1
      month = 0
      earned_before = 0
      paid_before = 0
    }
  }

  bills
}

// A period goes by its year and its last month.
fn earned_by_period(lines: [Line], payments: Frequency) -> Map<(Year, Month), Money> {
  claim if fails { are_too_large(lines) }

  var by_period = Map<(Year, Month), Money>()
  for line in lines {
    edit sum =
      by_period.get_or_insert((line.year(), payments.period_end(line.sale.sold_on.month)), 0)
    sum = money.add(sum, line.earned())
  }

  by_period
}
