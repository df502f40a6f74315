// Works out where a part-paid year stands, and the bill for each period that's still to be paid
// for.
pub module

import time { Date, Month, Year }
import ./credit { Bill }
import ./license { License }
import ./line { Line, are_too_large }
import ./money { Amount, Money }
import ./period { Frequency, owed_through }
import ./records { Records }

// A year that's been paid for only in part. `billed` and `earned` are the royalties on its paid
// periods' sales, as they were and as they are now.
pub data PartPaidYear {
  year: Year,
  billed: Money,
  earned: Money,
  paid_so_far: Money,
  owed_so_far: Money,
  overpaid: Amount,  // It's negative if too little has been paid.
}

// The royalties on a year's sales after one month, and through another.
pub spec fn earned_between(year: Int, after: Int, through: Int, lines: [Line]) -> Int {
  lines.sum(
    line => if line.sale.sold_on.year == year and after < line.sale.sold_on.month <= through {
      line.after.charge.royalty.units
    } else {
      0
    }
  )
}

pub spec fn billed_through(year: Int, through: Int, lines: [Line]) -> Int {
  lines.sum(line => if line.sale.sold_on.year == year and line.sale.sold_on.month <= through {
    (line.sale.billed else line.before.charge.royalty).units
  } else {
    0
  })
}

// A year is part-paid unless `paid_through` ends one. Only a minimum that's due at the first
// payment is in what it has paid or owes.
pub spec fn is_part_paid_year_of(
  part_paid: PartPaidYear?,
  records: Records,
  lines: [Line],
) -> Bool {
  last_paid = records.paid_through.last_day()
  some(part) = part_paid else return last_paid.month == 12
  minimum: Money = if records.license.minimum_due is :first_payment {
    records.license.minimum_in(part.year)
  } else {
    0
  }

  last_paid.month < 12
    and part.year == last_paid.year
    and part.billed.units == billed_through(part.year, last_paid.month, lines)
    and part.earned.units == earned_between(part.year, 0, last_paid.month, lines)
    and part.paid_so_far == (records.paid_so_far else max(part.billed, minimum))
    and part.owed_so_far == max(part.earned, minimum)
    and part.overpaid.units == part.paid_so_far.units - part.owed_so_far.units
}

// The bill is for one of the license's periods, with that period's sales and its year's minimum.
pub spec fn bills_its_own_period(bill: Bill, lines: [Line], license: License) -> Bool {
  months_before = bill.last_month - license.payments.months
  license.payments.period_end(bill.last_month) == bill.last_month
    and bill.earned.units == earned_between(bill.year, months_before, bill.last_month, lines)
    and bill.earned_before.units == earned_between(bill.year, 0, months_before, lines)
    and bill.minimum == license.minimum_in(bill.year)
    and bill.minimum_due == license.minimum_due
}

// The bill is for the first period after `paid_through`, and starts from what's been paid so far.
pub spec fn follows_paid_through(bill: Bill, records: Records, part_paid: PartPaidYear?) -> Bool {
  bill.year == records.paid_through.open_year()
    and bill.last_month == records.paid_through.months_paid() + records.license.payments.months
    and bill.paid_before == (part_paid?.paid_so_far else 0)
}

// The bill is for the very next period, and carries on from the earlier one if it's in that year.
pub spec fn follows_bill(bill: Bill, earlier: Bill, payments: Frequency) -> Bool {
  if earlier.last_month == 12 {
    bill.year == earlier.year + 1 and bill.last_month == payments.months and bill.paid_before == 0
  } else {
    bill.year == earlier.year
      and bill.last_month == earlier.last_month + payments.months
      and bill.paid_before == earlier.paid_so_far()
      and bill.owed_so_far() >= earlier.owed_so_far()
  }
}

pub spec fn are_in_turn(bills: [Bill], payments: Frequency) -> Bool {
  every at in 1..bills.size { follows_bill(bills[at], bills[at - 1], payments) }
}

internal fn part_paid_year(records: Records, lines: [Line]) -> PartPaidYear? {
  claim if fails { are_too_large(lines) }
  claim if succeeds { is_part_paid_year_of(result, records, lines) }

  if records.paid_through.months_paid() == 0 { return none }
  Date { year, month: last_month, .. } = records.paid_through.last_day()
  var billed: Money = 0, earned: Money = 0
  for at, line in lines {
    invariant billed.units == billed_through(year, last_month, lines[..at])
    invariant earned.units == earned_between(year, 0, last_month, lines[..at])

    if line.year() == year and line.sale.sold_on.month <= last_month {
      billed = money.add(billed, line.billed())
      earned = money.add(earned, line.earned())
    }
  }

  minimum = records.license.minimum_in(year)
  minimum_due = records.license.minimum_due
  paid_so_far = records.paid_so_far else owed_through(last_month, billed, minimum, minimum_due)
  owed_so_far = owed_through(last_month, earned, minimum, minimum_due)
  PartPaidYear {
    year,
    billed,
    earned,
    paid_so_far,
    owed_so_far,
    overpaid: paid_so_far - owed_so_far,
  }
}

// Has every period after `paid_through`, to the end of `last_year`.
internal fn coming_bills(
  records: Records,
  lines: [Line],
  part_paid: PartPaidYear?,
  last_year: Year,
) -> List<Bill> {
  proved require records.license.payments.has_period_ending(records.paid_through.last_day())
  proved require is_part_paid_year_of(part_paid, records, lines)

  claim if fails { are_too_large(lines) }
  claim if succeeds {
    are_in_turn(result, records.license.payments)
      and every bill in result { bills_its_own_period(bill, lines, records.license) }
  }

  claim if succeeds {
    if records.paid_through.open_year() > last_year {
      result.size == 0
    } else {
      result.size > 0
        and follows_paid_through(result[0], records, part_paid)
        and result[result.size - 1].year == last_year
        and result[result.size - 1].last_month == 12
    }
  }

  license = records.license
  by_period = earned_by_period(lines, license.payments)
  var bills = List<Bill>()
  var year = records.paid_through.open_year(), month = records.paid_through.months_paid()
  var earned_before: Money = part_paid?.earned else 0
  var paid_before: Money = part_paid?.paid_so_far else 0
  proof periods_add_up(year, 0, 0, lines)
  while year <= last_year {
    invariant 0 <= year and 0 <= month < 12
    invariant match license.payments {
      :yearly => month == 0
      :half_yearly => month is 0 | 6
      :quarterly => month is 0 | 3 | 6 | 9
    }

    invariant earned_before.units == earned_between(year, 0, month, lines)
    invariant bills.size <= 12 * year + month
    invariant are_in_turn(bills, license.payments)
    invariant every bill in bills { bills_its_own_period(bill, lines, license) }

    // The loop stands at the end of its last bill, or at `paid_through` before it has made one.
    invariant if bills.last() is some(last) {
      follows_paid_through(bills[0], records, part_paid)
        and records.paid_through.open_year() <= last.year <= last_year
        and if last.last_month == 12 {
          year == last.year + 1 and month == 0 and paid_before == 0
        } else {
          year == last.year
            and month == last.last_month
            and paid_before == last.paid_so_far()
            and earned_before == last.earned_before + last.earned
        }
    } else {
      year == records.paid_through.open_year()
        and month == records.paid_through.months_paid()
        and paid_before == (part_paid?.paid_so_far else 0)
    }

    last_month = Month(month + license.payments.months)
    proof periods_add_up(year, month, last_month, lines)
    proof some_sales_are_part_of_the_total(year, 0, last_month, lines, lines.size)
    earned = by_period.get((year, last_month)) else 0
    prove earned.units == earned_between(year, month, last_month, lines)
    earned_so_far = money.add(earned_before, earned)
    bill = Bill {
      year,
      earned,
      minimum: license.minimum_in(year),
      minimum_due: license.minimum_due,
      last_month,
      earned_before,
      paid_before,
    }

    prove bills_its_own_period(bill, lines, license)
    prove if bills.last() is some(last) { follows_bill(bill, last, license.payments) }
    bills.push(bill)
    if last_month < 12 {
      month = last_month
      earned_before = earned_so_far
      paid_before = bill.paid_so_far()
    } else {
      year += 1
      month = 0
      earned_before = 0
      paid_before = 0
      proof periods_add_up(year, 0, 0, lines)
    }
  }

  bills
}

// A period goes by its year and its last month.
fn earned_by_period(lines: [Line], payments: Frequency) -> Map<(Year, Month), Money> {
  claim if fails { are_too_large(lines) }
  claim if succeeds { are_period_totals(result, lines, payments) }

  var by_period = Map<(Year, Month), Money>()
  for at, line in lines {
    invariant are_period_totals(by_period, lines[..at], payments)

    last_month = payments.period_end(line.sale.sold_on.month)
    proof some_sales_are_part_of_the_total(
      line.year(),
      last_month - payments.months,
      last_month,
      lines,
      at + 1,
    )
    edit sum = by_period.get_or_insert((line.year(), last_month), 0)
    sum = money.add(sum, line.earned())
  }

  by_period
}

// What follows is only for proofs.

spec fn are_period_totals(
  totals: Map<(Year, Month), Money>,
  lines: [Line],
  payments: Frequency,
) -> Bool {
  every year: Year {
    every month: Month {
      if payments.period_end(month) == month {
        (totals.get((year, month)) else 0).units
          == earned_between(year, month - payments.months, month, lines)
      }
    }
  }
}

internal proof fn periods_add_up(year: Int, month: Int, later: Int, lines: [Line]) {
  require 0 <= month <= later

  claim earned_between(year, 0, 0, lines) == 0
  claim earned_between(year, 0, month, lines) + earned_between(year, month, later, lines)
    == earned_between(year, 0, later, lines)
}

internal proof fn some_sales_are_part_of_the_total(
  year: Int,
  after: Int,
  through: Int,
  lines: [Line],
  count: Int,
) {
  require 0 <= count <= lines.size

  claim billed_through(year, through, lines[..count]) <= lines.sum(line => line.billed().units)
  claim earned_between(year, after, through, lines[..count])
    <= lines.sum(line => line.earned().units)
}

// Only the first year can have paid more than it owes, and until then it's been billed nothing.
internal proof fn only_what_was_paid_is_excess(bills: [Bill], payments: Frequency) {
  require are_in_turn(bills, payments), bills.size > 0

  claim bills.sum(bill => bill.excess().units) <= bills[0].paid_before.units
  claim every at, bill in bills {
    if bill.paid_so_far() > bill.owed_so_far() {
      bill.year == bills[0].year
        and bill.paid_before == bills[0].paid_before
        and every earlier in bills[..at + 1] { earlier.due() == 0 }
    }
  }

  spec last = bills[bills.size - 1]
  claim if last.paid_so_far() > last.owed_so_far() {
    bills.sum(bill => bill.excess().units) == last.excess().units
  }

  if bills.size > 1 {
    only_what_was_paid_is_excess(bills[..bills.size - 1], payments)
  }
}
