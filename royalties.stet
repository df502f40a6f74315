// Recalculates a license's royalties after its patents change. This is the library's entry point.
pub module

import json { Json }
import time { Year }
import ./billing {
  PartPaidYear, bills_its_own_period, coming_bills, follows_bill, follows_paid_through,
  is_part_paid_year_of, part_paid_year,
}
import ./credit { Bill, Schedule, schedule }
import ./license { License }
import ./line { Line, are_too_large, line_for }
import ./market { Market, are_markets_of, markets }
import ./money { Amount, Money }
import ./period { Frequency, PaidThrough, owed_through }
import ./records { Problem, Records }
import ./sale { Sale }

// A year that's been paid for in full. `billed` and `earned` are the royalties on its sales, as
// they were and as they are now. `paid` and `due` are the same with the minimum applied.
pub data PaidYear {
  year: Year,
  minimum: Money,
  billed: Money,
  earned: Money,
  paid: Money,
  due: Money,
}

pub fn PaidYear.overpaid(self) -> Amount { @paid - @due }

pub data Statement is Json {
  paid_through: PaidThrough,
  payments: Frequency = :yearly,
  lines: List<Line>,
  markets: List<Market>,
  years: List<PaidYear>,
  overpaid: Amount,  // The difference. It's negative if too little was paid.
  earlier_credit: Money,

  // The difference and any earlier credit come to one or the other of these.
  credit: Money,
  arrears: Money,

  // A part-paid year is in none of those amounts, since its own remaining payments settle it.
  part_paid_year: PartPaidYear? = none,
  schedule: Schedule,
}

pub fn recalculate(records: Records) -> Statement fails Problem | money.TooLarge {
  // Records that contradict themselves are refused, and sound ones only if a total is too large.
  claim (fails Problem) == not records.is_sound()
  claim if records.is_sound() { succeeds or fails money.TooLarge }
  claim if records.is_sound() and cents_entered(records) <= always_fits { succeeds }
  claim never panics

  // Each sale has one line, with the price that the patents and their changes give it.
  claim if succeeds {
    result.lines == records.sales.map(
      sale => line_for(sale, records.license, records.patents, records.patents_now())
    )
  }

  // The rest of the statement follows from those lines, as the spec functions below say.
  claim if succeeds {
    are_markets_of(result.markets, result.lines, records.paid_through.last_day())
  }

  claim if succeeds { lists_each_paid_year(result, records) }
  claim if succeeds { nets_the_paid_years(result, records) }
  claim if succeeds { schedules_the_rest(result, records) }
  claim if succeeds { wastes_no_credit(result, records.license) }
  claim if succeeds { repeats_what_was_entered(result, records) }

  records.check()
  patents_now = records.patents_now()
  lines = records.sales.map(sale => line_for(sale, records.license, records.patents, patents_now))
  proof royalties_are_within_sales(records.sales, lines)

  // The claim that ordinary amounts always fit is slow to prove without this step.
  prove if cents_entered(records) <= always_fits { not are_too_large(lines) }
  totals = totals_by_year(lines)
  years = paid_years(totals, records.license, records.paid_through.open_year() - 1)
  prove every year in years { is_total_of_its_year(year, lines, records.license) }
  proof years_fit(records, lines, years)
  overpaid = money.total(years.map(year => year.paid)) - money.total(years.map(year => year.due))
  balance = overpaid.checked_add(records.earlier_credit) else fail money.TooLarge {}
  credit = max(balance, 0)
  part_paid = part_paid_year(records, lines)

  // Nothing is known about what later years will earn.
  last_paid = records.paid_through.last_day()
  last_year = max(totals.keys().max() else last_paid.year, last_paid.year)
  prove every at, sale in records.sales { lines[at].year() == sale.sold_on.year }
  prove every line in lines { line.year() <= last_year }
  prove every sale in records.sales { sale.sold_on.year <= last_year }
  bills = coming_bills(records, lines, part_paid, last_year)
  proof excess_fits(records, lines, part_paid, bills)
  Statement {
    paid_through: records.paid_through,
    payments: records.license.payments,
    markets: markets(lines, last_paid),
    lines,
    years,
    overpaid,
    earlier_credit: records.earlier_credit,
    credit,
    arrears: max(-balance, 0),
    part_paid_year: part_paid,
    schedule: schedule(credit, bills),
  }
}

data Totals { billed: Money = 0, earned: Money = 0 }

fn totals_by_year(lines: [Line]) -> Map<Year, Totals> {
  claim if fails { are_too_large(lines) }
  claim if succeeds {
    every year: Year {
      (result.get(year) else Totals {}).billed.units == billed_in_year(year, lines)
        and (result.get(year) else Totals {}).earned.units == earned_in_year(year, lines)
    }
  }

  claim if succeeds {
    every line in lines { result.has(line.year()) }
  }

  claim if succeeds {
    every year, _ in result {
      any line in lines { line.year() == year }
    }
  }

  var totals = Map<Year, Totals>()
  for at, line in lines {
    prove billed_in_year(line.year(), lines[..at + 1]) <= billed_in_year(line.year(), lines)
    prove earned_in_year(line.year(), lines[..at + 1]) <= earned_in_year(line.year(), lines)
    proof a_year_is_part_of_the_total(line.year(), lines)
    edit sums = totals.get_or_insert(line.year(), Totals {})
    sums.billed = money.add(sums.billed, line.billed())
    sums.earned = money.add(sums.earned, line.earned())
  }

  totals
}

// Runs from the year of the first sale. A year with no sales still owes its minimum.
fn paid_years(totals: Map<Year, Totals>, license: License, last: Int) -> List<PaidYear> {
  require -1 <= last <= 9999

  claim every at, year in result { year.year == last - result.size + 1 + at }
  claim every year, _ in totals { year > last - result.size }
  claim if result.first() is some(first) { totals.has(first.year) }

  first = totals.keys().min() else return []
  var years = List<PaidYear>()
  for year in first..last + 1 {
    Totals { billed, earned } = (totals.get(year) else Totals {})
    minimum = license.minimum_in(year)
    paid = owed_through(12, billed, minimum, license.minimum_due)
    due = owed_through(12, earned, minimum, license.minimum_due)
    years.push(PaidYear { year, minimum, billed, earned, paid, due })
  }

  years
}

// What follows defines the terms of `recalculate`'s claims.

// The years that have been paid for in full are listed once each, from the first sale's.
spec fn lists_each_paid_year(statement: Statement, records: Records) -> Bool {
  years = statement.years
  first_year = records.paid_through.open_year() - years.size
  (every year in years { is_total_of_its_year(year, statement.lines, records.license) })
    and (every at, year in years { year.year == first_year + at })
    and (every line in statement.lines { line.year() >= first_year })
    and if years.first() is some(first) {
      any sale in records.sales { sale.sold_on.year == first.year }
    }
}

spec fn is_total_of_its_year(year: PaidYear, lines: [Line], license: License) -> Bool {
  year.minimum == license.minimum_in(year.year)
    and year.billed.units == billed_in_year(year.year, lines)
    and year.earned.units == earned_in_year(year.year, lines)
    and year.paid == max(year.billed, year.minimum)
    and year.due == max(year.earned, year.minimum)
}

// These read a line's fields, so that a slip in one of its methods can't change the claims too.
pub spec fn billed_in_year(year: Int, lines: [Line]) -> Int {
  lines.sum(line => if line.sale.sold_on.year == year {
    (line.sale.billed else line.before.charge.royalty).units
  } else {
    0
  })
}

pub spec fn earned_in_year(year: Int, lines: [Line]) -> Int {
  lines.sum(line => if line.sale.sold_on.year == year {
    line.after.charge.royalty.units
  } else {
    0
  })
}

// The difference is what those years paid less what's due, and arrears are first met from any
// earlier credit.
spec fn nets_the_paid_years(statement: Statement, records: Records) -> Bool {
  paid = statement.years.sum(year => year.paid.units)
  due = statement.years.sum(year => year.due.units)
  statement.overpaid.units == paid - due
    and statement.credit.units - statement.arrears.units
      == records.earlier_credit.units + statement.overpaid.units
    and (statement.credit == 0 or statement.arrears == 0)
}

// All that comes after those years: any part-paid year, and the payments that are still to be made.
pub spec fn schedules_the_rest(statement: Statement, records: Records) -> Bool {
  is_part_paid_year_of(statement.part_paid_year, records, statement.lines)
    and bills_each_period_in_turn(statement, records)
    and ends_with_the_last_year(statement, records)
    and meets_each_bill(statement)
}

// The schedule has each later period in turn, with its own sales and what its year has paid.
spec fn bills_each_period_in_turn(statement: Statement, records: Records) -> Bool {
  payments = statement.schedule.payments
  every at, payment in payments {
    bills_its_own_period(payment.bill, statement.lines, records.license)
      and if at == 0 {
        follows_paid_through(payment.bill, records, statement.part_paid_year)
      } else {
        follows_bill(payment.bill, payments[at - 1].bill, records.license.payments)
      }
  }
}

// It runs to the end of the last sale's year and of any part-paid year, so no period that could use
// credit is left out. It bills no year beyond that.
spec fn ends_with_the_last_year(statement: Statement, records: Records) -> Bool {
  if statement.schedule.payments.last() is some(last) {
    last.bill.last_month == 12
      and (every line in statement.lines { line.sale.sold_on.year <= last.bill.year })
      and (statement.part_paid_year?.year == last.bill.year
        or any line in statement.lines { line.sale.sold_on.year == last.bill.year })
  } else {
    statement.part_paid_year is none and every line in statement.lines {
      line.sale.sold_on.year < records.paid_through.open_year()
    }
  }
}

// Each bill is paid in full, using all of the credit that's left or all that its minimum allows.
spec fn meets_each_bill(statement: Statement) -> Bool {
  payments = statement.schedule.payments
  (every at, payment in payments {
    payment.is_met_from(if at == 0 { statement.credit } else { payments[at - 1].credit_left })
  }) and statement.schedule.unused == (payments.last()?.credit_left else statement.credit)
}

// No credit is lost or used twice. While any goes unused, no cash takes a year's payments above its
// minimum.
spec fn wastes_no_credit(statement: Statement, license: License) -> Bool {
  payments = statement.schedule.payments
  excess = payments.sum(payment => payment.bill.excess().units)
  used = payments.sum(payment => payment.credit_used.units)
  statement.credit.units + excess == used + statement.schedule.unused.units
    and if statement.schedule.unused > 0 {
      every payment in payments {
        payment.cash == 0
          or payment.bill.paid_before + payment.cash <= license.minimum_in(payment.bill.year)
      }
    }
}

spec fn repeats_what_was_entered(statement: Statement, records: Records) -> Bool {
  statement.paid_through == records.paid_through
    and statement.payments == records.license.payments
    and statement.earlier_credit == records.earlier_credit
}

// Nine trillion, in cents. A total can hold that for each of the calendar's 10,000 years.
const always_fits = 900_000_000_000_000

spec fn cents_entered(records: Records) -> Int {
  cents_in(records.sales)
    + records.license.minimums.sum(step => step.amount.units)
    + records.earlier_credit.units
    + (records.paid_so_far else 0).units
}

spec fn cents_in(sales: [Sale]) -> Int {
  sales.sum(sale => sale.net_sales.units + (sale.billed else 0).units)
}

// What follows is only for the proof that ordinary amounts always fit.

proof fn a_year_is_part_of_the_total(year: Int, lines: [Line]) {
  claim billed_in_year(year, lines) <= lines.sum(line => line.billed().units)
  claim earned_in_year(year, lines) <= lines.sum(line => line.earned().units)
}

proof fn royalties_are_within_sales(sales: [Sale], lines: [Line]) {
  require lines.size == sales.size
  require every at, line in lines {
    line.sale == sales[at]
      and line.before.charge.royalty <= line.sale.net_sales
      and line.earned() <= line.sale.net_sales
  }

  claim lines.sum(line => line.billed().units) <= cents_in(sales)
  claim lines.sum(line => line.earned().units) <= cents_in(sales)
}

proof fn years_fit(records: Records, lines: [Line], years: [PaidYear]) {
  require years.size <= 10_000
  require every year in years { is_total_of_its_year(year, lines, records.license) }
  require lines.sum(line => line.billed().units) <= cents_in(records.sales)
  require lines.sum(line => line.earned().units) <= cents_in(records.sales)

  claim if cents_entered(records) <= always_fits {
    years.sum(year => year.paid.units) <= 10_000 * always_fits
      and years.sum(year => year.due.units) <= 10_000 * always_fits
  }

  if cents_entered(records) <= always_fits {
    // A year comes to its own royalties or one minimum, and both are within what was entered.
    prove every year in years {
      year.paid.units <= always_fits and year.due.units <= always_fits
    } by {
      // The royalties are part of the sales' total.
      a_year_is_part_of_the_total(year.year, lines)

      // The minimum is one of those listed.
      prove year.minimum.units <= records.license.minimums.sum(step => step.amount.units)
    }

    sum_bounds(years, year => year.paid.units, 0, always_fits)
    sum_bounds(years, year => year.due.units, 0, always_fits)
  }
}

proof fn excess_fits(records: Records, lines: [Line], part_paid: PartPaidYear?, bills: [Bill]) {
  require is_part_paid_year_of(part_paid, records, lines)
  require billing.are_in_turn(bills, records.license.payments)
  require bills.size == 0 or follows_paid_through(bills[0], records, part_paid)
  require lines.sum(line => line.billed().units) <= cents_in(records.sales)

  claim bills.sum(bill => bill.excess().units) <= cents_entered(records)
  claim every at, bill in bills {
    if bill.excess() > 0 {
      every earlier in bills[..at + 1] { earlier.due() == 0 }
    }
  }

  if bills.size > 0 {
    billing.only_what_was_paid_is_excess(bills, records.license.payments)
  }

  if part_paid is some(part) {
    billing.some_sales_are_part_of_the_total(
      part.year,
      0,
      records.paid_through.last_day().month,
      lines,
      lines.size,
    )
  }
}
