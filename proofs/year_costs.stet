// What a schedule's payments come to in each year. This module has only proofs.
import time { Year }
import ../billing { bills_its_own_period, earned_between, follows_bill }
import ../credit { Payment }
import ../license { License }
import ../line { Line }
import ../records { Records }
import ../royalties { Statement, earned_in_year, recalculate }

pub spec fn cash_in(year: Int, payments: [Payment]) -> Int {
  payments.sum(payment => if payment.bill.year == year { payment.cash.units } else { 0 })
}

pub spec fn credit_in(year: Int, payments: [Payment]) -> Int {
  payments.sum(payment => if payment.bill.year == year { payment.credit_used.units } else { 0 })
}

pub spec fn excess_in(year: Int, payments: [Payment]) -> Int {
  payments.sum(payment => if payment.bill.year == year { payment.bill.excess().units } else { 0 })
}

pub spec fn already_paid(year: Int, statement: Statement) -> Int {
  if statement.part_paid_year is some(part) and part.year == year {
    part.paid_so_far.units
  } else {
    0
  }
}

// Given what the year had already paid, and with any excess taken back, it costs its royalties or
// its minimum, whichever is more. And credit never takes its cash below that minimum.
pub spec fn is_paid_exactly(
  year: Year,
  already: Int,
  payments: [Payment],
  lines: [Line],
  license: License,
) -> Bool {
  minimum = license.minimum_in(year).units
  cash = already + cash_in(year, payments) - excess_in(year, payments)
  cash + credit_in(year, payments) == max(earned_in_year(year, lines), minimum) and cash >= minimum
}

pub proof fn periods_never_change_what_a_year_costs(records: Records, year: Year) {
  claim if recalculate(records) returns statement
      and statement.schedule.payments.last() is some(last)
      and records.paid_through.open_year() <= year <= last.bill.year {
    is_paid_exactly(
      year,
      already_paid(year, statement),
      statement.schedule.payments,
      statement.lines,
      records.license,
    )
  }

  if recalculate(records) returns statement and statement.schedule.payments.size > 0 {
    spec payments = statement.schedule.payments

    // Only the first year can have paid anything yet, and its first bill starts from that.
    prove already_paid(year, statement)
      == if year == payments[0].bill.year { payments[0].bill.paid_before.units } else { 0 }
    a_year_adds_up(year, payments, statement.lines, records.license)
  }
}

// What follows is only for the proof above.

spec fn keeps_minimum(payment: Payment) -> Bool {
  payment.cash.units + payment.credit_used.units == payment.bill.due().units
    and (payment.credit_used == 0
      or payment.bill.paid_before.units + payment.cash.units >= payment.bill.minimum.units)
}

proof fn twelve_months_make_a_year(year: Int, lines: [Line]) {
  claim earned_between(year, 0, 12, lines) == earned_in_year(year, lines)
}

proof fn a_year_adds_up(year: Year, payments: [Payment], lines: [Line], license: License) {
  require payments.size > 0
  require every payment in payments {
    keeps_minimum(payment) and bills_its_own_period(payment.bill, lines, license)
  }

  require every at in 1..payments.size {
    follows_bill(payments[at].bill, payments[at - 1].bill, license.payments)
  }

  spec first = payments[0].bill
  spec last = payments[payments.size - 1].bill
  spec already = if year == first.year { first.paid_before.units } else { 0 }
  spec cash = cash_in(year, payments)
  spec credit = credit_in(year, payments)
  claim first.year <= last.year
  claim if year > last.year { cash == 0 and credit == 0 and excess_in(year, payments) == 0 }
  claim if year == last.year {
    already + cash + credit == last.paid_so_far().units
      and excess_in(year, payments) == last.excess().units
      and (credit == 0
        or (already + cash >= last.minimum.units and last.paid_so_far() == last.owed_so_far()))
  }

  claim if first.year <= year < last.year or (year == last.year and last.last_month == 12) {
    is_paid_exactly(year, already, payments, lines, license)
  }

  spec earlier = payments[..payments.size - 1]
  twelve_months_make_a_year(year, lines)
  billing.periods_add_up(year, 12 - license.payments.months, 12, lines)
  if earlier.size > 0 { a_year_adds_up(year, earlier, lines, license) }
}
