// What settling a statement and making its payments does to the next. This module has only proofs.
import ../billing { bills_its_own_period, earned_between }
import ../credit { Payment }
import ../license { License }
import ../line { Line, line_for }
import ../money { Money }
import ../patent { Patent }
import ../records { Records }
import ../royalties { Statement, billed_in_year, earned_in_year, recalculate, schedules_the_rest }
import ../sale { Sale }

// `next` is what README.md says to enter, once the statement is settled and its first `made`
// payments have been made.
pub spec fn is_entered_after(
  next: Records,
  records: Records,
  statement: Statement,
  made: Int,
) -> Bool {
  payments = statement.schedule.payments
  identical(next.license, records.license)
    and next.changes.size == 0
    and next.sales.size == statement.lines.size
    and (every at, line in statement.lines {
      Sale { ..next.sales[at], billed: line.sale.billed } == line.sale
        and (next.sales[at].billed is none or next.sales[at].billed == line.after.charge.royalty)
    })
    and 0 <= made <= payments.size
    and if made == 0 {
      next.paid_through == records.paid_through
        and next.earlier_credit == statement.credit
        and next.paid_so_far == statement.part_paid_year?.paid_so_far
    } else {
      row = payments[made - 1]
      next.paid_through.last_day() == row.bill.ends_on()
        and next.earlier_credit == row.credit_left
        and if row.bill.last_month == 12 {
          next.paid_so_far is none
        } else {
          next.paid_so_far == row.bill.paid_so_far()
        }
    }
}

pub proof fn the_remaining_payments_stay_the_same(records: Records, next: Records, made: Size) {
  claim if recalculate(records) returns statement
      and next.patents == records.patents_now()
      and is_entered_after(next, records, statement, made)
      and recalculate(next) returns later {
    later.schedule.payments == statement.schedule.payments[made..]
      and later.schedule.unused == statement.schedule.unused
      and later.overpaid == 0
  }

  if recalculate(records) returns statement
      and next.patents == records.patents_now()
      and is_entered_after(next, records, statement, made)
      and recalculate(next) returns later {
    the_lines_are_settled(records, next, statement, later, made)
    prove every year in later.years { year.paid == year.due } by {
      settled_lines_are_billed_as_earned(year.year, statement.lines, later.lines)
    }

    sum_same(later.years, year => year.paid.units, year => year.due.units)
    prove later.overpaid == 0 and later.credit == next.earlier_credit
    prove schedules_the_rest(statement, records)
    prove schedules_the_rest(later, next)
    the_schedule_carries_on(records, next, statement, later, made)
  }
}

// Nor is anything in those records refused, so long as no sale has gained a `billed` amount.
pub proof fn settled_records_are_accepted(records: Records, next: Records, made: Size) {
  require next.sales.size == records.sales.size
  require every at, sale in records.sales {
    sale.billed is not none or next.sales[at].billed is none
  }

  claim if recalculate(records) returns statement
      and next.patents == records.patents_now()
      and is_entered_after(next, records, statement, made) {
    next.is_sound()
  }

  if recalculate(records) returns statement
      and next.patents == records.patents_now()
      and is_entered_after(next, records, statement, made) {
    prove every at, line in statement.lines { line.sale == records.sales[at] }
    if made > 0 {
      prove schedules_the_rest(statement, records)
      payments_come_after_what_was_paid(statement, records, made - 1)
    }

    prove records.paid_through.last_day() <= next.paid_through.last_day()
    prove records.license.payments.has_period_ending(next.paid_through.last_day())
  }
}

// What follows is only for the proofs above.

spec fn are_settled(later: [Line], lines: [Line]) -> Bool {
  later.size == lines.size and every at, line in lines {
    later[at].sale.sold_on == line.sale.sold_on
      and later[at].after.charge.royalty == line.after.charge.royalty
      and (later[at].sale.billed else later[at].before.charge.royalty) == line.after.charge.royalty
  }
}

proof fn a_price_ignores_what_was_billed(
  sale: Sale,
  other: Sale,
  license: License,
  patents: [Patent],
) {
  require Sale { ..other, billed: sale.billed } == sale

  claim if license.products.get(sale.product) is some(rates) {
    other.price(rates, license, patents).charge == sale.price(rates, license, patents).charge
  }
}

proof fn the_lines_are_settled(
  records: Records,
  next: Records,
  statement: Statement,
  later: Statement,
  made: Int,
) {
  require recalculate(records) returns first and first == statement
  require recalculate(next) returns second and second == later
  require next.patents == records.patents_now(), is_entered_after(next, records, statement, made)

  claim are_settled(later.lines, statement.lines)

  prove next.patents_now() == next.patents
  prove every at, line in statement.lines {
    later.lines[at].sale == next.sales[at]
      and later.lines[at].after.charge == line.after.charge
      and later.lines[at].before.charge == line.after.charge
  } by {
    prove line.sale == records.sales[at]
    a_price_ignores_what_was_billed(
      records.sales[at],
      next.sales[at],
      records.license,
      next.patents,
    )
  }
}

proof fn settled_lines_are_billed_as_earned(year: Int, lines: [Line], later: [Line]) {
  require are_settled(later, lines)

  claim billed_in_year(year, later) == earned_in_year(year, later)
}

proof fn settled_lines_earn_the_same(
  year: Int,
  after: Int,
  through: Int,
  lines: [Line],
  later: [Line],
) {
  require are_settled(later, lines)

  claim earned_between(year, after, through, later) == earned_between(year, after, through, lines)
}

proof fn years_never_go_back(statement: Statement, records: Records, from: Int, to: Int) {
  require schedules_the_rest(statement, records), 0 <= from <= to < statement.schedule.payments.size

  claim statement.schedule.payments[from].bill.year <= statement.schedule.payments[to].bill.year

  if from < to { years_never_go_back(statement, records, from, to - 1) }
}

proof fn payments_come_after_what_was_paid(statement: Statement, records: Records, at: Int) {
  require schedules_the_rest(statement, records), 0 <= at < statement.schedule.payments.size

  spec bill = statement.schedule.payments[at].bill
  spec last_paid = records.paid_through.last_day()
  claim last_paid.year * 12 + last_paid.month < bill.year * 12 + bill.last_month

  if at > 0 {
    payments_come_after_what_was_paid(statement, records, at - 1)
  }
}

spec fn carries_on(
  records: Records,
  next: Records,
  statement: Statement,
  later: Statement,
  made: Int,
) -> Bool {
  schedules_the_rest(statement, records)
    and schedules_the_rest(later, next)
    and is_entered_after(next, records, statement, made)
    and are_settled(later.lines, statement.lines)
    and later.credit == next.earlier_credit
}

proof fn a_row_stays_the_same(
  records: Records,
  next: Records,
  statement: Statement,
  later: Statement,
  made: Int,
  at: Int,
) {
  spec payments = statement.schedule.payments

  require carries_on(records, next, statement, later, made)
  require 0 <= at < later.schedule.payments.size, made + at < payments.size

  claim later.schedule.payments[at] == payments[made + at]

  if at > 0 {
    a_row_stays_the_same(records, next, statement, later, made, at - 1)
  }

  spec bill = payments[made + at].bill
  spec again = later.schedule.payments[at].bill
  spec months_before = bill.last_month - records.license.payments.months
  settled_lines_earn_the_same(bill.year, 0, months_before, statement.lines, later.lines)
  settled_lines_earn_the_same(
    bill.year, months_before, bill.last_month, statement.lines, later.lines,
  )
  prove bills_its_own_period(bill, statement.lines, records.license)
    and bills_its_own_period(again, later.lines, next.license)
  prove again.year == bill.year
    and again.last_month == bill.last_month
    and again.paid_before == bill.paid_before
  prove again == bill
}

proof fn the_schedule_carries_on(
  records: Records,
  next: Records,
  statement: Statement,
  later: Statement,
  made: Int,
) {
  spec payments = statement.schedule.payments
  spec rest = later.schedule.payments

  require carries_on(records, next, statement, later, made)

  claim rest == payments[made..] and later.schedule.unused == statement.schedule.unused

  spec both = min(rest.size, payments.size - made)
  prove every at in 0..both { rest[at] == payments[made + at] } by {
    a_row_stays_the_same(records, next, statement, later, made, at)
  }

  // Whichever schedule went on after the other's end would bill a year beyond the last sale's.
  if both < rest.size {
    years_never_go_back(later, next, both, rest.size - 1)
    years_never_go_back(later, next, 0, max(both - 1, 0))
    prove every line in later.lines { line.sale.sold_on.year < rest[both].bill.year }
    prove later.part_paid_year?.year != rest[rest.size - 1].bill.year
  }

  if made + both < payments.size {
    years_never_go_back(statement, records, made + both, payments.size - 1)
    years_never_go_back(statement, records, 0, max(made + both - 1, 0))

    // That's as impossible for the first statement as for the later one.
    prove every line in statement.lines { line.sale.sold_on.year < payments[made + both].bill.year }
    prove statement.part_paid_year?.year != payments[payments.size - 1].bill.year
  }
}
