// Compares the library with the model on generated worlds, and settles and pays their statements.
import ../credit { Payment }
import ../money { Amount }
import ../office { after_paying, settled }
import ../records { Problem }
import ../royalties { recalculate }
import ./entering { records_in }
import ./world { Row, World }

fn row_of(payment: Payment) -> Row {
  Row {
    ends_on: "{payment.bill.ends_on()}",
    earned: payment.bill.earned.units,
    due: payment.bill.due().units,
    credit_used: payment.credit_used.units,
    cash: payment.cash.units,
    paid_so_far: payment.bill.paid_so_far().units,
    excess: payment.bill.excess().units,
    credit_left: payment.credit_left.units,
  }
}

test "records are refused just when the model finds a mistake in them" (world: World) {
  if world.patents.any(patent => patent.is_refused()) {
    expect recalculate(records_in(world)) fails Problem
  } else {
    expect recalculate(records_in(world)) succeeds
  }
}

test "the statement agrees with the model" (drawn: World) {
  world = drawn.accepted()
  statement = recalculate(records_in(world))
  for at, sale in world.sales {
    expect statement.lines[at].before.charge.royalty.units == world.royalty(sale, false)
    expect statement.lines[at].after.charge.royalty.units == world.royalty(sale, true)
  }

  var overpaid = 0
  for year in 0..world.paid_years {
    overpaid += world.owed(year, 12, false) - world.owed(year, 12, true)
  }

  expect statement.overpaid.units == overpaid

  open_year = world.paid_years
  months = world.paid_months()
  expect (statement.part_paid_year is none) == (months == 0)
  if statement.part_paid_year is some(part) {
    expect part.year == 2020 + open_year and part.paid_so_far.units == world.already_paid(open_year)
    expect part.owed_so_far.units == world.owed(open_year, months, true)
    expect part.overpaid == part.paid_so_far - part.owed_so_far
  }

  part_overbilled = Amount.units(
    world.royalties(open_year, months, false) - world.royalties(open_year, months, true)
  )
  expect statement.markets.sum(market => market.overbilled())
    == statement.years.sum(year => year.billed - year.earned) + part_overbilled

  balance = overpaid + (world.earlier_credit else 0)
  expect statement.arrears.units == max(-balance, 0)

  rows = world.rows(max(balance, 0))
  expect statement.schedule.payments.map(row_of) == rows
  expect statement.schedule.unused.units == (rows.last()?.credit_left else max(balance, 0))
}

test "a statement that's settled as README.md says gives no difference next time" (world: World) {
  records = records_in(world.accepted())
  statement = recalculate(settled(records))
  expect statement.overpaid == 0
  expect statement.lines.map(line => line.after)
    == recalculate(records).lines.map(line => line.after)
}

test "after any payment that's entered as README.md says, the rest stay the same" (world: World) {
  var records = records_in(world.accepted())
  schedule = recalculate(records).schedule
  records = settled(records)
  expect recalculate(records).schedule == schedule
  for at, payment in schedule.payments {
    records = after_paying(records, payment)
    later = recalculate(records).schedule
    expect later.payments == schedule.payments[at + 1..] and later.unused == schedule.unused
  }
}
