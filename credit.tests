import ./money { Amount }

const bills: List<Bill> = [
  Bill { year: 2027, earned: 130, minimum: 100 },
  Bill { year: 2028, earned: 80, minimum: 100 },
  Bill { year: 2029, earned: 200, minimum: 100 },
]

test "credit comes only out of what's due above each minimum" {
  plan = schedule(50, bills)
  expect plan.payments.map(p => "{p.credit_used} {p.cash} {p.credit_left}")
    == ["30.00 100.00 20.00", "0.00 100.00 20.00", "20.00 180.00 0.00"]
  expect plan.unused == 0
}

test "credit that doesn't fit is left unused" {
  expect schedule(500, bills).unused == 370
  expect schedule(500, []) == Schedule { payments: [], unused: 500 }
}

test "with no credit, each bill is paid in cash" {
  expect schedule(0, bills).payments.map(p => p.cash) == [130, 100, 200]
}

// The second quarter of a year that has earned and paid 50 toward a minimum of 90.
const quarter = Bill {
  year: 2026,
  earned: 20,
  minimum: 90,
  last_month: 6,
  earned_before: 50,
  paid_before: 50,
}

test "a period is billed the minimum only from when it's due" {
  expect "{quarter.ends_on()}" == "2026-06-30"
  expect quarter.due() == 20 and quarter.paid_so_far() == 70
  expect Bill { ..quarter, minimum_due: :first_payment }.due() == 40
  expect Bill { ..quarter, last_month: 12 }.due() == 40
}

test "a bill is met in cash up to the minimum, then from credit, and then in cash again" {
  expect schedule(15, [quarter]).payments[0].credit_used == 0
  payment = schedule(15, [Bill { ..quarter, earned: 70 }]).payments[0]
  expect payment.credit_used == 15 and payment.cash == 40 + 15
  expect schedule(500, [Bill { ..quarter, earned: 70 }]).payments[0].cash == 40
}

test "an overpaid year is billed nothing, and its excess joins the credit only as it ends" {
  overpaid = Bill { ..quarter, paid_before: 100 }
  plan = schedule(5, [overpaid, Bill { ..overpaid, last_month: 12 }])
  expect plan.payments.map(p => "{p.bill.due()} {p.bill.excess()} {p.credit_left}")
    == ["0.00 0.00 5.00", "0.00 10.00 15.00"]
}

test "an excess may bring the credit up to the largest amount, and no further" {
  largest = Amount.units(Int.max_value())
  overpaid = Bill { ..quarter, last_month: 12, paid_before: 100 }
  expect schedule(largest - 10, [overpaid]).unused == largest
  expect schedule(largest - 9.99, [overpaid]) fails money.TooLarge {}
}
