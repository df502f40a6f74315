const bills: List<Bill> = [
  Bill { year: 2027, earned: 130, minimum: 100 },
  Bill { year: 2028, earned: 80, minimum: 100 },
  Bill { year: 2029, earned: 200, minimum: 100 },
]

test "credit comes only out of what's due above each minimum" {
  plan = schedule(50, bills)
  expect plan.payments.map(p => "{p.credit_used} {p.cash} {p.credit_left}")
    == ["30.00 100.00 20.00", "0.00 100.00 20.00", "20.00 180.00 0.00"]
  expect plan.unused == 0
}

test "credit that doesn't fit is left unused" {
  expect schedule(500, bills).unused == 370
  expect schedule(500, []) == Schedule { payments: [], unused: 500 }
}

test "with no credit, each bill is paid in cash" {
  expect schedule(0, bills).payments.map(p => p.cash) == [130, 100, 200]
}
