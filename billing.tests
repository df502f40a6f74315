import ./license { Minimum }
import ./money { Amount }
import ./records { Records }
import ./royalties { recalculate }
import ./samples {
  change, date, event, lapse_before_a_sale, lapse_in_mid_year, quarterly_records, quarterly_sales,
  sale_on, sale_with_deduction,
}

fn whole(amount: Amount) -> Text { amount.text().without_trailing_zeros() }

// Each row's last day, earned, bill, credit used, cash, paid so far, excess and credit left.
fn rows(records: Records) -> List<Text> {
  recalculate(records).schedule.payments.map(p => {
    bill = p.bill
    amounts: List<Amount> = [
      bill.earned,
      bill.due(),
      p.credit_used,
      p.cash,
      bill.paid_so_far(),
      bill.excess(),
      p.credit_left,
    ]
    "{bill.ends_on()} {amounts.map(whole).join(" ")}"
  })
}

test "credit is used only once the year's payments have reached its minimum" {
  var records = quarterly_records()
  records.earlier_credit = 70_000
  expect rows(records) == [
    "2026-03-31 50000 50000 0 50000 50000 0 70000",
    "2026-06-30 50000 50000 10000 40000 100000 0 60000",
    "2026-09-30 50000 50000 50000 0 150000 0 10000",
    "2026-12-31 50000 50000 10000 40000 200000 0 0",
  ]
  records.license.payments = :yearly
  expect rows(records) == ["2026-12-31 200000 200000 70000 130000 200000 0 0"]
}

test "a minimum that's due at the first payment is set against the later ones" {
  var records = quarterly_records()
  records.earlier_credit = 70_000
  records.license.minimum_due = :first_payment
  expect rows(records) == [
    "2026-03-31 50000 90000 0 90000 90000 0 70000",
    "2026-06-30 50000 10000 10000 0 100000 0 60000",
    "2026-09-30 50000 50000 50000 0 150000 0 10000",
    "2026-12-31 50000 50000 10000 40000 200000 0 0",
  ]
}

test "a sale belongs to the half in which it was sold, and the last makes up the minimum" {
  var records = quarterly_records()
  records.license.payments = :half_yearly
  records.patents[0].history.push(event("2026-01-01", :lapsed))
  records.sales = [sale_on("2026-06-30", 1_000_000), sale_on("2026-07-01", 1_000_000)]
  records.paid_through = :day(date("2025-12-31"))
  expect recalculate(records).part_paid_year is none and recalculate(records).credit == 0
  expect rows(records)
    == ["2026-06-30 20000 20000 0 20000 20000 0 0", "2026-12-31 20000 70000 0 70000 90000 0 0"]
}

test "empty periods have a row, to the end of the last sale's year" {
  var records = quarterly_records()
  records.license.payments = :half_yearly
  records.sales = [sale_on("2027-01-01", 2_000_000)]
  expect rows(records) == [
    "2026-06-30 0 0 0 0 0 0 0",
    "2026-12-31 0 90000 0 90000 90000 0 0",
    "2027-06-30 100000 100000 0 100000 100000 0 0",
    "2027-12-31 0 0 0 0 100000 0 0",
  ]
}

test "a later year's minimum is billed only once there's a sale for it, even one of 0" {
  var records = lapse_before_a_sale()
  records.license.payments = :quarterly
  records.license.minimums = [Minimum { from_year: 2027, amount: 10_000 }]
  records.license.minimum_due = :first_payment
  expect rows(records) == [] and recalculate(records).schedule.unused == 30_000
  records.sales.push(sale_on("2027-12-31", 0))
  expect rows(records) == [
    "2027-03-31 0 10000 0 10000 10000 0 30000",
    "2027-06-30 0 0 0 0 10000 0 30000",
    "2027-09-30 0 0 0 0 10000 0 30000",
    "2027-12-31 0 0 0 0 10000 0 30000",
  ]
  expect recalculate(records).schedule.unused == 30_000
}

// What the part-paid year has paid, what it owes, and the gap.
fn so_far(records: Records) -> (Amount, Amount, Amount) {
  year = recalculate(records).part_paid_year else panic("no year is part-paid")
  (year.paid_so_far, year.owed_so_far, year.overpaid)
}

test "an overpaid year is billed nothing more, and its excess is credit for the next" {
  records = lapse_in_mid_year()
  statement = recalculate(records)
  expect statement.years == [] and statement.overpaid == 0 and statement.credit == 0
  expect so_far(records) == (100_000, 40_000, 60_000)
  expect rows(records) == [
    "2026-09-30 20000 0 0 0 100000 0 0",
    "2026-12-31 20000 0 0 0 100000 10000 10000",
    "2027-03-31 30000 30000 0 30000 30000 0 10000",
    "2027-06-30 30000 30000 0 30000 60000 0 10000",
    "2027-09-30 30000 30000 0 30000 90000 0 10000",
    "2027-12-31 30000 30000 10000 20000 120000 0 0",
  ]
  expect statement.schedule.unused == 0
}

test "settled a quarter later, with paid_so_far, it has the same remaining payments" {
  var records = lapse_in_mid_year()
  records.changes = []
  records.patents[0].history.push(event("2026-01-01", :lapsed))
  records.paid_through = :day(date("2026-09-30"))
  records.paid_so_far = 100_000
  expect so_far(records) == (100_000, 60_000, 40_000)
  expect rows(records) == rows(lapse_in_mid_year())[1..]
}

test "an underpaid year catches up in its next bill, and not by arrears" {
  var records = quarterly_records()
  records.license.patent_terms.before_grant = :back_royalties
  records.patents[0].history = []
  records.changes = [change("US-1", "2026-07-15", :granted)]
  records.sales.truncate(2)
  records.paid_through = :day(date("2026-06-30"))
  records.earlier_credit = 70_000
  statement = recalculate(records)
  expect so_far(records) == (40_000, 100_000, -60_000)
  expect statement.credit == 70_000 and statement.arrears == 0
  expect rows(records)
    == ["2026-09-30 0 60000 10000 50000 100000 0 60000", "2026-12-31 0 0 0 0 100000 0 60000"]
  expect statement.schedule.unused == 60_000
}

test "a part-paid year's excess isn't set against an earlier year's arrears" {
  var records = lapse_before_a_sale()
  records.license.payments = :quarterly
  records.license.patent_terms.before_grant = :back_royalties
  records.patents[0].history = []
  records.changes = [change("US-1", "2026-07-01", :granted)]
  records.sales.push(sale_with_deduction("2025-06-30"))
  records.paid_through = :day(date("2026-06-30"))
  records.paid_so_far = 100_000
  statement = recalculate(records)
  expect statement.overpaid == -30_000 and statement.arrears == 30_000
  expect rows(records) == ["2026-09-30 0 0 0 0 100000 0 0", "2026-12-31 0 0 0 0 100000 56000 56000"]
  expect statement.schedule.unused == 56_000
}

test "a part-paid year is in the totals by product and country, but not in the difference" {
  var records = quarterly_records()
  records.changes = [change("US-1", "2025-07-01", :lapsed)]
  records.sales.extend(quarterly_sales(2025))
  records.paid_through = :day(date("2026-03-31"))
  statement = recalculate(records)
  expect statement.years.map(year => year.year) == [2025]
  expect statement.overpaid == 60_000 and statement.credit == 60_000
  expect statement.markets.map(m => "{m.billed} {m.earned}") == ["250000.00 160000.00"]
  expect so_far(records) == (50_000, 20_000, 30_000)
  expect rows(records) == [
    "2026-06-30 20000 0 0 0 50000 0 60000",
    "2026-09-30 20000 10000 0 10000 60000 0 60000",
    "2026-12-31 20000 30000 0 30000 90000 0 60000",
  ]
  expect statement.schedule.unused == 60_000
}

test "what's been paid so far goes by the billed amounts, and a minimum that was due" {
  var records = lapse_in_mid_year()
  records.sales[0].billed = 1000
  expect so_far(records) == (51_000, 40_000, 11_000)
  records.license.minimum_due = :first_payment
  expect so_far(records) == (90_000, 90_000, 0)
}

test "a paid_so_far of nothing leaves a minimum that was due to the next bill" {
  var records = lapse_in_mid_year()
  records.license.minimum_due = :first_payment
  records.paid_so_far = 0
  expect so_far(records) == (0, 90_000, -90_000)
  expect rows(records)[0] == "2026-09-30 20000 90000 0 90000 90000 0 0"
}

test "a part-paid year is scheduled to its end, even with no sales in it or after it" {
  var records = quarterly_records()
  records.sales = if each(true, false) { quarterly_sales(2025) } else { [] }
  records.paid_through = :day(date("2026-09-30"))
  expect rows(records) == ["2026-12-31 0 90000 0 90000 90000 0 0"]
}

test "the calendar's first and last years may be part-paid" {
  var records = quarterly_records()
  records.sales = [sale_on("9999-12-31", 1000), sale_on("0000-01-01", 1000)]
  records.paid_through = :day(date("0000-03-31"))
  expect recalculate(records).years == [] and recalculate(records).schedule.payments.size == 39_999
  records.paid_through = :day(date("9999-09-30"))
  expect recalculate(records).years.size == 9999
  expect rows(records) == ["9999-12-31 20 90000 0 90000 90000 0 0"]
}
