import ./money { Amount }
import ./records { Records }
import ./royalties { recalculate }
import ./samples { event, quarterly_records, sale_on }

fn whole(amount: Amount) -> Text { amount.text().without_trailing_zeros() }

// Each row's last day, earned, bill, credit used, cash, paid so far, excess and credit left.
fn rows(records: Records) -> List<Text> {
  recalculate(records).schedule.payments.map(p => {
    bill = p.bill
    amounts: List<Amount> = [
      bill.earned,
      bill.due(),
      p.credit_used,
      p.cash,
      bill.paid_so_far(),
      bill.excess(),
      p.credit_left,
    ]
    "{bill.ends_on()} {amounts.map(whole).join(" ")}"
  })
}

test "credit is used only once the year's payments have reached its minimum" {
  var records = quarterly_records()
  records.earlier_credit = 70_000
  expect rows(records) == [
    "2026-03-31 50000 50000 0 50000 50000 0 70000",
    "2026-06-30 50000 50000 10000 40000 100000 0 60000",
    "2026-09-30 50000 50000 50000 0 150000 0 10000",
    "2026-12-31 50000 50000 10000 40000 200000 0 0",
  ]
  records.license.payments = :yearly
  expect rows(records) == ["2026-12-31 200000 200000 70000 130000 200000 0 0"]
}

test "a minimum that's due at the first payment is set against the later ones" {
  var records = quarterly_records()
  records.earlier_credit = 70_000
  records.license.minimum_due = :first_payment
  expect rows(records) == [
    "2026-03-31 50000 90000 0 90000 90000 0 70000",
    "2026-06-30 50000 10000 10000 0 100000 0 60000",
    "2026-09-30 50000 50000 50000 0 150000 0 10000",
    "2026-12-31 50000 50000 10000 40000 200000 0 0",
  ]
}

test "a sale belongs to the half in which it was sold, and the last makes up the minimum" {
  var records = quarterly_records()
  records.license.payments = :half_yearly
  records.patents[0].history.push(event("2026-01-01", :lapsed))
  records.sales = [sale_on("2026-06-30", 1_000_000), sale_on("2026-07-01", 1_000_000)]
  expect rows(records)
    == ["2026-06-30 20000 20000 0 20000 20000 0 0", "2026-12-31 20000 70000 0 70000 90000 0 0"]
}

test "empty periods have a row, to the end of the last sale's year" {
  var records = quarterly_records()
  records.license.payments = :half_yearly
  records.sales = [sale_on("2027-01-01", 2_000_000)]
  expect rows(records) == [
    "2026-06-30 0 0 0 0 0 0 0",
    "2026-12-31 0 90000 0 90000 90000 0 0",
    "2027-06-30 100000 100000 0 100000 100000 0 0",
    "2027-12-31 0 0 0 0 100000 0 0",
  ]
}
