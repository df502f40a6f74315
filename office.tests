// The steps that README.md gives the office, and what comes of following them.
import time { Date }
import ./credit { Payment }
import ./money { Amount }
import ./patent { BeforeGrant, Event, Patent }
import ./records { Records }
import ./royalties { recalculate }
import ./sale { Sale }
import ./samples { change, date, event, lapse_before_a_sale, sale_with_deduction }

// The records for next time, as README.md says to enter them.
pub fn settled(records: Records) -> Records {
  statement = recalculate(records)
  Records {
    ..records,
    patents: records.patents_now(),
    changes: [],
    sales: records.sales.map(sale => Sale { ..sale, billed: none }),
    earlier_credit: statement.credit,
    paid_so_far: statement.part_paid_year?.paid_so_far,
  }
}

// Settled records, once the schedule has been paid up to and including this row.
pub fn after_paying(records: Records, row: Payment) -> Records {
  Records {
    ..records,
    paid_through: :day(row.bill.ends_on()),
    earlier_credit: row.credit_left,
    paid_so_far: if row.bill.last_month < 12 { row.bill.paid_so_far() } else { none },
  }
}

pub fn with_late_sale(records: Records, sale: Sale) -> Records {
  is_in_paid_period = sale.sold_on <= records.paid_through.last_day()
  late = Sale { ..sale, billed: if is_in_paid_period { 0 } else { none } }
  Records { ..records, sales: records.sales + [late] }
}

// The first step for a restoration, which keeps what was billed from changing with the patents.
fn with_billed_amounts(records: Records) -> Records {
  var next = records
  for at, line in recalculate(records).lines {
    if line.sale.sold_on <= records.paid_through.last_day() {
      next.sales[at].billed = line.billed()
    }
  }

  next
}

// The records once their first patent is restored with no gap.
pub fn restored(records: Records) -> Records {
  var next = with_billed_amounts(records)
  next.patents[0].history.retain(event => event.status is not :lapsed)
  next.changes.retain(
    change => change.patent != records.patents[0].id or change.status is not :lapsed
  )
  next
}

// The same, where it's back in force only from `day`.
pub fn restored_on(records: Records, day: Date) -> Records {
  patent = records.updated(records.patents[0])
  if day > patent.expires_on { return records }
  history = patent.history
    .filter(event => event.status is not :lapsed)
    .map(event => Event { ..event, on: max(event.on, day) })

  var next = with_billed_amounts(records)
  next.patents.push(Patent { ..patent, id: "restored", filed_on: day, history })
  next
}

// The difference, the credit, and what's owed to the university.
fn balance(records: Records) -> List<Amount> {
  statement = recalculate(records)
  [statement.overpaid, statement.credit, statement.arrears]
}

fn earned(records: Records) -> List<Amount> {
  recalculate(records).lines.map(line => line.earned())
}

test "a sale that's reported late is charged for, before or after the statement is settled" {
  records = lapse_before_a_sale()
  late = sale_with_deduction("2026-07-30")
  expect balance(with_late_sale(records, late)) == [16_000, 16_000, 0]
  expect settled(records).earlier_credit == 30_000
  expect balance(with_late_sale(settled(records), late)) == [-14_000, 16_000, 0]
}

test "a late sale in a part-paid year adds to what it owes, and not to what it has paid" {
  var records = lapse_before_a_sale()
  records.license.payments = :quarterly
  records.paid_through = :day(date("2026-06-30"))
  statement = recalculate(with_late_sale(records, sale_with_deduction("2026-03-31")))
  part = statement.part_paid_year else panic("2026 is part-paid")
  expect statement.overpaid == 0
  expect part.paid_so_far == 44_000 and part.owed_so_far == 28_000
  expect statement.schedule.payments.map(payment => payment.bill.due()) == [0, 0]
  expect statement.schedule.payments.map(payment => payment.bill.excess()) == [0, 16_000]
  expect statement.schedule.unused == 16_000
}

test "a restoration with no gap takes the credit back, even once it's been used" {
  var records = restored(settled(lapse_before_a_sale()))
  expect balance(records) == [-30_000, 0, 0]
  records.earlier_credit = 0
  expect balance(records) == [-30_000, 0, 30_000]
}

test "a lapse's credit stands after news of an earlier revocation, until the lapse is removed" {
  var records = lapse_before_a_sale()
  records.license.patent_terms.reach_back.lapse = :months(12)
  records.patents[0].history.push(event("2026-10-01", :lapsed))
  records.earlier_credit = 30_000
  records.changes = [change("US-1", "2026-08-01", :revoked)]
  expect earned(records) == [14_000] and balance(records) == [0, 30_000, 0]
  records = restored(records)
  expect recalculate(records).lines[0].billed() == 14_000
  expect earned(records) == [44_000] and balance(records) == [-30_000, 0, 0]
}

test "a restoration with a gap takes back the credit only on the sales after the gap" {
  var records = lapse_before_a_sale()
  records.license.patent_terms.before_grant = each(BeforeGrant.all)
  records.sales.push(sale_with_deduction("2026-10-01"))
  expect balance(restored_on(settled(records), date("2026-10-01"))) == [-30_000, 30_000, 0]
}

test "a lapse that's restored with a gap still reaches back" {
  var records = lapse_before_a_sale()
  records.license.patent_terms.reach_back.lapse = :months(12)
  records.sales.push(sale_with_deduction("2026-11-30"))
  records.changes = [change("US-1", "2026-08-01", :lapsed)]
  expect settled(records).earlier_credit == 60_000
  records = restored_on(settled(records), date("2026-10-01"))
  expect earned(records) == [14_000, 44_000] and balance(records) == [-30_000, 30_000, 0]
}

test "an application that's granted after a gap bears back royalties on both sides of it" {
  var records = lapse_before_a_sale()
  records.license.patent_terms.before_grant = :back_royalties
  records.patents[0].history = []
  records.sales += [sale_with_deduction("2025-06-30"), sale_with_deduction("2026-10-01")]
  records = restored_on(settled(records), date("2026-10-01"))
  records.changes = [
    change("restored", "2027-01-01", :granted),
    change("US-1", "2026-01-01", :granted),
  ]
  expect earned(records) == [14_000, 44_000, 44_000]
  expect balance(records) == [-60_000, 0, 60_000]
}

test "after a gap, a revocation goes on both entries, and a lapse on the new one alone" {
  var records = lapse_before_a_sale()
  records.license.patent_terms.reach_back.revocation = :to_filing
  records.sales += [sale_with_deduction("2025-06-30"), sale_with_deduction("2026-12-01")]
  records = settled(restored_on(settled(records), date("2026-10-01")))
  records.earlier_credit = 0
  records.changes = [change("restored", "2026-11-01", :lapsed)]
  expect balance(records) == [30_000, 30_000, 0]
  records.changes = ["US-1", "restored"].map(id => change(id, "2027-01-01", :revoked))
  expect balance(records) == [60_000, 60_000, 0]
}
