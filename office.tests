// The steps that README.md gives the office, and what comes of following them.
import ./credit { Payment }
import ./money { Amount }
import ./records { Records }
import ./royalties { recalculate }
import ./sale { Sale }
import ./samples { lapse_with_share, sale_with_deduction }

// The records for next time, as README.md says to enter them.
pub fn settled(records: Records) -> Records {
  statement = recalculate(records)
  Records {
    ..records,
    patents: records.patents_now(),
    changes: [],
    sales: records.sales.map(sale => Sale { ..sale, billed: none }),
    earlier_credit: statement.credit,
    paid_so_far: statement.part_paid_year?.paid_so_far,
  }
}

// Settled records, once the schedule has been paid up to and including this row.
pub fn after_paying(records: Records, row: Payment) -> Records {
  Records {
    ..records,
    paid_through: :day(row.bill.ends_on()),
    earlier_credit: row.credit_left,
    paid_so_far: if row.bill.last_month < 12 { row.bill.paid_so_far() } else { none },
  }
}

pub fn with_late_sale(records: Records, sale: Sale) -> Records {
  is_in_paid_period = sale.sold_on <= records.paid_through.last_day()
  late = Sale { ..sale, billed: if is_in_paid_period { 0 } else { none } }
  Records { ..records, sales: records.sales + [late] }
}

// The difference, the credit, and what's owed to the university.
fn balance(records: Records) -> List<Amount> {
  statement = recalculate(records)
  [statement.overpaid, statement.credit, statement.arrears]
}

test "a sale that's reported late is charged for, before or after the statement is settled" {
  records = lapse_with_share(none)
  late = sale_with_deduction("2026-07-30")
  expect balance(with_late_sale(records, late)) == [16_000, 16_000, 0]
  expect settled(records).earlier_credit == 30_000
  expect balance(with_late_sale(settled(records), late)) == [-14_000, 16_000, 0]
}
