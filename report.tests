import ./royalties { recalculate }
import ./samples { change, lapse_in_mid_year, patent_in, quarterly_records, records_of, sale_on }

test "empty records have no difference" {
  expect summary(recalculate(records_of([]))) == """
    By product and country, before minimums: no sales

    By year: no sales

    Difference: none

    """
}

test "arrears are shown with the earlier credit that lowered them" {
  var records = records_of([sale_on("2022-06-01", 1000)], [change("US-1", "2022-01-01", :granted)])
  records.patents = [patent_in("US", [])]
  records.earlier_credit = 10
  expect summary(recalculate(records)).ends_with(
    "Difference: 30.00 underpaid\nEarlier credit: 10.00\nOwed to the university: 20.00\n"
  )
}

test "a credit with no later sales is shown as unused" {
  records = records_of([sale_on("2022-06-01", 1000)], [change("US-1", "2022-01-01", :lapsed)])
  expect summary(recalculate(records))
    .ends_with("Using the credit: no sales\n\nUnused credit: 30.00\n")
}

test "a license that's paid by periods shows its schedule even with no credit" {
  var records = quarterly_records()
  records.license.payments = :half_yearly
  records.sales = [sale_on("2026-06-30", 400_000), sale_on("2026-07-01", 400_000)]
  expect summary(recalculate(records)).ends_with("""
    Difference: none

    Payments to come
    Period ends     Earned       Bill  Credit used     To pay  Paid so far  Excess  Credit left
    2026-06-30   20,000.00  20,000.00         0.00  20,000.00    20,000.00    0.00         0.00
    2026-12-31   20,000.00  70,000.00         0.00  70,000.00    90,000.00    0.00         0.00

    Unused credit: 0.00

    """)
  records.license.payments = :yearly
  expect summary(recalculate(records)).ends_with("Difference: none\n")
}

test "a part-paid year's gap is shown either way, and when there's none" {
  var records = lapse_in_mid_year()
  records.paid_so_far = 39_999.99
  expect summary(recalculate(records)).contains("\n2026 so far: 0.01 underpaid\n")
  records.paid_so_far = 40_000
  expect summary(recalculate(records)).contains("\n2026 so far: neither overpaid nor underpaid\n")
  records.paid_so_far = 40_000.01
  expect summary(recalculate(records)).contains("\n2026 so far: 0.01 overpaid\n")
}
