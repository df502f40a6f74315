import ./license { Minimum }
import ./patent { BeforeGrant, Patent, ReachBack, Status }
import ./sale { Sale }
import ./samples {
  change, date, event, lapse_with_share, patent_in, records_of, sale_on, sale_with_deduction,
  usual_license,
}

// Each bears 50 at the patent rate, and 20 at the know-how rate.
fn yearly_sales() -> List<Sale> {
  [sale_on("2020-06-01", 1000), sale_on("2021-06-01", 1000), sale_on("2022-06-01", 1000)]
}

fn overpaid_by_year(records: Records) -> List<Amount> {
  recalculate(records).years.map(year => year.overpaid())
}

test "with no changes, or no sales, there's no difference" {
  expect overpaid_by_year(records_of(yearly_sales())) == [0, 0, 0]
  expect recalculate(records_of([])).years == []
  expect recalculate(records_of([])).overpaid == 0
}

test "a loss reprices later sales, and earlier ones only if the license says so" {
  var records = records_of(yearly_sales(), [change("US-1", "2022-01-01", :revoked)])
  expect overpaid_by_year(records) == [0, 0, 30]
  records.license.patent_terms.reach_back.revocation = :months(12)
  expect overpaid_by_year(records) == [0, 30, 30]
  records.license.patent_terms.reach_back.revocation = :to_filing
  expect recalculate(records).overpaid == 90
}

test "a loss changes nothing while another patent covers the sale" {
  var records = records_of(yearly_sales(), [change("US-1", "2019-01-01", :lapsed)])
  records.patents.push(Patent { ..records.patents[0], id: "US-2" })
  expect recalculate(records).overpaid == 0
}

test "a late grant leaves too little paid" {
  var records = records_of(yearly_sales(), [change("US-1", "2022-01-01", :granted)])
  records.patents = [patent_in("US", [])]
  expect overpaid_by_year(records) == [0, 0, -30]
  records.license.patent_terms.before_grant = :back_royalties
  expect recalculate(records).overpaid == -90
}

test "a patent that's lost on the day of its grant keeps its back royalties" {
  loss = change("US-1", "2022-01-01", each(Status.lapsed, :revoked))
  var records = records_of(yearly_sales(), [loss])
  records.patents = [patent_in("US", [event("2022-01-01", :granted)])]
  records.license.patent_terms.before_grant = :back_royalties
  expect overpaid_by_year(records) == [0, 0, 30]
  records.license.patent_terms.reach_back = ReachBack {
    lapse: :months(12),
    revocation: :months(12),
  }

  expect overpaid_by_year(records) == [0, 30, 30]
}

test "the minimum limits what comes back" {
  var records = records_of(yearly_sales(), [change("US-1", "2019-01-01", :lapsed)])
  records.license.minimums = [
    Minimum { from_year: 2021, amount: 45 },
    Minimum { from_year: 2022, amount: 60 },
  ]
  expect overpaid_by_year(records) == [30, 5, 0]
}

test "a year with no sales owes its minimum" {
  var records = records_of([sale_on("2021-06-01", 1000)])
  records.license.minimums = [Minimum { from_year: 2000, amount: 10 }]
  expect recalculate(records).years.map(year => "{year.year} {year.due}")
    == ["2021 50.00", "2022 10.00"]
}

test "a sale that was already billed at the lower rate isn't credited again" {
  var records = records_of(yearly_sales(), [change("US-1", "2019-01-01", :lapsed)])
  records.sales[2].billed = 20
  expect overpaid_by_year(records) == [30, 30, 0]
}

test "a total that's too large is refused" {
  largest = Amount.units(Int.max_value())
  sales = yearly_sales().map(sale => Sale { ..sale, billed: largest })
  expect recalculate(records_of(sales)) fails money.TooLarge {}
}

test "the largest credit is allowed, and one more cent is refused" {
  largest = Amount.units(Int.max_value())
  var records = records_of([Sale { ..sale_on("2022-06-01", 0), billed: largest - 0.01 }])
  records.earlier_credit = 0.01
  expect recalculate(records).schedule.unused == largest
  records.earlier_credit = 0.02
  expect recalculate(records) fails money.TooLarge {}
}

test "a year's royalties may add up to the largest amount, and no more" {
  largest = Amount.units(Int.max_value())
  (first, second) = each(("2022-01-01", "2022-12-31"), ("2023-01-01", "2023-12-31"))
  var records = records_of([sale_on(first, largest - 0.01), sale_on(second, 0.01)])
  records.license.products["probe"].patent.percent = 100
  expect recalculate(records).lines.sum(line => line.earned()) == largest
  records.sales[1].net_sales = 0.02
  expect recalculate(records) fails money.TooLarge {}
}

test "a minimum of nine trillion fits in every year of the calendar" {
  var records = records_of([sale_on("0000-01-01", 0)])
  records.license.minimums = [Minimum { from_year: 0, amount: 9_000_000_000_000 }]
  records.paid_through = :year(9999)
  expect recalculate(records).years.sum(year => year.due) == 90_000_000_000_000_000
}

test "sales at both ends of the calendar, in any order, have a year each and all between" {
  var records = records_of([sale_on("9999-12-31", 1000), sale_on("0000-01-01", 1000)])
  records.paid_through = :year(each(0, 9999))
  records.earlier_credit = 5
  statement = recalculate(records)
  expect statement.years.size + statement.schedule.payments.size == 10_000
  expect statement.schedule.unused == if records.paid_through == :year(0) { 0 } else { 5 }
}

test "credit is used against later years at their new rates, down to each minimum" {
  forecast = [sale_on("2023-06-01", 2000), sale_on("2025-06-01", 5000)]
  var records = records_of(yearly_sales() + forecast, [change("US-1", "2019-01-01", :lapsed)])
  records.license.minimums = [Minimum { from_year: 2023, amount: 25 }]
  statement = recalculate(records)
  expect statement.credit == 90 and statement.arrears == 0
  expect statement.schedule.payments.map(p => "{p.bill.year} {p.credit_used} {p.cash}")
    == ["2023 15.00 25.00", "2024 0.00 25.00", "2025 75.00 25.00"]
  expect statement.schedule.unused == 0
}

test "with no later sales, all of the credit is unused" {
  records = records_of(yearly_sales(), [change("US-1", "2019-01-01", :lapsed)])
  expect recalculate(records).schedule == Schedule { payments: [], unused: 90 }
}

test "arrears are met from an earlier credit first" {
  var records = records_of(yearly_sales(), [change("US-1", "2022-01-01", :granted)])
  records.patents = [patent_in("US", [])]
  records.earlier_credit = 10
  expect recalculate(records).arrears == 20 and recalculate(records).credit == 0
  records.earlier_credit = 100
  expect recalculate(records).arrears == 0 and recalculate(records).credit == 70
}

test "the paid years are added up by product and by country" {
  probe = sale_on("2020-06-01", 1000)
  sales = [
    Sale { ..probe, id: "a", product: "sensor" },
    Sale { ..probe, id: "b" },
    Sale { ..probe, id: "c", made_in: "CN", sold_in: "DE" },
    sale_on("2022-06-01", 1000),
    sale_on("2023-06-01", 1000),
  ]
  narrowing = change("US-1", "2019-01-01", :narrowed_to_exclude(["probe"]))
  found = recalculate(records_of(sales, [narrowing])).markets
  expect found.map(m => "{m.product} {m.made_in} {m.sold_in} {m.billed} {m.overbilled()}")
    == ["probe CN DE 20.00 0.00", "probe US US 100.00 60.00", "sensor US US 50.00 0.00"]
}

// What the first sale was billed, what it now deducts and earns, and the statement's difference.
fn outcome(records: Records) -> List<Amount> {
  statement = recalculate(records)
  line = statement.lines[0]
  [line.billed(), line.after.charge.deduction, line.earned(), statement.overpaid]
}

test "a know-how share of 0 deducts nothing, and one that's left out is the patent's" {
  expect outcome(lapse_with_share(0)) == [44_000, 0, 20_000, 24_000]
  expect outcome(lapse_with_share(none)) == [44_000, 6000, 14_000, 30_000]
}

test "a smaller know-how share is rounded down to a cent" {
  var records = lapse_with_share(25)
  expect outcome(records) == [44_000, 3000, 17_000, 27_000]
  records.sales[0].paid_to_others = 12_000.03
  expect outcome(records) == [43_999.99, 3000, 17_000, 26_999.99]
}

test "a larger know-how share stops at the know-how floor" {
  expect outcome(lapse_with_share(100)) == [44_000, 10_000, 10_000, 34_000]
}

test "a sale at the patent rate doesn't go by the know-how share" {
  expect outcome(Records { ..lapse_with_share(0), changes: [] }) == [44_000, 6000, 44_000, 0]
}

test "a license may allow a deduction only at the know-how rate" {
  license = License { ..usual_license(), know_how_deductible_percent: 25 }
  expect outcome(Records { ..lapse_with_share(25), license }) == [50_000, 3000, 17_000, 33_000]
}

test "a late grant moves a sale to the patent's share" {
  var records = lapse_with_share(0)
  records.license.patent_terms.before_grant = :back_royalties
  records.patents[0].history = []
  records.changes = [change("US-1", "2026-09-01", :granted)]
  expect outcome(records) == [20_000, 6000, 44_000, -24_000]
  expect recalculate(records).arrears == 24_000
}

test "the know-how share applies to a part-paid year and to the schedule" {
  var records = lapse_with_share(25)
  records.license.payments = :quarterly
  records.license.minimums = [Minimum { from_year: 2026, amount: 30_000 }]
  records.sales = [sale_with_deduction("2026-03-31"), sale_with_deduction("2026-09-30")]
  records.paid_through = :day(date("2026-06-30"))
  statement = recalculate(records)
  part = statement.part_paid_year else panic("2026 is part-paid")
  expect part.paid_so_far == 44_000 and part.owed_so_far == 17_000 and part.overpaid == 27_000
  expect statement.schedule.payments.map(p => "{p.bill.earned} {p.bill.due()} {p.bill.excess()}")
    == ["17000.00 0.00 0.00", "0.00 0.00 10000.00"]
  expect statement.schedule.unused == 10_000
}

// The sale bears 10,000 under the patent, and would bear 20,000 by the know-how share alone.
fn lapse_with_low_floor() -> Records {
  var records = lapse_with_share(0)
  records.license.products["probe"].patent.floor = 1
  records.sales[0].paid_to_others = 80_000
  records
}

test "a smaller know-how share doesn't let any kind of loss raise a royalty" {
  var records = lapse_with_low_floor()
  records.changes[0].status = each(Status.lapsed, :revoked, :narrowed_to_exclude(["probe"]))
  expect outcome(records) == [10_000, 10_000, 10_000, 0]
  expect recalculate(records).lines[0].after.basis == :know_how
}

test "a sale deducts more than the know-how share only as far as a loss would raise its royalty" {
  var records = lapse_with_low_floor()
  records.sales[0].paid_to_others = 59_999.98
  expect outcome(records) == [20_000.01, 0, 20_000, 0.01]
  records.sales[0].paid_to_others = 60_000
  expect outcome(records) == [20_000, 0, 20_000, 0]
  records.sales[0].paid_to_others = 60_000.02
  expect outcome(records) == [19_999.99, 0.01, 19_999.99, 0]
}

test "a loss that's been settled into the history still raises no royalty" {
  var records = lapse_with_low_floor()
  records.patents = records.patents_now()
  records.changes = []
  expect outcome(records) == [10_000, 10_000, 10_000, 0]
}

test "a sale that lost no patent goes by the know-how share, even if the patent rate costs less" {
  var abroad = lapse_with_low_floor(), expired = lapse_with_low_floor()
  var never_granted = lapse_with_low_floor()
  abroad.patents[0].country = "DE"
  expired.patents[0].expires_on = date("2026-06-29")
  never_granted.patents[0].history = []
  expect outcome(each(abroad, expired, never_granted)) == [20_000, 0, 20_000, 0]
}

test "a late grant can lower a royalty" {
  var records = lapse_with_low_floor()
  records.patents[0].history = []
  records.changes = [change("US-1", "2026-01-01", :granted)]
  expect outcome(records) == [20_000, 40_000, 10_000, 10_000]
}

test "a grant for one product gives no credit on one that it leaves out" {
  (before_grant, royalty): (BeforeGrant, Amount) =
    each((:know_how_rate, 20_000), (:back_royalties, 20_000), (:patent_rate, 10_000))
  var records = lapse_with_low_floor()
  records.license.patent_terms.before_grant = before_grant
  records.patents[0].history = [event("2017-01-01", :narrowed_to_exclude(["probe"]))]
  records.changes = [change("US-1", "2026-01-01", :granted)]
  expect outcome(records) == [royalty, 20_000 - royalty, royalty, 0]
}

test "a narrowing loses no patent on the day of the grant, but does on the next" {
  var records = lapse_with_low_floor()
  records.changes = [change("US-1", "2018-01-01", :narrowed_to_exclude(["probe"]))]
  expect outcome(records) == [10_000, 0, 20_000, -10_000]
  expect recalculate(records).arrears == 10_000
  records.changes[0].on = date("2018-01-02")
  expect outcome(records) == [10_000, 10_000, 10_000, 0]
}
