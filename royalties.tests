import ./license { Minimum }
import ./patent { Patent, ReachBack, Status }
import ./sale { Sale }
import ./samples { change, event, patent_in, records_of, sale_on }

// Each bears 50 at the patent rate, and 20 at the know-how rate.
fn yearly_sales() -> List<Sale> {
  [sale_on("2020-06-01", 1000), sale_on("2021-06-01", 1000), sale_on("2022-06-01", 1000)]
}

fn overpaid_by_year(records: Records) -> List<Amount> {
  recalculate(records).years.map(year => year.overpaid())
}

test "with no changes, or no sales, there's no difference" {
  expect overpaid_by_year(records_of(yearly_sales())) == [0, 0, 0]
  expect recalculate(records_of([])).years == []
  expect recalculate(records_of([])).overpaid == 0
}

test "a loss reprices later sales, and earlier ones only if the license says so" {
  var records = records_of(yearly_sales(), [change("US-1", "2022-01-01", :revoked)])
  expect overpaid_by_year(records) == [0, 0, 30]
  records.license.patent_terms.reach_back.revocation = :months(12)
  expect overpaid_by_year(records) == [0, 30, 30]
  records.license.patent_terms.reach_back.revocation = :to_filing
  expect recalculate(records).overpaid == 90
}

test "a loss changes nothing while another patent covers the sale" {
  var records = records_of(yearly_sales(), [change("US-1", "2019-01-01", :lapsed)])
  records.patents.push(Patent { ..records.patents[0], id: "US-2" })
  expect recalculate(records).overpaid == 0
}

test "a late grant leaves too little paid" {
  var records = records_of(yearly_sales(), [change("US-1", "2022-01-01", :granted)])
  records.patents = [patent_in("US", [])]
  expect overpaid_by_year(records) == [0, 0, -30]
  records.license.patent_terms.before_grant = :back_royalties
  expect recalculate(records).overpaid == -90
}

test "a patent that's lost on the day of its grant keeps its back royalties" {
  loss = change("US-1", "2022-01-01", each(Status.lapsed, :revoked))
  var records = records_of(yearly_sales(), [loss])
  records.patents = [patent_in("US", [event("2022-01-01", :granted)])]
  records.license.patent_terms.before_grant = :back_royalties
  expect overpaid_by_year(records) == [0, 0, 30]
  records.license.patent_terms.reach_back = ReachBack {
    lapse: :months(12),
    revocation: :months(12),
  }

  expect overpaid_by_year(records) == [0, 30, 30]
}

test "the minimum limits what comes back" {
  var records = records_of(yearly_sales(), [change("US-1", "2019-01-01", :lapsed)])
  records.license.minimums = [
    Minimum { from_year: 2021, amount: 45 },
    Minimum { from_year: 2022, amount: 60 },
  ]
  expect overpaid_by_year(records) == [30, 5, 0]
}

test "a year with no sales owes its minimum" {
  var records = records_of([sale_on("2021-06-01", 1000)])
  records.license.minimums = [Minimum { from_year: 2000, amount: 10 }]
  expect recalculate(records).years.map(year => "{year.year} {year.due}")
    == ["2021 50.00", "2022 10.00"]
}

test "a sale that was already billed at the lower rate isn't credited again" {
  var records = records_of(yearly_sales(), [change("US-1", "2019-01-01", :lapsed)])
  records.sales[2].billed = 20
  expect overpaid_by_year(records) == [30, 30, 0]
}

test "a total that's too large is refused" {
  largest = Amount.units(Int.max_value())
  sales = yearly_sales().map(sale => Sale { ..sale, billed: largest })
  expect recalculate(records_of(sales)) fails money.TooLarge {}
}

test "the largest credit is allowed, and one more cent is refused" {
  largest = Amount.units(Int.max_value())
  var records = records_of([Sale { ..sale_on("2022-06-01", 0), billed: largest - 0.01 }])
  records.earlier_credit = 0.01
  expect recalculate(records).schedule.unused == largest
  records.earlier_credit = 0.02
  expect recalculate(records) fails money.TooLarge {}
}

test "a year's royalties may add up to the largest amount, and no more" {
  largest = Amount.units(Int.max_value())
  (first, second) = each(("2022-01-01", "2022-12-31"), ("2023-01-01", "2023-12-31"))
  var records = records_of([sale_on(first, largest - 0.01), sale_on(second, 0.01)])
  records.license.products["probe"].patent.percent = 100
  expect recalculate(records).lines.sum(line => line.earned()) == largest
  records.sales[1].net_sales = 0.02
  expect recalculate(records) fails money.TooLarge {}
}

test "a minimum of nine trillion fits in every year of the calendar" {
  var records = records_of([sale_on("0000-01-01", 0)])
  records.license.minimums = [Minimum { from_year: 0, amount: 9_000_000_000_000 }]
  records.paid_through = :year(9999)
  expect recalculate(records).years.sum(year => year.due) == 90_000_000_000_000_000
}

test "sales at both ends of the calendar, in any order, have a year each and all between" {
  var records = records_of([sale_on("9999-12-31", 1000), sale_on("0000-01-01", 1000)])
  records.paid_through = :year(each(0, 9999))
  records.earlier_credit = 5
  statement = recalculate(records)
  expect statement.years.size + statement.schedule.payments.size == 10_000
  expect statement.schedule.unused == if records.paid_through == :year(0) { 0 } else { 5 }
}

test "credit is used against later years at their new rates, down to each minimum" {
  forecast = [sale_on("2023-06-01", 2000), sale_on("2025-06-01", 5000)]
  var records = records_of(yearly_sales() + forecast, [change("US-1", "2019-01-01", :lapsed)])
  records.license.minimums = [Minimum { from_year: 2023, amount: 25 }]
  statement = recalculate(records)
  expect statement.credit == 90 and statement.arrears == 0
  expect statement.schedule.payments.map(p => "{p.bill.year} {p.credit_used} {p.cash}")
    == ["2023 15.00 25.00", "2024 0.00 25.00", "2025 75.00 25.00"]
  expect statement.schedule.unused == 0
}

test "with no later sales, all of the credit is unused" {
  records = records_of(yearly_sales(), [change("US-1", "2019-01-01", :lapsed)])
  expect recalculate(records).schedule == Schedule { payments: [], unused: 90 }
}

test "arrears are met from an earlier credit first" {
  var records = records_of(yearly_sales(), [change("US-1", "2022-01-01", :granted)])
  records.patents = [patent_in("US", [])]
  records.earlier_credit = 10
  expect recalculate(records).arrears == 20 and recalculate(records).credit == 0
  records.earlier_credit = 100
  expect recalculate(records).arrears == 0 and recalculate(records).credit == 70
}

test "the paid years are added up by product and by country" {
  probe = sale_on("2020-06-01", 1000)
  sales = [
    Sale { ..probe, id: "a", product: "sensor" },
    Sale { ..probe, id: "b" },
    Sale { ..probe, id: "c", made_in: "CN", sold_in: "DE" },
    sale_on("2022-06-01", 1000),
    sale_on("2023-06-01", 1000),
  ]
  narrowing = change("US-1", "2019-01-01", :narrowed_to_exclude(["probe"]))
  found = recalculate(records_of(sales, [narrowing])).markets
  expect found.map(m => "{m.product} {m.made_in} {m.sold_in} {m.billed} {m.overbilled()}")
    == ["probe CN DE 20.00 0.00", "probe US US 100.00 60.00", "sensor US US 50.00 0.00"]
}
