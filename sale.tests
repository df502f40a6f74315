import ./license { Minimum, Territory }
import ./money { Amount, Percent }
import ./patent { BeforeGrant, Status }
import ./records { Records }
import ./royalties { recalculate }
import ./samples {
  change, date, event, lapse_before_a_sale, patent_in, sale_on, sale_with_deduction, usual_license,
  usual_rates,
}

const grant = event("2012-01-01", :granted)

fn export_to_germany() -> Sale { Sale { ..sale_on("2020-06-01", 1000), sold_in: "DE" } }

test "three patents in two countries cost the same as one" {
  first = patent_in("US", [grant])
  all = [first, Patent { ..first, id: "US-2" }, patent_in("DE", [grant])]
  price = export_to_germany().price(usual_rates, usual_license(), all)
  expect all.all(patent => export_to_germany().is_covered_by(patent, usual_license()))
  expect price.covered_by == "US-1"
  expect price.charge.royalty == 50
  expect export_to_germany().price(usual_rates, usual_license(), [first]).charge.royalty == 50
}

test "a sale that no patent covers bears the know-how rate" {
  expect export_to_germany().price(usual_rates, usual_license(), [patent_in("JP", [grant])])
    == Price {
      basis: :know_how,
      covered_by: none,
      charge: Charge { gross: 20, deduction: 0, royalty: 20 },
    }
}

fn covering_export(patents_count_where: Territory) -> List<Text> {
  license = License { ..usual_license(), patents_count_where }
  patents = [patent_in("US", [grant]), patent_in("DE", [grant])]
  patents
    .filter(patent => export_to_germany().is_covered_by(patent, license))
    .map(patent => copy patent.id)
}

test "the license says whether making counts, or selling, or both" {
  expect covering_export(:made_or_sold) == ["US-1", "DE-1"]
  expect covering_export(:made) == ["US-1"]
  expect covering_export(:sold) == ["DE-1"]
}

test "goods that were made before a lapse are still covered when they're sold" {
  lapsed = patent_in("US", [grant, event("2020-03-01", :lapsed)])
  stock = Sale { ..export_to_germany(), made_on: date("2020-02-29") }
  expect stock.is_covered_by(lapsed, usual_license())
  expect not export_to_germany().is_covered_by(lapsed, usual_license())
}

test "each rate has its own floor" {
  license = License { ..usual_license(), deductible_percent: 50 }
  sale = Sale { ..sale_on("2020-06-01", 1000), paid_to_others: 30 }
  expect sale.price(usual_rates, license, [patent_in("US", [grant])]).charge.royalty == 35
  expect sale.price(usual_rates, license, []).charge.royalty == 10
}

test "what the floor keeps one sale from deducting isn't carried to another" {
  first = Sale { ..sale_on("2026-06-30", 100_000), paid_to_others: 8000 }
  var records = lapse_before_a_sale()
  records.changes = []
  records.sales = [first, sale_on("2026-09-30", 100_000)]
  expect recalculate(records).lines.map(line => line.earned()) == [3000, 5000]
  records.sales = [Sale { ..first, net_sales: 200_000 }]
  expect recalculate(records).lines.map(line => line.earned()) == [6000]
}

// What follows is about the share that's deducted at the know-how rate.

fn lapse_with_share(know_how_share: Percent?) -> Records {
  var records = lapse_before_a_sale()
  records.license.know_how_deductible_percent = know_how_share
  records
}

// What the first sale was billed, what it now deducts and earns, and the statement's difference.
fn outcome(records: Records) -> List<Amount> {
  statement = recalculate(records)
  line = statement.lines[0]
  [line.billed(), line.after.charge.deduction, line.earned(), statement.overpaid]
}

test "a know-how share of 0 deducts nothing, and one that's left out is the patent's" {
  expect outcome(lapse_with_share(0)) == [44_000, 0, 20_000, 24_000]
  expect outcome(lapse_with_share(none)) == [44_000, 6000, 14_000, 30_000]
}

test "a smaller know-how share is rounded down to a cent" {
  var records = lapse_with_share(25)
  expect outcome(records) == [44_000, 3000, 17_000, 27_000]
  records.sales[0].paid_to_others = 12_000.03
  expect outcome(records) == [43_999.99, 3000, 17_000, 26_999.99]
}

test "a larger know-how share stops at the know-how floor" {
  expect outcome(lapse_with_share(100)) == [44_000, 10_000, 10_000, 34_000]
}

test "a sale at the patent rate doesn't go by the know-how share" {
  expect outcome(Records { ..lapse_with_share(0), changes: [] }) == [44_000, 6000, 44_000, 0]
}

test "a license may allow a deduction only at the know-how rate" {
  license = License { ..usual_license(), know_how_deductible_percent: 25 }
  expect outcome(Records { ..lapse_with_share(25), license }) == [50_000, 3000, 17_000, 33_000]
}

test "a late grant moves a sale to the patent's share" {
  var records = lapse_with_share(0)
  records.license.patent_terms.before_grant = :back_royalties
  records.patents[0].history = []
  records.changes = [change("US-1", "2026-09-01", :granted)]
  expect outcome(records) == [20_000, 6000, 44_000, -24_000]
  expect recalculate(records).arrears == 24_000
}

test "the know-how share applies to a part-paid year and to the schedule" {
  var records = lapse_with_share(25)
  records.license.payments = :quarterly
  records.license.minimums = [Minimum { from_year: 2026, amount: 30_000 }]
  records.sales = [sale_with_deduction("2026-03-31"), sale_with_deduction("2026-09-30")]
  records.paid_through = :day(date("2026-06-30"))
  statement = recalculate(records)
  part = statement.part_paid_year else panic("2026 is part-paid")
  expect part.paid_so_far == 44_000 and part.owed_so_far == 17_000 and part.overpaid == 27_000
  expect statement.schedule.payments.map(p => "{p.bill.earned} {p.bill.due()} {p.bill.excess()}")
    == ["17000.00 0.00 0.00", "0.00 0.00 10000.00"]
  expect statement.schedule.unused == 10_000
}

// The sale bears 10,000 under the patent, and would bear 20,000 by the know-how share alone.
fn lapse_with_low_floor() -> Records {
  var records = lapse_with_share(0)
  records.license.products["probe"].patent.floor = 1
  records.sales[0].paid_to_others = 80_000
  records
}

test "a smaller know-how share doesn't let any kind of loss raise a royalty" {
  var records = lapse_with_low_floor()
  records.changes[0].status = each(Status.lapsed, :revoked, :narrowed_to_exclude(["probe"]))
  expect outcome(records) == [10_000, 10_000, 10_000, 0]
  expect recalculate(records).lines[0].after.basis == :know_how
}

test "a sale deducts more than the know-how share only as far as a loss would raise its royalty" {
  var records = lapse_with_low_floor()
  records.sales[0].paid_to_others = 59_999.98
  expect outcome(records) == [20_000.01, 0, 20_000, 0.01]
  records.sales[0].paid_to_others = 60_000
  expect outcome(records) == [20_000, 0, 20_000, 0]
  records.sales[0].paid_to_others = 60_000.02
  expect outcome(records) == [19_999.99, 0.01, 19_999.99, 0]
}

test "a loss that's been settled into the history still raises no royalty" {
  var records = lapse_with_low_floor()
  records.patents = records.patents_now()
  records.changes = []
  expect outcome(records) == [10_000, 10_000, 10_000, 0]
}

test "a sale that lost no patent goes by the know-how share, even if the patent rate costs less" {
  var abroad = lapse_with_low_floor(), expired = lapse_with_low_floor()
  var never_granted = lapse_with_low_floor()
  abroad.patents[0].country = "DE"
  expired.patents[0].expires_on = date("2026-06-29")
  never_granted.patents[0].history = []
  expect outcome(each(abroad, expired, never_granted)) == [20_000, 0, 20_000, 0]
}

test "a late grant can lower a royalty" {
  var records = lapse_with_low_floor()
  records.patents[0].history = []
  records.changes = [change("US-1", "2026-01-01", :granted)]
  expect outcome(records) == [20_000, 40_000, 10_000, 10_000]
}

test "a grant for one product gives no credit on one that it leaves out" {
  (before_grant, royalty): (BeforeGrant, Amount) =
    each((:know_how_rate, 20_000), (:back_royalties, 20_000), (:patent_rate, 10_000))
  var records = lapse_with_low_floor()
  records.license.patent_terms.before_grant = before_grant
  records.patents[0].history = [event("2017-01-01", :narrowed_to_exclude(["probe"]))]
  records.changes = [change("US-1", "2026-01-01", :granted)]
  expect outcome(records) == [royalty, 20_000 - royalty, royalty, 0]
}

test "a narrowing loses no patent on the day of the grant, but does on the next" {
  var records = lapse_with_low_floor()
  records.changes = [change("US-1", "2018-01-01", :narrowed_to_exclude(["probe"]))]
  expect outcome(records) == [10_000, 0, 20_000, -10_000]
  expect recalculate(records).arrears == 10_000
  records.changes[0].on = date("2018-01-02")
  expect outcome(records) == [10_000, 10_000, 10_000, 0]
}
