import ./period { Frequency, PaidThrough }
import ./royalties { recalculate }
import ./samples {
  change, date, event, lapse_before_a_sale, patent_in, quarterly_records, records_of, sale_on,
}

test "a patent gets its own changes and no others" {
  var records =
    records_of([], [change("DE-1", "2020-01-01", :granted), change("US-1", "2021-01-01", :lapsed)])
  records.patents.push(patent_in("DE", []))
  records.check()
  expect records.updated(records.patents[0]).history
    == [event("2012-01-01", :granted), event("2021-01-01", :lapsed)]
  expect records.updated(records.patents[1]).history == [event("2020-01-01", :granted)]
}

test "a sale that's entered twice, or is of an unlisted product, is refused" {
  sale = sale_on("2020-01-01", 1)
  expect records_of([sale, sale]).check() fails :repeated_sale("2020-01-01")
  expect records_of([Sale { ..sale, product: "Probe" }]).check() fails :sale_of_unlicensed_product(
    "2020-01-01",
    "Probe",
  )
}

test "a patent that's entered twice, or covers an unlisted product, is refused" {
  var records = records_of([])
  records.patents.push(patent_in("US", []))
  expect records.check() fails :repeated_patent("US-1")
  records.patents[0].products.push("cable")
  expect records.check() fails :patent_on_unlicensed_product("US-1", "cable")
}

fn check_change(take patent: Text, on: Str, take status: Status) {
  records_of([], [change(patent, on, status)]).check()
}

test "a change that can't have happened is refused" {
  expect check_change("US-9", "2020-01-01", :lapsed) fails :unknown_patent("US-9")
  expect check_change("US-1", "2009-12-31", :lapsed) fails :changed_before_filing("US-1")
  expect check_change("US-1", "2020-01-01", :granted) fails :granted_twice("US-1")
  expect check_change(
    "US-1",
    "2011-12-31",
    each(Status.lapsed, :revoked),
  ) fails :granted_after_loss("US-1")
  expect check_change("US-1", "2020-01-01", :narrowed_to_exclude([
    "cable",
  ])) fails :excludes_uncovered_product("US-1", "cable")
}

test "an application may be narrowed, and an expired patent may be revoked" {
  check_change("US-1", "2011-01-01", :narrowed_to_exclude(["probe"]))
  check_change("US-1", "2031-01-01", :revoked)
}

test "only a year that's been paid for can have a billed royalty" {
  records_of([Sale { ..sale_on("2022-12-31", 1), billed: 1 }]).check()
  expect records_of([Sale { ..sale_on("2023-01-01", 1), billed: 1 }])
    .check() fails :billed_in_unpaid_year("2023-01-01")
}

fn check_paid_through(payments: Frequency, day: Str) {
  var records = quarterly_records()
  records.license.payments = payments
  records.paid_through = :day(date(day))
  records.check()
}

test "paid_through has to end one of the license's periods" {
  check_paid_through(:quarterly, each("2026-03-31", "2026-06-30", "2026-09-30", "2026-12-31"))
  check_paid_through(:half_yearly, each("2026-06-30", "2026-12-31"))
  check_paid_through(:yearly, "2026-12-31")
}

test "a day that ends no period is refused" {
  (payments, day) = each(
    (Frequency.quarterly, "2026-05-31"),
    (Frequency.quarterly, "2026-03-30"),
    (Frequency.half_yearly, "2026-03-31"),
    (Frequency.yearly, "2026-06-30"),
    (Frequency.yearly, "2026-12-30"),
  )
  expect check_paid_through(payments, day) fails :paid_through_ends_no_period(date(day))
}

test "in a part-paid year, only a paid period can have a billed royalty" {
  var records = quarterly_records()
  records.paid_through = :day(date("2026-06-30"))
  records.sales = [Sale { ..sale_on("2026-06-30", 1), billed: 1 }]
  records.check()
  records.sales = [Sale { ..sale_on("2026-07-01", 1), billed: 1 }]
  expect records.check() fails :billed_in_unpaid_period("2026-07-01")
}

test "paid_so_far is refused unless a year is part-paid" {
  var records = quarterly_records()
  records.paid_so_far = 0
  records.paid_through = :day(date("2026-09-30"))
  records.check()
  records.paid_through = each(PaidThrough.year(2026), :day(date("2026-12-31")))
  expect records.check() fails :paid_so_far_without_part_paid_year
}

table Refusal | problem: Problem                                 | message: Str {
  billed      | :billed_in_unpaid_year("S")                      | "sale S has a billed royalty, but its year is after paid_through"
  period      | :billed_in_unpaid_period("S")                    | "sale S has a billed royalty, but its period is after paid_through"
  day         | :paid_through_ends_no_period(date("2026-05-31")) | "paid_through is 2026-05-31, which isn't the last day of one of the license's periods"
  so_far      | :paid_so_far_without_part_paid_year              | "paid_so_far is entered, but paid_through leaves no year part-paid"
  repeated    | :repeated_patent("P")                            | "patent P is entered twice"
  unknown     | :unknown_patent("P")                             | "a change names patent P, which isn't entered"
  sold        | :sale_of_unlicensed_product("S", "x")            | "sale S is of x, which the license doesn't list"
  covered     | :patent_on_unlicensed_product("P", "x")          | "patent P covers x, which the license doesn't list"
  excluded    | :excludes_uncovered_product("P", "x")            | "patent P is narrowed to exclude x, which it never covered"
  early       | :changed_before_filing("P")                      | "patent P changes status before it's filed"
  twice       | :granted_twice("P")                              | "patent P is granted twice"
  late        | :granted_after_loss("P")                         | "patent P is granted after it lapsed or was revoked"
  known       | :change_in_history("P", date("2026-01-01"))      | "patent P has a change on 2026-01-01 that's already in its history"
  ended       | :lapsed_after_loss("P", date("2026-01-01"))      | "patent P lapses on 2026-01-01, but has already lapsed or been revoked by then"
  expired     | :lapsed_after_expiry("P", date("2026-01-01"))    | "patent P lapses on 2026-01-01, after it has expired"
}

test "a refusal names the record to mend" {
  refusal = each(Refusal.all)
  expect "{refusal.problem}" == refusal.message
}

// The one change is `status` on 2026-01-01, and the history also has `known`.
fn with_known(known: Event, status: Status) -> Records {
  var records = lapse_before_a_sale()
  records.patents[0].history.push(known)
  records.changes[0].status = status
  records
}

test "a change that's already in the history is refused" {
  (known, status) = each(
    (Status.lapsed, Status.lapsed),
    (Status.revoked, Status.revoked),
    (narrowing("probe sensor"), narrowing("sensor probe")),
    (narrowing("probe"), narrowing("probe probe")),
  )
  records = with_known(event("2026-01-01", known), status)
  expect records.check() fails :change_in_history("US-1", date("2026-01-01"))
}

test "a change isn't in the history if its status, its products or its patent differ" {
  (known, status) = each(
    (Status.lapsed, Status.revoked),
    (narrowing("probe sensor"), narrowing("probe")),
    (narrowing("probe"), narrowing("probe sensor")),
  )
  var records = with_known(event("2026-01-01", known), status)
  records.patents.push(patent_in("DE", [event("2026-01-01", status)]))
  records.check()
}

test "a revocation or a narrowing that's in the changes twice counts once" {
  loss = change("US-1", "2026-01-01", each(Status.revoked, narrowing("probe")))
  records = Records { ..lapse_before_a_sale(), changes: List.filled(each(1, 2), loss) }
  expect recalculate(records).overpaid == 30_000
}

test "a change may correct the day of a lapse in the history" {
  expect recalculate(with_known(event("2026-10-01", :lapsed), :lapsed)).overpaid == 30_000
}

fn narrowing(products: Str) -> Status {
  :narrowed_to_exclude(products.words().map(product => copy product))
}

// Lapses reach back 12 months, so one that's accepted late in 2026 earns a credit of 30,000.
fn with_reaching_lapse(day: Str) -> Records {
  var records = lapse_before_a_sale()
  records.license.patent_terms.reach_back.lapse = :months(12)
  records.changes[0].on = date(day)
  records
}

test "a patent that has lapsed or been revoked can't lapse" {
  day = each("2026-08-01", "2026-10-01")
  var records = with_reaching_lapse(day)
  if each(true, false) {
    records.changes.insert(each(0, 1), change("US-1", "2026-08-01", each(Status.revoked, :lapsed)))
  } else {
    records.patents[0].history.push(
      each(event("2026-08-01", :revoked), event("2026-07-31", :lapsed))
    )
  }

  // Of two lapses, the later is the one that's refused.
  expect records.check() fails :lapsed_after_loss("US-1", date(day))
}

test "a patent can lapse on the day that it expires, but no later" {
  var records = with_reaching_lapse("2026-08-01")
  records.patents[0].expires_on = date("2026-08-01")
  expect recalculate(records).overpaid == 30_000
  records.changes[0].on = date("2026-08-02")
  expect records.check() fails :lapsed_after_expiry("US-1", date("2026-08-02"))
}

test "a history may have a lapse after a revocation, or after the expiry" {
  var records = with_reaching_lapse("2026-10-01")
  records.patents[0].history += [event("2026-08-01", :revoked), event("2026-10-01", :lapsed)]
  records.patents[0].expires_on = date(each("2035-01-01", "2026-08-01"))
  records.changes = []
  statement = recalculate(records)
  expect statement.lines[0].earned() == 14_000 and statement.overpaid == 0
}

test "a patent that has lapsed may be revoked" {
  var records = with_known(event("2026-08-01", :lapsed), :revoked)
  records.license.patent_terms.reach_back.revocation = :to_filing
  records.changes[0].on = date("2026-10-01")
  expect recalculate(records).overpaid == 30_000
}
