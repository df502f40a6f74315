// Compares the library with a plain model of the rules, in a world that's small enough for sales,
// patents and changes to meet often. The model counts in cents and months, and shares no code with
// the library.
import time { Date }
import ./charge { Rate }
import ./credit { Payment }
import ./license { License, Minimum, Rates, Territory }
import ./money { Amount, FourPlaces }
import ./office { after_paying, restored, restored_on, settled, with_late_sale }
import ./patent { BeforeGrant, Event, Patent, Reach, ReachBack, Status, Terms }
import ./period { Frequency, MinimumDue }
import ./records { Change, Problem, Records }
import ./royalties { recalculate }
import ./sale { Sale }
import ./samples { date }

type Place = us | de
type Product = probe | sensor

// There are three days in each year from 2020 to 2024, four months apart from the world's first
// month.
type Day = Int where 0 <= it < 15
type Gap = Int where 0 <= it < 6
type Cents = Int where 0 <= it <= 100_000
type FewCents = Int where 0 <= it <= 3000
type WholePercent = Int where 0 <= it <= 100
type PaidYears = Int where 0 <= it <= 5
type FirstMonth = Int where 1 <= it <= 4
type PaidPeriods = Int where 0 <= it < 4

type LossKind = lapse | revocation | narrowing(Product)

// In each of these, `is_new` means that it's a later change, and not in the patent's history.
data Grant { after_filing: Gap, is_new: Bool }
data EarlyNarrowing { product: Product, is_new: Bool }  // Halfway from the filing to the grant.
data Loss { kind: LossKind, after_grant: Gap, is_new: Bool }
data DatedLoss { kind: LossKind, day: Int, is_new: Bool }

data PatentSketch {
  place: Place,
  only: Product?,
  filed: Gap,
  years_short: Gap,
  grant: Grant?,
  early_narrowing: EarlyNarrowing?,
  losses: [Loss?; 2],
}

data SaleSketch {
  product: Product,
  made_in: Place,
  sold_in: Place,
  sold: Day,
  stored: Gap,
  net: Cents,
  to_others: FewCents,
  billed: FewCents?,
}

type Back = no | days(Gap) | all

data World {
  territory: Territory,
  before_grant: BeforeGrant,
  lapse: Back,
  revocation: Back,
  narrowing: Back,
  share: WholePercent,
  know_how_share: WholePercent?,
  has_low_floors: Bool,  // Whether the patent's floors are as low as the know-how's.
  minimums: [FewCents; 5],
  first_month: FirstMonth,
  payments: Frequency,
  minimum_due: MinimumDue,
  paid_years: PaidYears,
  paid_periods: PaidPeriods,  // Of the next year, counting round if it has too few.
  paid_so_far: FewCents?,
  earlier_credit: FewCents?,
  patents: [PatentSketch; 3],
  sales: [SaleSketch; 8],
}

// In tenths of a percent.
data RateSketch { rate: Int, floor: Int }

table usual_rate(product: Product, is_patented: Bool) -> RateSketch {
  :probe  | true  => RateSketch { rate: 55, floor: 31 }
  :probe  | false => RateSketch { rate: 23, floor: 10 }
  :sensor | true  => RateSketch { rate: 40, floor: 15 }
  :sensor | false => RateSketch { rate: 15, floor: 15 }
}

fn World.rate_of(self, product: Product, is_patented: Bool) -> RateSketch {
  RateSketch {
    rate: usual_rate(product, is_patented).rate,
    floor: usual_rate(product, is_patented and not @has_low_floors).floor,
  }
}

fn PatentSketch.granted(self) -> Int { @filed + (@grant?.after_filing else 0) }
fn PatentSketch.expires(self) -> Int { 20 - 3 * @years_short }
fn PatentSketch.claims(self, product: Product) -> Bool { (@only else product) == product }

fn PatentSketch.dated_losses(self) -> List<DatedLoss> {
  var all = List<DatedLoss>()
  if @early_narrowing is some(early) {
    day = @filed + (@granted() - @filed) / 2
    all.push(DatedLoss { kind: :narrowing(early.product), day, is_new: early.is_new })
  }

  for slot in @losses {
    if slot is some(loss) {
      day = @granted() + loss.after_grant
      all.push(DatedLoss { kind: loss.kind, day, is_new: loss.is_new })
    }
  }

  all.filter(loss => if loss.kind is :narrowing(product) { @claims(product) } else { true })
}

// Whether one of its changes is a mistake in the records.
fn PatentSketch.is_refused(self) -> Bool {
  losses = @dated_losses()
  for at, loss in losses {
    if not loss.is_new { continue }
    if losses.has(DatedLoss { ..loss, is_new: false }) { return true }
    if loss.kind is not :lapse { continue }
    if loss.day > @expires() { return true }
    for i, other in losses {
      if i != at and other.kind is :lapse | :revocation and other.day <= loss.day { return true }
    }
  }

  false
}

// The world with the losses of any such patent in its history, where they're accepted.
fn World.accepted(self) -> World {
  var world = self
  for edit patent in world.patents {
    if not patent.is_refused() { continue }
    if edit patent.early_narrowing is some(early) { early.is_new = false }
    for edit slot in patent.losses { slot = slot.map(loss => Loss { ..loss, is_new: false }) }
  }

  world
}

// The days from `first` up to `end`, which is just past the last.
data Span { first: Int, end: Int }

const no_days = Span { first: 0, end: 0 }

// The days on which the patent covers the product.
fn World.span(self, patent: PatentSketch, product: Product, with_changes: Bool) -> Span {
  is_granted = patent.grant is some(grant) and (with_changes or not grant.is_new)
  if not patent.claims(product) or (not is_granted and @before_grant != :patent_rate) {
    return no_days
  }

  var end = patent.expires() + 1
  for loss in patent.dated_losses() {
    if loss.is_new and not with_changes { continue }
    back = match loss.kind {
      :lapse => @lapse
      :revocation => @revocation
      :narrowing(lost) => if lost == product { @narrowing } else { continue }
    }

    is_left_out = loss.kind is :narrowing(_) and loss.day <= patent.granted()
    if @before_grant != :patent_rate and is_left_out { return no_days }
    end = min(end, match back {
      :no => loss.day
      :days(n) => loss.day - n
      :all => 0
    })
  }

  Span { first: if @before_grant == :know_how_rate { patent.granted() } else { patent.filed }, end }
}

// No patent counts before the day `from`.
fn World.is_patented(self, sale: SaleSketch, with_changes: Bool, from: Int = 0) -> Bool {
  var is_patented = false
  for patent in @patents {
    span = @span(patent, sale.product, with_changes)
    first = max(span.first, from)
    if @territory != :sold
        and patent.place == sale.made_in
        and first <= sale.sold - sale.stored < span.end {
      is_patented = true
    }

    if @territory != :made and patent.place == sale.sold_in and first <= sale.sold < span.end {
      is_patented = true
    }
  }

  is_patented
}

// A narrowing by the day of the grant is a loss only if applications bear the patent rate.
fn World.without_losses(self) -> World {
  var world = self
  for edit patent in world.patents {
    if @before_grant == :patent_rate { patent.early_narrowing = none }
    for edit slot in patent.losses {
      is_by_grant = slot is some(loss) and loss.kind is :narrowing(_) and loss.after_grant == 0
      if @before_grant == :patent_rate or not is_by_grant { slot = none }
    }
  }

  world
}

fn World.royalty(self, sale: SaleSketch, with_changes: Bool) -> Int {
  @capped_royalty(sale, @is_patented(sale, with_changes), with_changes)
}

// A sale never bears more than it would if no patent had been lost.
fn World.capped_royalty(self, sale: SaleSketch, is_patented: Bool, with_changes: Bool) -> Int {
  min(
    @royalty_at(sale, is_patented),
    @royalty_at(sale, @without_losses().is_patented(sale, with_changes)),
  )
}

fn World.royalty_at(self, sale: SaleSketch, is_patented: Bool) -> Int {
  RateSketch { rate, floor } = @rate_of(sale.product, is_patented)
  var royalty = (sale.net * rate + 500) / 1000
  share = if is_patented { @share } else { @know_how_share else @share }
  for _ in 0..sale.to_others * share / 100 {
    if (royalty - 1) * 1000 >= sale.net * floor { royalty -= 1 }
  }

  royalty
}

table months_in(payments: Frequency) -> Int {
  :yearly      => 12
  :half_yearly => 6
  :quarterly   => 3
}

fn World.month_of(self, day: Int) -> Int { @first_month + day.floor_mod(3) * 4 }
fn World.paid_months(self) -> Int { @paid_periods * months_in(@payments) % 12 }
fn World.minimum(self, year: Int) -> Int { @minimums[min(year, 4)] }

fn World.is_paid(self, sale: SaleSketch) -> Bool {
  sale.sold / 3 * 12 + @month_of(sale.sold) <= @paid_years * 12 + @paid_months()
}

// A year's royalties to the end of a month, as they are now or as they were billed.
fn World.royalties(self, year: Int, month: Int, with_changes: Bool) -> Int {
  sales = @sales.filter(sale => sale.sold / 3 == year and @month_of(sale.sold) <= month)
  sales.sum(sale => if with_changes {
    @royalty(sale, true)
  } else {
    sale.billed else @royalty(sale, false)
  })
}

fn World.owed(self, year: Int, month: Int, with_changes: Bool) -> Int {
  minimum_from = if @minimum_due == :first_payment { months_in(@payments) } else { 12 }
  royalties = @royalties(year, month, with_changes)
  if month >= minimum_from { max(royalties, @minimum(year)) } else { royalties }
}

fn World.already_paid(self, year: Int) -> Int {
  if year > @paid_years or @paid_months() == 0 { return 0 }
  @paid_so_far else @owed(year, @paid_months(), false)
}

// One payment of the schedule.
data Row {
  ends_on: Text,
  earned: Int,
  due: Int,
  credit_used: Int,
  cash: Int,
  paid_so_far: Int,
  excess: Int,
  credit_left: Int,
}

fn World.rows(self, opening_credit: Int) -> List<Row> {
  var rows = List<Row>(), credit = opening_credit
  step = months_in(@payments)
  for year in @paid_years..6 {
    is_part_paid = year == @paid_years and @paid_months() > 0
    if not is_part_paid and @sales.all(sale => sale.sold / 3 < year) { break }
    var paid = @already_paid(year)
    for month in 1..=12 {
      if month % step != 0 or (is_part_paid and month <= @paid_months()) { continue }

      // The bill is met a cent at a time.
      owed = @owed(year, month, true)
      var cash = 0, used = 0
      while paid < owed {
        if paid >= @minimum(year) and used < credit { used += 1 } else { cash += 1 }
        paid += 1
      }

      excess = if is_part_paid and month == 12 { paid - owed } else { 0 }
      credit += excess - used
      rows.push(Row {
        ends_on: "{2020 + year}-{month_end(month)}",
        earned: @royalties(year, month, true) - @royalties(year, month - step, true),
        due: cash + used,
        credit_used: used,
        cash,
        paid_so_far: paid,
        excess,
        credit_left: credit,
      })
    }
  }

  rows
}

// What follows turns a World into the library's records.

fn World.date_of(self, day: Int) -> Date {
  Date.of(2020 + day.floor_div(3), @month_of(day), 1) else panic("a date")
}

table month_end(month: Int) -> Str {
  3    => "03-31"
  6    => "06-30"
  9    => "09-30"
  else => "12-31"
}

fn reach_of(back: Back) -> Reach {
  match back {
    :no => :no
    :days(n) => :months(4 * n)
    :all => :to_filing
  }
}

fn World.library_rate(self, product: Product, is_patented: Bool) -> Rate {
  RateSketch { rate, floor } = @rate_of(product, is_patented)
  Rate { percent: FourPlaces.units(rate * 1000), floor: FourPlaces.units(floor * 1000) }
}

fn World.license(self) -> License {
  License {
    products: Map.of(
      Product.all,
      p => (
        copy p.name,
        Rates { patent: @library_rate(p, true), know_how: @library_rate(p, false) },
      ),
    ),
    deductible_percent: FourPlaces(@share),
    know_how_deductible_percent: @know_how_share.map(share => FourPlaces(share)),
    payments: @payments,
    minimum_due: @minimum_due,
    minimums: List.filled_by(5, year => Minimum {
      from_year: 2020 + year,
      amount: Amount.units(@minimums[year]),
    }),
    patents_count_where: @territory,
    patent_terms: Terms {
      before_grant: @before_grant,
      reach_back: ReachBack {
        lapse: reach_of(@lapse),
        narrowing: reach_of(@narrowing),
        revocation: reach_of(@revocation),
      },
    },
  }
}

fn PatentSketch.events(self, world: World, are_new: Bool) -> List<Event> {
  var events = List<Event>()
  for loss in @dated_losses() {
    status: Status = match loss.kind {
      :lapse => :lapsed
      :revocation => :revoked
      :narrowing(product) => :narrowed_to_exclude([product.name])
    }

    if loss.is_new == are_new { events.push(Event { on: world.date_of(loss.day), status }) }
  }

  if @grant is some(grant) and grant.is_new == are_new {
    events.push(Event { on: world.date_of(@granted()), status: :granted })
  }

  events
}

fn World.records(self) -> Records {
  var records = Records {
    license: @license(),
    sales: [],
    paid_through: :year(2019 + @paid_years),
    earlier_credit: Amount.units(@earlier_credit else 0),
  }

  if @paid_months() > 0 {
    records.paid_through = :day(date("{2020 + @paid_years}-{month_end(@paid_months())}"))
    records.paid_so_far = @paid_so_far.map(cents => Amount.units(cents))
  }

  for at, patent in @patents {
    records.patents.push(Patent {
      id: "{at}",
      country: patent.place.name.upper_ascii(),
      products: Product.all.filter(p => patent.claims(p)).map(p => copy p.name),
      filed_on: @date_of(patent.filed),
      expires_on: @date_of(patent.expires()),
      history: patent.events(self, false),
    })

    for event in patent.events(self, true) {
      records.changes.push(Change { patent: "{at}", on: event.on, status: event.status })
    }
  }

  for at, sale in @sales {
    records.sales.push(Sale {
      id: "{at}",
      product: sale.product.name,
      made_in: sale.made_in.name.upper_ascii(),
      made_on: if sale.stored > 0 { @date_of(sale.sold - sale.stored) } else { none },
      sold_in: sale.sold_in.name.upper_ascii(),
      sold_on: @date_of(sale.sold),
      net_sales: Amount.units(sale.net),
      paid_to_others: Amount.units(sale.to_others),
      billed: if @is_paid(sale) and sale.billed is some(cents) {
        Amount.units(cents)
      } else {
        none
      },
    })
  }

  records
}

fn row_of(payment: Payment) -> Row {
  Row {
    ends_on: "{payment.bill.ends_on()}",
    earned: payment.bill.earned.units,
    due: payment.bill.due().units,
    credit_used: payment.credit_used.units,
    cash: payment.cash.units,
    paid_so_far: payment.bill.paid_so_far().units,
    excess: payment.bill.excess().units,
    credit_left: payment.credit_left.units,
  }
}

test "records are refused just when the model finds a mistake in them" (world: World) {
  if world.patents.any(patent => patent.is_refused()) {
    expect recalculate(world.records()) fails Problem
  } else {
    expect recalculate(world.records()) succeeds
  }
}

test "the statement agrees with the model" (drawn: World) {
  world = drawn.accepted()
  statement = recalculate(world.records())
  for at, sale in world.sales {
    expect statement.lines[at].before.charge.royalty.units == world.royalty(sale, false)
    expect statement.lines[at].after.charge.royalty.units == world.royalty(sale, true)
  }

  var overpaid = 0
  for year in 0..world.paid_years {
    overpaid += world.owed(year, 12, false) - world.owed(year, 12, true)
  }

  expect statement.overpaid.units == overpaid

  open_year = world.paid_years
  months = world.paid_months()
  expect (statement.part_paid_year is none) == (months == 0)
  if statement.part_paid_year is some(part) {
    expect part.year == 2020 + open_year and part.paid_so_far.units == world.already_paid(open_year)
    expect part.owed_so_far.units == world.owed(open_year, months, true)
    expect part.overpaid == part.paid_so_far - part.owed_so_far
  }

  part_overbilled = Amount.units(
    world.royalties(open_year, months, false) - world.royalties(open_year, months, true)
  )
  expect statement.markets.sum(market => market.overbilled())
    == statement.years.sum(year => year.billed - year.earned) + part_overbilled

  balance = overpaid + (world.earlier_credit else 0)
  expect statement.arrears.units == max(-balance, 0)

  rows = world.rows(max(balance, 0))
  expect statement.schedule.payments.map(row_of) == rows
  expect statement.schedule.unused.units == (rows.last()?.credit_left else max(balance, 0))
}

test "a statement that's settled as README.md says gives no difference next time" (world: World) {
  records = world.accepted().records()
  statement = recalculate(settled(records))
  expect statement.overpaid == 0
  expect statement.lines.map(line => line.after)
    == recalculate(records).lines.map(line => line.after)
}

test "after any payment that's entered as README.md says, the rest stay the same" (world: World) {
  var records = world.accepted().records()
  schedule = recalculate(records).schedule
  records = settled(records)
  expect recalculate(records).schedule == schedule
  for at, payment in schedule.payments {
    records = after_paying(records, payment)
    later = recalculate(records).schedule
    expect later.payments == schedule.payments[at + 1..] and later.unused == schedule.unused
  }
}

// What follows runs a license to its end, with news that comes late, and counts the money.

// `spent` is all that the manufacturer has handed over, in cents.
data Books { records: Records, spent: Int }

fn World.books(self) -> Books {
  var spent = @already_paid(@paid_years) + (@earlier_credit else 0)
  for year in 0..@paid_years { spent += @owed(year, 12, false) }
  Books { records: @records(), spent }
}

// How many payments are made before the next news, if the statement is settled by then.
type Progress = PaymentCount?
type PaymentCount = Int where 0 <= it <= 6

fn Books.advance(edit self, progress: Int?) {
  count = progress else return
  statement = recalculate(@records)
  @spent += statement.arrears.units
  @records = settled(@records)
  for row in statement.schedule.payments.first_items(count) {
    @spent += row.cash.units
    @records = after_paying(@records, row)
  }
}

// What's been handed over once everything is paid, less the credit that's left.
fn Books.final_cost(self) -> Int {
  var books = self
  books.advance(recalculate(@records).schedule.payments.size)
  books.spent - books.records.earlier_credit.units
}

// What the license costs if each sale's royalty is known from the start.
fn World.cost(self, royalty: fn(SaleSketch) -> Int) -> Int {
  var cost = 0
  for year in 0..6 {
    has_paid = year * 12 < @paid_years * 12 + @paid_months()
    if has_paid or @sales.any(sale => sale.sold / 3 >= year) {
      cost += max(@sales.filter(sale => sale.sold / 3 == year).sum(royalty), @minimum(year))
    }
  }

  cost
}

test "sales that are reported late cost what they would have from the start" (
  drawn: World,
  waits: [Progress; 3],
) {
  world = drawn.accepted()

  // The first sales are the late ones, so nothing was paid for them.
  var reported = copy world
  for edit sale in reported.sales[..waits.size] {
    sale = SaleSketch { ..sale, net: 0, billed: none }
  }

  var books = reported.books()
  books.records.sales.remove_range(0, waits.size)

  sales = world.records().sales
  for at, wait in waits {
    books.advance(wait)
    books.records = with_late_sale(books.records, Sale { ..sales[at], billed: none })
  }

  expect books.final_cost() == world.cost(sale => world.royalty(sale, true))
}

test "a patent that's restored costs what it would have from the start" (
  drawn: World,
  lapse_after_grant: Gap,
  is_lapse_new: Bool,
  gap: Gap,
  wait: Progress,
) {
  // The first patent lapses, and is restored `gap` days after the last day that's given for that.
  var world = drawn, unlapsed = drawn, lapsed_on = 0
  world.patents[0].losses[0] = Loss {
    kind: :lapse,
    after_grant: lapse_after_grant,
    is_new: is_lapse_new,
  }

  for at, slot in world.patents[0].losses {
    if slot is some(loss) and loss.kind is :lapse {
      lapsed_on = max(lapsed_on, world.patents[0].granted() + loss.after_grant)
      unlapsed.patents[0].losses[at] = none
    }
  }

  var books = world.accepted().books()
  books.advance(wait)
  if gap == 0 {
    books.records = restored(books.records)
    expect books.final_cost() == world.cost(sale => unlapsed.royalty(sale, true))
  } else {
    day = lapsed_on + gap
    books.records = restored_on(books.records, world.date_of(day))
    expect books.final_cost() == world.cost(sale => {
      is_patented = world.is_patented(sale, true) or unlapsed.is_patented(sale, true, from: day)
      world.capped_royalty(sale, is_patented, true)
    })
  }
}
