// A plain model of the rules, in a world that's small enough for sales, patents and changes to meet
// often. It counts in cents and months, and shares no code with the library.
import ../license { Territory }
import ../patent { BeforeGrant }
import ../period { Frequency, MinimumDue }

pub type Place = us | de
pub type Product = probe | sensor

// There are three days in each year from 2020 to 2024, four months apart from the world's first
// month.
pub type Day = Int where 0 <= it < 15
pub type Gap = Int where 0 <= it < 6
pub type Cents = Int where 0 <= it <= 100_000
pub type FewCents = Int where 0 <= it <= 3000
pub type WholePercent = Int where 0 <= it <= 100
pub type PaidYears = Int where 0 <= it <= 5
pub type FirstMonth = Int where 1 <= it <= 4
pub type PaidPeriods = Int where 0 <= it < 4

pub type LossKind = lapse | revocation | narrowing(Product)

// In each of these, `is_new` means that it's a later change, and not in the patent's history.
pub data Grant { after_filing: Gap, is_new: Bool }
pub data EarlyNarrowing { product: Product, is_new: Bool }  // Halfway from the filing to the grant.
pub data Loss { kind: LossKind, after_grant: Gap, is_new: Bool }
pub data DatedLoss { kind: LossKind, day: Int, is_new: Bool }

pub data PatentSketch {
  place: Place,
  only: Product?,
  filed: Gap,
  years_short: Gap,
  grant: Grant?,
  early_narrowing: EarlyNarrowing?,
  losses: [Loss?; 2],
}

pub data SaleSketch {
  product: Product,
  made_in: Place,
  sold_in: Place,
  sold: Day,
  stored: Gap,
  net: Cents,
  to_others: FewCents,
  billed: FewCents?,
}

pub type Back = no | days(Gap) | all

pub data World {
  territory: Territory,
  before_grant: BeforeGrant,
  lapse: Back,
  revocation: Back,
  narrowing: Back,
  share: WholePercent,
  know_how_share: WholePercent?,
  has_low_floors: Bool,  // Whether the patent's floors are as low as the know-how's.
  minimums: [FewCents; 5],
  first_month: FirstMonth,
  payments: Frequency,
  minimum_due: MinimumDue,
  paid_years: PaidYears,
  paid_periods: PaidPeriods,  // Of the next year, counting round if it has too few.
  paid_so_far: FewCents?,
  earlier_credit: FewCents?,
  patents: [PatentSketch; 3],
  sales: [SaleSketch; 8],
}

// In tenths of a percent.
pub data RateSketch { rate: Int, floor: Int }

table usual_rate(product: Product, is_patented: Bool) -> RateSketch {
  :probe  | true  => RateSketch { rate: 55, floor: 31 }
  :probe  | false => RateSketch { rate: 23, floor: 10 }
  :sensor | true  => RateSketch { rate: 40, floor: 15 }
  :sensor | false => RateSketch { rate: 15, floor: 15 }
}

pub fn World.rate_of(self, product: Product, is_patented: Bool) -> RateSketch {
  RateSketch {
    rate: usual_rate(product, is_patented).rate,
    floor: usual_rate(product, is_patented and not @has_low_floors).floor,
  }
}

pub fn PatentSketch.granted(self) -> Int { @filed + (@grant?.after_filing else 0) }
pub fn PatentSketch.expires(self) -> Int { 20 - 3 * @years_short }
pub fn PatentSketch.claims(self, product: Product) -> Bool { (@only else product) == product }

pub fn PatentSketch.dated_losses(self) -> List<DatedLoss> {
  var all = List<DatedLoss>()
  if @early_narrowing is some(early) {
    day = @filed + (@granted() - @filed) / 2
    all.push(DatedLoss { kind: :narrowing(early.product), day, is_new: early.is_new })
  }

  for slot in @losses {
    if slot is some(loss) {
      day = @granted() + loss.after_grant
      all.push(DatedLoss { kind: loss.kind, day, is_new: loss.is_new })
    }
  }

  all.filter(loss => if loss.kind is :narrowing(product) { @claims(product) } else { true })
}

// Whether one of its changes is a mistake in the records.
pub fn PatentSketch.is_refused(self) -> Bool {
  losses = @dated_losses()
  for at, loss in losses {
    if not loss.is_new { continue }
    if losses.has(DatedLoss { ..loss, is_new: false }) { return true }
    if loss.kind is not :lapse { continue }
    if loss.day > @expires() { return true }
    for i, other in losses {
      if i != at and other.kind is :lapse | :revocation and other.day <= loss.day { return true }
    }
  }

  false
}

// The world with the losses of any such patent in its history, where they're accepted.
pub fn World.accepted(self) -> World {
  var world = self
  for edit patent in world.patents {
    if not patent.is_refused() { continue }
    if edit patent.early_narrowing is some(early) { early.is_new = false }
    for edit slot in patent.losses { slot = slot.map(loss => Loss { ..loss, is_new: false }) }
  }

  world
}

// The days from `first` up to `end`, which is just past the last.
data Span { first: Int, end: Int }

const no_days = Span { first: 0, end: 0 }

// The days on which the patent covers the product.
fn World.span(self, patent: PatentSketch, product: Product, with_changes: Bool) -> Span {
  is_granted = patent.grant is some(grant) and (with_changes or not grant.is_new)
  if not patent.claims(product) or (not is_granted and @before_grant != :patent_rate) {
    return no_days
  }

  var end = patent.expires() + 1
  for loss in patent.dated_losses() {
    if loss.is_new and not with_changes { continue }
    back = match loss.kind {
      :lapse => @lapse
      :revocation => @revocation
      :narrowing(lost) => if lost == product { @narrowing } else { continue }
    }

    is_left_out = loss.kind is :narrowing(_) and loss.day <= patent.granted()
    if @before_grant != :patent_rate and is_left_out { return no_days }
    end = min(end, match back {
      :no => loss.day
      :days(n) => loss.day - n
      :all => 0
    })
  }

  Span { first: if @before_grant == :know_how_rate { patent.granted() } else { patent.filed }, end }
}

// No patent counts before the day `from`.
pub fn World.is_patented(self, sale: SaleSketch, with_changes: Bool, from: Int = 0) -> Bool {
  var is_patented = false
  for patent in @patents {
    span = @span(patent, sale.product, with_changes)
    first = max(span.first, from)
    if @territory != :sold
        and patent.place == sale.made_in
        and first <= sale.sold - sale.stored < span.end {
      is_patented = true
    }

    if @territory != :made and patent.place == sale.sold_in and first <= sale.sold < span.end {
      is_patented = true
    }
  }

  is_patented
}

// A narrowing by the day of the grant is a loss only if applications bear the patent rate.
fn World.without_losses(self) -> World {
  var world = self
  for edit patent in world.patents {
    if @before_grant == :patent_rate { patent.early_narrowing = none }
    for edit slot in patent.losses {
      is_by_grant = slot is some(loss) and loss.kind is :narrowing(_) and loss.after_grant == 0
      if @before_grant == :patent_rate or not is_by_grant { slot = none }
    }
  }

  world
}

pub fn World.royalty(self, sale: SaleSketch, with_changes: Bool) -> Int {
  @capped_royalty(sale, @is_patented(sale, with_changes), with_changes)
}

// A sale never bears more than it would if no patent had been lost.
pub fn World.capped_royalty(self, sale: SaleSketch, is_patented: Bool, with_changes: Bool) -> Int {
  min(
    @royalty_at(sale, is_patented),
    @royalty_at(sale, @without_losses().is_patented(sale, with_changes)),
  )
}

fn World.royalty_at(self, sale: SaleSketch, is_patented: Bool) -> Int {
  RateSketch { rate, floor } = @rate_of(sale.product, is_patented)
  var royalty = (sale.net * rate + 500) / 1000
  share = if is_patented { @share } else { @know_how_share else @share }
  for _ in 0..sale.to_others * share / 100 {
    if (royalty - 1) * 1000 >= sale.net * floor { royalty -= 1 }
  }

  royalty
}

table months_in(payments: Frequency) -> Int {
  :yearly      => 12
  :half_yearly => 6
  :quarterly   => 3
}

pub table month_end(month: Int) -> Str {
  3    => "03-31"
  6    => "06-30"
  9    => "09-30"
  else => "12-31"
}

pub fn World.month_of(self, day: Int) -> Int { @first_month + day.floor_mod(3) * 4 }
pub fn World.paid_months(self) -> Int { @paid_periods * months_in(@payments) % 12 }
pub fn World.minimum(self, year: Int) -> Int { @minimums[min(year, 4)] }

pub fn World.is_paid(self, sale: SaleSketch) -> Bool {
  sale.sold / 3 * 12 + @month_of(sale.sold) <= @paid_years * 12 + @paid_months()
}

// A year's royalties to the end of a month, as they are now or as they were billed.
pub fn World.royalties(self, year: Int, month: Int, with_changes: Bool) -> Int {
  sales = @sales.filter(sale => sale.sold / 3 == year and @month_of(sale.sold) <= month)
  sales.sum(sale => if with_changes {
    @royalty(sale, true)
  } else {
    sale.billed else @royalty(sale, false)
  })
}

pub fn World.owed(self, year: Int, month: Int, with_changes: Bool) -> Int {
  minimum_from = if @minimum_due == :first_payment { months_in(@payments) } else { 12 }
  royalties = @royalties(year, month, with_changes)
  if month >= minimum_from { max(royalties, @minimum(year)) } else { royalties }
}

pub fn World.already_paid(self, year: Int) -> Int {
  if year > @paid_years or @paid_months() == 0 { return 0 }
  @paid_so_far else @owed(year, @paid_months(), false)
}

// One payment of the schedule.
pub data Row {
  ends_on: Text,
  earned: Int,
  due: Int,
  credit_used: Int,
  cash: Int,
  paid_so_far: Int,
  excess: Int,
  credit_left: Int,
}

pub fn World.rows(self, opening_credit: Int) -> List<Row> {
  var rows = List<Row>(), credit = opening_credit
  step = months_in(@payments)
  for year in @paid_years..6 {
    is_part_paid = year == @paid_years and @paid_months() > 0
    if not is_part_paid and @sales.all(sale => sale.sold / 3 < year) { break }
    var paid = @already_paid(year)
    for month in 1..=12 {
      if month % step != 0 or (is_part_paid and month <= @paid_months()) { continue }

      // The bill is met a cent at a time.
      owed = @owed(year, month, true)
      var cash = 0, used = 0
      while paid < owed {
        if paid >= @minimum(year) and used < credit { used += 1 } else { cash += 1 }
        paid += 1
      }

      excess = if is_part_paid and month == 12 { paid - owed } else { 0 }
      credit += excess - used
      rows.push(Row {
        ends_on: "{2020 + year}-{month_end(month)}",
        earned: @royalties(year, month, true) - @royalties(year, month - step, true),
        due: cash + used,
        credit_used: used,
        cash,
        paid_so_far: paid,
        excess,
        credit_left: credit,
      })
    }
  }

  rows
}
