// Runs a generated license to its end, with news that comes late, and counts the money.
import ../office { after_paying, restored, restored_on, settled, with_late_sale }
import ../records { Records }
import ../royalties { recalculate }
import ../sale { Sale }
import ./entering { date_in, records_in }
import ./world { Gap, Loss, SaleSketch, World }

// `spent` is all that the manufacturer has handed over, in cents.
data Books { records: Records, spent: Int }

fn World.books(self) -> Books {
  var spent = @already_paid(@paid_years) + (@earlier_credit else 0)
  for year in 0..@paid_years { spent += @owed(year, 12, false) }
  Books { records: records_in(self), spent }
}

// How many payments are made before the next news, if the statement is settled by then.
type Progress = PaymentCount?
type PaymentCount = Int where 0 <= it <= 6

fn Books.advance(edit self, progress: Int?) {
  count = progress else return
  statement = recalculate(@records)
  @spent += statement.arrears.units
  @records = settled(@records)
  for row in statement.schedule.payments.first_items(count) {
    @spent += row.cash.units
    @records = after_paying(@records, row)
  }
}

// What's been handed over once everything is paid, less the credit that's left.
fn Books.final_cost(self) -> Int {
  var books = self
  books.advance(recalculate(@records).schedule.payments.size)
  books.spent - books.records.earlier_credit.units
}

// What the license costs if each sale's royalty is known from the start.
fn World.cost(self, royalty: fn(SaleSketch) -> Int) -> Int {
  var cost = 0
  for year in 0..6 {
    has_paid = year * 12 < @paid_years * 12 + @paid_months()
    if has_paid or @sales.any(sale => sale.sold / 3 >= year) {
      cost += max(@sales.filter(sale => sale.sold / 3 == year).sum(royalty), @minimum(year))
    }
  }

  cost
}

test "sales that are reported late cost what they would have from the start" (
  drawn: World,
  waits: [Progress; 3],
) {
  world = drawn.accepted()

  // The first sales are the late ones, so nothing was paid for them.
  var reported = copy world
  for edit sale in reported.sales[..waits.size] {
    sale = SaleSketch { ..sale, net: 0, billed: none }
  }

  var books = reported.books()
  books.records.sales.remove_range(0, waits.size)

  sales = records_in(world).sales
  for at, wait in waits {
    books.advance(wait)
    books.records = with_late_sale(books.records, Sale { ..sales[at], billed: none })
  }

  expect books.final_cost() == world.cost(sale => world.royalty(sale, true))
}

test "a patent that's restored costs what it would have from the start" (
  drawn: World,
  lapse_after_grant: Gap,
  is_lapse_new: Bool,
  gap: Gap,
  wait: Progress,
) {
  // The first patent lapses, and is restored `gap` days after the last day that's given for that.
  var world = drawn, unlapsed = drawn, lapsed_on = 0
  world.patents[0].losses[0] = Loss {
    kind: :lapse,
    after_grant: lapse_after_grant,
    is_new: is_lapse_new,
  }

  for at, slot in world.patents[0].losses {
    if slot is some(loss) and loss.kind is :lapse {
      lapsed_on = max(lapsed_on, world.patents[0].granted() + loss.after_grant)
      unlapsed.patents[0].losses[at] = none
    }
  }

  var books = world.accepted().books()
  books.advance(wait)
  if gap == 0 {
    books.records = restored(books.records)
    expect books.final_cost() == world.cost(sale => unlapsed.royalty(sale, true))
  } else {
    day = lapsed_on + gap
    books.records = restored_on(books.records, date_in(world, day))
    expect books.final_cost() == world.cost(sale => {
      is_patented = world.is_patented(sale, true) or unlapsed.is_patented(sale, true, from: day)
      world.capped_royalty(sale, is_patented, true)
    })
  }
}
