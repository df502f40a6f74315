// What entering a late sale or a restoration does to a statement. This module has only proofs.
import time { Date, month_length }
import ../billing { billed_through }
import ../line { Line }
import ../records { Records }
import ../royalties { Statement, billed_in_year, recalculate }

// `next` is what README.md says to enter. Each late sale is added with nothing billed, and the
// patents are edited in any way, but only if every paid sale gives what it was billed.
pub spec fn is_correction_of(next: Records, records: Records, statement: Statement) -> Bool {
  identical(next.license, records.license)
    and next.paid_through == records.paid_through
    and next.paid_so_far == records.paid_so_far
    and next.sales.size >= statement.lines.size
    and every at, sale in next.sales {
      is_paid = sale.sold_on <= records.paid_through.last_day()
      if statement.lines.get(at) is some(line) {
        sale.sold_on == line.sale.sold_on
          and (not is_paid
            or sale.billed == (line.sale.billed else line.before.charge.royalty)
            or (sale == line.sale and next.patents == records.patents))
      } else {
        not is_paid or sale.billed == 0
      }
    }
}

// Neither changes what any year is taken to have paid, so the difference has all that they do to
// what's due. A year from before the first sale that was known has paid its minimum.
pub proof fn a_correction_leaves_what_was_paid(records: Records, next: Records) {
  claim if recalculate(records) returns statement
      and is_correction_of(next, records, statement)
      and recalculate(next) returns corrected {
    corrected.part_paid_year?.paid_so_far == statement.part_paid_year?.paid_so_far
      and every year in corrected.years {
        year.paid.units == max(
          billed_in_year(year.year, statement.lines),
          records.license.minimum_in(year.year).units,
        )
      }
  }

  if recalculate(records) returns statement
      and is_correction_of(next, records, statement)
      and recalculate(next) returns corrected {
    spec last_paid = records.paid_through.last_day()
    prove every at, line in corrected.lines { line.sale == next.sales[at] }
    prove are_billed_alike(corrected.lines, statement.lines, last_paid)
    prove every year in corrected.years {
      billed_in_year(year.year, corrected.lines) == billed_in_year(year.year, statement.lines)
    } by {
      paid_sales_add_up_alike(year.year, corrected.lines, statement.lines, last_paid)
    }

    paid_sales_add_up_alike(last_paid.year, corrected.lines, statement.lines, last_paid)
  }
}

// What follows is only for the proof above.

spec fn are_billed_alike(corrected: [Line], lines: [Line], last_paid: Date) -> Bool {
  corrected.size >= lines.size and every at, line in corrected {
    (at >= lines.size or line.sale.sold_on == lines[at].sale.sold_on)
      and if line.sale.sold_on <= last_paid {
        line.billed() == if at < lines.size { lines[at].billed() } else { 0 }
      }
  }
}

proof fn paid_sales_add_up_alike(year: Int, corrected: [Line], lines: [Line], last_paid: Date) {
  require are_billed_alike(corrected, lines, last_paid)
  require last_paid.day == month_length(last_paid.year, last_paid.month)

  claim if year < last_paid.year or (year == last_paid.year and last_paid.month == 12) {
    billed_in_year(year, corrected) == billed_in_year(year, lines)
  }

  claim if year == last_paid.year {
    billed_through(year, last_paid.month, corrected) == billed_through(year, last_paid.month, lines)
  }

  if corrected.size > 0 {
    spec rest = corrected.size - 1
    paid_sales_add_up_alike(year, corrected[..rest], lines[..min(rest, lines.size)], last_paid)
  }
}
