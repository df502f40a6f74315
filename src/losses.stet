// What more losses can do to any records, whatever grants and losses they have already.
import ./charge { a_lower_rate_never_costs_more, deductible }
import ./license { License }
import ./line { line_for }
import ./patent { Patent }
import ./records { Records }
import ./royalties { recalculate }
import ./sale { Sale }

// `more` is `records` with one loss or several entered anywhere among its changes.
pub spec fn has_more_losses(more: Records, records: Records) -> Bool {
  identical(Records { ..more, changes: records.changes }, records)
    and (every change in records.changes { more.changes.has(change) })
    and every change in more.changes {
      records.changes.has(change) or change.status is not :granted
    }
}

pub proof fn more_losses_never_raise_a_royalty(records: Records, more: Records) {
  require has_more_losses(more, records)

  claim if recalculate(records) returns statement and recalculate(more) returns revised {
    every at in 0..records.sales.size {
      revised.lines[at].after.charge.royalty <= statement.lines[at].after.charge.royalty
    }
  }

  if recalculate(records) returns statement and recalculate(more) returns revised {
    the_patents_lose_more(records, more)
    prove every at in 0..records.sales.size {
      revised.lines[at].after.charge.royalty <= statement.lines[at].after.charge.royalty
    } by {
      weaker_patents_never_cost_more(
        records.sales[at],
        records.license,
        records.patents_now(),
        more.patents_now(),
      )
    }
  }
}

// The same patent, with the same history and perhaps some more losses.
spec fn is_weaker(weaker: Patent, patent: Patent) -> Bool {
  Patent { ..weaker, history: patent.history } == patent
    and (every event in patent.history { weaker.history.has(event) })
    and every event in weaker.history { patent.history.has(event) or event.status is not :granted }
}

spec fn are_weaker(weaker: [Patent], patents: [Patent]) -> Bool {
  weaker.size == patents.size and every at, patent in patents { is_weaker(weaker[at], patent) }
}

proof fn the_patents_lose_more(records: Records, more: Records) {
  require has_more_losses(more, records)

  claim if records.patents_now() returns patents and more.patents_now() returns weaker {
    are_weaker(weaker, patents)
  }
}

proof fn a_weaker_patent_covers_no_more(
  sale: Sale,
  license: License,
  patent: Patent,
  weaker: Patent,
) {
  require is_weaker(weaker, patent)

  claim if sale.is_covered_by(weaker, license) { sale.is_covered_by(patent, license) }
}

proof fn weaker_patents_never_cost_more(
  sale: Sale,
  license: License,
  patents: [Patent],
  weaker: [Patent],
) {
  require are_weaker(weaker, patents)

  claim if license.products.get(sale.product) is some(rates) {
    sale.price(rates, license, weaker).charge.royalty
      <= sale.price(rates, license, patents).charge.royalty
  }

  prove every at in 0..patents.size {
    if sale.is_covered_by(weaker[at], license) { sale.is_covered_by(patents[at], license) }
  } by {
    a_weaker_patent_covers_no_more(sale, license, patents[at], weaker[at])
  }

  if license.products.get(sale.product) is some(rates) {
    a_lower_rate_never_costs_more(
      sale.net_sales,
      rates.know_how,
      rates.patent,
      deductible(sale.paid_to_others, license.deductible_percent),
    )
  }
}
