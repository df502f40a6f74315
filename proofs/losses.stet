// What losses can do to a statement. This module has only proofs.
import ../charge { a_larger_share_never_costs_more, a_lower_rate_never_costs_more, deductible }
import ../license { License }
import ../line { Line, line_for }
import ../patent { Event, Patent, Terms, is_within_months }
import ../records { Records }
import ../royalties { billed_in_year, earned_in_year, recalculate }
import ../sale { Sale }

// `more` is `records` with one loss or several entered anywhere among its changes.
pub spec fn has_more_losses(more: Records, records: Records) -> Bool {
  identical(Records { ..more, changes: records.changes }, records)
    and (every change in records.changes { more.changes.has(change) })
    and every change in more.changes {
      records.changes.has(change) or change.status is not :granted
    }
}

// Whether the weaker patent's losses take the product out of a grant that had it. A patent with no
// grant leaves it out either way, so it's never newly left out of one.
pub spec fn is_newly_left_out(product: Str, patent: Patent, weaker: Patent) -> Bool {
  weaker.leaves_out(product) and not patent.leaves_out(product)
}

// The one way that new losses may raise a sale's royalty. They leave its product out of a grant, so
// that no patent is lost, and the know-how share is the smaller.
pub spec fn may_raise(sale: Sale, more: Records, records: Records) -> Bool {
  leaving_out_can_cost_more(records.license) and any at, patent in records.patents_now() {
    more.patents_now().get(at) is some(weaker) and is_newly_left_out(sale.product, patent, weaker)
  }
}

// Where applications bear the patent rate, narrowing one is a loss like any other.
pub spec fn leaving_out_can_cost_more(license: License) -> Bool {
  license.patent_terms.before_grant is not :patent_rate
    and license.know_how_deductible_percent is some(share)
    and share < license.deductible_percent
}

// Whatever grants and losses the records have already, more losses never raise a royalty.
pub proof fn more_losses_never_raise_a_royalty(records: Records, more: Records) {
  require has_more_losses(more, records)

  claim if recalculate(records) returns statement and recalculate(more) returns revised {
    every at, sale in records.sales {
      may_raise(sale, more, records)
        or revised.lines[at].after.charge.royalty <= statement.lines[at].after.charge.royalty
    }
  }

  if recalculate(records) returns statement and recalculate(more) returns revised {
    the_patents_lose_more(records, more)
    prove every at, sale in records.sales {
      may_raise(sale, more, records)
        or revised.lines[at].after.charge.royalty <= statement.lines[at].after.charge.royalty
    } by {
      if not may_raise(sale, more, records) {
        weaker_patents_never_cost_more(
          sale,
          records.license,
          records.patents_now(),
          more.patents_now(),
        )
      }
    }
  }
}

// Nor do they raise what's due for a year, or shrink what the manufacturer gets back.
pub proof fn more_losses_never_cost_the_manufacturer(records: Records, more: Records) {
  require has_more_losses(more, records)
  require every sale in records.sales { not may_raise(sale, more, records) }

  claim if recalculate(records) returns statement and recalculate(more) returns revised {
    revised.years.size == statement.years.size
      and (every at, year in statement.years { revised.years[at].due <= year.due })
      and revised.overpaid >= statement.overpaid
  }

  more_losses_never_raise_a_royalty(records, more)
  if recalculate(records) returns statement and recalculate(more) returns revised {
    prove revised.lines.size == statement.lines.size
    prove every at, line in statement.lines {
      revised.lines[at].sale == line.sale and revised.lines[at].before == line.before
    }

    prove every at, line in statement.lines { line.sale == records.sales[at] }
    prove revised.years.size == statement.years.size
    prove every at, year in statement.years {
      revised.years[at].paid == year.paid and revised.years[at].due <= year.due
    } by {
      lower_royalties_add_up_to_less(year.year, statement.lines, revised.lines)
    }
  }
}

// The price of a sale stays just as it was, unless one of the new losses bears on it.
pub proof fn more_losses_spare_other_sales(records: Records, more: Records, at: Size) {
  require has_more_losses(more, records), at < records.sales.size
  require not may_reprice(records.sales[at], more, records)

  claim if recalculate(records) returns statement and recalculate(more) returns revised {
    revised.lines[at] == statement.lines[at]
  }

  if recalculate(records) returns _ and recalculate(more) returns _ {
    the_patents_lose_more(records, more)
    a_spared_sale_costs_the_same(
      records.sales[at],
      records.license,
      records.patents_now(),
      more.patents_now(),
    )
  }
}

pub spec fn may_reprice(sale: Sale, more: Records, records: Records) -> Bool {
  any at, patent in records.patents_now() {
    more.patents_now().get(at) is some(weaker)
      and new_losses_bear_on(sale, records.license.patent_terms, patent, weaker)
  }
}

// A loss bears only on its own products and country, and on an earlier sale only if the license
// says so. But back royalties are only for what's granted, so a product that's left out has none.
pub spec fn new_losses_bear_on(sale: Sale, terms: Terms, patent: Patent, weaker: Patent) -> Bool {
  is_reached = any loss in weaker.history {
    not patent.history.has(loss) and reaches(loss, sale, terms)
  }

  loses_back_royalties =
    terms.before_grant is :back_royalties and is_newly_left_out(sale.product, patent, weaker)

  patent.products.has(sale.product)
    and (patent.country == sale.made_in or patent.country == sale.sold_in)
    and (is_reached or loses_back_royalties)
}

pub spec fn reaches(loss: Event, sale: Sale, terms: Terms) -> Bool {
  reaches_back = match terms.reach_of(loss.status) {
    :no => false
    :months(count) => is_within_months(sale.sold_on, count, loss.on)
    :to_filing => true
  }

  loss.is_loss_of(sale.product) and (loss.on <= sale.sold_on or reaches_back)
}

// Where a lapse or a revocation doesn't reach back, no other term lets it touch an earlier sale.
pub proof fn a_fallen_patent_refunds_no_earlier_sale(records: Records, more: Records, at: Size) {
  spec reach_back = records.license.patent_terms.reach_back

  require has_more_losses(more, records), at < records.sales.size
  require every change in more.changes {
    records.changes.has(change)
      or (records.sales[at].sold_on < change.on and match change.status {
        :lapsed => reach_back.lapse is :no
        :revoked => reach_back.revocation is :no
        else => false
      })
  }

  claim if recalculate(records) returns statement and recalculate(more) returns revised {
    revised.lines[at] == statement.lines[at]
  }

  if recalculate(records) returns _ and recalculate(more) returns _ {
    spec sale = records.sales[at]
    spec terms = records.license.patent_terms
    the_patents_lose_more(records, more)
    prove every i, patent in records.patents_now() {
      not new_losses_bear_on(sale, terms, patent, more.patents_now()[i])
    } by {
      a_later_fall_bears_on_nothing(sale, terms, patent, more.patents_now()[i])
    }

    more_losses_spare_other_sales(records, more, at)
  }
}

// Where the changes are all losses, the same two rules hold between a line's own two prices, with
// the same exceptions. That's so for any sale, even if the records would give no statement.
pub proof fn the_same_rules_hold_within_a_line(unchanged: Records, records: Records, sale: Sale) {
  require has_more_losses(records, unchanged), unchanged.changes.size == 0
  require records.license.products.has(sale.product)

  claim if unchanged.patents_now() returns _ and records.patents_now() returns now {
    line = line_for(sale, records.license, records.patents, now)
    (may_raise(sale, records, unchanged) or line.after.charge.royalty <= line.before.charge.royalty)
      and (may_reprice(sale, records, unchanged) or line.after == line.before)
  }

  if unchanged.patents_now() returns patents and records.patents_now() returns now {
    prove patents == records.patents
    the_patents_lose_more(unchanged, records)
    if not may_raise(sale, records, unchanged) {
      weaker_patents_never_cost_more(sale, records.license, patents, now)
    }

    if not may_reprice(sale, records, unchanged) {
      a_spared_sale_costs_the_same(sale, records.license, patents, now)
    }
  }
}

// Unless applications bear the patent rate, a product that's narrowed out by the day of the grant
// bears just what it would if that patent had never listed it, as it doesn't in `unlisted`.
pub proof fn a_product_that_the_grant_leaves_out_was_never_listed(
  records: Records,
  unlisted: Records,
  at: Size,
) {
  require records.license.patent_terms.before_grant is not :patent_rate
  require identical(unlisted.license, records.license), unlisted.sales == records.sales
  require unlisted.patents.size == records.patents.size, at < records.sales.size

  claim if recalculate(records) returns statement
      and recalculate(unlisted) returns other
      and are_unlisted(records.sales[at].product, records.patents_now(), unlisted.patents_now()) {
    statement.lines[at].after == other.lines[at].after
  }

  if recalculate(records) returns _
      and recalculate(unlisted) returns _
      and are_unlisted(records.sales[at].product, records.patents_now(), unlisted.patents_now()) {
    an_unlisted_product_costs_the_same(
      records.sales[at],
      records.license,
      records.patents_now(),
      unlisted.patents_now(),
    )
  }
}

// The patents are the same, except that some which leave the product out don't list it at all.
pub spec fn are_unlisted(product: Text, patents: [Patent], unlisted: [Patent]) -> Bool {
  unlisted.size == patents.size and every at, patent in patents {
    unlisted[at] == patent
      or (patent.leaves_out(product) and not unlisted[at].products.has(product))
  }
}

// What follows is only for the proofs above.

// The same patent, with the same history and perhaps some more losses.
spec fn is_weaker(weaker: Patent, patent: Patent) -> Bool {
  Patent { ..weaker, history: patent.history } == patent
    and (every event in patent.history { weaker.history.has(event) })
    and every event in weaker.history { patent.history.has(event) or event.status is not :granted }
}

spec fn are_weaker(weaker: [Patent], patents: [Patent]) -> Bool {
  weaker.size == patents.size and every at, patent in patents { is_weaker(weaker[at], patent) }
}

proof fn the_patents_lose_more(records: Records, more: Records) {
  require has_more_losses(more, records)

  claim if records.patents_now() returns patents and more.patents_now() returns weaker {
    are_weaker(weaker, patents)
  }
}

proof fn a_weaker_patent_covers_no_more(
  sale: Sale,
  license: License,
  patent: Patent,
  weaker: Patent,
) {
  require is_weaker(weaker, patent)

  claim if sale.is_covered_by(weaker, license) { sale.is_covered_by(patent, license) }
}

proof fn a_patent_would_cover_the_same(
  sale: Sale,
  license: License,
  patent: Patent,
  weaker: Patent,
) {
  require is_weaker(weaker, patent)

  claim if license.patent_terms.before_grant is :patent_rate
      or not is_newly_left_out(sale.product, patent, weaker) {
    sale.is_covered_but_for_losses(weaker, license)
      == sale.is_covered_but_for_losses(patent, license)
  }

  claim if sale.is_covered_by(patent, license) { sale.is_covered_but_for_losses(patent, license) }
}

proof fn weaker_patents_never_cost_more(
  sale: Sale,
  license: License,
  patents: [Patent],
  weaker: [Patent],
) {
  require are_weaker(weaker, patents)
  require if leaving_out_can_cost_more(license) {
    every at, patent in patents { not is_newly_left_out(sale.product, patent, weaker[at]) }
  }

  claim if license.products.get(sale.product) is some(rates) {
    sale.price(rates, license, weaker).charge.royalty
      <= sale.price(rates, license, patents).charge.royalty
  }

  prove every at in 0..patents.size {
    if sale.is_covered_by(weaker[at], license) { sale.is_covered_by(patents[at], license) }
  } by {
    a_weaker_patent_covers_no_more(sale, license, patents[at], weaker[at])
  }

  if license.know_how_share() >= license.deductible_percent {
    // Know-how is then never the dearer, whatever would be covered.
    if license.products.get(sale.product) is some(rates) {
      spec share = license.deductible_percent
      spec allowed = deductible(sale.paid_to_others, share)
      a_lower_rate_never_costs_more(sale.net_sales, rates.know_how, rates.patent, allowed)
      a_larger_share_never_costs_more(
        sale.net_sales,
        rates.know_how,
        sale.paid_to_others,
        share,
        license.know_how_share(),
      )
    }
  } else {
    prove every at, patent in patents {
      sale.is_covered_but_for_losses(weaker[at], license)
          == sale.is_covered_but_for_losses(patent, license)
        and if sale.is_covered_by(patent, license) {
          sale.is_covered_but_for_losses(patent, license)
        }
    } by {
      a_patent_would_cover_the_same(sale, license, patent, weaker[at])
    }

    prove sale.has_patent_but_for_losses(weaker, license)
      == sale.has_patent_but_for_losses(patents, license)
  }
}

proof fn lower_royalties_add_up_to_less(year: Int, lines: [Line], lower: [Line]) {
  require lower.size == lines.size
  require every at, line in lines {
    lower[at].sale == line.sale
      and lower[at].before == line.before
      and lower[at].after.charge.royalty <= line.after.charge.royalty
  }

  claim billed_in_year(year, lower) == billed_in_year(year, lines)
  claim earned_in_year(year, lower) <= earned_in_year(year, lines)
}

proof fn a_later_fall_bears_on_nothing(sale: Sale, terms: Terms, patent: Patent, weaker: Patent) {
  require is_weaker(weaker, patent)
  require every loss in weaker.history {
    patent.history.has(loss)
      or (loss.status is :lapsed | :revoked and not reaches(loss, sale, terms))
  }

  claim not new_losses_bear_on(sale, terms, patent, weaker)
}

// The two patents are alike in whether they cover the sale, and in whether they would but for
// losses.
spec fn are_alike(sale: Sale, license: License, patent: Patent, other: Patent) -> Bool {
  sale.is_covered_by(other, license) == sale.is_covered_by(patent, license)
    and sale.is_covered_but_for_losses(other, license)
      == sale.is_covered_but_for_losses(patent, license)
    and if sale.is_covered_by(patent, license) { other.id == patent.id }
}

proof fn like_patents_cost_the_same(
  sale: Sale,
  license: License,
  patents: [Patent],
  others: [Patent],
) {
  require others.size == patents.size
  require every at, patent in patents { are_alike(sale, license, patent, others[at]) }

  claim if license.products.get(sale.product) is some(rates) {
    sale.price(rates, license, others) == sale.price(rates, license, patents)
  }

  prove sale.has_patent_but_for_losses(others, license)
    == sale.has_patent_but_for_losses(patents, license)
}

proof fn a_spared_sale_keeps_its_cover(
  sale: Sale,
  license: License,
  patent: Patent,
  weaker: Patent,
) {
  require is_weaker(weaker, patent),
    not new_losses_bear_on(sale, license.patent_terms, patent, weaker)

  claim are_alike(sale, license, patent, weaker)
}

proof fn a_spared_sale_costs_the_same(
  sale: Sale,
  license: License,
  patents: [Patent],
  weaker: [Patent],
) {
  require are_weaker(weaker, patents)
  require every at, patent in patents {
    not new_losses_bear_on(sale, license.patent_terms, patent, weaker[at])
  }

  claim if license.products.get(sale.product) is some(rates) {
    sale.price(rates, license, weaker) == sale.price(rates, license, patents)
  }

  prove every at, patent in patents { are_alike(sale, license, patent, weaker[at]) } by {
    a_spared_sale_keeps_its_cover(sale, license, patent, weaker[at])
  }

  like_patents_cost_the_same(sale, license, patents, weaker)
}

proof fn an_unlisted_product_costs_the_same(
  sale: Sale,
  license: License,
  patents: [Patent],
  unlisted: [Patent],
) {
  require license.patent_terms.before_grant is not :patent_rate
  require are_unlisted(sale.product, patents, unlisted)

  claim if license.products.get(sale.product) is some(rates) {
    sale.price(rates, license, unlisted) == sale.price(rates, license, patents)
  }

  like_patents_cost_the_same(sale, license, patents, unlisted)
}
