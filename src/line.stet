// One sale's line in a statement, and what the loss of a patent can do to it.
import time { Year }
import ./charge { a_lower_rate_never_costs_more, deductible }
import ./license { License }
import ./money { Money }
import ./patent { Patent, losses_never_add_cover, losses_spare_earlier_days }
import ./records { Records }
import ./sale { Price, Sale }

// A sale, priced without the later changes and with them.
pub data Line { sale: Sale, before: Price, after: Price }

pub fn Line.year(self) -> Year { @sale.sold_on.year }
pub fn Line.billed(self) -> Money { @sale.billed else @before.charge.royalty }
pub fn Line.earned(self) -> Money { @after.charge.royalty }

pub fn line_for(sale: Sale, license: License, before: [Patent], after: [Patent]) -> Line {
  // Both prices are at the rates for the sale's own product.
  claim result.sale == sale
  claim license.products.get(sale.product) is some(own)
    and result.before == sale.price(own, license, before)
    and result.after == sale.price(own, license, after)

  rates = license.products.get(sale.product) else panic("the check refuses an unlisted product")
  Line {
    sale,
    before: sale.price(rates, license, before),
    after: sale.price(rates, license, after),
  }
}

// However many patents are lost, no sale's royalty goes up.
pub proof fn losses_never_raise_a_royalty(records: Records, sale: Sale) {
  require records.license.products.has(sale.product)
  require every change in records.changes { change.status is not :granted }

  spec line = line_for(sale, records.license, records.patents, records.patents_now())
  claim line.after.charge.royalty <= line.before.charge.royalty

  spec license = records.license
  prove every patent in records.patents {
    if sale.is_covered_by(records.updated(patent), license) { sale.is_covered_by(patent, license) }
  } by {
    losses_never_add_cover(
      patent,
      records.changes_to(patent),
      license.patent_terms,
      sale.product,
      sale.made_in,
      sale.made_on else sale.sold_on,
    )
    losses_never_add_cover(
      patent,
      records.changes_to(patent),
      license.patent_terms,
      sale.product,
      sale.sold_in,
      sale.sold_on,
    )
  }

  prove if line.after.basis is :patent { line.before.basis is :patent }
  if license.products.get(sale.product) is some(rates) {
    a_lower_rate_never_costs_more(
      sale.net_sales,
      rates.know_how,
      rates.patent,
      deductible(sale.paid_to_others, license.deductible_percent),
    )
  }
}

// Losses leave an earlier sale as it was, unless the license reaches back for their kind. The one
// exception is also the license's: back royalties are only for what the grant itself covers.
pub proof fn losses_spare_an_earlier_sale(records: Records, now: List<Patent>, sale: Sale) {
  spec terms = records.license.patent_terms

  require now == records.patents_now()
  require records.license.products.has(sale.product)
  require every change in records.changes {
    change.status is not :granted
      and sale.sold_on < change.on
      and terms.reach_of(change.status) is :no
  }

  require if terms.before_grant is :back_royalties {
    every patent in records.patents {
      every change in records.changes {
        if change.patent == patent.id { patent.is_only_granted_before(change.on) }
      }
    }
  }

  spec line = line_for(sale, records.license, records.patents, now)
  claim line.after.charge == line.before.charge

  prove every patent in records.patents {
    sale.is_covered_by(records.updated(patent), records.license)
      == sale.is_covered_by(patent, records.license)
  } by {
    losses_spare_earlier_days(
      patent,
      records.changes_to(patent),
      terms,
      sale.product,
      sale.made_in,
      sale.made_on else sale.sold_on,
    )
    losses_spare_earlier_days(
      patent,
      records.changes_to(patent),
      terms,
      sale.product,
      sale.sold_in,
      sale.sold_on,
    )
  }

  the_same_cover_costs_the_same(sale, records.license, records.patents, now)
}

proof fn the_same_cover_costs_the_same(
  sale: Sale,
  license: License,
  before: [Patent],
  after: [Patent],
) {
  require license.products.has(sale.product), before.size == after.size
  require every at in 0..before.size {
    sale.is_covered_by(after[at], license) == sale.is_covered_by(before[at], license)
  }

  spec line = line_for(sale, license, before, after)
  claim line.after.charge == line.before.charge
}
