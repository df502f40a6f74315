// Picks the rate for a sale, and prices it.
pub module

import time { Date }
import ./charge { Charge, a_lower_rate_never_costs_more, charge, deductible }
import ./license { License, Rates, Territory }
import ./money { Money, whole }
import ./patent { Country, Patent }

pub data Sale {
  id: Text,
  product: Text,
  made_in: Country,
  made_on: Date? = none,  // The day of the sale, if it's none.
  sold_in: Country,
  sold_on: Date,
  net_sales: Money,
  paid_to_others: Money = 0,
  billed: Money? = none,  // The royalty that was really billed, if the office knows it.
} where (made_on else sold_on) <= sold_on, "the goods are sold before they're made"

pub type Basis = patent | know_how

// One patent is enough to explain the patent rate, so `covered_by` has the id of the first.
pub data Price { basis: Basis, covered_by: Text?, charge: Charge }

pub fn Sale.is_covered_by(self, patent: Patent, license: License) -> Bool {
  // Making is judged where and when the goods were made, and selling where and when they were sold.
  spec is_made = patent.covers(license.patent_terms, @product, @made_in, @made_on else @sold_on)
  spec is_sold = patent.covers(license.patent_terms, @product, @sold_in, @sold_on)
  claim if license.patents_count_where is :made_or_sold { result == (is_made or is_sold) }
  claim if license.patents_count_where is :made { result == is_made }
  claim if license.patents_count_where is :sold { result == is_sold }

  terms = license.patent_terms
  @is_within(
    license.patents_count_where,
    (country, day) => patent.covers(terms, @product, country, day),
  )
}

// Whether the patent would cover the sale but for its losses.
fn Sale.would_be_covered_by(self, patent: Patent, license: License) -> Bool {
  claim result == @is_covered_but_for_losses(patent, license)

  terms = license.patent_terms
  @is_within(
    license.patents_count_where,
    (country, day) => patent.would_cover(terms, @product, country, day),
  )
}

fn Sale.is_within(self, territory: Territory, covers: pure fn(Str, Date) -> Bool) -> Bool {
  (territory is not :sold and covers(@made_in, @made_on else @sold_on))
    or (territory is not :made and covers(@sold_in, @sold_on))
}

// `rates` are the license's for this sale's product.
pub fn Sale.price(self, rates: Rates, license: License, patents: [Patent]) -> Price {
  claim (result.basis is :patent) == any patent in patents { @is_covered_by(patent, license) }

  // Nobody pays the patent rate without a patent on the product in one of the sale's two countries,
  // which was filed by the sale, and had neither expired nor been lost when the goods were made.
  claim if result.basis is :patent {
    any patent in patents {
      patent.products.has(@product)
        and (patent.country == @made_in or patent.country == @sold_in)
        and patent.filed_on <= @sold_on
        and (@made_on else @sold_on) <= patent.expires_on
        and every event in patent.history {
          if event.is_loss_of(@product) { (@made_on else @sold_on) < event.on }
        }
    }
  }

  // The patent that's named is one that covers the sale.
  claim (result.covered_by is none) == (result.basis is :know_how)
  claim if result.covered_by is some(id) {
    any patent in patents { patent.id == id and @is_covered_by(patent, license) }
  }

  // There's one royalty, which depends on whether any patent covers the sale and not on how many.
  // It goes by its own rate's share, unless losing a patent would then have raised it.
  spec know_how_share = license.know_how_deductible_percent else license.deductible_percent
  spec by_patent =
    charge(@net_sales, rates.patent, deductible(@paid_to_others, license.deductible_percent))
  spec by_know_how = charge(@net_sales, rates.know_how, deductible(@paid_to_others, know_how_share))
  spec is_capped =
    by_know_how.royalty > by_patent.royalty and @has_patent_but_for_losses(patents, license)
  claim if result.basis is :patent { result.charge == by_patent }
  claim if result.basis is :know_how and not is_capped { result.charge == by_know_how }
  claim if result.basis is :know_how and is_capped {
    result.charge.gross == by_know_how.gross and result.charge.royalty == by_patent.royalty
  }

  claim result.charge.royalty == result.charge.gross - result.charge.deduction

  // Whatever the shares, a deduction never leaves less than the floor of the sale's own rate.
  spec rate = if result.basis is :patent { rates.patent } else { rates.know_how }
  claim if result.charge.deduction > 0 {
    result.charge.royalty.units * whole >= @net_sales.units * rate.floor.units
  }

  // Nor is it ever more than the larger share allows.
  claim result.charge.deduction <= deductible(@paid_to_others, license.deductible_percent)
    or result.charge.deduction <= deductible(@paid_to_others, know_how_share)

  // A license with no share for know-how has the one share at both rates, with no exception.
  claim if license.know_how_deductible_percent is none {
    result.charge
      == charge(@net_sales, rate, deductible(@paid_to_others, license.deductible_percent))
  }

  proof a_lower_rate_never_costs_more(
    @net_sales,
    rates.know_how,
    rates.patent,
    deductible(@paid_to_others, license.deductible_percent),
  )
  patented =
    charge(@net_sales, rates.patent, deductible(@paid_to_others, license.deductible_percent))
  if patents.first_where(patent => @is_covered_by(patent, license)) is some(first) {
    return Price { basis: :patent, covered_by: first.id, charge: patented }
  }

  var unpatented =
    charge(@net_sales, rates.know_how, deductible(@paid_to_others, license.know_how_share()))

  // A smaller share can outweigh the lower rate, but losing a patent must never raise a royalty.
  if unpatented.royalty > patented.royalty
      and patents.any(patent => @would_be_covered_by(patent, license)) {
    unpatented = charge(@net_sales, rates.know_how, unpatented.gross - patented.royalty)
  }

  Price { basis: :know_how, covered_by: none, charge: unpatented }
}

pub spec fn Sale.has_patent_but_for_losses(self, patents: [Patent], license: License) -> Bool {
  any patent in patents { @is_covered_but_for_losses(patent, license) }
}

pub spec fn Sale.is_covered_but_for_losses(self, patent: Patent, license: License) -> Bool {
  @is_covered_by(patent.without_losses(), license)
    and (license.patent_terms.before_grant is :patent_rate or not patent.leaves_out(@product))
}
