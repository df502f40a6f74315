// One sale's line in a statement.
pub module

import time { Year }
import ./license { License }
import ./money { Money }
import ./patent { Patent }
import ./sale { Price, Sale }

// A sale, priced without the later changes and with them.
pub data Line { sale: Sale, before: Price, after: Price }

pub fn Line.year(self) -> Year { @sale.sold_on.year }
pub fn Line.billed(self) -> Money { @sale.billed else @before.charge.royalty }
pub fn Line.earned(self) -> Money { @after.charge.royalty }

// Whether the royalties, as billed or as earned, add up to more than an amount can hold.
internal spec fn are_too_large(lines: [Line]) -> Bool {
  lines.sum(line => line.billed().units) > Int.max_value()
    or lines.sum(line => line.earned().units) > Int.max_value()
}

internal fn line_for(sale: Sale, license: License, before: [Patent], after: [Patent]) -> Line {
  // Both prices are at the rates for the sale's own product.
  claim result.sale == sale
  claim license.products.get(sale.product) is some(own)
    and result.before == sale.price(own, license, before)
    and result.after == sale.price(own, license, after)

  // No royalty is more than the sale.
  claim result.before.charge.royalty <= sale.net_sales and result.earned() <= sale.net_sales

  rates = license.products.get(sale.product) else panic("the check refuses an unlisted product")
  Line {
    sale,
    before: sale.price(rates, license, before),
    after: sale.price(rates, license, after),
  }
}
