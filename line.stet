// One sale's line in a statement.
pub module

import time { Year }
import ./license { License }
import ./money { Money }
import ./patent { Patent }
import ./sale { Price, Sale }

// A sale, priced without the later changes and with them.
pub data Line { sale: Sale, before: Price, after: Price }

pub fn Line.year(self) -> Year { @sale.sold_on.year }
pub fn Line.billed(self) -> Money { @sale.billed else @before.charge.royalty }
pub fn Line.earned(self) -> Money { @after.charge.royalty }

internal fn line_for(sale: Sale, license: License, before: [Patent], after: [Patent]) -> Line {
  // Both prices are at the rates for the sale's own product.
  claim result.sale == sale
  claim license.products.get(sale.product) is some(own)
    and result.before == sale.price(own, license, before)
    and result.after == sale.price(own, license, after)

  rates = license.products.get(sale.product) else panic("the check refuses an unlisted product")
  Line {
    sale,
    before: sale.price(rates, license, before),
    after: sale.price(rates, license, after),
  }
}
