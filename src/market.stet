// Adds up sales product by product and country by country.
import time { Year }
import ./line { Line }
import ./money { Amount, Money }
import ./patent { Country }

// The royalties here are before annual minimums, which belong to the whole license.
pub data Market {
  product: Text,
  made_in: Country,
  sold_in: Country,
  billed: Money = 0,
  earned: Money = 0,
}

pub fn Market.overbilled(self) -> Amount { @billed - @earned }

// Counts only the years that have been paid for. The result is sorted by product and countries.
pub fn markets(lines: [Line], paid_through: Year) -> List<Market> {
  var by_key = Map<(Str, Str, Str), Market>()
  for line in lines {
    if line.year() > paid_through { continue }
    sale = line.sale
    edit market = by_key.get_or_insert_by(
      (sale.product[..], sale.made_in[..], sale.sold_in[..]),
      () => Market { product: sale.product, made_in: sale.made_in, sold_in: sale.sold_in },
    )
    market.billed = money.add(market.billed, line.billed())
    market.earned = money.add(market.earned, line.earned())
  }

  by_key.values().sorted_by(market => (market.product[..], market.made_in[..], market.sold_in[..]))
}
