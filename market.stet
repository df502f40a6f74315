// Adds up sales product by product and country by country.
pub module

import time { Date }
import ./line { Line, are_too_large }
import ./money { Amount, Money }
import ./patent { Country }
import ./sale { Sale }

// The royalties here are before annual minimums, which belong to the whole license.
pub data Market {
  product: Text,
  made_in: Country,
  sold_in: Country,
  billed: Money = 0,
  earned: Money = 0,
}

pub fn Market.overbilled(self) -> Amount { @billed - @earned }

// The product, and the countries where it's made and sold.
type MarketKey = (Str, Str, Str)

spec fn Market.key(self) -> MarketKey { (@product[..], @made_in[..], @sold_in[..]) }

spec fn is_in(sale: Sale, key: MarketKey, paid_through: Date) -> Bool {
  sale.sold_on <= paid_through and (sale.product[..], sale.made_in[..], sale.sold_in[..]) == key
}

spec fn billed_in_market(key: MarketKey, lines: [Line], paid_through: Date) -> Int {
  lines.sum(line => if is_in(line.sale, key, paid_through) { line.billed().units } else { 0 })
}

spec fn earned_in_market(key: MarketKey, lines: [Line], paid_through: Date) -> Int {
  lines.sum(line => if is_in(line.sale, key, paid_through) { line.earned().units } else { 0 })
}

// Each market is listed once and adds up its own sales, and every paid sale is in one of them.
pub spec fn are_markets_of(all: [Market], lines: [Line], paid_through: Date) -> Bool {
  (every at, market in all {
    market.billed.units == billed_in_market(market.key(), lines, paid_through)
      and market.earned.units == earned_in_market(market.key(), lines, paid_through)
      and every earlier in all[..at] { earlier.key() != market.key() }
  })
    and every line in lines {
      line.sale.sold_on > paid_through
        or any market in all { is_in(line.sale, market.key(), paid_through) }
    }
}

// Counts only the sales that have been paid for. The result is sorted by product and countries.
internal fn markets(lines: [Line], paid_through: Date) -> List<Market> {
  claim if fails { are_too_large(lines) }
  claim if succeeds { are_markets_of(result, lines, paid_through) }

  var by_key = Map<MarketKey, Market>()
  for at, line in lines {
    invariant every key, market in by_key { key == market.key() }
    invariant every key: MarketKey {
      (by_key.get(key)?.billed else 0).units == billed_in_market(key, lines[..at], paid_through)
        and (by_key.get(key)?.earned else 0).units
          == earned_in_market(key, lines[..at], paid_through)
    }

    invariant every done in lines[..at] {
      done.sale.sold_on > paid_through
        or by_key.has((done.sale.product[..], done.sale.made_in[..], done.sale.sold_in[..]))
    }

    if line.sale.sold_on > paid_through { continue }
    sale = line.sale
    edit market = by_key.get_or_insert_by(
      (sale.product[..], sale.made_in[..], sale.sold_in[..]),
      () => Market { product: sale.product, made_in: sale.made_in, sold_in: sale.sold_in },
    )
    market.billed = money.add(market.billed, line.billed())
    market.earned = money.add(market.earned, line.earned())
  }

  by_key.values().sorted_by(market => (market.product[..], market.made_in[..], market.sold_in[..]))
}
