// What the contract says.
pub module

import time { Year }
import ./charge { Rate }
import ./money { Money, Percent }
import ./patent { Terms }
import ./period { Frequency, MinimumDue }

// If know-how had the higher rate or floor, losing a patent would raise the royalty.
pub data Rates { patent: Rate, know_how: Rate }
  where know_how.percent <= patent.percent and know_how.floor <= patent.floor,
    "the know-how rate and floor can't be above the patent's"

// Which of a sale's two countries the patent rate depends on.
pub type Territory = made_or_sold | made | sold

// An annual minimum, which stands until the next one begins.
pub data Minimum { from_year: Year, amount: Money }

pub type Minimums = List<Minimum>
  where it.all(a => it.count(b => b.from_year == a.from_year) == 1),
    "two minimums begin in the same year"

pub data License {
  products: Map<Text, Rates>,
  deductible_percent: Percent = 0,  // Of the royalties that are paid to others.

  // The same for a sale at the know-how rate. If it's none, `deductible_percent` applies there too.
  know_how_deductible_percent: Percent? = none,
  minimums: Minimums = [],  // In any order.
  patents_count_where: Territory = :made_or_sold,
  patent_terms: Terms = Terms {},
  payments: Frequency = :yearly,
  minimum_due: MinimumDue = :last_payment,
}

// A silent license allows no deduction, counts patents in both countries, and doesn't reach back.
claim License { products: Map() }.deductible_percent == 0
claim License { products: Map() }.know_how_deductible_percent is none
claim License { products: Map() }.patents_count_where is :made_or_sold
claim License { products: Map() }.patent_terms == Terms {}

// It's paid by the year, with the minimum due at the last payment.
claim License { products: Map() }.payments is :yearly
claim License { products: Map() }.minimum_due is :last_payment

pub fn License.know_how_share(self) -> Percent {
  @know_how_deductible_percent else @deductible_percent
}

pub fn License.minimum_in(self, year: Year) -> Money {
  claim if (every step in @minimums { step.from_year > year }) {
    result == 0
  } else {
    any latest in @minimums {
      latest.from_year <= year
        and result == latest.amount
        and every step in @minimums { step.from_year > year or step.from_year <= latest.from_year }
    }
  }

  begun = @minimums.filter(step => step.from_year <= year)
  latest = begun.max_by(step => step.from_year) else return 0
  latest.amount
}
