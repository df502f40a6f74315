// What the contract says.
import ./charge { Rate }
import ./money { Percent }
import ./patent { Terms }

// If know-how could cost more, losing a patent would raise the royalty.
pub data Rates { patent: Rate, know_how: Rate }
  where know_how.percent <= patent.percent and know_how.floor <= patent.floor,
    "the know-how rate and floor can't be above the patent's"

// Which of a sale's two countries the patent rate depends on.
pub type Territory = made_or_sold | made | sold

pub data License {
  products: Map<Text, Rates>,
  deductible_percent: Percent = 0,  // Of the royalties that are paid to others.
  patents_count_where: Territory = :made_or_sold,
  patent_terms: Terms = Terms {},
}
