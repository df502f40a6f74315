import ./license { Territory }
import ./samples { date, event, patent_in, sale_on, usual_license, usual_rates }

const grant = event("2012-01-01", :granted)

fn export_to_germany() -> Sale { Sale { ..sale_on("2020-06-01", 1000), sold_in: "DE" } }

test "three patents in two countries cost the same as one" {
  first = patent_in("US", [grant])
  all = [first, Patent { ..first, id: "US-2" }, patent_in("DE", [grant])]
  price = export_to_germany().price(usual_rates, usual_license(), all)
  expect all.all(patent => export_to_germany().is_covered_by(patent, usual_license()))
  expect price.covered_by == "US-1"
  expect price.charge.royalty == 50
  expect export_to_germany().price(usual_rates, usual_license(), [first]).charge.royalty == 50
}

test "a sale that no patent covers bears the know-how rate" {
  expect export_to_germany().price(usual_rates, usual_license(), [patent_in("JP", [grant])])
    == Price {
      basis: :know_how,
      covered_by: none,
      charge: Charge { gross: 20, deduction: 0, royalty: 20 },
    }
}

fn covering_export(patents_count_where: Territory) -> List<Text> {
  license = License { ..usual_license(), patents_count_where }
  patents = [patent_in("US", [grant]), patent_in("DE", [grant])]
  patents
    .filter(patent => export_to_germany().is_covered_by(patent, license))
    .map(patent => copy patent.id)
}

test "the license says whether making counts, or selling, or both" {
  expect covering_export(:made_or_sold) == ["US-1", "DE-1"]
  expect covering_export(:made) == ["US-1"]
  expect covering_export(:sold) == ["DE-1"]
}

test "goods that were made before a lapse are still covered when they're sold" {
  lapsed = patent_in("US", [grant, event("2020-03-01", :lapsed)])
  stock = Sale { ..export_to_germany(), made_on: date("2020-02-29") }
  expect stock.is_covered_by(lapsed, usual_license())
  expect not export_to_germany().is_covered_by(lapsed, usual_license())
}

test "each rate has its own floor" {
  license = License { ..usual_license(), deductible_percent: 50 }
  sale = Sale { ..sale_on("2020-06-01", 1000), paid_to_others: 30 }
  expect sale.price(usual_rates, license, [patent_in("US", [grant])]).charge.royalty == 35
  expect sale.price(usual_rates, license, []).charge.royalty == 10
}
