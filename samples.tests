// Values that the tests of several modules share.
import time { Date }
import ./charge { Rate }
import ./license { License, Rates }
import ./money { Money }
import ./patent { Country, Event, Patent, Status }
import ./records { Change, Records }
import ./sale { Sale }

pub fn date(text: Str) -> Date { Date.read(text) else panic("not a date") }

pub fn event(on: Str, take status: Status) -> Event { Event { on: date(on), status } }

// Covers probes and sensors from 2010 to 2029.
pub fn patent_in(take country: Country, take history: List<Event>) -> Patent {
  Patent {
    id: "{country}-1",
    country,
    products: ["probe", "sensor"],
    filed_on: date("2010-01-01"),
    expires_on: date("2029-12-31"),
    history,
  }
}

pub const usual_rates = Rates {
  patent: Rate { percent: 5, floor: 3 },
  know_how: Rate { percent: 2, floor: 1 },
}

pub fn usual_license() -> License {
  License { products: Map.of_pairs([("probe", usual_rates), ("sensor", usual_rates)]) }
}

// A sale of probes that are made and sold in the US.
pub fn sale_on(day: Str, net_sales: Money) -> Sale {
  Sale { id: day, product: "probe", made_in: "US", sold_in: "US", sold_on: date(day), net_sales }
}

pub fn change(take patent: Text, on: Str, take status: Status) -> Change {
  Change { patent, on: date(on), status }
}

// One US patent, granted in 2012, with royalties paid through 2022.
pub fn records_of(take sales: List<Sale>, take changes: List<Change> = []) -> Records {
  Records {
    license: usual_license(),
    patents: [patent_in("US", [event("2012-01-01", :granted)])],
    changes,
    sales,
    paid_through: 2022,
  }
}
