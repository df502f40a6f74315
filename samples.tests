// Values that the tests of several modules share.
import time { Date }
import ./charge { Rate }
import ./license { License, Minimum, Rates }
import ./money { Money }
import ./patent { Country, Event, Patent, Status }
import ./records { Change, Records }
import ./sale { Sale }

pub fn date(text: Str) -> Date { Date.read(text) else panic("not a date") }

pub fn event(on: Str, take status: Status) -> Event { Event { on: date(on), status } }

// Covers probes and sensors from 2010 to 2029.
pub fn patent_in(take country: Country, take history: List<Event>) -> Patent {
  Patent {
    id: "{country}-1",
    country,
    products: ["probe", "sensor"],
    filed_on: date("2010-01-01"),
    expires_on: date("2029-12-31"),
    history,
  }
}

pub const usual_rates = Rates {
  patent: Rate { percent: 5, floor: 3 },
  know_how: Rate { percent: 2, floor: 1 },
}

pub fn usual_license() -> License {
  License { products: Map.of_pairs([("probe", usual_rates), ("sensor", usual_rates)]) }
}

// A sale of probes that are made and sold in the US.
pub fn sale_on(day: Str, net_sales: Money) -> Sale {
  Sale { id: day, product: "probe", made_in: "US", sold_in: "US", sold_on: date(day), net_sales }
}

pub fn change(take patent: Text, on: Str, take status: Status) -> Change {
  Change { patent, on: date(on), status }
}

// One US patent, granted in 2012, with royalties paid through 2022.
pub fn records_of(take sales: List<Sale>, take changes: List<Change> = []) -> Records {
  Records {
    license: usual_license(),
    patents: [patent_in("US", [event("2012-01-01", :granted)])],
    changes,
    sales,
    paid_through: :year(2022),
  }
}

// A sale of 1,000,000 on the last day of each quarter, which bears 50,000 or 20,000.
pub fn quarterly_sales(year: Int, net_sales: Money = 1_000_000) -> List<Sale> {
  ["03-31", "06-30", "09-30", "12-31"].map(day => sale_on("{year}-{day}", net_sales))
}

// Covers probes and sensors in the US from 2018 to 2035.
fn patent_granted_in_2018() -> Patent {
  Patent {
    ..patent_in("US", [event("2018-01-01", :granted)]),
    filed_on: date("2015-01-01"),
    expires_on: date("2035-01-01"),
  }
}

// A quarterly license with a minimum of 90,000, and sales in 2026 that are still to be paid for.
pub fn quarterly_records() -> Records {
  Records {
    license: License {
      ..usual_license(),
      minimums: [Minimum { from_year: 2025, amount: 90_000 }],
      payments: :quarterly,
    },
    patents: [patent_granted_in_2018()],
    sales: quarterly_sales(2026),
    paid_through: :year(2025),
  }
}

// The patent lapsed as 2026 began, and two quarters have been paid at the old rate.
pub fn lapse_in_mid_year() -> Records {
  Records {
    ..quarterly_records(),
    changes: [change("US-1", "2026-01-01", :lapsed)],
    sales: quarterly_sales(2026) + quarterly_sales(2027, 1_500_000),
    paid_through: :day(date("2026-06-30")),
  }
}

// With half of what's paid to others deducted, it bears 44,000 under a patent, and 14,000 without.
pub fn sale_with_deduction(day: Str) -> Sale {
  Sale { ..sale_on(day, 1_000_000), paid_to_others: 12_000 }
}

// The patent lapsed as 2026 began. That year's one sale was billed 44,000, and now earns 14,000.
pub fn lapse_before_a_sale() -> Records {
  Records {
    license: License { ..usual_license(), deductible_percent: 50 },
    patents: [patent_granted_in_2018()],
    changes: [change("US-1", "2026-01-01", :lapsed)],
    sales: [sale_with_deduction("2026-06-30")],
    paid_through: :year(2026),
  }
}
