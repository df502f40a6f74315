// Values that the tests of several modules share.
import time { Date }
import ./patent { Country, Event, Patent, Status }

pub fn date(text: Str) -> Date { Date.read(text) else panic("not a date") }

pub fn event(on: Str, take status: Status) -> Event { Event { on: date(on), status } }

// Covers probes and sensors from 2010 to 2029.
pub fn patent_in(take country: Country, take history: List<Event>) -> Patent {
  Patent {
    id: "{country}-1",
    country,
    products: ["probe", "sensor"],
    filed_on: date("2010-01-01"),
    expires_on: date("2029-12-31"),
    history,
  }
}
