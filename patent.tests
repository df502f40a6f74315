import ./samples { date, event, patent_in }

fn covers_probe(history: List<Event>, day: Str, terms: Terms = Terms {}) -> Bool {
  patent_in("US", history).covers(terms, "probe", "US", date(day))
}

const grant = event("2015-06-01", :granted)

test "a patent covers its own products in its own country" {
  patent = patent_in("US", [grant])
  expect patent.covers(Terms {}, "probe", "US", date("2020-01-01"))
  expect not patent.covers(Terms {}, "probe", "DE", date("2020-01-01"))
  expect not patent.covers(Terms {}, "cable", "US", date("2020-01-01"))
}

test "cover runs from the day of the grant through the last day of the term" {
  expect not covers_probe([grant], each("2015-05-31", "2030-01-01"))
  expect covers_probe([grant], each("2015-06-01", "2029-12-31"))
  expect not covers_probe([], "2020-01-01")
}

test "a loss ends the cover on its day" {
  loss = event("2020-03-01", each(Status.lapsed, :revoked, :narrowed_to_exclude(["probe"])))
  expect covers_probe([loss, grant], "2020-02-29")
  expect not covers_probe([loss, grant], "2020-03-01")
}

test "narrowing leaves the other products covered" {
  narrowing = event("2020-03-01", :narrowed_to_exclude(["sensor"]))
  expect covers_probe([grant, narrowing], "2021-01-01")
}

test "a license may count an application until it's abandoned" {
  terms = Terms { before_grant: :patent_rate }
  history: List<Event> = [event("2012-01-01", :lapsed)]
  expect covers_probe(history, each("2010-01-01", "2011-12-31"), terms)
  expect not covers_probe(history, each("2009-12-31", "2012-01-01"), terms)
}

test "back royalties run from the filing, once there's a grant" {
  terms = Terms { before_grant: :back_royalties }
  expect not covers_probe([], "2010-01-01", terms)
  expect covers_probe([grant], "2010-01-01", terms)
  expect not covers_probe([grant], "2009-12-31", terms)
  expect covers_probe([event("2031-01-01", :granted)], "2029-12-31", terms)
}

test "there are no back royalties on a product that the grant left out" {
  terms = Terms { before_grant: :back_royalties }
  before = event(each("2014-01-01", "2015-06-01"), :narrowed_to_exclude(["probe"]))
  after = event("2015-06-02", :narrowed_to_exclude(["probe"]))
  expect not covers_probe([grant, before], "2012-01-01", terms)
  expect covers_probe([grant, after], "2012-01-01", terms)
}

expect is_country_code("DE")
expect not is_country_code(each("", "de", "DEU", "É"))

test "each kind of loss reaches back only by its own term" {
  (loss, own, others) = each(
    (
      Status.lapsed,
      ReachBack { lapse: :to_filing },
      ReachBack { narrowing: :to_filing, revocation: :to_filing },
    ),
    (
      Status.revoked,
      ReachBack { revocation: :to_filing },
      ReachBack { lapse: :to_filing, narrowing: :to_filing },
    ),
    (
      Status.narrowed_to_exclude(["probe"]),
      ReachBack { narrowing: :to_filing },
      ReachBack { lapse: :to_filing, revocation: :to_filing },
    ),
  )
  history: List<Event> = [grant, event("2020-03-01", loss)]
  expect not covers_probe(history, "2015-06-01", Terms { reach_back: own })
  expect covers_probe(history, "2020-02-29", Terms { reach_back: others })
}

test "a reach in months starts on the same day of the month, or the last if there's none" {
  expect Reach.months(12).applies(date("2020-03-15"), date("2019-03-15"))
  expect not Reach.months(12).applies(date("2020-03-15"), date("2019-03-14"))
  expect Reach.months(1).applies(date("2020-03-31"), date("2020-02-29"))
  expect not Reach.months(1).applies(date("2020-03-31"), date("2020-02-28"))
  expect not Reach.months(0).applies(date("2020-03-31"), date("2020-03-30"))
  expect Reach.months(Int.max_value()).applies(date("9999-12-31"), date("0000-01-01"))
}
