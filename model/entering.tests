// Enters one of the model's worlds as the library's records.
import time { Date }
import ../charge { Rate }
import ../license { License, Minimum, Rates }
import ../money { Amount, FourPlaces }
import ../patent { Event, Patent, Reach, ReachBack, Status, Terms }
import ../records { Change, Records }
import ../sale { Sale }
import ../samples { date }
import ./world { Back, PatentSketch, Product, RateSketch, World, month_end }

pub fn date_in(world: World, day: Int) -> Date {
  Date.of(2020 + day.floor_div(3), world.month_of(day), 1) else panic("a date")
}

fn reach_of(back: Back) -> Reach {
  match back {
    :no => :no
    :days(n) => :months(4 * n)
    :all => :to_filing
  }
}

fn rate_in(world: World, product: Product, is_patented: Bool) -> Rate {
  RateSketch { rate, floor } = world.rate_of(product, is_patented)
  Rate { percent: FourPlaces.units(rate * 1000), floor: FourPlaces.units(floor * 1000) }
}

fn license_in(world: World) -> License {
  License {
    products: Map.of(
      Product.all,
      p => (
        copy p.name,
        Rates { patent: rate_in(world, p, true), know_how: rate_in(world, p, false) },
      ),
    ),
    deductible_percent: FourPlaces(world.share),
    know_how_deductible_percent: world.know_how_share.map(share => FourPlaces(share)),
    payments: world.payments,
    minimum_due: world.minimum_due,
    minimums: List.filled_by(5, year => Minimum {
      from_year: 2020 + year,
      amount: Amount.units(world.minimums[year]),
    }),
    patents_count_where: world.territory,
    patent_terms: Terms {
      before_grant: world.before_grant,
      reach_back: ReachBack {
        lapse: reach_of(world.lapse),
        narrowing: reach_of(world.narrowing),
        revocation: reach_of(world.revocation),
      },
    },
  }
}

fn events_of(patent: PatentSketch, world: World, are_new: Bool) -> List<Event> {
  var events = List<Event>()
  for loss in patent.dated_losses() {
    status: Status = match loss.kind {
      :lapse => :lapsed
      :revocation => :revoked
      :narrowing(product) => :narrowed_to_exclude([product.name])
    }

    if loss.is_new == are_new { events.push(Event { on: date_in(world, loss.day), status }) }
  }

  if patent.grant is some(grant) and grant.is_new == are_new {
    events.push(Event { on: date_in(world, patent.granted()), status: :granted })
  }

  events
}

pub fn records_in(world: World) -> Records {
  var records = Records {
    license: license_in(world),
    sales: [],
    paid_through: :year(2019 + world.paid_years),
    earlier_credit: Amount.units(world.earlier_credit else 0),
  }

  if world.paid_months() > 0 {
    records.paid_through = :day(date("{2020 + world.paid_years}-{month_end(world.paid_months())}"))
    records.paid_so_far = world.paid_so_far.map(cents => Amount.units(cents))
  }

  for at, patent in world.patents {
    records.patents.push(Patent {
      id: "{at}",
      country: patent.place.name.upper_ascii(),
      products: Product.all.filter(p => patent.claims(p)).map(p => copy p.name),
      filed_on: date_in(world, patent.filed),
      expires_on: date_in(world, patent.expires()),
      history: events_of(patent, world, false),
    })

    for event in events_of(patent, world, true) {
      records.changes.push(Change { patent: "{at}", on: event.on, status: event.status })
    }
  }

  for at, sale in world.sales {
    records.sales.push(Sale {
      id: "{at}",
      product: sale.product.name,
      made_in: sale.made_in.name.upper_ascii(),
      made_on: if sale.stored > 0 { date_in(world, sale.sold - sale.stored) } else { none },
      sold_in: sale.sold_in.name.upper_ascii(),
      sold_on: date_in(world, sale.sold),
      net_sales: Amount.units(sale.net),
      paid_to_others: Amount.units(sale.to_others),
      billed: if world.is_paid(sale) and sale.billed is some(cents) {
        Amount.units(cents)
      } else {
        none
      },
    })
  }

  records
}
