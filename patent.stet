// Which products a patent covers, where and when.
pub module

import time { Date, month_length }

// Only capitals are allowed, so that "us" can't quietly miss a patent in "US".
pub type Country = Text where is_country_code(it), "must be two capital letters, such as US"

fn is_country_code(text: Str) -> Bool { text.size == 2 and text.bytes.all(b => b is 'A'..='Z') }

// One patent or application in one country. A European patent is one of these for each country.
pub data Patent {
  id: Text,
  country: Country,
  products: List<Text>,
  filed_on: Date,
  expires_on: Date,           // The last day of its term.
  history: List<Event> = [],  // In any order.
} where filed_on <= expires_on, "the patent expires before it's filed"

// A status applies from the start of the day `on`.
pub data Event { on: Date, status: Status }

pub type Status = granted | lapsed | revoked | narrowed_to_exclude(List<Text>)

// What the license says about the time between a patent's filing and its grant.
pub type BeforeGrant =
  | know_how_rate   // An application covers nothing.
  | patent_rate     // An application covers its products, whether or not it's ever granted.
  | back_royalties  // The grant reaches back to the filing, for the products that it covers.

// How far a loss reaches back to sales that came before it.
pub type Reach = no | months(Months) | to_filing
pub type Months = Int where it >= 0

pub data ReachBack { lapse: Reach = :no, narrowing: Reach = :no, revocation: Reach = :no }

// What the license says about when a patent counts. Where it's silent, nothing reaches back.
pub data Terms { before_grant: BeforeGrant = :know_how_rate, reach_back: ReachBack = ReachBack {} }

// A term that's left out gives neither a grant nor a loss any reach.
claim ReachBack {} == ReachBack { lapse: :no, narrowing: :no, revocation: :no }
claim Terms {} == Terms { before_grant: :know_how_rate, reach_back: ReachBack {} }

pub fn Terms.reach_of(self, status: Status) -> Reach {
  // Each kind of loss goes by the license's term for that kind, and by no other.
  claim if status is :lapsed { result == @reach_back.lapse }
  claim if status is :narrowed_to_exclude(_) { result == @reach_back.narrowing }
  claim if status is :revoked { result == @reach_back.revocation }

  // Nothing reaches back under a license that's silent.
  claim if @reach_back == ReachBack {} { result is :no }

  match status {
    :granted => :no
    :lapsed => @reach_back.lapse
    :narrowed_to_exclude(_) => @reach_back.narrowing
    :revoked => @reach_back.revocation
  }
}

// Whether a loss on `lost_on` applies to what was made or sold on `day`.
pub fn Reach.applies(self, lost_on: Date, day: Date) -> Bool {
  claim if lost_on <= day or self is :to_filing { result }
  claim if day < lost_on and self is :no { not result }
  claim if self is :months(count) { result == is_within_months(day, count, lost_on) }

  if lost_on <= day { return true }
  match self {
    :no => false
    :to_filing => true
    :months(count) => {
      first = lost_on.plus_months(-count) else return true  // It's before the calendar begins.
      first <= day
    }
  }
}

// Whether `day` is no more than `count` months before `later`. The count begins on the same day of
// the month, or on the last day of a month that's too short to have it.
pub spec fn is_within_months(day: Date, count: Int, later: Date) -> Bool {
  apart = (later.year - day.year) * 12 + later.month - day.month
  apart < count
    or (apart == count and (day.day >= later.day or day.day == month_length(day.year, day.month)))
}

// Whether this event ends the patent's cover of the product.
pub fn Event.is_loss_of(self, product: Str) -> Bool {
  claim if @status is :granted { not result }
  claim if @status is :lapsed | :revoked { result }
  claim if @status is :narrowed_to_exclude(excluded) { result == excluded.has(product) }

  match @status {
    :granted => false
    :lapsed | :revoked => true
    :narrowed_to_exclude(products) => products.has(product)
  }
}

internal fn Event.ends_patent_by(self, day: Date) -> Bool {
  @status is :lapsed | :revoked and @on <= day
}

// The order of a narrowing's products doesn't matter.
internal fn Event.is_same_as(self, other: Event) -> Bool {
  @on == other.on and match (@status, other.status) {
    (:narrowed_to_exclude(these), :narrowed_to_exclude(those)) =>
      these.all(product => those.has(product)) and those.all(product => these.has(product))
    else => @status == other.status
  }
}

// Whether making or selling the product in that country on that day uses this patent.
pub fn Patent.covers(self, terms: Terms, product: Str, country: Str, day: Date) -> Bool {
  // Nothing is covered abroad, outside the patent's term or claims, or once it's been lost.
  claim if result { @country == country and @products.has(product) }
  claim if result { @filed_on <= day <= @expires_on }
  claim every event in @history {
    if event.is_loss_of(product) and event.on <= day { not result }
  }

  // If the license reaches back to the filing, a lost patent never covered the product.
  claim every event in @history {
    if event.is_loss_of(product) and terms.reach_of(event.status) is :to_filing { not result }
  }

  // Unless the license says otherwise, nothing is covered before the grant.
  claim if result and terms.before_grant is :know_how_rate {
    any event in @history { event.status is :granted and event.on <= day }
  }

  // A granted patent covers its products until it expires, or until a loss that doesn't reach back.
  claim if @country == country
      and @products.has(product)
      and @filed_on <= day <= @expires_on
      and (any event in @history { event.status is :granted and event.on <= day })
      and (every event in @history {
        if event.is_loss_of(product) { day < event.on and terms.reach_of(event.status) is :no }
      }) {
    result
  }

  // Under any license, the cover runs from where the license begins it to where a loss reaches.
  claim result
    == (@country == country
      and @products.has(product)
      and @filed_on <= day <= @expires_on
      and @counts_on(day, terms.before_grant, product)
      and every event in @history { not event.ends_cover_on(day, terms, product) })

  @is_in_scope(product, country, day)
    and @has_begun(terms, product, day)
    and not @is_lost(terms, product, day)
}

// Whether it would use this patent but for its losses. A product that the grant left out had no
// patent to lose, unless applications bear the patent rate.
pub fn Patent.would_cover(self, terms: Terms, product: Str, country: Str, day: Date) -> Bool {
  claim result
    == (@without_losses().covers(terms, product, country, day)
      and (terms.before_grant is :patent_rate or not @leaves_out(product)))

  // Only under back royalties does `has_begun` ask what was granted. That's enough for `covers`,
  // whose `is_lost` finds the same narrowing, and looking twice is slow on a long history.
  @is_in_scope(product, country, day)
    and (terms.before_grant is not :know_how_rate or @is_granted_for(product))
    and @has_begun(terms, product, day)
}

pub spec fn Patent.without_losses(self) -> Patent {
  Patent { ..self, history: @history.filter(event => event.status is :granted) }
}

// Whether nothing was granted for the product, since it was narrowed out by the day of the grant,
// or there's no grant yet. This is the claims' one definition of a product that's left out.
pub spec fn Patent.leaves_out(self, product: Str) -> Bool {
  every grant in @history {
    if grant.status is :granted {
      any event in @history { event.narrows_out(product) and event.on <= grant.on }
    }
  }
}

pub spec fn Event.narrows_out(self, product: Str) -> Bool {
  @status is :narrowed_to_exclude(excluded) and excluded.has(product)
}

// Whether the license counts the patent or its application on a day in its term.
pub spec fn Patent.counts_on(self, day: Date, before_grant: BeforeGrant, product: Str) -> Bool {
  match before_grant {
    :know_how_rate => any grant in @history { grant.status is :granted and grant.on <= day }
    :patent_rate => true
    :back_royalties => not @leaves_out(product)
  }
}

// Whether this is a loss of the product that came by that day, or that the license carries back to
// it.
pub spec fn Event.ends_cover_on(self, day: Date, terms: Terms, product: Str) -> Bool {
  @is_loss_of(product) and match terms.reach_of(@status) {
    :no => @on <= day
    :months(count) => is_within_months(day, count, @on)
    :to_filing => true
  }
}

// It's inline because it runs for each pair of a sale and a patent.
inline fn Patent.is_in_scope(self, product: Str, country: Str, day: Date) -> Bool {
  @country == country and @filed_on <= day <= @expires_on and @products.has(product)
}

fn Patent.has_begun(self, terms: Terms, product: Str, day: Date) -> Bool {
  match terms.before_grant {
    :know_how_rate => @history.any(event => event.status is :granted and event.on <= day)
    :patent_rate => true
    :back_royalties => @is_granted_for(product)
  }
}

// On the day of the grant, a narrowing comes before it, and a lapse or a revocation after it.
fn Patent.is_granted_for(self, product: Str) -> Bool {
  claim result == not @leaves_out(product)

  @history.any(
    grant => grant.status is :granted
      and not @history.any(
        event => event.status is :narrowed_to_exclude(products)
          and event.on <= grant.on
          and products.has(product)
      )
  )
}

fn Patent.is_lost(self, terms: Terms, product: Str, day: Date) -> Bool {
  @history.any(
    event => event.is_loss_of(product) and terms.reach_of(event.status).applies(event.on, day)
  )
}

// The patent with more events in its history.
pub fn Patent.after(self, events: [Event]) -> Patent {
  claim result.history == @history + events
  claim Patent { ..result, history: @history } == self

  var patent = self
  patent.history.extend(events)
  patent
}
