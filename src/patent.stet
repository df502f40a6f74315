// Which products a patent covers, where and when.
import time { Date }

// Only capitals are allowed, so that "us" can't quietly miss a patent in "US".
pub type Country = Text where is_country_code(it), "must be two capital letters, such as US"

fn is_country_code(text: Str) -> Bool { text.size == 2 and text.bytes.all(b => b is 'A'..='Z') }

// One patent or application in one country. A European patent is one of these for each country.
pub data Patent {
  id: Text,
  country: Country,
  products: List<Text>,
  filed_on: Date,
  expires_on: Date,           // The last day of its term.
  history: List<Event> = [],  // In any order.
} where filed_on <= expires_on, "the patent expires before it's filed"

// A status applies from the start of the day `on`.
pub data Event { on: Date, status: Status }

pub type Status = granted | lapsed | revoked | narrowed_to_exclude(List<Text>)

// What the license says about the time between a patent's filing and its grant.
pub type BeforeGrant =
  | know_how_rate   // An application covers nothing.
  | patent_rate     // An application covers its products, whether or not it's ever granted.
  | back_royalties  // The grant reaches back to the filing, for the products that it covers.

// What the license says about when a patent counts.
pub data Terms { before_grant: BeforeGrant = :know_how_rate }

// Whether this event ends the patent's cover of the product.
pub fn Event.is_loss_of(self, product: Str) -> Bool {
  match @status {
    :granted => false
    :lapsed | :revoked => true
    :narrowed_to_exclude(products) => products.has(product)
  }
}

// Whether making or selling the product in that country on that day uses this patent.
pub fn Patent.covers(self, terms: Terms, product: Str, country: Str, day: Date) -> Bool {
  // Nothing is covered abroad, outside the patent's term or claims, or once it's been lost.
  claim if result { @country == country and @products.has(product) }
  claim if result { @filed_on <= day <= @expires_on }
  claim every event in @history {
    if event.is_loss_of(product) and event.on <= day { not result }
  }

  // Unless the license says otherwise, nothing is covered before the grant.
  claim if result and terms.before_grant is :know_how_rate {
    any event in @history { event.status is :granted and event.on <= day }
  }

  // A granted patent that's never lost covers its products until it expires.
  claim if @country == country
      and @products.has(product)
      and @filed_on <= day <= @expires_on
      and (any event in @history { event.status is :granted and event.on <= day })
      and (every event in @history { not event.is_loss_of(product) }) {
    result
  }

  @country == country
    and @filed_on <= day <= @expires_on
    and @products.has(product)
    and @has_begun(terms, product, day)
    and not @is_lost(product, day)
}

fn Patent.has_begun(self, terms: Terms, product: Str, day: Date) -> Bool {
  match terms.before_grant {
    :know_how_rate => @history.any(event => event.status is :granted and event.on <= day)
    :patent_rate => true
    :back_royalties =>
      @history.any(event => { event.status is :granted and not @is_lost(product, event.on) })
  }
}

fn Patent.is_lost(self, product: Str, day: Date) -> Bool {
  @history.any(event => event.is_loss_of(product) and event.on <= day)
}
