// What the technology transfer office enters, and the check that it hangs together.
pub module

import json { Json }
import time { Date }
import ./license { License }
import ./money { Money }
import ./patent { Event, Patent, Status }
import ./period { PaidThrough }
import ./sale { Sale }

pub data Records is Json {
  license: License,

  // Each patent's history has only what past billing already allowed for.
  patents: List<Patent> = [],
  changes: List<Change> = [],

  // Sales up to `paid_through` have been paid for. Later ones, which may be forecasts,
  // are what a credit can be used against.
  sales: List<Sale>,
  paid_through: PaidThrough,
  earlier_credit: Money = 0,  // What an earlier recalculation has left unused by then.

  // What's been paid for a part-paid year, by cash or credit. If it's none, it's worked out from
  // what the paid periods' sales were billed.
  paid_so_far: Money? = none,
}

// A change in status that past billing didn't allow for.
pub data Change { patent: Text, on: Date, status: Status }

// Each of these would give a wrong amount without a sign, if it were let through.
pub type Problem =
  | repeated_sale(sale: Text)
  | billed_in_unpaid_year(sale: Text)
  | billed_in_unpaid_period(sale: Text)
  | paid_through_ends_no_period(day: Date)
  | paid_so_far_without_part_paid_year
  | repeated_patent(patent: Text)
  | unknown_patent(patent: Text)
  | sale_of_unlicensed_product(sale: Text, product: Text)
  | patent_on_unlicensed_product(patent: Text, product: Text)
  | excludes_uncovered_product(patent: Text, product: Text)
  | changed_before_filing(patent: Text)
  | granted_twice(patent: Text)
  | granted_after_loss(patent: Text)
  | change_in_history(patent: Text, day: Date)
  | lapsed_after_loss(patent: Text, day: Date)
  | lapsed_after_expiry(patent: Text, day: Date)

Problem is Shown {
  fn text(self) -> Text {
    match self {
      :repeated_sale(sale) => "sale {sale} is entered twice"
      :billed_in_unpaid_year(sale) =>
        "sale {sale} has a billed royalty, but its year is after paid_through"
      :billed_in_unpaid_period(sale) =>
        "sale {sale} has a billed royalty, but its period is after paid_through"
      :paid_through_ends_no_period(day) =>
        "paid_through is {day}, which isn't the last day of one of the license's periods"
      :paid_so_far_without_part_paid_year =>
        "paid_so_far is entered, but paid_through leaves no year part-paid"
      :repeated_patent(patent) => "patent {patent} is entered twice"
      :unknown_patent(patent) => "a change names patent {patent}, which isn't entered"
      :sale_of_unlicensed_product(sale, product) =>
        "sale {sale} is of {product}, which the license doesn't list"
      :patent_on_unlicensed_product(patent, product) =>
        "patent {patent} covers {product}, which the license doesn't list"
      :excludes_uncovered_product(patent, product) =>
        "patent {patent} is narrowed to exclude {product}, which it never covered"
      :changed_before_filing(patent) => "patent {patent} changes status before it's filed"
      :granted_twice(patent) => "patent {patent} is granted twice"
      :granted_after_loss(patent) => "patent {patent} is granted after it lapsed or was revoked"
      :change_in_history(patent, day) =>
        "patent {patent} has a change on {day} that's already in its history"
      :lapsed_after_loss(patent, day) =>
        "patent {patent} lapses on {day}, but has already lapsed or been revoked by then"
      :lapsed_after_expiry(patent, day) => "patent {patent} lapses on {day}, after it has expired"
    }
  }
}

// Unknown names are refused, since a misspelled term would otherwise quietly take its default.
pub fn Records.from_json(source: [u8]) -> Records fails json.Error {
  json.decode_strict<Records>(source)
}

pub fn Records.changes_to(self, patent: Patent) -> List<Event> {
  own = @changes.filter(change => change.patent == patent.id)
  own.map(change => Event { on: change.on, status: change.status })
}

// The patent with its later changes.
pub fn Records.updated(self, patent: Patent) -> Patent {
  claim @is_update_of(patent, result)
  claim result.history == @events_of(patent)

  patent.after(@changes_to(patent))
}

pub fn Records.patents_now(self) -> List<Patent> {
  claim result.size == @patents.size
  claim every at, patent in @patents { @is_update_of(patent, result[at]) }

  @patents.map(patent => @updated(patent))
}

// A patent keeps its history, and gets each change that names it and no other.
pub spec fn Records.is_update_of(self, patent: Patent, now: Patent) -> Bool {
  Patent { ..now, history: patent.history } == patent and every event: Event {
    now.history.has(event)
      == (patent.history.has(event)
        or @changes.has(Change { patent: patent.id, on: event.on, status: event.status }))
  }
}

// Whether the records hang together.
pub spec fn Records.is_sound(self) -> Bool {
  (every at, patent in @patents {
    every earlier in @patents[..at] { earlier.id != patent.id }
  })
    and (every patent in @patents { is_sound_patent(patent, @events_of(patent), @license) })
    and (every patent in @patents { are_sound_changes(@news_of(patent), patent) })
    and (every change in @changes {
      any patent in @patents { patent.id == change.patent }
    })
    and @license.payments.has_period_ending(@paid_through.last_day())
    and (@paid_so_far is none or @paid_through.last_day().month < 12)
    and every at, sale in @sales {
      @license.products.has(sale.product)
        and (sale.billed is none or sale.sold_on <= @paid_through.last_day())
        and every earlier in @sales[..at] { earlier.id != sale.id }
    }
}

spec fn Records.events_of(self, patent: Patent) -> [Event] { patent.history + @news_of(patent) }

spec fn Records.news_of(self, patent: Patent) -> [Event] {
  own = @changes.filter(change => change.patent == patent.id)
  own.map(change => Event { on: change.on, status: change.status })
}

spec fn is_sound_patent(patent: Patent, events: [Event], license: License) -> Bool {
  (every product in patent.products { license.products.has(product) })
    and events.count(event => event.status is :granted) <= 1
    and every event in events {
      patent.filed_on <= event.on and match event.status {
        :granted => every end in events {
          if end.status is :lapsed | :revoked { event.on <= end.on }
        }
        :lapsed | :revoked => true
        :narrowed_to_exclude(excluded) => every product in excluded { patent.products.has(product) }
      }
    }
}

// A change is something that past billing didn't allow for, so the history can't have it too. And
// a patent can only lapse while it's alive, which nothing else in the records may contradict.
spec fn are_sound_changes(changes: [Event], patent: Patent) -> Bool {
  every at, change in changes {
    (every known in patent.history { known.on != change.on or differ(known.status, change.status) })
      and if change.status is :lapsed {
        change.on <= patent.expires_on
          and (every known in patent.history { leaves_alive_on(change.on, known) })
          and every i, other in changes { i == at or leaves_alive_on(change.on, other) }
      }
  }
}

spec fn leaves_alive_on(day: Date, event: Event) -> Bool {
  event.status is :granted | :narrowed_to_exclude(_) or day < event.on
}

spec fn differ(a: Status, b: Status) -> Bool {
  if a is :narrowed_to_exclude(these) and b is :narrowed_to_exclude(those) {
    (any product in these { not those.has(product) })
      or any product in those { not these.has(product) }
  } else {
    a != b
  }
}

pub fn Records.check(self) fails Problem {
  // Sound records are always accepted, and no others are.
  claim succeeds == @is_sound()

  var patent_ids = Set<Str>()
  for at, patent in @patents {
    invariant every done in @patents[..at] { patent_ids.has(done.id) }
    invariant every id in patent_ids {
      any done in @patents[..at] { done.id == id }
    }

    invariant every i in 0..at {
      every earlier in @patents[..i] { earlier.id != @patents[i].id }
    }

    invariant every done in @patents[..at] { is_sound_patent(done, @events_of(done), @license) }
    invariant every done in @patents[..at] { are_sound_changes(@news_of(done), done) }

    if not patent_ids.add(patent.id) { fail Problem.repeated_patent(patent.id) }
    changes = @changes_to(patent)
    check_patent(patent.after(changes), @license)
    check_changes(changes, patent)
  }

  for change in @changes {
    if not patent_ids.has(change.patent) { fail Problem.unknown_patent(change.patent) }
  }

  last_paid = @paid_through.last_day()
  if not @license.payments.has_period_ending(last_paid) {
    fail Problem.paid_through_ends_no_period(last_paid)
  }

  if @paid_so_far is not none and @paid_through.months_paid() == 0 {
    fail Problem.paid_so_far_without_part_paid_year
  }

  var sale_ids = Set<Str>()
  for at, sale in @sales {
    invariant every id in sale_ids {
      any done in @sales[..at] { done.id == id }
    }

    if not sale_ids.add(sale.id) { fail Problem.repeated_sale(sale.id) }
    if not @license.products.has(sale.product) {
      fail Problem.sale_of_unlicensed_product(sale.id, sale.product)
    }

    if sale.billed is not none and sale.sold_on > last_paid {
      if sale.sold_on.year > last_paid.year { fail Problem.billed_in_unpaid_year(sale.id) }
      fail Problem.billed_in_unpaid_period(sale.id)
    }
  }
}

fn check_patent(patent: Patent, license: License) {
  claim succeeds == is_sound_patent(patent, patent.history, license)

  if patent.products.first_where(product => not license.products.has(product)) is some(product) {
    fail Problem.patent_on_unlicensed_product(patent.id, product)
  }

  if patent.history.count(event => event.status is :granted) > 1 {
    fail Problem.granted_twice(patent.id)
  }

  for event in patent.history {
    if event.on < patent.filed_on { fail Problem.changed_before_filing(patent.id) }
    match event.status {
      :granted => {}
      :lapsed | :revoked => if patent.history.any(
        other => other.status is :granted and other.on > event.on
      ) {
        fail Problem.granted_after_loss(patent.id)
      }
      :narrowed_to_exclude(products) => for product in products {
        if not patent.products.has(product) {
          fail Problem.excludes_uncovered_product(patent.id, product)
        }
      }
    }
  }
}

fn check_changes(changes: [Event], patent: Patent) {
  claim succeeds == are_sound_changes(changes, patent)

  for change in changes {
    if patent.history.any(known => known.is_same_as(change)) {
      fail Problem.change_in_history(patent.id, change.on)
    }

    if change.status is not :lapsed { continue }
    if change.on > patent.expires_on { fail Problem.lapsed_after_expiry(patent.id, change.on) }

    // The lapse itself is one of the changes that end the patent by its day.
    if patent.history.any(known => known.ends_patent_by(change.on))
        or changes.count(other => other.ends_patent_by(change.on)) > 1 {
      fail Problem.lapsed_after_loss(patent.id, change.on)
    }
  }
}
