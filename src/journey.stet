// One subscription's whole life, from the catalog to the researcher's account, on the program's own
// code. The program doesn't use this module, which only joins the others' claims together.
//
// Files and JSON are left out: a message goes straight from `compose` to the account.
part proofs/journey

import ./account { Account }
import ./area { Area }
import ./catalog { Catalog, Entry, Flock }
import ./crossings { View }
import ./message { Message, Notice, Sighting }
import ./position { Fix, Name, Position }
import ./sealed { Sealed }
import ./subscription { Subscription, Terms }
import ./visits { Visit }

// These claims hold after any imports, changes and deliveries, in any order.
pub type Journey { catalog: Catalog, subscription: Subscription, account: Account }
  claim @account.taken.size == @subscription.sent
  claim every species: Name {
    if @subscription.view(species) is some(view) {
      view.progress.next_live <= @catalog.count(species)
    }
  }
  // A position has been received once if it counts as delivered, and otherwise never.
  claim every species: Name, sighting: Sighting {
    times_received(@account.taken, species, sighting)
      == if is_delivered(sighting, @catalog.flock(species), @subscription.view(species)) {
        1
      } else {
        0
      }
  }
  // The notices that stand are just the crossings of the positions that have been delivered.
  claim every species: Name, notice: Notice {
    @account.has(species, notice)
      == (@subscription.view(species) is some(view)
        and notice.is_true(@catalog.flock(species), view))
  }

spec fn times_received(messages: [Message], species: Name, sighting: Sighting) -> Int {
  messages.sum(each_message => if each_message.species == species {
    each_message.positions.count_of(sighting)
  } else {
    0
  })
}

spec fn is_delivered(sighting: Sighting, flock: Flock, view: View?) -> Bool {
  view is some(known) and any number in 0..flock.arrivals.size {
    sighting.is_at(flock, number) and known.progress.has(number)
  }
}

// No position ever comes twice, and once nothing is owed, each of a subscribed species has come.
pub proof fn has_each_position_once(journey: Journey, species: Name, sighting: Sighting) {
  spec times = times_received(journey.account.taken, species, sighting)
  spec exists = journey.catalog.flock(species).has(sighting.bird, sighting.fix())
  claim times <= if exists { 1 } else { 0 }
  claim if exists
      and journey.is_owed_nothing()
      and journey.subscription.terms.species.has(species) {
    times == 1
  }
}

// After any message, a bird's notices are exactly those of its visits that count, among `had`, its
// positions that have been delivered so far. They go by the area and the lengths of the species'
// last message.
pub proof fn tells_of_the_visits_so_far(
  journey: Journey,
  species: Name,
  bird: Name,
  had: [Entry],
  view: View,
  area: Area,
) {
  require journey.subscription.view(species) == view and view.area == area
  require is_all_delivered_of(had, bird, journey.catalog.flock(species), view)
  claim journey.account.traces(species, bird, had, area, view.lengths.value)

  tells_only_of_delivered(journey, species, bird, had, view)
  visits.crossings_are_edges(view, had, area, view.lengths.value)
  prove every at, entry in had {
    journey.account.crossing(species, bird, entry.fix) == crossings.crossing(had, view, at)
  } by {
    flock = journey.catalog.flock(species)
    delivered_have_the_crossings(had, bird, flock, view, at)
    has_the_crossing(journey, species, view, sighting_of(bird, entry.fix), entry.number)
  }
}

// Whether `had` is just those of a bird's positions that a view has had, in order.
spec fn is_all_delivered_of(had: [Entry], bird: Name, flock: Flock, view: View) -> Bool {
  catalog.is_rising(had)
    and (every entry in had {
      view.progress.has(entry.number) and sighting_of(bird, entry.fix).is_at(flock, entry.number)
    })
    and every number, arrival in flock.arrivals {
      flock.tracks[arrival.track].bird != bird
        or not view.progress.has(number)
        or had.has(Entry { fix: arrival.fix, number })
    }
}

// Once nothing is owed, the account lists every real visit by a subscribed species, and no other.
pub proof fn lists_the_real_visits(journey: Journey) {
  require journey.is_owed_nothing()

  spec terms = journey.subscription.terms
  claim every visit: Visit {
    journey.account.visits().has(visit)
      == (terms.species.has(visit.species)
        and visit.is_real(journey.catalog.flock(visit.species), terms.area, terms.lengths.value))
  }

  prove every species: Name, bird: Name, fix: Fix {
    (journey.account.crossing(species, bird, fix) == :left)
      == any entered: Fix { journey.account.pairs(species, bird, entered, fix) }
  } by {
    traces_each_bird(journey, species, bird)
    account.pairs_are_stays(
      journey.account,
      species,
      bird,
      journey.track(species, bird),
      terms.area,
      terms.lengths.value,
    )
  }

  prove every visit: Visit {
    journey.account.tells_of(visit)
      == (terms.species.has(visit.species)
        and visit.is_real(journey.catalog.flock(visit.species), terms.area, terms.lengths.value))
  } by {
    tells_of_real_visits(journey, visit)
  }
}

// Whenever the subscription is saved, it still matches the archive however much that has grown.
pub fn stays_sound(journey: Journey, later: Catalog) -> Subscription {
  proved require journey.catalog.is_start_of(later)
  claim succeeds and identical(result, journey.subscription)

  proof growth_changes_nothing(journey.catalog, later)
  prove every species: Name, count: Size {
    if count <= journey.catalog.count(species) {
      later.checksum(species, count) == journey.catalog.checksum(species, count)
    }
  }

  Sealed(journey.subscription, journey.catalog).open_with(later)
}

spec fn Journey.is_owed_nothing(self) -> Bool {
  @subscription.has_had_all(@catalog, with_history: true)
}

pub fn Journey.new(terms: Terms, take catalog: Catalog) -> Journey {
  Journey { subscription: Subscription(terms, catalog), catalog, account: Account.new() }
}

pub fn Journey.publish(edit self, positions: [Position]) {
  @catalog.add_all(@catalog.unknown(positions))
  proof growth_changes_nothing(old @catalog, @catalog)
}

pub fn Journey.load(edit self, lines: [u8]) {
  @catalog.add_lines(lines) catch _ {}
  proof growth_changes_nothing(old @catalog, @catalog)
}

pub fn Journey.change(edit self, terms: Terms) {
  @subscription.change(terms, @catalog)
  prove every species: Name {
    if (old @subscription).view(species) is some(was) {
      @subscription.view(species) is some(now) and was.is_like(now)
    }
  }

  prove every species: Name, was: View, now: View, notice: Notice {
    if was.is_like(now) {
      notice.is_true(@catalog.flock(species), was) == notice.is_true(@catalog.flock(species), now)
    }
  } by {
    like_views_agree(@catalog.flock(species), was, now, notice)
  }
}

pub fn Journey.deliver(edit self, with_history: Bool, checksum: u32) {
  // The account accepts every message.
  claim never fails account.Break

  step = @subscription.advance(@catalog, with_history) else return
  flock = @catalog.flock(step.species)
  sent = message.compose(step, flock)
  proof message.sightings_are_unique(flock)
  prove @account.fits(sent)
  prove every sighting: Sighting {
    sent.positions.count_of(sighting)
        + (if is_delivered(sighting, flock, step.before) { 1 } else { 0 })
      == if is_delivered(sighting, flock, step.after) { 1 } else { 0 }
  }

  @account.apply(sent, checksum)
}
