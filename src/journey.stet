// One subscription's whole life, from the catalog to the researcher's account, on the program's own
// code. The program doesn't use this module, which only joins the others' claims together.
//
// Files and JSON are left out: a message goes straight from `compose` to the account.
import ./catalog { Catalog, Flock }
import ./crossings { View }
import ./message { Message, Notice, Sighting }
import ./position { Name, Position }
import ./subscription { Subscription, Terms }
import ./visits { Account }

// These claims hold after any imports, changes and deliveries, in any order.
pub type Journey { catalog: Catalog, subscription: Subscription, account: Account }
  claim @account.taken.size == @subscription.sent
  claim every species: Name {
    if @subscription.view(species) is some(view) {
      view.progress.next_live <= @catalog.count(species)
    }
  }
  // A position has been received once if it counts as delivered, and otherwise never.
  claim every species: Name, sighting: Sighting {
    times_received(@account.taken, species, sighting)
      == if is_delivered(sighting, @catalog.flock(species), @subscription.view(species)) {
        1
      } else {
        0
      }
  }
  // The notices that stand are just the crossings of the positions that have been delivered.
  claim every species: Name, notice: Notice {
    @account.has(species, notice)
      == (@subscription.view(species) is some(view)
        and notice.is_true(@catalog.flock(species), view))
  }

spec fn times_received(messages: [Message], species: Name, sighting: Sighting) -> Int {
  messages.sum(each_message => if each_message.species == species {
    each_message.positions.count_of(sighting)
  } else {
    0
  })
}

spec fn is_delivered(sighting: Sighting, flock: Flock, view: View?) -> Bool {
  view is some(known) and any number in 0..flock.arrivals.size {
    sighting.is_at(flock, number) and known.progress.has(number)
  }
}

// No position ever comes twice, and once nothing is owed, each of a subscribed species has come.
pub proof fn has_each_position_once(journey: Journey, species: Name, sighting: Sighting) {
  spec times = times_received(journey.account.taken, species, sighting)
  spec exists = journey.catalog.flock(species).has(sighting.bird, sighting.fix())
  claim times <= if exists { 1 } else { 0 }
  claim if exists
      and journey.is_owed_nothing()
      and journey.subscription.terms.species.has(species) {
    times == 1
  }
}

spec fn Journey.is_owed_nothing(self) -> Bool {
  @subscription.has_had_all(@catalog, with_history: true)
}

pub fn Journey.new(terms: Terms, take catalog: Catalog) -> Journey {
  Journey { subscription: Subscription(terms, catalog), catalog, account: Account.new() }
}

pub fn Journey.publish(edit self, positions: [Position]) {
  @catalog.add_all(@catalog.unknown(positions))
  proof growth_changes_nothing(old @catalog, @catalog)
}

pub fn Journey.load(edit self, lines: [u8]) {
  @catalog.add_lines(lines) catch _ {}
  proof growth_changes_nothing(old @catalog, @catalog)
}

pub fn Journey.change(edit self, terms: Terms) {
  @subscription.change(terms, @catalog)
  prove every species: Name {
    if (old @subscription).view(species) is some(was) {
      @subscription.view(species) is some(now) and was.is_like(now)
    }
  }

  prove every species: Name, was: View, now: View, notice: Notice {
    if was.is_like(now) {
      notice.is_true(@catalog.flock(species), was) == notice.is_true(@catalog.flock(species), now)
    }
  } by {
    like_views_agree(@catalog.flock(species), was, now, notice)
  }
}

pub fn Journey.deliver(edit self, with_history: Bool, checksum: u32) {
  // The account accepts every message.
  claim never fails visits.Break

  step = @subscription.advance(@catalog, with_history) else return
  flock = @catalog.flock(step.species)
  sent = message.compose(step, flock)
  proof message.sightings_are_unique(flock)
  prove @account.fits(sent)
  prove every sighting: Sighting {
    sent.positions.count_of(sighting)
        + (if is_delivered(sighting, flock, step.before) { 1 } else { 0 })
      == if is_delivered(sighting, flock, step.after) { 1 } else { 0 }
  }

  @account.apply(sent, checksum)
}

proof fn growth_changes_nothing(before: Catalog, after: Catalog) {
  require before.is_start_of(after)
  claim every species: Name { before.flock(species).is_start_of(after.flock(species)) }
  claim every species: Name, view: View, notice: Notice {
    if view.progress.next_live <= before.count(species) {
      notice.is_true(after.flock(species), view) == notice.is_true(before.flock(species), view)
    }
  } by {
    notice_stays(before.flock(species), after.flock(species), view, notice)
  }
}

proof fn notice_stays(before: Flock, after: Flock, view: View, notice: Notice) {
  require before.is_start_of(after) and view.progress.next_live <= before.arrivals.size
  claim notice.is_true(after, view) == notice.is_true(before, view)

  prove every number in 0..after.arrivals.size {
    crossings.crossing_at(after.arrivals, view, number)
      == if number < before.arrivals.size {
        crossings.crossing_at(before.arrivals, view, number)
      } else {
        none
      }
  } by {
    crossings.later_arrivals_change_nothing(before.arrivals, after.arrivals, view, number)
  }
}

proof fn like_views_agree(flock: Flock, a: View, b: View, notice: Notice) {
  require a.is_like(b)
  claim notice.is_true(flock, a) == notice.is_true(flock, b)

  prove every number in 0..flock.arrivals.size {
    crossings.crossing_at(flock.arrivals, a, number)
      == crossings.crossing_at(flock.arrivals, b, number)
  }
}
