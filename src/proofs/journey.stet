// Lemmas about a subscription's life.
part of journey

// Positions that haven't been delivered make no notice true or false.
proof fn growth_changes_nothing(before: Catalog, after: Catalog) {
  require before.is_start_of(after)
  claim every species: Name { before.flock(species).is_start_of(after.flock(species)) }
  claim every species: Name, view: View, notice: Notice {
    if view.progress.next_live <= before.count(species) {
      notice.is_true(after.flock(species), view) == notice.is_true(before.flock(species), view)
    }
  } by {
    notice_stays(before.flock(species), after.flock(species), view, notice)
  }
}

proof fn notice_stays(before: Flock, after: Flock, view: View, notice: Notice) {
  require before.is_start_of(after) and view.progress.next_live <= before.arrivals.size
  claim notice.is_true(after, view) == notice.is_true(before, view)

  crossings.same_crossings(before.arrivals, view, after.arrivals, view)
}

// Nor does a new boundary.
proof fn like_views_agree(flock: Flock, a: View, b: View, notice: Notice) {
  require a.is_like(b)
  claim notice.is_true(flock, a) == notice.is_true(flock, b)

  crossings.same_crossings(flock.arrivals, a, flock.arrivals, b)
}

// A bird's positions in order, or none if its species isn't subscribed to.
spec fn Journey.track(self, species: Name, bird: Name) -> [Entry] {
  tracks = @catalog.flock(species).tracks
  index = tracks.find_where(track => track.bird == bird) else return []
  if @subscription.terms.species.has(species) { tracks[index].entries } else { [] }
}

// Once nothing is owed, every position is in view, so the notices follow each whole track.
proof fn traces_each_bird(journey: Journey, species: Name, bird: Name) {
  require journey.is_owed_nothing()

  spec track = journey.track(species, bird)
  spec area = journey.subscription.terms.area
  spec lengths = journey.subscription.terms.lengths.value
  claim journey.account.traces(species, bird, track, area, lengths)

  flock = journey.catalog.flock(species)
  prove every fix: Fix {
    if journey.account.crossing(species, bird, fix) is some(event) {
      journey.account.has(species, Notice { event, at: sighting_of(bird, fix) })
    }
  }

  if journey.subscription.terms.species.has(species)
      and journey.subscription.view(species) is some(view)
      and flock.tracks.find_where(each_track => each_track.bird == bird) is some(index) {
    prove every entry in track { view.progress.has(entry.number) }
    tells_of_the_visits_so_far(journey, species, bird, track, view, area)
  }
}

proof fn delivered_have_the_crossings(
  had: [Entry],
  bird: Name,
  flock: Flock,
  view: View,
  at: Size,
) {
  require is_all_delivered_of(had, bird, flock, view) and at < had.size
  claim had[at].number < flock.arrivals.size
    and crossings.crossing(had, view, at)
      == crossings.crossing_at(flock.arrivals, view, had[at].number)

  index = flock.arrivals[had[at].number].track
  crossings.any_track_has_the_crossings(had, flock.arrivals, index, view, at)
}

proof fn tells_only_of_delivered(
  journey: Journey,
  species: Name,
  bird: Name,
  had: [Entry],
  view: View,
) {
  spec flock = journey.catalog.flock(species)

  require journey.subscription.view(species) == view and is_all_delivered_of(had, bird, flock, view)

  claim every fix: Fix {
    journey.account.crossing(species, bird, fix) is none or any entry in had { entry.fix == fix }
  }

  prove every fix: Fix {
    if journey.account.crossing(species, bird, fix) is some(event) {
      journey.account.has(species, Notice { event, at: sighting_of(bird, fix) })
    }
  }

  prove every number in 0..flock.arrivals.size {
    view.progress.has(number) or crossings.crossing_at(flock.arrivals, view, number) is none
  }
}

proof fn has_the_crossing(journey: Journey, species: Name, view: View, at: Sighting, number: Size) {
  spec flock = journey.catalog.flock(species)

  require journey.subscription.view(species) == view and at.is_at(flock, number)

  spec crossing = crossings.crossing_at(flock.arrivals, view, number)
  claim journey.account.crossing(species, at.bird, at.fix()) == crossing

  message.sightings_are_unique(flock)
  prove journey.account.has(species, Notice { event: :entered, at }) == (crossing == :entered)
  prove journey.account.has(species, Notice { event: :left, at }) == (crossing == :left)
}

spec fn sighting_of(bird: Name, fix: Fix) -> Sighting {
  Sighting { bird, time: fix.time, lat: fix.lat, lon: fix.lon }
}

proof fn tells_of_real_visits(journey: Journey, visit: Visit) {
  require journey.is_owed_nothing()

  spec terms = journey.subscription.terms
  spec flock = journey.catalog.flock(visit.species)
  claim journey.account.tells_of(visit)
    == (terms.species.has(visit.species) and visit.is_real(flock, terms.area, terms.lengths.value))

  track = journey.track(visit.species, visit.bird)
  traces_each_bird(journey, visit.species, visit.bird)
  account.tells_of_stays(journey.account, visit, track, terms.area, terms.lengths.value)
}
