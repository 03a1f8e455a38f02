// Why pairing an account's crossings in order gives the real visits.
part of visits

type Key = (Name, Name, Fix)

// Whether `keys` has just this account's crossings, in order.
spec fn Account.lists(self, keys: [Key]) -> Bool {
  (every key: Key { keys.has(key) == @crossings.has(key) })
    and every j in 0..keys.size, i in 0..j { keys[i] < keys[j] }
}

spec fn Account.is_entry(self, keys: [Key], at: Int) -> Bool {
  keys.get(at) is some(key) and @crossings.get(key) == :entered
}

// Whether the crossing after `keys[at]` is the same bird's.
spec fn is_followed(keys: [Key], at: Int) -> Bool {
  0 <= at < keys.size - 1 and keys[at].0 == keys[at + 1].0 and keys[at].1 == keys[at + 1].1
}

spec fn next_fix(keys: [Key], at: Int) -> Fix? {
  if is_followed(keys, at) { keys[at + 1].2 } else { none }
}

spec fn visit_at(keys: [Key], at: Int) -> Visit {
  require 0 <= at < keys.size

  (species, bird, fix) = keys[at]
  Visit { species, bird, entered: fix.time, left: next_fix(keys, at)?.time }
}

proof fn pairs_are_neighbors(account: Account, keys: [Key]) {
  require account.lists(keys)
  claim every at, key in keys {
    every next: Fix? {
      account.pairs(key.0, key.1, key.2, next)
        == (account.is_entry(keys, at) and next == next_fix(keys, at))
    }
  }
}

proof fn alternates_in_order(account: Account, keys: [Key]) {
  require account.lists(keys) and account.alternates()
  claim every at in 0..keys.size {
    account.is_entry(keys, at) != (account.is_entry(keys, at - 1) and is_followed(keys, at - 1))
  } by {
    spec key = keys[at]
    prove if account.is_entry(keys, at - 1) and is_followed(keys, at - 1) {
      account.pairs(key.0, key.1, keys[at - 1].2, key.2)
    }

    prove every entered: Fix {
      if account.pairs(key.0, key.1, entered, key.2) {
        account.is_entry(keys, at - 1) and is_followed(keys, at - 1)
      }
    } by {
      prove keys.has((key.0, key.1, entered))
    }
  }
}

proof fn tells_in_order(account: Account, keys: [Key]) {
  require account.lists(keys)
  claim every visit: Visit {
    account.tells_of(visit)
      == any at in 0..keys.size { account.is_entry(keys, at) and visit == visit_at(keys, at) }
  }

  pairs_are_neighbors(account, keys)
}

// Whether an account has, of one bird, just the notices of the visits that count along this track.
pub spec fn Account.traces(
  self,
  species: Name,
  bird: Name,
  track: [Entry],
  area: Area,
  lengths: Lengths,
) -> Bool {
  catalog.is_rising(track)
    and (every at, entry in track {
      @crossing(species, bird, entry.fix) == edge(track, area, lengths, at)
    })
    and every fix: Fix {
      @crossing(species, bird, fix) is none or any entry in track { entry.fix == fix }
    }
}

// The notice at `track[at]`, if a visit that counts begins or ends there.
pub spec fn edge(track: [Entry], area: Area, lengths: Lengths, at: Int) -> Direction? {
  if any to in at..=track.size { is_stay(track, area, lengths, at, to) } { return :entered }
  if any from in 0..at { is_stay(track, area, lengths, from, at) } { :left } else { none }
}

// Where the visit that has `track[at]` begins.
spec fn start_of_visit(track: [Entry], area: Area, lengths: Lengths, at: Int) -> Int {
  decreases max(at, 0)
  claim if is_inside(track, area, at) {
    0 <= result <= at
      and is_inside(track, area, result)
      and is_away(track, area, lengths, result)
      and every between in result..at { not ends_visit(track, area, lengths, between) }
  }

  earlier = range_list(0, at).find_where(
    earlier => is_inside(track, area, earlier)
      and every between in earlier..at { not ends_visit(track, area, lengths, between) }
  )
  if earlier is some(found) { start_of_visit(track, area, lengths, found) } else { at }
}

// And where it ends.
spec fn end_of_visit(track: [Entry], area: Area, lengths: Lengths, at: Int) -> Int {
  decreases max(track.size - at, 0)
  claim if at <= track.size {
    at <= result <= track.size
      and (result == track.size or ends_visit(track, area, lengths, result))
      and every between in at..result { not ends_visit(track, area, lengths, between) }
  }

  if at >= track.size or ends_visit(track, area, lengths, at) { return at }
  end_of_visit(track, area, lengths, at + 1)
}

// Whether a view has had all of a track, and judges it by this area and these lengths.
spec fn sees_all(view: View, track: [Entry], area: Area, lengths: Lengths) -> Bool {
  catalog.is_rising(track) and view.lengths.value == lengths and every at in 0..track.size {
    crossings.side(track, view, at) == is_inside(track, area, at)
  }
}

// A bird that has been inside is gone only once its visit has ended.
proof fn gone_after_an_end(
  view: View,
  track: [Entry],
  area: Area,
  lengths: Lengths,
  from: Size,
  at: Size,
) {
  require sees_all(view, track, area, lengths) and is_inside(track, area, from)
  require from <= at and crossings.is_gone(track, view, at)
  claim any end in from..=at { ends_visit(track, area, lengths, end) }

  if not is_inside(track, area, at - 1) {
    gone_after_an_end(view, track, area, lengths, from, at - 1)
  }
}

// Whether a bird that's inside is next gone just where its visit ends.
spec fn goes_at_ends(view: View, track: [Entry], area: Area, lengths: Lengths) -> Bool {
  (every at in 0..track.size {
    not ends_visit(track, area, lengths, at) or crossings.is_gone(track, view, at)
  })
    and every at in 0..track.size, from in 0..at {
      if is_inside(track, area, from) and crossings.is_gone(track, view, at) {
        any end in from..=at { ends_visit(track, area, lengths, end) }
      }
    }
}

// The crossings along a track are just where the visits that count begin and end.
pub proof fn crossings_are_edges(view: View, track: [Entry], area: Area, lengths: Lengths) {
  require sees_all(view, track, area, lengths)
  claim every at in 0..track.size {
    crossings.crossing(track, view, at) == edge(track, area, lengths, at)
  }

  prove every at in 0..track.size, from in 0..at {
    if is_inside(track, area, from) and crossings.is_gone(track, view, at) {
      any end in from..=at { ends_visit(track, area, lengths, end) }
    }
  } by {
    gone_after_an_end(view, track, area, lengths, from, at)
  }

  prove every to in 0..=track.size, from in 0..to {
    if is_stay(track, area, lengths, from, to) {
      crossings.crossing(track, view, from) == :entered
        and (to == track.size or crossings.crossing(track, view, to) == :left)
    }
  } by {
    stay_has_crossings(view, track, area, lengths, from, to)
  }

  prove every at in 0..track.size {
    if crossings.crossing(track, view, at) == :entered {
      any to in at..=track.size { is_stay(track, area, lengths, at, to) }
    }
  } by {
    entry_begins_a_stay(view, track, area, lengths, at)
  }

  prove every at in 0..track.size {
    if crossings.crossing(track, view, at) == :left {
      any from in 0..at { is_stay(track, area, lengths, from, at) }
    }
  } by {
    departure_ends_a_stay(view, track, area, lengths, at)
  }
}

proof fn stay_has_crossings(
  view: View,
  track: [Entry],
  area: Area,
  lengths: Lengths,
  from: Size,
  to: Size,
) {
  require sees_all(view, track, area, lengths) and goes_at_ends(view, track, area, lengths)
  require is_stay(track, area, lengths, from, to)
  claim crossings.crossing(track, view, from) == :entered
  claim to == track.size or crossings.crossing(track, view, to) == :left

  prove every at in from..to { not crossings.is_gone(track, view, at) }

  crossings.looks_back(track, view, from)
}

proof fn entry_begins_a_stay(view: View, track: [Entry], area: Area, lengths: Lengths, at: Size) {
  require sees_all(view, track, area, lengths) and goes_at_ends(view, track, area, lengths)
  require at < track.size and crossings.crossing(track, view, at) == :entered
  claim is_stay(track, area, lengths, at, end_of_visit(track, area, lengths, at))

  crossings.looks_back(track, view, at)
  prove every earlier in 0..at {
    not is_inside(track, area, earlier)
      or any between in earlier..at { crossings.is_gone(track, view, between) }
  }
}

proof fn departure_ends_a_stay(view: View, track: [Entry], area: Area, lengths: Lengths, at: Size) {
  require sees_all(view, track, area, lengths) and goes_at_ends(view, track, area, lengths)
  require at < track.size and crossings.crossing(track, view, at) == :left
  claim any from in 0..at { is_stay(track, area, lengths, from, at) }

  prove crossings.is_gone(track, view, at)

  crossings.looks_back(track, view, at)
  prove every seen in 0..at {
    if crossings.is_staying(track, view, seen)
        and (every other in seen + 1..at { not crossings.is_gone(track, view, other) }) {
      is_stay(track, area, lengths, start_of_visit(track, area, lengths, seen), at)
    }
  }
}

// No visit begins or ends in the middle of another.
proof fn stays_are_apart(track: [Entry], area: Area, lengths: Lengths, from: Size, to: Size) {
  require is_stay(track, area, lengths, from, to)
  claim edge(track, area, lengths, from) == :entered
  claim every at in from + 1..to { edge(track, area, lengths, at) is none }
  claim to == track.size or edge(track, area, lengths, to) == :left
}

proof fn pair_is_a_stay(
  account: Account,
  species: Name,
  bird: Name,
  track: [Entry],
  area: Area,
  lengths: Lengths,
  from: Size,
  to: Size,
) {
  require account.traces(species, bird, track, area, lengths)
    and from < track.size
    and to <= track.size

  spec is_pair = account.pairs(species, bird, track[from].fix, track.get(to)?.fix)
  claim is_pair == is_stay(track, area, lengths, from, to)

  prove every end in from..=track.size {
    if is_stay(track, area, lengths, from, end) { is_pair == (to == end) }
  } by {
    stays_are_apart(track, area, lengths, from, end)
  }
}

// An entry and the next crossing mark out a stay, and every departure ends one.
pub proof fn pairs_are_stays(
  account: Account,
  species: Name,
  bird: Name,
  track: [Entry],
  area: Area,
  lengths: Lengths,
) {
  require account.traces(species, bird, track, area, lengths)
  claim every entered: Fix, left: Fix? {
    account.pairs(species, bird, entered, left) == any to in 0..=track.size, from in 0..to {
      is_stay(track, area, lengths, from, to)
        and entered == track[from].fix
        and left == track.get(to)?.fix
    }
  }

  claim every fix: Fix {
    (account.crossing(species, bird, fix) == :left)
      == any entered: Fix { account.pairs(species, bird, entered, fix) }
  }

  prove every from in 0..track.size, to in 0..=track.size {
    account.pairs(species, bird, track[from].fix, track.get(to)?.fix)
      == is_stay(track, area, lengths, from, to)
  } by {
    pair_is_a_stay(account, species, bird, track, area, lengths, from, to)
  }
}

pub proof fn tells_of_stays(
  account: Account,
  visit: Visit,
  track: [Entry],
  area: Area,
  lengths: Lengths,
) {
  require account.traces(visit.species, visit.bird, track, area, lengths)
  claim account.tells_of(visit) == visit.is_stay_on(track, area, lengths)

  pairs_are_stays(account, visit.species, visit.bird, track, area, lengths)
  prove every to in 0..=track.size, from in 0..to {
    if is_stay(track, area, lengths, from, to) {
      account.pairs(visit.species, visit.bird, track[from].fix, track.get(to)?.fix)
    }
  }
}
