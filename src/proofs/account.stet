// Why pairing an account's crossings in order gives the real visits.
part of account

type Key = (Name, Name, Fix)

// Whether `keys` has just this account's crossings, in order.
spec fn Account.lists(self, keys: [Key]) -> Bool {
  (every key: Key { keys.has(key) == @crossings.has(key) })
    and every j in 0..keys.size, i in 0..j { keys[i] < keys[j] }
}

spec fn Account.is_entry(self, keys: [Key], at: Int) -> Bool {
  keys.get(at) is some(key) and @crossings.get(key) == :entered
}

// Whether the crossing after `keys[at]` is the same bird's.
spec fn is_followed(keys: [Key], at: Int) -> Bool {
  0 <= at < keys.size - 1 and keys[at].0 == keys[at + 1].0 and keys[at].1 == keys[at + 1].1
}

spec fn next_fix(keys: [Key], at: Int) -> Fix? {
  if is_followed(keys, at) { keys[at + 1].2 } else { none }
}

spec fn visit_at(keys: [Key], at: Int) -> Visit {
  require 0 <= at < keys.size

  (species, bird, fix) = keys[at]
  Visit { species, bird, entered: fix.time, left: next_fix(keys, at)?.time }
}

proof fn pairs_are_neighbors(account: Account, keys: [Key]) {
  require account.lists(keys)
  claim every at, key in keys {
    every next: Fix? {
      account.pairs(key.0, key.1, key.2, next)
        == (account.is_entry(keys, at) and next == next_fix(keys, at))
    }
  }
}

proof fn alternates_in_order(account: Account, keys: [Key]) {
  require account.lists(keys) and account.alternates()
  claim every at in 0..keys.size {
    account.is_entry(keys, at) != (account.is_entry(keys, at - 1) and is_followed(keys, at - 1))
  } by {
    spec key = keys[at]
    prove if account.is_entry(keys, at - 1) and is_followed(keys, at - 1) {
      account.pairs(key.0, key.1, keys[at - 1].2, key.2)
    }

    prove every entered: Fix {
      if account.pairs(key.0, key.1, entered, key.2) {
        account.is_entry(keys, at - 1) and is_followed(keys, at - 1)
      }
    } by {
      prove keys.has((key.0, key.1, entered))
    }
  }
}

proof fn tells_in_order(account: Account, keys: [Key]) {
  require account.lists(keys)
  claim every visit: Visit {
    account.tells_of(visit)
      == any at in 0..keys.size { account.is_entry(keys, at) and visit == visit_at(keys, at) }
  }

  pairs_are_neighbors(account, keys)
}

// Whether an account has, of one bird, just the notices of the visits that count along this track.
pub spec fn Account.traces(
  self,
  species: Name,
  bird: Name,
  track: [Entry],
  area: Area,
  lengths: Lengths,
) -> Bool {
  catalog.is_rising(track)
    and (every at, entry in track {
      @crossing(species, bird, entry.fix) == edge(track, area, lengths, at)
    })
    and every fix: Fix {
      @crossing(species, bird, fix) is none or any entry in track { entry.fix == fix }
    }
}

proof fn pair_is_a_stay(
  account: Account,
  species: Name,
  bird: Name,
  track: [Entry],
  area: Area,
  lengths: Lengths,
  from: Size,
  to: Size,
) {
  require account.traces(species, bird, track, area, lengths)
    and from < track.size
    and to <= track.size

  spec is_pair = account.pairs(species, bird, track[from].fix, track.get(to)?.fix)
  claim is_pair == is_stay(track, area, lengths, from, to)

  prove every end in from..=track.size {
    if is_stay(track, area, lengths, from, end) { is_pair == (to == end) }
  } by {
    stays_are_apart(track, area, lengths, from, end)
  }
}

// An entry and the next crossing mark out a stay, and every departure ends one.
pub proof fn pairs_are_stays(
  account: Account,
  species: Name,
  bird: Name,
  track: [Entry],
  area: Area,
  lengths: Lengths,
) {
  require account.traces(species, bird, track, area, lengths)
  claim every entered: Fix, left: Fix? {
    account.pairs(species, bird, entered, left) == any to in 0..=track.size, from in 0..to {
      is_stay(track, area, lengths, from, to)
        and entered == track[from].fix
        and left == track.get(to)?.fix
    }
  }

  claim every fix: Fix {
    (account.crossing(species, bird, fix) == :left)
      == any entered: Fix { account.pairs(species, bird, entered, fix) }
  }

  prove every from in 0..track.size, to in 0..=track.size {
    account.pairs(species, bird, track[from].fix, track.get(to)?.fix)
      == is_stay(track, area, lengths, from, to)
  } by {
    pair_is_a_stay(account, species, bird, track, area, lengths, from, to)
  }
}

pub proof fn tells_of_stays(
  account: Account,
  visit: Visit,
  track: [Entry],
  area: Area,
  lengths: Lengths,
) {
  require account.traces(visit.species, visit.bird, track, area, lengths)
  claim account.tells_of(visit) == visit.is_stay_on(track, area, lengths)

  pairs_are_stays(account, visit.species, visit.bird, track, area, lengths)
  prove every to in 0..=track.size, from in 0..to {
    if is_stay(track, area, lengths, from, to) {
      account.pairs(visit.species, visit.bird, track[from].fix, track.get(to)?.fix)
    }
  }
}
