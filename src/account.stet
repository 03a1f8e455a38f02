// The visits, added up from a subscription's messages. This shares no calculation with `recount`,
// so that each is a check on the other.
part proofs/account

import ./area { Area }
import ./catalog { Entry }
import ./crossings { Direction }
import ./lengths { Lengths }
import ./message { Message, Notice, has_no_repeats }
import ./position { Fix, Name }
import ./visits { Visit, edge, is_stay, stays_are_apart }

// The crossings that a subscription's messages have reported and not withdrawn. `taken` has the
// messages that have been taken in.
pub type Account {
  checksums: List<u32>,
  crossings: Map<(Name, Name, Fix), Direction>,
  pub readonly taken: ProofOnly<List<Message>> = proof_only([]),
}
  // Each number is taken in once and in order, and none is skipped.
  claim every index, message in @taken { message.number == index + 1 }
  claim @checksums.size == @taken.size

// Whether a notice about a species has been given, and not withdrawn.
pub spec fn Account.has(self, species: Name, notice: Notice) -> Bool {
  @crossings.get((species, notice.at.bird, notice.at.fix())) == notice.event
}

// Whether a message withdraws only notices that stand, and gives only ones whose place is free.
pub spec fn Account.fits(self, message: Message) -> Bool {
  message.withdrawn.all(notice => @has(message.species, notice))
    and has_no_repeats(message.withdrawn)
    and has_no_repeats(message.notices)
    and every notice in message.notices, event: Direction {
      standing = Notice { ..notice, event }
      not @has(message.species, standing) or message.withdrawn.has(standing)
    }
}

pub type Break = missing(number: Size) | contradiction

pub Break is Shown {
  fn text(self) -> LogLine {
    match self {
      :missing(number) => "message {number} is missing"
      :contradiction => "the messages contradict each other"
    }
  }
}

pub fn Account.new() -> Account { Account { checksums: [], crossings: Map() } }

// An exact copy of an earlier message is passed over, since a reader that was killed may have
// printed it twice.
pub fn Account.apply(edit self, message: Message, checksum: u32) {
  spec next = old @taken.size + 1

  // Only the next message changes anything. A later one shows a gap, and an earlier one has to
  // match the first that had its number.
  claim if message.number != next { identical(self, old self) }
  claim if message.number > next { fails :missing(number) and number == next }
  claim if message.number < next {
    succeeds == (old @checksums.get(message.number - 1) == checksum)
  }

  claim if message.number == next {
    @taken == old @taken + [message] and @checksums == old @checksums + [checksum]
  }

  // It takes back what it withdraws, adds its notices and touches no others.
  claim if message.number == next and succeeds {
    every species: Name, notice: Notice {
      @has(species, notice)
        == if species == message.species {
          message.notices.has(notice)
            or ((old self).has(species, notice) and not message.withdrawn.has(notice))
        } else {
          (old self).has(species, notice)
        }
    }
  }

  claim if message.number == next and (old self).fits(message) { succeeds }

  expected = @checksums.size + 1
  if message.number > expected { fail Break.missing(expected) }
  if message.number < expected {
    if @checksums.get(message.number - 1) != checksum { fail Break.contradiction }
    return
  }

  @checksums.push(checksum)
  @taken = proof_only(@taken + [message])
  for done, notice in message.withdrawn {
    invariant every species: Name, other: Notice {
      @has(species, other)
        == ((old self).has(species, other)
          and not (species == message.species and message.withdrawn[..done].has(other)))
    }

    key = (message.species, notice.at.bird, notice.at.fix())
    if @crossings.swap_remove(key) != notice.event { fail Break.contradiction }
  }

  spec kept = self
  for done, notice in message.notices {
    invariant every species: Name, other: Notice {
      @has(species, other)
        == (kept.has(species, other)
          or (species == message.species and message.notices[..done].has(other)))
    }

    key = (message.species, notice.at.bird, notice.at.fix())
    prove if @crossings.get(key) is some(event) {
      @has(message.species, Notice { ..notice, event })
    }

    if @crossings.has(key) { fail Break.contradiction }
    @crossings[key] = notice.event
  }
}

pub spec fn Account.crossing(self, species: Name, bird: Name, fix: Fix) -> Direction? {
  @crossings.get((species, bird, fix))
}

// Whether a bird entered at `entered`, and `next` is its next crossing, or none if it has no more.
pub spec fn Account.pairs(self, species: Name, bird: Name, entered: Fix, next: Fix?) -> Bool {
  @crossing(species, bird, entered) == :entered
    and (if next is some(end) { entered < end and @crossing(species, bird, end) is not none })
    and every fix: Fix {
      if entered < fix and @crossing(species, bird, fix) is not none {
        next is some(end) and end <= fix
      }
    }
}

// Whether a visit runs from an entry to that bird's next crossing.
pub spec fn Account.tells_of(self, visit: Visit) -> Bool {
  any entered: Fix, left: Fix? {
    @pairs(visit.species, visit.bird, entered, left)
      and visit.entered == entered.time
      and visit.left == left?.time
  }
}

// Whether the departures are just the crossings that come next after an entry.
pub spec fn Account.alternates(self) -> Bool {
  every species: Name, bird: Name, fix: Fix {
    (@crossing(species, bird, fix) == :left)
      == any entered: Fix { @pairs(species, bird, entered, fix) }
  }
}

// Pairs each entry with the departure after it, in the same order as `recount`.
pub fn Account.visits(self) -> List<Visit> {
  claim if @alternates() { succeeds }
  claim if succeeds {
    every visit: Visit { result.has(visit) == @tells_of(visit) }
  }

  var visits = List<Visit>()
  keys = @crossings.keys().sorted()
  prove @lists(keys)
  proof pairs_are_neighbors(self, keys)
  proof if @alternates() { alternates_in_order(self, keys) }

  // Where in `keys` each visit starts.
  spec var starts = List<Int>()
  for done, key in keys {
    invariant starts.size == visits.size
    invariant every index, start in starts {
      0 <= start < done
        and @is_entry(keys, start)
        and visits[index] == visit_at(keys[..done], start)
    }

    invariant every at in 0..done { not @is_entry(keys, at) or starts.has(at) }
    invariant every j in 0..starts.size, i in 0..j { starts[i] < starts[j] }
    invariant done == 0
      or (starts.last() is some(start)
        and if @is_entry(keys, done - 1) {
          start == done - 1
        } else {
          start == done - 2 and is_followed(keys, start)
        })

    (species, bird, fix) = key
    is_open = visits.last() is some(last)
      and last.species == species
      and last.bird == bird
      and last.left is none
    match (@crossings[key], is_open) {
      (:entered, false) => visits.push(Visit { species, bird, entered: fix.time, left: none })
      (:left, true) => visits[visits.size - 1].left = fix.time
      else => fail Break.contradiction
    }

    spec starts = if @is_entry(keys, done) { starts + [done] } else { starts }
  }

  prove every visit: Visit {
    visits.has(visit)
      == any at in 0..keys.size { @is_entry(keys, at) and visit == visit_at(keys, at) }
  }

  proof tells_in_order(self, keys)

  visits
}
