// Where a bird's visits begin and end, and how that changes as a subscription learns more.
//
// A position *settles* which side of the area's edge the bird is on if it stays there long enough
// afterwards. A crossing is a position that settles it on the other side from before, so hops that
// are too short make none.
//
// Live positions, late ones, history and new terms are all the same thing here: a change from one
// view of the bird's track to another.
part proofs/crossings

import format { Flat }
import json { Json }
import ./area { Area }
import ./catalog { Arrival, Entry, Flock, Track, block_size }
import ./lengths { Lengths }
import ./progress { Progress }

pub type Direction = entered | left
pub Direction is Json

// What a subscription knows of a species. With no area, every position is outside.
pub data View is Json { area: Area?, lengths: Flat<Lengths> = Flat(Lengths {}), progress: Progress }

// Returns whether a position is inside the area, or none if it hasn't been delivered.
inline fn View.is_inside(self, entry: Entry) -> Bool? {
  if not @progress.has(entry.number) { return none }
  @area is some(area) and area.contains(entry.fix)
}

// Whether two views have the same area, lengths and positions, though their boundaries may differ.
pub spec fn View.is_like(self, other: View) -> Bool {
  @area == other.area
    and @lengths == other.lengths
    and every number: Size { @progress.has(number) == other.progress.has(number) }
}

// The spec's definition of a crossing, which knows nothing of tracks, of their order or of how the
// positions were delivered. `arrivals` is all of a species' positions, by their numbers.
pub spec fn crossing_at(arrivals: [Arrival], view: View, number: Size) -> Direction? {
  require number < arrivals.size

  if comes_from_inside(arrivals, view, number) {
    if is_gone_at(arrivals, view, number) { :left } else { none }
  } else {
    if is_staying_at(arrivals, view, number) { :entered } else { none }
  }
}

spec fn side_at(arrivals: [Arrival], view: View, number: Int) -> Bool? {
  view.is_inside(Entry { fix: (try arrivals.get(number)).fix, number })
}

// Whether the bird is outside from this position on, for at least the minimum absence.
spec fn is_gone_at(arrivals: [Arrival], view: View, number: Int) -> Bool {
  side_at(arrivals, view, number) == false and any last, later in arrivals {
    side_at(arrivals, view, last) == false
      and (last == number or precedes(arrivals[number], later))
      and view.lengths.value.is_absence(arrivals[number].fix.time, later.fix.time)
      and every other, between in arrivals {
        not (is_between(arrivals[number], between, later)
          and side_at(arrivals, view, other) == true)
      }
  }
}

// Whether the bird is inside here and again at least the minimum stay later, and not gone between.
spec fn is_staying_at(arrivals: [Arrival], view: View, number: Int) -> Bool {
  side_at(arrivals, view, number) == true and any last, later in arrivals {
    side_at(arrivals, view, last) == true
      and (last == number or precedes(arrivals[number], later))
      and view.lengths.value.is_stay(arrivals[number].fix.time, later.fix.time)
      and every other, between in arrivals {
        not (is_between(arrivals[number], between, later) and is_gone_at(arrivals, view, other))
      }
  }
}

// Whether the bird was staying at an earlier position, and hasn't been gone since.
spec fn comes_from_inside(arrivals: [Arrival], view: View, number: Size) -> Bool {
  require number < arrivals.size

  any last, earlier in arrivals {
    precedes(earlier, arrivals[number])
      and is_staying_at(arrivals, view, last)
      and every other, between in arrivals {
        not (is_between(earlier, between, arrivals[number]) and is_gone_at(arrivals, view, other))
      }
  }
}

spec fn precedes(a: Arrival, b: Arrival) -> Bool { a.track == b.track and a.fix < b.fix }

spec fn is_between(a: Arrival, b: Arrival, c: Arrival) -> Bool { precedes(a, b) and precedes(b, c) }

// The same definitions along a track.
pub spec fn side(track: [Entry], view: View, at: Int) -> Bool? { view.is_inside(try track.get(at)) }

pub spec fn is_gone(track: [Entry], view: View, at: Int) -> Bool {
  any last in at..track.size { is_gone_until(track, view, at, last) }
}

spec fn is_gone_until(track: [Entry], view: View, first: Int, last: Int) -> Bool {
  side(track, view, first) == false
    and side(track, view, last) == false
    and view.lengths.value.is_absence(track[first].fix.time, track[last].fix.time)
    and every between in first..last { side(track, view, between) != true }
}

pub spec fn is_staying(track: [Entry], view: View, at: Int) -> Bool {
  any last in at..track.size { is_staying_until(track, view, at, last) }
}

spec fn is_staying_until(track: [Entry], view: View, first: Int, last: Int) -> Bool {
  side(track, view, first) == true
    and side(track, view, last) == true
    and view.lengths.value.is_stay(track[first].fix.time, track[last].fix.time)
    and every between in first..last { not is_gone(track, view, between) }
}

// The side that `track[at]` settles the bird on, if any.
spec fn settled(track: [Entry], view: View, at: Int) -> Bool? {
  if is_staying(track, view, at) { true } else if is_gone(track, view, at) { false } else { none }
}

// Whether the bird is settled inside just before `track[at]`. It starts outside.
pub spec fn is_inside_before(track: [Entry], view: View, at: Int) -> Bool {
  if at <= 0 or at > track.size { return false }
  settled(track, view, at - 1) else is_inside_before(track, view, at - 1)
}

pub spec fn crossing(track: [Entry], view: View, at: Int) -> Direction? {
  was_inside = is_inside_before(track, view, at)
  is_inside = is_inside_before(track, view, at + 1)
  if was_inside == is_inside { none } else if is_inside { :entered } else { :left }
}

// Whether two views judge every position outside `from..to` alike.
pub spec fn differ_only_in(track: [Entry], before: View, after: View, from: Int, to: Int) -> Bool {
  every at in 0..track.size {
    from <= at < to
      or (before.lengths == after.lengths and side(track, before, at) == side(track, after, at))
  }
}

// The crossing at `track[at]` in each of two views.
pub data Change { at: Size, was: Direction?, now: Direction? }

// Returns the crossings that differ between two views, in order of time. The views must agree about
// the positions outside `from..to`, which lets a long track be mostly left unread.
pub fn changes(track: Track, before: View, after: View, from: Size, to: Size) -> List<Change> {
  require from <= track.entries.size
  proved require catalog.is_rising(track.entries)

  // Each change is real, none comes twice, and none is missed.
  claim if differ_only_in(track.entries, before, after, from, to) {
    every change in result { is_real(track.entries, before, after, change) }
  }

  claim every i in 1..result.size { result[i - 1].at < result[i].at }
  claim if differ_only_in(track.entries, before, after, from, to) {
    every at in 0..track.entries.size {
      crossing(track.entries, before, at) == crossing(track.entries, after, at)
        or any change in result { change.at == at }
    }
  }

  spec entries = track.entries
  spec is_bounded = differ_only_in(entries, before, after, from, to)

  // The views agree up to `from`, so one look back serves for both.
  (start, is_inside) = look_back(track, before, from)
  proof if is_bounded { agree_before(entries, before, after, start, from, is_inside) }

  var found = List<Change>()
  var old_walk = Walk { is_inside }, new_walk = Walk { is_inside }
  var at = start
  while at < track.entries.size and (at < to or old_walk.is_inside != new_walk.is_inside) {
    invariant at <= entries.size and every change in found { change.at < at }
    invariant if is_bounded {
      old_walk.is_at(entries, before, at) and new_walk.is_at(entries, after, at)
    }

    invariant if is_bounded {
      every done in 0..at {
        crossing(entries, before, done) == crossing(entries, after, done)
          or any change in found { change.at == done }
      }
    }

    was = old_walk.step(track, before, at)
    now = new_walk.step(track, after, at)
    if was != now { found.push(Change { at, was, now }) }
    spec passed = at + 1
    at = if at < to { at + 1 } else { skip_owed(track, after, at + 1) }
    proof if is_bounded {
      stays_put(entries, before, passed, at)
      stays_put(entries, after, passed, at)
    }
  }

  proof if is_bounded and at < entries.size { agree_after(entries, before, after, at) }
  found
}

spec fn is_real(track: [Entry], before: View, after: View, change: Change) -> Bool {
  change.at < track.size
    and change.was != change.now
    and change.was == crossing(track, before, change.at)
    and change.now == crossing(track, after, change.at)
}

// Returns the first position that those from `end` on could yet settle, or else `end`, and whether
// the bird is settled inside before that. It looks back only as far as the lengths call for,
// however long the visit has lasted.
fn look_back(track: Track, view: View, end: Size) -> (Size, Bool) {
  require end <= track.entries.size
  proved require catalog.is_rising(track.entries)
  claim result.0 <= end and is_final_before(track.entries, view, result.0, end, result.1)

  entries = track.entries
  lengths = view.lengths.value

  // These are the last positions before `end` of the stay and the absence that `at` is in.
  var stay_end: Size? = none, absence_end: Size? = none
  var start = end, at = end
  spec var next_inside = end
  while at > 0 {
    invariant at <= start <= end and every owed in at..start { side(entries, view, owed) is none }
    invariant at <= next_inside <= end
    invariant every other in at..next_inside { side(entries, view, other) != true }
    invariant if stay_end is some(last) {
      next_inside <= last < end
        and side(entries, view, next_inside) == true
        and side(entries, view, last) == true
        and every other in at..last { not is_gone(entries, view, other) }
    }

    invariant if absence_end is some(last) {
      at <= last < next_inside and side(entries, view, last) == false
    }

    invariant every other in at..next_inside {
      side(entries, view, other) is none or (absence_end is some(last) and other <= last)
    }

    at -= 1
    is_inside = view.is_inside(entries[at]) else {
      at = skip_owed_back(track, view, at)
      continue
    }

    if is_inside {
      last = stay_end else at
      prove is_staying_until(entries, view, at, last)
        == lengths.is_stay(entries[at].fix.time, entries[last].fix.time)
      if lengths.is_stay(entries[at].fix.time, entries[last].fix.time) { return (start, true) }
      (stay_end, absence_end) = (last, none)
      spec next_inside = at
    } else {
      last = absence_end else at
      if lengths.is_absence(entries[at].fix.time, entries[last].fix.time) { return (start, false) }
      absence_end = last
    }

    start = at
  }

  (start, false)
}

// The side that a bird is settled on, part of the way along its track. No position before
// `steady_until` changes it, so a hop that's too short is looked into only once.
data Walk { is_inside: Bool, steady_until: Size = 0 }

spec fn Walk.is_at(self, track: [Entry], view: View, at: Int) -> Bool {
  @is_inside == is_inside_before(track, view, at)
    and every ahead in at..@steady_until { settled(track, view, ahead) != (not @is_inside) }
}

// Moves the bird on by one position, and returns the crossing if that is one.
fn Walk.step(edit self, track: Track, view: View, at: Size) -> Direction? {
  require at < track.entries.size
  proved require catalog.is_rising(track.entries)
  claim if (old self).is_at(track.entries, view, at) {
    @is_at(track.entries, view, at + 1) and result == crossing(track.entries, view, at)
  }

  is_inside = try view.is_inside(track.entries[at])
  if is_inside == @is_inside or at < @steady_until { return none }

  hop_end = if is_inside {
    short_stay_end(track, view, at)
  } else {
    short_absence_end(track, view, at)
  }

  if hop_end is some(end) {
    @steady_until = end
    return none
  }

  @is_inside = is_inside
  if is_inside { :entered } else { :left }
}

// Returns where the absence from `first` ends, or none if it's long enough to count.
fn short_absence_end(track: Track, view: View, first: Size) -> Size? {
  require first < track.entries.size
  proved require catalog.is_rising(track.entries) and side(track.entries, view, first) == false
  claim if result is some(end) {
    first < end <= track.entries.size and every at in first..end {
      side(track.entries, view, at) != true and not is_gone(track.entries, view, at)
    }
  } else {
    is_gone(track.entries, view, first)
  }

  entries = track.entries
  var at = first
  while at < entries.size {
    invariant every seen in first..at {
      side(entries, view, seen) != true and not is_gone_until(entries, view, first, seen)
    }

    if view.is_inside(entries[at]) is some(is_inside) {
      if is_inside { break }
      if view.lengths.value.is_absence(entries[first].fix.time, entries[at].fix.time) {
        return none
      }
    }

    at = skip_owed(track, view, at + 1)
  }

  at
}

// Does the same for a stay, which goes on through any absence that doesn't count.
fn short_stay_end(track: Track, view: View, first: Size) -> Size? {
  require first < track.entries.size
  proved require catalog.is_rising(track.entries) and side(track.entries, view, first) == true
  claim if result is some(end) {
    first < end and every at in first..end { not is_staying(track.entries, view, at) }
  } else {
    is_staying(track.entries, view, first)
  }

  entries = track.entries
  var at = first
  while at < entries.size {
    // The visit has neither ended nor become long enough.
    invariant every seen in first..at {
      not is_gone(entries, view, seen) and not is_staying_until(entries, view, first, seen)
    }

    match view.is_inside(entries[at]) {
      none => at = skip_owed(track, view, at + 1)
      some(false) => at = short_absence_end(track, view, at) else break
      some(true) => {
        if view.lengths.value.is_stay(entries[first].fix.time, entries[at].fix.time) { return none }
        at += 1
      }
    }
  }

  proof stay_is_short(entries, view, first, at)
  at
}

// Passes over whole blocks that haven't been delivered. Without this, each message of a long
// history would look through all the rest of it for evidence.
fn skip_owed(track: Track, view: View, from: Size) -> Size {
  require from <= track.entries.size
  claim from <= result <= track.entries.size
  claim every at in from..result { side(track.entries, view, at) is none }

  var at = from
  while at % block_size == 0 and at < track.entries.size and view.lacks_block(track, at) {
    at = min(at + block_size, track.entries.size)
  }

  at
}

// Does the same toward the start of the track.
fn skip_owed_back(track: Track, view: View, to: Size) -> Size {
  require to <= track.entries.size
  claim result <= to
  claim every at in result..to { side(track.entries, view, at) is none }

  var at = to
  while at % block_size == 0 and at > 0 and view.lacks_block(track, at - block_size) {
    at -= block_size
  }

  at
}

fn View.lacks_block(self, track: Track, first: Size) -> Bool {
  require first % block_size == 0 and first < track.entries.size
  claim if result {
    every at in first..first + block_size { side(track.entries, self, at) is none }
  }

  block = track.blocks[first / block_size]
  @progress.is_owed_all(block.lowest, block.highest)
}
