// Where a bird crosses an area's edge, and how that changes as a subscription learns more.
//
// Live positions, late ones, history and a new area are all the same thing here: a change from one
// view of the bird's track to another.
part proofs/crossings

import json { Json }
import ./area { Area }
import ./catalog { Arrival, Entry, Flock }
import ./progress { Progress }

pub type Direction = entered | left
pub Direction is Json

// What a subscription knows of a species. With no area, every position is outside.
pub data View is Json { area: Area?, progress: Progress }

// Returns whether a position is inside the area, or none if it hasn't been delivered.
fn View.is_inside(self, entry: Entry) -> Bool? {
  if not @progress.has(entry.number) { return none }
  @area is some(area) and area.contains(entry.fix)
}

// Whether two views have the same area and positions, though their boundaries may differ.
pub spec fn View.is_like(self, other: View) -> Bool {
  @area == other.area and every number: Size { @progress.has(number) == other.progress.has(number) }
}

// The spec's definition of a crossing, which knows nothing of tracks, of their order or of how the
// positions were delivered. `arrivals` is all of a species' positions, by their numbers.
pub spec fn crossing_at(arrivals: [Arrival], view: View, number: Size) -> Direction? {
  require number < arrivals.size

  is_inside = try view.is_inside(Entry { fix: arrivals[number].fix, number })
  if is_inside == comes_from_inside(arrivals, view, number) { return none }
  if is_inside { :entered } else { :left }
}

// Whether the bird's last delivered position before this one is inside the area.
spec fn comes_from_inside(arrivals: [Arrival], view: View, number: Size) -> Bool {
  require number < arrivals.size

  any last, earlier in arrivals {
    precedes(earlier, arrivals[number])
      and view.is_inside(Entry { fix: earlier.fix, number: last }) == true
      and every other, between in arrivals {
        not (view.progress.has(other)
          and precedes(earlier, between)
          and precedes(between, arrivals[number]))
      }
  }
}

spec fn precedes(a: Arrival, b: Arrival) -> Bool { a.track == b.track and a.fix < b.fix }

// Whether the bird is inside just before `track[at]`. It starts outside.
spec fn is_inside_before(track: [Entry], view: View, at: Int) -> Bool {
  if at <= 0 or at > track.size { return false }
  view.is_inside(track[at - 1]) else is_inside_before(track, view, at - 1)
}

// The same along a track, where a crossing is a delivered position on the other side from the one
// before it.
pub spec fn crossing(track: [Entry], view: View, at: Int) -> Direction? {
  was_inside = is_inside_before(track, view, at)
  is_inside = is_inside_before(track, view, at + 1)
  if was_inside == is_inside { none } else if is_inside { :entered } else { :left }
}

pub spec fn differ_only_in(track: [Entry], before: View, after: View, from: Int, to: Int) -> Bool {
  every at in 0..track.size {
    from <= at < to or before.is_inside(track[at]) == after.is_inside(track[at])
  }
}

// The crossing at `track[at]` in each of two views.
pub data Change { at: Size, was: Direction?, now: Direction? }

// Returns the crossings that differ between two views, in order of time. The views must agree about
// the positions outside `from..to`, which lets a long track be mostly left unread.
pub fn changes(track: [Entry], before: View, after: View, from: Size, to: Size) -> List<Change> {
  require from <= track.size

  // Each change is real, none comes twice, and none is missed.
  claim if differ_only_in(track, before, after, from, to) {
    every change in result { is_real(track, before, after, change) }
  }

  claim every i in 1..result.size { result[i - 1].at < result[i].at }
  claim if differ_only_in(track, before, after, from, to) {
    every at in 0..track.size {
      crossing(track, before, at) == crossing(track, after, at)
        or any change in result { change.at == at }
    }
  }

  spec is_bounded = differ_only_in(track, before, after, from, to)

  // The views agree up to `from`, so one look back serves for both.
  proof if is_bounded { stay_together(track, before, after, 0, from) }

  var found = List<Change>()
  var was_inside = ends_inside(track, before, from)
  var now_inside = was_inside
  var at = from
  while at < track.size and (at < to or was_inside != now_inside) {
    invariant was_inside == is_inside_before(track, before, at)
    invariant if is_bounded { now_inside == is_inside_before(track, after, at) }
    invariant if is_bounded {
      every done in 0..at {
        crossing(track, before, done) == crossing(track, after, done)
          or any change in found { change.at == done }
      }
    }

    was = step(edit was_inside, before.is_inside(track[at]))
    now = step(edit now_inside, after.is_inside(track[at]))
    if was != now { found.push(Change { at, was, now }) }
    at += 1
  }

  proof if is_bounded and at < track.size { stay_together(track, before, after, at, track.size) }
  found
}

// Two views that have the bird on the same side keep it so, for as long as their positions agree.
proof fn stay_together(track: [Entry], a: View, b: View, from: Size, to: Size) {
  require from <= to <= track.size
  require is_inside_before(track, a, from) == is_inside_before(track, b, from)
  require every at in from..to { a.is_inside(track[at]) == b.is_inside(track[at]) }
  claim every at in from..=to {
    is_inside_before(track, a, at) == is_inside_before(track, b, at)
  }

  if from < to { stay_together(track, a, b, from, to - 1) }
}

spec fn is_real(track: [Entry], before: View, after: View, change: Change) -> Bool {
  change.at < track.size
    and change.was != change.now
    and change.was == crossing(track, before, change.at)
    and change.now == crossing(track, after, change.at)
}

fn ends_inside(track: [Entry], view: View, end: Size) -> Bool {
  require end <= track.size
  claim result == is_inside_before(track, view, end)

  for at in reverse 0..end {
    if view.is_inside(track[at]) is some(is_inside) { return is_inside }
  }

  false
}

// Moves the bird on by one position, and returns the crossing if that is one.
fn step(edit is_inside: Bool, next: Bool?) -> Direction? {
  side = try next
  if side == is_inside { return none }
  is_inside = side
  if side { :entered } else { :left }
}
