// Lemmas about crossings.
part of crossings

// If a stay isn't long enough from its first position, it isn't from a later one.
proof fn stay_is_short(track: [Entry], view: View, first: Size, end: Size) {
  require catalog.is_rising(track) and side(track, view, first) == true
  require end == track.size or is_gone(track, view, end)
  require every at in first..end {
    not is_gone(track, view, at) and not is_staying_until(track, view, first, at)
  }

  claim every at in first..end { not is_staying(track, view, at) }
}

// A bird stays on its side through positions that haven't been delivered.
proof fn stays_put(track: [Entry], view: View, from: Size, to: Size) {
  require from <= to <= track.size
  require every at in from..to { side(track, view, at) is none }
  claim is_inside_before(track, view, to) == is_inside_before(track, view, from)
  claim every at in from..to { crossing(track, view, at) is none }

  if from < to { stays_put(track, view, from, to - 1) }
}

// Two views that have the bird on the same side keep it so, for as long as they settle it alike.
proof fn stay_together(track: [Entry], a: View, b: View, from: Size, to: Size) {
  require from <= to <= track.size
  require is_inside_before(track, a, from) == is_inside_before(track, b, from)
  require every at in from..to { settled(track, a, at) == settled(track, b, at) }
  claim every at in from..=to {
    is_inside_before(track, a, at) == is_inside_before(track, b, at)
  }

  if from < to { stay_together(track, a, b, from, to - 1) }
}

// Whether two views judge the positions in `from..to` alike.
spec fn agree_in(track: [Entry], a: View, b: View, from: Int, to: Int) -> Bool {
  every at in from..to {
    a.lengths == b.lengths and side(track, a, at) == side(track, b, at)
  }
}

// Only a position and those after it can settle it.
pub proof fn agree_after(track: [Entry], a: View, b: View, from: Size) {
  require from <= track.size and agree_in(track, a, b, from, track.size)
  require is_inside_before(track, a, from) == is_inside_before(track, b, from)
  claim every at in from..track.size { crossing(track, a, at) == crossing(track, b, at) }

  prove every at in from..track.size, last in at..track.size {
    is_gone_until(track, a, at, last) == is_gone_until(track, b, at, last)
  }

  stay_together(track, a, b, from, track.size)
}

// Whether the positions from `first` to `last` are enough to settle the bird on this side.
spec fn shows(track: [Entry], view: View, first: Int, last: Int, is_inside: Bool) -> Bool {
  first <= last
    and if is_inside {
      is_staying_until(track, view, first, last)
    } else {
      is_gone_until(track, view, first, last)
    }
}

// Whether the last delivered position before `start` is settled on this side by those before `end`.
// A bird that has none is outside.
spec fn is_final_before(track: [Entry], view: View, start: Int, end: Int, is_inside: Bool) -> Bool {
  (not is_inside and every at in 0..start { side(track, view, at) is none })
    or any first in 0..start, last in first..end {
      shows(track, view, first, last, is_inside)
        and every at in first + 1..start { side(track, view, at) is none }
    }
}

// Then nothing from `end` on can change a crossing before `start`.
proof fn agree_before(track: [Entry], a: View, b: View, start: Size, end: Size, is_inside: Bool) {
  require catalog.is_rising(track) and start <= end <= track.size
  require agree_in(track, a, b, 0, end) and is_final_before(track, a, start, end, is_inside)
  claim is_inside_before(track, a, start) == is_inside
  claim is_inside_before(track, b, start) == is_inside
  claim every at in 0..start { crossing(track, a, at) == crossing(track, b, at) }

  spec holds = is_inside_before(track, a, start) == is_inside
    and every at in 0..start { settled(track, a, at) == settled(track, b, at) }
  prove every first in 0..start, last in first..end {
    if shows(track, a, first, last, is_inside)
        and (every at in first + 1..start { side(track, a, at) is none }) {
      holds
    }
  } by {
    settles_all_before(track, a, b, first, last, is_inside)
    stays_put(track, a, first + 1, start)
  }
}

// What settles one position also decides all those before it, whatever comes later.
proof fn settles_all_before(
  track: [Entry],
  a: View,
  b: View,
  first: Size,
  last: Size,
  is_inside: Bool,
) {
  require catalog.is_rising(track) and agree_in(track, a, b, 0, last + 1)
  require shows(track, a, first, last, is_inside)
  claim settled(track, a, first) == is_inside
  claim every at in 0..=first { settled(track, a, at) == settled(track, b, at) }

  if is_inside {
    is_gone_in_both(track, a, b, last, last)
    is_gone_in_both(track, b, a, last, last)
  } else {
    is_gone_in_both(track, a, b, first, last)
    is_gone_in_both(track, b, a, first, last)
  }
}

// A crossing stands whatever is delivered after all that a view has had.
pub proof fn crossings_outlast_news(track: [Entry], a: View, b: View, at: Size) {
  require catalog.is_rising(track) and at < track.size
  require every had in 0..track.size {
    side(track, a, had) is none or agree_in(track, a, b, 0, had + 1)
  }

  claim crossing(track, a, at) is none or crossing(track, b, at) == crossing(track, a, at)

  prove every last in at..track.size, is_inside: Bool {
    if shows(track, a, at, last, is_inside) { crossing(track, b, at) == crossing(track, a, at) }
  } by {
    settles_all_before(track, a, b, at, last, is_inside)
  }
}

// An earlier absence either ends by `last`, or is already long enough there.
proof fn is_gone_in_both(track: [Entry], a: View, b: View, first: Size, last: Size) {
  require catalog.is_rising(track) and first <= last and agree_in(track, a, b, 0, last + 1)
  require side(track, a, last) == true or is_gone_until(track, a, first, last)
  claim every at in 0..=first {
    if is_gone(track, a, at) { is_gone(track, b, at) }
  }
}

// Walking along a sorted track finds just the crossings that `crossing_at` defines.
pub proof fn track_has_the_crossings(flock: Flock, view: View, index: Size, at: Size) {
  require flock.is_sorted()
  require index < flock.tracks.size and at < flock.tracks[index].entries.size

  spec track = flock.tracks[index].entries
  claim track[at].number < flock.arrivals.size
    and crossing(track, view, at) == crossing_at(flock.arrivals, view, track[at].number)

  any_track_has_the_crossings(track, flock.arrivals, index, view, at)
}

// So does one that leaves out positions that haven't been delivered.
pub proof fn any_track_has_the_crossings(
  track: [Entry],
  arrivals: [Arrival],
  index: Size,
  view: View,
  at: Size,
) {
  require is_track_of(track, arrivals, index, view) and at < track.size
  claim crossing(track, view, at) == crossing_at(arrivals, view, track[at].number)

  prove every each_at, entry in track {
    is_gone(track, view, each_at) == is_gone_at(arrivals, view, entry.number)
  }

  same_side_before(track, arrivals, index, view, at)
}

// Whether a track has only one bird's arrivals, in order, and all of them that a view has had.
pub spec fn is_track_of(track: [Entry], arrivals: [Arrival], index: Size, view: View) -> Bool {
  catalog.is_rising(track)
    and (every entry in track {
      arrivals.get(entry.number) == Arrival { track: index, fix: entry.fix }
    })
    and every number, arrival in arrivals {
      arrival.track != index
        or not view.progress.has(number)
        or track.has(Entry { fix: arrival.fix, number })
    }
}

proof fn same_side_before(track: [Entry], arrivals: [Arrival], index: Size, view: View, at: Size) {
  require is_track_of(track, arrivals, index, view) and at < track.size
  require every other, entry in track {
    is_gone(track, view, other) == is_gone_at(arrivals, view, entry.number)
      and is_staying(track, view, other) == is_staying_at(arrivals, view, entry.number)
  }

  claim is_inside_before(track, view, at) == comes_from_inside(arrivals, view, track[at].number)

  looks_back(track, view, at)
}

pub proof fn looks_back(track: [Entry], view: View, at: Size) {
  require at <= track.size
  claim is_inside_before(track, view, at) == any last in 0..at {
    is_staying(track, view, last)
      and every other in last + 1..at { not is_gone(track, view, other) }
  }

  if at > 0 { looks_back(track, view, at - 1) }
}

// Only the positions that have been delivered matter, however many more have arrived.
pub proof fn same_crossings(few: [Arrival], a: View, more: [Arrival], b: View) {
  require few.is_prefix_of(more) and a.is_like(b)
  require every number in few.size..more.size { not a.progress.has(number) }
  claim every number in 0..more.size {
    crossing_at(more, b, number)
      == if number < few.size { crossing_at(few, a, number) } else { none }
  }

  prove every number in 0..more.size { side_at(more, b, number) == side_at(few, a, number) }
  prove every number in 0..more.size { is_gone_at(more, b, number) == is_gone_at(few, a, number) }
  prove every number in 0..more.size {
    is_staying_at(more, b, number) == is_staying_at(few, a, number)
  }

  prove every number in 0..few.size {
    comes_from_inside(more, b, number) == comes_from_inside(few, a, number)
  }
}
