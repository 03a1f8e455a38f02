// Why the crossings along a track are just where its visits begin and end.
part of visits

// The notice at `track[at]`, if a visit that counts begins or ends there.
pub spec fn edge(track: [Entry], area: Area, lengths: Lengths, at: Int) -> Direction? {
  if any to in at..=track.size { is_stay(track, area, lengths, at, to) } { return :entered }
  if any from in 0..at { is_stay(track, area, lengths, from, at) } { :left } else { none }
}

// Where the visit that has `track[at]` begins.
spec fn start_of_visit(track: [Entry], area: Area, lengths: Lengths, at: Int) -> Int {
  decreases max(at, 0)
  claim if is_inside(track, area, at) {
    0 <= result <= at
      and is_inside(track, area, result)
      and is_away(track, area, lengths, result)
      and every between in result..at { not ends_visit(track, area, lengths, between) }
  }

  earlier = range_list(0, at).find_where(
    earlier => is_inside(track, area, earlier)
      and every between in earlier..at { not ends_visit(track, area, lengths, between) }
  )
  if earlier is some(found) { start_of_visit(track, area, lengths, found) } else { at }
}

// And where it ends.
spec fn end_of_visit(track: [Entry], area: Area, lengths: Lengths, at: Int) -> Int {
  decreases max(track.size - at, 0)
  claim if at <= track.size {
    at <= result <= track.size
      and (result == track.size or ends_visit(track, area, lengths, result))
      and every between in at..result { not ends_visit(track, area, lengths, between) }
  }

  if at >= track.size or ends_visit(track, area, lengths, at) { return at }
  end_of_visit(track, area, lengths, at + 1)
}

// Whether a view has had all of a track, and judges it by this area and these lengths.
spec fn sees_all(view: View, track: [Entry], area: Area, lengths: Lengths) -> Bool {
  catalog.is_rising(track) and view.lengths.value == lengths and every at in 0..track.size {
    crossings.side(track, view, at) == is_inside(track, area, at)
  }
}

// A bird that has been inside is gone only once its visit has ended.
proof fn gone_after_an_end(
  view: View,
  track: [Entry],
  area: Area,
  lengths: Lengths,
  from: Size,
  at: Size,
) {
  require sees_all(view, track, area, lengths) and is_inside(track, area, from)
  require from <= at and crossings.is_gone(track, view, at)
  claim any end in from..=at { ends_visit(track, area, lengths, end) }

  if not is_inside(track, area, at - 1) {
    gone_after_an_end(view, track, area, lengths, from, at - 1)
  }
}

// Whether a bird that's inside is next gone just where its visit ends.
spec fn goes_at_ends(view: View, track: [Entry], area: Area, lengths: Lengths) -> Bool {
  (every at in 0..track.size {
    not ends_visit(track, area, lengths, at) or crossings.is_gone(track, view, at)
  })
    and every at in 0..track.size, from in 0..at {
      if is_inside(track, area, from) and crossings.is_gone(track, view, at) {
        any end in from..=at { ends_visit(track, area, lengths, end) }
      }
    }
}

// The crossings along a track are just where the visits that count begin and end.
pub proof fn crossings_are_edges(view: View, track: [Entry], area: Area, lengths: Lengths) {
  require sees_all(view, track, area, lengths)
  claim every at in 0..track.size {
    crossings.crossing(track, view, at) == edge(track, area, lengths, at)
  }

  prove every at in 0..track.size, from in 0..at {
    if is_inside(track, area, from) and crossings.is_gone(track, view, at) {
      any end in from..=at { ends_visit(track, area, lengths, end) }
    }
  } by {
    gone_after_an_end(view, track, area, lengths, from, at)
  }

  prove every to in 0..=track.size, from in 0..to {
    if is_stay(track, area, lengths, from, to) {
      crossings.crossing(track, view, from) == :entered
        and (to == track.size or crossings.crossing(track, view, to) == :left)
    }
  } by {
    stay_has_crossings(view, track, area, lengths, from, to)
  }

  prove every at in 0..track.size {
    if crossings.crossing(track, view, at) == :entered {
      any to in at..=track.size { is_stay(track, area, lengths, at, to) }
    }
  } by {
    entry_begins_a_stay(view, track, area, lengths, at)
  }

  prove every at in 0..track.size {
    if crossings.crossing(track, view, at) == :left {
      any from in 0..at { is_stay(track, area, lengths, from, at) }
    }
  } by {
    departure_ends_a_stay(view, track, area, lengths, at)
  }
}

proof fn stay_has_crossings(
  view: View,
  track: [Entry],
  area: Area,
  lengths: Lengths,
  from: Size,
  to: Size,
) {
  require sees_all(view, track, area, lengths) and goes_at_ends(view, track, area, lengths)
  require is_stay(track, area, lengths, from, to)
  claim crossings.crossing(track, view, from) == :entered
  claim to == track.size or crossings.crossing(track, view, to) == :left

  prove every at in from..to { not crossings.is_gone(track, view, at) }

  crossings.looks_back(track, view, from)
}

proof fn entry_begins_a_stay(view: View, track: [Entry], area: Area, lengths: Lengths, at: Size) {
  require sees_all(view, track, area, lengths) and goes_at_ends(view, track, area, lengths)
  require at < track.size and crossings.crossing(track, view, at) == :entered
  claim is_stay(track, area, lengths, at, end_of_visit(track, area, lengths, at))

  crossings.looks_back(track, view, at)
  prove every earlier in 0..at {
    not is_inside(track, area, earlier)
      or any between in earlier..at { crossings.is_gone(track, view, between) }
  }
}

proof fn departure_ends_a_stay(view: View, track: [Entry], area: Area, lengths: Lengths, at: Size) {
  require sees_all(view, track, area, lengths) and goes_at_ends(view, track, area, lengths)
  require at < track.size and crossings.crossing(track, view, at) == :left
  claim any from in 0..at { is_stay(track, area, lengths, from, at) }

  prove crossings.is_gone(track, view, at)

  crossings.looks_back(track, view, at)
  prove every seen in 0..at {
    if crossings.is_staying(track, view, seen)
        and (every other in seen + 1..at { not crossings.is_gone(track, view, other) }) {
      is_stay(track, area, lengths, start_of_visit(track, area, lengths, seen), at)
    }
  }
}

// No visit begins or ends in the middle of another.
pub proof fn stays_are_apart(track: [Entry], area: Area, lengths: Lengths, from: Size, to: Size) {
  require is_stay(track, area, lengths, from, to)
  claim edge(track, area, lengths, from) == :entered
  claim every at in from + 1..to { edge(track, area, lengths, at) is none }
  claim to == track.size or edge(track, area, lengths, to) == :left
}
