// What a visit is. `Account` and `recount` are each proved to find just these.
part proofs/visits

import ./area { Area }
import ./catalog { Entry, Flock }
import ./crossings { Direction, View }
import ./lengths { Lengths }
import ./position { Name }

// A visit lasts from a bird's first position inside the area to the start of its next absence that
// counts.
pub data Visit { species: Name, bird: Name, entered: Moment, left: Moment? }

// The definition of a visit, from all the positions and with no word of crossings or messages.
pub spec fn Visit.is_real(self, flock: Flock, area: Area, lengths: Lengths) -> Bool {
  any track in flock.tracks {
    track.bird == @bird and @is_stay_on(track.entries, area, lengths)
  }
}

pub spec fn Visit.is_stay_on(self, track: [Entry], area: Area, lengths: Lengths) -> Bool {
  any to in 0..=track.size, from in 0..to {
    is_stay(track, area, lengths, from, to)
      and @entered == track[from].fix.time
      and @left == track.get(to)?.fix.time
  }
}

// Whether `track[from..to]` is a whole visit, and counts.
pub spec fn is_stay(track: [Entry], area: Area, lengths: Lengths, from: Int, to: Int) -> Bool {
  0 <= from < to <= track.size
    and is_inside(track, area, from)
    and is_away(track, area, lengths, from)
    and (every at in from..to { not ends_visit(track, area, lengths, at) })
    and (to == track.size or ends_visit(track, area, lengths, to))
    and any last in from..to {
      is_inside(track, area, last) and lengths.is_stay(track[from].fix.time, track[last].fix.time)
    }
}

// Whether every visit that began before `track[at]` has ended by then.
pub spec fn is_away(track: [Entry], area: Area, lengths: Lengths, at: Int) -> Bool {
  every earlier in 0..at {
    not is_inside(track, area, earlier)
      or any end in earlier..at { ends_visit(track, area, lengths, end) }
  }
}

// Whether the bird goes outside at `track[first]`, for an absence that counts.
pub spec fn ends_visit(track: [Entry], area: Area, lengths: Lengths, first: Int) -> Bool {
  is_inside(track, area, first - 1) and any last in first..track.size {
    lengths.is_absence(track[first].fix.time, track[last].fix.time)
      and every at in first..=last { not is_inside(track, area, at) }
  }
}

pub spec fn is_inside(track: [Entry], area: Area, at: Int) -> Bool {
  track.get(at) is some(entry) and area.contains(entry.fix)
}
