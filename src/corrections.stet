// Which of a species' crossings one step changes. Only the stretches of track that it touches are
// read.
import ./catalog { Flock }
import ./crossings { Change, View, crossing_at }
import ./position { Fix }
import ./progress { Span }
import ./subscription { Step }

// Returns the crossings that differ between a step's two views. Each `at` is a position's number.
pub fn of(step: Step, flock: Flock) -> List<Change> {
  proved require flock.is_sorted()

  // Each change is real, none comes twice, and none is missed.
  claim every change in result { is_real(step, flock, change) }
  claim every j in 0..result.size, i in 0..j { result[i].at != result[j].at }
  claim every number in 0..flock.arrivals.size {
    not differs(step, flock, number) or any change in result { change.at == number }
  }

  var found = List<Change>()
  stretches = changed_stretches(flock, step.span)
  for done, stretch in stretches {
    invariant every change in found {
      is_real(step, flock, change)
        and any earlier in stretches[..done] { earlier.track == flock.arrivals[change.at].track }
    }

    invariant every earlier in stretches[..done], number in 0..flock.arrivals.size {
      flock.arrivals[number].track != earlier.track
        or not differs(step, flock, number)
        or any change in found { change.at == number }
    }

    found.append(in_stretch(step, flock, stretch))
  }

  prove every number, arrival in flock.arrivals {
    not differs(step, flock, number) or any stretch in stretches { stretch.track == arrival.track }
  } by {
    only_touched_birds_differ(step, flock, number)
  }

  found
}

spec fn differs(step: Step, flock: Flock, number: Size) -> Bool {
  number < flock.arrivals.size
    and crossing_at(flock.arrivals, step.before, number)
      != crossing_at(flock.arrivals, step.after, number)
}

proof fn only_touched_birds_differ(step: Step, flock: Flock, number: Size) {
  require flock.is_sorted() and number < flock.arrivals.size

  spec index = flock.arrivals[number].track
  spec track = flock.tracks[index].entries
  claim if differs(step, flock, number) {
    any entry in track { is_touched(entry.number, step.span) }
  }

  if every entry in track { not is_touched(entry.number, step.span) } {
    crossings.agree_after(track, step.before, step.after, 0)
    prove every at, entry in track { not differs(step, flock, entry.number) } by {
      // In each view, the track's crossings are the spec's.
      crossings.track_has_the_crossings(flock, step.before, index, at)
      crossings.track_has_the_crossings(flock, step.after, index, at)
    }
  }
}

spec fn is_real(step: Step, flock: Flock, change: Change) -> Bool {
  differs(step, flock, change.at)
    and change.was == crossing_at(flock.arrivals, step.before, change.at)
    and change.now == crossing_at(flock.arrivals, step.after, change.at)
}

// Does the same for one bird.
fn in_stretch(step: Step, flock: Flock, stretch: Stretch) -> List<Change> {
  proved require flock.is_sorted() and stretch.covers(flock, step.span)
  claim every change in result {
    is_real(step, flock, change) and flock.arrivals[change.at].track == stretch.track
  }

  claim every j in 0..result.size, i in 0..j { result[i].at != result[j].at }
  claim every number, arrival in flock.arrivals {
    arrival.track != stretch.track
      or not differs(step, flock, number)
      or any change in result { change.at == number }
  }

  track = flock.tracks[stretch.track].entries
  prove crossings.differ_only_in(track, step.before, step.after, stretch.from, stretch.to)
  prove every at, entry in track {
    entry.number < flock.arrivals.size
      and crossings.crossing(track, step.before, at)
        == crossing_at(flock.arrivals, step.before, entry.number)
      and crossings.crossing(track, step.after, at)
        == crossing_at(flock.arrivals, step.after, entry.number)
  } by {
    // `changes` speaks of a track's crossings, which in each view are the spec's.
    crossings.track_has_the_crossings(flock, step.before, stretch.track, at)
    crossings.track_has_the_crossings(flock, step.after, stretch.track, at)
  }

  changes = crossings.changes(
    flock.tracks[stretch.track],
    step.before,
    step.after,
    stretch.from,
    stretch.to,
  )
  changes.map(change => Change { ..change, at: track[change.at].number })
}

// The entries `from..to` of one of a flock's tracks.
data Stretch { track: Size, from: Size, to: Size }

// Whether a position may look different after a step. With no span, it's the terms that have
// changed.
spec fn is_touched(number: Size, span: Span?) -> Bool {
  span is none or (span is some(numbers) and numbers.has(number))
}

// Whether the stretch has all of its track's positions that are touched.
spec fn Stretch.covers(self, flock: Flock, span: Span?) -> Bool {
  @track < flock.tracks.size and every at, entry in flock.tracks[@track].entries {
    not is_touched(entry.number, span) or @from <= at < @to
  }
}

// Returns the part of each track that has the span's positions. With no span, that's the whole of
// every track.
fn changed_stretches(flock: Flock, span: Span?) -> List<Stretch> {
  proved require flock.is_sorted()
  claim every stretch in result { stretch.covers(flock, span) }
  claim every j in 0..result.size, i in 0..j { result[i].track != result[j].track }
  claim every number, arrival in flock.arrivals {
    not is_touched(number, span) or any stretch in result { stretch.track == arrival.track }
  }

  Span { from, to } = span else return List.filled_by(flock.tracks.size, track => {
    Stretch { track, from: 0, to: flock.tracks[track].entries.size }
  })

  var extremes = Map<Size, (Fix, Fix)>()
  for done, arrival in flock.arrivals[from..to] {
    invariant every seen in flock.arrivals[from..from + done] {
      extremes.get(seen.track) is some((earliest, latest)) and earliest <= seen.fix <= latest
    }

    edit known = extremes.get_or_insert(arrival.track, (arrival.fix, arrival.fix))
    if arrival.fix < known.0 { known.0 = arrival.fix }
    if arrival.fix > known.1 { known.1 = arrival.fix }
  }

  extremes.map((index, (earliest, latest)) => {
    track = flock.tracks[index]
    Stretch { track: index, from: track.index_of(earliest), to: track.index_of(latest) + 1 }
  })
}
