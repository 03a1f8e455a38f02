// What an inbox receives. Each message is one line of JSON.
import format { Flat }
import json { Json }
import ./area { Area }
import ./catalog { Arrival, Entry, Flock }
import ./corrections
import ./crossings { Direction, View, crossing_at }
import ./lengths { Lengths }
import ./position { Fix, Latitude, Longitude, Name }
import ./subscription { Step, Via }

pub data Sighting is Json { bird: Name, time: Moment, lat: Latitude, lon: Longitude }

// A crossing, at a visit's first position or at the one that ends it.
pub data Notice is Json { event: Direction, at: Sighting }

// Whether no two of the notices are at the same position.
pub spec fn has_no_repeats(notices: [Notice]) -> Bool {
  every j in 0..notices.size, i in 0..j { notices[i].at != notices[j].at }
}

// `withdrawn` takes back notices from earlier messages, and applies before `notices` does. A
// species that has been dropped has no area and no lengths.
pub data Message {
  number: Size,
  via: Via,
  species: Name,
  area: Area?,
  lengths: Flat<Lengths> = Flat(Lengths {}),
  withdrawn: List<Notice>,
  notices: List<Notice>,
  positions: List<Sighting>,
}

pub Message is Json { is_saved = true }

pub fn Message.line(self) -> Text { "{json.encode(self)}\n" }

// Returns the message that `line` ends with, and where it begins. No name has a quote, so the
// opening of a message never appears inside one that this program wrote.
pub fn last_in(line: [u8]) -> (Message, Size)? {
  message = json.decode<Message>(line) catch _ {
    at = try line.find_last_bytes(`{"number":`)
    return (json.decode<Message>(line[at..]) catch _ { return none }, at)
  }

  (message, 0)
}

pub fn Sighting.fix(self) -> Fix { Fix { time: @time, lat: @lat, lon: @lon } }

fn Sighting.new(flock: Flock, arrival: Arrival) -> Sighting {
  fix = arrival.fix
  Sighting { bird: flock.tracks[arrival.track].bird, time: fix.time, lat: fix.lat, lon: fix.lon }
}

// Whether this is one of the species' positions, and has that number.
pub spec fn Sighting.is_at(self, flock: Flock, number: Int) -> Bool {
  flock.arrivals.get(number) is some(arrival)
    and @bird == flock.tracks[arrival.track].bird
    and @time == arrival.fix.time
    and @lat == arrival.fix.lat
    and @lon == arrival.fix.lon
}

// Whether a notice tells of a real crossing, going by this view's positions, area and lengths.
pub spec fn Notice.is_true(self, flock: Flock, view: View) -> Bool {
  any number in 0..flock.arrivals.size {
    @at.is_at(flock, number) and crossing_at(flock.arrivals, view, number) == @event
  }
}

// Whether `notices` has each notice that's true in one view and not in the other, once, and no
// more.
pub spec fn is_difference(notices: [Notice], flock: Flock, view: View, other: View) -> Bool {
  has_no_repeats(notices) and every notice: Notice {
    notices.has(notice) == (notice.is_true(flock, view) and not notice.is_true(flock, other))
  }
}

pub fn compose(step: Step, flock: Flock) -> Message {
  proved require flock.is_sorted()
  claim result.number == step.number and result.via == step.via
  claim result.species == step.species and result.area == step.after.area
  claim result.lengths == step.after.lengths

  // It holds exactly its span's positions, in order.
  claim if step.span is some(span) {
    result.positions.size == span.to - span.from
      and every index, position in result.positions { position.is_at(flock, span.from + index) }
  } else {
    result.positions.is_empty()
  }

  // It withdraws just the notices that are no longer true, and gives just those that now are.
  claim is_difference(result.withdrawn, flock, step.before, step.after)
  claim is_difference(result.notices, flock, step.after, step.before)

  // Only a revision, or a late position of the same bird, ever withdraws a notice.
  claim step.via is :revision or every notice in result.withdrawn {
    any track in flock.tracks {
      track.bird == notice.at.bird and brings_late(step, track.entries)
    }
  } by {
    if step.via is not :revision { only_late_positions_withdraw(step, flock) }
  }

  var withdrawn = List<Notice>(), notices = List<Notice>()
  changes = corrections.of(step, flock)
  proof sightings_are_unique(flock)
  for done, change in changes {
    invariant has_no_repeats(withdrawn) and has_no_repeats(notices)
    invariant every notice: Notice {
      withdrawn.has(notice) == any earlier in changes[..done] {
        notice.at.is_at(flock, earlier.at) and earlier.was == notice.event
      }
    }

    invariant every notice: Notice {
      notices.has(notice) == any earlier in changes[..done] {
        notice.at.is_at(flock, earlier.at) and earlier.now == notice.event
      }
    }

    at = Sighting(flock, flock.arrivals[change.at])
    if change.was is some(event) { withdrawn.push(Notice { event, at }) }
    if change.now is some(event) { notices.push(Notice { event, at }) }
  }

  arrivals = if step.span is some(span) { flock.arrivals[span.from..span.to] } else { [] }
  positions = arrivals.map(arrival => Sighting(flock, arrival))
  Step { number, via, species, after, .. } = step
  View { area, lengths, .. } = after
  Message { number, via, species, area, lengths, withdrawn, notices, positions }
}

// Whether a step has a position of this bird from before one that had already been delivered.
spec fn brings_late(step: Step, track: [Entry]) -> Bool {
  step.span is some(span) and any late in track, had in track {
    span.has(late.number) and step.before.progress.has(had.number) and late.fix < had.fix
  }
}

proof fn only_late_positions_withdraw(step: Step, flock: Flock) {
  require flock.is_sorted() and step.via is not :revision
  claim every notice: Notice {
    if notice.is_true(flock, step.before) and not notice.is_true(flock, step.after) {
      any track in flock.tracks {
        track.bird == notice.at.bird and brings_late(step, track.entries)
      }
    }
  }

  prove every index, track in flock.tracks, at, entry in track.entries {
    if not brings_late(step, track.entries)
        and crossing_at(flock.arrivals, step.before, entry.number) is some(event) {
      crossing_at(flock.arrivals, step.after, entry.number) == event
    }
  } by {
    crossings.crossings_outlast_news(track.entries, step.before, step.after, at)

    // In each view, the track's crossings are the spec's.
    crossings.track_has_the_crossings(flock, step.before, index, at)
    crossings.track_has_the_crossings(flock, step.after, index, at)
  }
}

// No two numbers stand for the same bird at the same time and place.
pub proof fn sightings_are_unique(flock: Flock) {
  require flock.is_sorted()
  claim every sighting: Sighting {
    every a in 0..flock.arrivals.size, b in 0..a {
      not (sighting.is_at(flock, a) and sighting.is_at(flock, b))
    }
  }
}
