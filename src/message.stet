// What an inbox receives. Each message is one line of JSON.
import json { Json }
import ./area { Area }
import ./catalog { Flock }
import ./crossings { Direction }
import ./position { Fix, Latitude, Longitude, Name }
import ./progress { Span }
import ./subscription { Step, Via }

pub data Sighting is Json { bird: Name, time: Moment, lat: Latitude, lon: Longitude }

// A crossing, at the first position on the new side of the area's edge.
pub data Notice is Json { event: Direction, at: Sighting }

// Whether no two of the notices are at the same position.
pub spec fn has_no_repeats(notices: [Notice]) -> Bool {
  every j in 0..notices.size, i in 0..j { notices[i].at != notices[j].at }
}

// `withdrawn` takes back notices from earlier messages, and applies before `notices` does. A
// species that has been dropped has no area.
pub data Message {
  number: Size,
  via: Via,
  species: Name,
  area: Area?,
  withdrawn: List<Notice>,
  notices: List<Notice>,
  positions: List<Sighting>,
}

pub Message is Json { is_saved = true }

pub fn Message.line(self) -> Text { "{json.encode(self)}\n" }

// Returns the message that `line` ends with, and where it begins. No name has a quote, so the
// opening of a message never appears inside one that this program wrote.
pub fn last_in(line: [u8]) -> (Message, Size)? {
  message = json.decode<Message>(line) catch _ {
    at = try line.find_last_bytes(`{"number":`)
    return (json.decode<Message>(line[at..]) catch _ { return none }, at)
  }

  (message, 0)
}

pub fn Sighting.fix(self) -> Fix { Fix { time: @time, lat: @lat, lon: @lon } }

fn Sighting.new(bird: Name, fix: Fix) -> Sighting {
  Sighting { bird, time: fix.time, lat: fix.lat, lon: fix.lon }
}

pub fn compose(step: Step, flock: Flock) -> Message {
  var withdrawn = List<Notice>(), notices = List<Notice>()
  for stretch in changed_stretches(flock, step.span) {
    track = flock.tracks[stretch.track]
    changes = crossings.changes(track.entries, step.before, step.after, stretch.from, stretch.to)
    for change in changes {
      at = Sighting(track.bird, track.entries[change.at].fix)
      if change.was is some(event) { withdrawn.push(Notice { event, at }) }
      if change.now is some(event) { notices.push(Notice { event, at }) }
    }
  }

  arrivals = if step.span is some(span) { flock.arrivals[span.from..span.to] } else { [] }
  positions = arrivals.map(arrival => Sighting(flock.tracks[arrival.track].bird, arrival.fix))
  Step { number, via, species, after, .. } = step
  Message { number, via, species, area: after.area, withdrawn, notices, positions }
}

// The entries `from..to` of one of a flock's tracks.
data Stretch { track: Size, from: Size, to: Size }

// Returns the part of each track that has the span's positions. With no span, it's the area that
// has changed, so that's the whole of every track.
fn changed_stretches(flock: Flock, span: Span?) -> List<Stretch> {
  Span { from, to } = span else return List.filled_by(flock.tracks.size, track => {
    Stretch { track, from: 0, to: flock.tracks[track].entries.size }
  })

  var extremes = Map<Size, (Fix, Fix)>()
  for arrival in flock.arrivals[from..to] {
    edit known = extremes.get_or_insert(arrival.track, (arrival.fix, arrival.fix))
    if arrival.fix < known.0 { known.0 = arrival.fix }
    if arrival.fix > known.1 { known.1 = arrival.fix }
  }

  var stretches = List<Stretch>()
  for index, (earliest, latest) in extremes {
    track = flock.tracks[index]
    (first, last) = (track.index_of(earliest), track.index_of(latest))
    stretches.push(Stretch { track: index, from: first, to: last + 1 })
  }

  stretches
}
