// What an inbox receives. Each message is one line of JSON.
import json { Json }
import ./area { Area }
import ./catalog { Arrival, Flock }
import ./corrections
import ./crossings { Direction }
import ./position { Fix, Latitude, Longitude, Name }
import ./subscription { Step, Via }

pub data Sighting is Json { bird: Name, time: Moment, lat: Latitude, lon: Longitude }

// A crossing, at the first position on the new side of the area's edge.
pub data Notice is Json { event: Direction, at: Sighting }

// Whether no two of the notices are at the same position.
pub spec fn has_no_repeats(notices: [Notice]) -> Bool {
  every j in 0..notices.size, i in 0..j { notices[i].at != notices[j].at }
}

// `withdrawn` takes back notices from earlier messages, and applies before `notices` does. A
// species that has been dropped has no area.
pub data Message {
  number: Size,
  via: Via,
  species: Name,
  area: Area?,
  withdrawn: List<Notice>,
  notices: List<Notice>,
  positions: List<Sighting>,
}

pub Message is Json { is_saved = true }

pub fn Message.line(self) -> Text { "{json.encode(self)}\n" }

// Returns the message that `line` ends with, and where it begins. No name has a quote, so the
// opening of a message never appears inside one that this program wrote.
pub fn last_in(line: [u8]) -> (Message, Size)? {
  message = json.decode<Message>(line) catch _ {
    at = try line.find_last_bytes(`{"number":`)
    return (json.decode<Message>(line[at..]) catch _ { return none }, at)
  }

  (message, 0)
}

pub fn Sighting.fix(self) -> Fix { Fix { time: @time, lat: @lat, lon: @lon } }

fn Sighting.new(flock: Flock, arrival: Arrival) -> Sighting {
  fix = arrival.fix
  Sighting { bird: flock.tracks[arrival.track].bird, time: fix.time, lat: fix.lat, lon: fix.lon }
}

pub fn compose(step: Step, flock: Flock) -> Message {
  proved require flock.is_sorted()

  var withdrawn = List<Notice>(), notices = List<Notice>()
  for change in corrections.of(step, flock) {
    at = Sighting(flock, flock.arrivals[change.at])
    if change.was is some(event) { withdrawn.push(Notice { event, at }) }
    if change.now is some(event) { notices.push(Notice { event, at }) }
  }

  arrivals = if step.span is some(span) { flock.arrivals[span.from..span.to] } else { [] }
  positions = arrivals.map(arrival => Sighting(flock, arrival))
  Step { number, via, species, after, .. } = step
  Message { number, via, species, area: after.area, withdrawn, notices, positions }
}
