// Lists of visits, from a subscription's messages or afresh from all the positions. The two share
// no calculation, so each is a check on the other.
import crc
import time
import ./area { Area }
import ./catalog { Catalog }
import ./crossings { Direction }
import ./cut_off
import ./message { Message }
import ./position { Fix, Name }

// A visit lasts from a bird's first position inside the area to its next one outside.
pub data Visit { species: Name, bird: Name, entered: Moment, left: Moment? }

pub fn as_csv(visits: [Visit]) -> Text {
  var text = "species,bird,entered,left\n"
  for visit in visits {
    left = if visit.left is some(moment) { time.format(moment) } else { "" }
    text.add("{visit.species},{visit.bird},{time.format(visit.entered)},{left}\n")
  }

  text
}

// Calculates the visits afresh, in order of species, bird and time.
pub fn recount(catalog: Catalog, all_species: [Name], area: Area) -> List<Visit> {
  var visits = List<Visit>()
  for species in all_species {
    for track in catalog.flock(species).tracks {
      for run in track.entries.chunks_by(entry => area.contains(entry.fix)) {
        if not area.contains(run[0].fix) { continue }
        next = track.entries.get(track.index_of(run[0].fix) + run.size)
        visit = Visit { species, bird: track.bird, entered: run[0].fix.time, left: next?.fix.time }
        visits.push(visit)
      }
    }
  }

  visits.sort_by(visit => (visit.species[..], visit.bird[..]))
  visits
}

// The crossings that a subscription's messages have reported and not withdrawn. `unfinished` has
// the broken ends of files, which the next message has to complete.
pub type Account {
  checksums: List<u32>,
  crossings: Map<(Name, Name, Fix), Direction>,
  unfinished: List<List<u8>> = [],
}

pub type Break = not_a_message | missing(number: Size) | contradiction

pub Break is Shown {
  fn text(self) -> LogLine {
    match self {
      :not_a_message => "a line isn't a whole message"
      :missing(number) => "message {number} is missing"
      :contradiction => "the messages contradict each other"
    }
  }
}

pub fn Account.new() -> Account { Account { checksums: [], crossings: Map() } }

// Takes in the next line, with its newline. Only a file's last line may have none.
pub fn Account.add(edit self, line: [u8]) {
  (last, at) = message.last_in(line) else {
    // Only a file's last line can be completed by the next file.
    if line.ends_with("\n") or line.is_empty() { fail Break.not_a_message }
    @unfinished.push(line)
    return
  }

  whole = line[at..].trim()
  is_completed = cut_off.is_only_starts(line[..at], whole)
    and @unfinished.all(end => cut_off.is_only_starts(end, whole))
  if not is_completed { fail Break.not_a_message }
  @unfinished.clear()
  @apply(last, crc.crc32(0, whole))
}

// An exact copy of an earlier message is passed over, since a reader that was killed may have
// printed it twice.
fn Account.apply(edit self, message: Message, checksum: u32) {
  expected = @checksums.size + 1
  if message.number > expected { fail Break.missing(expected) }
  if message.number < expected {
    if @checksums.get(message.number - 1) != checksum { fail Break.contradiction }
    return
  }

  @checksums.push(checksum)
  for notice in message.withdrawn {
    key = (message.species, notice.at.bird, notice.at.fix())
    if @crossings.swap_remove(key) != notice.event { fail Break.contradiction }
  }

  for notice in message.notices {
    key = (message.species, notice.at.bird, notice.at.fix())
    if @crossings.has(key) { fail Break.contradiction }
    @crossings[key] = notice.event
  }
}

// Pairs each entry with the departure after it, in the same order as `recount`.
pub fn Account.visits(self) -> List<Visit> {
  if not @unfinished.is_empty() { fail Break.not_a_message }

  var visits = List<Visit>()
  for key in @crossings.keys().sorted() {
    (species, bird, fix) = key
    is_inside = visits.last() is some(last)
      and last.species == species
      and last.bird == bird
      and last.left is none
    match (@crossings[key], is_inside) {
      (:entered, false) => visits.push(Visit { species, bird, entered: fix.time, left: none })
      (:left, true) => visits[visits.size - 1].left = fix.time
      else => fail Break.contradiction
    }
  }

  visits
}
