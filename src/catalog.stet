// All the positions, in memory. Those of each species are numbered from 0 in the order that they
// were imported, so every process that reads the archive gives a position the same number.
import crc
import ./position { Fix, Name, Position }

pub data Entry { fix: Fix, number: Size }

pub const block_size = 64

// The range of the numbers in `block_size` consecutive entries, or fewer at the end of a track.
pub data Block { lowest: Size, highest: Size }

// One bird's positions, in order of time. `blocks` lets a walk along them pass quickly over those
// that a subscription hasn't had yet.
pub type Track {
  pub readonly bird: Name,
  pub readonly entries: List<Entry> = [],
  pub readonly blocks: List<Block> = [],
}
  claim are_blocks_of(@blocks, @entries)

pub spec fn are_blocks_of(blocks: [Block], entries: [Entry]) -> Bool {
  blocks.size == (entries.size + block_size - 1) / block_size and every at, entry in entries {
    blocks[at / block_size].lowest <= entry.number <= blocks[at / block_size].highest
  }
}

// A position, with its bird given as an index into the flock's tracks.
pub data Arrival { track: Size, fix: Fix }

// One species' positions, both by number and by bird. `checksums[n]` is of the first n of them.
pub type Flock {
  pub readonly arrivals: List<Arrival> = [],
  pub readonly tracks: List<Track> = [],
  checksums: List<u32> = [0],
  track_of_bird: Map<Text, Size> = Map(),
  unsorted_tracks: Set<Size> = Set(),  // This is empty except while positions are added.
}
  claim @checksums.size == @arrivals.size + 1 and @checksums[0] == 0
  // Each bird has one track.
  claim every index, track in @tracks { @track_of_bird.get(track.bird) == index }
  claim every bird, index in @track_of_bird { index < @tracks.size and @tracks[index].bird == bird }
  // The tracks have just the positions that have arrived, each with its own number.
  claim every number, arrival in @arrivals {
    arrival.track < @tracks.size
      and @tracks[arrival.track].entries.has(Entry { fix: arrival.fix, number })
  }
  claim every index, track in @tracks {
    every entry in track.entries {
      @arrivals.get(entry.number) == Arrival { track: index, fix: entry.fix }
    }
  }
  claim every index, track in @tracks { @unsorted_tracks.has(index) or is_rising(track.entries) }

// Whether the entries are in order of time, with no fix twice.
pub spec fn is_rising(entries: [Entry]) -> Bool {
  every j in 0..entries.size, i in 0..j { entries[i].fix < entries[j].fix }
}

pub spec fn Flock.is_sorted(self) -> Bool {
  every track in @tracks { is_rising(track.entries) }
}

pub spec fn Flock.has(self, bird: Name, fix: Fix) -> Bool {
  any arrival in @arrivals { @tracks[arrival.track].bird == bird and arrival.fix == fix }
}

// Whether `later` has all these positions, under the same numbers.
pub spec fn Flock.is_start_of(self, later: Flock) -> Bool {
  @arrivals.is_prefix_of(later.arrivals)
    and @checksums.is_prefix_of(later.checksums)
    and @tracks.size <= later.tracks.size
    and every index, track in @tracks { later.tracks[index].bird == track.bird }
}

pub type Catalog { flocks: Map<Text, Flock> = Map() }
  claim every _, flock in @flocks { flock.is_sorted() }

const no_birds = Flock {}

pub fn Catalog.new() -> Catalog { Catalog {} }

pub fn Catalog.flock(self, species: Str) -> read Flock { @flocks.get(species) else no_birds }

// Returns how many positions a species has, which is also the number that its next one will get.
pub fn Catalog.count(self, species: Str) -> Size { @flock(species).arrivals.size }

// Returns a checksum of a species' first `count` positions, or none if it has fewer.
pub fn Catalog.checksum(self, species: Str, count: Size) -> u32? {
  @flock(species).checksums.get(count)
}

pub spec fn Catalog.holds(self, position: Position) -> Bool { hold(@flocks, position) }

spec fn hold(flocks: Map<Text, Flock>, position: Position) -> Bool {
  flocks.get(position.species) is some(flock) and flock.has(position.bird, position.fix)
}

// Returns the positions that aren't here yet, each only once, in the order given.
pub fn Catalog.unknown(self, positions: [Position]) -> List<Position> {
  claim every position: Position {
    result.has(position) == (positions.has(position) and not @holds(position))
  }

  claim every j in 0..result.size, i in 0..j { result[i] != result[j] }

  distinct = Set.of(positions)
  lacking = distinct.filter(position => not @has(position))
  prove every position in distinct { lacking.has(position) or @holds(position) }
  lacking.keys()
}

fn Catalog.has(self, position: Position) -> Bool {
  claim result == @holds(position)

  flock = @flock(position.species)
  track = flock.tracks[flock.track_of_bird.get(position.bird) else return false]
  track.entries.get(track.index_of(position.fix))?.fix == position.fix
}

// Returns where a fix is in `entries`, or where it would go.
pub fn Track.index_of(self, fix: Fix) -> Size {
  claim result <= @entries.size
  claim if is_rising(@entries) {
    every at, entry in @entries { (at < result) == (entry.fix < fix) }
  }

  @entries.partition_point(entry => entry.fix < fix)
}

// Whether no position has been lost, changed or given another number in `later`.
pub spec fn Catalog.is_start_of(self, later: Catalog) -> Bool { have_grown(@flocks, later.flocks) }

spec fn have_grown(before: Map<Text, Flock>, after: Map<Text, Flock>) -> Bool {
  every species, flock in before {
    after.get(species) is some(later) and flock.is_start_of(later)
  }
}

pub proof fn growth_goes_on(first: Catalog, second: Catalog, third: Catalog) {
  require first.is_start_of(second) and second.is_start_of(third)
  claim first.is_start_of(third)
  claim every kept: Position { not first.holds(kept) or third.holds(kept) }
}

// Adds positions, which must be unknown. A track is sorted just once, however many of them are
// late.
pub fn Catalog.add_all(edit self, positions: [Position]) {
  claim (old self).is_start_of(self)
  claim every added: Position {
    @holds(added) == ((old self).holds(added) or positions.has(added))
  }

  for done, position in positions {
    invariant have_grown(old @flocks, @flocks)
    invariant every added: Position {
      hold(@flocks, added) == (hold(old @flocks, added) or positions[..done].has(added))
    }

    add(edit @flocks, position)
  }

  sort_flocks(edit @flocks)
}

// Does the same for lines of CSV, without holding them all as positions first.
pub fn Catalog.add_lines(edit self, lines: [u8]) {
  claim (old self).is_start_of(self)

  for line in lines.split('\n') {
    invariant have_grown(old @flocks, @flocks)

    parsed = position.parse(line) catch problem {
      sort_flocks(edit @flocks)
      fail problem
    }

    if parsed is some(found) { add(edit @flocks, found) }
  }

  sort_flocks(edit @flocks)
}

fn add(edit flocks: Map<Text, Flock>, added: Position) {
  claim have_grown(old flocks, flocks)
  claim every other: Position {
    hold(flocks, other) == (hold(old flocks, other) or other == added)
  }

  flocks.get_or_insert_by(added.species, () => Flock {}).add(added)
}

fn sort_flocks(edit flocks: Map<Text, Flock>) {
  claim every _, flock in flocks { flock.is_sorted() }
  claim have_grown(old flocks, flocks)
  claim every kept: Position { hold(flocks, kept) == hold(old flocks, kept) }

  for _, edit flock in flocks { flock.sort_tracks() }
}

fn Flock.add(edit self, position: Position) {
  // The position gets the next number.
  claim (old self).is_start_of(self) and @arrivals.size == old @arrivals.size + 1
  claim @arrivals.last() is some(added)
    and @tracks[added.track].bird == position.bird
    and added.fix == position.fix

  index = @track_of_bird.get_or_insert(position.bird, @tracks.size)
  if index == @tracks.size { @tracks.push(Track { bird: position.bird }) }

  edit track = @tracks[index]
  if track.entries.last() is some(last) and position.fix <= last.fix { @unsorted_tracks.add(index) }
  track.push(Entry { fix: position.fix, number: @arrivals.size })
  @checksums.push(next_checksum(@checksums[@arrivals.size], position))
  @arrivals.push(Arrival { track: index, fix: position.fix })
}

// Subscriptions save these, so changing how they're worked out would break every one.
fn next_checksum(earlier: u32, position: Position) -> u32 {
  Fix { time, lat, lon } = position.fix
  var checksum = crc.crc32(earlier, position.bird)
  for number in [time.micros(), lat.units, lon.units] {
    checksum = crc.crc32(checksum, u64.wrap(number).le_bytes())
  }

  checksum
}

fn Flock.sort_tracks(edit self) {
  claim @is_sorted() and (old self).is_start_of(self) and @arrivals == old @arrivals

  for index in @unsorted_tracks { @tracks[index].sort() }
  @unsorted_tracks.clear()
}

fn Track.push(edit self, entry: Entry) {
  claim @bird == old @bird and @entries == old @entries + [entry]

  add_to_blocks(edit @blocks, @entries.size, entry.number)
  @entries.push(entry)
}

fn Track.sort(edit self) {
  claim @bird == old @bird and is_rising(@entries)
  claim every entry: Entry { @entries.has(entry) == (old @entries).has(entry) }

  sort_entries(edit @entries)
  @blocks.clear()
  for at, entry in @entries { add_to_blocks(edit @blocks, at, entry.number) }
}

// Takes in the number of the entry at `at`, which comes next after those that the blocks cover.
fn add_to_blocks(edit blocks: List<Block>, at: Size, number: Size) {
  if at % block_size == 0 {
    return blocks.push(Block { lowest: number, highest: number })
  }

  edit block = blocks[at / block_size]
  block = Block { lowest: min(block.lowest, number), highest: max(block.highest, number) }
}

fn sort_entries(edit entries: List<Entry>) {
  claim is_rising(entries)
  claim every entry: Entry { entries.has(entry) == (old entries).has(entry) }

  entries.sort_by(entry => entry.fix)
  for at in 1..entries.size {
    if entries[at - 1].fix == entries[at].fix { panic("only unknown positions are added") }
  }
}
