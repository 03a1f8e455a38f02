// All the positions, in memory. Those of each species are numbered from 0 in the order that they
// were imported, so every process that reads the archive gives a position the same number.
import ./position { Fix, Name, Position }

pub data Entry { fix: Fix, number: Size }

// One bird's positions, in order of time.
pub type Track { pub readonly bird: Name, pub readonly entries: List<Entry> = [] }

// A position, with its bird given as an index into the flock's tracks.
pub data Arrival { track: Size, fix: Fix }

// One species' positions, both by number and by bird.
pub type Flock {
  pub readonly arrivals: List<Arrival> = [],
  pub readonly tracks: List<Track> = [],
  track_of_bird: Map<Text, Size> = Map(),
  unsorted_tracks: Set<Size> = Set(),  // This is empty except during `Catalog.add_all`.
}

pub type Catalog { flocks: Map<Text, Flock> = Map() }

const no_birds = Flock {}

pub fn Catalog.new() -> Catalog { Catalog {} }

pub fn Catalog.flock(self, species: Str) -> read Flock { @flocks.get(species) else no_birds }

// Returns how many positions a species has, which is also the number that its next one will get.
pub fn Catalog.count(self, species: Str) -> Size { @flock(species).arrivals.size }

// Returns the positions that aren't here yet, each only once, in the order given.
pub fn Catalog.unknown(self, positions: [Position]) -> List<Position> {
  Set.of(positions).filter(position => not @has(position)).keys()
}

fn Catalog.has(self, position: Position) -> Bool {
  flock = @flock(position.species)
  track = flock.tracks[flock.track_of_bird.get(position.bird) else return false]
  track.entries.get(track.index_of(position.fix))?.fix == position.fix
}

// Returns where a fix is in `entries`, or where it would go.
pub fn Track.index_of(self, fix: Fix) -> Size { @entries.partition_point(entry => entry.fix < fix) }

// Adds the positions that `fill` passes on, which must be unknown. A track is sorted just once,
// however many of its positions come late.
pub fn Catalog.add_all<E>(edit self, fill: fn(fn(Position)) fails E) {
  fill(position => @flocks.get_or_insert_by(position.species, () => Flock {}).add(position))
  for _, edit flock in @flocks { flock.sort_tracks() }
}

fn Flock.add(edit self, position: Position) {
  index = @track_of_bird.get_or_insert(position.bird, @tracks.size)
  if index == @tracks.size { @tracks.push(Track { bird: position.bird }) }

  edit entries = @tracks[index].entries
  if entries.last() is some(last) and position.fix < last.fix { @unsorted_tracks.add(index) }
  entries.push(Entry { fix: position.fix, number: @arrivals.size })
  @arrivals.push(Arrival { track: index, fix: position.fix })
}

fn Flock.sort_tracks(edit self) {
  for index in @unsorted_tracks { @tracks[index].entries.sort_by(entry => entry.fix) }
  @unsorted_tracks.clear()
}
