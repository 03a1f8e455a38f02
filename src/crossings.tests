import ./catalog { Catalog }
import ./position { Position }
import ./samples { Place, fix_at }

const wetland = Area { south: 50, west: 10, north: 55, east: 15 }

// Each stop is a place, and the number that its position got when it was imported.
fn track_of(stops: [(Place, Size)]) -> Track {
  by_number = List.filled_by(stops.size, at => at).sorted_by(at => stops[at].1)
  var all = Catalog.new()
  all.add_all(by_number.map(at => Position {
    species: "stork",
    bird: "a",
    fix: fix_at(at, stops[at].0),
  }))

  all.flock("stork").tracks[0]
}

fn view_of_first(count: Size, area: Area? = wetland, lengths: Lengths = Lengths {}) -> View {
  var progress = Progress.new()
  _ = progress.take_live(count, 100)
  View { area, lengths: Flat(lengths), progress }
}

test "a bird that's first seen inside has entered" {
  track = track_of([(:marsh, 0), (:lake, 1), (:desert, 2), (:desert, 3)])
  expect changes(track, view_of_first(0), view_of_first(4), 0, 4)
    == [Change { at: 0, was: none, now: :entered }, Change { at: 2, was: none, now: :left }]
}

test "a late position moves an entry earlier, past one that's still to come" {
  track = track_of([(:desert, 0), (:marsh, 2), (:desert, 3), (:marsh, 1)])
  expect changes(track, view_of_first(2), view_of_first(3), 1, 2)
    == [Change { at: 1, was: none, now: :entered }, Change { at: 3, was: :entered, now: none }]
}

test "a late position splits a visit in two" {
  track = track_of([(:marsh, 0), (:desert, 2), (:marsh, 1)])
  expect changes(track, view_of_first(2), view_of_first(3), 1, 2)
    == [Change { at: 1, was: none, now: :left }, Change { at: 2, was: none, now: :entered }]
}

test "another area can turn a departure into an entry" {
  track = track_of([(:marsh, 0), (:desert, 1)])
  sahara = Area { south: 20, west: 0, north: 30, east: 20 }
  expect changes(track, view_of_first(2), view_of_first(2, sahara), 0, 2)
    == [Change { at: 0, was: :entered, now: none }, Change { at: 1, was: :left, now: :entered }]
}

const two_minutes = Lengths { min_stay: 120, min_absence: 120 }

// What the position with the highest number changes, when a stay and an absence take two minutes.
fn changes_by_newest(stops: [(Place, Size)]) -> List<Change> {
  newest = stops.size - 1
  at = stops.find_where(stop => stop.1 == newest) else panic("the stops are numbered from 0")
  before = view_of_first(newest, lengths: two_minutes)
  changes(track_of(stops), before, view_of_first(stops.size, lengths: two_minutes), at, at + 1)
}

test "an entry waits until the stay is long enough, which may be through a hop outside" {
  expect changes_by_newest([(:marsh, 0), (:lake, 1)]) == []
  expect changes_by_newest([(:marsh, 0), (:desert, 1), (:desert, 2)]) == []
  expect changes_by_newest([(:marsh, 0), (:desert, 1), (:lake, 2)])
    == [Change { at: 0, was: none, now: :entered }]
}

test "a departure waits until the absence is long enough" {
  stay: List<(Place, Size)> = [(:marsh, 0), (:marsh, 1), (:marsh, 2)]
  expect changes_by_newest(stay + [(:desert, 3), (:desert, 4)]) == []
  expect changes_by_newest(stay + [(:desert, 3), (:desert, 4), (:desert, 5)])
    == [Change { at: 3, was: none, now: :left }]
}

test "a visit that's too short has no entry and no departure" {
  expect changes_by_newest([(:marsh, 0), (:desert, 1), (:desert, 2), (:desert, 3)]) == []
}

test "a late position joins two visits" {
  first: List<(Place, Size)> = [(:marsh, 0), (:marsh, 1), (:marsh, 2)]
  second: List<(Place, Size)> = [(:marsh, 5), (:marsh, 6), (:marsh, 7)]
  expect changes_by_newest(first + [(:desert, 3), (:lake, 8), (:desert, 4)] + second)
    == [Change { at: 3, was: :left, now: none }, Change { at: 6, was: :entered, now: none }]
}

test "a late position undoes a visit, by making an absence in it count" {
  expect changes_by_newest([(:marsh, 0), (:desert, 1), (:desert, 2), (:desert, 4), (:marsh, 3)])
    == [Change { at: 0, was: :entered, now: none }]
}

test "other lengths change the crossings, though no position has changed sides" {
  track = track_of([(:marsh, 0), (:desert, 1), (:marsh, 2)])
  expect changes(track, view_of_first(3), view_of_first(3, lengths: two_minutes), 0, 3)
    == [Change { at: 1, was: :left, now: none }, Change { at: 2, was: :entered, now: none }]
}

test "a stay's evidence is found beyond any length of history that's still owed" {
  last = each(2, 63, 64, 65, 127, 128, 129, 300)
  track = track_of(List.filled_by(last + 1, at => (Place.marsh, at)))
  var progress = Progress.new()
  progress.fix_boundary(last)
  _ = progress.take_live(last + 1, 1)
  before = View { area: wetland, lengths: Flat(two_minutes), progress }
  _ = progress.take_history(1)
  expect changes(track, before, View { ..before, progress }, 0, 1)
    == [Change { at: 0, was: none, now: :entered }]
}

test "a stay's start is found before any length of history that's still owed" {
  last = each(2, 63, 64, 65, 127, 128, 129, 300)
  track = track_of(List.filled_by(last + 1, at => (Place.marsh, at)))
  before = view_of_first(1, lengths: two_minutes)
  var after = copy before
  after.progress.fix_boundary(last)
  _ = after.progress.take_live(last + 1, 1)
  expect changes(track, before, after, last, last + 1)
    == [Change { at: 0, was: none, now: :entered }]
}

test "a stay's evidence is found in the midst of owed history, if it was imported early" {
  early = each(2, 63, 64, 65, 127, 128, 299)
  stops: List<(Place, Size)> = List.filled_by(
    300,
    at => (Place.marsh, if at == early { 0 } else if at < early { at + 1 } else { at }),
  )
  before = view_of_first(1, lengths: two_minutes)
  expect changes(track_of(stops), before, view_of_first(2, lengths: two_minutes), 0, 1)
    == [Change { at: 0, was: none, now: :entered }]
}
