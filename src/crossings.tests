import ./samples { Place, fix_at }

const wetland = Area { south: 50, west: 10, north: 55, east: 15 }

// Each stop is a place, and the number that its position got when it was imported.
fn track_of(stops: [(Place, Size)]) -> List<Entry> {
  List.filled_by(stops.size, at => Entry { fix: fix_at(at, stops[at].0), number: stops[at].1 })
}

fn view_of_first(count: Size, area: Area? = wetland) -> View {
  var progress = Progress.new()
  _ = progress.take_live(count, 100)
  View { area, progress }
}

test "a bird that's first seen inside has entered" {
  track = track_of([(:marsh, 0), (:lake, 1), (:desert, 2), (:desert, 3)])
  expect changes(track, view_of_first(0), view_of_first(4), 0, 4)
    == [Change { at: 0, was: none, now: :entered }, Change { at: 2, was: none, now: :left }]
}

test "a late position moves an entry earlier, past one that's still to come" {
  track = track_of([(:desert, 0), (:marsh, 2), (:desert, 3), (:marsh, 1)])
  expect changes(track, view_of_first(2), view_of_first(3), 1, 2)
    == [Change { at: 1, was: none, now: :entered }, Change { at: 3, was: :entered, now: none }]
}

test "a late position splits a visit in two" {
  track = track_of([(:marsh, 0), (:desert, 2), (:marsh, 1)])
  expect changes(track, view_of_first(2), view_of_first(3), 1, 2)
    == [Change { at: 1, was: none, now: :left }, Change { at: 2, was: none, now: :entered }]
}

test "another area can turn a departure into an entry" {
  track = track_of([(:marsh, 0), (:desert, 1)])
  sahara = Area { south: 20, west: 0, north: 30, east: 20 }
  expect changes(track, view_of_first(2), view_of_first(2, sahara), 0, 2)
    == [Change { at: 0, was: :entered, now: none }, Change { at: 1, was: :left, now: :entered }]
}
