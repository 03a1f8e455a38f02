// Lemmas about crossings.
part of crossings

// Walking along a sorted track finds just the crossings that `crossing_at` defines.
pub proof fn track_has_the_crossings(flock: Flock, view: View, index: Size, at: Size) {
  require flock.is_sorted()
  require index < flock.tracks.size and at < flock.tracks[index].entries.size

  spec track = flock.tracks[index].entries
  claim track[at].number < flock.arrivals.size
    and crossing(track, view, at) == crossing_at(flock.arrivals, view, track[at].number)

  looks_back(track, view, at)
}

proof fn looks_back(track: [Entry], view: View, at: Size) {
  require at <= track.size
  claim is_inside_before(track, view, at) == any last in 0..at {
    view.is_inside(track[last]) == true
      and every other in last + 1..at { not view.progress.has(track[other].number) }
  }

  if at > 0 { looks_back(track, view, at - 1) }
}
