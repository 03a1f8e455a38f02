// The visits, calculated afresh from all the positions. This shares no calculation with `Account`,
// so that each is a check on the other.
import ./area { Area }
import ./catalog { Catalog, Entry, Track }
import ./lengths { Lengths }
import ./position { Name }
import ./visits { Visit, ends_visit, is_away, is_inside, is_stay }

// Returns the visits in order of species, bird and time.
pub fn of(catalog: Catalog, all_species: [Name], area: Area, lengths: Lengths) -> List<Visit> {
  claim every visit: Visit {
    result.has(visit)
      == (all_species.has(visit.species)
        and visit.is_real(catalog.flock(visit.species), area, lengths))
  }

  var visits = List<Visit>()
  for done, species in all_species {
    invariant every visit: Visit {
      visits.has(visit)
        == (all_species[..done].has(visit.species)
          and visit.is_real(catalog.flock(visit.species), area, lengths))
    }

    spec earlier = visits
    tracks = catalog.flock(species).tracks
    for index, track in tracks {
      invariant every visit: Visit {
        visits.has(visit)
          == (earlier.has(visit)
            or (visit.species == species and any other in tracks[..index] {
              other.bird == visit.bird and visit.is_stay_on(other.entries, area, lengths)
            }))
      }

      visits.append(visits_along(species, track, area, lengths))
    }
  }

  visits.sort_by(visit => (visit.species[..], visit.bird[..]))
  visits
}

fn visits_along(species: Name, track: Track, area: Area, lengths: Lengths) -> List<Visit> {
  proved require catalog.is_rising(track.entries)
  claim every visit: Visit {
    result.has(visit)
      == (visit.species == species
        and visit.bird == track.bird
        and visit.is_stay_on(track.entries, area, lengths))
  }

  // A visit that's under way has its positions inside among `from..to`, the first and last
  // included.
  entries = track.entries
  var visits = List<Visit>(), from = 0, to = 0
  for at in 0..entries.size + 1 {
    invariant 0 <= from <= to <= min(at, entries.size)
    invariant every other in to..at { not is_inside(entries, area, other) }
    invariant if from < to {
      at <= entries.size
        and is_inside(entries, area, from)
        and is_inside(entries, area, to - 1)
        and is_away(entries, area, lengths, from)
        and (every other in from..to { not ends_visit(entries, area, lengths, other) })
        and every other in to..at {
          not lengths.is_absence(entries[to].fix.time, entries[other].fix.time)
        }
    } else {
      at > entries.size or is_away(entries, area, lengths, at)
    }

    invariant every visit: Visit {
      visits.has(visit)
        == (visit.species == species
          and visit.bird == track.bird
          and any end in 0..=entries.size, start in 0..min(from, end) {
            is_stay(entries, area, lengths, start, end)
              and visit.entered == entries[start].fix.time
              and visit.left == entries.get(end)?.fix.time
          })
    }

    next = entries.get(at)
    if next is some(entry) and area.contains(entry.fix) {
      if from == to { from = at }
      to = at + 1
      continue
    }

    if from == to { continue }
    if next is some(entry) and not lengths.is_absence(entries[to].fix.time, entry.fix.time) {
      continue
    }

    spec end = if next is none { entries.size } else { to }
    proof is_the_only_stay(entries, area, lengths, from, to, end)
    entered = entries[from].fix.time
    if lengths.is_stay(entered, entries[to - 1].fix.time) {
      left = if next is none { none } else { entries[to].fix.time }
      visits.push(Visit { species, bird: track.bird, entered, left })
    }

    from = to
  }

  visits
}

// Of the visits that could begin among a whole visit's positions inside, `from..to`, just that one
// may count.
proof fn is_the_only_stay(
  track: [Entry],
  area: Area,
  lengths: Lengths,
  from: Size,
  to: Size,
  end: Size,
) {
  require catalog.is_rising(track) and from < to <= end <= track.size
  require is_inside(track, area, from)
    and is_inside(track, area, to - 1)
    and is_away(track, area, lengths, from)
  require every at in to..end { not is_inside(track, area, at) }
  require every at in from..end { not ends_visit(track, area, lengths, at) }
  require end == track.size or ends_visit(track, area, lengths, end)
  claim every start in from..to, other_end in start..=track.size {
    is_stay(track, area, lengths, start, other_end)
      == (start == from
        and other_end == end
        and lengths.is_stay(track[from].fix.time, track[to - 1].fix.time))
  }
}
