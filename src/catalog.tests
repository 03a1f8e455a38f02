import ./samples { Sample, Species }

test "each position is kept once, numbered as it came and sorted by time" (
  batches: List<List<Sample>>,
  as_lines: Bool,
) {
  var catalog = Catalog.new(), model = List<Position>()
  for batch in batches {
    positions = batch.map(sample => sample.position())
    unknown = catalog.unknown(positions)
    if as_lines {
      catalog.add_lines(unknown.map(position => "{position.line()}\n").join(""))
    } else {
      catalog.add_all(unknown)
    }

    for position in positions { model.push_unique(position) }
  }

  for species in Species.all {
    flock = catalog.flock(species.name)
    expected = model.filter(position => position.species == species.name)
    expect flock.arrivals.map(arrival => (flock.tracks[arrival.track].bird, arrival.fix))
      == expected.map(position => (position.bird, position.fix))
    expect flock.tracks.sum(track => track.entries.size) == expected.size

    for track in flock.tracks {
      expect track.entries.map(entry => entry.fix).is_sorted()
      for entry in track.entries {
        expect expected[entry.number].bird == track.bird and expected[entry.number].fix == entry.fix
      }
    }
  }
}
