import ./samples { Minimums, Region, Sample, Species, model_visits }
import ./visits_csv { as_csv }

test "a recount finds the visits that count" (
  samples: List<Sample>,
  all_species: List<Species>,
  region: Region,
  minimums: Minimums,
) {
  var published = Catalog.new()
  published.add_all(published.unknown(samples.map(sample => sample.position())))
  names = Set.of(all_species).keys().map(species => Name(species.name))
  area = Area.read(region.box) else panic("that's an area")
  expect as_csv(of(published, names, area, minimums.lengths()))
    == model_visits(samples, all_species, region, minimums)
}
