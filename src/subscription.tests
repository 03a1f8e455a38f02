import ./position { Position }
import ./samples { fix_at }

const wetland = Area { south: 50, west: 10, north: 55, east: 15 }
const storks = Terms { species: ["stork"], area: wetland, capacity: 9, message_size: 2 }

fn Catalog.grow(edit self, species: Name, more: Int) {
  first = @count(species)
  @add_all(List.filled_by(more, at => Position {
    species,
    bird: "a",
    fix: fix_at(first + at, :marsh),
  }))
}

// Takes every step that's due, and describes them.
fn Subscription.drain(edit self, catalog: Catalog, with_history: Bool = true) -> Text {
  var steps = List<Text>()
  while @advance(catalog, with_history) is some(step) {
    numbers = if step.span is some(span) { " {span.from}..{span.to}" } else { "" }
    steps.push("{step.via} {step.species}{numbers}")
  }

  steps.join(", ")
}

test "live delivery starts at the boundary, and needn't wait for history" {
  var catalog = Catalog.new()
  catalog.grow("stork", 3)
  var subscription = Subscription.new(storks, catalog)
  catalog.grow("stork", 1)
  catalog.grow("crane", 1)

  expect subscription.backlog(catalog) == Backlog { history: 3, live: 1 }
  expect subscription.drain(catalog, with_history: false) == "live stork 3..4"
  expect subscription.drain(catalog) == "history stork 0..2, history stork 2..3"
  expect subscription.backlog(catalog).is_empty()
}

test "a species that's dropped and taken up again gets only what it missed" {
  var catalog = Catalog.new()
  catalog.grow("stork", 2)
  var subscription = Subscription.new(storks, catalog)
  _ = subscription.drain(catalog)

  subscription.change(Terms { ..storks, species: ["crane"] }, catalog)
  catalog.grow("stork", 1)
  expect subscription.backlog(catalog) == Backlog { revisions: 1 }
  expect subscription.drain(catalog) == "revision stork"

  subscription.change(storks, catalog)
  expect subscription.drain(catalog) == "revision stork, revision crane, history stork 2..3"
}

test "a change of lengths is one revision for each subscribed species, with or without the area" {
  var catalog = Catalog.new()
  catalog.grow("stork", 2)
  var subscription = Subscription.new(Terms { ..storks, species: ["goose"] }, catalog)
  both = Terms { ..storks, species: ["stork", "crane"] }
  subscription.change(both, catalog)
  _ = subscription.drain(catalog)

  (min_stay, min_absence) = each((60, 0), (0, 60), (60, 60))
  area = each(wetland, Area { ..wetland, north: 60 })
  changed = Terms { ..both, area, lengths: Flat(Lengths { min_stay, min_absence }) }
  subscription.change(changed, catalog)
  expect subscription.backlog(catalog) == Backlog { revisions: 2 }
  expect subscription.drain(catalog, with_history: false) == "revision stork, revision crane"

  subscription.change(changed, catalog)
  expect subscription.drain(catalog) == ""
}

test "a subscription's species take turns at its messages" {
  var catalog = Catalog.new()
  var subscription = Subscription.new(Terms { ..storks, species: ["stork", "crane"] }, catalog)
  catalog.grow("stork", 4)
  catalog.grow("crane", 1)
  expect subscription.drain(catalog) == "live stork 0..2, live crane 0..1, live stork 2..4"
}

test "an archive that has shrunk is noticed" {
  var catalog = Catalog.new()
  catalog.grow("stork", 1)
  expect Subscription.new(storks, catalog).backlog(Catalog.new()) fails Broken.mismatch
}
