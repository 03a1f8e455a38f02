import format { Flat }
import json
import ./lines { Place }
import ./message { compose }
import ./catalog { Catalog }
import ./position { Position }
import ./recount
import ./samples { Minimums, Region, Sample, Species, model_visits }
import ./sealed { Sealed }
import ./subscription { Subscription, Terms }
import ./transcript { NotAMessage, Refused, Transcript }
import ./visits_csv { as_csv }

type Few = Int where 1 <= it <= 4

data Wish {
  species: List<Species>,
  region: Region,
  minimums: Minimums = Minimums {},
  message_size: Few,
}

type Event = publish(List<Sample>) | change(Wish) | deliver(with_history: Bool)

fn Wish.terms(self) -> Terms {
  Terms {
    species: Set.of(@species).keys().map(species => Name(species.name)),
    area: Area.read(@region.box) else panic("that's an area"),
    lengths: Flat(@minimums.lengths()),
    capacity: 1,
    message_size: @message_size,
  }
}

// A hub with one subscription, and what its researcher has received.
type World {
  catalog: Catalog,
  subscription: Subscription,
  lines: List<Text> = [],
  received: List<Position> = [],
}

fn World.new(wish: Wish) -> World {
  World { catalog: Catalog.new(), subscription: Subscription.new(wish.terms(), Catalog.new()) }
}

fn World.publish(edit self, samples: [Sample]) {
  unknown = @catalog.unknown(samples.map(sample => sample.position()))
  @catalog.add_all(unknown)
}

fn World.deliver(edit self, with_history: Bool = true) -> Bool {
  step = @subscription.advance(@catalog, with_history) else return false

  // Each command finds the subscription as the last one saved it.
  saved = json.encode(Sealed(@subscription, @catalog))
  @subscription = json.decode_saved<Sealed>(saved).open_with(@catalog)
  sent = compose(step, @catalog.flock(step.species))
  @lines.push(sent.line())
  for at in sent.positions {
    @received.push(Position { species: sent.species, bird: at.bird, fix: at.fix() })
  }

  true
}

fn visits_in(all: [Text]) -> Text {
  var printed = Transcript.new()
  for index, line in all {
    printed.add(line, Place { source: "test", number: index + 1 })
  }

  as_csv(printed.visits())
}

test "every position comes once, and the notices add up to a fresh calculation" (
  first: Wish,
  events: List<Event>,
) {
  var world = World.new(first), wish = first, published = List<Sample>()
  for event in events {
    match event {
      :publish(samples) => {
        world.publish(samples)
        published.extend(samples)
      }
      :change(next) => {
        world.subscription.change(next.terms(), world.catalog)
        wish = next
      }
      :deliver(with_history) => _ = world.deliver(with_history)
    }

    _ = visits_in(world.lines)  // This fails unless entries and departures alternate even now.
  }

  while world.deliver() {}
  expect Set.of(world.received).size == world.received.size
  for sample in published {
    if wish.species.has(sample.species) { expect world.received.has(sample.position()) }
  }

  terms = wish.terms()
  expected = model_visits(published, wish.species, wish.region, wish.minimums)
  expect visits_in(world.lines) == expected
  expect as_csv(recount.of(world.catalog, terms.species, terms.area, terms.lengths.value))
    == expected
}

// One bird, so that its track is crowded. Its positions come singly or in small groups.
data Stop { minute: samples.Minute, place: samples.Place }
type Turn = publish(Stop) | change(Region, Minimums, Few) | deliver(with_history: Bool)

fn Stop.sample(self) -> Sample {
  Sample { species: :stork, bird: :a, minute: @minute, place: @place }
}

// Delivers a message if one is due, and checks the account against the positions received so far.
fn World.deliver_and_check(edit self, stops: [Stop], wish: Wish, with_history: Bool) -> Bool {
  had = copy @received
  if not @deliver(with_history) { return false }

  received = stops.map(stop => stop.sample()).filter(sample => @received.has(sample.position()))
  expect visits_in(@lines) == model_visits(received, [:stork], wish.region, wish.minimums)

  sent = json.decode<Message>(@lines[@lines.size - 1])
  is_newer = sent.positions.all(at => had.all(earlier => earlier.fix < at.fix()))
  if is_newer and sent.via is not :revision { expect sent.withdrawn == [] }
  true
}

test "after each message, the visits are those that count so far, and news withdraws nothing" (
  history: List<Stop>,
  minimums: Minimums,
  turns: List<Turn>,
) {
  var wish = Wish { species: [:stork], region: :wetland, minimums, message_size: 1 }
  var world = World.new(wish), stops = copy history
  if each(true, false) { stops.sort_by(stop => stop.minute) }
  world.publish(stops.map(stop => stop.sample()))
  world.subscription.change(wish.terms(), world.catalog)
  for turn in turns {
    match turn {
      :publish(stop) => {
        world.publish([stop.sample()])
        stops.push(stop)
      }
      :change(region, next, message_size) => {
        wish = Wish { ..wish, region, minimums: next, message_size }
        world.subscription.change(wish.terms(), world.catalog)
      }
      :deliver(with_history) => _ = world.deliver_and_check(stops, wish, with_history)
    }
  }

  while world.deliver_and_check(stops, wish, with_history: true) {}
  expect world.received.size == Set.of(stops).size
}

test "an account notices a gap or a stranger, and passes over a copy" {
  var world = World.new(Wish { species: [:stork], region: :wetland, message_size: 1 })
  sample = Sample { species: :stork, bird: :a, minute: 5, place: :marsh }
  world.publish([sample, Sample { ..sample, minute: 2 }])
  while world.deliver() {}
  [one, two] = world.lines else panic("two messages were sent")

  expect visits_in([one, one, two, one])
    == "species,bird,entered,left\nstork,a,1970-01-01T00:02:00.000Z,\n"
  expect visits_in([two]) fails Refused { why: :missing(1), .. }
  expect visits_in([one, one.replace("stork", "crane")]) fails Refused { why: :contradiction, .. }
  expect visits_in([one, two.replace("stork", "crane")]) fails Refused { why: :contradiction, .. }
  expect visits_in([one[..40]]) fails NotAMessage { .. }
}

test "an account refuses a notice that stands already, and crossings that don't alternate" {
  var world = World.new(Wish { species: [:stork], region: :wetland, message_size: 1 })
  sample = Sample { species: :stork, bird: :a, minute: 2, place: :marsh }
  world.publish([sample, Sample { ..sample, minute: 5, place: :desert }])
  while world.deliver() {}
  [entry, departure] = world.lines else panic("two messages were sent")

  expect visits_in([entry, entry.replace(`"number":1`, `"number":2`)]) fails Refused {
    why: :contradiction,
    ..,
  }

  expect visits_in([entry, departure.replace("left", "entered")]) fails :contradiction
  expect visits_in([entry.replace("entered", "left")]) fails :contradiction
  expect visits_in([entry, departure.replace(`"bird":"a"`, `"bird":"b"`)]) fails :contradiction
  expect visits_in([entry.replace(`"number":1`, `"number":0`)]) fails Refused {
    why: :contradiction,
    ..,
  }
}
