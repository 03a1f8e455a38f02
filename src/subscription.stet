// A subscription: what the researcher asked for, what they've had, and what they get next. All of
// it is saved as one file, so terms and their boundary take effect together.
import format { Flat }
import json { Json }
import ./area { Area }
import ./broken { Broken }
import ./catalog { Catalog }
import ./crossings { View }
import ./lengths { Lengths }
import ./position { Name }
import ./progress { Progress, Span, is_taken }

pub type Count = Int where it >= 1

pub data Terms is Json {
  species: List<Name>,
  area: Area,
  lengths: Flat<Lengths> = Flat(Lengths {}),
  capacity: Count,      // how many messages the inbox may hold
  message_size: Count,  // how many positions a message may hold
}

// `sent` is the number of the last message. `views` has what those messages have said of each
// species. One that's dropped keeps its view, so that taking it up again repeats nothing.
pub type Subscription { pub readonly terms: Terms, pub readonly sent: Size, views: Map<Name, View> }
  claim every species in @terms.species { @views.has(species) }

pub Subscription is Json

// Why a message is sent. A revision has no positions, and corrects the notices after a change.
pub type Via = history | live | revision
pub Via is Json

// One message's worth of work, which takes a species from one view to the next.
pub type Step {
  pub readonly number: Size,
  pub readonly via: Via,
  pub readonly species: Name,
  pub readonly span: Span?,
  pub readonly before: View,
  pub readonly after: View,
}
  // The views differ by exactly the span's positions, or if it's a revision, by the area or the
  // lengths alone.
  claim is_taken(@before.progress, @after.progress, @span)
  claim (@span is none) == (@via is :revision)
  claim (@span is none) == (@before.area != @after.area or @before.lengths != @after.lengths)

pub fn Subscription.new(terms: Terms, catalog: Catalog) -> Subscription {
  claim every species: Name, number: Size { not result.has(species, number) }

  var subscription = Subscription { terms: Terms { ..terms, species: [] }, sent: 0, views: Map() }
  subscription.change(terms, catalog)
  subscription
}

// What the messages have said of a species, if it has ever been subscribed to.
pub spec fn Subscription.view(self, species: Name) -> View? { @views.get(species) }

// Whether a position has been delivered.
spec fn Subscription.has(self, species: Name, number: Size) -> Bool {
  @views.get(species) is some(view) and view.progress.has(number)
}

// Takes on new terms, with a boundary at the catalog's end.
pub fn Subscription.change(edit self, terms: Terms, catalog: Catalog) {
  // No change makes a position count as delivered, or has one delivered again.
  claim every species: Name, number: Size {
    @has(species, number) == (old self).has(species, number)
  }

  claim @sent == old @sent and @terms == terms

  for species in terms.species {
    first_view = View { area: terms.area, lengths: terms.lengths, progress: Progress.new() }
    edit view = @views.get_or_insert(species, first_view)
    view.progress.fix_boundary(catalog.count(species))
  }

  @terms = terms
}

// Returns the area that a species' notices should be about. A species that's dropped has none.
fn Terms.area_for(self, species: Name) -> Area? {
  if @species.has(species) { @area } else { none }
}

fn Terms.lengths_for(self, species: Name) -> Flat<Lengths> {
  if @species.has(species) { @lengths } else { Flat(Lengths {}) }
}

// Whether a species' notices are judged by these terms, so that it needs no revision.
fn Terms.agrees_with(self, species: Name, view: View) -> Bool {
  claim result
    == if @species.has(species) {
      view.area == @area and view.lengths == @lengths
    } else {
      view.area is none and view.lengths.value == Lengths { min_stay: 0, min_absence: 0 }
    }

  view.area == @area_for(species) and view.lengths == @lengths_for(species)
}

// Only a damaged file counts so many messages. It mustn't panic an importer that others rely on.
pub data OutOfNumbers {}

pub OutOfNumbers is Shown {
  fn text(self) -> LogLine { "its messages have run out of numbers" }
}

// Whether every notice is judged by the current terms, and every position of the species has been
// delivered. Without `with_history`, it's about just the live positions.
pub spec fn Subscription.has_had_all(self, catalog: Catalog, with_history: Bool) -> Bool {
  (every species, view in @views { @terms.agrees_with(species, view) })
    and every species in @terms.species {
      is_up_to_date(@views[species].progress, catalog.count(species), with_history)
    }
}

spec fn is_up_to_date(progress: Progress, count: Int, with_history: Bool) -> Bool {
  progress.next_live >= count and (not with_history or progress.owed_history.is_empty())
}

// Returns the next step, and counts it as sent. A revision comes first, so that nothing is judged
// by terms that are out of date.
pub fn Subscription.advance(edit self, catalog: Catalog, with_history: Bool) -> Step? {
  // A step's positions hadn't been delivered before, and no others count as delivered by it.
  claim every species: Name, number: Size {
    if succeeds
        and result is some(step)
        and step.species == species
        and step.span is some(span)
        and span.has(number) {
      not (old self).has(species, number) and @has(species, number)
    } else {
      @has(species, number) == (old self).has(species, number)
    }
  }

  claim if succeeds and result is some(step) {
    step.number == @sent == old @sent + 1
  } else {
    @sent == old @sent
  }

  // A step leads from what had been said of its species to what has now, and changes nothing else.
  claim @terms == old @terms
  claim every species: Name {
    if succeeds and result is some(step) and step.species == species {
      (old @views).get(species) == step.before and @views.get(species) == step.after
    } else {
      @views.get(species) == (old @views).get(species)
    }
  }

  // It's judged by the area and the lengths that were asked for, and has only positions that exist
  // and were asked for.
  claim if succeeds and result is some(step) {
    @terms.agrees_with(step.species, step.after)
      and if step.span is some(span) {
        @terms.species.has(step.species)
          and span.to - span.from <= @terms.message_size
          and span.to <= max(step.before.progress.next_live, catalog.count(step.species))
      }
  }

  // There's a step whenever anything is owed.
  claim if succeeds {
    (result is none) == (old self).has_had_all(catalog, with_history)
  }

  claim if fails { Size.of(old @sent + 1) is none }

  (species, via) = try @next_due(catalog, with_history)
  @sent = Size.of(@sent + 1) else fail OutOfNumbers {}
  edit view = @views.get(species) else panic("what's due has a view")
  before = copy view
  span = match via {
    :history => view.progress.take_history(@terms.message_size)
    :live => view.progress.take_live(catalog.count(species), @terms.message_size)
    :revision => {
      view.area = @terms.area_for(species)
      view.lengths = @terms.lengths_for(species)
      none
    }
  }

  Step { number: @sent, via, species, span, before, after: view }
}

// Returns whether there's anything for an importer to deliver.
pub fn Subscription.has_live_due(self, catalog: Catalog) -> Bool {
  claim result == not @has_had_all(catalog, with_history: false)

  @next_due(catalog, with_history: false) is not none
}

fn Subscription.next_due(self, catalog: Catalog, with_history: Bool) -> (Name, Via)? {
  claim if not with_history { result is not some((_, :history)) }
  claim (result is none) == @has_had_all(catalog, with_history)
  claim if result is some((species, via)) {
    @views.get(species) is some(view)
      and if via is :revision {
        not @terms.agrees_with(species, view)
      } else {
        @terms.agrees_with(species, view)
          and @terms.species.has(species)
          and if via is :history {
            not view.progress.owed_history.is_empty()
          } else {
            view.progress.next_live < catalog.count(species)
          }
      }
  }

  for species, view in @views {
    invariant every done, seen in @views { _rest.has(done) or @terms.agrees_with(done, seen) }

    if not @terms.agrees_with(species, view) { return (species, :revision) }
  }

  // The species take turns, so that a busy one can't keep another out of a small inbox.
  count = @terms.species.size
  for turn in 0..count {
    invariant every at, done in @terms.species {
      (at - @sent % count + if at < @sent % count { count } else { 0 }) >= turn
        or is_up_to_date(@views[done].progress, catalog.count(done), with_history)
    }

    // The invariant counts from the first species' turn, and passes the list's end at most once.
    proof wraps_once(@sent, turn, count)
    species = @terms.species[(@sent + turn) % count]
    progress = @views[species].progress
    if with_history and not progress.owed_history.is_empty() { return (species, :history) }
    if progress.next_live < catalog.count(species) { return (species, :live) }
  }

  none
}

proof fn wraps_once(start: Size, turn: Size, count: Size) {
  require turn < count

  spec unwrapped = start % count + turn
  claim (start + turn) % count == if unwrapped < count { unwrapped } else { unwrapped - count }
}

// What a subscription is still owed: so many positions of each kind, and so many revisions.
pub data Backlog { history: Int = 0, live: Int = 0, revisions: Int = 0 }

pub fn Backlog.is_empty(self) -> Bool { self == Backlog {} }

// Returns a checksum for each species, of the positions that have been delivered or are owed as
// history. One that's dropped counts too, since it may be taken up again.
pub fn Subscription.checksums_in(self, catalog: Catalog) -> Map<Name, u32> {
  claim succeeds
    == every species, view in @views { view.progress.next_live <= catalog.count(species) }

  claim if succeeds {
    every species: Name {
      result.get(species)
        == if @view(species) is some(view) {
          catalog.checksum(species, view.progress.next_live)
        } else {
          none
        }
    }
  }

  var checksums = Map<Name, u32>()
  for species, view in @views {
    checksums[species] =
      catalog.checksum(species, view.progress.next_live) else fail Broken.mismatch
  }

  checksums
}

// The catalog must have been read after the subscription was.
pub fn Subscription.backlog(self, catalog: Catalog) -> Backlog {
  // It never passes for up to date while a position is missing.
  claim if succeeds and result.is_empty() {
    every species in @terms.species {
      every number in 0..catalog.count(species) { @has(species, number) }
    }
  }

  // It's empty just when no step is left to take.
  claim if succeeds {
    result.is_empty() == @has_had_all(catalog, with_history: true)
  }

  var backlog = Backlog {}
  for species, view in @views {
    invariant backlog.history >= 0 and backlog.live >= 0
    invariant if backlog.history == 0 and backlog.live == 0 {
      every done in @terms.species {
        _rest.has(done)
          or (@views[done].progress.owed_history.is_empty()
            and @views[done].progress.next_live == catalog.count(done))
      }
    }

    invariant backlog.revisions >= 0
    invariant backlog.is_empty() == every done, seen in @views {
      _rest.has(done)
        or (@terms.agrees_with(done, seen)
          and (not @terms.species.has(done)
            or is_up_to_date(seen.progress, catalog.count(done), true)))
    }

    count = catalog.count(species)
    if view.progress.next_live > count { fail Broken.mismatch }
    if not @terms.agrees_with(species, view) { backlog.revisions += 1 }
    if @terms.species.has(species) {
      backlog.history += view.progress.history_size()
      backlog.live += count - view.progress.next_live
    }
  }

  backlog
}
