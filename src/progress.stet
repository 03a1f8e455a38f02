// Which of one species' positions a subscription has had, by their numbers in the catalog.
//
// A boundary splits what's still owed in two. Positions before it are history, which the subscriber
// fills in, and those after it are live, which importers deliver. Each part advances on its own.
import json { Json }

// The numbers from `from` up to, but not including, `to`.
pub data Span is Json { from: Size, to: Size } where from < to

pub fn Span.has(self, number: Int) -> Bool { @from <= number < @to }

// Every position before `next_live` has been delivered, apart from those in `owed_history`.
pub type Progress { pub readonly next_live: Size, pub readonly owed_history: List<Span> }
  claim every span in @owed_history { span.to <= @next_live }
  // allow(slow-guard): each change of the subscription adds at most one span.
  claim every i in 0..@owed_history.size {
    every j in 0..i { @owed_history[j].to <= @owed_history[i].from }
  }

pub Progress is Json

pub fn Progress.new() -> Progress {
  claim every number: Size { not result.has(number) }

  Progress { next_live: 0, owed_history: [] }
}

// Returns whether a position has been delivered.
pub fn Progress.has(self, number: Size) -> Bool {
  number < @next_live and not @owed_history.any(span => span.has(number))
}

// Returns true only if no position from `lowest` to `highest` has been delivered.
pub fn Progress.is_owed_all(self, lowest: Size, highest: Size) -> Bool {
  claim if result {
    every number in lowest..=highest { not @has(number) }
  }

  lowest >= @next_live or @owed_history.any(span => span.has(lowest) and span.has(highest))
}

// Makes history of whatever is still owed of the first `count` positions.
pub fn Progress.fix_boundary(edit self, count: Size) {
  // A boundary neither skips a position nor has one sent again.
  claim every number: Size { @has(number) == (old self).has(number) }
  claim @next_live == max(old @next_live, count)

  if @next_live < count {
    @owed_history.push(Span { from: @next_live, to: count })
    @next_live = count
  }
}

// Returns the next history to deliver, at most `limit` positions, and counts it as delivered.
pub fn Progress.take_history(edit self, limit: Int) -> Span? {
  require limit > 0
  claim is_taken(old self, self, result)
  claim (result is none) == (old @owed_history).is_empty()
  claim if result is some(span) { span.to <= old @next_live and span.to - span.from <= limit }
  claim @next_live == old @next_live

  Span { from, to } = @owed_history.first() else return none
  if to - from <= limit { return @owed_history.remove(0) }
  @owed_history[0] = Span { from: from + limit, to }
  Span { from, to: from + limit }
}

// Does the same for the live positions, when the species has `count` in all.
pub fn Progress.take_live(edit self, count: Size, limit: Int) -> Span? {
  require limit > 0
  claim is_taken(old self, self, result)
  claim (result is none) == (count <= old @next_live)
  claim if result is some(span) { span.to <= count and span.to - span.from <= limit }
  claim @owed_history == old @owed_history

  if count <= @next_live { return none }
  span = Span { from: @next_live, to: @next_live + min(count - @next_live, limit) }
  @next_live = span.to
  span
}

// Exactly once: nothing in `taken` had been delivered before, and nothing else counts as newly
// delivered after.
pub spec fn is_taken(before: Progress, after: Progress, taken: Span?) -> Bool {
  every number: Size {
    if taken is some(span) and span.from <= number < span.to {
      not before.has(number) and after.has(number)
    } else {
      after.has(number) == before.has(number)
    }
  }
}

// Returns how many positions of history are still owed.
pub fn Progress.history_size(self) -> Int {
  claim result >= 0 and (result == 0) == @owed_history.is_empty()

  @owed_history.sum(span => span.to - span.from)
}
