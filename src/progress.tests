type Few = Int where 1 <= it <= 4
type Step = publish(Few) | fix_boundary | history(Few) | live(Few)

fn note(edit delivered: List<Int>, taken: Span?) -> Bool {
  span = taken else return false
  for number in span.from..span.to { delivered.push(number) }
  true
}

test "history and live delivery meet with no gap and no repeat" (steps: List<Step>) {
  var progress = Progress.new(), count = 0, delivered = List<Int>()
  for step in steps {
    match step {
      :publish(more) => count += more
      :fix_boundary => progress.fix_boundary(count)
      :history(limit) => _ = note(edit delivered, progress.take_history(limit))
      :live(limit) => _ = note(edit delivered, progress.take_live(count, limit))
    }

    expect delivered.size + progress.history_size() == progress.next_live
  }

  while note(edit delivered, progress.take_history(2) else progress.take_live(count, 2)) {}
  expect delivered.sorted() == List.filled_by(count, number => number)
}

test "saved progress that would deliver a position twice is refused" {
  history = each(`[{"from":0,"to":3},{"from":2,"to":4}]`, `[{"from":3,"to":6}]`)
  expect json.try_decode<Progress>("\{\"next_live\":5,\"owed_history\":{history}}") is none
}
