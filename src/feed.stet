// Judges the lines of an importer's input, and gathers the positions among them into batches.
import ./input { Input, Next }
import ./lines { byte_order_mark }
import ./position { Position }

// `unread` is the input that has come since the last whole line.
pub type Feed {
  input: Input,
  unread: List<u8> = [],
  line_number: Int = 0,
  pub readonly rejected: Int = 0,
  pub readonly has_ended: Bool = false,
}

pub fn Feed.new(take input: Input) -> Feed { Feed { input } }

// Whether none of these is at 0,0, which is what a tag reports when it can't see the satellites.
pub spec fn has_no_failed_fix(positions: [Position]) -> Bool {
  every given in positions { given.fix.lat != 0 or given.fix.lon != 0 }
}

// Returns the next positions, of which a quiet pipe has none. A bad line is reported and skipped,
// and a header that names other columns ends the input.
pub fn Feed.next_batch(edit self) -> List<Position> {
  claim if succeeds { has_no_failed_fix(result) }

  var bytes = replace(edit @unread, [])
  @has_ended = @input.read_batch(edit bytes) is :stop

  var batch = List<Position>(), taken: Size = 0
  while bytes[taken..].find('\n') is some(size) {
    if @take_line(bytes[taken..taken + size], edit batch) is :stop {
      @has_ended = true
      return batch
    }

    taken += size + 1
  }

  bytes.remove_range(0, taken)
  @unread = bytes
  if @has_ended and not @unread.is_empty() {
    // If the station died as it wrote 13.25, or is still writing it, 13.2 would pass for a
    // position.
    @line_number += 1
    @reject("the input ended in the middle of a line")
  }

  batch
}

fn Feed.take_line(edit self, line: [u8], edit batch: List<Position>) -> Next {
  claim (result is :go_on) == position.parse never failed :other_header

  // A line that's understood is taken unless it's a failed fix, and no other line is.
  claim if last position.parse returned some(found) and has_no_failed_fix([found]) {
    batch == old batch + [found]
  } else {
    batch == old batch
  }

  // A failed fix counts as rejected, and so does a line that's bad in another way, but only once.
  claim if position.parse failed _
      or (last position.parse returned some(found) and not has_no_failed_fix([found])) {
    @rejected == old @rejected + 1
  } else {
    @rejected == old @rejected
  }

  @line_number += 1
  parsed = position.parse(line.strip_prefix(byte_order_mark) else line) catch problem {
    @reject(problem.message)
    if problem is :other_header { return :stop }
    none
  }

  // `position.parse` can't refuse a failed fix, since it also reads older archives that have some.
  if parsed is some(found) {
    if found.fix.lat == 0 and found.fix.lon == 0 {
      @reject("0,0 is a failed fix, not a position")
    } else {
      batch.push(found)
    }
  }

  :go_on
}

fn Feed.reject(edit self, why: LogLine) {
  Log.line("midflight: line {@line_number}: {why}")
  @rejected += 1
}
