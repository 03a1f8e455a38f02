// An importer's input, which may be a file or a pipe that stays open for months.
import io
import tasks
import ./lines { byte_order_mark }
import ./position { Position }

// A batch is this much input, or what a pipe has brought within this time.
const batch_bytes = 1 << 20
const batch_time = 200ms

pub type Feed {
  reader: io.Reader,
  is_pipe: Bool,
  line_number: Int = 0,
  pub readonly rejected: Int = 0,
  pub readonly has_ended: Bool = false,
}

pub fn Feed.open(file: Path?) -> Feed {
  reader = io.reader_or_stdin(file)

  // A reader that fails to learn a file's size takes it for a pipe, so ask the disk itself.
  is_pipe = if file is some(path) { io.stat(path)?.kind != :file } else { reader.size() is none }
  Feed { reader, is_pipe }
}

// Whether none of these is at 0,0, which is what a tag reports when it can't see the satellites.
pub spec fn has_no_failed_fix(positions: [Position]) -> Bool {
  every given in positions { given.fix.lat != 0 or given.fix.lon != 0 }
}

// Returns the next positions, of which a quiet pipe has none. A bad line is reported and skipped,
// and a header that names other columns ends the input.
pub fn Feed.next_batch(edit self) -> List<Position> {
  claim if succeeds { has_no_failed_fix(result) }

  wanted = @reader.buffered().size + batch_bytes
  time_limit = if @is_pipe { batch_time } else { forever }
  @has_ended = tasks.limit_waits(time_limit, () => @reader.fill(wanted) < wanted) catch e {
    if not @is_pipe or e.reason is not :busy | :canceled { fail e }
    false
  }

  var batch = List<Position>()
  while @reader.buffered().find('\n') is some(end) {
    if not @take_line(end, edit batch) {
      @has_ended = true
      return batch
    }

    @reader.skip(1)
  }

  if @has_ended and not @reader.buffered().is_empty() {
    // If the station died as it wrote 13.25, or is still writing it, 13.2 would pass for a
    // position.
    @line_number += 1
    @reject("the input ended in the middle of a line")
  }

  batch
}

// Returns whether the lines after this one may be read.
fn Feed.take_line(edit self, size: Size, edit batch: List<Position>) -> Bool {
  claim result == position.parse never failed :other_header

  // A line that's understood is taken unless it's a failed fix, and no other line is.
  claim if last position.parse returned some(found) and has_no_failed_fix([found]) {
    batch == old batch + [found]
  } else {
    batch == old batch
  }

  // A failed fix counts as rejected, and so does a line that's bad in another way, but only once.
  claim if position.parse failed _
      or (last position.parse returned some(found) and not has_no_failed_fix([found])) {
    @rejected == old @rejected + 1
  } else {
    @rejected == old @rejected
  }

  @line_number += 1
  line = @reader.buffered()[..size]
  parsed = position.parse(line.strip_prefix(byte_order_mark) else line) catch problem {
    @reject(problem.message)
    if problem is :other_header { return false }
    none
  }

  // `position.parse` can't refuse a failed fix, since it also reads older archives that have some.
  if parsed is some(found) {
    if found.fix.lat == 0 and found.fix.lon == 0 {
      @reject("0,0 is a failed fix, not a position")
    } else {
      batch.push(found)
    }
  }

  @reader.skip(size)
  true
}

fn Feed.reject(edit self, why: LogLine) {
  Log.line("midflight: line {@line_number}: {why}")
  @rejected += 1
}
