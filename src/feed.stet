// An importer's input, which may be a file or a pipe that stays open for months.
import io
import tasks
import ./lines { byte_order_mark }
import ./position { Position }
import ./version { Version }

// A batch is this much input, or what a pipe has brought within this time.
const batch_bytes = 1 << 20
const batch_time = 200ms

const stdin: Path = "/dev/stdin"

type Input = file(Version) | pipe(io.Reader)

// `unread` is the input that has come since the last whole line.
pub type Feed {
  input: Input,
  unread: List<u8> = [],
  line_number: Int = 0,
  pub readonly rejected: Int = 0,
  pub readonly has_ended: Bool = false,
}

pub fn Feed.open(path: Path?) -> Feed {
  Feed { input: if path is some(named) { input_from(io.open(named)) } else { standard_input() } }
}

fn input_from(take file: io.File, start: Size = 0) -> Input {
  if file.stat().kind is :file {
    :file(Version(file, start, batch_bytes))
  } else {
    :pipe(file.into_reader())
  }
}

fn standard_input() -> Input {
  if io.open_stdin() is some(file) { return input_from(file) }
  if io.stat(stdin)?.kind != :file { return :pipe(io.stdin()) }

  // A file that has been partly read, or is open for writing too, has to be opened afresh.
  start = standard_input_offset()
  while io.read_stdin_chunk() is not none {}  // Whoever shares it expects to find it used up.
  input_from(io.open(stdin), start)
}

fn standard_input_offset() -> Size {
  details = io.read_text("/proc/self/fdinfo/0")
  offset = details.words().get(1)?.to_int() else panic("fdinfo begins with pos: and a number")
  Size(offset)
}

// Adds a batch's worth of input to `bytes`, and returns whether that was the last.
fn Input.read_batch(edit self, edit bytes: List<u8>) -> Bool {
  match edit self {
    :file(version) => version.read_block(edit bytes)
    :pipe(reader) => {
      has_ended = tasks.limit_waits(
        batch_time,
        () => reader.fill(batch_bytes) < batch_bytes,
      ) catch io.Error { reason: :busy | :canceled, .. } {
        false
      }

      bytes.extend(reader.buffered())
      reader.skip(reader.buffered().size)
      has_ended
    }
  }
}

// Whether none of these is at 0,0, which is what a tag reports when it can't see the satellites.
pub spec fn has_no_failed_fix(positions: [Position]) -> Bool {
  every given in positions { given.fix.lat != 0 or given.fix.lon != 0 }
}

// Returns the next positions, of which a quiet pipe has none. A bad line is reported and skipped,
// and a header that names other columns ends the input.
pub fn Feed.next_batch(edit self) -> List<Position> {
  claim if succeeds { has_no_failed_fix(result) }

  var bytes = replace(edit @unread, [])
  @has_ended = @input.read_batch(edit bytes)

  var batch = List<Position>(), taken: Size = 0
  while bytes[taken..].find('\n') is some(size) {
    if not @take_line(bytes[taken..taken + size], edit batch) {
      @has_ended = true
      return batch
    }

    taken += size + 1
  }

  bytes.remove_range(0, taken)
  @unread = bytes
  if @has_ended and not @unread.is_empty() {
    // If the station died as it wrote 13.25, or is still writing it, 13.2 would pass for a
    // position.
    @line_number += 1
    @reject("the input ended in the middle of a line")
  }

  batch
}

// Returns whether the lines after this one may be read.
fn Feed.take_line(edit self, line: [u8], edit batch: List<Position>) -> Bool {
  claim result == position.parse never failed :other_header

  // A line that's understood is taken unless it's a failed fix, and no other line is.
  claim if last position.parse returned some(found) and has_no_failed_fix([found]) {
    batch == old batch + [found]
  } else {
    batch == old batch
  }

  // A failed fix counts as rejected, and so does a line that's bad in another way, but only once.
  claim if position.parse failed _
      or (last position.parse returned some(found) and not has_no_failed_fix([found])) {
    @rejected == old @rejected + 1
  } else {
    @rejected == old @rejected
  }

  @line_number += 1
  parsed = position.parse(line.strip_prefix(byte_order_mark) else line) catch problem {
    @reject(problem.message)
    if problem is :other_header { return false }
    none
  }

  // `position.parse` can't refuse a failed fix, since it also reads older archives that have some.
  if parsed is some(found) {
    if found.fix.lat == 0 and found.fix.lon == 0 {
      @reject("0,0 is a failed fix, not a position")
    } else {
      batch.push(found)
    }
  }

  true
}

fn Feed.reject(edit self, why: LogLine) {
  Log.line("midflight: line {@line_number}: {why}")
  @rejected += 1
}
