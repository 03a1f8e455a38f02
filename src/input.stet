// An importer's input, which may be a file or a pipe that stays open for months.
import io
import tasks
import ./station_file { StationFile }

// A batch is this much input, or what a pipe has brought within this time.
pub const batch_bytes = 1 << 20
const batch_time = 200ms

const stdin: Path = "/dev/stdin"

pub type Input = file(StationFile) | pipe(io.Reader)

// What to do after a piece of the input.
pub type Next = go_on | stop

// Opens standard input if there's no path.
pub fn Input.open(path: Path?) -> Input {
  if path is some(named) { from_file(io.open(named)) } else { standard_input() }
}

fn from_file(take file: io.File, start: Size = 0) -> Input {
  if file.stat().kind is :file {
    :file(StationFile(file, start, batch_bytes))
  } else {
    :pipe(file.into_reader())
  }
}

fn standard_input() -> Input {
  if io.open_stdin() is some(file) { return from_file(file) }
  if io.stat(stdin)?.kind != :file { return :pipe(io.stdin()) }

  // A file that has been partly read, or is open for writing too, has to be opened afresh.
  start = standard_input_offset()
  while io.read_stdin_chunk() is not none {}  // Whoever shares it expects to find it used up.
  from_file(io.open(stdin), start)
}

fn standard_input_offset() -> Size {
  details = io.read_text("/proc/self/fdinfo/0")
  offset = details.words().get(1)?.to_int() else panic("fdinfo begins with pos: and a number")
  Size(offset)
}

// Adds a batch's worth of input to `bytes`.
pub fn Input.read_batch(edit self, edit bytes: List<u8>) -> Next {
  has_ended = match edit self {
    :file(file) => {
      file.read_block(edit bytes)
      file.has_ended()
    }
    :pipe(reader) => {
      is_closed = tasks.limit_waits(
        batch_time,
        () => reader.fill(batch_bytes) < batch_bytes,
      ) catch io.Error { reason: :busy | :canceled, .. } {
        false
      }

      bytes.extend(reader.buffered())
      reader.skip(reader.buffered().size)
      is_closed
    }
  }

  if has_ended { :stop } else { :go_on }
}
