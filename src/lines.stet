// Lines with their newlines, since io's `each_line` doesn't say whether the last line had one.
import io
import system

pub const byte_order_mark = "\u{feff}"

// Where a line is. `source` is a file's name, or "standard input".
pub data Place { source: Text, number: Int }

pub Place is Shown {
  fn text(self) -> LogLine { "{system.unquoted_line(@source)}, line {@number}" }
}

pub fn for_each<E>(take input: io.Reader, handle: fn([u8], Place) fails E) {
  var place = Place { source: input.name, number: 0 }
  while input.fill(1) > 0 {
    place.number += 1
    size = buffer_line(edit input)
    line = input.buffered()[..size]
    handle(
      if place.number == 1 { line.strip_prefix(byte_order_mark) else line } else { line },
      place,
    )
    input.skip(size)
  }
}

// Buffers the next line, and returns its size.
fn buffer_line(edit input: io.Reader) -> Size {
  var searched = 0
  while input.fill(searched + 1) > searched {
    if input.buffered()[searched..].find('\n') is some(at) { return searched + at + 1 }
    searched = input.buffered().size
  }

  searched
}
