// Lines with their newlines, since io's `each_line` doesn't say whether the last line had one.
import io

pub const byte_order_mark = "\u{feff}"

pub fn for_each<E>(take input: io.Reader, handle: fn([u8]) fails E) {
  while input.fill(1) > 0 {
    size = buffer_line(edit input)
    line = input.buffered()[..size]
    handle(if input.position() == 0 { line.strip_prefix(byte_order_mark) else line } else { line })
    input.skip(size)
  }
}

// Buffers the next line, and returns its size.
fn buffer_line(edit input: io.Reader) -> Size {
  var searched = 0
  while input.fill(searched + 1) > searched {
    if input.buffered()[searched..].find('\n') is some(at) { return searched + at + 1 }
    searched = input.buffered().size
  }

  searched
}
