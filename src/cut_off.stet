// A read that's stopped as it writes leaves the start of a message, and the next read prints that
// message again from its first byte.

// Whether the first `size` bytes of `text` can be divided into starts of `message`.
spec fn divides(text: [u8], size: Int, message: [u8]) -> Bool {
  decreases max(size, 0)

  if size <= 0 or size > text.size { return size == 0 }
  any at in 0..size {
    message.starts_with(text[at..size]) and divides(text, at, message)
  }
}

// Returns whether `text` is nothing but starts of `message`, one after another.
pub fn is_only_starts(text: [u8], message: [u8]) -> Bool {
  claim result == divides(text, text.size, message)

  // A start can match for longer than it lasted, since the next one begins with a brace, which may
  // be what comes next in the message too. So every byte is tried as the beginning of one.
  var covered = 0
  for at in 0..text.size {
    invariant at <= covered <= text.size
    invariant every size in 0..=covered { divides(text, size, message) }
    invariant every from in 0..at, size in covered + 1..=text.size {
      not message.starts_with(text[from..size])
    }

    covered = max(covered, at + text[at..].common_prefix(message).size)
    if covered == at {
      proof stuck(text, text.size, message, at)
      return false
    }
  }

  true
}

// If no start reaches past the byte at `gap`, nothing longer than that can be divided.
proof fn stuck(text: [u8], size: Int, message: [u8], gap: Int) {
  require 0 <= gap < size <= text.size
  require every from in 0..=gap, to in gap + 1..=text.size {
    not message.starts_with(text[from..to])
  }

  claim not divides(text, size, message)
  decreases size

  prove every at in gap + 1..size { not divides(text, at, message) } by {
    stuck(text, at, message, gap)
  }
}
