// The folder where a researcher finds messages, and removes them once they're read.
import io

// This empty file is in an inbox that's full, or that lacks something which it's owed.
const marker = "BEHIND"

pub type Inbox { folder: io.Folder }

pub fn Inbox.new(take folder: io.Folder) -> Inbox { Inbox { folder } }

fn file_name(number: Size) -> Text { "{number.zero_pad(12)}.json" }

// A message waits in the inbox itself, so that it has its space on that disk before it counts as
// sent, and so that it appears by one atomic rename.
fn staged_name(number: Size) -> Text { ".{number.zero_pad(12)}.staged" }

// Returns the numbers of the messages that are here, in order. Other files are ignored.
pub fn Inbox.unread(self) -> List<Size> {
  @folder.list_names()
    .filter_map(name => {
      number = try Size.of(try (try name.strip_suffix(".json")).parse_digits(10))
      if name == file_name(number) { number } else { none }
    })
    .sorted()
}

// Like `unread`, while others may be delivering. A listing can miss a file that appears during it,
// and yet have a later one. Whatever came before the first listing's last is sure to be in the
// second.
pub fn Inbox.unread_without_gaps(self) -> List<Size> {
  last = @unread().last() else return []
  @unread().filter(number => number <= last)
}

pub fn Inbox.read(self, number: Size) -> List<u8> { @folder.read(file_name(number)) }

pub fn Inbox.remove(self, number: Size) { @folder.remove(file_name(number)) }

// Makes earlier removals durable, in case the process that made them was killed before it had.
pub fn Inbox.sync(self) { @folder.sync() }

pub data BeingRead {}

pub BeingRead is Shown {
  fn text(self) -> LogLine { "another process is reading this inbox" }
}

// Keeps out other readers, who would each get part of the account. Deliveries go on meanwhile.
pub fn Inbox.lock_for_reading(self) -> io.Lock {
  @folder.lock(0s) catch io.Error { reason: :busy, .. } { fail BeingRead {} }
}

// Writes a message durably, under a hidden name.
pub fn Inbox.stage(self, number: Size, line: Str) { @folder.save(staged_name(number), line) }

pub fn Inbox.is_staged(self, number: Size) -> Bool { @folder.exists(staged_name(number)) }

pub fn Inbox.reveal_staged(self, number: Size) {
  @folder.rename(staged_name(number), file_name(number))
}

pub fn Inbox.is_marked_behind(self) -> Bool { @folder.exists(marker) }

pub fn Inbox.mark_behind(self) {
  claim if succeeds {
    io.Folder.exists(_, marker) returned true or io.Folder.open_to_write(_, marker) returned _
  }

  if not @is_marked_behind() { _ = @folder.open_to_write(marker) }
}

pub fn Inbox.unmark(self) { @folder.remove(marker) }
