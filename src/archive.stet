// The hub's record of every position, which importers add to and everyone reads.
//
// positions.csv only grows, and head.json says how much of it counts. An importer replaces the head
// once its lines are durable. So readers need no lock, and can't hold an importer up, and whatever
// a crash leaves beyond the head is cut off by the next importer.
import crc
import io
import json { Json }
import ./anchor { Anchor }
import ./catalog { Catalog }
import ./position { Position }

const log_name = "positions.csv"
const head_name = "head.json"

// The size and the CRC-32 of the part of the log that counts.
data Head { bytes: Size, checksum: u32 }
Head is Json { is_saved = true }

const empty_head = Head { bytes: 0, checksum: 0 }

// Something other than this program has changed the archive.
pub data Damaged {}

pub Damaged is Shown {
  fn text(self) -> LogLine {
    "the archive is damaged: positions.csv doesn't match head.json"
  }
}

// `catalog` has the positions up to `head`. At the end of this process's last turn at the log, that
// matched `checked`, and `bookmark` lets the next turn tell whether it has been edited since.
pub type Archive {
  hub: io.Folder,
  head: Head,
  pub readonly catalog: Catalog,
  checked: Head = empty_head,
  bookmark: io.Bookmark? = none,
}

pub fn Archive.load(take hub: io.Folder) -> Archive {
  var archive = Archive { hub, head: empty_head, catalog: Catalog.new() }
  archive.refresh()
  archive
}

// Takes in what other processes have published since the last look.
pub fn Archive.refresh(edit self) {
  claim (old @catalog).is_start_of(@catalog)
  claim before Catalog.add_lines(_, _) { io.Folder.sync returned _ }

  head = read_head(@hub)
  if head == @head { return }
  if head.bytes < @head.bytes { fail Damaged {} }

  // The head's writer may not have synced its name yet. If we delivered these positions and a power
  // cut then took them back, their numbers would be given to others, which would never be
  // delivered.
  @hub.sync()

  log = @hub.open(log_name) catch io.Error { reason: :missing, .. } { fail Damaged {} }
  if log.size() < head.bytes { fail Damaged {} }
  lines = log.read_exact(@head.bytes, head.bytes - @head.bytes) else fail Damaged {}
  if crc.crc32(@head.checksum, lines) != head.checksum { fail Damaged {} }

  @catalog.add_lines(lines) catch _ { fail Damaged {} }
  @head = head
}

fn read_head(hub: io.Folder) -> Head {
  // The first head is saved before the first line is, so the log has to be looked at first.
  has_lines = hub.stat(log_name) is some(log) and log.size > 0
  saved = hub.read(head_name) catch io.Error { reason: :missing, .. } {
    if has_lines { fail Damaged {} }
    return empty_head
  }

  json.decode_saved<Head>(saved) catch _ { fail Damaged {} }
}

// Adds the positions that the archive lacks, all or none of them, and returns how many those were.
// They're durable when this returns. It fails if the hub is no longer where `anchor` says.
pub fn Archive.publish(edit self, positions: [Position], anchor: Anchor) -> Size {
  claim (old @catalog).is_start_of(@catalog)
  claim if succeeds {
    every given in positions { @catalog.holds(given) }
  }

  // Importing the same positions again adds nothing.
  claim if every given in positions { (old @catalog).holds(given) } {
    io.Appender.add never called and (fails or result == 0)
  }

  // Nothing is cut off the log, or added to it, until what counts of it has been checked.
  claim before io.Appender.cut_to(_, size) {
    last check_log(_, _, head) returned _ and size == head.bytes
  }

  claim before io.Appender.add(_, _) { io.Appender.cut_to returned _ }

  // The hub is seen to be in its place twice. The first time, it's so that an importer whose hub
  // has gone doesn't read the old folder, make a log there or wait for a turn at it.
  claim before io.Folder.open_appender(_, _) { Anchor.check returned _ }

  // The second time, it's because the hub may have been moved during that wait, which can be long.
  claim before io.Appender.cut_to(_, _) {
    after io.Folder.open_appender(_, _) returned _ { Anchor.check returned _ }
  }

  // Lines are durable before a head counts them, and a head counts them before they're delivered or
  // reported.
  claim before io.Folder.save(_, _, _, _) {
    after io.Appender.add(_, _) returned _ { io.Appender.sync returned _ }
  }

  claim before Catalog.add_all(_, _) {
    io.Appender.add returned _
      and after io.Appender.add(_, _) returned _ { io.Folder.save(_, head_name) returned _ }
  }

  anchor.check()
  @refresh()  // Most of the reading is done here, so that other importers needn't wait for it.

  var log = @hub.open_appender(log_name, @bookmark.take())
  anchor.check()
  spec glimpsed = @catalog
  @refresh()
  spec found = @catalog
  proof catalog.growth_goes_on(old @catalog, glimpsed, found)

  // An importer may have been open for months, so what it once read may not be there any more.
  check_log(log.file, from: if log.change is :other { empty_head } else { @checked }, to: @head)
  unknown = @catalog.unknown(positions)
  if unknown.is_empty() {
    (@checked, @bookmark) = (@head, log.into_bookmark())
    return 0
  }

  var lines = ""
  if @head == empty_head {
    @hub.save(head_name, json.encode(empty_head))
    lines.add("species,bird,time,lat,lon\n")
  }

  for each_position in unknown { lines.add("{each_position.line()}\n") }
  log.cut_to(@head.bytes)
  log.add(lines)
  log.sync()

  head = Head { bytes: log.size, checksum: crc.crc32(@head.checksum, lines) }
  @hub.save(head_name, json.encode(head))
  (@checked, @bookmark) = (head, log.into_bookmark())

  @catalog.add_all(unknown)
  proof catalog.growth_goes_on(old @catalog, found, @catalog)
  @head = head
  unknown.size
}

// Fails unless the log's bytes lead from one head to the other.
fn check_log(log: io.File, from: Head, to: Head) {
  var found = from
  log.read_with(at: from.bytes, max_bytes: to.bytes - from.bytes, piece => {
    found = Head { bytes: found.bytes + piece.size, checksum: crc.crc32(found.checksum, piece) }
  })

  if found != to { fail Damaged {} }
}
