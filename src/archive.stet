// The hub's record of every position, which importers add to and everyone reads.
//
// positions.csv only grows, and head.json says how much of it counts. An importer replaces the head
// once its lines are durable. So readers need no lock, and can't hold an importer up, and whatever
// a crash leaves beyond the head is cut off by the next importer.
import crc
import io
import json { Json }
import ./catalog { Catalog }
import ./position { Position }

const log_name = "positions.csv"
const head_name = "head.json"

// The size and the CRC-32 of the part of the log that counts.
data Head { bytes: Size, checksum: u32 }
Head is Json { is_saved = true }

const empty_head = Head { bytes: 0, checksum: 0 }

// Something other than this program has changed the archive.
pub data Damaged {}

pub Damaged is Shown {
  fn text(self) -> LogLine {
    "the archive is damaged: positions.csv doesn't match head.json"
  }
}

// `catalog` has the positions up to `head`.
pub type Archive { hub: io.Folder, head: Head, pub readonly catalog: Catalog }

pub fn Archive.load(take hub: io.Folder) -> Archive {
  var archive = Archive { hub, head: empty_head, catalog: Catalog.new() }
  archive.refresh()
  archive
}

// Takes in what other processes have published since the last look.
pub fn Archive.refresh(edit self) {
  claim (old @catalog).is_start_of(@catalog)
  claim before Catalog.add_lines(_, _) { io.Folder.sync returned _ }

  head = read_head(@hub)
  if head == @head { return }
  if head.bytes < @head.bytes { fail Damaged {} }

  // The head's writer may not have synced its name yet. If we delivered these positions and a power
  // cut then took them back, their numbers would be given to others, which would never be
  // delivered.
  @hub.sync()

  log = @hub.open(log_name)
  if log.size() < head.bytes { fail Damaged {} }
  lines = log.read_exact(@head.bytes, head.bytes - @head.bytes) else fail Damaged {}
  if crc.crc32(@head.checksum, lines) != head.checksum { fail Damaged {} }

  @catalog.add_lines(lines) catch _ { fail Damaged {} }
  @head = head
}

fn read_head(hub: io.Folder) -> Head {
  // The first head is saved before the first line is, so the log has to be looked at first.
  has_lines = hub.stat(log_name) is some(log) and log.size > 0
  saved = hub.read(head_name) catch io.Error { reason: :missing, .. } {
    if has_lines { fail Damaged {} }
    return empty_head
  }

  json.decode_saved<Head>(saved) catch _ { fail Damaged {} }
}

// Adds the positions that the archive lacks, all or none of them, and returns how many those were.
// They're durable when this returns.
pub fn Archive.publish(edit self, positions: [Position]) -> Size {
  claim (old @catalog).is_start_of(@catalog)
  claim if succeeds {
    every given in positions { @catalog.holds(given) }
  }

  // Importing the same positions again adds nothing.
  claim if every given in positions { (old @catalog).holds(given) } {
    io.Appender.add never called and (fails or result == 0)
  }

  // Lines are durable before a head counts them, and a head counts them before they're delivered or
  // reported.
  claim before io.Folder.save(_, _, _, _) {
    after io.Appender.add(_, _) returned _ { io.Appender.sync returned _ }
  }

  claim before Catalog.add_all(_, _) {
    io.Appender.add returned _
      and after io.Appender.add(_, _) returned _ { io.Folder.save(_, head_name) returned _ }
  }

  @refresh()  // Most of the reading is done here, so that other importers needn't wait for it.

  var log = @hub.open_appender(log_name)
  spec glimpsed = @catalog
  @refresh()
  spec found = @catalog
  proof catalog.growth_goes_on(old @catalog, glimpsed, found)
  unknown = @catalog.unknown(positions)
  if unknown.is_empty() { return 0 }

  var lines = ""
  if @head == empty_head {
    @hub.save(head_name, json.encode(empty_head))
    lines.add("species,bird,time,lat,lon\n")
  }

  for each_position in unknown { lines.add("{each_position.line()}\n") }
  log.cut_to(@head.bytes)
  log.add(lines)
  log.sync()

  head = Head { bytes: log.size, checksum: crc.crc32(@head.checksum, lines) }
  @hub.save(head_name, json.encode(head))
  _ = take log

  @catalog.add_all(unknown)
  proof catalog.growth_goes_on(old @catalog, found, @catalog)
  @head = head
  unknown.size
}
