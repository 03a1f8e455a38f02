// Importers that stay open while the hub's files change under them.
import system { FakeDisk }
import tasks
import ./samples { fix_at }

with Fs, Disk, FileInfo, FileControl = FakeDisk.new()

type Edit = overwrite(u8) | insert(u8) | delete | cut | append(u8) | remove_file
data Damage { is_to_head: Bool, from_end: u8, change: Edit, is_in_place: Bool }

fn Damage.apply(self) {
  _ = tasks.sleep(1s)  // Within one tick of the disk's clock, an edit may leave the same times.
  path: Path = "hub/{if @is_to_head { head_name } else { log_name }}"
  var contents = io.read(path)
  at = contents.size - 1 - Int(@from_end) % contents.size
  match @change {
    :overwrite(byte) => contents[at] = byte
    :insert(byte) => contents.insert(at, byte)
    :delete => _ = contents.remove(at)
    :cut => contents.truncate(at)
    :append(byte) => contents.push(byte)
    :remove_file => return io.remove(path)
  }

  if not @is_in_place { return io.save(path, contents) }
  file = io.open_to_write(path)
  file.write_at(0, contents)
  file.resize(contents.size)
}

fn load() -> Archive { Archive.load(io.Folder.open_or_create("hub")) }

fn stork(minute: Int) -> Position {
  Position { species: "stork", bird: "a", fix: fix_at(minute, :marsh) }
}

fn contents_of(name: Str) -> List<u8> {
  io.read("hub/{name}") catch io.Error { reason: :missing, .. } { [] }
}

// What happens before the damage. An importer also looks at the archive when it delivers.
type Turn = ours_publishes | ours_looks | other_publishes

test "a running importer refuses just the archives that a new command would, and leaves them alone" (
  turns: List<Turn>,
  damage: Damage,
  is_known: Bool,
) {
  var ours = load(), other = load()
  hub = Anchor("hub")
  var count = other.publish([stork(0)], hub)
  for turn in turns {
    match turn {
      :ours_publishes => count += ours.publish([stork(count)], hub)
      :ours_looks => ours.refresh()
      :other_publishes => count += other.publish([stork(count)], hub)
    }
  }

  damage.apply()
  before = (contents_of(log_name), contents_of(head_name))
  is_readable = (load().catalog.count("stork") == count) catch Damaged {} { false }
  batch = [stork(if is_known { 0 } else { count })]
  if is_readable {
    count += ours.publish(batch, hub)
    expect load().catalog.count("stork") == count
  } else {
    expect ours.publish(batch, hub) fails Damaged {}
    expect (contents_of(log_name), contents_of(head_name)) == before
  }
}
