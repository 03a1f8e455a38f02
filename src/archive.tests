// What imports make of the archive, and how they meet damage to it.
import system { FakeDisk }
import tasks
import server/scenarios {
  CommandResult, check_concurrent, read_file, remove_file, run_command, start_command, wait,
  write_file,
}
import ./samples { fix_at }
import ./scenes { flight, late, ok, subscribe_ann, with_flight }

test "importing the same positions again adds nothing" with scenarios {
  with_flight(() => {
    expect ok("import hub flight") == "4 imported, 0 already known, 0 rejected\n"
    expect ok("import hub", flight + late + late) == "1 imported, 5 already known, 0 rejected\n"
    expect read_file("hub/positions.csv") == flight + late
  })
}

test "two imports at once act as if one ran after the other" with scenarios {
  with_flight(
    () => check_concurrent("import hub flight", each("import hub flight", "import hub late"))
  )
}

test "what a crash leaves beyond the head is cut off" with scenarios {
  with_flight(() => {
    _ = ok("import hub flight")
    write_file("hub/positions.csv", flight + "stork,A1,2027-03-01T09:40:00Z,52,1")
    _ = ok("import hub late")
    expect read_file("hub/positions.csv") == flight + late
  })
}

test "a damaged archive is refused and left alone" with scenarios {
  with_flight(() => {
    _ = ok("import hub flight")
    match each(0..5) {
      0 => write_file("hub/positions.csv", flight.replace("52", "53"))
      1 => write_file("hub/positions.csv", flight[..50])
      2 => write_file("hub/head.json", "")
      3 => remove_file("hub/positions.csv")
      else => remove_file("hub/head.json")
    }

    before = read_file("hub/positions.csv")
    expect run_command("import hub late") == CommandResult {
      exit_code: 1,
      stderr: "midflight: the archive is damaged: positions.csv doesn't match head.json\n",
    }

    expect read_file("hub/positions.csv") == before
  })
}

test "an archive that's edited while an importer runs is refused and left alone" with scenarios {
  with_flight(() => {
    station = start_command("import hub")
    station.type_text(flight)
    wait(1s)
    edited = flight.replace("stork", "white stork")
    write_file("hub/positions.csv", edited)

    station.type_text(late)
    station.close_input()
    expect station.wait_for_exit(1s) == 1
    expect station.stderr()
      == "midflight: the archive is damaged: positions.csv doesn't match head.json\n"
    expect read_file("hub/positions.csv") == edited
  })
}

test "an archive that goes back to an older head is noticed, and nothing is delivered from it"
    with scenarios {
  with_flight(() => {
    _ = ok("import hub flight")
    older = read_file("hub/head.json") else panic("it was saved")
    _ = run_command("{subscribe_ann} --capacity 2")
    station = start_command("import hub")
    station.type_text(late)
    wait(1s)

    write_file("hub/head.json", older)
    expect station.wait_for_exit(1s) == 1
    expect station.stderr().ends_with("positions.csv doesn't match head.json\n")
    expect run_command("catch-up hub ann")
      == CommandResult { exit_code: 1, stderr: "midflight: it doesn't match the archive\n" }
  })
}

type Edit = overwrite(u8) | insert(u8) | delete | cut | append(u8) | remove_file
data Damage { is_to_head: Bool, from_end: u8, change: Edit, is_in_place: Bool }

fn Damage.apply(self) {
  _ = tasks.sleep(1s)  // Within one tick of the disk's clock, an edit may leave the same times.
  path: Path = "hub/{if @is_to_head { head_name } else { log_name }}"
  var contents = io.read(path)
  at = contents.size - 1 - Int(@from_end) % contents.size
  match @change {
    :overwrite(byte) => contents[at] = byte
    :insert(byte) => contents.insert(at, byte)
    :delete => _ = contents.remove(at)
    :cut => contents.truncate(at)
    :append(byte) => contents.push(byte)
    :remove_file => return io.remove(path)
  }

  if not @is_in_place { return io.save(path, contents) }
  file = io.open_to_write(path)
  file.write_at(0, contents)
  file.resize(contents.size)
}

fn load() -> Archive { Archive.load(io.Folder.open_or_create("hub")) }

fn stork(minute: Int) -> Position {
  Position { species: "stork", bird: "a", fix: fix_at(minute, :marsh) }
}

fn contents_of(name: Str) -> List<u8> {
  io.read("hub/{name}") catch io.Error { reason: :missing, .. } { [] }
}

// What happens before the damage. An importer also looks at the archive when it delivers.
type Turn = ours_publishes | ours_looks | other_publishes

test "a running importer refuses just the archives that a new command would, and leaves them alone" (
  turns: List<Turn>,
  damage: Damage,
  is_known: Bool,
) with Fs, Disk, FileInfo, FileControl = FakeDisk.new() {
  var ours = load(), other = load()
  hub = Anchor("hub")
  var count = other.publish([stork(0)], hub)
  for turn in turns {
    match turn {
      :ours_publishes => count += ours.publish([stork(count)], hub)
      :ours_looks => ours.refresh()
      :other_publishes => count += other.publish([stork(count)], hub)
    }
  }

  damage.apply()
  before = (contents_of(log_name), contents_of(head_name))
  is_readable = (load().catalog.count("stork") == count) catch Damaged {} { false }
  batch = [stork(if is_known { 0 } else { count })]
  if is_readable {
    count += ours.publish(batch, hub)
    expect load().catalog.count("stork") == count
  } else {
    expect ours.publish(batch, hub) fails Damaged {}
    expect (contents_of(log_name), contents_of(head_name)) == before
  }
}
