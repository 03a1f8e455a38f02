// What `read` prints, and when it removes a message.
import file_details
import system { FakeDisk }
import server/scenarios { becomes_true, run_command, start_command }
import ./area { Area }
import ./message
import ./position { Position }
import ./samples { fix_at }
import ./scenes { inbox_files, no_visits, ok, stork_visit, subscribe_ann, with_flight }
import ./subscription { Terms }

test "reading goes on past a full inbox, and a late position corrects the visit" with scenarios {
  with_flight(() => {
    _ = ok("import hub flight")
    expect run_command("{subscribe_ann} --message-size 1 --capacity 1").exit_code == 3
    var messages = ok("read hub ann --pipe")
    expect inbox_files() == "" and ok("read hub ann --pipe") == ""
    expect ok("visits", messages) == no_visits + stork_visit("09:10", "09:30")

    expect run_command("import hub late").exit_code == 0
    messages += ok("read hub ann --pipe")
    expect ok("visits", messages) == no_visits + stork_visit("09:05", "09:30")
    expect ok("recount hub ann") == ok("visits", messages)
  })
}

test "a follower prints each message as it arrives, and keeps other readers out" with scenarios {
  with_flight(() => {
    _ = ok("import hub flight")
    _ = ok(subscribe_ann)
    follower = start_command("read hub ann --pipe --follow")
    expect becomes_true(1s, () => follower.stdout().lines().size == 1)

    _ = ok("import hub late")
    expect becomes_true(1s, () => follower.stdout().lines().size == 2)
    expect ok("visits", follower.stdout()) == no_visits + stork_visit("09:05", "09:30")
    expect run_command("read hub ann --pipe").stderr
      == "midflight: another process is reading this inbox\n"
    follower.signal(:term)
  })
}

test "a message that couldn't be printed stays in the inbox" with scenarios {
  with_flight(() => {
    _ = ok("import hub flight")
    _ = ok(subscribe_ann)
    researcher = start_command("read hub ann --pipe")
    researcher.close_output()
    expect researcher.wait_for_exit(1m) == 1
    expect inbox_files() == "1.json"
  })
}

// A scene has no /dev/stdout, so here the output is only known not to be a terminal. See
// test/outputs.py for real ones.
test "a read into a pipe is refused, and takes nothing" with scenarios {
  with_flight(() => {
    _ = ok("import hub flight")
    _ = ok(subscribe_ann)
    outcome = run_command(each("read hub ann", "read hub ann --follow"))
    expect outcome.exit_code == 2 and outcome.stdout == ""
    expect outcome.stderr.contains("into a file, or give --pipe")
    expect inbox_files() == "1.json"

    expect run_command("read hub ann", has_terminal: true).exit_code == 0
    expect inbox_files() == ""
  })
}

// The other tests read into a file that loses its name, or on a disk that loses power or fails. A
// scene can't redirect standard output, so they call the reader itself.

// Does what the shell's `>> ann.jsonl` does, which syncs nothing.
data Redirected {}

Redirected is Stdout {
  fn write(self, _data: [u8]) { panic("a read's output isn't buffered") }
  fn flush(self) -> Stdout.flush { :done }

  fn write_unbuffered(self, data: [u8], _more_ms: Int) -> Stdout.write_unbuffered {
    io.open_to_write("ann.jsonl", create: false).add(data) catch _ { return :failed(:full) }
    :done
  }
}

// Gives Ann three messages, of which her inbox has room for two.
fn set_up() {
  var archive = Archive.load(io.Folder.open_or_create("hub"))
  _ = archive.publish(
    List.filled_by(3, at => Position { species: "stork", bird: "a", fix: fix_at(at, :marsh) }),
    Anchor("hub"),
  )

  ann = Home.create(io.Folder.open_to_edit("hub"), "ann")
  area = Area { south: 50, west: 10, north: 55, east: 15 }
  terms = Terms { species: ["stork"], area, capacity: 2, message_size: 1 }
  courier.fix_boundary(ann, edit archive, terms)
  expect courier.catch_up(ann, edit archive) is :full

  io.save("ann.jsonl", "")
  io.make_folders("/dev")
  file_details.make_symlink("/here/ann.jsonl", "/dev/stdout")
  io.sync("/dev")  // A real one is still there after a power cut.
}

fn read_into_file() {
  with Stdout = Redirected {} { read_all("hub", "ann", Output.open(allows_pipe: false)) }
}

fn numbers_in_file(path: Path = "ann.jsonl") -> List<Size> {
  var numbers = io.read(path).split('\n').filter_map(line => message.last_in(line)?.0.number)
  numbers.dedup()
  numbers
}

test "wherever the power fails in a read into a file, no message is lost"
    with Fs, Disk, FileInfo, FileControl = FakeDisk.new() {
  set_up()
  changes = each(0..=40)
  Disk.power_loss_after = changes
  is_finished = {
    read_into_file()
    true
  } catch _ {
    false
  }

  if changes == 40 { expect is_finished }  // So no change was left out.
  Disk.restart(each(0..6))

  read_into_file()
  expect numbers_in_file() == [1, 2, 3]
}

test "a message whose file couldn't be synced stays in the inbox"
    with Fs, Disk, FileInfo, FileControl = FakeDisk.new() {
  set_up()
  output = Output.open(allows_pipe: false)
  reader = Reader.open("hub", "ann", output)
  Disk.failing_syncs = 1
  with Stdout = Redirected {} { expect reader.print_unread() fails io.Error { .. } }

  expect reader.inbox.unread() == [1, 2]
}

// What Ann may do to her file while a read has it open. Afterwards she looks for it at `kept_at`.
table Handling     | takes_name: Bool | kept_at: Path {
  rename           | false            | "renamed.jsonl"
  rotate           | false            | "renamed.jsonl"
  link_and_unlink  | false            | "ann.jsonl"
  replace          | true             | "ann.jsonl"
  link_and_replace | true             | "ann.jsonl"
  copy_and_delete  | true             | "copy.jsonl"
}

fn Handling.apply(self) {
  if self is :link_and_unlink | :link_and_replace {
    file_details.make_hard_link("ann.jsonl", "link.jsonl")
  }

  match self {
    :rename | :rotate => io.rename("ann.jsonl", @kept_at)
    :link_and_unlink => io.remove("link.jsonl")
    :replace | :link_and_replace | :copy_and_delete => io.save(@kept_at, io.read("ann.jsonl"))
  }

  if self is :rotate { io.save("ann.jsonl", "") }
  if self is :copy_and_delete { io.remove("ann.jsonl") }

  // Here the fake disk would give the other link's name, and Linux doesn't (see test/swapped.py).
  if self is :link_and_replace { FileInfo.real_path_of.answer_next(:failed(:missing)) }
}

// Writes to the file that the shell opened, which Ann handles at the last moment before a write.
data Handled { file: io.File, handling: Handling, writes_before: Int }

Handled is Stdout {
  fn write(edit self, _data: [u8]) { panic("a read's output isn't buffered") }
  fn flush(edit self) -> Stdout.flush { :done }

  fn write_unbuffered(edit self, data: [u8], _more_ms: Int) -> Stdout.write_unbuffered {
    if @writes_before == 0 {
      @handling.apply() catch e { panic("{e}") }
    }

    @writes_before -= 1
    @file.add(data) catch e { panic("{e}") }
    :done
  }
}

test "whatever Ann does with her file during a read, each message is in it or still to come"
    with Fs, Disk, FileInfo, FileControl = FakeDisk.new() {
  set_up()
  handling = each(Handling.all)
  complaint = with Stdout = Handled {
    file: io.open_to_write("ann.jsonl"),
    handling,
    writes_before: each(0..3),
  } {
    {
      read_all("hub", "ann", Output.open(allows_pipe: each(true, false)))
      ""
    } catch e {
      "{e}"
    }
  }

  received = numbers_in_file(handling.kept_at)
  io.save("ann.jsonl", "")
  read_into_file()
  expect received + numbers_in_file() == [1, 2, 3]
  expect complaint
    == if handling.takes_name { "the output file was deleted or replaced" } else { "" }
}
