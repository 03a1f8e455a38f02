// The researcher's side of an inbox: prints its messages, removes them and fetches more.
import file_watch
import io
import tasks
import ./anchor { Anchor }
import ./archive { Archive }
import ./broken { Broken }
import ./courier
import ./home { Home, Label, NotSubscribed }
import ./inbox { Inbox }
import ./output { Output }
import ./sealed { Sealed }

// A follower also looks this often, in case an importer was killed before it had delivered, or
// the hub has been moved.
const look_interval = 5s

// `lock` keeps other readers out. With an `anchor`, the reader stops once the hub has been moved.
type Reader { home: Home, inbox: Inbox, lock: io.Lock, output: read Output, anchor: read Anchor? }

fn Reader.open(hub: Path, label: Label, output: Output, anchor: read Anchor? = none) -> Reader {
  subscribed = Home.open(io.Folder.open_to_edit(hub), label)
  inbox = subscribed.inbox()
  lock = inbox.lock_for_reading()
  inbox.sync()
  Reader { home: subscribed, inbox, lock, output, anchor }
}

// Returns once all that the subscription is owed has been printed.
pub fn read_all(hub: Path, label: Label, output: Output) {
  reader = Reader.open(hub, label, output)
  var archive = reader.print_unread_then_load(hub)
  reader.read_until_current(edit archive, wait: forever)
}

// Goes on printing each message as it arrives.
pub fn follow(hub: Path, label: Label, output: Output) {
  anchor = Anchor(hub)
  anchor.reporting_move(() => {
    reader = Reader.open(hub, label, output, anchor)
    var archive = reader.print_unread_then_load(hub)

    // The watch starts before the next listing, so no message can arrive unnoticed in between.
    var watch = file_watch.watch_tree(home.inbox_path(hub, label), [])
    loop {
      reader.read_until_current(edit archive, wait: look_interval)
      _ = tasks.limit_waits(look_interval, () => watch.next())
    }
  })
}

// What's already in the inbox can be read even if the archive can't.
fn Reader.print_unread_then_load(self, hub: Path) -> Archive {
  _ = @print_unread()
  Archive.load(io.Folder.open_to_read(hub))
}

fn Reader.check_anchor(self) {
  if @anchor is some(anchor) { anchor.check() }
}

// While another process has the turn, this checks the anchor and the inbox after each `wait`.
fn Reader.read_until_current(self, edit archive: Archive, wait: Duration) {
  loop {
    @check_anchor()
    outcome = courier.take_turn(
      @home,
      edit archive,
      with_history: true,
      wait: wait,
    ) catch io.Error(e) {
      // If the inbox has filled its disk, reading makes room.
      if e.reason is :full and @print_unread() > 0 { continue }
      fail e
    }

    _ = @print_unread()
    if outcome is :current { return }
  }
}

// Returns how many messages there were.
fn Reader.print_unread(self) -> Size {
  // No message is printed that the subscription is known never to have sent.
  claim before print_and_remove(_, _, number) {
    Home.peek failed _
      or Sealed.open failed _
      or (last Sealed.open returned saved and number <= saved.sent)
  }

  var numbers = @inbox.unread_without_gaps()
  if numbers.is_empty() { return 0 }

  // This comes after the listing, so that it counts all that were really sent.
  if last_sent(@home) is some(sent) { numbers.retain(number => number <= sent) }
  for number in numbers {
    @check_anchor()
    print_and_remove(@inbox, @output, number)
  }

  numbers.size
}

// An ended or damaged subscription can't say, but its messages can still be read.
fn last_sent(home: Home) -> Size? {
  home.peek().open().sent catch e {
    if e is not NotSubscribed(_) | Broken(_) { fail e }
    none
  }
}

fn print_and_remove(inbox: Inbox, output: Output, number: Size) {
  // A message isn't removed until it has been written out.
  claim before Inbox.remove(_, removed) {
    any Inbox.read(_, seen) returned line { seen == removed and io.write_stdout(line) returned _ }
  }

  // Nor, if it was written to a file, until that has been synced since.
  claim before Inbox.remove(_, _) {
    output.file is none or after io.write_stdout(_) returned _ { io.File.sync returned _ }
  }

  // Nor, if that file had a name, until it has been seen since to have one still.
  claim before Inbox.remove(_, _) {
    not output.was_named or after io.write_stdout(_) returned _ { Output.has_name returned true }
  }

  output.print(inbox.read(number))
  inbox.remove(number)
}
