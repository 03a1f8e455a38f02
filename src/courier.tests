// What deliveries cost when an inbox holds a great many messages.
import system { FakeDisk }
import ./anchor { Anchor }
import ./area { Area }
import ./position { Position }
import ./rounds { Rounds }
import ./samples { fix_at }
import ./scenes { as_if_sent, message_path }

with Fs, Disk, FileInfo, FileControl = FakeDisk.new()

fn publish(edit archive: Archive, minutes: Int) {
  first = archive.catalog.count("stork")
  _ = archive.publish(
    List.filled_by(minutes, at => Position {
      species: "stork",
      bird: "a",
      fix: fix_at(first + at, :marsh),
    }),
    Anchor("hub"),
  )
}

// Subscribes Ann to messages of one position, and puts so many unread ones in her inbox.
fn subscribe(edit archive: Archive, unread: Size) -> Home {
  ann = Home.create(io.Folder.open_to_edit("hub"), "ann")
  area = Area { south: 50, west: 10, north: 55, east: 15 }
  fix_boundary(ann, edit archive, Terms {
    species: ["stork"],
    area,
    capacity: 1_000_000,
    message_size: 1,
  })

  path: Path = "hub/subscriptions/ann/subscription.json"
  io.save(path, as_if_sent(io.read_text(path), unread))
  for number in 1..=unread { Fs.files[message_path(number)] = [] }
  ann
}

fn names_listed() -> Int {
  Fs.list.calls.sum(call => if call.result is :ok(names) { names.size } else { 0 })
}

test "a backfill doesn't list a large inbox again for each message" {
  var archive = Archive.load(io.Folder.open_or_create("hub"))
  publish(edit archive, 30)
  ann = subscribe(edit archive, unread: 10_000)
  expect catch_up(ann, edit archive) is :current
  expect ann.peek().open().sent == 10_000 + 30
  expect 10_000 <= names_listed() <= 50_000
}

test "whoever delivers and whatever is owed, a message costs no more in a larger inbox" {
  var archive = Archive.load(io.Folder.open_or_create("hub"))
  unread = each(0, 900, 8000)
  publish(edit archive, each(1, 20))
  ann = subscribe(edit archive, unread)
  publish(edit archive, each(0, 20))
  if each(true, false) {
    var rounds = Rounds(io.Folder.open_to_edit("hub"))
    rounds.deliver_to_all(edit archive)
  }

  expect catch_up(ann, edit archive) is :current
  sent = ann.peek().open().sent - unread
  expect sent == archive.catalog.count("stork")

  // Each of the two commands has to count the inbox, and the rest is shared among the messages.
  expect unread <= names_listed() <= 2 * unread + 1100 * sent
}

test "a turn delivers all that's live, and only a little of a long backfill" {
  var archive = Archive.load(io.Folder.open_or_create("hub"))
  publish(edit archive, 20)
  (unread, history_sent) = each((0, 1), (999, 1), (3000, 4))
  ann = subscribe(edit archive, unread)
  publish(edit archive, 5)
  expect take_turn(ann, edit archive, with_history: true, wait: 0s) is :owed_history

  backlog = ann.peek().open().backlog(archive.catalog)
  expect backlog.live == 0 and backlog.history == 20 - history_sent
}
