// A subscription's folder in the hub, which has its file and its inbox. Whoever changes the file or
// delivers to the inbox holds a lock on this folder, which the system releases if they die.
//
// There are two ways to get at the subscription, and neither needs that lock:
// - `peek` reads just its file. That's for those who only want to know what it says.
// - `inspect`, and then `check_against` the archive, look for every way in which it can be
//   `Broken`. That's for those who deliver to it, save it or report on it.
import io
import json
import ./archive { Archive }
import ./broken { Broken }
import ./inbox { Inbox }
import ./sealed { Sealed }
import ./subscription { Subscription }

const homes = "subscriptions"
const file_name = "subscription.json"

pub type Label = Text where is_label(it), "must be letters, digits, - and _"

fn is_label(text: Str) -> Bool {
  not text.is_empty() and text.bytes.all(c => c.is_letter() or c.is_digit() or c is '-' | '_')
}

pub data NotSubscribed {}

pub NotSubscribed is Shown {
  fn text(self) -> LogLine { "there's no such subscription" }
}

pub type Home { folder: io.Folder }

pub fn labels(hub: io.Folder) -> List<Label> {
  names = hub.list_names(homes) catch io.Error { reason: :missing, .. } { [] }
  names.filter_map(name => Label.of(name))
}

pub fn Home.create(hub: io.Folder, label: Label) -> Home {
  // Each call syncs only its deepest name if that's there already, as it may be after a kill.
  hub.make_folders(homes)
  hub.make_folders("{homes}/{label}")
  hub.make_folders("{homes}/{label}/inbox")
  Home.open(hub, label)
}

pub fn Home.open(hub: io.Folder, label: Label) -> Home {
  folder = hub.subfolder("{homes}/{label}") catch io.Error { reason: :missing, .. } {
    fail NotSubscribed {}
  }

  Home { folder }
}

pub fn inbox_path(hub: Path, label: Label) -> Path { "{hub}/subscriptions/{label}/inbox" }

pub fn Home.inbox(self) -> Inbox { Inbox(@folder.subfolder("inbox")) }

pub fn Home.lock(self) -> io.Lock { @folder.lock() }

// Returns none if another process has the lock for all of `wait`.
pub fn Home.try_lock(self, wait: Duration) -> io.Lock? {
  @folder.lock(wait) catch io.Error { reason: :busy, .. } { none }
}

// The file is replaced whole, so it's never seen half written. Its checksums are checked as it's
// opened.
pub fn Home.peek(self) -> Sealed {
  saved = @folder.read(file_name) catch io.Error { reason: :missing, .. } { fail NotSubscribed {} }
  json.decode_saved<Sealed>(saved) catch why { fail Broken.unreadable(why) }
}

// A subscription whose file and inbox are sound, and what was found in that inbox.
pub type Inspection {
  sealed: Sealed,
  pub readonly sent: Size,       // the number of its last message
  pub readonly is_staged: Bool,  // whether that counts as sent, but hasn't appeared yet
  pub readonly unread: Size,     // how many messages the inbox shows
}
  claim @sent == @sealed.sent()

// Makes the checks that need no archive, which is slow to load.
pub fn Home.inspect(self) -> Inspection {
  // No message in the inbox is numbered above its last, unless its file was replaced meanwhile.
  claim if succeeds {
    last Inbox.unread returned found
      and found.size == result.unread
      and (found.all(number => number <= result.sent) or Home.still_has returned false)
  }

  // Without the lock, others may send more before the listing, or begin a new subscription. Either
  // replaces the file, which is held open so that no later one can be given its inode.
  held = @folder.open(file_name) catch io.Error { reason: :missing, .. } { fail NotSubscribed {} }
  sealed = @peek()
  sent = sealed.open().sent

  // In the other order, a message that appeared in between would be missed by both.
  inbox = @inbox()
  is_staged = inbox.is_staged(sent)
  unread = inbox.unread()
  if unread.any(number => number > sent) and @still_has(held) { fail Broken.never_sent }
  Inspection { sealed, sent, is_staged, unread: unread.size }
}

// Whether the subscription's file is still this one.
fn Home.still_has(self, held: io.File) -> Bool {
  @folder.stat(file_name) is some(now) and now.is_same_file(held.stat())
}

// Makes the last check. It brings the archive up to date, and returns the subscription if the two
// match.
pub fn Inspection.check_against(self, edit archive: Archive) -> Subscription {
  claim if succeeds {
    last Sealed.open_with returned opened and identical(opened, result) and result.sent == @sent
  }

  // If the archive was last read before the subscription, a delivery in between would make a sound
  // one look broken.
  claim before Sealed.open_with(_, _) { Archive.refresh returned _ }

  archive.refresh()
  @sealed.open_with(archive.catalog)
}

pub fn Home.save(self, subscription: Subscription, archive: Archive) {
  @folder.save(file_name, "{json.encode(Sealed(subscription, archive.catalog))}\n")
}

pub fn Home.remove_subscription(self) { @folder.remove(file_name) }

// Makes the last save or removal durable, in case its process was killed before it had.
pub fn Home.sync(self) { @folder.sync() }
