// A subscription's folder in the hub, which has its file and its inbox. Whoever changes the file or
// delivers to the inbox holds a lock on this folder, which the system releases if they die.
import io
import json
import ./archive { Archive }
import ./broken { Broken }
import ./inbox { Inbox }
import ./sealed { Sealed }
import ./subscription { Subscription, Terms }

const homes = "subscriptions"
const file_name = "subscription.json"

pub type Label = Text where is_label(it), "must be letters, digits, - and _"

fn is_label(text: Str) -> Bool {
  not text.is_empty() and text.bytes.all(c => c.is_letter() or c.is_digit() or c is '-' | '_')
}

pub data NotSubscribed {}

pub NotSubscribed is Shown {
  fn text(self) -> LogLine { "there's no such subscription" }
}

// A sound subscription, and the numbers of the messages that were found in its inbox.
pub data Loaded { subscription: Subscription, unread: List<Size> }

pub type Home { folder: io.Folder }

pub fn labels(hub: io.Folder) -> List<Label> {
  names = hub.list_names(homes) catch io.Error { reason: :missing, .. } { [] }
  names.filter_map(name => Label.of(name))
}

pub fn Home.create(hub: io.Folder, label: Label) -> Home {
  // Each call syncs only its deepest name if that's there already, as it may be after a kill.
  hub.make_folders(homes)
  hub.make_folders("{homes}/{label}")
  hub.make_folders("{homes}/{label}/inbox")
  Home.open(hub, label)
}

pub fn Home.open(hub: io.Folder, label: Label) -> Home {
  folder = hub.subfolder("{homes}/{label}") catch io.Error { reason: :missing, .. } {
    fail NotSubscribed {}
  }

  Home { folder }
}

pub fn inbox_path(hub: Path, label: Label) -> Path { "{hub}/subscriptions/{label}/inbox" }

pub fn Home.inbox(self) -> Inbox { Inbox(@folder.subfolder("inbox")) }

pub fn Home.lock(self) -> io.Lock { @folder.lock() }

// Returns none if another process has the lock for all of `wait`.
pub fn Home.try_lock(self, wait: Duration) -> io.Lock? {
  @folder.lock(wait) catch io.Error { reason: :busy, .. } { none }
}

// This needs no lock, since the file is replaced whole.
fn Home.read(self) -> Sealed {
  saved = @folder.read(file_name) catch io.Error { reason: :missing, .. } { fail NotSubscribed {} }
  json.decode_saved<Sealed>(saved) catch why { fail Broken.unreadable(why) }
}

// Like `read`, but also lists the inbox, and fails if that has a message which was never sent.
pub fn Home.read_with_inbox(self) -> (Sealed, List<Size>) {
  // Without the lock, others may send more before the listing, or begin a new subscription. Either
  // replaces the file, which is held open so that no later one can be given its inode.
  held = @folder.open(file_name) catch io.Error { reason: :missing, .. } { fail NotSubscribed {} }
  sealed = @read()
  sent = sealed.open().sent
  unread = @inbox().unread()
  if unread.any(number => number > sent) and @still_has(held) { fail Broken.never_sent }
  (sealed, unread)
}

// Whether the subscription's file is still this one.
fn Home.still_has(self, held: io.File) -> Bool {
  @folder.stat(file_name) is some(now) and now.is_same_file(held.stat())
}

// Brings the archive up to date, and fails unless the subscription belongs with it and its inbox.
pub fn Home.load(self, edit archive: Archive) -> Loaded {
  claim if succeeds {
    last Sealed.open_with returned opened and identical(opened, result.subscription)
  }

  // No message in the inbox is numbered above its last, unless its file was replaced meanwhile.
  claim if succeeds {
    last Inbox.unread returned found
      and (found.all(number => number <= result.subscription.sent) or Home.still_has returned false)
  }

  // In the other order, a delivery in between would make a sound subscription look broken.
  claim before Sealed.open_with(_, _) {
    after Home.read(_) returned _ { Archive.refresh returned _ }
  }

  (sealed, unread) = @read_with_inbox()
  archive.refresh()
  Loaded { subscription: sealed.open_with(archive.catalog), unread }
}

// Like `load`, for those who neither save the subscription nor report on it.
pub fn Home.load_without_archive(self) -> Subscription { @read().open() }

// This works for a broken subscription too, so long as its terms can be trusted.
pub fn Home.load_terms(self) -> Terms { @read().terms() }

pub fn Home.save(self, subscription: Subscription, archive: Archive) {
  @folder.save(file_name, "{json.encode(Sealed(subscription, archive.catalog))}\n")
}

pub fn Home.remove_subscription(self) { @folder.remove(file_name) }

// Makes the last save or removal durable, in case its process was killed before it had.
pub fn Home.sync(self) { @folder.sync() }
