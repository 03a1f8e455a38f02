// An importer's deliveries to all the inboxes. It never waits for one while it has input to read,
// and one that's full, broken or held by another process only earns a warning.
import io
import tasks
import ./archive { Archive, Damaged }
import ./courier
import ./home { Home, Label, NotSubscribed }

// How long another process may hold an inbox without sending anything, before it counts as stuck.
const patience = 5s

// Why an inbox may lack some of what this importer has published. While another process holds it,
// `sent` is its last message, which was first seen at `since`.
type Pending = held(sent: Size, since: MonotonicTime) | stuck(sent: Size) | full | broken

pub type Rounds { hub: io.Folder, pending: Map<Label, Pending> }

pub fn Rounds.new(take hub: io.Folder) -> Rounds { Rounds { hub, pending: Map() } }

// Call this after publishing, and not before, or a subscription that's made in between is missed.
pub fn Rounds.deliver_to_all(edit self, edit archive: Archive) {
  // Every subscription that's listed gets its turn, whatever happened to those before it.
  claim if succeeds {
    last home.labels returned all and every label in all { Rounds.deliver(_, _, label) called }
  }

  for label in home.labels(@hub) { @deliver(edit archive, label) }
}

pub fn Rounds.retry(edit self, edit archive: Archive) {
  for label in @pending.keys() { @deliver(edit archive, label) }
}

// Waits for the inboxes that others hold, until they have had this importer's positions or are
// stuck.
pub fn Rounds.finish(edit self, edit archive: Archive) {
  loop {
    held = @pending.filter((_, pending) => pending is :held(_, _)).keys()
    if held.is_empty() or tasks.sleep(10ms) is not :woke { return }
    for label in held { @deliver(edit archive, label) }
  }
}

// Only a damaged archive stops the importer.
fn Rounds.deliver(edit self, edit archive: Archive, label: Label) fails Damaged {
  // It never waits for an inbox's lock.
  claim before Home.try_lock(_, wait) { wait == 0s }
  claim never uses io.Folder.lock except [Home.try_lock]

  before = @pending.swap_remove(label)
  now = attempt(Home.open(@hub, label), edit archive, before) catch e {
    match e {
      Damaged(damaged) => fail damaged
      NotSubscribed(_) => return
      else => {
        if before is not some(:broken) { Log.line("midflight: can't deliver to {label}: {e}") }
        Home.open(@hub, label).inbox().mark_behind() catch _ {}  // It may be too broken for that.
        Pending.broken
      }
    }
  }

  if now != before {
    if now is some(:full) { Log.line("midflight: {label}'s inbox is full") }
    if now is some(:stuck(_)) {
      Log.line("midflight: {label}'s inbox is held by a stuck process")
    }
  }

  if now is some(pending) { @pending[label] = pending }
}

fn attempt(home: Home, edit archive: Archive, before: Pending?) -> Pending? {
  match courier.take_turn(home, edit archive, with_history: false, wait: 0s) {
    :current | :owed_history => none
    :full => :full
    :busy => watch_holder(home, archive, before)
  }
}

// Whoever holds the inbox delivers all that's live, so it may well do this importer's work.
fn watch_holder(home: Home, archive: Archive, before: Pending?) -> Pending? {
  subscription = home.peek().open()
  if not subscription.has_live_due(archive.catalog) { return none }

  match before {
    some(:held(sent, since)) if sent == subscription.sent => {
      if Clock.monotonic() - since < patience { return before }
      home.inbox().mark_behind()
      :stuck(sent)
    }
    some(:stuck(sent)) if sent == subscription.sent => before
    else => :held(subscription.sent, Clock.monotonic())
  }
}
