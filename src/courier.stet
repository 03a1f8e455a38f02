// Moves positions from the archive into one inbox. Importers and subscribers share this code.
//
// A message is sent in three steps: it's staged, the subscription is saved, and it's revealed. The
// save decides. After a crash before it, the staged file is written over, and after a crash past
// it, the next turn reveals that file. Neither depends on what the researcher has removed
// meanwhile.
import io
import ./archive { Archive, Damaged }
import ./broken { Broken }
import ./home { Home, Inspection, NotSubscribed }
import ./inbox { Inbox }
import ./message
import ./subscription { Subscription, Terms }

// Listing so many of an inbox's files takes about as long as sending one message.
const files_per_message = 1000

// How a turn ended.
pub type Outcome =
  | current       // The inbox has had everything, and has room.
  | owed_history  // It has had all but some history.
  | full
  | busy  // Another process has the turn.

// A new subscription numbers its messages from 1, so they'd be mixed up with an ended one's.
pub data OldMessages {}

pub OldMessages is Shown {
  fn text(self) -> LogLine { "the inbox still has messages from an earlier subscription" }
}

// Creates or changes a subscription, with a boundary at the end of the archive. An import that's
// under way falls on one side of it, a whole batch at a time. If a batch comes after the boundary
// but its importer looks for subscriptions before this save, the subscriber's first turn delivers
// it.
pub fn fix_boundary(home: Home, edit archive: Archive, terms: Terms) {
  // New terms may leave the inbox full or lacking something, so it's marked before they're saved.
  claim before Home.save(_, _, _) { Inbox.mark_behind returned _ }

  // Others are kept out before it's loaded, so no delivery or ending is saved over.
  claim before Home.inspect(_) { Home.lock returned _ }

  // A broken subscription is never saved, which would give it the checksums of a sound one.
  claim before Home.save(_, _, _) {
    Inspection.check_against returned _ or Home.inspect failed NotSubscribed {}
  }

  _lock = home.lock()
  archive.refresh()
  var subscription = home.inspect().check_against(edit archive) catch NotSubscribed {} {
    // A read of an ended subscription would take the new one's messages for more of its own.
    _no_reader = home.inbox().lock_for_reading()
    if not home.inbox().unread().is_empty() { fail OldMessages {} }
    home.inbox().sync()  // Or a power cut could bring back those that were removed by hand.
    Subscription(terms, archive.catalog)
  }

  subscription.change(terms, archive.catalog)
  home.inbox().mark_behind()
  home.save(subscription, archive)
}

// Ends a subscription, even if its file is damaged or its inbox is gone. Its messages stay.
pub fn unsubscribe(home: Home, hub: Path) {
  // It waits for a turn that's under way, which would otherwise save the subscription again.
  claim before Home.peek(_) { Home.lock returned _ }
  claim before Home.remove_subscription(_) { Home.lock returned _ }

  _lock = home.lock()
  home.sync()  // An earlier try may have removed the file, and been stopped before it had synced.
  finish_sending_if_sound(home, hub) catch e {
    // A broken subscription's hidden message stays hidden, and an inbox that's gone has none.
    if e is not Broken(_) | io.Error(io.Error { reason: :missing, .. }) { fail e }
  }

  home.remove_subscription()
}

// Loading the archive is slow, so that's done only if there's a hidden message to decide about.
fn finish_sending_if_sound(home: Home, hub: Path) {
  found = home.inspect()
  if found.is_staged and may_match_archive(found, hub) { _ = finish_sending(home, found) }
}

fn may_match_archive(found: Inspection, hub: Path) -> Bool {
  {
    var archive = Archive.load(io.Folder.open_to_read(hub))
    _ = found.check_against(edit archive)
    true
  } catch e {
    match e {
      Broken(_) => false
      Damaged(_) => true  // That's no fault of the subscription's.
      else => fail e
    }
  }
}

// Delivers all that's live. With `with_history` it also delivers history, but just enough to be
// worth listing the inbox for, so that live positions never wait for a long backfill.
pub fn take_turn(home: Home, edit archive: Archive, with_history: Bool, wait: Duration) -> Outcome {
  outcome = deliver(home, edit archive, with_history, wait)

  // A mark here means that more was published meanwhile, perhaps by an importer that gave up
  // waiting. That gets one more try and no loop, since busy importers could keep a loop going for
  // ever.
  if outcome is :current and home.inbox().is_marked_behind() {
    return deliver(home, edit archive, with_history, wait)
  }

  outcome
}

fn deliver(home: Home, edit archive: Archive, with_history: Bool, wait: Duration) -> Outcome {
  // A message is sent only if there's room for it, and if it takes the last place, only after the
  // inbox has been marked.
  claim before send(_, _, _, _, _) { has_room_for(1) }
  claim before send(_, _, _, _, _) { has_room_for(2) or is_marked() }

  // The mark comes off only an inbox that has room and is owed nothing, and no message follows.
  claim before send(_, _, _, _, _) { Inbox.unmark never called }
  claim before Inbox.unmark(_) {
    has_room_for(1) and last Subscription.backlog returned owed and owed.is_empty()
  }

  // An inbox that's full, or is owed history, is left marked and reported.
  claim if succeeds and result is not :busy { (result is :full) == not has_room_for(1) }
  claim if succeeds and result is :full | :owed_history { is_marked() }

  // Each step is sent as its own message, with the subscription that counts it, before the next.
  claim before Subscription.advance(_, _, _) { Subscription.advance.calls.size == send.calls.size }
  claim before send(_, _, after, sent, _) {
    last Subscription.advance(advanced, catalog, _) returned some(step)
      and identical(advanced, after)
      and sent == message.compose(step, catalog.flock(step.species))
  }

  // It's reported as up to date only if nothing is owed.
  claim if succeeds and result is :current {
    last Subscription.backlog returned owed and owed.is_empty()
  }

  // The inbox is listed once, while others are kept out. That comes before any message is shown, so
  // none is counted twice, and none is sent while an earlier one is still hidden.
  claim Inbox.unread.calls.size <= 1
  claim before Home.inspect(_) { Home.try_lock returned some(_) }
  claim before Inbox.unread(_) { Inbox.reveal_staged never called }
  claim before send(_, _, _, _, _) { finish_sending returned _ }

  // A broken subscription gets nothing, not even a message that a crash left hidden.
  claim before Inbox.reveal_staged(_, _) { Inspection.check_against returned _ }

  _lock = home.try_lock(wait) else return :busy
  inspection = home.inspect()
  var subscription = inspection.check_against(edit archive)
  unread = inspection.unread + finish_sending(home, inspection)

  inbox = home.inbox()
  var room = subscription.terms.capacity - unread
  var history_left = if with_history { 1 + unread / files_per_message } else { 0 }
  while room > 0 and subscription.advance(archive.catalog, history_left > 0) is some(step) {
    invariant last Inspection.check_against returned saved
      and last Inbox.unread returned found
      and found.size + Inbox.reveal_staged.calls.size + room == saved.terms.capacity

    // The mark comes first, so that not even a crash can leave an inbox full without it.
    if room == 1 { inbox.mark_behind() }
    composed = message.compose(step, archive.catalog.flock(step.species))
    send(home, inbox, subscription, composed, archive)
    room -= 1
    if step.via is :history { history_left -= 1 }
  }

  if room > 0 and subscription.backlog(archive.catalog).is_empty() {
    if inbox.is_marked_behind() {
      inbox.unmark()

      // If this process was suspended, an importer may have published more, marked the inbox and
      // left.
      archive.refresh()
      if subscription.has_live_due(archive.catalog) { inbox.mark_behind() }
    }

    return :current
  }

  inbox.mark_behind()
  if room > 0 { :owed_history } else { :full }
}

// Whether the saved capacity allows so many more messages than this turn has found and shown.
spec fn has_room_for(more: Int) -> Bool {
  last Inspection.check_against returned saved
    and last Inbox.unread returned found
    and found.size + Inbox.reveal_staged.calls.size + more <= saved.terms.capacity
}

spec fn is_marked() -> Bool { Inbox.mark_behind returned _ and Inbox.unmark never called }

fn send(home: Home, inbox: Inbox, after: Subscription, sent: message.Message, archive: Archive) {
  // A message is on disk before it counts as sent, and counts as sent before anyone can see it.
  claim before Home.save(_, _, _) { Inbox.stage(_, sent.number, sent.line()) returned _ }
  claim before Inbox.reveal_staged(_, _) { Home.save(_, after) returned _ }
  claim if succeeds { Inbox.reveal_staged(_, sent.number) returned _ }
  claim Inbox.reveal_staged.calls.size <= 1

  inbox.stage(sent.number, sent.line())
  home.save(after, archive)
  inbox.reveal_staged(sent.number)
}

// Reveals the last message, if a crash came between its save and that. Returns how many more
// messages the inbox shows.
fn finish_sending(home: Home, found: Inspection) -> Size {
  if not found.is_staged { return 0 }
  home.sync()
  home.inbox().reveal_staged(found.sent)
  1
}

// Takes turns until the inbox is up to date or full.
pub fn catch_up(home: Home, edit archive: Archive) -> Outcome {
  loop {
    outcome = take_turn(home, edit archive, with_history: true, wait: forever)
    if outcome is :current | :full { return outcome }
  }
}
