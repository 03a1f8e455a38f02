// How far behind a subscription is. This is worked out from the archive each time, and takes no
// lock, so it's right even if an importer was killed, a process is stuck or the disk is full.
import ./archive { Archive }
import ./home { Home }
import ./subscription { Backlog }

// `is_staged` means that the last message counts as sent, but hasn't appeared yet.
pub type Status { unread: Size, capacity: Int, backlog: Backlog, is_staged: Bool }

pub fn Status.of(home: Home, edit archive: Archive) -> Status {
  found = home.inspect()
  subscription = found.check_against(edit archive)
  Status {
    is_staged: found.is_staged,
    unread: found.unread,
    capacity: subscription.terms.capacity,
    backlog: subscription.backlog(archive.catalog),
  }
}

pub fn Status.is_behind(self) -> Bool { @is_staged or not @backlog.is_empty() }

pub fn Status.line(self) -> Text {
  var parts: List<Text> = [if @is_behind() { "BEHIND" } else { "up to date" }]
  if @unread >= @capacity { parts.push("inbox full") }
  parts.push("{@unread} of {@capacity} messages unread")
  if @backlog.history > 0 {
    parts.push("{@backlog.history.with_noun("position", "positions")} of history waiting")
  }

  if @backlog.live > 0 {
    parts.push("{@backlog.live.with_noun("live position", "live positions")} waiting")
  }

  if @backlog.revisions > 0 {
    parts.push("{@backlog.revisions.with_noun("revision", "revisions")} waiting")
  }

  if @is_staged { parts.push("a message on its way") }
  parts.join(", ")
}
