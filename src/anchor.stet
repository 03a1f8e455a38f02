// Ties a command that keeps running to its hub's path. An open folder stays open wherever it's
// moved, so the command wouldn't notice otherwise.
import io

// The folder is held open, so that no later one can be given its inode.
pub type Anchor { path: Path, folder: io.Folder }

pub data HubMoved {}

pub HubMoved is Shown {
  fn text(self) -> LogLine { "the hub was moved or replaced" }
}

// Call this before the hub is opened for anything else.
pub fn Anchor.new(path: Path) -> Anchor { Anchor { path, folder: io.Folder.open_to_read(path) } }

// Fails unless the path still leads to the folder that it did at first.
pub fn Anchor.check(self) {
  began = @folder.stat() else fail HubMoved {}
  now = io.stat(@path) else fail HubMoved {}
  if not now.is_same_file(began) { fail HubMoved {} }
}

// Runs `work`. A hub that's gone can cause any failure, so it's reported in place of that one.
pub fn Anchor.reporting_move<T, E>(self, work: fn() -> T fails E) -> T {
  work() catch e {
    @check()
    fail e
  }
}
