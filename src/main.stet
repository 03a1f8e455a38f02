// The command line, and each command from its start to its exit code.
import cli
import io
import ./archive { Archive }
import ./feed { Feed }

// Tells researchers when birds enter or leave an area.
data Midflight { command: Command }

Midflight is cli.Cli { command as "COMMAND" }

type Command =
  | import_(hub: cli.File, file: cli.File?)  // publish positions, from a file or standard input

Command is cli.Cli { import_ as "import" }

table Exit | code: u8 {
  done     | 0
  failed   | 1
}

fn import_positions(hub: Path, file: Path?) -> Exit {
  var feed = Feed.open(file)
  var archive = Archive.load(io.Folder.open_or_create(hub))
  var imported = 0, known = 0
  while not feed.has_ended {
    batch = feed.next_batch()
    if batch.is_empty() { continue }
    added = archive.publish(batch)
    imported += added
    known += batch.size - added
  }

  Console.print("{imported} imported, {known} already known, {feed.rejected} rejected")
  if feed.rejected == 0 { :done } else { :failed }
}

fn run(command: Command) -> Exit {
  match command {
    :import_(hub, file) => import_positions(hub.path(), file?.path())
  }
}

fn main() -> u8 {
  midflight = cli.read<Midflight>("midflight") catch e { return cli.report(e) }
  run(midflight.command).code catch e { io.report(Exit.failed.code, "midflight: {e}") }
}
