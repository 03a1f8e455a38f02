// The command line, and each command from its start to its exit code.
import cli
import format { Flat }
import io
import ./anchor { Anchor }
import ./archive { Archive }
import ./area { Area }
import ./courier
import ./feed { Feed }
import ./home { Home, Label, NotSubscribed }
import ./inbox { Inbox }
import ./input { Input }
import ./lengths { Length, Lengths }
import ./lines
import ./output { Output, PipeRefused }
import ./position { Name }
import ./reader
import ./recount
import ./rounds { Rounds }
import ./status { Status }
import ./subscription { Count, Terms }
import ./transcript { Transcript }
import ./visits_csv { as_csv }

// No command can go around the functions whose claims protect an inbox.
claim never uses Inbox.reveal_staged except [courier.send, courier.finish_sending]
claim never uses Home.save except [courier.send, courier.fix_boundary]
claim never uses Home.remove_subscription except [courier.unsubscribe]
claim never uses courier.send except [courier.deliver]
claim never uses Inbox.unmark except [courier.deliver]
claim never uses Inbox.remove except [reader.print_and_remove]

// No command gives the archive a failed fix.
claim before Archive.publish(_, batch, _) { feed.has_no_failed_fix(batch) }

// Tells researchers when birds enter or leave an area.
data Midflight { command: Command }

Midflight is cli.Cli { command as "COMMAND" }

type Command =
  | import_(hub: cli.File, file: cli.File?)      // publish positions, from a file or standard input
  | subscribe(hub: cli.File, name: Label, Wish)  // create or change a subscription
  | unsubscribe(hub: cli.File, name: Label)      // end one, and leave its inbox as it is
  | catch_up(hub: cli.File, name: Label)         // deliver what an inbox is still owed
  | read_(hub: cli.File, name: Label, Reading)   // print and remove messages, until up to date
  | status(hub: cli.File)                        // say how far behind each subscription is
  | visits(files: List<cli.File>)                // list the visits that these messages add up to
  | recount(hub: cli.File, name: Label, Trial)   // list the visits afresh, from all the positions

Command is cli.Cli { import_ as "import", read_ as "read" }

data Wish {
  species: List<Name>,                          // a species to follow
  area: Area,                                   // south, west, north and east edges, in degrees
  min_stay: Length = Length { seconds: 0 },     // how long a visit must last to count, as in 2h
  min_absence: Length = Length { seconds: 0 },  // how long an absence must last to end a visit
  capacity: Count = 1000,                       // how many messages the inbox may hold
  message_size: Count = 1000,                   // how many positions a message may hold
} where not species.is_empty(), "--species is required"

Wish is cli.Cli {
  species as "--species NAME",
  area as "--area S,W,N,E",
  min_stay as "--min-stay LENGTH",
  min_absence as "--min-absence LENGTH"
}

data Reading {
  follow: Bool,  // keep running, and print each message as it arrives
  pipe: Bool,    // allow a pipe or a socket, and count a message as received once that has taken it
}

Reading is cli.Cli { follow as "-f --follow" }

data Trial {
  min_stay: Length?,     // try this in place of the subscription's minimum stay
  min_absence: Length?,  // try this in place of its minimum absence
}

Trial is cli.Cli {
  min_stay as "--min-stay LENGTH", min_absence as "--min-absence LENGTH"
}

table Exit | code: u8 {
  done     | 0
  failed   | 1
  misused  | 2
  behind   | 3
}

fn import_positions(hub: Path, file: Path?) -> Exit {
  // It reports nothing until every batch has been published.
  claim before Console.print(_) {
    after Feed.next_batch(_) returned batch {
      batch.is_empty() or Archive.publish(_, batch, _) returned _
    }
  }

  // Nor until it has gone round the inboxes since its last batch.
  claim before Console.print(_) {
    after Archive.publish(_, _, _) returned _ { Rounds.deliver_to_all returned _ }
  }

  // Nor unless the hub has been seen in its place since then, and since the input ended.
  claim before Console.print(_) {
    after Feed.next_batch(_) returned _ { Anchor.check returned _ }
      and after Archive.publish(_, _, _) returned _ { Anchor.check returned _ }
  }

  // No line is read after a header that names other columns.
  claim before Feed.take_line(_, _, _) { Feed.take_line never returned :stop }

  var feed = Feed(Input.open(file))
  io.make_folders(hub)
  anchor = Anchor(hub)
  (imported, known) = anchor.reporting_move(() => publish_all(hub, anchor, edit feed))
  anchor.check()
  Console.print("{imported} imported, {known} already known, {feed.rejected} rejected")
  if feed.rejected == 0 { :done } else { :failed }
}

// Returns how many positions were new, and how many were already known.
fn publish_all(hub: Path, anchor: Anchor, edit feed: Feed) -> (Int, Int) {
  var archive = Archive.load(io.Folder.open_to_edit(hub))
  var rounds = Rounds(io.Folder.open_to_edit(hub))
  var imported = 0, known = 0
  while not feed.has_ended {
    batch = feed.next_batch()
    if not batch.is_empty() {
      added = archive.publish(batch, anchor)
      imported += added
      known += batch.size - added
    }

    // Even an import of nothing new delivers, since an earlier one may have been killed before it
    // did.
    if batch.is_empty() and not feed.has_ended {
      rounds.retry(edit archive)
    } else {
      rounds.deliver_to_all(edit archive)
    }
  }

  rounds.finish(edit archive)
  (imported, known)
}

fn subscribe(path: Path, label: Label, wish: Wish) -> Exit {
  hub = io.Folder.open_or_create(path)
  var archive = Archive.load(io.Folder.open_to_read(path))
  home = Home.create(hub, label)
  Wish { species, area, min_stay, min_absence, capacity, message_size } = wish
  lengths = Flat(Lengths { min_stay: min_stay.seconds, min_absence: min_absence.seconds })
  terms = Terms { species: Set.of(species).keys(), area, lengths, capacity, message_size }
  courier.fix_boundary(home, edit archive, terms)
  report_outcome(courier.catch_up(home, edit archive))
}

fn unsubscribe(hub: Path, label: Label) -> Exit {
  courier.unsubscribe(Home.open(io.Folder.open_to_edit(hub), label), hub)
  :done
}

fn catch_up(hub: Path, label: Label) -> Exit {
  home = Home.open(io.Folder.open_to_edit(hub), label)
  var archive = Archive.load(io.Folder.open_to_read(hub))
  report_outcome(courier.catch_up(home, edit archive))
}

fn report_outcome(outcome: courier.Outcome) -> Exit {
  if outcome is :current { return :done }
  Log.line("midflight: the inbox is full, and gets nothing more until it has room")
  :behind
}

fn read_inbox(hub: Path, label: Label, reading: Reading) -> Exit {
  // Nothing is printed or removed until the output has been accepted, as the command line allows.
  claim before io.write_stdout(_) { Output.open(reading.pipe) returned _ }
  claim before Inbox.remove(_, _) { Output.open(reading.pipe) returned _ }

  destination = Output.open(allows_pipe: reading.pipe) catch PipeRefused(refused) {
    Log.line("midflight: {refused}")
    return :misused
  }

  if reading.follow {
    reader.follow(hub, label, destination)
  } else {
    reader.read_all(hub, label, destination)
  }

  :done
}

fn print_status(path: Path) -> Exit {
  hub = io.Folder.open_to_read(path)
  var archive = Archive.load(io.Folder.open_to_read(path))
  var exit = Exit.done
  for label in home.labels(hub) {
    status = Status.of(Home.open(hub, label), edit archive) catch e {
      if e is NotSubscribed(_) { continue }
      Console.print("{label}: BROKEN, {e}")
      exit = :failed
      continue
    }

    Console.print("{label}: {status.line()}")
    if status.is_behind() and exit is :done { exit = :behind }
  }

  exit
}

fn list_visits(files: [cli.File]) -> Exit {
  // Nothing is listed once a line has been refused, or unless the whole account holds together.
  claim before io.write_stdout(_) { Transcript.add never failed and Transcript.visits returned _ }

  var printed = Transcript.new()
  if files.is_empty() {
    lines.for_each(io.stdin(), (line, place) => printed.add(line, place))
  }

  for file in files {
    lines.for_each(io.reader(file.path()), (line, place) => printed.add(line, place))
  }

  io.write_stdout(as_csv(printed.visits()))
  :done
}

fn print_recount(hub: Path, label: Label, trial: Trial) -> Exit {
  terms = Home.open(io.Folder.open_to_read(hub), label).peek().terms()
  archive = Archive.load(io.Folder.open_to_read(hub))
  lengths = Lengths {
    min_stay: trial.min_stay?.seconds else terms.lengths.value.min_stay,
    min_absence: trial.min_absence?.seconds else terms.lengths.value.min_absence,
  }

  found = recount.of(archive.catalog, terms.species, terms.area, lengths)
  io.write_stdout(as_csv(found))
  :done
}

fn run(command: Command) -> Exit {
  match command {
    :import_(hub, file) => import_positions(hub.path(), file?.path())
    :subscribe(hub, label, wish) => subscribe(hub.path(), label, wish)
    :unsubscribe(hub, label) => unsubscribe(hub.path(), label)
    :catch_up(hub, label) => catch_up(hub.path(), label)
    :read_(hub, label, reading) => read_inbox(hub.path(), label, reading)
    :status(hub) => print_status(hub.path())
    :visits(files) => list_visits(files)
    :recount(hub, label, trial) => print_recount(hub.path(), label, trial)
  }
}

fn main() -> u8 {
  midflight = cli.read<Midflight>("midflight", reject_repeats: true) catch e {
    return cli.report(e)
  }

  run(midflight.command).code catch e { io.report(Exit.failed.code, "midflight: {e}") }
}
