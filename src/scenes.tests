// Helpers for the tests that run the real main on a simulated machine.
import io
import sim
import tasks
import server/scenarios { main_host, run_command, wait }
import ./main

pub fn with_tool(scene: fn()) { scenarios.run(main.main, autostart: false, scene) }

// Stork A1 is in the marsh from 09:10 until it's seen outside at 09:30.
pub const flight = """
  species,bird,time,lat,lon
  stork,A1,2027-03-01T09:00:00.000Z,25,10
  stork,A1,2027-03-01T09:10:00.000Z,52,13
  crane,C1,2027-03-01T09:15:00.000Z,52,13
  stork,A1,2027-03-01T09:30:00.000Z,25,10

  """

pub const late = "stork,A1,2027-03-01T09:05:00.000Z,52,13\n"

// Like `with_tool`, with those two in files of the same names.
pub fn with_flight(scene: fn()) {
  scenarios.run(main.main, autostart: false, files: [("flight", flight), ("late", late)], scene)
}

// Runs a command that has to succeed with no warning, and returns what it prints.
pub fn ok(arguments: Str, input: Str = "") -> Text {
  outcome = run_command(arguments, input: input)
  expect outcome.stderr == "" and outcome.exit_code == 0
  outcome.stdout
}

// Like `ok`, but the command may warn.
pub fn succeed(arguments: Str, input: Str = "") -> Text {
  outcome = run_command(arguments, input: input)
  expect outcome.exit_code == 0
  outcome.stdout
}

// Like `succeed`, but a `subscribe` may also stop at a full inbox.
pub fn succeed_or_fill(arguments: Str) -> Text {
  outcome = run_command(arguments)
  expect outcome.exit_code == 0 or (outcome.exit_code == 3 and arguments.starts_with("subscribe"))
  outcome.stdout
}

pub const subscribe_ann = "subscribe hub ann --species stork --area 50,10,55,15"
pub const subscribe_bo = "subscribe hub bo --species stork --species crane --area 50,10,55,15"

pub const no_visits = "species,bird,entered,left\n"

pub fn stork_visit(entered: Str, left: Str) -> Text {
  "stork,A1,2027-03-01T{entered}:00.000Z,2027-03-01T{left}:00.000Z\n"
}

pub fn stork_at(time: Str) -> Text { "stork,A1,2027-03-01T{time}:00.000Z,52,13\n" }

// A line that puts a bird in the marsh at 09:00.
pub fn arrival(bird: Str, species: Str = "stork") -> Text {
  "{species},{bird},2027-03-01T09:00:00.000Z,52,13\n"
}

pub const subscription_path = "hub/subscriptions/ann/subscription.json"

pub fn message_path(number: Int) -> Text {
  "hub/subscriptions/ann/inbox/{number.zero_pad(12)}.json"
}

// The names in an inbox, without their leading zeros.
pub fn inbox_files(label: Str = "ann") -> Text {
  folder = "hub/subscriptions/{label}/inbox/"
  paths = main_host().edit_disk(disk => disk.files.keys())
  paths.filter_map(path => path.strip_prefix(folder)?.trim_chars("0")).sorted().join(" ")
}

// Makes a new subscription's file say that it has sent so many messages. Only one from before there
// were checksums can be told that, so they're cut off.
pub fn as_if_sent(saved: Str, count: Int) -> Text {
  (unsealed, _) = saved.cut_text(`,"position_checksums"`)
  unsealed.replace(`"sent":0`, "\"sent\":{count}") + "}"
}

// Runs `meanwhile` while another process holds Ann's inbox for this long, and does nothing with it.
pub fn while_held(time: Duration, meanwhile: concurrent fn()) {
  _ = tasks.all(
    () => main_host().run_function(() => {
      _lock = io.lock("hub/subscriptions/ann/") catch e { panic("{e}") }
      _ = tasks.sleep(time)
    }),
    () => {
      wait(100ms)
      meanwhile()
    },
  )
}

// Runs the test once for each file operation of `first`, which is suspended there while `meanwhile`
// runs, for `pause` at the longest. Returns both results. The second is none in the runs where
// `first` had already ended. The test fails unless it has fewer than `limit` operations, so that
// none is left out.
pub fn at_each_file_operation<A, B>(
  limit: Int,
  pause: Duration,
  first: concurrent fn() -> A,
  meanwhile: concurrent fn() -> B,
) -> (A, B?) {
  operation = each(1..=limit)
  results = sim.pause_at_file_operation(operation, pause, first, _ => meanwhile())
  if operation == limit { expect results.1 is none }
  results
}
