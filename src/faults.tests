// Several commands at once, and every kill, power cut and disk failure, on a simulated machine.
// Each test ends with the same audit of what the researcher received.
import io
import json
import tasks
import server/scenarios {
  becomes_true, check_all_or_nothing, check_concurrent, main_host, power_loss, read_file,
  remove_file, run_command, start_command, wait, write_file,
}
import ./message { Message }
import ./position { Position }
import ./samples { Minimums, Region, Sample, Species, model_visits }
import ./scenes { at_each_file_operation, message_path, succeed, succeed_or_fill, with_tool }

with scenarios

fn stork(minute: samples.Minute, place: samples.Place) -> Sample {
  Sample { species: :stork, bird: :a, minute, place }
}

// Each station's positions fall between the others', so every import corrects a crossing.
table Station | samples: List<Sample> {
  early       | [stork(2, :marsh), stork(5, :lake), stork(8, :desert)]
  north       | [stork(1, :lake), stork(6, :marsh), Sample { ..stork(3, :marsh), species: :crane }]
  south       | [stork(4, :desert), stork(6, :marsh), stork(9, :marsh)]
}

const subscribe = "subscribe hub ann --message-size 2 --capacity 2 --species stork"
const subscribe_wetland = "{subscribe} --area {Region.wetland.box}"
const change_to_south = "{subscribe} --species crane --area {Region.south.box}"

// Runs a scene in which the early station's positions are already in the archive.
fn with_history(scene: fn()) {
  with_tool(() => {
    for station in Station.all {
      lines = station.samples.map(sample => "{sample.position().line()}\n")
      write_file(station.name, lines.join(""))
    }

    _ = succeed("import hub early")
    scene()
  })
}

// Removes the inbox's messages as a researcher would by hand, with no help from the program. It
// also checks that the inbox is within its capacity, and that it's marked if it's full.
fn collect() -> Text {
  paths =
    List.filled_by(20, number => message_path(number)).filter(path => read_file(path) is not none)
  expect paths.size <= 2
  if paths.size == 2 {
    expect read_file("hub/subscriptions/ann/inbox/BEHIND") is not none
  }

  lines = paths.filter_map(path => read_file(path)).join("")
  for path in paths { remove_file(path) }
  lines
}

// Reads what's left, and checks all that was received against the stations' own lists.
fn audit(
  earlier: Str,
  stations: [Station],
  all_species: [Species],
  region: Region,
  minimums: Minimums = Minimums {},
) {
  lines = earlier + collect() + succeed("read hub ann --pipe")
  var received = List<Position>()
  for index, line in lines.lines() {
    message = json.decode<Message>(line)
    expect message.number == index + 1
    for at in message.positions {
      received.push(Position { species: message.species, bird: at.bird, fix: at.fix() })
    }
  }

  published = Set.of(stations.flat_map(station => station.samples)).keys()
  matching = published.filter(sample => all_species.has(sample.species))
  expect received.map(position => position.line()).sorted()
    == matching.map(sample => sample.position().line()).sorted()
  expect run_command("visits", input: lines).stdout
    == model_visits(published, all_species, region, minimums)
  expect succeed("status hub") == "ann: up to date, 0 of 2 messages unread\n"
  expect read_file("hub/subscriptions/ann/inbox/BEHIND") is none
}

test "a subscription that's made while two stations import gets everything once" {
  with_history(() => {
    commands = ["import hub north", subscribe_wetland, "import hub south"]
    simulate(only: [], () => _ = tasks.map(commands, command => succeed_or_fill(command)))
    audit("", Station.all, [:stork], :wetland)
  })
}

test "a subscription that's changed and read while two stations import gets everything once" {
  with_history(() => {
    _ = succeed_or_fill(subscribe_wetland)
    commands = ["read hub ann --pipe", "import hub north", change_to_south, "import hub south"]
    printed = simulate(only: [], () => tasks.map(commands, command => succeed_or_fill(command)))
    audit(printed[0], Station.all, [:stork, :crane], :south)
  })
}

test "a subscription whose lengths are changed while two stations import gets everything once" {
  with_history(() => {
    _ = succeed_or_fill(subscribe_wetland)
    change = "{subscribe_wetland} --min-stay 2m --min-absence 1m"
    commands = ["read hub ann --pipe", "import hub north", change, "import hub south"]
    printed = simulate(only: [], () => tasks.map(commands, command => succeed_or_fill(command)))
    audit(printed[0], Station.all, [:stork], :wetland, Minimums { stay: 2, absence: 1 })
  })
}

// The first command is suspended before each of its file operations in turn, while the second runs
// from start to end. So the second can't be waiting for the first, and no later command helps out.
test "wherever a subscription and an import meet, they leave nothing undelivered" {
  with_history(() => {
    roomy = "subscribe hub ann --species stork --area {Region.wetland.box}"
    (first, second) = each(("import hub north", roomy), (roomy, "import hub north"))
    (_, meanwhile) = at_each_file_operation(
      limit: 250,
      pause: 1m,
      first: () => succeed_or_fill(first),
      meanwhile: () => { expect start_command(second).wait_for_exit(10s) == 0 },
    )

    if meanwhile is none { return }
    expect succeed("status hub").starts_with("ann: up to date")
    expect read_file("hub/subscriptions/ann/inbox/BEHIND") is none
    expect run_command("visits", input: succeed("read hub ann --pipe")).stdout
      == model_visits(Station.early.samples + Station.north.samples, [:stork], :wetland)
  })
}

test "wherever a command is when a station imports, a sound subscription isn't called broken" {
  with_history(() => {
    roomy = "subscribe hub ann --species stork --area {Region.wetland.box}"
    _ = succeed_or_fill(roomy)
    (first, second) = each(
      ("status hub", "import hub north"),
      ("catch-up hub ann", "import hub north"),
      ("read hub ann --pipe", "import hub north"),
      ("import hub north", "status hub"),
      ("import hub north", "read hub ann --pipe"),
    )

    // A read may wait for the suspended command, whose file operation times out after 30 s.
    pause = if second.starts_with("read") { 10s } else { 1m }
    (paused, meanwhile) = at_each_file_operation(
      limit: 150,
      pause: pause,
      first: () => run_command(first),
      meanwhile: () => run_command(second),
    )

    for outcome in [paused, meanwhile else return] {
      expect outcome.exit_code is 0 | 3 and not outcome.stderr.contains("can't deliver")
    }
  })
}

test "wherever status is when a subscription is ended and made afresh, it isn't called broken" {
  with_history(() => {
    one_each = "subscribe hub ann --species stork --area {Region.wetland.box} --message-size 1"
    (first, second) = each((one_each, subscribe_wetland), (subscribe_wetland, one_each))
    _ = succeed_or_fill(first)
    (status, _) = at_each_file_operation(
      limit: 60,
      pause: 1m,
      first: () => run_command("status hub"),
      meanwhile: () => {
        _ = succeed("unsubscribe hub ann")
        _ = run_command("read hub ann --pipe")
        _ = succeed_or_fill(second)
      },
    )

    expect status.exit_code is 0 | 3
  })
}

test "a subscription that's made afresh in an inbox emptied by hand is sound after a power cut" {
  with_history(() => {
    _ = succeed_or_fill(subscribe_wetland)
    _ = succeed("unsubscribe hub ann")
    main_host().run_function(
      () => for number in 1..=2 {
        io.remove(
          "hub/subscriptions/ann/inbox/{number.zero_pad(12)}.json",
          durable: false,
        ) catch e {
          panic("{e}")
        }
      }
    )

    _ = simulate(() => run_command(subscribe_wetland))
    power_loss()
    expect run_command("status hub").exit_code is 0 | 3
  })
}

test "wherever a delivery is when its subscription is ended, nothing arrives after that" {
  with_history(() => {
    _ = succeed_or_fill(subscribe_wetland)
    _ = collect()
    is_live = each(true, false)
    if not is_live {
      _ = succeed("import hub north")
      _ = succeed("import hub south")  // The inbox has no room for all of this.
      _ = collect()
    }

    (_, meanwhile) = at_each_file_operation(
      limit: 150,
      pause: 1m,
      first: () => run_command(if is_live { "import hub south" } else { "catch-up hub ann" }),
      meanwhile: () => {
        // It may have to wait for the suspended command. If it doesn't, that can add nothing.
        ending = start_command("unsubscribe hub ann")
        has_returned = becomes_true(1s, () => ending.exit_code() is not none)
        if has_returned { _ = collect() }
        (ending, has_returned)
      },
    )

    (ending, has_returned) = meanwhile else return
    expect ending.wait_for_exit(10s) == 0
    if not has_returned { _ = collect() }
    _ = succeed("import hub north")
    expect collect() == "" and succeed("status hub") == ""
  })
}

test "wherever unsubscribe is when a delivery starts, nothing arrives once it has returned" {
  with_history(() => {
    _ = succeed_or_fill(subscribe_wetland)
    _ = collect()
    (_, meanwhile) = at_each_file_operation(
      limit: 30,
      pause: 1m,
      first: () => succeed("unsubscribe hub ann"),
      meanwhile: () => {
        station = start_command("import hub south")

        // If the importer isn't kept out, this leaves it in the middle of sending a message.
        for _ in 0..1000 {
          if read_file("hub/subscriptions/ann/inbox/.000000000003.staged") is not none { break }
          wait(1ms)
        }

        station
      },
    )

    _ = collect()
    expect (meanwhile else return).wait_for_exit(10s) == 0
    expect collect() == "" and succeed("status hub") == ""
  })
}

test "wherever a read is when its subscription is ended and made afresh, the two don't mix" {
  with_history(() => {
    _ = succeed_or_fill(subscribe_wetland)
    subscribe_south = "{subscribe} --area {Region.south.box}"
    (reading, was_made) = at_each_file_operation(
      limit: 150,
      pause: 2s,
      first: () => run_command("read hub ann --pipe"),
      meanwhile: () => {
        _ = succeed("unsubscribe hub ann")
        _ = collect()
        run_command(subscribe_south).exit_code != 1
      },
    )

    if not (was_made else return) { _ = succeed_or_fill(subscribe_south) }

    // A read that had the old subscription's messages leaves all of the new one's to the next.
    is_old = reading.stdout.contains(Region.wetland.box)
    audit(if is_old { "" } else { reading.stdout }, [:early], [:stork], :south)
  })
}

test "whatever fails in an import, running it again delivers everything once" {
  with_history(() => {
    _ = succeed_or_fill(subscribe_wetland)
    var received = collect()
    is_done = simulate(() => run_command("import hub south")).exit_code == 0
    received += collect()
    power_loss()
    if not is_done { _ = succeed("import hub south") }
    audit(received, [:early, :south], [:stork], :wetland)
  })
}

test "whatever fails in a new subscription, making it again delivers everything once" {
  with_history(() => {
    _ = simulate(() => run_command(subscribe_wetland))
    received = collect()
    _ = succeed("import hub south")
    _ = succeed_or_fill(subscribe_wetland)
    power_loss()
    audit(received, [:early, :south], [:stork], :wetland)
  })
}

test "whatever fails in a change, making it again delivers everything once" {
  with_history(() => {
    _ = succeed_or_fill(subscribe_wetland)
    var received = collect()
    _ = succeed("import hub north")
    received += collect()
    _ = simulate(() => run_command(change_to_south))
    received += collect()
    _ = succeed_or_fill(change_to_south)
    audit(received, [:early, :north], [:stork, :crane], :south)
  })
}

test "whatever fails in a read, no message is lost, though one may be printed again" {
  with_history(() => {
    _ = succeed_or_fill(subscribe_wetland)
    _ = succeed("import hub south")
    printed =
      simulate(() => run_command("read hub ann --pipe")).stdout + succeed("read hub ann --pipe")
    var lines = printed.lines()
    lines.dedup()
    audit(lines.map(line => "{line}\n").join(""), [:early, :south], [:stork], :wetland)
  })
}

test "whatever fails in a hub's first import, it's all or nothing" {
  with_history(() => {
    _ = succeed_or_fill("subscribe new ann --species stork --area {Region.wetland.box}")
    check_all_or_nothing("import new south", reads: ["recount new ann"])
  })
}

test "whatever fails as a subscription is ended, ending it again leaves its messages" {
  with_history(() => {
    _ = succeed_or_fill(subscribe_wetland)
    _ = simulate(() => run_command("unsubscribe hub ann"))
    _ = run_command("unsubscribe hub ann")  // It fails if the first had got far enough.
    expect succeed("status hub") == ""
    expect run_command("visits", input: collect()).stdout
      == model_visits(Station.early.samples, [:stork], :wetland)
  })
}
