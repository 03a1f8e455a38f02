// These tests run the real main on a simulated machine.
import io
import server/scenarios {
  CommandResult, becomes_true, main_host, read_file, remove_file, run_command, start_command, wait,
  write_file,
}
import ./scenes {
  as_if_sent, flight, inbox_files, late, message_path, no_visits, ok, stork_at, stork_visit,
  subscribe_ann, subscribe_bo, subscription_path, while_held, with_flight,
}

with scenarios

test "a new subscription fills in its history" {
  with_flight(() => {
    _ = ok("import hub flight")
    expect ok("{subscribe_ann} --message-size 2") == ""
    expect inbox_files() == "1.json 2.json"

    at = `{"bird":"A1","time":"2027-03-01T09:30:00.000Z","lat":25.0000000,"lon":10.0000000}`
    expect read_file(message_path(2))
      == `{"number":2,"via":"history","species":"stork","area":"50,10,55,15","withdrawn":[],`
        + "\"notices\":[\{\"event\":\"left\",\"at\":{at}}],\"positions\":[{at}]}\n"
  })
}

test "history stops at a full inbox, and goes on once there's room" {
  with_flight(() => {
    _ = ok("import hub flight")
    expect run_command("{subscribe_ann} --message-size 1 --capacity 2") == CommandResult {
      exit_code: 3,
      stderr: "midflight: the inbox is full, and gets nothing more until it has room\n",
    }

    expect inbox_files() == "1.json 2.json BEHIND"

    remove_file(message_path(1))
    remove_file(message_path(2))
    _ = ok("catch-up hub ann")
    expect inbox_files() == "3.json"
  })
}

test "a wrong command line makes nothing" {
  with_flight(() => {
    arguments = each(
      "subscribe hub ann --area 50,10,55,15",
      "subscribe hub ann --species stork --area 55,10,50,15",
      "subscribe hub ../ann --species stork --area 50,10,55,15",
      "{subscribe_ann} --capacity 0",
      "{subscribe_ann} --min-stay 90",
      "{subscribe_ann} --min-stay -1h",
      "{subscribe_ann} --min-absence 3651d",
    )
    expect run_command(arguments).exit_code == 2
    expect not main_host().edit_disk(disk => disk.is_folder("hub"))
  })
}

test "only --species may be given twice, even with the same value" {
  with_flight(() => {
    _ = ok("import hub flight")
    _ = ok("{subscribe_ann} --species crane --species stork")
    (command, option, first, second) = each(
      ("subscribe hub ann --species stork", "--area", "50,10,55,15", "30,10,35,15"),
      (subscribe_ann, "--min-stay", "1h", "2h"),
      (subscribe_ann, "--min-absence", "0", "2h"),
      (subscribe_ann, "--capacity", "1000", "5"),
      (subscribe_ann, "--message-size", "5", "6"),
      ("recount hub ann", "--min-stay", "1h", "2h"),
      ("recount hub ann", "--min-absence", "1h", "0"),
    )

    before = main_host().edit_disk(disk => disk.files)
    outcome =
      run_command("{command} {option} {first} {option}{each(" ", "=")}{each(first, second)}")
    expect outcome.exit_code == 2 and outcome.stdout == ""
    expect outcome.stderr.contains("{option} was given twice")
    expect main_host().edit_disk(disk => disk.files) == before
    expect ok("read hub ann --pipe --pipe").lines().size == 2
  })
}

test "an importer delivers to a subscription that was made while it ran" {
  with_flight(() => {
    station = start_command("import hub")
    station.type_text(flight)
    wait(1s)
    _ = ok(subscribe_ann)
    station.type_text(late)
    wait(1s)

    expect inbox_files() == "1.json 2.json"
    expect (read_file(message_path(1)) else "").contains(`"via":"history"`)
    correction = read_file(message_path(2)) else ""
    expect correction.contains(`"via":"live"`)
    expect correction.contains(
      `"withdrawn":[{"event":"entered","at":{"bird":"A1","time":"2027-03-01T09:10:00.000Z"`
    )
    expect correction.contains(
      `"notices":[{"event":"entered","at":{"bird":"A1","time":"2027-03-01T09:05:00.000Z"`
    )
  })
}

test "a full inbox stops neither the importer nor another inbox, and is refilled when emptied" {
  with_flight(() => {
    _ = ok("{subscribe_ann} --message-size 2 --capacity 1")
    _ = ok(subscribe_bo)
    station = start_command("import hub")
    station.type_text(flight)
    wait(1s)
    station.type_text(late)
    wait(1s)
    expect read_file("hub/positions.csv") == flight + late
    expect inbox_files("ann") == "1.json BEHIND" and inbox_files("bo") == "1.json 2.json 3.json"

    remove_file(message_path(1))
    expect becomes_true(1s, () => inbox_files() == "2.json BEHIND")
    remove_file(message_path(2))
    expect becomes_true(1s, () => inbox_files() == "")

    station.close_input()
    expect station.wait_for_exit(1s) == 0
    expect station.stderr() == "midflight: ann's inbox is full\n"
  })
}

test "a broken subscription stops neither the importer nor another inbox" {
  with_flight(() => {
    _ = ok(subscribe_ann)
    _ = ok(subscribe_bo)
    write_file(subscription_path, "[]")
    outcome = run_command("import hub late")
    expect outcome.exit_code == 0
    expect outcome.stderr.starts_with(
      "midflight: can't deliver to ann: subscription.json is damaged"
    )
    expect inbox_files("ann") == "BEHIND" and inbox_files("bo") == "1.json"

    status = run_command("status hub")
    expect status.exit_code == 1 and status.stdout.starts_with("ann: BROKEN, subscription.json is")
    expect status.stdout.ends_with("\nbo: up to date, 1 of 1000 messages unread\n")
  })
}

test "nor does one whose count of messages is damaged" {
  with_flight(() => {
    _ = ok(subscribe_ann)
    _ = ok(subscribe_bo)
    write_file(subscription_path, as_if_sent(read_file(subscription_path) else "", 1 << 56))
    expect run_command("import hub late") == CommandResult {
      stdout: "1 imported, 0 already known, 0 rejected\n",
      stderr: "midflight: can't deliver to ann: its messages have run out of numbers\n",
    }

    expect inbox_files("ann") == "BEHIND" and inbox_files("bo") == "1.json"
  })
}

test "a changed digit in a subscription is reported as damage, and repeats nothing" {
  with_flight(() => {
    _ = ok("{subscribe_ann} --message-size 1")
    _ = ok("import hub flight")
    saved = read_file(subscription_path) else panic("it was saved")
    write_file(subscription_path, saved.replace(`"next_live":3`, `"next_live":2`))

    damaged = "subscription.json is damaged: it doesn't match its checksums\n"
    expect run_command("status hub")
      == CommandResult { exit_code: 1, stdout: "ann: BROKEN, {damaged}" }
    expect run_command("import hub late").stderr == "midflight: can't deliver to ann: {damaged}"
    expect inbox_files() == "1.json 2.json 3.json BEHIND"
    expect ok("recount hub ann") == no_visits + stork_visit("09:05", "09:30")
    _ = ok("unsubscribe hub ann")
    expect ok("status hub") == ""
  })
}

test "an importer leaves history to the subscriber" {
  with_flight(() => {
    _ = ok("import hub flight")
    expect run_command("{subscribe_ann} --message-size 1 --capacity 2").exit_code == 3
    remove_file(message_path(1))
    remove_file(message_path(2))
    _ = ok("import hub late")
    expect inbox_files() == "3.json BEHIND"
    expect (read_file(message_path(3)) else "").contains(`"via":"live"`)
  })
}

test "an importer waits for an inbox that's briefly held" {
  with_flight(() => {
    _ = ok(subscribe_ann)
    while_held(2s, () => _ = ok("import hub late"))
    expect inbox_files() == "1.json"
  })
}

test "an inbox that's held by a stuck process is marked, and left behind" {
  with_flight(() => {
    _ = ok(subscribe_ann)
    _ = ok(subscribe_bo)
    while_held(1m, () => {
      station = start_command("import hub late")
      expect becomes_true(1s, () => inbox_files("bo") == "1.json")
      expect station.wait_for_exit(6s) == 0
      expect station.stderr() == "midflight: ann's inbox is held by a stuck process\n"
    })

    expect inbox_files() == "BEHIND"
    _ = ok("catch-up hub ann")
    expect inbox_files() == "1.json"
  })
}

test "reading goes on past a full inbox, and a late position corrects the visit" {
  with_flight(() => {
    _ = ok("import hub flight")
    expect run_command("{subscribe_ann} --message-size 1 --capacity 1").exit_code == 3
    var messages = ok("read hub ann --pipe")
    expect inbox_files() == "" and ok("read hub ann --pipe") == ""
    expect ok("visits", messages) == no_visits + stork_visit("09:10", "09:30")

    expect run_command("import hub late").exit_code == 0
    messages += ok("read hub ann --pipe")
    expect ok("visits", messages) == no_visits + stork_visit("09:05", "09:30")
    expect ok("recount hub ann") == ok("visits", messages)
  })
}

test "a new area corrects the visits, and repeats no position" {
  with_flight(() => {
    _ = ok("import hub flight")
    _ = ok(subscribe_ann)
    _ = ok("subscribe hub ann --species stork --area 20,0,30,20")
    expect (read_file(message_path(2)) else "").ends_with("\"positions\":[]}\n")
    expect ok("visits {message_path(1)} {message_path(2)}")
      == no_visits + stork_visit("09:00", "09:10") + "stork,A1,2027-03-01T09:30:00.000Z,\n"
    expect run_command("visits {message_path(2)}") == CommandResult {
      exit_code: 1,
      stderr: "midflight: {message_path(2)}, line 1: message 1 is missing\n",
    }
  })
}

test "a message that couldn't be printed stays in the inbox" {
  with_flight(() => {
    _ = ok("import hub flight")
    _ = ok(subscribe_ann)
    researcher = start_command("read hub ann --pipe")
    researcher.close_output()
    expect researcher.wait_for_exit(1m) == 1
    expect inbox_files() == "1.json"
  })
}

// A scene has no /dev/stdout, so here the output is only known not to be a terminal. See
// test/outputs.py for real ones.
test "a read into a pipe is refused, and takes nothing" {
  with_flight(() => {
    _ = ok("import hub flight")
    _ = ok(subscribe_ann)
    outcome = run_command(each("read hub ann", "read hub ann --follow"))
    expect outcome.exit_code == 2 and outcome.stdout == ""
    expect outcome.stderr.contains("into a file, or give --pipe")
    expect inbox_files() == "1.json"

    expect run_command("read hub ann", has_terminal: true).exit_code == 0
    expect inbox_files() == ""
  })
}

test "a subscription that doesn't exist is named as such" {
  with_flight(() => {
    _ = ok("import hub flight")
    expect run_command("{each("read --pipe", "catch-up", "recount", "unsubscribe")} hub ann")
      == CommandResult { exit_code: 1, stderr: "midflight: there's no such subscription\n" }
  })
}

test "status says what each inbox is owed" {
  with_flight(() => {
    _ = ok("import hub flight")
    _ = ok(subscribe_bo)
    expect ok("status hub") == "bo: up to date, 2 of 1000 messages unread\n"

    _ = run_command("{subscribe_ann} --message-size 1 --capacity 1")
    _ = run_command("import hub late")
    _ = run_command("subscribe hub ann --species stork --area 0,0,1,1 --capacity 1")
    _ = run_command("import hub", input: late.replace("A1", "A2"))
    expect run_command("status hub") == CommandResult {
      exit_code: 3,
      stdout: "ann: BEHIND, inbox full, 1 of 1 messages unread, 3 positions of history waiting, "
        + "1 live position waiting, 1 revision waiting\nbo: up to date, 4 of 1000 messages unread\n",
    }
  })
}

test "status answers while a stuck process holds the inbox" {
  with_flight(() => {
    _ = ok(subscribe_ann)
    while_held(1m, () => {
      station = start_command("import hub late")
      wait(1s)
      station.signal(:kill)
      expect run_command("status hub").stdout
        == "ann: BEHIND, 0 of 1000 messages unread, 1 live position waiting\n"
    })
  })
}

test "a follower prints each message as it arrives, and keeps other readers out" {
  with_flight(() => {
    _ = ok("import hub flight")
    _ = ok(subscribe_ann)
    follower = start_command("read hub ann --pipe --follow")
    expect becomes_true(1s, () => follower.stdout().lines().size == 1)

    _ = ok("import hub late")
    expect becomes_true(1s, () => follower.stdout().lines().size == 2)
    expect ok("visits", follower.stdout()) == no_visits + stork_visit("09:05", "09:30")
    expect run_command("read hub ann --pipe").stderr
      == "midflight: another process is reading this inbox\n"
    follower.signal(:term)
  })
}

test "an ended subscription gets nothing more, and its name is free once its inbox is empty" {
  with_flight(() => {
    _ = ok("import hub flight")
    _ = ok(subscribe_ann)
    _ = ok("unsubscribe hub ann")
    _ = ok("import hub late")
    expect inbox_files() == "1.json" and ok("status hub") == ""
    expect run_command(subscribe_ann).stderr
      == "midflight: the inbox still has messages from an earlier subscription\n"

    remove_file(message_path(1))
    _ = ok(subscribe_ann)
    expect ok("visits {message_path(1)}") == no_visits + stork_visit("09:05", "09:30")
  })
}

test "a subscription that's ended in the middle of an import stays ended" {
  with_flight(() => {
    _ = ok("{subscribe_ann} --message-size 1")
    write_file("many", List.filled_by(300, bird => late.replace("A1", "B{bird}")).join(""))
    station = start_command("import hub many")
    while read_file(message_path(1)) is none { wait(1ms) }
    _ = ok("unsubscribe hub ann")
    when_ended = inbox_files()

    expect station.wait_for_exit(1m) == 0
    expect inbox_files() == when_ended and ok("status hub") == ""
  })
}

test "an ended subscription's follower doesn't get the messages of a new one" {
  with_flight(() => {
    _ = ok("import hub flight")
    _ = ok(subscribe_ann)
    follower = start_command("read hub ann --pipe --follow")
    wait(1s)
    _ = ok("unsubscribe hub ann")

    subscribe_anew = "subscribe hub ann --species stork --area 20,0,30,20"
    too_soon = run_command(subscribe_anew)
    wait(10s)
    expect ok("visits", follower.stdout()) == no_visits + stork_visit("09:10", "09:30")
    expect follower.exit_code() == 1
    expect too_soon == CommandResult {
      exit_code: 1,
      stderr: "midflight: another process is reading this inbox\n",
    }

    _ = ok(subscribe_anew)
    expect ok("visits", ok("read hub ann --pipe")) == ok("recount hub ann")
  })
}

test "a damaged subscription isn't saved over, but can be ended" {
  with_flight(() => {
    _ = ok(subscribe_ann)
    write_file(subscription_path, "[]")
    expect run_command(subscribe_ann).exit_code == 1
    _ = ok("unsubscribe hub ann")
    expect ok("status hub") == ""
  })
}

test "the largest capacity and message size work" {
  with_flight(() => {
    _ = ok("import hub flight")
    _ = ok("{subscribe_ann} --capacity {Int.max_value()} --message-size {Int.max_value()}")
    _ = ok("import hub late")
    expect inbox_files() == "1.json 2.json"
  })
}

test "an import that fills the disk with messages still succeeds, and reading makes room" {
  with_flight(() => {
    _ = ok("{subscribe_ann} --message-size 1")
    main_host().edit_disk(disk => disk.free_bytes = 4000)
    lines = List.filled_by(30, bird => late.replace("A1", "B{bird}")).join("")
    outcome = run_command("import hub", input: lines)
    expect outcome.exit_code == 0 and outcome.stderr.contains("can't deliver to ann")
    expect inbox_files().contains("BEHIND") and run_command("status hub").exit_code == 3

    expect ok("read hub ann --pipe").lines().size == 30
    expect inbox_files() == ""
  })
}

test "a subscription whose inbox has been removed can be mended or ended" {
  with_flight(() => {
    _ = ok(subscribe_ann)
    main_host()
      .run_function(() => io.remove("hub/subscriptions/ann/inbox") catch e { panic("{e}") })
    outcome = run_command("import hub late")
    expect outcome.exit_code == 0 and outcome.stderr.contains("can't deliver to ann")

    is_mended = each(true, false)
    _ = ok(if is_mended { subscribe_ann } else { "unsubscribe hub ann" })
    expect inbox_files() == if is_mended { "1.json" } else { "" }
  })
}

test "a lower capacity removes no message, and nothing more comes until there's room" {
  with_flight(() => {
    _ = ok("import hub flight")
    _ = ok("{subscribe_ann} --message-size 1")
    expect run_command("{subscribe_ann} --capacity 2").exit_code == 3
    expect inbox_files() == "1.json 2.json 3.json BEHIND"

    remove_file(message_path(1))
    expect run_command("import hub late").stderr == "midflight: ann's inbox is full\n"
    expect inbox_files() == "2.json 3.json BEHIND"

    remove_file(message_path(2))
    expect run_command("catch-up hub ann").exit_code == 3
    expect inbox_files() == "3.json 4.json BEHIND"
  })
}

test "other files in an inbox take no room, and aren't read" {
  with_flight(() => {
    _ = ok("{subscribe_ann} --capacity 2")
    for name in ["7.json", "notes"] { write_file("hub/subscriptions/ann/inbox/{name}", "mine\n") }
    _ = ok("import hub late")
    expect ok("read hub ann --pipe").lines().size == 1
    expect inbox_files() == "7.json notes"
  })
}

test "a message that a crash left hidden is reported, and takes its place in the inbox" {
  with_flight(() => {
    _ = ok("{subscribe_ann} --capacity 1")
    _ = run_command("import hub late")
    write_file(
      "hub/subscriptions/ann/inbox/.000000000001.staged",
      read_file(message_path(1)) else panic("it was delivered"),
    )
    remove_file(message_path(1))
    expect run_command("status hub") == CommandResult {
      exit_code: 3,
      stdout: "ann: BEHIND, 0 of 1 messages unread, a message on its way\n",
    }

    expect run_command("import hub flight").stderr == "midflight: ann's inbox is full\n"
    expect inbox_files() == "1.json BEHIND"
  })
}

test "an importer that stays open warns once of a stuck inbox, and delivers when it's free" {
  with_flight(() => {
    _ = ok(subscribe_ann)
    station = start_command("import hub")
    while_held(20s, () => {
      station.type_text(late)
      wait(15s)
      expect inbox_files() == "BEHIND"
    })

    expect becomes_true(1s, () => inbox_files() == "1.json")
    station.close_input()
    expect station.wait_for_exit(1s) == 0
    expect station.stderr() == "midflight: ann's inbox is held by a stuck process\n"
  })
}

test "a subscription that's newer than a restored archive is broken, however long that grows" {
  with_flight(() => {
    _ = ok(subscribe_ann)
    _ = ok("import hub", stork_at("09:10"))
    older = read_file("hub/head.json") else panic("it was saved")
    _ = ok("import hub", stork_at("09:20"))
    write_file("hub/head.json", older)

    for time in ["09:15", "09:20", "09:25"] {
      expect run_command("import hub", input: stork_at(time)) == CommandResult {
        stdout: "1 imported, 0 already known, 0 rejected\n",
        stderr: "midflight: can't deliver to ann: it doesn't match the archive\n",
      }

      expect run_command("status hub")
        == CommandResult { exit_code: 1, stdout: "ann: BROKEN, it doesn't match the archive\n" }
      expect inbox_files() == "1.json 2.json BEHIND"
    }

    expect ok("recount hub ann") == no_visits + "stork,A1,2027-03-01T09:10:00.000Z,\n"
    _ = ok("unsubscribe hub ann")
    expect ok("status hub") == ""
  })
}

fn stork_outside(time: Str) -> Text { stork_at(time).replace("52,13", "49,13") }

// Stork A1 looks in at 06:00 and is away for half an hour. From 08:00 it stays, but for one hop.
fn hops() -> Text {
  [
    stork_at("06:00"),
    stork_outside("06:10"),
    stork_outside("06:40"),
    stork_at("08:00"),
    stork_outside("08:20"),
    stork_at("09:00"),
  ].join("")
}

const open_since_eight = "stork,A1,2027-03-01T08:00:00.000Z,\n"

test "a recount tries lengths, and changes nothing" {
  with_flight(() => {
    _ = ok("import hub", hops())
    _ = ok(subscribe_ann)
    every_hop = ok("recount hub ann")
    expect every_hop.lines().size == 4

    expect ok("recount hub ann --min-absence 30m")
      == no_visits + stork_visit("06:00", "06:10") + open_since_eight
    expect ok("recount hub ann --min-absence 1801s")
      == no_visits + "stork,A1,2027-03-01T06:00:00.000Z,\n"
    expect ok("recount hub ann --min-absence 30m --min-stay 1h") == no_visits + open_since_eight
    expect ok("recount hub ann --min-absence 30m --min-stay 3601s") == no_visits
    expect ok("recount hub ann --min-stay 1s") == no_visits
    expect run_command("recount hub ann --min-stay 90").exit_code == 2
    expect ok("recount hub ann") == every_hop and inbox_files() == "1.json"
  })
}

// What each message that's read says between its number and its notices.
fn read_headings() -> List<Text> {
  ok("read hub ann --pipe").lines().map(line => {
    Text((line.cut(',').1 else panic("it has members")).cut_text(`,"withdrawn"`).0)
  })
}

const stork_revision = `"via":"revision","species":"stork","area":"50,10,55,15"`

test "messages give their lengths, and each is 0 unless it's given, also in a change" {
  with_flight(() => {
    _ = ok("import hub", hops())
    _ = ok("{subscribe_ann} --min-stay 60m --min-absence 3650d")
    expect read_headings() == [
      `"via":"history","species":"stork","area":"50,10,55,15",`
        + `"min_stay":3600,"min_absence":315360000`,
    ]

    _ = ok("{subscribe_ann} --min-stay 1h --min-absence 87600h")
    expect read_headings() == []
    _ = ok("{subscribe_ann} --min-stay 1h")
    expect read_headings() == [stork_revision + `,"min_stay":3600`]
    _ = ok("{subscribe_ann} --min-stay 0 --min-absence 1s")
    expect read_headings() == [stork_revision + `,"min_absence":1`]
    _ = ok(subscribe_ann)
    expect read_headings() == [stork_revision]
  })
}

test "a dropped species has no lengths, and gets the current ones when it's taken up again" {
  with_flight(() => {
    _ = ok("{subscribe_ann} --min-stay 1h")
    _ = ok("subscribe hub ann --species crane --area 50,10,55,15 --min-stay 1h")
    expect read_headings() == [`"via":"revision","species":"stork"`]
    _ = ok("{subscribe_ann} --min-stay 2h")
    expect read_headings()
      == [stork_revision + `,"min_stay":7200`, `"via":"revision","species":"crane"`]
  })
}

test "a subscription is behind until a new length's revision has been sent" {
  with_flight(() => {
    _ = ok("import hub", hops())
    _ = ok(subscribe_ann)
    expect run_command("{subscribe_ann} --capacity 1 --min-absence 1s").exit_code == 3
    expect run_command("status hub") == CommandResult {
      exit_code: 3,
      stdout: "ann: BEHIND, inbox full, 1 of 1 messages unread, 1 revision waiting\n",
    }

    expect ok("visits", ok("read hub ann --pipe")) == ok("recount hub ann")
    expect ok("status hub") == "ann: up to date, 0 of 1 messages unread\n"
  })
}

test "a recount uses each of the subscription's lengths that it isn't given" {
  with_flight(() => {
    _ = ok("import hub", hops())
    _ = ok("{subscribe_ann} --min-stay 1h --min-absence 30m")
    expect ok("recount hub ann --min-stay 0")
      == no_visits + stork_visit("06:00", "06:10") + open_since_eight
    expect ok("recount hub ann --min-absence 0") == no_visits
    expect ok("recount hub ann") == no_visits + open_since_eight
  })
}

fn godwit_at(time: Str, lat: Int, lon: Str) -> Text {
  "\{\"bird\":\"G1\",\"time\":\"2027-03-01T{time}:00.000Z\",\"lat\":{lat}.0000000,\"lon\":{lon}}"
}

test "a godwit is followed over the 180th meridian, through a tie and a full inbox, and dropped" {
  track = """
    godwit,G1,2027-03-01T09:00:00Z,55,170
    godwit,G1,2027-03-01T12:00:00+02:00,55,179.5
    "godwit","G1",2027-03-01T10:00:00Z,55.0,179.50
    godwit,G1,2027-03-01T11:00:00Z,61,-175
    godwit,G1,2027-03-01T11:00:00Z,60,-175

    """
  subscribe = "subscribe hub ann --area 50,175,60,-175"
  full = CommandResult {
    exit_code: 3,
    stderr: "midflight: the inbox is full, and gets nothing more until it has room\n",
  }

  with_flight(() => {
    expect ok("import hub", track) == "4 imported, 1 already known, 0 rejected\n"
    expect run_command("{subscribe} --species godwit --capacity 1 --message-size 3") == full
    expect run_command("import hub", input: "godwit,G1,2027-03-01T12:00:00Z,55,-180\n")
      == CommandResult {
        stdout: "1 imported, 0 already known, 0 rejected\n",
        stderr: "midflight: ann's inbox is full\n",
      }

    expect run_command("catch-up hub ann") == full
    expect run_command("status hub") == CommandResult {
      exit_code: 3,
      stdout: "ann: BEHIND, inbox full, 1 of 1 messages unread, 1 position of history waiting, "
        + "1 live position waiting\n",
    }

    expect ok("recount hub ann")
      == no_visits
        + "godwit,G1,2027-03-01T10:00:00.000Z,2027-03-01T11:00:00.000Z\n"
        + "godwit,G1,2027-03-01T12:00:00.000Z,\n"

    expect ok("{subscribe} --species crane") == ""
    first = godwit_at("09:00", 55, "170.0000000")
    entered = godwit_at("10:00", 55, "179.5000000")
    left = godwit_at("11:00", 61, "-175.0000000")
    notices = "[\{\"event\":\"entered\",\"at\":{entered}},\{\"event\":\"left\",\"at\":{left}}]"
    expect ok("read hub ann --pipe")
      == `{"number":1,"via":"history","species":"godwit","area":"50,175,60,-175","withdrawn":[],`
        + "\"notices\":{notices},\"positions\":[{first},{entered},{left}]}\n"
        + `{"number":2,"via":"revision","species":"godwit",`
        + "\"withdrawn\":{notices},\"notices\":[],\"positions\":[]}\n"
  })
}
