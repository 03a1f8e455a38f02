// These tests run the real main on a simulated machine.
import server/scenarios { CommandResult, main_host, read_file, run_command, write_file }
import ./scenes {
  as_if_sent, inbox_files, no_visits, ok, stork_at, stork_visit, subscribe_ann, subscribe_bo,
  subscription_path, with_flight,
}

with scenarios

test "a wrong command line makes nothing" {
  with_flight(() => {
    arguments = each(
      "subscribe hub ann --area 50,10,55,15",
      "subscribe hub ann --species stork --area 55,10,50,15",
      "subscribe hub ../ann --species stork --area 50,10,55,15",
      "{subscribe_ann} --capacity 0",
      "{subscribe_ann} --min-stay 90",
      "{subscribe_ann} --min-stay -1h",
      "{subscribe_ann} --min-absence 3651d",
    )
    expect run_command(arguments).exit_code == 2
    expect not main_host().edit_disk(disk => disk.is_folder("hub"))
  })
}

test "only --species may be given twice, even with the same value" {
  with_flight(() => {
    _ = ok("import hub flight")
    _ = ok("{subscribe_ann} --species crane --species stork")
    (command, option, first, second) = each(
      ("subscribe hub ann --species stork", "--area", "50,10,55,15", "30,10,35,15"),
      (subscribe_ann, "--min-stay", "1h", "2h"),
      (subscribe_ann, "--min-absence", "0", "2h"),
      (subscribe_ann, "--capacity", "1000", "5"),
      (subscribe_ann, "--message-size", "5", "6"),
      ("recount hub ann", "--min-stay", "1h", "2h"),
      ("recount hub ann", "--min-absence", "1h", "0"),
    )

    before = main_host().edit_disk(disk => disk.files)
    outcome =
      run_command("{command} {option} {first} {option}{each(" ", "=")}{each(first, second)}")
    expect outcome.exit_code == 2 and outcome.stdout == ""
    expect outcome.stderr.contains("{option} was given twice")
    expect main_host().edit_disk(disk => disk.files) == before
    expect ok("read hub ann --pipe --pipe").lines().size == 2
  })
}

test "a broken subscription stops neither the importer nor another inbox" {
  with_flight(() => {
    _ = ok(subscribe_ann)
    _ = ok(subscribe_bo)
    write_file(subscription_path, "[]")
    outcome = run_command("import hub late")
    expect outcome.exit_code == 0
    expect outcome.stderr.starts_with(
      "midflight: can't deliver to ann: subscription.json is damaged"
    )
    expect inbox_files("ann") == "BEHIND" and inbox_files("bo") == "1.json"

    status = run_command("status hub")
    expect status.exit_code == 1 and status.stdout.starts_with("ann: BROKEN, subscription.json is")
    expect status.stdout.ends_with("\nbo: up to date, 1 of 1000 messages unread\n")
  })
}

test "nor does one whose count of messages is damaged" {
  with_flight(() => {
    _ = ok(subscribe_ann)
    _ = ok(subscribe_bo)
    write_file(subscription_path, as_if_sent(read_file(subscription_path) else "", 1 << 56))
    expect run_command("import hub late") == CommandResult {
      stdout: "1 imported, 0 already known, 0 rejected\n",
      stderr: "midflight: can't deliver to ann: its messages have run out of numbers\n",
    }

    expect inbox_files("ann") == "BEHIND" and inbox_files("bo") == "1.json"
  })
}

test "a changed digit in a subscription is reported as damage, and repeats nothing" {
  with_flight(() => {
    _ = ok("{subscribe_ann} --message-size 1")
    _ = ok("import hub flight")
    saved = read_file(subscription_path) else panic("it was saved")
    write_file(subscription_path, saved.replace(`"next_live":3`, `"next_live":2`))

    damaged = "subscription.json is damaged: it doesn't match its checksums\n"
    expect run_command("status hub")
      == CommandResult { exit_code: 1, stdout: "ann: BROKEN, {damaged}" }
    expect run_command("import hub late").stderr == "midflight: can't deliver to ann: {damaged}"
    expect inbox_files() == "1.json 2.json 3.json BEHIND"
    expect ok("recount hub ann") == no_visits + stork_visit("09:05", "09:30")
    _ = ok("unsubscribe hub ann")
    expect ok("status hub") == ""
  })
}

test "a subscription that doesn't exist is named as such" {
  with_flight(() => {
    _ = ok("import hub flight")
    expect run_command("{each("read --pipe", "catch-up", "recount", "unsubscribe")} hub ann")
      == CommandResult { exit_code: 1, stderr: "midflight: there's no such subscription\n" }
  })
}

test "a damaged subscription isn't saved over, but can be ended" {
  with_flight(() => {
    _ = ok(subscribe_ann)
    write_file(subscription_path, "[]")
    expect run_command(subscribe_ann).exit_code == 1
    _ = ok("unsubscribe hub ann")
    expect ok("status hub") == ""
  })
}

test "a subscription that's newer than a restored archive is broken, however long that grows" {
  with_flight(() => {
    _ = ok(subscribe_ann)
    _ = ok("import hub", stork_at("09:10"))
    older = read_file("hub/head.json") else panic("it was saved")
    _ = ok("import hub", stork_at("09:20"))
    write_file("hub/head.json", older)

    for time in ["09:15", "09:20", "09:25"] {
      expect run_command("import hub", input: stork_at(time)) == CommandResult {
        stdout: "1 imported, 0 already known, 0 rejected\n",
        stderr: "midflight: can't deliver to ann: it doesn't match the archive\n",
      }

      expect run_command("status hub")
        == CommandResult { exit_code: 1, stdout: "ann: BROKEN, it doesn't match the archive\n" }
      expect inbox_files() == "1.json 2.json BEHIND"
    }

    expect ok("recount hub ann") == no_visits + "stork,A1,2027-03-01T09:10:00.000Z,\n"
    _ = ok("unsubscribe hub ann")
    expect ok("status hub") == ""
  })
}

fn stork_outside(time: Str) -> Text { stork_at(time).replace("52,13", "49,13") }

// Stork A1 looks in at 06:00 and is away for half an hour. From 08:00 it stays, but for one hop.
fn hops() -> Text {
  [
    stork_at("06:00"),
    stork_outside("06:10"),
    stork_outside("06:40"),
    stork_at("08:00"),
    stork_outside("08:20"),
    stork_at("09:00"),
  ].join("")
}

const open_since_eight = "stork,A1,2027-03-01T08:00:00.000Z,\n"

test "a recount tries lengths, and changes nothing" {
  with_flight(() => {
    _ = ok("import hub", hops())
    _ = ok(subscribe_ann)
    every_hop = ok("recount hub ann")
    expect every_hop.lines().size == 4

    expect ok("recount hub ann --min-absence 30m")
      == no_visits + stork_visit("06:00", "06:10") + open_since_eight
    expect ok("recount hub ann --min-absence 1801s")
      == no_visits + "stork,A1,2027-03-01T06:00:00.000Z,\n"
    expect ok("recount hub ann --min-absence 30m --min-stay 1h") == no_visits + open_since_eight
    expect ok("recount hub ann --min-absence 30m --min-stay 3601s") == no_visits
    expect ok("recount hub ann --min-stay 1s") == no_visits
    expect run_command("recount hub ann --min-stay 90").exit_code == 2
    expect ok("recount hub ann") == every_hop and inbox_files() == "1.json"
  })
}

// What each message that's read says between its number and its notices.
fn read_headings() -> List<Text> {
  ok("read hub ann --pipe").lines().map(line => {
    Text((line.cut(',').1 else panic("it has members")).cut_text(`,"withdrawn"`).0)
  })
}

const stork_revision = `"via":"revision","species":"stork","area":"50,10,55,15"`

test "messages give their lengths, and each is 0 unless it's given, also in a change" {
  with_flight(() => {
    _ = ok("import hub", hops())
    _ = ok("{subscribe_ann} --min-stay 60m --min-absence 3650d")
    expect read_headings() == [
      `"via":"history","species":"stork","area":"50,10,55,15",`
        + `"min_stay":3600,"min_absence":315360000`,
    ]

    _ = ok("{subscribe_ann} --min-stay 1h --min-absence 87600h")
    expect read_headings() == []
    _ = ok("{subscribe_ann} --min-stay 1h")
    expect read_headings() == [stork_revision + `,"min_stay":3600`]
    _ = ok("{subscribe_ann} --min-stay 0 --min-absence 1s")
    expect read_headings() == [stork_revision + `,"min_absence":1`]
    _ = ok(subscribe_ann)
    expect read_headings() == [stork_revision]
  })
}

test "a dropped species has no lengths, and gets the current ones when it's taken up again" {
  with_flight(() => {
    _ = ok("{subscribe_ann} --min-stay 1h")
    _ = ok("subscribe hub ann --species crane --area 50,10,55,15 --min-stay 1h")
    expect read_headings() == [`"via":"revision","species":"stork"`]
    _ = ok("{subscribe_ann} --min-stay 2h")
    expect read_headings()
      == [stork_revision + `,"min_stay":7200`, `"via":"revision","species":"crane"`]
  })
}

test "a subscription is behind until a new length's revision has been sent" {
  with_flight(() => {
    _ = ok("import hub", hops())
    _ = ok(subscribe_ann)
    expect run_command("{subscribe_ann} --capacity 1 --min-absence 1s").exit_code == 3
    expect run_command("status hub") == CommandResult {
      exit_code: 3,
      stdout: "ann: BEHIND, inbox full, 1 of 1 messages unread, 1 revision waiting\n",
    }

    expect ok("visits", ok("read hub ann --pipe")) == ok("recount hub ann")
    expect ok("status hub") == "ann: up to date, 0 of 1 messages unread\n"
  })
}

test "a recount uses each of the subscription's lengths that it isn't given" {
  with_flight(() => {
    _ = ok("import hub", hops())
    _ = ok("{subscribe_ann} --min-stay 1h --min-absence 30m")
    expect ok("recount hub ann --min-stay 0")
      == no_visits + stork_visit("06:00", "06:10") + open_since_eight
    expect ok("recount hub ann --min-absence 0") == no_visits
    expect ok("recount hub ann") == no_visits + open_since_eight
  })
}

fn godwit_at(time: Str, lat: Int, lon: Str) -> Text {
  "\{\"bird\":\"G1\",\"time\":\"2027-03-01T{time}:00.000Z\",\"lat\":{lat}.0000000,\"lon\":{lon}}"
}

test "a godwit is followed over the 180th meridian, through a tie and a full inbox, and dropped" {
  track = """
    godwit,G1,2027-03-01T09:00:00Z,55,170
    godwit,G1,2027-03-01T12:00:00+02:00,55,179.5
    "godwit","G1",2027-03-01T10:00:00Z,55.0,179.50
    godwit,G1,2027-03-01T11:00:00Z,61,-175
    godwit,G1,2027-03-01T11:00:00Z,60,-175

    """
  subscribe = "subscribe hub ann --area 50,175,60,-175"
  full = CommandResult {
    exit_code: 3,
    stderr: "midflight: the inbox is full, and gets nothing more until it has room\n",
  }

  with_flight(() => {
    expect ok("import hub", track) == "4 imported, 1 already known, 0 rejected\n"
    expect run_command("{subscribe} --species godwit --capacity 1 --message-size 3") == full
    expect run_command("import hub", input: "godwit,G1,2027-03-01T12:00:00Z,55,-180\n")
      == CommandResult {
        stdout: "1 imported, 0 already known, 0 rejected\n",
        stderr: "midflight: ann's inbox is full\n",
      }

    expect run_command("catch-up hub ann") == full
    expect run_command("status hub") == CommandResult {
      exit_code: 3,
      stdout: "ann: BEHIND, inbox full, 1 of 1 messages unread, 1 position of history waiting, "
        + "1 live position waiting\n",
    }

    expect ok("recount hub ann")
      == no_visits
        + "godwit,G1,2027-03-01T10:00:00.000Z,2027-03-01T11:00:00.000Z\n"
        + "godwit,G1,2027-03-01T12:00:00.000Z,\n"

    expect ok("{subscribe} --species crane") == ""
    first = godwit_at("09:00", 55, "170.0000000")
    entered = godwit_at("10:00", 55, "179.5000000")
    left = godwit_at("11:00", 61, "-175.0000000")
    notices = "[\{\"event\":\"entered\",\"at\":{entered}},\{\"event\":\"left\",\"at\":{left}}]"
    expect ok("read hub ann --pipe")
      == `{"number":1,"via":"history","species":"godwit","area":"50,175,60,-175","withdrawn":[],`
        + "\"notices\":{notices},\"positions\":[{first},{entered},{left}]}\n"
        + `{"number":2,"via":"revision","species":"godwit",`
        + "\"withdrawn\":{notices},\"notices\":[],\"positions\":[]}\n"
  })
}
