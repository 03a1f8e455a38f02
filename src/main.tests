// The command line, and one journey through the commands. Other tests are filed by their subjects.
import server/scenarios { CommandResult, main_host, run_command }
import ./scenes { no_visits, ok, subscribe_ann, with_flight, with_tool }

with scenarios

test "a wrong command line makes nothing" {
  with_flight(() => {
    arguments = each(
      "subscribe hub ann --area 50,10,55,15",
      "subscribe hub ann --species stork --area 55,10,50,15",
      "subscribe hub ../ann --species stork --area 50,10,55,15",
      "{subscribe_ann} --capacity 0",
      "{subscribe_ann} --min-stay 90",
      "{subscribe_ann} --min-stay -1h",
      "{subscribe_ann} --min-absence 3651d",
    )
    expect run_command(arguments).exit_code == 2
    expect not main_host().edit_disk(disk => disk.is_folder("hub"))
  })
}

test "only --species may be given twice, even with the same value" {
  with_flight(() => {
    _ = ok("import hub flight")
    _ = ok("{subscribe_ann} --species crane --species stork")
    (command, option, first, second) = each(
      ("subscribe hub ann --species stork", "--area", "50,10,55,15", "30,10,35,15"),
      (subscribe_ann, "--min-stay", "1h", "2h"),
      (subscribe_ann, "--min-absence", "0", "2h"),
      (subscribe_ann, "--capacity", "1000", "5"),
      (subscribe_ann, "--message-size", "5", "6"),
      ("recount hub ann", "--min-stay", "1h", "2h"),
      ("recount hub ann", "--min-absence", "1h", "0"),
    )

    before = main_host().edit_disk(disk => disk.files)
    outcome =
      run_command("{command} {option} {first} {option}{each(" ", "=")}{each(first, second)}")
    expect outcome.exit_code == 2 and outcome.stdout == ""
    expect outcome.stderr.contains("{option} was given twice")
    expect main_host().edit_disk(disk => disk.files) == before
    expect ok("read hub ann --pipe --pipe").lines().size == 2
  })
}

test "a subscription that doesn't exist is named as such" {
  with_flight(() => {
    _ = ok("import hub flight")
    expect run_command("{each("read --pipe", "catch-up", "recount", "unsubscribe")} hub ann")
      == CommandResult { exit_code: 1, stderr: "midflight: there's no such subscription\n" }
  })
}

fn godwit_at(time: Str, lat: Int, lon: Str) -> Text {
  "\{\"bird\":\"G1\",\"time\":\"2027-03-01T{time}:00.000Z\",\"lat\":{lat}.0000000,\"lon\":{lon}}"
}

test "a godwit is followed over the 180th meridian, through a tie and a full inbox, and dropped" {
  track = """
    godwit,G1,2027-03-01T09:00:00Z,55,170
    godwit,G1,2027-03-01T12:00:00+02:00,55,179.5
    "godwit","G1",2027-03-01T10:00:00Z,55.0,179.50
    godwit,G1,2027-03-01T11:00:00Z,61,-175
    godwit,G1,2027-03-01T11:00:00Z,60,-175

    """
  subscribe = "subscribe hub ann --area 50,175,60,-175"
  full = CommandResult {
    exit_code: 3,
    stderr: "midflight: the inbox is full, and gets nothing more until it has room\n",
  }

  with_tool(() => {
    expect ok("import hub", track) == "4 imported, 1 already known, 0 rejected\n"
    expect run_command("{subscribe} --species godwit --capacity 1 --message-size 3") == full
    expect run_command("import hub", input: "godwit,G1,2027-03-01T12:00:00Z,55,-180\n")
      == CommandResult {
        stdout: "1 imported, 0 already known, 0 rejected\n",
        stderr: "midflight: ann's inbox is full\n",
      }

    expect run_command("catch-up hub ann") == full
    expect run_command("status hub") == CommandResult {
      exit_code: 3,
      stdout: "ann: BEHIND, inbox full, 1 of 1 messages unread, 1 position of history waiting, "
        + "1 live position waiting\n",
    }

    expect ok("recount hub ann")
      == no_visits
        + "godwit,G1,2027-03-01T10:00:00.000Z,2027-03-01T11:00:00.000Z\n"
        + "godwit,G1,2027-03-01T12:00:00.000Z,\n"

    expect ok("{subscribe} --species crane") == ""
    first = godwit_at("09:00", 55, "170.0000000")
    entered = godwit_at("10:00", 55, "179.5000000")
    left = godwit_at("11:00", 61, "-175.0000000")
    notices = "[\{\"event\":\"entered\",\"at\":{entered}},\{\"event\":\"left\",\"at\":{left}}]"
    expect ok("read hub ann --pipe")
      == `{"number":1,"via":"history","species":"godwit","area":"50,175,60,-175","withdrawn":[],`
        + "\"notices\":{notices},\"positions\":[{first},{entered},{left}]}\n"
        + `{"number":2,"via":"revision","species":"godwit",`
        + "\"withdrawn\":{notices},\"notices\":[],\"positions\":[]}\n"
  })
}
