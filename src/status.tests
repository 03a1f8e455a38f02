// What `status` says of subscriptions that are sound.
import server/scenarios { CommandResult, run_command, start_command, wait }
import ./scenes { late, ok, subscribe_ann, subscribe_bo, while_held, with_flight }

with scenarios

test "status says what each inbox is owed" {
  with_flight(() => {
    _ = ok("import hub flight")
    _ = ok(subscribe_bo)
    expect ok("status hub") == "bo: up to date, 2 of 1000 messages unread\n"

    _ = run_command("{subscribe_ann} --message-size 1 --capacity 1")
    _ = run_command("import hub late")
    _ = run_command("subscribe hub ann --species stork --area 0,0,1,1 --capacity 1")
    _ = run_command("import hub", input: late.replace("A1", "A2"))
    expect run_command("status hub") == CommandResult {
      exit_code: 3,
      stdout: "ann: BEHIND, inbox full, 1 of 1 messages unread, 3 positions of history waiting, "
        + "1 live position waiting, 1 revision waiting\nbo: up to date, 4 of 1000 messages unread\n",
    }
  })
}

test "status answers while a stuck process holds the inbox" {
  with_flight(() => {
    _ = ok(subscribe_ann)
    while_held(1m, () => {
      station = start_command("import hub late")
      wait(1s)
      station.signal(:kill)
      expect run_command("status hub").stdout
        == "ann: BEHIND, 0 of 1000 messages unread, 1 live position waiting\n"
    })
  })
}
