// An inbox's capacity, and what else can be in it or happen to it.
import io
import server/scenarios {
  CommandResult, becomes_true, main_host, read_file, remove_file, run_command, start_command, wait,
  write_file,
}
import ./scenes {
  flight, inbox_files, late, message_path, ok, subscribe_ann, subscribe_bo, with_flight,
}

with scenarios

test "history stops at a full inbox, and goes on once there's room" {
  with_flight(() => {
    _ = ok("import hub flight")
    expect run_command("{subscribe_ann} --message-size 1 --capacity 2") == CommandResult {
      exit_code: 3,
      stderr: "midflight: the inbox is full, and gets nothing more until it has room\n",
    }

    expect inbox_files() == "1.json 2.json BEHIND"

    remove_file(message_path(1))
    remove_file(message_path(2))
    _ = ok("catch-up hub ann")
    expect inbox_files() == "3.json"
  })
}

test "a full inbox stops neither the importer nor another inbox, and is refilled when emptied" {
  with_flight(() => {
    _ = ok("{subscribe_ann} --message-size 2 --capacity 1")
    _ = ok(subscribe_bo)
    station = start_command("import hub")
    station.type_text(flight)
    wait(1s)
    station.type_text(late)
    wait(1s)
    expect read_file("hub/positions.csv") == flight + late
    expect inbox_files("ann") == "1.json BEHIND" and inbox_files("bo") == "1.json 2.json 3.json"

    remove_file(message_path(1))
    expect becomes_true(1s, () => inbox_files() == "2.json BEHIND")
    remove_file(message_path(2))
    expect becomes_true(1s, () => inbox_files() == "")

    station.close_input()
    expect station.wait_for_exit(1s) == 0
    expect station.stderr() == "midflight: ann's inbox is full\n"
  })
}

test "a lower capacity removes no message, and nothing more comes until there's room" {
  with_flight(() => {
    _ = ok("import hub flight")
    _ = ok("{subscribe_ann} --message-size 1")
    expect run_command("{subscribe_ann} --capacity 2").exit_code == 3
    expect inbox_files() == "1.json 2.json 3.json BEHIND"

    remove_file(message_path(1))
    expect run_command("import hub late").stderr == "midflight: ann's inbox is full\n"
    expect inbox_files() == "2.json 3.json BEHIND"

    remove_file(message_path(2))
    expect run_command("catch-up hub ann").exit_code == 3
    expect inbox_files() == "3.json 4.json BEHIND"
  })
}

test "the largest capacity and message size work" {
  with_flight(() => {
    _ = ok("import hub flight")
    _ = ok("{subscribe_ann} --capacity {Int.max_value()} --message-size {Int.max_value()}")
    _ = ok("import hub late")
    expect inbox_files() == "1.json 2.json"
  })
}

test "other files in an inbox take no room, and aren't read" {
  with_flight(() => {
    _ = ok("{subscribe_ann} --capacity 2")
    for name in ["7.json", "notes"] { write_file("hub/subscriptions/ann/inbox/{name}", "mine\n") }
    _ = ok("import hub late")
    expect ok("read hub ann --pipe").lines().size == 1
    expect inbox_files() == "7.json notes"
  })
}

test "a message that a crash left hidden is reported, and takes its place in the inbox" {
  with_flight(() => {
    _ = ok("{subscribe_ann} --capacity 1")
    _ = run_command("import hub late")
    write_file(
      "hub/subscriptions/ann/inbox/.000000000001.staged",
      read_file(message_path(1)) else panic("it was delivered"),
    )
    remove_file(message_path(1))
    expect run_command("status hub") == CommandResult {
      exit_code: 3,
      stdout: "ann: BEHIND, 0 of 1 messages unread, a message on its way\n",
    }

    expect run_command("import hub flight").stderr == "midflight: ann's inbox is full\n"
    expect inbox_files() == "1.json BEHIND"
  })
}

test "an import that fills the disk with messages still succeeds, and reading makes room" {
  with_flight(() => {
    _ = ok("{subscribe_ann} --message-size 1")
    main_host().edit_disk(disk => disk.free_bytes = 4000)
    lines = List.filled_by(30, bird => late.replace("A1", "B{bird}")).join("")
    outcome = run_command("import hub", input: lines)
    expect outcome.exit_code == 0 and outcome.stderr.contains("can't deliver to ann")
    expect inbox_files().contains("BEHIND") and run_command("status hub").exit_code == 3

    expect ok("read hub ann --pipe").lines().size == 30
    expect inbox_files() == ""
  })
}

test "a subscription whose inbox has been removed can be mended or ended" {
  with_flight(() => {
    _ = ok(subscribe_ann)
    main_host()
      .run_function(() => io.remove("hub/subscriptions/ann/inbox") catch e { panic("{e}") })
    outcome = run_command("import hub late")
    expect outcome.exit_code == 0 and outcome.stderr.contains("can't deliver to ann")

    is_mended = each(true, false)
    _ = ok(if is_mended { subscribe_ann } else { "unsubscribe hub ann" })
    expect inbox_files() == if is_mended { "1.json" } else { "" }
  })
}
