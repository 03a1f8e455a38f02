// What an importer delivers, and what it does about an inbox that's held.
import server/scenarios { becomes_true, read_file, remove_file, run_command, start_command, wait }
import ./scenes {
  flight, inbox_files, late, message_path, ok, subscribe_ann, subscribe_bo, while_held, with_flight,
}

with scenarios

test "an importer delivers to a subscription that was made while it ran" {
  with_flight(() => {
    station = start_command("import hub")
    station.type_text(flight)
    wait(1s)
    _ = ok(subscribe_ann)
    station.type_text(late)
    wait(1s)

    expect inbox_files() == "1.json 2.json"
    expect (read_file(message_path(1)) else "").contains(`"via":"history"`)
    correction = read_file(message_path(2)) else ""
    expect correction.contains(`"via":"live"`)
    expect correction.contains(
      `"withdrawn":[{"event":"entered","at":{"bird":"A1","time":"2027-03-01T09:10:00.000Z"`
    )
    expect correction.contains(
      `"notices":[{"event":"entered","at":{"bird":"A1","time":"2027-03-01T09:05:00.000Z"`
    )
  })
}

test "an importer leaves history to the subscriber" {
  with_flight(() => {
    _ = ok("import hub flight")
    expect run_command("{subscribe_ann} --message-size 1 --capacity 2").exit_code == 3
    remove_file(message_path(1))
    remove_file(message_path(2))
    _ = ok("import hub late")
    expect inbox_files() == "3.json BEHIND"
    expect (read_file(message_path(3)) else "").contains(`"via":"live"`)
  })
}

test "an importer waits for an inbox that's briefly held" {
  with_flight(() => {
    _ = ok(subscribe_ann)
    while_held(2s, () => _ = ok("import hub late"))
    expect inbox_files() == "1.json"
  })
}

test "an inbox that's held by a stuck process is marked, and left behind" {
  with_flight(() => {
    _ = ok(subscribe_ann)
    _ = ok(subscribe_bo)
    while_held(1m, () => {
      station = start_command("import hub late")
      expect becomes_true(1s, () => inbox_files("bo") == "1.json")
      expect station.wait_for_exit(6s) == 0
      expect station.stderr() == "midflight: ann's inbox is held by a stuck process\n"
    })

    expect inbox_files() == "BEHIND"
    _ = ok("catch-up hub ann")
    expect inbox_files() == "1.json"
  })
}

test "an importer that stays open warns once of a stuck inbox, and delivers when it's free" {
  with_flight(() => {
    _ = ok(subscribe_ann)
    station = start_command("import hub")
    while_held(20s, () => {
      station.type_text(late)
      wait(15s)
      expect inbox_files() == "BEHIND"
    })

    expect becomes_true(1s, () => inbox_files() == "1.json")
    station.close_input()
    expect station.wait_for_exit(1s) == 0
    expect station.stderr() == "midflight: ann's inbox is held by a stuck process\n"
  })
}
