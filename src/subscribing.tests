// Making, changing and ending a subscription.
import server/scenarios {
  CommandResult, read_file, remove_file, run_command, start_command, wait, write_file,
}
import ./scenes {
  inbox_files, late, message_path, no_visits, ok, stork_visit, subscribe_ann, with_flight,
}

with scenarios

test "a new subscription fills in its history" {
  with_flight(() => {
    _ = ok("import hub flight")
    expect ok("{subscribe_ann} --message-size 2") == ""
    expect inbox_files() == "1.json 2.json"

    at = `{"bird":"A1","time":"2027-03-01T09:30:00.000Z","lat":25.0000000,"lon":10.0000000}`
    expect read_file(message_path(2))
      == `{"number":2,"via":"history","species":"stork","area":"50,10,55,15","withdrawn":[],`
        + "\"notices\":[\{\"event\":\"left\",\"at\":{at}}],\"positions\":[{at}]}\n"
  })
}

test "a new area corrects the visits, and repeats no position" {
  with_flight(() => {
    _ = ok("import hub flight")
    _ = ok(subscribe_ann)
    _ = ok("subscribe hub ann --species stork --area 20,0,30,20")
    expect (read_file(message_path(2)) else "").ends_with("\"positions\":[]}\n")
    expect ok("visits {message_path(1)} {message_path(2)}")
      == no_visits + stork_visit("09:00", "09:10") + "stork,A1,2027-03-01T09:30:00.000Z,\n"
    expect run_command("visits {message_path(2)}") == CommandResult {
      exit_code: 1,
      stderr: "midflight: {message_path(2)}, line 1: message 1 is missing\n",
    }
  })
}

test "an ended subscription gets nothing more, and its name is free once its inbox is empty" {
  with_flight(() => {
    _ = ok("import hub flight")
    _ = ok(subscribe_ann)
    _ = ok("unsubscribe hub ann")
    _ = ok("import hub late")
    expect inbox_files() == "1.json" and ok("status hub") == ""
    expect run_command(subscribe_ann).stderr
      == "midflight: the inbox still has messages from an earlier subscription\n"

    remove_file(message_path(1))
    _ = ok(subscribe_ann)
    expect ok("visits {message_path(1)}") == no_visits + stork_visit("09:05", "09:30")
  })
}

test "a subscription that's ended in the middle of an import stays ended" {
  with_flight(() => {
    _ = ok("{subscribe_ann} --message-size 1")
    write_file("many", List.filled_by(300, bird => late.replace("A1", "B{bird}")).join(""))
    station = start_command("import hub many")
    while read_file(message_path(1)) is none { wait(1ms) }
    _ = ok("unsubscribe hub ann")
    when_ended = inbox_files()

    expect station.wait_for_exit(1m) == 0
    expect inbox_files() == when_ended and ok("status hub") == ""
  })
}

test "an ended subscription's follower doesn't get the messages of a new one" {
  with_flight(() => {
    _ = ok("import hub flight")
    _ = ok(subscribe_ann)
    follower = start_command("read hub ann --pipe --follow")
    wait(1s)
    _ = ok("unsubscribe hub ann")

    subscribe_anew = "subscribe hub ann --species stork --area 20,0,30,20"
    too_soon = run_command(subscribe_anew)
    wait(10s)
    expect ok("visits", follower.stdout()) == no_visits + stork_visit("09:10", "09:30")
    expect follower.exit_code() == 1
    expect too_soon == CommandResult {
      exit_code: 1,
      stderr: "midflight: another process is reading this inbox\n",
    }

    _ = ok(subscribe_anew)
    expect ok("visits", ok("read hub ann --pipe")) == ok("recount hub ann")
  })
}
