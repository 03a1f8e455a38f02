// One stork's hops over the edge, from a hub that was made before there were lengths.
import server/scenarios { run_command, write_file }
import ./scenes { message_path, no_visits, ok, subscription_path, with_tool }

with scenarios

// The area has latitude 52, and not 49.
data Stop { time: Str, lat: Int }

fn inside(time: Str) -> Stop { Stop { time, lat: 52 } }
fn outside(time: Str) -> Stop { Stop { time, lat: 49 } }
fn Stop.when(self) -> Text { "2027-03-01T{@time}.000Z" }
fn Stop.line(self) -> Text { "white stork,A1,{@when()},{@lat},13\n" }
fn as_lines(stops: [Stop]) -> Text { stops.map(stop => stop.line()).join("") }

fn Stop.sighting(self) -> Text {
  "\{\"bird\":\"A1\",\"time\":\"{@when()}\",\"lat\":{@lat}.0000000,\"lon\":13.0000000}"
}

fn Stop.notice(self) -> Text {
  event = if @lat == 52 { "entered" } else { "left" }
  "\{\"event\":\"{event}\",\"at\":{@sighting()}}"
}

fn message(number: Int, via: Str, withdrawn: [Stop], notices: [Stop], positions: [Stop]) -> Text {
  lengths = if number == 1 { "" } else { `,"min_stay":3600,"min_absence":1800` }
  "\{\"number\":{number},\"via\":\"{via}\",\"species\":\"white stork\","
    + "\"area\":\"50,10,55,15\"{lengths},"
    + "\"withdrawn\":[{withdrawn.map(stop => stop.notice()).join(",")}],"
    + "\"notices\":[{notices.map(stop => stop.notice()).join(",")}],"
    + "\"positions\":[{positions.map(stop => stop.sighting()).join(",")}]}\n"
}

const old_subscription = `{"terms":{"species":["white stork"],"area":"50,10,55,15",`
  + `"capacity":1000,"message_size":1000},"sent":1,"views":{"white stork":{"area":"50,10,55,15",`
  + `"progress":{"next_live":6,"owed_history":[]}}},"position_checksums":{"white stork":786986979},`
  + `"terms_checksum":2142124098,"checksum":402082877}`

const subscribe = `subscribe hub ann --species "white stork" --area 50,10,55,15`

test "new lengths withdraw the hops, and each later notice waits for its evidence" {
  with_tool(() => {
    (visit, departure) = (inside("06:00:00"), outside("06:10:00"))
    (arrival, hop, back) = (inside("08:00:00"), outside("08:20:00"), inside("09:00:00"))
    history = [visit, departure, outside("06:40:00"), arrival, hop, back]
    first = message(1, "history", [], [visit, departure, arrival, hop, back], history)
    write_file("hub/positions.csv", "species,bird,time,lat,lon\n" + as_lines(history))
    write_file("hub/head.json", `{"bytes":302,"checksum":38344689}`)
    write_file(subscription_path, "{old_subscription}\n")
    write_file(message_path(1), first)
    expect ok("{subscribe} --min-stay 1h --min-absence 30m") == ""

    (ten, two) = (outside("10:00:00"), outside("14:00:00"))
    too_short = [ten, outside("10:29:59")]
    enough = [outside("10:30:00"), inside("12:00:00"), two, outside("15:00:00")]
    expect ok("import hub", as_lines(too_short)) == "2 imported, 0 already known, 0 rejected\n"
    expect ok("import hub", as_lines(enough)) == "4 imported, 0 already known, 0 rejected\n"

    refused = run_command("{subscribe} --min-stay 90")
    expect refused.exit_code == 2 and refused.stdout == "" and refused.stderr.contains("--min-stay")

    late = inside("10:15:00")
    expect ok("import hub", late.line()) == "1 imported, 0 already known, 0 rejected\n"
    long_visit = "white stork,A1,{arrival.when()},{two.when()}\n"
    expect ok("recount hub ann --min-stay 0")
      == "{no_visits}white stork,A1,{visit.when()},{departure.when()}\n{long_visit}"

    messages = ok("read hub ann --pipe")
    expect messages
      == first
        + message(2, "revision", [visit, departure, hop, back], [], [])
        + message(3, "live", [], [], too_short)
        + message(4, "live", [], [ten], enough)
        + message(5, "live", [ten], [two], [late])
    expect ok("visits", messages) == no_visits + long_visit
  })
}
