// How lengths are written, and what they do to messages and recounts.
import server/scenarios { CommandResult, run_command, write_file }
import ./scenes {
  inbox_files, message_path, no_visits, ok, stork_at, stork_visit, subscribe_ann, subscription_path,
  with_flight, with_tool,
}

with scenarios

fn seconds_in(text: Str) -> Int? { Length.read(text)?.seconds }

test "a length is 0, or a whole number of seconds, minutes, hours or days" {
  expect seconds_in(each("0", "0s", "0d")) == 0
  expect seconds_in(each("3600s", "60m", "1h", "01h")) == 3600
  expect seconds_in(each("24h", "1d")) == 86_400
}

test "the longest length is 3650 days, in any unit" {
  expect seconds_in(each("3650d", "87600h", "5256000m", "315360000s")) == 315_360_000
  expect seconds_in(each("3651d", "87601h", "5256001m", "315360001s")) is none
}

test "a length with any other unit, sign, fraction or spacing is refused" {
  expect seconds_in(each("", "90", "00", "h", "1H", "1w", "1ms", "1hh", "1h30m", "1é")) is none
  expect seconds_in(each("1.5h", "1e3s", "1_0s", "-1h", "+1h", "-0", " 1h", "1h ", "1 h")) is none
  expect seconds_in(each("9223372036854775807d", "99999999999999999999s")) is none
}

test "a length reads back from its text" (length: Length) {
  expect Length.read("{length}") == length
}

test "a stay or an absence of exactly the minimum counts, and one a microsecond less doesn't" {
  lengths = Lengths { min_stay: 3600, min_absence: 60 }
  first = Moment.epoch()
  expect lengths.is_stay(first, first + 1h) and not lengths.is_stay(first, first + 1h - 1us)
  expect lengths.is_absence(first, first + 1m) and not lengths.is_absence(first, first + 1m - 1us)
}

fn stork_outside(time: Str) -> Text { stork_at(time).replace("52,13", "49,13") }

// Stork A1 looks in at 06:00 and is away for half an hour. From 08:00 it stays, but for one hop.
fn hops() -> Text {
  [
    stork_at("06:00"),
    stork_outside("06:10"),
    stork_outside("06:40"),
    stork_at("08:00"),
    stork_outside("08:20"),
    stork_at("09:00"),
  ].join("")
}

const open_since_eight = "stork,A1,2027-03-01T08:00:00.000Z,\n"

test "a recount tries lengths, and changes nothing" {
  with_flight(() => {
    _ = ok("import hub", hops())
    _ = ok(subscribe_ann)
    every_hop = ok("recount hub ann")
    expect every_hop.lines().size == 4

    expect ok("recount hub ann --min-absence 30m")
      == no_visits + stork_visit("06:00", "06:10") + open_since_eight
    expect ok("recount hub ann --min-absence 1801s")
      == no_visits + "stork,A1,2027-03-01T06:00:00.000Z,\n"
    expect ok("recount hub ann --min-absence 30m --min-stay 1h") == no_visits + open_since_eight
    expect ok("recount hub ann --min-absence 30m --min-stay 3601s") == no_visits
    expect ok("recount hub ann --min-stay 1s") == no_visits
    expect run_command("recount hub ann --min-stay 90").exit_code == 2
    expect ok("recount hub ann") == every_hop and inbox_files() == "1.json"
  })
}

// What each message that's read says between its number and its notices.
fn read_headings() -> List<Text> {
  ok("read hub ann --pipe").lines().map(line => {
    Text((line.cut(',').1 else panic("it has members")).cut_text(`,"withdrawn"`).0)
  })
}

const stork_revision = `"via":"revision","species":"stork","area":"50,10,55,15"`

test "messages give their lengths, and each is 0 unless it's given, also in a change" {
  with_flight(() => {
    _ = ok("import hub", hops())
    _ = ok("{subscribe_ann} --min-stay 60m --min-absence 3650d")
    expect read_headings() == [
      `"via":"history","species":"stork","area":"50,10,55,15",`
        + `"min_stay":3600,"min_absence":315360000`,
    ]

    _ = ok("{subscribe_ann} --min-stay 1h --min-absence 87600h")
    expect read_headings() == []
    _ = ok("{subscribe_ann} --min-stay 1h")
    expect read_headings() == [stork_revision + `,"min_stay":3600`]
    _ = ok("{subscribe_ann} --min-stay 0 --min-absence 1s")
    expect read_headings() == [stork_revision + `,"min_absence":1`]
    _ = ok(subscribe_ann)
    expect read_headings() == [stork_revision]
  })
}

test "a dropped species has no lengths, and gets the current ones when it's taken up again" {
  with_flight(() => {
    _ = ok("{subscribe_ann} --min-stay 1h")
    _ = ok("subscribe hub ann --species crane --area 50,10,55,15 --min-stay 1h")
    expect read_headings() == [`"via":"revision","species":"stork"`]
    _ = ok("{subscribe_ann} --min-stay 2h")
    expect read_headings()
      == [stork_revision + `,"min_stay":7200`, `"via":"revision","species":"crane"`]
  })
}

test "a subscription is behind until a new length's revision has been sent" {
  with_flight(() => {
    _ = ok("import hub", hops())
    _ = ok(subscribe_ann)
    expect run_command("{subscribe_ann} --capacity 1 --min-absence 1s").exit_code == 3
    expect run_command("status hub") == CommandResult {
      exit_code: 3,
      stdout: "ann: BEHIND, inbox full, 1 of 1 messages unread, 1 revision waiting\n",
    }

    expect ok("visits", ok("read hub ann --pipe")) == ok("recount hub ann")
    expect ok("status hub") == "ann: up to date, 0 of 1 messages unread\n"
  })
}

test "a recount uses each of the subscription's lengths that it isn't given" {
  with_flight(() => {
    _ = ok("import hub", hops())
    _ = ok("{subscribe_ann} --min-stay 1h --min-absence 30m")
    expect ok("recount hub ann --min-stay 0")
      == no_visits + stork_visit("06:00", "06:10") + open_since_eight
    expect ok("recount hub ann --min-absence 0") == no_visits
    expect ok("recount hub ann") == no_visits + open_since_eight
  })
}

// The area has latitude 52, and not 49.
data Stop { time: Str, lat: Int }

fn inside(time: Str) -> Stop { Stop { time, lat: 52 } }
fn outside(time: Str) -> Stop { Stop { time, lat: 49 } }
fn Stop.when(self) -> Text { "2027-03-01T{@time}.000Z" }
fn Stop.line(self) -> Text { "white stork,A1,{@when()},{@lat},13\n" }
fn as_lines(stops: [Stop]) -> Text { stops.map(stop => stop.line()).join("") }

fn Stop.sighting(self) -> Text {
  "\{\"bird\":\"A1\",\"time\":\"{@when()}\",\"lat\":{@lat}.0000000,\"lon\":13.0000000}"
}

fn Stop.notice(self) -> Text {
  event = if @lat == 52 { "entered" } else { "left" }
  "\{\"event\":\"{event}\",\"at\":{@sighting()}}"
}

fn message(number: Int, via: Str, withdrawn: [Stop], notices: [Stop], positions: [Stop]) -> Text {
  lengths = if number == 1 { "" } else { `,"min_stay":3600,"min_absence":1800` }
  "\{\"number\":{number},\"via\":\"{via}\",\"species\":\"white stork\","
    + "\"area\":\"50,10,55,15\"{lengths},"
    + "\"withdrawn\":[{withdrawn.map(stop => stop.notice()).join(",")}],"
    + "\"notices\":[{notices.map(stop => stop.notice()).join(",")}],"
    + "\"positions\":[{positions.map(stop => stop.sighting()).join(",")}]}\n"
}

const old_subscription = `{"terms":{"species":["white stork"],"area":"50,10,55,15",`
  + `"capacity":1000,"message_size":1000},"sent":1,"views":{"white stork":{"area":"50,10,55,15",`
  + `"progress":{"next_live":6,"owed_history":[]}}},"position_checksums":{"white stork":786986979},`
  + `"terms_checksum":2142124098,"checksum":402082877}`

const subscribe = `subscribe hub ann --species "white stork" --area 50,10,55,15`

// The hub was made before there were lengths.
test "new lengths withdraw the hops, and each later notice waits for its evidence" {
  with_tool(() => {
    (visit, departure) = (inside("06:00:00"), outside("06:10:00"))
    (arrival, hop, back) = (inside("08:00:00"), outside("08:20:00"), inside("09:00:00"))
    history = [visit, departure, outside("06:40:00"), arrival, hop, back]
    first = message(1, "history", [], [visit, departure, arrival, hop, back], history)
    write_file("hub/positions.csv", "species,bird,time,lat,lon\n" + as_lines(history))
    write_file("hub/head.json", `{"bytes":302,"checksum":38344689}`)
    write_file(subscription_path, "{old_subscription}\n")
    write_file(message_path(1), first)
    expect ok("{subscribe} --min-stay 1h --min-absence 30m") == ""

    (ten, two) = (outside("10:00:00"), outside("14:00:00"))
    too_short = [ten, outside("10:29:59")]
    enough = [outside("10:30:00"), inside("12:00:00"), two, outside("15:00:00")]
    expect ok("import hub", as_lines(too_short)) == "2 imported, 0 already known, 0 rejected\n"
    expect ok("import hub", as_lines(enough)) == "4 imported, 0 already known, 0 rejected\n"

    refused = run_command("{subscribe} --min-stay 90")
    expect refused.exit_code == 2 and refused.stdout == "" and refused.stderr.contains("--min-stay")

    late = inside("10:15:00")
    expect ok("import hub", late.line()) == "1 imported, 0 already known, 0 rejected\n"
    long_visit = "white stork,A1,{arrival.when()},{two.when()}\n"
    expect ok("recount hub ann --min-stay 0")
      == "{no_visits}white stork,A1,{visit.when()},{departure.when()}\n{long_visit}"

    messages = ok("read hub ann --pipe")
    expect messages
      == first
        + message(2, "revision", [visit, departure, hop, back], [], [])
        + message(3, "live", [], [], too_short)
        + message(4, "live", [], [ten], enough)
        + message(5, "live", [ten], [two], [late])
    expect ok("visits", messages) == no_visits + long_visit
  })
}
