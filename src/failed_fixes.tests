// Lines at 0,0, from tags that couldn't see the satellites.
import server/scenarios { CommandResult, read_file, run_command, write_file }
import ./samples { Minimums, Region, Sample, Species, model_visits }
import ./scenes { message_path, no_visits, ok, subscription_path, with_tool }

with scenarios

// What an import gives if it has these counts, and rejects just these lines as failed fixes.
fn with_failed_fixes(imported: Int, known: Int, lines: [Int]) -> CommandResult {
  CommandResult {
    exit_code: if lines.is_empty() { 0 } else { 1 },
    stdout: "{imported} imported, {known} already known, {lines.size} rejected\n",
    stderr: lines.map(at => "midflight: line {at}: 0,0 is a failed fix, not a position\n").join(""),
  }
}

fn subscribe(label: Str, area: Str = "50,10,55,15") -> Text {
  "subscribe hub {label} --species \"white stork\" --area {area}"
}

const day = """
  white stork,A1,2027-03-01T09:00:00Z,52.4,13.1
  white stork,A1,2027-03-01T09:20:00Z,0,0
  white stork,A1,2027-03-01T09:40:00Z,52.5,13.1

  """

const at_nine = `{"bird":"A1","time":"2027-03-01T09:00:00.000Z","lat":52.4000000,"lon":13.1000000}`
const at_last = `{"bird":"A1","time":"2027-03-01T09:40:00.000Z","lat":52.5000000,"lon":13.1000000}`

test "a failed fix is rejected from a file or a pipe, and the stork stays on its nest" {
  with_tool(() => {
    write_file("day.csv", day)
    expect run_command("import hub day.csv") == with_failed_fixes(imported: 2, known: 0, lines: [2])
    expect ok(subscribe("ann")) == ""
    expect run_command("import hub", input: day)
      == with_failed_fixes(imported: 0, known: 2, lines: [2])
    expect ok("read hub ann --pipe")
      == `{"number":1,"via":"history","species":"white stork","area":"50,10,55,15","withdrawn":[],`
        + "\"notices\":[\{\"event\":\"entered\",\"at\":{at_nine}}],"
        + "\"positions\":[{at_nine},{at_last}]}\n"
  })
}

test "an area may have 0,0 in it, and only the real positions there make a visit" {
  input = """
    species,bird,time,lat,lon
    white stork,G1,2027-03-01T08:00:00Z,0.000,0.000
    white stork,G1,2027-03-01T08:20:00Z,0,13
    white stork,G1,2027-03-01T08:40:00Z,-0,+0
    white stork,G1,2027-03-01T09:00:00Z,0.0000001,0
    white stork,G1,2027-03-01T09:20:00Z,"0","0"
    white stork,G1,2027-03-01T09:40:00Z,52,0
    white stork,G1,2027-03-01T10:00:00Z,0.00000004,-0.00000004

    """
  area = each("0,0,1,1", "-1,-1,1,1")
  with_tool(() => {
    expect run_command("import hub", input: input)
      == with_failed_fixes(imported: 3, known: 0, lines: [2, 4, 6, 8])
    expect ok(subscribe("bo", area)) == ""
    expect ok("recount hub bo")
      == "{no_visits}white stork,G1,2027-03-01T09:00:00.000Z,2027-03-01T09:40:00.000Z\n"
  })
}

test "a line is a failed fix just if both of its numbers round to 0, however they're written" {
  zeros = ["0", "-0", "+0", "0.000", ".0", `"0"`, " 0 ", "0e5", "1e-400", "-0.00000005"]
  others = ["0.0000001", "-0.0000001", "0.00000006", "-6e-8", "90"]
  spellings = zeros[..] + others
  var input = "", failed = List<Int>(), count = 0
  for lat in spellings {
    for lon in spellings {
      count += 1
      input.add("stork,B{count},2027-03-01T09:00:00Z,{lat},{lon}\n")
      if zeros.has(lat) and zeros.has(lon) { failed.push(count) }
    }
  }

  ending = each("\n", "\r\n")
  with_tool(() => {
    expect run_command("import hub", input: input.replace("\n", ending))
      == with_failed_fixes(imported: count - failed.size, known: 0, lines: failed)
    expect read_file("hub/positions.csv") is some(rows) and not rows.contains(",0,0\n")
  })
}

test "a line at 0,0 that's bad in another way is reported once, for that" {
  (input, why) = each(
    ("white stork,A1,yesterday,0,0\n", "the time must be like 2027-03-01T09:00:00Z"),
    (
      "white stork,,2027-03-01T09:00:00Z,0,0\n",
      "a name can't be empty, or have a comma, a quote or a control character",
    ),
    ("white stork,A1,2027-03-01T09:00:00Z,0,0,0\n", "expected species,bird,time,lat,lon"),
    ("white stork,A1,2027-03-01T09:00:00Z,0,\n", "the longitude must be from -180 to 180"),
    ("white stork,A1,2027-03-01T09:00:00Z,0,0", "the input ended in the middle of a line"),
  )
  with_tool(() => {
    expect run_command("import hub", input: input) == CommandResult {
      exit_code: 1,
      stdout: "0 imported, 0 already known, 1 rejected\n",
      stderr: "midflight: line 1: {why}\n",
    }
  })
}

test "failed fixes change no message and no visit, wherever they fall and whatever the lengths" (
  lines: List<(Sample, Bool)>,
  region: Region,
  minimums: Minimums,
  is_live: Bool,
) {
  var input = "", cleaned = "", failed = List<Int>(), real = List<Sample>()
  for index, (sample, has_failed) in lines {
    position = sample.position()
    if has_failed {
      input.add("{position.species},{position.bird},{position.fix.time},0,0\n")
      failed.push(index + 1)
    } else {
      input.add("{position.line()}\n")
      cleaned.add("{position.line()}\n")
      real.push(sample)
    }
  }

  terms = "ann --species stork --species crane --area {region.box} --message-size 3 "
    + "--min-stay {minimums.stay}m --min-absence {minimums.absence}m"
  with_tool(() => {
    if is_live {
      _ = ok("subscribe hub {terms}") + ok("subscribe clean {terms}")
    }

    imported = Set.of(real).size
    expect run_command("import hub", input: input)
      == with_failed_fixes(imported, known: real.size - imported, lines: failed)
    _ = ok("import clean", cleaned)
    if not is_live {
      _ = ok("subscribe hub {terms}") + ok("subscribe clean {terms}")
    }

    messages = ok("read hub ann --pipe")
    expect messages == ok("read clean ann --pipe")
    expected = model_visits(real, Species.all, region, minimums)
    expect ok("visits", messages) == expected and ok("recount hub ann") == expected
  })
}

const old_archive = "species,bird,time,lat,lon\n" + day.replace("Z", ".000Z")

const old_subscription = `{"terms":{"species":["white stork"],"area":"50,10,55,15",`
  + `"capacity":1000,"message_size":1000},"sent":1,"views":{"white stork":{"area":"50,10,55,15",`
  + `"progress":{"next_live":3,"owed_history":[]}}},"position_checksums":{"white stork":1858924489},`
  + `"terms_checksum":2142124098,"checksum":2397990838}`

const at_zero = `{"bird":"A1","time":"2027-03-01T09:20:00.000Z","lat":0.0000000,"lon":0.0000000}`

const old_message = `{"number":1,"via":"history","species":"white stork","area":"50,10,55,15",`
  + "\"withdrawn\":[],\"notices\":[\{\"event\":\"entered\",\"at\":{at_nine}},"
  + "\{\"event\":\"left\",\"at\":{at_zero}},\{\"event\":\"entered\",\"at\":{at_last}}],"
  + "\"positions\":[{at_nine},{at_zero},{at_last}]}\n"

// The files that the build before this rule wrote, when it imported `day` and Ann subscribed.
fn write_old_hub() {
  write_file("hub/positions.csv", old_archive)
  write_file("hub/head.json", `{"bytes":170,"checksum":1203755794}`)
  write_file(subscription_path, "{old_subscription}\n")
  write_file(message_path(1), old_message)
}

test "a hub that already has a row at 0,0 keeps it, stays sound and gets no more" {
  with_tool(() => {
    write_old_hub()
    expect ok("status hub") == "ann: up to date, 1 of 1000 messages unread\n"

    departure = "white stork,A1,2027-03-01T10:00:00.000Z,49,13\n"
    input = "{day}white stork,A1,2027-03-01T09:50:00Z,0,0\n{departure}"
    expect run_command("import hub", input: input)
      == with_failed_fixes(imported: 1, known: 2, lines: [2, 4])
    expect read_file("hub/positions.csv") == old_archive + departure

    expected = no_visits
      + "white stork,A1,2027-03-01T09:00:00.000Z,2027-03-01T09:20:00.000Z\n"
      + "white stork,A1,2027-03-01T09:40:00.000Z,2027-03-01T10:00:00.000Z\n"
    _ = ok(subscribe("bo"))
    for label in ["ann", "bo"] {
      expect ok("visits", ok("read hub {label} --pipe")) == expected
      expect ok("recount hub {label}") == expected
    }
  })
}

test "importing an old hub's archive into a new hub leaves its rows at 0,0 behind" {
  with_tool(() => {
    write_old_hub()
    expect run_command("import clean hub/positions.csv")
      == with_failed_fixes(imported: 2, known: 0, lines: [3])
    _ = ok(subscribe("ann").replace("hub", "clean"))
    expect ok("visits", ok("read clean ann --pipe"))
      == "{no_visits}white stork,A1,2027-03-01T09:00:00.000Z,\n"
  })
}
