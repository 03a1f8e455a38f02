// What an import takes from its input: its lines, its headers and its end.
import server/scenarios {
  CommandResult, becomes_true, read_file, run_command, start_command, wait, write_file,
}
import ./scenes { flight, inbox_files, late, ok, subscribe_ann, with_flight, with_tool }

with scenarios

test "a bad line is reported, and the others are imported" {
  with_flight(() => {
    expect run_command("import hub", input: "\u{feff}{flight}stork,A1\n{late}") == CommandResult {
      exit_code: 1,
      stdout: "5 imported, 0 already known, 1 rejected\n",
      stderr: "midflight: line 6: expected species,bird,time,lat,lon\n",
    }
  })
}

test "a file with quoted names and CR LF is imported" {
  with_flight(() => {
    write_file("export", flight.replace("stork", `"stork"`).replace("\n", "\r\n"))
    expect ok("import hub export") == "4 imported, 0 already known, 0 rejected\n"
    expect read_file("hub/positions.csv") == flight
  })
}

test "a last line needs its newline, in a file as in a pipe" {
  with_flight(() => {
    input = "Species,Bird,Time,Lat,Lon\n{late}stork,A1,2027-03-01T09:30:00Z,49.0,1"
    write_file("station.csv", input)
    expect run_command(each("import hub", "import hub station.csv"), input: input)
      == CommandResult {
        exit_code: 1,
        stdout: "1 imported, 0 already known, 1 rejected\n",
        stderr: "midflight: line 3: the input ended in the middle of a line\n",
      }
  })
}

test "a pipe's lines are published while it stays open" {
  with_flight(() => {
    station = start_command("import hub")
    station.type_text(flight + late[..20])
    expect becomes_true(1s, () => read_file("hub/positions.csv") == flight)
    station.type_text(late[20..])
    expect becomes_true(1s, () => read_file("hub/positions.csv") == flight + late)
    station.close_input()
    expect station.wait_for_exit(1s) == 0
  })
}

test "a header that names other columns stops the import" {
  with_flight(() => {
    _ = ok(subscribe_ann)
    header = each("species,bird,time,lon,lat", "taxon,tag,timestamp,location-long,location-lat")
    input = "{late}{header}\nstork,A1,2027-03-01T09:12:00Z,13.1,52.4\nnonsense\n"
    write_file("swapped", input)
    expect run_command(each("import hub", "import hub swapped"), input: input) == CommandResult {
      exit_code: 1,
      stdout: "1 imported, 0 already known, 1 rejected\n",
      stderr: "midflight: line 2: expected the header species,bird,time,lat,lon, "
        + "so the import stops here\n",
    }

    expect read_file("hub/positions.csv") == "species,bird,time,lat,lon\n{late}"
    expect inbox_files() == "1.json"
  })
}

type Meaning = position | skipped | rejected | stops

// A # stands for the line's number, so that no two positions are the same.
table Line     | meaning: Meaning | bytes: [u8] {
  plain        | :position        | "stork,B#,2027-03-01T09:00:00Z,52.4,13.25"
  lat_in_names | :position        | "Anas platyrhynchos,lon#,2027-03-01T09:00:00Z,52.4,13.25"
  equator      | :position        | "stork,B#,2027-03-01T09:00:00Z,0,13.25"
  meridian     | :position        | "stork,B#,2027-03-01T09:00:00Z,52.4,0"
  failed_fix   | :rejected        | "stork,B#,2027-03-01T09:00:00Z,0,0"
  blank        | :skipped         | ""
  header       | :skipped         | "species,bird,time,lat,lon"
  capitals     | :skipped         | `Species, BIRD ,"Time",Lat,LON`
  other_words  | :rejected        | "lat,lon,time,north,east"
  four_cells   | :rejected        | `"species,bird",time,lon,lat`
  six_cells    | :rejected        | "species,bird,time,lon,lat,height"
  swapped      | :stops           | "species,bird,time,lon,lat"
  marked       | :stops           | "\u{feff}species,bird,time,LON,LAT"
  other_names  | :stops           | "bird,species,time,lat,lon"
  only_fourth  | :stops           | ",,,Longitude,y"
  only_fifth   | :stops           | `"species, in Latin",bird,time,x,"location-lat"`
  stray_quotes | :stops           | `"species", "bird", "time", "lon", "lat"`
  not_utf8     | :stops           | [',', ',', ',', 'l', 'o', 'n', 0xb0, ',', 'l', 'a', 't', 0xb0]
}

// A slow pipe brings each line in a batch of its own.
type Source = file | pipe | slow_pipe

test "an import takes just the positions before the first header that names other columns" (
  lines: List<Line>,
  source: Source,
  has_cr: Bool,
) {
  var written = List<List<u8>>()
  for index, line in lines {
    written.push(concat([line.bytes.replace("#", "{index}"), if has_cr { "\r\n" } else { "\n" }]))
  }

  var birds = List<Text>(), rejected = List<Text>(), is_stopped = false
  for index, line in lines {
    if line.meaning is :position { birds.push(written[index].utf8_lossy().split(',').list()[1]) }
    if line.meaning is :rejected | :stops { rejected.push("line {index + 1}") }
    is_stopped = line.meaning is :stops
    if is_stopped { break }
  }

  with_tool(() => {
    write_file("input", written.join(""))
    station = start_command(if source is :file { "import hub input" } else { "import hub" })
    for piece in written {
      if source is not :file { station.type_bytes(piece) }
      if source is :slow_pipe { wait(1s) }
    }

    if not is_stopped { station.close_input() }  // A header mustn't wait for the end of a pipe.
    expect station.wait_for_exit(10s) == if rejected.is_empty() { 0 } else { 1 }
    expect station.stdout() == "{birds.size} imported, 0 already known, {rejected.size} rejected\n"
    expect station.stderr().lines().map(line => Text(line.split(':').list()[1].trim())) == rejected

    archived = read_file("hub/positions.csv") else ""
    rows = archived.lines().filter(row => row != "species,bird,time,lat,lon")
    expect rows.map(row => Text(row.split(',').list()[1])) == birds
  })
}

test "wherever the input is cut off, importing it and then all of it gives just the real positions" {
  whole = "species,bird,time,lat,lon\n"
    + "stork,A1,2027-03-01T09:00:00.000Z,52.4,13.25\n"
    + "stork,A1,2027-03-01T09:10:00.000Z,52.5,-113.75\n"
  input = whole.replace("\n", each("\n", "\r\n"))
  cut = input[..each(0..=input.size)]
  command = each("import hub", "import hub input")
  with_tool(() => {
    write_file("input", cut)
    is_finished = cut.is_empty() or cut.ends_with("\n")
    expect run_command(command, input: cut).exit_code == if is_finished { 0 } else { 1 }
    expect run_command("import hub", input: input).exit_code == 0
    expect read_file("hub/positions.csv") == whole
  })
}
