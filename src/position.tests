fn rewritten(line: Str) -> Text { parse(line)?.line() else "nothing" }

test "each spelling of a position is the same position" {
  line = each(
    "white stork,A1,2027-03-01T09:00:00Z,52.5,-13",
    " white stork , A1 , 2027-03-01T10:00:00+01:00 , +52.50 , -13.0\r",
    `"white stork","A1","2027-03-01T09:00:00Z",52.5,-13`,
    "white stork,A1,2027-03-01T09:00:00Z,52.500000004,-1.3e1",
  )
  expect rewritten(line) == "white stork,A1,2027-03-01T09:00:00.000Z,52.5,-13"
}

test "a line means the same whichever cells are quoted, and however it ends" (
  bird: Name,
  lat: Latitude,
  lon: Longitude,
  is_quoted: [Bool; 5],
) {
  position = Position { species: "white stork", bird, fix: Fix { time: Moment.epoch(), lat, lon } }
  for (line, meaning) in [(position.line(), some(position)), ("species,bird,time,lat,lon", none)] {
    var cells = List<Text>()
    for at, cell in line.split(',').list() {
      cells.push(if is_quoted[at] { "\"{cell}\"" } else { cell })
    }

    for ending in ["", "\r", " ", " \r"] { expect parse(cells.join(",") + ending) == meaning }
  }
}

test "blank lines and headers hold no position" {
  line = each("", " \r", "species,bird,time,lat,lon", `"species","bird","time","lat","lon"`)
  expect parse(line) is none
}

test "each mistake in a station's line is named" {
  expect parse([0xff]) fails :not_utf8
  expect parse("stork,A1,2027-03-01T09:00:00Z,52") fails :bad_columns
  expect parse(`"stork,A1,2027-03-01T09:00:00Z,52,13`) fails :bad_columns
  expect parse(",A1,2027-03-01T09:00:00Z,52,13") fails :bad_name
  expect parse(`stork,"A,1",2027-03-01T09:00:00Z,52,13`) fails :bad_name
  expect parse("stork,A\u{1b}1,2027-03-01T09:00:00Z,52,13") fails :bad_name
  expect parse("stork,A1,2027-02-30T09:00:00Z,52,13") fails :bad_time
  expect parse("stork,A1,2027-03-01T09:00:00Z,90.0000001,13") fails :bad_latitude
  expect parse("stork,A1,2027-03-01T09:00:00Z,NaN,13") fails :bad_latitude
  expect parse("stork,A1,2027-03-01T09:00:00Z,52,-180.1") fails :bad_longitude
}

test "a position reads back from its line" (
  species: Name,
  bird: Name,
  lat: Latitude,
  lon: Longitude,
) {
  when = each("0000-01-01T00:00:00Z", "2027-03-01T09:00:00.000001Z", "9999-12-31T23:59:59Z")
  fix = Fix { time: time.parse(when) else panic("that's a time"), lat, lon }
  position = Position { species, bird, fix }
  expect parse(position.line()) == position
}

test "a damaged line is refused, or else it reads back" (at: u8, byte: u8) {
  var line = copy `"stork",A1,2027-03-01T09:00:00+01:00,52.5,-13`.bytes
  line[Int(at) % line.size] = byte
  position = (parse(line) catch _ { return }) else return
  expect parse(position.line()) == position
}
