// A bird's position, and the line of CSV that it's written as.
import csv
import time

// Seven places are about a centimeter. Decimals compare exactly, as floats read from text may not.
pub type Degrees = Decimal(7)
pub type Latitude = Degrees where -90 <= it <= 90
pub type Longitude = Degrees where -180 <= it <= 180

// The name of a species, or a bird's tag. It never needs quotes in CSV.
pub type Name = Text where is_name(it), "must be a name with no comma, quote or control character"

// A place at a time. Fixes are ordered by time, and a tie is settled by place.
pub data Fix { time: Moment, lat: Latitude, lon: Longitude }
pub Fix is Ordered

// The order comes from that of the fields, so this keeps them from being rearranged.
claim every a: Fix, b: Fix {
  (a < b)
    == (a.time < b.time
      or (a.time == b.time and (a.lat < b.lat or (a.lat == b.lat and a.lon < b.lon))))
}

pub data Position { species: Name, bird: Name, fix: Fix }

pub table Problem | message: LogLine {
  not_utf8        | "the line isn't UTF-8"
  bad_columns     | "expected species,bird,time,lat,lon"
  other_header    | "expected the header species,bird,time,lat,lon, so the import stops here"
  bad_name        | "a name can't be empty, or have a comma, a quote or a control character"
  bad_time        | "the time must be like 2027-03-01T09:00:00Z"
  bad_latitude    | "the latitude must be from -90 to 90"
  bad_longitude   | "the longitude must be from -180 to 180"
}

fn is_name(text: Str) -> Bool {
  not text.is_empty()
    and text.trim() == text
    and text.chars.all(c => c is not ',' | '"' and not c.is_unsafe_to_print())
}

// Reads a number of degrees, and rounds away any places after the seventh.
pub fn parse_degrees(text: Str) -> Degrees? {
  Degrees.read(text) else Degrees.from_float(try text.to_float(), :half_even)
}

pub fn degrees_text(degrees: Degrees) -> Text { degrees.text().without_trailing_zeros() }

// Returns none for a blank line or the expected header.
pub fn parse(line: [u8]) -> Position? {
  parse_row(line) catch problem {
    columns = header_columns(line) else fail problem
    if columns != ["species", "bird", "time", "lat", "lon"] { fail Problem.other_header }
    none
  }
}

// Returns a header's columns in lower case, or none if the line isn't one. A header needn't be
// valid UTF-8 or CSV, since the rows below it still may be.
fn header_columns(line: [u8]) -> List<Text>? {
  text = line.utf8_lossy().lower_ascii()
  rows = csv.rows(text.trim(), ',') catch _ { [text.split(',').map(cell => Text(cell))] }
  [cells] = rows else return none
  is_header =
    cells.size == 5 and cells[3..].any(cell => cell.contains("lat") or cell.contains("lon"))
  if is_header { cells.map(cell => Text(cell.trim())) } else { none }
}

fn parse_row(line: [u8]) -> Position? {
  text = line.utf8() else fail Problem.not_utf8
  if text.is_blank() { return none }
  if not text.has('"') { return from_cells(text.split(',').map(cell => cell.trim())) }

  // A line may still have the CR of its CR LF, which CSV doesn't allow alone.
  rows = csv.rows(text.trim(), ',') catch _ { fail Problem.bad_columns }
  [cells] = rows else fail Problem.bad_columns
  from_cells(cells.map(cell => cell.trim()))
}

fn from_cells(cells: [Str]) -> Position {
  [species, bird, when, lat, lon] = cells else fail Problem.bad_columns
  Position {
    species: Name.of(species) else fail Problem.bad_name,
    bird: Name.of(bird) else fail Problem.bad_name,
    fix: Fix {
      time: time.parse(when) else fail Problem.bad_time,
      lat: Latitude.of(parse_degrees(lat) else fail Problem.bad_latitude)
        else fail Problem.bad_latitude,
      lon: Longitude.of(parse_degrees(lon) else fail Problem.bad_longitude)
        else fail Problem.bad_longitude,
    },
  }
}

pub fn Position.line(self) -> Text {
  place = "{degrees_text(@fix.lat)},{degrees_text(@fix.lon)}"
  "{@species},{@bird},{time.format(@fix.time)},{place}"
}
