// How long a stay and an absence must be to count.
import json { Json }

const day = 24 * 60 * 60

pub type Seconds = Int where 0 <= it <= 3650 * day

// One that's 0 is never written, so what was saved before there were lengths keeps its checksums.
pub data Lengths { min_stay: Seconds = 0, min_absence: Seconds = 0 }
pub Lengths is Json { omits_defaults = true }

pub fn Lengths.is_stay(self, first: Moment, last: Moment) -> Bool {
  claim result == (last.micros() - first.micros() >= @min_stay * 1_000_000)

  last - first >= Duration.from_seconds(@min_stay)
}

pub fn Lengths.is_absence(self, first: Moment, last: Moment) -> Bool {
  claim result == (last.micros() - first.micros() >= @min_absence * 1_000_000)

  last - first >= Duration.from_seconds(@min_absence)
}

// A length as the command line gives it.
pub data Length { seconds: Seconds }

table Unit | seconds: Int {
  s        | 1
  m        | 60
  h        | 60 * 60
  d        | day
}

pub Length is Shown {
  fn text(self) -> Text {
    if @seconds == 0 { "0" } else { "{@seconds}s" }
  }
}

pub Length is FromText {
  misfit = "must be 0, or a whole number followed by s, m, h or d, up to 3650d"

  fn read(text: Str) -> Length? {
    if text == "0" { return Length { seconds: 0 } }
    unit = try Unit.from_name(text.last_bytes(1))
    count = try text.trim_suffix(unit.name).parse_digits(10)
    Length { seconds: try Seconds.of(try count.checked_mul(unit.seconds)) }
  }
}
