fn seconds_in(text: Str) -> Int? { Length.read(text)?.seconds }

test "a length is 0, or a whole number of seconds, minutes, hours or days" {
  expect seconds_in(each("0", "0s", "0d")) == 0
  expect seconds_in(each("3600s", "60m", "1h", "01h")) == 3600
  expect seconds_in(each("24h", "1d")) == 86_400
}

test "the longest is 3650 days, in any unit" {
  expect seconds_in(each("3650d", "87600h", "5256000m", "315360000s")) == 315_360_000
  expect seconds_in(each("3651d", "87601h", "5256001m", "315360001s")) is none
}

test "nothing else is a length" {
  expect seconds_in(each("", "90", "00", "h", "1H", "1w", "1ms", "1hh", "1h30m", "1é")) is none
  expect seconds_in(each("1.5h", "1e3s", "1_0s", "-1h", "+1h", "-0", " 1h", "1h ", "1 h")) is none
  expect seconds_in(each("9223372036854775807d", "99999999999999999999s")) is none
}

test "a length reads back from its text" (length: Length) {
  expect Length.read("{length}") == length
}

test "exactly the minimum is enough, and a microsecond less isn't" {
  lengths = Lengths { min_stay: 3600, min_absence: 60 }
  first = Moment.epoch()
  expect lengths.is_stay(first, first + 1h) and not lengths.is_stay(first, first + 1h - 1us)
  expect lengths.is_absence(first, first + 1m) and not lengths.is_absence(first, first + 1m - 1us)
}
