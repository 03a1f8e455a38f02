import time

// The proofs hand a message straight to the account, so this is the step that they leave out.
test "a message reads back from its line, whatever its names, places and times" (
  species: Name,
  area: Area?,
  lengths: Lengths,
  via: Via,
  bird: Name,
  lat: Latitude,
  lon: Longitude,
) {
  when = each("0000-01-01T00:00:00Z", "2027-03-01T09:00:00.000001Z", "9999-12-31T23:59:59.999999Z")
  at = Sighting { bird, time: time.parse(when) else panic("that's a time"), lat, lon }
  sent = Message {
    number: 7,
    via,
    species,
    area,
    lengths: Flat(lengths),
    withdrawn: [Notice { event: :left, at }],
    notices: [Notice { event: :entered, at }],
    positions: [at],
  }

  line = sent.line()
  expect line.find('\n') == line.size - 1
  expect last_in(line) == (sent, 0)
  expect last_in(concat([line.bytes[..line.size - 2], line])) == (sent, line.size - 2)
}
