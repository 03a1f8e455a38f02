fn contains(box: Str, lat: Latitude, lon: Longitude) -> Bool {
  (Area.read(box) else panic("that's an area")).contains(Fix { time: Moment.epoch(), lat, lon })
}

test "a box includes its edges, and nothing beyond them" {
  box = "50,10,55,15"
  expect contains(box, 50, 10) and contains(box, 55, 15)
  expect not contains(box, 49.9999999, 12) and not contains(box, 55.0000001, 12)
  expect not contains(box, 52, 9.9999999) and not contains(box, 52, 15.0000001)
}

test "a box can span the 180th meridian, or end on it" {
  expect contains("50,170,55,-170", 52, each(170, 180, -180, -170))
  expect not contains("50,170,55,-170", 52, each(169, 0, -169))
  expect contains("50,170,55,180", 52, -180) and contains("50,-180,55,-170", 52, 180)
}

test "what isn't a box is refused" {
  text = each("", "50,10,55", "50,10,55,15,0", "55,10,50,15", "50,10,91,15", "50,x,55,15")
  expect Area.read(text) is none
}

test "an area reads back from its text" (area: Area) { expect Area.read("{area}") == area }
