// The area that a subscription watches.
import ./position { Fix, Latitude, Longitude, degrees_text, parse_degrees }

// A box, including its edges. If `west` is greater than `east`, it spans the 180th meridian.
pub data Area { south: Latitude, west: Longitude, north: Latitude, east: Longitude }
  where south <= north

pub Area is Shown {
  fn text(self) -> Text {
    [@south, @west, @north, @east].map(edge => degrees_text(edge)).join(",")
  }
}

pub Area is FromText {
  misfit = "must be SOUTH,WEST,NORTH,EAST in degrees, with SOUTH not above NORTH"

  fn read(text: Str) -> Area? {
    edges = text.split(',').map(edge => parse_degrees(edge.trim()))
    [some(south), some(west), some(north), some(east)] = edges else return none
    if south > north { return none }
    Area {
      south: try Latitude.of(south),
      west: try Longitude.of(west),
      north: try Latitude.of(north),
      east: try Longitude.of(east),
    }
  }
}

pub fn Area.contains(self, fix: Fix) -> Bool {
  // Going east from the west edge, an inside position comes no later than the east edge.
  spec far_edge = if @west <= @east { @east } else { @east + 360 }
  claim result
    == (@south <= fix.lat <= @north
      and any lon in [fix.lon - 360, fix.lon, fix.lon + 360] { @west <= lon <= far_edge })

  // 180 and -180 are the same meridian.
  @south <= fix.lat <= @north
    and (@spans(fix.lon) or (fix.lon == 180 and @spans(-180)) or (fix.lon == -180 and @spans(180)))
}

fn Area.spans(self, lon: Longitude) -> Bool {
  if @west <= @east { @west <= lon <= @east } else { lon >= @west or lon <= @east }
}
