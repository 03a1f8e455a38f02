// A small world for generated tests, in which birds, times and places often coincide.
import ./position { Fix, Latitude, Longitude, Position }

pub type Species = stork | crane
pub type Bird = a | b
pub type Minute = Int where 0 <= it <= 9

pub table Place | lat: Latitude | lon: Longitude {
  marsh         | 52            | 13
  lake          | 53            | 14
  desert        | 25            | 10
}

pub data Sample { species: Species, bird: Bird, minute: Minute, place: Place }

pub fn fix_at(minute: Int, place: Place) -> Fix {
  Fix { time: Moment.from_seconds(minute * 60), lat: place.lat, lon: place.lon }
}

pub fn Sample.position(self) -> Position {
  Position { species: @species.name, bird: @bird.name, fix: fix_at(@minute, @place) }
}
