// A small world for generated tests, in which birds, times and places often coincide.
import ./position { Fix, Latitude, Longitude, Position }

pub type Species = stork | crane
pub type Bird = a | b
pub type Minute = Int where 0 <= it <= 9

pub table Place | lat: Latitude | lon: Longitude {
  marsh         | 52            | 13
  lake          | 53            | 14
  desert        | 25            | 10
}

pub data Sample { species: Species, bird: Bird, minute: Minute, place: Place }

pub fn fix_at(minute: Int, place: Place) -> Fix {
  Fix { time: Moment.from_seconds(minute * 60), lat: place.lat, lon: place.lon }
}

pub fn Sample.position(self) -> Position {
  Position { species: @species.name, bird: @bird.name, fix: fix_at(@minute, @place) }
}

pub table Region | box: Str      | places: List<Place> {
  wetland        | "50,10,55,15" | [:marsh, :lake]
  south          | "20,0,52,13"  | [:marsh, :desert]
}

// The visits as CSV, worked out slowly from the spec's words, with none of the program's code.
pub fn model_visits(samples: [Sample], all_species: [Species], region: Region) -> Text {
  var text = "species,bird,entered,left\n"
  for species in [Species.crane, Species.stork].filter(species => all_species.has(species)) {
    for bird in Bird.all {
      var is_inside = false
      for minute in 0..=9 {
        for place in [Place.desert, Place.marsh, Place.lake] {  // A tie goes from south to north.
          if not samples.has(Sample { species, bird, minute, place }) { continue }
          if region.places.has(place) == is_inside { continue }
          is_inside = not is_inside
          when = "1970-01-01T00:0{minute}:00.000Z"
          text.add(if is_inside { "{species},{bird},{when}," } else { "{when}\n" })
        }
      }

      if is_inside { text.add("\n") }
    }
  }

  text
}
