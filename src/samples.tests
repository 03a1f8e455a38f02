// A small world for generated tests, in which birds, times and places often coincide.
import ./lengths { Lengths }
import ./position { Fix, Latitude, Longitude, Position }

pub type Species = stork | crane
pub type Bird = a | b
pub type Minute = Int where 0 <= it <= 9

pub table Place | lat: Latitude | lon: Longitude {
  marsh         | 52            | 13
  lake          | 53            | 14
  desert        | 25            | 10
}

pub data Sample { species: Species, bird: Bird, minute: Minute, place: Place }

pub fn fix_at(minute: Int, place: Place) -> Fix {
  Fix { time: Moment.from_seconds(minute * 60), lat: place.lat, lon: place.lon }
}

pub fn Sample.position(self) -> Position {
  Position { species: @species.name, bird: @bird.name, fix: fix_at(@minute, @place) }
}

pub table Region | box: Str      | places: List<Place> {
  wetland        | "50,10,55,15" | [:marsh, :lake]
  south          | "20,0,52,13"  | [:marsh, :desert]
}

pub type Minutes = Int where 0 <= it <= 4
pub data Minimums { stay: Minutes = 0, absence: Minutes = 0 }

pub fn Minimums.lengths(self) -> Lengths {
  Lengths { min_stay: @stay * 60, min_absence: @absence * 60 }
}

// The visits as CSV, worked out slowly from the spec's words, with none of the program's code.
pub fn model_visits(
  samples: [Sample],
  all_species: [Species],
  region: Region,
  minimums: Minimums = Minimums {},
) -> Text {
  var text = "species,bird,entered,left\n"
  for species in [Species.crane, Species.stork].filter(species => all_species.has(species)) {
    for bird in Bird.all {
      var track = List<Sample>()
      for minute in 0..=9 {
        for place in [Place.desert, Place.marsh, Place.lake] {  // A tie goes from south to north.
          sample = Sample { species, bird, minute, place }
          if samples.has(sample) { track.push(sample) }
        }
      }

      for (entered, left) in model_stays(track, region, minimums) {
        end = if left is some(sample) { sample.when() } else { "" }
        text.add("{species},{bird},{entered.when()},{end}\n")
      }
    }
  }

  text
}

fn Sample.when(self) -> Text { "1970-01-01T00:0{@minute}:00.000Z" }

fn length_of(run: [Sample]) -> Int { run[run.size - 1].minute - run[0].minute }

// One bird's visits that count, each as its first position and the one that ends it.
fn model_stays(track: [Sample], region: Region, minimums: Minimums) -> List<(Sample, Sample?)> {
  var visits = List<(List<Sample>, Sample?)>(), inside = List<Sample>()
  for run in track.chunks_by(sample => region.places.has(sample.place)) {
    if region.places.has(run[0].place) {
      inside.extend(run)
    } else if length_of(run) >= minimums.absence {
      visits.push((replace(edit inside, []), run[0]))
    }
  }

  visits.push((inside, none))
  visits
    .filter(((seen, _)) => not seen.is_empty() and length_of(seen) >= minimums.stay)
    .map(((seen, left)) => (seen[0], left))
}
