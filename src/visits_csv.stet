// A list of visits, as `visits` and `recount` print it.
import time
import ./visits { Visit }

pub fn as_csv(visits: [Visit]) -> Text {
  var text = "species,bird,entered,left\n"
  for visit in visits {
    left = if visit.left is some(moment) { time.format(moment) } else { "" }
    text.add("{visit.species},{visit.bird},{time.format(visit.entered)},{left}\n")
  }

  text
}
