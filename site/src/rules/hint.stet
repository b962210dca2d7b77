// Advice that starts from whatever the player has traced so far.
import ./attempt { Attempt }
import ./level { Carrot }
import ./route
import ./search

pub type Hint = go_to(place: Int) | undo(roads: Int) | set_off | out_of_reach

// Keeps as much of the line as can still win the carrot.
pub fn toward(carrot: Carrot, traced: Attempt) -> Hint {
  stage = traced.stage
  line = traced.line
  most_roads = if carrot == :quick { stage.fewest_roads } else { route.longest }
  most_dissolved = if carrot == :thrifty { stage.least_dissolved } else { Int.max_value() }
  plan = traced.preview()
  walked = plan.legs.count(it => not it.is_refused)

  for kept in reverse 0..=min(walked, most_roads) {
    start = if kept == 0 { plan.start } else { plan.legs[kept - 1].after }
    way = search.shortest(
      stage.land,
      start,
      most_roads: most_roads - kept,
      most_dissolved: most_dissolved,
    ) else continue
    if kept < line.roads.size { return :undo(line.roads.size - kept) }
    return :go_to(way.stops.first() else return :set_off)
  }

  :out_of_reach
}
