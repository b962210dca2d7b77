// What will happen on a route. The page draws this before he sets off, and then plays the very same
// legs back as his walk, so the two have no way to disagree.
import ./route { Route }
import ./trip { Leg, Trip }
import ./valley { Valley }

pub type Preview { pub readonly start: Trip, pub readonly legs: List<Leg> }
  // Each leg starts with the load that the one before it ended with.
  claim if @legs.size > 0 { @legs[0].before == @start }
  claim every i in 1..@legs.size { @legs[i].before == @legs[i - 1].after }
  // Once he has sat down, nothing else happens.
  claim every i in 1..@legs.size { not @legs[i - 1].is_refused }
  claim every leg in @legs { leg.is_refused == is_overloaded(leg) }

// This is the rule as a player reads it, and shares no code with the walk.
spec fn is_overloaded(leg: Leg) -> Bool {
  load = leg.before.load
  leg.road.terrain is :hill(limit)
    and load.salt + load.dry + 2 * load.damp + 3 * load.soaked > limit
}

pub fn Preview.new(land: Valley, line: Route) -> Preview {
  proved require line.is_in(land)
  claim every leg in result.legs { land.has_road(leg.road) and leg.road.from == leg.before.at }

  claim result.start == Trip(land)
  claim result.legs.size <= line.roads.size
  claim every i, leg in result.legs { leg.road == line.roads[i] }

  claim every leg in result.legs { leg.before.walk(land, leg.road) returns _ }
  claim every leg in result.legs { leg == leg.before.walk(land, leg.road) }
  claim every leg in result.legs { leg.crossed.is_fair_in(land) and leg.after.is_fair_in(land) }

  // Only a hill ever stops him short of the end of the line.
  claim result.legs.size == line.roads.size or result.refusal() is not none

  start = Trip(land)
  var legs = List<Leg>(), now = start
  for road in line.roads {
    leg = now.walk(land, road)
    legs.push(leg)
    if leg.is_refused { break }
    now = leg.after
  }

  Preview { start, legs }
}

// The leg on which he sits down.
pub fn Preview.refusal(self) -> Leg? {
  claim (result is none) == (every leg in @legs { not is_overloaded(leg) })
  claim every leg in @legs {
    if is_overloaded(leg) { result == leg }
  }

  claim if result is some(leg) { @legs.last() == leg }

  last = try @legs.last()
  if last.is_refused { last } else { none }
}

pub fn Preview.end(self) -> Trip {
  claim result == (if @legs.size == 0 { @start } else { @legs[@legs.size - 1].after })

  @legs.last()?.after else @start
}
