// What it means for a list of stops to fill every order. The search is proved against this.
import ./preview { Preview }
import ./route { Route }
import ./trip { Trip }
import ./valley { Valley }

// How things stand once he has gone on to a place. This is none if there's no road there, or if he
// sits down on it.
pub spec fn after_stop(land: Valley, now: Trip, place: Int) -> Trip? {
  road = try land.road(now.at, place)
  if not (now.walk(land, road) returns _) { return none }
  leg = now.walk(land, road)
  if leg.is_refused { none } else { leg.after }
}

pub spec fn after_stops(land: Valley, start: Trip, stops: [Int]) -> Trip? {
  claim if start.is_fair_in(land) and result is some(end) { end.is_fair_in(land) }

  last = stops.last() else return start
  after_stop(land, try after_stops(land, start, stops[..stops.size - 1]), last)
}

// He gets as far as the start of each road, so only the last can be one that he refuses.
pub spec fn starts_every_road(land: Valley, stops: [Int]) -> Bool {
  every count in 0..stops.size { after_stops(land, Trip(land), stops[..count]) is not none }
}

// `after_stops` is just what a player sees who traces those stops.
pub proof fn matches_the_preview(land: Valley, line: Route) {
  require line.is_in(land) and Preview(land, line) returns _

  spec plan = Preview(land, line)
  spec stops = line.roads.map(it => it.to)
  claim after_stops(land, plan.start, stops)
    == (if plan.refusal() is none { some(plan.end()) } else { none })

  matches_up_to(land, plan, stops, plan.legs.size)
  if plan.refusal() is not none { stays_down(land, plan.start, stops, plan.legs.size) }
}

pub proof fn matches_up_to(land: Valley, plan: Preview, stops: [Int], count: Int) {
  require 0 <= count <= plan.legs.size <= stops.size
  require every i, leg in plan.legs {
    after_stop(land, leg.before, stops[i]) == (if leg.is_refused { none } else { some(leg.after) })
  }

  claim after_stops(land, plan.start, stops[..count])
    == (if count == 0 {
      some(plan.start)
    } else if plan.legs[count - 1].is_refused {
      none
    } else {
      some(plan.legs[count - 1].after)
    })

  if count > 0 { matches_up_to(land, plan, stops, count - 1) }
}

proof fn stays_down(land: Valley, start: Trip, stops: [Int], count: Int) {
  require 0 <= count <= stops.size and after_stops(land, start, stops[..count]) is none
  claim after_stops(land, start, stops) is none

  if count < stops.size { stays_down(land, start, stops[..stops.size - 1], count) }
}

// He gets through all of the stops and fills every order, within both limits.
pub spec fn delivers(
  land: Valley,
  start: Trip,
  stops: [Int],
  most_roads: Int,
  most_dissolved: Int,
) -> Bool {
  stops.size <= most_roads
    and after_stops(land, start, stops) is some(end)
    and end.has_served(land)
    and end.dissolved <= most_dissolved
}

// This is why the search can give up on a way that has dissolved more than the spare salt.
pub proof fn only_spare_salt_dissolves(land: Valley, end: Trip) {
  require end.is_fair_in(land) and end.has_served(land)
  claim end.dissolved <= land.places.sum(it => it.offers.salt - it.wants.salt)
}

// This is why a valley that's short of goods needs no search.
pub proof fn had_enough(land: Valley, end: Trip) {
  require end.is_fair_in(land) and end.has_served(land)
  claim land.places.sum(it => it.offers.salt) >= land.places.sum(it => it.wants.salt)
  claim land.places.sum(it => it.offers.sponges) >= land.places.sum(it => it.wants.sponges)

  prove end.loaded.sum(it => it.salt) <= land.places.sum(it => it.offers.salt)
  prove end.sold.sum(it => it.salt) == land.places.sum(it => it.wants.salt)
  prove end.loaded.sum(it => it.sponges) <= land.places.sum(it => it.offers.sponges)
  prove end.sold.sum(it => it.sponges) == land.places.sum(it => it.wants.sponges)
}
