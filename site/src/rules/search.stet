// Finds routes that fill every order.
import ./route
import ./trip { Trip }
import ./valley { Valley }

// `stops` are the places to go to, in order, and `end` is how things stand at the last of them.
pub data Way { stops: List<Int>, end: Trip }

// The way on from `start` that takes the fewest roads. This is a breadth-first search.
pub fn shortest(
  land: Valley,
  start: Trip,
  most_roads: Int = route.longest,
  most_dissolved: Int = Int.max_value(),
) -> Way? {
  allowance = min(most_dissolved, land.spare_salt())
  exits = List.filled_by(land.places.size, place => land.roads_from(place))
  var seen = Set.of([start]), waiting = Deque<Way>()
  waiting.push_back(Way { stops: [], end: start })
  while waiting.pop_front() is some(way) {
    if way.end.dissolved > allowance { continue }
    if way.end.has_filled_orders(land) { return way }
    if way.stops.size >= most_roads { continue }

    for road in exits[way.end.at] {
      end = way.end.walk(land, road).after
      if seen.has(end) { continue }
      seen.add(end)
      waiting.push_back(Way { stops: way.stops + [road.to], end })
    }
  }

  none
}

// The way from home that dissolves the least salt.
pub fn thriftiest(land: Valley) -> Way? {
  var best = try shortest(land, Trip(land))
  while shortest(land, Trip(land), most_dissolved: best.end.dissolved - 1) is some(better) {
    best = better
  }

  best
}
