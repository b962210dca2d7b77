// Finds routes that fill every order.
import ./route
import ./trip { Trip }
import ./valley { Road, Valley }
import ./ways { after_stop, after_stops, delivers }

// `stops` are the places to go to, in order, and `end` is how things stand at the last of them.
pub data Way { stops: List<Int>, end: Trip }

// The way on from `start` that takes the fewest roads. This is a breadth-first search.
pub fn shortest(
  land: Valley,
  start: Trip,
  most_roads: Int = route.longest,
  most_dissolved: Int = Int.max_value(),
) -> Way? {
  proved require start.is_fair_in(land)
  claim if result is some(way) {
    after_stops(land, start, way.stops) == way.end
      and delivers(land, start, way.stops, most_roads, most_dissolved)
  }

  // It misses no way, and none is shorter.
  claim every rival: List<Int> {
    if delivers(land, start, rival, most_roads, most_dissolved) {
      result is some(way) and way.stops.size <= rival.size
    }
  }

  allowance = min(most_dissolved, land.spare_salt())
  prove every rival: List<Int> {
    if delivers(land, start, rival, most_roads, most_dissolved) {
      delivers(land, start, rival, most_roads, allowance)
    }
  } by {
    if after_stops(land, start, rival) is some(end) { ways.only_spare_salt_dissolves(land, end) }
  }

  exits = List.filled_by(land.places.size, place => land.roads_from(place))
  var seen = Set.of([start]), waiting: List<Way> = [Way { stops: [], end: start }]
  var roads = 0
  while roads <= most_roads {
    invariant roads >= 0
    invariant are_real(land, start, waiting, roads)
    invariant has_all_of_length(land, start, allowance, seen, roads)
    invariant every now in seen {
      is_dealt_with(land, allowance, seen, now) or any way in waiting { way.end == now }
    }

    invariant every rival: List<Int> {
      if delivers(land, start, rival, most_roads, allowance) { rival.size >= roads }
    }

    for i, way in waiting {
      invariant every it in waiting[..i] {
        it.end.dissolved > allowance or not it.end.has_served(land)
      }

      if way.end.dissolved <= allowance and way.end.has_filled_orders(land) { return way }
    }

    spec earlier = seen
    waiting = one_road_on(land, exits, waiting, allowance, edit seen)
    prove every now in earlier { is_dealt_with(land, allowance, seen, now) }
    proof goes_on(land, start, allowance, earlier, seen, roads)
    roads += 1
  }

  none
}

// The way from home that dissolves the least salt. This is the same search, but when it finds a way
// it goes on for the rest of the day, looking only for one that dissolves less.
pub fn thriftiest(land: Valley) -> Way? {
  spec start = Trip(land)
  claim if result is some(way) {
    delivers(land, start, way.stops, route.longest, way.end.dissolved)
  }

  // It misses no way, and none dissolves less.
  claim every rival: List<Int> {
    not delivers(
      land,
      start,
      rival,
      route.longest,
      if result is some(way) { way.end.dissolved - 1 } else { Int.max_value() },
    )
  }

  var best: Way? = none, allowance = land.spare_salt()
  prove every rival: List<Int> {
    if delivers(land, start, rival, route.longest, Int.max_value()) {
      delivers(land, start, rival, route.longest, allowance)
    }
  } by {
    if after_stops(land, start, rival) is some(end) { ways.only_spare_salt_dissolves(land, end) }
  }

  exits = List.filled_by(land.places.size, place => land.roads_from(place))
  var seen = Set.of([Trip(land)]), waiting: List<Way> = [Way { stops: [], end: Trip(land) }]
  var roads = 0
  while roads <= route.longest {
    invariant roads >= 0
    invariant is_best_so_far(land, best, allowance)
    invariant are_real(land, start, waiting, roads)
    invariant has_all_of_length(land, start, allowance, seen, roads)
    invariant every now in seen {
      is_dealt_with(land, allowance, seen, now) or any way in waiting { way.end == now }
    }

    invariant every rival: List<Int> {
      if delivers(land, start, rival, route.longest, allowance) { rival.size >= roads }
    }

    spec earlier_allowance = allowance
    for i, way in waiting {
      invariant allowance <= earlier_allowance and is_best_so_far(land, best, allowance)
      invariant every it in waiting[..i] {
        it.end.dissolved > allowance or not it.end.has_served(land)
      }

      if way.end.dissolved <= allowance and way.end.has_filled_orders(land) {
        best = way
        allowance = way.end.dissolved - 1
      }
    }

    spec earlier = seen
    waiting = one_road_on(land, exits, waiting, allowance, edit seen)
    prove every now in earlier { is_dealt_with(land, allowance, seen, now) }
    proof goes_on(land, start, allowance, earlier, seen, roads)
    roads += 1
  }

  best
}

spec fn is_best_so_far(land: Valley, best: Way?, allowance: Int) -> Bool {
  way = best else return allowance == land.places.sum(it => it.offers.salt - it.wants.salt)
  allowance == way.end.dissolved - 1
    and delivers(land, Trip(land), way.stops, route.longest, way.end.dissolved)
}

// The ways that are one road longer than these, and end in a state that hasn't been seen.
fn one_road_on(
  land: Valley,
  exits: [List<Road>],
  waiting: [Way],
  allowance: Int,
  edit seen: Set<Trip>,
) -> List<Way> {
  proved require every place, roads in exits { land.are_exits(place, roads) }
  claim every now in old seen { seen.has(now) }
  claim every now in seen {
    (old seen).has(now) or any way in result { way.end == now }
  }

  claim every way in waiting {
    way.end.dissolved > allowance or leads_into(land, seen, way.end)
  }

  claim every longer in result {
    any way in waiting { follows(land, way, longer) }
  }

  var next = List<Way>()
  for i, way in waiting {
    invariant every now in old seen { seen.has(now) }
    invariant every now in seen {
      (old seen).has(now) or any it in next { it.end == now }
    }

    invariant every it in waiting[..i] {
      it.end.dissolved > allowance or leads_into(land, seen, it.end)
    }

    invariant every longer in next {
      any it in waiting { follows(land, it, longer) }
    }

    if way.end.dissolved > allowance { continue }
    next.append(branches(land, exits[way.end.at], way, edit seen))
  }

  next
}

// The same, for just one way.
fn branches(land: Valley, exits: [Road], way: Way, edit seen: Set<Trip>) -> List<Way> {
  proved require land.are_exits(way.end.at, exits)
  claim every now in old seen { seen.has(now) }
  claim every now in seen {
    (old seen).has(now) or any it in result { it.end == now }
  }

  claim leads_into(land, seen, way.end)
  claim every longer in result { follows(land, way, longer) }

  var next = List<Way>()
  for i, road in exits {
    invariant every now in old seen { seen.has(now) }
    invariant every now in seen {
      (old seen).has(now) or any it in next { it.end == now }
    }

    invariant every it in exits[..i] {
      if after_stop(land, way.end, it.to) is some(end) { seen.has(end) }
    }

    invariant every longer in next { follows(land, way, longer) }

    leg = way.end.walk(land, road)
    if leg.is_refused or seen.has(leg.after) { continue }
    seen.add(leg.after)
    next.push(Way { stops: way.stops + [road.to], end: leg.after })
  }

  next
}

spec fn follows(land: Valley, way: Way, longer: Way) -> Bool {
  longer.stops == way.stops + [longer.end.at]
    and after_stop(land, way.end, longer.end.at) == longer.end
}

spec fn are_real(land: Valley, start: Trip, found: [Way], roads: Int) -> Bool {
  every way in found {
    way.stops.size == roads and after_stops(land, start, way.stops) == way.end
  }
}

// Every state that's one road on from this one has been seen.
spec fn leads_into(land: Valley, seen: Set<Trip>, now: Trip) -> Bool {
  every place: Int {
    if after_stop(land, now, place) is some(end) { seen.has(end) }
  }
}

spec fn is_dealt_with(land: Valley, allowance: Int, seen: Set<Trip>, now: Trip) -> Bool {
  now.dissolved > allowance or (not now.has_served(land) and leads_into(land, seen, now))
}

// Every state that he can be in after just so many roads, within the allowance, has been seen.
spec fn has_all_of_length(
  land: Valley,
  start: Trip,
  allowance: Int,
  seen: Set<Trip>,
  roads: Int,
) -> Bool {
  every stops: List<Int> {
    if stops.size == roads
        and after_stops(land, start, stops) is some(end)
        and end.dissolved <= allowance {
      seen.has(end)
    }
  }
}

proof fn goes_on(
  land: Valley,
  start: Trip,
  allowance: Int,
  earlier: Set<Trip>,
  seen: Set<Trip>,
  roads: Int,
) {
  require roads >= 0 and has_all_of_length(land, start, allowance, earlier, roads)
  require every now in earlier { is_dealt_with(land, allowance, seen, now) }
  claim has_all_of_length(land, start, allowance, seen, roads + 1)
}
