// What Milo makes of a valley that someone has made.
import ./level
import ./route
import ./search
import ./trip { Trip }
import ./valley { Valley }
import ./ways

pub type Verdict =
  | possible(fewest_roads: Int, least_dissolved: Int)
  | no_buyer
  | short_of_salt
  | short_of_sponges
  | no_route

pub spec fn has_a_way(land: Valley) -> Bool {
  any stops: List<Int> {
    ways.delivers(land, Trip(land), stops, route.longest, Int.max_value())
  }
}

pub fn judge(land: Valley) -> Verdict {
  // He gives the first reason that applies.
  spec has_buyer = any place in land.places { not place.wants.is_empty() }
  spec has_salt = land.places.sum(it => it.offers.salt) >= land.places.sum(it => it.wants.salt)
  spec has_sponges =
    land.places.sum(it => it.offers.sponges) >= land.places.sum(it => it.wants.sponges)
  claim (result == :no_buyer) == not has_buyer
  claim (result == :short_of_salt) == (has_buyer and not has_salt)
  claim (result == :short_of_sponges) == (has_buyer and has_salt and not has_sponges)

  // He turns down no valley that could be played, and passes none that couldn't.
  claim (result is :possible(_, _)) == (has_buyer and has_a_way(land))
  claim if result is :possible(fewest_roads, least_dissolved) {
    level.are_true_targets(land, fewest_roads, least_dissolved)
  }

  prove every stops: List<Int> {
    if ways.delivers(land, Trip(land), stops, route.longest, Int.max_value()) {
      has_salt and has_sponges
    }
  } by {
    if ways.after_stops(land, Trip(land), stops) is some(end) { ways.had_enough(land, end) }
  }

  if land.places.all(it => it.wants.is_empty()) { return :no_buyer }
  if land.spare_salt() < 0 { return :short_of_salt }
  if land.places.sum(it => it.offers.sponges - it.wants.sponges) < 0 { return :short_of_sponges }
  quickest = search.shortest(land, Trip(land)) else return :no_route
  thriftiest = search.thriftiest(land) else return :no_route
  :possible(quickest.stops.size, thriftiest.end.dissolved)
}
