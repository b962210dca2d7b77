// A level is a valley with a story, and carrots to win there.
import ./preview { Preview }
import ./route
import ./trip { Trip }
import ./valley { Valley }
import ./ways

pub data Level {
  title: Text,
  story: Text,
  moral: Text,
  fewest_roads: Int,
  least_dissolved: Int,
  land: Valley,
  seed: Int? = none,  // A surprise valley's route and carrots are saved under this.
}

pub type Carrot = delivered | quick | thrifty

pub fn Level.has_salt(self) -> Bool { @land.has_salt() }

// The carrot for thrift is only offered where there's salt to dissolve.
pub spec fn Level.offers(self, carrot: Carrot) -> Bool {
  carrot != :thrifty or any place in @land.places { place.offers.salt > 0 }
}

pub fn Level.carrots(self) -> List<Carrot> {
  claim every carrot: Carrot { result.has(carrot) == @offers(carrot) }

  carrots_in(@land)
}

pub fn carrots_in(land: Valley) -> List<Carrot> {
  if land.has_salt() { [:delivered, :quick, :thrifty] } else { [:delivered, :quick] }
}

pub fn Level.carrots_for(self, plan: Preview) -> List<Carrot> {
  spec is_done = plan.end().has_served(@land)
  claim result.has(:delivered) == is_done
  claim result.has(:quick) == (is_done and plan.legs.size <= @fewest_roads)
  claim result.has(:thrifty)
    == (is_done and @offers(:thrifty) and plan.end().dissolved <= @least_dissolved)

  if not plan.end().has_filled_orders(@land) { return [] }

  var won: List<Carrot> = [:delivered]
  if plan.legs.size <= @fewest_roads { won.push(:quick) }
  if @has_salt() and plan.end().dissolved <= @least_dissolved { won.push(:thrifty) }

  won
}

pub spec fn Level.has_true_targets(self) -> Bool {
  are_true_targets(@land, @fewest_roads, @least_dissolved)
}

// Each target can be met in a day's walk, and neither can be beaten.
pub spec fn are_true_targets(land: Valley, fewest_roads: Int, least_dissolved: Int) -> Bool {
  fewest_roads <= route.longest
    and can_be_done(land, fewest_roads, Int.max_value())
    and not can_be_done(land, fewest_roads - 1, Int.max_value())
    and can_be_done(land, route.longest, least_dissolved)
    and not can_be_done(land, route.longest, least_dissolved - 1)
}

spec fn can_be_done(land: Valley, most_roads: Int, most_dissolved: Int) -> Bool {
  any stops: List<Int> {
    ways.delivers(land, Trip(land), stops, most_roads, most_dissolved)
  }
}
