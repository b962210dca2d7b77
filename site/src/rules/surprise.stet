// Deals new valleys. Each borrows a story valley's map, and has its traders and dry roads shuffled.
import random { Rng }
import ./level { Level }
import ./levels
import ./search
import ./trip { Trip }
import ./valley { Place, Terrain, Valley }

pub fn deal(seed: Int) -> Level {
  claim result.has_true_targets() and result.seed == seed

  var dice = random.new(seed)
  loop {
    // The earlier maps are too small to shuffle, and the later ones are slow to search.
    var land = levels.all[3 + dice.below(4)].land
    shuffle_traders(edit land, edit dice)
    relay_dry_roads(edit land, edit dice)
    if as_puzzle(land) is some(stage) { return Level { ..stage, seed } }
  }
}

// The stable stays where it is.
fn shuffle_traders(edit land: Valley, edit dice: Rng) {
  var movers = copy land.places
  dice.shuffle(edit movers[1..])
  for i, mover in movers { land.places[i] = Place { ..mover, at: land.places[i].at } }
}

// The fords have to stay in their rivers.
fn relay_dry_roads(edit land: Valley, edit dice: Rng) {
  for edit road in land.roads {
    if road.terrain is :ford(_) { continue }
    road.terrain = match dice.below(4) {
      0 => :lane
      1 => :sun
      else => :hill(3 + dice.below(7))
    }
  }
}

// A valley is worth playing if it can be solved in a fair number of roads, and its hills matter.
fn as_puzzle(land: Valley) -> Level? {
  claim if result is some(stage) { stage.has_true_targets() }

  roads = try fewest_roads(land)
  if not (6 <= roads <= 12) or roads < (try fewest_roads(flattened(land))) + 2 { return none }

  Level {
    title: "A surprise valley",
    story: "This one is freshly shuffled, but there's always a way through.",
    moral: "A wise donkey is at home in any valley.",
    fewest_roads: roads,
    least_dissolved: (try search.thriftiest(land)).end.dissolved,
    land,
  }
}

fn fewest_roads(land: Valley) -> Int? { (try search.shortest(land, Trip(land))).stops.size }

fn flattened(take land: Valley) -> Valley {
  for edit road in land.roads {
    if road.terrain is :hill(_) { road.terrain = :lane }
  }

  land
}
