// The line that the player has traced.
import ./valley { Road, Valley, home }

// This is as many roads as he'll walk in a day.
pub const longest = 24

pub type Route { pub readonly roads: List<Road> }
  claim @roads.size <= longest
  // The line starts at home, and has no gaps.
  claim if @roads.size > 0 { @roads[0].from == home }
  claim every i in 1..@roads.size { @roads[i].from == @roads[i - 1].to }

// Each of its roads is the one that this valley has between those two places.
pub spec fn Route.is_in(self, land: Valley) -> Bool {
  every road in @roads { land.road(road.from, road.to) == road }
}

pub fn Route.new() -> Route {
  claim result.roads.is_empty()

  Route { roads: [] }
}

pub fn Route.end(self) -> Int {
  claim result == (if @roads.size == 0 { home } else { @roads[@roads.size - 1].to })

  @roads.last()?.to else home
}

// Why a line can't go on. A route knows nothing of his load, so `past_mark` comes from an Attempt.
pub type Snag = no_road | too_long | past_mark

pub fn Route.extend(edit self, land: Valley, to: Int) {
  claim succeeds == (land.road(old @end(), to) is not none and old @roads.size < longest)
  claim if fails { identical(self, old self) }
  claim if succeeds { @roads[..@roads.size - 1] == old @roads }
  claim if succeeds { @roads.last() == land.road(old @end(), to) }

  if @roads.size == longest { fail Snag.too_long }
  @roads.push(land.road(@end(), to) else fail Snag.no_road)
}

pub fn Route.shorten_to(edit self, size: Size) {
  claim @roads == (old @roads)[..min(size, old @roads.size)]

  @roads.truncate(size)
}
