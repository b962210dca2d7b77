import ./pack { Goods }
import ./point { Point }
import ./route { Route }
import ./valley { Place, Road, Valley }

// A small valley that has every kind of road, and a buyer who wants both kinds of goods.
pub fn small_valley(limit: u8 = 8, depth: u8 = 2) -> Valley {
  Valley {
    places: [
      Place { site: :stable, at: Point {} },
      Place { site: :salt_pans, at: Point {}, offers: Goods { salt: 7 } },
      Place { site: :diver, at: Point {}, offers: Goods { sponges: 2 } },
      Place { site: :inn, at: Point {}, wants: Goods { salt: 4, sponges: 2 } },
    ],
    roads: [
      Road(0, 1, :lane),
      Road(0, 2, :sun),
      Road(1, 2, :ford(depth)),
      Road(2, 3, :hill(limit)),
    ],
  }
}

pub fn route_through(land: Valley, stops: [Int]) -> Route {
  var line = Route()
  for stop in stops {
    line.extend(land, stop) catch _ { panic("no way to {stop}") }
  }

  line
}
