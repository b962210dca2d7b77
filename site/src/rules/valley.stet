// A valley is one puzzle: places, and the roads between them. A place is known by its index.
import ./pack { Count, Goods }
import ./point { Point }

pub table Site | title: Str {
  stable       | "Stable"
  salt_pans    | "Salt pans"
  salt_mine    | "Salt mine"
  diver        | "Diver"
  harbor       | "Harbor"
  baker        | "Baker"
  fishmonger   | "Fishmonger"
  bathhouse    | "Bathhouse"
  potter       | "Potter"
  inn          | "Inn"
  well         | "Well"
  olive_tree   | "Olive tree"
  windmill     | "Windmill"
  temple       | "Temple"
}

pub data Place { site: Site, at: Point, offers: Goods = Goods {}, wants: Goods = Goods {} }

pub type Terrain = lane | sun | ford(depth: Count) | hill(limit: Count)

// A road can be walked either way, and a hill has to be climbed from either side.
pub data Road { from: Int, to: Int, terrain: Terrain }

pub fn Road.new(from: Int, to: Int, terrain: Terrain) -> Road { Road { from, to, terrain } }

pub fn Road.reversed(self) -> Road { Road(@to, @from, @terrain) }

// Each river runs through its points, starting from a pond. Rivers are only scenery.
pub data Valley { places: List<Place>, roads: List<Road>, rivers: List<List<Point>> = [] }

// Every trip starts from the first place.
pub const home = 0

// The road is on the map, facing one way or the other.
pub spec fn Valley.has_road(self, road: Road) -> Bool {
  @roads.has(road) or @roads.has(Road { from: road.to, to: road.from, terrain: road.terrain })
}

// The road between two places, turned to face the way that he's going.
pub fn Valley.road(self, from: Int, to: Int) -> Road? {
  claim if result is some(found) { found.from == from and found.to == to and @has_road(found) }
  claim if result is none {
    every road in @roads {
      (road.from, road.to) != (from, to) and (road.to, road.from) != (from, to)
    }
  }

  road = try @roads.first_where(it => it.joins(from, to))
  Road(from, to, road.terrain)
}

// The roads that a line can take from a place. If two join the same places, that's the first.
pub spec fn Valley.are_exits(self, place: Int, exits: [Road]) -> Bool {
  (every road in exits { @road(place, road.to) == road }) and every to: Int {
    if @road(place, to) is some(road) { exits.has(road) }
  }
}

pub fn Valley.roads_from(self, place: Int) -> List<Road> {
  claim @are_exits(place, result)

  touching = @roads.filter(it => it.from == place)
    + @roads.filter(it => it.to == place).map(it => it.reversed())
  touching.filter(it => @road(place, it.to) == it)
}

fn Road.joins(self, one: Int, other: Int) -> Bool {
  (@from == one and @to == other) or (@from == other and @to == one)
}

pub fn Valley.has_salt(self) -> Bool { @places.any(it => it.offers.salt > 0) }

// Once more salt than this has dissolved, some buyer has to go short.
pub fn Valley.spare_salt(self) -> Int { @places.sum(it => it.offers.salt - it.wants.salt) }

pub fn Valley.title_of(self, place: Int) -> Text { @places[place].site.title }
