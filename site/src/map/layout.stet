// On a phone that's held upright, the map is turned to be tall too, so that it stays large enough
// to read and tap. Only positions change, so the buildings and the words are still the right way
// up.
import ../game
import ../rules/point { Point }
import ../rules/valley { Place, Valley }

const wide_size = Point(1000, 620)
const phone = "(max-width: 600px) and (orientation: portrait)"

var is_tall = Window.matches_media(phone)

pub live size = if @is_tall { turned(wide_size) } else { wide_size }
pub live land = if @is_tall { turned_valley(game.land) } else { game.land }

task follow_window {
  loop {
    await Window.wait_for(["resize"])
    @is_tall = Window.matches_media(phone)
  }
}

fn turned(spot: Point) -> Point { Point(spot.y, spot.x) }

fn turned_valley(wide: Valley) -> Valley {
  // A phone's map posts the same signs and tags as the valley that he walks.
  claim result.roads == wide.roads and result.places.size == wide.places.size
  claim every i, place in result.places {
    identical(place, Place { ..wide.places[i], at: place.at })
  }

  Valley {
    places: wide.places.map(it => Place { ..it, at: turned(it.at) }),
    roads: wide.roads,
    rivers: wide.rivers.map(it => it.map(turned)),
  }
}
