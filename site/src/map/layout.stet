// On a phone that's held upright, the map is turned to be tall too, so that it stays large enough
// to read and tap. Only positions change, so the buildings and the words are still the right way
// up.
import browser
import ../game
import ../rules/point { Point }
import ../rules/valley { Place, Valley }
import ../valleys
import ../workshop

const wide_size = Point(1000, 620)

// The style sheets know a phone by the same two queries.
const upright = "(max-width: 600px) and (orientation: portrait)"
const sideways = "(min-width: 560px) and (max-width: 1000px) and (max-height: 500px)"

var is_tall = Window.matches_media(upright)

pub live size = if @is_tall { turned(wide_size) } else { wide_size }
pub live land = fitted(game.land)

pub fn fitted(wide: Valley) -> Valley {
  if @is_tall { turned_valley(wide) } else { wide }
}

task follow_window {
  loop {
    await Window.wait_for(["resize"])
    @is_tall = Window.matches_media(upright)
  }
}

// A phone has the picker and Shuffle again below the map, so it may have been scrolled to them.
pub fn show_map() {
  if not Window.matches_media("{upright}, {sideways}") { return }
  Window.scroll("html", 0, 0)

  // Otherwise the browser would scroll back down after a reload.
  window.history.scroll_restoration = :manual
}

task show_each_valley {
  restart on valleys.times_opened, game.stage.seed, workshop.is_open

  show_map()
}

fn turned(spot: Point) -> Point { Point(spot.y, spot.x) }

fn turned_valley(wide: Valley) -> Valley {
  // A phone's map posts the same signs and tags as the valley that he walks.
  claim result.roads == wide.roads and result.places.size == wide.places.size
  claim every i, place in result.places {
    identical(place, Place { ..wide.places[i], at: place.at })
  }

  Valley {
    places: wide.places.map(it => Place { ..it, at: turned(it.at) }),
    roads: wide.roads,
    rivers: wide.rivers.map(it => it.map(turned)),
  }
}
