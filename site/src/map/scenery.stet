// The fields, rivers and trees, which are there only to be looked at.
import random
import ../rules/point { Point }
import ../rules/valley { Valley }
import ./geometry { Track, moved_to, path_through, smoothed }

type Growth = cypress | bush | poppies | grass
data Plant { growth: Growth, at: Point }

// The seed is fixed, so a valley looks the same on every visit.
fn scatter_plants(land: Valley, size: Point) -> List<Plant> {
  busy =
    land.roads.flat_map(it => Track(land, it).points()) + land.rivers.flat_map(it => smoothed(it))
  var dice = random.new(land.roads.size), plants = List<Plant>()
  for _ in 0..170 {
    at = Point(dice.float() * size.x, dice.float() * size.y)
    room = busy.map(it => it.distance_to(at)).min() else continue
    if room < 52.0 or plants.any(it => it.at.distance_to(at) < 42.0) { continue }
    choices: List<Growth> = if room > 88.0 {
      [:cypress, :bush, :grass]
    } else {
      [:poppies, :grass, :grass]
    }

    plants.push(Plant { growth: choices[dice.below(choices.size)], at })
  }

  plants.sorted_by(it => it.at.y.to_int_clamped())
}

pub view Scenery(land: Valley, size: Point) {
  <g aria-hidden="true">
    <rect fill="#c3d68c" width={size.x} height={size.y}/>
    for i, place in land.places key i {
      <ellipse fill="#cedf9b" cx={place.at.x} cy={place.at.y} rx="125" ry="92"/>
    }
    for i, corners in land.rivers key i { <River corners={corners}/> }
    for i, plant in scatter_plants(land, size) key i {
      <g transform={moved_to(plant.at)}><Greenery growth={plant.growth}/></g>
    }
  </g>
}

view River(corners: [Point]) {
  live course = path_through(smoothed(corners))

  <g class="river">
    <path stroke="#e6e3b4" stroke-width="60" d={@course}/>
    <ellipse fill="#e6e3b4" transform={moved_to(corners[0])} rx="53" ry="41"/>
    <path stroke="#7cc3dd" stroke-width="46" d={@course}/>
    <ellipse fill="#7cc3dd" transform={moved_to(corners[0])} rx="46" ry="34"/>
    <path stroke="#92d0e5" stroke-width="24" d={@course}/>
    <path class="ripples" transform="translate(-8 -4)" d={@course}/>
    <path class="ripples slow" transform="translate(8 5)" d={@course}/>
  </g>
}

view Greenery(growth: Growth) {
  match growth {
    :cypress => {
      <ellipse fill="#a9c174" cy="17" rx="13" ry="4"/>
      <path fill="#55814f" d="M 0 -30 C 13 -8 13 17 0 17 C -13 17 -13 -8 0 -30"/>
      <path fill="#466f45" d="M 0 -30 C 13 -8 13 17 0 17 Q 5 0 0 -30"/>
    }
    :bush => {
      <ellipse fill="#a9c174" cy="17" rx="17" ry="4"/>
      <path stroke="#8a6a48" stroke-width="4" d="M 0 17 V 0"/>
      <path fill="#7fa662" d="M -11 7 a 9 9 0 0 1 -1 -18 a 12 12 0 0 1 24 0 a 9 9 0 0 1 -1 18 z"/>
      <path class="dots" stroke="#f0a040" d="M -9 -2 h 0 M 2 -12 h 0 M 9 0 h 0"/>
    }
    :poppies => {
      <path class="blades" d="M -6 6 v -8 M 2 7 v -13 M 9 6 v -6"/>
      <path class="dots" stroke="#dd6a50" d="M -6 -3 h 0 M 2 -7 h 0 M 9 -1 h 0"/>
    }
    :grass => <path class="blades" d="M -3 4 l -3 -6 M 0 4 v -9 M 3 4 l 4 -6"/>
  }
}
