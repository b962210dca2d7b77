// The donkey on the map, and the mark that shows where he'll sit down.
import ../art/donkey { Donkey }
import ../game
import ../milo
import ../rules/cues
import ../rules/playback { Position }
import ../rules/point { Point }
import ../rules/valley { home }
import ./geometry { Track, moved_to }
import ./layout
import ./spacing { Patch }

fn track_of(position: Position) -> Track { Track(layout.land, game.plan.legs[position.leg].road) }

fn point_of(position: Position) -> Point { track_of(position).at(playback.fraction(position.pace)) }

fn moved_there(position: Position) -> Text { moved_to(point_of(position)) }

// This sizes him for the map, and turns him to face the way that he's going.
fn stance(position: Position?) -> Text {
  is_westbound = position is some(found) and track_of(found).to.x < track_of(found).from.x
  "scale({if is_westbound { -0.85 } else { 0.85 }} 0.85) translate(-14 26)"
}

pub view Walker() {
  live position = milo.scene?.position
  live doorstep = "{moved_to(layout.land.places[home].at)} translate(42 2)"

  <g class="milo" transform={@position.map(moved_there) else @doorstep}>
    <g transform={stance(@position)}>
      <Donkey pose={milo.pose} load={milo.scene?.now.load else game.plan.start.load}/>
    </g>
    if @position is some(here) and cues.is_wading(game.plan, here) { <Splash/> }
  </g>
}

view Splash() {
  <g class="splash">
    <path d="M -46 6 q 12 14 20 -2 q 8 16 17 0 q 9 16 18 0 q 9 16 17 0 q 8 16 20 2 Q 40 30 0 30 T -46 6"/>
    <path
      class="spray"
      d="M -44 -10 h 0 M -32 -26 h 0 M -14 -34 h 0 M 14 -30 h 0 M 34 -24 h 0 M 46 -8 h 0"
    />
  </g>
}

const ring_radius = 36.0

// The mark's label touches its ring, wherever there's room.
fn label_patch(position: Position, taken: [Patch]) -> Patch {
  offsets = [
    Point(0, 38), Point(58, 12), Point(36, 36), Point(62, -12), Point(44, -34), Point(0, -44),
  ]
  choices = offsets.flat_map(it => [it, Point(-it.x, it.y)]).map(it => point_of(position) + it)
  spacing.clearest(choices, Point(66, 25), taken)
}

// What the mark and its label take up, if there is one.
pub fn patches(taken: [Patch]) -> List<Patch> {
  position = playback.sitting_position(game.plan) else return []
  [
    Patch { middle: point_of(position), size: Point(2, 2) * ring_radius },
    label_patch(position, taken),
  ]
}

// The mark's ring lies on the ground, and has a picture of him until he sits there himself.
pub view SittingRing() {
  position = playback.sitting_position(game.plan) else return

  <g class="sitting-ring" transform={moved_there(position)}>
    <circle r={ring_radius}/>
    if milo.pose != :sitting {
      <g opacity="0.75" transform="scale(0.8) {stance(position)}">
        <Donkey pose={:sitting} load={game.plan.legs[position.leg].before.load}/>
      </g>
    }
  </g>
}

pub view SittingMark(taken: [Patch]) {
  position = playback.sitting_position(game.plan) else return
  leg = game.plan.legs[position.leg]
  :hill(limit) = leg.road.terrain else return

  <g class="sitting-mark" transform={moved_there(position)}>
    <g transform={moved_to(label_patch(position, taken).middle - point_of(position))}>
      <rect x="-33" y="-12.5" width="66" height="25" rx="12.5"/>
      <text y="6">"{leg.before.load.weight()} > {limit}"</text>
    </g>
  </g>
}
