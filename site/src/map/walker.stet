// The donkey on the map, and the mark that shows where he'll sit down.
import ../art/donkey { Donkey }
import ../game
import ../milo
import ../rules/cues
import ../rules/playback { Spot }
import ../rules/point { Point }
import ../rules/valley { home }
import ./geometry { Track, moved_to }
import ./layout
import ./spacing { Patch }

fn track_of(spot: Spot) -> Track { Track(layout.land, game.plan.legs[spot.leg].road) }

fn point_of(spot: Spot) -> Point { track_of(spot).at(playback.fraction(spot.pace)) }

fn position(spot: Spot) -> Text { moved_to(point_of(spot)) }

// This sizes him for the map, and turns him to face the way that he's going.
fn stance(spot: Spot?) -> Text {
  is_westbound = spot is some(found) and track_of(found).to.x < track_of(found).from.x
  "scale({if is_westbound { -0.85 } else { 0.85 }} 0.85) translate(-14 26)"
}

pub view Walker() {
  live spot = milo.scene?.spot
  live doorstep = "{moved_to(layout.land.places[home].at)} translate(42 2)"

  <g class="milo" transform={@spot.map(position) else @doorstep}>
    <g transform={stance(@spot)}>
      <Donkey pose={milo.pose} load={milo.scene?.now.load else game.plan.start.load}/>
    </g>
    if @spot is some(here) and cues.is_wading(game.plan, here) { <Splash/> }
  </g>
}

view Splash() {
  <g class="splash">
    <path d="M -46 6 q 12 14 20 -2 q 8 16 17 0 q 9 16 18 0 q 9 16 17 0 q 8 16 20 2 Q 40 30 0 30 T -46 6"/>
    <path
      class="spray"
      d="M -44 -10 h 0 M -32 -26 h 0 M -14 -34 h 0 M 14 -30 h 0 M 34 -24 h 0 M 46 -8 h 0"
    />
  </g>
}

const ring_radius = 36.0

// The mark's label touches its ring, wherever there's room.
fn label_patch(spot: Spot, taken: [Patch]) -> Patch {
  offsets = [
    Point(0, 38), Point(58, 12), Point(36, 36), Point(62, -12), Point(44, -34), Point(0, -44),
  ]
  spots = offsets.flat_map(it => [it, Point(-it.x, it.y)]).map(it => point_of(spot) + it)
  spacing.clearest(spots, Point(66, 25), taken)
}

// What the mark and its label take up, if there is one.
pub fn patches(taken: [Patch]) -> List<Patch> {
  spot = playback.sitting_spot(game.plan) else return []
  [Patch { middle: point_of(spot), size: Point(2, 2) * ring_radius }, label_patch(spot, taken)]
}

// The mark's ring lies on the ground, and has a picture of him until he sits there himself.
pub view SittingRing() {
  spot = playback.sitting_spot(game.plan) else return

  <g class="sitting-ring" transform={position(spot)}>
    <circle r={ring_radius}/>
    if milo.pose != :sitting {
      <g opacity="0.75" transform="scale(0.8) {stance(spot)}">
        <Donkey pose={:sitting} load={game.plan.legs[spot.leg].before.load}/>
      </g>
    }
  </g>
}

pub view SittingMark(taken: [Patch]) {
  spot = playback.sitting_spot(game.plan) else return
  leg = game.plan.legs[spot.leg]
  :hill(limit) = leg.road.terrain else return

  <g class="sitting-mark" transform={position(spot)}>
    <g transform={moved_to(label_patch(spot, taken).middle - point_of(spot))}>
      <rect x="-33" y="-12.5" width="66" height="25" rx="12.5"/>
      <text y="6">"{leg.before.load.weight()} > {limit}"</text>
    </g>
  </g>
}
