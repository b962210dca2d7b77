// The donkey on the map, and the mark that shows where he'll sit down.
import ../art/donkey { Donkey }
import ../game
import ../rules/cues
import ../rules/playback { Spot }
import ../rules/point { Point }
import ../rules/valley { home }
import ./geometry { Track, moved_to }
import ./layout

fn track_of(spot: Spot) -> Track { Track(layout.land, game.plan.legs[spot.leg].road) }

fn position(spot: Spot) -> Text { moved_to(track_of(spot).at(playback.fraction(spot.pace))) }

// This sizes him for the map, and turns him to face the way that he's going.
fn stance(spot: Spot?) -> Text {
  is_westbound = spot is some(found) and track_of(found).to.x < track_of(found).from.x
  "scale({if is_westbound { -0.85 } else { 0.85 }} 0.85) translate(-14 26)"
}

pub view Walker() {
  live spot = game.scene?.spot
  live doorstep = "{moved_to(layout.land.places[home].at)} translate(42 2)"

  <g class="milo" transform={@spot.map(position) else @doorstep}>
    <g transform={stance(@spot)}>
      <Donkey pose={game.pose} load={game.scene?.now.load else game.plan.start.load}/>
    </g>
    if @spot is some(here) and cues.is_wading(game.plan, here) { <Splash/> }
  </g>
}

view Splash() {
  <g class="splash">
    <path d="M -46 6 q 12 14 20 -2 q 8 16 17 0 q 9 16 18 0 q 9 16 17 0 q 8 16 20 2 Q 40 30 0 30 T -46 6"/>
    <path
      class="spray"
      d="M -44 -10 h 0 M -32 -26 h 0 M -14 -34 h 0 M 14 -30 h 0 M 34 -24 h 0 M 46 -8 h 0"
    />
  </g>
}

// The mark's label goes under it, unless that would cover the hill's sign or a building.
fn label_offset(track: Track) -> Point {
  along = track.to - track.from
  if along.y.abs() < along.x.abs() { return Point(-8.0 * along.x.sign(), 38) }
  Point(if along.x < 0.0 { -58.0 } else { 58.0 }, 12)
}

pub view SittingMark() {
  spot = playback.sitting_spot(game.plan) else return
  leg = game.plan.legs[spot.leg]
  :hill(limit) = leg.road.terrain else return

  <g class="sitting-mark" transform={position(spot)}>
    <circle r="36"/>
    if game.pose != :sitting {
      <g opacity="0.75" transform="scale(0.8) {stance(spot)}">
        <Donkey pose={:sitting} load={leg.before.load}/>
      </g>
    }
    <g transform={moved_to(label_offset(track_of(spot)))}>
      <rect x="-33" y="-12.5" width="66" height="25" rx="12.5"/>
      <text y="6">"{leg.before.load.weight()} > {limit}"</text>
    </g>
  </g>
}
