// The traced line. It's solid as far as he'll walk, and the rest of a refused road is dotted.
import ../art/bands
import ../rules/trip { Leg }
import ../rules/valley { Valley }
import ./geometry { Track, moved_to, path_through }

pub view Line(land: Valley, legs: [Leg]) {
  for i, leg in legs key i {
    track = Track(land, leg.road)
    reach = bands.reach(leg)
    <g class="traced">
      <path d={path_through(track.points(0.0, reach))}/>
      if leg.is_refused {
        <path class="unwalked" d={path_through(track.points(reach, 1.0))}/>
      } else {
        <Arrow track={track}/>
      }
    </g>
  }
}

view Arrow(track: Track) {
  live along = track.to - track.from
  live degrees = @along.y.atan2(@along.x).to_degrees()

  <path
    class="arrow"
    transform="{moved_to(track.at(0.72))} rotate({@degrees})"
    d="M -6 -8 L 4 0 L -6 8"
  />
}
