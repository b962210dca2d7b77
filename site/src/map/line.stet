// The traced line. It's solid as far as he'll walk, and dotted beyond that.
import ../art/bands
import ../rules/preview { Preview }
import ../rules/route { Route }
import ../rules/valley { Valley }
import ./geometry { Track, moved_to, path_through }

pub view Line(land: Valley, traced: Route, plan: Preview) {
  for i, road in traced.roads key i {
    track = Track(land, road)
    reach = if i < plan.legs.size { bands.reach(plan.legs[i]) } else { 0.0 }
    <g class="traced">
      if reach > 0.0 { <path d={path_through(track.points(0.0, reach))}/> }
      if reach < 1.0 {
        <path class="unwalked" d={path_through(track.points(reach, 1.0))}/>
      } else {
        <Arrow track={track}/>
      }
    </g>
  }
}

view Arrow(track: Track) {
  live along = track.to - track.from
  live degrees = @along.y.atan2(@along.x).to_degrees()

  <path
    class="arrow"
    transform="{moved_to(track.at(0.72))} rotate({@degrees})"
    d="M -6 -8 L 4 0 L -6 8"
  />
}
