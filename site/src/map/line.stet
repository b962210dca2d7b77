// The traced line. It's solid as far as he'll walk, and dotted beyond that.
import ../rules/preview { Preview }
import ../rules/route { Route }
import ../rules/valley { Valley }
import ./geometry { Track, moved_to, path_through }

pub view Line(land: Valley, traced: Route, plan: Preview) {
  for i, road in traced.roads key i {
    track = Track(land, road)
    if plan.legs.get(i) is some(leg) and not leg.is_refused {
      <path class="walked" d={path_through(track.points())}/>
      <Arrow track={track}/>
    } else {
      <path class="unwalked" d={path_through(track.points())}/>
    }
  }
}

view Arrow(track: Track) {
  live along = track.to - track.from
  live degrees = @along.y.atan2(@along.x).to_degrees()

  <path
    class="arrow"
    transform="{moved_to(track.at(0.72))} rotate({@degrees})"
    d="M -6 -8 L 4 0 L -6 8"
  />
}
