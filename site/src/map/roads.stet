// The roads, and the signs that say what each one does to the load.
import ../art/symbols { Sign }
import ../rules/point { Point }
import ../rules/valley { Valley }
import ./geometry { Track, moved_to, path_through }
import ./spacing { Patch }

pub view Roads(land: Valley) {
  for i, road in land.roads key i {
    track = Track(land, road)
    match road.terrain {
      :lane => <Paving track={track}/>
      :sun => {
        <path class="sunlight" stroke-width="92" d={path_through(track.points(0.38, 0.62))}/>
        <path class="sunlight" stroke-width="62" d={path_through(track.points(0.36, 0.64))}/>
        <Paving track={track}/>
      }
      :ford(_) => {
        <path class="stones" d={path_through(track.points(0.33, 0.67))}/>
        <Paving track={track} end={0.33}/>
        <Paving track={track} start={0.67}/>
      }
      :hill(_) => {
        <Paving track={track}/>
        <g transform={moved_to(track.middle())}><Hill/></g>
      }
    }
  }
}

view Paving(track: Track, start: F64 = 0.0, end: F64 = 1.0) {
  <path class="verge" d={path_through(track.points(start, end))}/>
  <path class="paving" d={path_through(track.points(start, end))}/>
}

view Hill() {
  <path fill="#8f9c58" d="M -8 24 C 12 14 16 -24 30 -24 S 46 14 62 24 Z"/>
  <path fill="#b99a62" d="M -60 24 C -34 14 -26 -46 -4 -46 S 24 14 50 24 Q -4 36 -60 24"/>
  <path fill="#9f8050" d="M -4 -46 C 18 -46 24 14 50 24 Q 32 28 14 29 C 16 0 10 -34 -4 -46"/>
  <path
    fill="#7d9f55"
    d="M -24 -26 Q -15 -47 -4 -47 T 16 -26 q -6 4 -10 -2 q -6 7 -12 0 q -9 8 -18 2"
  />
}

// What each sign takes up.
pub fn patches(land: Valley) -> List<Patch> {
  land.roads.map(road => Patch {
    middle: Track(land, road).middle(),
    size: match road.terrain {
      :lane => Point(0, 0)
      :sun | :hill(_) => Point(36, 36)
      :ford(_) => Point(58, 30)
    },
  })
}

pub view Signs(land: Valley) {
  for i, road in land.roads key i {
    <g class="sign" aria-hidden="true" transform={moved_to(Track(land, road).middle())}>
      <Sign terrain={road.terrain}/>
    </g>
  }
}
