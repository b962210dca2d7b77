// The weight ribbon runs on the donkey's right, so that the way back along a road has its own side.
import ../art/bands
import ../rules/trip { Leg }
import ../rules/valley { Valley }
import ./geometry { Track, moved_to, path_through }

const width_per_weight = 3.0

// If he walks a road twice in the same direction, there's only room to show the later time.
fn latest(legs: [Leg]) -> List<Leg> { Map.of(legs, it => (it.road, it)).values() }

pub view Ribbon(land: Valley, legs: [Leg]) {
  for leg in latest(legs) key leg.road {
    track = Track(land, leg.road)

    // On the map, a building stands where the trading would show.
    untraded = Leg { ..leg, after: leg.crossed }
    for layer in bands.along(untraded) {
      points =
        bands.outline(untraded, layer).map(it => track.at(it.x, aside: offset(it.y * taper(it.x))))
      <path class="band band-{layer.name}" d="{path_through(points)} Z"/>
    }
  }
}

// A wide ribbon's ends are rounded off, so that they tuck under the places that it joins.
fn taper(fraction: F64) -> F64 { min(min(fraction, 1.0 - fraction) / 0.12, 1.0).sqrt() }

fn offset(weight: F64) -> F64 { 4.0 + weight * width_per_weight }

// The ribbon's numbers: one for each road, and a second if the road changes the load.
pub view Weights(land: Valley, legs: [Leg]) {
  for leg in latest(legs) key leg.road {
    track = Track(land, leg.road)
    (before, after) = (leg.before.load.weight(), leg.crossed.load.weight())
    if before > 0 and not leg.is_refused { <Weight track={track} fraction={0.3} weight={before}/> }
    if leg.crossed.load != leg.before.load {
      <Weight track={track} fraction={0.68} weight={after}/>
    }
  }
}

view Weight(track: Track, fraction: F64, weight: Int) {
  live aside = max(offset(F64(weight)) + 8.0, 26.0)

  <g class="weight" transform={moved_to(track.at(fraction, aside: @aside))}>
    <circle r="12.5"/>
    <text y="5.5">"{weight}"</text>
  </g>
}
