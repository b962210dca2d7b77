// The weight ribbon runs on the donkey's right, so that the way back along a road has its own side.
import ../art/bands
import ../rules/point { Point }
import ../rules/trip { Leg }
import ../rules/valley { Valley }
import ./geometry { Track, moved_to, path_through }
import ./spacing { Patch }

// No load in the story weighs over 24. The workshop allows twice that, which would run off the map.
fn width_per_weight(land: Valley) -> F64 {
  heaviest = land.places.sum(it => it.offers.salt + 3 * it.offers.sponges)
  if heaviest <= 24 { 3.0 } else { 60.0 / F64(heaviest) }
}

// If he walks a road twice in the same direction, there's only room to show the later time.
fn latest(legs: [Leg]) -> List<Leg> { Map.of(legs, it => (it.road, it)).values() }

pub view Ribbon(land: Valley, legs: [Leg]) {
  live scale = width_per_weight(land)

  for leg in latest(legs) key leg.road {
    track = Track(land, leg.road)

    // On the map, a building stands where the trading would show.
    untraded = Leg { ..leg, after: leg.crossed }
    for layer in bands.along(untraded) {
      points = bands.outline(untraded, layer)
        .map(it => track.at(it.x, aside: offset(it.y * taper(it.x), @scale)))
      <path class="band band-{layer.name}" d="{path_through(points)} Z"/>
    }
  }
}

// A wide ribbon's ends are rounded off, so that they tuck under the places that it joins.
fn taper(fraction: F64) -> F64 { min(min(fraction, 1.0 - fraction) / 0.12, 1.0).sqrt() }

fn offset(weight: F64, scale: F64) -> F64 { 4.0 + weight * scale }

data Label { at: Point, weight: Int }

const label_radius = 12.5

// The ribbon's numbers: one for each road, and a second if the road changes the load.
fn place_labels(land: Valley, legs: [Leg], take taken: List<Patch>) -> List<Label> {
  scale = width_per_weight(land)
  var labels = List<Label>()
  for leg in latest(legs) {
    track = Track(land, leg.road)
    (before, after) = (leg.before.load, leg.crossed.load)
    if before.weight() > 0 and not leg.is_refused {
      labels.push(place_label(track, 0.3, before.weight(), scale, edit taken))
    }

    if after != before {
      labels.push(place_label(track, 0.68, after.weight(), scale, edit taken))
    }
  }

  labels
}

// The spot beside the ribbon may be taken. The label then moves along its own half of the road, or
// onto the ribbon itself, or further off.
fn place_label(
  track: Track,
  fraction: F64,
  weight: Int,
  scale: F64,
  edit taken: List<Patch>,
) -> Label {
  beside = max(offset(F64(weight), scale) + 8.0, 26.0)
  spots = [beside, beside + 12.0, 12.0, beside + 26.0, -14.0, -34.0].flat_map(
    aside => [0.0, 0.4, 0.8, -0.3].map(
      it => track.at(fraction + (0.5 - fraction) * it, aside: aside)
    )
  )
  patch = spacing.clearest(spots, Point(2, 2) * label_radius, taken)
  taken.push(patch)
  Label { at: patch.middle, weight }
}

pub view Weights(land: Valley, legs: [Leg], taken: [Patch]) {
  for i, label in place_labels(land, legs, taken) key i {
    <g class="weight" transform={moved_to(label.at)}>
      <circle r={label_radius}/>
      <text y="5.5">"{label.weight}"</text>
    </g>
  }
}
