// The weight ribbon runs on the donkey's right, so that the way back along a road has its own side.
import ../art/bands
import ../rules/point { Point }
import ../rules/trip { Leg }
import ../rules/valley { Valley }
import ./geometry { Track, moved_to, path_through }

const width_per_weight = 3.0

// If he walks a road twice in the same direction, there's only room to show the later time.
fn latest(legs: [Leg]) -> List<Leg> { Map.of(legs, it => (it.road, it)).values() }

pub view Ribbon(land: Valley, legs: [Leg]) {
  for leg in latest(legs) key leg.road {
    track = Track(land, leg.road)

    // On the map, a building stands where the trading would show.
    untraded = Leg { ..leg, after: leg.crossed }
    for layer in bands.along(untraded) {
      points =
        bands.outline(untraded, layer).map(it => track.at(it.x, aside: offset(it.y * taper(it.x))))
      <path class="band band-{layer.name}" d="{path_through(points)} Z"/>
    }
  }
}

// A wide ribbon's ends are rounded off, so that they tuck under the places that it joins.
fn taper(fraction: F64) -> F64 { min(min(fraction, 1.0 - fraction) / 0.12, 1.0).sqrt() }

fn offset(weight: F64) -> F64 { 4.0 + weight * width_per_weight }

data Label { at: Point, weight: Int }

const label_radius = 12.5

// The ribbon's numbers: one for each road, and a second if the road changes the load.
fn place_labels(land: Valley, legs: [Leg]) -> List<Label> {
  var labels = List<Label>()
  for leg in latest(legs) {
    track = Track(land, leg.road)
    (before, after) = (leg.before.load, leg.crossed.load)
    if before.weight() > 0 and not leg.is_refused {
      add_label(edit labels, track, 0.3, before.weight())
    }

    if after != before { add_label(edit labels, track, 0.68, after.weight()) }
  }

  labels
}

// Inside a sharp turn, the spot beside the ribbon may be taken. The label then moves along the
// road, or onto the ribbon itself.
fn add_label(edit labels: List<Label>, track: Track, fraction: F64, weight: Int) {
  aside = offset(F64(weight)) + 8.0
  spots = [
    track.at(fraction, aside: max(aside, 26.0)),
    track.at((fraction + 0.5) / 2.0, aside: max(aside, 34.0)),
    track.at(fraction, aside: 12.0),
    track.at(fraction, aside: -14.0),
  ]
  free = spots.first_where(spot => labels.all(it => it.at.distance_to(spot) > 2.0 * label_radius))
  labels.push(Label { at: free else spots[0], weight })
}

pub view Weights(land: Valley, legs: [Leg]) {
  for i, label in place_labels(land, legs) key i {
    <g class="weight" transform={moved_to(label.at)}>
      <circle r={label_radius}/>
      <text y="5.5">"{label.weight}"</text>
    </g>
  }
}
