// The shape of the weight ribbon. It has a band for salt, one for sponges, and one for the water in
// them, and each is as wide as it's heavy.
import ../map/geometry { fractions }
import ../rules/pack { Pack }
import ../rules/playback
import ../rules/point { Point }
import ../rules/trip { Leg }

pub type Band = salt | sponges | water

fn weight_of(layer: Band, load: Pack) -> Int {
  match layer {
    :salt => load.salt
    :sponges => load.sponges()
    :water => load.water()
  }
}

pub fn along(leg: Leg) -> List<Band> {
  loads = [leg.before.load, leg.crossed.load, leg.after.load]
  Band.all.filter(layer => loads.any(it => weight_of(layer, it) > 0))
}

// How much of a leg's road he walks.
pub fn reach(leg: Leg) -> F64 {
  if leg.is_refused { playback.fraction(playback.foot_of_hill) } else { 1.0 }
}

// In a band's outline, x is a fraction of the way along the road and y is a weight.
pub fn outline(leg: Leg, layer: Band) -> List<Point> {
  stations = fractions(0.0, reach(leg))
  inner = stations.map(it => Point(it, edge(leg, Int(layer), it)))
  outer = stations.map(it => Point(it, edge(leg, Int(layer) + 1, it)))
  inner + outer.reversed()
}

// What the first `count` bands weigh together. That eases from one load to the next, in the middle
// of the road and again as he arrives.
fn edge(leg: Leg, count: Int, fraction: F64) -> F64 {
  loads = [leg.before.load, leg.crossed.load, leg.after.load]
  weights = loads.map(load => F64(Band.all[..count].sum(it => weight_of(it, load))))
  crossing = (weights[1] - weights[0]) * ease(fraction, 0.38, 0.62)
  trading = (weights[2] - weights[1]) * ease(fraction, 0.84, 1.0)
  weights[0] + crossing + trading
}

fn ease(value: F64, start: F64, end: F64) -> F64 {
  t = ((value - start) / (end - start)).clamp(0.0, 1.0)
  t * t * (3.0 - 2.0 * t)
}
