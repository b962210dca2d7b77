// The shapes of roads and rivers, and how SVG spells them.
import math { tau }
import ../rules/point { Point }
import ../rules/valley { Road, Valley }

// The line that a road follows. A point on it is given as a fraction of the way along.
pub data Track { from: Point, to: Point }

pub fn Track.new(land: Valley, road: Road) -> Track {
  Track { from: land.places[road.from].at, to: land.places[road.to].at }
}

// A road is a gentle S, which is the same line from either end. `aside` is a distance to the
// walker's right.
pub fn Track.at(self, fraction: F64, aside: F64 = 0.0) -> Point {
  along = @to - @from
  right = Point(-along.y, along.x) / along.length()
  @from + along * fraction + right * (aside + 7.0 * (fraction * tau).sin())
}

pub fn Track.middle(self) -> Point { @at(0.5) }

pub fn Track.points(self, start: F64 = 0.0, end: F64 = 1.0) -> List<Point> {
  fractions(start, end).map(it => @at(it))
}

// Enough evenly spaced fractions for a line through them to look curved.
pub fn fractions(start: F64, end: F64) -> List<F64> {
  List.filled_by(33, i => start + (end - start) * F64(i) / 32.0)
}

fn pair(spot: Point) -> Text { "{spot.x.to_fixed(1)} {spot.y.to_fixed(1)}" }

pub fn moved_to(spot: Point) -> Text { "translate({pair(spot)})" }

pub fn path_through(points: [Point]) -> Text { "M " + points.map(pair).join(" L ") }

// Fills in a Catmull-Rom curve, which passes through each of the corners.
pub fn smoothed(corners: [Point]) -> List<Point> {
  var points = List<Point>()
  for i in 1..corners.size {
    (start, end) = (corners[i - 1], corners[i])
    leaving = start + (end - corners[max(i - 2, 0)]) / 6.0
    arriving = end - (corners[min(i + 1, corners.size - 1)] - start) / 6.0
    for t in fractions(0.0, 1.0) {
      u = 1.0 - t
      pull = (leaving * u + arriving * t) * (3.0 * u * t)
      points.push(start * u.powi(3) + pull + end * t.powi(3))
    }
  }

  points
}
