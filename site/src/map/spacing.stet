// Finds room on the map for the labels that come and go with the route.
import ../rules/point { Point }

// A rectangle of the map that something is drawn in.
pub data Patch { middle: Point, size: Point }

fn Patch.area_shared_with(self, other: Patch) -> F64 {
  gap = other.middle - @middle
  shared_length(gap.x, @size.x, other.size.x) * shared_length(gap.y, @size.y, other.size.y)
}

fn shared_length(gap: F64, one: F64, other: F64) -> F64 {
  ((one + other) / 2.0 - gap.abs()).clamp(0.0, min(one, other))
}

// The first of the spots where a label would cover nothing, or else the one where it covers least.
pub fn clearest(spots: [Point], size: Point, taken: [Patch]) -> Patch {
  choices = spots.map(it => Patch { middle: it, size })
  choices.min_by(choice => taken.sum(it => it.area_shared_with(choice)))
    else panic("a label has somewhere to go")
}
