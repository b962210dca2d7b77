// A position or a direction on the map, with y pointing down.
pub data Point { x: F64 = 0.0, y: F64 = 0.0 }
pub Point is vector

pub fn Point.new(x: F64, y: F64) -> Point { Point { x, y } }
