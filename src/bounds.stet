// Boxes along the axes, and the quick F32 arithmetic that the search's tree is made with.
import vectors { vec3 }
import ./triangle { Position, Vector }

// Unlike `min` and `max`, these are one instruction, because they make no promise about NaNs.
pub inline fn lesser(a: F32, b: F32) -> F32 {
  if a < b { a } else { b }
}

pub inline fn greater(a: F32, b: F32) -> F32 {
  if a > b { a } else { b }
}

pub inline fn lowest(a: Position, b: Position) -> Position {
  vec3(lesser(a.x, b.x), lesser(a.y, b.y), lesser(a.z, b.z))
}

pub inline fn highest(a: Position, b: Position) -> Position {
  vec3(greater(a.x, b.x), greater(a.y, b.y), greater(a.z, b.z))
}

// These two are fused, so they're quicker than a vector's own and round differently.
pub inline fn dot(a: Position, b: Position) -> F32 { a.x.mul_add(b.x, a.y.mul_add(b.y, a.z * b.z)) }

pub inline fn cross(a: Position, b: Position) -> Position {
  vec3(
    a.y.mul_add(b.z, -(a.z * b.y)),
    a.z.mul_add(b.x, -(a.x * b.z)),
    a.x.mul_add(b.y, -(a.y * b.x)),
  )
}

pub inline fn squared(a: Position) -> F32 { dot(a, a) }

pub data Bounds { low: Position, high: Position }

// Every point is infinitely far from these.
pub const empty = Bounds {
  low: vec3(F32.infinity(), F32.infinity(), F32.infinity()),
  high: vec3(-F32.infinity(), -F32.infinity(), -F32.infinity()),
}

pub inline fn Bounds.at(point: Position) -> Bounds { Bounds { low: point, high: point } }

pub inline fn Bounds.around(center: Position, radius: Position) -> Bounds {
  Bounds { low: center - radius, high: center + radius }
}

pub inline fn Bounds.joined(self, other: Bounds) -> Bounds {
  Bounds { low: lowest(@low, other.low), high: highest(@high, other.high) }
}

pub spec fn Bounds.has(self, point: Position) -> Bool {
  @low.x <= point.x <= @high.x and @low.y <= point.y <= @high.y and @low.z <= point.z <= @high.z
}

pub fn Bounds.size(self) -> Vector { @high.to_f64() - @low.to_f64() }

// How far apart two boxes are along each axis.
pub inline fn Bounds.gap_to(self, other: Bounds) -> Position {
  highest(highest(@low - other.high, other.low - @high), Position.zero())
}
