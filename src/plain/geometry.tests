// A slow, plain model of the geometry, for other tests to compare with. It calls none of the
// program's code, and works another way.
import vectors { Vec3 }

fn distance_to_segment(point: Vec3<F64>, from: Vec3<F64>, to: Vec3<F64>) -> F64 {
  if (point - from).dot(to - from) <= 0.0 { return (point - from).length() }
  if (point - to).dot(from - to) <= 0.0 { return (point - to).length() }
  (point - from).cross(to - from).length() / (to - from).length()
}

pub fn distance(point: Vec3<F64>, a: Vec3<F64>, b: Vec3<F64>, c: Vec3<F64>) -> F64 {
  edges = [(a, b), (b, c), (c, a)]
  if (b - a).cross(c - a).normalize() is some(up) {
    if edges.all(((from, to)) => (to - from).cross(point - from).dot(up) > 0.0) {
      return (point - a).dot(up).abs()
    }
  }

  var least = F64.infinity()
  for (from, to) in edges { least = min(least, distance_to_segment(point, from, to)) }
  least
}

// The angle between `normal` and the triangle's front, or none if the triangle has no area.
pub fn degrees_from(normal: Vec3<F64>, a: Vec3<F64>, b: Vec3<F64>, c: Vec3<F64>) -> F64? {
  up = try (b - a).cross(c - a).normalize()
  up.cross(normal).length().atan2(up.dot(normal)).to_degrees()
}

// A triangle has none if its height is within both a hundredth of its length and a
// hundred-thousandth of its distance from the origin.
pub fn has_area(a: Vec3<F64>, b: Vec3<F64>, c: Vec3<F64>) -> Bool {
  turns = [(a, b, c), (b, c, a), (c, a, b)]
  (from, to, apex) = turns.max_by(turn => (turn.1 - turn.0).length()) else panic("there are three")

  // The apex is over the longest side, and never beyond its ends.
  height = distance_to_segment(apex, from, to)
  farthest = max(a.length(), max(b.length(), c.length()))
  not (height <= (to - from).length() / 100.0 and height <= farthest / 100_000.0)
}
