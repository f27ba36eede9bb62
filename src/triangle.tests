import random
import vectors { vec3 }
import ./draw
import ./plain/geometry as plain

const flat = Triangle { a: vec3(0.0, 0.0, 0.0), b: vec3(4.0, 0.0, 0.0), c: vec3(0.0, 4.0, 0.0) }

fn closest_on_flat(x: F64, y: F64, z: F64) -> (F64, F64, F64) {
  spot = flat.closest_to(vec3(x, y, z))
  (spot.b_share, spot.c_share, spot.distance_squared)
}

test "the closest point may be inside, at a corner or on an edge" {
  expect closest_on_flat(1.0, 2.0, 3.0) == (0.25, 0.5, 9.0)
  expect closest_on_flat(-1.0, -1.0, 0.0) == (0.0, 0.0, 2.0)
  expect closest_on_flat(6.0, -1.0, 0.0) == (1.0, 0.0, 5.0)
  expect closest_on_flat(0.0, 7.0, 0.0) == (0.0, 1.0, 9.0)
  expect closest_on_flat(1.0, -2.0, 0.0) == (0.25, 0.0, 4.0)
  expect closest_on_flat(-2.0, 3.0, 0.0) == (0.0, 0.75, 4.0)
  expect closest_on_flat(3.0, 3.0, 1.0) == (0.5, 0.5, 3.0)
}

// On a small grid, corners often coincide or line up.
type Step = Int where -3 <= it <= 3
data GridPoint { x: Step, y: Step, z: Step }

fn GridPoint.scaled(self, unit: F64) -> Vector {
  (vec3(F64(@x), F64(@y), F64(@z)) * unit).to_f32().to_f64()
}

test "the closest point is on the triangle, and as close as the plain one, in any units" (
  corners: [GridPoint; 3],
  query: GridPoint,
) {
  for unit in [1.0, 0.1, 1e-37, 1e38] {
    (a, b, c) = (corners[0].scaled(unit), corners[1].scaled(unit), corners[2].scaled(unit))
    point = query.scaled(unit)
    spot = Triangle { a, b, c }.closest_to(point)
    expect spot.a_share() >= -1e-15 and spot.b_share >= 0.0 and spot.c_share >= 0.0

    expected = plain.distance(point, a, b, c)
    found = a * spot.a_share() + b * spot.b_share + c * spot.c_share
    expect (spot.distance_squared.sqrt() - expected).abs() <= 1e-7 * unit
    expect ((found - point).length() - expected).abs() <= 1e-7 * unit
  }
}

test "a triangle faces the cones that hold its normal" {
  tilted = vec3(0.6, 0.0, 0.8)
  expect flat.faces(Cone { normal: tilted, min_cosine: 0.79 })
  expect not flat.faces(Cone { normal: tilted, min_cosine: 0.81 })
}

test "no cone accepts a triangle that faces away, is edge-on or has no area" {
  min_cosine = each(0.5, 0.0, -1.0)
  expect not flat.faces(Cone { normal: vec3(0.0, 0.0, -1.0), min_cosine })
  expect not flat.faces(Cone { normal: vec3(1.0, 0.0, 0.0), min_cosine })
  expect not Triangle { ..flat, c: flat.b }.faces(Cone { normal: vec3(0.0, 0.0, 1.0), min_cosine })
}

fn has_area_at(x: F64, length: F64, height: F64) -> Bool {
  Triangle {
    a: vec3(x, 0.0, 0.0),
    b: vec3(x + length, 0.0, 0.0),
    c: vec3(x, height, 0.0),
  }.has_area()
}

test "only a sliver that rounding could have made has no area" {
  expect has_area_at(1.0, 2.0, 1e-4)   // It's part of a spear.
  expect has_area_at(1e4, 1e-3, 1e-3)  // It's small and far off, but not thin.
  expect not has_area_at(1.0, 0.01, each(5e-7, 9e-6))
  expect not has_area_at(each(0.0, 1.0), each(0.0, 1.0), 0.0)
}

// A triangle 1 long meets the first limit at a height of 0.01, and the second at 1e-5 of its
// farthest corner's distance.
test "a triangle has area as soon as it's past either limit" {
  expect has_area_at(9999.0, 1.0, 0.010_01) and not has_area_at(9999.0, 1.0, 0.009_99)
  expect has_area_at(9.0, 1.0, 0.000_100_1) and not has_area_at(9.0, 1.0, 0.000_099_9)
}

// The heights go in small steps from below the lower limit to above it.
test "a sliver has area if the plain one does, wherever it is and however it's turned" (seed: u32) {
  var rng = random.new(seed)
  length = F64(10).pow(40.0 * rng.float() - 20.0)
  a = draw.direction(edit rng) * length * F64(10).pow(7.0 * rng.float() - 1.0)
  along = draw.direction(edit rng) * length
  across = along.cross(draw.direction(edit rng)).normalize_or_zero() * length
  (b, foot) = (a + along, a + along * rng.float())

  var answers = Set<Bool>(), height = 1e-6 * (1.0 + rng.float())
  while height < 0.1 {
    var corners = [a, b, foot + across * height]
    rng.shuffle(edit corners)
    [p, q, r] = corners
    expect Triangle { a: p, b: q, c: r }.has_area() == plain.has_area(p, q, r)
    answers.add(plain.has_area(p, q, r))
    height *= 1.02
  }

  expect answers.size == 2
}

fn Triangle.in_any_order(edit rng: random.Rng, corners: [Vector; 3]) -> Triangle {
  var shuffled = corners
  rng.shuffle(edit shuffled)
  Triangle.of(shuffled[0].to_f32(), shuffled[1].to_f32(), shuffled[2].to_f32())
}

// The point is straight out from the edge or the corner, and both triangles fall away behind it.
test "triangles tie where the closest point is on an edge or a corner that they share" (seed: u32) {
  var rng = random.new(seed)
  (a, out) = (draw.direction(edit rng), draw.direction(edit rng))
  b = a + out.cross(draw.direction(edit rng))
  behind = List.filled_by(4, _ => a - out + draw.direction(edit rng) * 0.9)
  for (point, first, second) in [
    (a.mix(b, 0.1 + 0.8 * rng.float()) + out, [a, b, behind[0]], [a, b, behind[1]]),
    (a + out, [a, behind[0], behind[1]], [a, behind[2], behind[3]]),
  ] {
    from = point.to_f32().to_f64()
    expect Triangle.in_any_order(edit rng, first).closest_to(from).distance_squared
      == Triangle.in_any_order(edit rng, second).closest_to(from).distance_squared
  }
}
