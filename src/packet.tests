import random
import ./draw
import ./surfaces { points_of }

// With only six vertices, many of the triangles are lines or points.
test "no lane's triangle is closer than its least distance" (seed: u32) {
  var rng = random.new(seed)
  unit = draw.pick(edit rng, [1.0, 1.0, 1e-42, 1e-30, 1e30, 5e37])
  var positions = List.filled_by(6, _ => (draw.vector(edit rng) * unit).to_f32())
  positions[5] = positions[3] * 0.3 + positions[4] * 0.7
  points = points_of(positions)
  triangles = List.filled_by(lanes, _ => [u32(rng.below(6)), u32(rng.below(6)), u32(rng.below(6))])
  packet = points.packet((lane, k) => triangles[lane][k])
  for point in [
    (draw.vector(edit rng) * unit).to_f32(),
    positions[0],
    positions[0] * 0.5 + positions[1] * 0.5,
  ] {
    for lane, least in packet.least_distances(point * shrink) {
      exact = points.triangle(triangles[lane]).closest_to(point.to_f64()).distance_squared.sqrt()
      expect 0.0 <= F64(least) <= exact * F64(shrink) + 1e-44
    }
  }
}

test "it's nearly exact over a triangle, beside an edge and beyond a corner" {
  points = points_of([vec3(0.0, 0.0, 0.0), vec3(4.0, 0.0, 0.0), vec3(0.0, 4.0, 0.0)])
  packet = points.packet((_, k) => u32(k))
  point: Position = vec3(each(-2.0, 1.0, 2.5, 7.0), each(-1.0, 0.5, 3.0), each(-2.0, 0.5))
  exact = points.triangle([0, 1, 2]).closest_to(point.to_f64()).distance_squared.sqrt()
  expect F64(packet.least_distances(point * shrink)[0] / shrink).is_near(exact, 1e-4)
}
