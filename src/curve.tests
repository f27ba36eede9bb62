import random
import vectors { vec3 }
import ./surfaces { points_of }

test "keys are sorted, however they're split" (keys: List<u64>, repeats: u8) {
  var found = keys.repeat(repeats % 5)
  expected = found.sorted()
  sort_keys(edit found, least_to_split: 1)
  expect found == expected
}

test "a key keeps its number, and puts the nearer of two points nearer" {
  curve = Curve.through(Bounds { low: vec3(0.0, 0.0, 0.0), high: vec3(8.0, 8.0, 8.0) }, 1 << 20)
  first = curve.key(vec3(1.0, 1.0, 1.0), 1 << 20)
  expect curve.number(first) == 1 << 20
  expect first < curve.key(vec3(1.0, 2.0, 1.0), 1) < curve.key(vec3(9.0, 9.0, 9.0), 0)
}

test "points along a line come out in order, however far off some of them are" (seed: u32) {
  var rng = random.new(seed)
  strays: [F32] = [1e10, 1e20, 1e30]
  var xs = List.filled_by(rng.between(100, 300), at => F32(at)) + strays[..rng.below(4)]
  rng.shuffle(edit xs)
  points = points_of(xs.map(x => vec3(x, 0.0, 0.0)))
  path = Curve.through(points.bounds(), xs.size)
  var keys = List.filled_by(xs.size, at => path.key(points.at(at).to_f64(), at))
  path.sort(edit keys, at => points.at(at))
  expect keys.map(key => xs[path.number(key)]) == xs.sorted()
}
