import vectors { vec3 }

test "keys are sorted, however they're split" (keys: List<u64>, repeats: u8) {
  var found = keys.repeat(repeats % 5)
  expected = found.sorted()
  sort(edit found, least_to_split: 1)
  expect found == expected
}

test "a key keeps its number, and puts the nearer of two points nearer" {
  curve = Curve.through(Bounds { low: vec3(0.0, 0.0, 0.0), high: vec3(8.0, 8.0, 8.0) }, 1 << 20)
  first = curve.key(vec3(1.0, 1.0, 1.0), 1 << 20)
  expect curve.number(first) == 1 << 20
  expect first < curve.key(vec3(1.0, 2.0, 1.0), 1) < curve.key(vec3(9.0, 9.0, 9.0), 0)
}
