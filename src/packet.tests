import random

fn random_position(edit rng: random.Rng) -> Position {
  (vec3(rng.normal(), rng.normal(), rng.normal())).to_f32()
}

test "each lane gives what its triangle gives alone" (seed: u32) {
  var rng = random.new(seed)
  positions = List.filled_by(6, _ => random_position(edit rng))
  triangles = List.filled_by(lanes, _ => [u32(rng.below(6)), u32(rng.below(6)), u32(rng.below(6))])
  point = random_position(edit rng).to_f64()
  cone = Cone { normal: vec3(0.0, 0.6, 0.8), min_cosine: 0.25 }

  var packet = Packet {}
  for lane, corners in triangles { packet.set(lane, positions, corners) }
  for lane, [a, b, c] in triangles {
    alone = Triangle.of(positions[a], positions[b], positions[c])
    expected = alone.closest_to(point).distance_squared
    expect packet.distances_squared(point, none)[lane] == expected
    expect packet.distances_squared(point, cone)[lane]
      == if alone.faces(cone) { expected } else { F64.infinity() }
  }
}
