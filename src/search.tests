import random
import vectors { vec3 }
import ./draw
import ./plain/geometry as plain
import ./plain/transfer { Soup }
import ./surfaces
import ./triangle { Corners, Triangle }

// Small triangles for the most part, with some large ones, slivers, lines and points.
fn random_soup(edit rng: random.Rng, count: Size, unit: F64, center: Vector) -> Soup {
  var soup = Soup { positions: [], triangles: [] }
  for at in 0..count {
    a = center + draw.vector(edit rng) * unit
    size = if rng.chance(0.05) { unit } else { 0.1 * unit }
    b = a + draw.vector(edit rng) * size
    c = a + draw.vector(edit rng) * size
    corners = match rng.below(12) {
      0 => [a, a, a]
      1 => [a, b, b]
      2 => [a, b, a.mix(b, 0.3)]
      else => [a, b, c]
    }

    for corner in corners { soup.positions.push(corner.to_f32()) }
    soup.triangles.push([u32(3 * at), u32(3 * at + 1), u32(3 * at + 2)])
  }

  soup
}

// Infinite if the triangle is turned more than `max_degrees` from the normal.
fn Soup.plain_distance(self, corners: Corners, point: Vector, facing: (Vector, F64)?) -> F64 {
  [a, b, c] = corners.map(corner => @positions[corner].to_f64()) else panic("three corners")
  if facing is some((normal, max_degrees)) {
    degrees = plain.degrees_from(normal, a, b, c) else return F64.infinity()
    if degrees > max_degrees { return F64.infinity() }
  }

  plain.distance(point, a, b, c)
}

fn compare_with_plain_search(seed: Int, count: Size, unit: F64, center: Vector) {
  var rng = random.new(seed)
  soup = random_soup(edit rng, count, unit, center)
  built = surfaces.build(soup.positions, soup.triangles)
  surface = built.surface()
  for _ in 0..12 {
    point = (center + draw.vector(edit rng) * unit).to_f32().to_f64()
    reach = if rng.chance(0.5) { F64.infinity() } else { rng.float() * unit }
    normal = draw.direction(edit rng)
    facing = if rng.chance(0.25) { none } else { some((normal, 5.0 + 85.0 * rng.float())) }

    var least = F64.infinity()
    for corners in soup.triangles {
      least = min(least, soup.plain_distance(corners, point, facing))
    }

    cone = facing.map(((_, degrees)) => Cone { normal, min_cosine: degrees.to_radians().cos() })
    found = surface.closest(Query { point: point.to_f32(), cone }, reach)
    expect found?.facet.corners == soup.closest(point, cone, reach)?.corners
    expect surface.has_any_within(point.to_f32(), reach)
      == (soup.closest(point, none, reach) is not none)
    expect (found is not none) == (least.is_finite() and least <= reach)
    if found is some(hit) {
      expect hit.spot.distance_squared.sqrt().is_near(least, 1e-6 * unit)
      expect soup.plain_distance(hit.facet.corners, point, facing).is_near(least, 1e-6 * unit)
    }
  }
}

test "the closest distance matches a plain search" (seed: u32, count: u8) {
  compare_with_plain_search(seed, count, 1.0, Vector.zero())
}

test "it matches where a packet or a level of the tree fills up" {
  compare_with_plain_search(
    1,
    each(0, 1, 8, 9, 16, 17, 64, 65, 256, 257, 512, 513, 4096, 4097),
    1.0,
    Vector.zero(),
  )
}

test "it matches in any units, and far from the origin" {
  for unit in [1e-42, 1e-36, 1e-30, 1e-3, 1e3, 1e30, 5e37] {
    compare_with_plain_search(2, 200, unit, Vector.zero())
  }

  compare_with_plain_search(3, 200, 1.0, vec3(1e5, -1e5, 1e4))
}

fn closest_among(
  positions: [Position],
  triangles: [Corners],
  point: Vector,
  cone: Cone?,
  reach: F64,
) -> Hit? {
  built = surfaces.build(positions, triangles)
  built.surface().closest(Query { point: point.to_f32(), cone }, reach)
}

const flat: [Position] = [vec3(0.0, 0.0, 0.0), vec3(1.0, 0.0, 0.0), vec3(0.0, 1.0, 0.0)]

test "a triangle at exactly the reach is found" {
  expect closest_among(flat, [[0, 1, 2]], vec3(0.25, 0.25, 2.0), none, 2.0) is not none
  expect closest_among(flat, [[0, 1, 2]], vec3(0.25, 0.25, 2.0), none, 1.999) is none
}

test "triangles that all lie in one point are found" {
  triangles = List<Corners>.filled(100, [0, 0, 0])
  expect closest_among(
    [vec3(1.0, 1.0, 1.0)],
    triangles,
    vec3(1.0, 1.0, 3.0),
    none,
    9.0,
  )?.spot.distance_squared == 4.0
}

// With one triangle, the box around the normals is a single rounded point.
test "a triangle that's just inside a cone, however narrow, is found" (seed: u32) {
  var rng = random.new(seed)
  corners = List.filled_by(3, _ => draw.vector(edit rng).to_f32())
  Triangle { a, b, c } = Triangle.of(corners[0], corners[1], corners[2])
  for tilt in [1e-4, 1e-2, 1.0] {
    normal = (
      (b - a).cross(c - a).normalize_or_zero() + (b - a).normalize_or_zero() * tilt
    ).normalize_or_zero()
    cone = Cone { normal, min_cosine: (tilt.atan() + 1e-9).cos() }
    expect closest_among(corners, [[0, 1, 2]], a, cone, 1.0) is not none
  }
}

test "a triangle that's in several parts is found in the lowest, whichever corner is first" {
  triangles: [Corners] = [[0, 1, 2], each([0, 1, 2], [1, 2, 0], [2, 1, 0]), [0, 1, 2]]
  built = surfaces.build(flat, triangles, [9, 4, 300])
  query = Query { point: Position.zero(), cone: none }
  expect built.surface().closest(query, 1.0)?.facet.part == 4
}
