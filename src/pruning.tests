// Checks what the proofs of the search take on trust. Comparing answers only tries a bound on the
// closest triangle, so these try each bound on every triangle that's inside it.
import random { Rng }
import ./draw
import ./parts { Part, PartSet }
import ./surfaces
import ./tree { Tree }
import ./triangle { Cone, Corners, Position, Vector }

data Step { node: Size, lane: Lane }

// The way from the root to a leaf.
data Way { branches: List<Step>, twig: Step }

fn ways_below(tree: Tree, node: Size, above: [Step]) -> List<Way> {
  twigs = tree.twigs.size
  used = if node < twigs { tree.twigs[node].used } else { tree.branches[node - twigs].used }
  var ways = List<Way>()
  for lane in 0..lanes {
    if ((used >> lane) & 1) == 0 { continue }
    if node < twigs {
      ways.push(Way { branches: above, twig: Step { node, lane } })
      continue
    }

    first = tree.branches[node - twigs].first_child
    expect first + lane < node and (first < twigs) == (first + lane < twigs)
    ways.append(ways_below(tree, first + lane, above + [Step { node, lane }]))
  }

  ways
}

// The least radius that a search can have while it still needs this triangle, and some larger ones.
fn radii_for(surface: Surface, query: Query, corners: Corners) -> List<F32> {
  own = surface.positions.triangle(corners).closest_to(query.point.to_f64()).distance_squared
  [own, 1e30 * own, F64.infinity()].map(distance_squared => Best { distance_squared }.radius())
    + [surface.widest_radius(query.point)]
}

fn check_square(scaled: F32, start: F32, radii: [F32]) {
  expect scaled <= 1.0
  expect radii.all(radius => scaled <= search.scaled_limit(radius, 1.0 / start))
}

fn check_way(tree: Tree, way: Way, part: Part, probe: Probe, radii: [F32]) {
  own = PartSet.of([part])
  expect (way.branches + [way.twig]).all(step => tree.leads_to(step.node, :only(own)))
  for radius in radii {
    scale = 1.0 / radius
    for Step { node, lane } in way.branches {
      branch = tree.branches[node - tree.twigs.size]
      check_square(search.child_distances(branch, probe, scale)[lane], radius, radii)
      for around in [Bounds.at(probe.point), Bounds.at(probe.point).joined(tree.bounds)] {
        expect search.is_near(branch.corners.get(lane), around, scale)
      }
    }

    distances = search.leaf_distances(tree.twigs[way.twig.node], probe, scale)
    check_square(distances[way.twig.lane], radius, radii)
  }
}

// A point that's on the triangle, just off it or far away, and a cone that only just takes it in.
fn query_for(edit rng: Rng, surface: Surface, corners: Corners, unit: F64) -> Query {
  triangle = surface.positions.triangle(corners)
  up = triangle.normal().normalize_or_zero()
  away = draw.pick(edit rng, [
    up,
    -up,
    draw.vector(edit rng),
    (triangle.a - triangle.b).normalize_or_zero(),
  ])
  start = draw.pick(edit rng, [triangle.a, triangle.a, triangle.b.mix(triangle.c, 0.5)])
  point = (start + away * (unit * draw.pick(edit rng, [0.0, 1e-6, 1e-3, 1.0, 1e3]))).to_f32()

  normal =
    (up + draw.vector(edit rng) * draw.pick(edit rng, [0.0, 1e-4, 0.01, 0.5])).normalize_or_zero()
  cone = Cone { normal, min_cosine: max(normal.dot(up) - 1e-12, 0.0) }
  Query { point, cone: if triangle.faces(cone) { cone } else { none } }
}

data Soup { positions: List<Position> = [], triangles: List<Facet> = [] }

// Strips of sixteen triangles, each turned its own way. They're flat or crumpled, and some are
// slivers or have no area. A few strips are scattered, so that their triangles are strays. The part
// changes at every triangle, now and then, or never.
fn strips(edit rng: Rng, count: Size, unit: F64, center: Vector) -> Soup {
  var soup = Soup {}, part = Part(rng.below(3))
  changes = draw.pick(edit rng, [0.0, 0.01, 0.1, 1.0])
  while soup.triangles.size < count {
    (start, along, across) = (draw.vector(edit rng), draw.vector(edit rng), draw.vector(edit rng))
    (length, width) =
      (draw.pick(edit rng, [0.1, 0.1, 1e-4]), draw.pick(edit rng, [1.0, 1.0, 1e-3, 1e-6, 0.0]))
    (crumple, scatter) =
      (draw.pick(edit rng, [0.0, 0.0, 0.3]), draw.pick(edit rng, [0.0, 0.0, 0.0, 1.0]))
    for at in 0..min(lanes, count - soup.triangles.size) {
      first = u32(soup.positions.size)
      if rng.chance(changes) { part = Part(rng.below(draw.pick(edit rng, [4, 65_536]))) }
      soup.triangles.push(Facet { corners: [first, first + 1, first + 2], part })
      corner = start + along * (length * F64(at)) + draw.vector(edit rng) * scatter
      for edge in [Vector.zero(), along, along * 0.5 + across * width] {
        offset = corner + (edge + draw.vector(edit rng) * crumple) * length
        soup.positions.push((center + offset * unit).to_f32())
      }
    }
  }

  soup
}

fn check_bounds(edit rng: Rng, count: Size, unit: F64, center: Vector, queries: Size) {
  soup = strips(edit rng, count, unit, center)
  (corners, parts) =
    (soup.triangles.map(each => each.corners), soup.triangles.map(each => each.part))
  built = surfaces.build(soup.positions, corners, parts)
  surface = built.surface()
  tree = built.tree
  ways = ways_below(tree, tree.twigs.size + tree.branches.size - 1, [])

  var reached = Set<Facet>()
  for way in ways {
    leaf = tree.twigs[way.twig.node].leaves[way.twig.lane]
    for lane in 0..lanes {
      facet = tree.page(leaf).facet(leaf % page_leaves, lane)
      if not reached.add(facet) { continue }
      for _ in 0..queries {
        query = query_for(edit rng, surface, facet.corners, unit)
        (probe, radii) = (Probe.of(query), radii_for(surface, query, facet.corners))
        check_way(tree, way, facet.part, probe, radii)
        expect least_distances(surface, leaf, probe) is some(row)
          and radii.all(radius => row[lane] <= radius)
      }
    }
  }

  expect reached == Set.of(soup.triangles)
}

test "the tree leads to every triangle, and no bound rules one out" (seed: u32) {
  var rng = random.new(seed)
  unit = draw.pick(edit rng, [1.0, 1.0, 1.0, 1e-42, 1e-36, 1e-20, 1e20, 1e33])
  center = draw.vector(edit rng) * (unit * draw.pick(edit rng, [0.0, 0.0, 100.0, 1e4]))
  check_bounds(edit rng, draw.pick(edit rng, [1, 2, 16, 17, 48]), unit, center, 4)
}

test "the same in a tree of several levels and pages" {
  var rng = random.new(1)
  check_bounds(edit rng, 5000, 1.0, Vector.zero(), 1)
}
