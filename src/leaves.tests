import random { Rng }
import ./draw
import ./packet { shrink }
import ./shell { Shells }
import ./surfaces { points_of }

data Fur { positions: List<Position> = [], triangles: List<Corners> = [] }

// Hairs of one shape, scattered over a ball. Each is a strip of up to sixteen triangles.
fn Fur.any(edit rng: Rng, count: Size) -> Fur {
  radius = draw.pick(edit rng, [1.0, 1.0, 1e-20, 1e20])
  (per_hair, lean) = (rng.between(1, 1 << rng.between(0, 4)), rng.float())
  length = radius * F64(10).pow(-1.5 * rng.float())
  width = length * F64(10).pow(-0.7 - 2.0 * rng.float())

  var fur = Fur {}
  while fur.triangles.size < count {
    root = draw.direction(edit rng)
    along = (root + draw.direction(edit rng) * lean).normalize_or_zero() * length
    across = along.cross(draw.direction(edit rng)).normalize_or_zero() * width
    for at in 0..per_hair + 2 {
      step = F64(at / 2) / F64((per_hair + 1) / 2)
      fur.positions.push((root * radius + along * step + across * F64(at % 2)).to_f32())
      last = u32(fur.positions.size - 1)
      if at >= 2 { fur.triangles.push([last - 2, last - 1, last]) }
    }
  }

  fur
}

// How many leaves have to be opened by searches from some of the vertices, however close they look.
fn Leaves.opened_from(self, points: Points) -> Int {
  var opened = 0, shells = Shells {}
  for shell in @shells.flatten() {
    shells.set(0, shell)
    for vertex in 0..points.size() by 41 {
      opened += Int(shells.gap_to(0, points.at(vertex) * shrink) == Position.zero())
    }
  }

  opened
}

test "hairs of any shape, in any order, cost a search little more than sorted ones" (seed: u32) {
  var rng = random.new(seed)
  Fur { positions, triangles } = Fur.any(edit rng, 4000)
  points = points_of(positions)
  path = Curve.through(points.bounds(), 0)
  sorted = triangles.sorted_by(corners => path.key(center_of(points.triangle(corners)), 0))
  usual = Leaves.of(points, Facets.of(sorted), is_sorted: true).opened_from(points)

  var shuffled = copy triangles
  rng.shuffle(edit shuffled)
  for order in [triangles, shuffled, triangles.sorted_by(corners => positions[corners[0]].x)] {
    var leaves = Leaves.of(points, Facets.of(order))
    leaves.gather_strays(points)
    expect leaves.opened_from(points) <= 2 * usual
  }
}
