import random
import ./draw
import ./parts { Part, PartSet }
import ./plain/transfer { Soup }
import ./surfaces
import ./triangle { Corners }

// A bumpy sheet in strips, whose vertices are numbered `gap` apart.
fn sheet(edit rng: random.Rng, side: Size, gap: Size, unit: F64) -> Soup {
  var positions = List.filled(side * side * gap, Position.zero()), triangles = List<Corners>()
  for at in 0..side * side {
    (x, y) = (F64(at % side), F64(at / side))
    positions[at * gap] =
      (vec3(x, y, 2.0 * (0.3 * (x + y)).sin() + 0.1 * rng.normal()) * unit).to_f32()
    if at % side == 0 or at < side { continue }
    (a, b, c, d) = (at - side - 1, at - side, at, at - 1)
    triangles.push([u32(a * gap), u32(b * gap), u32(c * gap)])
    triangles.push([u32(a * gap), u32(c * gap), u32(d * gap)])
  }

  Soup { positions, triangles }
}

fn compare_with_plain(edit rng: random.Rng, soup: Soup, unit: F64) {
  built = surfaces.build(soup.positions, soup.triangles)
  reach = unit * draw.pick(edit rng, [0.3, 2.0, 50.0, F64.infinity()])
  min_cosine = rng.float()
  var sweep = Sweep.new(built.surface(), reach, min_cosine)
  for _ in 0..3 {
    height = unit * draw.pick(edit rng, [0.0, 0.2, 0.2, 3.0, 40.0])
    aims = List.filled_by(rng.between(1, lanes), _ => {
      corner = soup.positions[draw.pick(edit rng, soup.triangles)[0]].to_f64()
      normal = vec3(rng.normal(), rng.normal(), 1.0 + rng.normal()).normalize_or_zero()
      Aim { point: (corner + draw.vector(edit rng) * height).to_f32(), normal }
    })

    hits = sweep.closest(aims)
    for at, aim in aims {
      expected = soup.closest(aim.point.to_f64(), Cone { normal: aim.normal, min_cosine }, reach)
      expect hits[at]?.facet.corners == expected?.corners and hits[at]?.spot == expected?.spot
    }
  }
}

test "a sweep finds just what testing every triangle finds" (seed: u32) {
  var rng = random.new(seed)
  unit = draw.pick(edit rng, [1.0, 1.0, 1e-42, 1e-30, 1e30])
  soup = sheet(edit rng, rng.between(2, 18), 1, unit)
  compare_with_plain(edit rng, soup, unit)
}

test "so it does in a tree of several levels, and where a page's vertices are far apart" {
  var rng = random.new(each(1, 2, 3))
  soup = sheet(edit rng, 56, each(1, 40), 1.0)
  compare_with_plain(edit rng, soup, 1.0)
}

test "it finds nothing in an empty tree" {
  built = surfaces.build([], [])
  var sweep = Sweep.new(built.surface(), 1.0, 0.5)
  expect sweep.closest([Aim { point: Position.zero(), normal: vec3(0.0, 0.0, 1.0) }])[0] is none
}

// The parts come in runs of any length up to `longest`, and each point has a choice of its own.
fn compare_among_parts(edit rng: random.Rng, soup: Soup, longest: Size) {
  numbers = List.filled_by(rng.between(1, 12), at => Part(at * rng.below(5000)))
  var parts = List<Part>()
  while parts.size < soup.triangles.size {
    parts.grow_by(rng.between(1, longest), draw.pick(edit rng, numbers))
  }

  parts.truncate(soup.triangles.size)
  built = surfaces.build(soup.positions, soup.triangles, parts)
  surface = built.surface()
  sets = List.filled_by(lanes, _ => PartSet.of(numbers.filter(_ => rng.chance(0.3))))
  reach = draw.pick(edit rng, [0.5, 3.0, F64.infinity()])
  var sweep = Sweep.new(surface, reach, 0.3)
  for _ in 0..2 {
    kinds = List.filled_by(rng.between(1, lanes), _ => rng.below(4))
    var aims = List<Aim>()
    for at, kind in kinds {
      corner = draw.pick(edit rng, soup.positions).to_f64()
      aims.push(Aim {
        point: (corner + draw.vector(edit rng) * 0.3).to_f32(),
        normal: vec3(rng.normal(), rng.normal(), 2.0).normalize_or_zero(),
        choice: match kind {
          0 => :all
          1 => :all_but(sets[at])
          else => :only(sets[at])
        },
      })
    }

    hits = sweep.closest(aims)
    for at, aim in aims {
      var chosen = Soup { ..soup, triangles: [] }
      for number, corners in soup.triangles {
        is_listed = sets[at].members.has(parts[number])
        if kinds[at] == 0 or is_listed == (kinds[at] > 1) { chosen.triangles.push(corners) }
      }

      expected = chosen.closest(aim.point.to_f64(), aim.query(0.3).cone, reach)
      expect hits[at]?.facet.corners == expected?.corners
      expect hits[at]?.facet.part
        == expected.map(hit => parts[soup.triangles.find(hit.corners) else 0])
      expect surface.closest(aim.query(0.3), reach) == hits[at]
    }
  }
}

test "both searches find just what testing every triangle of the chosen parts finds" (seed: u32) {
  var rng = random.new(seed)
  var soup = sheet(edit rng, rng.between(2, 16), 1, 1.0)
  if rng.chance(0.3) { rng.shuffle(edit soup.triangles) }
  compare_among_parts(edit rng, soup, 1 << rng.below(9))
}

test "so they do in a tree of several levels and pages" {
  var rng = random.new(each(1, 2, 3))
  soup = sheet(edit rng, 72, 1, 1.0)
  compare_among_parts(edit rng, soup, each(1, 100, 5000))
}
