// Finds the closest triangle to a point, without testing the ones that are plainly too far away.
//
// The tree's F32s only rule triangles out. Those that are left are measured exactly, so the answer
// doesn't depend on the shape of the tree.
import masks
import ./bounds { Bounds, lesser, squared }
import ./leaves { page_leaves }
import ./packet { Lane, Row, lanes, least_in, shrink }
import ./points { Points }
import ./shell
import ./tree { Branch, Leaf, Tree, Twig }
import ./triangle { Cone, Corners, Position, Spot, Vector }

pub data Hit { corners: Corners, spot: Spot }

pub inline fn Hit.distance(self) -> F64 { @spot.distance_squared.sqrt() }

// A tree, and the positions that its triangles' corners refer to.
pub data Surface { tree: read Tree, positions: read Points }

// If there's a cone, only triangles that face it count.
pub data Query { point: Position, cone: Cone? }

// The closest triangle so far. Until there is one, the distance is the most that's allowed.
pub data Best { hit: Hit? = none, distance_squared: F64 }

// A tie goes to the lowest vertex numbers.
pub inline fn Best.offer(edit self, hit: Hit) {
  distance_squared = hit.spot.distance_squared
  if distance_squared > @distance_squared { return }
  if distance_squared == @distance_squared and @hit is some(known) and known.corners < hit.corners {
    return
  }

  self = Best { hit, distance_squared }
}

// Any better triangle is within this, in the tree's units.
pub inline fn Best.radius(self) -> F32 { tree_radius(@distance_squared.sqrt()) }

// A query as the tree sees it. Distances from it are in units of a search radius.
pub data Probe {
  point: Position,
  normal: Position,
  rim: F32,  // The distance from `normal` to the unit normals on the rim of its cone.
}

pub inline fn Probe.of(query: Query) -> Probe {
  Probe {
    point: query.point * shrink,
    normal: (query.cone?.normal else Vector.zero()).to_f32(),
    rim: query.cone.map(cone => F32((2.0 - 2.0 * cone.min_cosine).sqrt() + 1e-5)) else 2.0,
  }
}

// A distance in the tree's units, with room for a few roundings. It's kept to a range
// whose reciprocals are ordinary F32s, and whose top is farther than any two positions can be.
inline fn tree_radius(distance: F64) -> F32 {
  radius = distance * F64(shrink) * 1.00001 + 1e-37
  F32(if radius < 8e37 { radius } else { 8e37 })
}

// The square of the least distance to each leaf times `scale`, or infinity if it faces away.
pub inline fn leaf_distances(twig: Twig, probe: Probe, scale: F32) -> Row {
  var distances: Row = [0.0; lanes]
  for lane in 0..lanes {
    distance = squared(twig.shells.gap_to(lane, probe.point) * (scale * shell.skew))
    may_face = twig.shells.may_face(lane, probe.normal, probe.rim)
    distances[lane] = if may_face { distance } else { F32.infinity() }
  }

  distances
}

inline fn child_distances(branch: Branch, probe: Probe, scale: F32) -> Row {
  var distances: Row = [0.0; lanes]
  for lane in 0..lanes {
    distance = squared(branch.corners.get(lane).gap_to(Bounds.at(probe.point)) * scale)
    turn = squared(branch.normals.get(lane).gap_to(Bounds.at(probe.normal)))
    distances[lane] = if turn <= probe.rim * probe.rim { distance } else { F32.infinity() }
  }

  distances
}

pub inline fn lanes_within(distances: Row, limit: F32) -> u64 {
  masks.bitmask_x16(lane => distances[lane] <= limit)
}

// The least distance to each of a leaf's triangles, in the tree's units.
pub simd fn Surface.triangle_distances(self, leaf: Leaf, point: Position) -> Row {
  @tree.page(leaf).packet(leaf % page_leaves, @positions).least_distances(point)
}

// Measures exactly those of a leaf's triangles that may beat `best`, starting with the likeliest.
inline fn Surface.settle(self, leaf: Leaf, distances: Row, query: Query, edit best: Best) {
  var left = lanes_within(distances, best.radius())
  if left == 0 { return }

  var lane = masks.first_set_bit(lanes_within(distances, least_in(distances)))
  while left != 0 {
    @measure(@tree.page(leaf).corners(leaf % page_leaves, lane), query, edit best)
    left &= lanes_within(distances, best.radius()) & ~(u64(1) << lane)
    lane = masks.first_set_bit(left)
  }
}

inline fn Surface.measure(self, corners: Corners, query: Query, edit best: Best) {
  triangle = @positions.triangle(corners)
  if query.cone is some(cone) and not triangle.faces(cone) { return }
  best.offer(Hit { corners, spot: triangle.closest_to(query.point.to_f64()) })
}

// The closest triangle within `reach`.
pub fn Surface.closest(self, query: Query, reach: F64) -> Hit? { @search(query, reach, false) }

pub fn Surface.has_any_within(self, point: Position, reach: F64) -> Bool {
  @search(Query { point, cone: none }, reach, true) is not none
}

// A leaf, twig or branch that's still to be searched, and its least distance in the tree's units.
data Pending { distance_squared: F64, number: u32, is_leaf: Bool }

// Each level leaves at most fifteen waiting, and has an eighth as many members as the one below.
const max_pending = 16 * 12

// Goes down the nearest branch first. With `stops_early`, any triangle within `reach` will do.
simd fn Surface.search(self, query: Query, reach: F64, stops_early: Bool) -> Hit? {
  if @tree.branches.is_empty() { return none }

  probe = Probe.of(query)
  farthest =
    (@tree.bounds.low.to_f64() - query.point.to_f64()).length() + @tree.bounds.size().length()
  var best = Best { distance_squared: reach * reach }
  var radius = F64(lesser(best.radius(), tree_radius(farthest))), scale = F32(1.0 / radius)
  var pending = [Pending { distance_squared: 0.0, number: 0, is_leaf: false }; max_pending]
  var count = 1
  pending[0].number = u32(@tree.twigs.size + @tree.branches.size - 1)
  while count > 0 {
    count -= 1
    Pending { distance_squared, number, is_leaf } = pending[count]
    if distance_squared > radius * radius { continue }

    if is_leaf {
      @settle(number, @triangle_distances(number, probe.point), query, edit best)
      if best.hit is none { continue }
      if stops_early { break }
      (radius, scale) = (F64(best.radius()), 1.0 / best.radius())
    } else if number < @tree.twigs.size {
      twig = @tree.twigs[number]
      distances = leaf_distances(twig, probe, scale)
      push_near(
        edit pending,
        edit count,
        lanes_within(distances, 1.0) & twig.used,
        lane => Pending {
          distance_squared: unscaled(distances[lane], radius),
          number: twig.leaves[lane],
          is_leaf: true,
        },
      )
    } else {
      branch = @tree.branches[number - @tree.twigs.size]
      distances = child_distances(branch, probe, scale)
      push_near(
        edit pending,
        edit count,
        lanes_within(distances, 1.0) & branch.used,
        lane => Pending {
          distance_squared: unscaled(distances[lane], radius),
          number: u32(branch.first_child + lane),
          is_leaf: false,
        },
      )
    }
  }

  best.hit
}

// A square that has nearly vanished may have been rounded up by a large share of itself.
inline fn unscaled(distance_squared: F32, radius: F64) -> F64 {
  (F64(distance_squared) - 1e-37) * (radius * radius)
}

// The nearest goes on top, since what it finds usually rules out the others.
inline fn push_near(
  edit pending: [Pending],
  edit count: Int,
  near: u64,
  child_in: fn(Lane) -> Pending,
) {
  var left = near
  first = count
  while left != 0 {
    child = child_in(masks.first_set_bit(left))
    left = masks.clear_first_set_bit(left)
    var at = count
    while at > first and pending[at - 1].distance_squared < child.distance_squared {
      pending[at] = pending[at - 1]
      at -= 1
    }

    pending[at] = child
    count += 1
  }
}
