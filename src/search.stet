// Finds the closest triangle to a point, without testing the ones that are plainly too far away.
//
// The tree's F32s only rule triangles out. Those that are left are measured exactly, so the answer
// doesn't depend on the shape of the tree.
import masks
import ./bounds { Bounds }
import ./leaves { page_leaves }
import ./packet { Lane, Packet, Row, lanes }
import ./shell { shrink }
import ./tree { Branch, Leaf, Tree, Twig }
import ./triangle { Cone, Corners, Position, Spot, Triangle, Vector }

pub data Hit { corners: Corners, spot: Spot }

pub inline fn Hit.distance(self) -> F64 { @spot.distance_squared.sqrt() }

// A tree, and the positions that its triangles' corners refer to.
pub data Surface { tree: read Tree, positions: [Position] }

// If there's a cone, only triangles that face it count.
pub data Query { point: Position, cone: Cone? }

// The closest triangle so far. Until one is found, the distance is the most that's allowed.
pub data Best { distance_squared: F64, corners: Corners? = none }

// A query as the tree sees it. Distances from it are in units of a search radius.
pub data Probe {
  point: Position,
  normal: Position,
  rim: F32,  // The distance from `normal` to the unit normals on the rim of its cone.
}

pub inline fn Probe.of(query: Query) -> Probe {
  Probe {
    point: query.point * shrink,
    normal: (query.cone?.normal else Vector.zero()).to_f32(),
    rim: query.cone.map(cone => F32((2.0 - 2.0 * cone.min_cosine).sqrt() + 1e-5)) else 2.0,
  }
}

// A distance in the tree's units, with room for all of the tree's rounding. It's kept to a range
// whose reciprocals are ordinary F32s, and whose top is farther than any two positions can be.
pub inline fn tree_radius(distance: F64) -> F64 {
  min(distance * F64(shrink) * 1.0005 + 1e-37, 8e37)
}

// The square of the least distance to each leaf times `scale`, or infinity if it faces away.
pub inline fn leaf_distances(twig: Twig, probe: Probe, scale: F32) -> Row {
  var distances: Row = [0.0; lanes]
  for lane in 0..lanes {
    distance = (twig.shells.gap_to(lane, probe.point) * scale).length_squared()
    may_face = twig.shells.may_face(lane, probe.normal, probe.rim)
    distances[lane] = if may_face { distance } else { F32.infinity() }
  }

  distances
}

inline fn child_distances(branch: Branch, probe: Probe, scale: F32) -> Row {
  var distances: Row = [0.0; lanes]
  for lane in 0..lanes {
    distance = (branch.corners.get(lane).gap_to(Bounds.at(probe.point)) * scale).length_squared()
    turn = branch.normals.get(lane).gap_to(Bounds.at(probe.normal)).length_squared()
    distances[lane] = if turn <= probe.rim * probe.rim { distance } else { F32.infinity() }
  }

  distances
}

pub inline fn lanes_within(distances: Row, limit: F32) -> u64 {
  masks.bitmask_x16(lane => distances[lane] <= limit)
}

// Measures a leaf's triangles. A tie goes to the lowest vertex numbers.
pub simd fn Surface.visit(self, leaf: Leaf, query: Query, edit best: Best) {
  page = @tree.page(leaf)
  var packet = Packet {}
  page.load(leaf % page_leaves, @positions, edit packet)
  distances = packet.distances_squared(query.point.to_f64(), query.cone)

  var least = distances[0]
  for distance in distances {
    least = if distance < least { distance } else { least }
  }

  if least > best.distance_squared or least == F64.infinity() { return }

  var tied: u64 = masks.bitmask_x16(lane => distances[lane] == least)
  while tied != 0 {
    corners = page.corners(leaf % page_leaves, masks.first_set_bit(tied))
    tied = masks.clear_first_set_bit(tied)
    if least == best.distance_squared and best.corners is some(known) and known < corners {
      continue
    }

    best = Best { distance_squared: least, corners }
  }
}

pub inline fn Surface.hit(self, query: Query, best: Best) -> Hit? {
  corners = try best.corners
  Hit { corners, spot: Triangle.at(@positions, corners).closest_to(query.point.to_f64()) }
}

// The closest triangle within `reach`.
pub fn Surface.closest(self, query: Query, reach: F64) -> Hit? {
  var best = Best { distance_squared: reach * reach }
  @improve(query, edit best, false)
  @hit(query, best)
}

pub fn Surface.has_any_within(self, point: Position, reach: F64) -> Bool {
  var best = Best { distance_squared: reach * reach }
  @improve(Query { point, cone: none }, edit best, true)
  best.corners is not none
}

// A leaf, twig or branch that's still to be searched, and its least distance in the tree's units.
data Pending { distance_squared: F64, number: u32, is_leaf: Bool }

// Each level leaves at most fifteen waiting, and has an eighth as many members as the one below.
const max_pending = 16 * 12

// Looks for something closer than `best`, nearest branch first. With `stops_early`, the first will
// do.
pub simd fn Surface.improve(self, query: Query, edit best: Best, stops_early: Bool) {
  if @tree.branches.is_empty() { return }

  probe = Probe.of(query)
  farthest =
    (@tree.bounds.low.to_f64() - query.point.to_f64()).length() + @tree.bounds.size().length()
  var radius = tree_radius(min(best.distance_squared.sqrt(), farthest)), scale = F32(1.0 / radius)
  var pending = [Pending { distance_squared: 0.0, number: 0, is_leaf: false }; max_pending]
  var count = 1
  pending[0].number = u32(@tree.twigs.size + @tree.branches.size - 1)
  while count > 0 {
    count -= 1
    Pending { distance_squared, number, is_leaf } = pending[count]
    if distance_squared > radius * radius { continue }

    if is_leaf {
      @visit(number, query, edit best)
      if best.corners is none { continue }
      if stops_early { return }
      radius = tree_radius(best.distance_squared.sqrt())
      scale = F32(1.0 / radius)
    } else if number < @tree.twigs.size {
      twig = @tree.twigs[number]
      distances = leaf_distances(twig, probe, scale)
      push_near(
        edit pending,
        edit count,
        lanes_within(distances, 1.0) & twig.used,
        lane => Pending {
          distance_squared: unscaled(distances[lane], radius),
          number: twig.leaves[lane],
          is_leaf: true,
        },
      )
    } else {
      branch = @tree.branches[number - @tree.twigs.size]
      distances = child_distances(branch, probe, scale)
      push_near(
        edit pending,
        edit count,
        lanes_within(distances, 1.0) & branch.used,
        lane => Pending {
          distance_squared: unscaled(distances[lane], radius),
          number: u32(branch.first_child + lane),
          is_leaf: false,
        },
      )
    }
  }
}

// A square that has nearly vanished may have been rounded up by a large share of itself.
inline fn unscaled(distance_squared: F32, radius: F64) -> F64 {
  (F64(distance_squared) - 1e-37) * (radius * radius)
}

// The nearest goes on top, since what it finds usually rules out the others.
inline fn push_near(
  edit pending: [Pending],
  edit count: Int,
  near: u64,
  child_in: fn(Lane) -> Pending,
) {
  var left = near
  first = count
  while left != 0 {
    child = child_in(masks.first_set_bit(left))
    left = masks.clear_first_set_bit(left)
    var at = count
    while at > first and pending[at - 1].distance_squared < child.distance_squared {
      pending[at] = pending[at - 1]
      at -= 1
    }

    pending[at] = child
    count += 1
  }
}
