// Finds the closest triangle to a point, without testing the ones that are plainly too far away.
//
// The tree's F32s only rule triangles out. Those that are left are measured exactly, so the answer
// doesn't depend on the shape of the tree.
import masks
import cpu/simd512
import ./bounds { Bounds, lesser, squared }
import ./facets { Facet }
import ./leaves { page_leaves }
import ./packet { Lane, Row, lanes, least_in, shrink }
import ./parts { Choice, Part }
import ./points { Points }
import ./pruning { Target, is_closest }
import ./shell
import ./tree { Branch, Leaf, Tree, Twig }
import ./triangle { Cone, Position, Spot, Triangle, Vector }

pub data Hit { facet: Facet, spot: Spot }

pub inline fn Hit.distance(self) -> F64 { @spot.distance_squared.sqrt() }

// A tree, and the positions that its triangles' corners refer to.
pub data Surface { tree: read Tree, positions: read Points }

// Only triangles in the chosen parts count, and if there's a cone, only those that face it.
pub data Query { point: Position, cone: Cone?, choice: Choice = :all }

pub spec fn Query.accepts(self, triangle: Triangle, part: Part) -> Bool {
  @choice.includes(part) and if @cone is some(cone) { triangle.faces(cone) }
}

// The hit is on one of the surface's own triangles, which is in a chosen part and faces the query's
// way. Its spot is that triangle's closest point.
pub spec fn Surface.answers(self, query: Query, hit: Hit) -> Bool {
  triangle = @positions.placed(hit.facet.corners)
  @tree.holds(hit.facet)
    and query.accepts(triangle, hit.facet.part)
    and identical(hit.spot, triangle.closest_to(query.point.to_f64()))
}

// Either nothing has changed, or `after` has an answer that's at least as close.
pub spec fn Surface.improves(self, query: Query, before: Best, after: Best) -> Bool {
  identical(after, before)
    or (after.hit is some(hit)
      and @answers(query, hit)
      and identical(after.distance_squared, hit.spot.distance_squared)
      and after.distance_squared <= before.distance_squared
      and (after.distance_squared < before.distance_squared
        or if before.hit is some(known) { hit.facet.rank() <= known.facet.rank() }))
}

// The closest triangle so far. Until there is one, the distance is the most that's allowed.
pub data Best { hit: Hit? = none, distance_squared: F64 }

pub inline fn Best.offer(edit self, hit: Hit) {
  distance_squared = hit.spot.distance_squared
  if not (distance_squared <= @distance_squared) { return }
  if distance_squared == @distance_squared
      and @hit is some(known)
      and known.facet.precedes(hit.facet) {
    return
  }

  self = Best { hit, distance_squared }
}

// Any better triangle is within this, in the tree's units.
pub inline fn Best.radius(self) -> F32 { tree_radius(@distance_squared.sqrt()) }

// A query as the tree sees it. Distances from it are in units of a search radius.
pub data Probe {
  point: Position,
  normal: Position,
  rim: F32,  // The distance from `normal` to the unit normals on the rim of its cone.
}

pub inline fn Probe.of(query: Query) -> Probe {
  Probe {
    point: query.point * shrink,
    normal: (query.cone?.normal else Vector.zero()).to_f32(),
    rim: query.cone.map(cone => F32((2.0 - 2.0 * cone.min_cosine).sqrt() + 1e-5)) else 2.0,
  }
}

// A distance in the tree's units, with room for a few roundings. It's kept to a range
// whose reciprocals are ordinary F32s, and whose top is farther than any two positions can be.
inline fn tree_radius(distance: F64) -> F32 {
  radius = distance * F64(shrink) * 1.00001 + 1e-37
  F32(if radius < 8e37 { radius } else { 8e37 })
}

// The square of the least distance to each leaf times `scale`, or infinity if it faces away.
pub inline fn leaf_distances(twig: Twig, probe: Probe, scale: F32) -> Row {
  var distances: Row = [0.0; lanes]
  for lane in 0..lanes {
    distance = squared(twig.shells.gap_to(lane, probe.point) * (scale * shell.skew))
    may_face = twig.shells.may_face(lane, probe.normal, probe.rim)
    distances[lane] = if may_face { distance } else { F32.infinity() }
  }

  distances
}

pub inline fn child_distances(branch: Branch, probe: Probe, scale: F32) -> Row {
  var distances: Row = [0.0; lanes]
  for lane in 0..lanes {
    distance = squared(branch.corners.get(lane).gap_to(Bounds.at(probe.point)) * scale)
    turn = squared(branch.normals.get(lane).gap_to(Bounds.at(probe.normal)))
    distances[lane] = if turn <= probe.rim * probe.rim { distance } else { F32.infinity() }
  }

  distances
}

pub inline fn is_near(first: Bounds, second: Bounds, scale: F32) -> Bool {
  squared(first.gap_to(second) * scale) <= 1.0
}

pub inline fn lanes_within(distances: Row, limit: F32) -> u64 {
  claim every lane in 0..64 {
    has_bit(result, lane) == (lane < lanes and distances[lane] <= limit)
  }

  masks.bitmask_x16(lane => distances[lane] <= limit)
}

pub inline fn nearest_lane(distances: Row) -> Int {
  masks.first_set_bit(lanes_within(distances, least_in(distances)))
}

// What a scaled square has to be within. One that has nearly vanished may have been rounded up a
// lot.
pub inline fn scaled_limit(radius: F32, scale: F32) -> F32 {
  (radius * scale) * (radius * scale) + 1e-37
}

// The closest triangle within `reach`.
pub fn Surface.closest(self, query: Query, reach: F64) -> Hit? {
  claim if result is some(hit) {
    @answers(query, hit) and hit.spot.distance_squared <= reach * reach
  }

  claim is_closest(self, query, reach, result)

  @search(query, reach, false)
}

pub fn Surface.has_any_within(self, point: Position, reach: F64) -> Bool {
  @search(Query { point, cone: none }, reach, true) is not none
}

// One query's way through the tree. With `stops_early`, any triangle within reach will do.
data Descent { query: Query, probe: Probe, stops_early: Bool, best: Best, radius: F32 }

// Nothing has changed but the best so far and the radius.
spec fn Surface.follows(self, before: Descent, after: Descent) -> Bool {
  identical(after, Descent { ..before, best: after.best, radius: after.radius })
    and @improves(before.query, before.best, after.best)
}

// Its radius takes in every triangle that would be better than its best.
spec fn Surface.is_open(self, descent: Descent) -> Bool {
  identical(descent.probe, Probe.of(descent.query)) and every facet: Facet {
    target = Target { surface: self, query: descent.query, facet }
    if target.beats(descent.best) { target.is_within(descent.radius) }
  }
}

fn Surface.search(self, query: Query, reach: F64, stops_early: Bool) -> Hit? {
  claim if result is some(hit) {
    @answers(query, hit) and hit.spot.distance_squared <= reach * reach
  }

  claim stops_early or is_closest(self, query, reach, result)

  if @tree.branches.is_empty() { return none }

  best = Best { distance_squared: reach * reach }
  radius = lesser(best.radius(), @widest_radius(query.point))
  var descent = Descent { query, probe: Probe.of(query), stops_early, best, radius }
  @descend(@tree.twigs.size + @tree.branches.size - 1, edit descent)
  descent.best.hit
}

// Every triangle is within this of the point.
pub inline fn Surface.widest_radius(self, point: Position) -> F32 {
  tree_radius((@tree.bounds.low.to_f64() - point.to_f64()).length() + @tree.bounds.size().length())
}

// Takes the children of a twig or a branch nearest first, since that usually rules out the others.
simd fn Surface.descend(self, node: Size, edit descent: Descent) {
  proved require @is_open(descent)
  claim @follows(old descent, descent) and @is_open(descent)
  claim descent.stops_early or every facet: Facet {
    target = Target { surface: self, query: descent.query, facet }
    if target.is_below(node) { not target.beats(descent.best) }
  }

  simd512.enable()
  if not @tree.leads_to(node, descent.query.choice) { return }

  scale = 1.0 / descent.radius
  is_twig = node < @tree.twigs.size
  var distances: Row = [0.0; lanes]
  if is_twig {
    distances = leaf_distances(@tree.twigs[node], descent.probe, scale)
  } else {
    distances = child_distances(@tree.branches[node - @tree.twigs.size], descent.probe, scale)
  }

  used = if is_twig { @tree.twigs[node].used } else { @tree.branches[node - @tree.twigs.size].used }
  var left = lanes_within(distances, 1.0) & used
  while left != 0 and not (descent.stops_early and descent.best.hit is not none) {
    invariant @follows(old descent, descent) and @is_open(descent)
    invariant descent.stops_early or every facet: Facet {
      target = Target { surface: self, query: (old descent).query, facet }
      every lane in 0..lanes {
        if target.beats(descent.best) and target.is_below_child(node, lane) {
          has_bit(left, lane) and target.passes(distances[lane], (old descent).radius)
        }
      }
    }

    nearest = nearest_of(left, distances)
    if is_twig {
      @visit(@tree.twigs[node].leaves[nearest], edit descent)
    } else {
      @descend(@tree.branches[node - @tree.twigs.size].first_child + nearest, edit descent)
    }

    left &= lanes_within(distances, scaled_limit(descent.radius, scale)) & ~(u64(1) << nearest)
  }
}

// Measures exactly those of a leaf's triangles that may be the best, starting with the likeliest.
simd fn Surface.visit(self, leaf: Leaf, edit descent: Descent) {
  proved require @is_open(descent)
  claim @follows(old descent, descent) and @is_open(descent)
  claim every facet: Facet {
    target = Target { surface: self, query: descent.query, facet }
    if target.passes_leaf(leaf) { not target.beats(descent.best) }
  }

  simd512.enable()
  page = @tree.page(leaf)
  var left = page.chosen(leaf % page_leaves, descent.query.choice)
  if left == 0 { return }

  packet = page.packet(leaf % page_leaves, @positions)
  if descent.query.cone is some(cone) {
    left &= masks.bitmask_x16(lane => packet.triangle(lane).faces(cone))
  }

  prove every facet: Facet {
    every lane in 0..lanes {
      if page.stores(leaf % page_leaves, lane, facet) {
        has_bit(left, lane) == descent.query.accepts(@positions.placed(facet.corners), facet.part)
      }
    }
  }

  if left == 0 { return }

  distances = packet.least_distances(descent.probe.point)
  left &= lanes_within(distances, descent.radius)
  while left != 0 {
    invariant @follows(old descent, descent) and @is_open(descent)
    invariant every facet: Facet {
      target = Target { surface: self, query: (old descent).query, facet }
      every lane in 0..lanes {
        if target.beats(descent.best) and target.passes_lane(leaf, lane, distances[lane]) {
          has_bit(left, lane)
        }
      }
    }

    invariant every lane in 0..lanes {
      every facet: Facet {
        if has_bit(left, lane) and page.stores(leaf % page_leaves, lane, facet) {
          descent.query.accepts(packet.triangle(lane), facet.part)
        }
      }
    }

    lane = nearest_of(left, distances)
    facet = page.facet(leaf % page_leaves, lane)
    spot = @positions.triangle(facet.corners).closest_to(descent.query.point.to_f64())
    descent.best.offer(Hit { facet, spot })
    descent.radius = lesser(descent.radius, descent.best.radius())
    left &= lanes_within(distances, descent.radius) & ~(u64(1) << lane)
  }
}

// The nearest of the lanes that have a bit in `among`.
inline fn nearest_of(among: u64, distances: Row) -> Lane {
  claim has_bit(among, result)

  row = only_among(among, distances)
  masks.first_set_bit(among & lanes_within(row, least_in(row)))
}

// The lanes that have no bit in `among` become infinite.
pub inline fn only_among(among: u64, distances: Row) -> Row {
  claim every lane in 0..lanes {
    if has_bit(among, lane) { identical(result[lane], distances[lane]) }
  }

  var row: Row = [0.0; lanes]
  for lane in 0..lanes {
    row[lane] = if ((u32.wrap(among) >> lane) & 1) != 0 { distances[lane] } else { F32.infinity() }
  }

  row
}
