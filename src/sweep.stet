// Searches for sixteen neighboring points at once.
//
// A point is usually about as far from the surface as the points before it. So one walk of the tree
// finds the leaves within that radius of them all, and each step after it asks for the memory that
// the next will need. A point that has nothing so close gets a search of its own.
import masks
import ./bounds { Bounds }
import ./leaves { page_leaves }
import ./packet { Lane, Positions, Row, lanes }
import ./search { Best, Hit, Probe, Query, Surface }
import ./tree { Leaf }

// With more pairs of a point and a twig than this, searching one point at a time is quicker.
const max_pairs = 256

// A twig, and a bit for each query that's near it.
data Near { twig: u32, queries: u16 }

// The distances from one query to a twig's leaves.
data Pair { distances: Row, twig: u32, query: u8 }

data Visit { leaf: Leaf, query: u8, distance: F32 }

pub type Sweep {
  surface: Surface,
  reach: F64,
  radius: F64? = none,

  // These are only kept for their memory.
  branches: List<Size> = [],
  near: List<Near> = [],
  pairs: List<Pair> = [],
  visits: List<Visit> = [],
}

pub fn Sweep.new(surface: Surface, reach: F64) -> Sweep { Sweep { surface, reach } }

// Gives what `Surface.closest` would for each query.
pub fn Sweep.closest(edit self, queries: [Query]) -> [Hit?; lanes] {
  require 1 <= queries.size <= lanes

  radius = @radius else @first_radius(queries[0])
  var best = [Best { distance_squared: radius * radius }; lanes]
  is_done = @search_within(queries, radius, edit best) and radius == @reach

  var hits: [Hit?; lanes] = [none; lanes]
  for at, query in queries {
    hits[at] = if best[at].corners is none and not is_done {
      @surface.closest(query, @reach)
    } else {
      @surface.hit(query, best[at])
    }
  }

  @adapt(hits)
  hits
}

fn Sweep.first_radius(self, query: Query) -> F64 {
  distance = @surface.closest(query, @reach)?.spot.distance_squared.sqrt() else 0.0
  min(2.0 * distance + @surface.tree.leaf_width, @reach)
}

// Goes by the quartiles, so that a few far points don't slow the rest down.
fn Sweep.adapt(edit self, hits: [Hit?; lanes]) {
  var distances = [0.0; lanes], count = 0
  for found in hits {
    hit = found else continue
    distances[count] = hit.spot.distance_squared
    count += 1
  }

  if count == 0 { return }
  distances[..count].sort()
  (low, high) = (distances[count / 4].sqrt(), distances[count * 3 / 4].sqrt())
  @radius = min(high + 1.5 * (high - low) + @surface.tree.leaf_width, @reach)
}

// Finds each query's closest triangle within `radius`. Returns false if it found none because
// there was too much to look at.
simd fn Sweep.search_within(
  edit self,
  queries: [Query],
  radius: F64,
  edit best: [Best; lanes],
) -> Bool {
  var probes = [Probe.of(queries[0]); lanes]
  for at, query in queries { probes[at] = Probe.of(query) }
  unit = search.tree_radius(radius)
  scale = F32(1.0 / unit)
  if not @find_twigs(probes, u16((1 << queries.size) - 1), scale) { return false }

  // The nearest leaf nearly always has the answer, which then rules out most of the others.
  @plan_nearest(probes, scale)
  @prefetch_visits()
  for visit in @visits {
    @surface.visit(visit.leaf, queries[visit.query], edit best[visit.query])
  }

  var limits: Row = [0.0; lanes]
  for at in 0..queries.size { limits[at] = limit_for(best[at], unit) }
  @plan_rest(limits)
  @prefetch_visits()
  for Visit { leaf, query, distance } in @visits {
    if distance > limits[query] { continue }
    @surface.visit(leaf, queries[query], edit best[query])
    limits[query] = limit_for(best[query], unit)
  }

  true
}

// A leaf that's farther than this can't improve on `best`.
inline fn limit_for(best: Best, unit: F64) -> F32 {
  share = search.tree_radius(best.distance_squared.sqrt()) / unit
  F32(share * share + 1e-37)
}

inline fn Sweep.find_twigs(edit self, probes: [Probe; lanes], asked: u16, scale: F32) -> Bool {
  tree = @surface.tree
  var points = Positions {}, around = bounds.empty
  for lane, probe in probes {
    points.set(lane, probe.point)
    around = around.joined(Bounds.at(probe.point))
  }

  var pair_count = 0
  @near.clear()
  @branches.clear()
  if not tree.branches.is_empty() { @branches.push(tree.branches.size - 1) }
  while @branches.pop() is some(number) {
    branch = tree.branches[number]
    var children: u64 =
      branch.used & masks.bitmask_x16(lane => is_near(branch.corners.get(lane), around, scale))
    while children != 0 {
      child = masks.first_set_bit(children)
      children = masks.clear_first_set_bit(children)
      box = branch.corners.get(child)
      queries = asked & masks.bitmask_x16(lane => is_near(box, Bounds.at(points.get(lane)), scale))
      if queries == 0 { continue }
      if branch.first_child >= tree.twigs.size {
        @branches.push(branch.first_child + child - tree.twigs.size)
      } else {
        tree.twigs.prefetch(branch.first_child + child)
        @near.push(Near { twig: u32(branch.first_child + child), queries })
        pair_count += queries.count_ones()
      }
    }

    if pair_count > max_pairs { return false }
  }

  true
}

inline fn is_near(first: Bounds, second: Bounds, scale: F32) -> Bool {
  (first.gap_to(second) * scale).length_squared() <= 1.0
}

// Measures each query against its twigs' leaves, and plans a visit to the nearest.
inline fn Sweep.plan_nearest(edit self, probes: [Probe; lanes], scale: F32) {
  // A key sorts as its distance does, and its low bits say which pair and lane it's from.
  place_bits: u32 = max_pairs * lanes - 1
  var keys = [[u32.max_value(); lanes]; lanes]
  @pairs.clear()
  for Near { twig, queries } in @near {
    var left: u64 = queries
    while left != 0 {
      query = masks.first_set_bit(left)
      left = masks.clear_first_set_bit(left)
      distances = search.leaf_distances(@surface.tree.twigs[twig], probes[query], scale)
      first = u32(@pairs.size * lanes)
      for lane in 0..lanes {
        key = (distances[lane].bits() & ~place_bits) | first | u32(lane)
        keys[query][lane] = min(keys[query][lane], key)
      }

      @pairs.push(Pair { distances, twig, query: u8(query) })
    }
  }

  @visits.clear()
  for row in keys {
    var key = u32.max_value()
    for lane in 0..lanes { key = min(key, row[lane]) }
    if (key & ~place_bits) > F32(1).bits() { continue }
    edit pair = @pairs[(key & place_bits) / lanes]
    distance = replace(edit pair.distances[key % lanes], F32.infinity())
    @visits.push(Visit {
      leaf: @surface.tree.twigs[pair.twig].leaves[key % lanes],
      query: pair.query,
      distance,
    })
  }
}

inline fn Sweep.plan_rest(edit self, limits: Row) {
  @visits.clear()
  for pair in @pairs {
    twig = @surface.tree.twigs[pair.twig]
    var left = search.lanes_within(pair.distances, limits[pair.query]) & twig.used
    while left != 0 {
      lane = masks.first_set_bit(left)
      left = masks.clear_first_set_bit(left)
      @visits.push(Visit {
        leaf: twig.leaves[lane],
        query: pair.query,
        distance: pair.distances[lane],
      })
    }
  }
}

inline fn Sweep.prefetch_visits(self) {
  tree = @surface.tree
  for visit in @visits {
    tree.page(visit.leaf).prefetch_leaf(visit.leaf % page_leaves)
  }

  for visit in @visits {
    tree.page(visit.leaf).prefetch_corners(visit.leaf % page_leaves, @surface.positions)
  }
}
