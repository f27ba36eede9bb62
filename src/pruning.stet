// What the search takes on trust: that the tree leads to each triangle, that each node on the way
// lists its part, and that its bounds, which are in F32s, don't rule one out while it could still
// be the answer. The search is proved to find the closest of the triangles for which that's so, and
// pruning.tests checks that it's so for them all.
import ./bounds { Bounds }
import ./facets { Facet }
import ./leaves { page_leaves }
import ./packet { Lane, Row, lanes }
import ./search { Best, Hit, Probe, Query, Surface }
import ./tree { Leaf }

// Of the triangles that the bounds let through, `found` is the closest that's within `reach`, is in
// a chosen part and faces the query's way. It's only none if there's no such triangle.
pub spec fn is_closest(surface: Surface, query: Query, reach: F64, found: Hit?) -> Bool {
  is_best(surface, query, Best {
    hit: found,
    distance_squared: found?.spot.distance_squared else (reach * reach),
  })
}

pub spec fn is_best(surface: Surface, query: Query, best: Best) -> Bool {
  every facet: Facet {
    target = Target { surface, query, facet }
    if target.is_reached() { not target.beats(best) }
  }
}

// One triangle, as the search for one query sees it.
pub data Target { surface: Surface, query: Query, facet: Facet }

pub spec fn Target.distance_squared(self) -> F64 {
  @surface.positions.placed(@facet.corners).closest_to(@query.point.to_f64()).distance_squared
}

// The query accepts it, and it's closer than `best`, or as close and wins the tie.
pub spec fn Target.beats(self, best: Best) -> Bool {
  @query.accepts(@surface.positions.placed(@facet.corners), @facet.part)
    and @distance_squared() <= best.distance_squared
    and (@distance_squared() < best.distance_squared
      or if best.hit is some(hit) { @facet.rank() < hit.facet.rank() })
}

// A search may have this radius before it has found anything closer.
pub spec fn Target.is_within(self, radius: F32) -> Bool {
  identical(radius, @surface.widest_radius(@query.point)) or any best: Best {
    @distance_squared() <= best.distance_squared and identical(radius, best.radius())
  }
}

// Some way down from the root leads to it, and no bound on that way rules it out.
pub spec fn Target.is_reached(self) -> Bool {
  tree = @surface.tree
  tree.branches.size > 0 and @is_below(tree.twigs.size + tree.branches.size - 1)
}

pub spec fn Target.is_below(self, node: Int) -> Bool {
  decreases (node, 1)

  any lane in 0..lanes { @is_below_child(node, lane) }
}

pub spec fn Target.is_below_child(self, node: Int, lane: Lane) -> Bool {
  decreases (node, 0)

  if node < @surface.tree.twigs.size { return @passes_twig(node, lane) }
  child = first_child(@surface, node) + lane
  @passes_branch(node, lane) and 0 <= child < node and @is_below(child)
}

pub spec fn first_child(surface: Surface, node: Int) -> Int {
  surface.tree.branches.get(node - surface.tree.twigs.size)?.first_child else 0
}

pub spec fn Target.passes_branch(self, node: Int, lane: Lane) -> Bool {
  twigs = @surface.tree.twigs.size
  if not (twigs <= node < twigs + @surface.tree.branches.size) { return false }
  (branch, probe) = (@surface.tree.branches[node - twigs], Probe.of(@query))
  has_bit(u64(branch.used), lane)
    and @surface.tree.lists(node, @facet.part)
    and (branch.first_child < twigs) == (branch.first_child + lane < twigs)
    and Bounds.at(probe.point).has(probe.point)
    and (every radius: F32 {
      if @is_within(radius) {
        @passes(search.child_distances(branch, probe, 1.0 / radius)[lane], radius)
      }
    })
    and every radius: F32 {
      every around: Bounds {
        if @is_within(radius) and around.has(probe.point) {
          are_near(branch.corners.get(lane), around, radius)
        }
      }
    }
}

// A sweep tests a child against a box around all of its points, and then against each point.
pub spec fn are_near(box: Bounds, around: Bounds, radius: F32) -> Bool {
  opaque
  search.is_near(box, around, 1.0 / radius)
}

pub spec fn Target.passes_twig(self, node: Int, lane: Lane) -> Bool {
  if not (0 <= node < @surface.tree.twigs.size) { return false }
  twig = @surface.tree.twigs[node]
  has_bit(u64(twig.used), lane)
    and @surface.tree.lists(node, @facet.part)
    and @passes_leaf(twig.leaves[lane])
    and every radius: F32 {
      if @is_within(radius) {
        @passes(search.leaf_distances(twig, Probe.of(@query), 1.0 / radius)[lane], radius)
      }
    }
}

// A square that was scaled by the radius `start` is within that, and within each that may follow.
pub spec fn Target.passes(self, scaled: F32, start: F32) -> Bool {
  scaled <= 1.0 and every radius: F32 {
    if @is_within(radius) { scaled <= search.scaled_limit(radius, 1.0 / start) }
  }
}

pub spec fn Target.passes_leaf(self, leaf: Leaf) -> Bool {
  least_distances(@surface, leaf, Probe.of(@query)) is some(distances)
    and any lane in 0..lanes { @passes_lane(leaf, lane, distances[lane]) }
}

pub spec fn Target.passes_lane(self, leaf: Leaf, lane: Lane, distance: F32) -> Bool {
  pages = @surface.tree.pages
  leaf / page_leaves < pages.size
    and pages[leaf / page_leaves].stores(leaf % page_leaves, lane, @facet)
    and every radius: F32 {
      if @is_within(radius) { distance <= radius }
    }
}

// It's only optional so that a claim can call it: to a proof, it's none if it would panic.
pub fn least_distances(surface: Surface, leaf: Leaf, probe: Probe) -> Row? {
  surface.tree.page(leaf).packet(leaf % page_leaves, surface.positions).least_distances(probe.point)
}
