// Searches for sixteen neighboring points at once.
//
// A point is usually about as far from the surface as the points before it. So one walk of the tree
// finds the leaves within that radius of them all, and each step after it asks for the memory that
// the next will need. A point that has nothing so close gets a search of its own.
part proofs/sweep

import masks
import vectors { vec3 }
import cpu/simd512
import ./bounds { Bounds, squared }
import ./facets { Facet }
import ./leaves { page_leaves }
import ./packet { Lane, Packet, Positions, Row, View, lanes }
import ./parts { Choice, Part }
import ./pruning { Target, is_best, is_closest }
import ./search { Best, Hit, Probe, Query, Surface, is_near }
import ./tree { Leaf, Tree }
import ./triangle { Cone, Position, Spot, Vector }

// With more surveys of a twig from a point than this, searching one point at a time is quicker.
const max_surveys = 256

// A point, the way that it faces, and the parts that it may take from. The normal's length is 1.
pub data Aim { point: Position, normal: Vector, choice: Choice = :all }

pub inline fn Aim.query(self, min_cosine: F64) -> Query {
  Query { point: @point, cone: Cone { normal: @normal, min_cosine }, choice: @choice }
}

// A twig, and a bit for each query that's near it.
data Near { twig: u32, queries: u16 }

// The distances from one query to a twig's leaves.
data Survey { distances: Row, twig: u32, query: u8 }

// A leaf that may have a query's answer.
data Visit { leaf: Leaf, query: u8 }

// A triangle that may be a query's answer.
data Candidate { facet: Facet, query: u8 }

pub type Sweep {
  pub readonly surface: Surface,
  pub readonly reach: F64,
  pub readonly min_cosine: F64,
  radius: F64? = none,

  // These are only kept for their memory.
  branches: List<Size> = [],
  near: List<Near> = [],
  surveys: List<Survey> = [],
  visits: List<Visit> = [],
  views: List<View> = [],
  distances: List<Row> = [],  // For each visit, the least distance to each of its triangles.
  candidates: List<Candidate> = [],
}

pub fn Sweep.new(surface: Surface, reach: F64, min_cosine: F64) -> Sweep {
  Sweep { surface, reach, min_cosine }
}

inline fn Sweep.query(self, aim: Aim) -> Query { aim.query(@min_cosine) }

// It searches the same surface, with the same limits.
pub spec fn Sweep.is_like(self, other: Sweep) -> Bool {
  identical(@surface, other.surface)
    and identical(@reach, other.reach)
    and identical(@min_cosine, other.min_cosine)
}

spec fn Sweep.improves(self, aims: [Aim], before: [Best; lanes], after: [Best; lanes]) -> Bool {
  aims.size <= lanes and every at, aim in aims {
    @surface.improves(aim.query(@min_cosine), before[at], after[at])
  }
}

spec fn Sweep.has_own_candidates(self) -> Bool {
  every each in @candidates { @surface.tree.holds(each.facet) }
}

// Gives what `Surface.closest` would for each of them.
pub fn Sweep.closest(edit self, aims: [Aim]) -> [Hit?; lanes] {
  require 1 <= aims.size <= lanes
  claim @is_like(old self)
  claim every at, aim in aims {
    if result[at] is some(hit) {
      @surface.answers(aim.query(@min_cosine), hit) and hit.spot.distance_squared <= @reach * @reach
    }
  }

  claim every at, aim in aims {
    is_closest(@surface, aim.query(@min_cosine), @reach, result[at])
  }

  radius = @radius else @first_radius(aims[0])
  is_whole = not (radius * radius < @reach * @reach)
  var best =
    [Best { distance_squared: if is_whole { @reach * @reach } else { radius * radius } }; lanes]
  is_done = @search_within(aims, edit best) and is_whole

  var hits: [Hit?; lanes] = [none; lanes]
  for at, aim in aims {
    hits[at] = if best[at].hit is none and not is_done {
      @surface.closest(@query(aim), @reach)
    } else {
      best[at].hit
    }
  }

  @adapt(hits)
  hits
}

fn Sweep.first_radius(self, aim: Aim) -> F64 {
  distance = @surface.closest(@query(aim), @reach)?.distance() else 0.0
  min(2.0 * distance + @surface.tree.leaf_width, @reach)
}

// Goes by the quartiles, so that a few far points don't slow the rest down.
fn Sweep.adapt(edit self, hits: [Hit?; lanes]) {
  var distances = [0.0; lanes], count = 0
  for found in hits {
    hit = found else continue
    distances[count] = hit.spot.distance_squared
    count += 1
  }

  if count == 0 { return }
  distances[..count].sort()
  (low, high) = (distances[count / 4].sqrt(), distances[count * 3 / 4].sqrt())
  @radius = min(high + 1.5 * (high - low) + @surface.tree.leaf_width, @reach)
}

// Finds each one's closest triangle within the radius that `best` all start with. Returns false if
// it found none because there was too much to look at.
simd fn Sweep.search_within(edit self, aims: [Aim], edit best: [Best; lanes]) -> Bool {
  proved require aims.size <= lanes and every each in best { identical(each, best[0]) }
  claim @is_like(old self) and @improves(aims, old best, best)
  claim if result {
    every at, aim in aims { is_best(@surface, aim.query(@min_cosine), best[at]) }
  } else {
    identical(best, old best)
  }

  var probes = [Probe.of(@query(aims[0])); lanes]
  for at, aim in aims { probes[at] = Probe.of(@query(aim)) }

  radius = best[0].radius()
  if not @find_twigs(aims, probes, radius) { return false }
  prove every goal: Goal {
    if @is_left(goal, aims, best) {
      goal.is_of(@surface, probes) and goal.target.is_within(radius) and goal.is_in_near(@near)
    }
  }

  // The nearest triangle of the nearest leaf is often the answer, and rules out most of the others.
  @plan_nearest(probes, radius)
  @distances.clear()
  @visit_planned(probes)
  @drop_unchosen(aims, 0)
  @pick_nearest()
  @measure_candidates(aims, edit best)

  // A triangle that could still win is in a leaf that's been visited, or one that's been measured.
  prove every goal: Goal {
    if @is_left(goal, aims, best) {
      goal.is_of(@surface, probes)
        and (goal.is_in_surveys(@surveys, radius) or goal.is_in_rows(@visits, @distances))
    }
  }

  var radii: Row = [0.0; lanes]
  for at in 0..lanes { radii[at] = best[at].radius() }

  visited = @distances.size
  @plan_rest(aims, radii, radius)
  @visit_planned(probes)
  @drop_unchosen(aims, visited)

  // By now each such leaf has been visited.
  prove every goal: Goal {
    if @is_left(goal, aims, best) { goal.is_in_rows(@visits, @distances) }
  }

  @pick_rest(radii)
  @measure_candidates(aims, edit best)
  prove every at, aim in aims {
    every facet: Facet {
      not @is_left(
        Goal {
          target: Target { surface: @surface, query: aim.query(@min_cosine), facet },
          query: at,
        },
        aims,
        best,
      )
    }
  }

  true
}

// The candidates become each visit's nearest triangle, which is taken out of its row.
inline fn Sweep.pick_nearest(edit self) {
  claim @has_own_candidates() and @distances.size == old @distances.size
  claim every goal: Goal {
    if identical(goal.target.surface, @surface) and goal.is_in_rows(@visits, old @distances) {
      goal.is_in_rows(@visits, @distances) or goal.is_in_candidates(@candidates)
    }
  }

  @candidates.clear()
  for at in 0..@distances.size {
    invariant every goal: Goal {
      if identical(goal.target.surface, @surface) and goal.is_in_rows(@visits, old @distances) {
        goal.is_in_rows(@visits, @distances) or goal.is_in_candidates(@candidates)
      }
    }

    lane = search.nearest_lane(@distances[at])
    @distances[at][lane] = F32.infinity()
    @candidates.push(@candidate(@visits[at], lane))
  }
}

// The candidates become all the visits' triangles that may be within their queries' radii.
inline fn Sweep.pick_rest(edit self, radii: Row) {
  claim @has_own_candidates()
  claim every goal: Goal {
    if identical(goal.target.surface, @surface)
        and goal.target.is_within(radii[goal.query])
        and goal.is_in_rows(@visits, @distances) {
      goal.is_in_candidates(@candidates)
    }
  }

  @candidates.clear()
  for at, visit in @visits {
    invariant every goal: Goal {
      if identical(goal.target.surface, @surface)
          and goal.target.is_within(radii[goal.query])
          and goal.is_in_rows(@visits[..at], @distances) {
        goal.is_in_candidates(@candidates)
      }
    }

    var left = search.lanes_within(@distances[at], radii[visit.query])
    while left != 0 {
      invariant every goal: Goal {
        if identical(goal.target.surface, @surface)
            and goal.target.is_within(radii[goal.query])
            and not goal.is_in_candidates(@candidates) {
          not goal.is_in_rows(@visits[..at], @distances) and every lane in 0..lanes {
            if goal.is_in_lane(visit, @distances[at], lane) { has_bit(left, lane) }
          }
        }
      }

      @candidates.push(@candidate(visit, masks.first_set_bit(left)))
      left = masks.clear_first_set_bit(left)
    }
  }
}

// The probes' points, and a box around them.
inline fn spread_of(probes: [Probe; lanes]) -> (Positions, Bounds) {
  claim every lane, probe in probes { identical(result.0.get(lane), probe.point) }
  claim every probe in probes {
    if Bounds.at(probe.point).has(probe.point) { result.1.has(probe.point) }
  }

  var points = Positions {}, around = bounds.empty
  for lane, probe in probes {
    // The box has no NaN, since `joined` keeps its argument's sides unless a point is beyond them.
    invariant around.low == around.low and around.high == around.high

    points.set(lane, probe.point)
    around = Bounds.at(probe.point).joined(around)
  }

  (points, around)
}

// Those of the queries that have to look below a node for the parts that they chose.
inline fn choosers_of(tree: Tree, node: Size, aims: [Aim], queries: u16) -> u16 {
  claim every lane in 0..min(aims.size, lanes) {
    every part: Part {
      if has_bit(u64(queries), lane)
          and tree.lists(node, part)
          and aims[lane].choice.includes(part) {
        has_bit(u64(result), lane)
      }
    }
  }

  masks.bitmask_x16(lane => ((queries >> lane) & 1) != 0 and tree.leads_to(node, aims[lane].choice))
}

inline fn Sweep.find_twigs(edit self, aims: [Aim], probes: [Probe; lanes], radius: F32) -> Bool {
  claim if result {
    every goal: Goal {
      if goal.is_sought(@surface, probes, aims, radius) { goal.is_in_near(@near) }
    }
  }

  (tree, scale) = (@surface.tree, 1.0 / radius)
  (points, around) = spread_of(probes)
  asked = u16((1 << aims.size) - 1)
  is_choosy = aims.any(aim => aim.choice is not :all)
  var survey_count = 0
  @near.clear()
  @branches.clear()
  if not tree.branches.is_empty() { @branches.push(tree.branches.size - 1) }
  while @branches.pop() is some(number) {
    invariant every goal: Goal {
      if goal.is_sought(@surface, probes, aims, radius) {
        goal.is_in_near(@near) or goal.is_in_branches(@branches)
      }
    }

    branch = tree.branches[number]
    var children: u64 =
      branch.used & masks.bitmask_x16(lane => is_near(branch.corners.get(lane), around, scale))
    proof children_are_near(@surface, probes, aims, radius, around, number)
    while children != 0 {
      invariant every goal: Goal {
        if goal.is_sought(@surface, probes, aims, radius) {
          goal.is_in_near(@near) or goal.is_in_branches(@branches) or any lane in 0..lanes {
            has_bit(children, lane) and goal.target.is_below_child(tree.twigs.size + number, lane)
          }
        }
      }

      child = masks.first_set_bit(children)
      children = masks.clear_first_set_bit(children)
      box = branch.corners.get(child)
      var queries =
        asked & masks.bitmask_x16(lane => is_near(box, Bounds.at(points.get(lane)), scale))
      if is_choosy {
        queries = choosers_of(tree, branch.first_child + child, aims, queries)
      }

      prove every goal: Goal {
        if goal.is_sought(@surface, probes, aims, radius)
            and goal.target.is_below_child(tree.twigs.size + number, child) {
          has_bit(u64(queries), goal.query)
        }
      }

      if queries == 0 { continue }
      if branch.first_child >= tree.twigs.size {
        @branches.push(branch.first_child + child - tree.twigs.size)
      } else {
        tree.twigs.prefetch(branch.first_child + child)
        @near.push(Near { twig: u32(branch.first_child + child), queries })
        survey_count += queries.count_ones()
      }
    }

    if survey_count > max_surveys { return false }
  }

  true
}

// Measures each query against its twigs' leaves, and plans a visit to the one whose far side is
// nearest. That passes over a thick leaf, which may have nothing close though the query is in it.
inline fn Sweep.plan_nearest(edit self, probes: [Probe; lanes], radius: F32) {
  claim every goal: Goal {
    if goal.is_of(@surface, probes) and goal.target.is_within(radius) and goal.is_in_near(@near) {
      goal.is_in_surveys(@surveys, radius) or goal.is_in_visits(@visits)
    }
  }

  scale = 1.0 / radius

  // A key sorts as its distance does, and its low bits say which survey and lane it's from.
  place_bits: u32 = max_surveys * lanes - 1
  var keys = [[u32.max_value(); lanes]; lanes]
  @surveys.clear()
  for at, Near { twig, queries } in @near {
    invariant every goal: Goal {
      if goal.is_of(@surface, probes)
          and goal.target.is_within(radius)
          and goal.is_in_near(@near[..at]) {
        goal.is_in_surveys(@surveys, radius)
      }
    }

    shells = @surface.tree.twigs[twig].shells
    var left: u64 = queries
    while left != 0 {
      invariant every goal: Goal {
        if goal.is_of(@surface, probes)
            and goal.target.is_within(radius)
            and goal.is_in_near(@near[..at + 1]) {
          goal.is_in_surveys(@surveys, radius)
            or (has_bit(left, goal.query) and goal.is_in_twig(twig))
        }
      }

      query = masks.first_set_bit(left)
      left = masks.clear_first_set_bit(left)
      distances = search.leaf_distances(@surface.tree.twigs[twig], probes[query], scale)
      first = u32(@surveys.size * lanes)
      for lane in 0..lanes {
        across = squared(shells.gap_across(lane, probes[query].point) * scale)
        key = (across.bits() & ~place_bits) | first | u32(lane)
        keys[query][lane] =
          min(keys[query][lane], if distances[lane] <= 1.0 { key } else { u32.max_value() })
      }

      @surveys.push(Survey { distances, twig, query: u8(query) })
    }
  }

  @visits.clear()
  for row in keys {
    invariant every goal: Goal {
      if goal.is_of(@surface, probes) and goal.target.is_within(radius) and goal.is_in_near(@near) {
        goal.is_in_surveys(@surveys, radius) or goal.is_in_visits(@visits)
      }
    }

    var key = u32.max_value()
    for lane in 0..lanes { key = min(key, row[lane]) }
    if key == u32.max_value() { continue }
    edit survey = @surveys[(key & place_bits) / lanes]
    survey.distances[key % lanes] = F32.infinity()
    @visits.push(Visit {
      leaf: @surface.tree.twigs[survey.twig].leaves[key % lanes],
      query: survey.query,
    })
  }
}

inline fn Sweep.plan_rest(edit self, aims: [Aim], radii: Row, radius: F32) {
  claim (old @visits).is_prefix_of(@visits)
  claim every goal: Goal {
    if identical(goal.target.surface, @surface)
        and goal.is_for(aims)
        and goal.target.is_within(radii[goal.query])
        and goal.is_in_surveys(@surveys, radius) {
      goal.is_in_visits(@visits[old @visits.size..])
    }
  }

  var limits: Row = [0.0; lanes]
  for at in 0..lanes {
    invariant every done in 0..at {
      identical(limits[done], search.scaled_limit(radii[done], 1.0 / radius))
    }

    limits[at] = search.scaled_limit(radii[at], 1.0 / radius)
  }

  for at, survey in @surveys {
    invariant every goal: Goal {
      if identical(goal.target.surface, @surface)
          and goal.is_for(aims)
          and goal.target.is_within(radii[goal.query])
          and goal.is_in_surveys(@surveys[..at], radius) {
        goal.is_in_visits(@visits[old @visits.size..])
      }
    }

    twig = @surface.tree.twigs[survey.twig]
    var left = search.lanes_within(survey.distances, limits[survey.query]) & twig.used
    while left != 0 {
      invariant every goal: Goal {
        if identical(goal.target.surface, @surface)
            and goal.is_for(aims)
            and goal.target.is_within(radii[goal.query])
            and not goal.is_in_visits(@visits[old @visits.size..]) {
          not goal.is_in_surveys(@surveys[..at], radius) and every lane in 0..lanes {
            if goal.is_in_survey(survey, lane, radius) { has_bit(left, lane) }
          }
        }
      }

      lane = masks.first_set_bit(left)
      left = masks.clear_first_set_bit(left)
      visit = Visit { leaf: twig.leaves[lane], query: survey.query }
      chosen = @chosen(visit, aims)
      prove every goal: Goal {
        if identical(goal.target.surface, @surface)
            and goal.is_for(aims)
            and goal.is_in_survey(survey, lane, radius) {
          chosen != 0 and goal.target.passes_leaf(visit.leaf)
        }
      }

      if chosen != 0 { @visits.push(visit) }
    }
  }
}

// Makes the visits that haven't been made. Each step is done for them all before the next, so that
// the memory that it asked for has time to come.
simd fn Sweep.visit_planned(edit self, probes: [Probe; lanes]) {
  claim old @distances.size <= @distances.size == @visits.size
  claim every goal: Goal {
    if goal.is_of(@surface, probes)
        and (goal.is_in_rows(@visits, old @distances)
          or goal.is_in_visits(@visits[old @distances.size..])) {
      goal.is_in_rows(@visits, @distances)
    }
  }

  (tree, positions) = (@surface.tree, @surface.positions)
  visits = @visits[@distances.size..]
  for visit in visits {
    tree.page(visit.leaf).prefetch_leaf(visit.leaf % page_leaves)
  }

  for visit in visits {
    tree.page(visit.leaf).prefetch_corners(visit.leaf % page_leaves, positions)
  }

  // In one loop, each visit's steps would wait for one another for too long.
  @views.grow_to(visits.size, View {})
  for at, Visit { leaf, query } in visits {
    @views[at] =
      tree.page(leaf).packet(leaf % page_leaves, positions).seen_from(probes[query].point)
  }

  spec made = @distances
  for at, view in @views[..visits.size] {
    invariant @distances.size == made.size + at and identical(@distances[..made.size], made[..])
    invariant every done in 0..at {
      identical(@distances[made.size + done], @views[done].least_distances())
    }

    @distances.push(view.least_distances())
  }
}

// Takes the triangles of parts that their queries didn't choose out of the rows from `first` on.
inline fn Sweep.drop_unchosen(edit self, aims: [Aim], first: Size) {
  claim @distances.size == old @distances.size
  claim every goal: Goal {
    if identical(goal.target.surface, @surface)
        and goal.is_for(aims)
        and goal.is_in_rows(@visits, old @distances) {
      goal.is_in_rows(@visits, @distances)
    }
  }

  if aims.all(aim => aim.choice is :all) { return }
  for at in first..@distances.size {
    @distances[at] = search.only_among(@chosen(@visits[at], aims), @distances[at])
  }
}

// A bit for each of a visit's triangles that's in a part that its query chose.
inline fn Sweep.chosen(self, visit: Visit, aims: [Aim]) -> u64 {
  @surface.tree.page(visit.leaf).chosen(visit.leaf % page_leaves, aims[visit.query].choice)
}

inline fn Sweep.candidate(self, visit: Visit, lane: Int) -> Candidate {
  claim @surface.tree.holds(result.facet)

  Candidate {
    facet: @surface.tree.page(visit.leaf).facet(visit.leaf % page_leaves, lane),
    query: visit.query,
  }
}

// Measures the candidates exactly, with one in each lane.
simd fn Sweep.measure_candidates(edit self, aims: [Aim], edit best: [Best; lanes]) {
  proved require aims.size <= lanes and @has_own_candidates()
  claim @is_like(old self) and @improves(aims, old best, best)
  claim every each in old @candidates { @is_measured(each, aims, best) }

  simd512.enable()
  count = @candidates.size
  @candidates.grow_to(count.round_up(lanes), @candidates.last() else return)
  for first in 0..count by lanes {
    // No candidate in an earlier group beats its query's best, which only gets better.
    invariant @improves(aims, old best, best)
      and every done in 0..min(first, count) { @is_measured(@candidates[done], aims, best) }

    group = @candidates[first..first + lanes]
    measured = @measure(group, aims)
    var left = measured.accepted
    while left != 0 {
      invariant every done in 0..first { @is_measured(@candidates[done], aims, best) }
      invariant every lane in 0..64 {
        if has_bit(left, lane) { lane < lanes and has_bit(measured.accepted, lane) }
      }

      invariant every lane in 0..lanes {
        has_bit(left, lane) or @is_measured(group[lane], aims, best)
      }

      lane = masks.first_set_bit(left)
      left = masks.clear_first_set_bit(left)
      if lane >= count - first { break }
      Candidate { facet, query } = group[lane]
      hit = Hit { facet, spot: measured.spot(lane) }
      prove @surface.answers(aims[query].query(@min_cosine), hit)
      best[query].offer(hit)
      prove @is_measured(group[lane], aims, best)
    }
  }
}

// Each lane's closest point, and a bit for each lane whose triangle its query accepts.
data Measured {
  b_shares: [F64; lanes],
  c_shares: [F64; lanes],
  distances: [F64; lanes],
  accepted: u64,
}

inline fn Measured.spot(self, lane: Lane) -> Spot {
  Spot { b_share: @b_shares[lane], c_share: @c_shares[lane], distance_squared: @distances[lane] }
}

inline fn Sweep.measure(self, group: [Candidate], aims: [Aim]) -> Measured {
  require group.size == lanes
  claim every lane in lanes..64 { not has_bit(result.accepted, lane) }
  claim every lane, each in group {
    triangle = @surface.positions.placed(each.facet.corners)
    each.query < aims.size
      and identical(result.spot(lane), triangle.closest_to(aims[each.query].point.to_f64()))
      and has_bit(result.accepted, lane)
        == aims[each.query].query(@min_cosine).accepts(triangle, each.facet.part)
  }

  packet = @surface.positions.packet((lane, k) => group[lane].facet.corners[k])
  var points = Positions {}, x = [0.0; lanes], y = [0.0; lanes], z = [0.0; lanes]
  for lane in 0..lanes {
    invariant every done in 0..lane {
      group[done].query < aims.size and identical(aims[group[done].query], Aim {
        point: points.get(done),
        normal: vec3(x[done], y[done], z[done]),
        choice: aims[group[done].query].choice,
      })
    }

    Aim { point, normal, .. } = aims[group[lane].query]
    points.set(lane, point)
    (x[lane], y[lane], z[lane]) = (normal.x, normal.y, normal.z)
  }

  var b_shares = [0.0; lanes], c_shares = [0.0; lanes], distances = [0.0; lanes]
  for lane in 0..lanes {
    invariant every done in 0..lane {
      identical(
        Spot {
          b_share: b_shares[done],
          c_share: c_shares[done],
          distance_squared: distances[done],
        },
        packet.triangle(done).closest_to(points.get(done).to_f64()),
      )
    }

    spot = packet.triangle(lane).closest_to(points.get(lane).to_f64())
    (b_shares[lane], c_shares[lane], distances[lane]) =
      (spot.b_share, spot.c_share, spot.distance_squared)
  }

  facing = masks.bitmask_x16(lane => {
    packet.triangle(lane)
      .faces(Cone { normal: vec3(x[lane], y[lane], z[lane]), min_cosine: @min_cosine })
  })

  chosen = masks.bitmask_x16(lane => aims[group[lane].query].choice.has(group[lane].facet.part))
  Measured { b_shares, c_shares, distances, accepted: facing & chosen }
}
