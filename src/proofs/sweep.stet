// Follows one triangle through the steps of a sweep, for one of its queries. Until it has been
// measured or beaten, it's always in one of the sweep's lists.
part of sweep

data Goal { target: Target, query: Lane }

// It's for one of these probes, on this surface.
spec fn Goal.is_of(self, surface: Surface, probes: [Probe; lanes]) -> Bool {
  identical(@target.surface, surface) and identical(Probe.of(@target.query), probes[@query])
}

// It's for one of these aims, and in a part that that one may take from.
spec fn Goal.is_for(self, aims: [Aim]) -> Bool {
  @query < aims.size and aims[@query].choice.includes(@target.facet.part)
}

spec fn Goal.is_in_branches(self, branches: [Size]) -> Bool {
  any number in branches { @target.is_below(@target.surface.tree.twigs.size + number) }
}

spec fn Goal.is_in_twig(self, twig: Int) -> Bool {
  any lane in 0..lanes { @target.passes_twig(twig, lane) }
}

spec fn Goal.is_in_near(self, near: [Near]) -> Bool {
  any each in near {
    has_bit(u64(each.queries), @query) and @is_in_twig(each.twig)
  }
}

spec fn Goal.is_in_survey(self, survey: Survey, lane: Lane, radius: F32) -> Bool {
  survey.query == @query
    and @target.passes_twig(survey.twig, lane)
    and @target.passes(survey.distances[lane], radius)
}

spec fn Goal.is_in_surveys(self, surveys: [Survey], radius: F32) -> Bool {
  any survey in surveys {
    any lane in 0..lanes { @is_in_survey(survey, lane, radius) }
  }
}

spec fn Goal.is_in_visits(self, visits: [Visit]) -> Bool {
  any visit in visits { visit.query == @query and @target.passes_leaf(visit.leaf) }
}

spec fn Goal.is_in_lane(self, visit: Visit, distances: Row, lane: Lane) -> Bool {
  visit.query == @query and @target.passes_lane(visit.leaf, lane, distances[lane])
}

// It's in a visit that has been made.
spec fn Goal.is_in_rows(self, visits: [Visit], distances: [Row]) -> Bool {
  any at in 0..min(visits.size, distances.size) {
    any lane in 0..lanes { @is_in_lane(visits[at], distances[at], lane) }
  }
}

spec fn Goal.is_in_candidates(self, candidates: [Candidate]) -> Bool {
  any each in candidates { each.query == @query and each.facet == @target.facet }
}

// The bounds let it through, and it's still better than its query's best.
spec fn Sweep.is_left(self, goal: Goal, aims: [Aim], best: [Best; lanes]) -> Bool {
  goal.query < aims.size
    and identical(goal.target.surface, @surface)
    and identical(goal.target.query, aims[goal.query].query(@min_cosine))
    and goal.target.is_reached()
    and goal.target.beats(best[goal.query])
}

// The walk of the tree has to come to it.
spec fn Goal.is_sought(
  self,
  surface: Surface,
  probes: [Probe; lanes],
  aims: [Aim],
  radius: F32,
) -> Bool {
  @is_of(surface, probes) and @is_for(aims) and @target.is_within(radius) and @target.is_reached()
}

spec fn Sweep.is_measured(self, candidate: Candidate, aims: [Aim], best: [Best; lanes]) -> Bool {
  candidate.query < min(aims.size, lanes)
    and not Target {
      surface: @surface,
      query: aims[candidate.query].query(@min_cosine),
      facet: candidate.facet,
    }.beats(best[candidate.query])
}

// A child that leads to a goal passes both of the walk's tests.
proof fn children_are_near(
  surface: Surface,
  probes: [Probe; lanes],
  aims: [Aim],
  radius: F32,
  around: Bounds,
  number: Size,
) {
  require number < surface.tree.branches.size
  require every probe in probes {
    if Bounds.at(probe.point).has(probe.point) { around.has(probe.point) }
  }

  spec twigs = surface.tree.twigs.size
  spec branch = surface.tree.branches[number]
  claim every goal: Goal {
    every lane in 0..lanes {
      if goal.is_sought(surface, probes, aims, radius)
          and goal.target.is_below_child(twigs + number, lane) {
        has_bit(u64(branch.used), lane)
          and pruning.are_near(branch.corners.get(lane), around, radius)
          and pruning.are_near(
            branch.corners.get(lane),
            Bounds.at(probes[goal.query].point),
            radius,
          )
          and surface.tree.lists(branch.first_child + lane, goal.target.facet.part)
          and if branch.first_child < twigs {
            goal.is_in_twig(branch.first_child + lane)
          } else {
            goal.target.is_below(branch.first_child + lane)
          }
      }
    }
  }

  prove every goal: Goal {
    every node in 0..goal.target.surface.tree.twigs.size {
      if goal.target.is_below(node) { goal.is_in_twig(node) }
    }
  }

  prove every target: Target {
    every node: Int {
      if target.is_below(node) { target.surface.tree.lists(node, target.facet.part) }
    }
  }
}
