// Carries the original's detail to each vertex of the simplified mesh.
import ./findings { Findings }
import ./finish { Finished, reports }
import ./matching { Match }
import ./original { Original, Shape }
import ./seams
import ./simplified { Simplified }
import ./skin { BoneLimit }

pub type Distance = F64 where it > 0.0, "has to be above 0"
pub type Degrees = F64 where 0.0 < it <= 90.0, "has to be above 0, and at most 90"

pub data Limits { bones: BoneLimit, distance: Distance?, degrees: Degrees }

// The distance limit if none is given, as a share of the original's diagonal.
const default_reach = 0.02

fn Limits.reach(self, shape: Shape) -> F64 {
  @distance else (default_reach * shape.allowed.bounds.size().length())
}

// Not one vertex is within `reach` of a compatible surface, so there's nothing to fill from.
pub data NothingMatched { reach: F64 }

pub fn run(
  take from: Original,
  to: Simplified,
  limits: Limits,
  closes_seams: Bool = false,
) -> List<Finished> {
  claim if succeeds { result.size == to.size() }
  claim if succeeds {
    every vertex in result { vertex.skin.count <= limits.bones }
  }

  // A seam that's been closed can't open.
  claim if succeeds and closes_seams {
    every at, vertex in result {
      every other, twin in result {
        if to.sites[at] == to.sites[other] { identical(vertex.skin, twin.skin) }
      }
    }
  }

  // Each vertex reports a verdict on that very vertex, unless closing its seam filled it in.
  claim if succeeds {
    every at, vertex in result {
      any own: Match {
        (reports(vertex, own)
            or (closes_seams and own is :found(_) and vertex.origin is :filled(:faces_away)))
          and matching.is_verdict_on(
            to,
            at,
            own,
            from.shape.surface(),
            limits.reach(from.shape),
            limits.degrees,
          )
      }
    }
  }

  if not closes_seams { return with_open_seams(from, to, limits).0 }

  // The search frees the original's shape, but closing needs to know which way its triangles face.
  original_positions = copy from.shape.positions
  (finished, found) = with_open_seams(from, to, limits)
  seams.close(to, finished, found, original_positions)
}

fn with_open_seams(
  take from: Original,
  to: Simplified,
  limits: Limits,
) -> (List<Finished>, Findings) {
  claim if succeeds {
    result.0.size == to.size() and result.1.matches.size == to.size()
  }

  claim if succeeds {
    every at, vertex in result.0 {
      own = result.1.matches[at]
      vertex.skin.count <= limits.bones
        and reports(vertex, own)
        and matching.is_verdict_on(
          to,
          at,
          own,
          from.shape.surface(),
          limits.reach(from.shape),
          limits.degrees,
        )
    }
  }

  Original { shape, stored, .. } = take from
  reach = limits.reach(shape)
  vertex_count = shape.positions.size()
  found = Findings.of(to, matching.match_all(shape, to, reach, limits.degrees))
  palette = stored.palette(found.corners_hit(vertex_count))
  if not found.has_any_hit() { fail NothingMatched { reach } }

  finished = finish.every_vertex(to, found, palette, limits.bones)
  (finished, found)
}
