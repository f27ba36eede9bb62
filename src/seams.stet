// Gives the vertices in one spot the same weights, so that the mesh can't open there.
import parallel
import ./matching { Match }
import ./points { Points }
import ./simplified { Simplified }
import ./transfer { Finished }

// `sources` has, for each site, the vertex whose weights all of its vertices get. `corners` are the
// original's positions.
pub fn close(
  to: Simplified,
  finished: [Finished],
  sources: [u32],
  matches: [Match],
  corners: Points,
) -> List<Finished> {
  parallel.filled_by(finished.size, at => {
    source = sources[to.sites[at]]
    own = finished[at]
    Finished { skin, lost_share, .. } = finished[source]

    // Weights from a surface that faces the other way never pass for a direct transfer.
    is_filled = own.origin is :direct(_)
      and not skin.moves_like(own.skin)
      and faces_away(matches[source], corners, to, at)
    Finished {
      origin: if is_filled { :filled(:faces_away) } else { own.origin },
      color: own.color,
      skin,
      lost_share,
    }
  })
}

// Whether a match's triangle is turned more than 90 degrees from a vertex's normal.
fn faces_away(source: Match, corners: Points, to: Simplified, vertex: Size) -> Bool {
  :found(hit) = source else panic("a site with a direct transfer takes from one")
  normal = to.normal(vertex) else panic("a direct transfer has a normal")
  corners.triangle(hit.facet.corners).normal().dot(normal) < 0.0
}
