// Gives the vertices in one spot the same weights, so that the mesh can't open there.
import parallel
import ./findings { Findings }
import ./finish { Finished }
import ./matching { Match }
import ./points { Points }
import ./simplified { Simplified }
import ./skin { Skin }
import ./triangle { Triangle, Vector }

spec fn is_kept(before: Skin, after: Skin) -> Bool {
  every weight in after.weights() { before.weights().has(weight) }
}

spec fn is_behind(triangle: Triangle, normal: Vector) -> Bool {
  (triangle.b - triangle.a).cross(triangle.c - triangle.a).dot(normal) < 0.0
}

// All of a site's vertices get the weights of its stand-in.
pub fn close(
  to: Simplified,
  finished: [Finished],
  found: Findings,
  original_positions: Points,
) -> List<Finished> {
  claim result.size == finished.size

  // Each vertex keeps its color, and takes its stand-in's weights and what they lost.
  claim every at, vertex in result {
    stand_in = finished[found.stand_ins[to.sites[at]]]
    vertex.color == finished[at].color
      and identical(vertex.skin, stand_in.skin)
      and identical(vertex.lost_share, stand_in.lost_share)
  }

  // Its origin stays, unless it was direct and its weights have changed.
  claim every at, vertex in result {
    identical(vertex.origin, finished[at].origin)
      or (finished[at].origin is :direct(_)
        and vertex.origin is :filled(:faces_away)
        and not is_kept(finished[at].skin, vertex.skin))
  }

  // One that's still direct has its own weights, or those of a triangle that isn't turned away.
  claim every at, vertex in result {
    if vertex.origin is :direct(_) and not is_kept(finished[at].skin, vertex.skin) {
      found.matches[found.stand_ins[to.sites[at]]] is :found(hit)
        and to.normal(at) is some(normal)
        and not is_behind(original_positions.placed(hit.facet.corners), normal)
    }
  }

  parallel.filled_by(finished.size, at => {
    stand_in = found.stand_ins[to.sites[at]]
    own = finished[at]
    Finished { skin, lost_share, .. } = finished[stand_in]

    // Weights from a surface that faces the other way never pass for a direct transfer.
    is_filled = own.origin is :direct(_)
      and not skin.moves_like(own.skin)
      and faces_away(found.matches[stand_in], original_positions, to, at)
    Finished {
      origin: if is_filled { :filled(:faces_away) } else { own.origin },
      color: own.color,
      skin,
      lost_share,
    }
  })
}

// Whether a match's triangle is turned more than 90 degrees from a vertex's normal.
fn faces_away(taken: Match, original_positions: Points, to: Simplified, vertex: Size) -> Bool {
  :found(hit) = taken else panic("a site with a direct transfer takes from one")
  normal = to.normal(vertex) else panic("a direct transfer has a normal")
  original_positions.triangle(hit.facet.corners).normal().dot(normal) < 0.0
}
