// Carries the original's detail to each vertex of the simplified mesh.
import parallel
import ./detail { Detail }
import ./detail { Detail }
import ./fill
import ./matching { Doubt, Match }
import ./original { Original }
import ./palette { Palette }
import ./row_set { RowSet }
import ./simplified { Simplified }
import ./skin { BoneLimit, Skin }

pub type Distance = F64 where it > 0.0, "has to be above 0"
pub type Degrees = F64 where 0.0 < it <= 90.0, "has to be above 0, and at most 90"

pub data Limits { bones: BoneLimit, distance: Distance?, degrees: Degrees }

// The distance limit if none is given, as a share of the original's diagonal.
const default_reach = 0.02

pub type Origin = direct(distance: F64) | filled(Doubt) | detached(Doubt)

pub data Finished {
  origin: Origin,
  color: [u8; 4],
  skin: Skin,
  lost_share: F64,  // How much of the blend's weight was on bones that were dropped.
}

// Not one vertex is within `reach` of a compatible surface, so there's nothing to fill from.
pub data NothingMatched { reach: F64 }

pub fn run(take from: Original, to: Simplified, limits: Limits) -> List<Finished> {
  claim if succeeds { result.size == to.vertices.size }
  claim if succeeds {
    every vertex in result { vertex.skin.weights.size <= limits.bones }
  }

  Original { shape, stored } = take from
  reach = limits.distance else (default_reach * shape.allowed.bounds.size().length())
  vertex_count = shape.positions.size
  matches = matching.match_all(shape, to, reach, limits.degrees)
  palette = stored.palette(corners_of(matches, vertex_count))

  known = parallel.map(to.sites, site => closest_detail(site.vertices, matches, palette))
  if known.all(detail => detail is none) { fail NothingMatched { reach } }

  filled = fill.from_neighbors(to.sites, known)
  parallel.filled_by(to.vertices.size, at => {
    site = to.vertices[at].site
    finish(matches[at], palette, filled.details[site], filled.is_detached[site], limits.bones)
  })
}

fn corners_of(matches: [Match], vertex_count: Size) -> RowSet {
  var bits = List.filled(vertex_count.ceil_div(64), u64(0))
  for own in matches {
    :found(hit) = own else continue
    for corner in hit.corners { bits[corner / 64] |= u64(1) << (corner % 64) }
  }

  RowSet.of_bits(bits)
}

// A site's best direct transfer stands for it when other vertices are filled.
fn closest_detail(vertices: [Size], matches: [Match], palette: Palette) -> Detail? {
  closest = try vertices.min_by(at => {
    if matches[at] is :found(hit) { hit.spot.distance_squared.sqrt() } else { F64.infinity() }
  })

  if matches[closest] is :found(hit) { palette.detail_at(hit) } else { none }
}

fn finish(
  own: Match,
  palette: Palette,
  at_site: Detail,
  is_detached: Bool,
  limit: BoneLimit,
) -> Finished {
  claim result.skin.weights.size <= limit

  // A vertex that was filled in never passes for a direct transfer.
  claim (result.origin is :direct(_)) == (own is :found(_))

  match own {
    :found(hit) =>
      Finished.of(:direct(hit.spot.distance_squared.sqrt()), palette.detail_at(hit), limit)
    :doubtful(doubt) if is_detached => Finished.of(:detached(doubt), at_site, limit)
    :doubtful(doubt) => Finished.of(:filled(doubt), at_site, limit)
  }
}

fn Finished.of(origin: Origin, detail: Detail, limit: BoneLimit) -> Finished {
  skin = detail.skin(limit)
  Finished { origin, color: detail.rounded_color(), lost_share: detail.share_lost_in(skin), skin }
}
