// Carries the original's detail to each vertex of the simplified mesh.
import parallel
import ./detail { Detail }
import ./bounds { Curve }
import ./fill
import ./original { Original }
import ./packet { lanes }
import ./search { Hit, Query, Surface }
import ./simplified { Simplified }
import ./skin { BoneLimit, Skin }
import ./triangle { Cone, Position, Triangle, Vector }
import ./sweep { Sweep }
import ./tree { Tree }

pub type Distance = F64 where it > 0.0, "has to be above 0"
pub type Degrees = F64 where 0.0 < it <= 90.0, "has to be above 0, and at most 90"

pub data Limits { bones: BoneLimit, distance: Distance?, degrees: Degrees }

// The distance limit if none is given, as a share of the original's diagonal.
const default_reach = 0.02

// Why a vertex has no direct transfer.
pub type Doubt = no_normal | too_far | faces_away | excluded

pub type Origin = direct(distance: F64) | filled(Doubt) | detached(Doubt)

pub data Finished {
  origin: Origin,
  color: [u8; 4],
  skin: Skin,
  lost_share: F64,  // How much of the blend's weight was on bones that were dropped.
}

// Not one vertex is within `reach` of a compatible surface, so there's nothing to fill from.
pub data NothingMatched { reach: F64 }

type Match = found(distance: F64, Detail) | doubtful(Doubt)

pub fn run(from: Original, to: Simplified, limits: Limits) -> List<Finished> {
  claim if succeeds { result.size == to.vertices.size }
  claim if succeeds {
    every vertex in result { vertex.skin.weights.size <= limits.bones }
  }

  allowed = Tree.of(from.positions, from.allowed)
  excluded = Tree.of(from.positions, from.excluded)
  surfaces = Surfaces.new(from.positions, allowed, excluded, limits)
  matches = surfaces.match_all(from, to)

  known = parallel.map(to.sites, site => closest_detail(site.vertices, matches))
  if known.all(detail => detail is none) { fail NothingMatched { reach: surfaces.reach } }

  filled = fill.from_neighbors(to.sites, known)
  parallel.filled_by(to.vertices.size, at => {
    site = to.vertices[at].site
    finish(matches[at], filled.details[site], filled.is_detached[site], limits.bones)
  })
}

data Surfaces { allowed: Surface, excluded: Surface, reach: F64, min_cosine: F64 }

fn Surfaces.new(positions: [Position], allowed: Tree, excluded: Tree, limits: Limits) -> Surfaces {
  Surfaces {
    allowed: Surface { tree: allowed, positions },
    excluded: Surface { tree: excluded, positions },
    reach: limits.distance else (default_reach * allowed.bounds.size().length()),
    min_cosine: limits.degrees.to_radians().cos(),
  }
}

fn Surfaces.match_all(self, from: Original, to: Simplified) -> List<Match> {
  curve = Curve.through(@allowed.tree.bounds)
  var order = List.filled_by(to.vertices.size, at => (curve.code(to.position(at).to_f64()), at))
  order.retain(((_, at)) => to.vertices[at].normal is not none)
  parallel.sort_by_int(edit order, ((code, _)) => code)
  found = parallel.map(order.chunks(1024).list(), run => {
    var sweep = Sweep.new(@allowed, @reach), matches = List<Match>()
    for group in run.chunks(lanes) {
      queries = group.map(((_, at)) => Query {
        point: to.position(at),
        cone: to.vertices[at].normal.map(normal => Cone { normal, min_cosine: @min_cosine }),
      })

      hits = sweep.closest(queries)
      for at, query in queries { matches.push(@match_for(from, query, hits[at])) }
    }

    matches
  })

  var matches = List<Match>.filled(to.vertices.size, :doubtful(:no_normal))
  for at, one in take found.flatten() { matches[order[at].1] = one }
  matches
}

fn Surfaces.match_for(self, from: Original, query: Query, closest: Hit?) -> Match {
  cone = query.cone else return :doubtful(:no_normal)
  hit = closest else return :doubtful(@doubt_at(query.point))

  // This asks the corners that are about to be blended, and not the search's copy of them.
  if not Triangle.at(from.positions, hit.corners).faces(cone) {
    panic("the search returned a triangle that faces away")
  }

  :found(hit.spot.distance_squared.sqrt(), from.detail_at(hit))
}

// Blames the closest surface within reach, if there is one.
fn Surfaces.doubt_at(self, point: Position) -> Doubt {
  query = Query { point, cone: none }
  prop = @excluded.closest(query, @reach) else {
    return if @allowed.has_any_within(point, @reach) { :faces_away } else { :too_far }
  }

  // An allowed surface that's much farther than the excluded one can't take the blame.
  reach = min(@reach, 1.01 * prop.spot.distance_squared.sqrt())
  turned = @allowed.closest(query, reach) else return :excluded
  distance = turned.spot.distance_squared.sqrt()
  if prop.spot.distance_squared <= distance * distance { :excluded } else { :faces_away }
}

// A site's best direct transfer stands for it when other vertices are filled.
fn closest_detail(vertices: [Size], matches: [Match]) -> Detail? {
  closest = try vertices.min_by(at => {
    if matches[at] is :found(distance, _) { distance } else { F64.infinity() }
  })

  if matches[closest] is :found(_, detail) { detail } else { none }
}

fn finish(own: Match, at_site: Detail, is_detached: Bool, limit: BoneLimit) -> Finished {
  claim result.skin.weights.size <= limit

  // A vertex that was filled in never passes for a direct transfer.
  claim (result.origin is :direct(_)) == (own is :found(_, _))

  match own {
    :found(distance, detail) => Finished.of(:direct(distance), detail, limit)
    :doubtful(doubt) if is_detached => Finished.of(:detached(doubt), at_site, limit)
    :doubtful(doubt) => Finished.of(:filled(doubt), at_site, limit)
  }
}

fn Finished.of(origin: Origin, detail: Detail, limit: BoneLimit) -> Finished {
  skin = detail.skin(limit)
  Finished { origin, color: detail.rounded_color(), lost_share: detail.share_lost_in(skin), skin }
}
