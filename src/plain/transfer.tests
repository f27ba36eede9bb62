// The plain way to transfer and fill, which tests every triangle for every vertex.
import /src/triangle { Cone, Corners, Position, Triangle, Vector }
import ./blending { BoneLimit, Detail, Skin }
import ./meshes { Hit, Original, Simplified, Site, triangle_at }
import ./parts { Pair, Pairing }

pub type Distance = F64 where it > 0.0, "has to be above 0"
pub type Degrees = F64 where 0.0 < it <= 90.0, "has to be above 0, and at most 90"

pub data Limits { bones: BoneLimit, distance: Distance?, degrees: Degrees }

// The distance limit if none is given, as a share of the original's diagonal.
const default_reach = 0.02

// Why a vertex has no direct transfer.
pub type Doubt = no_normal | too_far | faces_away | excluded | other_part

pub type Origin = direct(distance: F64) | filled(Doubt) | detached(Doubt)

pub data Finished {
  origin: Origin,
  color: [u8; 4],
  skin: Skin,
  lost_share: F64,  // How much of the blend's weight was on bones that were dropped.
}

// Not one vertex is within `reach` of a compatible surface, so there's nothing to fill from.
pub data NothingMatched { reach: F64 }

// A direct transfer, and the part and the triangle that it came from.
data Known { detail: Detail, part: Int, triangle: Triangle }

type Match = found(distance: F64, Known) | doubtful(Doubt)

pub fn run(
  from: Original,
  to: Simplified,
  limits: Limits,
  pairing: Pairing?,
  closes_seams: Bool,
) -> List<Finished> {
  surfaces = Surfaces.new(from, limits, pairing is not none)
  pairs = pairing?.pairs else []
  matches = List.filled_by(to.vertices.size, at => {
    surfaces.match_for(from, to.position(at).to_f64(), to.vertices[at].normal, part => {
      parts.may_take(pairs, to.sites[to.vertices[at].site].parts, part)
    })
  })

  known = to.sites.map(site => closest_detail(site.vertices, matches))
  if known.all(detail => detail is none) { fail NothingMatched { reach: surfaces.reach } }

  filled = from_neighbors(to.sites, known, pairs)
  List.filled_by(to.vertices.size, at => {
    site = to.vertices[at].site
    own = finish(matches[at], filled.details[site], filled.is_detached[site], limits.bones)
    if not closes_seams { return own }
    closest = known[site] else return own
    with_weights_of(closest, own, to.vertices[at].normal, limits.bones)
  })
}

// A vertex keeps its color. It's no longer direct if it gets other weights from the other side.
fn with_weights_of(source: Known, own: Finished, normal: Vector?, limit: BoneLimit) -> Finished {
  var closed = Finished { ..Finished.of(own.origin, source.detail, limit), color: own.color }
  if own.origin is :direct(_)
      and normal is some(facing)
      and source.triangle.normal().dot(facing) < 0.0
      and Set.of(closed.skin.weights) != Set.of(own.skin.weights) {
    closed.origin = :filled(:faces_away)
  }

  closed
}

pub data Soup { positions: List<Position>, triangles: List<Corners> }

// A tie goes to the triangle with the lowest vertex numbers.
pub fn Soup.closest(self, point: Vector, cone: Cone?, reach: F64) -> Hit? {
  var best: Hit? = none
  for corners in @triangles {
    triangle = triangle_at(@positions, corners)
    if cone is some(wanted) and not triangle.faces(wanted) { continue }
    spot = triangle.closest_to(point)
    if spot.distance_squared > reach * reach { continue }
    hit = Hit { corners, spot }
    if best is some(known) and rank_of(known, 0) <= rank_of(hit, 0) { continue }
    best = hit
  }

  best
}

// The least is the source.
fn rank_of(hit: Hit, part: Int) -> (F64, List<u32>, Int, Corners) {
  (hit.spot.distance_squared, hit.corners.sorted(), part, hit.corners)
}

fn diagonal(from: Original) -> F64 {
  var low = from.positions[from.allowed[0][0]], high = low
  for corners in from.allowed {
    for at in corners {
      (low, high) = (low.min(from.positions[at]), high.max(from.positions[at]))
    }
  }

  (high.to_f64() - low.to_f64()).length()
}

data Surfaces {
  allowed: List<(Int, Soup)>,  // One for each part, in order.
  excluded: Soup,
  reach: F64,
  min_cosine: F64,
  has_parts: Bool,
}

fn Surfaces.new(from: Original, limits: Limits, has_parts: Bool) -> Surfaces {
  allowed = Set.of(from.allowed_parts).keys().sorted().map(part => {
    var soup = Soup { positions: from.positions, triangles: [] }
    for at, corners in from.allowed {
      if from.allowed_parts[at] == part { soup.triangles.push(corners) }
    }

    (part, soup)
  })

  Surfaces {
    allowed,
    excluded: Soup { positions: from.positions, triangles: from.excluded },
    reach: limits.distance else (default_reach * diagonal(from)),
    min_cosine: min(limits.degrees + 0.0005, 89.999_99).to_radians().cos(),
    has_parts,
  }
}

// The closest allowed triangle in the parts that are wanted, and its part.
fn Surfaces.closest(self, point: Vector, cone: Cone?, is_wanted: fn(Int) -> Bool) -> (Hit, Int)? {
  found = @allowed.filter_map(((part, soup)) => {
    if is_wanted(part) { soup.closest(point, cone, @reach).map(hit => (hit, part)) } else { none }
  })

  copy found.min_by(((hit, part)) => rank_of(hit, part))
}

fn Surfaces.match_for(
  self,
  from: Original,
  point: Vector,
  normal: Vector?,
  may_take: fn(Int) -> Bool,
) -> Match {
  cone = Cone { normal: normal else return :doubtful(:no_normal), min_cosine: @min_cosine }
  (hit, part) = @closest(point, cone, may_take)
    else return :doubtful(if @has_parts { @doubt_among(point, may_take) } else { @doubt_at(point) })

  // This asks the corners that are about to be blended, and not the search's copy of them.
  triangle = triangle_at(from.positions, hit.corners)
  if not triangle.faces(cone) { panic("the search returned a triangle that faces away") }

  :found(hit.spot.distance_squared.sqrt(), Known { detail: from.detail_at(hit), part, triangle })
}

// Blames the closest surface within reach, if there is one. A tie goes to an excluded one.
fn Surfaces.doubt_at(self, point: Vector) -> Doubt {
  turned = @closest(point, none, _ => true)?.0
  if @excluded.closest(point, none, @reach) is some(prop)
      and turned?.spot.distance_squared == prop.spot.distance_squared {
    return :excluded
  }

  reach = turned.map(hit => hit.spot.distance_squared.sqrt()) else @reach
  if @excluded.closest(point, none, reach) is not none { return :excluded }
  if turned is none { :too_far } else { :faces_away }
}

// The same with parts. Of surfaces that are as close, the first that's listed takes the blame.
fn Surfaces.doubt_among(self, point: Vector, may_take: fn(Int) -> Bool) -> Doubt {
  suspects: List<(Doubt, Hit?)> = [
    (:excluded, @excluded.closest(point, none, @reach)),
    (:other_part, @closest(point, none, part => not may_take(part))?.0),
    (:faces_away, @closest(point, none, may_take)?.0),
  ]

  in_reach = suspects.filter_map(((doubt, hit)) => hit.map(it => (doubt, it.spot.distance_squared)))
  in_reach.sorted_by(suspect => suspect.1).first()?.0 else :too_far
}

// A site's best direct transfer stands for it when other vertices are filled.
fn closest_detail(vertices: [Size], matches: [Match]) -> Known? {
  closest = try vertices.min_by(at => {
    if matches[at] is :found(distance, _) { distance } else { F64.infinity() }
  })

  if matches[closest] is :found(_, known) { known } else { none }
}

fn finish(own: Match, at_site: Detail, is_detached: Bool, limit: BoneLimit) -> Finished {
  match own {
    :found(distance, known) => Finished.of(:direct(distance), known.detail, limit)
    :doubtful(doubt) if is_detached => Finished.of(:detached(doubt), at_site, limit)
    :doubtful(doubt) => Finished.of(:filled(doubt), at_site, limit)
  }
}

fn Finished.of(origin: Origin, detail: Detail, limit: BoneLimit) -> Finished {
  skin = detail.skin(limit)
  Finished { origin, color: detail.rounded_color(), lost_share: detail.share_lost_in(skin), skin }
}

const smoothing_passes = 32

// Far more than a console keeps. Without a limit, every bone around a hole would reach all of it.
const max_influences = 16

pub data Filled {
  details: List<Detail>,
  is_detached: List<Bool>,  // No path of edges leads from the site to one that was known.
}

// `known` has an entry for each site, and those that aren't none are kept as they are.
fn from_neighbors(sites: [Site], known: [Known?], pairs: [Pair]) -> Filled {
  require known.size == sites.size
  require known.any(detail => detail is not none)

  var details = known.map(each => each?.detail), gaps = List<Size>(), anchors = List<Size>()
  for at, detail in details {
    if detail is none { gaps.push(at) } else { anchors.push(at) }
  }

  spread_inward(sites, anchors, edit details)
  is_detached = details.map(detail => detail is none)
  if is_detached.has(true) { copy_closest(sites, anchors, known, pairs, edit details) }

  // Each ring only saw the one outside it, which leaves a crease where two sides meet.
  gaps.retain(at => not is_detached[at])
  for _ in 0..smoothing_passes { average_at(gaps, sites, edit details) }

  var filled = List<Detail>()
  for detail in take details { filled.push(detail else panic("every site has been filled")) }
  Filled { details: filled, is_detached }
}

// Fills one ring of sites at a time, starting next to the anchors.
fn spread_inward(sites: [Site], anchors: [Size], edit details: [Detail?]) {
  var is_reached = details.map(detail => detail is not none), ring = copy anchors
  while not ring.is_empty() {
    var next = List<Size>()
    for at in ring {
      for neighbor in sites[at].neighbors {
        if not replace(edit is_reached[neighbor], true) { next.push(neighbor) }
      }
    }

    average_at(next, sites, edit details)
    ring = next
  }
}

// A loose piece, such as a button, has no neighbors but the anchors that are near it in space.
fn copy_closest(
  sites: [Site],
  anchors: [Size],
  known: [Known?],
  pairs: [Pair],
  edit details: [Detail?],
) {
  positions = sites.map(site => site.position)
  copies = List.filled_by(sites.size, at => {
    if details[at] is not none { return none }
    suitable = anchors.filter(anchor => {
      known[anchor] is some(source) and parts.may_take(pairs, sites[at].parts, source.part)
    })

    points = (if suitable.is_empty() { anchors } else { suitable }).map(anchor => [u32(anchor); 3])
    Soup { positions, triangles: points }.closest(sites[at].position.to_f64(), none, F64.infinity())
  })

  for at, found in copies {
    if found is some(hit) { details[at] = details[hit.corners[0]] }
  }
}

// Works out all the averages before it stores any, so the order of the sites makes no difference.
fn average_at(targets: [Size], sites: [Site], edit details: [Detail?]) {
  averages = targets.map(at => average_around(sites[at], sites, details))
  for at, average in take averages { details[targets[at]] = average }
}

// Nearer neighbors count for more. No two sites are in one place, so no distance is 0.
fn average_around(site: Site, sites: [Site], details: [Detail?]) -> Detail {
  var sum = Detail {}, total = 0.0
  for neighbor in site.neighbors {
    detail = details[neighbor] else continue
    closeness = 1.0 / (sites[neighbor].position.to_f64() - site.position.to_f64()).length()
    sum.add(detail, closeness)
    total += closeness
  }

  sum.color /= total
  sum.keep_strongest(max_influences)
  sum
}
