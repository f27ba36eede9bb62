// Carries the original's detail to each vertex of the simplified mesh.
import parallel
import ./detail { Detail }
import ./fill { Filled }
import ./matching { Doubt, Match }
import ./original { Original, Shape }
import ./palette { Blender, Palette }
import ./points { Points }
import ./row_set { RowSet }
import ./seams
import ./search { Hit }
import ./simplified { Simplified }
import ./skin { BoneLimit, Pull, Skin }

pub type Distance = F64 where it > 0.0, "has to be above 0"
pub type Degrees = F64 where 0.0 < it <= 90.0, "has to be above 0, and at most 90"

pub data Limits { bones: BoneLimit, distance: Distance?, degrees: Degrees }

// The distance limit if none is given, as a share of the original's diagonal.
const default_reach = 0.02

fn Limits.reach(self, shape: Shape) -> F64 {
  @distance else (default_reach * shape.allowed.bounds.size().length())
}

pub type Origin = direct(distance: F64) | filled(Doubt) | detached(Doubt)

pub data Finished {
  origin: Origin,
  color: [u8; 4],
  skin: Skin,
  lost_share: F64,  // How much of the blend's weight was on bones that were dropped.
}

// Not one vertex is within `reach` of a compatible surface, so there's nothing to fill from.
pub data NothingMatched { reach: F64 }

// A vertex says what became of its match. So one that was filled in never passes for a direct
// transfer.
spec fn reports(vertex: Finished, own: Match) -> Bool {
  match vertex.origin {
    :direct(distance) => own is :found(hit) and identical(distance, hit.distance())
    :filled(doubt) | :detached(doubt) => own is :doubtful(reason) and doubt == reason
  }
}

pub fn run(
  take from: Original,
  to: Simplified,
  limits: Limits,
  closes_seams: Bool = false,
) -> List<Finished> {
  claim if succeeds { result.size == to.size() }
  claim if succeeds {
    every vertex in result { vertex.skin.count <= limits.bones }
  }

  // A seam that's been closed can't open.
  claim if succeeds and closes_seams {
    every at, vertex in result {
      every other, twin in result {
        if to.sites[at] == to.sites[other] { identical(vertex.skin, twin.skin) }
      }
    }
  }

  // Each vertex reports a verdict on that very vertex, unless closing its seam filled it in.
  claim if succeeds {
    every at, vertex in result {
      any own: Match {
        (reports(vertex, own)
            or (closes_seams and own is :found(_) and vertex.origin is :filled(:faces_away)))
          and matching.is_verdict_on(
            to,
            at,
            own,
            from.shape.surface(),
            limits.reach(from.shape),
            limits.degrees,
          )
      }
    }
  }

  Original { shape, stored, .. } = take from
  reach = limits.reach(shape)
  vertex_count = shape.positions.size()

  // The search frees the shape, and only closing seams needs any of it afterward.
  seam_corners: Points? = if closes_seams { copy shape.positions } else { none }
  matches = matching.match_all(shape, to, reach, limits.degrees)
  palette = stored.palette(corners_of(matches, vertex_count))
  if not matches.any(own => own is :found(_)) { fail NothingMatched { reach } }

  stand_ins = StandIns.of(to, matches)
  finished = finish_all(to, matches, stand_ins, palette, limits.bones)
  corners = seam_corners else return finished
  seams.close(to, finished, stand_ins.vertices, matches, corners)
}

fn finish_all(
  to: Simplified,
  matches: [Match],
  stand_ins: StandIns,
  palette: Palette,
  limit: BoneLimit,
) -> List<Finished> {
  require matches.size == to.size()
  claim result.size == matches.size
  claim every at, vertex in result { reports(vertex, matches[at]) and vertex.skin.count <= limit }

  filled = fill_gaps(to, stand_ins, palette)
  blank = Finished {
    origin: :detached(:no_normal),
    color: [0; 4],
    skin: Skin.of([Pull { bone: 0, strength: 1 }], 1),
    lost_share: 0.0,
  }

  var finished = parallel.filled_by(to.size(), _ => blank)
  finished.parallel_chunks(batch_size, (first, edit batch) => {
    finish_batch(first, edit batch, to, matches, stand_ins, palette, filled, limit)
  })

  finished
}

fn fill_gaps(to: Simplified, stand_ins: StandIns, palette: Palette) -> Filled {
  is_gap =
    parallel.filled_by(to.size(), at => to.sites[at] == at and stand_ins.hit_at(u32(at)) is none)
  fill.from_neighbors(
    to,
    is_gap,
    palette.bone_count,
    site => stand_ins.known_at(site).facet.part,
    sites => palette.details(sites.map(site => stand_ins.known_at(site))),
  )
}

// How many vertices one core takes at a time.
const batch_size = 128

fn finish_batch(
  first: Size,
  edit batch: [Finished],
  to: Simplified,
  matches: [Match],
  stand_ins: StandIns,
  palette: Palette,
  filled: Filled,
  limit: BoneLimit,
) {
  require first + batch.size <= matches.size
  claim every at, vertex in batch {
    reports(vertex, matches[first + at]) and vertex.skin.count <= limit
  }

  (hits, numbers) = sources(to, matches, stand_ins, first, batch.size)
  var blender = palette.blender(hits), detail = Detail.empty(), pulls = List<Pull>()
  for at in 0..batch.size {
    invariant every done in 0..at {
      reports(batch[done], matches[first + done]) and batch[done].skin.count <= limit
    }

    (own, site) = (matches[first + at], to.sites[first + at])
    if numbers[at] is some(number) {
      blend_for(own, edit blender, number, edit detail)
      batch[at] = finish(own, detail, false, limit, edit pulls)
    } else {
      batch[at] = finish_gap(own, filled, site, limit, edit pulls)
    }
  }
}

// The hits that `count` vertices are blended from, and where each vertex's is among them. A
// doubtful vertex borrows a twin's, if there is one.
fn sources(
  to: Simplified,
  matches: [Match],
  stand_ins: StandIns,
  first: Size,
  count: Size,
) -> (List<Hit>, List<Size?>) {
  require first + count <= matches.size
  claim result.1.size == count
  claim every at in 0..count {
    if matches[first + at] is :found(hit) {
      result.1[at] is some(number) and number < result.0.size and identical(result.0[number], hit)
    }
  }

  var hits = List<Hit>(), numbers = List<Size?>.filled(count, none)
  hits.reserve_exact(count)
  for at in 0..count {
    source = if matches[first + at] is :found(hit) {
      hit
    } else {
      stand_ins.hit_at(to.sites[first + at]) else continue
    }

    numbers[at] = hits.size
    hits.push(source)
  }

  (hits, numbers)
}

inline fn blend_for(own: Match, edit blender: Blender, number: Size, edit detail: Detail) {
  // A direct transfer is blended at its own hit, and not at another vertex's.
  proved require if own is :found(hit) {
    number < blender.hits.size and identical(blender.hits[number], hit)
  }

  blender.blend(number, edit detail)
}

inline fn finish_gap(
  own: Match,
  filled: Filled,
  site: u32,
  limit: BoneLimit,
  edit pulls: List<Pull>,
) -> Finished {
  // What was filled in is never given to a vertex that counts as direct.
  proved require own is :doubtful(_)

  finish(own, filled.detail(site), filled.is_detached_at(site), limit, edit pulls)
}

fn corners_of(matches: [Match], vertex_count: Size) -> RowSet {
  var bits = List.filled(vertex_count.ceil_div(64), u64(0))
  for own in matches {
    :found(hit) = own else continue
    for corner in hit.facet.corners { bits[corner / 64] |= u64(1) << (corner % 64) }
  }

  RowSet.of_bits(bits)
}

// A site's closest direct transfer stands for it when other vertices are filled, and when its seam
// is closed. It's only looked for once, since a site can have any number of vertices.
data StandIns {
  matches: [Match],
  vertices: List<u32>,  // For each site, that vertex, or a doubtful one if it has no other.
}

fn StandIns.of(to: Simplified, matches: [Match]) -> StandIns {
  vertices = parallel.filled_by(to.size(), at => {
    if to.leads_twins(at) { closest_twin(to, u32(at), matches) } else { u32(at) }
  })

  StandIns { matches, vertices }
}

inline fn StandIns.hit_at(self, site: u32) -> Hit? {
  :found(hit) = @matches[@vertices[site]] else return none
  hit
}

inline fn StandIns.known_at(self, site: u32) -> Hit { @hit_at(site) else panic("it isn't a gap") }

fn closest_twin(to: Simplified, site: u32, matches: [Match]) -> u32 {
  var closest = site
  for twin in to.twins(site) {
    :found(hit) = matches[twin] else continue
    if matches[closest] is :found(known) and known.distance() <= hit.distance() { continue }
    closest = twin
  }

  closest
}

fn finish(
  own: Match,
  detail: Detail,
  is_detached: Bool,
  limit: BoneLimit,
  edit pulls: List<Pull>,
) -> Finished {
  claim result.skin.count <= limit
  claim reports(result, own)

  origin: Origin = match own {
    :found(hit) => :direct(hit.distance())
    :doubtful(doubt) if is_detached => :detached(doubt)
    :doubtful(doubt) => :filled(doubt)
  }

  skin = detail.skin(limit, edit pulls)
  Finished { origin, color: detail.rounded_color(), lost_share: detail.share_lost_in(skin), skin }
}
