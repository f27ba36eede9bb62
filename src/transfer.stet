// Carries the original's detail to each vertex of the simplified mesh.
import parallel
import ./detail { Detail }
import ./fill { Filled }
import ./matching { Doubt, Match }
import ./original { Original }
import ./palette { Palette }
import ./row_set { RowSet }
import ./search { Hit }
import ./simplified { Simplified }
import ./skin { BoneLimit, Pull, Skin }

pub type Distance = F64 where it > 0.0, "has to be above 0"
pub type Degrees = F64 where 0.0 < it <= 90.0, "has to be above 0, and at most 90"

pub data Limits { bones: BoneLimit, distance: Distance?, degrees: Degrees }

// The distance limit if none is given, as a share of the original's diagonal.
const default_reach = 0.02

pub type Origin = direct(distance: F64) | filled(Doubt) | detached(Doubt)

pub data Finished {
  origin: Origin,
  color: [u8; 4],
  skin: Skin,
  lost_share: F64,  // How much of the blend's weight was on bones that were dropped.
}

// Not one vertex is within `reach` of a compatible surface, so there's nothing to fill from.
pub data NothingMatched { reach: F64 }

pub fn run(take from: Original, to: Simplified, limits: Limits) -> List<Finished> {
  claim if succeeds { result.size == to.size() }
  claim if succeeds {
    every vertex in result { vertex.skin.count <= limits.bones }
  }

  Original { shape, stored } = take from
  reach = limits.distance else (default_reach * shape.allowed.bounds.size().length())
  vertex_count = shape.positions.size()
  matches = matching.match_all(shape, to, reach, limits.degrees)
  palette = stored.palette(corners_of(matches, vertex_count))
  if not matches.any(own => own is :found(_)) { fail NothingMatched { reach } }

  is_gap = parallel.filled_by(
    to.size(),
    at => to.sites[at] == at and closest_hit(to, u32(at), matches) is none,
  )
  filled = fill.from_neighbors(to, is_gap, palette.bone_count, sites => {
    palette.details(sites.map(site => closest_hit(to, site, matches) else panic("it isn't a gap")))
  })

  blank = Finished {
    origin: :detached(:no_normal),
    color: [0; 4],
    skin: Skin.of([Pull { bone: 0, strength: 1 }], 1),
    lost_share: 0.0,
  }

  var finished = parallel.filled_by(to.size(), _ => blank)
  finished.parallel_chunks(batch_size, (first, edit batch) => {
    finish_batch(first, edit batch, to, matches, palette, filled, limits.bones)
  })

  finished
}

// How many vertices one core takes at a time.
const batch_size = 128

fn finish_batch(
  first: Size,
  edit batch: [Finished],
  to: Simplified,
  matches: [Match],
  palette: Palette,
  filled: Filled,
  limit: BoneLimit,
) {
  var hits = List<Hit>(), places = List<Size>(), pulls = List<Pull>()
  hits.reserve_exact(batch.size)
  places.reserve_exact(batch.size)
  for at, edit vertex in batch {
    (own, site) = (matches[first + at], to.sites[first + at])
    if (if own is :found(hit) { some(hit) } else { closest_hit(to, site, matches) })
        is some(source) {
      hits.push(source)
      places.push(at)
    } else {
      vertex = finish(own, filled.detail(site), filled.is_detached_at(site), limit, edit pulls)
    }
  }

  palette.blend(hits, (number, detail) => {
    at = places[number]
    batch[at] = finish(matches[first + at], detail, false, limit, edit pulls)
  })
}

fn corners_of(matches: [Match], vertex_count: Size) -> RowSet {
  var bits = List.filled(vertex_count.ceil_div(64), u64(0))
  for own in matches {
    :found(hit) = own else continue
    for corner in hit.corners { bits[corner / 64] |= u64(1) << (corner % 64) }
  }

  RowSet.of_bits(bits)
}

// A site's best direct transfer stands for it when other vertices are filled.
fn closest_hit(to: Simplified, site: u32, matches: [Match]) -> Hit? {
  var closest: Hit? = none
  for twin in to.twins(site) {
    :found(hit) = matches[twin] else continue
    if closest is some(known) and known.distance() <= hit.distance() { continue }
    closest = hit
  }

  closest
}

fn finish(
  own: Match,
  detail: Detail,
  is_detached: Bool,
  limit: BoneLimit,
  edit pulls: List<Pull>,
) -> Finished {
  claim result.skin.count <= limit

  // A vertex that was filled in never passes for a direct transfer.
  claim (result.origin is :direct(_)) == (own is :found(_))

  origin: Origin = match own {
    :found(hit) => :direct(hit.distance())
    :doubtful(doubt) if is_detached => :detached(doubt)
    :doubtful(doubt) => :filled(doubt)
  }

  skin = detail.skin(limit, edit pulls)
  Finished { origin, color: detail.rounded_color(), lost_share: detail.share_lost_in(skin), skin }
}
