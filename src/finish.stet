// Gives each vertex its color and weights, from what the search found.
import parallel
import ./detail { Detail }
import ./fill { Filled }
import ./findings { Findings }
import ./matching { Doubt, Match }
import ./palette { Blender, Palette }
import ./search { Hit }
import ./simplified { Simplified }
import ./skin { BoneLimit, Pull, Skin }

pub type Origin = direct(distance: F64) | filled(Doubt) | detached(Doubt)

pub data Finished {
  origin: Origin,
  color: [u8; 4],
  skin: Skin,
  lost_share: F64,  // How much of the blend's weight was on bones that were dropped.
}

// A vertex says what became of its match. So one that was filled in never passes for a direct
// transfer.
pub spec fn reports(vertex: Finished, own: Match) -> Bool {
  match vertex.origin {
    :direct(distance) => own is :found(hit) and identical(distance, hit.distance())
    :filled(doubt) | :detached(doubt) => own is :doubtful(reason) and doubt == reason
  }
}

// How many vertices one core takes at a time.
pub const batch_size = 128

pub fn every_vertex(
  to: Simplified,
  found: Findings,
  palette: Palette,
  limit: BoneLimit,
) -> List<Finished> {
  require found.matches.size == to.size()
  claim result.size == found.matches.size
  claim every at, vertex in result {
    reports(vertex, found.matches[at]) and vertex.skin.count <= limit
  }

  filled = fill_gaps(to, found, palette)
  finisher = Finisher { to, found, palette, filled, limit }

  // The batches are written in place, so the list has to be full first. None of these is left.
  placeholder = Finished {
    origin: :detached(:no_normal),
    color: [0; 4],
    skin: Skin.of([Pull { bone: 0, strength: 1 }], 1),
    lost_share: 0.0,
  }

  var finished = parallel.filled_by(to.size(), _ => placeholder)
  finished.parallel_chunks(batch_size, (first, edit batch) => finisher.batch(first, edit batch))
  finished
}

fn fill_gaps(to: Simplified, found: Findings, palette: Palette) -> Filled {
  is_gap = parallel.filled_by(to.size(), at => to.sites[at] == at and found.hit_at(u32(at)) is none)
  fill.from_neighbors(
    to,
    is_gap,
    palette.bone_count,
    site => found.known_at(site).facet.part,
    sites => palette.details(sites.map(site => found.known_at(site))),
  )
}

// What all the batches share.
data Finisher {
  to: read Simplified,
  found: read Findings,
  palette: read Palette,
  filled: read Filled,
  limit: BoneLimit,
}

// One batch's hits, ready to blend. `detail` and `pulls` are only kept for their memory.
data Workspace { blender: Blender, detail: Detail = Detail.empty(), pulls: List<Pull> = [] }

fn Finisher.batch(self, first: Size, edit batch: [Finished]) {
  require first + batch.size <= @found.matches.size
  claim every at, vertex in batch {
    reports(vertex, @found.matches[first + at]) and vertex.skin.count <= @limit
  }

  (hits, hit_numbers) = @hits_to_blend(first, batch.size)
  var work = Workspace { blender: @palette.blender(hits) }
  for at in 0..batch.size { batch[at] = @vertex(first + at, hit_numbers[at], edit work) }
}

// The hits that `count` vertices are blended at, and where each vertex's is among them. A doubtful
// vertex borrows its site's, and has none if that's a gap.
fn Finisher.hits_to_blend(self, first: Size, count: Size) -> (List<Hit>, List<Size?>) {
  require first + count <= @found.matches.size
  claim result.1.size == count
  claim every at in 0..count {
    if @found.matches[first + at] is :found(hit) {
      result.1[at] is some(number) and number < result.0.size and identical(result.0[number], hit)
    }
  }

  var hits = List<Hit>(), numbers = List<Size?>.filled(count, none)
  hits.reserve_exact(count)
  for at in 0..count {
    source = if @found.matches[first + at] is :found(hit) {
      hit
    } else {
      @found.hit_at(@to.sites[first + at]) else continue
    }

    numbers[at] = hits.size
    hits.push(source)
  }

  (hits, numbers)
}

// A vertex that has a hit gets the blend there. Any other gets what its gap was filled with.
inline fn Finisher.vertex(self, vertex: Size, hit_number: Size?, edit work: Workspace) -> Finished {
  // A direct transfer is blended at its own hit, and not at another vertex's.
  proved require if @found.matches[vertex] is :found(hit) {
    hit_number is some(number)
      and number < work.blender.hits.size
      and identical(work.blender.hits[number], hit)
  }

  // What was filled in is never given to a vertex that counts as direct.
  claim before Filled.detail(_, _) { @found.matches[vertex] is :doubtful(_) }

  (own, site) = (@found.matches[vertex], @to.sites[vertex])
  if hit_number is some(number) {
    work.blender.blend(number, edit work.detail)
    return Finished.of(own, work.detail, false, @limit, edit work.pulls)
  }

  Finished.of(own, @filled.detail(site), @filled.is_detached_at(site), @limit, edit work.pulls)
}

// Rounds a vertex's detail, and trims it to the bone limit.
fn Finished.of(
  own: Match,
  detail: Detail,
  is_detached: Bool,
  limit: BoneLimit,
  edit pulls: List<Pull>,
) -> Finished {
  claim result.skin.count <= limit
  claim reports(result, own)

  origin: Origin = match own {
    :found(hit) => :direct(hit.distance())
    :doubtful(doubt) if is_detached => :detached(doubt)
    :doubtful(doubt) => :filled(doubt)
  }

  skin = detail.skin(limit, edit pulls)
  Finished { origin, color: detail.rounded_color(), lost_share: detail.share_lost_in(skin), skin }
}
