// Cuts triangles into leaves of sixteen, and fits a shell to each.
//
// Triangles that are together in a file are nearly always together in space, so they're taken as
// they come. Only the strays, for which that isn't so, have to be sorted.
import parallel
import ./bounds { Bounds, greater, squared }
import ./curve { Curve }
import ./facets { Facet, Facets }
import ./packet { Lane, Packet, lanes }
import ./parts { Choice, Part }
import ./points { Points }
import ./shell { Fit, Shell }
import ./triangle { Corners, Position, Triangle, Vector }

pub const page_leaves = 256
const page_triangles = page_leaves * lanes

type Halves = [[u16; 3]; lanes]

// Up to `page_leaves` leaves. A corner is stored as its distance from `base`, which usually needs
// no high half.
pub type Page {
  base: u32,
  low: List<Halves>,
  high: List<Halves>,
  parts: List<[Part; lanes]>,  // There may be none, if they're all 0.
}

// Its triangles start at `start`, and `kept` says where each of its leaves does among them.
fn Page.of(facets: Facets, start: Size, kept: [Size]) -> Page {
  claim every facet: Facet {
    if result.holds(facet) { facets.has(facet) }
  }

  triangles = facets.corners[start..].first_items(page_triangles)
  var base = u32.max_value(), top: u32 = 0
  for at, [a, b, c] in triangles {
    invariant every done in 0..at {
      every k in 0..3 { base <= triangles[done][k] <= top }
    }

    (base, top) = (min(base, min(a, min(b, c))), max(top, max(a, max(b, c))))
  }

  low = kept.map(first => halves(triangles[first..first + lanes], base, 0))
  high = if top - base <= 0xffff {
    []
  } else {
    kept.map(first => halves(triangles[first..first + lanes], base, 16))
  }

  parts = if start < facets.parts.size {
    kept.map(first => parts_from(facets, start + first))
  } else {
    []
  }

  Page { base, low, high, parts }
}

inline fn parts_from(facets: Facets, first: Size) -> [Part; lanes] {
  var found: [Part; lanes] = [0; lanes]
  for lane in 0..lanes { found[lane] = facets.part(first + lane) }
  found
}

inline fn halves(triangles: [Corners], base: u32, shift: Int) -> Halves {
  claim every lane in 0..lanes {
    every k in 0..3 {
      lane < triangles.size and result[lane][k] == u16.wrap((triangles[lane][k] -% base) >> shift)
    }
  }

  var found: Halves = [[0; 3]; lanes]
  for lane in 0..lanes {
    for k in 0..3 {
      found[lane][k] = u16.wrap((triangles[lane][k] -% base) >> shift)
    }
  }

  found
}

// A lane of one of its leaves has this triangle.
pub spec fn Page.stores(self, leaf: Int, lane: Lane, facet: Facet) -> Bool {
  @has_corners(leaf, lane, facet.corners)
    and if @parts.size == 0 {
      facet.part == 0
    } else {
      leaf < @parts.size and facet.part == @parts[leaf][lane]
    }
}

spec fn Page.has_corners(self, leaf: Int, lane: Lane, corners: Corners) -> Bool {
  0 <= leaf < @low.size and (@high.size == 0 or leaf < @high.size) and every k in 0..3 {
    corners[k]
      == @base
        + @low[leaf][lane][k]
        + if @high.size == 0 { 0 } else { 65_536 * @high[leaf][lane][k] }
  }
}

pub spec fn Page.holds(self, facet: Facet) -> Bool {
  any leaf in 0..@low.size {
    any lane in 0..lanes { @stores(leaf, lane, facet) }
  }
}

pub inline fn Page.facet(self, leaf: Size, lane: Lane) -> Facet {
  claim @stores(leaf, lane, result)

  Facet { corners: @corners(leaf, lane), part: @parts_in(leaf)[lane] }
}

pub fn Page.has_parts(self) -> Bool { not @parts.is_empty() }

pub inline fn Page.parts_in(self, leaf: Size) -> [Part; lanes] {
  if @parts.is_empty() { [0; lanes] } else { @parts[leaf] }
}

// A bit for each of a leaf's triangles that's in a chosen part.
pub inline fn Page.chosen(self, leaf: Size, choice: Choice) -> u64 {
  claim every lane in 0..lanes {
    every facet: Facet {
      if @stores(leaf, lane, facet) { has_bit(result, lane) == choice.includes(facet.part) }
    }
  }

  claim result <= 0xffff

  if choice is :all { 0xffff } else { choice.bits_for(@parts_in(leaf)) }
}

inline fn Page.corners(self, leaf: Size, lane: Lane) -> Corners {
  claim @has_corners(leaf, lane, result)

  low = @low[leaf][lane]
  high: [u16; 3] = if @high.is_empty() { [0; 3] } else { @high[leaf][lane] }
  [@vertex(low[0], high[0]), @vertex(low[1], high[1]), @vertex(low[2], high[2])]
}

inline fn Page.vertex(self, low: u16, high: u16) -> u32 { @base + (u32(low) | (u32(high) << 16)) }

pub inline fn Page.packet(self, leaf: Size, positions: Points) -> Packet {
  claim every lane in 0..lanes {
    every facet: Facet {
      if @stores(leaf, lane, facet) {
        identical(result.triangle(lane), positions.placed(facet.corners))
      }
    }
  }

  low = @low[leaf]
  if @high.is_empty() { return positions.packet_near(@base, low) }
  high = @high[leaf]
  positions.packet((lane, k) => @vertex(low[lane][k], high[lane][k]))
}

pub inline fn Page.prefetch_leaf(self, leaf: Size) {
  for halves in [@low[..], @high[..]] {
    halves.prefetch(leaf)
    halves.prefetch(leaf + 1)
  }
}

// Vertices with nearby numbers share cache lines, so a few of them bring in the rest.
pub inline fn Page.prefetch_corners(self, leaf: Size, positions: Points) {
  if @high.is_empty() {
    for lane in 0..lanes by 5 {
      for corner in @low[leaf][lane] { positions.prefetch(Int(@base) + corner) }
    }
  } else {
    for lane in 0..lanes {
      for corner in @corners(leaf, lane) { positions.prefetch(corner) }
    }
  }
}

pub data Leaves {
  pages: List<Page> = [],
  shells: List<List<Shell>> = [],  // Each page has a list, with one for each of its leaves.
  strays: List<Facets> = [],
  bounds: Bounds = bounds.empty,
}

pub spec fn Leaves.holds(self, facet: Facet) -> Bool {
  (any page in @pages { page.holds(facet) }) or any run in @strays { run.has(facet) }
}

pub spec fn Leaves.holds_only(self, triangles: Facets) -> Bool {
  every facet: Facet {
    if @holds(facet) { triangles.has(facet) }
  }
}

// With `is_sorted`, no triangle is taken for a stray.
pub fn Leaves.of(positions: Points, take triangles: Facets, is_sorted: Bool = false) -> Leaves {
  claim result.holds_only(triangles)

  // A triangle that's there twice changes no answer, so the last one fills its leaf.
  var leaves = Leaves {}, whole = triangles
  whole.pad(lanes)
  for start in 0..whole.size() by page_triangles {
    leaves.add_page(positions, whole, start, is_sorted)
  }

  leaves
}

// The same for triangles whose order is known to keep neighbors together, so that none is a stray.
pub inline fn Leaves.of_neighbors(
  positions: Points,
  count: Size,
  facet_at: pure fn(Size) -> Facet,
) -> Leaves {
  claim every facet: Facet {
    if result.holds(facet) {
      any at in 0..count { facet_at(at) == facet }
    }
  }

  pieces = parallel.filled_by(count.ceil_div(page_triangles), number => {
    first = number * page_triangles
    run = Facets.made_by(min(count - first, page_triangles), at => facet_at(first + at))
    Leaves.of_run(positions, run)
  })

  Leaves.joined(pieces)
}

fn Leaves.of_run(positions: Points, take run: Facets) -> Leaves {
  claim result.holds_only(run)

  Leaves.of(positions, spaced_at_jumps(positions, run) else run, is_sorted: true)
}

fn Leaves.joined(take pieces: List<Leaves>) -> Leaves {
  claim every facet: Facet {
    if result.holds(facet) {
      any piece in pieces { piece.holds(facet) }
    }
  }

  var all = Leaves {}
  for piece in take pieces { all.append(piece) }

  all
}

// A step of more than this many of a triangle's sides is a jump. A leaf's sixteen triangles make a
// strip about that long, so a shorter step can no more than double its length.
const jump_sides: F32 = 8.0

// Repeats triangles so that a new leaf starts wherever the next one is far off, since a leaf that
// spanned the jump would be in the way of everything between. Returns none if that's too often.
fn spaced_at_jumps(positions: Points, triangles: Facets) -> Facets? {
  claim if result is some(spaced) {
    every facet: Facet {
      if spaced.has(facet) { triangles.has(facet) }
    }
  }

  var spaced = Facets.with_room_for(2 * page_triangles), last = Position.zero()
  for at, corners in triangles.corners {
    for corner in triangles.corners.get(at + 16) else corners { positions.prefetch(corner) }
    (a, b, c) = (positions.at(corners[0]), positions.at(corners[1]), positions.at(corners[2]))
    size = greater(squared(b - a), squared(c - a))
    if squared(a - last) > jump_sides * jump_sides * size {
      spaced.pad(lanes)
      if spaced.size() > 2 * page_triangles { return none }
    }

    spaced.push(triangles.at(at))
    last = a
  }

  spaced
}

pub fn Leaves.append(edit self, take more: Leaves) {
  claim every facet: Facet {
    @holds(facet) == ((old self).holds(facet) or more.holds(facet))
  }

  @bounds = @bounds.joined(more.bounds)
  @pages.append(take more.pages)
  @shells.append(take more.shells)
  @strays.append(take more.strays)
}

pub fn Leaves.is_empty(self) -> Bool { @pages.is_empty() and @strays.is_empty() }

// Makes leaves of the strays, in the order of a curve through their centers.
pub fn Leaves.gather_strays(edit self, positions: Points) {
  claim every facet: Facet {
    if @holds(facet) { (old self).holds(facet) }
  }

  var strays = Facets.with_room_for(@strays.sum(run => run.size()))
  for run in take @strays.take() {
    invariant every facet: Facet {
      if strays.has(facet) { (old self).holds(facet) }
    }

    strays.extend(run, 0, run.size())
  }

  triangles = strays.corners[..]
  path = Curve.through(@bounds, triangles.size)
  var keys = parallel.filled_by(triangles.size, at => {
    for corner in triangles.get(at + 8) else triangles[at] { positions.prefetch(corner) }
    path.key(center_of(positions.triangle(triangles[at])), at)
  })

  path.sort(edit keys, at => center_of(positions.triangle(triangles[at])).to_f32())
  @append(Leaves.of_neighbors(positions, keys.size, at => strays.at(path.number(keys[at]))))
}

inline fn center_of(triangle: Triangle) -> Vector {
  (triangle.a + triangle.b + triangle.c) * (1.0 / 3.0)
}

fn Leaves.add_page(edit self, positions: Points, facets: Facets, start: Size, is_sorted: Bool) {
  claim every facet: Facet {
    if @holds(facet) { (old self).holds(facet) or facets.has(facet) }
  }

  triangles = facets.corners[start..].first_items(page_triangles)
  var kept = List<Size>(), shells = List<Shell>(), strays = Facets.of([])
  var packets = [Packet {}; lanes]
  shells.reserve_exact(triangles.size / lanes)
  for first in 0..triangles.size by lanes * lanes {
    group = triangles[first..].first_items(lanes * lanes)
    load_across(positions, group, edit packets)
    fit = Fit.of(packets)
    for lane in 0..group.size / lanes {
      @bounds = @bounds.joined(Bounds { low: fit.low.get(lane), high: fit.high.get(lane) })
      if fit.is_scattered[lane] and not is_sorted {
        strays.extend(facets, start + first + lane * lanes, lanes)
      } else {
        kept.push(first + lane * lanes)
        shells.push(fit.shells.get(lane))
      }
    }
  }

  if strays.size() > 0 { @strays.push(strays) }
  if not kept.is_empty() {
    @pages.push(Page.of(facets, start, kept))
    @shells.push(shells)
  }
}

// Puts each leaf in one lane of all the packets. Spare lanes get the last leaf again.
simd fn load_across(positions: Points, group: [Corners], edit packets: [Packet; lanes]) {
  if group.size < lanes * lanes {
    var whole = copy group
    while whole.size < lanes * lanes { whole.extend(group.last_items(lanes)) }
    return load_across(positions, whole, edit packets)
  }

  for at in 0..lanes {
    packets[at] = positions.packet((lane, k) => group[lane * lanes + at][k])
  }
}
