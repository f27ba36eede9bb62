// Cuts triangles into leaves of sixteen, and fits a shell to each.
//
// Triangles that are together in a file are nearly always together in space, so they're taken as
// they come. Only the strays, for which that isn't so, have to be sorted.
import parallel
import ./bounds { Bounds, greater, squared }
import ./curve { Curve }
import ./packet { Lane, Packet, lanes }
import ./points { Points }
import ./shell { Fit, Shell }
import ./triangle { Corners, Position, Triangle, Vector }

pub const page_leaves = 256
const page_triangles = page_leaves * lanes

type Halves = [[u16; 3]; lanes]

// Up to `page_leaves` leaves. A corner is stored as its distance from `base`, which usually needs
// no high half.
pub type Page { base: u32, low: List<Halves>, high: List<Halves> }

fn Page.of(triangles: [Corners], kept: [Size]) -> Page {
  claim every corners: Corners {
    if result.holds(corners) { triangles.has(corners) }
  }

  var base = u32.max_value(), top: u32 = 0
  for at, [a, b, c] in triangles {
    invariant every done in 0..at {
      every k in 0..3 { base <= triangles[done][k] <= top }
    }

    (base, top) = (min(base, min(a, min(b, c))), max(top, max(a, max(b, c))))
  }

  low = kept.map(first => halves(triangles[first..first + lanes], base, 0))
  high = if top - base <= 0xffff {
    []
  } else {
    kept.map(first => halves(triangles[first..first + lanes], base, 16))
  }

  Page { base, low, high }
}

inline fn halves(triangles: [Corners], base: u32, shift: Int) -> Halves {
  claim every lane in 0..lanes {
    every k in 0..3 {
      lane < triangles.size and result[lane][k] == u16.wrap((triangles[lane][k] -% base) >> shift)
    }
  }

  var found: Halves = [[0; 3]; lanes]
  for lane in 0..lanes {
    for k in 0..3 {
      found[lane][k] = u16.wrap((triangles[lane][k] -% base) >> shift)
    }
  }

  found
}

// A lane of one of its leaves has the triangle with these corners.
pub spec fn Page.stores(self, leaf: Int, lane: Lane, corners: Corners) -> Bool {
  0 <= leaf < @low.size and (@high.size == 0 or leaf < @high.size) and every k in 0..3 {
    corners[k]
      == @base
        + @low[leaf][lane][k]
        + if @high.size == 0 { 0 } else { 65_536 * @high[leaf][lane][k] }
  }
}

pub spec fn Page.holds(self, corners: Corners) -> Bool {
  any leaf in 0..@low.size {
    any lane in 0..lanes { @stores(leaf, lane, corners) }
  }
}

pub inline fn Page.corners(self, leaf: Size, lane: Lane) -> Corners {
  claim @stores(leaf, lane, result)

  low = @low[leaf][lane]
  high: [u16; 3] = if @high.is_empty() { [0; 3] } else { @high[leaf][lane] }
  [@vertex(low[0], high[0]), @vertex(low[1], high[1]), @vertex(low[2], high[2])]
}

inline fn Page.vertex(self, low: u16, high: u16) -> u32 { @base + (u32(low) | (u32(high) << 16)) }

pub inline fn Page.packet(self, leaf: Size, positions: Points) -> Packet {
  claim every lane in 0..lanes {
    every corners: Corners {
      if @stores(leaf, lane, corners) {
        identical(result.triangle(lane), positions.placed(corners))
      }
    }
  }

  low = @low[leaf]
  if @high.is_empty() { return positions.packet_near(@base, low) }
  high = @high[leaf]
  positions.packet((lane, k) => @vertex(low[lane][k], high[lane][k]))
}

pub inline fn Page.prefetch_leaf(self, leaf: Size) {
  for halves in [@low[..], @high[..]] {
    halves.prefetch(leaf)
    halves.prefetch(leaf + 1)
  }
}

// Vertices with nearby numbers share cache lines, so a few of them bring in the rest.
pub inline fn Page.prefetch_corners(self, leaf: Size, positions: Points) {
  if @high.is_empty() {
    for lane in 0..lanes by 5 {
      for corner in @low[leaf][lane] { positions.prefetch(Int(@base) + corner) }
    }
  } else {
    for lane in 0..lanes {
      for corner in @corners(leaf, lane) { positions.prefetch(corner) }
    }
  }
}

pub data Leaves {
  pages: List<Page> = [],
  shells: List<List<Shell>> = [],  // Each page has a list, with one for each of its leaves.
  strays: List<List<Corners>> = [],
  bounds: Bounds = bounds.empty,
}

pub spec fn Leaves.holds(self, corners: Corners) -> Bool {
  (any page in @pages { page.holds(corners) }) or any run in @strays { run.has(corners) }
}

pub spec fn Leaves.holds_only(self, triangles: [Corners]) -> Bool {
  every corners: Corners {
    if @holds(corners) { triangles.has(corners) }
  }
}

// With `is_sorted`, no triangle is taken for a stray.
pub fn Leaves.of(positions: Points, triangles: [Corners], is_sorted: Bool = false) -> Leaves {
  claim result.holds_only(triangles)

  var leaves = Leaves {}
  for first in 0..triangles.size by page_triangles {
    leaves.add_page(positions, triangles[first..].first_items(page_triangles), is_sorted)
  }

  leaves
}

// The same for triangles whose order is known to keep neighbors together, so that none is a stray.
pub inline fn Leaves.of_neighbors(
  positions: Points,
  count: Size,
  corners_at: pure fn(Size) -> Corners,
) -> Leaves {
  claim every corners: Corners {
    if result.holds(corners) {
      any at in 0..count { corners_at(at) == corners }
    }
  }

  parts = parallel.filled_by(count.ceil_div(page_triangles), number => {
    first = number * page_triangles
    run = List.filled_by(min(count - first, page_triangles), at => corners_at(first + at))
    Leaves.of_run(positions, run)
  })

  Leaves.joined(parts)
}

fn Leaves.of_run(positions: Points, run: [Corners]) -> Leaves {
  claim result.holds_only(run)

  Leaves.of(positions, spaced_at_jumps(positions, run) else run, is_sorted: true)
}

fn Leaves.joined(take parts: List<Leaves>) -> Leaves {
  claim every corners: Corners {
    if result.holds(corners) {
      any part in parts { part.holds(corners) }
    }
  }

  var all = Leaves {}
  for part in take parts { all.append(part) }

  all
}

// Repeats triangles so that a new leaf starts wherever the next one is far off, since a leaf that
// spanned the jump would be in the way of everything between. Returns none if that's too often.
fn spaced_at_jumps(positions: Points, triangles: [Corners]) -> List<Corners>? {
  claim if result is some(spaced) {
    every corners in spaced { triangles.has(corners) }
  }

  var spaced = List<Corners>(), last = Position.zero()
  for corners in triangles {
    (a, b, c) = (positions.at(corners[0]), positions.at(corners[1]), positions.at(corners[2]))
    size = greater(squared(b - a), squared(c - a))
    if squared(a - last) > 64.0 * size and spaced.last() is some(repeated) {
      spaced.grow_to(spaced.size.round_up(lanes), repeated)
      if spaced.size > 2 * page_triangles { return none }
    }

    spaced.push(corners)
    last = a
  }

  spaced
}

pub fn Leaves.append(edit self, take more: Leaves) {
  claim every corners: Corners {
    @holds(corners) == ((old self).holds(corners) or more.holds(corners))
  }

  @bounds = @bounds.joined(more.bounds)
  @pages.append(take more.pages)
  @shells.append(take more.shells)
  @strays.append(take more.strays)
}

pub fn Leaves.is_empty(self) -> Bool { @pages.is_empty() and @strays.is_empty() }

// Makes leaves of the strays, in the order of a curve through their centers.
pub fn Leaves.gather_strays(edit self, positions: Points) {
  claim every corners: Corners {
    if @holds(corners) { (old self).holds(corners) }
  }

  var strays = List<Corners>()
  strays.reserve_exact(@strays.sum(run => run.size))
  for run in take @strays.take() {
    invariant every corners in strays { (old self).holds(corners) }

    strays.extend(run)
  }

  path = Curve.through(@bounds, strays.size)
  var keys = parallel.filled_by(strays.size, at => {
    for corner in strays.get(at + 8) else strays[at] { positions.prefetch(corner) }
    path.key(center_of(positions.triangle(strays[at])), at)
  })

  path.sort(edit keys, at => center_of(positions.triangle(strays[at])).to_f32())
  @append(Leaves.of_neighbors(positions, keys.size, at => strays[path.number(keys[at])]))
}

inline fn center_of(triangle: Triangle) -> Vector {
  (triangle.a + triangle.b + triangle.c) * (1.0 / 3.0)
}

fn Leaves.add_page(edit self, positions: Points, triangles: [Corners], is_sorted: Bool) {
  claim every corners: Corners {
    if @holds(corners) { (old self).holds(corners) or triangles.has(corners) }
  }

  // A triangle that's there twice changes no answer, so the last one fills its leaf.
  if triangles.size % lanes != 0 {
    var whole = copy triangles
    whole.grow_to(triangles.size.round_up(lanes), triangles[triangles.size - 1])
    return @add_page(positions, whole, is_sorted)
  }

  var kept = List<Size>(), shells = List<Shell>(), strays = List<Corners>()
  var packets = [Packet {}; lanes]
  shells.reserve_exact(triangles.size / lanes)
  for first in 0..triangles.size by lanes * lanes {
    group = triangles[first..].first_items(lanes * lanes)
    load_across(positions, group, edit packets)
    fit = Fit.of(packets)
    for lane in 0..group.size / lanes {
      @bounds = @bounds.joined(Bounds { low: fit.low.get(lane), high: fit.high.get(lane) })
      if fit.is_scattered[lane] and not is_sorted {
        strays.extend(group.chunk(lane, lanes))
      } else {
        kept.push(first + lane * lanes)
        shells.push(fit.shells.get(lane))
      }
    }
  }

  if not strays.is_empty() { @strays.push(strays) }
  if not kept.is_empty() {
    @pages.push(Page.of(triangles, kept))
    @shells.push(shells)
  }
}

// Puts each leaf in one lane of all the packets. Spare lanes get the last leaf again.
simd fn load_across(positions: Points, group: [Corners], edit packets: [Packet; lanes]) {
  if group.size < lanes * lanes {
    var whole = copy group
    while whole.size < lanes * lanes { whole.extend(group.last_items(lanes)) }
    return load_across(positions, whole, edit packets)
  }

  for at in 0..lanes {
    packets[at] = positions.packet((lane, k) => group[lane * lanes + at][k])
  }
}
