// A tree over the leaves. A twig holds up to sixteen leaves' shells, and a branch holds two boxes
// for each of up to sixteen children: one around its triangles, and one around their unit normals.
import parallel
import vectors { vec3 }
import ./bounds { Bounds }
import ./curve { Curve, Key }
import ./facets { Facet }
import ./leaves { Leaves, Page, page_leaves }
import ./packet { Lane, Positions, greatest_in, lanes, least_in, shrink }
import ./parts { Choice, Part, PartSet }
import ./points { Points }
import ./shell { Shell, Shells }

// A leaf's page times `page_leaves`, plus its place in that page.
pub type Leaf = u32

// Spare lanes repeat the first one, and have no bit in `used`.
pub data Twig { shells: Shells, leaves: [Leaf; lanes], used: u16 }

// One box for each lane.
pub data Boxes { low: Positions = Positions {}, high: Positions = Positions {} }

pub inline fn Boxes.get(self, lane: Lane) -> Bounds {
  Bounds { low: @low.get(lane), high: @high.get(lane) }
}

inline fn Boxes.of(box_in: fn(Lane) -> Bounds) -> Boxes {
  var low = Positions {}, high = Positions {}
  for lane in 0..lanes {
    box = box_in(lane)
    low.set(lane, box.low)
    high.set(lane, box.high)
  }

  Boxes { low, high }
}

inline fn Boxes.bounds(self) -> Bounds {
  Bounds {
    low: vec3(least_in(@low.x), least_in(@low.y), least_in(@low.z)),
    high: vec3(greatest_in(@high.x), greatest_in(@high.y), greatest_in(@high.z)),
  }
}

// Twigs are numbered first, and then branches. A branch's children have consecutive numbers.
pub data Branch { corners: Boxes, normals: Boxes, first_child: Size, used: u16 }

pub type Tree {
  pub readonly pages: List<Page>,
  pub readonly twigs: List<Twig>,
  pub readonly branches: List<Branch>,  // The root is last.
  pub readonly parts: List<PartSet>,  // Those below each node, or one set that stands for them all.
  pub readonly bounds: Bounds,
  pub readonly leaf_width: F64,  // A typical one.
}

pub spec fn Tree.holds(self, facet: Facet) -> Bool {
  any page in @pages { page.holds(facet) }
}

pub inline fn Tree.page(self, leaf: Leaf) -> read Page { @pages[leaf / page_leaves] }

// The node's set has this part, which is so for each triangle below it.
pub spec fn Tree.lists(self, node: Int, part: Part) -> Bool {
  at = if @parts.size == 1 { 0 } else { node }
  0 <= at < @parts.size and @parts[at].members.has(part)
}

// Whether a search among some parts has to look below a node.
pub inline fn Tree.leads_to(self, node: Size, choice: Choice) -> Bool {
  claim every part: Part {
    if @lists(node, part) and choice.includes(part) { result }
  }

  choice is :all or choice.has_any(@parts[if @parts.size == 1 { 0 } else { node }])
}

pub fn Tree.new(positions: Points, take from: Leaves) -> Tree {
  claim every facet: Facet {
    if result.holds(facet) { from.holds(facet) }
  }

  var all = from
  all.gather_strays(positions)
  box = Bounds { low: all.bounds.low * shrink, high: all.bounds.high * shrink }
  path = Curve.through(box, all.pages.size * page_leaves)
  keys = sorted_keys(all, path)
  var starts = cuts(keys.size, at => keys[at])
  twigs = parallel.filled_by(starts.size - 1, at => {
    for key in keys[starts[at + 1]..].first_items(lanes) {
      all.shells[path.number(key) / page_leaves].prefetch(path.number(key) % page_leaves)
    }

    Twig.of(keys[starts[at]..starts[at + 1]], path, all)
  })

  var level = parallel.filled_by(twigs.size, at => twigs[at].summary(keys[starts[at]]))
  var branches = List<Branch>(), first_child = 0
  while level.size > 1 or (level.size == 1 and branches.is_empty()) {
    starts = cuts(level.size, at => level[at].key)
    parents = parallel.filled_by(starts.size - 1, at => {
      Branch.of(level[starts[at]..starts[at + 1]], first_child + starts[at])
    })

    first_child += level.size
    level = parallel.filled_by(parents.size, at => Summary {
      corners: parents[at].corners.bounds(),
      normals: parents[at].normals.bounds(),
      key: level[starts[at]].key,
    })

    branches.append(parents)
  }

  Tree {
    parts: parts_below(all.pages, twigs, branches),
    bounds: all.bounds,
    pages: take all.pages,
    twigs,
    branches,
    leaf_width: typical_width(all.shells),
  }
}

fn parts_below(pages: [Page], twigs: [Twig], branches: [Branch]) -> List<PartSet> {
  if not pages.any(page => page.has_parts()) { return [PartSet.of([0])] }

  var sets = parallel.map(twigs, twig => {
    var parts = List<Part>()
    parts.reserve_exact(lanes * lanes)
    for leaf in twig.leaves {
      parts.extend(pages[leaf / page_leaves].parts_in(leaf % page_leaves))
    }

    PartSet.of(parts)
  })

  for branch in branches {
    children = sets[branch.first_child..][..branch.used.count_ones()]
    sets.push(PartSet.of(children.flat_map(child => child.members)))
  }

  sets
}

fn typical_width(pages: [List<Shell>]) -> F64 {
  widths = pages.map(shells => shells[shells.size / 2].width()).sorted()
  widths.get(widths.size / 2) else 0.0
}

fn sorted_keys(all: Leaves, path: Curve) -> List<Key> {
  var starts: List<Int> = [0]
  for shells in all.shells { starts.push(starts[starts.size - 1] + shells.size) }

  var keys = List<Key>.filled(starts[starts.size - 1], 0)
  parallel.parts(edit keys, starts, (page, edit page_keys) => {
    for at, shell in all.shells[page] {
      page_keys[at] = path.key(shell.center.to_f64(), page * page_leaves + at)
    }
  })

  path.sort(edit keys, leaf => all.shells[leaf / page_leaves][leaf % page_leaves].center)
  keys
}

// Where groups of up to sixteen items start, and where the last one ends. A group that's at least
// half full ends at the curve's longest jump, since one that spanned the jump would have a large
// box.
inline fn cuts(count: Size, key_at: fn(Size) -> Key) -> List<Size> {
  var starts: List<Size> = [0], start = 0
  while count - start > lanes {
    var end = start, longest = 0
    for at in start + lanes / 2..=start + lanes {
      jump = (key_at(at - 1) ^ key_at(at)).bit_width()
      if jump >= longest { (end, longest) = (at, jump) }
    }

    starts.push(end)
    start = end
  }

  if count > 0 { starts.push(count) }
  starts
}

inline fn first_lanes(count: Size) -> u16 { u16((1 << count) - 1) }

fn Twig.of(members: [Key], path: Curve, all: Leaves) -> Twig {
  require 1 <= members.size <= lanes

  var twig = Twig { shells: Shells {}, leaves: [0; lanes], used: first_lanes(members.size) }
  for lane in 0..lanes {
    leaf = Leaf(path.number(members[if lane < members.size { lane } else { 0 }]))
    twig.shells.set(lane, all.shells[leaf / page_leaves][leaf % page_leaves])
    twig.leaves[lane] = leaf
  }

  twig
}

// What a branch knows of one child, and where the child starts on the curve.
data Summary { corners: Bounds, normals: Bounds, key: Key }

simd fn Twig.summary(self, key: Key) -> Summary {
  corners = Boxes.of(lane => @shells.corner_bounds(lane))
  normals = Boxes.of(lane => @shells.normal_bounds(lane))
  Summary { corners: corners.bounds(), normals: normals.bounds(), key }
}

simd fn Branch.of(children: [Summary], first_child: Size) -> Branch {
  require 1 <= children.size <= lanes

  Branch {
    corners: Boxes.of(lane => (children.get(lane) else children[0]).corners),
    normals: Boxes.of(lane => (children.get(lane) else children[0]).normals),
    first_child,
    used: first_lanes(children.size),
  }
}
