// A tree over the leaves. A twig holds up to sixteen leaves' shells, and a branch holds two boxes
// for each of up to sixteen children: one around its triangles, and one around their unit normals.
import parallel
import vectors { vec3 }
import ./bounds { Bounds, Curve }
import ./leaves { Leaves, Page, page_leaves }
import ./packet { Lane, Positions, greatest_in, lanes, least_in, shrink }
import ./points { Points }
import ./shell { Shells }

// A leaf's page times `page_leaves`, plus its place in that page.
pub type Leaf = u32

// Spare lanes repeat the first one, and have no bit in `used`.
pub data Twig { shells: Shells, leaves: [Leaf; lanes], used: u16 }

// One box for each lane.
pub data Boxes { low: Positions = Positions {}, high: Positions = Positions {} }

pub inline fn Boxes.get(self, lane: Lane) -> Bounds {
  Bounds { low: @low.get(lane), high: @high.get(lane) }
}

inline fn Boxes.of(box_in: fn(Lane) -> Bounds) -> Boxes {
  var low = Positions {}, high = Positions {}
  for lane in 0..lanes {
    box = box_in(lane)
    low.set(lane, box.low)
    high.set(lane, box.high)
  }

  Boxes { low, high }
}

inline fn Boxes.bounds(self) -> Bounds {
  Bounds {
    low: vec3(least_in(@low.x), least_in(@low.y), least_in(@low.z)),
    high: vec3(greatest_in(@high.x), greatest_in(@high.y), greatest_in(@high.z)),
  }
}

// Twigs are numbered first, and then branches. A branch's children have consecutive numbers.
pub data Branch { corners: Boxes, normals: Boxes, first_child: Size, used: u16 }

pub type Tree {
  pub readonly pages: List<Page>,
  pub readonly twigs: List<Twig>,
  pub readonly branches: List<Branch>,  // The root is last.
  pub readonly bounds: Bounds,
  pub readonly leaf_width: F64,  // A typical one.
}

pub inline fn Tree.page(self, leaf: Leaf) -> read Page { @pages[leaf / page_leaves] }

pub fn Tree.new(positions: Points, take from: Leaves) -> Tree {
  var all = from
  all.gather_strays(positions)
  order = along_curve(all)
  leaf_width = typical_width(all)
  var starts = cuts(order.size, at => order[at].code)
  twigs = parallel.filled_by(starts.size - 1, at => Twig.of(order[starts[at]..starts[at + 1]], all))

  var level = parallel.filled_by(twigs.size, at => twigs[at].summary(order[starts[at]].code))
  var branches = List<Branch>(), first_child = 0
  while level.size > 1 or (level.size == 1 and branches.is_empty()) {
    starts = cuts(level.size, at => level[at].code)
    parents = parallel.filled_by(starts.size - 1, at => {
      Branch.of(level[starts[at]..starts[at + 1]], first_child + starts[at])
    })

    first_child += level.size
    level = List.filled_by(parents.size, at => Summary {
      corners: parents[at].corners.bounds(),
      normals: parents[at].normals.bounds(),
      code: level[starts[at]].code,
    })

    branches.append(parents)
  }

  Tree { bounds: all.bounds, pages: take all.pages, twigs, branches, leaf_width }
}

fn typical_width(all: Leaves) -> F64 {
  widths = all.shells.map(shells => shells[shells.size / 2].width()).sorted()
  widths.get(widths.size / 2) else 0.0
}

data Placed { code: Int, leaf: Leaf }

fn along_curve(all: Leaves) -> List<Placed> {
  curve = Curve.through(Bounds { low: all.bounds.low * shrink, high: all.bounds.high * shrink })
  var starts: List<Int> = [0]
  for shells in all.shells { starts.push(starts[starts.size - 1] + shells.size) }

  var order = List.filled(starts[starts.size - 1], Placed { code: 0, leaf: 0 })
  parallel.parts(edit order, starts, (page, edit part) => {
    for at, shell in all.shells[page] {
      part[at] = Placed {
        code: curve.code(shell.center.to_f64()),
        leaf: Leaf(page * page_leaves + at),
      }
    }
  })

  parallel.sort_by_int(edit order, placed => placed.code)
  order
}

// Where groups of up to sixteen items start, and where the last one ends. A group that's at least
// half full ends at the curve's longest jump, since one that spanned the jump would have a large
// box.
inline fn cuts(count: Size, code_at: fn(Size) -> Int) -> List<Size> {
  var starts: List<Size> = [0], start = 0
  while count - start > lanes {
    var end = start, longest = 0
    for at in start + lanes / 2..=start + lanes {
      jump = (code_at(at - 1) ^ code_at(at)).bit_width()
      if jump >= longest { (end, longest) = (at, jump) }
    }

    starts.push(end)
    start = end
  }

  if count > 0 { starts.push(count) }
  starts
}

inline fn first_lanes(count: Size) -> u16 { u16((1 << count) - 1) }

fn Twig.of(members: [Placed], all: Leaves) -> Twig {
  require 1 <= members.size <= lanes

  var twig = Twig { shells: Shells {}, leaves: [0; lanes], used: first_lanes(members.size) }
  for lane in 0..lanes {
    leaf = members[if lane < members.size { lane } else { 0 }].leaf
    twig.shells.set(lane, all.shells[leaf / page_leaves][leaf % page_leaves])
    twig.leaves[lane] = leaf
  }

  twig
}

// What a branch knows of one child, and where the child starts on the curve.
data Summary { corners: Bounds, normals: Bounds, code: Int }

simd fn Twig.summary(self, code: Int) -> Summary {
  corners = Boxes.of(lane => @shells.corner_bounds(lane))
  normals = Boxes.of(lane => @shells.normal_bounds(lane))
  Summary { corners: corners.bounds(), normals: normals.bounds(), code }
}

fn Branch.of(children: [Summary], first_child: Size) -> Branch {
  require 1 <= children.size <= lanes

  Branch {
    corners: Boxes.of(lane => (children.get(lane) else children[0]).corners),
    normals: Boxes.of(lane => (children.get(lane) else children[0]).normals),
    first_child,
    used: first_lanes(children.size),
  }
}
