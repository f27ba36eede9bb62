// Finds the closest triangle to a point, without testing the ones that are plainly too far away.
//
// The triangles are sorted along a space-filling curve and cut into packets of eight. Above those
// is a tree in which each node holds two boxes for each of eight children: one around its
// triangles, and one around their unit normals.
import masks
import parallel
import vectors { vec3 }
import ./packet { Lane, Packet, Positions, lanes }
import ./triangle { Cone, Corners, Position, Spot, Triangle, Vector }

pub data Bounds { low: Position, high: Position }

// Every point is infinitely far from these.
const empty_bounds = Bounds {
  low: vec3(F32.infinity(), F32.infinity(), F32.infinity()),
  high: vec3(-F32.infinity(), -F32.infinity(), -F32.infinity()),
}

inline fn Bounds.joined(self, low: Position, high: Position) -> Bounds {
  Bounds { low: @low.min(low), high: @high.max(high) }
}

pub fn Bounds.of(positions: [Position], triangles: [Corners]) -> Bounds {
  parallel.reduce(
    triangles,
    empty_bounds,
    (bounds, [a, b, c]) => bounds.joined(
      positions[a].min(positions[b]).min(positions[c]),
      positions[a].max(positions[b]).max(positions[c]),
    ),
    (left, right) => left.joined(right.low, right.high),
  )
}

pub fn Bounds.size(self) -> Vector { @high.to_f64() - @low.to_f64() }

// One box for each lane.
data Boxes { low: Positions, high: Positions }

// Packets are numbered first, and then nodes. A node's children have consecutive numbers.
data Node { corners: Boxes, normals: Boxes, first_child: Size }

// What a node knows of one child.
data Summary { corners: Bounds, normals: Bounds }

pub type Index {
  order: List<Corners>,  // The triangle in each lane of each packet.
  packets: List<Packet>,
  nodes: List<Node>,  // The root is last.
}

pub data Hit { corners: Corners, spot: Spot }

pub fn Index.new(positions: [Position], triangles: [Corners]) -> Index {
  var order = along_curve(positions, triangles)

  // A triangle that's there twice changes no answer, so the last one fills its packet.
  if order.last() is some(last) { order.grow_to(order.size.round_up(lanes), last) }

  packets = parallel.filled_by(
    order.size / lanes,
    at => Packet.of(positions, lane => order[at * lanes + lane]),
  )

  var nodes = List<Node>(), first_child = 0
  var level = parallel.map(packets, packet => Summary.of(packet))
  while level.size > 1 or (level.size == 1 and nodes.is_empty()) {
    parents = List.filled_by(
      level.size.ceil_div(lanes),
      at => Node.of(level[at * lanes..].first_items(lanes), first_child + at * lanes),
    )

    first_child += level.size
    level = parents.map(parent => Summary {
      corners: parent.corners.bounds(),
      normals: parent.normals.bounds(),
    })

    nodes.append(parents)
  }

  Index { order, packets, nodes }
}

// Sorts triangles by the Morton codes of their centers, which keeps most neighbors together.
fn along_curve(positions: [Position], triangles: [Corners]) -> List<Corners> {
  bounds = Bounds.of(positions, triangles)
  cells_per_unit = F64(cells) / bounds.size().max_abs_component()
  var coded = parallel.map(triangles, corners => {
    Triangle { a, b, c } = Triangle.at(positions, corners)
    cell = ((a + b + c) / 3.0 - bounds.low.to_f64()) * cells_per_unit
    (Int(spread_bits(cell.x) | (spread_bits(cell.y) << 1) | (spread_bits(cell.z) << 2)), corners)
  })

  parallel.sort_by_int(edit coded, ((code, _)) => code)
  parallel.map(coded, ((_, corners)) => corners)
}

const cells = 1 << 16

// Puts two zeros between the bits of a cell's number.
inline fn spread_bits(cell: F64) -> u64 {
  var bits = u64(cell.to_int_clamped(0, cells - 1))
  bits = (bits | (bits << 16)) & 0x0000_ff00_00ff
  bits = (bits | (bits << 8)) & 0x00f0_0f00_f00f
  bits = (bits | (bits << 4)) & 0x0c30_c30c_30c3
  (bits | (bits << 2)) & 0x2492_4924_9249
}

fn Summary.of(packet: Packet) -> Summary {
  var corners = empty_bounds
  for lane in 0..lanes {
    (a, b, c) = (packet.a.get(lane), packet.b.get(lane), packet.c.get(lane))
    corners = corners.joined(a.min(b).min(c), a.max(b).max(c))
  }

  normals = packet.unit_normals()
  Summary { corners, normals: Boxes { low: normals, high: normals }.bounds() }
}

fn Node.of(children: [Summary], first_child: Size) -> Node {
  require children.size <= lanes

  var node = Node { corners: Boxes.empty(), normals: Boxes.empty(), first_child }
  for lane, child in children {
    node.corners.set(lane, child.corners)
    node.normals.set(lane, child.normals)
  }

  node
}

inline fn Boxes.empty() -> Boxes {
  Boxes { low: Positions.all(empty_bounds.low), high: Positions.all(empty_bounds.high) }
}

inline fn Boxes.set(edit self, lane: Lane, bounds: Bounds) {
  @low.set(lane, bounds.low)
  @high.set(lane, bounds.high)
}

inline fn Boxes.bounds(self) -> Bounds {
  var bounds = empty_bounds
  for lane in 0..lanes { bounds = bounds.joined(@low.get(lane), @high.get(lane)) }
  bounds
}

// The square of the distance from `point` to one of the boxes.
inline fn Boxes.distance_squared(self, lane: Lane, point: Vector) -> F64 {
  below = @low.get(lane).to_f64() - point
  above = point - @high.get(lane).to_f64()
  vec3(gap(below.x, above.x), gap(below.y, above.y), gap(below.z, above.z)).length_squared()
}

inline fn gap(below: F64, above: F64) -> F64 {
  outside = if below > above { below } else { above }
  if outside > 0.0 { outside } else { 0.0 }
}

// The square of the distance from a cone's normal to the unit normals on its rim, with room for
// their rounding to F32s.
fn rim_squared(cone: Cone) -> F64 { ((2.0 - 2.0 * cone.min_cosine).sqrt() + 1e-6).powi(2) }

// A packet or a node that's still to be searched.
data Pending { child: Size, distance_squared: F64 }

// Each level leaves at most seven children waiting, and no list is long enough for 19 levels.
const max_pending = 7 * 19

// The closest triangle within `reach` of `point`. If there's a cone, only those that face it count.
pub simd fn Index.closest(self, point: Vector, cone: Cone?, reach: F64) -> Hit? {
  if @nodes.is_empty() { return none }

  normal = cone?.normal else Vector.zero()
  rim = cone.map(wanted => rim_squared(wanted)) else F64.infinity()
  var least = (reach * reach).nextafter(F64.infinity()), best: Size? = none
  var pending = [Pending { child: 0, distance_squared: 0.0 }; max_pending], count = 1
  pending[0].child = @packets.size + @nodes.size - 1
  while count > 0 {
    count -= 1
    Pending { child, distance_squared } = pending[count]
    if distance_squared >= least { continue }

    if child < @packets.size {
      for lane, distance in @packets[child].distances_squared(point, cone) {
        if distance < least { (least, best) = (distance, child * lanes + lane) }
      }

      continue
    }

    node = @nodes[child - @packets.size]
    var distances = [0.0; lanes], near: u64 = 0
    for lane in 0..lanes {
      distance = node.corners.distance_squared(lane, point)
      may_face = node.normals.distance_squared(lane, normal) <= rim
      distances[lane] = if may_face { distance } else { F64.infinity() }
    }

    for lane in 0..lanes {
      near |= if distances[lane] < least { u64(1) << lane } else { 0 }
    }

    // The nearest child goes on top, since what it finds usually rules out the others.
    first = count
    while near != 0 {
      lane = masks.first_set_bit(near)
      near = masks.clear_first_set_bit(near)
      pending[count] = Pending { child: node.first_child + lane, distance_squared: distances[lane] }
      if count > first and distances[lane] > pending[count - 1].distance_squared {
        pending.swap(count - 1, count)
      }

      count += 1
    }
  }

  at = try best
  Hit { corners: @order[at], spot: @packets[at / lanes].triangle(at % lanes).closest_to(point) }
}
