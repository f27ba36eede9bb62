// Sixteen triangles, laid out so that a vertex is tested against all of them at once.
import vectors { vec3 }
import ./bounds { cross, dot, greater, highest, lesser }
import ./triangle { Position, Triangle }

pub const lanes = 16
pub type Lane = Int where 0 <= it < lanes

// One number for each lane.
pub type Row = [F32; lanes]

pub inline fn least_in(row: Row) -> F32 { fold_row(row, (a, b) => lesser(a, b)) }

pub inline fn greatest_in(row: Row) -> F32 { fold_row(row, (a, b) => greater(a, b)) }

// Joins the halves of a row until one number is left.
inline fn fold_row(row: Row, join: fn(F32, F32) -> F32) -> F32 {
  var eight = [F32(0); 8], four = [F32(0); 4]
  for k in 0..8 { eight[k] = join(row[k], row[k + 8]) }
  for k in 0..4 { four[k] = join(eight[k], eight[k + 4]) }
  join(join(four[0], four[2]), join(four[1], four[3]))
}

// One position for each lane.
pub data Positions { x: Row = [0.0; lanes], y: Row = [0.0; lanes], z: Row = [0.0; lanes] }

pub inline fn Positions.get(self, lane: Lane) -> Position { vec3(@x[lane], @y[lane], @z[lane]) }

pub inline fn Positions.set(edit self, lane: Lane, position: Position) {
  @x[lane] = position.x
  @y[lane] = position.y
  @z[lane] = position.z
}

pub data Packet {
  a: Positions = Positions {},
  b: Positions = Positions {},
  c: Positions = Positions {},
}

pub inline fn Packet.triangle(self, lane: Lane) -> Triangle {
  Triangle.of(@a.get(lane), @b.get(lane), @c.get(lane))
}

// The tree holds lengths times this, so that no difference between two positions overflows.
pub const shrink: F32 = 0.0625

// A distance from `point` that each triangle is sure not to be within. It's usually short of the
// true one by only a millionth of the triangle's size. The point and the result are shrunk.
//
// Along any direction, a triangle is at least as far away as its nearest corner. So the direction
// to the closest point only has to be guessed, and no slip or rounding in the guess does any harm.
pub inline fn Packet.least_distances(self, point: Position) -> Row {
  @seen_from(point).least_distances()
}

// Each lane's triangle is moved so that the point is at the origin, and scaled down by `size` so
// that no coordinate is above 1.
pub data View { triangles: Packet = Packet {}, size: Row = [0.0; lanes] }

pub inline fn Packet.seen_from(self, point: Position) -> View {
  var a = Positions {}, b = Positions {}, c = Positions {}, size: Row = [0.0; lanes]
  for lane in 0..lanes {
    (first, second, third) =
      (@a.get(lane) * shrink - point, @b.get(lane) * shrink - point, @c.get(lane) * shrink - point)
    sizes = highest(highest(first.abs(), second.abs()), third.abs())
    size[lane] = greater(greater(sizes.x, sizes.y), greater(sizes.z, 1e-37))
    scale = 1.0 / size[lane]
    a.set(lane, first * scale)
    b.set(lane, second * scale)
    c.set(lane, third * scale)
  }

  View { triangles: Packet { a, b, c }, size }
}

pub inline fn View.least_distances(self) -> Row {
  var distances: Row = [0.0; lanes]
  for lane in 0..lanes {
    (a, b, c) = (@triangles.a.get(lane), @triangles.b.get(lane), @triangles.c.get(lane))
    toward = toward_closest(a, b, c)
    nearest = lesser(lesser(dot(toward, a), dot(toward, b)), dot(toward, c))
    distances[lane] =
      greater(nearest / greater(dot(toward, toward), 1e-30).sqrt() - 2e-6, 0.0) * @size[lane]
  }

  distances
}

inline fn toward_closest(a: Position, b: Position, c: Position) -> Position {
  normal = cross(b - a, c - a)
  across = cross(a, normal)
  (b_share, c_share) = (dot(c - a, across), dot(a - b, across))
  a_share = dot(normal, normal) - b_share - c_share

  // If the point isn't over the triangle, try the edge across from the corner with the least share.
  least = lesser(lesser(a_share, b_share), c_share)
  from = if a_share == least { b } else { a }
  edge = (if c_share < lesser(a_share, b_share) { b } else { c }) - from
  whole = dot(edge, edge) + 1e-12
  along = lesser(greater(-dot(from, edge), 0.0), whole)
  side: F32 = if dot(normal, a) < 0.0 { -1.0 } else { 1.0 }
  if least > 0.0 { normal * side } else { from * whole + edge * along }
}
