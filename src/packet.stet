// Eight triangles, laid out so that a vertex is tested against all of them at once.
import vectors { vec3 }
import ./triangle { Cone, Corners, Position, Triangle, Vector }

pub const lanes = 8
pub type Lane = Int where 0 <= it < lanes

// One position for each lane.
pub data Positions { x: [F32; lanes], y: [F32; lanes], z: [F32; lanes] }

pub inline fn Positions.all(position: Position) -> Positions {
  Positions { x: [position.x; lanes], y: [position.y; lanes], z: [position.z; lanes] }
}

pub inline fn Positions.get(self, lane: Lane) -> Position { vec3(@x[lane], @y[lane], @z[lane]) }

pub inline fn Positions.set(edit self, lane: Lane, position: Position) {
  @x[lane] = position.x
  @y[lane] = position.y
  @z[lane] = position.z
}

pub data Packet { a: Positions, b: Positions, c: Positions }

// `corners_in` gives each lane's triangle.
pub inline fn Packet.of(positions: [Position], corners_in: fn(Lane) -> Corners) -> Packet {
  zeros = Positions.all(Position.zero())
  var packet = Packet { a: zeros, b: zeros, c: zeros }
  for lane in 0..lanes {
    [a, b, c] = corners_in(lane)
    packet.a.set(lane, positions[a])
    packet.b.set(lane, positions[b])
    packet.c.set(lane, positions[c])
  }

  packet
}

pub inline fn Packet.triangle(self, lane: Lane) -> Triangle {
  Triangle.of(@a.get(lane), @b.get(lane), @c.get(lane))
}

// The square of each triangle's distance from `point`. If there's a cone, that's infinite for a
// triangle that doesn't face it.
pub simd fn Packet.distances_squared(self, point: Vector, cone: Cone?) -> [F64; lanes] {
  var distances = [0.0; lanes]
  for lane in 0..lanes {
    distances[lane] = @triangle(lane).closest_to(point).distance_squared
  }

  if cone is some(wanted) {
    for lane in 0..lanes {
      distances[lane] = if @triangle(lane).faces(wanted) { distances[lane] } else { F64.infinity() }
    }
  }

  distances
}

// A triangle with no area gets zeros.
pub simd fn Packet.unit_normals(self) -> Positions {
  var x = [F32(0); lanes], y = [F32(0); lanes], z = [F32(0); lanes]
  for lane in 0..lanes {
    normal = @triangle(lane).normal()
    length = normal.length()
    unit = (normal * (1.0 / if length > 0.0 { length } else { 1.0 })).to_f32()
    (x[lane], y[lane], z[lane]) = (unit.x, unit.y, unit.z)
  }

  Positions { x, y, z }
}
