// Sixteen triangles, laid out so that a vertex is tested against all of them at once.
import vectors { vec3 }
import ./triangle { Cone, Corners, Position, Triangle, Vector }

pub const lanes = 16
pub type Lane = Int where 0 <= it < lanes

// One number for each lane.
pub type Row = [F32; lanes]

// One position for each lane.
pub data Positions { x: Row = [0.0; lanes], y: Row = [0.0; lanes], z: Row = [0.0; lanes] }

pub inline fn Positions.get(self, lane: Lane) -> Position { vec3(@x[lane], @y[lane], @z[lane]) }

pub inline fn Positions.set(edit self, lane: Lane, position: Position) {
  @x[lane] = position.x
  @y[lane] = position.y
  @z[lane] = position.z
}

pub data Packet {
  a: Positions = Positions {},
  b: Positions = Positions {},
  c: Positions = Positions {},
}

pub inline fn Packet.set(edit self, lane: Lane, positions: [Position], corners: Corners) {
  @a.set(lane, positions[corners[0]])
  @b.set(lane, positions[corners[1]])
  @c.set(lane, positions[corners[2]])
}

pub inline fn Packet.triangle(self, lane: Lane) -> Triangle {
  Triangle.of(@a.get(lane), @b.get(lane), @c.get(lane))
}

// The square of each triangle's distance from `point`. If there's a cone, that's infinite for a
// triangle that doesn't face it.
pub simd fn Packet.distances_squared(self, point: Vector, cone: Cone?) -> [F64; lanes] {
  var distances = [0.0; lanes]
  for lane in 0..lanes {
    distances[lane] = @triangle(lane).closest_to(point).distance_squared
  }

  if cone is some(wanted) {
    for lane in 0..lanes {
      distances[lane] = if @triangle(lane).faces(wanted) { distances[lane] } else { F64.infinity() }
    }
  }

  distances
}
