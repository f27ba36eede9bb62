// A shell is a box around a leaf's triangles that's turned to lie along them, and a ball around
// their unit normals. On a smooth surface it's nearly flat, so it gives almost the true distance.
//
// Shells are in F32s. Each is a little too large, so that rounding can't hide a triangle.
import vectors { vec3 }
import ./bounds { Bounds, cross, dot, greater, highest, lesser, lowest, squared }
import ./packet { Lane, Packet, Positions, Row, lanes, shrink }
import ./triangle { Position }

// Covers a few roundings of an F32, as a share of its size.
const rounding: F32 = 1e-6

// An axis is a unit vector times this.
const axis_unit: F32 = 32_767.0

pub data Shell {
  center: Position,
  normal: [i16; 3],  // This is both the box's first axis and the middle of the ball.
  along: [i16; 3],
  radii: [u16; 3],  // These and `spread` are the high halves of F32s.
  spread: u16,      // The ball's radius.
}

// The length of its second longest side, in the mesh's units.
pub fn Shell.width(self) -> F64 { 2.0 * F64(widened(min(@radii[1], @radii[2]))) / F64(shrink) }

inline fn widened(half: u16) -> F32 { F32.from_bits(u32(half) << 16) }

inline fn rounded_up(length: F32) -> u16 { u16.wrap(length.bits() >> 16) +% 1 }

inline fn axis(x: i16, y: i16, z: i16) -> Position {
  vec3(F32(x), F32(y), F32(z)) * (1.0 / axis_unit)
}

inline fn turned(offset: Position, normal: Position, along: Position) -> Position {
  vec3(dot(offset, normal), dot(offset, along), dot(offset, cross(normal, along)))
}

// A share of a box's whole size, for each of its axes.
inline fn margin(radii: Position, share: F32) -> Position {
  length = (radii.x + radii.y + radii.z) * share
  vec3(length, length, length)
}

// One shell for each lane.
pub data Shells {
  center: Positions = Positions {},
  normal: [[i16; lanes]; 3] = [[0; lanes]; 3],
  along: [[i16; lanes]; 3] = [[0; lanes]; 3],
  radii: [[u16; lanes]; 3] = [[0; lanes]; 3],
  spread: [u16; lanes] = [0; lanes],
}

pub inline fn Shells.get(self, lane: Lane) -> Shell {
  Shell {
    center: @center.get(lane),
    normal: [@normal[0][lane], @normal[1][lane], @normal[2][lane]],
    along: [@along[0][lane], @along[1][lane], @along[2][lane]],
    radii: [@radii[0][lane], @radii[1][lane], @radii[2][lane]],
    spread: @spread[lane],
  }
}

pub inline fn Shells.set(edit self, lane: Lane, shell: Shell) {
  @center.set(lane, shell.center)
  for k in 0..3 {
    @normal[k][lane] = shell.normal[k]
    @along[k][lane] = shell.along[k]
    @radii[k][lane] = shell.radii[k]
  }

  @spread[lane] = shell.spread
}

inline fn Shells.normal_in(self, lane: Lane) -> Position {
  axis(@normal[0][lane], @normal[1][lane], @normal[2][lane])
}

inline fn Shells.along_in(self, lane: Lane) -> Position {
  axis(@along[0][lane], @along[1][lane], @along[2][lane])
}

inline fn Shells.radii_in(self, lane: Lane) -> Position {
  vec3(widened(@radii[0][lane]), widened(@radii[1][lane]), widened(@radii[2][lane]))
}

// A shell's axes are only at right angles to within a ten-thousandth. A length that's measured
// along them is sure not to be too long once it's multiplied by this.
pub const skew: F32 = 0.9995

// How far a point is outside a shell, along each of its axes.
pub inline fn Shells.gap_to(self, lane: Lane, point: Position) -> Position {
  offset = turned(point - @center.get(lane), @normal_in(lane), @along_in(lane))
  highest(offset.abs() - @radii_in(lane), Position.zero())
}

// The same, but to the far one of its two broad sides. It's about as far as a triangle can be.
pub inline fn Shells.gap_across(self, lane: Lane, point: Position) -> Position {
  height = dot(point - @center.get(lane), @normal_in(lane)).abs()
  Position { ..@gap_to(lane, point), x: height + @radii_in(lane).x }
}

// Whether some triangle's unit normal may be within `rim` of `normal`.
pub inline fn Shells.may_face(self, lane: Lane, normal: Position, rim: F32) -> Bool {
  limit = rim + widened(@spread[lane])
  squared(normal - @normal_in(lane)) <= limit * limit
}

pub inline fn Shells.corner_bounds(self, lane: Lane) -> Bounds {
  (normal, along, radii) = (@normal_in(lane), @along_in(lane), @radii_in(lane))
  reach = normal.abs() * radii.x + along.abs() * radii.y + cross(normal, along).abs() * radii.z
  center = @center.get(lane)
  Bounds.around(center, reach + margin(radii, 1e-3) + center.abs() * rounding)
}

pub inline fn Shells.normal_bounds(self, lane: Lane) -> Bounds {
  spread = widened(@spread[lane])
  Bounds.around(@normal_in(lane), vec3(spread, spread, spread))
}

// What was found out about sixteen leaves.
pub data Fit {
  shells: Shells = Shells {},
  low: Positions = Positions {},  // These are the exact bounds, and aren't shrunk.
  high: Positions = Positions {},
  is_scattered: [Bool; lanes] = [false; lanes],  // Its triangles are too far apart for one shell.
}

// Fits a shell to each of sixteen leaves. Each lane is a leaf, and each packet has one triangle of
// it.
pub simd fn Fit.of(triangles: [Packet; lanes]) -> Fit {
  var low = triangles[0].a, high = low
  for packet in triangles {
    for lane in 0..lanes {
      (a, b, c) = (packet.a.get(lane), packet.b.get(lane), packet.c.get(lane))
      low.set(lane, lowest(lowest(low.get(lane), a), lowest(b, c)))
      high.set(lane, highest(highest(high.get(lane), a), highest(b, c)))
    }
  }

  // Directions are worked out as if each leaf were 1 across, so that no product overflows.
  var scale: Row = [0.0; lanes]
  for lane in 0..lanes {
    size = high.get(lane) * shrink - low.get(lane) * shrink
    scale[lane] = shrink / greater(greater(size.x, size.y), greater(size.z, 1e-30))
  }

  var fit = Fit { low, high }
  fit.aim(triangles, scale)
  fit.measure(triangles)
  fit.find_scattered(triangles, scale)
  fit
}

// A shell's three sides may have this many times the area of its triangles. A flat patch's have
// about as much as they do, and a ring around a finger's about twice as much.
const most_slack: F32 = 4.0

// Small triangles are scattered if they can't reach across their leaf. Long ones, such as strands
// of fur, can do that and still be far apart, which shows in a shell that's mostly empty.
inline fn Fit.find_scattered(edit self, triangles: [Packet; lanes], scale: Row) {
  var edges: Row = [0.0; lanes], areas: Row = [0.0; lanes]
  for packet in triangles {
    for lane in 0..lanes {
      (ab, ac) = scaled_edges(packet, lane, scale[lane])
      edges[lane] += greater(squared(ab), squared(ac))
      areas[lane] += 0.5 * squared(cross(ab, ac)).sqrt()
    }
  }

  for lane in 0..lanes {
    Position { x, y, z } = @shells.radii_in(lane) * scale[lane] * (2.0 / shrink)
    @is_scattered[lane] =
      (edges[lane] * F32(lanes) < 1.0) | (x * y + y * z + z * x > most_slack * areas[lane])
  }
}

// Chooses the axes, and finds how far the normals spread.
inline fn Fit.aim(edit self, triangles: [Packet; lanes], scale: Row) {
  var sum = Positions {}
  for packet in triangles {
    for lane in 0..lanes {
      (ab, ac) = scaled_edges(packet, lane, scale[lane])
      sum.set(lane, sum.get(lane) + cross(ab, ac))
    }
  }

  var normal = Positions {}, along = Positions {}
  for lane in 0..lanes {
    up = if is_usable(sum.get(lane), 1e-20) { unit(sum.get(lane)) } else { vec3(F32(0), 0.0, 1.0) }
    normal.set(lane, up)

    // Most files list triangles in strips, so the first and last are the leaf's two ends.
    run = (triangles[lanes - 1].a.get(lane) - triangles[0].a.get(lane)) * scale[lane]
    spare = if up.x.abs() < 0.7 { vec3(F32(1), 0.0, 0.0) } else { vec3(F32(0), 1.0, 0.0) }
    side = if is_usable(cross(up, run), 1e-4) { cross(up, run) } else { cross(up, spare) }
    along.set(lane, unit(cross(side, up)))
  }

  @shells.normal = [to_axis(normal.x), to_axis(normal.y), to_axis(normal.z)]
  @shells.along = [to_axis(along.x), to_axis(along.y), to_axis(along.z)]
  @shells.spread = spread_around(normal, triangles, scale)
}

inline fn scaled_edges(packet: Packet, lane: Lane, scale: F32) -> (Position, Position) {
  a = packet.a.get(lane)
  ((packet.b.get(lane) - a) * scale, (packet.c.get(lane) - a) * scale)
}

inline fn unit(vector: Position) -> Position { vector * (1.0 / squared(vector).sqrt()) }

// This is false of a vector that's too short, and of one that has overflowed.
inline fn is_usable(vector: Position, least_squared: F32) -> Bool {
  (squared(vector) > least_squared) & (squared(vector) < 1e6)
}

inline fn to_axis(components: Row) -> [i16; lanes] {
  // Adding this rounds a small number to an integer, which is left in the low bits.
  rounder: F32 = 12_582_912.0
  var found = [i16(0); lanes]
  for lane in 0..lanes {
    found[lane] = i16.wrap((components[lane] * axis_unit + rounder).bits())
  }

  found
}

inline fn spread_around(middle: Positions, triangles: [Packet; lanes], scale: Row) -> [u16; lanes] {
  var least: Row = [1.0; lanes]  // This is a cosine, which is squared but keeps its sign.
  for packet in triangles {
    for lane in 0..lanes {
      (ab, ac) = scaled_edges(packet, lane, scale[lane])
      normal = cross(ab, ac)
      height = dot(normal, middle.get(lane))
      cosine = height * height.abs() / squared(normal)

      // F32s can't tell which way a sliver faces.
      is_clear = squared(normal) > 1e-6 * squared(ab) * squared(ac) + 1e-20
      least[lane] = lesser(if is_clear { cosine } else { -1.0 }, least[lane])
    }
  }

  var spread = [u16(0); lanes]
  for lane in 0..lanes {
    cosine = least[lane].abs().sqrt() * if least[lane] < 0.0 { F32(-1) } else { 1.0 }
    spread[lane] = rounded_up((2.0 - 2.0 * cosine + 4.0 * rounding).sqrt() + 1e-3)
  }

  spread
}

// Finds each box's center and radii, along the axes as they were rounded.
inline fn Fit.measure(edit self, triangles: [Packet; lanes]) {
  var normal = Positions {}, along = Positions {}, origin = Positions {}
  for lane in 0..lanes {
    normal.set(lane, @shells.normal_in(lane))
    along.set(lane, @shells.along_in(lane))
    origin.set(lane, triangles[0].a.get(lane) * shrink)
  }

  var low = Positions {}, high = Positions {}
  for packet in triangles {
    for lane in 0..lanes {
      a = turned(packet.a.get(lane) * shrink - origin.get(lane), normal.get(lane), along.get(lane))
      b = turned(packet.b.get(lane) * shrink - origin.get(lane), normal.get(lane), along.get(lane))
      c = turned(packet.c.get(lane) * shrink - origin.get(lane), normal.get(lane), along.get(lane))
      low.set(lane, lowest(lowest(low.get(lane), a), lowest(b, c)))
      high.set(lane, highest(highest(high.get(lane), a), highest(b, c)))
    }
  }

  for lane in 0..lanes {
    (n, u) = (normal.get(lane), along.get(lane))
    wanted = (low.get(lane) + high.get(lane)) * 0.5
    center = origin.get(lane) + (n * wanted.x + u * wanted.y + cross(n, u) * wanted.z)
    @shells.center.set(lane, center)

    // The center has been rounded, so the radii are measured from where it really is.
    middle = turned(center - origin.get(lane), n, u)
    radii = highest(high.get(lane) - middle, middle - low.get(lane))
    padded = radii + margin(radii, 8.0 * rounding)
    for k in 0..3 { @shells.radii[k][lane] = rounded_up(padded.component(k)) }
  }
}
