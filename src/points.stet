// A list of positions, from which sixteen can be loaded into lanes quickly.
import vectors { vec3 }
import ./bounds { Bounds }
import ./packet { Lane, Packet, Positions, lanes }
import ./triangle { Corners, Position, Triangle, Vector }

// There's one spare number at the end, so that any position can be loaded as a vector of four.
pub type Points { coordinates: List<F32> }

pub fn Points.empty() -> Points { Points { coordinates: [0.0] } }

pub inline fn Points.made_by(count: Size, position_at: fn(Size) -> Position) -> Points {
  var coordinates = List.filled(3 * count + 1, F32(0))
  edit all = coordinates[..3 * count]
  for at in 0..count {
    Position { x, y, z } = position_at(at)
    (all[3 * at], all[3 * at + 1], all[3 * at + 2]) = (x, y, z)
  }

  Points { coordinates }
}

pub fn Points.reserve(edit self, more: Size) { @coordinates.reserve_exact(3 * more) }

pub fn Points.extend(edit self, more: Points) {
  @coordinates.pop()
  @coordinates.extend(more.coordinates)
}

pub inline fn Points.size(self) -> Size { @coordinates.size / 3 }

pub inline fn Points.at(self, number: Size) -> Position {
  found = @coordinates[3 * number..3 * number + 3]
  vec3(found[0], found[1], found[2])
}

pub inline fn Points.triangle(self, corners: Corners) -> Triangle {
  claim identical(result, @placed(corners))

  Triangle.of(@at(corners[0]), @at(corners[1]), @at(corners[2]))
}

pub inline fn Points.prefetch(self, number: Size) { @coordinates.prefetch(3 * number) }

pub fn Points.bounds(self) -> Bounds {
  var box = bounds.empty
  for number in 0..@size() { box = box.joined(Bounds.at(@at(number))) }
  box
}

pub simd fn Points.first_not_finite(self) -> Size? {
  if @coordinates.count(each => not (each.abs() <= F32.max_value())) == 0 { return none }
  (try @coordinates.find_where(each => not each.is_finite())) / 3
}

spec fn is_at(coordinates: [F32], vertex: Int, found: Positions, lane: Lane) -> Bool {
  0 <= 3 * vertex <= coordinates.size - 3
    and identical(found.x[lane], coordinates[3 * vertex])
    and identical(found.y[lane], coordinates[3 * vertex + 1])
    and identical(found.z[lane], coordinates[3 * vertex + 2])
}

spec fn are_at(coordinates: [F32], a: Int, b: Int, c: Int, found: Packet, lane: Lane) -> Bool {
  is_at(coordinates, a, found.a, lane)
    and is_at(coordinates, b, found.b, lane)
    and is_at(coordinates, c, found.c, lane)
}

spec fn Points.vector(self, vertex: u32) -> Vector {
  if 3 * vertex + 3 > @coordinates.size { return Vector.zero() }
  vec3(
    F64(@coordinates[3 * vertex]),
    F64(@coordinates[3 * vertex + 1]),
    F64(@coordinates[3 * vertex + 2]),
  )
}

// What `triangle` gives, for claims.
pub spec fn Points.placed(self, corners: Corners) -> Triangle {
  Triangle { a: @vector(corners[0]), b: @vector(corners[1]), c: @vector(corners[2]) }
}

// `vertex_in` gives a corner of a lane's triangle.
pub inline fn Points.packet(self, vertex_in: fn(Lane, Int) -> u32) -> Packet {
  claim every lane in 0..lanes {
    identical(
      result.triangle(lane),
      @placed([vertex_in(lane, 0), vertex_in(lane, 1), vertex_in(lane, 2)]),
    )
  }

  packet_from(@coordinates, vertex_in)
}

// The same for corners that are counted from `base`. Away from the end, none needs a bounds check.
pub inline fn Points.packet_near(self, base: Size, corners: [[u16; 3]; lanes]) -> Packet {
  claim every lane in 0..lanes {
    are_at(
      @coordinates,
      base + corners[lane][0],
      base + corners[lane][1],
      base + corners[lane][2],
      result,
      lane,
    )
  }

  from = @coordinates[3 * base..]
  if from.size <= 3 << 16 { return packet_at_end(from, corners) }
  packet_from(from[..(3 << 16) + 1], (lane, k) => corners[lane][k])
}

simd fn packet_at_end(coordinates: [F32], corners: [[u16; 3]; lanes]) -> Packet {
  claim every lane in 0..lanes {
    are_at(coordinates, corners[lane][0], corners[lane][1], corners[lane][2], result, lane)
  }

  packet_from(coordinates, (lane, k) => corners[lane][k])
}

inline fn packet_from(coordinates: [F32], vertex_in: fn(Lane, Int) -> u32) -> Packet {
  Packet {
    a: load(coordinates, lane => vertex_in(lane, 0)),
    b: load(coordinates, lane => vertex_in(lane, 1)),
    c: load(coordinates, lane => vertex_in(lane, 2)),
  }
}

// Written this way, it's one load for each position and a few shuffles.
inline fn load(coordinates: [F32], vertex_in: fn(Lane) -> u32) -> Positions {
  claim every lane in 0..lanes { is_at(coordinates, vertex_in(lane), result, lane) }

  var fours = [F32(0); 4 * lanes], found = Positions {}
  for lane in 0..lanes {
    first = 3 * Int(vertex_in(lane))
    four = coordinates[first..first + 4]
    for k in 0..4 { fours[4 * lane + k] = four[k] }
  }

  for lane in 0..lanes { found.x[lane] = fours[4 * lane] }
  for lane in 0..lanes { found.y[lane] = fours[4 * lane + 1] }
  for lane in 0..lanes { found.z[lane] = fours[4 * lane + 2] }
  found
}
