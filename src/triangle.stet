// The geometry of one triangle.
//
// Positions are stored as F32s, but the arithmetic is in F64s. A product of up to six F32s neither
// overflows nor vanishes there, so nothing here depends on a mesh's units. The functions are inline
// and have no early returns, so that the search can run them in vector lanes.
import vectors { Vec3 }

pub type Position = Vec3<F32>
pub type Vector = Vec3<F64>

// Seen from the front, the corners go counterclockwise.
pub data Triangle { a: Vector, b: Vector, c: Vector }

// A triangle, as the numbers of its vertices.
pub type Corners = [u32; 3]

// A point on a triangle, as the shares of corners b and c in it, and how far it is from a query.
pub data Spot { b_share: F64, c_share: F64, distance_squared: F64 }

pub inline fn Spot.a_share(self) -> F64 { 1.0 - @b_share - @c_share }

// The side that a compatible triangle faces: within some angle of `normal`, whose length is 1.
pub data Cone { normal: Vector, min_cosine: F64 }

// `direction` can have any length.
pub inline fn Cone.has(self, direction: Vector) -> Bool {
  along = direction.dot(@normal)
  (along > 0.0) & (along * along >= @min_cosine * @min_cosine * direction.length_squared())
}

// Rounding moves an angle a little, so one that's within this many degrees of a limit is at it.
pub const angle_slack = 0.0005

pub inline fn Triangle.of(a: Position, b: Position, c: Position) -> Triangle {
  Triangle { a: a.to_f64(), b: b.to_f64(), c: c.to_f64() }
}

// Points out of the front. Its length is twice the triangle's area.
pub inline fn Triangle.normal(self) -> Vector { (@b - @a).cross(@c - @a) }

// Corners that were in line seldom are once they're rounded, and the trace of area that's left can
// face any way. So a triangle has none if its height is within both a hundredth of its length
// and 1e-5 of its distance from the origin, which is what rounding to six digits can do.
pub inline fn Triangle.has_area(self) -> Bool {
  length_squared = longest_squared(@b - @a, @c - @b, @a - @c)
  rounding_squared = 1e-10 * longest_squared(@a, @b, @c)
  area_squared = @normal().length_squared()
  (area_squared > length_squared * rounding_squared)
    | (area_squared > length_squared * length_squared * 1e-4)
}

inline fn longest_squared(a: Vector, b: Vector, c: Vector) -> F64 {
  max(a.length_squared(), max(b.length_squared(), c.length_squared()))
}

// However wide the cone is, this is false of a triangle that's edge-on, faces away or has no area.
pub inline fn Triangle.faces(self, cone: Cone) -> Bool {
  claim if result { (@b - @a).cross(@c - @a).dot(cone.normal) > 0.0 }

  cone.has(@normal())
}

// The corners are sorted by position first, so that the distance rounds alike however they're
// listed. Their shares then go back through the same swaps.
pub inline fn Triangle.closest_to(self, point: Vector) -> Spot {
  var a = @a, b = @b, c = @c
  first = put_in_order(edit a, edit b)
  second = put_in_order(edit b, edit c)
  third = put_in_order(edit a, edit b)

  spot = Triangle { a, b, c }.closest_as_listed(point)
  var a_share = max(spot.a_share(), 0.0), b_share = spot.b_share, c_share = spot.c_share
  swap_if(third, edit a_share, edit b_share)
  swap_if(second, edit b_share, edit c_share)
  swap_if(first, edit a_share, edit b_share)
  Spot { ..spot, b_share, c_share }
}

// Triangles at the same three positions are exactly as close to any point. Every other order of the
// corners is made of these two.
pub proof fn corner_order_is_ignored(a: Vector, b: Vector, c: Vector, point: Vector) {
  require a.is_finite() and b.is_finite() and c.is_finite()
  require a != b and b != c and c != a

  spec distance = Triangle { a, b, c }.closest_to(point).distance_squared
  claim identical(Triangle { a: b, b: a, c }.closest_to(point).distance_squared, distance)
  claim identical(Triangle { a, b: c, c: b }.closest_to(point).distance_squared, distance)
}

// Returns whether it swapped them.
inline fn put_in_order(edit low: Vector, edit high: Vector) -> Bool {
  is_backward = (high.x < low.x)
    | ((high.x == low.x) & ((high.y < low.y) | ((high.y == low.y) & (high.z < low.z))))
  swap_if(is_backward, edit low, edit high)
  is_backward
}

inline fn swap_if<T: Plain + Copy>(is_wanted: Bool, edit first: T, edit second: T) {
  (first, second) = if is_wanted { (second, first) } else { (first, second) }
}

// The closest point is on an edge, or else straight below `point`. Each candidate's distance is
// measured to a real point of the triangle, so rounding in a sliver can't make it seem too close.
// An edge's is measured from its own first end, so that it's the same for the triangle beside it.
inline fn Triangle.closest_as_listed(self, point: Vector) -> Spot {
  (ab, ac, bc) = (@b - @a, @c - @a, @c - @b)
  (ap, bp) = (point - @a, point - @b)

  on_ab = share_along(ab, ap)
  on_ac = share_along(ac, ap)
  on_bc = share_along(bc, bp)
  on_edge = closer(
    closer(spot_at(on_ab, 0.0, ap - ab * on_ab), spot_at(0.0, on_ac, ap - ac * on_ac)),
    spot_at(1.0 - on_bc, on_bc, bp - bc * on_bc),
  )

  // With no area the shares are NaNs, which aren't inside.
  normal = @normal()
  across = ap.cross(normal) * (1.0 / normal.length_squared())
  (b_share, c_share) = (-ac.dot(across), ab.dot(across))
  below = spot_at(b_share, c_share, ap - ab * b_share - ac * c_share)
  is_inside = (below.b_share >= 0.0) & (below.c_share >= 0.0) & (below.a_share() >= 0.0)
  if is_inside { closer(on_edge, below) } else { on_edge }
}

// How far along `edge`, from 0 to 1, its closest point to `offset` is. It's 0 if it has no length.
inline fn share_along(edge: Vector, offset: Vector) -> F64 {
  share = offset.dot(edge) / edge.length_squared()
  from_start = if share > 0.0 { share } else { 0.0 }
  if from_start < 1.0 { from_start } else { 1.0 }
}

// `gap` leads from the spot to the query.
inline fn spot_at(b_share: F64, c_share: F64, gap: Vector) -> Spot {
  Spot { b_share, c_share, distance_squared: gap.length_squared() }
}

inline fn closer(first: Spot, second: Spot) -> Spot {
  if second.distance_squared < first.distance_squared { second } else { first }
}
