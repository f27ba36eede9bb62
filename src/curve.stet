// Sorts points along a Morton curve, which keeps most neighbors together.
import parallel
import sorted/numbers
import ./bounds { Bounds }
import ./triangle { Vector }

// A point's place on the curve is in the high bits, and the number of what's there in the low ones.
pub type Key = u64

pub type Curve { origin: Vector, cells_per_unit: F64, number_mask: u64 }

const cells = 1 << 16

// A key can hold this number.
pub spec fn Curve.has_room_for(self, number: Size) -> Bool {
  u64(number) & @number_mask == u64(number)
}

// A curve for numbering things from 0 to `count`.
pub fn Curve.through(box: Bounds, count: Size) -> Curve {
  claim every number in 0..=count { result.has_room_for(number) }

  Curve {
    origin: box.low.to_f64(),
    cells_per_unit: F64(cells) / box.size().max_abs_component(),
    number_mask: (u64(1) << u64(count).bit_width()) - 1,
  }
}

// A point that's outside the box counts as on its side.
pub inline fn Curve.key(self, point: Vector, number: Size) -> Key {
  claim if @has_room_for(number) { @number(result) == number }

  cell = (point - @origin) * @cells_per_unit
  place = spread_bits(cell.x) | (spread_bits(cell.y) << 1) | (spread_bits(cell.z) << 2)
  @place(place <<% 16) | u64(number)
}

pub inline fn Curve.place(self, key: Key) -> u64 { key & ~@number_mask }

pub inline fn Curve.number(self, key: Key) -> Size { Size(key & @number_mask) }

// Puts two zeros between the bits of a cell's number.
inline fn spread_bits(cell: F64) -> u64 {
  var bits = u64(cell.to_int_clamped(0, cells - 1))
  bits = (bits | (bits << 16)) & 0x0000_ff00_00ff
  bits = (bits | (bits << 8)) & 0x00f0_0f00_f00f
  bits = (bits | (bits << 4)) & 0x0c30_c30c_30c3
  (bits | (bits << 2)) & 0x2492_4924_9249
}

// Splits the keys into ranges, at pivots from a sample, and sorts each on its own core.
pub fn sort(edit keys: [Key], splits: Int = 3, least_to_split: Size = 1 << 14) {
  claim is_permutation(keys, old keys)

  if splits == 0 or keys.size < max(least_to_split, 1) { return numbers.sort_u64s(edit keys) }

  pivot = List.filled_by(63, at => keys[at * keys.size / 63]).sorted()[31]
  var below = 0
  for at in 0..keys.size {
    invariant is_permutation(keys, old keys)

    key = keys[at]
    keys[at] = keys[below]
    keys[below] = key
    below += Int(key < pivot)
  }

  parallel.parts(
    edit keys,
    [0, below, keys.size],
    (_, edit part) => sort(edit part, splits - 1, least_to_split),
  )
}
