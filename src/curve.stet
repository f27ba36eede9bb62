// Sorts points along a Morton curve, which keeps most neighbors together.
import parallel
import sorted/numbers
import ./bounds { Bounds }
import ./triangle { Position, Vector }

// A point's place on the curve is in the high bits, and the number of what's there in the low ones.
pub type Key = u64

pub type Curve { origin: Vector, cells_per_unit: F64, number_mask: u64 }

const cells = 1 << 16

// A key can hold this number.
pub spec fn Curve.has_room_for(self, number: Size) -> Bool {
  u64(number) & @number_mask == u64(number)
}

// A curve for numbering things from 0 to `count`.
pub fn Curve.through(box: Bounds, count: Size) -> Curve {
  claim every number in 0..=count { result.has_room_for(number) }

  Curve {
    origin: box.low.to_f64(),
    cells_per_unit: F64(cells) / box.size().max_abs_component(),
    number_mask: (u64(1) << u64(count).bit_width()) - 1,
  }
}

// A point that's outside the box counts as on its side.
pub inline fn Curve.key(self, point: Vector, number: Size) -> Key {
  claim if @has_room_for(number) { @number(result) == number }

  cell = (point - @origin) * @cells_per_unit
  place = spread_bits(cell.x) | (spread_bits(cell.y) << 1) | (spread_bits(cell.z) << 2)
  @place(place <<% 16) | u64(number)
}

pub inline fn Curve.place(self, key: Key) -> u64 { key & ~@number_mask }

pub inline fn Curve.number(self, key: Key) -> Size { Size(key & @number_mask) }

// Puts two zeros between the bits of a cell's number.
inline fn spread_bits(cell: F64) -> u64 {
  var bits = u64(cell.to_int_clamped(0, cells - 1))
  bits = (bits | (bits << 16)) & 0x0000_ff00_00ff
  bits = (bits | (bits << 8)) & 0x00f0_0f00_f00f
  bits = (bits | (bits << 4)) & 0x0c30_c30c_30c3
  (bits | (bits << 2)) & 0x2492_4924_9249
}

// Puts keys in the curve's order. `point_at` gives the point that has a number.
//
// Beside one far-off point, all the others may be in a single cell. So a crowd of keys that have
// one place is sorted again, along a curve of its own. The keys themselves don't change.
pub fn Curve.sort(self, edit keys: [Key], point_at: fn(Size) -> Position) {
  claim is_permutation(keys, old keys)

  sort_keys(edit keys)
  for (start, end) in crowds(keys, key => @place(key)) {
    sort_crowd(edit keys[start..end], key => point_at(@number(key)))
  }
}

// The two ends of the box are in different cells, so each crowd within this one is smaller.
fn sort_crowd(edit keys: [Key], point_of: fn(Key) -> Position) {
  claim is_permutation(keys, old keys)

  var box = bounds.empty
  for key in keys { box = box.joined(Bounds.at(point_of(key))) }
  if box.low == box.high { return }

  path = Curve.through(box, 0)
  keys.sort_by_int(key => Int(path.key(point_of(key).to_f64(), 0) >> 1))
  for (start, end) in crowds(keys, key => path.key(point_of(key).to_f64(), 0)) {
    sort_crowd(edit keys[start..end], point_of)
  }
}

// The order of this many makes little difference to a search.
const most_in_one_place = 64

// Where each longer run of keys that have one place starts and ends.
inline fn crowds(keys: [Key], place_of: fn(Key) -> u64) -> List<(Size, Size)> {
  var found = List<(Size, Size)>(), start = 0
  while start < keys.size {
    place = place_of(keys[start])
    var end = start + 1
    while end < keys.size and place_of(keys[end]) == place { end += 1 }
    if end - start > most_in_one_place { found.push((start, end)) }
    start = end
  }

  found
}

// Splits the keys into ranges, at pivots from a sample, and sorts each on its own core.
fn sort_keys(edit keys: [Key], splits: Int = 3, least_to_split: Size = 1 << 14) {
  claim is_permutation(keys, old keys)

  if splits == 0 or keys.size < max(least_to_split, 1) { return numbers.sort_u64s(edit keys) }

  pivot = List.filled_by(63, at => keys[at * keys.size / 63]).sorted()[31]
  var below = 0
  for at in 0..keys.size {
    invariant is_permutation(keys, old keys)

    key = keys[at]
    keys[at] = keys[below]
    keys[below] = key
    below += Int(key < pivot)
  }

  parallel.parts(
    edit keys,
    [0, below, keys.size],
    (_, edit range) => sort_keys(edit range, splits - 1, least_to_split),
  )
}
