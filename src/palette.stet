// The colors and bone weights of the original's vertices: which columns have them, whether they can
// be used, and how a triangle's three are blended.
import vectors { vec4 }
import ./detail { Detail }
import ./ply { Column, Element, Kind }
import ./row_set { RowSet }
import ./search { Hit }

pub const channel_names: [Str; 4] = ["red", "green", "blue", "alpha"]

// Whether a property's name is `prefix` and a number, as bone0 is.
pub fn is_numbered(name: Str, prefix: Str) -> Bool {
  name.strip_prefix(prefix)?.parse_digits(10) is not none
}

data Slot { bone: Size, weight: Size }

// The places of columns.
pub type Layout {
  channels: List<Size>,  // There are none, three or four.
  slots: List<Slot>,
}

pub fn Layout.of(vertices: Element) -> Layout {
  var channels = List<Size>(), slots = List<Slot>()
  if vertices.columns.any(column => channel_names.has(column.name)) {
    for name in channel_names[..3] { channels.push(vertices.place_of(name)) }
    if vertices.scalar("alpha") is not none { channels.push(vertices.place_of("alpha")) }
  }

  bones = vertices.columns.count(column => is_numbered(column.name, "bone"))
  weights = vertices.columns.count(column => is_numbered(column.name, "weight"))
  for at in 0..max(max(bones, weights), 1) {
    slots.push(Slot {
      bone: vertices.place_of("bone{at}"),
      weight: vertices.place_of("weight{at}"),
    })
  }

  Layout { channels, slots }
}

pub fn Layout.has_colors(self) -> Bool { not @channels.is_empty() }

pub fn Layout.uses(self, column: Size) -> Bool {
  @channels.has(column) or @slots.any(slot => slot.bone == column or slot.weight == column)
}

// Why a vertex can't be blended.
pub table Flaw | description: Str {
  sound        | "nothing wrong"
  bad_color    | "a color that's out of range"
  bad_weight   | "a negative or unusable weight"
  bad_bone     | "a bone that isn't from 0 to 65535"
  no_weights   | "no bone weights"
}

// Each vertex's first flaw, or none if they're all sound.
pub fn Layout.flaws(self, block: Element) -> List<Flaw>? {
  if @is_plainly_sound(block) { return none }
  List.filled_by(block.rows, row => @flaw_at(block, row))
}

// Tests a column at a time. It may be false of a block that's sound.
simd fn Layout.is_plainly_sound(self, block: Element) -> Bool {
  for channel in @channels {
    column = block.columns[channel]
    if column.kind is :uint8 | :uint16 { continue }
    if column.numbers().count(item => not is_channel(column.kind, item)) > 0 { return false }
  }

  var weighted = List.filled(block.rows, u32(0))
  for slot in @slots {
    (bones, weights) = (block.columns[slot.bone], block.columns[slot.weight])
    if not mark_weighted(weights, edit weighted) { return false }
    if bones.kind is :uint8 | :uint16 { continue }

    var bad = 0
    (numbers, amounts) = (bones.numbers(), weights.numbers())
    for row, number in numbers { bad += Int((amounts[row] > 0.0) & (not is_bone(number))) }
    if bad > 0 { return false }
  }

  not weighted.has(0)
}

// Sets some bit in each row that has weight. Returns false if a weight may be unusable.
inline fn mark_weighted(weights: Column, edit weighted: [u32]) -> Bool {
  if weights.kind is :float32 {
    var highest: u32 = 0
    bytes = weights.bytes[..4 * weighted.size]
    for row in 0..weighted.size {
      bits = bytes.load_le32(4 * row)
      weighted[row] |= bits
      highest = max(highest, bits)
    }

    return highest <= F32.max_value().bits()
  }

  var bad = 0
  for row, weight in weights.numbers() {
    weighted[row] |= u32(weight > 0.0)
    bad += Int(not is_weight(weight))
  }

  bad == 0
}

fn Layout.flaw_at(self, block: Element, row: Size) -> Flaw {
  for channel in @channels {
    column = block.columns[channel]
    if not is_channel(column.kind, column.item(row)) { return :bad_color }
  }

  var has_weight = false
  for slot in @slots {
    weight = block.columns[slot.weight].item(row)
    if not is_weight(weight) { return :bad_weight }
    if weight > 0.0 and not is_bone(block.columns[slot.bone].item(row)) { return :bad_bone }
    has_weight = has_weight or weight > 0.0
  }

  if has_weight { :sound } else { :no_weights }
}

inline fn is_channel(kind: Kind, item: F64) -> Bool {
  (0.0 <= scaled_channel(kind, item)) & (scaled_channel(kind, item) <= 255.0)
}

inline fn is_weight(item: F64) -> Bool { (0.0 <= item) & (item <= F64(F32.max_value())) }

inline fn is_bone(item: F64) -> Bool { (item == item.floor()) & (0.0 <= item) & (item <= 65_535.0) }

// Scales a color channel so that its full value is 255.
inline fn scaled_channel(kind: Kind, item: F64) -> F64 {
  match kind {
    :float32 | :float64 => item * 255.0
    :uint16 => item / 257.0
    :int8 | :uint8 | :int16 | :int32 | :uint32 => item
  }
}

// The vertices that are to be blended. `rows` has one for each of `members`, and they're all sound.
pub data Palette { layout: Layout, members: RowSet, rows: Element }

// Blends the three corners of a triangle.
pub fn Palette.detail_at(self, hit: Hit) -> Detail {
  var detail = Detail {}
  columns = @rows.columns[..]
  for at, share in [hit.spot.a_share(), hit.spot.b_share, hit.spot.c_share] {
    row = @members.count_below(hit.corners[at])
    var color = [255.0; 4], total = 0.0
    for channel, column in @layout.channels {
      color[channel] = scaled_channel(columns[column].kind, columns[column].item(row))
    }

    detail.color += vec4(color[0], color[1], color[2], color[3]) * share
    for slot in @layout.slots { total += columns[slot.weight].item(row) }
    for slot in @layout.slots {
      weight = columns[slot.weight].item(row)
      if weight == 0.0 { continue }
      bone = columns[slot.bone].item(row).to_int(0, 65_535) else panic("the bones were checked")
      detail.add_bone(u16(bone), weight / total * share)
    }
  }

  detail
}
