// The colors and bone weights of the original's vertices: which columns have them, whether they can
// be used, and how a triangle's three are blended.
import parallel
import vectors { Vec4, vec4 }
import ./detail { Detail, Influence, Mixer }
import ./ply { Column, Element, Kind, Need }
import ./row_set { RowSet }
import ./search { Hit }

pub const channel_names: [Str; 4] = ["red", "green", "blue", "alpha"]

pub fn is_color(name: [u8]) -> Bool { channel_names.any(channel => name == channel) }

// Which of those channels the original has.
pub type Colors = absent | rgb | rgba

// Whether a property's name is `prefix` and a number, as bone0 is.
pub fn is_numbered(name: [u8], prefix: Str) -> Bool {
  name.strip_prefix(prefix)?.parse_digits(10) is not none
}

data Slot { bone: Size, weight: Size }

// The places of columns.
pub type Layout {
  channels: List<Size>,  // There are none, three or four.
  slots: List<Slot>,
}

pub fn Layout.of(vertices: Element) -> Layout {
  var channels = List<Size>(), slots = List<Slot>()
  if vertices.columns.any(column => is_color(column.name)) {
    for name in channel_names[..3] { channels.push(vertices.place_of(name)) }
    if vertices.scalar("alpha") is not none { channels.push(vertices.place_of("alpha")) }
  }

  bones = vertices.columns.count(column => is_numbered(column.name, "bone"))
  weights = vertices.columns.count(column => is_numbered(column.name, "weight"))
  for at in 0..max(max(bones, weights), 1) {
    slots.push(Slot {
      bone: vertices.place_of("bone{at}"),
      weight: vertices.place_of("weight{at}"),
    })
  }

  Layout { channels, slots }
}

pub fn Layout.colors(self) -> Colors {
  if @channels.is_empty() { :absent } else if @channels.size == 3 { :rgb } else { :rgba }
}

pub fn Layout.uses(self, column: Size) -> Bool {
  @channels.has(column) or @slots.any(slot => slot.bone == column or slot.weight == column)
}

// How much of a column `flaws` looks at.
pub fn Layout.need_to_check(self, vertices: Element, column: Size) -> Need {
  if @slots.any(slot => slot.weight == column) { return :signs }
  if @uses(column) and not is_always_usable(vertices.columns[column]) { :items } else { :validity }
}

// Whether any item of its kind would do as a color or as a bone.
fn is_always_usable(column: Column) -> Bool { column.kind is :uint8 | :uint16 }

// Why a vertex can't be blended.
pub table Flaw | description: Str {
  sound        | "nothing wrong"
  bad_color    | "a color that's out of range"
  bad_weight   | "a negative or unusable weight"
  bad_bone     | "a bone that isn't from 0 to 65535"
  no_weights   | "no bone weights"
}

// Each vertex's first flaw, or none if they're all sound.
pub fn Layout.flaws(self, block: Element) -> List<Flaw>? {
  if @is_plainly_sound(block) { return none }
  List.filled_by(block.rows, row => @flaw_at(block, row))
}

// Tests a column at a time. It may be false of a block that's sound.
simd fn Layout.is_plainly_sound(self, block: Element) -> Bool {
  for channel in @channels {
    column = block.columns[channel]
    if is_always_usable(column) { continue }
    scaled = scaled_channels(column.kind, column.numbers())
    if scaled.count(item => not is_channel(item)) > 0 { return false }
  }

  var weighted = List.filled(block.rows, u32(0))
  for slot in @slots {
    (bones, weights) = (block.columns[slot.bone], block.columns[slot.weight])
    if not mark_weighted(weights, edit weighted) { return false }
    if is_always_usable(bones) { continue }

    var bad = 0
    (numbers, amounts) = (bones.numbers(), weights.numbers())
    for row, number in numbers { bad += Int((amounts[row] > 0.0) & (not is_bone(number))) }
    if bad > 0 { return false }
  }

  not weighted.has(0)
}

// Sets some bit in each row that has weight. Returns false if a weight may be unusable.
inline fn mark_weighted(weights: Column, edit weighted: [u32]) -> Bool {
  if weights.kind is :float32 {
    var highest: u32 = 0
    bytes = weights.bytes[..4 * weighted.size]
    for row in 0..weighted.size {
      bits = bytes.load_le32(4 * row)
      weighted[row] |= bits
      highest = max(highest, bits)
    }

    return highest <= F32.max_value().bits()
  }

  var bad = 0
  for row, weight in weights.numbers() {
    weighted[row] |= u32(weight > 0.0)
    bad += Int(not is_weight(weight))
  }

  bad == 0
}

fn Layout.flaw_at(self, block: Element, row: Size) -> Flaw {
  for channel in @channels {
    column = block.columns[channel]
    if is_always_usable(column) { continue }
    if not is_channel(scaled_channel(column.kind, column.item(row))) { return :bad_color }
  }

  var has_weight = false
  for slot in @slots {
    weight = block.columns[slot.weight].item(row)
    if not is_weight(weight) { return :bad_weight }
    bones = block.columns[slot.bone]
    if weight > 0.0 and not is_always_usable(bones) and not is_bone(bones.item(row)) {
      return :bad_bone
    }

    has_weight = has_weight or weight > 0.0
  }

  if has_weight { :sound } else { :no_weights }
}

inline fn is_channel(scaled: F64) -> Bool { (0.0 <= scaled) & (scaled <= 255.0) }

inline fn is_weight(item: F64) -> Bool { (0.0 <= item) & (item <= F64(F32.max_value())) }

inline fn is_bone(item: F64) -> Bool { (item == item.floor()) & (0.0 <= item) & (item <= 65_535.0) }

// Scales a color channel so that its full value is 255.
inline fn scaled_channel(kind: Kind, item: F64) -> F64 {
  match kind {
    :float32 | :float64 => item * 255.0
    :uint16 => item / 257.0
    :int8 | :uint8 | :int16 | :int32 | :uint32 => item
  }
}

inline fn scaled_channels(kind: Kind, take items: List<F64>) -> List<F64> {
  var scaled = items
  if kind.is_float() {
    for edit item in scaled { item = scaled_channel(:float64, item) }
  } else if kind is :uint16 {
    for edit item in scaled { item = scaled_channel(:uint16, item) }
  }

  scaled
}

// The vertices that are to be blended.
pub type Palette {
  layout: Layout,
  members: RowSet,
  rows: Element,
  pub readonly bone_count: Size,  // Every bone is below this.
}

// `rows` has one for each of `members`, and they're all sound.
pub fn Palette.new(take layout: Layout, take members: RowSet, take rows: Element) -> Palette {
  highest = parallel.map(layout.slots, slot => highest_bone(rows.columns[slot.bone])).max() else 0
  Palette { layout, members, rows, bone_count: highest + 1 }
}

simd fn highest_bone(bones: Column) -> Int {
  var highest: u16 = 0
  match bones.kind {
    :uint8 => return 255
    :uint16 => for at in 0..bones.bytes.size / 2 {
      highest = max(highest, bones.bytes.load_le16(2 * at))
    }
    :int32 | :uint32 => for at in 0..bones.bytes.size / 4 {
      number = bones.bytes.load_le32(4 * at)
      highest = max(highest, if number <= 65_535 { u16(number) } else { 0 })
    }
    else => for at in 0..bones.bytes.size / bones.kind.size {
      highest = max(highest, as_bone(bones.item(at)))
    }
  }

  highest
}

// Only a slot with no weight can have a number that isn't a bone.
inline fn as_bone(item: F64) -> u16 { u16(item.to_int(0, 65_535) else 0) }

// Blends the three corners of each of some hits' triangles.
//
// The arithmetic is done a column at a time for all the corners. Only the mixing goes hit by hit.
pub type Blender { pub readonly hits: [Hit], corners: Gathered, per_hit: Size, mixer: Mixer }

pub fn Palette.blender(self, hits: [Hit]) -> Blender {
  claim identical(result.hits, hits)

  corners = if hits.is_empty() {
    Gathered { colors: [], influences: [] }
  } else {
    @corners_of(hits)
  }

  Blender { hits, corners, per_hit: 3 * @layout.slots.size, mixer: Mixer.new(@bone_count) }
}

// Replaces `detail` with the blend at `hits[number]`.
pub inline fn Blender.blend(edit self, number: Size, edit detail: Detail) {
  claim identical(@hits, old @hits)

  influences = @corners.influences.chunk(number, @per_hit)
  @mixer.add(influences.size, at => influences[at])
  @mixer.empty_into(edit detail)
  detail.color = @corners.colors[number]
}

pub fn Palette.details(self, hits: [Hit]) -> List<Detail> {
  var blender = @blender(hits), details = List.filled(hits.size, Detail.empty())
  for number, edit detail in details { blender.blend(number, edit detail) }
  details
}

// Each hit has one color, and an influence for each slot of each corner.
data Gathered { colors: List<Vec4<F64>>, influences: List<Influence> }

simd fn Palette.corners_of(self, hits: [Hit]) -> Gathered {
  var rows = List.filled(3 * hits.size, u32(0)), shares = List.filled(rows.size, 0.0)
  for at, hit in hits {
    for k in 0..3 {
      rows[3 * at + k] = u32(@members.count_below(hit.facet.corners[k]))
    }

    shares.chunk(at, 3).copy_from([hit.spot.a_share(), hit.spot.b_share, hit.spot.c_share])
  }

  Gathered { colors: @colors_at(rows, shares), influences: @influences_at(rows, shares) }
}

inline fn Palette.colors_at(self, rows: [u32], shares: [F64]) -> List<Vec4<F64>> {
  var channels = List<List<F64>>()
  for place in @layout.channels {
    column = @rows.columns[place]
    channels.push(scaled_channels(column.kind, column.numbers_at(rows)))
  }

  while channels.size < 4 { channels.push(List.filled(rows.size, 255.0)) }
  (red, green, blue, alpha) = (
    channels[0][..rows.size],
    channels[1][..rows.size],
    channels[2][..rows.size],
    channels[3][..rows.size],
  )
  List.filled_by(rows.size / 3, hit => {
    var color = Vec4<F64>.zero()
    for k in 0..3 {
      at = 3 * hit + k
      color += vec4(red[at], green[at], blue[at], alpha[at]) * shares[at]
    }

    color
  })
}

inline fn Palette.influences_at(self, rows: [u32], shares: [F64]) -> List<Influence> {
  var weights = @layout.slots.map(slot => @rows.columns[slot.weight].numbers_at(rows))
  var totals = List.filled(rows.size, 0.0)
  for slot in weights {
    for at in 0..rows.size { totals[at] += slot[at] }
  }

  for edit slot in weights {
    for at in 0..rows.size { slot[at] = slot[at] / totals[at] * shares[at] }
  }

  stride = @layout.slots.size
  var influences = List.filled(rows.size * stride, Influence { bone: 0, share: 0.0 })
  for number, slot in @layout.slots {
    (bones, slot_shares) = (@rows.columns[slot.bone], weights[number][..rows.size])
    edit out = influences[number..]
    match bones.kind {
      :uint8 => for at, row in rows {
        out[at * stride] = Influence { bone: bones.bytes[row], share: slot_shares[at] }
      }
      :uint16 => for at, row in rows {
        out[at * stride] = Influence {
          bone: bones.bytes.load_le16(2 * Int(row)),
          share: slot_shares[at],
        }
      }
      else => for at, bone in bones.numbers_at(rows) {
        out[at * stride] = Influence { bone: as_bone(bone), share: slot_shares[at] }
      }
    }
  }

  influences
}
