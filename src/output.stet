// Adds the transferred detail to the simplified mesh's file.
import ./finish { Finished }
import ./palette { Colors, channel_names, is_color, is_numbered }
import ./ply { Block, Blocks, Column, Element, Kind, Ply }
import ./ply_writer
import ./skin { BoneLimit, Skin, unused }

const flags_name = "inspect"

// The finished mesh's file, which is encoded a piece at a time. The header is piece 0.
pub type Output {
  header: read Ply,
  blocks: List<read Block>,
  pub readonly finished: [Finished],
  pub readonly flags: [u8],
  pub readonly slots: BoneLimit,
  colors: Colors,
}
  claim every vertex in @finished { vertex.skin.count <= @slots }

pub fn Output.new(
  file: Blocks,
  finished: [Finished],
  flags: [u8],
  slots: BoneLimit,
  colors: Colors,
) -> Output {
  proved require every vertex in finished { vertex.skin.count <= slots }

  var blocks = List<read Block>()
  for element in file.elements {
    for block in element { blocks.push(block) }
  }

  Output { header: file.header, blocks, finished, flags, slots, colors }
}

pub fn Output.piece_numbers(self) -> List<Int> {
  List.filled_by(@blocks.size + 1, number => number)
}

pub fn Output.piece(self, number: Size) -> List<u8> {
  claim if 1 <= number <= @blocks.size {
    result == ply_writer.rows(
      if @blocks[number - 1].rows.name == "vertex" {
        @vertices(@blocks[number - 1])
      } else {
        @blocks[number - 1].rows
      },
      @header.format,
    )
  }

  if number == 0 { return @encode_header() }

  block = @blocks[number - 1]
  if block.rows.name != "vertex" { return ply_writer.rows(block.rows, @header.format) }
  ply_writer.rows(@vertices(block), @header.format)
}

// A block of vertices, as it's written.
fn Output.vertices(self, block: Block) -> Element {
  spec end = block.first_row + block.rows.rows
  claim end <= @finished.size and end <= @flags.size
  claim keeps_the_rest(block.rows, result, @colors)
  claim ends_with_detail(
    result,
    @finished[block.first_row..end],
    @flags[block.first_row..end],
    @slots,
  )

  var vertices = copy block.rows
  (start, stop) = (block.first_row, block.first_row + vertices.rows)
  add_detail(edit vertices, @finished[start..stop], @flags[start..stop], @slots, @colors)
  vertices
}

fn Output.encode_header(self) -> List<u8> {
  var header = copy @header
  for edit element in header.elements {
    if element.name != "vertex" { continue }
    var columns = element.emptied()
    add_detail(edit columns, [], [], @slots, @colors)
    element.columns = take columns.columns
  }

  ply_writer.header(header)
}

// A row of two columns has what a skin has in one slot, or zeros if it has nothing there.
spec fn is_in_slot(bones: [u8], amounts: [u8], row: Int, skin: Skin, slot: Int) -> Bool {
  0 <= row < amounts.size
    and bones.size == 2 * amounts.size
    and if 0 <= slot < skin.count {
      bones.load_le16(2 * row) == skin.weights()[slot].bone
        and amounts[row] == skin.weights()[slot].amount
    } else {
      bones.load_le16(2 * row) == 0 and amounts[row] == 0
    }
}

spec fn is_property(column: Column, name: [u8], kind: Kind) -> Bool {
  column.name == name
    and column.kind == kind
    and column.length_kind is none
    and column.ends.size == 0
}

spec fn are_slot(bones: Column, amounts: Column, finished: [Finished], slot: Int) -> Bool {
  is_property(bones, "bone".bytes + signed_decimal(slot), :uint16)
    and is_property(amounts, "weight".bytes + signed_decimal(slot), :uint8)
    and amounts.bytes.size == finished.size
    and every row, vertex in finished {
      is_in_slot(bones.bytes, amounts.bytes, row, vertex.skin, slot)
    }
}

// The last properties are a bone and a weight for each slot, and then the flags. Each row has its
// own vertex's, and its weights total 255.
spec fn ends_with_detail(
  vertices: Element,
  finished: [Finished],
  flags: [u8],
  slots: BoneLimit,
) -> Bool {
  columns = vertices.columns
  first = columns.size - 2 * slots - 1
  first >= 0
    and (every slot in 0..slots {
      are_slot(columns[first + 2 * slot], columns[first + 2 * slot + 1], finished, slot)
    })
    and (every row in 0..finished.size {
      range_list(0, slots).sum(slot => Int(columns[first + 2 * slot + 1].bytes.get(row) else 0))
        == 255
    })
    and is_property(columns[columns.size - 1], "inspect".bytes, :uint8)
    and columns[columns.size - 1].bytes == flags
}

// The original has this channel.
spec fn is_supplied(name: [u8], colors: Colors) -> Bool {
  is_rgb = name == "red".bytes or name == "green".bytes or name == "blue".bytes
  match colors {
    :absent => false
    :rgb => is_rgb
    :rgba => is_rgb or name == "alpha".bytes
  }
}

spec fn is_old_detail(name: [u8]) -> Bool {
  has_number_after("bone".bytes, name)
    or has_number_after("weight".bytes, name)
    or name == "inspect".bytes
}

spec fn has_number_after(prefix: [u8], name: [u8]) -> Bool {
  prefix.size < name.size
    and name[..prefix.size] == prefix
    and every byte in name[prefix.size..] { '0' <= byte <= '9' }
}

// Whatever the original doesn't supply has the same name, type and values as before, apart from old
// bones, weights and flags.
spec fn keeps_the_rest(before: Element, after: Element, colors: Colors) -> Bool {
  every column in before.columns {
    is_supplied(column.name, colors) or is_old_detail(column.name) or after.columns.has(column)
  }
}

// Replaces any weights and flags that the vertices had, and the channels that the original has.
fn add_detail(
  edit vertices: Element,
  finished: [Finished],
  flags: [u8],
  slots: BoneLimit,
  colors: Colors,
) {
  require finished.size == vertices.rows, flags.size == vertices.rows

  // A weight that had no slot would be missing from the 255.
  proved require every vertex in finished { vertex.skin.count <= slots }
  claim ends_with_detail(vertices, finished, flags, slots)
  claim keeps_the_rest(old vertices, vertices, colors)

  // The other properties come first, unchanged.
  claim vertices.rows == old vertices.rows
  claim (old vertices.columns)
    .filter(column => not is_detail(column.name, colors))
    .is_prefix_of(vertices.columns)

  channels = color_columns(vertices, finished, colors)
  vertices.columns.retain(column => not is_detail(column.name, colors))
  vertices.columns.append(channels)

  spec kept = vertices.columns
  spec first = kept.size
  for slot in 0..slots {
    invariant vertices.columns.size == first + 2 * slot and vertices.columns[..first] == kept
    invariant every done in 0..slot {
      are_slot(
        vertices.columns[first + 2 * done],
        vertices.columns[first + 2 * done + 1],
        finished,
        done,
      )
    }

    (bones, amounts) = slot_columns(finished, slot)
    vertices.columns.push(bones)
    vertices.columns.push(amounts)
  }

  vertices.columns.push(Column { name: flags_name, kind: :uint8, bytes: flags })
}

// The blend's channels, but with the vertices' own alpha if only they have one.
fn color_columns(vertices: Element, finished: [Finished], colors: Colors) -> List<Column> {
  if colors is :absent { return [] }

  own_alpha = vertices.columns.filter(column => colors is :rgb and column.name == "alpha")
  blended = List.filled_by(if own_alpha.is_empty() { 4 } else { 3 }, channel => Column {
    name: channel_names[channel].bytes,
    kind: :uint8,
    bytes: finished.map(vertex => vertex.color[channel]),
  })

  blended + own_alpha
}

fn slot_columns(finished: [Finished], slot: Size) -> (Column, Column) {
  claim are_slot(result.0, result.1, finished, slot)

  var bones = List.filled(2 * finished.size, u8(0)), amounts = List.filled(finished.size, u8(0))
  for at, vertex in finished {
    invariant every done in 0..at { is_in_slot(bones, amounts, done, finished[done].skin, slot) }

    weight = vertex.skin.weights().get(slot) else unused
    bones.store_le16(2 * at, weight.bone)
    amounts[at] = weight.amount
  }

  (
    Column { name: "bone{slot}".bytes, kind: :uint16, bytes: bones },
    Column { name: "weight{slot}".bytes, kind: :uint8, bytes: amounts },
  )
}

// Whether a property gives up its place to those that are written last.
fn is_detail(name: [u8], colors: Colors) -> Bool {
  is_numbered(name, "bone")
    or is_numbered(name, "weight")
    or name == flags_name
    or (colors is not :absent and is_color(name))
}
