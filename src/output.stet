// Adds the transferred detail to the simplified mesh's file.
import ./palette { channel_names, is_numbered }
import ./ply { Block, Blocks, Column, Element, Ply }
import ./ply_writer
import ./skin { BoneLimit, unused }
import ./transfer { Finished }

const flags_name = "inspect"

// The finished mesh's file, which is encoded a piece at a time. The header is piece 0.
pub type Output {
  header: read Ply,
  blocks: List<read Block>,
  finished: [Finished],
  flags: [u8],
  slots: BoneLimit,
  has_colors: Bool,
}
  claim every vertex in @finished { vertex.skin.count <= @slots }

pub fn Output.new(
  file: Blocks,
  finished: [Finished],
  flags: [u8],
  slots: BoneLimit,
  has_colors: Bool,
) -> Output {
  proved require every vertex in finished { vertex.skin.count <= slots }

  var blocks = List<read Block>()
  for element in file.elements {
    for block in element { blocks.push(block) }
  }

  Output { header: file.header, blocks, finished, flags, slots, has_colors }
}

pub fn Output.piece_numbers(self) -> List<Int> {
  List.filled_by(@blocks.size + 1, number => number)
}

pub fn Output.piece(self, number: Size) -> List<u8> {
  if number == 0 { return @encode_header() }

  block = @blocks[number - 1]
  if block.rows.name != "vertex" { return ply_writer.rows(block.rows, @header.format) }
  var vertices = copy block.rows
  (start, end) = (block.first_row, block.first_row + vertices.rows)
  add_detail(edit vertices, @finished[start..end], @flags[start..end], @slots, @has_colors)
  ply_writer.rows(vertices, @header.format)
}

fn Output.encode_header(self) -> List<u8> {
  var header = copy @header
  for edit element in header.elements {
    if element.name != "vertex" { continue }
    var columns = element.emptied()
    add_detail(edit columns, [], [], @slots, @has_colors)
    element.columns = take columns.columns
  }

  ply_writer.header(header)
}

// Replaces any colors, weights and flags that the vertices had, and keeps their other properties.
// If the original has no colors, the vertices keep theirs.
fn add_detail(
  edit vertices: Element,
  finished: [Finished],
  flags: [u8],
  slots: BoneLimit,
  has_colors: Bool,
) {
  require finished.size == vertices.rows, flags.size == vertices.rows

  // A weight that had no slot would be missing from the 255.
  proved require every vertex in finished { vertex.skin.count <= slots }

  vertices.columns.retain(column => not is_replaced(column.name, has_colors))
  if has_colors {
    for channel, name in channel_names {
      bytes = finished.map(vertex => vertex.color[channel])
      vertices.columns.push(Column { name, kind: :uint8, bytes })
    }
  }

  for slot in 0..slots {
    var bones = List.filled(2 * finished.size, u8(0)), amounts = List.filled(finished.size, u8(0))
    for at, vertex in finished {
      weight = vertex.skin.weights().get(slot) else unused
      bones.store_le16(2 * at, weight.bone)
      amounts[at] = weight.amount
    }

    vertices.columns.push(Column { name: "bone{slot}", kind: :uint16, bytes: bones })
    vertices.columns.push(Column { name: "weight{slot}", kind: :uint8, bytes: amounts })
  }

  vertices.columns.push(Column { name: flags_name, kind: :uint8, bytes: flags })
}

fn is_replaced(name: Str, has_colors: Bool) -> Bool {
  is_numbered(name, "bone")
    or is_numbered(name, "weight")
    or name == flags_name
    or (has_colors and channel_names.has(name))
}
