// Adds the transferred detail to the simplified mesh's file.
import parallel
import ./palette { channel_names, is_numbered }
import ./ply { Column, Element, Ply }
import ./ply_writer
import ./skin { BoneLimit, unused }
import ./transfer { Finished }

const flags_name = "inspect"

// Some rows of one element.
data Block { element: Size, start: Size, end: Size }

// The finished mesh's file, in pieces of at most `block_rows` rows.
pub fn encode(
  file: Ply,
  finished: [Finished],
  flags: [u8],
  slots: BoneLimit,
  has_colors: Bool,
  block_rows: Size = 4096,
) -> List<List<u8>> {
  require block_rows > 0
  proved require every vertex in finished { vertex.skin.count <= slots }

  var declared = Ply { format: file.format, comments: file.comments }, blocks = List<Block>()
  for number, element in file.elements {
    var columns = element.emptied()
    if element.name == "vertex" { add_detail(edit columns, [], [], slots, has_colors) }
    declared.elements.push(Element { ..columns, rows: element.rows })
    if element.columns.is_empty() { continue }
    for start in 0..element.rows by block_rows {
      blocks.push(Block { element: number, start, end: min(start + block_rows, element.rows) })
    }
  }

  var pieces = parallel.map(blocks, span => {
    Block { element, start, end } = span
    var block = file.elements[element].part(start, end)
    if block.name == "vertex" {
      add_detail(edit block, finished[start..end], flags[start..end], slots, has_colors)
    }

    ply_writer.rows(block, file.format)
  })

  pieces.insert(0, ply_writer.header(declared))
  pieces
}

// Replaces any colors, weights and flags that the vertices had, and keeps their other properties.
// If the original has no colors, the vertices keep theirs.
fn add_detail(
  edit vertices: Element,
  finished: [Finished],
  flags: [u8],
  slots: BoneLimit,
  has_colors: Bool,
) {
  require finished.size == vertices.rows, flags.size == vertices.rows

  // A weight that had no slot would be missing from the 255.
  proved require every vertex in finished { vertex.skin.count <= slots }

  vertices.columns.retain(column => not is_replaced(column.name, has_colors))
  if has_colors {
    for channel, name in channel_names {
      bytes = finished.map(vertex => vertex.color[channel])
      vertices.columns.push(Column { name, kind: :uint8, bytes })
    }
  }

  for slot in 0..slots {
    var bones = List.filled(2 * finished.size, u8(0)), amounts = List.filled(finished.size, u8(0))
    for at, vertex in finished {
      weight = vertex.skin.weights().get(slot) else unused
      bones.store_le16(2 * at, weight.bone)
      amounts[at] = weight.amount
    }

    vertices.columns.push(Column { name: "bone{slot}", kind: :uint16, bytes: bones })
    vertices.columns.push(Column { name: "weight{slot}", kind: :uint8, bytes: amounts })
  }

  vertices.columns.push(Column { name: flags_name, kind: :uint8, bytes: flags })
}

fn is_replaced(name: Str, has_colors: Bool) -> Bool {
  is_numbered(name, "bone")
    or is_numbered(name, "weight")
    or name == flags_name
    or (has_colors and channel_names.has(name))
}
