// Adds the transferred detail to the simplified mesh's file.
import ./palette { channel_names, is_numbered }
import ./ply { Column, Element }
import ./skin { BoneLimit, Weight }
import ./transfer { Finished }

const flags_name = "inspect"

// What a vertex with fewer bones than the limit has in its other slots.
const unused = Weight { bone: 0, amount: 0 }

// Replaces any colors, weights and flags that the vertices had, and keeps their other properties.
// If the original has no colors, the vertices keep theirs.
pub fn add_detail(
  edit vertices: Element,
  finished: [Finished],
  flags: [u8],
  slots: BoneLimit,
  has_colors: Bool,
) {
  require finished.size == vertices.rows, flags.size == vertices.rows

  // A weight that had no slot would be missing from the 255.
  proved require every vertex in finished { vertex.skin.weights.size <= slots }

  vertices.columns.retain(column => not is_replaced(column.name, has_colors))
  if has_colors {
    for channel, name in channel_names {
      bytes = finished.map(vertex => vertex.color[channel])
      vertices.columns.push(Column { name, kind: :uint8, bytes })
    }
  }

  for slot in 0..slots {
    var bones = Column { name: "bone{slot}", kind: :uint16 }
    var weights = Column { name: "weight{slot}", kind: :uint8 }
    for vertex in finished {
      weight = vertex.skin.weights.get(slot) else unused
      bones.bytes.put_le16(weight.bone)
      weights.bytes.push(weight.amount)
    }

    vertices.columns.append([bones, weights])
  }

  vertices.columns.push(Column { name: flags_name, kind: :uint8, bytes: flags })
}

fn is_replaced(name: Str, has_colors: Bool) -> Bool {
  is_numbered(name, "bone")
    or is_numbered(name, "weight")
    or name == flags_name
    or (has_colors and channel_names.has(name))
}
