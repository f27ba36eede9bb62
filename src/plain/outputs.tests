// The plain way to flag vertices, and to make the report and the finished mesh.
import /src/ply { Column, Element }
import ./blending { BoneLimit, Weight }
import ./meshes { Simplified, Site, is_numbered }
import ./transfer { Finished }

// The bits of a vertex's flags.
pub const filled_bit = 1
pub const detached_bit = 2
pub const trimmed_bit = 4
pub const seam_bit = 8

fn lost_percent(vertex: Finished) -> Text { (100.0 * vertex.lost_share).to_fixed(1) }

pub data Row { place: Size, vertex: Size }

pub data Inspection {
  flags: List<u8>,  // One for each vertex.
  rows: List<Row>,  // One for each flagged vertex. Places are numbered from 1, largest first.
}

pub fn Inspection.of(shape: Simplified, finished: [Finished]) -> Inspection {
  can_open = shape.sites.map(site => can_open_at(site, finished))
  flags =
    List.filled_by(finished.size, at => flags_for(finished[at], can_open[shape.vertices[at].site]))
  places = number_places(shape.sites, flags)
  var rows = List<Row>()
  for vertex, bits in flags {
    if bits != 0 {
      rows.push(Row { place: places[shape.vertices[vertex].site], vertex })
    }
  }

  rows.sort_by_int(row => row.place)
  Inspection { flags, rows }
}

fn flags_for(vertex: Finished, can_open: Bool) -> u8 {
  origin = match vertex.origin {
    :direct(_) => 0
    :filled(_) => filled_bit
    :detached(_) => filled_bit + detached_bit
  }

  shown = lost_percent(vertex).to_float() else panic("it's a number")
  trimmed = if shown > 10.0 { trimmed_bit } else { 0 }
  u8(origin + trimmed + if can_open { seam_bit } else { 0 })
}

// Vertices in one place with different weights come apart when the character moves. That's right
// for lips and wrong for a hard edge, and only a person can tell which it is.
fn can_open_at(site: Site, finished: [Finished]) -> Bool {
  first = finished[site.vertices[0]].skin.weights
  site.vertices.any(twin => not finished[twin].skin.weights.all(weight => first.has(weight)))
}

// A place is a patch of flagged sites that edges join. Returns each site's place, or 0 for none.
fn number_places(sites: [Site], flags: [u8]) -> List<Size> {
  var is_waiting = sites.map(site => site.vertices.any(vertex => flags[vertex] != 0))
  var patches = List<List<Size>>()
  for start in 0..sites.size {
    if not replace(edit is_waiting[start], false) { continue }
    var patch: List<Size> = [start], done = 0
    while done < patch.size {
      for neighbor in sites[patch[done]].neighbors {
        if replace(edit is_waiting[neighbor], false) { patch.push(neighbor) }
      }

      done += 1
    }

    patches.push(patch)
  }

  patches.sort_by_int(patch => -patch.size)
  var places = List<Size>.filled(sites.size, 0)
  for at, patch in patches {
    for site in patch { places[site] = at + 1 }
  }

  places
}

pub fn Inspection.csv(self, shape: Simplified, finished: [Finished]) -> Text {
  var out = "place,vertex,x,y,z,origin,doubt,lost_percent,seam\n"
  for Row { place, vertex } in @rows {
    position = shape.position(vertex)
    origin = match finished[vertex].origin {
      :direct(_) => "direct,"
      :filled(doubt) => "filled,{doubt.name}"
      :detached(doubt) => "detached,{doubt.name}"
    }

    lost = lost_percent(finished[vertex])
    seam = if (@flags[vertex] & seam_bit) != 0 { "yes" } else { "no" }
    out.add("{place},{vertex},{position.x},{position.y},{position.z},{origin},{lost},{seam}\n")
  }

  out
}

const flags_name = "inspect"

// What a vertex with fewer bones than the limit has in its other slots.
const unused = Weight { bone: 0, amount: 0 }

// Replaces any weights and flags that the vertices had, and the `colors` that the original has.
pub fn add_detail(
  edit vertices: Element,
  finished: [Finished],
  flags: [u8],
  slots: BoneLimit,
  colors: [Str],
) {
  require finished.size == vertices.rows, flags.size == vertices.rows

  vertices.columns.retain(column => not is_replaced(column.name, colors))
  for channel, name in colors {
    bytes = finished.map(vertex => vertex.color[channel])
    vertices.columns.push(Column { name: name.bytes, kind: :uint8, bytes })
  }

  if colors.has("blue") and not colors.has("alpha") {
    alpha = if vertices.columns.find_where(column => column.name == "alpha") is some(at) {
      vertices.columns.remove(at)
    } else {
      Column { name: "alpha", kind: :uint8, bytes: List.filled(vertices.rows, 255) }
    }

    vertices.columns.push(alpha)
  }

  for slot in 0..slots {
    var bones = Column { name: "bone{slot}".bytes, kind: :uint16 }
    var weights = Column { name: "weight{slot}".bytes, kind: :uint8 }
    for vertex in finished {
      weight = vertex.skin.weights.get(slot) else unused
      bones.bytes.put_le16(weight.bone)
      weights.bytes.push(weight.amount)
    }

    vertices.columns.append([bones, weights])
  }

  vertices.columns.push(Column { name: flags_name, kind: :uint8, bytes: flags })
}

fn is_replaced(name: [u8], colors: [Str]) -> Bool {
  is_numbered(name, "bone")
    or is_numbered(name, "weight")
    or name == flags_name
    or colors.any(color => name == color)
}
