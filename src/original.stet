// The detailed character: which of its triangles may be used, and the detail at their corners.
//
// Only a few of its vertices are ever blended, so their detail stays in the file's columns.
import parallel
import vectors { vec4 }
import ./detail { Detail }
import ./mesh { Mesh }
import ./ply { Column, Element, Invalid, Ply }
import ./search { Hit }
import ./triangle { Corners, Position }

pub const channel_names: [Str; 4] = ["red", "green", "blue", "alpha"]

// Whether a property's name is `prefix` and a number, as bone0 is.
pub fn is_numbered(name: Str, prefix: Str) -> Bool {
  name.strip_prefix(prefix)?.parse_digits(10) is not none
}

data Slot { bone: read Column, weight: read Column }

pub type Original {
  pub readonly positions: List<Position>,
  pub readonly allowed: List<Corners>,
  pub readonly excluded: List<Corners>,
  channels: List<read Column>,  // There are none, three or four.
  slots: List<Slot>,
}

pub fn Original.from_ply(file: Ply, excluded_materials: [Int]) -> Original {
  (shape, triangle_faces) = Mesh.from_ply(file)
  Mesh { positions, triangles } = take shape
  is_excluded = excluded_faces(file.element("face"), excluded_materials)
  var allowed = List<Corners>(), excluded = List<Corners>()
  for at, corners in triangles {
    if is_excluded[triangle_faces[at]] { excluded.push(corners) } else { allowed.push(corners) }
  }

  if allowed.is_empty() {
    fail Invalid { message: "there are no faces left to transfer from" }
  }

  vertices = file.element("vertex")
  original = Original {
    positions,
    allowed,
    excluded,
    channels: color_channels(vertices),
    slots: bone_slots(vertices),
  }

  original.check_used_vertices()
  original
}

// A material that matches nothing is probably a typo, which would let the wrong surface through.
fn excluded_faces(faces: Element, excluded_materials: [Int]) -> List<Bool> {
  if excluded_materials.is_empty() { return List.filled(faces.rows, false) }

  column = faces.required("material_index")
  materials = List.filled_by(faces.rows, face => column.item(face))
  for wanted in excluded_materials {
    if not materials.has(F64(wanted)) { fail Invalid { message: "no face has material {wanted}" } }
  }

  materials.map(material => excluded_materials.any(wanted => F64(wanted) == material))
}

fn color_channels(vertices: Element) -> List<read Column> {
  var channels = List<read Column>()
  if vertices.columns.any(column => channel_names.has(column.name)) {
    for name in channel_names[..3] { channels.push(vertices.required(name)) }
    if vertices.scalar("alpha") is some(alpha) { channels.push(alpha) }
  }

  channels
}

fn bone_slots(vertices: Element) -> List<Slot> {
  bones = vertices.columns.count(column => is_numbered(column.name, "bone"))
  weights = vertices.columns.count(column => is_numbered(column.name, "weight"))
  var slots = List<Slot>()
  for at in 0..max(max(bones, weights), 1) {
    slots.push(Slot {
      bone: vertices.required("bone{at}"),
      weight: vertices.required("weight{at}"),
    })
  }

  slots
}

// A vertex that only excluded faces use, such as a prop's, doesn't need any weights.
fn Original.check_used_vertices(self) {
  var is_used = List.filled(@positions.size, false)
  for corners in @allowed {
    for corner in corners { is_used[corner] = true }
  }

  _ = parallel.filled_by(is_used.size, vertex => {
    if is_used[vertex] and @problem_at(vertex) is some(problem) {
      fail Invalid { message: "vertex {vertex} has {problem}" }
    }
  })
}

fn Original.problem_at(self, vertex: Size) -> Str? {
  if not @channels.all(column => 0.0 <= channel_at(column, vertex) <= 255.0) {
    return "a color that's out of range"
  }

  for slot in @slots {
    weight = slot.weight.item(vertex)
    if not (0.0 <= weight <= F64(F32.max_value())) { return "a negative or unusable weight" }
    if weight > 0.0 and slot.bone_at(vertex) is none { return "a bone that isn't from 0 to 65535" }
  }

  if @total_weight(vertex) > 0.0 { none } else { "no bone weights" }
}

// Scales a color channel so that its full value is 255.
inline fn channel_at(column: Column, vertex: Size) -> F64 {
  match column.kind {
    :float32 | :float64 => column.item(vertex) * 255.0
    :uint16 => column.item(vertex) / 257.0
    :int8 | :uint8 | :int16 | :int32 | :uint32 => column.item(vertex)
  }
}

inline fn Slot.bone_at(self, vertex: Size) -> u16? {
  number = @bone.item(vertex)
  if number != number.floor() { return none }
  u16(try number.to_int(0, 65_535))
}

fn Original.total_weight(self, vertex: Size) -> F64 {
  var total = 0.0
  for slot in @slots { total += slot.weight.item(vertex) }
  total
}

pub fn Original.has_colors(self) -> Bool { not @channels.is_empty() }

// Blends the three corners of an allowed triangle.
pub fn Original.detail_at(self, hit: Hit) -> Detail {
  var detail = Detail {}
  for at, share in [hit.spot.a_share(), hit.spot.b_share, hit.spot.c_share] {
    vertex = hit.corners[at]
    var color = [255.0; 4]
    for channel, column in @channels { color[channel] = channel_at(column, vertex) }
    detail.color += vec4(color[0], color[1], color[2], color[3]) * share

    total = @total_weight(vertex)
    for slot in @slots {
      weight = slot.weight.item(vertex)
      if weight == 0.0 { continue }
      bone = slot.bone_at(vertex) else panic("an allowed triangle's bones were checked")
      detail.add_bone(bone, weight / total * share)
    }
  }

  detail
}
