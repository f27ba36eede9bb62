// Builds small PLY files for the tests.
import io
import ./ply { Blocks, Ply }
import ./ply_reader
import ./source { BlockSize, Source }

fn items(list: Str) -> List<Str> {
  list.split(',').filter(item => not item.is_blank()).map(item => item.trim())
}

fn declaration(name: Str) -> Text {
  is_color = name is "red" | "green" | "blue" | "alpha"
  kind = if is_color { "uchar" } else if name.starts_with("bone") { "int" } else { "float" }
  "property {kind} {name}\n"
}

// `names` are the vertex properties. Rows are separated by commas, and a face is its corners,
// followed by its material.
pub fn text(names: Str, vertices: Str, faces: Str) -> Text {
  vertex_rows = items(vertices).map(row => "{row}\n")
  face_rows = items(faces).map(row => "{row.words().count() - 1} {row}\n")

  var out = "ply\nformat ascii 1.0\nelement vertex {vertex_rows.size}\n"
  for name in names.words() { out.add(declaration(name)) }
  out.add("element face {face_rows.size}\nproperty list uchar int vertex_indices\n")
  out.add("property uchar material_index\nend_header\n")
  out + vertex_rows.join("") + face_rows.join("")
}

// As `text`, but each property has its type and a comma, and the faces are triangles with no
// material.
pub fn typed(properties: Str, vertices: Str, faces: Str = "0 1 2") -> Text {
  var out = "ply\nformat ascii 1.0\nelement vertex {items(vertices).size}\n"
  for property in items(properties) { out.add("property {property}\n") }
  out.add("element face {items(faces).size}\nproperty list uchar int vertex_indices\nend_header\n")
  for row in items(vertices) { out.add("{row}\n") }
  for row in items(faces) { out.add("3 {row}\n") }
  out
}

// As `typed`, but the faces have more properties, whose values follow their corners.
pub fn tagged(properties: Str, vertices: Str, face_properties: Str, faces: Str) -> Text {
  more = items(face_properties).map(property => "property {property}\n").join("")
  typed(properties, vertices, faces).replace("end_header", "{more}end_header")
}

pub fn file(names: Str, vertices: Str, faces: Str) -> Blocks {
  blocks(text(names, vertices, faces))
}

pub fn blocks(bytes: [u8], block_size: BlockSize = 1 << 20) -> Blocks {
  ply_reader.read_whole(Source.of(bytes, block_size)) catch io.Error(_) { panic("it's in memory") }
}

// Joins each element's blocks into one.
pub fn parse(bytes: [u8], block_size: BlockSize = 1 << 20) -> Ply {
  Blocks { header, elements } = blocks(bytes, block_size)
  var whole = header
  for number, edit element in whole.elements {
    if element.columns.is_empty() { continue }
    element.rows = 0
    for block in elements[number] { element.extend(block.rows) }
  }

  whole
}
