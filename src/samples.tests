// Builds small PLY files for the tests.
import io
import ./ply { Blocks, Ply }
import ./ply_reader
import ./source { BlockSize, Source }

// Properties that many tests' vertices have.
pub const placed = "float x y z"
pub const aimed = "{placed} nx ny nz"
pub const colored = "{placed}, uchar red green blue"
pub const skinned = "{placed}, ushort bone0, float weight0"

// The face property that `--exclude` goes by.
pub const material = "uchar material_index"

fn items(list: Str) -> List<Str> {
  list.split(',').filter(item => not item.is_blank()).map(item => item.trim())
}

fn declarations(properties: Str) -> Text {
  var lines = ""
  for group in items(properties) {
    words = group.words().list()
    for name in words[1..] { lines.add("property {words[0]} {name}\n") }
  }

  lines
}

// A mesh as text. Properties are listed as a type and its names, as in "float x y z, uchar red".
// Rows are separated by commas. A face's row is its corners, and then a colon and the values of
// `face_properties` if there are any, as in "0 1 2: 5".
pub fn text(properties: Str, vertices: Str, faces: Str, face_properties: Str = "") -> Text {
  var out = "ply\nformat ascii 1.0\n"
  out.add("element vertex {items(vertices).size}\n{declarations(properties)}")
  out.add("element face {items(faces).size}\nproperty list uchar int vertex_indices\n")
  out.add("{declarations(face_properties)}end_header\n")
  for row in items(vertices) { out.add("{row}\n") }
  for row in items(faces) {
    (corners, values) = row.cut(':')
    out.add("{corners.words().count()} {corners}{values else ""}\n")
  }

  out
}

// A mesh from `text`, with more vertex properties. `values` has a row of them for each vertex.
pub fn extended(mesh: Str, properties: Str, values: Str) -> Text {
  (header, some(body)) = mesh.cut_text("end_header\n") else panic("it has a header")
  expect header.contains("element vertex {items(values).size}\n")

  var out = header.replace("element face", "{declarations(properties)}element face")
  out.add("end_header\n")
  for at, line in body.lines() {
    out.add(if items(values).get(at) is some(more) { "{line} {more}\n" } else { "{line}\n" })
  }

  out
}

// A mesh as `text` writes it, once it's been read.
pub fn file(properties: Str, vertices: Str, faces: Str, face_properties: Str = "") -> Blocks {
  blocks(text(properties, vertices, faces, face_properties))
}

pub fn blocks(bytes: [u8], block_size: BlockSize = 1 << 20) -> Blocks {
  ply_reader.read_whole(Source.of(bytes, block_size)) catch io.Error(_) { panic("it's in memory") }
}

// Joins each element's blocks into one.
pub fn parse(bytes: [u8], block_size: BlockSize = 1 << 20) -> Ply {
  Blocks { header, elements } = blocks(bytes, block_size)
  var whole = header
  for number, edit element in whole.elements {
    if element.columns.is_empty() { continue }
    element.rows = 0
    for block in elements[number] { element.extend(block.rows) }
  }

  whole
}
