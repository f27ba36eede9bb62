import random
import ./plain/reader as plain
import ./samples { parse }
import ./scenes

const declarations = """
  comment made by hand
  element vertex 2
  property float x
  property int16 height
  element face 2
  property list uchar int vertex_indices
  property uchar material_index
  end_header

  """

const text_file = "ply\nformat ascii 1.0\n{declarations}1.5 -2\n-2 300\n2 1 0 7\n0 9\n"

fn binary_file() -> List<u8> {
  vertices: [u8] = [0, 0, 0xc0, 0x3f, 0xfe, 0xff, 0, 0, 0, 0xc0, 0x2c, 0x01]
  faces: [u8] = [2, 1, 0, 0, 0, 0, 0, 0, 0, 7, 0, 9]
  concat(["ply\nformat binary_little_endian 1.0\n", declarations, vertices, faces])
}

fn problem_with(bytes: [u8]) -> Text {
  _ = parse(bytes) catch e { return e.message }
  "none"
}

test "a text file is read into columns" {
  file = parse(text_file)
  expect file.comments == [copy "comment made by hand".bytes]

  vertices = file.element("vertex")
  expect vertices.required("x").item(0) == 1.5
  expect vertices.required("height").item(0) == -2.0
  expect vertices.required("height").item(1) == 300.0
  expect vertices.scalar("y") is none

  corners = file.element("face").columns[0]
  expect (corners.span(0), corners.span(1), corners.item(0)) == ((0, 2), (2, 2), 1.0)
}

test "binary, and text with CR LF and blank lines, give the same columns" {
  expect parse(binary_file()).elements == parse(text_file).elements
  expect parse(text_file.replace("\n", " \r\n\r\n")) == parse(text_file)
}

fn problem_after_replacing(text: Str, by: Str) -> Text { problem_with(text_file.replace(text, by)) }

test problem_after_replacing {
  "ply", "obj"                       => "it isn't a PLY file"
  "ascii", "binary_big_endian"       => "line 2: the format has to be ascii or binary_little_endian"
  "format ascii 1.0", ""             => "line 10: the header has no format"
  "vertex 2", "vertex -2"            => "line 4: the count isn't a whole number"
  "element vertex 2", ""             => "line 5: the property has no element"
  "element face", "element vertex"   => "line 7: there are two vertex elements"
  "height", "x"                      => "line 6: there are two x properties"
  "int16", "long"                    => "line 6: long isn't a PLY type"
  "list uchar", "list float"         => "line 8: a list's length has to be an integer"
  "end_header", ""                   => "line 11: this doesn't belong in a PLY header"
  "1.5 -2", "1.5"                    => "line 11: there are too few numbers"
  "1.5 -2", "1.5 -2 3"               => "line 11: there are too many numbers"
  "1.5", "one"                       => "line 11: one isn't a valid float"
  "300", "40000"                     => "line 12: 40000 isn't a valid short"
  "face 2", "face 3"                 => "the file ends before its last face"
  "face 2", "face 1"                 => "there's more data than the header declares"
  "face 2", "face 99999999999999999" => "line 7: the count is too large"
  "1.5", "nan"                       => "none"
}

test "a binary file that's cut short anywhere is refused" {
  whole = binary_file()
  for size in 0..whole.size { expect parse(whole[..size]) fails Invalid { .. } }
}

test "a huge count is refused before any memory is taken for it" {
  expect problem_with(binary_file().replace("vertex 2", "vertex 70000000000000000"))
    == "the file ends before its last vertex"
}

test "a damaged file is read or refused, and never panics" (at: u16, byte: u8, is_text: Bool) {
  var bytes = if is_text { copy text_file.bytes } else { binary_file() }
  bytes[Int(at) % bytes.size] = byte
  expect not problem_with(bytes).is_empty()
}

test "a list's length can't be negative" {
  signed = text_file.replace("list uchar", "list char")
  expect problem_with(signed.replace("0 9", "-1 9")) == "a list's length is negative"
}

test "a list isn't taken for a single number" {
  expect parse(text_file).element("face").scalar("vertex_indices") fails Invalid {
    message: "face property vertex_indices is a list",
  }
}

type Outcome = decoded(Ply) | refused(Text)

fn compare_with_plain(bytes: [u8], block_size: source.BlockSize) {
  expected: Outcome = :decoded(plain.parse(bytes)) catch e { :refused(e.message) }
  found: Outcome = :decoded(parse(bytes, block_size)) catch e { :refused(e.message) }
  expect found == expected
}

test "wherever the blocks are cut, the result is the plain reader's" {
  spaced = text_file.replace("\n", " \r\n\r\n")
  for size in 1..40 {
    for bytes in [binary_file(), copy text_file.bytes, copy spaced.bytes] {
      compare_with_plain(bytes, size)
      compare_with_plain(bytes[..bytes.size - size], 3)
    }
  }
}

test "a generated or damaged file gives the plain reader's result" (seed: u32) {
  var rng = random.new(seed)
  var bytes = scenes.generate(edit rng, rng.between(2, 9)).original
  if rng.chance(0.5) { scenes.damage(edit rng, edit bytes) }
  compare_with_plain(bytes, 1 + rng.below(1 << rng.between(4, 16)))
}
