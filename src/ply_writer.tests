import ./plain/writer as plain
import ./ply { Kind }
import ./samples

// Each element is one block.
fn encode(file: Ply) -> List<u8> {
  header(file) + file.elements.flat_map(element => rows(element, file.format))
}

test "a text file is written as it was read" {
  text = """
    ply
    format ascii 1.0
    comment TextureFile hero.png
    element vertex 2
    property float s
    property char lean
    element marker 3
    element face 1
    property list uchar int vertex_indices
    end_header
    0.1 -128
    -0 127
    3 0 1 1

    """
  expect encode(samples.parse(text)) == text.bytes
}

type Row = List<u64> where it.size <= 5

// Makes an item of any kind from the low bytes of `bits`. Text has only one way to write a NaN.
fn item_bytes(kind: Kind, bits: u64) -> List<u8> {
  bytes = bits.le_bytes()
  if kind.load(bytes, 0).is_nan() { List.filled(kind.size, 0) } else { copy bytes[..kind.size] }
}

test "what's written reads back bit for bit" (format: Format, kind: Kind, rows: List<Row>) {
  var single = Column { name: "single", kind }
  var several = Column { name: "several", kind, length_kind: :uint16 }
  for row in rows {
    single.bytes.append(item_bytes(kind, (row.first() else 0) *% 0x9e37_79b9_7f4a_7c15))
    for bits in row { several.bytes.append(item_bytes(kind, bits)) }
    several.ends.push(several.bytes.size / kind.size)
  }

  fixed = Element { name: "fixed", rows: rows.size, columns: [single] }
  ragged = Element { name: "ragged", rows: rows.size, columns: [several, single] }
  file = Ply { format, elements: [fixed, ragged] }
  expect encode(file) == plain.encode(file)
  expect samples.parse(encode(file)) == file
}

test "infinities and NaNs survive as text" {
  text = "ply\nformat ascii 1.0\nelement v 3\nproperty float s\nend_header\ninf\n-inf\nnan\n"
  file = samples.parse(text)
  expect samples.parse(encode(file)) == file
}
