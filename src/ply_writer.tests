import random
import ./draw
import ./plain/writer as plain
import ./ply { Invalid, Kind }
import ./samples

// Each element is one block.
fn encode(file: Ply) -> List<u8> {
  header(file) + file.elements.flat_map(element => rows(element, file.format))
}

test "a text file is written as it was read" {
  text = """
    ply
    format ascii 1.0
    comment TextureFile hero.png
    element vertex 2
    property float s
    property char lean
    element marker 3
    element face 1
    property list uchar int vertex_indices
    end_header
    0.1 -128
    -0 127
    3 0 1 1

    """
  expect encode(samples.parse(text)) == text.bytes
}

// Any bytes but white space can be a name. The second is the first, give or take a byte.
fn similar_names(edit rng: random.Rng) -> (List<u8>, List<u8>) {
  letters = List.filled_by(256, at => u8(at)).filter(byte => not byte.is_space())
  first = List.filled_by(rng.between(1, 4), _ => draw.pick(edit rng, letters))
  var second = first
  at = rng.below(first.size)
  match rng.below(4) {
    0 => {}
    1 => second[at] = draw.pick(edit rng, letters)
    2 => second.insert(at, draw.pick(edit rng, letters))
    else => second = second.upper_ascii()
  }

  (first, second)
}

test "names are written byte for byte, and clash only if their bytes are the same" (seed: u32) {
  var rng = random.new(seed)
  (first, second) = similar_names(edit rng)
  for (before, after) in [
    ("element ", " 0"),
    ("property int ", ""),
    ("property list int int ", ""),
  ] {
    lines = [first, second].flat_map(name => concat([before, name, after, "\n"]))
    file = concat(["ply\nformat ascii 1.0\nelement vertex 0\n", lines, "end_header\n"])
    if first == second {
      expect samples.parse(file) fails Invalid { .. }
    } else {
      expect encode(samples.parse(file)) == file
    }
  }
}

type Row = List<u64> where it.size <= 5

// Makes an item of any kind from the low bytes of `bits`. Text has only one way to write a NaN.
fn item_bytes(kind: Kind, bits: u64) -> List<u8> {
  bytes = bits.le_bytes()
  if kind.load(bytes, 0).is_nan() { List.filled(kind.size, 0) } else { copy bytes[..kind.size] }
}

test "what's written reads back bit for bit" (format: Format, kind: Kind, rows: List<Row>) {
  var single = Column { name: "single", kind }
  var several = Column { name: "several", kind, length_kind: :uint16 }
  for row in rows {
    single.bytes.append(item_bytes(kind, (row.first() else 0) *% 0x9e37_79b9_7f4a_7c15))
    for bits in row { several.bytes.append(item_bytes(kind, bits)) }
    several.ends.push(several.bytes.size / kind.size)
  }

  fixed = Element { name: "fixed", rows: rows.size, columns: [single] }
  ragged = Element { name: "ragged", rows: rows.size, columns: [several, single] }
  file = Ply { format, elements: [fixed, ragged] }
  expect encode(file) == plain.encode(file)
  expect samples.parse(encode(file)) == file
}

test "infinities and NaNs survive as text" {
  text = "ply\nformat ascii 1.0\nelement v 3\nproperty float s\nend_header\ninf\n-inf\nnan\n"
  file = samples.parse(text)
  expect samples.parse(encode(file)) == file
}
