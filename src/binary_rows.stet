// Decodes the rows of a binary PLY file.
import ./ply { Element }

// Where the row that starts at `start` ends, or none if that's past the end of `bytes`.
pub inline fn row_end(declared: Element, bytes: [u8], start: Size) -> Size? {
  var at = start
  for column in declared.columns {
    var length = 1
    if column.length_kind is some(length_kind) {
      if at > bytes.size - length_kind.size { return none }
      length = length_kind.load_length(bytes, at)
      at += length_kind.size
    }

    at += length * column.kind.size
  }

  if at <= bytes.size { at } else { none }
}

// Decodes `bytes`, which are whole rows with the columns of `declared`.
pub fn decode(declared: Element, bytes: [u8]) -> Element {
  decode_even(declared, bytes) else decode_ragged(declared, bytes)
}

// Returns none unless `bytes` are whole rows whose lists are all as long as the first row's. Such
// rows are all the same size, so they can be decoded a column at a time.
pub fn decode_even(declared: Element, bytes: [u8]) -> Element? {
  stride = try (row_end(declared, bytes, 0) catch _ { none })
  if bytes.size % stride != 0 { return none }

  var block = declared.emptied(), offset = 0
  rows = bytes.size / stride
  block.rows = rows
  for edit column in block.columns {
    var length = 1
    if column.length_kind is some(kind) {
      lengths = every_row(bytes[offset..], stride, rows, kind.size)
      if lengths[kind.size..] != lengths[..lengths.size - kind.size] { return none }
      length = kind.load_length(lengths, 0) catch _ { return none }
      column.ends = List.filled_by(rows, row => (row + 1) * length)
      offset += kind.size
    }

    column.bytes = every_row(bytes[offset..], stride, rows, length * column.kind.size)
    offset += length * column.kind.size
  }

  block
}

// Decodes just the rows that are numbered in `wanted`, which is in order, of the `rows` in `bytes`.
pub fn pick(declared: Element, bytes: [u8], rows: Size, wanted: [Size]) -> Element {
  var kept = List<u8>()
  if declared.columns.all(column => column.length_kind is none) {
    stride = bytes.size / rows
    kept.reserve_exact(wanted.size * stride)
    for number in wanted { kept.extend(bytes.chunk(number, stride)) }
  } else {
    var start = 0, end = 0, row = 0
    for number in wanted {
      for _ in row..=number {
        (start, end) = (end, row_end(declared, bytes, end) else fail declared.cut_short())
      }

      kept.extend(bytes[start..end])
      row = number + 1
    }
  }

  decode(declared, kept)
}

// The first `width` bytes of each row.
fn every_row(bytes: [u8], stride: Size, rows: Size, width: Size) -> List<u8> {
  var out = List.filled(rows * width, u8(0))
  match width {
    1 => copy_rows(bytes, stride, rows, 1, edit out)
    2 => copy_rows(bytes, stride, rows, 2, edit out)
    4 => copy_rows(bytes, stride, rows, 4, edit out)
    8 => copy_rows(bytes, stride, rows, 8, edit out)
    12 => copy_rows(bytes, stride, rows, 12, edit out)
    16 => copy_rows(bytes, stride, rows, 16, edit out)
    else => copy_rows(bytes, stride, rows, width, edit out)
  }

  out
}

// Where `width` is a literal, each copy becomes a move or two.
inline fn copy_rows(bytes: [u8], stride: Size, rows: Size, width: Size, edit out: [u8]) {
  var from = 0
  for row in 0..rows {
    out[row * width..row * width + width].copy_from(bytes[from..from + width])
    from += stride
  }
}

fn decode_ragged(declared: Element, bytes: [u8]) -> Element {
  var block = declared.emptied(), at = 0
  while at < bytes.size {
    for edit column in block.columns {
      var length = 1
      if column.length_kind is some(length_kind) {
        length = length_kind.load_length(bytes, at)
        column.ends.push((column.ends.last() else 0) + length)
        at += length_kind.size
      }

      column.bytes.extend(bytes[at..at + length * column.kind.size])
      at += length * column.kind.size
    }

    block.rows += 1
  }

  block
}
