// Decodes and encodes the rows of a binary PLY file.
import ./ply { Element, Kind }

// Where the row that starts at `start` ends, or none if that's past the end of `bytes`.
pub inline fn row_end(declared: Element, bytes: [u8], start: Size) -> Size? {
  var at = start
  for column in declared.columns {
    var length = 1
    if column.length_kind is some(length_kind) {
      if at > bytes.size - length_kind.size { return none }
      length = length_kind.load_length(bytes, at)
      at += length_kind.size
    }

    at += length * column.kind.size
  }

  if at <= bytes.size { at } else { none }
}

// Decodes `bytes`, which are whole rows with the columns of `declared`.
pub fn decode(declared: Element, bytes: [u8]) -> Element {
  decode_even(declared, bytes) else decode_ragged(declared, bytes)
}

// Returns none unless `bytes` are whole rows whose lists are all as long as the first row's. Such
// rows are all the same size, so they can be decoded a column at a time.
pub fn decode_even(declared: Element, bytes: [u8]) -> Element? {
  stride = try (row_end(declared, bytes, 0) catch _ { none })
  if bytes.size % stride != 0 { return none }

  var block = declared.emptied(), offset = 0, fields = List<Field>()
  rows = bytes.size / stride
  block.rows = rows
  for number, edit column in block.columns {
    var length = 1
    if column.length_kind is some(kind) {
      if not is_same_in_every_row(bytes[offset..], stride, rows, kind) { return none }
      length = kind.load_length(bytes, offset) catch _ { return none }
      column.ends = List.filled_by(rows, row => (row + 1) * length)
      offset += kind.size
    }

    width = length * column.kind.size
    if column.need is :items | :signs {
      column.bytes = List.filled(rows * width, 0)
      fields.push(Field { column: number, offset, width })
    }

    offset += width
  }

  tile = tile_size.ceil_div(stride)
  for first in 0..rows by tile {
    for Field { column, offset: at, width } in fields {
      edit out = block.columns[column].bytes[first * width..]
      copy_rows(
        bytes[first * stride + at..],
        stride,
        edit out,
        width,
        min(tile, rows - first),
        width,
      )
    }
  }

  block
}

// Where a column's items are in each row.
data Field { column: Size, offset: Size, width: Size }

// All the columns are copied for this many bytes of rows, while those are in the fastest cache.
const tile_size = 16 * 1024

fn is_same_in_every_row(bytes: [u8], stride: Size, rows: Size, kind: Kind) -> Bool {
  var differences: u8 = 0
  for at in 0..kind.size {
    first = bytes[at]
    for row in 0..rows { differences |= bytes[row * stride + at] ^ first }
  }

  differences == 0
}

// Decodes just the rows that are numbered in `wanted`, which is in order, of the `rows` in `bytes`.
pub fn pick(declared: Element, bytes: [u8], rows: Size, wanted: [Size]) -> Element {
  var kept = List<u8>()
  if declared.columns.all(column => column.length_kind is none) {
    stride = bytes.size / rows
    kept.reserve_exact(wanted.size * stride)
    for number in wanted { kept.extend(bytes.chunk(number, stride)) }
  } else {
    var start = 0, end = 0, row = 0
    for number in wanted {
      for _ in row..=number {
        (start, end) = (end, row_end(declared, bytes, end) else fail declared.cut_short())
      }

      kept.extend(bytes[start..end])
      row = number + 1
    }
  }

  decode(declared, kept)
}

// Copies `width` bytes for each row. Each side has its own step from one row to the next.
fn copy_rows(from: [u8], from_step: Size, edit to: [u8], to_step: Size, rows: Size, width: Size) {
  match width {
    1 => copy_each(from, from_step, edit to, to_step, rows, 1)
    2 => copy_each(from, from_step, edit to, to_step, rows, 2)
    4 => copy_each(from, from_step, edit to, to_step, rows, 4)
    8 => copy_each(from, from_step, edit to, to_step, rows, 8)
    12 => copy_each(from, from_step, edit to, to_step, rows, 12)
    16 => copy_each(from, from_step, edit to, to_step, rows, 16)
    else => copy_each(from, from_step, edit to, to_step, rows, width)
  }
}

// Where `width` is a literal, each copy becomes a move or two.
inline fn copy_each(
  from: [u8],
  from_step: Size,
  edit to: [u8],
  to_step: Size,
  rows: Size,
  width: Size,
) {
  require (rows - 1) * from_step + width <= from.size, (rows - 1) * to_step + width <= to.size

  for row in 0..rows {
    to[row * to_step..row * to_step + width].copy_from(
      from[row * from_step..row * from_step + width]
    )
  }
}

fn decode_ragged(declared: Element, bytes: [u8]) -> Element {
  var block = declared.emptied(), at = 0
  while at < bytes.size {
    for edit column in block.columns {
      var length = 1
      if column.length_kind is some(length_kind) {
        length = length_kind.load_length(bytes, at)
        column.ends.push((column.ends.last() else 0) + length)
        at += length_kind.size
      }

      column.bytes.extend(bytes[at..at + length * column.kind.size])
      at += length * column.kind.size
    }

    block.rows += 1
  }

  block
}

pub fn encode(block: Element) -> List<u8> { encode_even(block) else encode_ragged(block) }

// Returns none unless each list is as long in every row as in the first.
fn encode_even(block: Element) -> List<u8>? {
  if block.rows == 0 { return none }

  var stride = 0
  for column in block.columns {
    length = column.span(0).1
    var misplaced = 0
    for row, end in column.ends { misplaced |= end ^ ((row + 1) * length) }
    if misplaced != 0 { return none }
    stride += (column.length_kind?.size else 0) + length * column.kind.size
  }

  var out = List.filled(block.rows * stride, u8(0)), offset = 0
  for column in block.columns {
    length = column.span(0).1
    if column.length_kind is some(kind) {
      var length_bytes = List<u8>()
      put_length(kind, length, edit length_bytes)
      copy_rows(length_bytes, 0, edit out[offset..], stride, block.rows, kind.size)
      offset += kind.size
    }

    width = length * column.kind.size
    copy_rows(column.bytes, width, edit out[offset..], stride, block.rows, width)
    offset += width
  }

  out
}

fn encode_ragged(block: Element) -> List<u8> {
  var out = List<u8>()
  for row in 0..block.rows {
    for column in block.columns {
      (start, end) = column.span(row)
      if column.length_kind is some(kind) { put_length(kind, end - start, edit out) }
      out.extend(column.bytes[start * column.kind.size..end * column.kind.size])
    }
  }

  out
}

fn put_length(kind: Kind, length: Size, edit out: List<u8>) {
  if not kind.put_int(length, edit out) { panic("a list's length was read as this kind") }
}
