// Decodes and encodes the rows of a binary PLY file.
import ./ply { Column, Element, Kind }

// Where the row that starts at `start` ends, or none if that's past the end of `bytes`.
pub inline fn row_end(declared: Element, bytes: [u8], start: Size) -> Size? {
  var at = start
  for column in declared.columns {
    var length = 1
    if column.length_kind is some(length_kind) {
      if at > bytes.size - length_kind.size { return none }
      length = length_kind.load_length(bytes, at)
      at += length_kind.size
    }

    at += length * column.kind.size
  }

  if at <= bytes.size { at } else { none }
}

// Decodes `bytes`, which are whole rows with the columns of `declared`.
pub fn decode(declared: Element, bytes: [u8]) -> Element {
  decode_even(declared, bytes) else decode_ragged(declared, bytes)
}

// Returns none unless `bytes` are whole rows whose lists are all as long as the first row's. Such
// rows are all the same size, so they can be decoded a column at a time.
pub fn decode_even(declared: Element, bytes: [u8]) -> Element? {
  stride = try (row_end(declared, bytes, 0) catch _ { none })
  if bytes.size % stride != 0 { return none }

  var block = declared.emptied(), offset = 0, fields = List<Field>()
  rows = bytes.size / stride
  block.rows = rows
  for number, edit column in block.columns {
    var length = 1
    if column.length_kind is some(kind) {
      if not is_same_in_every_row(bytes[offset..], stride, rows, kind) { return none }
      length = kind.load_length(bytes, offset) catch _ { return none }
      column.ends = List.filled_by(rows, row => (row + 1) * length)
      offset += kind.size
    }

    width = length * column.kind.size
    if column.need is :items | :signs {
      column.bytes = List.filled(rows * width, 0)
      fields.push(Field { column: number, offset, width })
    }

    offset += width
  }

  tile = tile_size.ceil_div(stride)
  for first in 0..rows by tile {
    for Field { column, offset: at, width } in fields {
      edit out = block.columns[column].bytes[first * width..]
      copy_rows(
        bytes[first * stride + at..],
        stride,
        edit out,
        width,
        min(tile, rows - first),
        width,
      )
    }
  }

  block
}

// Where a column's items are in each row.
data Field { column: Size, offset: Size, width: Size }

// All the columns are copied for this many bytes of rows, while those are in the fastest cache.
const tile_size = 16 * 1024

fn is_same_in_every_row(bytes: [u8], stride: Size, rows: Size, kind: Kind) -> Bool {
  var differences: u8 = 0
  for at in 0..kind.size {
    first = bytes[at]
    for row in 0..rows { differences |= bytes[row * stride + at] ^ first }
  }

  differences == 0
}

// Decodes just the rows that are numbered in `wanted`, which is in order, of the `rows` in `bytes`.
pub fn pick(declared: Element, bytes: [u8], rows: Size, wanted: [Size]) -> Element {
  var kept = List<u8>()
  if declared.columns.all(column => column.length_kind is none) {
    stride = bytes.size / rows
    kept.reserve_exact(wanted.size * stride)
    for number in wanted { kept.extend(bytes.chunk(number, stride)) }
  } else {
    var start = 0, end = 0, row = 0
    for number in wanted {
      for _ in row..=number {
        (start, end) = (end, row_end(declared, bytes, end) else fail declared.cut_short())
      }

      kept.extend(bytes[start..end])
      row = number + 1
    }
  }

  decode(declared, kept)
}

spec fn is_copied(
  from: [u8],
  from_step: Int,
  to: [u8],
  to_step: Int,
  rows: Int,
  width: Int,
) -> Bool {
  every row in 0..rows {
    every k in 0..width { to.get(row * to_step + k) == from.get(row * from_step + k) }
  }
}

spec fn keeps_rest(before: [u8], after: [u8], step: Int, rows: Int, width: Int) -> Bool {
  every row in 0..rows {
    every k in width..step { after.get(row * step + k) == before.get(row * step + k) }
  }
}

// Copies `width` bytes for each row. Each side has its own step from one row to the next.
fn copy_rows(from: [u8], from_step: Size, edit to: [u8], to_step: Size, rows: Size, width: Size) {
  claim if width <= to_step {
    is_copied(from, from_step, to, to_step, rows, width)
      and keeps_rest(old to, to, to_step, rows, width)
  }

  match width {
    1 => copy_each(from, from_step, edit to, to_step, rows, 1)
    2 => copy_each(from, from_step, edit to, to_step, rows, 2)
    4 => copy_each(from, from_step, edit to, to_step, rows, 4)
    8 => copy_each(from, from_step, edit to, to_step, rows, 8)
    12 => copy_each(from, from_step, edit to, to_step, rows, 12)
    16 => copy_each(from, from_step, edit to, to_step, rows, 16)
    else => copy_each(from, from_step, edit to, to_step, rows, width)
  }
}

// Where `width` is a literal, each copy becomes a move or two.
inline fn copy_each(
  from: [u8],
  from_step: Size,
  edit to: [u8],
  to_step: Size,
  rows: Size,
  width: Size,
) {
  require (rows - 1) * from_step + width <= from.size, (rows - 1) * to_step + width <= to.size
  claim if width <= to_step {
    is_copied(from, from_step, to, to_step, rows, width)
      and keeps_rest(old to, to, to_step, rows, width)
  }

  for row in 0..rows {
    to[row * to_step..row * to_step + width].copy_from(
      from[row * from_step..row * from_step + width]
    )
  }
}

fn decode_ragged(declared: Element, bytes: [u8]) -> Element {
  var block = declared.emptied(), at = 0
  while at < bytes.size {
    for edit column in block.columns {
      var length = 1
      if column.length_kind is some(length_kind) {
        length = length_kind.load_length(bytes, at)
        column.ends.push((column.ends.last() else 0) + length)
        at += length_kind.size
      }

      column.bytes.extend(bytes[at..at + length * column.kind.size])
      at += length * column.kind.size
    }

    block.rows += 1
  }

  block
}

// It has rows, and no lists.
pub spec fn is_flat(block: Element) -> Bool {
  block.rows > 0
    and every column in block.columns { column.length_kind is none and column.ends.size == 0 }
}

spec fn row_size(columns: [Column]) -> Int { columns.sum(column => column.kind.size) }

// Each row of `bytes` has that row's item of a column at `offset`.
spec fn has_column(
  bytes: [u8],
  rows: Int,
  stride: Int,
  offset: Int,
  items: [u8],
  width: Int,
) -> Bool {
  every row in 0..rows {
    every k in 0..width {
      bytes.get(row * stride + offset + k) == items.get(row * width + k)
    }
  }
}

// `bytes` are a flat block's rows, each with its items in the order of the columns.
pub spec fn lays_out(bytes: [u8], block: Element) -> Bool {
  stride = row_size(block.columns)
  bytes.size == block.rows * stride and every number, column in block.columns {
    has_column(
      bytes,
      block.rows,
      stride,
      row_size(block.columns[..number]),
      column.bytes,
      column.kind.size,
    )
  }
}

pub fn encode(block: Element) -> List<u8> {
  claim if is_flat(block) { lays_out(result, block) }

  encode_even(block) else encode_ragged(block)
}

// Returns none unless each list is as long in every row as in the first.
fn encode_even(block: Element) -> List<u8>? {
  claim if is_flat(block) { result is some(bytes) and lays_out(bytes, block) }

  if block.rows == 0 { return none }

  var stride = 0
  for number, column in block.columns {
    invariant if is_flat(block) { stride == row_size(block.columns[..number]) }

    length = column.span(0).1
    var misplaced = 0
    for row, end in column.ends { misplaced |= end ^ ((row + 1) * length) }
    if misplaced != 0 { return none }
    stride += (column.length_kind?.size else 0) + length * column.kind.size
  }

  var out = List.filled(block.rows * stride, u8(0)), offset = 0
  for number, column in block.columns {
    invariant if is_flat(block) { offset == row_size(block.columns[..number]) }
    invariant if is_flat(block) {
      every done in 0..number {
        row_size(block.columns[..done]) + block.columns[done].kind.size <= offset
          and has_column(
            out,
            block.rows,
            stride,
            row_size(block.columns[..done]),
            block.columns[done].bytes,
            block.columns[done].kind.size,
          )
      }
    }

    length = column.span(0).1
    if column.length_kind is some(kind) {
      var length_bytes = List<u8>()
      put_length(kind, length, edit length_bytes)
      copy_rows(length_bytes, 0, edit out[offset..], stride, block.rows, kind.size)
      offset += kind.size
    }

    width = length * column.kind.size
    put_column(column.bytes, width, edit out, offset, stride, block.rows)
    offset += width
  }

  out
}

inline fn put_column(
  items: [u8],
  width: Size,
  edit out: [u8],
  offset: Size,
  stride: Size,
  rows: Size,
) {
  claim if offset + width <= stride { has_column(out, rows, stride, offset, items, width) }
  claim if offset + width <= stride {
    every row in 0..rows {
      every k in 0..offset { out.get(row * stride + k) == (old out).get(row * stride + k) }
    }
  }

  copy_rows(items, width, edit out[offset..], stride, rows, width)
}

fn encode_ragged(block: Element) -> List<u8> {
  var out = List<u8>()
  for row in 0..block.rows {
    for column in block.columns {
      (start, end) = column.span(row)
      if column.length_kind is some(kind) { put_length(kind, end - start, edit out) }
      out.extend(column.bytes[start * column.kind.size..end * column.kind.size])
    }
  }

  out
}

fn put_length(kind: Kind, length: Size, edit out: List<u8>) {
  if not kind.put_int(length, edit out) { panic("a list's length was read as this kind") }
}
