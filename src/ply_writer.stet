// Writes a PLY file, with every number exactly as it's held. Its rows are encoded a block at a
// time.
import ./binary_rows
import ./numerals { Figures }
import ./ply { Column, Element, Format, Ply }

// Only the names, kinds and counts in `file` are used.
pub fn header(file: Ply) -> List<u8> {
  var out = concat(["ply\nformat {file.format.keyword} 1.0\n"])
  for comment in file.comments { out.append(concat([comment, "\n"])) }
  for element in file.elements {
    out.append(concat(["element ", element.name, " {element.rows}\n"]))
    for column in element.columns {
      list = if column.length_kind is some(kind) { "list {kind.keyword} " } else { "" }
      out.append(concat(["property {list}{column.kind.keyword} ", column.name, "\n"]))
    }
  }

  out.extend("end_header\n")
  out
}

pub fn rows(block: Element, format: Format) -> List<u8> {
  claim if format is :binary and binary_rows.is_flat(block) { binary_rows.lays_out(result, block) }

  if block.columns.is_empty() { return [] }
  match format {
    :ascii => text_rows(block)
    :binary => binary_rows.encode(block)
  }
}

simd fn text_rows(block: Element) -> List<u8> {
  figures = block.columns.map(column => if column.kind is :float32 {
    numerals.figures_of(column.bytes)
  } else {
    []
  })

  var out = List<u8>(), size = 0
  out.reserve(block.columns.sum(column => column.bytes.size) * 3 + 4096)
  for row in 0..block.rows {
    for number, column in block.columns {
      if column.length_kind is none {
        size += put_item(column, figures[number], row, edit room_at(edit out, size))
        continue
      }

      (start, end) = column.span(row)
      size += numerals.put_integer(end - start, edit room_at(edit out, size))
      for at in start..end {
        size += put_item(column, figures[number], at, edit room_at(edit out, size))
      }
    }

    out[size - 1] = '\n'  // This replaces the space after the last number.
  }

  copy out[..size]
}

inline fn room_at(edit out: List<u8>, at: Size) -> edit [u8] {
  if at + numerals.room > out.size { out.grow_by(4096, 0) }
  out[at..at + numerals.room]
}

inline fn put_item(column: Column, figures: [Figures], at: Size, edit out: [u8]) -> Size {
  match column.kind {
    :uint8 => numerals.put_byte(column.bytes[at], edit out)
    :uint16 => numerals.put_integer(column.bytes.load_le16(2 * at), edit out)
    :int32 => numerals.put_integer(i32.wrap(column.bytes.load_le32(4 * at)), edit out)
    :float32 =>
      numerals.put_float32(F32.from_bits(column.bytes.load_le32(4 * at)), figures[at], edit out)
    :float64 => numerals.put_float64(column.item(at), edit out)
    :int8 | :int16 | :uint32 => {
      numerals.put_integer(column.item(at).to_int() else panic("an integer is finite"), edit out)
    }
  }
}
