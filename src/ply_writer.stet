// Writes a PLY file, with every number exactly as it's held. Its rows are encoded a block at a
// time.
import ./binary_rows
import ./ply { Column, Element, Format, Ply }

// Only the names, kinds and counts in `file` are used.
pub fn header(file: Ply) -> List<u8> {
  var out = concat(["ply\nformat {file.format.keyword} 1.0\n"])
  for comment in file.comments { out.append(concat([comment, "\n"])) }
  for element in file.elements {
    out.extend("element {element.name} {element.rows}\n")
    for column in element.columns {
      list = if column.length_kind is some(kind) { "list {kind.keyword} " } else { "" }
      out.extend("property {list}{column.kind.keyword} {column.name}\n")
    }
  }

  out.extend("end_header\n")
  out
}

pub fn rows(block: Element, format: Format) -> List<u8> {
  if block.columns.is_empty() { return [] }
  match format {
    :ascii => text_rows(block)
    :binary => binary_rows.encode(block)
  }
}

fn text_rows(block: Element) -> List<u8> {
  var out = List<u8>()
  for row in 0..block.rows {
    for column in block.columns {
      (start, end) = column.span(row)
      if column.length_kind is not none { put_integer(end - start, edit out) }
      for at in start..end { put_item(column, at, edit out) }
    }

    out[out.size - 1] = '\n'  // This replaces the space after the last number.
  }

  out
}

fn put_item(column: Column, at: Size, edit out: List<u8>) {
  item = column.item(at)
  match column.kind {
    _ if item.bits() == 1 << 63 => out.extend("-0 ")  // Interpolation would drop the sign.
    :float32 => out.extend("{F32(item)} ")
    :float64 => out.extend("{item} ")
    else => put_integer(item.to_int() else panic("an integer is finite"), edit out)
  }
}

fn put_integer(number: Int, edit out: List<u8>) {
  out.extend_number(number, 10)
  out.push(' ')
}
