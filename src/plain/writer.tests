// The plain PLY writer, which goes a number at a time. Tests compare the fast one with it.
import /src/ply { Column, Element, Ply }

pub fn encode(file: Ply) -> List<u8> {
  var out = header(file)
  for element in file.elements {
    if element.columns.is_empty() { continue }
    match file.format {
      :ascii => put_text_rows(element, edit out)
      :binary => put_binary_rows(element, edit out)
    }
  }

  out
}

fn header(file: Ply) -> List<u8> {
  var out = concat(["ply\nformat {file.format.keyword} 1.0\n"])
  for comment in file.comments { out.append(concat([comment, "\n"])) }
  for element in file.elements {
    out.append(concat(["element ", element.name, " {element.rows}\n"]))
    for column in element.columns {
      list = if column.length_kind is some(kind) { "list {kind.keyword} " } else { "" }
      out.append(concat(["property {list}{column.kind.keyword} ", column.name, "\n"]))
    }
  }

  out.extend("end_header\n")
  out
}

fn put_text_rows(element: Element, edit out: List<u8>) {
  for row in 0..element.rows {
    for column in element.columns {
      (start, end) = column.span(row)
      if column.length_kind is not none { put_integer(end - start, edit out) }
      for at in start..end { put_item(column, at, edit out) }
    }

    out[out.size - 1] = '\n'  // This replaces the space after the last number.
  }
}

fn put_item(column: Column, at: Size, edit out: List<u8>) {
  item = column.item(at)
  match column.kind {
    _ if item.bits() == 1 << 63 => out.extend("-0 ")  // Interpolation would drop the sign.
    :float32 => out.extend("{F32(item)} ")
    :float64 => out.extend("{item} ")
    else => put_integer(item.to_int() else panic("an integer is finite"), edit out)
  }
}

fn put_integer(number: Int, edit out: List<u8>) {
  out.extend_number(number, 10)
  out.push(' ')
}

fn put_binary_rows(element: Element, edit out: List<u8>) {
  for row in 0..element.rows {
    for column in element.columns {
      (start, end) = column.span(row)
      if column.length_kind is some(kind) and not kind.put_int(end - start, edit out) {
        panic("a list's length was read as this kind")
      }

      out.extend(column.bytes[start * column.kind.size..end * column.kind.size])
    }
  }
}
