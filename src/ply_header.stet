// Reads a PLY file's header.
import ./ply { Column, Element, Format, Invalid, Kind, Ply }
import ./source { Source }
import ./text_rows { Lines }

// `file` declares the elements and their columns, and holds no numbers yet.
pub data Header { file: Ply, size: Size, line_count: Size }

pub fn read(from: Source) -> Header {
  var wanted = min(from.block_size, 4096), bytes = List<u8>()
  loop {
    from.read(0, wanted, edit bytes)
    is_all = bytes.size == from.size
    whole_lines = if is_all {
      bytes[..]
    } else {
      bytes.cut_last('\n').1.map(rest => bytes[..bytes.size - rest.size]) else []
    }

    var lines = Lines { rest: whole_lines }
    if declarations(edit lines, is_all) is some(file) {
      return Header { file, size: whole_lines.size - lines.rest.size, line_count: lines.number }
    }

    wanted *= 2
  }
}

// Returns none if the lines run out, and they aren't all of the file.
fn declarations(edit lines: Lines, is_all: Bool) -> Ply? {
  first = lines.next()
  if first is none and not is_all { return none }
  if first != "ply".bytes { fail Invalid { message: "it isn't a PLY file" } }

  var format: Format? = none, comments = List<List<u8>>(), elements = List<Element>()
  loop {
    line = lines.next() else {
      if is_all { fail Invalid { message: "the header has no end" } }
      return none
    }

    words = line.words().list()
    match words {
      ["end_header"] => break
      ["comment" | "obj_info", ..] => comments.push(copy line)
      ["format", name, "1.0"] => format = Format.all.first_where(each => each.keyword == name)
        else fail lines.error("the format has to be ascii or binary_little_endian")
      ["element", name, count] => {
        rows = count.parse_digits(10) else fail lines.error("the count isn't a whole number")
        if elements.any(each => each.name == name) {
          fail lines.error("there are two {name.utf8_lossy()} elements")
        }

        elements.push(Element {
          name,
          rows: Size.of(rows) else fail lines.error("the count is too large"),
        })
      }
      ["property", ..] => {
        column = property(lines, words[1..])
        edit element = elements.last() else fail lines.error("the property has no element")
        if element.columns.any(each => each.name == column.name) {
          fail lines.error("there are two {column.name.utf8_lossy()} properties")
        }

        element.columns.push(column)
      }
      else => fail lines.error("this doesn't belong in a PLY header")
    }
  }

  Ply { format: format else fail lines.error("the header has no format"), comments, elements }
}

fn property(lines: Lines, words: [[u8]]) -> Column {
  match words {
    [kind, name] => Column { name, kind: kind_named(lines, kind) }
    ["list", length, kind, name] => {
      length_kind = kind_named(lines, length)
      if length_kind.is_float() { fail lines.error("a list's length has to be an integer") }
      Column { name, kind: kind_named(lines, kind), length_kind }
    }
    else => fail lines.error("a property needs a type and a name")
  }
}

fn kind_named(lines: Lines, word: [u8]) -> Kind {
  Kind.all.first_where(kind => kind.keyword == word or kind.name == word)
    else fail lines.error("{word.utf8_lossy()} isn't a PLY type")
}
