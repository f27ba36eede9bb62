// The plain PLY reader, which goes a number at a time. Tests compare the fast one with it.
import /src/ply { Column, Element, Format, Invalid, Kind, Ply }

// The part of the file that's still to be read, and the number of the last line that was.
type Input { rest: [u8], line_number: Int = 0 }

pub fn parse(bytes: [u8]) -> Ply {
  var input = Input { rest: bytes }
  var file = input.header()
  format = file.format
  for edit element in file.elements {
    if element.columns.is_empty() { continue }
    match format {
      :ascii => input.text_rows(edit element)
      :binary => input.binary_rows(edit element)
    }
  }

  if not input.rest.trim().is_empty() {
    fail Invalid { message: "there's more data than the header declares" }
  }

  file
}

// The next line that isn't blank.
fn Input.line(edit self) -> [u8]? {
  while not @rest.is_empty() {
    (line, rest) = @rest.cut('\n')
    @rest = rest else []
    @line_number += 1
    if not line.trim().is_empty() { return line.trim() }
  }

  none
}

fn Input.error(self, problem: Str) -> Invalid {
  Invalid { message: "line {@line_number}: {problem}" }
}

fn cut_short(element: Element) -> Invalid {
  Invalid { message: "the file ends before its last {element.name.utf8_lossy()}" }
}

fn Input.header(edit self) -> Ply {
  if @line() != "ply".bytes { fail Invalid { message: "it isn't a PLY file" } }

  var format: Format? = none, comments = List<List<u8>>(), elements = List<Element>()
  loop {
    line = @line() else fail Invalid { message: "the header has no end" }
    words = line.words().list()
    match words {
      ["end_header"] => break
      ["comment" | "obj_info", ..] => comments.push(copy line)
      ["format", name, "1.0"] => format = Format.all.first_where(each => each.keyword == name)
        else fail @error("the format has to be ascii or binary_little_endian")
      ["element", name, count] => {
        rows = count.parse_digits(10) else fail @error("the count isn't a whole number")
        if elements.any(each => each.name == name) {
          fail @error("there are two {name.utf8_lossy()} elements")
        }

        elements.push(Element {
          name,
          rows: Size.of(rows) else fail @error("the count is too large"),
        })
      }
      ["property", ..] => {
        column = @property(words[1..])
        edit element = elements.last() else fail @error("the property has no element")
        if element.columns.any(each => each.name == column.name) {
          fail @error("there are two {column.name.utf8_lossy()} properties")
        }

        element.columns.push(column)
      }
      else => fail @error("this doesn't belong in a PLY header")
    }
  }

  Ply { format: format else fail @error("the header has no format"), comments, elements }
}

fn Input.property(self, words: [[u8]]) -> Column {
  match words {
    [kind, name] => Column { name, kind: @kind(kind) }
    ["list", length, kind, name] => {
      length_kind = @kind(length)
      if length_kind.is_float() { fail @error("a list's length has to be an integer") }
      Column { name, kind: @kind(kind), length_kind }
    }
    else => fail @error("a property needs a type and a name")
  }
}

fn Input.kind(self, word: [u8]) -> Kind {
  Kind.all.first_where(kind => kind.keyword == word or kind.name == word)
    else fail @error("{word.utf8_lossy()} isn't a PLY type")
}

fn Input.text_rows(edit self, edit element: Element) {
  var length_bytes = List<u8>()
  for _ in 0..element.rows {
    line = @line() else fail cut_short(element)
    var words = line.words()
    for edit column in element.columns {
      var length = 1
      if column.length_kind is some(length_kind) {
        length_bytes.clear()
        @put_word(words.next(), length_kind, edit length_bytes)
        length = list_length(length_kind, length_bytes)
        column.ends.push(column.bytes.size / column.kind.size + length)
      }

      for _ in 0..length { @put_word(words.next(), column.kind, edit column.bytes) }
    }

    if words.next() is not none { fail @error("there are too many numbers") }
  }
}

fn Input.put_word(self, next_word: [u8]?, kind: Kind, edit bytes: List<u8>) {
  word = next_word else fail @error("there are too few numbers")
  if kind is :float32 and (word.to_f32() else word.to_inf_or_nan().map(x => F32(x))) is some(x) {
    bytes.put_le32(x.bits())
  } else if kind is :float64 and (word.to_float() else word.to_inf_or_nan()) is some(x) {
    bytes.put_le64(x.bits())
  } else if not (word.to_int() is some(number) and kind.put_int(number, edit bytes)) {
    fail @error("{word.utf8_lossy()} isn't a valid {kind.keyword}")
  }
}

inline fn list_length(kind: Kind, bytes: [u8]) -> Int {
  kind.load(bytes, 0).to_int(0, 1 << 32)
    else fail Invalid { message: "a list's length is negative" }
}

fn Input.binary_rows(edit self, edit element: Element) {
  error = cut_short(element)
  for _ in 0..element.rows {
    for edit column in element.columns {
      var length = 1
      if column.length_kind is some(length_kind) {
        length = list_length(length_kind, @next_bytes(length_kind.size) else fail error)
        column.ends.push((column.ends.last() else 0) + length)
      }

      column.bytes.extend(@next_bytes(length * column.kind.size) else fail error)
    }
  }
}

inline fn Input.next_bytes(edit self, count: Size) -> [u8]? {
  bytes = try @rest.slice(0, count)
  @rest = @rest[count..]
  bytes
}
