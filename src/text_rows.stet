// Decodes the rows of a text PLY file.
import ./ply { Element, Invalid, Kind }

// The text that's still to be read, and the number of the last line that was.
pub data Lines { rest: [u8], number: Size = 0 }

// The next line that isn't blank.
pub fn Lines.next(edit self) -> [u8]? {
  while not @rest.is_empty() {
    (line, rest) = @rest.cut('\n')
    @rest = rest else []
    @number += 1
    if not line.trim().is_empty() { return line.trim() }
  }

  none
}

pub fn Lines.error(self, problem: Str) -> Invalid {
  Invalid { message: "line {@number}: {problem}" }
}

// Decodes rows with the columns of `declared`, until there are `limit` or the lines run out.
pub fn decode(declared: Element, edit lines: Lines, limit: Size) -> Element {
  var block = declared.emptied(), length_bytes = List<u8>()
  while block.rows < limit and lines.next() is some(line) {
    var words = line.words()
    for edit column in block.columns {
      var length = 1
      if column.length_kind is some(length_kind) {
        length_bytes.clear()
        put_word(lines, words.next(), length_kind, edit length_bytes)
        length = length_kind.load_length(length_bytes, 0)
        column.ends.push((column.ends.last() else 0) + length)
      }

      for _ in 0..length {
        put_word(lines, words.next(), column.kind, edit column.bytes)
      }
    }

    if words.next() is not none { fail lines.error("there are too many numbers") }
    block.rows += 1
  }

  block
}

// Decodes just the rows that are numbered in `wanted`, which is in order.
pub fn pick(declared: Element, bytes: [u8], wanted: [Size]) -> Element {
  var lines = Lines { rest: bytes }, kept = List<u8>(), row = 0
  for number in wanted {
    for _ in row..number { _ = lines.next() }
    kept.extend(lines.next() else break)
    kept.push('\n')
    row = number + 1
  }

  var kept_lines = Lines { rest: kept }
  decode(declared, edit kept_lines, wanted.size)
}

fn put_word(lines: Lines, next_word: [u8]?, kind: Kind, edit bytes: List<u8>) {
  word = next_word else fail lines.error("there are too few numbers")
  if kind is :float32 and (word.to_f32() else word.to_inf_or_nan().map(x => F32(x))) is some(x) {
    bytes.put_le32(x.bits())
  } else if kind is :float64 and (word.to_float() else word.to_inf_or_nan()) is some(x) {
    bytes.put_le64(x.bits())
  } else if not (word.to_int() is some(number) and kind.put_int(number, edit bytes)) {
    fail lines.error("{word.utf8_lossy()} isn't a valid {kind.keyword}")
  }
}
