// Decodes the rows of a text PLY file.
import masks
import ./ply { Element, Invalid, Kind }
import ./text_batch { Batch, max_size }

// The text that's still to be read, and the number of the last line that was.
pub data Lines { rest: [u8], number: Size = 0 }

// The next line that isn't blank.
pub fn Lines.next(edit self) -> [u8]? {
  while not @rest.is_empty() {
    (line, rest) = @rest.cut('\n')
    @rest = rest else []
    @number += 1
    if not line.trim().is_empty() { return line.trim() }
  }

  none
}

pub fn Lines.error(self, problem: Str) -> Invalid {
  Invalid { message: "line {@number}: {problem}" }
}

// Decodes rows with the columns of `declared`, until there are `limit` or the lines run out.
pub fn decode(declared: Element, edit lines: Lines, limit: Size) -> Element {
  var block = declared.emptied(), batch = Batch.new()
  line_size = lines.rest.find_or_end('\n') + 1
  block.reserve(
    min(limit, lines.rest.size / max(line_size - line_size / 4, 2 * block.columns.size)) + 16
  )
  while block.rows < limit and not lines.rest.is_empty() {
    size = (lines.rest.first_items(max_size).find_last('\n') else -1) + 1
    if size > 0 and batch.decode(lines.rest[..size], edit block, limit - block.rows) is some(rows) {
      lines = Lines { rest: lines.rest[size..], number: lines.number + rows }
      continue
    }

    // This always takes at least one line, which may be too long for a batch.
    left = lines.rest.size - max(size, 1)
    while block.rows < limit and lines.rest.size > left and lines.next() is some(line) {
      add_row(line, lines, edit block)
    }
  }

  block
}

fn add_row(line: [u8], lines: Lines, edit block: Element) {
  var words = line.words()
  for edit column in block.columns {
    var length = 1
    if column.length_kind is some(length_kind) {
      length = length_kind.load_length(parse_word(lines, words.next(), length_kind), 0)
      column.ends.push((column.ends.last() else 0) + length)
    }

    for _ in 0..length {
      column.bytes.extend(parse_word(lines, words.next(), column.kind)[..column.kind.size])
    }
  }

  if words.next() is not none { fail lines.error("there are too many numbers") }
  block.rows += 1
}

inline fn parse_word(lines: Lines, next_word: [u8]?, kind: Kind) -> [u8; 8] {
  word = next_word else fail lines.error("there are too few numbers")
  bits = kind.parse(word) else fail lines.error("{word.utf8_lossy()} isn't a valid {kind.keyword}")
  bits.le_bytes()
}

// Decodes just the rows that are numbered in `wanted`, which is in order, of the `rows` in `bytes`.
pub fn pick(declared: Element, bytes: [u8], rows: Size, wanted: [Size]) -> Element {
  var starts = line_starts(bytes), kept = List<u8>()

  // A blank line becomes part of the one before it.
  if starts.size != rows + 1 {
    starts.retain(start => start == bytes.size or not bytes[start..].cut('\n').0.trim().is_empty())
  }

  if starts.size != rows + 1 { fail declared.cut_short() }
  kept.reserve(wanted.size * (bytes.size / rows + 8))
  for row in wanted { kept.extend(bytes[starts[row]..starts[row + 1]]) }
  var lines = Lines { rest: kept }
  decode(declared, edit lines, wanted.size)
}

// Where each line starts, and then where the last one ends.
simd fn line_starts(bytes: [u8]) -> List<Size> {
  var starts = List<Size>.filled(64, 0), count = 1
  for at in 0..bytes.size - 63 by 64 {
    var chunk = [u8(0); 64]
    for k in 0..64 { chunk[k] = bytes[at + k] }
    var newlines = masks.bitmask_x64(k => chunk[k] == '\n')
    if count + 64 > starts.size { starts.grow_by(1024, 0) }

    // Lines are long, so most chunks have one or none.
    loop {
      starts[count] = at + masks.first_set_bit(newlines) + 1
      count += Int(newlines != 0)
      newlines = masks.clear_first_set_bit(newlines)
      if newlines == 0 { break }
    }
  }

  starts.truncate(count)
  for at in bytes.size.round_down(64)..bytes.size {
    if bytes[at] == '\n' { starts.push(at + 1) }
  }

  if starts.last() != bytes.size { starts.push(bytes.size) }
  starts
}
