// Decodes the rows of a text PLY file.
import ./ply { Element, Invalid, Kind }
import ./text_batch { Batch, margin, max_size }

// The text that's still to be read, and the number of the last line that was.
pub data Lines { rest: [u8], number: Size = 0 }

// The next line that isn't blank.
pub fn Lines.next(edit self) -> [u8]? {
  while not @rest.is_empty() {
    (line, rest) = @rest.cut('\n')
    @rest = rest else []
    @number += 1
    if not line.trim().is_empty() { return line.trim() }
  }

  none
}

pub fn Lines.error(self, problem: Str) -> Invalid {
  Invalid { message: "line {@number}: {problem}" }
}

// Decodes rows with the columns of `declared`, until there are `limit` or the lines run out.
pub fn decode(declared: Element, edit lines: Lines, limit: Size) -> Element {
  var block = declared.emptied(), batch = Batch.new()
  all = lines.rest
  while block.rows < limit and not lines.rest.is_empty() {
    at = all.size - lines.rest.size
    size = if at < margin {
      0
    } else {
      (lines.rest.first_items(max_size).find_last('\n') else -1) + 1
    }

    if size > 0
        and batch.decode(all[at - margin..at + size], edit block, limit - block.rows)
          is some(rows) {
      lines = Lines { rest: all[at + size..], number: lines.number + rows }
      continue
    }

    // This always takes at least one line, which may be too long for a batch.
    while block.rows < limit
        and all.size - lines.rest.size < at + max(size, 1)
        and lines.next() is some(line) {
      add_row(line, lines, edit block)
      if block.rows == 1 {
        block.reserve(min(limit, all.size / (line.size + 1) * 9 / 8))
      }
    }
  }

  block
}

fn add_row(line: [u8], lines: Lines, edit block: Element) {
  var words = line.words()
  for edit column in block.columns {
    var length = 1
    if column.length_kind is some(length_kind) {
      length = length_kind.load_length(parse_word(lines, words.next(), length_kind), 0)
      column.ends.push((column.ends.last() else 0) + length)
    }

    for _ in 0..length {
      column.bytes.extend(parse_word(lines, words.next(), column.kind)[..column.kind.size])
    }
  }

  if words.next() is not none { fail lines.error("there are too many numbers") }
  block.rows += 1
}

inline fn parse_word(lines: Lines, next_word: [u8]?, kind: Kind) -> [u8; 8] {
  word = next_word else fail lines.error("there are too few numbers")
  bits = kind.parse(word) else fail lines.error("{word.utf8_lossy()} isn't a valid {kind.keyword}")
  bits.le_bytes()
}

// Decodes just the rows that are numbered in `wanted`, which is in order.
pub fn pick(declared: Element, bytes: [u8], wanted: [Size]) -> Element {
  var lines = Lines { rest: bytes }, kept = List<u8>(), row = 0
  for number in wanted {
    for _ in row..number { _ = lines.next() }
    kept.extend(lines.next() else break)
    kept.push('\n')
    row = number + 1
  }

  var kept_lines = Lines { rest: kept }
  decode(declared, edit kept_lines, wanted.size)
}
