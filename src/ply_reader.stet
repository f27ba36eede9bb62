// Reads a PLY file's rows in blocks, on all cores.
//
// Nothing in the file says where a row starts or an element ends, so the reader guesses. It decodes
// a wave of blocks side by side, keeps them up to the first one that shows the guess to be wrong,
// and starts the next wave there.
import cores
import ./binary_rows
import ./ply { Block, Blocks, Element, Invalid, Need, Ply }
import ./ply_header
import ./row_set { RowSet }
import ./source { Source }
import ./text_rows { Lines }

// A place between two rows. Only a text file's lines are counted.
data Cursor { at: Size, line_count: Size, row: Size = 0 }

// Some whole rows of an element, and the bytes of the file that they're in.
pub data Span { start: Size, end: Size, first_row: Size, rows: Size }

pub type Reader {
  source: Source,
  pub readonly header: Ply,  // Its columns are empty.
  starts: List<Cursor>,      // Where each element starts, as far as that's known.
}

pub fn Reader.new(take from: Source) -> Reader {
  header = ply_header.read(from)
  start = Cursor { at: header.size, line_count: header.line_count }
  Reader { source: from, header: header.file, starts: [start] }
}

pub fn read_whole(take from: Source) -> Blocks {
  var reader = Reader.new(from)
  elements = List.filled_by(reader.header.elements.size, number => {
    reader.scan(
      number,
      List<Block>(),
      rows => rows,
      (edit blocks, span, take rows) => { blocks.push(Block { first_row: span.first_row, rows }) },
    )
  })

  reader.finish()
  Blocks { header: take reader.header, elements }
}

// Checks every element that hasn't been scanned, and that nothing comes after them.
pub fn Reader.finish(edit self) {
  @skip_to(@header.elements.size)
  var at = @starts[@header.elements.size].at, rest = List<u8>()
  while at < @source.size {
    @source.read(at, at + @source.block_size, edit rest)
    if not rest.trim().is_empty() {
      fail Invalid { message: "there's more data than the header declares" }
    }

    at += rest.size
  }

  @source.fail_if_changed()
}

// Says how much of each of an element's columns is needed from now on.
pub fn Reader.set_needs(edit self, element: Size, need_of: fn(Size) -> Need) {
  for at, edit column in @header.elements[element].columns { column.need = need_of(at) }
}

// How many rows to make room for. A header may declare far more than its file can hold.
pub fn Reader.most_rows(self, element: Size) -> Size {
  declared = @header.elements[element]
  min(declared.rows, @source.size / max(declared.columns.size, 1))
}

// Reads some rows of an element again, from the spans that a scan gave. Columns of which nothing is
// needed come back empty. `is_as_before` is false if the rows can't be the ones that were scanned.
pub fn Reader.pick(
  self,
  element: Size,
  spans: [Span],
  wanted: RowSet,
  is_as_before: concurrent fn(Element) -> Bool,
) -> Element {
  declared = @header.elements[element]
  var empty = declared.emptied()
  empty.reserve(wanted.size())
  picked = fold_blocks(
    spans,
    empty,
    (span, edit bytes) => {
      rows = wanted.between(span.first_row, span.first_row + span.rows)
      if rows.is_empty() { return declared.emptied() }
      @source.read(span.start, span.end, edit bytes)
      var block = match @header.format {
        :ascii => text_rows.pick(declared, bytes, span.rows, rows)
        :binary => binary_rows.pick(declared, bytes, span.rows, rows)
      } catch _ {
        fail @source.changed()
      }

      if block.rows != rows.size or not is_as_before(block) { fail @source.changed() }
      for edit column in block.columns {
        if column.need is :nothing { (column.bytes, column.ends) = ([], []) }
      }

      block
    },
    (edit all, take block) => all.extend(block),
  )

  @source.fail_if_changed()
  picked
}

// Calls `digest` on blocks of an element's rows, on any core, and passes its results to `add` in
// order. `digest` may also be given blocks that turn out to be wrong guesses.
pub fn Reader.scan<S: Owned, R: Copy + Owned>(
  edit self,
  element: Size,
  take initial: S,
  digest: concurrent fn(take Element) -> R,
  add: concurrent fn(edit S, Span, take R),
) -> S {
  @skip_to(element)
  @scan_from_start(element, initial, digest, add)
}

fn Reader.skip_to(edit self, element: Size) {
  while @starts.size <= element {
    _ = @scan_from_start(@starts.size - 1, 0, _ => 0, (edit _, _, take _) => {})
  }
}

// The bytes in which a block's rows are expected to start. If `is_sure`, the first one does.
data Guess { start: Size, end: Size, is_sure: Bool }

data Decoded { size: Size, line_count: Size, rows: Size }

data Progress<S> { total: S, cursor: Cursor, has_missed: Bool = false }

fn Reader.scan_from_start<S: Owned, R: Copy + Owned>(
  edit self,
  element: Size,
  take initial: S,
  digest: concurrent fn(take Element) -> R,
  add: concurrent fn(edit S, Span, take R),
) -> S {
  declared = @header.elements[element]
  start = @starts[element]
  var progress = Progress { total: initial, cursor: start }
  while progress.cursor.row < declared.rows and not declared.columns.is_empty() {
    cursor = copy progress.cursor
    if cursor.at == @source.size { fail declared.cut_short() }
    wave = match @header.format {
      :ascii => @guess_lines(declared, start, cursor)
      :binary if progress.has_missed => @walk_rows(declared, cursor)
      :binary => @guess_even_rows(declared, cursor)
    }

    progress.has_missed = false
    progress = fold_blocks(
      wave,
      progress,
      (guess, edit bytes) => {
        (decoded, block) = try @decode(declared, guess, cursor, edit bytes)
        some((decoded, digest(block)))
      },
      (edit so_far, take found) => {
        if so_far.has_missed { return }
        so_far.has_missed = true
        (decoded, result) = take found else return
        span = so_far.cursor.advance(decoded, declared.rows) else return
        so_far.has_missed = false
        add(edit so_far.total, span, result)
      },
    )
  }

  if @starts.size == element + 1 { @starts.push(Cursor { ..progress.cursor, row: 0 }) }
  take progress.total
}

// Folds in order, on all cores. A core takes several blocks at a time, and reads them into one
// buffer.
fn fold_blocks<T, S: Owned, R: Copy + Owned, E: Copy>(
  blocks: [T],
  take initial: S,
  work: concurrent fn(T, edit List<u8>) -> R fails E,
  add: concurrent fn(edit S, take R),
) -> S {
  cores.fold(
    blocks.chunks((blocks.size / 32).clamp(1, 8)).list(),
    :in_order,
    initial,
    run => {
      var bytes = List<u8>()
      run.map(block => work(block, edit bytes))
    },
    (edit total, take results) => for found in take results { add(edit total, found) },
  )
}

// Moves past a block, unless it runs into the next element.
fn Cursor.advance(edit self, block: Decoded, total_rows: Size) -> Span? {
  if @row == total_rows or block.rows > total_rows - @row { return none }
  span = Span { start: @at, end: @at + block.size, first_row: @row, rows: block.rows }
  self = Cursor { at: span.end, line_count: @line_count + block.line_count, row: @row + block.rows }
  span
}

// Goes by the length of the rows so far. It aims short, since blocks past the end are wasted.
fn Reader.guess_lines(self, declared: Element, start: Cursor, cursor: Cursor) -> List<Guess> {
  step = @source.block_size
  row_size = if cursor.row == 0 {
    2 * declared.columns.size
  } else {
    (cursor.at - start.at) / cursor.row
  }

  left = @source.size - cursor.at
  expected = min((declared.rows - cursor.row).checked_mul(row_size) else left, left)
  size = if expected > 16 * step { expected - expected / 8 } else { min(expected + step, left) }
  List.filled_by(size.ceil_div(step), at => {
    Guess { start: cursor.at + at * step, end: cursor.at + (at + 1) * step, is_sure: at == 0 }
  })
}

// Guesses that every row is the size of the next one.
fn Reader.guess_even_rows(self, declared: Element, cursor: Cursor) -> List<Guess> {
  stride = @walk_block(declared, cursor.at, 1).0 - cursor.at
  rows = min(declared.rows - cursor.row, (@source.size - cursor.at) / stride)
  step = @source.block_size.ceil_div(stride)
  List.filled_by(rows.ceil_div(step), at => Guess {
    start: cursor.at + at * step * stride,
    end: cursor.at + min((at + 1) * step, rows) * stride,
    is_sure: false,
  })
}

// Finds where the rest of the blocks are by stepping over every row, on one core.
fn Reader.walk_rows(self, declared: Element, cursor: Cursor) -> List<Guess> {
  var wave = List<Guess>(), start = cursor.at, left = declared.rows - cursor.row
  while left > 0 {
    (end, rows) = @walk_block(declared, start, left)
    wave.push(Guess { start, end, is_sure: true })
    (start, left) = (end, left - rows)
  }

  wave
}

// Steps over at least one row and at most `limit`. Returns where they end, and their number.
fn Reader.walk_block(self, declared: Element, start: Size, limit: Size) -> (Size, Size) {
  var wanted = min(@source.block_size, min(limit, @source.block_size) * 256), bytes = List<u8>()
  loop {
    @source.read(start, start + wanted, edit bytes)
    var at = 0, rows = 0
    while rows < limit and binary_rows.row_end(declared, bytes, at) is some(end) {
      (at, rows) = (end, rows + 1)
    }

    if rows > 0 { return (start + at, rows) }
    if bytes.size < wanted { fail declared.cut_short() }
    wanted *= 2
  }
}

// Returns none if the guess is wrong. Only a block that's sure can say that the file is invalid.
fn Reader.decode(
  self,
  declared: Element,
  guess: Guess,
  cursor: Cursor,
  edit bytes: List<u8>,
) -> (Decoded, Element)? {
  if @header.format is :binary {
    @source.read(guess.start, guess.end, edit bytes)
    block = if guess.is_sure {
      binary_rows.decode(declared, bytes)
    } else {
      try binary_rows.decode_even(declared, bytes)
    }

    return (Decoded { size: bytes.size, line_count: 0, rows: block.rows }, block)
  }

  (start, end) = @read_lines(guess, edit bytes)
  var lines = Lines { rest: bytes[start..end], number: cursor.line_count }
  block = text_rows.decode(declared, edit lines, declared.rows - cursor.row) catch e {
    if guess.is_sure { fail e }
    return none
  }

  size = end - start - lines.rest.size
  (Decoded { size, line_count: lines.number - cursor.line_count, rows: block.rows }, block)
}

// Reads the lines that start in a guess, and returns where they are in `bytes`.
fn Reader.read_lines(self, guess: Guess, edit bytes: List<u8>) -> (Size, Size) {
  from = guess.start - 1  // A line starts at the guess's first byte if this one ends a line.
  var extra = @source.block_size.ceil_div(512)
  loop {
    @source.read(from, guess.end + extra, edit bytes)
    last = min(guess.end - 1 - from, bytes.size)
    first = bytes[..last].find('\n') else return (0, 0)
    if bytes[last..].find('\n') is some(after) { return (first + 1, last + after + 1) }
    if from + bytes.size == @source.size { return (first + 1, bytes.size) }
    extra *= 8
  }
}
