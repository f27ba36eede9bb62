// The quick way to decode text: find where all the words in a batch of lines end, and then read
// them a column at a time. It only takes lines that all have the same number of words.
import masks
import ./decimals { Pieces, Split, group_size }
import ./ply { Element, Kind, Need }

// A batch, and where its words end, fit in the fastest cache.
pub const max_size = 24 * 1024

// A word is read by its last bytes, so the text has this many blanks before it.
const margin = 32

// A place in the text, not counting its margin.
type Place = u16 where it <= max_size + 64

type Padded = [u8; margin + max_size + 64]

pub type Batch {
  text: Padded = [' '; margin + max_size + 64],

  // Where each word ends, as far as `word_count`. The rest is room to write too many.
  ends: List<Place> = [],
  word_count: Size = 0,
  line_count: Size = 0,

  // How many pieces each column's words have needed so far.
  piece_counts: List<Int> = [],

  // These are only kept for their memory.
  picked: List<Place> = [],
  missed: List<u16> = [],  // For each group of words, a bit for each that its lane couldn't read.
}

pub fn Batch.new() -> Batch { Batch {} }

// Adds the lines in `text` to `block`, and returns their number. If it returns none, the lines are
// unusual or invalid, or there are more than `limit`, and it has added nothing.
pub fn Batch.decode(edit self, text: [u8], edit block: Element, limit: Size) -> Size? {
  require 0 < text.size <= max_size, text[text.size - 1] == '\n'

  if not @find_words(text) { return none }
  rows = @line_count
  stride = @word_count / rows
  if rows > limit or stride == 0 or rows * stride != @word_count { return none }
  for row in 1..=rows {
    if not @ends_line(@ends[row * stride - 1]) { return none }
  }

  if not @add_columns(edit block, stride) {
    block.drop_partial_rows()
    return none
  }

  block.rows += rows
  rows
}

inline fn Batch.ends_line(self, word_end: Place) -> Bool {
  var at = margin + Int(word_end)
  while @text[at] != '\n' {
    if @text[at] > ' ' { return false }
    at += 1
  }

  true
}

// Also copies the text. Returns false if a byte is neither printable ASCII nor a usual blank.
simd fn Batch.find_words(edit self, text: [u8]) -> Bool {
  require text.size <= max_size

  @ends.grow_to(text.size / 2 + 64, 0)
  var count = 0, line_count = 0, was_blank: u64 = 1, odd = [u8(0); 64], last = [u8(' '); 64]
  last[..text.size % 64].copy_from(text[text.size - text.size % 64..])
  for at in 0..text.size by 64 {
    chunk = if at + 64 <= text.size { text[at..at + 64] } else { last[..] }
    var bytes = [u8(0); 64]
    for k in 0..64 { bytes[k] = chunk[k] }
    for k in 0..64 { @text[margin + at + k] = bytes[k] }
    blanks = masks.bitmask_x64(k => bytes[k] <= ' ')
    line_count += masks.bitmask_x64(k => bytes[k] == '\n').count_ones()
    for k in 0..64 {
      byte = bytes[k]
      odd[k] |= u8((byte -% 32 >= 96) & (byte != '\n') & (byte != '\r') & (byte != '\t'))
    }

    // It's quicker to write too many than to branch on each.
    var word_ends = blanks & ~((blanks <<% 1) | was_blank)
    found = word_ends.count_ones()
    edit out = @ends[count..count + 32]
    for k in 0..16 { out[k] = next_end(edit word_ends, at) }
    if found > 16 {
      for k in 16..32 { out[k] = next_end(edit word_ends, at) }
    }

    count += found
    was_blank = blanks >> 63
  }

  (@word_count, @line_count) = (count, line_count)
  not odd.has(1)
}

inline fn next_end(edit word_ends: u64, chunk_start: Size) -> Place {
  end = Place(chunk_start + masks.first_set_bit(word_ends))
  word_ends = masks.clear_first_set_bit(word_ends)
  end
}

fn Batch.add_columns(edit self, edit block: Element, stride: Size) -> Bool {
  var first = 0
  @piece_counts.grow_to(block.columns.size, 1)
  for number, edit column in block.columns {
    var length = 1
    if column.length_kind is some(kind) {
      if first == stride { return false }
      length = @common_length(first, stride, kind) else return false
      items = column.ends.last() else 0
      column.ends.append(List.filled_by(@line_count, row => items + (row + 1) * length))
      first += 1
    }

    if length > stride - first { return false }
    @pick(first, if column.need is :nothing { 0 } else { length }, stride)
    var piece_count = @piece_counts[number]
    if not @read_picked(column.kind, column.need, edit piece_count, edit column.bytes) {
      return false
    }

    @piece_counts[number] = piece_count
    first += length
  }

  first == stride
}

// The length of a list, if it's the same in every row.
fn Batch.common_length(edit self, first: Size, stride: Size, kind: Kind) -> Size? {
  var piece_count = 1, lengths = List<u8>()
  @pick(first, 1, stride)
  if not @read_picked(kind, :items, edit piece_count, edit lengths) { return none }
  if lengths[kind.size..] != lengths[..lengths.size - kind.size] { return none }
  kind.load_length(lengths, 0) catch _ { return none }
}

// Lists the ends of `count` words in each row, starting `first` words into it.
fn Batch.pick(edit self, first: Size, count: Size, stride: Size) {
  @picked.truncate(@line_count * count)
  @picked.grow_to(@line_count * count, 0)
  ends = @ends[first..]
  edit picked = @picked[..]
  match count {
    0 => {}
    1 => for row, edit end in picked { end = ends[row * stride] }
    3 => for row in 0..@line_count {
      picked.chunk(row, 3).copy_from(ends[row * stride..row * stride + 3])
    }
    else => for row in 0..@line_count {
      picked.chunk(row, count).copy_from(ends[row * stride..row * stride + count])
    }
  }
}

// Appends the picked words to `bytes`. Returns false if one isn't valid.
//
// Short words are quicker to read, so `piece_count` only goes up once several have been too long.
fn Batch.read_picked(
  edit self,
  kind: Kind,
  need: Need,
  edit piece_count: Int,
  edit bytes: List<u8>,
) -> Bool {
  (start, count) = (bytes.size, @picked.size)
  groups = count.ceil_div(group_size)
  @picked.grow_to(groups * group_size, @picked.last() else return true)
  @missed.grow_to(groups, 0)
  bytes.grow_by(groups * group_size * kind.size, 0)

  var done = 0
  while done < groups {
    words = Words { text: @text, ends: @picked[done * group_size..], kind, need }
    edit out = bytes[start + done * group_size * kind.size..]
    edit missed = @missed[done..groups]
    done += match (kind.is_float(), piece_count) {
      (false, 1) => read_integers<1>(words, false, edit out, edit missed)
      (false, 2) => read_integers<2>(words, false, edit out, edit missed)
      (false, _) => read_integers<3>(words, true, edit out, edit missed)
      (true, 1..=3) => read_floats<3>(words, false, edit out, edit missed)
      (true, 4) => read_floats<4>(words, false, edit out, edit missed)
      (true, _) => read_floats<6>(words, true, edit out, edit missed)
    }

    if done < groups {
      piece_count = max(piece_count + 1, if kind.is_float() { 4 } else { 2 })
    }
  }

  is_valid = @read_missed(groups, kind, edit bytes[start..])
  bytes.truncate(start + count * kind.size)
  is_valid
}

// Reads the words that the lanes couldn't, one at a time.
fn Batch.read_missed(self, groups: Size, kind: Kind, edit out: [u8]) -> Bool {
  for group, bits in @missed[..groups] {
    var left: u64 = bits
    while left != 0 {
      word = group * group_size + masks.first_set_bit(left)
      left = masks.clear_first_set_bit(left)
      end = margin + Int(@picked[word])
      var start = end
      while @text[start - 1] > ' ' { start -= 1 }
      item = kind.parse(@text[start..end]) else return false
      out.chunk(word, kind.size).copy_from(item.le_bytes()[..kind.size])
    }
  }

  true
}

// Whole groups of words, all of one kind.
data Words { text: read Padded, ends: [Place], kind: Kind, need: Need }

// The last `n` pieces of each word in a group. They're loaded four at a time and then shuffled.
inline fn load_pieces<n>(text: Padded, ends: [Place]) -> [Pieces; n] {
  var pieces = [[u32(0); group_size]; n]
  for skipped in 0..n by 4 {
    var fours = [u32(0); 4 * group_size]
    for lane in 0..group_size {
      start = margin + Int(ends[lane]) - 16 - 4 * skipped
      for k in 0..4 { fours[4 * lane + k] = text.load_le32(start + 4 * k) }
    }

    for k in 0..4 {
      if skipped + k >= n { continue }
      for lane in 0..group_size { pieces[skipped + k][lane] = fours[4 * lane + 3 - k] }
    }
  }

  pieces
}

// With more words in a group than this that are too long, it's worth reading more pieces.
const max_too_long = 1

// Returns how many groups it read. Unless `is_widest`, it stops at one whose words are too long.
simd fn read_integers<n>(
  words: Words,
  is_widest: Bool,
  edit out: [u8],
  edit missed: [u16],
) -> Size {
  least = i32(max(words.kind.range().0, decimals.not_read + 1))
  most = i32(min(words.kind.range().1, i32.max_value()))
  size = words.kind.size
  for group in 0..missed.size {
    split = Split.of(load_pieces<n>(words.text, words.ends.chunk(group, group_size)))
    numbers = split.integers()
    edit to = out.chunk(group, group_size * size)
    match size {
      1 => for lane in 0..group_size { to[lane] = u8.wrap(numbers[lane]) }
      2 => for lane in 0..group_size { to.store_le16(2 * lane, u16.wrap(numbers[lane])) }
      else => for lane in 0..group_size { to.store_le32(4 * lane, u32.wrap(numbers[lane])) }
    }

    missed[group] = masks.bitmask_x16(lane => (numbers[lane] < least) | (numbers[lane] > most))
    if not is_widest and split.too_long().count_ones() > max_too_long { return group }
  }

  missed.size
}

// The same for floats.
simd fn read_floats<n>(words: Words, is_widest: Bool, edit out: [u8], edit missed: [u16]) -> Size {
  size = words.kind.size
  for group in 0..missed.size {
    pieces = load_pieces<n>(words.text, words.ends.chunk(group, group_size))
    split = Split.of(pieces)
    edit to = out.chunk(group, group_size * size)
    missed[group] = if words.need is :items {
      found = split.decimals(pieces)
      store_floats(words.kind, lane => found.float32(lane), lane => found.float64(lane), edit to)
    } else {
      signs = split.signs(pieces)
      store_floats(words.kind, lane => signs[lane], lane => F64(signs[lane]), edit to)
    }

    if not is_widest and split.too_long().count_ones() > max_too_long { return group }
  }

  missed.size
}

// Returns a bit for each number that wasn't read.
inline fn store_floats(
  kind: Kind,
  narrow: fn(Int) -> F32,
  wide: fn(Int) -> F64,
  edit to: [u8],
) -> u16 {
  if kind is :float32 {
    var numbers = [F32(0); group_size]
    for lane in 0..group_size { numbers[lane] = narrow(lane) }
    edit bytes = to[..4 * group_size]
    for lane in 0..group_size { bytes.store_le32(4 * lane, numbers[lane].bits()) }
    return masks.bitmask_x16(lane => numbers[lane].is_nan())
  }

  var numbers = [0.0; group_size]
  for lane in 0..group_size { numbers[lane] = wide(lane) }
  edit bytes = to[..8 * group_size]
  for lane in 0..group_size { bytes.store_le64(8 * lane, numbers[lane].bits()) }
  masks.bitmask_x16(lane => numbers[lane].is_nan())
}
