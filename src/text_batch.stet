// The quick way to decode text: find where all the words in a batch of lines end, and then read
// them a column at a time. It only takes lines that all have the same number of words.
import hint
import masks
import ./decimals { Decimals, Words, group_size }
import ./ply { Element, Kind }

// A batch, and where its words end, fit in the fastest cache.
pub const max_size = 20 * 1024

// A word is read by its last bytes, so this many have to come before the batch, ending with a
// newline.
pub const margin = 24

pub type Batch {
  // Where each word ends, as far as `word_count`. The rest is room for a block or a group to
  // overrun.
  ends: List<u16> = [],
  word_count: Size = 0,
  line_count: Size = 0,
  length_bytes: List<u8> = [],
}

pub fn Batch.new() -> Batch { Batch {} }

// Adds the lines in `text`, after its margin, to `block`, and returns their number. If it returns
// none, the lines are unusual or invalid, or there are more than `limit`, and it has added nothing.
pub fn Batch.decode(edit self, text: [u8], edit block: Element, limit: Size) -> Size? {
  require margin < text.size <= margin + max_size, text[text.size - 1] == '\n'

  if not @find_words(text[margin..]) { return none }
  rows = @line_count
  stride = @word_count / rows
  if rows > limit or stride == 0 or rows * stride != @word_count { return none }
  for row in 1..=rows {
    if not ends_line(text, margin + @ends[row * stride - 1]) { return none }
  }

  if not @add_columns(text, edit block, stride) {
    block.drop_partial_rows()
    return none
  }

  block.rows += rows
  rows
}

inline fn ends_line(text: [u8], word_end: Size) -> Bool {
  var at = word_end
  while text[at] != '\n' {
    if text[at] > ' ' { return false }
    at += 1
  }

  true
}

// Returns false if there's a byte that's neither printable ASCII nor a usual blank.
simd fn Batch.find_words(edit self, text: [u8]) -> Bool {
  require text.size <= max_size

  @ends.grow_to(text.size / 2 + 64, 0)
  var count = 0, line_count = 0, was_blank: u64 = 1, odd = [u8(0); 64], last = [u8(' '); 64]
  last[..text.size % 64].copy_from(text[text.size - text.size % 64..])
  for at in 0..text.size by 64 {
    chunk = if at + 64 <= text.size { text[at..at + 64] } else { last[..] }
    blanks = masks.bitmask_x64(k => chunk[k] <= ' ')
    line_count += masks.bitmask_x64(k => chunk[k] == '\n').count_ones()
    for k in 0..64 {
      byte = chunk[k]
      odd[k] |= u8((byte -% 32 >= 96) & (byte != '\n') & (byte != '\r') & (byte != '\t'))
    }

    // It's quicker to write too many than to branch on each.
    var word_ends = blanks & ~((blanks <<% 1) | was_blank)
    found = word_ends.count_ones()
    edit out = @ends[count..count + 32]
    for k in 0..16 { out[k] = next_end(edit word_ends, at) }
    if found > 16 {
      for k in 16..32 { out[k] = next_end(edit word_ends, at) }
    }

    count += found
    was_blank = blanks >> 63
  }

  (@word_count, @line_count) = (count, line_count)
  not odd.has(1)
}

inline fn next_end(edit word_ends: u64, chunk_start: Size) -> u16 {
  end = u16(chunk_start + masks.first_set_bit(word_ends))
  word_ends = masks.clear_first_set_bit(word_ends)
  end
}

fn Batch.add_columns(edit self, text: [u8], edit block: Element, stride: Size) -> Bool {
  var first = 0, picked = List<u16>()
  for edit column in block.columns {
    var length = 1
    if column.length_kind is some(kind) {
      if first == stride { return false }
      @length_bytes.clear()
      @pick(first, 1, stride, edit picked)
      if not read_words(text, edit picked, kind, edit @length_bytes) { return false }
      if @length_bytes[kind.size..] != @length_bytes[..@length_bytes.size - kind.size] {
        return false
      }

      length = kind.load_length(@length_bytes, 0) catch _ { return false }
      items = column.ends.last() else 0
      for row in 1..=@line_count { column.ends.push(items + row * length) }
      first += 1
    }

    if length > stride - first { return false }
    @pick(first, length, stride, edit picked)
    if not read_words(text, edit picked, column.kind, edit column.bytes) { return false }
    first += length
  }

  first == stride
}

// Lists the ends of `count` words in each row, starting `first` words into it.
fn Batch.pick(self, first: Size, count: Size, stride: Size, edit picked: List<u16>) {
  picked.truncate(@line_count * count)
  picked.grow_to(@line_count * count, 0)
  ends = @ends[first..]
  match count {
    1 => for row, edit end in picked { end = ends[row * stride] }
    3 => for row in 0..@line_count {
      picked.chunk(row, 3).copy_from(ends[row * stride..row * stride + 3])
    }
    else => for row in 0..@line_count {
      picked.chunk(row, count).copy_from(ends[row * stride..row * stride + count])
    }
  }
}

// Appends the words that end at `ends` to `bytes`. Returns false if one isn't valid.
fn read_words(text: [u8], edit ends: List<u16>, kind: Kind, edit bytes: List<u8>) -> Bool {
  (start, count) = (bytes.size, ends.size)
  ends.grow_to(count.round_up(group_size), ends.last() else return true)
  bytes.grow_by(ends.size * kind.size, 0)
  is_valid = if kind.is_float() {
    read_floats(text, ends, kind, edit bytes[start..])
  } else {
    read_integers(text, ends, kind, edit bytes[start..])
  }

  bytes.truncate(start + count * kind.size)
  is_valid
}

// The last `n` times eight bytes of each word in a group.
inline fn load_words<n>(text: [u8], ends: [u16]) -> [Words; n] {
  var words: [Words; n] = [[0; group_size]; n]
  for lane in 0..group_size {
    window = text[ends[lane]..Int(ends[lane]) + margin]
    for k in 0..n { words[k][lane] = window.load_le64(margin - 8 - 8 * k) }
  }

  words
}

simd fn read_integers(text: [u8], ends: [u16], kind: Kind, edit out: [u8]) -> Bool {
  (least, most) = kind.range()
  for first in 0..ends.size by group_size {
    group = ends[first..first + group_size]
    words = load_words<1>(text, group)
    var numbers = [0; group_size]
    for lane in 0..group_size { numbers[lane] = decimals.integer(words[0][lane]) }

    edit to = out[first * kind.size..(first + group_size) * kind.size]
    match kind.size {
      1 => for lane in 0..group_size { to[lane] = u8.wrap(numbers[lane]) }
      2 => for lane in 0..group_size { to.store_le16(2 * lane, u16.wrap(numbers[lane])) }
      else => for lane in 0..group_size { to.store_le32(4 * lane, u32.wrap(numbers[lane])) }
    }

    missed = masks.bitmask_x16(lane => (numbers[lane] < least) | (numbers[lane] > most))
    if missed != 0 and not read_missed(text, group, missed, kind, edit to) { return false }
  }

  true
}

simd fn read_floats(text: [u8], ends: [u16], kind: Kind, edit out: [u8]) -> Bool {
  var is_long = false
  for first in 0..ends.size by group_size {
    group = ends[first..first + group_size]
    edit to = out[first * kind.size..(first + group_size) * kind.size]
    var missed = u16.max_value()
    if not is_long {
      missed = store_floats(Decimals.of(load_words<2>(text, group)), kind, edit to)
      is_long = missed.count_ones() > group_size / 2
    }

    if is_long {
      missed = store_floats(Decimals.of(load_words<3>(text, group)), kind, edit to)
    }

    if missed != 0 and not read_missed(text, group, missed, kind, edit to) { return false }
  }

  true
}

// Returns a bit for each number that wasn't read.
inline fn store_floats(found: Decimals, kind: Kind, edit to: [u8]) -> u16 {
  if kind is :float32 {
    var numbers = [F32(0); group_size]
    for lane in 0..group_size { numbers[lane] = found.float32(lane) }
    edit bytes = to[..4 * group_size]
    for lane in 0..group_size { bytes.store_le32(4 * lane, numbers[lane].bits()) }
    return masks.bitmask_x16(lane => numbers[lane].is_nan())
  }

  var numbers = [0.0; group_size]
  for lane in 0..group_size { numbers[lane] = found.float64(lane) }
  edit bytes = to[..8 * group_size]
  for lane in 0..group_size { bytes.store_le64(8 * lane, numbers[lane].bits()) }
  masks.bitmask_x16(lane => numbers[lane].is_nan())
}

// Reads the words that the lanes couldn't, one at a time.
fn read_missed(text: [u8], ends: [u16], missed: u16, kind: Kind, edit to: [u8]) -> Bool {
  hint.no_inline()
  var left: u64 = missed
  while left != 0 {
    lane = masks.first_set_bit(left)
    left = masks.clear_first_set_bit(left)
    var start = margin + ends[lane]
    while start > margin and text[start - 1] > ' ' { start -= 1 }
    bits = kind.parse(text[start..margin + ends[lane]]) else return false
    for at in 0..kind.size { to[lane * kind.size + at] = bits.le_bytes()[at] }
  }

  true
}
