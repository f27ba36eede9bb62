// A set of an element's rows, which can say quickly where a member comes among the rest.

pub type RowSet {
  words: List<u64>,
  counts: List<Size>,  // How many members come before each word.
}

// Bit k of word w stands for row 64 w + k.
pub fn RowSet.of_bits(take bits: List<u64>) -> RowSet {
  var words = bits, counts = List<Size>(), count = 0
  words.push(0)  // This makes the row after the last one valid to ask about.
  for word in words {
    counts.push(count)
    count += word.count_ones()
  }

  RowSet { words, counts }
}

pub fn RowSet.size(self) -> Size { @counts[@counts.size - 1] }

pub inline fn RowSet.count_below(self, row: Size) -> Size {
  @counts[row / 64] + (@words[row / 64] & ((u64(1) << (row % 64)) - 1)).count_ones()
}

// The members from `start` up to `end`, counted from `start`.
pub fn RowSet.between(self, start: Size, end: Size) -> List<Size> {
  var found = List<Size>()
  for at in start / 64..end.ceil_div(64) {
    var word = @words[at]
    while word != 0 {
      row = 64 * at + word.trailing_zeros()
      word &= word - 1
      if start <= row < end { found.push(row - start) }
    }
  }

  found
}
