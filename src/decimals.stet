// Reads plain decimal numbers, sixteen at a time.
//
// A number is given as the last 8, 16 or 24 bytes of ASCII up to its end, so its last digit is the
// top byte of the last word, and the blank before it is somewhere below. All the bytes of a word
// are worked on at once. A "flag" is the top bit of a byte.

pub const group_size = 16
pub type Words = [u64; group_size]

const ones: u64 = 0x0101_0101_0101_0101
const flags: u64 = 0x80 * ones

// Flags the bytes that are at least `least`.
inline fn at_least(word: u64, least: u64) -> u64 { (word +% (0x80 - least) * ones) & flags }

inline fn equal_to(word: u64, byte: u64) -> u64 { ~at_least(word ^ (byte * ones), 1) & flags }

// Also flags every byte below one that's flagged.
inline fn and_below(flagged: u64) -> u64 {
  two = flagged | (flagged >> 8)
  four = two | (two >> 16)
  four | (four >> 32)
}

// Sets the seven low bits of each flagged byte.
inline fn low_bits(flagged: u64) -> u64 { flagged -% (flagged >> 7) }

// The number that eight bytes from 0 to 9 make. The lowest byte is its first digit.
inline fn value_of(digits: u64) -> u64 {
  pairs = ((digits *% 10) +% (digits >> 8)) & 0x00ff_00ff_00ff_00ff
  fours = ((pairs *% 100) +% (pairs >> 16)) & 0x0000_ffff_0000_ffff
  (fours & 0xffff) * 10_000 + (fours >> 32)
}

pub const not_read = 1 << 40

// Reads an integer of up to seven characters, or gives `not_read`.
pub inline fn integer(word: u64) -> Int {
  outside = and_below(~at_least(word, 0x21) & flags)
  minus = equal_to(word, '-') & (outside <<% 8) & ~outside
  digits = (word ^ ('0' * ones)) & ~low_bits(outside | minus)
  size = Int(value_of(digits))
  is_read = (at_least(digits, 10) == 0) & (outside != 0) & ((outside | minus) != flags)
  if not is_read { not_read } else if minus != 0 { -size } else { size }
}

// A decimal number is `whole` divided by `scale`, which is an exact power of ten. `whole` is exact
// below 2^53, and otherwise has been rounded twice. It's a NaN if the number wasn't read.
pub data Decimals { whole: [F64; group_size], scale: [F64; group_size] }

// Every value of eight digits is small enough for this, which has an instruction on more
// processors.
inline fn to_float(value: u64) -> F64 { F64.from_bits(value | (0x433 << 52)) - F64(1 << 52) }

// Reads numbers that have no exponent, and end with a digit. `words[0]` has each one's last bytes.
pub inline fn Decimals.of<n>(words: [Words; n]) -> Decimals {
  var outside: [Words; n] = [[0; group_size]; n], digits = copy outside, dots = copy outside
  var faults: Words = [0; group_size], minus = copy faults, beyond = copy faults
  for k in 0..n {
    for lane in 0..group_size {
      blanks = and_below(~at_least(words[k][lane], 0x21) & flags) | beyond[lane]
      outside[k][lane] = blanks
      beyond[lane] = if blanks != 0 { flags } else { 0 }
    }
  }

  for k in 0..n {
    for lane in 0..group_size {
      inside = (words[k][lane] ^ ('0' * ones)) & ~low_bits(outside[k][lane])
      below = if k + 1 < n { outside[k + 1][lane] >> 56 } else { 0 }
      sign = equal_to(inside, '-' ^ '0') & ((outside[k][lane] <<% 8) | below)
      others = at_least(inside, 10)
      dots[k][lane] = equal_to(inside, '.' ^ '0')
      digits[k][lane] = inside & ~low_bits(others)
      minus[lane] |= sign
      faults[lane] |= others ^ (sign | dots[k][lane])
      if k == 0 { faults[lane] |= others >> 63 }
    }
  }

  // The digits before the dot move up a byte, into its place.
  var found = Decimals { whole: [0.0; group_size], scale: [1.0; group_size] }
  var dot: Words = [0; group_size], before: [Words; n] = [[0; group_size]; n]
  for k in 0..n {
    for lane in 0..group_size {
      here = dots[k][lane]
      faults[lane] |= (here & (here -% 1)) | if dot[lane] != 0 { here } else { 0 }
      before[k][lane] = digits[k][lane]
        & if dot[lane] != 0 { ~u64(0) } else if here != 0 { here -% 1 } else { 0 }
      found.scale[lane] = if here != 0 { word_scales[k] } else { found.scale[lane] }
      dot[lane] |= here
    }
  }

  for k in 0..n {
    for lane in 0..group_size {
      carried = if k + 1 < n { before[k + 1][lane] >> 56 } else { 0 }
      moved = (digits[k][lane] ^ before[k][lane]) | (before[k][lane] <<% 8) | carried
      found.whole[lane] += to_float(value_of(moved)) * word_scales[k]
    }
  }

  for lane in 0..group_size {
    found.scale[lane] *= to_float(value_of(if dot[lane] != 0 { dot[lane] >> 7 } else { 1 << 56 }))
    signed = found.whole[lane] * if minus[lane] != 0 { -1.0 } else { 1.0 }
    found.whole[lane] = if (faults[lane] == 0) & (beyond[lane] != 0) { signed } else { F64.nan() }
  }

  found
}

const word_scales = [1.0, 1e8, 1e16]

// The nearest F64, or a NaN if it takes more than one division to tell.
pub inline fn Decimals.float64(self, lane: Int) -> F64 {
  if @whole[lane].abs() < F64(1 << 53) { @whole[lane] / @scale[lane] } else { F64.nan() }
}

// The nearest F32, or a NaN if the number is so close to a tie that the roundings so far could
// matter.
pub inline fn Decimals.float32(self, lane: Int) -> F32 {
  near = @whole[lane] / @scale[lane]
  (low, high) = (F32(near * (1.0 - 1e-15)), F32(near * (1.0 + 1e-15)))
  if low == high { low } else { F32.nan() }
}
