// Reads plain decimal numbers, sixteen at a time.
//
// A number is given as the last few pieces of ASCII up to its end, with four bytes in a piece. Its
// last digit is the top byte of piece 0, and the blank before it is somewhere below. All the bytes
// of a piece are worked on at once, and a "flag" is the top bit of a byte.
import masks

pub const group_size = 16

// One piece for each lane.
pub type Pieces = [u32; group_size]

const ones: u32 = 0x0101_0101
const flags: u32 = 0x80 * ones

// Flags the bytes that are at least `least`.
inline fn at_least(piece: u32, least: u32) -> u32 { (piece +% (0x80 - least) * ones) & flags }

inline fn equal_to(piece: u32, byte: u32) -> u32 { ~at_least(piece ^ (byte * ones), 1) & flags }

// Sets the seven low bits of each flagged byte.
inline fn low_bits(flagged: u32) -> u32 { flagged -% (flagged >> 7) }

// The number that four bytes from 0 to 9 make. The lowest byte is its first digit.
inline fn value_of(digits: u32) -> u32 {
  pairs = ((digits *% (1 + (10 << 8))) >> 8) & 0x00ff_00ff
  (pairs *% (1 + (100 << 16))) >> 16
}

// Numbers whose bytes have been told apart.
pub data Split<n> {
  digits: [Pieces; n],  // Any other byte is 0.
  others: [Pieces; n],  // Flags each byte of the number that isn't a digit or a leading minus.
  minus: Pieces,
  outside: Pieces,  // It's 0 if the number is too long for its pieces.
  faults: Pieces,   // It isn't 0 if the number's last byte isn't a digit.
}

pub inline fn Split.of<n>(pieces: [Pieces; n]) -> Split<n> {
  var outside = [[u32(0); group_size]; n], digits = copy outside, others = copy outside
  for k in 0..n {
    for lane in 0..group_size {
      blanks = ~at_least(pieces[k][lane], 0x21) & flags
      two = blanks | (blanks >> 8)
      has_ended = k > 0 and outside[max(k - 1, 0)][lane] != 0
      outside[k][lane] = if has_ended { flags } else { two | (two >> 16) }
    }
  }

  var minus = [u32(0); group_size], faults = copy minus
  for k in 0..n {
    for lane in 0..group_size {
      inside = (pieces[k][lane] ^ ('0' * ones)) & ~low_bits(outside[k][lane])
      below = if k + 1 < n { outside[k + 1][lane] >> 24 } else { 0 }
      sign = equal_to(inside, '-' ^ '0') & ((outside[k][lane] <<% 8) | below)
      not_digits = at_least(inside, 10)
      digits[k][lane] = inside & ~low_bits(not_digits)
      others[k][lane] = not_digits ^ sign
      minus[lane] |= sign
      if k == 0 { faults[lane] = not_digits >> 31 }
    }
  }

  Split { digits, others, minus, outside: outside[n - 1], faults }
}

pub inline fn Split.too_long<n>(self) -> u16 { masks.bitmask_x16(lane => @outside[lane] == 0) }

pub const not_read = i32.min_value()

// Reads integers of up to nine digits, and gives `not_read` for anything else.
pub inline fn Split.integers<n>(self) -> [i32; group_size] {
  var sizes = [u32(0); group_size], faults = copy @faults
  for k in reverse 0..n {
    for lane in 0..group_size {
      value = value_of(@digits[k][lane])
      sizes[lane] = sizes[lane] *% 10_000 +% value
      faults[lane] |= @others[k][lane]
      if k >= 2 {
        faults[lane] |= u32(value > if k == 2 { 9 } else { 0 })
      }
    }
  }

  var numbers = [i32(0); group_size]
  for lane in 0..group_size {
    number = i32.wrap(if @minus[lane] != 0 { 0 -% sizes[lane] } else { sizes[lane] })
    numbers[lane] = if (faults[lane] == 0) & (@outside[lane] != 0) { number } else { not_read }
  }

  numbers
}

// A decimal number is `whole` divided by `scale`, which is an exact power of ten. `whole` is exact
// below 2^53, and otherwise has been rounded twice. It's a NaN if the number wasn't read.
pub data Decimals { whole: [F64; group_size], scale: [F64; group_size] }

const piece_scales = [1.0, 1e4, 1e8, 1e12, 1e16, 1e20]

// Reads numbers that have no exponent, and end with a digit. `pieces` are the ones that were split.
pub inline fn Split.decimals<n>(self, pieces: [Pieces; n]) -> Decimals {
  var faults = copy @faults, dot = [u32(0); group_size], before = [[u32(0); group_size]; n]
  var scale = [1.0; group_size]
  for k in 0..n {
    for lane in 0..group_size {
      here = @others[k][lane]
      faults[lane] |= dot_faults(pieces[k][lane], here, dot[lane])
      before[k][lane] = @digits[k][lane] & before_dot(here, dot[lane])
      dot[lane] |= here
    }

    for lane in 0..group_size {
      scale[lane] = if @others[k][lane] != 0 { piece_scales[k] } else { scale[lane] }
    }
  }

  // The digits before the dot move up a byte, into its place.
  var whole = [0.0; group_size], eight = [u32(0); group_size]
  for k in reverse 0..n {
    for lane in 0..group_size {
      carried = if k + 1 < n { before[k + 1][lane] >> 24 } else { 0 }
      value = value_of((@digits[k][lane] ^ before[k][lane]) | (before[k][lane] <<% 8) | carried)
      eight[lane] = if k % 2 == 1 { value *% 10_000 } else { eight[lane] +% value }
    }

    if k % 2 == 1 { continue }
    for lane in 0..group_size {
      whole[lane] = whole[lane].mul_add(1e8, F64(i32.wrap(eight[lane])))
    }
  }

  factors = @factors(faults)
  var powers = [i32(0); group_size]
  for lane in 0..group_size { powers[lane] = max(i32.wrap(value_of(dot[lane] >> 7)), 1) }
  for lane in 0..group_size { whole[lane] *= F64(factors[lane]) }
  for lane in 0..group_size { scale[lane] *= F64(powers[lane]) }
  Decimals { whole, scale }
}

// Reads the same numbers as `decimals`, but only as far as 1, 0 or -1.
pub inline fn Split.signs<n>(self, pieces: [Pieces; n]) -> [F32; group_size] {
  var faults = copy @faults, dot = [u32(0); group_size], any_digits = copy dot
  for k in 0..n {
    for lane in 0..group_size {
      faults[lane] |= dot_faults(pieces[k][lane], @others[k][lane], dot[lane])
      dot[lane] |= @others[k][lane]
      any_digits[lane] |= @digits[k][lane]
    }
  }

  var signs = @factors(faults)
  for lane in 0..group_size {
    signs[lane] *= if any_digits[lane] != 0 { F32(1) } else { 0.0 }
  }

  signs
}

// The bits of a piece that come before the dot. `later` is any dot that a later piece had.
inline fn before_dot(others: u32, later: u32) -> u32 {
  if later != 0 { u32.max_value() } else { min(others -% 1, others) }
}

// It isn't 0 if a byte that's flagged in `others` isn't a dot, or comes before one.
inline fn dot_faults(piece: u32, others: u32, later: u32) -> u32 {
  (others & before_dot(others, later)) | ((piece ^ ('.' * ones)) & low_bits(others))
}

// Each number's sign, or a NaN if it can't be read.
inline fn Split.factors<n>(self, faults: Pieces) -> [F32; group_size] {
  var factors = [F32(0); group_size]
  for lane in 0..group_size {
    sign: F32 = if @minus[lane] != 0 { -1.0 } else { 1.0 }
    factors[lane] = if (faults[lane] == 0) & (@outside[lane] != 0) { sign } else { F32.nan() }
  }

  factors
}

// The nearest F64, or a NaN if it takes more than one division to tell.
pub inline fn Decimals.float64(self, lane: Int) -> F64 {
  if @whole[lane].abs() < F64(1 << 53) { @whole[lane] / @scale[lane] } else { F64.nan() }
}

// The nearest F32, or a NaN if the number is so close to a tie that the roundings so far could
// matter.
pub inline fn Decimals.float32(self, lane: Int) -> F32 {
  near = @whole[lane] / @scale[lane]
  (low, high) = (F32(near * (1.0 - 1e-15)), F32(near * (1.0 + 1e-15)))
  if low == high { low } else { F32.nan() }
}
