// Writes numbers as interpolation does, but straight into a buffer. Each function writes a space
// after its number, returns the size of both, and may leave rubbish in the rest of its room.

// Enough for any F64.
pub const room = 32

const zeros: u64 = 0x3030_3030_3030_3030

// Spreads two numbers below 10,000 into eight bytes from 0 to 9. The first digit is the lowest.
inline fn digits_of(first_four: u64, last_four: u64) -> u64 {
  fours = first_four | (last_four <<% 32)
  hundreds = ((fours *% 10_486) >> 20) & 0x0000_007f_0000_007f
  twos = hundreds | ((fours -% hundreds *% 100) <<% 16)
  tens = ((twos *% 103) >> 10) & 0x000f_000f_000f_000f
  tens | ((twos -% tens *% 10) <<% 8)
}

fn put_text(text: Str, edit out: [u8]) -> Size {
  out[..text.size].copy_from(text.bytes)
  out[text.size] = ' '
  text.size + 1
}

// Each byte's digits and a space.
const byte_numerals = List.filled_by(256, byte => u32.wrap("{byte} ".bytes.load_le64_padded()))

pub inline fn put_byte(number: u8, edit out: [u8]) -> Size {
  require out.size == room

  out.store_le32(0, byte_numerals[number])
  2 + Int(number >= 10) + Int(number >= 100)
}

pub inline fn put_integer(number: Int, edit out: [u8]) -> Size {
  require out.size == room

  if 0 <= number <= 255 { return put_byte(u8(number), edit out) }
  if not (0 <= number < 100_000_000) { return put_text("{number}", edit out) }
  digits = digits_of(u64(number) / 10_000, u64(number) % 10_000)
  skipped = (digits | (1 << 56)).trailing_zeros() / 8
  out.store_le64(0, (digits | zeros) >> (8 * skipped))
  out[8 - skipped] = ' '
  9 - skipped
}

pub fn put_float64(number: F64, edit out: [u8]) -> Size {
  // Interpolation would drop the sign.
  put_text(if number.bits() == 1 << 63 { "-0" } else { "{number}" }, edit out)
}

// A float's shortest decimal, as nine digits of which the last may be zeros. `first` is 0 if it
// wasn't worked out.
pub data Figures { rest: u64, first: u8, exponent: i8 }

pub inline fn put_float32(number: F32, figures: Figures, edit out: [u8]) -> Size {
  require out.size == room

  sign = Int(number.bits() >> 31)
  out[0] = '-'
  if figures.first == 0 {
    if number != 0.0 { return put_text("{number}", edit out) }
    out[sign..sign + 2].copy_from("0 ".bytes)
    return sign + 2
  }

  exponent = Int(figures.exponent)
  start = sign + if exponent < 0 { 1 - exponent } else { 0 }
  out[sign..sign + 8].copy_from("0.000000".bytes)
  out[start] = '0' + figures.first
  out.store_le64(start + 1, figures.rest | zeros)

  var end = start + 9 - figures.rest.leading_zeros() / 8
  if exponent >= 0 {
    dot = start + exponent + 1
    out[dot] = '.'
    out.store_le64(dot + 1, (figures.rest | zeros) >> (8 * exponent))
    end = if end > dot { end + 1 } else { dot }
  }

  out[end] = ' '
  end + 1
}

const lanes = 16

// The figures of each little-endian F32 in `bytes`.
pub simd fn figures_of(bytes: [u8]) -> List<Figures> {
  var found = List<Figures>(), last = [u8(0); 4 * lanes]
  found.reserve_exact(bytes.size / 4 + lanes)
  for at in 0..bytes.size by last.size {
    if at + last.size > bytes.size { last[..bytes.size - at].copy_from(bytes[at..]) }
    group = if at + last.size <= bytes.size { bytes[at..at + last.size] } else { last[..] }
    var decimals = [0.0; lanes], exponents = [0.0; lanes]
    for lane in 0..lanes {
      (decimals[lane], exponents[lane]) = shortest(group.load_le32(4 * lane))
    }

    var rests = [u64(0); lanes], firsts = [u64(0); lanes], powers = [u64(0); lanes]
    for lane in 0..lanes {
      (first, five) =
        (((decimals[lane] + 0.5) * 1e-8).floor(), ((decimals[lane] + 0.5) * 1e-4).floor())
      rests[lane] = digits_of(low_bits(five - first * 1e4), low_bits(decimals[lane] - five * 1e4))
      (firsts[lane], powers[lane]) = (low_bits(first), low_bits(exponents[lane]))
    }

    for lane in 0..lanes {
      found.push(Figures {
        rest: rests[lane],
        first: u8.wrap(firsts[lane]),
        exponent: i8.wrap(powers[lane]),
      })
    }
  }

  found
}

// The low 32 bits of a small whole number. Adding this constant moves it to the bottom of a float.
inline fn low_bits(number: F64) -> u64 { (number + 6_755_399_441_055_744.0).bits() & 0xffff_ffff }

// The decimal with the fewest digits that reads back as a float, and the closest of those. It's
// given as nine digits, and the power of ten of the first. The digits are 0 for a very large or
// small float, and for one that's too close to call.
inline fn shortest(bits: u32) -> (F64, F64) {
  size = F64(F32.from_bits(bits & 0x7fff_ffff))
  var scale = 100.0, exponent = 6.0
  (scale, exponent) = raised(size, scale, exponent, 1e8, 8.0)
  (scale, exponent) = raised(size, scale, exponent, 1e4, 4.0)
  (scale, exponent) = raised(size, scale, exponent, 1e2, 2.0)
  (scale, exponent) = raised(size, scale, exponent, 1e1, 1.0)
  scaled = size * scale

  // A decimal reads back if it's within half a step of the float, which is from 3 to 60 here.
  power_of_two = F64(F32.from_bits(bits & 0x7f80_0000))
  half_step = power_of_two * scale * (1.0 / F64(1 << 24))
  var best = scaled.round_half_even(), is_clear = (best - scaled).abs() < 0.4999
  for unit in [10.0, 100.0, 1000.0] {
    near = (scaled * (1.0 / unit)).round_half_even() * unit
    miss = (near - scaled).abs()
    best = if miss < half_step { near } else { best }
    is_clear = is_clear
      & ((miss - half_step).abs() > 1e-4)
      & ((miss < 0.5 * unit - 1e-4) | (miss > half_step))
  }

  // Below a power of two the steps are half as long.
  is_clear = is_clear & ((size != power_of_two) | (best == scaled))
  (if is_clear & (size >= 2e-6) & (scaled >= 1e8) & (best < 1e9) { best } else { 0.0 }, exponent)
}

// Multiplies `scale` by a power of ten, unless that would give `size` a tenth digit.
inline fn raised(size: F64, scale: F64, exponent: F64, factor: F64, places: F64) -> (F64, F64) {
  fits = size * (scale * factor) < 1e9
  (if fits { scale * factor } else { scale }, if fits { exponent - places } else { exponent })
}
