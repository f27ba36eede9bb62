fn written(put: fn(edit [u8]) -> Size) -> Text {
  var out = [u8('?'); room]
  size = put(edit out)
  out[..size].utf8_lossy()
}

test "an integer is written as interpolation writes it" (any_number: i32, digits: u8) {
  power = Int(10).pow(digits % 11)
  for number in [any_number, Int(any_number).abs() % power, power - 1, power] {
    expect written((edit out) => put_integer(number, edit out)) == "{number} "
  }
}

test "so is every byte" {
  for byte in 0..256 {
    expect written((edit out) => put_byte(u8(byte), edit out)) == "{byte} "
  }
}

fn float_text(number: F32) -> Text {
  written((edit out) => put_float32(number, figures_of(number.bits().le_bytes())[0], edit out))
}

fn check_float(number: F32) { expect float_text(number) == "{number} " }

test "so is a float of any size" (bits: u32, digits: u16) {
  for exponent in 100..156 {
    check_float(F32.from_bits(((bits *% 0x9e37_79b9) & 0x807f_ffff) | (u32(exponent) << 23)))
  }

  for places in 0..10 { check_float(F32(F64(digits) / 10.0.powi(places))) }
}

test "so are the floats around each power of two and of ten" {
  for power in -25..25 {
    for number in [F32(2.0.powi(power)), F32(10.0.powi(power))] {
      for step in 0..5 { check_float(F32.from_bits(number.bits() + u32(step) - 2)) }
    }
  }
}

test "zero keeps its sign, and the longest numbers fit" {
  expect float_text(-0.0) == "-0 "
  expect written((edit out) => put_float64(-0.0, edit out)) == "-0 "
  expect written((edit out) => put_float64(-1.2345678901234567e-6, edit out)).size == 26
  check_float(each(0.0, -1e20, F32.min_value(), F32.infinity(), F32.nan()))
}
