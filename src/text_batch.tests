import random
import ./ply { Column }

fn single(kind: Kind) -> Element {
  Element { name: "e", rows: 0, columns: [Column { name: "c", kind }] }
}

// Compares a batch with reading each word by itself.
fn check_words(kind: Kind, words: [Text]) {
  var block = single(kind), batch = Batch.new()
  rows = batch.decode((words.join("\n") + "\n").bytes, edit block, words.size)
  items = words.filter_map(word => kind.parse(word.bytes))
  if items.size < words.size {
    expect rows is none and block == single(kind)
  } else {
    expect rows == words.size
    expect block.columns[0].bytes == items.flat_map(bits => copy bits.le_bytes()[..kind.size])
  }

  var rough = single(kind)
  rough.columns[0].need = :signs
  expect batch.decode((words.join("\n") + "\n").bytes, edit rough, words.size) == rows
  for at in 0..rough.rows {
    (exact, sign) = (block.columns[0].item(at), rough.columns[0].item(at))
    expect sign.bits() == exact.bits() or (sign == exact.sign() and 1e-30 <= exact.abs() <= 1e30)
  }
}

test "odd words are read as they would be alone" {
  kind = each(Kind.all)
  words =
    "0 -0 +0 - . -. 5. .5 -.5 1.2.3 1..2 --1 1- 1-2 0-.5 1e5 1e-7 1e99 nan -inf 0x1 1,5 1/2 1:2 "
      + "127 128 -128 -129 255 256 32767 32768 65535 65536 9999999 10000000 -999999 -1000000 "
      + "999999999 -999999999 1000000000 02000000000 1.5- 1.-5 -1.-5 1.5e 1e.5 "
      + "2147483647 2147483648 4294967295 4294967296 00000000000000000000000001 "
      + "1.2345678.1234567 1.2345678901234567.1 -1234567-1234567 "
      // These are on or beside a tie between two floats.
      + "16777217 16777217.000000001 16777216.999999999 16777219 9007199254740993 "
      + "1.0000000596046447753906 1.0000000596046447753907 0.00000000000000000000001"
  for word in words.words() {
    check_words(kind, [word])
    check_words(kind, List.filled(17, "1") + [word, "2"])
    check_words(kind, List.filled(3, word))
    check_words(kind, List.filled(17, "1.00000000000000000") + [word])
  }
}

fn random_word(edit rng: random.Rng, kind: Kind, max_digits: Int) -> Text {
  digits = List.filled_by(rng.between(1, max_digits), _ => "{rng.below(10)}").join("")
  dot = rng.below(digits.size)
  sign = if rng.chance(0.3) and (kind.is_float() or kind.range().0 < 0) { "-" } else { "" }
  if kind.is_float() and rng.chance(0.9) {
    "{sign}{digits[..dot]}.{digits[dot..]}"
  } else {
    sign + digits
  }
}

test "numbers of any length are read exactly" (seed: u32, kind: Kind) {
  var rng = random.new(seed)
  max_digits = rng.between(1, if kind.is_float() { 26 } else { 2 * kind.size + 1 })
  check_words(
    kind,
    List.filled_by(rng.between(1, 70), _ => random_word(edit rng, kind, max_digits)),
  )
}

fn rows_in(lines: Str, limit: Size) -> Size? {
  list = Column { name: "list", kind: :int32, length_kind: :uint8 }
  var block = single(:uint8), batch = Batch.new()
  block.columns.push(list)
  before = copy block
  rows = batch.decode(lines.bytes, edit block, limit)
  expect rows is not none or block == before
  rows
}

test rows_in {
  "1 2 3 4\n5 2 6 7\n", 2         => 2
  "1 2 3 4\n5 2 6 7\n", 1         => none
  " 1\t2  3 4 \r\n5 2 6 7\r\n", 2 => 2
  "1 0\n5 0\n", 2                 => 2
  "1 2 3 4 5\n2 6 7\n", 2         => none
  "1 2 3 4\n5 1 6 7\n", 2         => none
  "1 1 3 4\n5 1 6 7\n", 2         => none
  "1 3 3 4\n5 3 6 7\n", 2         => none
  "1 2 3 4 5 2 6 7\n\n", 2        => none
  "1\n5\n", 2                     => none
  "\n\n", 2                       => none
  "1 2 3\u{1}4\n", 2              => none
}
