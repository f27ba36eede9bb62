// The plain way to read parts, and to say which a vertex may take from.
import /src/ply { Column, Invalid }

// `from` is none for any part.
pub data Pair { to: Int, from: Int? }

pub data Pairing { property: Text, pairs: List<Pair> }

pub fn of_faces(column: Column, rows: Size) -> List<Int> {
  List.filled_by(rows, face => {
    value = column.item(face)
    if not (0.0 <= value <= 65_535.0 and value == value.floor()) {
      name = column.name.utf8_lossy()
      fail Invalid { message: "face {face}: {name} has to be a whole number from 0 to 65535" }
    }

    value.to_int() else panic("it's finite")
  })
}

// `own` has the part of each face with a corner at the vertex's position.
pub fn may_take(pairs: [Pair], own: [Int], from: Int) -> Bool {
  own.is_empty() or own.any(to => {
    paired = pairs.filter(pair => pair.to == to).map(pair => pair.from)
    if paired.is_empty() { to == from } else { paired.has(none) or paired.has(from) }
  })
}

pub type Missing = from_original(Text) | from_simplified(Text)

pub fn missing(pairs: [Pair], original: [Int], simplified: [Int]) -> Missing? {
  for pair in pairs {
    if not simplified.has(pair.to) {
      return :from_simplified("no face has part {pair.to}, which --pair names")
    }

    if pair.from is some(part) and not original.has(part) {
      return :from_original("no face has part {part}, which --pair names")
    }
  }

  unpaired = simplified.filter(part => pairs.all(pair => pair.to != part))
  part = try unpaired.filter(each => not original.has(each)).min()
  :from_original("no face has part {part}, so it needs a --pair {part}:OLD")
}
