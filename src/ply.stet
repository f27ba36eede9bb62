// A PLY file in memory. Each property is a column, so one can be read, dropped or added without
// disturbing the others.

// Says what's wrong with a file's contents.
pub data Invalid { message: Text }

pub table Format | keyword: Str {
  ascii          | "ascii"
  binary         | "binary_little_endian"
}

pub table Kind | keyword: Str | size: Size {
  int8         | "char"       | 1
  uint8        | "uchar"      | 1
  int16        | "short"      | 2
  uint16       | "ushort"     | 2
  int32        | "int"        | 4
  uint32       | "uint"       | 4
  float32      | "float"      | 4
  float64      | "double"     | 8
}

pub fn Kind.is_float(self) -> Bool { self is :float32 | :float64 }

// Reads the little-endian number at `at`. An F64 holds every kind exactly.
pub inline fn Kind.load(self, bytes: [u8], at: Size) -> F64 {
  match self {
    :int8 => F64(i8.wrap(bytes[at]))
    :uint8 => F64(bytes[at])
    :int16 => F64(i16.wrap(bytes.load_le16(at)))
    :uint16 => F64(bytes.load_le16(at))
    :int32 => F64(i32.wrap(bytes.load_le32(at)))
    :uint32 => F64(bytes.load_le32(at))
    :float32 => F64(F32.from_bits(bytes.load_le32(at)))
    :float64 => F64.from_bits(bytes.load_le64(at))
  }
}

// Reads the length of a list.
pub inline fn Kind.load_length(self, bytes: [u8], at: Size) -> Size {
  length = @load(bytes, at).to_int(0, 1 << 32)
  length else fail Invalid { message: "a list's length is negative" }
}

// The least and the greatest integer of this kind. A float has none.
pub fn Kind.range(self) -> (Int, Int) {
  match self {
    :int8 | :int16 | :int32 => (-(1 << (8 * @size - 1)), (1 << (8 * @size - 1)) - 1)
    :uint8 | :uint16 | :uint32 => (0, (1 << (8 * @size)) - 1)
    :float32 | :float64 => (1, 0)
  }
}

// Appends `number` in little-endian order. Returns false if this kind has no such integer.
pub fn Kind.put_int(self, number: Int, edit bytes: List<u8>) -> Bool {
  (least, most) = @range()
  fits = least <= number <= most
  if fits { bytes.extend(u64.wrap(number).le_bytes()[..@size]) }
  fits
}

// Reads a word of a text file. The low `size` bytes of the result are the item.
pub fn Kind.parse(self, word: [u8]) -> u64? {
  match self {
    :float32 => u64((try (word.to_f32() else word.to_inf_or_nan().map(x => F32(x)))).bits())
    :float64 => (try (word.to_float() else word.to_inf_or_nan())).bits()
    else => {
      number = try word.to_int()
      (least, most) = @range()
      if least <= number <= most { u64.wrap(number) } else { none }
    }
  }
}

// How much of a column a reader has to decode. It may decode more.
pub type Need =
  | items
  | signs     // An item from 1e-30 to 1e30 may be given as 1, and its negative as -1.
  | validity  // The items only have to be checked.
  | nothing   // They've been checked already.

// A property's or an element's name, as the file has it. It needn't be UTF-8.
pub type Name = List<u8>

pub data Column {
  name: Name,
  kind: Kind,
  bytes: List<u8> = [],  // The items of all the rows, in little-endian order.

  // Only a list property has these: the kind of its lengths, and how many items each row ends at.
  length_kind: Kind? = none,
  ends: List<Size> = [],

  need: Need = :items,
}

pub inline fn Column.item(self, at: Size) -> F64 { @kind.load(@bytes, at * @kind.size) }

// All the items.
pub simd fn Column.numbers(self) -> List<F64> { @numbers_by(@bytes.size / @kind.size, at => at) }

// The items at some places.
pub fn Column.numbers_at(self, places: [u32]) -> List<F64> {
  @numbers_by(places.size, at => places[at])
}

// Each of the usual kinds gets a loop of its own, which doesn't have to test the kind.
inline fn Column.numbers_by(self, count: Size, place_of: fn(Size) -> Size) -> List<F64> {
  match @kind {
    :uint8 => List.filled_by(count, at => Kind.uint8.load(@bytes, place_of(at)))
    :uint16 => List.filled_by(count, at => Kind.uint16.load(@bytes, 2 * place_of(at)))
    :int32 => List.filled_by(count, at => Kind.int32.load(@bytes, 4 * place_of(at)))
    :float32 => List.filled_by(count, at => Kind.float32.load(@bytes, 4 * place_of(at)))
    :int8 | :int16 | :uint32 | :float64 => List.filled_by(count, at => @item(place_of(at)))
  }
}

// The row's first item, and the one after its last.
pub inline fn Column.span(self, row: Size) -> (Size, Size) {
  if @length_kind is none { return (row, row + 1) }
  (if row == 0 { 0 } else { @ends[row - 1] }, @ends[row])
}

pub data Element { name: Name, rows: Size, columns: List<Column> = [] }

// The same element with no rows.
pub fn Element.emptied(self) -> Element {
  columns = @columns.map(each => Column {
    name: each.name,
    kind: each.kind,
    length_kind: each.length_kind,
    need: each.need,
  })

  Element { name: @name, rows: 0, columns }
}

// Drops any items that come after the last of its `rows`.
pub fn Element.drop_partial_rows(edit self) {
  for edit column in @columns {
    column.ends.truncate(@rows)
    items = if @rows == 0 { 0 } else { column.span(@rows - 1).1 }
    column.bytes.truncate(items * column.kind.size)
  }
}

// Makes room for `rows` more, apart from their lists.
pub fn Element.reserve(edit self, rows: Size) {
  for edit column in @columns {
    if column.length_kind is none and column.need is not :nothing {
      column.bytes.reserve_exact(rows * column.kind.size)
    }
  }
}

// Adds the rows of `more`, which has the same columns.
pub fn Element.extend(edit self, more: Element) {
  require more.columns.size == @columns.size

  @rows += more.rows
  for at, edit column in @columns {
    items = column.bytes.size / column.kind.size
    column.bytes.extend(more.columns[at].bytes)
    for end in more.columns[at].ends { column.ends.push(items + end) }
  }
}

pub fn Element.cut_short(self) -> Invalid {
  Invalid { message: "the file ends before its last {@name.utf8_lossy()}" }
}

// Finds a property that has one number in each row.
pub fn Element.scalar(self, name: [u8]) -> read Column? {
  column = try @columns.first_where(column => column.name == name)
  if column.length_kind is not none {
    fail Invalid { message: "{@name.utf8_lossy()} property {name.utf8_lossy()} is a list" }
  }

  column
}

pub fn Element.required(self, name: [u8]) -> read Column {
  @scalar(name)
    else fail Invalid { message: "there's no {@name.utf8_lossy()} property {name.utf8_lossy()}" }
}

// Where a required property is among the columns.
pub fn Element.place_of(self, name: [u8]) -> Size {
  _ = @required(name)
  @columns.find_where(column => column.name == name) else panic("it was just found")
}

pub data Ply {
  format: Format,
  comments: List<List<u8>> = [],  // Whole lines, which can name a texture, for instance.
  elements: List<Element> = [],
}

pub fn Ply.place_of(self, name: Str) -> Size {
  @elements.find_where(element => element.name == name)
    else fail Invalid { message: "there's no {name} element" }
}

pub fn Ply.element(self, name: Str) -> edit Element fails Invalid { @elements[@place_of(name)] }

// A whole file, in the blocks that it was read in.
pub data Blocks {
  header: Ply,  // Its columns are empty.
  elements: List<List<Block>>,
}

pub data Block { first_row: Size, rows: Element }

pub fn Blocks.of(self, name: Str) -> [Block] { @elements[@header.place_of(name)] }
