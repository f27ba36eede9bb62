// Generates pairs of meshes in many layouts, to compare the program with its plain version on.
import random { Rng }
import vectors { vec3 }
import ./draw
import ./plain/parts { Pair }
import ./plain/writer
import ./ply { Column, Element, Kind, Ply }
import ./triangle { Vector }

pub const prop_materials: [Int] = [7, 5]

// The face property that both meshes have their parts in.
pub const part_name = "limb"

pub data Scene { original: List<u8>, simplified: List<u8>, pairs: List<Pair> }

// The original is two wavy sheets, back to back, with one prop listed before them and one after.
// The simplified mesh lies near them. It has seams, loose pieces, and patches that are too far away
// or face the wrong way.
pub fn generate(edit rng: Rng, side: Size) -> Scene {
  unit = draw.pick(edit rng, [1.0, 1.0, 250.0, 1e-20, 1e20])
  numbers =
    List.filled_by(draw.pick(edit rng, [1, 2, 3, 5, 30]), _ => rng.below(1 << rng.between(3, 16)))
  (old_file, from) = original(edit rng, side, unit, numbers)
  (new_file, to) = simplified(edit rng, side / 2 + 2, unit, numbers)
  Scene { original: old_file, simplified: new_file, pairs: pairs_between(edit rng, from, to) }
}

// They nearly always fit the parts that the meshes have.
fn pairs_between(edit rng: Rng, original: [Int], simplified: [Int]) -> List<Pair> {
  var pairs = List<Pair>()
  for to in Set.of(simplified) {
    if original.has(to) and rng.chance(0.6) { continue }
    for _ in 0..rng.between(1, 3) {
      pairs.push(Pair {
        to,
        from: if rng.chance(0.1) { none } else { draw.pick(edit rng, original) },
      })
    }
  }

  if rng.chance(0.05) { pairs.push(Pair { to: rng.below(8), from: rng.below(8) }) }
  rng.shuffle(edit pairs)
  if rng.chance(0.1) { pairs.pop() }
  pairs
}

// Changes, drops or repeats a few bytes, in the rows more often than in the header.
pub fn damage(edit rng: Rng, edit bytes: List<u8>) {
  for _ in 0..rng.between(1, 3) {
    rows_at = bytes.find_bytes("end_header") else 0
    at = rng.between(if rng.chance(0.8) { rows_at } else { 0 }, bytes.size - 1)
    match rng.below(4) {
      0 => bytes[at] = u8(rng.below(256))
      1 => bytes.remove(at)
      2 => bytes.insert(at, draw.pick(edit rng, "-.9e\n \t".bytes))
      else => bytes[at] = draw.pick(edit rng, "-.09\n ".bytes)
    }
  }
}

data Face { corners: List<Int>, material: Int }
data Sheets { points: List<Vector> = [], faces: List<Face> = [] }

fn Sheets.add(edit self, edit rng: Rng, side: Size, corner: Vector, size: F64, material: Int) {
  first = @points.size
  for i in 0..=side {
    for j in 0..=side {
      x = corner.x + size * (F64(i) + 0.3 * rng.float()) / F64(side)
      y = corner.y + size.abs() * (F64(j) + 0.3 * rng.float()) / F64(side)
      @points.push(vec3(x, y, corner.z + 0.1 * (5.0 * x).sin() * (4.0 * y).cos()))
    }
  }

  quads = draw.pick(edit rng, [0.0, 0.0, 0.5, 1.0])
  for i in 0..side {
    for j in 0..side {
      a = first + i * (side + 1) + j
      b = a + side + 1
      if rng.chance(quads) {
        @faces.push(Face {
          corners: draw.pick(edit rng, [[a, b, b + 1, a + 1], [b, b + 1, a + 1, a]]),
          material,
        })
      } else {
        @faces.push(Face { corners: [a, b, b + 1], material })
        @add_triangle(edit rng, a, b + 1, a + 1, material)
      }
    }
  }
}

// A few get a vertex halfway along a side, and a straight corner or a triangle with no area there.
fn Sheets.add_triangle(edit self, edit rng: Rng, a: Int, b: Int, c: Int, material: Int) {
  if rng.chance(0.9) { return @faces.push(Face { corners: [a, b, c], material }) }

  middle = @points.size
  @points.push(@points[a].mix(@points[b], 0.5))
  if rng.chance(0.5) {
    return @faces.push(Face { corners: [a, middle, b, c], material })
  }

  for corners in [[a, middle, c], [middle, b, c], [a, b, middle]] {
    @faces.push(Face { corners, material })
  }
}

fn put(edit column: Column, number: F64) {
  match column.kind {
    :float32 => column.bytes.put_le32(F32(number).bits())
    :float64 => column.bytes.put_le64(number.bits())
    else => expect column.kind.put_int(number.to_int() else panic("finite"), edit column.bytes)
  }
}

fn add_column(edit element: Element, name: Str, kind: Kind, number_at: fn(Int) -> F64) {
  var column = Column { name: name.bytes, kind }
  for row in 0..element.rows { put(edit column, number_at(row)) }
  element.columns.push(column)
}

// A list, so that the rows aren't all the same size.
fn add_tags(edit rng: Rng, edit element: Element) {
  var column = Column { name: "tags", kind: :int8, length_kind: :uint8 }
  for _ in 0..element.rows {
    column.bytes.append(rng.bytes(rng.below(3)))
    column.ends.push(column.bytes.size)
  }

  element.columns.push(column)
}

// A property of any type, which may be a list, with any values. Text has only one NaN.
fn add_anything(edit rng: Rng, edit element: Element, name: Str) {
  length_kind: Kind? = if rng.chance(0.2) { :uint8 } else { none }
  var column = Column { name: name.bytes, kind: draw.pick(edit rng, Kind.all), length_kind }
  for _ in 0..element.rows {
    for _ in 0..if length_kind is none { 1 } else { rng.below(3) } {
      item = rng.bytes(column.kind.size)
      if column.kind.load(item, 0).is_nan() { put(edit column, 0.0) } else { column.bytes += item }
    }

    if length_kind is not none { column.ends.push(column.bytes.size / column.kind.size) }
  }

  element.columns.push(column)
}

fn Sheets.vertices(self, edit rng: Rng, unit: F64) -> Element {
  var vertices = Element { name: "vertex", rows: @points.size }
  kind = draw.pick(edit rng, [Kind.float32, :float32, :float64])
  for axis, name in ["x", "y", "z"] {
    add_column(edit vertices, name, kind, at => @points[at].component(axis) * unit)
  }

  vertices
}

// The parts are bands, with none, some or all of the faces in a part at random.
fn Sheets.parts(self, edit rng: Rng, numbers: [Int]) -> List<Int> {
  strays = draw.pick(edit rng, [0.0, 0.0, 0.1, 1.0])
  @faces.map(face => {
    band = (@points[face.corners[0]].y * F64(numbers.size)).to_int_clamped(0, numbers.size - 1)
    if rng.chance(strays) { draw.pick(edit rng, numbers) } else { numbers[band] }
  })
}

// Returns the file, and each face's part, which is one of `numbers`.
fn Sheets.encode(
  take self,
  edit rng: Rng,
  take vertices: Element,
  numbers: [Int],
) -> (List<u8>, List<Int>) {
  if rng.chance(0.3) { rng.shuffle(edit @faces) }
  if rng.chance(0.3) { rng.shuffle(edit vertices.columns) }
  var indices = Column {
    name: "vertex_indices",
    kind: draw.pick(edit rng, [Kind.int32, :uint32, :uint16]),
    length_kind: draw.pick(edit rng, [Kind.uint8, :int32]),
  }

  for face in @faces {
    for corner in face.corners { put(edit indices, F64(corner)) }
    indices.ends.push(indices.bytes.size / indices.kind.size)
  }

  var faces = Element { name: "face", rows: @faces.size, columns: [indices] }
  kind = draw.pick(edit rng, [Kind.uint8, :int32, :float32])
  add_column(edit faces, "material_index", kind, at => F64(@faces[at].material))
  face_parts = @parts(edit rng, numbers)
  part_kind = draw.pick(edit rng, [Kind.uint16, :int32, :uint32, :float32, :float64])
  add_column(edit faces, part_name, part_kind, at => F64(face_parts[at]))
  if rng.chance(0.3) { rng.shuffle(edit faces.columns) }

  var notes = Element { name: "note", rows: rng.below(40) }
  add_column(edit notes, "mood", :int16, at => F64(3 - at))
  var elements: List<Element> = [vertices, faces, notes]
  if rng.chance(0.3) { rng.shuffle(edit elements) }
  comments = List.filled(rng.below(3), copy "comment TextureFile hero.png".bytes)
  if rng.chance(0.5) {
    return (writer.encode(Ply { format: :binary, comments, elements }), face_parts)
  }

  text = writer.encode(Ply { format: :ascii, comments, elements })
  (text.replace("\n", draw.pick(edit rng, ["\n", "\n", " \r\n", "\n \n"])), face_parts)
}

fn original(edit rng: Rng, side: Size, unit: F64, numbers: [Int]) -> (List<u8>, List<Int>) {
  var sheets = Sheets {}
  sheets.add(edit rng, 2, vec3(0.3, 0.0, 0.004), 0.4, prop_materials[1])
  sheets.add(edit rng, side, vec3(0.0, 0.0, 0.0), 1.0, 0)
  sheets.add(edit rng, side, vec3(1.0, 0.0, -0.01), -1.0, 1)
  body = sheets.points.size
  sheets.add(edit rng, 3, vec3(0.1, 0.1, 0.06), 0.3, prop_materials[0])

  var vertices = sheets.vertices(edit rng, unit)
  if rng.chance(0.2) { add_tags(edit rng, edit vertices) }
  (color_kind, full) =
    draw.pick(edit rng, [(Kind.uint8, 255.0), (:uint16, 65535.0), (:float32, 1.0)])
  for name in ["red", "green", "blue", "alpha"][..draw.pick(edit rng, [0, 3, 4])] {
    add_column(edit vertices, name, color_kind, _ => full * rng.float())
  }

  // The last prop has no weights, and a slot that's unused may name any bone.
  bone_kind = draw.pick(edit rng, [Kind.uint8, :uint16, :int32, :float32])
  weight_kind = draw.pick(edit rng, [Kind.float32, :float32, :float64, :uint8])
  bones = draw.pick(edit rng, [3, 12, 200])
  lowest = draw.pick(edit rng, [0, (if bone_kind is :uint8 { 256 } else { 65_536 }) - bones])
  for slot in 0..draw.pick(edit rng, [1, 4, 6, 10]) {
    add_column(edit vertices, "bone{slot}", bone_kind, _ => F64(lowest + rng.below(bones)))
    add_column(edit vertices, "weight{slot}", weight_kind, at => {
      if at >= body or (slot > 0 and rng.chance(0.4)) { 0.0 } else { 1.0 + 200.0 * rng.float() }
    })
  }

  sheets.encode(edit rng, vertices, numbers)
}

fn simplified(edit rng: Rng, side: Size, unit: F64, numbers: [Int]) -> (List<u8>, List<Int>) {
  var sheets = Sheets {}
  sheets.add(edit rng, side, vec3(0.0, 0.0, 0.004), 1.0, 0)
  front = sheets.points.size
  sheets.add(edit rng, side, vec3(1.0, 0.0, -0.007), -1.0, 0)
  sheets.add(edit rng, 2, vec3(0.15, 0.15, 0.06), 0.2, 0)
  for edit point in sheets.points {
    if (point.x - 0.7).hypot(point.y - 0.6) < 0.25 { point.z += 0.3 }
  }

  first_twin = sheets.points.size
  for edit face in sheets.faces {
    if rng.chance(0.1) {
      sheets.points.push(sheets.points[face.corners[0]])
      face.corners[0] = sheets.points.size - 1
    }
  }

  var vertices = sheets.vertices(edit rng, unit)
  if rng.chance(0.6) {
    lengths = List.filled_by(vertices.rows, _ => if rng.chance(0.1) { 0.0 } else { 1.0 })
    add_column(edit vertices, "nx", :float32, at => lengths[at] * 0.4 * rng.normal())
    add_column(edit vertices, "ny", :float32, at => lengths[at] * 0.4 * rng.normal())

    // A twin faces any way, as it does across a hard edge.
    add_column(edit vertices, "nz", :float32, at => {
      lengths[at] * if at < front { 1.0 } else if at < first_twin { -1.0 } else { rng.normal() }
    })
  }

  if rng.chance(0.2) { add_tags(edit rng, edit vertices) }
  for name in "s red green blue alpha alpha2 bone bone12 weight0 weight_map inspect".words() {
    if rng.chance(0.5) { add_anything(edit rng, edit vertices, name) }
  }

  sheets.encode(edit rng, vertices, numbers)
}
