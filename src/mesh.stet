// The shape of a mesh, from the rows of a PLY file.
import parallel
import vectors { vec3 }
import ./facets { Facet, Facets }
import ./parts { Part }
import ./ply { Blocks, Column, Element, Invalid }
import ./points { Points }
import ./triangle { Corners }

// The triangles are in runs, one for each block of faces.
pub data Mesh { positions: Points, triangles: List<List<Corners>> }

// Reads the whole shape at once, as the simplified mesh needs.
pub fn Mesh.from_ply(file: Blocks) -> Mesh {
  indices = indices_column(file.header.element("face"))
  positions = vertex_vectors(file, ["x", "y", "z"])
  triangles = parallel.map(file.of("face"), block => {
    found = Triangles.of(block.rows.columns[indices], positions, :lowest_vertex) catch e {
      fail e.invalid("face", block.first_row)
    }

    take found.corners
  })

  Mesh { positions, triangles }
}

// A problem in a block of rows, whose place in the file isn't known yet.
pub data BadRow { row: Size, problem: Text }

pub fn BadRow.invalid(self, noun: Str, first_row: Size) -> Invalid {
  Invalid { message: "{noun} {first_row + @row}{@problem}" }
}

pub fn indices_column(faces: Element) -> Size {
  at = faces.columns.find_where(column => column.name is "vertex_indices" | "vertex_index")
    else fail Invalid { message: "there's no face property vertex_indices" }
  indices = faces.columns[at]
  if indices.length_kind is none or indices.kind.is_float() {
    fail Invalid { message: "face property {indices.name.utf8_lossy()} isn't a list of integers" }
  }

  at
}

pub fn vector_columns(vertices: Element, names: [Str; 3]) -> [Size; 3] {
  [vertices.place_of(names[0]), vertices.place_of(names[1]), vertices.place_of(names[2])]
}

// Reads three properties as one vector for each vertex.
pub fn vertex_vectors(file: Blocks, names: [Str; 3]) -> Points {
  vertices = file.header.element("vertex")
  columns = vector_columns(vertices, names)
  pieces = parallel.map(file.of("vertex"), block => {
    vectors_in(block.rows, columns) catch e { fail e.invalid("vertex", block.first_row) }
  })

  var all = Points.empty()
  all.reserve(vertices.rows)
  for piece in pieces { all.extend(piece) }
  all
}

pub simd fn vectors_in(block: Element, columns: [Size; 3]) -> Points {
  (x, y, z) = (block.columns[columns[0]], block.columns[columns[1]], block.columns[columns[2]])
  found = if x.kind is :float32 and y.kind is :float32 and z.kind is :float32 {
    size = 4 * block.rows
    (xs, ys, zs) = (x.bytes[..size], y.bytes[..size], z.bytes[..size])
    Points.made_by(block.rows, at => vec3(float32(xs, at), float32(ys, at), float32(zs, at)))
  } else {
    (xs, ys, zs) = (x.numbers(), y.numbers(), z.numbers())
    Points.made_by(block.rows, at => vec3(xs[at], ys[at], zs[at]).to_f32())
  }

  if found.first_not_finite() is some(row) {
    names = concat([x.name, ", ", y.name, ", ", z.name]).utf8_lossy()
    fail BadRow { row, problem: ": {names} have to be finite 32-bit floats" }
  }

  found
}

inline fn float32(bytes: [u8], at: Size) -> F32 { F32.from_bits(bytes.load_le32(4 * at)) }

// Reads a face property as each face's part.
pub simd fn parts_in(column: Column) -> List<Part> {
  numbers = column.numbers()
  parts = numbers.map(number => Part(number.to_int_clamped(0, Part.max_value())))
  for row, number in numbers {
    if F64(parts[row]) != number {
      name = column.name.utf8_lossy()
      fail BadRow { row, problem: ": {name} has to be a whole number from 0 to 65535" }
    }
  }

  parts
}

// `faces` says which face each triangle came from, since a quad makes two. It's none if they all
// were triangles.
pub data Triangles { corners: List<Corners>, faces: List<Size>? }

// What `face_of` gives, for claims.
pub spec fn Triangles.face_at(self, triangle: Int) -> Int {
  if @faces is some(faces) and 0 <= triangle < faces.size { faces[triangle] } else { triangle }
}

pub inline fn Triangles.face_of(self, triangle: Size) -> Size {
  claim result == @face_at(triangle)

  if @faces is some(faces) { faces[triangle] } else { triangle }
}

// `parts` has one for each face, or none if they're all 0.
pub spec fn Triangles.part_at(self, triangle: Int, parts: [Part]) -> Part {
  parts.get(@face_at(triangle)) else 0
}

pub inline fn Triangles.part_of(self, triangle: Size, parts: [Part]) -> Part {
  claim result == @part_at(triangle, parts)

  if parts.is_empty() { 0 } else { parts[@face_of(triangle)] }
}

pub fn Triangles.into_facets(take self, parts: [Part]) -> Facets {
  claim every facet: Facet {
    every at: Int {
      if result.has_at(at, facet) {
        at < @corners.size and @corners[at] == facet.corners and facet.part == @part_at(at, parts)
      }
    }
  }

  own = List.filled_by(if parts.is_empty() { 0 } else { @corners.size }, at => @part_of(at, parts))
  Facets.of(take @corners, own)
}

// Where a quad is usually cut from. The simplified mesh goes by `lowest_vertex`, since the two
// sides of a cape may list a quad from different corners, and have to be cut alike for their
// normals to cancel.
pub type Cut = first_corner | lowest_vertex

pub fn Triangles.of(indices: Column, positions: Points, cut: Cut) -> Triangles {
  if is_plain(indices, positions.size()) {
    bytes = indices.bytes[..]
    corners = List<Corners>.filled_by(bytes.size / 12, at => {
      [bytes.load_le32(12 * at), bytes.load_le32(12 * at + 4), bytes.load_le32(12 * at + 8)]
    })

    return Triangles { corners, faces: none }
  }

  numbers = indices.numbers()
  var triangles = List<Corners>(), faces = List<Size>()
  for face in 0..indices.ends.size {
    (start, end) = indices.span(face)
    if end - start is not 3 | 4 {
      fail BadRow { row: face, problem: " has {end - start} corners, and not 3 or 4" }
    }

    var corners = [u32(0); 4]
    for at in start..end {
      corners[at - start] = vertex_number(numbers[at], positions.size(), face)
    }

    if end - start == 3 {
      triangles.push([corners[0], corners[1], corners[2]])
    } else {
      triangles.extend(split_quad(positions, corners, cut))
      faces.push(face)
    }

    faces.push(face)
  }

  Triangles { corners: triangles, faces }
}

// Whether the faces are all triangles, with 32-bit numbers of vertices that exist.
simd fn is_plain(indices: Column, vertex_count: Size) -> Bool {
  if indices.kind.size != 4 { return false }

  var misplaced = 0, highest: u32 = 0
  for face, end in indices.ends { misplaced |= end ^ (3 * face + 3) }
  for at in 0..indices.bytes.size / 4 { highest = max(highest, indices.bytes.load_le32(4 * at)) }
  misplaced == 0 and highest < min(vertex_count, 1 << 31)
}

inline fn vertex_number(item: F64, vertex_count: Size, face: Size) -> u32 {
  number = item.to_int() else panic("an integer is finite")
  if not (0 <= number < vertex_count) {
    fail BadRow { row: face, problem: " uses vertex {number}, which doesn't exist" }
  }

  u32(number)
}

// It's cut as asked, unless the other diagonal gives better halves.
inline fn split_quad(positions: Points, corners: [u32; 4], cut: Cut) -> [Corners; 2] {
  [p, q, r, s] = corners
  [a, b, c, d] = if cut is :lowest_vertex and min(q, s) < min(p, r) {
    [q, r, s, p]
  } else {
    corners
  }

  (usual, other) = ([[a, b, c], [a, c, d]], [[a, b, d], [b, c, d]])
  fault = fault_in(positions, usual)
  if fault is not :sound and Int(fault_in(positions, other)) < Int(fault) { other } else { usual }
}

// The wrong diagonal cuts a straight corner off as a half with no area. Worse, in a concave quad it
// lies outside, and makes a half that faces backward.
type Fault = sound | flat | folded

inline fn fault_in(positions: Points, halves: [Corners; 2]) -> Fault {
  (first, second) = (positions.triangle(halves[0]), positions.triangle(halves[1]))
  if not (first.has_area() and second.has_area()) { return :flat }
  if first.normal().dot(second.normal()) < 0.0 { :folded } else { :sound }
}
