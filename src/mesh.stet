// The shape of a mesh, from a PLY file.
import parallel
import vectors { vec3 }
import ./ply { Column, Element, Invalid, Ply }
import ./triangle { Corners, Position, Triangle }

pub data Mesh { positions: List<Position>, triangles: List<Corners> }

pub inline fn Mesh.triangle(self, corners: Corners) -> Triangle { Triangle.at(@positions, corners) }

// Also returns the face that each triangle came from, since a quad makes two.
pub fn Mesh.from_ply(file: Ply) -> (Mesh, List<Size>) {
  faces = file.element("face")
  indices = faces.columns.first_where(column => column.name is "vertex_indices" | "vertex_index")
    else fail Invalid { message: "there's no face property vertex_indices" }
  if indices.length_kind is none or indices.kind.is_float() {
    fail Invalid { message: "face property {indices.name} isn't a list of integers" }
  }

  positions = vertex_vectors(file.element("vertex"), ["x", "y", "z"])
  var mesh = Mesh { positions, triangles: [] }, triangle_faces = List<Size>()
  for face in 0..faces.rows {
    (start, end) = indices.span(face)
    if end - start is not 3 | 4 {
      fail Invalid { message: "face {face} has {end - start} corners, and not 3 or 4" }
    }

    var corners = [u32(0); 4]
    for at in start..end { corners[at - start] = mesh.vertex_number(indices, at, face) }
    if end - start == 3 {
      mesh.triangles.push([corners[0], corners[1], corners[2]])
    } else {
      mesh.triangles.extend(mesh.split_quad(corners))
    }

    triangle_faces.grow_to(mesh.triangles.size, face)
  }

  (mesh, triangle_faces)
}

// Reads three properties as one vector for each vertex.
pub fn vertex_vectors(vertices: Element, names: [Str; 3]) -> List<Position> {
  x = vertices.required(names[0])
  y = vertices.required(names[1])
  z = vertices.required(names[2])
  found = parallel.filled_by(vertices.rows, at => vec3(x.item(at), y.item(at), z.item(at)).to_f32())
  if found.find_where(vector => not vector.is_finite()) is some(at) {
    fail Invalid { message: "vertex {at}: {names.join(", ")} have to be finite 32-bit floats" }
  }

  found
}

inline fn Mesh.vertex_number(self, indices: Column, at: Size, face: Size) -> u32 {
  number = indices.item(at).to_int() else panic("an integer is finite")
  if not (0 <= number < @positions.size) {
    fail Invalid { message: "face {face} uses vertex {number}, which doesn't exist" }
  }

  u32(number)
}

// The wrong diagonal of a concave quad lies outside it, and makes a triangle that faces backward.
fn Mesh.split_quad(self, corners: [u32; 4]) -> [Corners; 2] {
  [a, b, c, d] = corners
  is_folded = @triangle([a, b, c]).normal().dot(@triangle([a, c, d]).normal()) < 0.0
  if is_folded { [[a, b, d], [b, c, d]] } else { [[a, b, c], [a, c, d]] }
}
