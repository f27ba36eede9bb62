// The plain way to read the two meshes, with everything held in memory.
import vectors { vec3, vec4 }
import /src/ply { Column, Element, Invalid, Ply }
import /src/triangle { Corners, Position, Spot, Triangle, Vector }
import ./blending { Detail }
import ./geometry
import ./parts

pub data Hit { corners: Corners, spot: Spot }

pub fn triangle_at(positions: [Position], corners: Corners) -> Triangle {
  [a, b, c] = corners
  Triangle { a: positions[a].to_f64(), b: positions[b].to_f64(), c: positions[c].to_f64() }
}

pub data Mesh { positions: List<Position>, triangles: List<Corners> }

pub fn Mesh.triangle(self, corners: Corners) -> Triangle { triangle_at(@positions, corners) }

fn has_area(triangle: Triangle) -> Bool { geometry.has_area(triangle.a, triangle.b, triangle.c) }

// Also returns the face that each triangle came from, since a quad makes two.
pub fn Mesh.from_ply(file: Ply, cuts_at_lowest: Bool) -> (Mesh, List<Size>) {
  faces = file.element("face")
  indices = faces.columns.first_where(column => column.name is "vertex_indices" | "vertex_index")
    else fail Invalid { message: "there's no face property vertex_indices" }
  if indices.length_kind is none or indices.kind.is_float() {
    fail Invalid { message: "face property {indices.name.utf8_lossy()} isn't a list of integers" }
  }

  positions = vertex_vectors(file.element("vertex"), ["x", "y", "z"])
  var mesh = Mesh { positions, triangles: [] }, triangle_faces = List<Size>()
  for face in 0..faces.rows {
    (start, end) = indices.span(face)
    if end - start is not 3 | 4 {
      fail Invalid { message: "face {face} has {end - start} corners, and not 3 or 4" }
    }

    var corners = [u32(0); 4]
    for at in start..end { corners[at - start] = mesh.vertex_number(indices, at, face) }
    if end - start == 3 {
      mesh.triangles.push([corners[0], corners[1], corners[2]])
    } else {
      if cuts_at_lowest and corners.min() != corners[0] and corners.min() != corners[2] {
        corners = [corners[1], corners[2], corners[3], corners[0]]
      }

      mesh.triangles.extend(mesh.split_quad(corners))
    }

    triangle_faces.grow_to(mesh.triangles.size, face)
  }

  (mesh, triangle_faces)
}

// Reads three properties as one vector for each vertex.
pub fn vertex_vectors(vertices: Element, names: [Str; 3]) -> List<Position> {
  x = vertices.required(names[0])
  y = vertices.required(names[1])
  z = vertices.required(names[2])
  found = List.filled_by(vertices.rows, at => vec3(x.item(at), y.item(at), z.item(at)).to_f32())
  if found.find_where(vector => not vector.is_finite()) is some(at) {
    fail Invalid { message: "vertex {at}: {names.join(", ")} have to be finite 32-bit floats" }
  }

  found
}

fn Mesh.vertex_number(self, indices: Column, at: Size, face: Size) -> u32 {
  number = indices.item(at).to_int() else panic("an integer is finite")
  if not (0 <= number < @positions.size) {
    fail Invalid { message: "face {face} uses vertex {number}, which doesn't exist" }
  }

  u32(number)
}

// The wrong diagonal makes a triangle that has no area or, worse, one that faces backward.
fn Mesh.split_quad(self, corners: [u32; 4]) -> [Corners; 2] {
  [a, b, c, d] = corners
  splits: List<[Corners; 2]> = [[[a, b, c], [a, c, d]], [[a, b, d], [b, c, d]]]
  splits.sorted_by(halves => {
    (first, second) = (@triangle(halves[0]), @triangle(halves[1]))
    is_flat = not has_area(first) or not has_area(second)
    (not is_flat and first.normal().dot(second.normal()) < 0.0, is_flat)
  })[0]
}

pub const channel_names: [Str; 4] = ["red", "green", "blue", "alpha"]

// Whether a property's name is `prefix` and a number, as bone0 is.
pub fn is_numbered(name: [u8], prefix: Str) -> Bool {
  name.strip_prefix(prefix)?.parse_digits(10) is not none
}

data Slot { bone: read Column, weight: read Column }

pub type Original {
  pub positions: List<Position>,
  pub allowed: List<Corners>,
  pub excluded: List<Corners>,
  pub allowed_parts: List<Int>,  // One for each allowed triangle.
  pub face_parts: List<Int>,
  channels: List<read Column>,  // There are none, three or four.
  slots: List<Slot>,
}

pub fn Original.from_ply(file: Ply, excluded_materials: [Int], property: Text?) -> Original {
  faces = file.element("face")
  if property is some(name) { _ = faces.required(name) }
  (shape, triangle_faces) = Mesh.from_ply(file, false)
  face_parts = property.map(name => parts.of_faces(faces.required(name), faces.rows)) else []
  Mesh { positions, triangles } = take shape
  is_excluded = excluded_faces(faces, excluded_materials)
  var allowed = List<Corners>(), excluded = List<Corners>(), used = List<Corners>()
  var allowed_parts = List<Int>()
  for at, corners in triangles {
    if not is_excluded[triangle_faces[at]] { used.push(corners) }
    if not has_area(triangle_at(positions, corners)) { continue }
    if is_excluded[triangle_faces[at]] { excluded.push(corners) } else { allowed.push(corners) }
    allowed_parts.grow_to(allowed.size, face_parts.get(triangle_faces[at]) else 0)
  }

  if allowed.is_empty() {
    fail Invalid { message: "there are no faces left to transfer from" }
  }

  vertices = file.element("vertex")
  original = Original {
    positions,
    allowed,
    excluded,
    allowed_parts,
    face_parts,
    channels: color_channels(vertices),
    slots: bone_slots(vertices),
  }

  original.check_used_vertices(used)
  original
}

// A material that matches nothing is probably a typo, which would let the wrong surface through.
fn excluded_faces(faces: Element, excluded_materials: [Int]) -> List<Bool> {
  if excluded_materials.is_empty() { return List.filled(faces.rows, false) }

  column = faces.required("material_index")
  materials = List.filled_by(faces.rows, face => column.item(face))
  for wanted in excluded_materials {
    if not materials.has(F64(wanted)) { fail Invalid { message: "no face has material {wanted}" } }
  }

  materials.map(material => excluded_materials.any(wanted => F64(wanted) == material))
}

fn color_channels(vertices: Element) -> List<read Column> {
  var channels = List<read Column>()
  if vertices.columns.any(column => column.name is "red" | "green" | "blue" | "alpha") {
    for name in channel_names[..3] { channels.push(vertices.required(name)) }
    if vertices.scalar("alpha") is some(alpha) { channels.push(alpha) }
  }

  channels
}

fn bone_slots(vertices: Element) -> List<Slot> {
  bones = vertices.columns.count(column => is_numbered(column.name, "bone"))
  weights = vertices.columns.count(column => is_numbered(column.name, "weight"))
  var slots = List<Slot>()
  for at in 0..max(max(bones, weights), 1) {
    slots.push(Slot {
      bone: vertices.required("bone{at}"),
      weight: vertices.required("weight{at}"),
    })
  }

  slots
}

// A vertex that only excluded faces use, such as a prop's, doesn't need any weights.
fn Original.check_used_vertices(self, used: [Corners]) {
  var is_used = List.filled(@positions.size, false)
  for corners in used {
    for corner in corners { is_used[corner] = true }
  }

  for vertex in 0..is_used.size {
    if is_used[vertex] and @problem_at(vertex) is some(problem) {
      fail Invalid { message: "vertex {vertex} has {problem}" }
    }
  }
}

fn Original.problem_at(self, vertex: Size) -> Str? {
  if not @channels.all(column => 0.0 <= channel_at(column, vertex) <= 255.0) {
    return "a color that's out of range"
  }

  for slot in @slots {
    weight = slot.weight.item(vertex)
    if not (0.0 <= weight <= F64(F32.max_value())) { return "a negative or unusable weight" }
    if weight > 0.0 and slot.bone_at(vertex) is none { return "a bone that isn't from 0 to 65535" }
  }

  if @total_weight(vertex) > 0.0 { none } else { "no bone weights" }
}

// Scales a color channel so that its full value is 255.
fn channel_at(column: Column, vertex: Size) -> F64 {
  match column.kind {
    :float32 | :float64 => column.item(vertex) * 255.0
    :uint16 => column.item(vertex) / 257.0
    :int8 | :uint8 | :int16 | :int32 | :uint32 => column.item(vertex)
  }
}

fn Slot.bone_at(self, vertex: Size) -> u16? {
  number = @bone.item(vertex)
  if number != number.floor() { return none }
  u16(try number.to_int(0, 65_535))
}

fn Original.total_weight(self, vertex: Size) -> F64 {
  var total = 0.0
  for slot in @slots { total += slot.weight.item(vertex) }
  total
}

// The names of the color channels that it has.
pub fn Original.colors(self) -> [Str] { channel_names[..@channels.size] }

// Blends the three corners of an allowed triangle.
pub fn Original.detail_at(self, hit: Hit) -> Detail {
  var detail = Detail {}
  for at, share in [hit.spot.a_share(), hit.spot.b_share, hit.spot.c_share] {
    vertex = hit.corners[at]
    var color = [255.0; 4]
    for channel, column in @channels { color[channel] = channel_at(column, vertex) }
    detail.color += vec4(color[0], color[1], color[2], color[3]) * share

    total = @total_weight(vertex)
    for slot in @slots {
      weight = slot.weight.item(vertex)
      if weight == 0.0 { continue }
      bone = slot.bone_at(vertex) else panic("an allowed triangle's bones were checked")
      detail.add_bone(bone, weight / total * share)
    }
  }

  detail
}

// The vertices at one position. A texture seam or a hard edge has several, which belong together
// though no face joins them.
pub data Site {
  position: Position,
  vertices: List<Size> = [],
  neighbors: List<Size> = [],
  parts: List<Int> = [],
}

pub data Vertex {
  site: Size,
  normal: Vector?,  // Its length is 1. A vertex in no face, for instance, may have none.
}

pub data Simplified { vertices: List<Vertex>, sites: List<Site>, face_parts: List<Int> = [] }

pub fn Simplified.position(self, vertex: Size) -> Position {
  @sites[@vertices[vertex].site].position
}

pub fn Simplified.from_ply(file: Ply, property: Text?) -> Simplified {
  faces = file.element("face")
  if property is some(name) { _ = faces.required(name) }
  (shape, triangle_faces) = Mesh.from_ply(file, true)
  var simplified = welded(shape)
  rows = file.element("vertex")
  if rows.columns.any(column => column.name is "nx" | "ny" | "nz") {
    for at, normal in vertex_vectors(rows, ["nx", "ny", "nz"]) {
      simplified.vertices[at].normal = normal.to_f64().normalize()
    }
  }

  if simplified.vertices.any(vertex => vertex.normal is none) { simplified.add_normals(shape) }
  if property is some(name) {
    simplified.face_parts = parts.of_faces(faces.required(name), faces.rows)
    for at, corners in shape.triangles {
      part = simplified.face_parts[triangle_faces[at]]
      for corner in corners {
        simplified.sites[simplified.vertices[corner].site].parts.push(part)
      }
    }
  }

  simplified
}

fn welded(shape: Mesh) -> Simplified {
  var vertices = List<Vertex>(), sites = List<Site>(), site_at = Map<[u32; 3], Size>()
  for vertex, position in shape.positions {
    Position { x, y, z } = position + 0.0  // This turns -0 into 0.
    key = [x.bits(), y.bits(), z.bits()]
    site = site_at.get_or_insert(key, sites.size)
    if site == sites.size { sites.push(Site { position }) }
    sites[site].vertices.push(vertex)
    vertices.push(Vertex { site, normal: none })
  }

  for [first, second, third] in shape.triangles {
    (a, b, c) = (vertices[first].site, vertices[second].site, vertices[third].site)
    sites[a].neighbors.extend([b, c])
    sites[b].neighbors.extend([a, c])
    sites[c].neighbors.extend([a, b])
  }

  for at, edit site in sites {
    site.neighbors.sort()
    site.neighbors.dedup()
    site.neighbors.retain(neighbor => neighbor != at)
  }

  Simplified { vertices, sites }
}

// Works out the normals that the file doesn't give. The vertices at a site share their faces, so
// that both sides of a seam agree, unless they're 89 degrees or more apart, to three decimals.
fn Simplified.add_normals(edit self, shape: Mesh) {
  sums = face_normal_sums(shape)
  for at, edit vertex in @vertices {
    if vertex.normal is not none or sums[at] == Vector.zero() { continue }
    var sum = Vector.zero()
    for twin in @sites[vertex.site].vertices {
      degrees = sums[twin].cross(sums[at]).length().atan2(sums[twin].dot(sums[at])).to_degrees()
      if degrees < 88.9995 { sum += sums[twin] }
    }

    vertex.normal = sum.normalize()
  }
}

// Each face counts by its angle at the vertex, so it doesn't matter how a surface was cut up.
fn face_normal_sums(shape: Mesh) -> List<Vector> {
  var sums = List.filled(shape.positions.size, Vector.zero())
  var angles = List.filled(shape.positions.size, 0.0)
  for [a, b, c] in shape.triangles {
    for corners in [[a, b, c], [b, c, a], [c, a, b]] {
      turned = shape.triangle(corners)
      if not has_area(turned) { continue }
      normal = turned.normal()
      angle = normal.length().atan2((turned.b - turned.a).dot(turned.c - turned.a))
      sums[corners[0]] += normal.normalize_or_zero() * angle
      angles[corners[0]] += angle
    }
  }

  // Faces that nearly cancel give no direction.
  List.filled_by(sums.size, at => if sums[at].length() < 0.01 * angles[at] {
    Vector.zero()
  } else {
    sums[at]
  })
}
