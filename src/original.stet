// The detailed character. Its shape is held in memory for the search, but its colors and weights
// are only checked. Those of the few vertices that get blended are read again afterward.
import masks
import ./facets { Facet, Facets }
import ./leaves { Leaves }
import ./mesh { BadRow, Triangles }
import ./packet { lanes }
import ./palette { Flaw, Layout, Palette }
import ./parts { Part, PartSet }
import ./ply { Element, Invalid, Name }
import ./ply_reader { Reader, Span }
import ./points { Points }
import ./row_set { RowSet }
import ./search { Surface }
import ./source { Source }
import ./tree { Tree }
import ./triangle { Corners }

pub data Shape { positions: Points, allowed: Tree, excluded: Tree }

// What may be transferred from.
pub fn Shape.surface(self) -> Surface { Surface { tree: @allowed, positions: @positions } }

// Where the vertices' detail is in the file.
pub type Stored { reader: Reader, element: Size, spans: List<Span>, pub readonly layout: Layout }

pub data Original {
  shape: Shape,
  stored: Stored,
  parts: PartSet,  // Those that any face has, even one that's excluded or has no area.
}

// `part_name` is the face property that says each face's part.
pub fn Original.read(
  take from: Source,
  excluded_materials: [Int],
  part_name: Name? = none,
) -> Original {
  var reader = Reader.new(from)
  (vertices, faces, layout) = scan_and_check(
    edit reader,
    excluded_materials,
    part_name,
  ) catch Invalid(problem) {
    reader.finish()  // A file that isn't valid PLY is refused for that, wherever the fault is.
    fail problem
  }

  reader.finish()
  element = reader.header.place_of("vertex")
  reader.set_needs(element, column => if layout.uses(column) { :items } else { :nothing })
  Vertices { positions, spans, .. } = take vertices
  allowed = Tree.new(positions, take faces.allowed)
  excluded = Tree.new(positions, take faces.excluded)
  Original {
    shape: Shape { positions, allowed, excluded },
    stored: Stored { reader, element, spans, layout },
    parts: PartSet.of(take faces.parts),
  }
}

// Reads the detail of `members`, which are corners of allowed triangles.
pub fn Stored.palette(self, take members: RowSet) -> Palette {
  rows = @reader.pick(
    @element,
    @spans,
    members,
    block => @layout.flaws(block)?.any(flaw => flaw is not :sound) != true,
  )
  Palette.new(@layout, members, rows)
}

// Of several faults in a valid PLY file, the one that's reported is the first that this tests for.
fn scan_and_check(
  edit reader: Reader,
  excluded_materials: [Int],
  part_name: Name?,
) -> (Vertices, Faces, Layout) {
  part = part_name.map(name => reader.header.element("face").place_of(name))
  indices = mesh.indices_column(reader.header.element("face"))

  vertices = scan_vertices(edit reader)
  if vertices.bad_shape is some(problem) { fail problem }

  // Within a block, all the corners are checked before any part. So a bad part waits for the later
  // blocks' corners too, or the message would depend on where the file was cut into blocks.
  faces = scan_faces(edit reader, indices, part, vertices.total, excluded_materials)
  if faces.bad_shape is some(problem) { fail problem }
  if faces.bad_part is some(problem) { fail problem }

  check_materials(reader.header.element("face"), excluded_materials, faces.total.has_material)
  if faces.total.allowed.is_empty() {
    fail Invalid { message: "there are no faces left to transfer from" }
  }

  layout = Layout.of(reader.header.element("vertex"))
  if faces.total.first_flawed is some(vertex) {
    fail Invalid { message: "vertex {vertex} has {vertices.total.flaws[vertex].description}" }
  }

  (take vertices.total, take faces.total, layout)
}

// What one block of rows comes to. A bad shape is a vertex's position or a face's corners.
type Digest<T> = good(T) | bad_shape(BadRow) | bad_part(BadRow)

// What an element's good blocks add up to, and the first fault of each kind in the others.
data Scanned<T> { total: T, bad_shape: Invalid? = none, bad_part: Invalid? = none }

fn scan_element<T: Owned, B: Copy + Owned>(
  edit reader: Reader,
  name: Str,
  take empty: T,
  digest_of: concurrent fn(take Element) -> Digest<B>,
  add: concurrent fn(edit T, Span, take B),
) -> Scanned<T> {
  reader.scan(
    reader.header.place_of(name),
    Scanned { total: empty },
    digest_of,
    (edit all, span, take digest) => match take digest {
      :good(block) => add(edit all.total, span, block)
      :bad_shape(row) => all.bad_shape = all.bad_shape else row.invalid(name, span.first_row)
      :bad_part(row) => all.bad_part = all.bad_part else row.invalid(name, span.first_row)
    },
  )
}

data Vertices {
  positions: Points = Points.empty(),
  flaws: List<Flaw> = [],  // This stops after the last block that has any.
  spans: List<Span> = [],
}

data VertexBlock { positions: Points, flaws: List<Flaw>? }

fn scan_vertices(edit reader: Reader) -> Scanned<Vertices> {
  element = reader.header.place_of("vertex")
  axes = mesh.vector_columns(reader.header.elements[element], ["x", "y", "z"])

  // `scan_and_check` reports a bad layout in its turn.
  layout: Layout? = Layout.of(reader.header.elements[element]) catch _ { none }
  declared = copy reader.header.elements[element]
  reader.set_needs(element, column => {
    if axes.has(column) { :items } else { layout?.need_to_check(declared, column) else :validity }
  })

  var empty = Vertices {}
  empty.positions.reserve(reader.most_rows(element))
  scan_element(
    edit reader,
    "vertex",
    empty,
    block => {
      positions = mesh.vectors_in(block, axes) catch e { return Digest<VertexBlock>.bad_shape(e) }
      Digest.good(VertexBlock { positions, flaws: layout?.flaws(block) })
    },
    (edit all, span, take block) => all.append(span, block),
  )
}

fn Vertices.append(edit self, span: Span, block: VertexBlock) {
  @positions.extend(block.positions)
  @spans.push(span)
  if block.flaws is some(flaws) {
    @flaws.grow_to(span.first_row, :sound)
    @flaws.extend(flaws)
  }
}

// The faces of one block, or of several.
data Faces {
  allowed: Leaves = Leaves {},
  excluded: Leaves = Leaves {},
  has_material: List<Bool>,  // One for each of the materials to exclude.
  parts: List<Part> = [],    // Each block lists those that it has.

  // A vertex that only excluded faces use, such as a prop's, doesn't need any weights.
  first_flawed: u32? = none,
}

fn scan_faces(
  edit reader: Reader,
  indices: Size,
  part: Size?,
  vertices: Vertices,
  excluded_materials: [Int],
) -> Scanned<Faces> {
  element = reader.header.place_of("face")
  material: Size? = reader.header.elements[element].place_of("material_index") catch _ { none }
  reader.set_needs(element, column => if column == indices or column == material or column == part {
    :items
  } else {
    :validity
  })

  scan_element(
    edit reader,
    "face",
    Faces { has_material: excluded_materials.map(_ => false) },
    block => {
      triangles = Triangles.of(block.columns[indices], vertices.positions, :first_corner) catch e {
        return Digest<Faces>.bad_shape(e)
      }

      parts = if part is some(at) {
        mesh.parts_in(block.columns[at]) catch e { return Digest<Faces>.bad_part(e) }
      } else {
        []
      }

      materials = if material is some(at) and not excluded_materials.is_empty() {
        block.columns[at].numbers()
      } else {
        []
      }

      Digest.good(Faces.of(triangles, parts, materials, vertices, excluded_materials))
    },
    (edit all, _, take more) => all.append(more),
  )
}

// One of a block's faces has this triangle and its part, and none of the materials to exclude.
spec fn is_allowed(
  facet: Facet,
  triangles: Triangles,
  parts: [Part],
  materials: [F64],
  excluded_materials: [Int],
) -> Bool {
  any at, each in triangles.corners {
    each == facet.corners
      and facet.part == triangles.part_at(at, parts)
      and not has_one_of(triangles.face_at(at), materials, excluded_materials)
  }
}

spec fn has_one_of(face: Int, materials: [F64], wanted: [Int]) -> Bool {
  0 <= face < materials.size and any material in wanted { F64(material) == materials[face] }
}

// `parts` and `materials` each have one for each face, or none if they aren't wanted.
fn Faces.of(
  take triangles: Triangles,
  parts: [Part],
  materials: [F64],
  vertices: Vertices,
  excluded_materials: [Int],
) -> Faces {
  claim every facet: Facet {
    if result.allowed.holds(facet) {
      is_allowed(facet, triangles, parts, materials, excluded_materials)
        and vertices.positions.placed(facet.corners).has_area()
    }
  }

  has_material = excluded_materials.map(wanted => materials.has(F64(wanted)))
  var allowed = Facets.of([]), excluded = Facets.of([])
  if has_material.has(true) {
    for at, corners in triangles.corners {
      invariant every kept: Facet {
        if allowed.has(kept) {
          is_allowed(kept, triangles, parts, materials, excluded_materials)
        }
      }

      material = materials[triangles.face_of(at)]
      is_excluded = excluded_materials.any(wanted => F64(wanted) == material)
      facet = Facet { corners, part: triangles.part_of(at, parts) }
      if is_excluded { excluded.push(facet) } else { allowed.push(facet) }
    }
  } else {
    allowed = triangles.into_facets(parts)
  }

  Faces {
    first_flawed: first_flawed(allowed.corners, vertices.flaws),
    allowed: Leaves.of(vertices.positions, with_area(vertices.positions, allowed)),
    excluded: Leaves.of(vertices.positions, with_area(vertices.positions, excluded)),
    has_material,
    parts: PartSet.of(parts).members,
  }
}

// Leaves out the triangles that have no area. They face no way, so every search that came near one
// would have to look at it.
simd fn with_area(positions: Points, triangles: Facets) -> Facets {
  claim every facet: Facet {
    result.has(facet) == (triangles.has(facet) and positions.placed(facet.corners).has_area())
  }

  var kept = Facets.with_room_for(triangles.size().round_up(lanes)), done = 0
  while done < triangles.size() {
    group = triangles.corners[done..].first_items(lanes)
    if all_have_area(positions, group) {
      kept.extend(triangles, done, group.size)
    } else {
      for at, corners in group {
        if positions.triangle(corners).has_area() { kept.push(triangles.at(done + at)) }
      }
    }

    done += group.size
  }

  kept
}

inline fn all_have_area(positions: Points, group: [Corners]) -> Bool {
  require 1 <= group.size <= lanes
  claim if result {
    every corners in group { positions.placed(corners).has_area() }
  }

  packet = positions.packet((lane, k) => group[min(lane, group.size - 1)][k])
  masks.bitmask_x16(lane => packet.triangle(lane).has_area()) == 0xffff
}

fn first_flawed(triangles: [Corners], flaws: [Flaw]) -> u32? {
  if flaws.is_empty() { return none }

  var first: u32? = none
  for corners in triangles {
    for corner in corners {
      if corner < flaws.size and flaws[corner] is not :sound {
        first = min(first else corner, corner)
      }
    }
  }

  first
}

fn Faces.append(edit self, take more: Faces) {
  claim every facet: Facet {
    @allowed.holds(facet) == ((old @allowed).holds(facet) or more.allowed.holds(facet))
  }

  for at, is_found in more.has_material { @has_material[at] = @has_material[at] or is_found }
  if more.first_flawed is some(vertex) { @first_flawed = min(@first_flawed else vertex, vertex) }
  @parts.extend(more.parts)
  @allowed.append(take more.allowed)
  @excluded.append(take more.excluded)
}

// A material that matches nothing is probably a typo, which would let the wrong surface through.
fn check_materials(faces: Element, excluded_materials: [Int], has_material: [Bool]) {
  if excluded_materials.is_empty() { return }

  _ = faces.required("material_index")
  if has_material.find(false) is some(at) {
    fail Invalid { message: "no face has material {excluded_materials[at]}" }
  }
}
