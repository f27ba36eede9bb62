// The simplified mesh: which way each vertex faces, and what its neighbors are.
//
// The vertices at one position make a site. A texture seam or a hard edge has several, which belong
// together though no face joins them. A site goes by the number of its first vertex.
import parallel
import ./choices { Choices }
import ./curve { Curve, Key }
import ./mesh { Mesh }
import ./packet { lanes }
import ./pairs { Pairing }
import ./parts { Choice }
import ./ply { Blocks }
import ./points { Points }
import ./triangle { Cone, Corners, Position, Vector, angle_slack }

pub type Simplified {
  pub readonly positions: Points,
  pub readonly triangles: List<List<Corners>>,
  pub readonly sites: List<u32>,  // One for each vertex.
  pub readonly order: List<u32>,  // All the vertices, with those that are near each other together.
  next_twins: List<u32>,          // The next vertex of the same site, or 0 after its last.
  given_normals: Points,          // There are none if the file has none.
  face_normals: List<Vector>,     // There are none if the file's will all do.

  // There are none unless it's cut into parts.
  pub readonly choices: Choices? = none,
}
  // No vertex is left out of the order, so each one is searched for.
  claim every vertex in 0..@positions.size() {
    any listed in @order { listed == vertex }
  }

pub fn Simplified.from_ply(file: Blocks, pairing: read Pairing? = none) -> Simplified {
  Mesh { positions, triangles } = Mesh.from_ply(file)
  has_normals =
    file.header.element("vertex").columns.any(column => column.name is "nx" | "ny" | "nz")
  given_normals = if has_normals {
    mesh.vertex_vectors(file, ["nx", "ny", "nz"])
  } else {
    Points.empty()
  }

  var simplified = Simplified.of(positions, triangles, given_normals)
  if pairing is some(given) {
    simplified.choices = Choices.read(file, simplified.sites, given)
  }

  simplified
}

pub fn Simplified.of(
  take positions: Points,
  take triangles: List<List<Corners>>,
  take given_normals: Points,
) -> Simplified {
  path = Curve.through(positions.bounds(), positions.size())
  var keys = parallel.filled_by(positions.size(), at => path.key(positions.at(at).to_f64(), at))
  path.sort(edit keys, at => positions.at(at))
  (sites, next_twins) = weld(positions, keys, path)
  is_needed = sites_without_normals(sites, given_normals)
  face_normals = if is_needed.has(true) {
    face_normal_sums(positions, triangles, sites, is_needed)
  } else {
    []
  }

  order = keys.map(key => u32(path.number(key)))
  Simplified { positions, triangles, sites, order, next_twins, given_normals, face_normals }
}

pub fn Simplified.size(self) -> Size { @positions.size() }

// The original's parts that a vertex may take from.
pub inline fn Simplified.choice(self, vertex: Size) -> Choice {
  if @choices is some(known) { known.at(@sites[vertex]) } else { :all }
}

// The vertices of a site, in order.
pub data Twins { next_twins: [u32], vertex: u32? }

pub Twins is Iterator {
  fn next(edit self) -> u32? {
    vertex = try @vertex
    @vertex = if @next_twins[vertex] == 0 { none } else { @next_twins[vertex] }
    vertex
  }
}

pub inline fn Simplified.twins(self, site: u32) -> Twins {
  Twins { next_twins: @next_twins, vertex: site }
}

// Whether a vertex is the first of several at its site.
pub inline fn Simplified.leads_twins(self, vertex: Size) -> Bool {
  @next_twins[vertex] != 0 and @sites[vertex] == vertex
}

// Vertices at one position have one place on the curve, so they only have to be looked for among
// those that do.
fn weld(positions: Points, keys: [Key], path: Curve) -> (List<u32>, List<u32>) {
  var sites = List.filled_by(positions.size(), at => u32(at))
  var next_twins = List.filled(positions.size(), u32(0)), cell = List<([u32; 3], u32)>(), start = 0
  while start < keys.size {
    var end = start + 1
    while end < keys.size and path.place(keys[end]) == path.place(keys[start]) { end += 1 }
    if end - start > 1 {
      cell.clear()
      for key in keys[start..end] {
        vertex = path.number(key)
        cell.push((position_key(positions.at(vertex)), u32(vertex)))
      }

      cell.sort()
      for at in 1..cell.size {
        if cell[at].0 != cell[at - 1].0 { continue }
        sites[cell[at].1] = sites[cell[at - 1].1]
        next_twins[cell[at - 1].1] = cell[at].1
      }
    }

    start = end
  }

  (sites, next_twins)
}

inline fn position_key(position: Position) -> [u32; 3] {
  Position { x, y, z } = position + 0.0  // This turns -0 into 0.
  [x.bits(), y.bits(), z.bits()]
}

// A site, and one that an edge joins it to.
pub data Edge { from: u32, to: u32 }

// Each edge that leads from a wanted site to another site, once, in order.
pub fn Simplified.edges_from(self, is_wanted: [Bool]) -> List<Edge> {
  var edges = parallel
    .map(@triangles, triangles => {
      var found = List<Edge>()
      for [first, second, third] in triangles {
        (a, b, c) = (@sites[first], @sites[second], @sites[third])
        if not (is_wanted[a] | is_wanted[b] | is_wanted[c]) { continue }
        for (from, to) in [(a, b), (a, c), (b, a), (b, c), (c, a), (c, b)] {
          if is_wanted[from] and to != from { found.push(Edge { from, to }) }
        }
      }

      found
    })
    .flatten()

  parallel.sort_by_int(edit edges, edge => Int(edge.from) * @size() + edge.to)
  edges.dedup()
  edges
}

// Vertices face apart from 89 degrees on. At 90, rounding would decide for a square edge.
const sharing_cosine = (89.0 - angle_slack).to_radians().cos()

// Its length is 1. A vertex in no face, for instance, may have none.
//
// If the file doesn't give it, it's worked out. The vertices at a site share their faces, so that
// both sides of a seam agree, unless they face apart, as those of a cape or a box do.
pub fn Simplified.normal(self, vertex: Size) -> Vector? {
  if vertex < @given_normals.size()
      and @given_normals.at(vertex).to_f64().normalize() is some(given) {
    return given
  }

  own_side = Cone { normal: try @face_normals[vertex].normalize(), min_cosine: sharing_cosine }
  var sum = Vector.zero()
  for twin in @twins(@sites[vertex]) {
    if own_side.has(@face_normals[twin]) { sum += @face_normals[twin] }
  }

  sum.normalize()
}

fn sites_without_normals(sites: [u32], given_normals: Points) -> List<Bool> {
  var is_needed = List.filled(sites.size, given_normals.size() == 0)
  for vertex in 0..given_normals.size() {
    if given_normals.at(vertex) == Position.zero() { is_needed[sites[vertex]] = true }
  }

  is_needed
}

// Faces that cancel out to less than this share of their angles are back to back, give or take a
// degree. What's left of their sum may be only rounding, and points along them.
const least_uncanceled = 0.01

// Each face counts by its angle at the vertex, so it doesn't matter how a surface was cut up. Only
// the sites that lack a normal get sums, and one whose faces cancel is zero.
fn face_normal_sums(
  positions: Points,
  runs: [List<Corners>],
  sites: [u32],
  is_needed: [Bool],
) -> List<Vector> {
  // Each batch goes through all the triangles, so that a vertex adds up its faces in their order.
  var sums = List.filled(positions.size(), Vector.zero())
  sums.parallel_chunks(max(positions.size().ceil_div(8), 1024), (first, edit batch) => {
    var wedges = List<Corners>(), total_angles = List.filled(batch.size, 0.0)
    for triangles in runs {
      wedges.clear()
      for [a, b, c] in triangles {
        for corners in [[a, b, c], [b, c, a], [c, a, b]] {
          if first <= corners[0] < first + batch.size and is_needed[sites[corners[0]]] {
            wedges.push(corners)
          }
        }
      }

      add_wedges(positions, wedges, first, edit batch, edit total_angles)
    }

    for at, edit sum in batch {
      if sum.length() < least_uncanceled * total_angles[at] { sum = Vector.zero() }
    }
  })

  sums
}

// Adds each triangle to the sum and the total angle of its first corner. Both start at vertex
// `first`.
simd fn add_wedges(
  positions: Points,
  wedges: [Corners],
  first: Size,
  edit sums: [Vector],
  edit total_angles: [F64],
) {
  for group in wedges.chunks(lanes) {
    packet = positions.packet((lane, k) => group[min(lane, group.size - 1)][k])
    var sines = [0.0; lanes], cosines = [0.0; lanes], angles = [0.0; lanes]
    for lane in 0..lanes {
      turned = packet.triangle(lane)
      (sines[lane], cosines[lane]) =
        (turned.normal().length(), (turned.b - turned.a).dot(turned.c - turned.a))
    }

    for lane in 0..lanes { angles[lane] = sines[lane].atan2(cosines[lane]) }
    for lane, corners in group {
      turned = packet.triangle(lane)
      if turned.has_area() {
        sums[corners[0] - first] += turned.normal().normalize_or_zero() * angles[lane]
        total_angles[corners[0] - first] += angles[lane]
      }
    }
  }
}
