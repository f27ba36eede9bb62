// The simplified mesh: which way each vertex faces, and what its neighbors are.
import ./mesh { Mesh }
import ./ply { Ply }
import ./triangle { Position, Vector }

// The vertices at one position. A texture seam or a hard edge has several, which belong together
// though no face joins them.
pub data Site { position: Position, vertices: List<Size> = [], neighbors: List<Size> = [] }

pub data Vertex {
  site: Size,
  normal: Vector?,  // Its length is 1. A vertex in no face, for instance, may have none.
}

pub data Simplified { vertices: List<Vertex>, sites: List<Site> }

pub fn Simplified.position(self, vertex: Size) -> Position {
  @sites[@vertices[vertex].site].position
}

pub fn Simplified.from_ply(file: Ply) -> Simplified {
  shape = Mesh.from_ply(file)
  var simplified = welded(shape)
  rows = file.element("vertex")
  if rows.columns.any(column => column.name is "nx" | "ny" | "nz") {
    for at, normal in mesh.vertex_vectors(rows, ["nx", "ny", "nz"]) {
      simplified.vertices[at].normal = normal.to_f64().normalize()
    }
  }

  if simplified.vertices.any(vertex => vertex.normal is none) { simplified.add_normals(shape) }
  simplified
}

fn welded(shape: Mesh) -> Simplified {
  var vertices = List<Vertex>(), sites = List<Site>(), site_at = Map<[u32; 3], Size>()
  for vertex, position in shape.positions {
    Position { x, y, z } = position + 0.0  // This turns -0 into 0.
    key = [x.bits(), y.bits(), z.bits()]
    site = site_at.get_or_insert(key, sites.size)
    if site == sites.size { sites.push(Site { position }) }
    sites[site].vertices.push(vertex)
    vertices.push(Vertex { site, normal: none })
  }

  for [first, second, third] in shape.triangles {
    (a, b, c) = (vertices[first].site, vertices[second].site, vertices[third].site)
    sites[a].neighbors.extend([b, c])
    sites[b].neighbors.extend([a, c])
    sites[c].neighbors.extend([a, b])
  }

  sites.parallel_each((at, edit site) => {
    site.neighbors.sort()
    site.neighbors.dedup()
    site.neighbors.retain(neighbor => neighbor != at)
  })

  Simplified { vertices, sites }
}

// Faces that cancel out to less than this leave only rounding noise.
const min_normal_length = 1e-9

// Works out the normals that the file doesn't give. The vertices at a site share their faces, so
// that both sides of a seam agree, unless they face apart, as the two sides of a cape do.
fn Simplified.add_normals(edit self, shape: Mesh) {
  sums = face_normal_sums(shape)
  for at, edit vertex in @vertices {
    if vertex.normal is not none or sums[at].length() < min_normal_length { continue }
    var sum = Vector.zero()
    for twin in @sites[vertex.site].vertices {
      if sums[twin].dot(sums[at]) > 0.0 { sum += sums[twin] }
    }

    vertex.normal = sum.normalize()
  }
}

// Each face counts by its angle at the vertex, so it doesn't matter how a surface was cut up.
fn face_normal_sums(shape: Mesh) -> List<Vector> {
  var sums = List.filled(shape.positions.size, Vector.zero())
  for [a, b, c] in shape.triangles {
    for corners in [[a, b, c], [b, c, a], [c, a, b]] {
      turned = shape.triangle(corners)
      normal = turned.normal()
      angle = normal.length().atan2((turned.b - turned.a).dot(turned.c - turned.a))
      sums[corners[0]] += normal.normalize_or_zero() * angle
    }
  }

  sums
}
