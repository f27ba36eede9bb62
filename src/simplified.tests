import random
import vectors { vec3 }
import ./capes { Cape, Sheet }
import ./samples { aimed, placed }

fn normals_of(properties: Str, vertices: Str, faces: Str) -> List<Vector?> {
  simplified = Simplified.from_ply(samples.file(properties, vertices, faces))
  List.filled_by(simplified.size(), vertex => simplified.normal(vertex))
}

const up = vec3(0.0, 0.0, 1.0)

// Two slopes of a roof, each with its own copy of the ridge.
const roof = "0 0 1, 0 1 1, -2 0 0, -0 0 1, 2 0 0, 0 1 1"
const roof_faces = "0 1 2, 3 4 5"

test "vertices at one position share a site and its neighbors" {
  simplified = Simplified.from_ply(samples.file(placed, roof, roof_faces))
  sites: [u32] = [0, 1, 2, 4]
  expect simplified.sites == [0, 1, 2, 0, 4, 1]
  expect sites.map(site => simplified.twins(site).list()) == [[0, 3], [1, 5], [2], [4]]

  edges = simplified.edges_from([true; 6])
  neighbors = sites.map(site => edges.filter(edge => edge.from == site).map(edge => edge.to))
  expect neighbors == [[1, 2, 4], [0, 2, 4], [0, 1], [0, 1]]
}

test "both sides of a seam get one normal" {
  normals = normals_of(placed, roof, roof_faces)
  expect normals[0] == normals[3] and normals[1] == normals[5]
  expect normals[0] is some(normal) and (normal - up).length() < 1e-12
}

test "the two sides of a sheet keep their own normals" {
  normals = normals_of(placed, "0 0 0, 1 0 0, 0 1 0,".repeat(2), "0 1 2, 5 4 3")
  expect normals[0] == up and normals[3] == -up
}

test "the file's normals are used, unless they're zero" {
  normals = normals_of(aimed, "0 0 0 0 -8 0, 1 0 0 0 0 0, 0 1 0 0 0 1", "0 1 2")
  expect normals == [vec3(0.0, -1.0, 0.0), up, up]
}

test "a vertex has no normal if its faces cancel, have no area or are missing" {
  faces = each("0 1 2, 2 1 0", "0 1 1", "")
  expect normals_of(placed, "0 0 0, 1 0.3 0, 0.1 1 0.7", faces) == [none, none, none]
}

test "a quad that's there once for each side leaves its corners with no normal" {
  corners = each(
    "0.1 0.3 0.7, 1.2 0.4 0.9, 1.3 1.7 1.2, 0.2 1.6 1",  // It's flat, until it's rounded.
    "0 0 0, 1 0 0, 1 1 0.2, 0 1 0",
  )

  expect normals_of(placed, corners, "0 1 2 3, 3 2 1 0") == [none, none, none, none]
}

test "the edge of a thin blade keeps its normal" {
  normals = normals_of(placed, "0 0 0, 0 1 0, -1 0 0.02, -1 0 -0.02", "0 1 2, 1 0 3")
  expect normals[0] == vec3(1.0, 0.0, 0.0)
}

// Vertex 1 is on the line from vertex 0 to vertex 2, until they're rounded.
const junction = "0.1 0.3 0.7, 0.2 0.6 0.9, 0.7 2.1 1.9, 2 0 0"

test "a vertex partway along an edge faces the way that its faces do" {
  faces = each("0 1 3, 1 2 3, 0 2 1", "0 1 2 3")
  normals = normals_of(placed, junction, faces)
  wanted = normals[3] else panic("it's a plain corner")
  expect normals[1] is some(normal) and (normal - wanted).length() < 1e-5
}

fn normals_on(sheet: Sheet) -> List<Vector?> {
  normals_of(placed, sheet.vertex_rows(), sheet.face_rows())
}

test "a flat sheet's normals all point up, however it's turned and cut" (seed: u32) {
  var rng = random.new(seed)
  cape = Cape.any(edit rng)
  sheet = cape.cut(edit rng)
  for found in normals_on(sheet) {
    expect found is some(normal) and (normal - cape.up).length() < 0.01
  }

  // Here a vertex's only face may have no area.
  for found in normals_on(sheet.unwelded()) {
    if found is some(normal) { expect (normal - cape.up).length() < 0.01 }
  }
}

test "a flat sheet's two sides cancel, however each is cut" (seed: u32) {
  var rng = random.new(seed)
  cape = Cape.any(edit rng)
  var sheet = cape.cut(edit rng)
  back = cape.cut(edit rng)
  sheet.add_back(edit rng, back, capes.grid_size)
  expect normals_on(sheet)[..capes.grid_size].all(normal => normal is none)
}

test "a crumpled sheet's two sides cancel, whichever corner each face starts at" (seed: u32) {
  var rng = random.new(seed)
  cape = Cape.any(edit rng)
  var front = cape.cut(edit rng)
  depth = 0.2 * rng.float() * cape.along.length()
  for edit point in front.points { point += cape.up * (depth * rng.normal()) }

  var sheet = copy front
  sheet.add_back(edit rng, front, front.points.size)
  expect normals_on(sheet).all(normal => normal is none)
}

// Two faces of any size meet at an edge, each with its own vertices, and are saved as exporters do.
test "a crease's sides keep their own normals from 89 degrees on, however it's turned" (seed: u32) {
  var rng = random.new(seed)
  cape = Cape.any(edit rng)
  (start, end) = (cape.corner, cape.corner + cape.along)
  for degrees in [88.99 * rng.float(), 88.99, 89.0, 90.0, 89.0 + 91.0 * rng.float()] {
    (sine, cosine) = (degrees.to_radians().sin(), degrees.to_radians().cos())
    other_up = cape.up * cosine - cape.across.normalize_or_zero() * sine
    wing = cape.along.cross(other_up) * (1.0 + rng.float())
    sheet = Sheet {
      points: [start, end, start + cape.across, start, start + wing, end],
      faces: [[0, 1, 2], [3, 4, 5]],
    }

    normals = normals_on(if degrees == 90.0 { sheet.to_six_digits() } else { sheet })
    if degrees < 89.0 {
      expect normals[0] == normals[3] and normals[1] == normals[5]
      continue
    }

    for at, found in normals {
      wanted = if at < 3 { cape.up } else { other_up }
      expect found is some(normal) and (normal - wanted).length() < 0.01
    }
  }
}

// The sums are shared among the cores by vertex, and each core goes through every block of faces.
test "a large mesh's normals don't depend on how its faces are cut into blocks" {
  var vertices = "", faces = ""
  for at in 0..2500 { vertices.add("{at / 2} {at % 2} {at * at % 7},") }
  for at in 0..2498 by 2 { faces.add("{at} {at + 2} {at + 3} {at + 1},") }

  file = samples.text(placed, vertices, faces)
  whole = Simplified.from_ply(samples.blocks(file))
  cut = Simplified.from_ply(samples.blocks(file, 256))
  for vertex in 0..whole.size() {
    expect whole.normal(vertex) is not none and cut.normal(vertex) == whole.normal(vertex)
  }
}
