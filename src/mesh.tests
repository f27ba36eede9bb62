import ./samples { placed }

const square = "0 0 0, 1 0 0, 1 1 0, 0 1 0"

test "triangles and quads are read" {
  file = samples.file(placed, square, "0 1 2 3, 3 2 1")
  mesh = Mesh.from_ply(file)
  expect mesh.positions.at(2) == vec3(1.0, 1.0, 0.0)
  expect mesh.triangles.flatten() == [[0, 1, 2], [0, 2, 3], [3, 2, 1]]
  expect Triangles.of(file.of("face")[0].rows.columns[0], mesh.positions, :first_corner).faces
    == [0, 0, 1]
}

test "both halves of a concave quad face its way, whichever corner comes first" {
  face = each("0 1 2 3", "1 2 3 0", "2 3 0 1", "3 0 1 2")
  mesh = Mesh.from_ply(samples.file(placed, "0 0 0, 4 0 0, 1 1 0, 0 4 0", face))
  expect mesh.triangles.flatten().all(corners => mesh.positions.triangle(corners).normal().z > 0.0)
}

test "a quad with a spike isn't cut so that a half faces backward" {
  face = each("0 1 2 3", "1 2 3 0", "2 3 0 1", "3 0 1 2")
  mesh = Mesh.from_ply(samples.file(placed, "0 0 0, 1 -1 0, 2 0 0, 3 0 0", face))
  expect mesh.triangles.flatten().all(corners => mesh.positions.triangle(corners).normal().z >= 0.0)
}

fn problem_after_replacing(text: Str, by: Str) -> Text {
  file = samples.blocks(samples.text(placed, square, "0 1 2").replace(text, by))
  _ = Mesh.from_ply(file) catch e { return e.message }
  "none"
}

test problem_after_replacing {
  "vertex_indices", "vertex_index" => "none"
  "vertex_indices", "corners"      => "there's no face property vertex_indices"
  "uchar int", "uchar float"       => "face property vertex_indices isn't a list of integers"
  "element face", "element edge"   => "there's no face element"
  "float z", "float w"             => "there's no vertex property z"
  "1 1 0", "1 nan 0"               => "vertex 2: x, y, z have to be finite 32-bit floats"
  "3 0 1 2", "3 0 1 4"             => "face 0 uses vertex 4, which doesn't exist"
  "3 0 1 2", "3 0 1 -1"            => "face 0 uses vertex -1, which doesn't exist"
  "3 0 1 2", "2 0 1"               => "face 0 has 2 corners, and not 3 or 4"
  "3 0 1 2", "5 0 1 2 3 0"         => "face 0 has 5 corners, and not 3 or 4"
}
