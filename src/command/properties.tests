// Which of the simplified mesh's properties are kept, and which are replaced.
import random
import server/scenarios
import /src/samples { aimed, colored, placed }
import /src/scenes
import ./originals { painted_corners }
import ./tool { one_bone, rgba, summary_of, transfer_with, with_tool, written }

const masked =
  samples.text("{colored}, uchar alpha", "1 1 0 9 9 9 0, 2 1 0 9 9 9 128, 1 2 0 9 9 9 77", "0 1 2")

fn with_alphas(first: u8, second: u8, third: u8) -> Text {
  samples.text(
    "{colored}, uchar alpha, {one_bone}",
    "1 1 0 100 50 50 {first} 7 255 0, 2 1 0 50 100 50 {second} 7 255 0,"
      + "1 2 0 50 50 100 {third} 7 255 0",
    "0 1 2",
  )
}

test "the simplified mesh keeps its alpha if the original has none" with scenarios {
  with_tool(() => {
    expect summary_of(painted_corners, masked, "--max-bones 1").starts_with("3 direct")
    expect written("out.ply") == with_alphas(0, 128, 77)
  })
}

test "an alpha that's kept has its own type, follows blue, and isn't filled in" with scenarios {
  simplified = samples.text(
    "{placed}, float alpha s nx ny nz",
    "1 1 0 0.25 3 0 0 1, 3 1 0 1.5 4 0 0 1, 2 2 1 0.125 5 0 0 1",
    "0 1 2",
  )

  with_tool(() => {
    expect summary_of(painted_corners, simplified, "--max-bones 1").contains("1 filled in")
    expect written("out.ply") == samples.text(
      "{placed}, float s nx ny nz, uchar red green blue, float alpha, {one_bone}",
      "1 1 0 3 0 0 1 100 50 50 0.25 7 255 0, 3 1 0 4 0 0 1 0 150 50 1.5 7 255 0,"
        + "2 2 1 5 0 0 1 50 100 50 0.125 7 255 1",
      "0 1 2",
    )
  })
}

test "the original's alpha replaces the simplified mesh's" with scenarios {
  original = samples.text(
    "{colored}, uchar alpha, ushort bone0, float weight0",
    "0 0 0 200 0 0 40 7 1, 4 0 0 0 200 0 80 7 1, 0 4 0 0 0 200 120 7 1",
    "0 1 2",
  )

  with_tool(() => {
    expect summary_of(original, masked, "--max-bones 1").starts_with("3 direct")
    expect written("out.ply") == with_alphas(70, 80, 90)
  })
}

test "alpha is 255 if neither mesh has one" with scenarios {
  simplified = samples.text(colored, "1 1 0 9 9 9, 2 1 0 9 9 9, 1 2 0 9 9 9", "0 1 2")
  with_tool(() => {
    expect summary_of(painted_corners, simplified, "--max-bones 1").starts_with("3 direct")
    expect written("out.ply") == with_alphas(255, 255, 255)
  })
}

// A mesh of one triangle, with a comment and an element of edges.
fn annotated(properties: Str, vertices: Str) -> Text {
  edges = "element edge 1\nproperty int vertex1\nproperty int vertex2\n"
  text = samples.text(properties, vertices, "0 1 2") + "0 2\n"
  text
    .replace("element vertex", "comment TextureFile hero.png\nelement vertex")
    .replace("end_header", "{edges}end_header")
}

test "doubles, comments and other elements are kept, and old weights and flags aren't"
    with scenarios {
  original = samples.text(
    "{placed} red green blue alpha, int bone0, float weight0",
    "0 0 0 1 0 0 1 3 1, 4 0 0 0 1 0 1 300 10, 0 4 0 0 0 1 0 3 255",
    "0 1 2",
  )

  z = "0.0123456789012345"
  simplified = annotated(
    "double x y z, uchar bone0, float weight0 s, uchar inspect",
    "1 0.5 {z} 9 1 0.25 7, 2.5 0.5 {z} 9 1 0.5 7, 0.5 2.5 {z} 9 1 0.75 7",
  )

  with_tool(() => {
    expect transfer_with(original, simplified, "--max-bones 3").exit_code == 0
    expect written("out.ply") == annotated(
      "double x y z, float s, {rgba}, ushort bone0, uchar weight0,"
        + "ushort bone1, uchar weight1, ushort bone2, uchar weight2 inspect",
      "1 0.5 {z} 0.25 159 64 32 223 3 191 300 64 0 0 0,"
        + "2.5 0.5 {z} 0.5 64 159 32 223 300 159 3 96 0 0 0,"
        + "0.5 2.5 {z} 0.75 64 32 159 96 3 223 300 32 0 0 0",
    )
  })
}

// A mesh of one vertex, with more `elements` after its faces. Its é and è aren't in UTF-8.
fn latin1_vertex(properties: Str, row: Str, elements: Str) -> List<u8> {
  text = samples.text(properties, row, "").replace("end_header", "{elements}end_header")
  text.bytes.replace("é", [0xe9]).replace("è", [0xe8])
}

test "names that aren't UTF-8 are written back, and aren't taken for each other" with scenarios {
  (properties, values, elements) = each(
    ("short ép", "5", ""),
    ("short ép, short èp", "5 6", ""),
    ("short p", "5", "element é 0\nelement è 0\n"),
  )

  (own, row) = ("{aimed}, {properties}", "1 1 0 0 0 1 {values}")
  simplified = latin1_vertex(own, row, elements)
  finished = latin1_vertex("{own}, {rgba}, {one_bone}", "{row} 100 50 50 255 7 255 0", elements)

  with_tool(() => {
    expect transfer_with(painted_corners, simplified, "--max-bones 1").exit_code == 0
    expect scenarios.read_file_bytes("out.ply") == finished
  })
}

// This doesn't go by the plain version, which could have the same idea of what to replace.
test "whatever the original doesn't supply comes out as it went in" (seed: u32) with scenarios {
  var rng = random.new(seed)
  scene = scenes.generate(edit rng, 2)
  supplied = samples.parse(scene.original)
    .element("vertex").columns
    .map(column => column.name)
    .filter(name => name is "red" | "green" | "blue" | "alpha")

  with_tool(() => {
    options = "--exclude 5 --exclude 7 --max-distance 1e30"
    expect transfer_with(scene.original, scene.simplified, options).exit_code == 0
    before = samples.parse(scene.simplified)
    after = samples.parse(scenarios.read_file_bytes("out.ply") else panic("it wasn't written"))
    expect after.elements.map(each => each.name) == before.elements.map(each => each.name)
    for at, element in before.elements {
      for column in element.columns {
        is_old_detail = column.name is "bone12" | "weight0" | "inspect"
        if is_old_detail or supplied.has(column.name) { continue }
        expect after.elements[at].columns.filter(each => each.name == column.name) == [column]
      }
    }
  })
}
