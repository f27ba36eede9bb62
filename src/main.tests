// These tests run the real main on a simulated machine.
import random
import server/scenarios { CommandResult, check_all_or_nothing, read_file, run_command, write_file }
import ./plain/command as plain
import ./plain/parts as plain_parts
import ./plain/transfer as plain_transfer
import ./samples { aimed, colored, material, placed, skinned }
import ./scenes { Scene }

const arm: [u8] = embed "../examples/arm.ply"
const simple_arm: [u8] = embed "../examples/arm_simple.ply"
const command = "arm.ply simple.ply -o out.ply --report list.csv"
const csv_header = "place,vertex,x,y,z,origin,doubt,lost_percent,seam\n"

fn with_tool(scene: fn()) {
  files: [(Str, [u8])] = [("arm.ply", arm), ("simple.ply", simple_arm)]
  scenarios.run(main, autostart: false, files: files, scene)
}

fn written(path: Str) -> Text { read_file(path) else panic("{path} wasn't written") }

fn refusal(exit_code: u8, message: Str) -> CommandResult {
  CommandResult { exit_code, stderr: "mesh-transfer: {message}\n" }
}

test "the arm gets its detail, and the vertex that sticks out is listed" with scenarios {
  with_tool(() => {
    expect run_command("{command} --exclude 1")
      == CommandResult { stdout: "15 direct, 1 filled in, 1 place to inspect\n" }
    expect written("list.csv") == "{csv_header}1,6,4.5,-1.5,-1.5,filled,too_far,0.0,no\n"

    // Halfway from 25% to 50% of bone 2 is 95.6 of 255, and the sleeve is fading into the skin.
    expect written("out.ply").contains("\n4.5 1 1 0.45 0 135 130 175 255 1 159 2 96 0 0 0 0 0\n")
    expect written("out.ply").contains("\n7 1 1.1 0.7 0 230 180 150 255 2 223 1 32 0 0 0 0 0\n")
    expect written("out.ply").ends_with("\n4 11 8 12 15\n")
  })
}

test "the shield takes the vertices that touch it, unless it's excluded" with scenarios {
  with_tool(() => {
    expect run_command(command).exit_code == 0
    expect written("out.ply").contains("\n7 1 1.1 0.7 0 90 90 90 255 9 255 0 0 0 0 0 0 0\n")
  })
}

test "each limit takes effect" with scenarios {
  with_tool(() => {
    expect run_command("{command} --exclude 1 --max-distance 1").stdout
      == "16 direct, 0 filled in, 0 places to inspect\n"
    expect written("list.csv") == csv_header

    expect run_command("{command} --exclude 1 --max-bones 1").exit_code == 0
    expect written("out.ply").contains("\n4.5 1 1 0.45 0 135 130 175 255 1 255 4\n")
    expect written("list.csv").contains("\n1,4,4.5,1,1,direct,,37.5,no\n")

    // Each vertex is on a corner of the square arm, about 45 degrees from both sides.
    expect run_command("{command} --max-angle 20 --max-distance 0.5") == refusal(
      1,
      "no vertex is within 0.5 of a compatible surface. "
        + "Do the meshes have the same pose, scale and winding?",
    )
  })
}

test "a finished mesh can go through again, and comes out the same" with scenarios {
  with_tool(() => {
    expect run_command(command).exit_code == 0
    expect run_command("arm.ply out.ply -o again.ply --report list.csv").exit_code == 0
    expect written("again.ply") == written("out.ply")
  })
}

test "bad input is refused, and nothing is written" with scenarios {
  with_tool(() => {
    write_file("notes.txt", "hello")
    outputs = "-o out.ply --report list.csv"
    expect run_command("arm.ply x {outputs}") == refusal(2, "\"x\": no such file or folder")
    expect run_command("arm.ply notes.txt {outputs}")
      == refusal(2, "notes.txt: it isn't a PLY file")
    expect run_command("simple.ply arm.ply {outputs}")
      == refusal(2, "simple.ply: there's no vertex property bone0")
    write_file("flat.ply", simple_arm.replace("float z", "float w"))
    expect run_command("arm.ply flat.ply {outputs}")
      == refusal(2, "flat.ply: there's no vertex property z")
    expect run_command("{command} --exclude 4") == refusal(2, "arm.ply: no face has material 4")
    for option in ["bones 0", "bones 9", "angle 0", "angle 91", "distance 0", "distance nan"] {
      expect run_command("{command} --max-{option}").exit_code == 2
    }

    expect read_file("out.ply") is none and read_file("list.csv") is none
  })
}

test "an output never overwrites an input or the other output" with scenarios {
  with_tool(() => {
    for (out, report, message) in [
      ("./arm.ply", "list.csv", "./arm.ply would overwrite arm.ply"),
      ("simple.ply", "list.csv", "simple.ply would overwrite simple.ply"),
      ("out.ply", "arm.ply", "arm.ply would overwrite arm.ply"),
      ("out.ply", "./simple.ply", "./simple.ply would overwrite simple.ply"),
      ("out.ply", "out.ply", "out.ply would overwrite out.ply"),
      ("./both", "both", "./both would overwrite both"),
    ] {
      expect run_command("arm.ply simple.ply -o {out} --report {report}") == refusal(2, message)
    }

    expect written("arm.ply").bytes == arm and written("simple.ply").bytes == simple_arm
  })
}

test "there's no new mesh if its list can't be saved" with scenarios {
  with_tool(() => {
    expect run_command("arm.ply simple.ply -o out.ply --report nowhere/list.csv").exit_code == 3
    expect read_file("out.ply") is none
  })
}

// Runs on other meshes than the arms.
fn transfer_with(original: [u8], simplified: [u8], options: Str) -> CommandResult {
  write_file("old.ply", original)
  write_file("new.ply", simplified)
  run_command("old.ply new.ply -o out.ply --report list.csv {options}")
}

// The same for a run that has to succeed. Returns the line that sums it up.
fn summary_of(original: [u8], simplified: [u8], options: Str) -> Text {
  result = transfer_with(original, simplified, options)
  expect result.exit_code == 0
  result.stdout
}

// Properties that a finished mesh gains.
const rgba = "uchar red green blue alpha"
const one_bone = "ushort bone0, uchar weight0 inspect"
const two_bones = "ushort bone0, uchar weight0, ushort bone1, uchar weight1 inspect"

// The finished mesh has to be `simplified` with the properties in `added`, and nothing else
// changed. `values` has a row of them for each vertex.
fn check_finished(simplified: Str, added: Str, values: Str) {
  expect written("out.ply") == samples.extended(simplified, added, values)
}

const painted_corners = samples.text(
  "{colored}, ushort bone0, float weight0",
  "0 0 0 200 0 0 7 1, 4 0 0 0 200 0 7 1, 0 4 0 0 0 200 7 1",
  "0 1 2",
)

const masked =
  samples.text("{colored}, uchar alpha", "1 1 0 9 9 9 0, 2 1 0 9 9 9 128, 1 2 0 9 9 9 77", "0 1 2")

fn with_alphas(first: u8, second: u8, third: u8) -> Text {
  samples.text(
    "{colored}, uchar alpha, {one_bone}",
    "1 1 0 100 50 50 {first} 7 255 0, 2 1 0 50 100 50 {second} 7 255 0,"
      + "1 2 0 50 50 100 {third} 7 255 0",
    "0 1 2",
  )
}

test "the simplified mesh keeps its alpha if the original has none" with scenarios {
  with_tool(() => {
    expect summary_of(painted_corners, masked, "--max-bones 1").starts_with("3 direct")
    expect written("out.ply") == with_alphas(0, 128, 77)
  })
}

test "an alpha that's kept has its own type, follows blue, and isn't filled in" with scenarios {
  simplified = samples.text(
    "{placed}, float alpha s nx ny nz",
    "1 1 0 0.25 3 0 0 1, 3 1 0 1.5 4 0 0 1, 2 2 1 0.125 5 0 0 1",
    "0 1 2",
  )

  with_tool(() => {
    expect summary_of(painted_corners, simplified, "--max-bones 1").contains("1 filled in")
    expect written("out.ply") == samples.text(
      "{placed}, float s nx ny nz, uchar red green blue, float alpha, {one_bone}",
      "1 1 0 3 0 0 1 100 50 50 0.25 7 255 0, 3 1 0 4 0 0 1 0 150 50 1.5 7 255 0,"
        + "2 2 1 5 0 0 1 50 100 50 0.125 7 255 1",
      "0 1 2",
    )
  })
}

test "the original's alpha replaces the simplified mesh's" with scenarios {
  original = samples.text(
    "{colored}, uchar alpha, ushort bone0, float weight0",
    "0 0 0 200 0 0 40 7 1, 4 0 0 0 200 0 80 7 1, 0 4 0 0 0 200 120 7 1",
    "0 1 2",
  )

  with_tool(() => {
    expect summary_of(original, masked, "--max-bones 1").starts_with("3 direct")
    expect written("out.ply") == with_alphas(70, 80, 90)
  })
}

test "alpha is 255 if neither mesh has one" with scenarios {
  simplified = samples.text(colored, "1 1 0 9 9 9, 2 1 0 9 9 9, 1 2 0 9 9 9", "0 1 2")
  with_tool(() => {
    expect summary_of(painted_corners, simplified, "--max-bones 1").starts_with("3 direct")
    expect written("out.ply") == with_alphas(255, 255, 255)
  })
}

// A mesh of one vertex, with more `elements` after its faces. Its é and è aren't in UTF-8.
fn latin1_vertex(properties: Str, row: Str, elements: Str) -> List<u8> {
  text = samples.text(properties, row, "").replace("end_header", "{elements}end_header")
  text.bytes.replace("é", [0xe9]).replace("è", [0xe8])
}

test "names that aren't UTF-8 are written back, and aren't taken for each other" with scenarios {
  (properties, values, elements) = each(
    ("short ép", "5", ""),
    ("short ép, short èp", "5 6", ""),
    ("short p", "5", "element é 0\nelement è 0\n"),
  )

  (own, row) = ("{aimed}, {properties}", "1 1 0 0 0 1 {values}")
  simplified = latin1_vertex(own, row, elements)
  finished = latin1_vertex("{own}, {rgba}, {one_bone}", "{row} 100 50 50 255 7 255 0", elements)

  with_tool(() => {
    expect transfer_with(painted_corners, simplified, "--max-bones 1").exit_code == 0
    expect scenarios.read_file_bytes("out.ply") == finished
  })
}

// The original has a triangle for each material, a quarter above the one before, on bones 1, 2 and
// so on. All but the first are excluded, and the new vertices are over the last.
fn check_first_material_only(materials: [Int]) {
  var corners = "", faces = ""
  for at, number in materials {
    rest = "{0.25 * F64(at)} {at + 1} 1"
    corners.add("0 0 {rest}, 4 0 {rest}, 0 4 {rest},")
    faces.add("{3 * at} {3 * at + 1} {3 * at + 2}: {number},")
  }

  original = samples.text(skinned, corners, faces, "uint material_index")
  z = 0.25 * F64(materials.size)
  simplified = samples.text(placed, "1 1 {z}, 2 1 {z}, 1 2 {z}", "0 1 2")
  exclusions = materials[1..].map(number => "--exclude {number}").join(" ")
  with_tool(() => {
    options = "--max-bones 1 --max-distance {2.0 * z} {exclusions}"
    expect summary_of(original, simplified, options).starts_with("3 direct")
    check_finished(simplified, one_bone, "1 255 0, 1 255 0, 1 255 0")
  })
}

test "each material that's listed is excluded, and no other" with scenarios {
  check_first_material_only([44, 5, 6, 300])
}

// These pairs would each be one material in 16 bits, as a 32-bit float, and in 31 bits.
test "a material is excluded by its whole number" with scenarios {
  (allowed, excluded) = each((7, 65_543), (16_777_216, 16_777_217), (2_147_483_647, 4_294_967_295))
  check_first_material_only([allowed, excluded])
}

test "any number of materials can be excluded" (seed: u32) with scenarios {
  var rng = random.new(seed)
  drawn = List.filled_by(rng.between(1, 600), _ => 1 + rng.below(1 << rng.between(1, 31)))
  check_first_material_only([0] + drawn)
}

// The second and third normals are 59.5 and 60.3 degrees from the original's, or 59.999 and 60.001.
test "the default angle is 60 degrees" with scenarios {
  (inside, outside) = each((1.7, 1.75), (1.731_98, 1.732_12))
  simplified = samples.text(aimed, "1 1 0 0 0 1, 2 1 0 {inside} 0 1, 1 2 0 {outside} 0 1", "0 1 2")
  with_tool(() => {
    expect summary_of(painted_corners, simplified, "").starts_with("2 direct")
    expect written("list.csv") == "{csv_header}1,2,1,2,0,filled,faces_away,0.0,no\n"
  })
}

// The last normal is three thousandths of a degree past it.
test "a triangle at exactly the angle limit matches" with scenarios {
  original = samples.text(skinned, "0 0 0 1 1, 10 0 0 1 1, 0 10 0 1 1", "0 1 2")
  vertices = "1 1 0 0 0 1, 2 1 0 1 0 1, 2 2 0 0 -3 3, 3 2 0 3 4 5, 5 1 0 1.0001 0 1"
  with_tool(() => {
    expect transfer_with(original, samples.text(aimed, vertices, ""), "--max-angle 45").exit_code
      == 0
    expect written("list.csv") == "{csv_header}1,4,5,1,0,detached,faces_away,0.0,no\n"
  })
}

// The first two triangles lose 10 percent, the third 10.04 and the last 10.1.
test "a loss is only flagged if the report has it as over 10.0" with scenarios {
  var corners = ""
  for at, (kept, lost) in [(90.0, 10.0), (0.9, 0.1), (8996.0, 1004.0), (899.0, 101.0)] {
    (x, rest) = (20 * at, "0 1 {kept} 2 {lost}")
    corners.add("{x} 0 {rest}, {x + 10} 0 {rest}, {x} 10 {rest},")
  }

  properties = "{skinned}, ushort bone1, float weight1"
  original = samples.text(properties, corners, "0 1 2, 3 4 5, 6 7 8, 9 10 11")
  vertices =
    ["0 2", "1 1", "2 2", "3 1", "21 1", "41 1", "61 1"].map(spot => "{spot} 0 0 0 1,").join("")
  with_tool(() => {
    expect transfer_with(original, samples.text(aimed, vertices, ""), "--max-bones 1").exit_code
      == 0
    expect written("list.csv") == "{csv_header}1,6,61,1,0,direct,,10.1,no\n"
  })
}

// The first sliver is within only the limit that goes by its distance, and the second within only
// the one that goes by its length. The third is within both.
test "a sliver is a source unless it's within both limits" with scenarios {
  original = samples.text(
    skinned,
    "1000 0 0 1 1, 1000.25 0 0 1 1, 1000 0.00390625 0 1 1,"
      + "1000 1 0 2 1, 1004 1 0 2 1, 1000 1.015625 0 2 1,"
      + "1000 3 0 3 1, 1000.5 3 0 3 1, 1000 3.00390625 0 3 1",
    "0 1 2, 3 4 5, 6 7 8",
  )

  simplified = samples.text(aimed, "1000 0 0 0 0 1, 1000 1 0 0 0 1, 1000 3 0 0 0 1", "")
  with_tool(() => {
    options = "--max-bones 1 --max-distance 0.5"
    expect summary_of(original, simplified, options).starts_with("2 direct")
    check_finished(simplified, one_bone, "1 255 0, 2 255 0, 2 255 3")
  })
}

const legs: [u8] = embed "../examples/legs.ply"
const simple_legs: [u8] = embed "../examples/legs_simple.ply"

test "the corner that strays gets the other leg's bone, unless it keeps to its part"
    with scenarios {
  (options, bone) = each(("", 2), ("--parts limb --pair 5:2", 1))
  with_tool(() => {
    expect summary_of(legs, simple_legs, options) == "6 direct, 0 filled in, 0 places to inspect\n"
    expect written("out.ply").contains("\n0.08 7 0 {bone} 255 ")
  })
}

// The corners of a level triangle for each pair of a height and a bone.
fn layers(heights: [(F64, Int)]) -> Text {
  heights.map(((z, bone)) => "0 0 {z} {bone} 1, 8 0 {z} {bone} 1, 0 8 {z} {bone} 1,").join("")
}

const three_parts = samples.text(
  skinned,
  layers([(0.0, 10), (1.0, 20), (2.0, 30)]),
  "0 1 2: 1, 3 4 5: 2, 6 7 8: 3",
  "ushort part",
)

test "each part takes from its own number, though the other is nearer" with scenarios {
  original = samples.text(
    "{colored}, ushort bone0, float weight0",
    "0 0 0 200 0 0 10 1, 8 0 0 40 0 0 11 1, 0 8 0 200 0 0 10 1,"
      + "0 0 1 0 0 200 20 1, 8 0 1 0 0 40 21 1, 0 8 1 0 0 200 20 1",
    "0 1 2: 1, 3 4 5: 2",
    "uchar part",
  )

  simplified = samples.text(
    placed,
    "1 1 0.75, 2 1 0.75, 1 2 0.75, 1 1 0.25, 2 1 0.25, 1 2 0.25",
    "0 1 2: 1, 3 4 5: 2",
    "int part",
  )

  with_tool(() => {
    options = "--max-bones 2 --max-distance 2 --parts part"
    expect summary_of(original, simplified, options).starts_with("6 direct")
    check_finished(
      simplified,
      "{rgba}, {two_bones}",
      "180 0 0 255 10 223 11 32 0, 160 0 0 255 10 191 11 64 0, 180 0 0 255 10 223 11 32 0,"
        + "0 0 180 255 20 223 21 32 0, 0 0 160 255 20 191 21 64 0, 0 0 180 255 20 223 21 32 0",
    )
  })
}

test "a part that has pairs takes only from those" with scenarios {
  simplified = samples.text(
    aimed,
    "1 1 0.25 0 0 1, 2 1 0.75 0 0 1, 1 2 2 0 0 1,"
      + "3 1 0 0 0 1, 4 1 1 0 0 1, 3 2 2 0 0 1,"
      + "1 3 2 0 0 1, 2 3 2 0 0 1, 1 4 2 0 0 1",
    "0 1 2: 3, 3 4 5: 65535, 6 7 8: 1",
    "ushort part",
  )

  with_tool(() => {
    options = "--max-bones 1 --max-distance 3 --parts part "
      + "--pair 3:1 --pair 3:2 --pair 65535:any --pair 65535:1 --pair 3:1"
    expect summary_of(three_parts, simplified, options).starts_with("9 direct")
    check_finished(
      simplified,
      one_bone,
      "10 255 0, 20 255 0, 20 255 0," + "10 255 0, 20 255 0, 30 255 0," + "10 255 0,".repeat(3),
    )
  })
}

test "a vertex may take from what any face at its position does" with scenarios {
  simplified = samples.text(
    aimed,
    "1 1 1.75 0 0 1, 2 1 1.75 0 0 1, 1 2 1.75 0 0 1, 2 2 0.25 0 0 1,"
      + "1 2 1.75 0 0 1, 3 3 1.75 0 0 1, 4 1 1.75 0 0 1",
    "0 1 2: 1, 1 3 4: 2, 0 6 6: 1",
    "float part",
  )

  with_tool(() => {
    options = "--max-bones 1 --max-distance 3 --parts part"
    expect summary_of(three_parts, simplified, options).starts_with("7 direct")
    check_finished(
      simplified,
      one_bone,
      "10 255 0, 20 255 0, 20 255 0, 20 255 0, 20 255 0, 30 255 0, 10 255 0",
    )
  })
}

test "the report says when the closest surface is another part's" with scenarios {
  original = samples.text(
    skinned,
    layers([(0.0, 10), (8.0, 70), (12.0, 20), (16.0, 11), (24.0, 21), (32.0, 71)]),
    "0 1 2: 0 1, 3 4 5: 7 1, 6 7 8: 0 2, 9 11 10: 0 1, 12 14 13: 0 2, 15 16 17: 7 2",
    "uchar material_index, uchar group",
  )

  simplified = samples.text(
    aimed,
    "1.5 1.5 0 0 0 1, 2.5 1.5 8 0 0 1, 1.5 1.5 10 0 0 1, 2.5 1.5 12 0 0 1, 1.5 1.5 14 0 0 1,"
      + "2.5 1.5 16 0 0 1, 1.5 1.5 24 0 0 1, 2.5 1.5 32 0 0 1, 1.5 1.5 40 0 0 1",
    "0 1 2: 1, 1 2 3: 1, 2 3 4: 1, 3 4 5: 1, 4 5 6: 1, 5 6 7: 1, 6 7 8: 1",
    "uchar group",
  )

  with_tool(() => {
    expect summary_of(original, simplified, "--max-distance 3 --parts group --exclude 7")
      .contains("8 filled in")
    expect written("list.csv") == csv_header + """
      1,1,2.5,1.5,8,filled,excluded,0.0,no
      1,2,1.5,1.5,10,filled,excluded,0.0,no
      1,3,2.5,1.5,12,filled,other_part,0.0,no
      1,4,1.5,1.5,14,filled,other_part,0.0,no
      1,5,2.5,1.5,16,filled,faces_away,0.0,no
      1,6,1.5,1.5,24,filled,other_part,0.0,no
      1,7,2.5,1.5,32,filled,excluded,0.0,no
      1,8,1.5,1.5,40,filled,too_far,0.0,no

      """
  })
}

test "a part that's all excluded is there, and is filled in across its borders" with scenarios {
  original = samples.text(
    skinned,
    layers([(0.0, 10), (1.0, 20), (0.5, 70)]),
    "0 1 2: 1, 3 4 5: 2, 6 7 8: 7",
    material,
  )

  simplified = samples.text(
    placed,
    "2 1 0.5, 3 1 0.5, 2 2 0.5, 4 3 0.5, 4 4 0.5, 3 4 0.5, 2 3 0.5",
    "0 1 2: 1, 3 4 5: 2, 2 3 6: 7",
    material,
  )

  pair = each("", "--pair 7:7")
  with_tool(() => {
    options = "--max-bones 2 --max-distance 2 --parts material_index --exclude 7 {pair}"
    expect summary_of(original, simplified, options).contains("1 filled in")
    check_finished(
      simplified,
      two_bones,
      "10 255 0 0 0,".repeat(3) + "20 255 0 0 0,".repeat(3) + "10 170 20 85 1",
    )
  })
}

test "a loose piece follows what came from a part that it may take from" with scenarios {
  simplified = samples.text(
    placed,
    [0, 1, 10, 12, -10].map(z => "1 1 {z}, 2 1 {z}, 1 2 {z},").join(""),
    "0 1 2: 4, 3 4 5: 2, 6 7 8: 1, 9 10 11: 3, 12 13 14: 8",
    "ushort part",
  )

  with_tool(() => {
    options = "--max-bones 1 --max-distance 0.5 --parts part --pair 4:1 --pair 8:2"
    expect summary_of(three_parts, simplified, options).contains("9 filled in")
    each_face = ["10 255 0,", "20 255 0,", "10 255 3,", "20 255 3,", "20 255 3,"]
    check_finished(simplified, one_bone, each_face.map(row => row.repeat(3)).join(""))
  })
}

test "each side of a loose apron follows the leg that it hangs over" with scenarios {
  original = samples.text(
    skinned,
    "0 0 0 1 1, 4 0 0 1 1, 0 4 0 1 1, 10 0 0 2 1, 14 0 0 2 1, 10 4 0 2 1",
    "0 1 2: 1, 3 4 5: 2",
    material,
  )

  simplified = samples.text(
    placed,
    "0 0 0, 4 0 0, 0 4 0, 10 0 0, 14 0 0, 10 4 0, 0 0 1, 14 0 1, 10 4 1, 0 4 1, 7 0 1, 7 4 1",
    "0 1 2: 1, 3 4 5: 2, 6 10 11 9: 1, 10 7 8 11: 2",
    material,
  )

  with_tool(() => {
    options = "--max-bones 2 --parts material_index"
    expect transfer_with(original, simplified, options).exit_code == 0
    check_finished(
      simplified,
      two_bones,
      "1 255 0 0 0,".repeat(3)
        + "2 255 0 0 0,".repeat(3)
        + "1 255 0 0 3, 2 255 0 0 3, 2 255 0 0 3, 1 255 0 0 3, 1 255 0 0 3, 2 255 0 0 3",
    )
  })
}

test "each corner of a loose strap has the color, weights and loss of the nearest" with scenarios {
  original = samples.text(
    "{colored}, int bone0, float weight0, int bone1, float weight1, int bone2, float weight2",
    "0 0 0 200 0 0 1 48 2 32 3 20, 10 0 0 0 0 200 4 1 0 0 0 0,"
      + "10 2 0 0 100 200 4 4 5 1 0 0, 0 2 0 200 100 0 1 1 0 0 0 0",
    "0 1 2 3: 0",
    material,
  )

  vertices = "0 0 0, 10 0 0, 10 2 0, 0 2 0, 1 0 1, 9 0 1, 9 2 1, 1 2 1"
  simplified = samples.text(placed, vertices, "0 1 2 3: 0, 4 5 6 7: 0", material)
  with_tool(() => {
    expect transfer_with(original, simplified, "--max-bones 2").exit_code == 0
    check_finished(
      simplified,
      "{rgba}, {two_bones}",
      "200 0 0 255 1 153 2 102 4, 0 0 200 255 4 255 0 0 0,"
        + "0 100 200 255 4 204 5 51 0, 200 100 0 255 1 255 0 0 0,"
        + "200 0 0 255 1 153 2 102 7, 0 0 200 255 4 255 0 0 3,"
        + "0 100 200 255 4 204 5 51 3, 200 100 0 255 1 255 0 0 3",
    )

    expect written("list.csv").contains(",4,1,0,1,detached,too_far,20.0,no\n")
  })
}

// A square whose first half has the value 1.
fn halved_square(property: Str, second: Str) -> Text {
  samples.text(placed, "1 1 0, 2 1 0, 1 2 0, 2 2 0", "0 1 2: 1, 1 3 2: {second}", property)
}

test "parts that don't fit are refused by name, and nothing is written" with scenarios {
  (second, options, message) = each(
    ("412", "--parts part", "old.ply: no face has part 412, so it needs a --pair 412:OLD"),
    (
      "2",
      "--parts part --pair 2:1 --pair 2:413",
      "old.ply: no face has part 413, which --pair names",
    ),
    ("2", "--parts part --pair 3:any", "new.ply: no face has part 3, which --pair names"),
    ("2", "--pair 2:1", "--pair needs --parts"),
    ("2", "--parts part --pair 2", "--pair 2 isn't NEW:OLD or NEW:any, with parts from 0 to 65535"),
    ("2", "--parts limb", "old.ply: there's no face property limb"),
    ("2", "--parts vertex_indices", "old.ply: face property vertex_indices is a list"),
    ("65536", "--parts part", "new.ply: face 1: part has to be a whole number from 0 to 65535"),
  )

  with_tool(() => {
    expect transfer_with(three_parts, halved_square("int part", second), options)
      == refusal(2, message)
    expect read_file("out.ply") is none and read_file("list.csv") is none
  })
}

test "the simplified mesh needs the property too, and not as a list" with scenarios {
  with_tool(() => {
    expect transfer_with(three_parts, halved_square("int limb", "2"), "--parts part")
      == refusal(2, "new.ply: there's no face property part")
    listed = samples.text(placed, "1 1 0, 2 1 0, 1 2 0", "0 1 2: 1 1", "int part")
      .replace("int part", "list uchar int part")
    expect transfer_with(three_parts, listed, "--parts part")
      == refusal(2, "new.ply: face property part is a list")
  })
}

test "it exits with 1 if only other parts are in reach" with scenarios {
  with_tool(() => {
    options = "--max-distance 0.5 --parts part"
    expect transfer_with(
      three_parts,
      halved_square("int part", "1"),
      "{options} --pair 1:2",
    ).exit_code == 1
    expect transfer_with(three_parts, halved_square("int part", "1"), options).exit_code == 0
  })
}

// A red floor on bones 1 and 2, and a blue wall on bone 3 that has material 1.
const floor_and_wall = samples.text(
  "{colored}, int bone0, float weight0, int bone1, float weight1",
  "0 0 0 200 0 0 1 3 2 2, 8 0 0 200 0 0 1 3 2 2, 8 8 0 200 0 0 1 3 2 2, 0 8 0 200 0 0 1 3 2 2,"
    + "0 0 0 0 0 200 3 1 0 0, 0 8 0 0 0 200 3 1 0 0, 0 8 8 0 0 200 3 1 0 0, 0 0 8 0 0 200 3 1 0 0",
  "0 1 2 3: 0, 4 5 6 7: 1",
  material,
)

// The square of the distance to both is 3, whose root squares to less.
test "an excluded surface takes the blame from one that's as close and faces away" with scenarios {
  simplified = samples.text(aimed, "-1 -1 -1 0 0 -1, 4 1 0 0 0 1, 4 4 0 0 0 1", "0 1 2")
  with_tool(() => {
    expect transfer_with(floor_and_wall, simplified, "--max-distance 3 --exclude 1").exit_code == 0
    expect written("list.csv") == "{csv_header}1,0,-1,-1,-1,filled,excluded,0.0,no\n"
  })
}

// The square of the distance to the lower triangle is 2, whose root squares to one rounding more.
// The excluded one is farther by that much, or by two roundings.
test "without parts, a near tie is blamed as it always was" with scenarios {
  (height, doubt) = each((2e-8, "excluded"), (3e-8, "faces_away"))
  original = samples.text(skinned, layers([(0.0, 1), (height, 2)]), "0 1 2: 0, 3 4 5: 1", material)

  simplified = samples.text(aimed, "-1 -1 0 0 0 -1, 4 1 0 0 0 1, 4 4 0 0 0 1", "0 1 2")
  with_tool(() => {
    expect transfer_with(original, simplified, "--max-distance 3 --exclude 1").exit_code == 0
    expect written("list.csv") == "{csv_header}1,0,-1,-1,0,filled,{doubt},0.0,no\n"
  })
}

// Two triangles with a hard edge between them. The first faces the wall, and the second the floor,
// which is closer to the edge.
const hard_edge = "2 2 1 3 0 1, 2 6 1 3 0 1, 1 4 4 3 0 1, 2 2 1 1 0 3, 5 4 0 1 0 3, 2 6 1 1 0 3"

// The colors and weights of the floor and the wall.
const red = "200 0 0 255"
const blue = "0 0 200 255"
const on_floor = "1 153 2 102"
const on_wall = "3 255 0 0"

const closing = "--max-bones 2 --max-distance 3 --close-seams"

test "a seam stays open and is listed, unless it's asked to be closed" with scenarios {
  simplified = samples.text(aimed, hard_edge, "0 1 2, 3 4 5")
  with_tool(() => {
    expect transfer_with(floor_and_wall, simplified, "--max-distance 3").exit_code == 0
    expect written("list.csv") == csv_header + """
      1,0,2,2,1,direct,,0.0,yes
      1,1,2,6,1,direct,,0.0,yes
      1,3,2,2,1,direct,,0.0,yes
      1,5,2,6,1,direct,,0.0,yes

      """

    expect summary_of(floor_and_wall, simplified, "--max-distance 3 --close-seams")
      == "6 direct, 0 filled in, 0 places to inspect\n"
    expect written("list.csv") == csv_header
  })
}

test "a closed seam has its closest transfer's weights, and each side's own color" with scenarios {
  (faces, face_property, options) =
    each(("0 1 2, 3 4 5", "", ""), ("0 1 2: 1, 3 4 5: 0", material, "--parts material_index"))
  simplified = samples.text(aimed, hard_edge, faces, face_property)
  with_tool(() => {
    expect transfer_with(floor_and_wall, simplified, "{closing} {options}").exit_code == 0
    check_finished(
      simplified,
      "{rgba}, {two_bones}",
      "{blue} {on_floor} 0, {blue} {on_floor} 0, {blue} {on_wall} 0,"
        + "{red} {on_floor} 0, {red} {on_floor} 0, {red} {on_floor} 0",
    )
  })
}

test "of transfers that are as close, a seam takes the lowest numbered vertex's" with scenarios {
  vertices = "2 2 2 3 0 1, 2 6 2 1 0 3, 1 4 5 3 0 1, 2 2 2 1 0 3, 5 4 1 1 0 3, 2 6 2 3 0 1"
  simplified = samples.text(aimed, vertices, "0 5 2, 3 4 1")
  with_tool(() => {
    expect transfer_with(floor_and_wall, simplified, closing).exit_code == 0
    check_finished(
      simplified,
      "{rgba}, {two_bones}",
      "{blue} {on_wall} 0, {red} {on_floor} 0, {blue} {on_wall} 0,"
        + "{red} {on_wall} 0, {red} {on_floor} 0, {blue} {on_floor} 0",
    )
  })
}

test "vertices that are only near aren't a seam, and a filled one stays flagged" with scenarios {
  vertices = hard_edge.replace("2 6 1 3 0 1", "2 6.001 1 3 0 1") + ", 2 2 1 0 1 0"
  simplified = samples.text(aimed, vertices, "0 1 2, 3 4 5")
  with_tool(() => {
    expect transfer_with(floor_and_wall, simplified, closing).exit_code == 0
    check_finished(
      simplified,
      "{rgba}, {two_bones}",
      "{blue} {on_floor} 0, {blue} {on_wall} 0, {blue} {on_wall} 0,"
        + "{red} {on_floor} 0, {red} {on_floor} 0, {red} {on_floor} 0, {red} {on_floor} 1",
    )
  })
}

// Vertex 0 gains the floor's loss, and vertex 5 is rid of it.
test "what the bone limit dropped goes with the weights" with scenarios {
  vertices = "2 2 1 3 0 1, 1 6 2 3 0 1, 1 4 4 3 0 1, 2 2 1 1 0 3, 5 4 0 1 0 3, 1 6 2 1 0 3"
  simplified = samples.text(aimed, vertices, "0 1 2, 3 4 5")
  with_tool(() => {
    options = "--max-distance 3 --close-seams --max-bones 1"
    expect transfer_with(floor_and_wall, simplified, options).exit_code == 0
    expect written("list.csv") == csv_header + """
      1,0,2,2,1,direct,,40.0,no
      1,3,2,2,1,direct,,40.0,no
      1,4,5,4,0,direct,,40.0,no

      """
  })
}

// The second vertex matches the wall, and takes the floor's weights.
test "weights from a surface that's turned past a right angle are flagged as filled in"
    with scenarios {
  (normal, flags) = each(("1 0 0.001", 0), ("1 0 0", 0), ("1 0 -0.001", 1), ("1 0 -1", 1))
  angle = each("", "--max-angle 50")
  simplified = samples.text(aimed, "2 2 1 0 0 1, 2 2 1 {normal}", "")
  with_tool(() => {
    expect transfer_with(floor_and_wall, simplified, "{closing} {angle}").exit_code == 0
    check_finished(
      simplified,
      "{rgba}, {two_bones}",
      "{red} {on_floor} 0, {blue} {on_floor} {flags}",
    )
  })
}

// The two vertices' normals are 100 degrees apart, or 80.
test "it's the surface's side that counts, and not the other vertex's normal" with scenarios {
  (first, second, flags) = each(("-0.36 0 1", "1 0 0.18", 0), ("0.36 0 1", "1 0 -0.18", 1))
  simplified = samples.text(aimed, "2 2 1 {first}, 2 2 1 {second}", "")
  with_tool(() => {
    expect transfer_with(floor_and_wall, simplified, closing).exit_code == 0
    check_finished(
      simplified,
      "{rgba}, {two_bones}",
      "{red} {on_floor} 0, {blue} {on_floor} {flags}",
    )
  })
}

test "a sheet's two sides are closed, and the one whose weights change is listed" with scenarios {
  (back_bone, flags, listed) = each((2, 1, "1,0,1,1,0.75,filled,faces_away,0.0,no\n"), (1, 0, ""))
  original = samples.text(skinned, layers([(1.0, 1), (0.0, back_bone)]), "0 1 2, 3 5 4")
  simplified = samples.text(aimed, "1 1 0.75 0 0 -1, 1 1 0.75 0 0 1", "")
  with_tool(() => {
    options = "--max-bones 1 --max-distance 1 --close-seams"
    expect transfer_with(original, simplified, options).exit_code == 0
    expect written("list.csv") == csv_header + listed
    check_finished(simplified, one_bone, "1 255 {flags}, 1 255 0")
  })
}

// A slanted triangle on bone 1, and `second` at the same positions on bone 2, with material 1.
fn doubled(second: Str) -> Text {
  corners = "0 0 0 1 1, 4 0 1 1 1, 0 4 2 1 1, 0 0 0 2 1, 4 0 1 2 1, 0 4 2 2 1"
  samples.text(skinned, corners, "0 1 2: 0, {second}: 1", material)
}

// At each of two spots near that triangle, one vertex faces up and one down.
const both_ways = samples.text(aimed, "1 2 1 0 0 1, 1 2 1 0 0 -1, 1 1 0 0 0 1, 1 1 0 0 0 -1", "")

test "a cape's two sides tie, so each closed seam takes its first vertex's bone" with scenarios {
  with_tool(() => {
    options = "--max-bones 1 --max-distance 3 --close-seams"
    expect transfer_with(doubled("5 4 3"), both_ways, options).exit_code == 0
    check_finished(both_ways, one_bone, "1 255 0, 1 255 1, 1 255 0, 1 255 1")
  })
}

test "a cape's two sides tie, so the one that's excluded takes the blame" with scenarios {
  with_tool(() => {
    options = "--max-bones 1 --max-distance 3 --exclude 1"
    expect transfer_with(doubled("5 4 3"), both_ways, options).exit_code == 0
    expect written("list.csv")
      == "{csv_header}1,1,1,2,1,filled,excluded,0.0,no\n2,3,1,1,0,filled,excluded,0.0,no\n"
  })
}

test "a triangle ties with a copy that starts at another corner, and wins" with scenarios {
  with_tool(() => {
    options = "--max-bones 1 --max-distance 3"
    expect transfer_with(doubled("4 5 3"), both_ways, options).exit_code == 0
    check_finished(both_ways, one_bone, "1 255 0, 1 255 1, 1 255 0, 1 255 1")
  })
}

// A red face and a blue one meet at an edge. Rounding has left them just under 90 degrees apart.
test "each side of a turned square edge keeps its own color" with scenarios {
  original = samples.text(
    "{colored}, ushort bone0, float weight0",
    "0 0 0 200 0 0 1 1, 0 2 0 200 0 0 1 1, -1.73205 0 -1 200 0 0 1 1,"
      + "0 0 0 0 0 200 1 1, 1 0 -1.732 0 0 200 1 1, 0 2 0 0 0 200 1 1",
    "0 1 2, 3 4 5",
  )

  vertices = "0 0 0, 0 2 0, -1.73205 0 -1, 0 0 0, 1 0 -1.732, 0 2 0"
  simplified = samples.text(placed, vertices, "0 1 2, 3 4 5")
  with_tool(() => {
    expect transfer_with(original, simplified, "--max-bones 1").exit_code == 0
    values = "200 0 0 255 1 255 0,".repeat(3) + "0 0 200 255 1 255 0,".repeat(3)
    check_finished(simplified, "{rgba}, {one_bone}", values)
  })
}

// README.md gives this way to keep them apart. The lips' normals are 53 degrees from each other.
test "closed lips keep their own bones, with normals and a small enough angle" with scenarios {
  original = samples.text(
    skinned,
    "0 0 0 1 1, 4 0 0 1 1, 2 2 1 1 1, 4 0 0 2 1, 0 0 0 2 1, 2 -2 1 2 1",
    "0 1 2, 3 4 5",
  )

  simplified = samples.text(aimed, "0 0 0 0 -1 2, 0 0 0 0 1 2", "")
  with_tool(() => {
    expect transfer_with(original, simplified, "--max-bones 1 --max-angle 50").exit_code == 0
    check_finished(simplified, one_bone, "1 255 8, 2 255 8")
  })
}

test "the help gives --close-seams, which takes no value" with scenarios {
  with_tool(() => {
    expect run_command("--help").stdout.contains("\n  --close-seams  ")
    expect run_command("--close-seams {command}").exit_code == 0
  })
}

// The list is saved by itself, just before the mesh.
test "whatever fails, the mesh is the old one or the new one" with scenarios {
  with_tool(() => {
    write_file("out.ply", "old")
    check_all_or_nothing(command, ignored_files: ["list.csv"])
  })
}

fn compare_with_plain(
  scene: Scene,
  bones: BoneLimit,
  degrees: Degrees,
  part_name: Str? = none,
  distance: Distance? = none,
  closes_seams: Bool = false,
) {
  limits = plain_transfer.Limits { bones, distance, degrees }
  pairing = part_name.map(property => plain_parts.Pairing { property, pairs: scene.pairs })
  expected = plain.run(
    scene.original, scene.simplified, scenes.prop_materials, limits, pairing, closes_seams,
  )

  var options = "--max-bones {bones} --max-angle {degrees}"
  if distance is some(reach) { options.add(" --max-distance {reach}") }
  if closes_seams { options.add(" --close-seams") }
  if part_name is some(name) {
    options.add(" --parts {name}")
    for pair in scene.pairs {
      options.add(" --pair {pair.to}:{pair.from.map(part => "{part}") else "any"}")
    }
  }

  with_tool(() => {
    exclusions = scenes.prop_materials.map(number => "--exclude {number}").join(" ")
    result = transfer_with(scene.original, scene.simplified, "{exclusions} {options}")
    match expected {
      :written(mesh, report) => {
        expect result.exit_code == 0
        expect written("list.csv") == report
        expect scenarios.read_file_bytes("out.ply") == mesh
      }
      :bad_original(message) => expect result == refusal(2, logged("old.ply: {message}"))
      :bad_simplified(message) => expect result == refusal(2, logged("new.ply: {message}"))
      :nothing_matched => expect result.exit_code == 1
    }
  })
}

// A message can quote control characters from a damaged file, which the log escapes.
fn logged(message: Str) -> Text { "{system.unquoted_line(message)}" }

test "both outputs are the plain version's, byte for byte" (seed: u32, bones: BoneLimit)
    with scenarios {
  var rng = random.new(seed)
  scene = scenes.generate(edit rng, rng.between(2, 14))
  compare_with_plain(scene, bones, F64(rng.between(15, 90)))
}

test "a damaged file gets the plain version's answer or message" (seed: u32) with scenarios {
  var rng = random.new(seed)
  var scene = scenes.generate(edit rng, rng.between(2, 6))
  if rng.chance(0.7) { scenes.damage(edit rng, edit scene.original) }
  if rng.chance(0.4) { scenes.damage(edit rng, edit scene.simplified) }
  compare_with_plain(scene, 4, 60.0)
}

test "with parts, both outputs are the plain version's" (seed: u32, bones: BoneLimit)
    with scenarios {
  var rng = random.new(seed)
  scene = scenes.generate(edit rng, rng.between(2, 14))
  distance: Distance? = if rng.chance(0.3) { 1e30 } else { none }
  compare_with_plain(scene, bones, F64(rng.between(15, 90)), scenes.part_name, distance)
}

test "with parts, a damaged file gets the plain version's answer" (seed: u32) with scenarios {
  var rng = random.new(seed)
  var scene = scenes.generate(edit rng, rng.between(2, 6))
  if rng.chance(0.6) { scenes.damage(edit rng, edit scene.original) }
  if rng.chance(0.6) { scenes.damage(edit rng, edit scene.simplified) }
  compare_with_plain(scene, 4, 60.0, scenes.part_name)
}

// With no limit on the distance, both sides of a seam usually match, and often on different sheets.
test "with seams closed, both outputs are the plain version's" (seed: u32, bones: BoneLimit)
    with scenarios {
  var rng = random.new(seed)
  scene = scenes.generate(edit rng, rng.between(2, 14))
  part_name: Str? = if rng.chance(0.4) { scenes.part_name } else { none }
  distance: Distance? = if rng.chance(0.5) { 1e30 } else { none }
  compare_with_plain(scene, bones, F64(rng.between(15, 90)), part_name, distance, true)
}

// This doesn't go by the plain version, which could have the same idea of what to replace.
test "whatever the original doesn't supply comes out as it went in" (seed: u32) with scenarios {
  var rng = random.new(seed)
  scene = scenes.generate(edit rng, 2)
  supplied = samples.parse(scene.original)
    .element("vertex").columns
    .map(column => column.name)
    .filter(name => name is "red" | "green" | "blue" | "alpha")

  with_tool(() => {
    options = "--exclude 5 --exclude 7 --max-distance 1e30"
    expect transfer_with(scene.original, scene.simplified, options).exit_code == 0
    before = samples.parse(scene.simplified)
    after = samples.parse(scenarios.read_file_bytes("out.ply") else panic("it wasn't written"))
    expect after.elements.map(each => each.name) == before.elements.map(each => each.name)
    for at, element in before.elements {
      for column in element.columns {
        is_old_detail = column.name is "bone12" | "weight0" | "inspect"
        if is_old_detail or supplied.has(column.name) { continue }
        expect after.elements[at].columns.filter(each => each.name == column.name) == [column]
      }
    }
  })
}
