// Vertices in one spot, with --close-seams and without it.
import server/scenarios
import /src/samples { aimed, colored, material, placed, skinned }
import ./originals { floor_and_wall, layers }
import ./tool {
  check_finished, csv_header, one_bone, rgba, summary_of, transfer_with, two_bones, with_tool,
  written,
}

// Two triangles with a hard edge between them. The first faces the wall, and the second the floor,
// which is closer to the edge.
const hard_edge = "2 2 1 3 0 1, 2 6 1 3 0 1, 1 4 4 3 0 1, 2 2 1 1 0 3, 5 4 0 1 0 3, 2 6 1 1 0 3"

// The colors and weights of the floor and the wall.
const red = "200 0 0 255"
const blue = "0 0 200 255"
const on_floor = "1 153 2 102"
const on_wall = "3 255 0 0"

const closing = "--max-bones 2 --max-distance 3 --close-seams"

test "a seam stays open and is listed, unless it's asked to be closed" with scenarios {
  simplified = samples.text(aimed, hard_edge, "0 1 2, 3 4 5")
  with_tool(() => {
    expect transfer_with(floor_and_wall, simplified, "--max-distance 3").exit_code == 0
    expect written("list.csv") == csv_header + """
      1,0,2,2,1,direct,,0.0,yes
      1,1,2,6,1,direct,,0.0,yes
      1,3,2,2,1,direct,,0.0,yes
      1,5,2,6,1,direct,,0.0,yes

      """

    expect summary_of(floor_and_wall, simplified, "--max-distance 3 --close-seams")
      == "6 direct, 0 filled in, 0 places to inspect\n"
    expect written("list.csv") == csv_header
  })
}

test "a closed seam has its closest transfer's weights, and each side's own color" with scenarios {
  (faces, face_property, options) =
    each(("0 1 2, 3 4 5", "", ""), ("0 1 2: 1, 3 4 5: 0", material, "--parts material_index"))
  simplified = samples.text(aimed, hard_edge, faces, face_property)
  with_tool(() => {
    expect transfer_with(floor_and_wall, simplified, "{closing} {options}").exit_code == 0
    check_finished(
      simplified,
      "{rgba}, {two_bones}",
      "{blue} {on_floor} 0, {blue} {on_floor} 0, {blue} {on_wall} 0,"
        + "{red} {on_floor} 0, {red} {on_floor} 0, {red} {on_floor} 0",
    )
  })
}

test "of transfers that are as close, a seam takes the lowest numbered vertex's" with scenarios {
  vertices = "2 2 2 3 0 1, 2 6 2 1 0 3, 1 4 5 3 0 1, 2 2 2 1 0 3, 5 4 1 1 0 3, 2 6 2 3 0 1"
  simplified = samples.text(aimed, vertices, "0 5 2, 3 4 1")
  with_tool(() => {
    expect transfer_with(floor_and_wall, simplified, closing).exit_code == 0
    check_finished(
      simplified,
      "{rgba}, {two_bones}",
      "{blue} {on_wall} 0, {red} {on_floor} 0, {blue} {on_wall} 0,"
        + "{red} {on_wall} 0, {red} {on_floor} 0, {blue} {on_floor} 0",
    )
  })
}

test "vertices that are only near aren't a seam, and a filled one stays flagged" with scenarios {
  vertices = hard_edge.replace("2 6 1 3 0 1", "2 6.001 1 3 0 1") + ", 2 2 1 0 1 0"
  simplified = samples.text(aimed, vertices, "0 1 2, 3 4 5")
  with_tool(() => {
    expect transfer_with(floor_and_wall, simplified, closing).exit_code == 0
    check_finished(
      simplified,
      "{rgba}, {two_bones}",
      "{blue} {on_floor} 0, {blue} {on_wall} 0, {blue} {on_wall} 0,"
        + "{red} {on_floor} 0, {red} {on_floor} 0, {red} {on_floor} 0, {red} {on_floor} 1",
    )
  })
}

// Vertex 0 gains the floor's loss, and vertex 5 is rid of it.
test "what the bone limit dropped goes with the weights" with scenarios {
  vertices = "2 2 1 3 0 1, 1 6 2 3 0 1, 1 4 4 3 0 1, 2 2 1 1 0 3, 5 4 0 1 0 3, 1 6 2 1 0 3"
  simplified = samples.text(aimed, vertices, "0 1 2, 3 4 5")
  with_tool(() => {
    options = "--max-distance 3 --close-seams --max-bones 1"
    expect transfer_with(floor_and_wall, simplified, options).exit_code == 0
    expect written("list.csv") == csv_header + """
      1,0,2,2,1,direct,,40.0,no
      1,3,2,2,1,direct,,40.0,no
      1,4,5,4,0,direct,,40.0,no

      """
  })
}

// The second vertex matches the wall, and takes the floor's weights.
test "weights from a surface that's turned past a right angle are flagged as filled in"
    with scenarios {
  (normal, flags) = each(("1 0 0.001", 0), ("1 0 0", 0), ("1 0 -0.001", 1), ("1 0 -1", 1))
  angle = each("", "--max-angle 50")
  simplified = samples.text(aimed, "2 2 1 0 0 1, 2 2 1 {normal}", "")
  with_tool(() => {
    expect transfer_with(floor_and_wall, simplified, "{closing} {angle}").exit_code == 0
    check_finished(
      simplified,
      "{rgba}, {two_bones}",
      "{red} {on_floor} 0, {blue} {on_floor} {flags}",
    )
  })
}

// The two vertices' normals are 100 degrees apart, or 80.
test "it's the surface's side that counts, and not the other vertex's normal" with scenarios {
  (first, second, flags) = each(("-0.36 0 1", "1 0 0.18", 0), ("0.36 0 1", "1 0 -0.18", 1))
  simplified = samples.text(aimed, "2 2 1 {first}, 2 2 1 {second}", "")
  with_tool(() => {
    expect transfer_with(floor_and_wall, simplified, closing).exit_code == 0
    check_finished(
      simplified,
      "{rgba}, {two_bones}",
      "{red} {on_floor} 0, {blue} {on_floor} {flags}",
    )
  })
}

test "a sheet's two sides are closed, and the one whose weights change is listed" with scenarios {
  (back_bone, flags, listed) = each((2, 1, "1,0,1,1,0.75,filled,faces_away,0.0,no\n"), (1, 0, ""))
  original = samples.text(skinned, layers([(1.0, 1), (0.0, back_bone)]), "0 1 2, 3 5 4")
  simplified = samples.text(aimed, "1 1 0.75 0 0 -1, 1 1 0.75 0 0 1", "")
  with_tool(() => {
    options = "--max-bones 1 --max-distance 1 --close-seams"
    expect transfer_with(original, simplified, options).exit_code == 0
    expect written("list.csv") == csv_header + listed
    check_finished(simplified, one_bone, "1 255 {flags}, 1 255 0")
  })
}

// A red face and a blue one meet at an edge. Rounding has left them just under 90 degrees apart.
test "each side of a turned square edge keeps its own color" with scenarios {
  original = samples.text(
    "{colored}, ushort bone0, float weight0",
    "0 0 0 200 0 0 1 1, 0 2 0 200 0 0 1 1, -1.73205 0 -1 200 0 0 1 1,"
      + "0 0 0 0 0 200 1 1, 1 0 -1.732 0 0 200 1 1, 0 2 0 0 0 200 1 1",
    "0 1 2, 3 4 5",
  )

  vertices = "0 0 0, 0 2 0, -1.73205 0 -1, 0 0 0, 1 0 -1.732, 0 2 0"
  simplified = samples.text(placed, vertices, "0 1 2, 3 4 5")
  with_tool(() => {
    expect transfer_with(original, simplified, "--max-bones 1").exit_code == 0
    values = "200 0 0 255 1 255 0,".repeat(3) + "0 0 200 255 1 255 0,".repeat(3)
    check_finished(simplified, "{rgba}, {one_bone}", values)
  })
}

// README.md gives this way to keep them apart. The lips' normals are 53 degrees from each other.
test "closed lips keep their own bones, with normals and a small enough angle" with scenarios {
  original = samples.text(
    skinned,
    "0 0 0 1 1, 4 0 0 1 1, 2 2 1 1 1, 4 0 0 2 1, 0 0 0 2 1, 2 -2 1 2 1",
    "0 1 2, 3 4 5",
  )

  simplified = samples.text(aimed, "0 0 0 0 -1 2, 0 0 0 0 1 2", "")
  with_tool(() => {
    expect transfer_with(original, simplified, "--max-bones 1 --max-angle 50").exit_code == 0
    check_finished(simplified, one_bone, "1 255 8, 2 255 8")
  })
}
