// Loose pieces, which match nowhere and follow the nearest vertices that did.
import server/scenarios
import /src/samples { colored, material, placed, skinned }
import ./originals { one_triangle, three_parts }
import ./tool {
  check_finished, csv_header, one_bone, rgba, summary_of, transfer_with, two_bones, with_tool,
  written,
}

test "a loose piece and a vertex in no face are listed, the larger place first" with scenarios {
  simplified =
    samples.text(placed, "1 1 0, 2 1 0, 1 2 0, 5 1 0, 1 1 5, 2 1 5, 1 2 5", "0 1 2, 4 5 6")
  with_tool(() => {
    expect transfer_with(one_triangle, simplified, "").exit_code == 0
    expect written("list.csv") == csv_header + """
      1,4,1,1,5,detached,too_far,0.0,no
      1,5,2,1,5,detached,too_far,0.0,no
      1,6,1,2,5,detached,too_far,0.0,no
      2,3,5,1,0,detached,no_normal,0.0,no

      """
  })
}

test "each side of a loose apron follows the leg that it hangs over" with scenarios {
  original = samples.text(
    skinned,
    "0 0 0 1 1, 4 0 0 1 1, 0 4 0 1 1, 10 0 0 2 1, 14 0 0 2 1, 10 4 0 2 1",
    "0 1 2: 1, 3 4 5: 2",
    material,
  )

  simplified = samples.text(
    placed,
    "0 0 0, 4 0 0, 0 4 0, 10 0 0, 14 0 0, 10 4 0, 0 0 1, 14 0 1, 10 4 1, 0 4 1, 7 0 1, 7 4 1",
    "0 1 2: 1, 3 4 5: 2, 6 10 11 9: 1, 10 7 8 11: 2",
    material,
  )

  with_tool(() => {
    options = "--max-bones 2 --parts material_index"
    expect transfer_with(original, simplified, options).exit_code == 0
    check_finished(
      simplified,
      two_bones,
      "1 255 0 0 0,".repeat(3)
        + "2 255 0 0 0,".repeat(3)
        + "1 255 0 0 3, 2 255 0 0 3, 2 255 0 0 3, 1 255 0 0 3, 1 255 0 0 3, 2 255 0 0 3",
    )
  })
}

test "each corner of a loose strap has the color, weights and loss of the nearest" with scenarios {
  original = samples.text(
    "{colored}, int bone0, float weight0, int bone1, float weight1, int bone2, float weight2",
    "0 0 0 200 0 0 1 48 2 32 3 20, 10 0 0 0 0 200 4 1 0 0 0 0,"
      + "10 2 0 0 100 200 4 4 5 1 0 0, 0 2 0 200 100 0 1 1 0 0 0 0",
    "0 1 2 3: 0",
    material,
  )

  vertices = "0 0 0, 10 0 0, 10 2 0, 0 2 0, 1 0 1, 9 0 1, 9 2 1, 1 2 1"
  simplified = samples.text(placed, vertices, "0 1 2 3: 0, 4 5 6 7: 0", material)
  with_tool(() => {
    expect transfer_with(original, simplified, "--max-bones 2").exit_code == 0
    check_finished(
      simplified,
      "{rgba}, {two_bones}",
      "200 0 0 255 1 153 2 102 4, 0 0 200 255 4 255 0 0 0,"
        + "0 100 200 255 4 204 5 51 0, 200 100 0 255 1 255 0 0 0,"
        + "200 0 0 255 1 153 2 102 7, 0 0 200 255 4 255 0 0 3,"
        + "0 100 200 255 4 204 5 51 3, 200 100 0 255 1 255 0 0 3",
    )

    expect written("list.csv").contains(",4,1,0,1,detached,too_far,20.0,no\n")
  })
}

test "a loose piece follows what came from a part that it may take from" with scenarios {
  simplified = samples.text(
    placed,
    [0, 1, 10, 12, -10].map(z => "1 1 {z}, 2 1 {z}, 1 2 {z},").join(""),
    "0 1 2: 4, 3 4 5: 2, 6 7 8: 1, 9 10 11: 3, 12 13 14: 8",
    "ushort part",
  )

  with_tool(() => {
    options = "--max-bones 1 --max-distance 0.5 --parts part --pair 4:1 --pair 8:2"
    expect summary_of(three_parts, simplified, options).contains("9 filled in")
    each_face = ["10 255 0,", "20 255 0,", "10 255 3,", "20 255 3,", "20 255 3,"]
    check_finished(simplified, one_bone, each_face.map(row => row.repeat(3)).join(""))
  })
}
