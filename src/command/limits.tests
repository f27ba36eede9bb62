// Answers that are just inside or outside a limit.
import server/scenarios
import /src/samples { aimed, skinned }
import ./originals { one_triangle, painted_corners }
import ./tool {
  check_finished, csv_header, one_bone, summary_of, transfer_with, with_tool, written,
}

// The second and third normals are 59.5 and 60.3 degrees from the original's, or 59.999 and 60.001.
test "the default angle is 60 degrees" with scenarios {
  (inside, outside) = each((1.7, 1.75), (1.731_98, 1.732_12))
  simplified = samples.text(aimed, "1 1 0 0 0 1, 2 1 0 {inside} 0 1, 1 2 0 {outside} 0 1", "0 1 2")
  with_tool(() => {
    expect summary_of(painted_corners, simplified, "").starts_with("2 direct")
    expect written("list.csv") == "{csv_header}1,2,1,2,0,filled,faces_away,0.0,no\n"
  })
}

// The last normal is three thousandths of a degree past it.
test "a triangle at exactly the angle limit matches" with scenarios {
  vertices = "1 1 0 0 0 1, 2 1 0 1 0 1, 2 2 0 0 -3 3, 3 2 0 3 4 5, 5 1 0 1.0001 0 1"
  with_tool(() => {
    expect transfer_with(
      one_triangle,
      samples.text(aimed, vertices, ""),
      "--max-angle 45",
    ).exit_code == 0
    expect written("list.csv") == "{csv_header}1,4,5,1,0,detached,faces_away,0.0,no\n"
  })
}

// As a 32-bit float, 0.1 is a little more than the limit.
test "the distance limit has no allowance for rounding" with scenarios {
  simplified = samples.text(aimed, "1 1 0.09999999 0 0 1, 2 1 0.1 0 0 1, 1 2 0 0 0 1", "0 1 2")
  with_tool(() => {
    expect transfer_with(one_triangle, simplified, "--max-distance 0.1").exit_code == 0
    expect written("list.csv") == "{csv_header}1,1,2,1,0.1,filled,too_far,0.0,no\n"
  })
}

// The first two triangles lose 10 percent, the third 10.04 and the last 10.1.
test "a loss is only flagged if the report has it as over 10.0" with scenarios {
  var corners = ""
  for at, (kept, lost) in [(90.0, 10.0), (0.9, 0.1), (8996.0, 1004.0), (899.0, 101.0)] {
    (x, rest) = (20 * at, "0 1 {kept} 2 {lost}")
    corners.add("{x} 0 {rest}, {x + 10} 0 {rest}, {x} 10 {rest},")
  }

  properties = "{skinned}, ushort bone1, float weight1"
  original = samples.text(properties, corners, "0 1 2, 3 4 5, 6 7 8, 9 10 11")
  vertices =
    ["0 2", "1 1", "2 2", "3 1", "21 1", "41 1", "61 1"].map(spot => "{spot} 0 0 0 1,").join("")
  with_tool(() => {
    expect transfer_with(original, samples.text(aimed, vertices, ""), "--max-bones 1").exit_code
      == 0
    expect written("list.csv") == "{csv_header}1,6,61,1,0,direct,,10.1,no\n"
  })
}

// The first sliver is within only the limit that goes by its distance, and the second within only
// the one that goes by its length. The third is within both.
test "a sliver is a source unless it's within both limits" with scenarios {
  original = samples.text(
    skinned,
    "1000 0 0 1 1, 1000.25 0 0 1 1, 1000 0.00390625 0 1 1,"
      + "1000 1 0 2 1, 1004 1 0 2 1, 1000 1.015625 0 2 1,"
      + "1000 3 0 3 1, 1000.5 3 0 3 1, 1000 3.00390625 0 3 1",
    "0 1 2, 3 4 5, 6 7 8",
  )

  simplified = samples.text(aimed, "1000 0 0 0 0 1, 1000 1 0 0 0 1, 1000 3 0 0 0 1", "")
  with_tool(() => {
    options = "--max-bones 1 --max-distance 0.5"
    expect summary_of(original, simplified, options).starts_with("2 direct")
    check_finished(simplified, one_bone, "1 255 0, 2 255 0, 2 255 3")
  })
}
