// Surfaces that are exactly as close to a vertex, or nearly so.
import server/scenarios
import /src/samples { aimed, material, skinned }
import ./originals { floor_and_wall, layers }
import ./tool { check_finished, csv_header, one_bone, transfer_with, with_tool, written }

// A slanted triangle on bone 1, and `second` at the same positions on bone 2, with material 1.
fn doubled(second: Str) -> Text {
  corners = "0 0 0 1 1, 4 0 1 1 1, 0 4 2 1 1, 0 0 0 2 1, 4 0 1 2 1, 0 4 2 2 1"
  samples.text(skinned, corners, "0 1 2: 0, {second}: 1", material)
}

// At each of two spots near that triangle, one vertex faces up and one down.
const both_ways = samples.text(aimed, "1 2 1 0 0 1, 1 2 1 0 0 -1, 1 1 0 0 0 1, 1 1 0 0 0 -1", "")

test "a cape's two sides tie, so each closed seam takes its first vertex's bone" with scenarios {
  with_tool(() => {
    options = "--max-bones 1 --max-distance 3 --close-seams"
    expect transfer_with(doubled("5 4 3"), both_ways, options).exit_code == 0
    check_finished(both_ways, one_bone, "1 255 0, 1 255 1, 1 255 0, 1 255 1")
  })
}

test "a cape's two sides tie, so the one that's excluded takes the blame" with scenarios {
  with_tool(() => {
    options = "--max-bones 1 --max-distance 3 --exclude 1"
    expect transfer_with(doubled("5 4 3"), both_ways, options).exit_code == 0
    expect written("list.csv")
      == "{csv_header}1,1,1,2,1,filled,excluded,0.0,no\n2,3,1,1,0,filled,excluded,0.0,no\n"
  })
}

test "a triangle ties with a copy that starts at another corner, and wins" with scenarios {
  with_tool(() => {
    options = "--max-bones 1 --max-distance 3"
    expect transfer_with(doubled("4 5 3"), both_ways, options).exit_code == 0
    check_finished(both_ways, one_bone, "1 255 0, 1 255 1, 1 255 0, 1 255 1")
  })
}

// The square of the distance to both is 3, whose root squares to less.
test "an excluded surface takes the blame from one that's as close and faces away" with scenarios {
  simplified = samples.text(aimed, "-1 -1 -1 0 0 -1, 4 1 0 0 0 1, 4 4 0 0 0 1", "0 1 2")
  with_tool(() => {
    expect transfer_with(floor_and_wall, simplified, "--max-distance 3 --exclude 1").exit_code == 0
    expect written("list.csv") == "{csv_header}1,0,-1,-1,-1,filled,excluded,0.0,no\n"
  })
}

// The square of the distance to the lower triangle is 2, whose root squares to one rounding more.
// The excluded one is farther by that much, or by two roundings.
test "an excluded surface that's one rounding farther is blamed, but only without parts"
    with scenarios {
  (height, parts, doubt) = each(
    (2e-8, "", "excluded"),
    (3e-8, "", "faces_away"),
    (2e-8, "--parts material_index", "faces_away"),
  )

  original = samples.text(skinned, layers([(0.0, 1), (height, 2)]), "0 1 2: 0, 3 4 5: 1", material)
  simplified = samples.text(aimed, "-1 -1 0 0 0 -1, 4 1 0 0 0 1, 3 3 0 0 0 1", "0 1 2: 0", material)
  with_tool(() => {
    expect transfer_with(original, simplified, "--max-distance 3 --exclude 1 {parts}").exit_code
      == 0
    expect written("list.csv") == "{csv_header}1,0,-1,-1,0,filled,{doubt},0.0,no\n"
  })
}
