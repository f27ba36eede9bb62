import ./pairs { Pair }
import ./samples { material, placed }
import ./simplified { Simplified }

fn choices_of(vertices: Str, faces: Str, pairs: [Pair] = []) -> List<Text> {
  file = samples.blocks(samples.text(placed, vertices, faces, material), each(1, 1 << 20))
  simplified = Simplified.from_ply(file, Pairing.new("material_index", pairs))
  List.filled_by(simplified.size(), vertex => match simplified.choice(vertex) {
    :only(set) => set.members.map(part => "{part}").join(" ")
    :all => "all"
    :all_but(_) => panic("a vertex's choice is never that")
  })
}

const strip = "0 0 0, 1 0 0, 0 1 0, 1 1 0, 0 2 0"

test "a vertex on a border may take from both sides" {
  expect choices_of(strip, "0 1 3 2: 1, 2 3 4: 2") == ["1", "1", "1 2", "1 2", "2"]
}

test "so it may if the mesh is split there" {
  expect choices_of("{strip}, -0 1 0, 1 1 0", "0 1 3 2: 1, 5 6 4: 2")
    == ["1", "1", "1 2", "1 2", "2", "1 2", "1 2"]
}

test "a face with no area counts, and a vertex that's on no face's corner may take from all" {
  expect choices_of("{strip}, 1 0 0", "0 1 2: 1, 0 3 3: 2") == ["1 2", "1", "1", "2", "all", "1"]
  expect choices_of("0 0 0", "") == ["all"]
}

test "a border takes from all that its parts are paired with" {
  pairs = [Pair { to: 1, from: 7 }, Pair { to: 1, from: 8 }, Pair { to: 3, from: none }]
  expect choices_of(strip, "0 1 2: 1, 2 3 4: 2, 4 4 4: 3", pairs)
    == ["7 8", "7 8", "2 7 8", "2", "all"]
}
