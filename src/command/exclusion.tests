// Leaving out materials with --exclude.
import random
import server/scenarios
import /src/samples { placed, skinned }
import ./tool { check_finished, one_bone, summary_of, with_tool }

// The original has a triangle for each material, a quarter above the one before, on bones 1, 2 and
// so on. All but the first are excluded, and the new vertices are over the last.
fn check_first_material_only(materials: [Int]) {
  var corners = "", faces = ""
  for at, material in materials {
    rest = "{0.25 * F64(at)} {at + 1} 1"
    corners.add("0 0 {rest}, 4 0 {rest}, 0 4 {rest},")
    faces.add("{3 * at} {3 * at + 1} {3 * at + 2}: {material},")
  }

  original = samples.text(skinned, corners, faces, "uint material_index")
  z = 0.25 * F64(materials.size)
  simplified = samples.text(placed, "1 1 {z}, 2 1 {z}, 1 2 {z}", "0 1 2")
  exclusions = materials[1..].map(material => "--exclude {material}").join(" ")
  with_tool(() => {
    options = "--max-bones 1 --max-distance {2.0 * z} {exclusions}"
    expect summary_of(original, simplified, options).starts_with("3 direct")
    check_finished(simplified, one_bone, "1 255 0, 1 255 0, 1 255 0")
  })
}

test "each material that's listed is excluded, and no other" with scenarios {
  check_first_material_only([44, 5, 6, 300])
}

// These pairs would each be one material in 16 bits, as a 32-bit float, and in 31 bits.
test "a material is excluded by its whole number" with scenarios {
  (allowed, excluded) = each((7, 65_543), (16_777_216, 16_777_217), (2_147_483_647, 4_294_967_295))
  check_first_material_only([allowed, excluded])
}

test "any number of materials can be excluded" (seed: u32) with scenarios {
  var rng = random.new(seed)
  drawn = List.filled_by(rng.between(1, 600), _ => 1 + rng.below(1 << rng.between(1, 31)))
  check_first_material_only([0] + drawn)
}
