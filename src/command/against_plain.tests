// Compares the whole command with the plain version, on generated meshes.
import random
import system
import server/scenarios
import /src/plain/command as plain
import /src/plain/parts as plain_parts
import /src/plain/transfer as plain_transfer
import /src/scenes { Scene }
import /src/skin { BoneLimit }
import /src/transfer { Degrees, Distance }
import ./tool { refusal, transfer_with, with_tool, written }

fn compare_with_plain(
  scene: Scene,
  bones: BoneLimit,
  degrees: Degrees,
  part_name: Str? = none,
  distance: Distance? = none,
  closes_seams: Bool = false,
) {
  limits = plain_transfer.Limits { bones, distance, degrees }
  pairing = part_name.map(property => plain_parts.Pairing { property, pairs: scene.pairs })
  expected = plain.run(
    scene.original, scene.simplified, scenes.prop_materials, limits, pairing, closes_seams,
  )

  var options = "--max-bones {bones} --max-angle {degrees}"
  if distance is some(reach) { options.add(" --max-distance {reach}") }
  if closes_seams { options.add(" --close-seams") }
  if part_name is some(name) {
    options.add(" --parts {name}")
    for pair in scene.pairs {
      options.add(" --pair {pair.to}:{pair.from.map(part => "{part}") else "any"}")
    }
  }

  with_tool(() => {
    exclusions = scenes.prop_materials.map(material => "--exclude {material}").join(" ")
    result = transfer_with(scene.original, scene.simplified, "{exclusions} {options}")
    match expected {
      :written(mesh, report) => {
        expect result.exit_code == 0
        expect written("list.csv") == report
        expect scenarios.read_file_bytes("out.ply") == mesh
      }
      :bad_original(message) => expect result == refusal(2, logged("old.ply: {message}"))
      :bad_simplified(message) => expect result == refusal(2, logged("new.ply: {message}"))
      :nothing_matched => expect result.exit_code == 1
    }
  })
}

// A message can quote control characters from a damaged file, which the log escapes.
fn logged(message: Str) -> Text { "{system.unquoted_line(message)}" }

test "both outputs are the plain version's, byte for byte" (seed: u32, bones: BoneLimit)
    with scenarios {
  var rng = random.new(seed)
  scene = scenes.generate(edit rng, rng.between(2, 14))
  compare_with_plain(scene, bones, F64(rng.between(15, 90)))
}

test "a damaged file gets the plain version's answer or message" (seed: u32) with scenarios {
  var rng = random.new(seed)
  var scene = scenes.generate(edit rng, rng.between(2, 6))
  if rng.chance(0.7) { scenes.damage(edit rng, edit scene.original) }
  if rng.chance(0.4) { scenes.damage(edit rng, edit scene.simplified) }
  compare_with_plain(scene, 4, 60.0)
}

test "with parts, both outputs are the plain version's" (seed: u32, bones: BoneLimit)
    with scenarios {
  var rng = random.new(seed)
  scene = scenes.generate(edit rng, rng.between(2, 14))
  distance: Distance? = if rng.chance(0.3) { 1e30 } else { none }
  compare_with_plain(scene, bones, F64(rng.between(15, 90)), scenes.part_name, distance)
}

test "with parts, a damaged file gets the plain version's answer" (seed: u32) with scenarios {
  var rng = random.new(seed)
  var scene = scenes.generate(edit rng, rng.between(2, 6))
  if rng.chance(0.6) { scenes.damage(edit rng, edit scene.original) }
  if rng.chance(0.6) { scenes.damage(edit rng, edit scene.simplified) }
  compare_with_plain(scene, 4, 60.0, scenes.part_name)
}

// With no limit on the distance, both sides of a seam usually match, and often on different sheets.
test "with seams closed, both outputs are the plain version's" (seed: u32, bones: BoneLimit)
    with scenarios {
  var rng = random.new(seed)
  scene = scenes.generate(edit rng, rng.between(2, 14))
  part_name: Str? = if rng.chance(0.4) { scenes.part_name } else { none }
  distance: Distance? = if rng.chance(0.5) { 1e30 } else { none }
  compare_with_plain(scene, bones, F64(rng.between(15, 90)), part_name, distance, true)
}
