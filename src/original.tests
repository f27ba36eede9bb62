import io
import random
import sim
import system
import ./detail { Detail }
import ./draw
import ./samples { placed }
import ./search { Hit }
import ./triangle { Spot }

const slot = "int bone0, float weight0"

// The weights are on three different scales. The last vertex is a prop's, and has none.
fn sample() -> Text {
  samples.text(
    "{samples.colored}, {slot}, int bone1, float weight1",
    "0 0 0 200 0 0 4 1 -1 0, 1 0 0 0 100 0 5 51 4 204, 0 1 0 0 0 40 6 3 6 3, 0 0 1 0 0 0 0 0 0 0",
    "0 1 2: 0, 0 1 3: 7",
    samples.material,
  )
}

const middle = Hit {
  facet: Facet { corners: [0, 1, 2] },
  spot: Spot { b_share: 0.25, c_share: 0.25, distance_squared: 0.0 },
}

fn original_of(text: Str, excluded: [Int]) -> Original {
  Original.read(Source.of(text.bytes), excluded)
}

fn detail_in_middle(text: Str, excluded: [Int]) -> Detail {
  original_of(text, excluded).stored.palette(RowSet.of_bits([0b111])).details([middle])[0]
}

test "the corners are blended, whatever scale each one's weights are on" {
  detail = detail_in_middle(sample(), [7])
  expect detail.rounded_color() == [100, 25, 10, 255]
  expect detail.influences.map(each => (each.bone, each.share)) == [(4, 0.7), (5, 0.05), (6, 0.25)]
}

fn triangles_in(tree: Tree) -> List<Corners> { facets_in(tree).map(facet => facet.corners) }

fn facets_in(tree: Tree) -> List<Facet> {
  var found = Set<Facet>()
  for twig in tree.twigs {
    for leaf in twig.leaves {
      for lane in 0..16 {
        found.add(tree.page(leaf).facet(leaf % leaves.page_leaves, lane))
      }
    }
  }

  found.keys().sorted_by(facet => (facet.corners, facet.part))
}

test "faces are excluded by their material" {
  original = original_of(sample(), [7])
  shape = original.shape
  expect triangles_in(shape.allowed) == [[0, 1, 2]] and triangles_in(shape.excluded) == [[0, 1, 3]]
}

// The faces come in runs of one material, so a block may have any of the excluded ones, or none.
// Scattered vertices make most of the triangles strays, which take another way into the tree.
test "each tree has just its own faces, however the file is cut into blocks" (seed: u32) {
  var rng = random.new(seed)
  spread = draw.pick(edit rng, [0.0, 500.0])
  var materials: List<Int> = [0], vertex_rows = "", face_rows = ""
  for _ in 0..rng.between(1, 8) { materials.grow_by(rng.between(1, 40), rng.below(5)) }
  to_exclude = Set.of(materials).keys().filter(material => material != 0 and rng.chance(0.7))

  // A face's part is its material, or else every face's is 0.
  has_parts = rng.chance(0.5)
  var allowed = List<Facet>(), excluded = List<Facet>()
  for at, material in materials {
    (x, a) = (spread * rng.float(), u32(4 * at))
    vertex_rows.add("{x} 0 0 0 1, {x + 1.0} 0 0 0 1, {x + 1.0} 1 0 0 1, {x} 1 0 0 1,")
    edit side = if to_exclude.has(material) { excluded } else { allowed }
    part = if has_parts { Part(material) } else { 0 }
    side.push(Facet { corners: [a, a + 1, a + 2], part })
    is_quad = rng.chance(0.2)
    if is_quad { side.push(Facet { corners: [a, a + 2, a + 3], part }) }
    face_rows.add("{a} {a + 1} {a + 2}{if is_quad { " {a + 3}" } else { "" }}: {material},")
  }

  file = samples.text("{placed}, {slot}", vertex_rows, face_rows, samples.material)
  part_name: Name? = if has_parts { copy "material_index".bytes } else { none }
  original = Original.read(Source.of(file.bytes, 1 << rng.between(3, 12)), to_exclude, part_name)
  expect facets_in(original.shape.allowed) == allowed
  expect facets_in(original.shape.excluded) == excluded
  if has_parts {
    expect original.parts.members.map(part => Int(part)) == Set.of(materials).keys().sorted()
  }
}

// The second face has no area.
fn parts_read(property: Str, value: Str) -> Text {
  corners = "0 0 0 1 1, 1 0 0 1 1, 0 1 0 1 1"
  file = samples.text("{placed}, {slot}", corners, "0 1 2: 1, 0 1 1: {value}", property)
  original = Original.read(Source.of(file.bytes), [], copy "limb".bytes) catch Invalid(e) {
    return e.message
  }

  "{original.parts.members}"
}

const not_a_part = "face 1: limb has to be a whole number from 0 to 65535"

test parts_read {
  "uchar limb", "255"           => "[1, 255]"
  "uint limb", "65535"          => "[1, 65535]"
  "float limb", "-0"            => "[0, 1]"
  "double limb", "4e2"          => "[1, 400]"
  "int limb", "65536"           => not_a_part
  "char limb", "-1"             => not_a_part
  "float limb", "2.5"           => not_a_part
  "double limb", "2.0000000001" => not_a_part
  "float limb", "nan"           => not_a_part
  "float limb", "inf"           => not_a_part
  "uchar leg", "2"              => "there's no face property limb"
}

// One triangle, whose corners all have the same detail.
fn triangle_with(properties: Str, detail: Str) -> Text {
  samples.text("{placed}, {properties}", "0 0 0 {detail}, 1 0 0 {detail}, 0 1 0 {detail}", "0 1 2")
}

test "colors may be floats or 16 bits, and alpha is carried" {
  (kind, full, fifth) = each(("float", "1", "0.2"), ("ushort", "65535", "13107"))
  text = triangle_with("{kind} red green blue alpha, {slot}", "{full} 0 {fifth} {fifth} 0 1")
  detail = detail_in_middle(text, [])
  expect detail.rounded_color() == [255, 0, 51, 51]
}

test "the highest bone that each kind can name is carried" {
  (kind, bone) = each(
    ("uchar", 255),
    ("short", 32_767),
    ("ushort", 65_535),
    ("int", 65_535),
    ("uint", 65_535),
    ("float", 65_535),
  )
  text = triangle_with("{kind} bone0, float weight0", "{bone} 1")
  detail = detail_in_middle(text, [])
  expect detail.influences.map(each => Int(each.bone)) == [bone]
}

fn problem_with(text: Str, by: Str, excluded: [Int]) -> Text {
  _ = original_of(sample().replace(text, by), excluded) catch Invalid(e) { return e.message }
  "none"
}

test problem_with {
  "ply", "ply", []               => "vertex 3 has no bone weights"
  "ply", "ply", [7, 8]           => "no face has material 8"
  "ply", "ply", [7, 0]           => "there are no faces left to transfer from"
  "3 0 1 2", "3 0 1 1", [7]      => "there are no faces left to transfer from"
  "material_index", "group", [7] => "there's no face property material_index"
  "green", "lime", [7]           => "there's no vertex property green"
  "uchar red", "float red", [7]  => "vertex 0 has a color that's out of range"
  "bone1", "bone2", [7]          => "there's no vertex property bone1"
  "weight", "mass", [7]          => "there's no vertex property weight0"
  "5 51", "5 -51", [7]           => "vertex 1 has a negative or unusable weight"
  "5 51", "5 nan", [7]           => "vertex 1 has a negative or unusable weight"
  "5 51", "5 inf", [7]           => "vertex 1 has a negative or unusable weight"
  "5 51", "65536 51", [7]        => "vertex 1 has a bone that isn't from 0 to 65535"
  "5 51", "65535 51", [7]        => "none"
}

// Each fault is some text, what replaces it, and the message. They pile up, and each outranks
// those before it. Only the first face has area.
test "of several faults, the same one is reported however the file is cut into blocks" {
  var file = samples.text(
    "{placed}, {slot}",
    "0 0 0 1 1, 1 0 0 1 1, 0 1 0 1 1, 0 0 5 1 1",
    "0 1 2: 0 1, 0 3 3: 7 2, 3 3 0: 7 3",
    "{samples.material}, int limb",
  )

  block_size = each(1, 1 << 20)
  for (good, bad, message) in [
    ("\n0 0 0 1 1", "\n0 0 0 1 0", "vertex 0 has no bone weights"),
    ("weight0", "mass0", "there's no vertex property weight0"),
    ("3 0 1 2 ", "3 0 1 1 ", "there are no faces left to transfer from"),
    (" 7 ", " 0 ", "no face has material 7"),
    (" 0 2\n", " 0 -2\n", not_a_part),
    ("3 3 3 0 ", "3 3 3 9 ", "face 2 uses vertex 9, which doesn't exist"),
    ("0 0 5 ", "0 0 nan ", "vertex 3: x, y, z have to be finite 32-bit floats"),
    ("int limb", "int leg", "there's no face property limb"),
    (" 0 3\n", " 0 3\nmore\n", "there's more data than the header declares"),
  ] {
    file = file.replace(good, bad)
    _ = Original.read(Source.of(file.bytes, block_size), [7], copy "limb".bytes) catch Invalid(e) {
      expect e.message == message
      continue
    }

    panic("it wasn't refused")
  }
}

test "a bone that's stored as a float has to be whole" {
  text = sample().replace("int bone", "float bone").replace("5 51", "5.5 51")
  expect original_of(text, [7]) fails Invalid {
    message: "vertex 1 has a bone that isn't from 0 to 65535",
  }
}

test "a large file that changes between its two readings is refused" {
  with Fs, Disk, FileInfo, FileControl = system.FakeDisk.new() {
    path: Path = "original.ply"
    padding = "\n".repeat(1 << 19)
    io.save(path, "{sample()}{padding}".bytes)
    original = Original.read(Source.open(path), [7])
    expect original.stored.palette(RowSet.of_bits([0b111])).details([middle])
      == [detail_in_middle(sample(), [7])]

    // It's the same size, and still valid.
    sim.sleep(1s)
    file = io.open_to_write(path)
    file.write_at(0, "{sample().replace("200", "100")}".bytes)
    file.close()
    _ = original.stored.palette(RowSet.of_bits([0b111])) catch e {
      expect e.reason is :changed
      return
    }

    panic("the old shape was given the new colors")
  }
}
