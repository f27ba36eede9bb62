import random
import vectors { vec3 }
import ./capes { Cape, Sheet }
import ./draw
import ./matching { Doubt }
import ./pairs { Pair, Pairing }
import ./parts { Part }
import ./plain/geometry as plain
import ./ply { Invalid }
import ./samples { aimed, material }
import ./scenes
import ./source { Source }
import ./triangle { Triangle, Vector }

const skinned = "{samples.placed}, int bone0, float weight0"
const painted = "{samples.colored}, int bone0, float weight0"

// With `has_parts`, a face's material is its part.
fn finished_from(
  original: Str,
  simplified: Str,
  distance: Distance?,
  bones: BoneLimit = 4,
  degrees: Degrees = 60.0,
  excluded: [Int] = [],
  has_parts: Bool = false,
  closes_seams: Bool = false,
  block_size: source.BlockSize = 1 << 20,
) -> List<Finished> {
  pairing: Pairing? = if has_parts { Pairing.new("material_index", []) } else { none }
  from = Original.read(Source.of(original.bytes, block_size), excluded, pairing?.property)
  to = Simplified.from_ply(samples.blocks(simplified), pairing)
  run(from, to, Limits { bones, distance, degrees }, closes_seams)
}

fn Finished.bones(self) -> List<Int> { @skin.weights().map(weight => Int(weight.bone)) }

fn words(vector: Vector) -> Text { "{vector.x} {vector.y} {vector.z}" }

// Three sheets over one another. The lowest faces up, and fades from bone 1 to bone 2. Above it are
// one on bone 8 that faces down, and one on bone 9 that faces up and has material 5.
const sheets = samples.text(
  painted,
  "0 0 0 0 0 0 1 1, 4 0 0 200 0 0 2 1, 4 4 0 200 0 0 2 1, 0 4 0 0 0 0 1 1,"
    + "0 0 1 0 99 0 8 1, 4 0 1 0 99 0 8 1, 4 4 1 0 99 0 8 1, 0 4 1 0 99 0 8 1,"
    + "0 0 2 0 0 99 9 1, 4 0 2 0 0 99 9 1, 4 4 2 0 0 99 9 1, 0 4 2 0 0 99 9 1",
  "0 1 2 3: 0, 7 6 5 4: 0, 8 9 10 11: 5",
  material,
)

fn onto(vertices: Str, faces: Str, distance: Distance?, bones: BoneLimit = 4) -> List<Text> {
  finished_from(sheets, samples.text(aimed, vertices, faces), distance, bones, excluded: [5])
    .map(vertex => {
      weights = vertex.skin.weights().map(each => "{each.bone}:{each.amount}").join(" ")
      "{vertex.origin} red {vertex.color[0]} {weights}"
    })
}

test "a vertex passes over nearer sheets that face away or are excluded" {
  expect onto("1 1 2 0 0 1", "", 3.0) == ["direct(2) red 50 1:191 2:64"]
  expect onto("1 1 0 0 0 -1", "", 3.0) == ["direct(1) red 0 8:255"]
  expect onto("1 1 2 0 0 1", "", 3.0, bones: 1) == ["direct(2) red 50 1:255"]
}

test "a doubtful vertex is filled from its neighbor, and says why" {
  for (vertex, doubt) in [
    ("1 1 9 0 0 1", "too_far"),
    ("1 1 1 0 0 1", "faces_away"),
    ("2 1 0 1 0 0.5", "faces_away"),
    ("1 1 2 0 0 1", "excluded"),
    ("2 1 0 0 0 0", "no_normal"),
  ] {
    expect onto("1 1 0 0 0 1, {vertex}", "0 1 1", 0.5)[1] == "filled({doubt}) red 50 1:191 2:64"
  }
}

test "a doubtful vertex copies its twin, so the seam between them can't open" {
  finished = onto("3 1 0 0 0 1, 1 1 0 0 0 -1, 1 1 0 0 0 1", "0 1 1", 0.5)
  expect finished[1..] == ["filled(faces_away) red 50 1:191 2:64", "direct(0) red 50 1:191 2:64"]
}

test "of two twins that are as close, it copies the first" {
  (up, down) = ("1 1 0.5 0 0 1", "1 1 0.5 0 0 -1")
  expect onto("{up}, {down}, 1 1 0.5 1 0 0", "", 0.5)[2].ends_with(" 1:191 2:64")
  expect onto("{down}, {up}, 1 1 0.5 1 0 0", "", 0.5)[2].ends_with(" 8:255")
}

test "a loose vertex takes after a direct one, and not the excluded sheet that it lies on" {
  expect onto("1 1 0 0 0 1, 1 1 2 0 0 1", "", 0.5)[1] == "detached(excluded) red 50 1:191 2:64"
}

test "a whole batch of vertices may have nothing to blend" {
  finished = onto("1 1 0 0 0 1," + "1 1 9 0 0 1,".repeat(2 * finish.batch_size), "", 0.5)
  expect finished[1..].all(vertex => vertex == "detached(too_far) red 50 1:191 2:64")
}

test "the default distance is 2% of the diagonal of what isn't excluded" {
  finished = onto("1 1 0.114 0 0 1, 1 1 0.116 0 0 1", "", none)
  expect finished[0].starts_with("direct") and finished[1].starts_with("detached(too_far)")
}

test "it fails if there's nothing to fill from" {
  expect onto(each("1 1 9 0 0 1", ""), "", 0.5) fails NothingMatched { .. }
}

// The original has a triangle on a bone of its own for each of `layers`, which are a height, a part
// and whether it faces up. Part 7 is excluded. Each new vertex faces up, and is in no face but one
// of its own part that has no area.
fn among_parts(
  layers: [(F64, Int, Bool)],
  vertices: [(Str, Int)],
  distance: Distance,
) -> List<Text> {
  var corners = "0 0 -99 0 1, 8 0 -99 0 1, 0 8 -99 0 1,", faces = "0 1 2: 7,"
  for at, (z, part, is_up) in layers {
    (a, rest) = (3 * at + 3, "{z} {at + 1} 1")
    corners.add("0 0 {rest}, 8 0 {rest}, 0 8 {rest},")
    faces.add(if is_up { "{a} {a + 1} {a + 2}: {part}," } else { "{a} {a + 2} {a + 1}: {part}," })
  }

  var rows = "", points = ""
  for at, (position, part) in vertices {
    rows.add("{position} 0 0 1,")
    points.add("{at} {at} {at}: {part},")
  }

  original = samples.text(skinned, corners, faces, material)
  simplified = samples.text(aimed, rows, points, material)
  finished_from(original, simplified, distance, bones: 1, excluded: [7], has_parts: true)
    .map(vertex => "{vertex.origin} {vertex.bones()[0]}")
}

test "a vertex passes over another part that's nearer" {
  expect among_parts([(0.0, 1, true), (1.0, 2, true)], [("1 1 1", 1), ("1 1 0", 2)], 2.0)
    == ["direct(1) 1", "direct(1) 2"]
}

test "a loose vertex follows its own part, and the nearest of any if none of those matched" {
  layers = [(0.0, 1, true), (4.0, 2, true), (-9.0, 3, true)]
  vertices = [("1 1 0", 1), ("1 1 4", 2), ("1 1 9", 1), ("1 1 10", 3)]
  expect among_parts(layers, vertices, 1.0)[2..] == ["detached(too_far) 1", "detached(too_far) 2"]
}

// The position at 0.75 may take from both parts, and did from the second.
test "a position counts for the part that its transfer came from, and not those that it's in" {
  vertices = [("1 1 0", 1), ("1 1 0.75", 1), ("1 1 0.75", 2), ("1 1 9", 1), ("1 1 -9", 2)]
  expect among_parts([(0.0, 1, true), (1.0, 2, true)], vertices, 1.0)[3..]
    == ["detached(too_far) 1", "detached(too_far) 2"]
}

// Part 3 is only there so that something matches.
fn doubt_among(layers: [(F64, Int, Bool)], position: Str) -> Text {
  among_parts(layers + [(50.0, 3, true)], [(position, 1), ("1 1 50", 3)], 3.0)[0].cut(' ').0
}

// Beside the corner, each square of a distance is 3, whose root doesn't square to 3 again.
test "doubt goes to the closest surface, and a tie to excluded, other_part and then faces_away" {
  position = each("1 1 0", "-1 -1 0")
  own = (1.0, 1, false)
  other = (1.0, 2, each(true, false))
  prop = (1.0, 7, true)
  expect doubt_among([own, other, prop], position) == "detached(excluded)"
  expect doubt_among([own, prop], position) == "detached(excluded)"
  expect doubt_among([other, prop], position) == "detached(excluded)"
  expect doubt_among([own, other], position) == "detached(other_part)"
  expect doubt_among([other, own], position) == "detached(other_part)"
  expect doubt_among([(0.999, 2, true), prop], position) == "detached(other_part)"
  expect doubt_among([(0.999, 1, false), other, prop], position) == "detached(faces_away)"
  expect doubt_among([own, (3.5, 2, true)], position) == "detached(faces_away)"
  expect doubt_among([(3.5, 2, true)], position) == "detached(too_far)"
}

// A small block has one prop or the other, and never both.
test "nothing comes from a prop at either end of the file, however it's cut into blocks" {
  original = samples.text(
    painted,
    "0 0 1 0 0 0 8 1, 4 0 1 0 0 0 8 1, 0 4 1 0 0 0 8 1,"
      + "0 0 0 0 0 0 1 1, 4 0 0 0 0 0 1 1, 0 4 0 0 0 0 1 1,"
      + "0 0 2 0 0 0 9 1, 4 0 2 0 0 0 9 1, 0 4 2 0 0 0 9 1",
    "0 1 2: 5," + "3 4 5: 0,".repeat(40) + "6 7 8: 6",
    material,
  )

  simplified = samples.text(aimed, "1 1 1 0 0 1, 1 1 2 0 0 1", "")
  block_size = each(1, 64, 1 << 20)
  finished = finished_from(original, simplified, 3.0, excluded: [5, 6], block_size: block_size)
  expect finished.map(vertex => vertex.origin) == [:direct(1.0), :direct(2.0)]
  expect finished.all(vertex => vertex.bones() == [1])
}

// Its corners are in line as they're written, but not quite once they're rounded.
test "a triangle with no area, in a sheet that faces away, isn't a source" {
  original = samples.text(
    skinned,
    "0 0 0 1 1, 4 0 0 1 1, 0 4 0 1 1," + "0.1 0.3 1 8 1, 0.2 0.6 1 8 1, 0.7 2.1 1 8 1, 2 0 1 8 1",
    "0 1 2, 3 4 6, 4 5 6, {each("3 5 4", "3 4 5")}",
  )

  simplified = samples.text(aimed, "0.2 0.6 1 0 0 1", "")
  expect finished_from(original, simplified, 3.0)[0].bones() == [1]
}

// The new vertices face the front, but each is right on a vertex of the back.
fn check_front_only(cape: Cape, front: Sheet, back: Sheet, degrees: Degrees) {
  original = samples.text(
    skinned,
    front.vertex_rows("1 1") + back.vertex_rows("2 1"),
    front.face_rows() + back.face_rows(front.points.size),
  )

  rows = back.vertex_rows(words(cape.up))
  for vertex in finished_from(original, samples.text(aimed, rows, ""), none, degrees: degrees) {
    expect vertex.origin is :direct(_)
    expect vertex.bones() == [1]
  }
}

test "nothing comes from the back of a cape, however it's turned and cut" (seed: u32) {
  var rng = random.new(seed)
  cape = Cape.any(edit rng)
  (front, back) = (cape.cut(edit rng), cape.back().cut(edit rng))
  check_front_only(cape, front, back, F64(rng.between(1, 90)))
}

test "nothing comes from the back of a cape that was saved with six digits" (seed: u32) {
  var rng = random.new(seed)
  cape = Cape.any(edit rng)
  (front, back) = (cape.cut(edit rng), cape.back().cut(edit rng))
  check_front_only(cape, front.to_six_digits(), back.to_six_digits(), 60.0)
}

// It doesn't go by the program's own `normal`.
fn Triangle.front(self) -> Vector { (@b - @a).cross(@c - @a) }

// Thirty triangles at random. Each one's number is its red and its strongest bone, so a vertex
// shows where it took from. Its material is that number modulo 3.
data Scatter { triangles: List<Triangle>, file: Text }

// With `varies`, each corner has a red of its own, and most have a weaker bone too.
fn Scatter.any(edit rng: random.Rng, varies: Bool = false) -> Scatter {
  var triangles = List<Triangle>(), corners = "", faces = ""
  for at in 0..30 {
    (a, b, c) = (draw.point(edit rng), draw.point(edit rng), draw.point(edit rng))
    triangles.push(Triangle { a, b, c })
    for corner in [a, b, c] {
      (red, weaker) = if varies { (rng.below(256), rng.below(4)) } else { (at, 0) }
      corners.add("{words(corner)} {red} 0 0 {at} 9 {30 + at} {weaker},")
    }

    faces.add("{3 * at} {3 * at + 1} {3 * at + 2}: {at % 3},")
  }

  file = samples.text("{painted}, int bone1, float weight1", corners, faces, material)
  Scatter { triangles, file }
}

// A vertex for each point and normal. The first of them are joined by a strip of `face_count`
// faces.
fn strip_of(vertices: [(Vector, Vector)], face_count: Size) -> Text {
  rows = vertices.map(((point, normal)) => "{words(point)} {words(normal)}")
  faces = List.filled_by(face_count, at => "{at} {at + 1} {at + 2}")
  samples.text(aimed, rows.join(","), faces.join(","))
}

// Every third triangle is excluded.
test "direct transfers match a plain search, and nothing else gets in" (
  seed: u32,
  bones: BoneLimit,
) {
  var rng = random.new(seed)
  Scatter { triangles, file } = Scatter.any(edit rng)
  var queries = List.filled_by(24, _ => (draw.point(edit rng), draw.point(edit rng)))
  degrees = 30.0 + 60.0 * rng.float()

  // At least this one matches.
  first = triangles[0]
  queries[0] = (((first.a + first.b + first.c) / 3.0).to_f32().to_f64(), first.front())

  closest = queries.map(((point, normal)) => {
    var best: (F64, Int)? = none
    for at, Triangle { a, b, c } in triangles {
      angle = plain.degrees_from(normal, a, b, c) else continue
      distance = plain.distance(point, a, b, c)
      is_facing = angle <= min(degrees + 0.0005, 89.999_99)  // NOTES.md gives both numbers.
      if at % 3 != 2 and is_facing and distance <= (best?.0 else 1.0) { best = (distance, at) }
    }

    best
  })

  matched_bones = closest.filter_map(best => best?.1)
  finished = finished_from(file, strip_of(queries, 18), 1.0, bones, degrees, excluded: [2])
  for at, vertex in finished {
    expect vertex.bones().all(bone => matched_bones.has(bone))
    if closest[at] is some((distance, bone)) {
      expect vertex.origin is :direct(found) and found.is_near(distance, 1e-6)
      expect vertex.bones() == [bone]
      expect vertex.color[0] == bone
    } else {
      expect vertex.origin is not :direct(_)
    }
  }
}

// The vertices are in a dozen spots and face every way.
test "closing seams leaves no crack, no other color and no unflagged bone from the other side" (
  seed: u32,
) {
  var rng = random.new(seed)
  Scatter { triangles, file } = Scatter.any(edit rng)
  spots = List.filled_by(12, _ => draw.point(edit rng))
  var queries = List.filled_by(40, _ => (draw.pick(edit rng, spots), draw.point(edit rng)))
  queries[0] = (triangles[0].a, triangles[0].front())  // At least this one matches.

  open = finished_from(file, strip_of(queries, 6), 0.7)
  closed = finished_from(file, strip_of(queries, 6), 0.7, closes_seams: true)
  for at, (point, normal) in queries {
    expect closed[at].color == open[at].color
    if open[at].origin is not :direct(_) { expect closed[at] == open[at] }
    if closed[at].origin is :direct(_) {
      expect closed[at].bones().all(bone => triangles[bone].front().dot(normal) >= 0.0)
    }

    twins = List.filled_by(queries.size, other => other).filter(other => queries[other].0 == point)
    expect twins.all(twin => closed[twin].skin == closed[at].skin)
    expect twins.any(twin => open[twin] == closed[twin])
  }
}

// The new vertices are in four strips that cross parts, and all but the first are out of reach.
// Some of them share a spot.
test "a loose vertex has just the detail of the position that it follows" (
  seed: u32,
  bones: BoneLimit,
  has_parts: Bool,
  closes_seams: Bool,
) {
  var rng = random.new(seed)
  Scatter { triangles, file } = Scatter.any(edit rng, varies: true)
  var points = List<Vector>(), rows = "", faces = "", touches = List<(Vector, Int)>()
  for at in 0..40 {
    point = (draw.point(edit rng) + vec3(0.0, 0.0, 20.0 * F64(at / 10))).to_f32().to_f64()
    points.push(
      if at == 0 { triangles[0].a } else if rng.chance(0.2) { points[at - 1] } else { point }
    )

    // At least the first one matches.
    normal = if at == 0 { triangles[0].front() } else { draw.point(edit rng) }
    rows.add("{words(points[at])} {words(normal)},")
    if at % 10 < 2 { continue }
    part = if at == 2 { 0 } else { rng.below(3) }
    faces.add("{at - 2} {at - 1} {at}: {part},")
    for corner in points[at - 2..] { touches.push((corner, part)) }
  }

  simplified = samples.text(aimed, rows, faces, material)
  finished =
    finished_from(file, simplified, 1.0, bones, has_parts: has_parts, closes_seams: closes_seams)

  // Each position's closest direct transfer.
  distances = finished.map(each => if each.origin is :direct(gap) { gap } else { F64.infinity() })
  ranked = List
    .filled_by(40, at => at)
    .filter(at => distances[at].is_finite())
    .sorted_by(at => distances[at])
  leaders = ranked.filter(at => ranked.first_where(other => points[other] == points[at]) == at)
  for at, vertex in finished {
    if vertex.origin is not :detached(_) { continue }
    leader = leaders.min_by(other => {
      part = finished[other].bones()[0] % 3
      (has_parts and not touches.has((points[at], part)), (points[other] - points[at]).length())
    }) else panic("one vertex matched")

    expect vertex == Finished { ..finished[leader], origin: vertex.origin }
  }
}

// A wavy sheet that's there twice, with each face starting at any corner. The first copy faces up,
// has bone 1 and material 1, and has the lower vertex in each spot. The second has bone 2 and
// material 2, and writes 0 as -0.
fn doubled_sheet(edit rng: random.Rng, second_faces_up: Bool) -> Text {
  (stride, offset) = if rng.chance(0.5) { (1, 25) } else { (2, 1) }
  var rows = List<Text>.filled(50, ""), faces = List<Text>()
  for at in 0..25 {
    rest = "{at / 5} {0.3 * rng.float()}"
    rows[at * stride] = "{at % 5} {rest} 1 1"
    rows[at * stride + offset] = "{if at % 5 == 0 { "-" } else { "" }}{at % 5} {rest} 2 1"
    if at % 5 == 4 or at >= 20 { continue }
    for face in [[at, at + 1, at + 6], [at, at + 6, at + 5]] {
      for layer in 0..2 {
        var corners = face.map(corner => "{corner * stride + layer * offset}")
        if layer == 1 and not second_faces_up { corners.reverse() }
        start = rng.below(3)
        faces.push("{(corners[start..] + corners[..start]).join(" ")}: {layer + 1}")
      }
    }
  }

  rng.shuffle(edit faces)
  samples.text(skinned, rows.join(","), faces.join(","), material)
}

// At each of 40 spots on the sheet, near it or past its rim, a vertex faces up and the next one
// down. They're all in part 1.
fn onto_doubled(
  edit rng: random.Rng,
  second_faces_up: Bool,
  excluded: [Int],
  has_parts: Bool,
  closes_seams: Bool = false,
) -> List<Finished> {
  var rows = "", points = ""
  for at in 0..40 {
    spot = "{6.0 * rng.float() - 1.0} {6.0 * rng.float() - 1.0} {rng.float() - 0.35}"
    rows.add("{spot} 0 0 1, {spot} 0 0 -1,")
    points.add("{2 * at} {2 * at} {2 * at}: 1,")
  }

  original = doubled_sheet(edit rng, second_faces_up)
  simplified = samples.text(aimed, rows, points, material)
  finished_from(
    original,
    simplified,
    3.0,
    excluded: excluded,
    has_parts: has_parts,
    closes_seams: closes_seams,
  )
}

test "every rule for ties holds on a doubled sheet, however its faces are listed" (seed: u32) {
  var rng = random.new(seed)
  for finished in [
    onto_doubled(edit rng, true, [], false),
    onto_doubled(edit rng, false, [], false, closes_seams: true),
  ] {
    expect finished.all(vertex => vertex.bones() == [1])
  }

  for second_faces_up in [false, true] {
    for (finished, doubt) in [
      (onto_doubled(edit rng, second_faces_up, [2], false), Doubt.excluded),
      (onto_doubled(edit rng, second_faces_up, [2], true), Doubt.excluded),
      (onto_doubled(edit rng, second_faces_up, [], true), Doubt.other_part),
    ] {
      expect finished.chunks(2).all(pair => pair[1].origin == :filled(doubt))
    }
  }
}

// Whether a vertex on a triangle's corner matches it, for each of `normals`.
fn matches_at(corners: [Vector], normals: [Vector], degrees: Degrees) -> List<Bool> {
  original = samples.text(skinned, corners.map(corner => "{words(corner)} 1 1").join(","), "0 1 2")

  // The first one always does.
  front = (corners[1] - corners[0]).cross(corners[2] - corners[0])
  simplified = strip_of(([front] + normals).map(normal => (corners[0], normal)), 0)
  finished = finished_from(original, simplified, 1.0, bones: 1, degrees: degrees)
  finished[1..].map(vertex => vertex.origin is :direct(_))
}

test "a triangle matches at any limit, and not a thousandth of a degree past it" (seed: u32) {
  var rng = random.new(seed)
  (a, up) = (draw.point(edit rng), draw.point(edit rng).normalize_or_zero())
  along = up.cross(draw.point(edit rng)).normalize_or_zero()
  for degrees in [F64(rng.between(1, 89)), 89.9 * (1.0 - rng.float()), 1e-9, 89.99] {
    normals = [degrees, degrees + 0.001].map(turn => {
      up * turn.to_radians().cos() + along * turn.to_radians().sin()
    })

    corners = [a, a + along * 4.0, a + up.cross(along) * 4.0]
    expect matches_at(corners, normals, degrees) == [true, false]
  }
}

// Whole numbers are stored exactly, so a normal that lies along a side is exactly edge-on.
test "at 90 degrees, a triangle that's edge-on or turned away doesn't match" (seed: u32) {
  var rng = random.new(seed)
  corners = List.filled_by(3, _ => draw.point(edit rng).map(x => (20.0 * x).round()))
  front = (corners[1] - corners[0]).cross(corners[2] - corners[0]).normalize() else return
  for at in 0..3 {
    side = corners[at] - corners[(at + 1) % 3]
    tilt = front * (side.length() * F64(0.001).to_radians())
    expect matches_at(corners, [side, -side, side - tilt, side + tilt], 90.0)
      == [false, false, false, true]
  }
}

type Outcome = finished(List<Finished>) | refused(Text) | nothing_matched

fn outcome(scene: scenes.Scene, block_size: source.BlockSize, has_parts: Bool) -> Outcome {
  given =
    scene.pairs.map(pair => Pair { to: Part(pair.to), from: pair.from.map(from => Part(from)) })
  pairing: Pairing? = if has_parts { Pairing.new(scenes.part_name.bytes, given) } else { none }
  from = Original.read(
    Source.of(scene.original, block_size),
    scenes.prop_materials,
    pairing?.property,
  ) catch Invalid(e) {
    return :refused(e.message)
  }

  to = Simplified.from_ply(samples.blocks(scene.simplified, block_size), pairing)
  finished = run(from, to, Limits {
    bones: 4,
    distance: none,
    degrees: 60.0,
  }) catch NothingMatched(_) {
    return :nothing_matched
  }

  :finished(finished)
}

// command/against_plain.tests checks the result from one block.
test "it makes no difference where the meshes are cut into blocks" (seed: u32) {
  var rng = random.new(seed)
  var scene = scenes.generate(edit rng, rng.between(2, 14))
  if rng.chance(0.4) { scenes.damage(edit rng, edit scene.original) }
  block_size = 1 + rng.below(1 << rng.between(5, 13))
  for has_parts in [false, true] {
    expect outcome(scene, block_size, has_parts) == outcome(scene, 1 << 20, has_parts)
  }
}
