# Mesh Detail Transfer

A game that's ported to a smaller console needs simpler characters, and a mesh that's been
simplified has lost its colors and its bone weights, which say how strongly each bone moves each
vertex. This command carries them over from the detailed original.

Each new vertex takes a blend from the closest point on the original that faces its way. That's
called a *direct transfer*. A vertex with no such point is *filled in* from its neighbors. The
command writes the finished mesh, and a report of the places that you should inspect.

## Running it

From this folder, build the program and run it on the example:

    stet build -o tmp/mesh-transfer
    tmp/mesh-transfer examples/arm.ply examples/arm_simple.ply --exclude 1 \
      --out tmp/finished.ply --report tmp/inspect.csv

The first file is the original, and the second is the simplified mesh. This arm is under a shield
that has material 1, and `--exclude 1` keeps the shield's color and bone off it.

The command prints `15 direct, 1 filled in, 1 place to inspect`. The finished mesh is
tmp/finished.ply, and tmp/inspect.csv lists the one vertex that sticks out of the elbow:

    place,vertex,x,y,z,origin,doubt,lost_percent,seam
    1,6,4.5,-1.5,-1.5,filled,too_far,0.0,no

## What the meshes need

Both are PLY files of triangles or quads, as text or little-endian binary, in the same pose and
scale. Seen from outside, a face's corners go counterclockwise.

- **The original's** vertices have `x y z`, and any number of pairs `bone0 weight0`, `bone1 weight1`
  and so on. Bones are from 0 to 65535, and weights can be on any scale. Colors are optional:
  `red green blue`, and perhaps `alpha`.
- **The simplified mesh's** vertices need only `x y z`. Normals (`nx ny nz`) are used if it has
  them, and are otherwise worked out from its faces.

## What you get

**The finished mesh** is the simplified file with more properties on each vertex. It has
`red green blue alpha` if the original has colors, a `ushort boneN` and a `uchar weightN` for each
of `--max-bones` slots, and `uchar inspect`. The weights total 255, the strongest bone is first, and
a spare slot is `0 0`. Texture coordinates and all other properties are kept, and so is the mesh's
own `alpha` if the original has none.

A vertex's `inspect` is the sum of its flags. **The report** has a row for each vertex that has any.
Neighbors share a `place`, and the largest place is first. Vertices are counted from 0.

| Flag | In the report | Meaning |
|-|-|-|
| 1 | `origin` isn't `direct` | The vertex was filled in, and `doubt` says why |
| 2 | `origin` is `detached` | It's on a loose piece that matched nowhere, and copies the nearest vertex that did |
| 4 | `lost_percent` is over 10.0 | The bone limit dropped that much of its weight |
| 8 | `seam` is `yes` | Another vertex in the same spot has other weights, so the mesh can open there |

| `doubt` | Meaning |
|-|-|
| `too_far` | No surface is within the distance limit |
| `faces_away` | The closest surface is turned too far from the vertex's normal |
| `excluded` | The closest surface has a material that you excluded |
| `other_part` | The closest surface is in a part that the vertex may not take from, whichever way it faces |
| `no_normal` | The vertex has no normal, and its faces don't give it one |

The command exits with 0 if both files were written, even if there are places to inspect. It exits
with 1 if no vertex matched, 2 for a bad option or input, and 3 if an output couldn't be saved.

## Options

| Option | Meaning | Default |
|-|-|-|
| `--max-bones N` | The most bones that may move one vertex, from 1 to 8 | 4 |
| `--max-distance D` | How far a vertex may be from its point, in the meshes' units | 2% of the original's diagonal |
| `--max-angle A` | How far a triangle may be turned from the vertex's normal, up to 90 degrees. One at exactly A matches, unless it's edge-on | 60 |
| `--exclude M` | Never transfer from faces whose `material_index` is M. It can be repeated | |
| `--parts NAME` | Keep each body part to its own surface. NAME is the face property that numbers them | |
| `--pair NEW:OLD` | Have the simplified mesh's part NEW take from the original's part OLD, or from `any`. It can be repeated | |
| `--close-seams` | Give vertices at exactly the same position the same bones and weights | Off |

`--max-distance` has no allowance for rounding. A vertex that's written as 0.1 above a floor is
`too_far` at `--max-distance 0.1`, since its 32-bit float is a little more.

## Parts

Where two body parts nearly touch, a vertex can take the wrong one's bones, with no flag. To stop
that, give both meshes a face property that numbers their parts from 0 to 65535. It can have any
type, and can be `material_index`.

    tmp/mesh-transfer examples/legs.ply examples/legs_simple.ply --parts limb --pair 5:2 \
      --out tmp/finished.ply --report tmp/inspect.csv

Here part 1 takes from the original's part 1, and part 5 from its part 2. The vertex at `0.08 7 0`
has strayed over the other leg, but gets bone 1. Without the two options it gets bone 2.

- A simplified part that has pairs takes only from those, and one that has none takes from the
  original's part of the same number. So `--pair 9:1 --pair 9:2` has a mitten take from two fingers.
  A pair never lets an excluded face in.
- A vertex on a border may take from whatever any face with a corner in that spot takes from. One
  with no such face may take from every part.
- It exits with 2 if a pair names a part that its mesh doesn't have, or a simplified part has
  neither a pair nor a part of its number in the original.
- **A filled vertex can still get another part's bones.** Holes are filled along edges, across
  borders too. A loose piece follows the nearest vertices that took from a part that it may take
  from, but if there are none, the nearest of any part. Each such vertex is flagged.

## Closing seams

A hard edge splits a vertex into several in one spot. Each finds its own point, so their weights can
differ, and the mesh can crack open there. With `--close-seams`, they all get the weights of that
spot's closest direct transfer, or of the lowest numbered vertex among those that are as close. It's
off by default, since lips have to part.

- Each vertex keeps its own color. It takes `lost_percent` and flag 4 along with the weights, and
  none gets flag 8.
- Holes and loose pieces get the same weights as without it. No vertex is moved or merged, and those
  that are only near each other aren't a seam.
- **Weights from the other side are flagged.** If a vertex's weights are changed to those of a
  surface that's turned more than 90 degrees from its normal, it's listed as `filled`, with
  `faces_away`. Its seam is closed all the same. That happens on lips, on the two sides of a cape
  and on sharp edges, and can on a square one.

## Wrong answers that get no flag

- **A gentle crease, such as closed lips.** Where two sides with their own vertices meet at under 89
  degrees, a vertex on the crease is as close to both, and can take the other side's color and
  bones. That can seal the lips, even with `--parts`. Export the simplified mesh with each side's
  own normals, and give a `--max-angle` that's less than the angle between the two sides' normals.
  Or model the lips slightly apart in both meshes.
- **Positions with few digits.** If the original's positions have fewer than six significant digits,
  a triangle that closes a T-junction can be rounded to face the wrong way, and pass on the weights
  of a thin sheet's far side. Export in binary, or with more digits.
- **A far-off triangle.** It stretches the original's diagonal, and so the default distance. A
  vertex that sticks far out then counts as a direct transfer. Exclude that triangle's material, or
  give `--max-distance`.
- **A text file that's cut inside its last number.** It can't be told from a whole one, so its last
  face may get a wrong corner or material. Compare a copy's size or checksum with the exported
  file's, or export in binary, where a file that's cut anywhere is refused.
- **Colors under other names.** Only `red`, `green`, `blue` and `alpha` are seen. If the original's
  are named `diffuse_red` and so on, no colors are carried over. Rename them in its header.

## Near ties

Triangles with the same three positions are exactly as close to any point, whichever corner comes
first and whichever way they wind, so NOTES.md's rules for ties decide between them. Between others
that should be as close, rounding can decide instead. That picks the source, a closed seam's weights
and the `doubt`, and can go either way from one vertex to the next. It can happen with:

- **Two-sided quads that are cut along different diagonals.** A quad is cut from its first corner,
  so `0 1 2 3` and its back `7 6 5 4` are. If it isn't flat, its sides then aren't even in the same
  place. Start both at the same corner, or cut the sheet into triangles before you double it.
- **Other surfaces that overlap** but have different corners, such as a patch that lies on a sheet.
- **Two triangles side by side,** for a vertex that's on their edge or straight over it.
- **Separate surfaces** that are equally far from a vertex.

## Limits on the outputs

- Each output is replaced whole, the report first. If the mesh then can't be saved, the new report
  stands beside the old mesh.
- Two runs at once with the same outputs can leave one's mesh beside the other's report, and both
  exit with 0.
- An output can be a device, such as `/dev/stdout`, but not a named pipe. If one is `/dev/stdout`,
  the summary goes to standard error. So if the other is `/dev/stderr`, the summary lands at the end
  of that one.
- Two spellings of one new file, as in `--out new.ply --report ./new.ply`, are only refused once the
  report has been saved there.

## Speed

These times are for a character of 9 million triangles and 400,000 new vertices, on four cores with
AVX-512, from reading the two meshes to saving both outputs:

| Files | Time | Memory |
|-|-|-|
| Binary | 0.4 s | 220 MB |
| Text | 0.7 s | 225 MB |
| Binary, with the vertices and faces in a random order | 1.2 s | 365 MB |
| Binary, cut into 200 parts | 0.5 s | 285 MB |
| Text, cut into 200 parts | 0.8 s | 290 MB |

Only the original's shape is held in memory. The colors and weights that get blended are read from
the file again after the search. An input that's a pipe can't be read twice, so it's held whole.
`--close-seams` takes about as long, and 55 MB more.

`python3 slow/time.py tmp/character tmp/mesh-transfer` makes that character, and times the program.
For the one in 200 parts, add `--parts` and name another folder.

Fur and hair cards can be listed in any order. A ball with 200,000 strands takes 0.2 s.

The search is slow where many triangles are nearly as close to a vertex, as at the center of a ball
or a fan. With a distance limit that reached it, a ball of 100,000 vertices at the center of one of
2 million triangles took 51 s. A fan of 200,000 triangles took 11 s for 90,000 vertices. It's also
slow to work out the normals of a pile of vertices in one spot that each have a face: 80,000 take
7 s.

Parts cost more the more they're mixed. With each face in one of 200 at random, it takes about twice
as long as without them, and in one of 65,536, six times. Each different meeting of parts keeps its
own list of what it may take from, so a part with 30,000 pairs that borders 30,000 others needs 2
GB.

## What's proved, and what's only tested

What's *proved* has been checked by Stet's prover for every input. What's *tested* has been tried on
examples and on generated meshes. The proofs cover runs that finish, so they don't rule out a crash
or a needless refusal. They also all build on two things that are only tested:

- **Reading** the files and the options is only tested. So is that the angle and the distance that
  you give, or their defaults, are the ones that get used.
- **The geometry** is only tested: cutting quads, working out a vertex's normal, and a triangle's
  angle, closest point and area. The proofs take those numbers as they were computed, so rounding
  can decide a near tie.

### Weights

It's proved that each vertex's weights total exactly 255, on no more bones than the limit, with no
bone twice and the strongest first. When weights are trimmed to a limit, the strongest bones are
kept, and each gets within 1 of its exact share among them, which can round to 0.

Blending and filling are only tested. So is that the trimming is given the blended weights and your
whole limit, and that a direct transfer's color and weights are the blend on its triangle.

### Where a direct transfer comes from

This is about the triangle that a vertex found for itself. With `--close-seams`, its weights can
come from another vertex's triangle, which the next section covers.

| Subject | What's proved | What's only tested |
|-|-|-|
| Direct or filled | Every vertex that has a normal is searched for, and is direct just if its own search found a triangle. Only `--close-seams` can then turn it into a filled one. | The reason in `doubt` is right. |
| Facing and distance | The triangle is within the angle and distance limits, and is never edge-on to the vertex's normal or turned away from it. | Despite rounding, a triangle at exactly the angle limit gets in, and one that's exactly edge-on doesn't. |
| Closest point | For speed, the search skips groups of triangles that seem too far off, turned away or in other parts. Among the rest, it finds the closest one that the vertex can use, if there is one. | **The search never skips the right triangle.** src/pruning.stet says exactly what the proofs assume. |
| Exclusion | Every material that you list reaches the code that reads the original. The step that picks the triangles keeps none that's excluded or has no area, and the search uses only those that it's given. | The materials get from the reader to that step, and its triangles get to the search. |
| Parts | The triangle is in a part that the vertex may take from. Given the parts that meet at the vertex, those are just the ones that the pairs, or else their own numbers, allow. A triangle gets its face's part, and keeps it through the search. | The right parts are found to meet at each vertex, and the answer is kept for it. Parts that don't fit are refused, and a loose vertex follows the right part. |
| Ties | A triangle is exactly as far from a point for every order of its corners. Of the triangles that aren't skipped and are exactly as close, the one with the lowest vertex numbers is taken. | -0 counts as 0. Ties in `doubt` and at a closed seam go as they should. |

### Closed seams

It's proved that with `--close-seams`, the vertices that were found to be in one spot have the same
bones and weights. Each gets the weights and the loss of one chosen vertex, and no color changes. A
direct vertex stays direct if its weights don't change. If they do, it only stays direct where the
chosen vertex's triangle isn't turned away from it. That the chosen vertex has a triangle is checked
on every call.

Finding which vertices share a spot and choosing the closest of them are only tested. So is that the
turn is measured on the original's real shape, that holes and loose pieces stay as they were, and
that no vertex is flagged needlessly.

### The outputs

| Subject | What's proved | What's only tested |
|-|-|-|
| The report | Just the vertices that aren't direct are flagged as filled in. The report has a line for every flagged vertex and for no other, which names it and gives its origin. | The other three flags, the places and the rest of each line are right. |
| The finished mesh | The vertices are written in batches. In a batch, each gets its own weights and flags, and keeps its other properties with the same name, type and values, apart from old bones, weights and flags, and the color channels that the original has. That's proved down to the bytes for a binary file whose vertices have no list property. | The bytes of any other file, the header, the faces, the colors and alpha are right. The original's channels are recognized, and the batches are numbered and joined in order. |
| Saving | Nothing is written to a file until the system has said that it's neither input. The mesh is only saved after the report on the same results. The summary only goes to standard output once the system has said that neither output goes there. | The mesh goes to `--out`, and never over the report. |

### What else is tested

- Closest distances match a plain search of the same 32-bit positions, to within a millionth of the
  mesh's size.
- No vertex matches the back of a thin sheet, and its normals are right, however it's cut into
  faces.
- The sides of a crease of 89 degrees or more keep their own normals, however it's turned.
- Nothing comes from an excluded surface, directly or through a fill, wherever it is in the file.
- A loose vertex has just the color, weights and loss of the position that it follows.
- A triangle has no area only within both of the limits in NOTES.md.
- The properties that are kept read back from the finished file as they went in, in text and binary.
  Names come back byte for byte, even if they aren't UTF-8.
- A failed save leaves the old mesh or the new one.
- On generated and damaged meshes, both outputs and the refusals are just those of the slow, plain
  version in src/plain, with parts and without. So are the outputs with seams closed, on generated
  meshes. The two share only the PLY types, and one triangle's normal, facing and closest point.
- The built program's files for 100,000 vertices, in binary and as text, are read back and compared
  with a formula.
- With 65,536 parts and up to 20,000 pairs, each vertex gets the right part's bone, in binary and as
  text.
- Fur gives the same files in any order, for about the same work.
- Half a million vertices in one spot, or a stray far from a large mesh, take seconds at most.

## Working on it

NOTES.md has the rules that must always hold, and the finer ones that this page leaves out. The
command is in src/main.stet, and src/transfer.stet leads through its main job. A module's tests are
beside it, those of the whole command are in src/main.tests and src/command, and the scripts in
test/ try the built program. To check a change, run:

    stet prove --thorough
    stet test --thorough --scripts
