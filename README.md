# Mesh Detail Transfer

Carries vertex colors and bone weights from a detailed character to a simplified one. Each new
vertex takes a blend from the closest point on the original that faces its way. A vertex with no
such point is filled in from its neighbors, and goes on a list of places to inspect.

## Running it

    stet build -o tmp/mesh-transfer
    tmp/mesh-transfer examples/arm.ply examples/arm_simple.ply --exclude 1 \
      --out tmp/finished.ply --report tmp/inspect.csv

That prints `15 direct, 1 filled in, 1 place to inspect`, and tmp/inspect.csv has the one vertex
that sticks out of the elbow:

    place,vertex,x,y,z,origin,doubt,lost_percent,seam
    1,6,4.5,-1.5,-1.5,filled,too_far,0.0,no

| Option | Meaning | Default |
|-|-|-|
| `--max-bones N` | The most bones that may move one vertex, from 1 to 8 | 4 |
| `--max-distance D` | How far a vertex may be from its point, in the meshes' units | 2% of the original's diagonal |
| `--max-angle A` | How far a triangle may be turned from the vertex's normal, up to 90 degrees | 60 |
| `--exclude M` | Never transfer from faces whose `material_index` is M. It can be repeated | |

It exits with 0 if both files were written, even if there are places to inspect. It exits with 1 if
no vertex matched, 2 for a bad option or input, and 3 if an output couldn't be saved. If an output is
`/dev/stdout`, the line that sums up goes to standard error.

## Speed

This is a character of 9 million triangles and 400,000 new vertices, on four cores with AVX-512,
from reading the two meshes to saving both outputs:

| Files | Time | Memory |
|-|-|-|
| Binary | 0.4 s | 220 MB |
| Text | 0.7 s | 225 MB |
| Binary, with the vertices and faces in a random order | 1.2 s | 365 MB |

Only the original's shape is held in memory. The colors and weights that get blended are read from
the file again after the search. An input that's a pipe can't be read twice, so it's held whole.

`python3 slow/time.py tmp/character tmp/mesh-transfer` makes that character, and times the program.

## The meshes

Both are PLY files of triangles or quads, as text or little-endian binary, in the same pose and
scale. Seen from outside, a face's corners go counterclockwise.

- **The original's** vertices have `x y z`, and any number of pairs `bone0 weight0`, `bone1 weight1`
  and so on. Bones are from 0 to 65535, and weights can be on any scale. Colors are optional:
  `red green blue`, and perhaps `alpha`.
- **The simplified mesh's** vertices need only `x y z`. Normals (`nx ny nz`) are used if it has
  them.
- **The finished mesh** is the simplified file, with `red green blue alpha`, a `ushort boneN` and a
  `uchar weightN` for each of `--max-bones` slots, and `uchar inspect`. The strongest bone is first,
  and a spare slot is `0 0`. Texture coordinates and all other properties are kept, and so is its
  own `alpha` if the original has none.

## What to inspect

A vertex's `inspect` is the sum of its flags. Each vertex that has any gets a row in the report,
where neighbors share a `place`, and the largest place is first. Vertices are counted from 0.

| Flag | In the report | Meaning |
|-|-|-|
| 1 | `origin` isn't `direct` | It was filled in. `doubt` says why: `too_far`, `faces_away`, `excluded` or `no_normal` |
| 2 | `origin` is `detached` | It's on a loose piece that matched nowhere, and follows the nearest vertices that did |
| 4 | `lost_percent` is over 10 | The bone limit dropped that much of its weight |
| 8 | `seam` is `yes` | Another vertex in the same spot has other weights, so the mesh can open there |

## Wrong answers that get no flag

- **Positions with few digits.** If the original's positions have fewer than six significant digits,
  a triangle that closes a T-junction can be rounded to face the wrong way, and pass on the weights
  of a thin sheet's far side. Export in binary, or with more digits.
- **A far-off triangle.** It stretches the original's diagonal, and so the default distance. A vertex
  that sticks far out then counts as a direct transfer. Exclude that triangle's material, or give
  `--max-distance`.
- **A text file that's cut inside its last number.** It can't be told from a whole one, so its last
  face may get a wrong corner or material. Compare a copy's size or checksum with the exported
  file's, or export in binary, where a file that's cut anywhere is refused.

## What's proved, and what isn't

Each item says what's proved, and then where that proof stops. The proofs cover runs that finish, and
don't rule out a crash or a needless refusal. No rule relies on a check at run time. That the
options' angle and distance reach the proved code, and their defaults, are only tested.

- **Weights.** Each vertex's weights total exactly 255, on no more bones than the limit, with no
  bone twice and the strongest first. The limit keeps as many of the blend's strongest bones as it
  allows, and each gets within 1 of its exact share, which can round to 0. Blending, filling and
  turning a blend's shares into whole numbers to compare are only tested.
- **Facing and distance.** A direct transfer's triangle is in the tree of allowed triangles, faces
  that vertex's way and is within the distance limit. The test of facing never passes a triangle
  that's edge-on or turned away, going by its corners as they were rounded. The rest of one
  triangle's geometry, which is its angle, its closest point and whether it has area, is only
  tested. So are cutting quads and working out a vertex's normal.
- **Exclusion.** The original's reader is given just the materials in the options, however many. A
  block of faces allows no triangle that's excluded or has no area, and joining blocks and building
  the tree bring in no other. Reading each face's material, handing the list to each block, and
  handing those blocks to the tree, are only tested.
- **Closest, if the tree's bounds are right.** The search finds the closest compatible triangle of
  those that the bounds let through, and a vertex that has a normal is only doubtful if there's
  none. That the tree leads to every allowed triangle, and that rounding never makes a bound rule
  one out, are only tested. src/pruning.stet says exactly what's assumed.
- **Verdicts.** Whether a vertex counts as direct is decided by the search for that very vertex, and
  no vertex is left without a verdict. That its color and weights are the blend on that triangle,
  and which reason a doubtful one is given, are only tested.
- **Flags and the report.** Just the vertices that aren't direct are flagged as filled in. The
  report has a line for every flagged vertex and for no other, which names it and gives its origin.
  The other three flags, the places and the rest of each line are only tested.
- **The finished mesh.** Each block of vertices is written from columns that hold those vertices'
  weights and flags, so a row's weights total 255. Every property that the block had is among them
  with the same name, type and values, apart from old bones, weights and flags, and the color
  channels that the original has. In a binary file whose vertices have no list property, each row's
  bytes are proved to be those columns'. Finding which channels the original has, blended colors,
  where a kept alpha goes, text, rows with lists, the header, and numbering and joining the blocks
  are only tested.
- **Saving.** Nothing is written to a file until the system has said that it's neither input. The
  mesh is only saved after the report on the same results. The line that sums up only goes to
  standard output once the system has said that it's neither output.

**Also tested:**
- Closest distances match a plain search of the same 32-bit positions, to within a millionth of the
  mesh's size.
- Nothing comes from the back of a thin sheet, and its normals are right, however it's cut into
  faces.
- Nothing comes from an excluded surface, directly or through a fill, wherever it is in the file.
- A triangle has no area only within both of the limits in NOTES.md.
- The properties that are kept read back from the finished file as they went in, in text and binary.
  Names come back byte for byte, even if they aren't UTF-8.
- Reading PLY and the options, and that a failed save leaves the old mesh or the new one.
- On generated and damaged meshes, both outputs and the refusals are just those of the slow, plain
  version in src/plain. The two share only the PLY types, and one triangle's normal, facing and
  closest point.
- The built program's files for 100,000 vertices, in binary and as text, are read back and compared
  with a formula.
- Half a million vertices in one spot, or a stray far from a large mesh, take seconds at most.
