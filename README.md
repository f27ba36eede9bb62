# Mesh Detail Transfer

Carries vertex colors and bone weights from a detailed character to a simplified one. Each new
vertex takes a blend from the closest point on the original that faces its way. A vertex with no
such point is filled in from its neighbors, and goes on a list of places to inspect.

## Running it

    stet build -o tmp/mesh-transfer
    tmp/mesh-transfer examples/arm.ply examples/arm_simple.ply --exclude 1 \
      --out tmp/finished.ply --report tmp/inspect.csv

That prints `15 direct, 1 filled in, 1 place to inspect`, and tmp/inspect.csv has the one vertex
that sticks out of the elbow:

    place,vertex,x,y,z,origin,doubt,lost_percent,seam
    1,6,4.5,-1.5,-1.5,filled,too_far,0.0,no

| Option | Meaning | Default |
|-|-|-|
| `--max-bones N` | The most bones that may move one vertex, from 1 to 8 | 4 |
| `--max-distance D` | How far a vertex may be from its point, in the meshes' units | 2% of the original's diagonal |
| `--max-angle A` | How far a triangle may be turned from the vertex's normal, up to 90 degrees | 60 |
| `--exclude M` | Never transfer from faces whose `material_index` is M. It can be repeated | |

It exits with 0 if both files were written, even if there are places to inspect. It exits with 1 if
no vertex matched, 2 for a bad option or input, and 3 if an output couldn't be saved.

## Speed

This is a character of 9 million triangles and 400,000 new vertices, on four cores with AVX-512,
from reading the two meshes to saving both outputs:

| Files | Time | Memory |
|-|-|-|
| Binary | 0.4 s | 220 MB |
| Text | 0.7 s | 225 MB |
| Binary, with the vertices and faces in a random order | 1.2 s | 365 MB |

Only the original's shape is held in memory. The colors and weights that get blended are read from
the file again after the search. An input that's a pipe can't be read twice, so it's held whole.

`python3 slow/time.py tmp/character tmp/mesh-transfer` makes that character, and times the program.

## The meshes

Both are PLY files of triangles or quads, as text or little-endian binary, in the same pose and
scale. Seen from outside, a face's corners go counterclockwise.

- **The original's** vertices have `x y z`, and any number of pairs `bone0 weight0`, `bone1 weight1`
  and so on. Bones are from 0 to 65535, and weights can be on any scale. Colors are optional:
  `red green blue`, and perhaps `alpha`.
- **The simplified mesh's** vertices need only `x y z`. Normals (`nx ny nz`) are used if it has them.
- **The finished mesh** is the simplified file, with `red green blue alpha`, a `ushort boneN` and a
  `uchar weightN` for each of `--max-bones` slots, and `uchar inspect`. The strongest bone is first,
  and a spare slot is `0 0`. Texture coordinates and all other properties are kept.

## What to inspect

A vertex's `inspect` is the sum of its flags. Each vertex that has any gets a row in the report,
where neighbors share a `place`, and the largest place is first. Vertices are counted from 0.

| Flag | In the report | Meaning |
|-|-|-|
| 1 | `origin` isn't `direct` | It was filled in. `doubt` says why: `too_far`, `faces_away`, `excluded` or `no_normal` |
| 2 | `origin` is `detached` | It's on a loose piece that matched nowhere, and follows the nearest vertices that did |
| 4 | `lost_percent` is over 10 | The bone limit dropped that much of its weight |
| 8 | `seam` is `yes` | Another vertex in the same spot has other weights, so the mesh can open there |

## What's proved, and what isn't

**Proved,** for the results in memory:
- Each vertex's weights total exactly 255, and name no more bones than the limit.
- Rounding the weights brings in no bone that wasn't in the blend.
- A doubtful vertex is never recorded as a direct transfer. Just those that aren't direct are flagged
  as filled in, and every flagged vertex has a row for the report.

Deciding which vertices are doubtful, keeping each verdict with its vertex, and writing the results
to the two files are only tested.

**Checked on every run:** each direct transfer's triangle faces the vertex's way. The program stops
if one doesn't. The test of facing is the search's own, and is compared with a plain one in the tests.

**Only tested:**
- Closest distances match a plain search, to within a millionth of the mesh's size.
- Nothing comes from an excluded surface, directly or through a fill.
- Blending and filling, and that the strongest bones are kept, each within 1 of its exact share.
- Reading and writing PLY, that the mesh's other data is kept, and that no input is overwritten.
- On generated and damaged meshes, both outputs and the refusals are just those of the slow, plain
  version in src/plain. The two share only the PLY types and the geometry of one triangle.
