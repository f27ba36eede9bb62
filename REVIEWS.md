# Reviews

## 2027-01-09, at ac037d1

Two bugs, both at the edge of a rule. I found no crash, lost data or wrong total.

### What I tried
- 500 drawn pairs of meshes against a plain search of my own, with parts, exclusions, closed seams,
  every bone limit and scales from 1e-20 to 1e20. They agreed, apart from bug 1.
- 24 pairs of large files in text and binary, with their elements in any order, lists, extreme
  numbers, quads among triangles, CRLF and blank lines. Everything that should be kept was, and each
  original was refused once it was cut short.
- Links, pipes, an output that's an input, a full disk, the program piped into itself, and an
  original that's touched, cut or replaced during a run.
- The character of 9 million triangles, with extreme angles and distances and onto itself, and a
  hole of 355,000 vertices. The slowest took 6 s.

### Bug 1: surfaces that are exactly as close often don't get the promised tie
The original is one triangle with two sides, as a cape has. The front has bone 1 and the back bone 2:

    ply
    format ascii 1.0
    element vertex 6
    property float x
    property float y
    property float z
    property ushort bone0
    property float weight0
    element face 2
    property list uchar int vertex_indices
    property uchar material_index
    end_header
    0 0 0 1 1
    4 0 1 1 1
    0 4 2 1 1
    0 0 0 2 1
    4 0 1 2 1
    0 4 2 2 1
    3 0 1 2 0
    3 5 4 3 1

The simplified mesh has two spots, each with a vertex for each side:

    ply
    format ascii 1.0
    element vertex 4
    property float x
    property float y
    property float z
    property float nx
    property float ny
    property float nz
    element face 0
    property list uchar int vertex_indices
    end_header
    1 2 1 0 0 1
    1 2 1 0 0 -1
    1 1 0 0 0 1
    1 1 0 0 0 -1

Both faces have the same three corners, so every point is exactly as close to one as to the other.
Each run has `--max-distance 3`.

| Run | Right answer, and why | What it did |
|-|-|-|
| `--close-seams` | All four get bone 1. The ticket gives a tie to the lowest numbered vertex | Vertices 0 and 1 get bone 2, and 2 and 3 get bone 1 |
| `--exclude 1` | Vertices 1 and 3 are `excluded`. The ticket gives it a tie with a surface that faces away | Vertex 3 is `faces_away` |
| With the last face as `3 4 5 3 1`, so that both face up | Vertex 0 gets bone 1. NOTES.md gives a tie to the lowest vertex numbers | It gets bone 2, with no flag |

It isn't rare. On a wavy two-sided sheet with 400 spots, whose front vertices all came first,
`--close-seams` gave 81 spots the back's bone and 319 the front's, so the sheet would crumple when
the two bones part. With the back excluded, 93 of 400 were blamed on `faces_away`, and 114 with
`--parts`. `other_part` loses its tie in the same way.

### Bug 2: a loss of exactly 10 percent is flagged on some vertices
The original is the triangle `0 0 0`, `10 0 0`, `0 10 0`, and every corner has `uchar` weights of 90
on bone 1 and 10 on bone 2. The simplified mesh has 30 vertices on it that face up, at each whole x
from 0 to 5 and y from 0 to 4. Run it with `--max-bones 1`.

Every vertex loses exactly 10 percent, and README.md gives flag 4 for over 10, so none should be
listed. Six get flag 4, such as `1 1 0`, each with a `lost_percent` of 10.0. With weights of
30, 30, 20, 10 and 10 and the default limit, 25 of 400 vertices were listed, in 21 places. The
weights themselves are right.

### For the owner to decide
I saw each of these. README.md or NOTES.md allows them, or doesn't say.

With no flag or message:
- **A box with hard edges and no normals gets colors from its other sides once it's turned.** I gave
  a cube a color on each side, and each side its own vertices. Along the axes, all 150 simplified
  vertices get their side's color. Turned 30 degrees about z and then x, 28 get a neighboring
  side's. Exporting normals should avoid it.
- **A text file that's cut inside its last number** is taken as whole. A last face's material went
  from 12 to 1, so it escaped `--exclude 12` and passed on its bone.
- **A far-off triangle** stretches the default distance. One that was 1,000 away made a vertex that
  was 10 from a surface 4 wide a direct transfer.
- **Positions with four digits** made a T-junction's sliver the source in 16 of 40 tries, and with
  six digits in none.
- **Colors named `diffuse_red` and so on** aren't seen, so the finished mesh has no colors.

Flagged or refused, or slow:
- **`--close-seams` lists square edges.** On that turned cube, with a bone for each side, 16 vertices
  became `filled`, and along the axes none did. This is the open question in NOTES.md.
- **A loose piece whose part matched nowhere** gets another part's bones, despite `--parts`.
- **Doubles that are only near can be a seam.** `--close-seams` gave one set of weights to vertices
  at x = 1001 and x = 1001.00002, though the ticket says that near isn't a seam.
- **A triangle at exactly `--max-angle` can be refused.** A normal of `1 0 1` over a flat floor
  doesn't match at 45, and does at 45.0001.
- **If the mesh can't be saved,** the report has already been replaced. It exits with 3.
- **A pile of vertices with their own faces and no normals** takes 6 s for 80,000 and 22 s for
  160,000.

I didn't try the 30,000 pairs that README.md says need 2 GB.
