# Reviews

## 2027-01-09, at ac037d1

Two bugs, both at the edge of a rule. I found no crash, lost data or wrong total.

### What I tried
- 500 drawn pairs of meshes against a plain search of my own, with parts, exclusions, closed seams,
  every bone limit and scales from 1e-20 to 1e20. They agreed, apart from bug 1.
- 24 pairs of large files in text and binary, with their elements in any order, lists, extreme
  numbers, quads among triangles, CRLF and blank lines. Everything that should be kept was, and each
  original was refused once it was cut short.
- Links, pipes, an output that's an input, a full disk, the program piped into itself, and an
  original that's touched, cut or replaced during a run.
- The character of 9 million triangles, with extreme angles and distances and onto itself, and a
  hole of 355,000 vertices. The slowest took 6 s.

### Bug 1: surfaces that are exactly as close often don't get the promised tie
The original is one triangle with two sides, as a cape has. The front has bone 1 and the back bone 2:

    ply
    format ascii 1.0
    element vertex 6
    property float x
    property float y
    property float z
    property ushort bone0
    property float weight0
    element face 2
    property list uchar int vertex_indices
    property uchar material_index
    end_header
    0 0 0 1 1
    4 0 1 1 1
    0 4 2 1 1
    0 0 0 2 1
    4 0 1 2 1
    0 4 2 2 1
    3 0 1 2 0
    3 5 4 3 1

The simplified mesh has two spots, each with a vertex for each side:

    ply
    format ascii 1.0
    element vertex 4
    property float x
    property float y
    property float z
    property float nx
    property float ny
    property float nz
    element face 0
    property list uchar int vertex_indices
    end_header
    1 2 1 0 0 1
    1 2 1 0 0 -1
    1 1 0 0 0 1
    1 1 0 0 0 -1

Both faces have the same three corners, so every point is exactly as close to one as to the other.
Each run has `--max-distance 3`.

| Run | Right answer, and why | What it did |
|-|-|-|
| `--close-seams` | All four get bone 1. The ticket gives a tie to the lowest numbered vertex | Vertices 0 and 1 get bone 2, and 2 and 3 get bone 1 |
| `--exclude 1` | Vertices 1 and 3 are `excluded`. The ticket gives it a tie with a surface that faces away | Vertex 3 is `faces_away` |
| With the last face as `3 4 5 3 1`, so that both face up | Vertex 0 gets bone 1. NOTES.md gives a tie to the lowest vertex numbers | It gets bone 2, with no flag |

It isn't rare. On a wavy two-sided sheet with 400 spots, whose front vertices all came first,
`--close-seams` gave 81 spots the back's bone and 319 the front's, so the sheet would crumple when
the two bones part. With the back excluded, 93 of 400 were blamed on `faces_away`, and 114 with
`--parts`. `other_part` loses its tie in the same way.

### Bug 2: a loss of exactly 10 percent is flagged on some vertices
The original is the triangle `0 0 0`, `10 0 0`, `0 10 0`, and every corner has `uchar` weights of 90
on bone 1 and 10 on bone 2. The simplified mesh has 30 vertices on it that face up, at each whole x
from 0 to 5 and y from 0 to 4. Run it with `--max-bones 1`.

Every vertex loses exactly 10 percent, and README.md gives flag 4 for over 10, so none should be
listed. Six get flag 4, such as `1 1 0`, each with a `lost_percent` of 10.0. With weights of
30, 30, 20, 10 and 10 and the default limit, 25 of 400 vertices were listed, in 21 places. The
weights themselves are right.

### For the owner to decide
I saw each of these. README.md or NOTES.md allows them, or doesn't say.

With no flag or message:
- **A box with hard edges and no normals gets colors from its other sides once it's turned.** I gave
  a cube a color on each side, and each side its own vertices. Along the axes, all 150 simplified
  vertices get their side's color. Turned 30 degrees about z and then x, 28 get a neighboring
  side's. Exporting normals should avoid it.
- **A text file that's cut inside its last number** is taken as whole. A last face's material went
  from 12 to 1, so it escaped `--exclude 12` and passed on its bone.
- **A far-off triangle** stretches the default distance. One that was 1,000 away made a vertex that
  was 10 from a surface 4 wide a direct transfer.
- **Positions with four digits** made a T-junction's sliver the source in 16 of 40 tries, and with
  six digits in none.
- **Colors named `diffuse_red` and so on** aren't seen, so the finished mesh has no colors.

Flagged or refused, or slow:
- **`--close-seams` lists square edges.** On that turned cube, with a bone for each side, 16 vertices
  became `filled`, and along the axes none did. This is the open question in NOTES.md.
- **A loose piece whose part matched nowhere** gets another part's bones, despite `--parts`.
- **Doubles that are only near can be a seam.** `--close-seams` gave one set of weights to vertices
  at x = 1001 and x = 1001.00002, though the ticket says that near isn't a seam.
- **A triangle at exactly `--max-angle` can be refused.** A normal of `1 0 1` over a flat floor
  doesn't match at 45, and does at 45.0001.
- **If the mesh can't be saved,** the report has already been replaced. It exits with 3.
- **A pile of vertices with their own faces and no normals** takes 6 s for 80,000 and 22 s for
  160,000.

I didn't try the 30,000 pairs that README.md says need 2 GB.

## 2027-01-09, at 4b09e64

Two more bugs: fur can be 600 times slower than it need be, and loose pieces are averaged. I found
no crash, lost data or wrong total. The code hasn't changed since the review above, so its two bugs
still stand.

### What I tried
- Times on awkward shapes: fur, hair cards, fans, one mesh inside another and a long, thin hole.
- Loose pieces that span several bones, closed lips, and tiny, huge and `-0` normals.
- 156,400 vertices against a plain search of my own, on up to 20,000 slivers, stacked layers and
  triangles of very mixed sizes, near the origin and far from it. They all agreed.
- Every float from 2.4e-7 to 2.6e8, with one sign each, through a kept property in text. All came
  back unchanged.
- 51,670 runs on damaged files, inputs and an output of over 4 GB, and the same run on one core and
  without AVX-512.
- Options in any order and spelling, odd file names, other routes to an input, and 300 runs that
  were sent a signal to stop. Each output was always whole, and no stray file was left.
- The 30,000 pairs that the last review left. They take 2 s and 1.8 GB, and the bones are right.

### Bug 1: fur that's listed in no special order takes minutes
This makes a ball with 200,000 strands, in the order that they were scattered. That's 380,000
triangles in all. The simplified mesh is the bare ball, of 90,601 vertices.

    import math, random, sys
    random.seed(1)
    def at(u, v, r): return r*math.cos(u)*math.cos(v), r*math.sin(u)*math.cos(v), r*math.sin(v)
    def save(name, more):
        with open(name, "w") as f:
            print("ply\nformat ascii 1.0\nelement vertex", len(points), file=f)
            for p in ["x", "y", "z"] + more: print("property float", p, file=f)
            print("element face", len(faces), file=f)
            print("property list uchar int vertex_indices\nend_header", file=f)
            for p in points: print(*p, *[1] * len(more), file=f)
            for c in faces: print(len(c), *c, file=f)
    points = [at(i*math.pi/150, j/100 - 1.5, 1) for j in range(301) for i in range(301)]
    faces = [(a, a+1, a+302, a+301) for a in range(300*301) if a % 301 < 300]
    save("simple.ply", [])
    roots = [(random.uniform(0, math.tau), math.asin(random.uniform(-1, 1))) for _ in range(200000)]
    if "sorted" in sys.argv: roots.sort(key=lambda root: (round(root[1] * 30), root[0]))
    for u, v in roots:
        faces.append(range(len(points), len(points) + 3))
        points += [at(u, v, 1), at(u, v + 0.002, 1), at(u, v, 1.2)]
    save("fur.ply", ["bone0", "weight0"])

Run `mesh-transfer fur.ply simple.ply --out out.ply --report list.csv`. It should take well under a
second. With `sorted`, the same triangles take 0.12 s, and README.md gives 1.2 s for 9 million in a
random order. **It took 69 s on four cores,** and wrote the same mesh. With 600,000 strands it took
252 s, against 0.18 s sorted.

It shows on smaller meshes too. With 10,000 simplified vertices, 100,000 one-quad strands took 6 s
against 0.03 s sorted, and 50,000 hair cards of three quads, 0.6 long, took 4 s against 0.06 s.
Strands half as long, cards of eight quads, and excluding the fur were all quick.

### Bug 2: a loose piece gets an average, and doesn't follow its nearest vertices
The original has two legs. Each is one triangle, with its own bone and part:

    ply
    format ascii 1.0
    element vertex 6
    property float x
    property float y
    property float z
    property ushort bone0
    property float weight0
    element face 2
    property list uchar int vertex_indices
    property uchar limb
    end_header
    0 0 0 1 1
    4 0 0 1 1
    0 4 0 1 1
    10 0 0 2 1
    14 0 0 2 1
    10 4 0 2 1
    3 0 1 2 1
    3 3 4 5 2

The simplified mesh is the same file, with a loose apron 1 above the legs. Add the vertices
`0 0 1 1 1`, `14 0 1 1 1`, `10 4 1 1 1`, `0 4 1 1 1`, `7 0 1 1 1` and `7 4 1 1 1`, and the faces
`4 6 10 11 9 1` and `4 10 7 8 11 2`, so that the counts are 12 and 4. Run it with `--parts limb`.

Vertex 6 should get 255 on bone 1. It's just above vertex 0, which has that, and it may take only
from part 1. NOTES.md says that a loose vertex follows the nearest position whose transfer came from
a part that it may take from, and speaks of smoothing only for holes. Likewise, vertex 7 should get
255 on bone 2.

**All six got 146 on bone 2 and 109 on bone 1,** so vertex 6 mostly follows the wrong leg, and with
`--max-bones 1` it does so wholly. They're flagged as `detached`. It happens without `--parts` too:
on a loose skirt around two legs, the vertex just outside a leg got 128 of that leg's bone with 8
columns, 164 with 16, and 231 with 32. If the averaging is wanted, NOTES.md and README.md are wrong.

### For the owner to decide
I saw each of these. README.md or NOTES.md allows them, or doesn't say.

- **Closed lips can be sealed with no flag, without `--close-seams`.** Two lips met in a shallow
  crease, each with its own vertices and bone, and I transferred the mesh onto itself. The lower
  lip's edge got the upper's bone, and nothing was listed. Neither normals nor `--parts` helped.
  Normals with `--max-angle 40` did.
- **With one output on `/dev/stdout` and the other on `/dev/stderr`,** the line that sums up is added
  to the end of the second, and it exits with 0. `/dev/fd/3` works if it's open on a file, but
  `>(command)` is refused.
- **Two runs at once with the same outputs** left one's mesh beside the other's report in 18 of 100
  tries, and both exited with 0.
- **`--out new.ply --report ./new.ply`** is refused, but only once the report is saved as new.ply.
- **Nearly equal distances are slow.** A ball of 100,000 vertices at the center of one of 2 million
  triangles took 51 s with a distance limit that reached it. A fan of 200,000 triangles took 11 s
  for 90,000 vertices.
