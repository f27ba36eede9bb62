"""Makes a sculpted character and a simplified one, to time the program on.

    python3 slow/character.py FOLDER [--scale S] [--shuffle] [--no-normals] [--parts]

FOLDER gets original.ply and simple.ply in binary, and original.txt.ply and simple.txt.ply as text.
At scale 1 they have about 9 million triangles and 400,000 vertices. Run with `--exclude 7`.
With --parts, both are cut into 200 bands, which the face property `part` numbers.
"""
import argparse
import math
import os
import random
import struct
from math import cos, sin, tau

SKIN, CLOTH, PROP = 0, 1, 7
ORIGINAL_SPACING, SIMPLE_SPACING = 0.000905, 0.00308  # In meters.
BANDS = 200


def unit(v):
    length = math.hypot(*v)
    return [x / length for x in v]


def cross(a, b):
    return [a[1] * b[2] - a[2] * b[1], a[2] * b[0] - a[0] * b[2], a[0] * b[1] - a[1] * b[0]]


class Tube:
    """A limb that narrows toward its ends. Its last column repeats its first, as a seam does."""

    def __init__(self, start, end, radius, bone, density=1.0, material=SKIN):
        self.start, self.radius, self.bone = start, radius, bone
        self.density, self.material = density, material
        self.axis = [b - a for a, b in zip(start, end)]
        self.side = unit(cross(self.axis, (0.1, 0.2, 1)))
        self.front = unit(cross(self.axis, self.side))
        self.length, self.width = math.hypot(*self.axis), tau * radius

    def at(self, u, v):
        radius = self.radius * (0.35 + 0.65 * (4 * u * (1 - u)) ** 0.5 + 0.04 * sin(14 * u))
        c, s = cos(tau * (v % 1)), sin(tau * (v % 1))
        out = [c * a + s * b for a, b in zip(self.side, self.front)]
        return [p + u * a + radius * n for p, a, n in zip(self.start, self.axis, out)], out


class Sheet:
    """One side of the cape."""
    length, width, bone, density, material = 1.1, 0.6, 150, 1.0, CLOTH

    def __init__(self, side):
        self.side = side

    def at(self, u, v):
        x = (v - 0.5) * self.side
        z = -0.19 - 0.12 * u + 0.02 * u * sin(30 * x) + 0.002 * self.side
        out = unit([-u * cos(30 * x) * self.side, -0.1 * self.side, self.side])
        return [0.6 * x, 1.5 - 1.1 * u, z], out


def parts():
    found = [Tube((0, 0.85, 0), (0, 1.52, 0.02), 0.16, 0), Tube((0, 1.52, 0.02), (0, 1.8, 0.05), 0.1, 8, 1.3)]
    for s, bone in (1, 16), (-1, 80):
        found.append(Tube((0.08 * s, 0.9, 0), (0.16 * s, 0, 0.03), 0.075, bone))
        found.append(Tube((0.16 * s, 1.45, 0), (0.6 * s, 1.02, 0.08), 0.045, bone + 8))
        for k in range(5):
            z = 0.08 + 0.018 * (k - 2)
            found.append(Tube((0.6 * s, 1.02, z), (0.67 * s, 0.95, z + 0.001 * k), 0.0085, bone + 16 + 8 * k, 1.6))
    return found + [Sheet(1), Sheet(-1), Tube((0.64, 0.965, -0.3), (0.64, 0.975, 0.6), 0.012, 200, material=PROP)]


def grid_size(part, spacing):
    return [max(3, round(side * part.density / spacing)) for side in (part.length, part.width)]


def grid_faces(first, rows, columns):
    for i in range(rows):
        for a in range(first + i * (columns + 1), first + i * (columns + 1) + columns):
            b = a + columns + 1
            yield a, b + 1, b
            yield a, a + 1, b + 1


def oriented(part, faces):
    """A sheet's rows run downward, so its faces are wound the other way."""
    return faces if isinstance(part, Tube) else ((a, c, b) for a, b, c in faces)


def banded(faces, number, columns, rows, top=0):
    """Adds its band to each face of the part with this number. The faces start at row `top`."""
    count = len(parts())
    first, end = BANDS * number // count, BANDS * (number + 1) // count
    return [(*face, first + (end - first) * (top + at // (2 * columns)) // rows) for at, face in enumerate(faces)]


def wrinkle(x, y, z):
    return (0.0008 * sin(90 * x + 40 * y) * sin(110 * y + 70 * z)
            + 0.00012 * sin(900 * x + 500 * z) * sin(800 * y - 300 * z))


def slots(part, u, v):
    """Up to six bones, strongest first."""
    center, spread = 1 + 5 * u + 0.3 * sin(tau * v), 1.9 + 1.2 * sin(7 * u + tau * v)
    pulls = [((1 - abs(k - center) / (spread + 0.2)), part.bone + k) for k in range(8)]
    pulls = sorted(((pull ** 3, bone) for pull, bone in pulls if pull > 0), reverse=True)[:6]
    total = sum(pull for pull, _ in pulls)
    return [n for pull, bone in pulls for n in (bone, pull / total)] + [0, 0] * (6 - len(pulls))


def original(scale, has_bands):
    vertices, faces = [], []
    for number, part in enumerate(parts()):
        rows, columns = grid_size(part, ORIGINAL_SPACING / scale ** 0.5)
        own = [(3, *face, part.material) for face in oriented(part, grid_faces(len(vertices), rows, columns))]
        faces += banded(own, number, columns, rows) if has_bands else own
        for i in range(rows + 1):
            for j in range(columns + 1):
                u, v = i / rows, j / columns
                point, out = part.at(u, v)
                height = wrinkle(*point)
                x, y, z = [p + height * n for p, n in zip(point, out)]
                color = [round(127 + 120 * sin(t)) for t in (40 * x, 23 * y, 61 * z + part.bone)]
                vertices.append((x, y, z, *color, 255, *slots(part, u, v)))
    return vertices, faces


def simplified(scale, has_normals, has_bands):
    """Each part is cut into islands of 48 rows. A few patches stick far out, or face inward."""
    vertices, faces, rng = [], [], random.Random(1)
    for number, part in enumerate(parts()):
        rows, columns = grid_size(part, SIMPLE_SPACING / scale ** 0.5)
        points = {}
        for i in range(rows + 1):
            for j in range(columns + 1):
                u, v = i / rows, j / columns
                point, out = part.at((i + rng.uniform(0, 0.3)) / (rows + 0.3), v)
                height = 0.001 + 0.0012 * sin(50 * point[0] + 31 * point[1]) + rng.uniform(0, 0.0003)
                patch = sin(16 * u * part.length + part.bone) * sin(tau * 2 * v)
                if part.length > 0.5 and patch > 0.955:
                    height += 0.07
                point = [p + height * n for p, n in zip(point, out)]
                if isinstance(part, Tube) and j == columns:
                    point = points[i, 0][:3]
                normal = [-n for n in out] if patch < -0.98 else out
                points[i, j] = (*point, *(normal if has_normals else ()), u, v)
        for top in range(0, rows, 48):
            bottom = min(top + 48, rows)
            own = [(3, *face) for face in oriented(part, grid_faces(len(vertices), bottom - top, columns))]
            faces += banded(own, number, columns, rows, top) if has_bands else own
            vertices += [points[i, j] for i in range(top, bottom + 1) for j in range(columns + 1)]
    return vertices, faces


def shuffled(vertices, faces):
    rng = random.Random(2)
    places = list(range(len(vertices)))
    rng.shuffle(places)
    moved = [None] * len(vertices)
    for place, vertex in zip(places, vertices):
        moved[place] = vertex
    rng.shuffle(faces)
    return moved, [(3, places[a], places[b], places[c], *rest) for _, a, b, c, *rest in faces]


def save(stem, properties, face_properties, vertices, faces):
    codes = "".join({"float": "f", "uchar": "B", "ushort": "H"}[each.split()[0]] for each in properties)
    for name, form in (".ply", "binary_little_endian"), (".txt.ply", "ascii"):
        header = ["ply", f"format {form} 1.0", f"element vertex {len(vertices)}"]
        header += [f"property {each}" for each in properties] + [f"element face {len(faces)}"]
        header += [f"property {each}" for each in ["list uchar int vertex_indices"] + face_properties]
        with open(stem + name, "wb") as file:
            file.write("\n".join(header + ["end_header\n"]).encode())
            for row_codes, rows in (codes, vertices), ("Biii" + "B" * len(face_properties), faces):
                pack = struct.Struct("<" + row_codes).pack
                line = b" ".join(b"%.7g" if code == "f" else b"%d" for code in row_codes) + b"\n"
                file.writelines(line % row if form == "ascii" else pack(*row) for row in rows)


def make(folder, scale=1.0, shuffle=False, has_normals=True, has_bands=False):
    os.makedirs(folder, exist_ok=True)
    order = shuffled if shuffle else lambda *mesh: mesh
    floats = ["x", "y", "z"] + ["nx", "ny", "nz"] * has_normals + ["s", "t"]
    band = ["uchar part"] * has_bands
    save(f"{folder}/simple", [f"float {name}" for name in floats], band,
         *order(*simplified(scale, has_normals, has_bands)))

    properties = ["float x", "float y", "float z", "uchar red", "uchar green", "uchar blue", "uchar alpha"]
    properties += [each for k in range(6) for each in (f"ushort bone{k}", f"float weight{k}")]
    save(f"{folder}/original", properties, ["uchar material_index"] + band, *order(*original(scale, has_bands)))


if __name__ == "__main__":
    parser = argparse.ArgumentParser()
    parser.add_argument("folder")
    parser.add_argument("--scale", type=float, default=1.0)
    parser.add_argument("--shuffle", action="store_true", help="put the rows in a random order")
    parser.add_argument("--no-normals", action="store_true")
    parser.add_argument("--parts", action="store_true", help="cut both meshes into 200 parts")
    options = parser.parse_args()
    make(options.folder, options.scale, options.shuffle, not options.no_normals, options.parts)
