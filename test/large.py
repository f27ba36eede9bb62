#!/usr/bin/env python3
"""Runs the built program, $PROGRAM, on 2 million triangles and 100,000 vertices.

The original is a ring with two shells around it. One faces inward and one is excluded, and both
are closer to the simplified mesh than the ring is. The excluded one has two materials, one at each
end of the file. The ring's detail is a formula of position, which gives each vertex's answer.
"""
import csv
import filecmp
import math
import os
import struct
import subprocess
import time

import ply

BONES = 48
SHELL_BONE = 900
MATERIAL = ["uchar material_index"]
RING, LINING, SIMPLIFIED, ARMOR, BUMP = 0.40, 0.408, 0.41, 0.412, 0.6  # Radii of the tube.


def point(u, v, radius):
    across = 1 + radius * math.cos(math.tau * v)
    height = radius * math.sin(math.tau * v)
    return across * math.cos(math.tau * u), across * math.sin(math.tau * u), height


def color(u, v):
    return 127 + 120 * math.sin(math.tau * u), 127 + 120 * math.cos(math.tau * v), 60


def influences(u):
    """Six bones, of which the console keeps four. The offset avoids a tie for fourth place."""
    center = u * BONES + 0.004
    first = math.floor(center) - 2
    return [(b % BONES, math.exp(-((b - center) ** 2))) for b in range(first, first + 6)]


def grid(rows, columns):
    """The last row and column repeat the first, as at a texture's seam."""
    return [(i % rows / rows, j % columns / columns)
            for i in range(rows + 1) for j in range(columns + 1)]


def grid_faces(rows, columns, first, material, is_reversed=False):
    for i in range(rows):
        for j in range(columns):
            a = first + i * (columns + 1) + j
            b = a + columns + 1
            for corners in (a, b, b + 1), (a, b + 1, a + 1):
                yield *(corners[::-1] if is_reversed else corners), material


def save_original():
    vertices, faces = [], list(grid_faces(1400, 600, 0, 0))
    slots = {}
    for u, v in grid(1400, 600):
        if u not in slots:
            slots[u] = [number for pair in influences(u) for number in pair]
        vertices.append((*point(u, v, RING), *map(round, color(u, v)), *slots[u]))

    for radius, material in (LINING, 0), (ARMOR, 3):
        faces += grid_faces(400, 200, len(vertices), material, is_reversed=radius == LINING)
        vertices += [(*point(u, v, radius), 0, 0, 255, SHELL_BONE, 1, *[0] * 10)
                     for u, v in grid(400, 200)]

    # The armor's second half gets material 4, and moves to the front.
    half = 400 * 200
    faces = [(*face[:-1], 4) for face in faces[-half:]] + faces[:-half]

    properties = ply.PLACED + ["uchar red", "uchar green", "uchar blue"]
    properties += [each for k in range(6) for each in (f"ushort bone{k}", f"float weight{k}")]
    ply.save("original.ply", properties, vertices, faces, MATERIAL)


def is_on_bump(u, v):
    return math.hypot(u - 0.3, (v - 0.25) / 2) < 0.03


def transfer(simplified, out, report):
    subprocess.run([os.environ["PROGRAM"], "original.ply", simplified, "--exclude", "3",
                    "--exclude", "4", "--out", out, "--report", report], check=True)


save_original()
places = grid(500, 200)
positions = [struct.pack("<3f", *point(u, v, BUMP if is_on_bump(u, v) else SIMPLIFIED))
             for u, v in places]
vertices = [struct.unpack("<3f", position) for position in positions]
faces = list(grid_faces(500, 200, 0, 0))
ply.save("simplified.ply", ply.PLACED, vertices, faces, MATERIAL)

start = time.monotonic()
transfer("simplified.ply", "out.ply", "list.csv")
print(f"took {time.monotonic() - start:.2f} s")

body = ply.body("out.ply")
layout = struct.Struct("<12s4B" + "HB" * 4 + "B")
end = layout.size * len(places)
assert body[end:] == b"".join(struct.pack("<B3iB", 3, *face) for face in faces)

flagged = []
for at, (position, *row, flags) in enumerate(layout.iter_unpack(body[:end])):
    u, v = places[at]
    weights = {bone: amount for bone, amount in zip(row[4::2], row[5::2]) if amount}
    assert position == positions[at], at
    assert sum(weights.values()) == 255 and SHELL_BONE not in weights and row[2] == 60, at
    assert bool(flags & 1) == is_on_bump(u, v), at
    if flags:
        flagged.append(at)

    # Around the bump the vertices face sideways, so the formula only holds away from it.
    if math.hypot(u - 0.3, (v - 0.25) / 2) > 0.04:
        assert flags == 0, at
        assert all(abs(got - wanted) <= 1.5 for got, wanted in zip(row, color(u, v))), at
        kept = sorted(influences(u), key=lambda pair: -pair[1])[:4]
        total = sum(share for _, share in kept)
        assert all(abs(weights.get(b, 0) - 255 * share / total) <= 2 for b, share in kept), at

with open("list.csv") as file:
    report = list(csv.DictReader(file))
assert sorted(int(row["vertex"]) for row in report) == flagged
for row in report:
    at = int(row["vertex"])
    assert (row["origin"] != "direct") == is_on_bump(*places[at]), at

# The same mesh as text gets the same numbers. It's more than the 16 blocks that are saved at once.
ply.save("simplified.txt.ply", ply.PLACED, vertices, faces, MATERIAL, ply.TEXT)
assert os.path.getsize("simplified.txt.ply") > 17 << 19
transfer("simplified.txt.ply", "out.txt.ply", "list.txt.csv")
assert filecmp.cmp("list.txt.csv", "list.csv", shallow=False)

lines = ply.body("out.txt.ply").decode().splitlines()
assert lines[len(places):] == ["3 %d %d %d %d" % face for face in faces]
for line, wanted in zip(lines, layout.iter_unpack(body[:end])):
    words = line.split()
    assert (struct.pack("<3f", *map(float, words[:3])), *map(int, words[3:])) == wanted, line

# Almost nothing is compatible here, and nothing is out of reach. This takes a few seconds if the
# search skips whole branches that face the wrong way, and many minutes if it doesn't.
subprocess.run([os.environ["PROGRAM"], "original.ply", "simplified.ply", "--max-angle", "0.1",
                "--max-distance", "100", "--out", "out.ply", "--report", "list.csv"],
               check=True, timeout=90)
