#!/usr/bin/env python3
"""Runs the built program, $PROGRAM, on large meshes whose points are bunched together.

Each case takes a second or two, and minutes if the work grows with the square of the bunch.
"""
import math
import os
import random
import struct
import subprocess

import ply

UP = (0, 0, 1)


def sheet(side, rest):
    """A wavy square. Each vertex has `rest` after its position."""
    steps = [at / side for at in range(side + 1)]
    vertices = [(x, y, 0.1 * math.sin(9 * x) * math.sin(7 * y), *rest) for x in steps for y in steps]
    firsts = [i * (side + 1) + j for i in range(side) for j in range(side)]
    return vertices, [face for a in firsts
                      for face in ((a, a + side + 1, a + side + 2), (a, a + side + 2, a + 1))]


def check(name, original, simplified, direct, *options):
    ply.save("original.ply", ply.SKINNED, *original)
    ply.save("simplified.ply", ply.AIMED, *simplified)
    command = [os.environ["PROGRAM"], "original.ply", "simplified.ply", "--max-distance", "0.02",
               "--out", "out.ply", "--report", "list.csv", *options]
    try:
        summary = subprocess.run(command, check=True, stdout=subprocess.PIPE, timeout=30).stdout
    except subprocess.TimeoutExpired:
        raise SystemExit(f"{name}: it took over 30 s")
    assert summary.decode().startswith(f"{direct} direct, {len(simplified[0]) - direct} filled"), name


def with_vertices(mesh, more):
    return mesh[0] + more, mesh[1]


small, simple = sheet(40, (1, 1)), sheet(20, UP)
matched = len(simple[0])
PILE = 500_000

check("unused vertices at the origin", small, with_vertices(simple, [(0,) * 6] * PILE), matched)
check("a pile that faces away", small, with_vertices(simple, [(0, 0, 0, 0, 0, -1)] * PILE), matched)

# The pile is the nearest match for every one of the loose vertices.
loose = [(-1 - at / PILE, -1, 0, *UP) for at in range(PILE)]
check("loose vertices that follow a pile", small, with_vertices(simple, [(0, 0, 0, *UP)] * PILE + loose),
      matched + PILE)

# A prop that's hidden by scaling it to nothing is a pile in both meshes.
vertices, faces = with_vertices(small, [(0, 0, 0.01, 2, 1)] * 3)
hidden = vertices, faces + [range(len(vertices) - 3, len(vertices))] * PILE
check("a prop with no size", hidden, with_vertices(simple, [(0, 0, 0.01, *UP)] * PILE), matched + PILE)

# A pile is on a floor, beside a wall and under a ceiling, which each have a bone. A third of it faces
# each one's way. All of it gets the floor's bone, and the third that matched the ceiling is flagged.
room = ([(x, y, 0, 1, 1) for x, y in ((-1, -1), (1, -1), (0, 1))]
        + [(-0.01, y, z, 2, 1) for y, z in ((-1, -1), (1, -1), (0, 1))]
        + [(x, y, 0.01, 3, 1) for x, y in ((-1, -1), (0, 1), (1, -1))])
trio = [(0, 0, 0, 1, 0, 0), (0, 0, 0, 0, 0, -1), (0, 0, 0, *UP)]
check("a pile whose seam is closed", (room, [(0, 1, 2), (3, 4, 5), (6, 7, 8)]), (trio * (PILE // 3), []),
      2 * (PILE // 3), "--close-seams")
rows = struct.iter_unpack("<24xHB9xB", ply.body("out.ply"))
assert list(rows) == [(1, 255, 0), (1, 255, 1), (1, 255, 0)] * (PILE // 3)


def with_stray(mesh, distance):
    """Adds a triangle that's far away, beside which all the rest is in one spot."""
    vertices, faces = mesh
    corners = [(distance * x, distance * y, distance, *vertices[0][3:]) for x, y in ((1, 1), (2, 1), (1, 2))]
    return vertices + corners, faces + [range(len(vertices), len(vertices) + 3)]


def shuffled(rows, run=1):
    runs = [rows[at:at + run] for at in range(0, len(rows), run)]
    random.Random(1).shuffle(runs)
    return [row for each in runs for row in each]


(vertices, faces), dense = sheet(600, (1, 1)), sheet(400, UP)
matched = len(dense[0])
check("a stray triangle, with the faces in no order", with_stray((vertices, shuffled(faces)), 1e6), dense,
      matched)
check("a stray beyond a stray", with_stray(with_stray((vertices, shuffled(faces)), 1e6), 1e20), dense, matched)

# Each run of sixteen faces is together, so it's only whole leaves that have to be sorted.
check("a stray triangle, with strips in no order", with_stray((vertices, shuffled(faces, 16)), 1e6),
      (dense[0] * 8, []), 8 * matched)

# Loose vertices look for the nearest that matched, among the simplified mesh's own.
points = shuffled(sheet(700, UP)[0])
loose = [(x, y, z + 0.05, *UP) for x, y, z, *_ in points]
check("a stray in a simplified mesh that's in no order", small, with_stray((points + loose, []), 1e6),
      len(points))
