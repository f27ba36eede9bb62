#!/usr/bin/env python3
"""Runs the built program, $PROGRAM, with every part that there can be, and tens of thousands of pairs.

The original is two floors of tiles, one just above the other. Each tile is a part, and is on the
bone of the same number, so a vertex's bone says which part it took from.
"""
import os
import random
import struct
import subprocess

import ply

PARTS = 65_536
FLOOR, ROW, GAP = PARTS // 2, 256, 0.25
NAME = b"r\xe9gion".decode(errors="surrogateescape")  # It isn't UTF-8.


def shuffled(faces):
    return random.Random(1).sample(faces, len(faces))


def rows(faces):
    """The vertices and faces to save, for faces that are each a part and three vertices of their own."""
    return ([vertex for _, vertices in faces for vertex in vertices],
            [(3 * at, 3 * at + 1, 3 * at + 2, part) for at, (part, _) in enumerate(faces)])


def tile(part):
    x, y, z = part % ROW, part % FLOOR // ROW, part // FLOOR * GAP
    return [(x + dx, y + dy, z, part, 1) for dx, dy in ((0, 0), (1, 0), (0, 1))]


def patch(part):
    """A small triangle that lies on a tile."""
    x, y, z, *_ = tile(part)[0]
    return [(x + dx, y + dy, z, 0, 0, 1) for dx, dy in ((0.25, 0.25), (0.5, 0.25), (0.25, 0.5))]


def across(part):
    return (part + FLOOR) % PARTS


def check(name, encoding, faces, pairs, bones_for):
    """`bones_for` gives the bones that a face's corners should get, by direct transfer."""
    faces = shuffled(faces)
    ply.save("new.ply", ply.AIMED, *rows(faces), [f"double {NAME}"], encoding)
    command = [os.environ["PROGRAM"], "old.ply", "new.ply", "--out", "out.ply", "--report", "list.csv",
               "--max-bones", "1", "--max-distance", "1000", "--parts", NAME]
    subprocess.run(command + [f"--pair={to}:{source}" for to, source in pairs], check=True, timeout=60)
    body = ply.body("out.ply")
    count = 3 * len(faces)
    if encoding == ply.TEXT:
        found = [tuple(map(int, line.split()[6:])) for line in body.splitlines()[:count]]
    else:
        found = list(struct.iter_unpack("<24xHBB", body[:28 * count]))
    assert found == [(bone, 255, 0) for face in faces for bone in bones_for(*face)], (name, encoding)


def under(vertex):
    x, y, z, *_ = vertex
    return int(x) + ROW * int(y) + (FLOOR if z else 0)


for encoding in ply.BINARY, ply.TEXT:
    tiles = shuffled([(part, tile(part)) for part in range(PARTS)])
    ply.save("old.ply", ply.SKINNED, *rows(tiles), [f"ushort {NAME}"], encoding)

    swapped = [(part, patch(across(part))) for part in range(PARTS)]
    check("each patch is on the wrong floor", encoding, swapped, [], lambda part, _: [part] * 3)

    pairs = [(part, "any" if part % 2 else across(part)) for part in range(20_000)]
    check("many parts have a pair", encoding, swapped, pairs,
          lambda part, _: [across(part) if part < 20_000 else part] * 3)

    mitten = [(7, patch(across(part))) for part in range(20_000)]
    check("one part has many pairs", encoding, mitten, [(7, part) for part in range(20_000)],
          lambda _, vertices: [across(under(vertices[0]))] * 3)

    # The spot is on tile 0, which is the only one that it may not take from.
    fan = [(part, patch(0)[:1] + patch(across(part))[1:]) for part in range(1, PARTS) if part != FLOOR]
    fan.append((FLOOR, patch(0)))
    check("nearly all the parts meet in one spot", encoding, fan, [], lambda part, _: [FLOOR, part, part])

    # Each patch is in two parts, so no two of them have the same choice.
    bordered = [(7, patch(part)) for part in range(5_000)] + [(across(part), patch(part)) for part in range(5_000)]
    check("a part with many pairs borders many others", encoding, bordered, [(7, part) for part in range(5_000)],
          lambda _, vertices: [under(vertices[0])] * 3)
