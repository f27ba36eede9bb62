#!/usr/bin/env python3
"""Runs the built program, $PROGRAM, on a furry ball whose strands are listed in several orders.

Each order has to give the same files, for about the same work as when they're listed by latitude.
"""
import math
import os
import random
import resource
import struct
import subprocess


def on_ball(longitude, latitude, radius):
    ring = radius * math.cos(latitude)
    return ring * math.cos(longitude), ring * math.sin(longitude), radius * math.sin(latitude)


def save(name, points, faces):
    """Each vertex has a bone that goes by its number."""
    header = ["ply", "format binary_little_endian 1.0", f"element vertex {len(points)}"]
    header += [f"property float {each}" for each in ("x", "y", "z", "bone0", "weight0")]
    header += [f"element face {len(faces)}", "property list uchar int vertex_indices", "end_header\n"]
    with open(name, "wb") as file:
        file.write("\n".join(header).encode())
        file.writelines(struct.pack("<5f", *point, at % 200, 1) for at, point in enumerate(points))
        file.writelines(struct.pack(f"<B{len(face)}i", len(face), *face) for face in faces)


def transfer(points, faces):
    """Returns both outputs, and the processor's seconds, which a busy machine changes little."""
    save("fur.ply", points, faces)
    start = resource.getrusage(resource.RUSAGE_CHILDREN).ru_utime
    subprocess.run([os.environ["PROGRAM"], "fur.ply", "ball.ply", "--out", "out.ply", "--report", "list.csv"],
                   check=True, stdout=subprocess.DEVNULL, timeout=30)
    seconds = resource.getrusage(resource.RUSAGE_CHILDREN).ru_utime - start
    with open("out.ply", "rb") as mesh, open("list.csv", "rb") as report:
        return (mesh.read(), report.read()), seconds


def strand(u, v):
    return [on_ball(u, v, 1), on_ball(u, v + 0.002, 1), on_ball(u, v, 1.2)], [(0, 1, 2)]


def card(u, v):
    corners = [on_ball(u, v + side, 1 + 0.2 * step) for step in range(4) for side in (0, 0.02)]
    return corners, [(a, a + 1, a + 3, a + 2) for a in (0, 2, 4)]


ball = [on_ball(i * math.pi / 150, j / 100 - 1.5, 1) for j in range(301) for i in range(301)]
skin = [(a, a + 1, a + 302, a + 301) for a in range(300 * 301) if a % 301 < 300]
save("ball.ply", ball, skin)

for hair, count in (card, 50_000), (strand, 200_000):
    rng, points, hairs = random.Random(1), list(ball), []
    for _ in range(count):
        u, v = rng.uniform(0, math.tau), math.asin(rng.uniform(-1, 1))
        corners, own = hair(u, v)
        hairs.append(((round(30 * v), u), [[len(points) + at for at in face] for face in own]))
        points += corners

    expected, usual = transfer(points, skin + [face for _, own in sorted(hairs) for face in own])
    scattered = skin + [face for _, own in hairs for face in own]
    for order, faces in ("as scattered", scattered), ("shuffled", rng.sample(scattered, len(scattered))):
        outputs, seconds = transfer(points, faces)
        assert outputs == expected, f"{hair.__name__}s {order}: the files differ"
        assert seconds < 2 + 5 * usual, f"{hair.__name__}s {order}: {seconds:.1f} s, against {usual:.1f} s"
