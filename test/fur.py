#!/usr/bin/env python3
"""Runs the built program, $PROGRAM, on a furry ball whose strands are listed in several orders.

Each order has to give the same files, for about the same work as when they're listed by latitude.
"""
import math
import os
import random
import resource
import subprocess

import ply


def on_ball(longitude, latitude, radius):
    ring = radius * math.cos(latitude)
    return ring * math.cos(longitude), ring * math.sin(longitude), radius * math.sin(latitude)


def skinned(points):
    """Each vertex has a bone that goes by its number."""
    return [(*point, at % 200, 1) for at, point in enumerate(points)]


def transfer(points, faces):
    """Returns both outputs, and the processor's seconds, which a busy machine changes little."""
    ply.save("fur.ply", ply.SKINNED, skinned(points), faces)
    start = resource.getrusage(resource.RUSAGE_CHILDREN).ru_utime
    subprocess.run([os.environ["PROGRAM"], "fur.ply", "ball.ply", "--out", "out.ply", "--report", "list.csv"],
                   check=True, stdout=subprocess.DEVNULL, timeout=30)
    seconds = resource.getrusage(resource.RUSAGE_CHILDREN).ru_utime - start
    with open("out.ply", "rb") as mesh, open("list.csv", "rb") as report:
        return (mesh.read(), report.read()), seconds


def strand(u, v):
    return [on_ball(u, v, 1), on_ball(u, v + 0.002, 1), on_ball(u, v, 1.2)], [(0, 1, 2)]


def card(u, v):
    corners = [on_ball(u, v + side, 1 + 0.2 * step) for step in range(4) for side in (0, 0.02)]
    return corners, [(a, a + 1, a + 3, a + 2) for a in (0, 2, 4)]


ball = [on_ball(i * math.pi / 150, j / 100 - 1.5, 1) for j in range(301) for i in range(301)]
skin = [(a, a + 1, a + 302, a + 301) for a in range(300 * 301) if a % 301 < 300]
ply.save("ball.ply", ply.SKINNED, skinned(ball), skin)

for hair, count in (card, 50_000), (strand, 200_000):
    rng, points, hairs = random.Random(1), list(ball), []
    for _ in range(count):
        u, v = rng.uniform(0, math.tau), math.asin(rng.uniform(-1, 1))
        corners, own = hair(u, v)
        hairs.append(((round(30 * v), u), [[len(points) + at for at in face] for face in own]))
        points += corners

    expected, usual = transfer(points, skin + [face for _, own in sorted(hairs) for face in own])
    scattered = skin + [face for _, own in hairs for face in own]
    for order, faces in ("as scattered", scattered), ("shuffled", rng.sample(scattered, len(scattered))):
        outputs, seconds = transfer(points, faces)
        assert outputs == expected, f"{hair.__name__}s {order}: the files differ"
        assert seconds < 2 + 5 * usual, f"{hair.__name__}s {order}: {seconds:.1f} s, against {usual:.1f} s"
