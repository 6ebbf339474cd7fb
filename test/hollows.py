#!/usr/bin/env python3
"""Runs the built program on a block with thousands of hollows, and as many scraps far from it."""
import itertools
import os
import subprocess

OPTIONS = "--units cm --density 1g/cm3 --shrinkage 0% --melt-loss 0%".split()
FACES = [(0, 2, 3, 1), (4, 5, 7, 6), (0, 1, 5, 4), (2, 6, 7, 3), (0, 4, 6, 2), (1, 3, 7, 5)]
TIME_LIMIT = 20


def block(corners):
    return [
        [corners[at] for at in triangle]
        for a, b, c, d in FACES
        for triangle in [(a, b, c), (a, c, d)]
    ]


def cube(x, y, z, side):
    return block([(x + i, y + j, z + k) for k, j, i in itertools.product((0, side), repeat=3)])


def run(triangles):
    with open("wax.stl", "w") as file:
        file.write("solid\n")
        for triangle in triangles:
            vertices = "".join("vertex %d %d %d\n" % corner for corner in triangle)
            file.write(f"facet normal 0 0 0\nouter loop\n{vertices}endloop\nendfacet\n")
        file.write("endsolid\n")
    command = [os.environ["PROGRAM"], "wax.stl", *OPTIONS]
    return subprocess.run(command, capture_output=True, text=True, timeout=TIME_LIMIT)


wax = cube(0, 0, 0, 100)
for x, y, z in itertools.product(range(2, 82, 4), repeat=3):
    wax += [triangle[::-1] for triangle in cube(x, y, z, 2)]
    scrap = [(9000 + x, 9000 + y, z), (9001 + x, 9000 + y, z), (9000 + x, 9001 + y, z + 1)]
    wax += [scrap, scrap[::-1]]

ran = run(wax)
assert ran.returncode == 0 and "8,000 hollows" in ran.stdout, ran.stdout + ran.stderr
assert ran.stdout.endswith("Charge: 936.000 kg\n"), ran.stdout

# This bar's lower 3000 cm3 is inside out, in the solid wax above the hollows.
bar = block([(50 + x * z // 2, y, 100 + z) for z in (-10, 20) for y in (20, 80) for x in (-1, 1)])
ran = run(wax + bar)
assert ran.returncode == 1 and "passes through itself" in ran.stderr, ran.stdout + ran.stderr
assert abs(float(ran.stderr.split("about ")[1].split()[0]) / 3000 - 1) < 0.03, ran.stderr
