#!/usr/bin/env python3
"""Runs the built program on a block with thousands of hollows, and as many scraps far from it."""
import itertools

from support import block, run, write_stl

OPTIONS = "--units cm --density 1g/cm3 --shrinkage 0% --melt-loss 0%"
TIME_LIMIT = 20


def cube(x, y, z, side):
    return block([(x + i, y + j, z + k) for k, j, i in itertools.product((0, side), repeat=3)])


def run_model(triangles):
    write_stl("wax.stl", triangles)
    return run(f"wax.stl {OPTIONS}", TIME_LIMIT)


wax = cube(0, 0, 0, 100)
for x, y, z in itertools.product(range(2, 82, 4), repeat=3):
    wax += [triangle[::-1] for triangle in cube(x, y, z, 2)]
    scrap = [(9000 + x, 9000 + y, z), (9001 + x, 9000 + y, z), (9000 + x, 9001 + y, z + 1)]
    wax += [scrap, scrap[::-1]]

ran = run_model(wax)
assert ran.returncode == 0 and "8,000 hollows" in ran.stdout, ran.stdout + ran.stderr
assert ran.stdout.endswith("Charge: 936.000 kg\n"), ran.stdout

# This bar's lower 3000 cm3 is inside out, in the solid wax above the hollows.
bar = block([(50 + x * z // 2, y, 100 + z) for z in (-10, 20) for y in (20, 80) for x in (-1, 1)])
ran = run_model(wax + bar)
assert ran.returncode == 1 and "passes through itself" in ran.stderr, ran.stdout + ran.stderr
assert abs(float(ran.stderr.split("about ")[1].split()[0]) / 3000 - 1) < 0.03, ran.stderr
