#!/usr/bin/env python3
"""Runs the built program on a finely meshed hollow ball, and on the same with holes in it.

The optional argument is the number of rings. Each shell has about 4 * rings^2 triangles.
"""
import math
import os
import subprocess
import sys

RINGS = int(sys.argv[1]) if len(sys.argv) > 1 else 150
OPTIONS = "--units mm --density 8.8g/cm3 --shrinkage 4% --melt-loss 5% --weight-units g".split()


def sphere(radius):
    """Yields triangles that face outward. As from many exporters, those at a pole are collapsed,
    and the seam's corners differ by the noise in sin and cos."""

    def corner(ring, step):
        down, around = math.pi * ring / RINGS, math.pi * step / RINGS
        across = radius * math.sin(down)
        point = (across * math.cos(around), across * math.sin(around), radius * math.cos(down))
        return "%e %e %e" % point

    rows = [[corner(ring, step) for step in range(2 * RINGS + 1)] for ring in range(RINGS + 1)]
    for upper, lower in zip(rows, rows[1:]):
        for step in range(2 * RINGS):
            yield upper[step], lower[step], lower[step + 1]
            yield upper[step], lower[step + 1], upper[step + 1]


def run(name, triangles):
    facet = "facet normal 0 0 0\nouter loop\nvertex %s\nvertex %s\nvertex %s\nendloop\nendfacet\n"
    with open(name, "w") as file:
        file.write("solid\n")
        file.writelines(facet % triangle for triangle in triangles)
        file.write("endsolid\n")
    return subprocess.run([os.environ["PROGRAM"], name, *OPTIONS], capture_output=True, text=True)


outside = list(sphere(200))
ran = run("ball.stl", outside + [(a, c, b) for a, b, c in sphere(196)])
assert ran.returncode == 0, ran.stderr[:1000]
assert "1 hollow" in ran.stdout, ran.stdout

# The flat facets lose 5/12 (pi / rings)^2 of a true sphere's volume.
cubic_cm = 4 / 3 * math.pi * (20**3 - 19.6**3) * (1 - 5 / 12 * (math.pi / RINGS) ** 2)
charge = float(ran.stdout.split("Charge: ")[1].split()[0])
assert math.isclose(charge, cubic_cm * 8.8 / 0.96 / 0.95, rel_tol=1e-5), ran.stdout

# Keeping one triangle of each pair leaves every edge open.
loose = outside[4 * RINGS :: 2]
ran = run("sieve.stl", loose[: -2 * RINGS])
assert ran.returncode == 1 and ran.stdout == "", ran.stdout
assert ran.stderr.count(": open,") == 3 * (len(loose) - 2 * RINGS), ran.stderr[:1000]
