#!/usr/bin/env python3
"""Runs the built program on a finely meshed hollow ball, and on the same with holes in it.

The optional argument is the number of rings. Each shell has about 4 * rings^2 triangles.
"""
import math
import sys

from support import run, write_stl

RINGS = int(sys.argv[1]) if len(sys.argv) > 1 else 150
OPTIONS = "--units mm --density 8.8g/cm3 --shrinkage 4% --melt-loss 5% --weight-units g"


def sphere(radius):
    """Yields triangles that face outward. As from many exporters, those at a pole are collapsed,
    and the seam's corners differ by the noise in sin and cos."""

    def corner(ring, step):
        down, around = math.pi * ring / RINGS, math.pi * step / RINGS
        across = radius * math.sin(down)
        return across * math.cos(around), across * math.sin(around), radius * math.cos(down)

    rows = [[corner(ring, step) for step in range(2 * RINGS + 1)] for ring in range(RINGS + 1)]
    for upper, lower in zip(rows, rows[1:]):
        for step in range(2 * RINGS):
            yield upper[step], lower[step], lower[step + 1]
            yield upper[step], lower[step + 1], upper[step + 1]


def run_model(name, triangles):
    write_stl(name, triangles, "%e")
    return run(f"{name} {OPTIONS}")


outside = list(sphere(200))
ran = run_model("ball.stl", outside + [(a, c, b) for a, b, c in sphere(196)])
assert ran.returncode == 0, ran.stderr[:1000]
assert "1 hollow" in ran.stdout, ran.stdout

# The flat facets lose 5/12 (pi / rings)^2 of a true sphere's volume.
cubic_cm = 4 / 3 * math.pi * (20**3 - 19.6**3) * (1 - 5 / 12 * (math.pi / RINGS) ** 2)
charge = float(ran.stdout.split("Charge: ")[1].split()[0])
assert math.isclose(charge, cubic_cm * 8.8 / 0.96 / 0.95, rel_tol=1e-5), ran.stdout

# Keeping one triangle of each pair leaves every edge open.
loose = outside[4 * RINGS :: 2]
ran = run_model("sieve.stl", loose[: -2 * RINGS])
assert ran.returncode == 1 and ran.stdout == "", ran.stdout
assert ran.stderr.count(": open,") == 3 * (len(loose) - 2 * RINGS), ran.stderr[:1000]
