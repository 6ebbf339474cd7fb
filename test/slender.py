#!/usr/bin/env python3
"""Runs the built program on hollow shapes as CAD programs mesh them, in long, thin triangles.

Those triangles' boxes meet thousands of others, and the check of a hollow looks at each such pair.
"""
import math

from support import run, write_stl

OPTIONS = "--units mm --density 1g/cm3 --shrinkage 0% --melt-loss 0% --weight-units g"
SIDES = 3000
TIME_LIMIT = 20


def turned(profile):
    """Yields the outward triangles of a profile of (radius, height) that's spun about the z axis."""
    angles = [2 * math.pi * (step % SIDES) / SIDES for step in range(SIDES + 1)]
    rows = [[(r * math.cos(a), r * math.sin(a), z) for a in angles] for r, z in profile]
    for lower, upper in zip(rows, rows[1:]):
        for step in range(SIDES):
            yield lower[step], lower[step + 1], upper[step + 1]
            yield lower[step], upper[step + 1], upper[step]


def posed(corner, tilt, scale):
    x, y, z = corner
    cos, sin = math.cos(tilt), math.sin(tilt)
    y, z = cos * y - sin * z, sin * y + cos * z
    x, z = cos * x - sin * z, sin * x + cos * z
    return scale * x, scale * y, scale * z


def enclosed(profile):
    slices = zip(profile, profile[1:])
    return sum(math.pi / 3 * (r * r + r * s + s * s) * (top - z) for (r, z), (s, top) in slices)


def check(name, outside, inside, tilt, scale):
    triangles = [*turned(outside), *turned(inside[::-1])]
    write_stl(name, ([posed(c, tilt, scale) for c in triangle] for triangle in triangles), "%e")
    ran = run(f"{name} {OPTIONS}", TIME_LIMIT)
    assert ran.returncode == 0, ran.stderr[:1000]
    assert "1 hollow" in ran.stdout and "Warning" not in ran.stdout, ran.stdout
    charge = float(ran.stdout.split("Charge: ")[1].split()[0])
    cubic_mm = (enclosed(outside) - enclosed(inside)) * scale**3
    assert math.isclose(charge, cubic_mm / 1000, rel_tol=1e-4), ran.stdout


def cone(radius, base, tip):
    return [(0, base), (radius, base), (0, tip)]


def drum(radius, base, top):
    return [(0, base), (radius, base), (radius, top), (0, top)]


# The largest scale puts corners near the limit of a billion units, where products are widest.
for tilt, scale in [(0, 1), (0.7, 1), (0.7, 2e6)]:
    check("cone.stl", cone(100, 0, 300), cone(94, 4, 285), tilt, scale)
    check("drum.stl", drum(100, 0, 300), drum(96, 4, 296), tilt, scale)
