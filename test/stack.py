#!/usr/bin/env python3
"""Runs the built program on a stack of sloping cores that touch. All of their boxes meet."""
import os
import subprocess

OPTIONS = "--units cm --density 1g/cm3 --shrinkage 0% --melt-loss 0%".split()
FACES = [(0, 2, 3, 1), (4, 5, 7, 6), (0, 1, 5, 4), (2, 6, 7, 3), (0, 4, 6, 2), (1, 3, 7, 5)]
CORES = 80
TIME_LIMIT = 20


def write_slab(name, base, top):
    corners = [f"vertex {x} {y} {z + x}\n" for z in (base, top) for y in (0, 100) for x in (0, 100)]
    with open(name, "w") as file:
        file.write("solid\n")
        for a, b, c, d in FACES:
            for triangle in (a, b, c), (a, c, d):
                vertices = "".join(corners[at] for at in triangle)
                file.write(f"facet normal 0 0 0\nouter loop\n{vertices}endloop\nendfacet\n")
        file.write("endsolid\n")


def run():
    cores = [word for at in range(CORES) for word in ("--core", f"core{at}.stl")]
    command = [os.environ["PROGRAM"], "wax.stl", *OPTIONS, *cores]
    return subprocess.run(command, capture_output=True, text=True, timeout=TIME_LIMIT)


write_slab("wax.stl", 0, CORES + 1)
for at in range(CORES):
    write_slab(f"core{at}.stl", at, at + 1)
ran = run()
assert ran.returncode == 0, ran.stderr
assert ran.stdout.endswith("Charge: 10.000 kg\n"), ran.stdout

# The casting is one slab thick, so this overlap is 1.1 thousandths of it.
write_slab("core40.stl", 40, 41.0011)
ran = run()
assert ran.returncode == 1 and ran.stdout == "", ran.stdout
assert "core40.stl overlaps core41.stl" in ran.stderr and ran.stderr.count(".stl") == 2, ran.stderr
