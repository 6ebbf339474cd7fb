#!/usr/bin/env python3
"""Runs the built program on a stack of sloping cores that touch. All of their boxes meet."""
from support import block, run, write_stl

OPTIONS = "--units cm --density 1g/cm3 --shrinkage 0% --melt-loss 0%"
CORES = 80
TIME_LIMIT = 20


def write_slab(name, base, top):
    corners = [(x, y, z + x) for z in (base, top) for y in (0, 100) for x in (0, 100)]
    write_stl(name, block(corners))


def run_stack():
    cores = " ".join(f"--core core{at}.stl" for at in range(CORES))
    return run(f"wax.stl {OPTIONS} {cores}", TIME_LIMIT)


write_slab("wax.stl", 0, CORES + 1)
for at in range(CORES):
    write_slab(f"core{at}.stl", at, at + 1)
ran = run_stack()
assert ran.returncode == 0, ran.stderr
assert ran.stdout.endswith("Charge: 10.000 kg\n"), ran.stdout

# The casting is one slab thick, so this overlap is 1.1 thousandths of it.
write_slab("core40.stl", 40, 41.0011)
ran = run_stack()
assert ran.returncode == 1 and ran.stdout == "", ran.stdout
assert "core40.stl overlaps core41.stl" in ran.stderr and ran.stderr.count(".stl") == 2, ran.stderr
