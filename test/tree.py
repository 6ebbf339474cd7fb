#!/usr/bin/env python3
"""Runs the built program on the largest trees and the largest room that the options allow."""
import math
from fractions import Fraction

from support import run, write_stl

PI = Fraction("3.141592653589793239")
CHANNELS = 2000


def run_tree(side, options):
    """Runs a job on the corner of a cube, whose volume is side^3 / 6."""
    o, x, y, z = (0, 0, 0), (side, 0, 0), (0, side, 0), (0, 0, side)
    write_stl("wax.stl", [(o, y, x), (o, x, z), (o, z, y), (x, y, z)])
    return run(f"wax.stl --copies 1000 --shrinkage 0% --melt-loss 50% {options}")


# Every size and count is at its limit. A cubic metre of this metal weighs 25,000 kg.
cone = "1e27x1e27to5e26"
heaviest = f"--units m --density 25e-6kg/mm3 --cup {cone}"
heaviest += f" --sprue 1000@{cone} --runner 1000@{cone}" * CHANNELS
cone_volume = PI * 10**81 * Fraction(7, 4) / 12
to_fill = 1000 * Fraction(10**27, 6) + (1001 * 1000 * CHANNELS + 1) * cone_volume
charge = "%d.%03d kg" % divmod(math.ceil(to_fill * 25_000 * 2 * 1000), 1000)

ran = run_tree("1e9", heaviest)
assert ran.returncode == 0 and ran.stdout.endswith(f"Charge: {charge}\n"), ran.stderr

ran = run_tree("1e9", heaviest + " --crucible 1e27kg")
assert ran.returncode == 1 and ran.stdout == "", ran.stderr
assert charge in ran.stderr and "room for 0 copies" in ran.stderr, ran.stderr

# The largest step, and the one just under it, which doesn't divide a power of ten.
for step in [10**30, 10**30 - 1]:
    stepped = math.ceil(to_fill * 25_000 * 2 * 1000 / step) * step
    ran = run_tree("1e9", heaviest + f" --scale-step {step}e-3")
    assert ran.stdout.endswith("Charge: %d.%03d kg\n" % divmod(stepped, 1000)), ran.stderr

# The smallest model has 10^-27 / 6 mm3, and each mm3 of the lightest metal weighs 10^-6 kg.
ran = run_tree("1e-9", "--units mm --density 1e6g/m3 --crucible 1e27kg")
assert ran.stdout.endswith(f"room for {3 * 10**60} copies\n"), ran.stdout + ran.stderr

# This crucible holds just one step, which is 0.6 of it.
ran = run_tree("1e-9", "--units mm --density 1e6g/m3 --crucible 1e27kg --scale-step 6e26")
assert ran.stdout.endswith(f"room for {18 * 10**59} copies\n"), ran.stdout + ran.stderr
