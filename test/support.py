"""What the scripts here share: a box's triangles, a writer of STL and a runner of the program."""
import os
import subprocess

FACES = [(0, 2, 3, 1), (4, 5, 7, 6), (0, 1, 5, 4), (2, 6, 7, 3), (0, 4, 6, 2), (1, 3, 7, 5)]


def block(corners):
    """Returns the triangles of a six-sided block. They face outward if its eight corners are in
    order of z, then y, then x."""
    return [
        [corners[at] for at in triangle]
        for a, b, c, d in FACES
        for triangle in [(a, b, c), (a, c, d)]
    ]


def write_stl(name, triangles, number="%s"):
    """Writes triangles of (x, y, z) corners, with each coordinate in the format `number`."""
    vertex = f"vertex {number} {number} {number}\n"
    facet = f"facet normal 0 0 0\nouter loop\n{vertex * 3}endloop\nendfacet\n"
    with open(name, "w") as file:
        file.write("solid\n")
        file.writelines(facet % (*a, *b, *c) for a, b, c in triangles)
        file.write("endsolid\n")


def run(arguments, time_limit=None):
    """Runs the built program with these arguments, which are split at spaces. It raises an error if
    that takes more than `time_limit` seconds."""
    command = [os.environ["PROGRAM"], *arguments.split()]
    return subprocess.run(command, capture_output=True, text=True, timeout=time_limit)
