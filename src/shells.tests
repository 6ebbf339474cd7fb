import random
import ./shapes { box, cube, flipped, numbered, point, scraps, twisted_bar }

fn hollow(low: Int, high: Int) -> List<Triangle> { flipped(cube(low, high)) }

fn counts(shells: [Shell]) -> (Size, Size) {
  (shells.count(shell => shell.kind == :piece), shells.count(shell => shell.kind == :hollow))
}

test "pieces and hollows are counted, even if the whole mesh is flipped" {
  (triangles, pieces, hollows) = each(
    (cube(0, 9), 1, 0),
    (cube(0, 9) + cube(9, 12), 2, 0),
    (hollow(1, 8) + cube(0, 9), 1, 1),
    (cube(0, 9) + hollow(1, 3) + hollow(4, 8), 1, 2),
    (cube(0, 9) + hollow(1, 8) + cube(2, 7) + hollow(3, 6), 2, 2),
  )
  expect counts(survey(triangles)) == (pieces, hollows)
  expect counts(survey(flipped(triangles))) == (pieces, hollows)
}

test "a shell whose fold cancels the rest of it is no piece, and a scrap isn't listed" {
  triangles = cube(-9, -1) + twisted_bar(60, 60) + scraps()[0]
  expect survey(triangles).map(shell => shell.kind) == [:piece, :balanced]
}

test "a flipped shell is a stray unless it's clear inside" {
  // Far off, just as large, sharing a corner, poking out, and against a wall.
  stray = each(
    hollow(20, 22),
    hollow(20, 29),
    hollow(9, 11),
    hollow(5, 11),
    flipped(box(point(0, 1, 1), point(3, 3, 3))),
  )
  expect survey(numbered(cube(0, 9) + stray)) fails Stray { line: 86 }
}

test "a hollow can't be inside or across another" {
  expect survey(cube(0, 9) + hollow(1, 6) + each(hollow(2, 5), hollow(4, 8))) fails Stray { .. }
}

test "a flipped bar between two pieces is a stray, though all its corners are buried" {
  pieces = cube(0, 9) + box(point(20, 0, 0), point(29, 9, 9))
  expect survey(pieces + flipped(box(point(4, 4, 4), point(24, 5, 5)))) fails Stray { .. }
}

test "the order of the triangles doesn't matter" (seed: u64) {
  var triangles = cube(0, 9) + hollow(1, 8) + cube(9, 12), rng = random.new(seed)
  rng.shuffle(edit triangles)
  expect counts(survey(triangles)) == (2, 1)
}
