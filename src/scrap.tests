import ./shapes { cube, flipped, moved, point, scrambled, scraps, tetrahedron, twisted_bar }

test "a scrap encloses nothing, in any pose" (seed: u64) {
  for scrap in scraps() { expect encloses_nothing(scrambled(scrap, seed)) }
}

test "a balanced shell encloses something, and so does the thinnest piece" (seed: u64) {
  sliver =
    tetrahedron(point(0, 0, 0), point(9, 0, 0), point(0, 9, 0), Point { ..point(9, 9, 0), z: 1 })
  for shell in [twisted_bar(60, 60), cube(0, 2) + flipped(cube(1, 3)), sliver] {
    expect not encloses_nothing(scrambled(shell, seed))
  }
}

test "the largest shells are told apart" {
  widest = tetrahedron(point(-1, -1, -1), point(1, 1, -1), point(-1, 1, 1), point(1, -1, 1))
  huge = moved(widest, p => point(p.x, p.y, p.z))
  expect not encloses_nothing(huge) and encloses_nothing(huge + flipped(huge))
}
