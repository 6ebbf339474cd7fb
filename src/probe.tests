import ./shapes { box, cube, inside_out, moved, point, scrambled }

fn misplaced_units(core: [Triangle], wax: [Triangle]) -> F64 {
  misplaced_specks(mesh.measure(core), mesh.measure(wax)) / 6e27
}

test "the part of a core that's out of the wax is found to within 2%, in any pose" (seed: u64) {
  wax = cube(0, 10) + inside_out(cube(1, 5))
  (core, outside) = each((cube(1, 5), 64.0), (cube(3, 8), 8.0), (cube(6, 12), 152.0))
  found = misplaced_units(scrambled(core, seed), scrambled(wax, seed))
  expect (found - outside).abs() < 0.02 * outside
}

test "a sliver that's thinner than the space between two rays is found" {
  far = each(point(1001, 1000, 1000), point(1000, 1001, 1000), point(1000, 1000, 1001))
  found = misplaced_units(box(point(0, 0, 0), far), cube(0, 1000))
  expect 0.9e6 < found < 1.1e6
}

test "the smallest core can be probed in the largest wax" {
  speck = moved(cube(0, 1), p => Point { x: p.x.sign(), y: p.y.sign(), z: p.z.sign() })
  expect misplaced_units(speck, cube(-1_000_000_000, 1_000_000_000)) == 0.0
}
