import random
import ./geometry { Point }
import ./shapes { box, cube, cubic_units, flipped, moved, point, ring, scrambled, tetrahedron }

type Side = Int where 1 <= it <= 1000
type Offset = Int where -999_000_000 <= it <= 999_000_000
type Slope = Int where -5 <= it <= 5

test "a slanted box has its base times its height, wherever it sits" (
  size: (Side, Side, Side),
  at: (Offset, Offset, Offset),
  slope: Slope,
) {
  shift = point(at.0, at.1, at.2)
  triangles = moved(box(point(0, 0, 0), point(size.0, size.1, size.2)), p => Point {
    x: p.x + slope * p.y + shift.x,
    y: p.y + slope * p.z + shift.y,
    z: p.z + shift.z,
  })

  expect measure(triangles).volume == cubic_units(size.0 * size.1 * size.2)
  expect measure(flipped(triangles)).volume == cubic_units(size.0 * size.1 * size.2)
}

test "the largest cube is measured exactly" {
  expect measure(cube(-1_000_000_000, 1_000_000_000)).volume
    == cubic_units(8_000_000_000_000_000_000).mul_int(1_000_000_000)
}

test "a collapsed triangle is left out, and doesn't plug a hole" {
  triangles = cube(0, 2)
  collapsed = Triangle { ..triangles[0], c: triangles[0].a }
  solid = measure(triangles + [collapsed])
  expect (solid.volume, solid.triangles.size, solid.collapsed_count) == (cubic_units(8), 12, 1)
  expect measure(triangles[1..] + [collapsed]) fails :leaky(_)
}

test "an empty or flat mesh is refused" {
  sheet = cube(1, 2)[..1]
  expect measure([]) fails :no_volume
  expect measure(sheet + flipped(sheet)) fails :no_volume
}

test "pieces are added and hollows are subtracted" {
  expect measure(cube(0, 10) + cube(20, 22) + flipped(cube(1, 9))).volume
    == cubic_units(1000 + 8 - 512)
}

type Span = (Int, Int)

fn inward_box(x: Span, y: Span, z: Span) -> List<Triangle> {
  flipped(box(point(x.0, y.0, z.0), point(x.1, y.1, z.1)))
}

test "a box is a hollow in a slanted ring only if it's clear of the hole and the outside" {
  // In the wall, in the hole, right across, against either face of the wall, through one, outside.
  spans = [(1, 3), (5, 7), (1, 11), (1, 4), (0, 2), (3, 5), (13, 14)]
  var seed: u64 = 0
  for x in spans {
    for y in spans {
      for z in [(1, 3), (1, 4), (-2, -1)] {
        is_in_slab = 0 < x.0 and x.1 < 12 and 0 < y.0 and y.1 < 12 and 0 < z.0 and z.1 < 4
        misses_hole = x.1 < 4 or y.1 < 4
        seed += 1
        triangles = scrambled(ring() + inward_box(x, y, z), seed)
        if is_in_slab and misses_hole {
          expect measure(triangles).volume == cubic_units(512 - (x.1 - x.0) * (y.1 - y.0) * 2)
        } else {
          expect measure(triangles) fails :stray(_)
        }
      }
    }
  }
}

test "however a ring is posed, its wall can be hollow and its hole can't" (seed: u64) {
  hollowed = ring() + inward_box((1, 3), (1, 11), (1, 3)) + inward_box((9, 11), (1, 11), (1, 3))
  expect measure(scrambled(hollowed, seed)).volume == cubic_units(512 - 2 * 40)

  // The second has all of its corners in the wall.
  stray = inward_box((5, 7), each((5, 7), (1, 11)), (1, 3))
  expect measure(scrambled(hollowed + stray, seed)) fails :stray(_)
}

// Six times a tetrahedron's volume, by its sides from the first corner.
fn sixths(corners: [(Int, Int, Int)]) -> Int {
  (x, y, z) = corners[0]
  [u, v, w] = corners[1..].map(c => (c.0 - x, c.1 - y, c.2 - z)) else panic("not four corners")
  u.0 * (v.1 * w.2 - v.2 * w.1) - u.1 * (v.0 * w.2 - v.2 * w.0) + u.2 * (v.0 * w.1 - v.1 * w.0)
}

test "a tetrahedron is a hollow in another only if all of its corners are inside" (seed: u64) {
  outer = tetrahedron(point(0, 0, 0), point(18, 0, 0), point(0, 18, 0), point(0, 0, 18))

  // Three corners are inside. The fourth may also be on a face or an edge, or outside.
  var rng = random.new(seed)
  var corners = List.filled_by(3, _ => (1 + rng.below(5), 1 + rng.below(5), 1 + rng.below(5)))
  corners.push((rng.below(10) - 1, rng.below(10) - 1, rng.below(10) - 1))
  if sixths(corners) == 0 { return }
  if sixths(corners) > 0 { corners.swap(0, 1) }

  p = corners.map(((x, y, z)) => point(x, y, z))
  triangles = scrambled(outer + tetrahedron(p[0], p[1], p[2], p[3]), seed)
  if corners.all(((x, y, z)) => x > 0 and y > 0 and z > 0 and x + y + z < 18) {
    expect measure(triangles).volume.mul_int(6) == cubic_units(18 * 18 * 18 + sixths(corners))
  } else {
    expect measure(triangles) fails :stray(_)
  }
}

test "nested shells are refused if any lies in a void and faces inward" (
  faces_inward: [Bool; 4],
  seed: u64,
) {
  var triangles = cube(-5, 5), expected = 1000, layers = 1, is_stray = false
  for at, is_inward in faces_inward {
    (shell, sign) = (cube(at - 4, 4 - at), if is_inward { -1 } else { 1 })
    triangles.extend(if is_inward { flipped(shell) } else { shell })
    expected += sign * (8 - 2 * at).pow(3)
    layers += sign
    if layers < 0 { is_stray = true }
  }

  if is_stray {
    expect measure(scrambled(triangles, seed)) fails :stray(_)
  } else {
    expect measure(scrambled(triangles, seed)).volume == cubic_units(expected)
  }
}
