import ./geometry { Point }
import ./shapes { box, cube, cubic_units, inside_out, moved, point }

type Side = Int where 1 <= it <= 1000
type Offset = Int where -999_000_000 <= it <= 999_000_000
type Slope = Int where -5 <= it <= 5

test "a slanted box has its base times its height, wherever it sits" (
  size: (Side, Side, Side),
  at: (Offset, Offset, Offset),
  slope: Slope,
) {
  shift = point(at.0, at.1, at.2)
  triangles = moved(box(point(0, 0, 0), point(size.0, size.1, size.2)), p => Point {
    x: p.x + slope * p.y + shift.x,
    y: p.y + slope * p.z + shift.y,
    z: p.z + shift.z,
  })

  expect measure(triangles).volume == cubic_units(size.0 * size.1 * size.2)
  expect measure(inside_out(triangles)).volume == cubic_units(size.0 * size.1 * size.2)
}

test "the largest cube is measured exactly" {
  expect measure(cube(-1_000_000_000, 1_000_000_000)).volume
    == cubic_units(8_000_000_000_000_000_000).mul_int(1_000_000_000)
}

test "a collapsed triangle is left out, and doesn't plug a hole" {
  triangles = cube(0, 2)
  collapsed = Triangle { ..triangles[0], c: triangles[0].a }
  solid = measure(triangles + [collapsed])
  expect (solid.volume, solid.triangle_count, solid.collapsed_count) == (cubic_units(8), 12, 1)
  expect measure(triangles[1..] + [collapsed]) fails :leaky(_)
}

test "an empty or flat mesh is refused" {
  sheet = cube(1, 2)[..1]
  expect measure([]) fails :no_volume
  expect measure(sheet + inside_out(sheet)) fails :no_volume
}

test "pieces are added and hollows are subtracted" {
  expect measure(cube(0, 10) + cube(20, 22) + inside_out(cube(1, 9))).volume
    == cubic_units(1000 + 8 - 512)
}
