// Exact volumes. They're counted in specks, and a speck is a sixth of a cube whose side is a
// billionth of a unit, so any mesh on the grid encloses a whole number of them.
import big { Integer }
import ./billionths
import ./geometry { Point, Triangle }

pub const specks_per_cube = 6

pub type Volume = Integer where not it.negative

// The volume of the tetrahedron between a triangle and the origin, by the rule of Sarrus.
pub spec fn determinant(t: Triangle) -> Int {
  t.a.x * t.b.y * t.c.z
    + t.a.y * t.b.z * t.c.x
    + t.a.z * t.b.x * t.c.y
    - t.a.z * t.b.y * t.c.x
    - t.a.y * t.b.x * t.c.z
    - t.a.x * t.b.z * t.c.y
}

pub spec fn signed_specks(triangles: [Triangle]) -> Int { triangles.sum(t => determinant(t)) }

// The volume inside a watertight mesh. It's negative if the mesh is flipped.
pub fn enclosed_by(triangles: [Triangle]) -> Integer {
  claim result.value() == signed_specks(triangles)

  var total = Integer.from_int(0)
  for triangle in triangles { total = total.add(tetrahedron(triangle)) }

  total
}

fn tetrahedron(triangle: Triangle) -> Integer {
  claim result.value() == determinant(triangle)

  Triangle { a, b, c, .. } = triangle
  x = Integer.from_i128(i128(b.y) * c.z - i128(b.z) * c.y).mul_int(a.x)
  y = Integer.from_i128(i128(b.z) * c.x - i128(b.x) * c.z).mul_int(a.y)
  z = Integer.from_i128(i128(b.x) * c.y - i128(b.y) * c.x).mul_int(a.z)
  x.add(y).add(z)
}

pub fn total(volumes: [Volume]) -> Volume {
  claim result.value() == volumes.sum(each => each.value())

  var sum = Integer.from_int(0)
  for each in volumes { sum = sum.add(each) }

  sum
}

// Converts billionths of a cubic unit to specks.
pub fn from_billionths(count: i128) -> Volume {
  require count >= 0
  claim result.value() == count * 6 * 1_000_000_000 * 1_000_000_000

  Integer.from_i128(count).mul_int(specks_per_cube * billionths.one * billionths.one)
}
