// Tells a scrap, which encloses nothing, from a balanced shell, whose folds cancel the rest of it.
// Both have a volume of zero.
import ./geometry { Edge, Point, Triangle }

// Returns true if a shell has no point inside it, facing either way.
//
// That's so just when the triangles in each plane cancel. They do if their sides cancel along each
// line of that plane, and the sides do if as many of them start at each point as end there.
pub fn encloses_nothing(shell: [Triangle]) -> Bool {
  var unmatched = Map<End, Int>()
  for triangle in shell {
    plane = reduced(normal(triangle)) else continue
    for edge in triangle.edges() {
      line = reduced(along(edge)) else panic("a triangle with an area has three sides")
      for (point, step) in [(edge.from, 1), (edge.to, -1)] {
        end = End { point, line, plane }
        edit count = unmatched.get_or_insert(end, 0)
        count += step
        if count == 0 { _ = unmatched.swap_remove(end) }
      }
    }
  }

  unmatched.is_empty()
}

// An end of a side, with the direction of that side and the normal of its triangle.
type End { point: Point, line: Vector, plane: Vector }

type Vector { x: i128, y: i128, z: i128 }

fn along(edge: Edge) -> Vector {
  Vector { x: edge.to.x - edge.from.x, y: edge.to.y - edge.from.y, z: edge.to.z - edge.from.z }
}

fn normal(triangle: Triangle) -> Vector {
  [u, v, _] = triangle.edges().map(along) else panic("a triangle has three sides")
  Vector { x: u.y * v.z - u.z * v.y, y: u.z * v.x - u.x * v.z, z: u.x * v.y - u.y * v.x }
}

// The one vector that stands for all that are parallel to this, or none if this has no length.
fn reduced(v: Vector) -> Vector? {
  first = try [v.x, v.y, v.z].first_where(each => each != 0)
  divisor = gcd(gcd(v.x, v.y), v.z) * first.sign()
  Vector { x: v.x / divisor, y: v.y / divisor, z: v.z / divisor }
}

// A normal is too wide for Int.gcd.
fn gcd(a: i128, b: i128) -> i128 {
  if b == 0 { a.abs() } else { gcd(b, a % b) }
}
