// Exact tests of whether triangles touch, and of whether a surface surrounds a point.
import big { Integer }
import ./geometry { Edge, Point, Triangle }

// Returns true if an edge of either triangle reaches the other from outside its plane. Two in one
// plane don't count, but closed surfaces that touch always have some other pair that does.
pub fn touch(first: Triangle, second: Triangle) -> Bool {
  first.edges().any(edge => reaches(edge, second))
    or second.edges().any(edge => reaches(edge, first))
}

fn reaches(edge: Edge, triangle: Triangle) -> Bool {
  Triangle { a, b, c, .. } = triangle
  if side_of_plane(a, b, c, edge.from) == side_of_plane(a, b, c, edge.to) { return false }

  turns = triangle.edges().map(side => side_of_plane(edge.from, edge.to, side.from, side.to))
  not (turns.has(1) and turns.has(-1))
}

// Returns 1 if a ray that rises from the point passes out through the triangle, -1 if it passes in,
// and 0 if it misses. Over a closed surface that the point isn't on, these add up to 1 inside it,
// or -1 if it's inside out, and to 0 outside it.
pub fn crossing_above(point: Point, triangle: Triangle) -> Int {
  Triangle { a, b, c, .. } = triangle
  facing = side_from_above(a, b, point)
  is_in_line = side_from_above(b, c, point) == facing and side_from_above(c, a, point) == facing
  if is_in_line and side_of_plane(a, b, c, point) == -facing { facing } else { 0 }
}

// Returns 1 if the point is left of the line, seen from above, and -1 if it's right of it. A point
// on the line is nudged along x, and then far less along y, so a ray that meets an edge or a corner
// passes through just one of the triangles there.
fn side_from_above(from: Point, to: Point, point: Point) -> Int {
  area = i128(to.x - from.x) * (point.y - from.y) - i128(to.y - from.y) * (point.x - from.x)
  if area != 0 { return Int(area.sign()) }
  if from.y != to.y { (from.y - to.y).sign() } else { (to.x - from.x).sign() }
}

// Returns 1 if the point is on the side that a, b and c face, -1 if it's behind, and otherwise 0.
fn side_of_plane(a: Point, b: Point, c: Point, point: Point) -> Int {
  (ux, uy, uz) = (i128(b.x - a.x), i128(b.y - a.y), i128(b.z - a.z))
  (vx, vy, vz) = (c.x - a.x, c.y - a.y, c.z - a.z)
  x = Integer.from_i128(uy * vz - uz * vy).mul_int(point.x - a.x)
  y = Integer.from_i128(uz * vx - ux * vz).mul_int(point.y - a.y)
  z = Integer.from_i128(ux * vy - uy * vx).mul_int(point.z - a.z)
  x.add(y).add(z).sign()
}
