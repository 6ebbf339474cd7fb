// Exact tests of whether triangles touch, and of whether a surface surrounds a point.
part proofs/contact

import ./geometry { Edge, Point, Triangle, max_coordinate }

// Six times the volume of a tetrahedron. It's positive if p is on the side that a, b and c face.
spec fn orientation(a: Point, b: Point, c: Point, p: Point) -> Int {
  opaque
  (b.x - a.x) * (c.y - a.y) * (p.z - a.z)
    + (b.y - a.y) * (c.z - a.z) * (p.x - a.x)
    + (b.z - a.z) * (c.x - a.x) * (p.y - a.y)
    - (b.z - a.z) * (c.y - a.y) * (p.x - a.x)
    - (b.y - a.y) * (c.x - a.x) * (p.z - a.z)
    - (b.x - a.x) * (c.z - a.z) * (p.y - a.y)
}

// The segment meets the triangle's plane at just one point, which isn't outside any of its sides.
spec fn pierces(p: Point, q: Point, t: Triangle) -> Bool {
  (start, end) = (orientation(t.a, t.b, t.c, p), orientation(t.a, t.b, t.c, q))
  (u, v, w) =
    (orientation(p, q, t.a, t.b), orientation(p, q, t.b, t.c), orientation(p, q, t.c, t.a))
  start != end
    and min(start, end) <= 0 <= max(start, end)
    and (min(u, min(v, w)) >= 0 or max(u, max(v, w)) <= 0)
}

pub spec fn touching(s: Triangle, t: Triangle) -> Bool {
  opaque
  pierces(s.a, s.b, t)
    or pierces(s.b, s.c, t)
    or pierces(s.c, s.a, t)
    or pierces(t.a, t.b, s)
    or pierces(t.b, t.c, s)
    or pierces(t.c, t.a, s)
}

// Seen from above, p is left of the line once it's nudged along x, and then far less along y.
spec fn is_left(from: Point, to: Point, p: Point) -> Bool {
  opaque
  area = (from.x - p.x) * (to.y - p.y) - (from.y - p.y) * (to.x - p.x)
  area > 0 or (area == 0 and (from.y > to.y or (from.y == to.y and from.x < to.x)))
}

// A rising ray leaves by a triangle above it that faces up, and enters by one that faces down.
pub spec fn crossing(p: Point, t: Triangle) -> Int {
  opaque
  side = orientation(t.a, t.b, t.c, p)
  if is_left(t.a, t.b, p) and is_left(t.b, t.c, p) and is_left(t.c, t.a, p) and side < 0 {
    return 1
  }

  if is_left(t.b, t.a, p) and is_left(t.c, t.b, p) and is_left(t.a, t.c, p) and side > 0 {
    return -1
  }

  0
}

// Returns true if an edge of either triangle reaches the other from outside its plane. Two in one
// plane don't count, but closed surfaces that touch always have some other pair that does.
pub fn touch(first: Triangle, second: Triangle) -> Bool {
  claim result == touching(first, second)

  // Long, thin triangles bring millions of pairs here, and this settles nearly all of them.
  if is_beside(first, second) or is_beside(second, first) { return false }

  first.edges().any(edge => reaches(edge, second))
    or second.edges().any(edge => reaches(edge, first))
}

// Returns true if a triangle is wholly on one side of the other's plane.
fn is_beside(triangle: Triangle, other: Triangle) -> Bool {
  claim if result {
    not touching(triangle, other) and not touching(other, triangle)
  }

  plane = Plane.through(other.a, other.b, other.c)
  side = plane.side_of(triangle.a)
  proof one_side_is_apart(other, triangle)
  side != 0 and plane.side_of(triangle.b) == side and plane.side_of(triangle.c) == side
}

fn reaches(edge: Edge, triangle: Triangle) -> Bool {
  claim result == pierces(edge.from, edge.to, triangle)

  Triangle { a, b, c, .. } = triangle
  if side_of_plane(a, b, c, edge.from) == side_of_plane(a, b, c, edge.to) { return false }

  turns = triangle.edges().map(side => side_of_plane(edge.from, edge.to, side.from, side.to))
  not (turns.has(1) and turns.has(-1))
}

// Returns 1 if a ray that rises from the point passes out through the triangle, -1 if it passes in,
// and 0 if it misses. Over a closed surface that the point isn't on, these add up to 1 inside it,
// or -1 if it's flipped, and to 0 outside it.
pub fn crossing_above(point: Point, triangle: Triangle) -> Int {
  claim result == crossing(point, triangle)

  Triangle { a, b, c, .. } = triangle
  facing = side_from_above(a, b, point)
  is_in_line = side_from_above(b, c, point) == facing and side_from_above(c, a, point) == facing
  if is_in_line and side_of_plane(a, b, c, point) == -facing { facing } else { 0 }
}

// Returns 1 if the point is left of the line, seen from above, and -1 if it's right of it. A point
// on the line is nudged along x, and then far less along y, so a ray that meets an edge or a corner
// passes through just one of the triangles there.
fn side_from_above(from: Point, to: Point, point: Point) -> Int {
  claim -1 <= result <= 1
  claim (result == 1) == is_left(from, to, point) and (result == -1) == is_left(to, from, point)

  area = i128(to.x - from.x) * (point.y - from.y) - i128(to.y - from.y) * (point.x - from.x)
  if area != 0 { return Int(area.sign()) }
  if from.y != to.y { (from.y - to.y).sign() } else { (to.x - from.x).sign() }
}

// Returns 1 if the point is on the side that a, b and c face, -1 if it's behind, and otherwise 0.
fn side_of_plane(a: Point, b: Point, c: Point, point: Point) -> Int {
  claim result == orientation(a, b, c, point).sign()

  Plane.through(a, b, c).side_of(point)
}

const max_side = 2 * max_coordinate
type Area = i128 where -2 * i128(max_side) * max_side <= it <= 2 * i128(max_side) * max_side

// A point on a plane, and the parts of its normal.
type Plane { origin: Point, x: Area, y: Area, z: Area }

spec fn Plane.height_of(self, p: Point) -> Int {
  Int(@x) * (p.x - @origin.x) + Int(@y) * (p.y - @origin.y) + Int(@z) * (p.z - @origin.z)
}

fn Plane.through(a: Point, b: Point, c: Point) -> Plane {
  claim every p: Point { result.height_of(p) == orientation(a, b, c, p) }

  (ux, uy, uz) = (i128(b.x - a.x), i128(b.y - a.y), i128(b.z - a.z))
  (vx, vy, vz) = (c.x - a.x, c.y - a.y, c.z - a.z)
  Plane { origin: a, x: uy * vz - uz * vy, y: uz * vx - ux * vz, z: ux * vy - uy * vx }
}

const low_bits: i128 = (1 << 62) - 1

// The height is too wide for an i128, so it's worked in two halves. A big.Integer would allocate.
fn Plane.side_of(self, point: Point) -> Int {
  claim result == @height_of(point).sign()

  (dx, dy, dz) = (point.x - @origin.x, point.y - @origin.y, point.z - @origin.z)
  low = (@x & low_bits) * dx + (@y & low_bits) * dy + (@z & low_bits) * dz
  high = (@x >> 62) * dx + (@y >> 62) * dy + (@z >> 62) * dz + (low >> 62)
  Int(if high != 0 { high.sign() } else { (low & low_bits).sign() })
}
