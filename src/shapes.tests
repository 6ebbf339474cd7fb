// Meshes for the tests to share.
import random
import ./billionths
import ./geometry { Point, Triangle, max_coordinate }
import ./volume

// A point, in whole units.
pub fn point(x: Int, y: Int, z: Int) -> Point {
  Point { x: x * billionths.one, y: y * billionths.one, z: z * billionths.one }
}

// A box that faces outward.
pub fn box(low: Point, high: Point) -> List<Triangle> {
  corners = List.filled_by(8, i => Point {
    x: if i % 2 == 0 { low.x } else { high.x },
    y: if i / 2 % 2 == 0 { low.y } else { high.y },
    z: if i / 4 == 0 { low.z } else { high.z },
  })

  faces = [[0, 2, 3, 1], [4, 5, 7, 6], [0, 1, 5, 4], [2, 6, 7, 3], [0, 4, 6, 2], [1, 3, 7, 5]]
  var triangles = List<Triangle>()
  for face in faces {
    for i in 1..3 {
      triangles.push(Triangle {
        a: corners[face[0]],
        b: corners[face[i]],
        c: corners[face[i + 1]],
        line: 0,
      })
    }
  }

  numbered(triangles)
}

// A cube that runs from `low` to `high` along each axis.
pub fn cube(low: Int, high: Int) -> List<Triangle> {
  box(point(low, low, low), point(high, high, high))
}

// Gives the triangles the lines that they'd have in `stl_text`.
pub fn numbered(triangles: [Triangle]) -> List<Triangle> {
  List.filled_by(triangles.size, i => Triangle { ..triangles[i], line: 2 + 7 * i })
}

pub fn stl_text(triangles: [Triangle]) -> Text {
  var text = "solid shape\n"
  for triangle in triangles {
    text.add("facet normal 0 0 0\n outer loop\n")
    for p in [triangle.a, triangle.b, triangle.c] {
      text.add("  vertex {billionths.text(p.x)} {billionths.text(p.y)} {billionths.text(p.z)}\n")
    }

    text.add(" endloop\nendfacet\n")
  }

  text + "endsolid shape\n"
}

pub fn inside_out(triangles: [Triangle]) -> List<Triangle> {
  triangles.map(triangle => Triangle { ..triangle, b: triangle.c, c: triangle.b })
}

// Moves each corner.
pub fn moved(triangles: [Triangle], move: fn(Point) -> Point) -> List<Triangle> {
  triangles.map(t => Triangle { a: move(t.a), b: move(t.b), c: move(t.c), line: t.line })
}

pub fn cubic_units(count: Int) -> volume.Volume {
  volume.from_billionths(i128(count) * billionths.one)
}

// A tetrahedron, which faces outward if a, b and c run anticlockwise when seen from d.
pub fn tetrahedron(a: Point, b: Point, c: Point, d: Point) -> List<Triangle> {
  [(a, c, b), (a, b, d), (b, c, d), (c, a, d)].map(((p, q, r)) => Triangle {
    a: p,
    b: q,
    c: r,
    line: 0,
  })
}

// A slab of 12 x 12 x 4 with a hole through it from 4 to 8, which leaves 512 cubic units.
pub fn ring() -> List<Triangle> {
  square = [(-1, -1), (1, -1), (1, 1), (-1, 1)]
  section = [(6, 0), (6, 4), (2, 4), (2, 0)]
  rims = section.map(((reach, z)) => square.map(((x, y)) => point(6 + reach * x, 6 + reach * y, z)))
  tube(rims + [rims[0]])
}

// A bar 60 deep, whose sides cross over at z = 100. It's `above` tall over that, and sound there,
// and `below` tall under it, and inside out. Each half holds 30 times its height squared.
pub fn twisted_bar(above: Int, below: Int) -> List<Triangle> {
  moved(box(point(-1, 20, -below), point(1, 80, above)), p => Point {
    x: point(50, 0, 0).x + p.x.sign() * p.z / 2,
    y: p.y,
    z: point(0, 0, 100).z + p.z,
  })
}

// Two triangles back to back, which are watertight and enclose nothing.
pub fn flat_scrap(a: Point, b: Point, c: Point) -> List<Triangle> {
  [Triangle { a, b, c, line: 0 }, Triangle { a, b: c, c: b, line: 0 }]
}

// Surfaces that enclose nothing: a triangle, a square whose two faces are cut along different
// diagonals, a sheet with a crease, and a needle.
pub fn scraps() -> List<List<Triangle>> {
  (o, m, x) = (point(0, 0, 0), point(1, 0, 0), point(3, 0, 0))
  (y, z) = (point(0, 3, 0), point(0, 0, 2))
  creased = [(o, x, y), (x, o, z), (m, o, y), (x, m, y), (o, m, z), (m, x, z)]
  [
    flat_scrap(o, x, y),
    tetrahedron(o, x, y, point(3, 3, 0)),
    creased.map(((a, b, c)) => Triangle { a, b, c, line: 0 }),
    flat_scrap(o, m, x),
  ]
}

// Joins each rim of four corners to the next, and leaves the ends open.
pub fn tube(rims: [List<Point>]) -> List<Triangle> {
  var triangles = List<Triangle>()
  for at in 1..rims.size {
    (rim, next) = (rims[at - 1], rims[at])
    for i in 0..4 {
      j = (i + 1) % 4
      triangles.push(Triangle { a: rim[i], b: rim[j], c: next[j], line: 0 })
      triangles.push(Triangle { a: rim[i], b: next[j], c: next[i], line: 0 })
    }
  }

  triangles
}

// Slants, turns, moves and perhaps mirrors a mesh, and reorders its triangles and their corners.
// None of that changes its volume, or what touches or surrounds what.
pub fn scrambled(triangles: [Triangle], seed: u64) -> List<Triangle> {
  var rng = random.new(seed), mixed = copy triangles
  for _ in 0..4 {
    slope = rng.below(5) - 2
    mixed = moved(mixed, p => Point { x: p.y, y: p.z, z: p.x + slope * p.y })
  }

  mirror = rng.below(2) * 2 - 1
  shift = List.filled_by(3, _ => rng.below(max_coordinate) - max_coordinate / 2)
  mixed =
    moved(mixed, p => Point { x: mirror * p.x + shift[0], y: p.y + shift[1], z: p.z + shift[2] })
  for edit t in mixed {
    for _ in 0..rng.below(3) { t = Triangle { a: t.b, b: t.c, c: t.a, line: 0 } }
  }

  rng.shuffle(edit mixed)
  numbered(mixed)
}
