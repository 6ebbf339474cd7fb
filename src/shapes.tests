// Meshes for the tests to share.
import ./billionths
import ./geometry { Point, Triangle }
import ./volume

// A point, in whole units.
pub fn point(x: Int, y: Int, z: Int) -> Point {
  Point { x: x * billionths.one, y: y * billionths.one, z: z * billionths.one }
}

// A box that faces outward.
pub fn box(low: Point, high: Point) -> List<Triangle> {
  corners = List.filled_by(8, i => Point {
    x: if i % 2 == 0 { low.x } else { high.x },
    y: if i / 2 % 2 == 0 { low.y } else { high.y },
    z: if i / 4 == 0 { low.z } else { high.z },
  })

  faces = [[0, 2, 3, 1], [4, 5, 7, 6], [0, 1, 5, 4], [2, 6, 7, 3], [0, 4, 6, 2], [1, 3, 7, 5]]
  var triangles = List<Triangle>()
  for face in faces {
    for i in 1..3 {
      triangles.push(Triangle {
        a: corners[face[0]],
        b: corners[face[i]],
        c: corners[face[i + 1]],
        line: 0,
      })
    }
  }

  numbered(triangles)
}

// A cube that runs from `low` to `high` along each axis.
pub fn cube(low: Int, high: Int) -> List<Triangle> {
  box(point(low, low, low), point(high, high, high))
}

// Gives the triangles the lines that they'd have in `stl_text`.
pub fn numbered(triangles: [Triangle]) -> List<Triangle> {
  List.filled_by(triangles.size, i => Triangle { ..triangles[i], line: 2 + 7 * i })
}

pub fn stl_text(triangles: [Triangle]) -> Text {
  var text = "solid shape\n"
  for triangle in triangles {
    text.add("facet normal 0 0 0\n outer loop\n")
    for p in [triangle.a, triangle.b, triangle.c] {
      text.add("  vertex {billionths.text(p.x)} {billionths.text(p.y)} {billionths.text(p.z)}\n")
    }

    text.add(" endloop\nendfacet\n")
  }

  text + "endsolid shape\n"
}

pub fn inside_out(triangles: [Triangle]) -> List<Triangle> {
  triangles.map(triangle => Triangle { ..triangle, b: triangle.c, c: triangle.b })
}

// Moves each corner.
pub fn moved(triangles: [Triangle], move: fn(Point) -> Point) -> List<Triangle> {
  triangles.map(t => Triangle { a: move(t.a), b: move(t.b), c: move(t.c), line: t.line })
}

pub fn cubic_units(count: Int) -> volume.Volume {
  volume.from_billionths(i128(count) * billionths.one)
}
