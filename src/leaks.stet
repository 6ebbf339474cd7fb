// Finds the edges that keep a mesh from being watertight.
import ./geometry { Edge, Point, Triangle }

pub spec fn runs_along(t: Triangle, from: Point, to: Point) -> Bool {
  (t.a == from and t.b == to) or (t.b == from and t.c == to) or (t.c == from and t.a == to)
}

pub spec fn runs(triangles: [Triangle], from: Point, to: Point) -> Int {
  triangles.count(triangle => runs_along(triangle, from, to))
}

// Two neighbors face the same way if they run along their shared edge in opposite directions. So
// two points have to be joined once each way, or not at all.
pub spec fn is_sound(triangles: [Triangle], p: Point, q: Point) -> Bool {
  runs(triangles, p, q) == runs(triangles, q, p) and runs(triangles, p, q) <= 1
}

pub spec fn is_watertight(triangles: [Triangle]) -> Bool {
  every p: Point, q: Point { is_sound(triangles, p, q) }
}

pub type Flaw = open | opposed | crowded

// `lines` has the line of each triangle that uses the edge.
pub data Leak { edge: Edge, flaw: Flaw, lines: List<Int> }

// Returns each bad edge once, in the order of the file.
pub fn find(triangles: [Triangle]) -> List<Leak> {
  proved require every triangle in triangles { not triangle.is_collapsed() }
  claim result.is_empty() == is_watertight(triangles)

  // No good edge is listed, and every bad one is, in one direction or the other.
  claim every leak in result { not is_sound(triangles, leak.edge.from, leak.edge.to) }
  claim every p: Point, q: Point {
    is_sound(triangles, p, q)
      or result.any(
        leak => leak.edge == Edge { from: p, to: q } or leak.edge == Edge { from: q, to: p }
      )
  }

  bad = bad_edges(triangles)
  if bad.is_empty() { return [] }

  var lines = Map.of(bad, edge => (edge, List<Int>()))
  for triangle in triangles {
    for edge in triangle.edges() {
      if edit lines.get(edge) is some(users) { users.push(triangle.line) }
      if edit lines.get(edge.reversed()) is some(users) { users.push(triangle.line) }
    }
  }

  bad.map(edge => Leak { edge, flaw: flaw_of(lines[edge].size), lines: lines[edge] })
}

table flaw_of(triangle_count: Int) -> Flaw {
  1    => :open
  2    => :opposed
  else => :crowded
}

fn bad_edges(triangles: [Triangle]) -> List<Edge> {
  proved require every triangle in triangles { not triangle.is_collapsed() }

  claim every edge in result { not is_sound(triangles, edge.from, edge.to) }
  claim every p: Point, q: Point {
    is_sound(triangles, p, q)
      or result.has(Edge { from: p, to: q })
      or result.has(Edge { from: q, to: p })
  }

  counts = count_edges(triangles)
  var bad = Set<Edge>()
  for edge, count in counts {
    invariant every done, _ in counts {
      _rest.has(done)
        or is_sound(triangles, done.from, done.to)
        or bad.has(done)
        or bad.has(done.reversed())
    }

    if (count != 1 or counts.get(edge.reversed()) != 1) and not bad.has(edge.reversed()) {
      bad.add(edge)
    }
  }

  bad.keys()
}

fn count_edges(triangles: [Triangle]) -> Map<Edge, Int> {
  proved require every triangle in triangles { not triangle.is_collapsed() }
  claim every edge: Edge {
    (result.get(edge) else 0) == runs(triangles, edge.from, edge.to)
  }

  claim every _, count in result { count > 0 }

  var counts = Map<Edge, Int>()
  for at, triangle in triangles {
    invariant every edge: Edge {
      (counts.get(edge) else 0) == runs(triangles[..at], edge.from, edge.to)
    }

    invariant every _, count in counts { count > 0 }

    [first, second, third] = triangle.edges()
    counts.increment(first)
    counts.increment(second)
    counts.increment(third)
  }

  counts
}

pub fn Leak.message(self) -> Text {
  lines = @lines.map(line => "{line}").join(", ")
  reason = match @flaw {
    :open => "open, with only the triangle at line {lines}"
    :opposed => "its two triangles face opposite ways, at lines {lines}"
    :crowded => "shared by {@lines.size} triangles, at lines {lines}"
  }

  "{@edge.from.text()} to {@edge.to.text()}: {reason}"
}
