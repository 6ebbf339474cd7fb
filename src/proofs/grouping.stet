// Terms and lemmas for grouping triangles into shells. A group isn't described by following its
// links, but by the ways of marking the triangles that give both ends of every link the same mark.
part of grouping

spec fn links_lead_back(leaders: [Size]) -> Bool {
  every at in 0..leaders.size { leaders[at] <= at }
}

spec fn follows_links(marks: [Size], leaders: [Size]) -> Bool {
  marks.size >= leaders.size
    and every at in 0..leaders.size { leaders[at] <= at and marks[at] == marks[leaders[at]] }
}

spec fn are_joined(leaders: [Size], i: Int, j: Int) -> Bool {
  every marks: List<Size> {
    if follows_links(marks, leaders) { marks.get(i) == marks.get(j) }
  }
}

spec fn has_same_groups(leaders: [Size], others: [Size]) -> Bool {
  every marks: List<Size> {
    follows_links(marks, leaders) == follows_links(marks, others)
  }
}

// Only neighbors have been joined, and each edge that's waiting is its triangle's own.
spec fn is_grouping(leaders: [Size], unpaired: Map<Edge, Size>, triangles: [Triangle]) -> Bool {
  leaders.size == triangles.size
    and links_lead_back(leaders)
    and (every edge, at in unpaired {
      at < triangles.size and runs_along(triangles[at], edge.from, edge.to)
    })
    and (every edge, _ in unpaired { edge.from == edge.to or not unpaired.has(edge.reversed()) })
    and every marks: List<Size> {
      if keeps_neighbors_together(marks, triangles) { follows_links(marks, leaders) }
    }
}

// A triangle's edge is waiting for its neighbor, or the two have been joined.
spec fn is_noted(
  at: Int,
  edge: Edge,
  leaders: [Size],
  unpaired: Map<Edge, Size>,
  triangles: [Triangle],
) -> Bool {
  not is_watertight(triangles)
    or (unpaired.get(edge) is some(waiting) and waiting == at)
    or every other in 0..triangles.size {
      if runs_along(triangles[other], edge.to, edge.from) { are_joined(leaders, at, other) }
    }
}

// That's so for every edge of the first `count` triangles.
spec fn all_are_noted(
  count: Int,
  leaders: [Size],
  unpaired: Map<Edge, Size>,
  triangles: [Triangle],
) -> Bool {
  every at in 0..min(count, triangles.size) {
    every edge: Edge {
      if runs_along(triangles[at], edge.from, edge.to) {
        is_noted(at, edge, leaders, unpaired, triangles)
      }
    }
  }
}

proof fn each_edge_has_one_triangle(triangles: [Triangle]) {
  claim every i: Int, j: Int, from: Point, to: Point {
    if 0 <= i < j < triangles.size
        and runs_along(triangles[i], from, to)
        and runs_along(triangles[j], from, to) {
      not is_watertight(triangles)
    }
  }
}
