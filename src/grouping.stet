// Groups a mesh's triangles into shells, by the edges that they share.
part proofs/grouping

import ./geometry { Edge, Point, Triangle }
import ./leaks { is_watertight, runs_along }

// Each triangle has a mark, and any two that share an edge have the same one.
spec fn keeps_neighbors_together(marks: [Size], triangles: [Triangle]) -> Bool {
  marks.size >= triangles.size and every i in 0..triangles.size {
    every j in 0..triangles.size {
      if are_neighbors(triangles[i], triangles[j]) { marks[i] == marks[j] }
    }
  }
}

spec fn are_neighbors(s: Triangle, t: Triangle) -> Bool {
  runs_along(t, s.b, s.a) or runs_along(t, s.c, s.b) or runs_along(t, s.a, s.c)
}

// Names each triangle's shell by the position of that shell's first triangle. Shells that only
// meet at a corner stay separate.
pub fn label(triangles: [Triangle]) -> List<Size> {
  claim result.size == triangles.size
  claim every at, first in result { first <= at and result[first] == first }

  // No shell is split, and no two are taken for one: triangles have the same name only if no way of
  // marking them that keeps neighbors together could tell them apart.
  claim if is_watertight(triangles) { keeps_neighbors_together(result, triangles) }
  claim every marks: List<Size> {
    if keeps_neighbors_together(marks, triangles) {
      every at, first in result { marks[at] == marks[first] }
    }
  }

  var leaders = List<Size>.filled_by(triangles.size, at => at)
  var unpaired = Map<Edge, Size>()
  for at, triangle in triangles {
    // Only neighbors have been joined. Without this, the proof takes a long search.
    invariant is_grouping(leaders, unpaired, triangles)

    // Each edge so far has joined its two triangles, or is waiting for the second.
    invariant all_are_noted(at, leaders, unpaired, triangles)

    for edge in triangle.edges() {
      invariant all_are_noted(at, leaders, unpaired, triangles)

      pair_up(edit leaders, edit unpaired, at, edge, proof_only(triangles))
    }
  }

  point_at_ends(edit leaders)
  leaders
}

// Joins a triangle to its neighbor across an edge, or leaves the edge for that neighbor to find.
fn pair_up(
  edit leaders: [Size],
  edit unpaired: Map<Edge, Size>,
  at: Size,
  edge: Edge,
  triangles: ProofOnly<List<Triangle>>,
) {
  proved require is_grouping(leaders, unpaired, triangles)
  proved require at < triangles.size and runs_along(triangles[at], edge.from, edge.to)
  claim is_grouping(leaders, unpaired, triangles)
  claim is_noted(at, edge, leaders, unpaired, triangles)
  claim every i: Int, done: Edge {
    if is_noted(i, done, old leaders, old unpaired, triangles) {
      is_noted(i, done, leaders, unpaired, triangles)
    }
  }

  proof each_edge_has_one_triangle(triangles)
  if unpaired.swap_remove(edge.reversed()) is some(neighbor) {
    join(edit leaders, at, neighbor)
  } else {
    unpaired[edge] = at
  }
}

fn join(edit leaders: [Size], first: Size, second: Size) {
  proved require links_lead_back(leaders) and first < leaders.size and second < leaders.size
  claim links_lead_back(leaders)
  claim every marks: List<Size> {
    follows_links(marks, leaders)
      == (follows_links(marks, old leaders) and marks[first] == marks[second])
  }

  (mine, theirs) = (leader_of(edit leaders, first), leader_of(edit leaders, second))
  leaders[max(mine, theirs)] = min(mine, theirs)
}

// Each link leads to an earlier triangle, which by then points at the end of its own links.
fn point_at_ends(edit leaders: [Size]) {
  proved require links_lead_back(leaders)
  claim every at, end in leaders { end <= at and leaders[end] == end }
  claim has_same_groups(leaders, old leaders)

  for at in 0..leaders.size { leaders[at] = leaders[leaders[at]] }
}

// Follows the links from a triangle to their end, and shortens them on the way.
fn leader_of(edit leaders: [Size], start: Size) -> Size {
  proved require links_lead_back(leaders) and start < leaders.size
  claim links_lead_back(leaders) and has_same_groups(leaders, old leaders)
  claim result < leaders.size and leaders[result] == result and are_joined(leaders, start, result)
  claim every end in 0..leaders.size {
    if (old leaders)[end] == end { leaders[end] == end }
  }

  var at = start
  while leaders[at] != at {
    leaders[at] = leaders[leaders[at]]
    at = leaders[at]
  }

  at
}
