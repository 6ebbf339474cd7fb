// A watertight mesh may have several separate surfaces, called shells. One that faces the other way
// from the largest takes away volume. That's right for a hollow, but would leave the pour short if
// it's really a solid piece that was exported inside out.
part proofs/shells

import big { Integer }
import ./bounds { Bounds, Tree }
import ./contact
import ./geometry { Edge, Point, Triangle, max_coordinate }
import ./leaks { is_watertight, runs, runs_along }
import ./volume

pub data Census { pieces: Size, hollows: Size }

// `line` is where the shell's first triangle is.
pub data InsideOut { line: Int }

// Counts the shells of a watertight mesh. Fails if one faces the other way, unless it lies in solid
// material and touches no other shell.
pub fn survey(triangles: [Triangle]) -> Census {
  shell_of = label(triangles)
  var volumes = Map<Size, Integer>()
  for at, triangle in triangles {
    edit enclosed = volumes.get_or_insert(shell_of[at], Integer.from_int(0))
    enclosed = enclosed.add(volume.enclosed_by([triangle]))
  }

  var largest = Integer.from_int(0)
  for _, enclosed in volumes {
    if enclosed.magnitude.compare(largest.magnitude) > 0 { largest = enclosed }
  }

  facing = largest.sign()
  pieces = volumes.count((_, enclosed) => enclosed.sign() * facing > 0)
  hollows = Set.of(volumes.keys().filter(shell => volumes[shell].sign() * facing < 0))
  if not hollows.is_empty() { check_hollows(triangles, shell_of, hollows, facing) }
  Census { pieces, hollows: hollows.size }
}

// Each triangle has a mark, and any two that share an edge have the same one.
spec fn keeps_neighbors_together(marks: [Size], triangles: [Triangle]) -> Bool {
  marks.size >= triangles.size and every i in 0..triangles.size {
    every j in 0..triangles.size {
      if are_neighbors(triangles[i], triangles[j]) { marks[i] == marks[j] }
    }
  }
}

spec fn are_neighbors(s: Triangle, t: Triangle) -> Bool {
  runs_along(t, s.b, s.a) or runs_along(t, s.c, s.b) or runs_along(t, s.a, s.c)
}

// Names each triangle's shell by the position of that shell's first triangle. Shells that only
// meet at a corner stay separate.
fn label(triangles: [Triangle]) -> List<Size> {
  claim result.size == triangles.size
  claim every at, first in result { first <= at and result[first] == first }

  // No shell is split, and no two are taken for one: triangles have the same name only if no way of
  // marking them that keeps neighbors together could tell them apart.
  claim if is_watertight(triangles) { keeps_neighbors_together(result, triangles) }
  claim every marks: List<Size> {
    if keeps_neighbors_together(marks, triangles) {
      every at, first in result { marks[at] == marks[first] }
    }
  }

  var leaders = List<Size>.filled_by(triangles.size, at => at)
  var unpaired = Map<Edge, Size>()
  for at, triangle in triangles {
    invariant is_grouping(leaders, unpaired, triangles)
    invariant every i in 0..at {
      every edge: Edge {
        if runs_along(triangles[i], edge.from, edge.to) {
          is_noted(i, edge, leaders, unpaired, triangles)
        }
      }
    }

    for side, edge in triangle.edges() {
      invariant is_grouping(leaders, unpaired, triangles)
      invariant every i in 0..at {
        every done: Edge {
          if runs_along(triangles[i], done.from, done.to) {
            is_noted(i, done, leaders, unpaired, triangles)
          }
        }
      }

      invariant every k in 0..side {
        is_noted(at, triangle.edges()[k], leaders, unpaired, triangles)
      }

      pair_up(edit leaders, edit unpaired, at, edge, proof_only(triangles))
    }
  }

  proof neighbors_are_joined(leaders, unpaired, triangles)
  point_at_ends(edit leaders)
  leaders
}

// Joins a triangle to its neighbor across an edge, or leaves the edge for that neighbor to find.
fn pair_up(
  edit leaders: [Size],
  edit unpaired: Map<Edge, Size>,
  at: Size,
  edge: Edge,
  triangles: ProofOnly<List<Triangle>>,
) {
  proved require is_grouping(leaders, unpaired, triangles)
  proved require at < triangles.size and runs_along(triangles[at], edge.from, edge.to)
  claim is_grouping(leaders, unpaired, triangles)
  claim is_noted(at, edge, leaders, unpaired, triangles)
  claim every i: Int, done: Edge {
    if is_noted(i, done, old leaders, old unpaired, triangles) {
      is_noted(i, done, leaders, unpaired, triangles)
    }
  }

  proof each_edge_has_one_triangle(triangles)
  if unpaired.swap_remove(edge.reversed()) is some(neighbor) {
    join(edit leaders, at, neighbor)
  } else {
    unpaired[edge] = at
  }
}

fn join(edit leaders: [Size], first: Size, second: Size) {
  proved require links_lead_back(leaders) and first < leaders.size and second < leaders.size
  claim links_lead_back(leaders)
  claim every marks: List<Size> {
    follows_links(marks, leaders)
      == (follows_links(marks, old leaders) and marks[first] == marks[second])
  }

  (mine, theirs) = (leader_of(edit leaders, first), leader_of(edit leaders, second))
  leaders[max(mine, theirs)] = min(mine, theirs)
}

// Each link leads to an earlier triangle, which by then points at the end of its own links.
fn point_at_ends(edit leaders: [Size]) {
  proved require links_lead_back(leaders)
  claim every at, end in leaders { end <= at and leaders[end] == end }
  claim has_same_groups(leaders, old leaders)

  for at in 0..leaders.size {
    invariant links_lead_back(leaders) and has_same_groups(leaders, old leaders)
    invariant every done in 0..at { leaders[leaders[done]] == leaders[done] }

    proof skipping_a_link(leaders, at)
    leaders[at] = leaders[leaders[at]]
  }
}

// Follows the links from a triangle to their end, and shortens them on the way.
fn leader_of(edit leaders: [Size], start: Size) -> Size {
  proved require links_lead_back(leaders) and start < leaders.size
  claim links_lead_back(leaders) and has_same_groups(leaders, old leaders)
  claim result < leaders.size and leaders[result] == result and are_joined(leaders, start, result)
  claim every end in 0..leaders.size {
    if (old leaders)[end] == end { leaders[end] == end }
  }

  var at = start
  while leaders[at] != at {
    invariant links_lead_back(leaders) and has_same_groups(leaders, old leaders)
    invariant at < leaders.size and are_joined(old leaders, start, at)
    invariant every end in 0..leaders.size {
      if (old leaders)[end] == end { leaders[end] == end }
    }

    proof skipping_a_link(leaders, at)
    leaders[at] = leaders[leaders[at]]
    at = leaders[at]
  }

  at
}

fn check_hollows(triangles: [Triangle], shell_of: [Size], hollows: Set<Size>, facing: Int) {
  tree = Tree.new(triangles.map(bounds.of_triangle))
  for at, triangle in triangles {
    shell = shell_of[at]
    if not hollows.has(shell) { continue }

    touches_another = tree.meeting(bounds.of_triangle(triangle))
      .any(near => shell_of[near] != shell and contact.touch(triangle, triangles[near]))
    if touches_another { fail InsideOut { line: triangles[shell].line } }
  }

  // A shell that touches no other is all inside or all outside each, so one corner settles it.
  for shell in hollows {
    corner = triangles[shell].a
    above = tree.meeting(Bounds { low: corner, high: Point { ..corner, z: max_coordinate } })
    winding = above
      .filter(near => shell_of[near] != shell)
      .sum(near => contact.crossing_above(corner, triangles[near]))
    if winding * facing < 1 { fail InsideOut { line: triangles[shell].line } }
  }
}
