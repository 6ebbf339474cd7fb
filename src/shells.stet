// A watertight mesh may have several separate surfaces, called shells. One that faces the other way
// from the largest takes away volume. That's right for a hollow, but would leave the pour short if
// it's really a solid piece that was exported inside out.
import big { Integer }
import ./bounds { Bounds, Tree }
import ./contact
import ./geometry { Point, Triangle, max_coordinate }
import ./grouping
import ./volume

pub data Census { pieces: Size, hollows: Size }

// `line` is where the shell's first triangle is.
pub data InsideOut { line: Int }

// Counts the shells of a watertight mesh. Fails if one faces the other way, unless it lies in solid
// material and touches no other shell.
pub fn survey(triangles: [Triangle]) -> Census {
  shell_of = grouping.label(triangles)
  var volumes = Map<Size, Integer>()
  for at, triangle in triangles {
    edit enclosed = volumes.get_or_insert(shell_of[at], Integer.from_int(0))
    enclosed = enclosed.add(volume.enclosed_by([triangle]))
  }

  var largest = Integer.from_int(0)
  for _, enclosed in volumes {
    if enclosed.magnitude.compare(largest.magnitude) > 0 { largest = enclosed }
  }

  facing = largest.sign()
  pieces = volumes.count((_, enclosed) => enclosed.sign() * facing > 0)
  hollows = Set.of(volumes.keys().filter(shell => volumes[shell].sign() * facing < 0))
  if not hollows.is_empty() { check_hollows(triangles, shell_of, hollows, facing) }
  Census { pieces, hollows: hollows.size }
}

fn check_hollows(triangles: [Triangle], shell_of: [Size], hollows: Set<Size>, facing: Int) {
  tree = Tree.new(triangles.map(bounds.of_triangle))
  for at, triangle in triangles {
    shell = shell_of[at]
    if not hollows.has(shell) { continue }

    touches_another = tree.meeting(bounds.of_triangle(triangle))
      .any(near => shell_of[near] != shell and contact.touch(triangle, triangles[near]))
    if touches_another { fail InsideOut { line: triangles[shell].line } }
  }

  // A shell that touches no other is all inside or all outside each, so one corner settles it.
  for shell in hollows {
    corner = triangles[shell].a
    above = tree.meeting(Bounds { low: corner, high: Point { ..corner, z: max_coordinate } })
    winding = above
      .filter(near => shell_of[near] != shell)
      .sum(near => contact.crossing_above(corner, triangles[near]))
    if winding * facing < 1 { fail InsideOut { line: triangles[shell].line } }
  }
}
