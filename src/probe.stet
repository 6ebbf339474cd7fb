// Estimates how much volume is taken away where there's no wax to take, by following a grid of
// upright rays through the meshes. It's in floats, since it only decides a warning.
//
// An exact test of whether surfaces cross wouldn't do. A core often lies flush with the wax, and
// then crosses it by a rounding error, while one that just fills a hollow crosses nothing.
import ./bounds { Bounds }
import ./geometry { Point, Triangle }
import ./mesh { Solid }
import ./volume { specks_per_cube }

// The specks that a model's own surface takes away, where it's passed through itself.
pub fn inside_out_specks(wax: Solid) -> F64 {
  var grid = Grid.over(wax.bounds)
  grid.add(wax, :wax)
  grid.specks((in_wax, _) => max(-in_wax, 0))
}

// The specks of a core that are outside the wax, or are inside the core more than once.
pub fn misplaced_specks(core: Solid, wax: Solid) -> F64 {
  var grid = Grid.over(core.bounds)
  grid.add(wax, :wax)
  grid.add(core, :core)
  grid.specks((in_wax, in_core) => max(in_core - max(in_wax, 0), 0))
}

const rays_across = 256

// The rows and columns are askew by this slope, or a thin wall along an axis could lie between two.
const skew = 0.061803398875

type Role = wax | core

// Where a rising ray passes through a surface. `step` is 1 on the way in, and -1 on the way out.
type Crossing { height: F64, role: Role, step: Int }

type Grid { bounds: Bounds, rays: List<List<Crossing>> }

// A point on the grid. There's a ray at each whole column and row.
type Spot { column: F64, row: F64, height: F64 }

fn Grid.over(bounds: Bounds) -> Grid {
  Grid { bounds, rays: List.filled(rays_across * rays_across, List<Crossing>()) }
}

const rays_per_side = F64(rays_across) / (1.0 + skew)

fn Grid.spot(self, point: Point) -> Spot {
  [width, depth, _] = @bounds.sides()
  x = F64(point.x - @bounds.low.x) / F64(width)
  y = F64(point.y - @bounds.low.y) / F64(depth)
  Spot {
    column: (x + skew * y) * rays_per_side - 0.5,
    row: (y + skew * (1.0 - x)) * rays_per_side - 0.5,
    height: F64(point.z - @bounds.low.z),
  }
}

fn Grid.add(edit self, solid: Solid, role: Role) {
  outward = if solid.is_inside_out { -1 } else { 1 }
  for triangle in solid.surface { @add_triangle(triangle, role, outward) }
}

// A row that meets a triangle crosses one side that runs to later rows, and one that runs back.
// Both triangles of an edge work out the same crossing, so no ray slips between them or meets both.
fn Grid.add_triangle(edit self, triangle: Triangle, role: Role, outward: Int) {
  (a, b, c) = (@spot(triangle.a), @spot(triangle.b), @spot(triangle.c))
  for row in next_ray(min(a.row, min(b.row, c.row)))..next_ray(max(a.row, max(b.row, c.row))) {
    onward = (cut(a, b, row) else cut(b, c, row) else cut(c, a, row)) else panic("no side runs on")
    back = (cut(b, a, row) else cut(c, b, row) else cut(a, c, row)) else panic("no side runs back")

    // The corners of a triangle that faces down run clockwise, seen from above.
    faces_down = onward.column < back.column
    (left, right, step) = if faces_down { (onward, back, 1) } else { (back, onward, -1) }
    for column in next_ray(left.column)..next_ray(right.column) {
      share = (F64(column) - left.column) / (right.column - left.column)
      height = between(left.height, right.height, share)
      @rays[row * rays_across + column].push(Crossing { height, role, step: step * outward })
    }
  }
}

// The first row or column that isn't before a position, or the end of the grid.
fn next_ray(position: F64) -> Int { position.ceil().to_int_clamped(0, rays_across) }

// Where a side crosses a row, if it does so on its way to later rows.
fn cut(from: Spot, to: Spot, row: Int) -> Spot? {
  if not (from.row <= F64(row) < to.row) { return none }
  share = (F64(row) - from.row) / (to.row - from.row)
  Spot {
    column: between(from.column, to.column, share),
    row: F64(row),
    height: between(from.height, to.height, share),
  }
}

fn between(from: F64, to: F64, share: F64) -> F64 { from + (to - from) * share }

// Adds up the space along the rays. `times` says how often to count a point, given how many times
// the wax and the core each surround it.
fn Grid.specks(edit self, times: fn(Int, Int) -> Int) -> F64 {
  var length = 0.0
  for edit ray in @rays {
    ray.sort_by(crossing => crossing.height)
    var in_wax = 0, in_core = 0, reached = 0.0
    for crossing in ray {
      length += F64(times(in_wax, in_core)) * (crossing.height - reached)
      reached = crossing.height
      match crossing.role {
        :wax => in_wax += crossing.step
        :core => in_core += crossing.step
      }
    }
  }

  [width, depth, _] = @bounds.sides()
  length * (F64(width) / rays_per_side) * (F64(depth) / rays_per_side) * F64(specks_per_cube)
}
