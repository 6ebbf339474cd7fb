// Follows a grid of rays through some meshes, to sample the space that one of them takes up. It
// says which shells each ray crosses, and leaves what that means to its caller.
import ./bounds { Bounds }
import ./geometry { Point, Triangle }
import ./mesh { MeshFile, Solid }
import ./volume { specks_per_cube }

// A shell, by the position of its mesh among the meshes, and its own among that mesh's shells.
pub data ShellId { mesh: u32, shell: u32 }

// Where a rising ray passes through a shell. `inward` is 1 going in and -1 going out, once a
// flipped mesh is put right. A mesh of many layers has millions of these, so the fields are narrow.
pub data Crossing { height: F64, through: ShellId, inward: i8 }

// Keeps track of where a ray has got to.
pub trait Tracker {
  cross(edit self, crossing: Crossing)

  // Returns to the outside of everything, after a ray that had these crossings.
  leave(edit self, crossings: [Crossing])
}

// Visits each stretch of each ray, from where it first meets `subject` to where it last does.
// `visit` gets the tracker, which has by then crossed the shells of `subject` and `others` that
// surround the stretch, and the specks that the stretch stands for.
pub fn scan<T: Tracker>(
  meshes: [MeshFile],
  subject: Size,
  others: [Size],
  edit tracker: T,
  visit: fn(T, F64),
) {
  var grid = Grid.over(extent(meshes[subject]), subject)
  grid.add(meshes[subject].solid, subject)
  for other in others { grid.add(meshes[other].solid, other) }

  specks_per_length = footprint(meshes[subject]) / rays_per_footprint * F64(specks_per_cube)
  for edit ray in grid.rays {
    ray.crossings.sort_by(crossing => crossing.height)
    var reached = ray.start
    for crossing in ray.crossings {
      if crossing.height > reached {
        visit(tracker, (crossing.height - reached) * specks_per_length)
        reached = crossing.height
      }

      tracker.cross(crossing)
    }

    tracker.leave(ray.crossings)
  }
}

// The box that a mesh's rays fill. A scrap that's far away would spread them until they missed
// everything.
pub fn extent(file: MeshFile) -> Bounds { file.solid.bounds_without_scraps }

// The area that a mesh's rays are spread over. The smaller it is, the finer they sample.
pub fn footprint(file: MeshFile) -> F64 {
  [width, depth, _] = extent(file).sides()
  F64(width) * F64(depth)
}

const rays_across = 256

// The rows and columns are askew by this slope, or a thin wall along an axis could lie between two.
const skew = 0.061803398875

// The rays lean by these shares of the box's width and depth as they rise through it. Upright ones
// would run along a sliver on an upright face, and each would miss it or count its whole height.
const lean_x = 0.1
const lean_y = 0.141421356237

// `start` and `end` are the heights at which the ray first and last meets the grid's subject.
type Ray { crossings: List<Crossing> = [], start: F64 = F64.infinity(), end: F64 = -F64.infinity() }

fn Ray.cross_subject(edit self, crossing: Crossing) {
  @start = min(@start, crossing.height)
  @end = max(@end, crossing.height)
  @crossings.push(crossing)
}

// What's beyond the subject doesn't matter, and nor does going in and out of a shell before it.
// Keeping those would have each core in a stack sort the crossings of all the rest.
fn Ray.cross_other(edit self, crossing: Crossing) {
  if crossing.height > @end { return }
  if @crossings.last() is some(last)
      and last.through == crossing.through
      and last.inward == -crossing.inward
      and last.height < @start
      and crossing.height < @start {
    _ = @crossings.pop()
  } else {
    @crossings.push(crossing)
  }
}

// The mesh `subject` has to be added before any other.
type Grid { bounds: Bounds, subject: Size, rays: List<Ray> }

// A point on the grid. There's a ray at each whole column and row.
type Spot { column: F64, row: F64, height: F64 }

fn Grid.over(bounds: Bounds, subject: Size) -> Grid {
  Grid { bounds, subject, rays: List.filled(rays_across * rays_across, Ray {}) }
}

const rays_per_side = F64(rays_across) / (1.0 + skew)

const rays_per_footprint =
  rays_per_side * rays_per_side * (1.0 + skew * skew) / ((1.0 + lean_x) * (1.0 + lean_y))

fn Grid.spot(self, point: Point) -> Spot {
  [width, depth, height] = @bounds.sides()
  z = F64(point.z - @bounds.low.z) / F64(height)
  x = (F64(point.x - @bounds.low.x) / F64(width) + lean_x * z) / (1.0 + lean_x)
  y = (F64(point.y - @bounds.low.y) / F64(depth) + lean_y * z) / (1.0 + lean_y)
  Spot {
    column: (x + skew * y) * rays_per_side - 0.5,
    row: (y + skew * (1.0 - x)) * rays_per_side - 0.5,
    height: F64(point.z - @bounds.low.z),
  }
}

fn Grid.add(edit self, solid: Solid, position: Size) {
  facing = if solid.is_flipped { -1 } else { 1 }
  for at, shell in solid.shells {
    id = ShellId { mesh: u32(position), shell: u32(at) }
    for member in shell.members { @add_triangle(solid.triangles[member], id, facing) }
  }
}

// A row that meets a triangle crosses one side that runs to later rows, and one that runs back.
// Both triangles of an edge work out the same crossing, so no ray slips between them or meets both.
fn Grid.add_triangle(edit self, triangle: Triangle, through: ShellId, facing: Int) {
  (a, b, c) = (@spot(triangle.a), @spot(triangle.b), @spot(triangle.c))
  for row in next_ray(min(a.row, min(b.row, c.row)))..next_ray(max(a.row, max(b.row, c.row))) {
    onward = (cut(a, b, row) else cut(b, c, row) else cut(c, a, row)) else panic("no side runs on")
    back = (cut(b, a, row) else cut(c, b, row) else cut(a, c, row)) else panic("no side runs back")

    // The corners of a triangle that faces down run clockwise, seen from above.
    faces_down = onward.column < back.column
    (left, right, inward) = if faces_down { (onward, back, 1) } else { (back, onward, -1) }
    for column in next_ray(left.column)..next_ray(right.column) {
      share = (F64(column) - left.column) / (right.column - left.column)
      height = between(left.height, right.height, share)
      crossing = Crossing { height, through, inward: i8(inward * facing) }
      edit ray = @rays[row * rays_across + column]
      if through.mesh == @subject { ray.cross_subject(crossing) } else { ray.cross_other(crossing) }
    }
  }
}

// The first row or column that isn't before a position, or the end of the grid.
fn next_ray(position: F64) -> Int { position.ceil().to_int_clamped(0, rays_across) }

// Where a side crosses a row, if it does so on its way to later rows.
fn cut(from: Spot, to: Spot, row: Int) -> Spot? {
  if not (from.row <= F64(row) < to.row) { return none }
  share = (F64(row) - from.row) / (to.row - from.row)
  Spot {
    column: between(from.column, to.column, share),
    row: F64(row),
    height: between(from.height, to.height, share),
  }
}

fn between(from: F64, to: F64, share: F64) -> F64 { from + (to - from) * share }
