// Estimates how much volume is taken away where there's no wax to take, by following a grid of
// rays through the meshes. It's in floats, since it's no part of the charge.
//
// An exact test of whether surfaces cross wouldn't do. A core often lies flush with the wax, and
// then crosses it by a rounding error, while one that just fills a hollow crosses nothing.
import big { Integer }
import ./bounds { Bounds }
import ./geometry { Point, Triangle }
import ./mesh { MeshFile, Solid }
import ./volume { Volume, specks_per_cube }

// A core is known by its position among the job's meshes.
pub type Cause =
  | fold
  | out_of_wax(core: Size)
  | overlaps_itself(core: Size)
  | overlap(first: Size, second: Size)

pub data Fault { cause: Cause, volume: Volume }

pub spec fn misplaced_specks(faults: [Fault]) -> Int { faults.sum(fault => fault.volume.value()) }

pub fn total(faults: [Fault]) -> Volume {
  claim result.value() == misplaced_specks(faults)

  volume.total(faults.map(fault => fault.volume))
}

// The model's position among the meshes. The cores follow it.
const model = 0

// Finds what's misplaced, however little. No subtraction is part of two faults, since each core is
// judged against the wax that those before it have left.
pub fn find_faults(meshes: [MeshFile]) -> List<Fault> {
  require not meshes.is_empty()

  var found = Map<Cause, F64>()
  scan(meshes, model, [], (place, specks) => {
    // Besides the pieces' folds, a hollow that overlaps itself can take more than there is.
    times = place.folds + max(-place.inside[model], 0)
    if times > 0 { found.get_or_insert(:fold, 0.0) += F64(times) * specks }
  })

  // The widest go first, so that an overlap is measured on the finer of its two cores' grids.
  cores = List
    .filled_by(meshes.size - 1, at => Size(at + 1))
    .sorted_by(core => -footprint(extent(meshes[core])))
  for at, core in cores {
    earlier = cores[..at].filter(other => extent(meshes[other]).meets(extent(meshes[core])))
    scan(meshes, core, [model] + earlier, (place, specks) => {
      inside = place.inside

      // A core's fold subtracts nothing, and makes up for nothing.
      if inside[core] <= 0 { return }
      times =
        times_misplaced(inside[model], earlier.sum(other => max(inside[other], 0)), inside[core])
      if times > 0 {
        found.get_or_insert(blame(core, earlier, inside), 0.0) += F64(times) * specks
      }
    })
  }

  found.map((cause, specks) => Fault {
    cause,
    volume: Integer.from_float(specks) else panic("a mesh's volume fits in a float"),
  })
}

// Of all the subtractions at a point, those that find no wax.
spec fn shortfall(in_wax: Int, in_cores: Int) -> Int { max(in_cores - in_wax, 0) }

// How many of one core's subtractions at a point find no wax left.
fn times_misplaced(in_wax: Int, in_earlier_cores: Int, in_core: Int) -> Int {
  require in_core >= 0

  // It adds just what the model and the earlier cores haven't already been blamed for.
  claim result
    == shortfall(in_wax, in_earlier_cores + in_core) - shortfall(in_wax, in_earlier_cores)

  wax_left = max(in_wax - in_earlier_cores, 0)
  max(in_core - wax_left, 0)
}

// Why a core finds no wax left at a point.
fn blame(core: Size, earlier: [Size], inside: [Int]) -> Cause {
  if inside[model] <= 0 { return :out_of_wax(core) }
  other = earlier.first_where(each => inside[each] > 0) else return :overlaps_itself(core)
  :overlap(min(core, other), max(core, other))
}

// What surrounds a point. A fold is where one of the model's pieces is inside out. Each piece is
// followed by itself, or another that covers the fold would hide it.
type Place {
  inside: List<Int>,    // how many times each mesh does, leaving out the folds
  in_piece: List<Int>,  // how many times each of the model's shells does, unless it's a hollow
  folds: Int = 0,
}

fn Place.cross(edit self, crossing: Crossing) {
  @inside[crossing.owner] += crossing.step
  piece = crossing.piece else return
  before = @in_piece[piece]
  @in_piece[piece] += crossing.step
  new_folds = max(-@in_piece[piece], 0) - max(-before, 0)
  @folds += new_folds
  @inside[model] += new_folds
}

// Returns to the outside of everything, after these crossings.
fn Place.leave(edit self, crossings: [Crossing]) {
  @folds = 0
  for crossing in crossings {
    @inside[crossing.owner] = 0
    if crossing.piece is some(piece) { @in_piece[piece] = 0 }
  }
}

// Visits each stretch of each ray, from where it first meets `subject` to where it last does.
// `visit` is told how `subject` and each of `others` surround it, and the specks it stands for.
fn scan(meshes: [MeshFile], subject: Size, others: [Size], visit: fn(Place, F64)) {
  var grid = Grid.over(extent(meshes[subject]), subject)
  grid.add(meshes[subject].solid, subject)
  for other in others { grid.add(meshes[other].solid, other) }

  specks_per_length = footprint(grid.bounds) / rays_per_footprint * F64(specks_per_cube)
  var place = Place {
    inside: List.filled(meshes.size, 0),
    in_piece: List.filled(meshes[model].solid.shells.size, 0),
  }

  for edit ray in grid.rays {
    ray.crossings.sort_by(crossing => crossing.height)
    var reached = ray.start
    for crossing in ray.crossings {
      if crossing.height > reached {
        visit(place, (crossing.height - reached) * specks_per_length)
        reached = crossing.height
      }

      place.cross(crossing)
    }

    place.leave(ray.crossings)
  }
}

// A scrap that's far away would spread the rays until they missed everything.
fn extent(file: MeshFile) -> Bounds { file.solid.bounds_without_scraps }

fn footprint(bounds: Bounds) -> F64 {
  [width, depth, _] = bounds.sides()
  F64(width) * F64(depth)
}

const rays_across = 256

// The rows and columns are askew by this slope, or a thin wall along an axis could lie between two.
const skew = 0.061803398875

// The rays lean by these shares of the box's width and depth as they rise through it. Upright ones
// would run along a sliver on an upright face, and each would miss it or count its whole height.
const lean_x = 0.1
const lean_y = 0.141421356237

// Where a rising ray passes through the mesh `owner`. `step` is 1 going in, and -1 going out.
// `piece` is the position of its shell, if that's one of the model's pieces. A mesh of many layers
// has millions of crossings, so the fields are narrow.
type Crossing { height: F64, owner: u32, piece: u32?, step: i8 }

// `start` and `end` are the heights at which the ray first and last meets the grid's subject.
type Ray { crossings: List<Crossing> = [], start: F64 = F64.infinity(), end: F64 = -F64.infinity() }

fn Ray.cross_subject(edit self, crossing: Crossing) {
  @start = min(@start, crossing.height)
  @end = max(@end, crossing.height)
  @crossings.push(crossing)
}

// What's beyond the subject doesn't matter, and nor does going in and out of a mesh before it.
// Keeping those would have each core in a stack sort the crossings of all the rest.
fn Ray.cross_other(edit self, crossing: Crossing) {
  if crossing.height > @end { return }
  if @crossings.last() is some(last)
      and last.owner == crossing.owner
      and last.piece == crossing.piece
      and last.step == -crossing.step
      and last.height < @start
      and crossing.height < @start {
    _ = @crossings.pop()
  } else {
    @crossings.push(crossing)
  }
}

// The mesh `subject` has to be added before any other.
type Grid { bounds: Bounds, subject: Size, rays: List<Ray> }

// A point on the grid. There's a ray at each whole column and row.
type Spot { column: F64, row: F64, height: F64 }

fn Grid.over(bounds: Bounds, subject: Size) -> Grid {
  Grid { bounds, subject, rays: List.filled(rays_across * rays_across, Ray {}) }
}

const rays_per_side = F64(rays_across) / (1.0 + skew)

const rays_per_footprint =
  rays_per_side * rays_per_side * (1.0 + skew * skew) / ((1.0 + lean_x) * (1.0 + lean_y))

fn Grid.spot(self, point: Point) -> Spot {
  [width, depth, height] = @bounds.sides()
  z = F64(point.z - @bounds.low.z) / F64(height)
  x = (F64(point.x - @bounds.low.x) / F64(width) + lean_x * z) / (1.0 + lean_x)
  y = (F64(point.y - @bounds.low.y) / F64(depth) + lean_y * z) / (1.0 + lean_y)
  Spot {
    column: (x + skew * y) * rays_per_side - 0.5,
    row: (y + skew * (1.0 - x)) * rays_per_side - 0.5,
    height: F64(point.z - @bounds.low.z),
  }
}

fn Grid.add(edit self, solid: Solid, owner: Size) {
  outward = if solid.is_flipped { -1 } else { 1 }
  for at, shell in solid.shells {
    piece: u32? = if owner == model and shell.kind != :hollow { u32(at) } else { none }
    for member in shell.members {
      @add_triangle(solid.triangles[member], owner, piece, outward)
    }
  }
}

// A row that meets a triangle crosses one side that runs to later rows, and one that runs back.
// Both triangles of an edge work out the same crossing, so no ray slips between them or meets both.
fn Grid.add_triangle(edit self, triangle: Triangle, owner: Size, piece: u32?, outward: Int) {
  (a, b, c) = (@spot(triangle.a), @spot(triangle.b), @spot(triangle.c))
  for row in next_ray(min(a.row, min(b.row, c.row)))..next_ray(max(a.row, max(b.row, c.row))) {
    onward = (cut(a, b, row) else cut(b, c, row) else cut(c, a, row)) else panic("no side runs on")
    back = (cut(b, a, row) else cut(c, b, row) else cut(a, c, row)) else panic("no side runs back")

    // The corners of a triangle that faces down run clockwise, seen from above.
    faces_down = onward.column < back.column
    (left, right, step) = if faces_down { (onward, back, 1) } else { (back, onward, -1) }
    for column in next_ray(left.column)..next_ray(right.column) {
      share = (F64(column) - left.column) / (right.column - left.column)
      height = between(left.height, right.height, share)
      crossing = Crossing { height, owner: u32(owner), piece, step: i8(step * outward) }
      edit ray = @rays[row * rays_across + column]
      if owner == @subject { ray.cross_subject(crossing) } else { ray.cross_other(crossing) }
    }
  }
}

// The first row or column that isn't before a position, or the end of the grid.
fn next_ray(position: F64) -> Int { position.ceil().to_int_clamped(0, rays_across) }

// Where a side crosses a row, if it does so on its way to later rows.
fn cut(from: Spot, to: Spot, row: Int) -> Spot? {
  if not (from.row <= F64(row) < to.row) { return none }
  share = (F64(row) - from.row) / (to.row - from.row)
  Spot {
    column: between(from.column, to.column, share),
    row: F64(row),
    height: between(from.height, to.height, share),
  }
}

fn between(from: F64, to: F64, share: F64) -> F64 { from + (to - from) * share }
