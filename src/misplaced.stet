// The rules of misplaced volume, which is subtracted where there's no wax left to take: how much is
// misplaced at a point, which mesh is to blame, and how much a job may have.
//
// The amounts are estimates, from the points along a grid of rays. They're in floats, since they're
// no part of the charge. An exact test of whether surfaces cross wouldn't do. A core often lies
// flush with the wax, and then crosses it by a rounding error, while one that just fills a hollow
// crosses nothing.
import big { Integer }
import ./mesh { MeshFile }
import ./place { Place, model }
import ./rays { extent }
import ./volume { Volume }

// A core is known by its position among the job's meshes.
pub type Cause =
  | fold
  | out_of_wax(core: Size)
  | overlaps_itself(core: Size)
  | overlap(first: Size, second: Size)

pub data Fault { cause: Cause, volume: Volume }

pub spec fn misplaced_specks(faults: [Fault]) -> Int { faults.sum(fault => fault.volume.value()) }

pub fn total(faults: [Fault]) -> Volume {
  claim result.value() == misplaced_specks(faults)

  volume.total(faults.map(fault => fault.volume))
}

// A job may misplace one part in this many of its casting. It can't be none, since surfaces that
// are meant to be flush cross by a little as their corners are rounded.
const limit_one_in = 1000

// A fault that's no more than a tenth of the limit is most likely just that rounding.
const negligible_one_in = 10 * limit_one_in

pub fn is_over_limit(faults: [Fault], casting: Volume) -> Bool {
  total(faults).mul_int(limit_one_in).compare(casting) > 0
}

pub fn Fault.is_negligible(self, casting: Volume) -> Bool {
  @volume.mul_int(negligible_one_in).compare(casting) <= 0
}

// Finds what's misplaced, however little. No subtraction is part of two faults, since each core is
// judged against the wax that those before it have left.
pub fn find_faults(meshes: [MeshFile]) -> List<Fault> {
  require not meshes.is_empty()

  var found = Map<Cause, F64>()
  search_model(meshes, edit found)

  // The widest go first, so that an overlap is measured on the finer of its two cores' grids.
  cores = List
    .filled_by(meshes.size - 1, at => Size(at + 1))
    .sorted_by(core => -rays.footprint(meshes[core]))
  for at, core in cores {
    earlier = cores[..at].filter(other => extent(meshes[other]).meets(extent(meshes[core])))
    search_core(meshes, core, earlier, edit found)
  }

  found.map((cause, specks) => Fault {
    cause,
    volume: Integer.from_float(specks) else panic("a mesh's volume fits in a float"),
  })
}

fn search_model(meshes: [MeshFile], edit found: Map<Cause, F64>) {
  var tracker = Place.outside(meshes)
  rays.scan(meshes, model, [], edit tracker, (place, specks) => {
    times = misplaced_by_model(place)
    if times > 0 { found.get_or_insert(:fold, 0.0) += F64(times) * specks }
  })
}

fn search_core(meshes: [MeshFile], core: Size, earlier: [Size], edit found: Map<Cause, F64>) {
  var tracker = Place.outside(meshes)
  rays.scan(meshes, core, [model] + earlier, edit tracker, (place, specks) => {
    times = misplaced_by_core(place, core, earlier)
    if times > 0 {
      found.get_or_insert(blame(place, core, earlier), 0.0) += F64(times) * specks
    }
  })
}

// How many of the model's own subtractions at a point are misplaced. Every fold is, whatever covers
// it. A hollow that overlaps itself can also take more than there is, and is reported as a fold.
fn misplaced_by_model(place: Place) -> Int { place.folds + max(-place.wax(), 0) }

// How many of a core's subtractions at a point are misplaced, once the earlier cores have had
// theirs.
fn misplaced_by_core(place: Place, core: Size, earlier: [Size]) -> Int {
  in_core = place.taken_by(core)
  if in_core == 0 { return 0 }
  times_misplaced(place.wax(), earlier.sum(other => place.taken_by(other)), in_core)
}

// Of all the subtractions at a point, those that find no wax.
spec fn shortfall(in_wax: Int, in_cores: Int) -> Int { max(in_cores - in_wax, 0) }

fn times_misplaced(in_wax: Int, in_earlier_cores: Int, in_core: Int) -> Int {
  require in_core >= 0

  // It adds just what the model and the earlier cores haven't already been blamed for.
  claim result
    == shortfall(in_wax, in_earlier_cores + in_core) - shortfall(in_wax, in_earlier_cores)

  wax_left = max(in_wax - in_earlier_cores, 0)
  max(in_core - wax_left, 0)
}

// Why a core finds no wax left at a point.
fn blame(place: Place, core: Size, earlier: [Size]) -> Cause {
  if place.wax() <= 0 { return :out_of_wax(core) }
  other = earlier.first_where(each => place.taken_by(each) > 0) else return :overlaps_itself(core)
  :overlap(min(core, other), max(core, other))
}
