// Estimates how much volume is taken away where there's no wax to take, by following a grid of
// rays through the meshes. It's in floats, since it's no part of the charge.
//
// An exact test of whether surfaces cross wouldn't do. A core often lies flush with the wax, and
// then crosses it by a rounding error, while one that just fills a hollow crosses nothing.
import big { Integer }
import ./mesh { MeshFile }
import ./place { Place, model }
import ./rays { extent }
import ./volume { Volume }

// A core is known by its position among the job's meshes.
pub type Cause =
  | fold
  | out_of_wax(core: Size)
  | overlaps_itself(core: Size)
  | overlap(first: Size, second: Size)

pub data Fault { cause: Cause, volume: Volume }

pub spec fn misplaced_specks(faults: [Fault]) -> Int { faults.sum(fault => fault.volume.value()) }

pub fn total(faults: [Fault]) -> Volume {
  claim result.value() == misplaced_specks(faults)

  volume.total(faults.map(fault => fault.volume))
}

// Finds what's misplaced, however little. No subtraction is part of two faults, since each core is
// judged against the wax that those before it have left.
pub fn find_faults(meshes: [MeshFile]) -> List<Fault> {
  require not meshes.is_empty()

  var found = Map<Cause, F64>()
  var tracker = Place.outside(meshes)
  rays.scan(meshes, model, [], edit tracker, (place, specks) => {
    // Besides the pieces' folds, a hollow that overlaps itself can take more than there is.
    times = place.folds + max(-place.wax(), 0)
    if times > 0 { found.get_or_insert(:fold, 0.0) += F64(times) * specks }
  })

  // The widest go first, so that an overlap is measured on the finer of its two cores' grids.
  cores = List
    .filled_by(meshes.size - 1, at => Size(at + 1))
    .sorted_by(core => -rays.footprint(meshes[core]))
  for at, core in cores {
    earlier = cores[..at].filter(other => extent(meshes[other]).meets(extent(meshes[core])))
    rays.scan(meshes, core, [model] + earlier, edit tracker, (place, specks) => {
      if place.taken_by(core) == 0 { return }
      in_earlier = earlier.sum(other => place.taken_by(other))
      times = times_misplaced(place.wax(), in_earlier, place.taken_by(core))
      if times > 0 {
        found.get_or_insert(blame(core, earlier, place), 0.0) += F64(times) * specks
      }
    })
  }

  found.map((cause, specks) => Fault {
    cause,
    volume: Integer.from_float(specks) else panic("a mesh's volume fits in a float"),
  })
}

// Of all the subtractions at a point, those that find no wax.
spec fn shortfall(in_wax: Int, in_cores: Int) -> Int { max(in_cores - in_wax, 0) }

// How many of one core's subtractions at a point find no wax left.
fn times_misplaced(in_wax: Int, in_earlier_cores: Int, in_core: Int) -> Int {
  require in_core >= 0

  // It adds just what the model and the earlier cores haven't already been blamed for.
  claim result
    == shortfall(in_wax, in_earlier_cores + in_core) - shortfall(in_wax, in_earlier_cores)

  wax_left = max(in_wax - in_earlier_cores, 0)
  max(in_core - wax_left, 0)
}

// Why a core finds no wax left at a point.
fn blame(core: Size, earlier: [Size], place: Place) -> Cause {
  if place.wax() <= 0 { return :out_of_wax(core) }
  other = earlier.first_where(each => place.taken_by(each) > 0) else return :overlaps_itself(core)
  :overlap(min(core, other), max(core, other))
}
