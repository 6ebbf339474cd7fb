// The command: reads the options and the meshes, and prints the report or what's wrong.
import big { Integer }
import cli
import io
import printf
import ./charge { Job, Working, core_specks, is_just_enough }
import ./core { Core, specks_of }
import ./crucible { Crucible, is_exact_room }
import ./mesh { MeshFile }
import ./misplaced { misplaced_specks }
import ./quantities {
  Allowance, Channel, Cone, Copies, CoreVolume, Density, LengthUnit, Capacity, ScaleStep,
  WeightUnit,
}
import ./report
import ./stl
import ./volume { Volume }

// Works out how much bronze to melt for a wax model, from its mesh in text STL.
// A SIZE is [COUNT@]LENGTHxDIAMETER[toDIAMETER], as in 120x10, 120x14to10 or 4@80x6.
// Two diameters make a cut-off cone. A COUNT is from 1 to 1000.
// A DENSITY is from 1 g/cm3 to 25 g/cm3, whatever unit it's given in.
// With a crucible, it says how many copies there's room for, and refuses a tree that won't fit.
data Options {
  model: cli.File,
  units: LengthUnit,  // of every mesh, core and channel: mm, cm, m or in
  density: Density,  // of the solid alloy, as in 8.8g/cm3, 8800kg/m3 or 0.318lb/in3
  shrinkage: Allowance,  // the share of its volume that the metal loses as it cools, as in 4.5%
  melt_loss: Allowance,  // the share of the charge that's lost in melting, as in 5%
  core: List<cli.File>,  // a core's mesh
  core_volume: List<CoreVolume>,  // a core's volume, in cubic units
  sprue: List<Channel>,  // a round channel that feeds one copy
  copies: Copies = Copies { count: 1 },  // of the model, each with all the cores and sprues
  runner: List<Channel>,  // a round channel that the copies share
  cup: Cone?,  // the pouring cup, which is shared and takes no count
  crucible: Capacity?,  // the most that you can melt, as in 30kg, 500g or 60lb
  weight_units: WeightUnit = :kg,  // of the charge
  scale_step: ScaleStep?,  // round the charge up to whole steps, in --weight-units, as in 0.05
}

Options is cli.Cli {
  model as "MODEL",
  units as "--units UNIT",
  density as "--density DENSITY",
  shrinkage as "--shrinkage PERCENT",
  melt_loss as "--melt-loss PERCENT",
  core as "--core FILE",
  core_volume as "--core-volume VOLUME",
  sprue as "--sprue SIZE",
  copies as "--copies COUNT",
  runner as "--runner SIZE",
  cup as "--cup SIZE",
  crucible as "--crucible WEIGHT",
  weight_units as "--weight-units",
  scale_step as "--scale-step STEP"
}

// The job is the one that was asked for, if `meshes` has the model and then each meshed core. A
// billionth of a cubic unit is 6 * 10^18 specks.
spec fn is_as_asked(job: Job, options: Options, meshes: [MeshFile]) -> Bool {
  meshes.size > 0
    and job.model.value() == meshes[0].solid.volume.value()
    and core_specks(job) == cores_asked_for(options, meshes)
    and job.sprues == options.sprue
    and job.copies == options.copies.count
    and job.runners == options.runner
    and job.cup == options.cup
    and job.length_unit == options.units
    and job.weight_unit == options.weight_units
    and job.density == options.density
    and job.shrinkage == options.shrinkage
    and job.melt_loss == options.melt_loss
    and job.scale_step == options.scale_step
}

spec fn cores_asked_for(options: Options, meshes: [MeshFile]) -> Int {
  require meshes.size > 0

  meshes[1..].sum(core => core.solid.volume.value())
    + options.core_volume.sum(core => core.cubic_units * 6_000_000_000_000_000_000)
}

spec fn overfills_crucible(options: Options, working: Working) -> Bool {
  options.crucible is some(capacity)
    and not crucible.holds(capacity, working.charge_thousandths.value(), options.weight_units)
}

// A report is printed only for the job on the command line, once all of its files have been read.
// Its cores leave some of the model, and its charge is the fewest steps that fill everything.
claim before print_report(_, _, job, _, _) {
  any cli.read<Options>(_, _, _, _, _) returned options {
    any read_meshes(files) returned meshes {
      identical(files, [options.model] + options.core) and is_as_asked(job, options, meshes)
    }
  }
}

claim before print_report(_, _, job, working, _) {
  core_specks(job) < job.model.value() and is_just_enough(job, working.charge_thousandths.value())
}

// Nor is one printed until all the meshes have been searched for misplaced volume, and no more than
// a thousandth of the casting was found.
claim before print_report(_, _, job, _, _) {
  any read_meshes(_) returned meshes {
    any misplaced.find_faults(searched) returned faults {
      searched == meshes and 1000 * misplaced_specks(faults) <= job.model.value() - core_specks(job)
    }
  }
}

// No report gives a charge that's more than the crucible holds, and the room that it gives is
// exact.
claim before print_report(_, _, _, working, pot) {
  any cli.read<Options>(_, _, _, _, _) returned options {
    not overfills_crucible(options, working) and pot?.capacity == options.crucible
  }
}

claim before print_report(_, _, job, _, pot) {
  if pot is some(given) { is_exact_room(job, given.room.value(), given.capacity) }
}

// So is the room that a refusal gives, for the job and the crucible on the command line.
claim before report.too_heavy(job, _, pot) {
  is_exact_room(job, pot.room.value(), pot.capacity)
    and any cli.read<Options>(_, _, _, _, _) returned options {
      options.crucible == pot.capacity
        and any read_meshes(_) returned meshes { is_as_asked(job, options, meshes) }
    }
}

// Nothing else goes to standard output, apart from the help.
claim never uses Stdout except [print_report, cli.read, cli.report]

const exit_refused: u8 = 1
const exit_unreadable: u8 = 2
const exit_output_lost: u8 = 3

data Failure { exit_code: u8, messages: List<Text> }

fn failure(exit_code: u8, message: Str) -> Failure { Failure { exit_code, messages: [message] } }

fn read_mesh(file: cli.File) -> MeshFile {
  claim if succeeds {
    any io.Reader.read_all(input, _) returned contents {
      input.name == file.path().display()
        and stl.parse(contents) returns triangles
        and mesh.measure(triangles) returns solid
        and solid == result.solid
    }
  }

  name = printf.replace_control_chars(file.text())
  triangles = stl.parse(io.reader(file.path()).read_all()) catch e {
    fail match e {
      io.Error(cause) => failure(exit_unreadable, cause.unquoted())
      stl.Error(cause) => failure(exit_refused, "{name}: {cause.message()}")
    }
  }

  solid = mesh.measure(triangles) catch e { fail failure(exit_refused, "{name}: {e.message()}") }
  MeshFile { name, solid }
}

// Carries on past a bad mesh, so that one run shows all that has to be mended.
fn read_meshes(files: [cli.File]) -> List<MeshFile> {
  claim fails == (read_mesh failed _)
  claim if succeeds {
    result.size == files.size and every at in 0..files.size {
      any read_mesh(file) returned read { identical(file, files[at]) and read == result[at] }
    }
  }

  var meshes = List<MeshFile>(), problems = Failure { exit_code: exit_refused, messages: [] }
  for file in files {
    meshes.push(read_mesh(file)) catch e {
      problems.exit_code = max(problems.exit_code, e.exit_code)
      problems.messages.extend(e.messages)
    }
  }

  if not problems.messages.is_empty() { fail problems }
  meshes
}

fn run(options: Options) {
  // Once the meshes are read, only three things can keep the report from being printed: cores that
  // are too large, finding that more than a thousandth of the casting is misplaced, and a charge
  // that's more than the crucible holds.
  claim read_meshes called
  claim after read_meshes(_) returned meshes {
    if meshes.first() is some(wax) and cores_asked_for(options, meshes) < wax.solid.volume.value() {
      casting = wax.solid.volume.value() - cores_asked_for(options, meshes)
      print_report called
        or any misplaced.find_faults(searched) returned faults {
          searched == meshes and 1000 * misplaced_specks(faults) > casting
        }
        or any charge.work_out(job) returned working {
          is_as_asked(job, options, meshes) and overfills_crucible(options, working)
        }
    }
  }

  meshes = read_meshes([options.model] + options.core)
  model = meshes[0]
  cores = cores_for(options, meshes)
  job = job_for(options, model, cores)
  working = charge.work_out(job) catch e {
    fail failure(exit_refused, report.cores_too_large(e.cores, job))
  }

  check_misplaced(meshes, working.casting, options.units)
  print_report(model, cores, job, working, check_crucible(job, working, options.crucible))
}

// The meshed cores, and then those that are given by their volume.
fn cores_for(options: Options, meshes: [MeshFile]) -> List<Core> {
  require meshes.size > 0
  claim result.sum(core => specks_of(core)) == cores_asked_for(options, meshes)

  meshed = meshes[1..].map(file => Core.meshed(file))
  given = options.core_volume.map(amount => Core.given(amount))
  meshed + given
}

fn job_for(options: Options, model: MeshFile, cores: [Core]) -> Job {
  claim core_specks(result) == cores.sum(core => specks_of(core))

  Job {
    model: model.solid.volume,
    cores: cores.map(core => core.volume()),
    sprues: options.sprue,
    copies: options.copies.count,
    runners: options.runner,
    cup: options.cup,
    length_unit: options.units,
    weight_unit: options.weight_units,
    density: options.density,
    shrinkage: options.shrinkage,
    melt_loss: options.melt_loss,
    scale_step: options.scale_step,
  }
}

fn check_misplaced(meshes: [MeshFile], casting: Volume, unit: LengthUnit) {
  faults = misplaced.find_faults(meshes)
  if misplaced.is_over_limit(faults, casting) {
    fail failure(exit_refused, report.too_much_misplaced(faults, meshes, casting, unit))
  }
}

fn check_crucible(job: Job, working: Working, given: Capacity?) -> Crucible? {
  proved require charge.is_worked_out(job, working)

  capacity = try given
  pot = Crucible { capacity, room: crucible.room_for(job, working, capacity) }
  if pot.room.compare(Integer.from_int(job.copies)) < 0 {
    fail failure(exit_refused, report.too_heavy(job, working, pot))
  }

  pot
}

fn print_report(model: MeshFile, cores: [Core], job: Job, working: Working, pot: Crucible?) {
  proved require working.charge_thousandths.value() >= 0
  claim if succeeds {
    io.printed() is some(output)
      and output.contains(report.charge_line(working.charge_thousandths.value(), job.weight_unit))
  }

  claim if succeeds and pot is some(given) {
    io.printed() is some(output) and output.contains(report.room_words(given.room.value()))
  }

  io.with_stdout(add => add(report.text(model, cores, job, working, pot))) catch e {
    fail failure(exit_output_lost, "the output is incomplete: {e.text()}")
  }
}

fn main() -> u8 {
  claim print_report.calls.size <= 1
  claim if cli.read returned _ { (result == 0) == (print_report returned _) }
  claim if print_report failed _ { result == 3 }

  options = cli.read<Options>("waxcharge", reject_repeats: true) catch e { return cli.report(e) }
  run(options) catch e {
    for message in e.messages { io.print_error("waxcharge: {message}") }
    return e.exit_code
  }

  0
}
