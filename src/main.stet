// The command: reads the options and the meshes, and prints the report or what's wrong.
import cli
import io
import printf
import ./charge { Job }
import ./mesh
import ./quantities { Allowance, CoreVolume, Density, LengthUnit, Sprue, WeightUnit }
import ./report { Core, MeshFile }
import ./stl

// Works out how much bronze to melt for a wax model, from its mesh in text STL.
data Options {
  model: cli.File,
  units: LengthUnit,  // of every mesh, core and sprue: mm, cm, m or in
  density: Density,  // of the solid alloy, as in 8.8g/cm3, 8800kg/m3 or 0.318lb/in3
  shrinkage: Allowance,  // the share of its volume that the metal loses as it cools, as in 4.5%
  melt_loss: Allowance,  // the share of the charge that's lost in melting, as in 5%
  core: List<cli.File>,  // a core's mesh
  core_volume: List<CoreVolume>,  // a core's volume, in cubic units
  sprue: List<Sprue>,  // a round feed channel, as in 120x10
  weight_units: WeightUnit = :kg,  // of the charge
}

Options is cli.Cli {
  model as "MODEL",
  units as "--units UNIT",
  density as "--density DENSITY",
  shrinkage as "--shrinkage PERCENT",
  melt_loss as "--melt-loss PERCENT",
  core as "--core FILE",
  core_volume as "--core-volume VOLUME",
  sprue as "--sprue LENGTHxDIAMETER",
  weight_units as "--weight-units"
}

const exit_refused: u8 = 1
const exit_unreadable: u8 = 2
const exit_output_lost: u8 = 3

data Failure { exit_code: u8, messages: List<Text> }

fn failure(exit_code: u8, message: Str) -> Failure { Failure { exit_code, messages: [message] } }

fn read_mesh(file: cli.File) -> MeshFile {
  name = printf.replace_control_chars(file.text())
  triangles = stl.parse(io.reader(file.path()).read_all()) catch e {
    fail match e {
      io.Error(cause) => failure(exit_unreadable, cause.unquoted())
      stl.Error(cause) => failure(exit_refused, "{name}: {cause.message()}")
    }
  }

  solid = mesh.measure(triangles) catch e { fail failure(exit_refused, "{name}: {e.message()}") }
  MeshFile { name, solid }
}

// Carries on past a bad mesh, so that one run shows all that has to be mended.
fn read_meshes(files: [cli.File]) -> List<MeshFile> {
  var meshes = List<MeshFile>(), problems = Failure { exit_code: exit_refused, messages: [] }
  for file in files {
    meshes.push(read_mesh(file)) catch e {
      problems.exit_code = max(problems.exit_code, e.exit_code)
      problems.messages.extend(e.messages)
    }
  }

  if not problems.messages.is_empty() { fail problems }
  meshes
}

fn run(options: Options) {
  meshes = read_meshes([options.model] + options.core)
  model = meshes[0]
  cores = meshes[1..].map(file => Core.meshed(file))
    + options.core_volume.map(amount => Core.given(amount))
  job = Job {
    model: model.solid.volume,
    cores: cores.map(core => core.volume()),
    sprues: options.sprue,
    length_unit: options.units,
    weight_unit: options.weight_units,
    density: options.density,
    shrinkage: options.shrinkage,
    melt_loss: options.melt_loss,
  }

  steps = charge.work_out(job) catch e {
    fail failure(exit_refused, report.cores_too_large(e.cores, job))
  }

  io.with_stdout(add => add(report.text(model, cores, job, steps))) catch e {
    fail failure(exit_output_lost, "the output is incomplete: {e.text()}")
  }
}

fn main() -> u8 {
  options = cli.read<Options>("waxcharge", reject_repeats: true) catch e { return cli.report(e) }
  run(options) catch e {
    for message in e.messages { io.print_error("waxcharge: {message}") }
    return e.exit_code
  }

  0
}
