// Runs the real main on a simulated machine. The tests that use these helpers are in command/, in a
// file for each subject.
import server/scenarios { CommandResult, run_command, write_file }
import ./geometry { Point, Triangle }
import ./shapes { box, cube, point, scrambled, stl_text }

pub const bronze = "--units mm --density 8.8g/cm3 --shrinkage 4.5% --melt-loss 5%"

// Every test of the command starts here, on a machine that has these files.
pub fn with_tool(scene: fn()) {
  scenarios.run(main, autostart: false, () => {
    write_file("model.stl", stl_text(cube(0, 100)))
    write_file("core.stl", stl_text(cube(10, 90)))
    write_file("leaky.stl", stl_text(cube(0, 1)[1..]))
    write_file("notes.txt", "pour on Friday")
    scene()
  })
}

// Runs a job on wax.stl, with core0.stl, core1.stl and so on.
pub fn run_job(wax: [Triangle], cores: [List<Triangle>], extras: Str = "") -> CommandResult {
  write_file("wax.stl", stl_text(wax))
  var command = "wax.stl {bronze} {extras}"
  for at, core in cores {
    write_file("core{at}.stl", stl_text(core))
    command += " --core core{at}.stl"
  }

  run_command(command)
}

// Runs a tree of 24 small plates, in inches and pounds.
pub fn run_inch_plates(extras: Str) -> CommandResult {
  write_file("wax.stl", stl_text(box(point(0, 0, 0), Point { ..point(3, 2, 0), z: 250_000_000 })))
  options = "--units in --density 0.318lb/in3 --shrinkage 4.5% --melt-loss 5% --weight-units lb"
  run_command("wax.stl {options} --sprue 1x0.25to0.375 --copies 24 --runner 10x1 {extras}")
}

// Cores and sprues for `write_pillar`'s meshes, and a tree to pour them on.
pub const six_pillars =
  "wax.stl --core core.stl --core-volume 500 --sprue 2@30x8 --sprue 40x10to6 --copies 6 "
    + "--cup 80x90to30 --runner 200x25to18 --runner 3@90x15"

pub fn write_pillar() {
  write_file("wax.stl", stl_text(box(point(0, 0, 0), point(40, 40, 100))))
  write_file("core.stl", stl_text(box(point(4, 4, 0), point(36, 36, 96))))
}

pub fn refused(exit_code: u8, message: Str) -> CommandResult {
  CommandResult { exit_code, stderr: "waxcharge: {message}\n" }
}

// Whether a job was refused for misplaced volume. If it wasn't, it has to have been given a charge.
pub fn misplaces_too_much(ran: CommandResult) -> Bool {
  if ran.exit_code == 0 {
    expect ran.stdout.contains("\nCharge: ") and ran.stderr == ""
    return false
  }

  expect ran.exit_code == 1 and ran.stdout == "" and ran.stderr.contains("no wax to take")
  true
}

// The same for a job whose meshes are all posed in the same way.
pub fn misplaces_too_much_in_pose(
  wax: [Triangle],
  cores: [List<Triangle>],
  seed: u64,
  extras: Str = "",
) -> Bool {
  misplaces_too_much(
    run_job(scrambled(wax, seed), cores.map(core => scrambled(core, seed)), extras)
  )
}

pub fn with_figures_rounded(line: Str) -> Text {
  line.split(' ').map(word => word.to_float()?.to_fixed(0) else "{word}").join(" ")
}
