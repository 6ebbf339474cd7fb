// These tests run the real main on a simulated machine.
import server/scenarios { CommandResult, run_command, start_command, write_file }
import ./shapes { cube, inside_out, stl_text }

const bronze = "--units mm --density 8.8g/cm3 --shrinkage 4.5% --melt-loss 5%"

fn with_tool(scene: fn()) {
  scenarios.run(main, autostart: false, () => {
    write_file("model.stl", stl_text(cube(0, 100)))
    write_file("core.stl", stl_text(cube(10, 90)))
    write_file("leaky.stl", stl_text(cube(0, 1)[1..]))
    write_file("notes.txt", "pour on Friday")
    scene()
  })
}

fn refused(exit_code: u8, message: Str) -> CommandResult {
  CommandResult { exit_code, stderr: "waxcharge: {message}\n" }
}

// By hand: (1000 - 512 - 8 + 3 pi + 0.72 pi) / 0.955 * 8.8 / 0.95 = 4769.18 g.
test "each step is shown" with scenarios {
  with_tool(() => {
    extras = "--core core.stl --core-volume 8000 --sprue 120x10 --sprue 80x6"
    expect run_command("model.stl {bronze} {extras}") == CommandResult {
      stdout: """
        The model measures 100 x 100 x 100 mm.

        Wax model       model.stl, 12 triangles    1000.000  cm3
        - Core          core.stl, 12 triangles      512.000  cm3
        - Core          given as 8000 mm3             8.000  cm3
        = Casting                                   480.000  cm3
        + Sprue         120 mm long, 10 mm across     9.425  cm3
        + Sprue         80 mm long, 6 mm across       2.262  cm3
        = To fill                                   491.687  cm3
        With shrinkage  / (100% - 4.5%)             514.855  cm3
        Weight to pour  x 8.8 g/cm3                   4.531  kg
        With melt loss  / (100% - 5%)                 4.770  kg

        Charge: 4.770 kg

        """,
    }
  })
}

test "a job can be in inches and pounds" with scenarios {
  with_tool(() => {
    options = "--units in --density 0.3lb/in3 --shrinkage 0% --melt-loss 4% --weight-units lb"
    printed = run_command("core.stl {options}").stdout
    expect printed.contains("512000.000  in3") and printed.ends_with("Charge: 160000.000 lb\n")
  })
}

test "a leaky model or core is refused, with its bad edges" with scenarios {
  with_tool(() => {
    expect run_command("{each("leaky.stl", "model.stl --core leaky.stl")} {bronze}")
      == refused(1, """
        leaky.stl: the mesh isn't watertight; it has 3 bad edges:
          (0, 0, 0) to (1, 1, 0): open, with only the triangle at line 2
          (1, 1, 0) to (0, 1, 0): open, with only the triangle at line 44
          (0, 1, 0) to (0, 0, 0): open, with only the triangle at line 58
        """)
  })
}

test "an inside-out shell is a hollow if it's within the model, and is refused if not"
    with scenarios {
  with_tool(() => {
    write_file("hollow.stl", stl_text(cube(0, 100) + inside_out(cube(10, 90))))
    expect run_command("hollow.stl {bronze}").stdout.contains("24 triangles, 1 hollow  488.000")

    write_file("stray.stl", stl_text(cube(0, 100) + inside_out(cube(110, 190))))
    expect run_command("stray.stl {bronze}") == refused(
      1,
      "stray.stl: the surface that begins at line 86 faces the other way from the main one, but "
        + "isn't a hollow that lies clear inside it; flip its triangles, or move it",
    )
  })
}

test "the report warns of volume that may have been counted wrongly" with scenarios {
  with_tool(() => {
    write_file("high.stl", stl_text(cube(95, 105)))
    write_file("low.stl", stl_text(cube(5, 15)))
    write_file("pair.stl", stl_text(cube(1, 5) + cube(3, 8)))
    short = "the pour may be short"
    (files, warning) = each(
      (
        "pair.stl",
        "pair.stl has several pieces; if they overlap, the charge is more than you need",
      ),
      (
        "model.stl --core high.stl",
        "high.stl reaches outside the model; if the core really sticks out, {short}",
      ),
      ("model.stl --core pair.stl", "pair.stl has several pieces; if they overlap, {short}"),
      (
        "model.stl --core core.stl --core low.stl",
        "low.stl is close to core.stl; if they overlap, {short}",
      ),
    )
    expect run_command("{files} {bronze}").stdout.ends_with(" kg\nWarning: {warning}.\n")
  })
}

test "cores that use up the model are an error" with scenarios {
  with_tool(() => {
    expect run_command("model.stl {bronze} --core core.stl --core-volume 488000 --sprue 900x90")
      == refused(1, "the cores (1000.000 cm3) would use up the whole model (1000.000 cm3)")
  })
}

test "every file that can't be used is reported" with scenarios {
  with_tool(() => {
    expect run_command("missing.stl --core notes.txt {bronze}") == refused(
      2,
      "missing.stl: no such file or folder\nwaxcharge: notes.txt: line 1: expected 'solid'",
    )
  })
}

test "a model or a core that can't be read whole gives its reason, and no charge" with scenarios {
  with_tool(() => {
    whole = stl_text(cube(1, 2))
    (contents, reason) = each(
      (
        whole.trim_end() + " " + stl_text(cube(3, 9)).replace("\n", " "),
        "line 86: more of the mesh follows a solid's name; start a new line after each name",
      ),
      (whole + "solid next\n", "the file ends too soon: expected 'facet' or 'endsolid'"),
      (
        whole + "\u{0}",
        "this isn't text; if it's a binary STL, export it again as text (ASCII) STL",
      ),
      (
        whole.replace("vertex 1", "vertex 2e9"),
        "line 4: a coordinate is more than a billion units from zero",
      ),
      (stl_text([]), "the mesh encloses no volume"),
    )
    write_file("bad.stl", contents)
    expect run_command("{each("bad.stl", "model.stl --core bad.stl --core core.stl")} {bronze}")
      == refused(1, "bad.stl: {reason}")
  })
}

test "an option that's missing, repeated or wrong gives no charge" with scenarios {
  with_tool(() => {
    (options, named) = each(
      (bronze.replace("--units mm", ""), "--units"),
      (bronze.replace("--melt-loss 5%", ""), "--melt-loss"),
      (bronze.replace("4.5%", "0.045"), "--shrinkage"),
      ("{bronze} --melt-loss 1%", "--melt-loss"),
      ("{bronze} --sprue 120", "--sprue"),
      ("{bronze} --core-volume -5", "--core-volume"),
    )
    ran = run_command("model.stl {options}")
    expect ran.exit_code == 2 and ran.stdout == "" and ran.stderr.contains(named)
  })
}

test "a reader that goes away ends the tool with 141" with scenarios {
  with_tool(() => {
    process = start_command("model.stl {bronze}")
    process.close_output()
    expect process.wait_for_exit(1m) == 141
  })
}
