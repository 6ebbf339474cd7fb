// The report's rows, figures and warnings, and what happens if it can't be written.
import server/scenarios { CommandResult, run_command, start_command, write_file }
import ../main { bronze, with_tool }
import ../shapes { box, cube, point, stl_text }
import ./by_hand { Order, figures_by_hand, run_order }

// By hand: (1000 - 512 - 8 + 3 pi + 0.72 pi) / 0.955 * 8.8 / 0.95 = 4769.18 g.
test "each stage is shown" with scenarios {
  with_tool(() => {
    extras = "--core core.stl --core-volume 8000 --sprue 120x10 --sprue 80x6"
    expect run_command("model.stl {bronze} {extras}") == CommandResult {
      stdout: """
        The model measures 100 x 100 x 100 mm.

        Wax model       model.stl, 12 triangles    1000.000  cm3
        - Core          core.stl, 12 triangles      512.000  cm3
        - Core          given as 8000 mm3             8.000  cm3
        = Casting                                   480.000  cm3
        + Sprue         120 mm long, 10 mm across     9.425  cm3
        + Sprue         80 mm long, 6 mm across       2.262  cm3
        = To fill                                   491.687  cm3
        With shrinkage  / (100% - 4.5%)             514.855  cm3
        Weight to pour  x 8.8 g/cm3                   4.531  kg
        With melt loss  / (100% - 5%)                 4.770  kg

        Charge: 4.770 kg

        """,
    }
  })
}

test "a channel's row gives its count and its taper, if it has them" with scenarios {
  with_tool(() => {
    sprues = "--sprue 120x14to10 --sprue 4@80x6 --sprue 2@120x10to14 --sprue 1@120x10to10.0"
    expect run_command("model.stl {bronze} {sprues}").stdout.lines()[4..8] == [
      "+ Sprue         120 mm long, 14 to 10 mm across            13.697  cm3",
      "+ Sprue         4, each 80 mm long, 6 mm across             9.048  cm3",
      "+ Sprue         2, each 120 mm long, 10 to 14 mm across    27.395  cm3",
      "+ Sprue         120 mm long, 10 mm across                   9.425  cm3",
    ]
  })
}

test "a job can be in inches and pounds" with scenarios {
  with_tool(() => {
    options = "--units in --density 0.3lb/in3 --shrinkage 0% --melt-loss 4% --weight-units lb"
    printed = run_command("core.stl {options}").stdout
    expect printed.contains("512000.000  in3") and printed.ends_with("Charge: 160000.000 lb\n")
  })
}

// By hand: (64 - 1 - 2 - 0.5 + 0.02 pi) * 8800 / 0.96 / 0.95 = 584378.2021 kg.
test "a job can be in metres, with two meshed cores" with scenarios {
  with_tool(() => {
    write_file("plinth.stl", stl_text(cube(0, 4)))
    write_file("one.stl", stl_text(cube(0, 1)))
    write_file("two.stl", stl_text(box(point(2, 2, 1), point(3, 3, 3))))
    options = "--units m --density 8800kg/m3 --shrinkage 4% --melt-loss 5%"
    extras = "--core one.stl --core-volume 0.5 --core two.stl --sprue 2x0.2"
    expect run_command("plinth.stl {options} {extras}").stdout.ends_with("Charge: 584378.203 kg\n")
  })
}

test "every figure of the report is the one worked by hand, in any units" (order: Order)
    with scenarios {
  with_tool(() => {
    ran = run_order(order)
    expect ran.exit_code == 0 and ran.stderr == ""
    rows = ran.stdout.lines()[1..].filter(line => not line.is_empty())
    expect rows.map(row => row.words().list().last_items(2).join(" "))
      == figures_by_hand(order, order.copies)
  })
}

test "the report counts the triangles that were left out" with scenarios {
  with_tool(() => {
    write_file("dot.stl", stl_text(cube(0, 100) + cube(7, 7)[..2]))
    expect run_command("dot.stl {bronze}").stdout
      .contains("12 triangles, 2 collapsed and left out  1000.000")
  })
}

test "the report warns of volume that may have been counted wrongly" with scenarios {
  with_tool(() => {
    write_file("high.stl", stl_text(cube(95, 105)))
    write_file("pair.stl", stl_text(cube(1, 5) + cube(3, 8)))
    short = "the pour may be short"
    (files, warning) = each(
      (
        "pair.stl",
        "pair.stl has several pieces; if they overlap, the charge is more than you need",
      ),
      (
        "model.stl --core high.stl",
        "high.stl reaches outside the model; if the core really sticks out, {short}",
      ),
      ("model.stl --core pair.stl", "pair.stl has several pieces; if they overlap, {short}"),
    )
    expect run_command("{files} {bronze}").stdout.ends_with(" kg\nWarning: {warning}.\n")
  })
}

test "a reader that goes away ends the tool with 141" with scenarios {
  with_tool(() => {
    process = start_command("model.stl {bronze}")
    process.close_output()
    expect process.wait_for_exit(1m) == 141
  })
}
