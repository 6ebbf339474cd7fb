// Whether a tree fits the crucible, and how many copies there's room for.
import server/scenarios { CommandResult, run_command, write_file }
import ../main { bronze, refused, run_inch_plates, six_pillars, with_tool, write_pillar }
import ../shapes { cube, stl_text, sunken_core }
import ./by_hand { Order, Weight, run_order, tightest_crucible }

type Room = Int where 1 <= it <= 200

test "a tree that doesn't fit is refused, with both weights and the room" with scenarios {
  with_tool(() => {
    write_pillar()

    // The runners and the cup alone are too much for the last.
    (kg, room) = each(("6.5", "4 copies"), ("4.5", "1 copy"), ("4", "0 copies"), ("1", "0 copies"))
    expect run_command("{six_pillars} {bronze} --crucible {kg}kg") == refused(
      1,
      "the tree needs 7.407 kg, but the crucible holds {kg} kg, which is room for {room}",
    )
  })
}

// Before it's rounded up, this charge is 4204.003 g.
test "it's the charge as printed that has to fit" with scenarios {
  with_tool(() => {
    write_file("wax.stl", stl_text(cube(0, 100)))
    write_file("core.stl", stl_text(sunken_core(1)))
    job = "wax.stl {bronze} --core core.stl"
    expect run_command("{job} --sprue 1@120x10to10 --copies 1 --crucible 4205g") == CommandResult {
      stdout: """
        The model measures 100 x 100 x 100 mm.

        Wax model       wax.stl, 12 triangles      1000.000  cm3
        - Core          core.stl, 12 triangles      576.006  cm3
        = Casting                                   423.994  cm3
        + Sprue         120 mm long, 10 mm across     9.425  cm3
        = To fill                                   433.418  cm3
        With shrinkage  / (100% - 4.5%)             453.841  cm3
        Weight to pour  x 8.8 g/cm3                   3.994  kg
        With melt loss  / (100% - 5%)                 4.205  kg

        Charge: 4.205 kg
        Crucible: 4205 g, room for 1 copy
        Warning: core.stl reaches outside the model; if the core really sticks out, the pour may be short.

        """,
    }

    ran = run_command("{job} --sprue 120x10 --crucible {each("4204.9g", "4.2049999999kg")}")
    expect ran.exit_code == 1 and ran.stdout == "" and ran.stderr.contains("room for 0 copies")
  })
}

test "the crucible keeps its own unit" with scenarios {
  with_tool(() => {
    expect run_inch_plates("--crucible 10kg") == CommandResult {
      stdout: """
        The model measures 3 x 2 x 0.25 in.

        Wax model       wax.stl, 12 triangles                1.500  in3
        = Casting                                            1.500  in3
        + Sprue         1 in long, 0.25 to 0.375 in across   0.078  in3
        = Each copy                                          1.578  in3
        All copies      x 24                                37.865  in3
        + Runner        10 in long, 1 in across              7.854  in3
        = To fill                                           45.719  in3
        With shrinkage  / (100% - 4.5%)                     47.874  in3
        Weight to pour  x 0.318 lb/in3                      15.224  lb
        With melt loss  / (100% - 5%)                       16.026  lb

        Charge: 16.026 lb
        Crucible: 10 kg, room for 34 copies

        """,
    }
  })
}

test "the room has no upper limit" with scenarios {
  with_tool(() => {
    options = "--units mm --density 8g/cm3 --shrinkage 0% --melt-loss 0% --crucible 1e27kg"
    expect run_command("model.stl {options}").stdout
      .ends_with("room for 125{"0".repeat(24)} copies\n")
  })
}

test "every other error comes before the crucible's" with scenarios {
  with_tool(() => {
    write_file("low.stl", stl_text(sunken_core(1000)))
    core = each("low.stl", "model.stl", "leaky.stl", "missing.stl")
    job = "model.stl {bronze} --core {core} --copies 1000 --cup 80x90to30"
    without = run_command(job)
    expect without.exit_code != 0 and run_command("{job} --crucible 1kg") == without
  })
}

// The crucible just takes some number of copies, or is a billionth of its unit too small for them.
test "the room is exact, and a tree is refused just if it's over that, in any units" (
  order: Order,
  aim: Room,
  unit: Weight,
  is_short: Bool,
) with scenarios {
  capacity = tightest_crucible(order, aim, unit).sub_int(if is_short { 1 } else { 0 })
  with_tool(() => {
    ran = run_order(order, "--crucible {capacity}e-9{unit.name}")
    fits = tightest_crucible(order, order.copies, unit).compare(capacity) <= 0
    expect ran.exit_code == (if fits { 0 } else { 1 }) and (ran.stdout == "") == not fits

    said = ran.stdout + ran.stderr
    room = said.cut_text("room for ").1?.cut(' ').0.to_int() else panic("no room is given")
    expect room == 0 or tightest_crucible(order, room, unit).compare(capacity) <= 0
    expect tightest_crucible(order, room + 1, unit).compare(capacity) > 0
  })
}
