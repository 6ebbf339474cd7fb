// Rounding the charge up to the steps that a scale reads in.
import server/scenarios { CommandResult, run_command }
import ../main { bronze, refused, run_inch_plates, run_job, six_pillars, with_tool, write_pillar }
import ../shapes { cube }

// The end of a report, without the spaces that line up its columns.
fn last_lines(ran: CommandResult, count: Size) -> List<Text> {
  expect ran.exit_code == 0 and ran.stderr == ""
  ran.stdout.lines().last_items(count).map(line => line.words().list().join(" "))
}

test "a scale's step adds a last row, and gives the charge" with scenarios {
  with_tool(() => {
    channels = "--sprue 120x14to10 --sprue 4@80x6 --cup 80x90to30"
    expect run_job(cube(0, 100), [], "{channels} --scale-step 0.05") == CommandResult {
      stdout: """
        The model measures 100 x 100 x 100 mm.

        Wax model       wax.stl, 12 triangles            1000.000  cm3
        = Casting                                        1000.000  cm3
        + Sprue         120 mm long, 14 to 10 mm across    13.697  cm3
        + Sprue         4, each 80 mm long, 6 mm across     9.048  cm3
        + Cup           80 mm long, 90 to 30 mm across    245.044  cm3
        = To fill                                        1267.789  cm3
        With shrinkage  / (100% - 4.5%)                  1327.528  cm3
        Weight to pour  x 8.8 g/cm3                        11.683  kg
        With melt loss  / (100% - 5%)                      12.298  kg
        For the scale   in steps of 0.05 kg                12.300  kg

        Charge: 12.300 kg

        """,
    }
  })
}

test "a charge that's on a step stays there, and the least bit more takes another" with scenarios {
  with_tool(() => {
    (density, to_melt, charge) = each(("8.8", "8.800", "8.800"), ("8.800001", "8.801", "8.900"))
    options = "--units mm --density {density}g/cm3 --shrinkage 0% --melt-loss 0% --scale-step 0.1"
    expect last_lines(run_command("model.stl {options}"), 4) == [
      "With melt loss / (100% - 0%) {to_melt} kg",
      "For the scale in steps of 0.1 kg {charge} kg",
      "",
      "Charge: {charge} kg",
    ]
  })
}

test "a charge that's under a single step becomes one step" with scenarios {
  with_tool(() => {
    expect last_lines(run_job(cube(0, 5), [], "--weight-units g --scale-step 20"), 4) == [
      "With melt loss / (100% - 5%) 1.213 g",
      "For the scale in steps of 20 g 20.000 g",
      "",
      "Charge: 20.000 g",
    ]
  })
}

test "a step can be in pounds, and is taken once for all the copies" with scenarios {
  with_tool(() => {
    expect last_lines(run_inch_plates("--scale-step 0.2500"), 4) == [
      "With melt loss / (100% - 5%) 16.026 lb",
      "For the scale in steps of 0.25 lb 16.250 lb",
      "",
      "Charge: 16.250 lb",
    ]
  })
}

// Without a step, 13 copies take 11.906 kg.
test "the room is for copies whose charge still fits once it's rounded to a step" with scenarios {
  with_tool(() => {
    write_pillar()
    (kg, room) = each(("12", 13), ("11.95", 12), ("7.5", 6))
    ran = run_command("{six_pillars} {bronze} --crucible {kg}kg --scale-step 0.5")
    expect last_lines(ran, 5) == [
      "With melt loss / (100% - 5%) 7.407 kg",
      "For the scale in steps of 0.5 kg 7.500 kg",
      "",
      "Charge: 7.500 kg",
      "Crucible: {kg} kg, room for {room} copies",
    ]
  })
}

// Without a step, this tree takes 7.407 kg.
test "a tree is refused if its step takes it over the crucible" with scenarios {
  with_tool(() => {
    write_pillar()
    (step, needed, room) = each(("0.5", "7.500", 5), ("8", "8.000", 0))
    expect run_command("{six_pillars} {bronze} --crucible 7499g --scale-step {step}") == refused(
      1,
      "the tree needs {needed} kg, but the crucible holds 7499 g, which is room for {room} copies",
    )
  })
}

test "a refusal gives the charge in whole steps, and the room that they leave" with scenarios {
  with_tool(() => {
    write_pillar()
    tree = "--sprue 2@30x8 --copies 6 --cup 80x90to30 --crucible 6.4kg --scale-step 0.5"
    expect run_command("wax.stl {bronze} --core core.stl {tree}") == refused(
      1,
      "the tree needs 6.500 kg, but the crucible holds 6.4 kg, which is room for 5 copies",
    )
  })
}
