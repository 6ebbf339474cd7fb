// Lays out the report, with a row for each stage from the model to the charge, and the refusals.
import big { Integer }
import unicode
import ./billionths
import ./charge { Job, Working }
import ./core { Core }
import ./crucible { Crucible }
import ./fraction { Fraction }
import ./mesh { MeshFile }
import ./misplaced { Cause, Fault }
import ./quantities { Channel, LengthUnit, WeightUnit }
import ./volume { Volume }

spec fn with_three_places(thousandths: Int) -> [u8] {
  signed_decimal(thousandths / 1000) + "." + zero_padded(thousandths % 1000, 3)
}

pub spec fn charge_line(thousandths: Int, unit: WeightUnit) -> [u8] {
  "\nCharge: " + with_three_places(thousandths) + " " + unit.name + "\n"
}

// How a report or a refusal gives the room, up to the word for copies.
pub spec fn room_words(room: Int) -> [u8] { "room for " + signed_decimal(room) + " " }

pub fn text(model: MeshFile, cores: [Core], job: Job, working: Working, pot: Crucible?) -> Text {
  proved require working.charge_thousandths.value() >= 0
  claim result.bytes.contains(charge_line(working.charge_thousandths.value(), job.weight_unit))
  claim if pot is some(given) { result.bytes.contains(room_words(given.room.value())) }

  unit = job.length_unit
  var rows: List<List<Text>> = [volume_row("Wax model", describe(model), job.model, unit)]
  for core in cores {
    source = match core {
      :meshed(file) => describe(file)
      :given(amount) => "given as {amount} {unit}3"
    }

    rows.push(volume_row("- Core", source, core.volume(), unit))
  }

  rows.push(volume_row("= Casting", "", working.casting, unit))
  rows.append(tree_rows(job, working))

  weight_unit = job.weight_unit.name
  to_melt = decimal(working.to_melt.thousandths(:ceiling))
  rows.append([
    volume_row("= To fill", "", working.to_fill, unit),
    fraction_row("With shrinkage", "/ (100% - {job.shrinkage})", working.before_cooling, unit),
    [
      "Weight to pour",
      "x {job.density}",
      decimal(working.to_pour.thousandths(:ceiling)),
      weight_unit,
    ],
    ["With melt loss", "/ (100% - {job.melt_loss})", to_melt, weight_unit],
  ])

  to_weigh = decimal(working.charge_thousandths)
  if job.scale_step is some(step) {
    rows.push(["For the scale", "in steps of {step} {weight_unit}", to_weigh, weight_unit])
  }

  sides = model.solid.bounds.sides().map(side => billionths.text(side)).join(" x ")
  var report = "The model measures {sides} {unit}.\n\n"
  report += unicode.format_table(rows, [:left, :left, :right, :left])
  report += "\nCharge: {to_weigh} {weight_unit}\n"
  if pot is some(given) {
    report += "Crucible: {given.capacity}, {room_text(given.room)}\n"
  }

  for warning in warnings(model, cores) { report += "Warning: {warning}.\n" }
  report
}

// The rows between one casting and all that's to be filled.
fn tree_rows(job: Job, working: Working) -> List<List<Text>> {
  unit = job.length_unit
  var rows = job.sprues.map(sprue => channel_row("+ Sprue", sprue, unit))
  if job.copies > 1 {
    rows.push(volume_row("= Each copy", "", working.each_copy, unit))
    rows.push(volume_row("All copies", "x {job.copies}", working.all_copies, unit))
  }

  for runner in job.runners { rows.push(channel_row("+ Runner", runner, unit)) }
  if job.cup is some(cone) {
    rows.push(channel_row("+ Cup", Channel { count: 1, cone }, unit))
  }

  rows
}

// These aren't errors, since a flush core can reach out by a rounding, and pieces needn't overlap.
fn warnings(model: MeshFile, cores: [Core]) -> List<Text> {
  var found = List<Text>()
  if model.solid.count(:piece) > 1 {
    found.push("{model.name} has several pieces; if they overlap, the charge is more than you need")
  }

  short = "the pour may be short"
  for each in cores {
    :meshed(core) = each else continue
    if not model.solid.bounds.holds(core.solid.bounds) {
      found.push("{core.name} reaches outside the model; if the core really sticks out, {short}")
    }

    if core.solid.count(:piece) > 1 {
      found.push("{core.name} has several pieces; if they overlap, {short}")
    }
  }

  found
}

fn describe(file: MeshFile) -> Text {
  solid = file.solid
  var text = "{file.name}, {solid.triangles.size} triangles"
  if solid.collapsed_count > 0 { text += ", {solid.collapsed_count} collapsed and left out" }
  (pieces, hollows) = (solid.count(:piece), solid.count(:hollow))
  if pieces > 1 { text += ", {pieces} pieces" }
  if hollows > 0 { text += ", {hollows.with_noun("hollow", "hollows")}" }
  text
}

pub fn cores_too_large(cores: Volume, job: Job) -> Text {
  taken = volume_text(cores, job.length_unit)
  "the cores ({taken}) would use up the whole model ({volume_text(job.model, job.length_unit)})"
}

pub fn too_heavy(job: Job, working: Working, pot: Crucible) -> Text {
  claim result.bytes.contains(room_words(pot.room.value()))

  "the tree needs {decimal(working.charge_thousandths)} {job.weight_unit.name}, but the crucible "
    + "holds {pot.capacity}, which is {room_text(pot.room)}"
}

fn room_text(room: Integer) -> Text {
  noun = if room.to_int() == 1 { "copy" } else { "copies" }
  "room for {room.decimal()} {noun}"
}

// Gives the largest fault, and then each other that isn't negligible.
pub fn too_much_misplaced(
  faults: [Fault],
  meshes: [MeshFile],
  casting: Volume,
  unit: LengthUnit,
) -> Text {
  amount = volume_text(misplaced.total(faults), unit)
  var message = "about {amount} is subtracted where there's no wax to take, "
    + "which is more than a thousandth of the casting ({volume_text(casting, unit)}):"
  var ranked = copy faults, names_a_core = false
  ranked.sort_with((a, b) => a.volume.compare(b.volume) > 0)
  for at, fault in ranked {
    if at > 0 and fault.is_negligible(casting) { break }
    message += "\n  {volume_text(fault.volume, unit)} where {explain(fault.cause, meshes)}"
    if fault.cause is not :fold { names_a_core = true }
  }

  if names_a_core {
    message += "\nFor each core named, put the core in its place, trim it to the wax, or give the "
      + "part that displaces wax by --core-volume."
  }

  message
}

fn explain(cause: Cause, meshes: [MeshFile]) -> Text {
  match cause {
    :fold => "{meshes[0].name} passes through itself and is inside out; mend its mesh"
    :out_of_wax(core) => "{meshes[core].name} is outside the wax, or in its hollow"
    :overlaps_itself(core) => "{meshes[core].name} overlaps itself"
    :overlap(first, second) => "{meshes[first].name} overlaps {meshes[second].name}"
  }
}

// A casting is too many cubic millimetres to read easily, and too few cubic metres.
table shown_unit(unit: LengthUnit) -> LengthUnit {
  :millimetre or :centimetre or :metre => :centimetre
  :inch                                => :inch
}

fn channel_row(label: Str, channel: Channel, unit: LengthUnit) -> List<Text> {
  count = if channel.count == 1 { "" } else { "{channel.count}, each " }
  length = billionths.text(channel.cone.length)
  size = "{count}{length} {unit} long, {channel.cone.diameters_text(" to ")} {unit} across"
  volume_row(label, size, charge.channel_volume(channel), unit)
}

fn volume_row(label: Str, detail: Str, specks: Volume, unit: LengthUnit) -> List<Text> {
  fraction_row(label, detail, Fraction.whole(specks), unit)
}

fn fraction_row(label: Str, detail: Str, specks: Fraction, unit: LengthUnit) -> List<Text> {
  [label, detail, volume_number(specks, unit), "{shown_unit(unit)}3"]
}

fn volume_text(specks: Volume, unit: LengthUnit) -> Text {
  "{volume_number(Fraction.whole(specks), unit)} {shown_unit(unit)}3"
}

fn volume_number(specks: Fraction, unit: LengthUnit) -> Text {
  decimal(charge.in_cubic(specks, unit, shown_unit(unit)).thousandths(:half_up))
}

fn decimal(thousandths: Integer) -> Text {
  claim if thousandths.value() >= 0 { result == with_three_places(thousandths.value()) }

  digits = thousandths.decimal().pad_start(4, '0')
  "{digits[..digits.size - 3]}.{digits[digits.size - 3..]}"
}

test "thousandths are written with three places" {
  expect [0, 7, 999, 12_340].map(n => decimal(Integer.from_int(n)))
    == ["0.000", "0.007", "0.999", "12.340"]
}
