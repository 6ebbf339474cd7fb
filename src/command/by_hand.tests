// A model of the whole command, which works each figure of a report in exact fractions. It shares
// no code and no figure with the program, so that one slip can't change both.
import big { Integer }
import server/scenarios { CommandResult, run_command, write_file }
import ../shapes { box, point, stl_text }

// These are kept apart from the program's own tables. A length is in tenths of a millimetre, and a
// weight is in hundredths of a milligram.
pub table Length | word: Str | size: Int {
  mm             | "mm"      | 10
  cm             | "cm"      | 100
  m              | "m"       | 10_000
  inch           | "in"      | 254
}

pub table Weight | size: Int {
  g              | 100_000
  kg             | 100_000_000
  lb             | 45_359_237
}

// The least and the most billionths of a unit that are from 1 to 25 g/cm3.
pub fn density_range(weight: Weight, per_cubic: Length) -> (Int, Int) {
  water = i128(per_cubic.size.pow(3)) * 100_000_000
  (Int((water + weight.size - 1) / weight.size), Int(25 * water / weight.size))
}

type Small = Int where 1 <= it <= 99
type Few = List<Small> where it.size <= 3
type FewChannels = List<(Small, Taper)> where it.size <= 3
type PerMille = Int where 0 <= it <= 999
type Thousandths = Int where 1 <= it <= 50_000

pub data Taper { length: Small, top: Small, bottom: Small? }

// A job as a user would give it. Each meshed core is a bar of that length and 1 x 1 across, and the
// model is a box of 7 x `height` x 101 around them. The other amounts are in tenths, apart from the
// density and those whose types say otherwise.
pub data Order {
  height: Small,
  meshed_cores: Few,
  given_cores: Few,
  sprues: FewChannels,
  copies: Small,
  runners: FewChannels,
  cup: Taper?,
  length: Length,
  weight: Weight,
  density: (Small, Weight, Length),
  shrinkage: PerMille,
  melt_loss: PerMille,
  scale_step: Thousandths?,
} where height >= 3

// An order's density, in billionths. Its 99 values run from one end of that range to the other.
fn Order.density_amount(self) -> Int {
  (place, weight, per_cubic) = @density
  (least, most) = density_range(weight, per_cubic)
  least + (most - least) * (place - 1) / 98
}

fn tenths(count: Int) -> Text { "{count / 10}.{count % 10}" }

fn Taper.option(self) -> Text {
  cylinder = "{tenths(@length)}x{tenths(@top)}"
  if @bottom is some(bottom) { "{cylinder}to{tenths(bottom)}" } else { cylinder }
}

pub fn run_order(order: Order, extras: Str = "") -> CommandResult {
  write_file("wax.stl", stl_text(box(point(0, 0, 0), point(7, order.height, 101))))
  (_, weight, per_cubic) = order.density
  var command = "wax.stl --units {order.length.word} --weight-units {order.weight.name}"
  command += " --density {order.density_amount()}e-9{weight.name}/{per_cubic.word}3"
  command += " --shrinkage {tenths(order.shrinkage)}% --melt-loss {tenths(order.melt_loss)}%"
  for at, length in order.meshed_cores {
    bar = box(point(2 * at + 1, 1, 1), point(2 * at + 2, 2, 1 + length))
    write_file("bar{at}.stl", stl_text(bar))
    command += " --core bar{at}.stl"
  }

  for core in order.given_cores { command += " --core-volume {tenths(core)}" }
  for (count, taper) in order.sprues { command += " --sprue {count}@{taper.option()}" }
  command += " --copies {order.copies} {extras}"
  if order.cup is some(cup) { command += " --cup {cup.option()}" }
  for (count, taper) in order.runners { command += " --runner {count}@{taper.option()}" }
  if order.scale_step is some(step) {
    command += " --scale-step {Ratio(step, 1000).figure(:floor)}"
  }

  run_command(command)
}

data Ratio { above: Integer, below: Integer }

fn Ratio.new(above: Int, below: Int) -> Ratio {
  Ratio { above: Integer.from_int(above), below: Integer.from_int(below) }
}

fn Ratio.times(self, above: Int, below: Int) -> Ratio {
  Ratio { above: @above.mul_int(above), below: @below.mul_int(below) }
}

fn Ratio.plus(self, other: Ratio) -> Ratio {
  Ratio {
    above: @above.mul(other.below).add(other.above.mul(@below)),
    below: @below.mul(other.below),
  }
}

fn Ratio.figure(self, rounding: Round) -> Text {
  thousandths =
    @above.mul_int(1000).div_rounded(@below, rounding)?.to_i128() else panic("too large")
  "{thousandths / 1000}.{Int(thousandths % 1000).zero_pad(3)}"
}

// This goes straight from the exact weight, where the program goes by way of whole thousandths.
fn Ratio.up_to_step(self, thousandths: Int) -> Ratio {
  in_steps = @times(1000, thousandths)
  count = in_steps.above.div_rounded(in_steps.below, :ceiling) else panic("a step is 0")
  Ratio { above: count.mul_int(thousandths), below: Integer.from_int(1000) }
}

fn Taper.space(self, count: Int) -> Ratio {
  pi = Ratio(3_141_592_653_589_793_239, 1_000_000_000_000_000_000)
  bottom = @bottom else return pi.times(count * @top * @top * @length, 4000)
  pi.times(count * @length * (@top * @top + @top * bottom + bottom * bottom), 12_000)
}

// What each row of the report should end with, and then the charge.
pub fn figures_by_hand(order: Order, copies: Int) -> List<Text> {
  wax = 7 * order.height * 101
  casting = Ratio(10 * (wax - order.meshed_cores.sum()) - order.given_cores.sum(), 10)
  sprues = order.sprues.map(((count, taper)) => taper.space(count))
  var one_copy = copy casting
  for sprue in sprues { one_copy = one_copy.plus(sprue) }
  all_copies = one_copy.times(copies, 1)
  copy_rows: List<Ratio> = if copies > 1 { [one_copy, all_copies] } else { [] }

  var trunk = order.runners.map(((count, taper)) => taper.space(count))
  if order.cup is some(cup) { trunk.push(cup.space(1)) }
  var to_fill = copy all_copies
  for channel in trunk { to_fill = to_fill.plus(channel) }
  hot = to_fill.times(1000, 1000 - order.shrinkage)

  (_, weight, per_cubic) = order.density
  to_pour = hot
    .times(order.length.size.pow(3), per_cubic.size.pow(3))
    .times(order.density_amount(), 1_000_000_000)
    .times(weight.size, order.weight.size)
  to_melt = to_pour.times(1000, 1000 - order.melt_loss)
  for_scale = order.scale_step.map(step => to_melt.up_to_step(step))
  var weights: List<Ratio> = [to_pour, to_melt]
  if for_scale is some(row) { weights.push(row) }
  weights.push(for_scale else to_melt)

  shown = if order.length == :inch { Length.inch } else { Length.cm }
  volumes = [Ratio(wax, 1)]
    + order.meshed_cores.map(core => Ratio(core, 1))
    + order.given_cores.map(core => Ratio(core, 10))
    + [casting]
    + sprues
    + copy_rows
    + trunk
    + [to_fill, hot]
  converted = volumes.map(space => space.times(order.length.size.pow(3), shown.size.pow(3)))
  converted.map(space => "{space.figure(:half_up)} {shown.word}3")
    + weights.map(metal => "{metal.figure(:ceiling)} {order.weight.name}")
}

// The least that a crucible can hold, in billionths of `unit`, and still take that many copies.
pub fn tightest_crucible(order: Order, copies: Int, unit: Weight) -> Integer {
  printed = figures_by_hand(order, copies).last()?.cut(' ').0 else panic("there's no charge")
  thousandths = Integer.parse_decimal(printed.replace(".", "")) else panic("it isn't a number")
  thousandths.mul_int(1_000_000 * order.weight.size)
      .div_rounded(Integer.from_int(unit.size), :ceiling)
    else panic("a unit is 0")
}
