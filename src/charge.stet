// Works out the charge. Nothing is rounded but each channel's volume and the charge, and both go
// up.
import big { Integer }
import ./billionths
import ./fraction { Fraction }
import ./quantities {
  Allowance, Channel, Cone, Count, Density, LengthUnit, ScaleStep, WeightUnit, hundred_percent,
}
import ./volume { Volume, specks_per_cube }

// Each copy has all the cores and sprues. The copies share the runners and the cup.
pub data Job {
  model: Volume,
  cores: List<Volume>,
  sprues: List<Channel>,
  copies: Count,
  runners: List<Channel>,
  cup: Cone?,
  length_unit: LengthUnit,
  weight_unit: WeightUnit,
  density: Density,
  shrinkage: Allowance,
  melt_loss: Allowance,
  scale_step: ScaleStep?,
}

// Each stage from the casting to the charge. Volumes are in specks, and weights are in the job's
// unit.
pub data Working {
  casting: Volume,
  each_copy: Volume,
  all_copies: Volume,
  shared_channels: Volume,
  to_fill: Volume,
  before_cooling: Fraction,
  to_pour: Fraction,
  to_melt: Fraction,
  charge_thousandths: Integer,
}

pub data CoresTooLarge { cores: Volume }

// Pi, times 10^18 and rounded up.
const pi_above = 3_141_592_653_589_793_239
const pi_scale: i128 = 1_000_000_000_000_000_000

// A cut-off cone's volume, pi * length * (a^2 + ab + b^2) / 12, rounded up to a whole speck.
spec fn cone_specks(cone: Cone) -> Int {
  opaque

  claim result > 0

  (a, b) = (Int(cone.first_diameter), Int(cone.second_diameter))
  divisor = 12_000_000_000_000_000_000
  (6 * (a * a + a * b + b * b) * Int(cone.length) * pi_above + divisor - 1) / divisor
}

spec fn channel_specks(channel: Channel) -> Int {
  opaque

  claim result > 0

  channel.count * cone_specks(channel.cone)
}

spec fn total_specks(channels: [Channel]) -> Int {
  channels.sum(channel => channel_specks(channel))
}

// Pi times 10^18 lies between this and one more. These digits are from a handbook, and are kept
// apart from `pi_above` so that a slip in that can't change them too.
spec fn pi_digits() -> Int { 3_14159_26535_89793_238 }

// A cone's specks times 48 * 10^18, if pi times 10^18 were `pi`. This is worked another way, as the
// cylinder of its mean diameter and what the taper adds to that.
spec fn scaled_cone(cone: Cone, pi: Int) -> Int {
  twice_mean = Int(cone.first_diameter) + Int(cone.second_diameter)
  taper = Int(cone.first_diameter) - Int(cone.second_diameter)
  6 * (3 * twice_mean * twice_mean + taper * taper) * Int(cone.length) * pi
}

// A channel is never taken as smaller than the true cone. It's taken as larger by less than a
// speck, plus what rounding pi up at its 18th place adds.
pub proof fn channel_holds_its_cone(cone: Cone) {
  spec taken = cone_specks(cone)
  claim taken * 48_000_000_000_000_000_000 >= scaled_cone(cone, pi_digits() + 1)
  claim (taken - 1) * 48_000_000_000_000_000_000 < scaled_cone(cone, pi_digits() + 1)
}

pub spec fn core_specks(job: Job) -> Int { job.cores.sum(core => core.value()) }

pub spec fn copy_specks(job: Job) -> Int {
  job.model.value() - core_specks(job) + total_specks(job.sprues)
}

pub spec fn shared_specks(job: Job) -> Int {
  cup = if job.cup is some(cone) { cone_specks(cone) } else { 0 }
  total_specks(job.runners) + cup
}

// The job's tree, if it had this many copies.
pub spec fn tree_specks(job: Job, copies: Int) -> Int {
  copies * copy_specks(job) + shared_specks(job)
}

spec fn cubed(n: Int) -> Int { n * n * n }

// Follows a charge forward through the foundry: some is lost in the melt, the rest shrinks, and
// what remains has to weigh as much as solid metal that fills everything.
pub spec fn fills_everything(job: Job, thousandths: Int) -> Bool {
  thousandths * left_of_a_thousandth(job) >= tree_specks(job, job.copies) * solid_speck(job)
}

// Without a scale's step, a charge goes up by its last digit.
pub spec fn step_thousandths(job: Job) -> Int {
  claim result > 0

  if job.scale_step is some(step) { step.thousandths } else { 1 }
}

// The charge is a whole number of steps. The pour isn't short, and it would be with a step less.
pub spec fn is_just_enough(job: Job, thousandths: Int) -> Bool {
  thousandths % step_thousandths(job) == 0
    and fills_everything(job, thousandths)
    and not fills_everything(job, thousandths - step_thousandths(job))
}

// The fewest thousandths that fill so many specks, whether or not the scale can weigh them.
spec fn least_metal(job: Job, specks: Int) -> Int {
  opaque

  (specks * solid_speck(job)).ceil_div(left_of_a_thousandth(job))
}

// Every weight from the least upward fills that volume, and no other does.
proof fn fills_from_least_metal(job: Job, specks: Int, thousandths: Int) {
  claim (least_metal(job, specks) <= thousandths)
    == (thousandths * left_of_a_thousandth(job) >= specks * solid_speck(job))
}

// The least charge in whole steps that fills so many specks, in thousandths.
pub spec fn least_charge(job: Job, specks: Int) -> Int {
  opaque

  up_to_step(least_metal(job, specks), step_thousandths(job))
}

spec fn up_to_step(amount: Int, step: Int) -> Int {
  opaque

  require step > 0
  claim result % step == 0 and amount <= result < amount + step

  amount.ceil_div(step) * step
}

spec fn down_to_step(amount: Int, step: Int) -> Int {
  opaque

  require step > 0

  amount.floor_div(step) * step
}

// An amount that's rounded up stays within a limit just if it's within the limit's whole steps.
proof fn fits_by_whole_steps(amount: Int, limit: Int, step: Int) {
  require step > 0
  claim (up_to_step(amount, step) <= limit) == (amount <= down_to_step(limit, step))
}

pub proof fn more_never_takes_less(job: Job, specks: Int, more: Int) {
  claim if specks <= more { least_charge(job, specks) <= least_charge(job, more) }
}

// These two weights are in micrograms, and each is multiplied by the other's divisors.
spec fn left_of_a_thousandth(job: Job) -> Int {
  opaque

  claim result > 0

  whole = 100_000_000_000
  kept = (whole - job.melt_loss.percent) * (whole - job.shrinkage.percent)
  other_divisors =
    6 * cubed(1_000_000_000) * 1_000_000_000 * cubed(job.density.per_cubic.micrometres)
  prove kept > 0
  prove other_divisors > 0
  job.weight_unit.micrograms * kept * other_divisors
}

spec fn solid_speck(job: Job) -> Int {
  opaque

  claim result > 0

  density = Int(job.density.amount) * job.density.weight.micrograms
  other_divisors = 1000 * 100_000_000_000 * 100_000_000_000
  cubed(job.length_unit.micrometres) * density * other_divisors
}

// The stages that a crucible's room is worked from are this job's.
pub spec fn is_worked_out(job: Job, working: Working) -> Bool {
  working.charge_thousandths.value() == least_charge(job, tree_specks(job, job.copies))
    and working.each_copy.value() == copy_specks(job)
    and working.each_copy.value() > 0
    and working.shared_channels.value() == shared_specks(job)
}

pub fn work_out(job: Job) -> Working {
  claim fails == (core_specks(job) >= job.model.value())
  claim if succeeds { is_worked_out(job, result) }
  claim if succeeds { is_just_enough(job, result.charge_thousandths.value()) }

  // However small the piece is, nobody is told to melt nothing.
  claim if succeeds { result.charge_thousandths.value() > 0 }

  cores = volume.total(job.cores)
  if cores.compare(job.model) >= 0 { fail CoresTooLarge { cores } }

  casting = job.model.sub(cores)
  each_copy = casting.add(total_volume(job.sprues))
  all_copies = each_copy.mul_int(job.copies)
  shared_channels = shared_volume(job)
  to_fill = all_copies.add(shared_channels)
  prove each_copy.value() == copy_specks(job)
  prove to_fill.value() == tree_specks(job, job.copies)
  prove to_fill.value() > 0
  Metal { before_cooling, to_pour, to_melt } = metal_for(to_fill, job)
  prove to_melt.numerator.value() > 0
  least = to_melt.thousandths(:ceiling)
  proof fills_from_least_metal(job, to_fill.value(), least.value())
  proof fills_from_least_metal(job, to_fill.value(), least.value() - 1)
  prove least.value() == least_metal(job, to_fill.value())
  charge_thousandths = to_whole_steps(least, job, :ceiling)
  prove charge_thousandths.value() == least_charge(job, to_fill.value())
  proof fills_from_least_metal(job, to_fill.value(), charge_thousandths.value())
  proof fills_from_least_metal(
    job,
    to_fill.value(),
    charge_thousandths.value() - step_thousandths(job),
  )
  Working {
    casting,
    each_copy,
    all_copies,
    shared_channels,
    to_fill,
    before_cooling,
    to_pour,
    to_melt,
    charge_thousandths,
  }
}

// Rounds a count of thousandths to one that the scale can weigh.
fn to_whole_steps(thousandths: Integer, job: Job, rounding: Round) -> Integer {
  spec size = step_thousandths(job)
  claim if rounding == :ceiling { result.value() == up_to_step(thousandths.value(), size) }
  claim if rounding == :floor { result.value() == down_to_step(thousandths.value(), size) }

  given = job.scale_step else return thousandths
  step = Integer.from_i128(given.thousandths)
  Fraction { numerator: thousandths, denominator: step }.rounded(rounding).mul(step)
}

data Metal { before_cooling: Fraction, to_pour: Fraction, to_melt: Fraction }

fn metal_for(to_fill: Volume, job: Job) -> Metal {
  claim result.to_melt.numerator.value() * 1000 == to_fill.value() * solid_speck(job)
  claim result.to_melt.denominator.value() == left_of_a_thousandth(job)

  before_cooling = before_losing(Fraction.whole(to_fill), job.shrinkage)
  to_pour = weigh(before_cooling, job)
  Metal { before_cooling, to_pour, to_melt: before_losing(to_pour, job.melt_loss) }
}

// The amount to start with, so that `left` remains after the loss.
fn before_losing(left: Fraction, loss: Allowance) -> Fraction {
  left.scaled(hundred_percent, hundred_percent - loss.percent)
}

// Works the other way, from a charge to the most specks that its whole steps fill.
pub fn most_filled_by(job: Job, thousandths: Integer) -> Integer {
  claim least_charge(job, result.value()) <= thousandths.value()
  claim least_charge(job, result.value() + 1) > thousandths.value()

  per_speck = metal_for(Integer.from_int(1), job).to_melt
  weighable = to_whole_steps(thousandths, job, :floor)
  most = Fraction {
    numerator: weighable.mul(per_speck.denominator),
    denominator: per_speck.numerator.mul_int(1000),
  }.rounded(:floor)

  proof fills_from_least_metal(job, most.value(), weighable.value())
  proof fills_from_least_metal(job, most.value() + 1, weighable.value())
  spec step = step_thousandths(job)
  proof fits_by_whole_steps(least_metal(job, most.value()), thousandths.value(), step)
  proof fits_by_whole_steps(least_metal(job, most.value() + 1), thousandths.value(), step)
  most
}

fn shared_volume(job: Job) -> Volume {
  claim result.value() == shared_specks(job)

  runners = total_volume(job.runners)
  if job.cup is some(cup) { runners.add(cone_volume(cup)) } else { runners }
}

fn total_volume(channels: [Channel]) -> Volume {
  claim result.value() == total_specks(channels)

  volume.total(channels.map(channel_volume))
}

pub fn channel_volume(channel: Channel) -> Volume {
  claim result.value() == channel_specks(channel)

  cone_volume(channel.cone).mul_int(channel.count)
}

fn cone_volume(cone: Cone) -> Volume {
  claim result.value() == cone_specks(cone)

  (a, b) = (Integer.from_i128(cone.first_diameter), Integer.from_i128(cone.second_diameter))
  squares = a.mul(a).add(a.mul(b)).add(b.mul(b))
  square_bars = squares.mul(Integer.from_i128(cone.length)).mul_int(specks_per_cube)
  Fraction.whole(square_bars).scaled(pi_above, 12 * pi_scale).rounded(:ceiling)
}

// Converts specks of one unit of length to cubes of another.
pub fn in_cubic(specks: Fraction, from: LengthUnit, to: LengthUnit) -> Fraction {
  claim result.numerator.value() == specks.numerator.value() * cubed(from.micrometres)
  claim result.denominator.value()
    == specks.denominator.value() * cubed(to.micrometres) * specks_per_cubic_unit

  specks.scaled(from.micrometres.pow(3), to.micrometres.pow(3)).scaled(1, specks_per_cubic_unit)
}

const specks_per_cubic_unit =
  i128(specks_per_cube * billionths.one) * (billionths.one * billionths.one)

fn weigh(specks: Fraction, job: Job) -> Fraction {
  in_cubic(specks, job.length_unit, job.density.per_cubic)
    .scaled(job.density.amount, billionths.one)
    .scaled(job.density.weight.micrograms, job.weight_unit.micrograms)
}
