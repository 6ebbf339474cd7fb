// What a charge has to be, in the terms that the claims use. None of this runs. It's kept apart
// from the code that it checks, so don't merge the two where they look alike.
part of charge

// A cut-off cone's volume, pi * length * (a^2 + ab + b^2) / 12, rounded up to a whole speck.
spec fn cone_specks(cone: Cone) -> Int {
  opaque

  claim result > 0

  (a, b) = (Int(cone.first_diameter), Int(cone.second_diameter))
  divisor = 12_000_000_000_000_000_000
  (6 * (a * a + a * b + b * b) * Int(cone.length) * pi_above + divisor - 1) / divisor
}

spec fn channel_specks(channel: Channel) -> Int {
  opaque

  claim result > 0

  channel.count * cone_specks(channel.cone)
}

spec fn total_specks(channels: [Channel]) -> Int {
  channels.sum(channel => channel_specks(channel))
}

// Pi times 10^18 lies between this and one more. These digits are from a handbook, and are kept
// apart from `pi_above` so that a slip in that can't change them too.
spec fn pi_digits() -> Int { 3_14159_26535_89793_238 }

// A cone's specks times 48 * 10^18, if pi times 10^18 were `pi`. This is worked another way, as the
// cylinder of its mean diameter and what the taper adds to that.
spec fn scaled_cone(cone: Cone, pi: Int) -> Int {
  twice_mean = Int(cone.first_diameter) + Int(cone.second_diameter)
  taper = Int(cone.first_diameter) - Int(cone.second_diameter)
  6 * (3 * twice_mean * twice_mean + taper * taper) * Int(cone.length) * pi
}

// A channel is never taken as smaller than the true cone. It's taken as larger by less than a
// speck, plus what rounding pi up at its 18th place adds.
pub proof fn channel_holds_its_cone(cone: Cone) {
  spec taken = cone_specks(cone)
  claim taken * 48_000_000_000_000_000_000 >= scaled_cone(cone, pi_digits() + 1)
  claim (taken - 1) * 48_000_000_000_000_000_000 < scaled_cone(cone, pi_digits() + 1)
}

pub spec fn core_specks(job: Job) -> Int { job.cores.sum(core => core.value()) }

pub spec fn copy_specks(job: Job) -> Int {
  job.model.value() - core_specks(job) + total_specks(job.sprues)
}

pub spec fn shared_specks(job: Job) -> Int {
  cup = if job.cup is some(cone) { cone_specks(cone) } else { 0 }
  total_specks(job.runners) + cup
}

// The job's tree, if it had this many copies.
pub spec fn tree_specks(job: Job, copies: Int) -> Int {
  copies * copy_specks(job) + shared_specks(job)
}

// Follows a charge forward through the foundry: some is lost in the melt, the rest shrinks, and
// what remains has to weigh as much as solid metal that fills everything.
pub spec fn fills_everything(job: Job, thousandths: Int) -> Bool {
  thousandths * left_of_a_thousandth(job) >= tree_specks(job, job.copies) * solid_speck(job)
}

// These two weights are in micrograms, and each is multiplied by the other's divisors.
spec fn left_of_a_thousandth(job: Job) -> Int {
  opaque

  claim result > 0

  whole = 100_000_000_000
  kept = (whole - job.melt_loss.percent) * (whole - job.shrinkage.percent)
  other_divisors =
    6 * cubed(1_000_000_000) * 1_000_000_000 * cubed(job.density.per_cubic.micrometres)
  prove kept > 0
  prove other_divisors > 0
  job.weight_unit.micrograms * kept * other_divisors
}

spec fn solid_speck(job: Job) -> Int {
  opaque

  claim result > 0

  density = Int(job.density.amount) * job.density.weight.micrograms
  other_divisors = 1000 * 100_000_000_000 * 100_000_000_000
  cubed(job.length_unit.micrometres) * density * other_divisors
}

spec fn cubed(n: Int) -> Int { n * n * n }

// Without a scale's step, a charge goes up by its last digit.
pub spec fn step_thousandths(job: Job) -> Int {
  claim result > 0

  if job.scale_step is some(step) { step.thousandths } else { 1 }
}

// The charge is a whole number of steps. The pour isn't short, and it would be with a step less.
pub spec fn is_just_enough(job: Job, thousandths: Int) -> Bool {
  thousandths % step_thousandths(job) == 0
    and fills_everything(job, thousandths)
    and not fills_everything(job, thousandths - step_thousandths(job))
}

// The least charge in whole steps that fills so many specks, in thousandths.
pub spec fn least_charge(job: Job, specks: Int) -> Int {
  opaque

  up_to_step(least_metal(job, specks), step_thousandths(job))
}

// The fewest thousandths that fill so many specks, whether or not the scale can weigh them.
spec fn least_metal(job: Job, specks: Int) -> Int {
  opaque

  (specks * solid_speck(job)).ceil_div(left_of_a_thousandth(job))
}

spec fn up_to_step(amount: Int, step: Int) -> Int {
  opaque

  require step > 0
  claim result % step == 0 and amount <= result < amount + step

  amount.ceil_div(step) * step
}

spec fn down_to_step(amount: Int, step: Int) -> Int {
  opaque

  require step > 0

  amount.floor_div(step) * step
}

// The stages that a crucible's room is worked from are this job's.
pub spec fn is_worked_out(job: Job, working: Working) -> Bool {
  working.charge_thousandths.value() == least_charge(job, tree_specks(job, job.copies))
    and working.each_copy.value() == copy_specks(job)
    and working.each_copy.value() > 0
    and working.shared_channels.value() == shared_specks(job)
}
