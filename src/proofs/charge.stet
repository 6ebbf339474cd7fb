// Lemmas on the least weight that fills a volume, and on rounding it to a scale's steps.
part of charge

// Every weight from the least upward fills that volume, and no other does.
proof fn fills_from_least_metal(job: Job, specks: Int, thousandths: Int) {
  claim (least_metal(job, specks) <= thousandths)
    == (thousandths * left_of_a_thousandth(job) >= specks * solid_speck(job))
}

proof fn ceiling_is_least_metal(job: Job, specks: Int, least: Int) {
  require big.is_rounded_quotient(
    least,
    specks * solid_speck(job),
    left_of_a_thousandth(job),
    :ceiling,
  )
  claim least == least_metal(job, specks)

  fills_from_least_metal(job, specks, least - 1)
}

proof fn least_charge_is_just_enough(job: Job) {
  spec specks = tree_specks(job, job.copies)
  spec least = least_charge(job, specks)
  claim is_just_enough(job, least)
  claim if specks > 0 { least > 0 }

  fills_from_least_metal(job, specks, least)
  fills_from_least_metal(job, specks, least - step_thousandths(job))
}

// An amount that's rounded up stays within a limit just if it's within the limit's whole steps.
proof fn fits_by_whole_steps(amount: Int, limit: Int, step: Int) {
  require step > 0
  claim (up_to_step(amount, step) <= limit) == (amount <= down_to_step(limit, step))
}

pub proof fn more_never_takes_less(job: Job, specks: Int, more: Int) {
  claim if specks <= more { least_charge(job, specks) <= least_charge(job, more) }
}
