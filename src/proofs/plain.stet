part of substitution

// The first `done` rows are in the steps, apart from one that may be short.
spec fn Job.has_drafted(self, rounded: [Int], steps: [Size], missing: Int, done: Int) -> Bool {
  original = @target.original
  steps.size == @stock.size
    and 0 <= done <= rounded.size
    and rounded.size == original.size
    and (every at in 0..steps.size {
      is_done = any row in 0..done { original[row].material == @stock[at].material }
      steps[at] == if is_done { @taken_from(rounded, @stock[at]) } else { 0 }
    })
    and (missing == 0 or any row in 0..done { @is_short(rounded, row) })
    and every row in 0..done {
      if @is_short(rounded, row) { rounded[row] == missing }
    }
}

// Each row is scaled to the batch with no rounding.
spec fn Job.is_exact(self, rounded: [Int]) -> Bool {
  original = @target.original
  rounded.size == original.size and every row in 0..rounded.size {
    rounded[row] * weight_of(original) == original[row].weight.units * (@batch.units / @step.units)
  }
}

proof fn nothing_is_rounded(job: Job, rounded_recipe: List<Int>?) {
  spec original = job.target.original
  spec total = job.batch.units / job.step.units
  spec whole = original.sum(portion => kept_parts(portion))

  require job.can_weigh_original(), (rounded_recipe is not none) == (whole > 0)
  require if rounded_recipe is some(rounded) {
    rounded.size == original.size and every row in 0..rounded.size {
      (rounded[row] * whole - kept_parts(original[row]) * total).abs() < whole
    }
  }

  claim rounded_recipe is some(rounded) and job.is_exact(rounded)

  prove every portion in original { kept_parts(portion) == portion.weight.units }
}

proof fn weighed_is_a_weighing(job: Job, steps: [Size]) {
  require job.is_blend(steps, [])
  claim job.is_weighing(steps, job.weighed(steps))
  claim weight_of(job.weighed(steps)) == steps.sum() * job.step.units

  weighing_keeps_weight(job, steps, job.weighed(steps), steps.size)
}

proof fn weighing_keeps_weight(job: Job, steps: [Size], portions: [Portion], end: Int) {
  require job.is_weighing(steps, portions), 0 <= end <= steps.size
  claim weight_of(portions[..end]) == steps[..end].sum() * job.step.units

  if end > 0 { weighing_keeps_weight(job, steps, portions, end - 1) }
}

proof fn draft_gives_each_plain_recipe(job: Job, rounded: [Int], draft: Draft, plain: [Size]) {
  require job.has_drafted(rounded, draft.steps, draft.missing, rounded.size)
  require job.is_plain(rounded, plain), plain.size > 0
  claim draft.gives(plain)
}

// An old recipe that can be weighed is a plain recipe that matches.
proof fn original_is_plain(job: Job, draft: Draft) {
  spec original = job.target.original
  spec is_covered =
    job.can_weigh_original() and job.are_limits_kept(original) and is_fluxed(original)

  require if job.can_weigh_original() {
    draft.missing == 0 and job.has_weighed(draft.steps, original)
  }

  claim if is_covered {
    draft.gives(draft.steps)
      and job.is_blend(draft.steps, job.limits)
      and job.matches(draft.steps)
      and jars_used(draft.steps) <= length_of(original)
  }

  if is_covered {
    original_is_a_blend(job, draft.steps)
    weighed_is_a_weighing(job, draft.steps)
    original_matches(job, draft.steps, job.weighed(draft.steps))
  }
}

// A stock that a match can be weighed from isn't short, and has a flux.
proof fn match_is_in_stock(job: Job, steps: [Size]) {
  spec portions = job.weighed(steps)

  require job.batch.units % job.step.units == 0, job.is_blend(steps, job.limits)
  require job.matches(steps)

  claim job.has_flux(steps)
  claim job.stock.sum(jar => job.steps_in(jar)) * job.step.units >= job.batch.units

  weighed_is_a_weighing(job, steps)
  steps_are_in_stock(job, steps, steps.size)
  flux_comes_from_a_jar(job, steps, portions, steps.size)
}

proof fn flux_comes_from_a_jar(job: Job, steps: [Size], portions: [Portion], end: Int) {
  require job.is_weighing(steps, portions), job.is_blend(steps, [])
  require 0 <= end <= steps.size, flux_in(portions[..end]) > 0
  claim job.has_flux(steps)

  last = end - 1
  prove flux_in(portions[..end]) == flux_in(portions[..last]) + flux_in([portions[last]])
  if flux_in(portions[..last]) > 0 {
    flux_comes_from_a_jar(job, steps, portions, last)
  } else {
    prove steps[last] > 0 and portions[last].material.flux_yield() > 0
    prove job.stock[last].weight > 0
    prove flux_in([job.stock[last]]) > 0
  }
}
