part of substitution

// The first `done` rows are in the steps, apart from one that may be short.
spec fn Job.has_drafted(self, rounded: [Int], steps: [Size], missing: Int, done: Int) -> Bool {
  original = @target.original
  steps.size == @stock.size
    and 0 <= done <= rounded.size
    and rounded.size == original.size
    and (every at in 0..steps.size {
      is_done = any row in 0..done { original[row].material == @stock[at].material }
      steps[at] == if is_done { @taken_from(rounded, @stock[at]) } else { 0 }
    })
    and (missing == 0 or any row in 0..done { @is_short(rounded, row) })
    and every row in 0..done {
      if @is_short(rounded, row) { rounded[row] == missing }
    }
}

// Each row is scaled to the batch with no rounding.
spec fn Job.is_exact(self, rounded: [Int]) -> Bool {
  original = @target.original
  rounded.size == original.size and every row in 0..rounded.size {
    rounded[row] * weight_of(original) == original[row].weight.units * (@batch.units / @step.units)
  }
}

proof fn weighed_is_a_weighing(job: Job, steps: [Size]) {
  require job.is_blend(steps, [])
  claim job.is_weighing(steps, job.weighed(steps))
  claim weight_of(job.weighed(steps)) == steps.sum() * job.step.units

  weighing_keeps_weight(job, steps, job.weighed(steps), steps.size)
}

proof fn weighing_keeps_weight(job: Job, steps: [Size], portions: [Portion], end: Int) {
  require job.is_weighing(steps, portions), 0 <= end <= steps.size
  claim weight_of(portions[..end]) == steps[..end].sum() * job.step.units

  if end > 0 { weighing_keeps_weight(job, steps, portions, end - 1) }
}

proof fn draft_gives_each_plain_recipe(job: Job, rounded: [Int], draft: Draft) {
  require if has_no_repeats(job.target.original) and has_no_repeats(job.stock) {
    job.has_drafted(rounded, draft.steps, draft.missing, rounded.size)
  }

  claim every plain: List<Size> {
    if job.is_plain(rounded, plain) and plain.size > 0 { draft.gives(plain) }
  }
}

// Some plain recipe keeps the limits, matches and is no longer than the old recipe.
spec fn Job.has_plain_match(self, rounded: [Int]) -> Bool {
  any plain: List<Size> {
    @is_plain(rounded, plain)
      and @is_blend(plain, @limits)
      and @matches(plain)
      and jars_used(plain) <= length_of(@target.original)
  }
}

// An old recipe that can be weighed is its own rounded recipe. So `rebuild`'s first claim on length
// follows from its second.
proof fn original_is_plain(job: Job, rounded_recipe: List<Int>?) {
  spec original = job.target.original
  spec is_covered =
    job.can_weigh_original() and job.are_limits_kept(original) and is_fluxed(original)

  spec total = job.batch.units / job.step.units
  spec whole = original.sum(portion => kept_parts(portion))

  require (rounded_recipe is not none) == (whole > 0)
  require if rounded_recipe is some(rounded) {
    rounded.size == original.size and every row in 0..rounded.size {
      (rounded[row] * whole - kept_parts(original[row]) * total).abs() < whole
    }
  }

  claim if is_covered {
    rounded_recipe is some(rounded) and job.has_plain_match(rounded)
  }

  if is_covered {
    prove rounded_recipe is some(rounded) and job.is_exact(rounded)
    if rounded_recipe is some(rounded) {
      nothing = job.stock.map(_ => Size(0))
      nothing_is_weighed(job, nothing)
      other_rows_can_be_weighed(job, rounded, nothing, 0)
    }
  }
}

// The steps have the first `done` rows of the old recipe, and this adds the rest one at a time.
proof fn other_rows_can_be_weighed(job: Job, rounded: [Int], steps: [Size], done: Int) {
  spec original = job.target.original

  require job.can_weigh_original(), job.are_limits_kept(original), is_fluxed(original)
  require job.is_exact(rounded), job.has_drafted(rounded, steps, 0, done)
  require job.has_weighed(steps, original[..done])
  decreases original.size - done

  claim job.has_plain_match(rounded)

  if done == original.size {
    original_is_a_blend(job, steps)
    weighed_is_a_weighing(job, steps)
    original_matches(job, steps, job.weighed(steps))
    prove job.is_plain(rounded, steps)
  } else if original[done].weight == 0 {
    nothing_is_added(job, steps, done)
    other_rows_can_be_weighed(job, rounded, steps, done + 1)
  } else if job.stock.find_where(jar => jar.material == original[done].material) is some(at) {
    prove rounded[done] > 0 and rounded[done] <= job.steps_in(job.stock[at]) and steps[at] == 0
    after = steps.with_item_at(at, Size(rounded[done]))
    portion_is_added(job, steps, after, done, at)
    other_rows_can_be_weighed(job, rounded, after, done + 1)
  }
}

// If a blend of the stock matches, neither glaze lacks a flux and the stock isn't short.
proof fn match_is_in_stock(job: Job) {
  claim every steps: List<Size> {
    if job.batch.units % job.step.units == 0
        and job.is_blend(steps, job.limits)
        and job.matches(steps) {
      flux_in(job.target.original) > 0
        and job.has_flux(steps)
        and job.stock.sum(jar => job.steps_in(jar)) * job.step.units >= job.batch.units
    }
  } by {
    weighed_is_a_weighing(job, steps)
    steps_are_in_stock(job, steps, steps.size)
    flux_comes_from_a_jar(job, steps, job.weighed(steps), steps.size)
  }
}

proof fn flux_comes_from_a_jar(job: Job, steps: [Size], portions: [Portion], end: Int) {
  require job.is_weighing(steps, portions), job.is_blend(steps, [])
  require 0 <= end <= steps.size, flux_in(portions[..end]) > 0
  claim job.has_flux(steps)

  last = end - 1
  prove flux_in(portions[..end]) == flux_in(portions[..last]) + flux_in([portions[last]])
  if flux_in(portions[..last]) > 0 {
    flux_comes_from_a_jar(job, steps, portions, last)
  } else {
    prove steps[last] > 0 and portions[last].material.flux_yield() > 0
    prove job.stock[last].weight > 0
    prove flux_in([job.stock[last]]) > 0
  }
}
