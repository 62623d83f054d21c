part of substitution

// The amount of an oxide in the steps of the first `end` jars, if each step were a milligram.
spec fn Job.oxide_in_steps(self, steps: [Size], oxide: Oxide, end: Int) -> Int {
  if not (0 < end <= min(steps.size, @stock.size)) { return 0 }
  @oxide_in_steps(steps, oxide, end - 1)
    + steps[end - 1] * @stock[end - 1].material.yields[Int(oxide)]
}

// The steps are these portions of the old recipe, scaled to the batch and taken from usable stock.
spec fn Job.has_weighed(self, steps: [Size], portions: [Portion]) -> Bool {
  opaque
  parts = weight_of(@target.original)
  total = @batch.units / @step.units
  parts > 0
    and @batch.units % @step.units == 0
    and steps.size == @stock.size
    and (every i in 0..steps.size { steps[i] <= @steps_in(@stock[i]) })
    and steps.sum() * parts == weight_of(portions) * total
    and jars_used(steps) <= length_of(portions)
    and (every limit in @limits {
      limit.subject.steps_in(@stock, steps, steps.size) * parts
        == limit.subject.weight_in(portions) * total
    })
    and every oxide in Oxide.all {
      @oxide_in_steps(steps, oxide, steps.size) * parts == oxide_in(portions, oxide) * total
    }
}

proof fn nothing_is_weighed(job: Job, steps: [Size]) {
  require weight_of(job.target.original) > 0, job.batch.units % job.step.units == 0
  require steps.size == job.stock.size, every count in steps { count == 0 }
  claim job.has_weighed(steps, job.target.original[..0])

  prove every oxide in Oxide.all { job.oxide_in_steps(steps, oxide, steps.size) == 0 }
  prove every limit in job.limits { limit.subject.steps_in(job.stock, steps, steps.size) == 0 }
}

proof fn nothing_is_added(job: Job, steps: [Size], done: Int) {
  spec original = job.target.original

  require 0 <= done < original.size, original[done].weight == 0
  require job.has_weighed(steps, original[..done])

  claim job.has_weighed(steps, original[..done + 1])

  prove every oxide in Oxide.all {
    oxide_in(original[..done + 1], oxide) == oxide_in(original[..done], oxide)
  }

  prove every limit in job.limits {
    limit.subject.weight_in(original[..done + 1]) == limit.subject.weight_in(original[..done])
  }
}

proof fn one_jar_changes_a_share(
  subject: Subject,
  stock: [Portion],
  before: [Size],
  after: [Size],
  at: Int,
  end: Int,
) {
  require 0 <= at < before.size, 0 <= end <= before.size, before.size == stock.size
  require after.size == before.size, every i in 0..before.size { i == at or after[i] == before[i] }

  spec added = if at < end and subject.covers(stock[at].material) {
    after[at] - before[at]
  } else {
    0
  }

  claim subject.steps_in(stock, after, end) == subject.steps_in(stock, before, end) + added

  if end > 0 {
    one_jar_changes_a_share(subject, stock, before, after, at, end - 1)
  }
}

proof fn one_jar_changes(job: Job, before: [Size], after: [Size], at: Int, oxide: Oxide, end: Int) {
  require 0 <= at < before.size, 0 <= end <= before.size, before.size == job.stock.size
  require after.size == before.size, every i in 0..before.size { i == at or after[i] == before[i] }

  spec added = (after[at] - before[at]) * job.stock[at].material.yields[Int(oxide)]
  claim job.oxide_in_steps(after, oxide, end)
    == job.oxide_in_steps(before, oxide, end) + if at < end { added } else { 0 }

  if end > 0 { one_jar_changes(job, before, after, at, oxide, end - 1) }
}

proof fn portion_is_added(job: Job, before: [Size], after: [Size], done: Int, at: Int) {
  spec original = job.target.original
  spec parts = weight_of(original)
  spec total = job.batch.units / job.step.units

  require 0 <= done < original.size, original[done].weight > 0
  require 0 <= at < job.stock.size, before.size == job.stock.size, after.size == before.size
  require job.has_weighed(before, original[..done]),
    job.stock[at].material == original[done].material
  require after == before.with_item_at(at, after[at]), after[at] <= job.steps_in(job.stock[at])
  require (after[at] - before[at]) * parts == original[done].weight.units * total

  claim job.has_weighed(after, original[..done + 1])

  prove after.sum() == before.sum() + after[at] - before[at]
  count_with(before, at, after[at], count => count > 0)
  prove every limit in job.limits {
    limit.subject.steps_in(job.stock, after, after.size) * parts
      == limit.subject.weight_in(original[..done + 1]) * total
  } by {
    one_jar_changes_a_share(limit.subject, job.stock, before, after, at, after.size)
    prove limit.subject.steps_in(job.stock, before, after.size) * parts
      == limit.subject.weight_in(original[..done]) * total
  }

  prove every oxide in Oxide.all {
    job.oxide_in_steps(after, oxide, after.size) * parts
      == oxide_in(original[..done + 1], oxide) * total
  } by {
    one_jar_changes(job, before, after, at, oxide, after.size)
    spec yield = original[done].material.yields[Int(oxide)]
    prove job.stock[at].material.yields[Int(oxide)] == yield
    prove job.oxide_in_steps(before, oxide, after.size) * parts
      == oxide_in(original[..done], oxide) * total
  }
}

proof fn steps_are_in_stock(job: Job, steps: [Size], end: Int) {
  require steps.size == job.stock.size, 0 <= end <= steps.size
  require every i in 0..steps.size { steps[i] <= job.steps_in(job.stock[i]) }
  claim steps[..end].sum() <= job.stock[..end].sum(jar => job.steps_in(jar))

  if end > 0 { steps_are_in_stock(job, steps, end - 1) }
}

// A limit is on a ratio, so it doesn't matter in what units the part and the whole are.
proof fn scaling_keeps_a_limit(
  limit: Limit,
  part: Int,
  whole: Int,
  scaled_part: Int,
  scaled_whole: Int,
) {
  require whole > 0, scaled_whole > 0, scaled_part * whole == part * scaled_whole
  claim limit.allows(scaled_part, scaled_whole) == limit.allows(part, whole)
}

proof fn original_is_a_blend(job: Job, steps: [Size]) {
  spec original = job.target.original

  require job.has_weighed(steps, original)

  claim job.is_blend(steps, [])
  claim if job.are_limits_kept(original) { job.is_blend(steps, job.limits) }

  spec total = job.batch.units / job.step.units
  prove every limit in job.limits {
    limit.allows(limit.subject.steps_in(job.stock, steps, steps.size), total)
      == limit.is_kept_by(original)
  } by {
    scaling_keeps_a_limit(
      limit,
      limit.subject.weight_in(original),
      weight_of(original),
      limit.subject.steps_in(job.stock, steps, steps.size),
      total,
    )
  }
}

// The portions are these steps of each jar.
spec fn Job.is_weighing(self, steps: [Size], portions: [Portion]) -> Bool {
  steps.size == @stock.size and portions.size == steps.size and every i in 0..steps.size {
    portions[i].material == @stock[i].material
      and portions[i].weight.units == steps[i] * @step.units
  }
}

proof fn weighing_keeps_oxides(
  job: Job,
  steps: [Size],
  portions: [Portion],
  oxide: Oxide,
  end: Int,
) {
  require job.is_weighing(steps, portions), 0 <= end <= steps.size
  claim oxide_in(portions[..end], oxide) == job.oxide_in_steps(steps, oxide, end) * job.step.units

  if end > 0 { weighing_keeps_oxides(job, steps, portions, oxide, end - 1) }
}

proof fn weighing_keeps_length(job: Job, steps: [Size], portions: [Portion], end: Int) {
  require job.is_weighing(steps, portions), 0 <= end <= steps.size
  claim length_of(portions[..end]) == jars_used(steps[..end])

  if end > 0 { weighing_keeps_length(job, steps, portions, end - 1) }
}

proof fn weighing_keeps_a_share(
  job: Job,
  steps: [Size],
  portions: [Portion],
  subject: Subject,
  end: Int,
) {
  require job.is_weighing(steps, portions), 0 <= end <= steps.size
  claim subject.weight_in(portions[..end])
    == subject.steps_in(job.stock, steps, end) * job.step.units

  if end > 0 {
    weighing_keeps_a_share(job, steps, portions, subject, end - 1)
  }
}

proof fn weighing_keeps_limits(job: Job, steps: [Size], portions: [Portion]) {
  spec total = job.batch.units / job.step.units

  require job.is_weighing(steps, portions), job.is_blend(steps, job.limits)
  require weight_of(portions) == total * job.step.units, total > 0

  claim job.are_limits_kept(portions)

  prove every limit in job.limits { limit.is_kept_by(portions) } by {
    weighing_keeps_a_share(job, steps, portions, limit.subject, steps.size)
  }
}

// Scaling a recipe leaves its unity formula as it is.
proof fn scaled_recipe_matches(target: Target, blend: [Portion]) {
  spec original = target.original

  require weight_of(original) > 0, weight_of(blend) > 0, is_fluxed(original)
  require every oxide in Oxide.all {
    oxide_in(blend, oxide) * weight_of(original) == oxide_in(original, oxide) * weight_of(blend)
  }

  claim is_fluxed(blend) and every oxide in Oxide.all { target.is_met(blend, oxide) }

  prove flux_in(blend) * weight_of(original) == flux_in(original) * weight_of(blend)
  prove flux_in(blend) >= weight_of(blend) * 1_000_000_000_000
}

proof fn original_matches(job: Job, steps: [Size], portions: [Portion]) {
  spec original = job.target.original

  require job.has_weighed(steps, original), is_fluxed(original)
  require job.is_weighing(steps, portions), weight_of(portions) == job.batch.units

  claim job.is_sound_match(portions)

  prove every oxide in Oxide.all {
    oxide_in(portions, oxide) * weight_of(original)
      == oxide_in(original, oxide) * weight_of(portions)
  } by {
    weighing_keeps_oxides(job, steps, portions, oxide, steps.size)
  }

  scaled_recipe_matches(job.target, portions)
}
