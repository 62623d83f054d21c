part of limits

// The first `done` limits have their bounds, and nothing else has any but its stock.
spec fn are_bounded(
  materials: Bounds,
  groups: Bounds,
  limits: [Limit],
  done: Int,
  stock: [Portion],
  usable: [Size],
  total: Size,
) -> Bool {
  materials.least.size == stock.size
    and usable.size == stock.size
    and groups.least.size == limits.size + 1
    and 0 <= done <= limits.size
    and (every g in 0..done {
      limit = limits[g]
      if limit.jar(stock) is some(at) {
        materials.least[at] == limit.fewest_steps(total)
          and materials.most[at] == min(usable[at], limit.most_steps(total))
      } else {
        groups.least[g] == limit.fewest_steps(total) and groups.most[g] == limit.most_steps(total)
      }
    })
    and (every g in 0..limits.size + 1 {
      (g < done and limits[g].jar(stock) is none)
        or (groups.least[g] == 0 and groups.most[g] == total)
    })
    and every at in 0..stock.size {
      (materials.least[at] == 0 and materials.most[at] == usable[at])
        or any g in 0..done { limits[g].jar(stock) == at }
    }
}

proof fn subject_is_a_jar(subject: Subject, stock: [Portion], steps: [Size], at: Int, end: Int) {
  require steps.size == stock.size, 0 <= end <= steps.size, 0 <= at < steps.size
  require every i in 0..stock.size { subject.covers(stock[i].material) == (i == at) }
  claim subject.steps_in(stock, steps, end) == if at < end { steps[at] } else { 0 }

  if end > 0 { subject_is_a_jar(subject, stock, steps, at, end - 1) }
}

proof fn subject_is_a_group(
  subject: Subject,
  stock: [Portion],
  steps: [Size],
  group_of: [Size],
  group: Int,
  end: Int,
) {
  require steps.size == stock.size, group_of.size == stock.size, 0 <= end <= steps.size
  require every i in 0..stock.size { subject.covers(stock[i].material) == (group_of[i] == group) }
  claim subject.steps_in(stock, steps, end) == rounding.sum_in(group_of, group, steps, end)

  if end > 0 {
    subject_is_a_group(subject, stock, steps, group_of, group, end - 1)
  }
}

// A limit is kept just when its material, or else its group, has a number of steps that it allows.
proof fn limit_is_a_bound(limits: [Limit], g: Int, stock: [Portion], batch: Batch, steps: [Size]) {
  require are_distinct(limits), are_different(stock), 0 <= g < limits.size
  require steps.size == stock.size, steps.sum() == batch.total, batch.group_of.size == stock.size
  require every i in 0..stock.size { batch.group_of[i] == group_for(stock[i].material, limits) }

  spec limit = limits[g]
  spec part = if limit.jar(stock) is some(at) {
    steps[at]
  } else {
    rounding.sum_in(batch.group_of, g, steps, steps.size)
  }

  claim limit.allows(limit.subject.steps_in(stock, steps, steps.size), batch.total)
    == (limit.fewest_steps(batch.total) <= part <= limit.most_steps(batch.total))

  if limit.jar(stock) is some(at) {
    subject_is_a_jar(limit.subject, stock, steps, at, steps.size)
  } else {
    subject_is_a_group(limit.subject, stock, steps, batch.group_of, g, steps.size)
  }
}

proof fn bounds_are_the_limits(
  limits: [Limit],
  stock: [Portion],
  usable: [Size],
  batch: Batch,
  steps: [Size],
) {
  require are_distinct(limits), are_different(stock), batch.group_of.size == stock.size
  require are_bounded(
    batch.materials, batch.groups, limits, limits.size, stock, usable, batch.total,
  )
  require every i in 0..stock.size { batch.group_of[i] == group_for(stock[i].material, limits) }
  claim batch.allows(steps) == is_within(steps, limits, stock, usable, batch.total)

  if steps.size == stock.size and steps.sum() == batch.total {
    if batch.allows(steps) {
      prove every g in 0..limits.size {
        limits[g].allows(limits[g].subject.steps_in(stock, steps, steps.size), batch.total)
      } by {
        limit_is_a_bound(limits, g, stock, batch, steps)
      }
    } else if is_within(steps, limits, stock, usable, batch.total) {
      prove every g in 0..limits.size {
        if limits[g].jar(stock) is some(at) {
          batch.materials.least[at] <= steps[at] <= batch.materials.most[at]
        } else {
          batch.groups.least[g]
            <= rounding.sum_in(batch.group_of, g, steps, steps.size)
            <= batch.groups.most[g]
        }
      } by {
        limit_is_a_bound(limits, g, stock, batch, steps)
      }
    }
  }
}
