// Turns shares of a batch into whole steps of the scale.
part proofs/rounding

// The fewest and the most steps that each of several things may have.
pub data Bounds { least: List<Int>, most: List<Int> } where least.size == most.size

pub spec fn Bounds.allows(self, counts: [Int]) -> Bool {
  counts.size == @least.size and every i in 0..counts.size { @least[i] <= counts[i] <= @most[i] }
}

fn Bounds.admits(self, counts: [Int]) -> Bool {
  claim result == @allows(counts)

  if counts.size != @least.size { return false }
  for at, count in counts {
    if not (@least[at] <= count <= @most[at]) { return false }
  }

  true
}

fn Bounds.is_possible(self) -> Bool { @admits(@least) }

// A batch in steps of the scale. Each material is in one group, and `groups` bounds what the
// members of each give together.
pub data Batch { total: Size, materials: Bounds, group_of: List<Size>, groups: Bounds }
  where group_of.size == materials.least.size
    and every group in group_of { group < groups.least.size }

// What the members of a group have together, among the first `end` counts.
pub spec fn sum_in(group_of: [Size], group: Int, counts: [Int], end: Int) -> Int {
  if not (0 < end <= min(group_of.size, counts.size)) { return 0 }
  sum_in(group_of, group, counts, end - 1)
    + if group_of[end - 1] == group { counts[end - 1] } else { 0 }
}

// The steps add up to the batch, and every material and every group is within its bounds.
pub spec fn Batch.allows(self, steps: [Size]) -> Bool {
  @materials.allows(steps) and steps.sum() == @total and every group in 0..@groups.least.size {
    @groups.least[group] <= sum_in(@group_of, group, steps, steps.size) <= @groups.most[group]
  }
}

pub fn Batch.admits(self, steps: [Size]) -> Bool {
  claim result == @allows(steps)

  @materials.admits(steps) and steps.sum() == @total and @groups.admits(@by_group(steps))
}

fn group_sums(group_of: [Size], group_count: Size, counts: [Int]) -> List<Int> {
  require counts.size == group_of.size
  claim result.size == group_count and every group in 0..group_count {
    result[group] == sum_in(group_of, group, counts, counts.size)
  }

  var sums = List.filled(group_count, 0)
  for at, count in counts { sums[group_of[at]] += count }
  sums
}

fn Batch.by_group(self, counts: [Int]) -> List<Int> {
  group_sums(@group_of, @groups.least.size, counts)
}

// The bounds of the groups, narrowed to what their members can give.
fn Batch.reach(self) -> Bounds {
  claim @has_reach(result)

  least = @by_group(@materials.least)
  most = @by_group(@materials.most)
  Bounds {
    least: List.filled_by(least.size, group => max(least[group], @groups.least[group])),
    most: List.filled_by(most.size, group => min(most[group], @groups.most[group])),
  }
}

// Whether it allows any steps at all.
pub fn Batch.is_possible(self) -> Bool {
  claim every steps: List<Size> {
    if @allows(steps) { result }
  }

  reach = @reach()
  prove every steps: List<Size> {
    if @allows(steps) {
      reach.allows(reach.least) and reach.least.sum() <= @total <= reach.most.sum()
    }
  } by {
    allowed_is_in_reach(self, reach, steps)
  }

  @materials.is_possible()
    and reach.is_possible()
    and reach.least.sum() <= @total <= reach.most.sum()
}

// Returns one blend that it allows and that has some of this material, or none if there isn't one.
pub fn Batch.blend_with(self, material: Size) -> List<Size>? {
  require material < @group_of.size
  claim if result is some(steps) { @allows(steps) and steps[material] > 0 }
  claim every steps: List<Size> {
    if @allows(steps) and steps[material] > 0 { result is not none }
  }

  if @materials.most[material] == 0 { return none }
  var with_some = copy self
  with_some.materials.least[material] = max(@materials.least[material], 1)
  if not with_some.is_possible() { return none }
  with_some.round(List.filled(@group_of.size, 0.0))
}

// If the shares add up to 1 and are within the bounds, each material and each group gets its share
// to within a step.
pub fn Batch.round(self, shares: [F64]) -> List<Size> {
  require shares.size == @group_of.size, @is_possible()
  claim @allows(result)

  wanted = @nearest(shares)
  reach = @reach()
  one_group: List<Size> = List.filled(reach.least.size, 0)
  totals = reach.divide([@total], one_group, @by_group(wanted))
  proof one_group_has_all(one_group, totals, one_group.size)
  counts = @materials.divide(totals, @group_of, wanted)
  proof groups_add_up(@group_of, counts, totals, counts.size)
  steps = counts.map(count => Size(count))
  prove steps == counts
  steps
}

// Rounds the running total and not each share, so that the errors don't pile up. It goes group by
// group, so that they don't within a group either.
fn Batch.nearest(self, shares: [F64]) -> List<Int> {
  var counts = List.filled(shares.size, 0), given = 0, running_share = 0.0
  for at in List.filled_by(shares.size, at => at).sorted_by(at => @group_of[at]) {
    running_share += shares[at]
    counts[at] = (running_share * F64(@total)).round().to_int_clamped(0, @total) - given
    given += counts[at]
  }

  counts
}

// Divides each group's total among its members. What one can't take of the count that's wanted for
// it passes to the next.
fn Bounds.divide(self, totals: [Int], group_of: [Size], wanted: [Int]) -> List<Int> {
  spec size = group_of.size

  proved require @least.size == size and every group in 0..totals.size {
    sum_in(group_of, group, @least, size) <= totals[group] <= sum_in(group_of, group, @most, size)
  }

  claim @allows(result)
  claim every group in 0..totals.size { sum_in(group_of, group, result, size) == totals[group] }

  var counts = List<Int>(), left = copy totals, owed = List.filled(totals.size, 0)
  var least_after = group_sums(group_of, totals.size, @least)
  var most_after = group_sums(group_of, totals.size, @most)
  for at, group in group_of {
    invariant counts.size == at and every i in 0..at { @least[i] <= counts[i] <= @most[i] }
    invariant every g in 0..totals.size {
      left[g] == totals[g] - sum_in(group_of, g, counts, at)
        and least_after[g] == sum_in(group_of, g, @least, size) - sum_in(group_of, g, @least, at)
        and most_after[g] == sum_in(group_of, g, @most, size) - sum_in(group_of, g, @most, at)
        and least_after[g] <= left[g] <= most_after[g]
    }

    least_after[group] -= @least[at]
    most_after[group] -= @most[at]
    owed[group] += wanted[at]

    // A member has to give whatever those after it can't, and to leave them what they must give.
    count = owed[group].clamp(
      max(left[group] - most_after[group], @least[at]),
      min(left[group] - least_after[group], @most[at]),
    )

    counts.push(count)
    left[group] -= count
    owed[group] -= count
  }

  counts
}

// Returns none if that would take either material, or its group, out of its bounds.
pub fn Batch.move_steps(self, steps: [Size], from: Size, to: Size, count: Size) -> List<Size>? {
  proved require @allows(steps)
  claim if result is some(moved) { @allows(moved) }

  if from == to or not @materials.can_move(steps, from, to, count) { return none }
  (source, target) = (@group_of[from], @group_of[to])
  if source != target and not @groups.can_move(@by_group(steps), source, target, count) {
    return none
  }

  var moved = copy steps
  moved[from] -= count
  spec halfway = moved
  moved[to] += count
  prove every group in 0..@groups.least.size {
    sum_in(@group_of, group, moved, steps.size)
      == sum_in(@group_of, group, steps, steps.size)
        - (if group == source { count } else { 0 })
        + (if group == target { count } else { 0 })
  } by {
    one_count_changes(@group_of, group, steps, from, moved[from], steps.size)
    one_count_changes(@group_of, group, halfway, to, moved[to], steps.size)
  }

  moved
}

fn Bounds.can_move(self, counts: [Int], from: Size, to: Size, count: Size) -> Bool {
  counts[from] - count >= @least[from] and counts[to] + count <= @most[to]
}
