// Turns shares of a batch into whole steps of the scale.

// A batch in steps of the scale: its size, and the most that each material can give.
pub data Batch { total: Size, limits: List<Size> }

// The steps add up to the batch, and no material gives more than it can.
pub spec fn Batch.allows(self, steps: [Size]) -> Bool {
  steps.size == @limits.size
    and steps.sum() == @total
    and every i in 0..steps.size { steps[i] <= @limits[i] }
}

// Rounds the running total and not each share, so that the errors don't pile up. If the shares add
// up to 1 and are within the limits, each material gets its share to within a step.
pub fn Batch.round(self, shares: [F64]) -> List<Size> {
  require shares.size == @limits.size, @limits.sum() >= @total
  claim @allows(result)

  var steps = List<Size>(), given = 0, room_after = @limits.sum(), running_share = 0.0
  for at, limit in @limits {
    invariant steps.size == at
      and steps.sum() == given
      and every i in 0..at { steps[i] <= @limits[i] }
    invariant room_after == @limits[at..].sum() and 0 <= @total - given <= room_after

    running_share += shares[at]
    room_after -= limit
    left = @total - given
    wanted = (running_share * F64(@total)).round().to_int_clamped(0, @total) - given

    // A material has to give whatever those after it can't.
    count = wanted.clamp(max(left - room_after, 0), min(limit, left))
    steps.push(count)
    given += count
  }

  steps
}

// Returns none if the first material hasn't that many steps, or the second has no room for them.
pub fn Batch.move_steps(self, steps: [Size], from: Size, to: Size, count: Size) -> List<Size>? {
  proved require @allows(steps)
  claim if result is some(moved) { @allows(moved) }

  if from == to or steps[from] < count or steps[to] + count > @limits[to] { return none }
  var moved = copy steps
  moved[from] -= count
  moved[to] += count
  moved
}
