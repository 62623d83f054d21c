import random
import ./samples { batch_without_limits }

expect batch_without_limits(100, [100, 100, 100]).round([1.0 / 3.0; 3]) == [33, 34, 33]
expect batch_without_limits(10, [4, 10]).round([0.9, 0.1]) == [4, 6]
expect batch_without_limits(10, [10, 4]).round([0.1, 0.9]) == [6, 4]

test "each material gets its share to within a step" (parts: [u8], total: u16) {
  whole = parts.sum(part => Int(part))
  if whole == 0 { return }
  shares = parts.map(part => F64(part) / F64(whole))
  steps = batch_without_limits(total, List.filled(parts.size, Int(total))).round(shares)
  for at, share in shares { expect (F64(steps[at]) - share * F64(total)).abs() < 1.001 }
  for at, part in parts {
    if part == 0 { expect steps[at] == 0 }
  }
}

// In the materials' own order, the first and the third would both be rounded up.
test "a group gets its share to within a step too" {
  paired = Batch {
    ..batch_without_limits(10, [10, 10, 10, 10]),
    group_of: [0, 1, 0, 1],
    groups: Bounds { least: [0, 0], most: [10, 10] },
  }

  expect paired.round([0.25; 4]) == [3, 3, 2, 2]
}

// Sometimes the least is above the most.
fn random_bounds(edit rng: random.Rng, size: Size) -> Bounds {
  Bounds {
    least: List.filled_by(size, _ => rng.below(2) * rng.below(3)),
    most: List.filled_by(size, _ => 1 + rng.below(6)),
  }
}

fn Batch.fits(self, steps: [Size]) -> Bool {
  var sums = [0; 3]
  for at, count in steps {
    if not (@materials.least[at] <= count <= @materials.most[at]) { return false }
    sums[@group_of[at]] += count
  }

  sums.sum() == @total
    and [0, 1, 2].all(group => @groups.least[group] <= sums[group] <= @groups.most[group])
}

test "agrees with trying every blend of a small batch" (seed: u64, shares: [F64; 4]) {
  var rng = random.new(seed)
  batch = Batch {
    total: 1 + rng.below(6),
    materials: random_bounds(edit rng, 4),
    group_of: List.filled_by(4, _ => rng.below(3)),
    groups: random_bounds(edit rng, 3),
  }

  blends = List.filled_by(7.pow(4), n => List.filled_by(4, at => Size(n / 7.pow(at) % 7)))
  expect blends.all(steps => batch.admits(steps) == batch.fits(steps))
  expect batch.is_possible() == blends.any(steps => batch.fits(steps))
  for at in 0..4 {
    expect (batch.blend_with(at) is not none)
      == blends.any(steps => steps[at] > 0 and batch.fits(steps))
  }

  if not batch.is_possible() { return }

  steps = batch.round(shares)
  expect batch.fits(steps)
  for from in 0..4 {
    for to in 0..4 {
      if from == to or steps[from] == 0 { continue }
      var moved = copy steps
      moved[from] -= 1
      moved[to] += 1
      expect batch.move_steps(steps, from, to, 1) == if batch.fits(moved) { moved } else { none }
    }
  }
}
