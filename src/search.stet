// Looks for a weighable blend that matches. A blend here is a count of scale steps for each
// material.
import ./blending { Aim, Blender, Range, worst }
import ./rounding { Batch }

pub data Search { blender: Blender, batch: Batch }

// Rounding error defeated the solver, which takes figures that differ by many orders of magnitude.
pub data Unsolved {}

// An error of 1 is the edge of a tolerance. Staying just inside it means that a blend which passes
// here, in floats, passes the exact check too.
const safe_error = 0.999_999

// Rounding leaves a blend only a few moves from its best. With very fine steps, there could be
// millions of further moves that each gain almost nothing.
const max_moves = 100

// Returns a match if it finds one, and otherwise the closest blend. Some material in the batch has
// to have a flux.
pub fn Search.run(self) -> List<Size> {
  require @batch.total > 0, @batch.limits.sum() >= @batch.total
  claim if succeeds { @batch.allows(result) }

  if @weighable(@batch.limits, :least_worst) is some(steps) and @is_match(steps) { return steps }
  @weighable(@batch.limits, :least_total) else fail Unsolved {}
}

fn Search.errors(self, steps: [Size]) -> List<F64> {
  @blender.errors(steps.map(count => F64(count)))
}

fn Search.is_match(self, steps: [Size]) -> Bool { worst(@errors(steps)) <= safe_error }

fn Search.share(self, count: Size) -> F64 { F64(count) / F64(@batch.total) }

// The closest blend with at most these steps of each material, rounded and polished.
fn Search.weighable(self, limits: [Size], aim: Aim) -> List<Size>? {
  claim if result is some(steps) { @batch.allows(steps) }

  ranges = limits.map(limit => Range { low: 0.0, high: @share(limit) })
  @polished(try @blender.closest(ranges, aim), aim)
}

// Rounds the shares, and then moves single steps between their materials for as long as that helps.
fn Search.polished(self, shares: [F64], aim: Aim) -> List<Size> {
  claim @batch.allows(result)

  used =
    List.filled_by(shares.size, material => material).filter(material => shares[material] > 0.0)
  var steps = @batch.round(shares)
  for _ in 0..max_moves {
    invariant @batch.allows(steps)

    steps = @best_move(steps, used, aim) else break
  }

  steps
}

// Returns the blend after the move of one step that helps most, or none if no move helps.
fn Search.best_move(self, steps: [Size], materials: [Int], aim: Aim) -> List<Size>? {
  proved require @batch.allows(steps)
  claim if result is some(moved) { @batch.allows(moved) }

  var best: List<Size>? = none, least = aim.cost(@errors(steps))
  for from in materials {
    invariant if best is some(moved) { @batch.allows(moved) }

    for to in materials {
      invariant if best is some(moved) { @batch.allows(moved) }

      moved = @batch.move_step(steps, from, to) else continue
      cost = aim.cost(@errors(moved))
      if cost < least {
        least = cost
        best = moved
      }
    }
  }

  best
}
