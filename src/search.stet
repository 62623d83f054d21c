// Looks for a weighable blend that matches. A blend here is a count of scale steps for each
// material.
import ./blending { Aim, Blender, Groups, Range, worst }
import ./lists { positions_where }
import ./rounding { Batch, Bounds }

pub data Search { blender: Blender, batch: Batch }

// Rounding error defeated the solver, which takes figures that differ by many orders of magnitude.
pub data Unsolved {}

// An error of 1 is the edge of a tolerance. Staying just inside it means that a blend which passes
// here, in floats, passes the exact check too.
const safe_error = 0.999_999

// Rounding leaves a blend only a few moves from its best. With very fine steps, there could be
// millions of further moves that each gain almost nothing.
const max_moves = 100

// Trying every rounding could take years. Finding a match is worth more effort than saving an
// ingredient, which is attempted many times over.
const tries_to_match = 2000
const tries_to_prune = 20

// One unlucky weight can have more roundings below it than there are tries. So after this many, the
// search goes back to the closest blend that it has set aside.
const tries_before_going_back = 20

// When there's no match, pruning may take an oxide that's already missed this much further off, in
// tolerances.
const pruning_allowance = 0.5

// What a blend has to achieve. `ceilings` has the largest error that each oxide may have.
data Goal { aim: Aim, ceilings: List<F64> }

fn Goal.is_met(self, errors: [F64]) -> Bool {
  for at, error in errors {
    if not (error <= @ceilings[at]) { return false }
  }

  true
}

// Ranges that are still to be tried. `cost` is that of the blend which they were split from.
data Branch { ranges: List<Range>, cost: F64 }

// Returns a match if it finds one, and otherwise the closest blend, with as few ingredients as it
// can. Some material in the batch has to have a flux.
pub fn Search.run(self) -> List<Size> {
  require @batch.total > 0, @batch.is_possible()
  claim if succeeds { @batch.allows(result) }

  shelf = @shelf()
  matching = @matching()
  if @attempt(shelf, matching, tries_to_match) is some(steps) { return @pruned(steps, matching) }

  shares = @closest(@ranges(shelf), :least_total) else fail Unsolved {}
  closest = @polished(shares, :least_total)
  ceilings = @errors(closest)
    .map(error => if error <= safe_error { safe_error } else { error + pruning_allowance })
  @pruned(closest, Goal { aim: :least_total, ceilings })
}

// Looks for a match with fewer ingredients, starting from this one.
pub fn Search.shortened(self, steps: [Size]) -> List<Size> {
  proved require @batch.allows(steps)
  claim @batch.allows(result)

  @pruned(steps, @matching())
}

fn Search.matching(self) -> Goal {
  Goal { aim: :least_worst, ceilings: List.filled(@blender.gap_count, safe_error) }
}

// Whether there would be a match if the scale could weigh any amount within the batch's bounds.
pub fn Search.matches_unrounded(self) -> Bool {
  shares = @closest(@ranges(@shelf()), :least_worst) else return false
  worst(@blender.errors(shares)) <= safe_error
}

// The materials that the batch may have some of.
fn Search.shelf(self) -> List<Int> { positions_where(@batch.materials.most, most => most > 0) }

// The materials that a blend uses, with the most minor first.
fn ingredients(steps: [Size]) -> List<Int> {
  positions_where(steps, count => count > 0).sorted_by(at => steps[at])
}

pub fn ingredient_count(steps: [Size]) -> Int { steps.count(count => count > 0) }

fn Search.errors(self, steps: [Size]) -> List<F64> {
  @blender.errors(steps.map(count => F64(count)))
}

fn Search.share(self, count: Int) -> F64 { F64(count) / F64(@batch.total) }

fn Search.range(self, bounds: Bounds, at: Int) -> Range {
  Range { low: @share(bounds.least[at]), high: @share(bounds.most[at]) }
}

// The materials have to include each one that the batch can't do without.
fn Search.ranges(self, materials: [Int]) -> List<Range> {
  var ranges = List.filled(@batch.group_of.size, Range { low: 0.0, high: 0.0 })
  for material in materials { ranges[material] = @range(@batch.materials, material) }
  ranges
}

fn Search.closest(self, ranges: [Range], aim: Aim) -> List<F64>? {
  group_ranges = List.filled_by(@batch.groups.least.size, group => @range(@batch.groups, group))
  @blender.closest(ranges, aim, Groups { group_of: @batch.group_of, ranges: group_ranges })
}

// Tries for a weighable blend of these materials that meets the goal. If rounding spoils a blend,
// it solves again with one weight held below its fraction, and again with it above (branch and
// bound), up to `tries` times in all.
fn Search.attempt(self, materials: [Int], goal: Goal, tries: Size) -> List<Size>? {
  claim if result is some(steps) { @batch.allows(steps) }

  var pending: List<Branch> = [Branch { ranges: @ranges(materials), cost: 0.0 }]
  for tried in 0..tries {
    if tried % tries_before_going_back == 0 { pending.sort_by(branch => -branch.cost) }
    ranges = (try pending.pop()).ranges
    shares = @closest(ranges, goal.aim) else continue
    errors = @blender.errors(shares)
    if not goal.is_met(errors) { continue }
    steps = @polished(shares, goal.aim)
    if goal.is_met(@errors(steps)) { return steps }
    for half in @halves(ranges, shares) {
      pending.push(Branch { ranges: half, cost: goal.aim.cost(errors) })
    }
  }

  none
}

// Splits the range of the material whose rounding does the most harm. The nearer half comes last,
// so that it's tried first.
fn Search.halves(self, ranges: [Range], shares: [F64]) -> List<List<Range>> {
  total = F64(@batch.total)
  counts = shares.map(share => share * total)
  fractions = counts.map(count => (count - count.round()).abs())
  uneven = positions_where(fractions, fraction => fraction >= 1e-6)
  material = uneven.max_by(at => fractions[at] * @blender.strength(at)) else return []
  count = counts[material]

  var below = copy ranges, above = copy ranges
  below[material].high = count.floor() / total
  above[material].low = count.ceil() / total
  if count.round() < count { [above, below] } else { [below, above] }
}

// Drops the ingredients that the goal doesn't need. Then it tries each other material in turn,
// since one may do the work of several, and starts again if that saved any.
fn Search.pruned(self, start: [Size], goal: Goal) -> List<Size> {
  proved require @batch.allows(start)
  claim @batch.allows(result)

  var steps = @thinned(start, [], goal)
  loop {
    count = ingredient_count(steps)
    for material in @shelf() {
      if steps[material] == 0 { steps = @thinned(steps, [material], goal) }
    }

    if ingredient_count(steps) == count { steps = @merged(steps, goal) else return steps }
  }
}

// Gives all of one ingredient's weight to another, if the goal allows that. It may, even when the
// closest blend without the ingredient puts one oxide too far off for the sake of the rest.
fn Search.merged(self, steps: [Size], goal: Goal) -> List<Size>? {
  proved require @batch.allows(steps)
  claim if result is some(moved) { @batch.allows(moved) }

  used = ingredients(steps)
  for from in used {
    for to in used {
      moved = @batch.move_steps(steps, from, to, steps[from]) else continue
      if goal.is_met(@errors(moved)) { return moved }
    }
  }

  none
}

// Tries to do without each ingredient in turn, with the help of the extra materials. Returns the
// best blend that it sees, which may be the one that it began with.
fn Search.thinned(self, start: [Size], extras: [Int], goal: Goal) -> List<Size> {
  proved require @batch.allows(start)
  claim @batch.allows(result)

  order = ingredients(start) + extras
  var best = copy start, kept = order
  for dropped in order {
    if @batch.materials.least[dropped] > 0 { continue }
    rest = kept.filter(material => material != dropped)
    steps = @attempt(rest, goal, tries_to_prune) else continue
    kept = rest
    if @is_better(steps, best, goal.aim) { best = steps }
  }

  best
}

// Fewer ingredients come first, and then closeness.
fn Search.is_better(self, steps: [Size], rival: [Size], aim: Aim) -> Bool {
  saved = ingredient_count(rival) - ingredient_count(steps)
  saved > 0 or (saved == 0 and aim.cost(@errors(steps)) < aim.cost(@errors(rival)))
}

// Rounds the shares, and then moves single steps between their materials for as long as that helps.
fn Search.polished(self, shares: [F64], aim: Aim) -> List<Size> {
  claim @batch.allows(result)

  used = positions_where(shares, share => share > 0.0)
  var steps = @batch.round(shares)
  for _ in 0..max_moves { steps = @best_move(steps, used, aim) else break }

  steps
}

// Returns the blend after the move of one step that helps most, or none if no move helps.
fn Search.best_move(self, steps: [Size], materials: [Int], aim: Aim) -> List<Size>? {
  proved require @batch.allows(steps)
  claim if result is some(moved) { @batch.allows(moved) }

  var best: List<Size>? = none, least = aim.cost(@errors(steps))
  for from in materials {
    for to in materials {
      moved = @batch.move_steps(steps, from, to, 1) else continue
      cost = aim.cost(@errors(moved))
      if cost < least {
        least = cost
        best = moved
      }
    }
  }

  best
}
