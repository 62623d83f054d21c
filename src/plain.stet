// The plain recipes are those that the potter would try by hand: the old one rounded to the scale,
// or that with one material swapped. The search is bounded, and can miss them.
part of substitution

// The steps for each row of the old recipe, without what burns away, scaled to the batch. The spare
// steps go to the largest remainders. It's none if the whole recipe burns away.
fn Job.rounded_recipe(self) -> List<Int>? {
  parts = @target.original.map(portion => {
    if portion.material.analysis.loss > max_usable_loss { 0 } else { portion.weight.units }
  })

  decimal.split_by_weights(@total_steps(), parts)
}

// The rounded recipe as steps of each jar. If the usable stock is short of one of its materials,
// that gets none, and `missing` has all of its steps.
data Draft { steps: List<Size>, missing: Size }

// Returns none if the usable stock is short of several materials.
fn Job.draft(self) -> Draft? {
  var steps: List<Size> = List.filled(@stock.size, 0), missing: Size = 0
  for row, count in try @rounded_recipe() {
    if count == 0 { continue }
    jar = @stock.find_where(jar => jar.material == @target.original[row].material)
    if jar is some(at) and count <= @usable_steps(@stock[at]) - steps[at] {
      steps[at] += count
    } else if missing == 0 {
      missing = count
    } else {
      return none
    }
  }

  Draft { steps, missing }
}

// The plain recipes that fit the usable stock and match, though they may break a limit. Checking
// and pruning a long one is slow, so those with more ingredients than `longest` are left out,
// unless it's the old recipe with nothing rounded or swapped.
fn Job.plain_matches(self, longest: Int) -> List<List<Size>> {
  Draft { steps, missing } = @draft() else return []
  if missing == 0 {
    is_wanted = length(steps) <= longest or @needs_no_rounding()
    return if is_wanted and @is_plain_match(steps) { [steps] } else { [] }
  }

  var swaps = List<List<Size>>()
  for at, jar in @stock {
    if missing > @usable_steps(jar) - steps[at] { continue }
    var swapped = copy steps
    swapped[at] += missing
    if length(swapped) <= longest and @is_plain_match(swapped) { swaps.push(swapped) }
  }

  swaps
}

fn Job.needs_no_rounding(self) -> Bool {
  parts = @target.original.sum(portion => i128(portion.weight.units))
  @target.original.all(portion => i128(portion.weight.units) * @total_steps() % parts == 0)
}

// If the old recipe has too little flux, so may this. The job is then refused, where the search
// might have reported that there's no match.
fn Job.is_plain_match(self, steps: [Size]) -> Bool {
  portions = @weigh(steps)
  Oxide.all.all(oxide => @target.accepts(portions, oxide))
    and (has_enough_flux(portions) or not has_enough_flux(@target.original))
}
