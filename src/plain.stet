// The old recipe as the potter would weigh it by hand. The search is bounded, and can miss it.
part of substitution

// The steps for each row of the old recipe, without what burns away, scaled to the batch. The spare
// steps go to the largest remainders. It's none if the whole recipe burns away.
fn Job.rounded_recipe(self) -> List<Int>? {
  parts = @target.original.map(portion => {
    if portion.material.analysis.loss > max_usable_loss { 0 } else { portion.weight.units }
  })

  decimal.split_by_weights(@total_steps(), parts)
}

// The rounded recipe as steps of each jar, or none if the usable stock is short of it.
fn Job.rounded_steps(self) -> List<Size>? {
  var steps: List<Size> = List.filled(@stock.size, 0)
  for row, count in try @rounded_recipe() {
    if count == 0 { continue }
    at = try @stock.find_where(jar => jar.material == @target.original[row].material)
    if count > @usable_steps(@stock[at]) - steps[at] { return none }
    steps[at] += count
  }

  steps
}

// The rounded recipe, if it fits the usable stock and matches. It may break a limit.
fn Job.plain_matches(self) -> List<List<Size>> {
  steps = @rounded_steps() else return []
  if @is_plain_match(steps) { [steps] } else { [] }
}

// If the old recipe has too little flux, so may this. The job is then refused, where the search
// might have reported that there's no match.
fn Job.is_plain_match(self, steps: [Size]) -> Bool {
  portions = @weigh(steps)
  Oxide.all.all(oxide => @target.accepts(portions, oxide))
    and (has_enough_flux(portions) or not has_enough_flux(@target.original))
}
