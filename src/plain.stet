// The plain recipes are those that the potter would try by hand: the old one rounded to the scale,
// or that with one material swapped. The search is bounded, and can miss them.
part of substitution

spec fn kept_parts(portion: Portion) -> Int {
  if portion.material.analysis.loss > 90 { 0 } else { portion.weight.units }
}

// The row's weight is more than its material's usable stock.
spec fn Job.is_short(self, rounded: [Int], row: Int) -> Bool {
  0 <= row < min(rounded.size, @target.original.size) and rounded[row] > 0 and every jar in @stock {
    if jar.material == @target.original[row].material { rounded[row] > @steps_in(jar) }
  }
}

// What the rounded recipe takes from a jar, which is nothing if the jar is short of it.
spec fn Job.taken_from(self, rounded: [Int], jar: Portion) -> Int {
  row = @target.original.find_where(portion => portion.material == jar.material) else return 0
  if row >= rounded.size or @is_short(rounded, row) { 0 } else { rounded[row] }
}

// The steps are the rounded recipe, with no material short.
spec fn Job.is_unswapped(self, rounded: [Int], steps: [Size]) -> Bool {
  (every row in 0..rounded.size { not @is_short(rounded, row) })
    and steps.size == @stock.size
    and every at in 0..steps.size { steps[at] == @taken_from(rounded, @stock[at]) }
}

// Just this row is short, and the steps give all of its weight to the other jar.
spec fn Job.is_swap(self, rounded: [Int], steps: [Size], short: Int, other: Int) -> Bool {
  0 <= short < rounded.size
    and (every row in 0..rounded.size { @is_short(rounded, row) == (row == short) })
    and steps.size == @stock.size
    and every at in 0..steps.size {
      steps[at] == @taken_from(rounded, @stock[at]) + if at == other { rounded[short] } else { 0 }
    }
}

// No file that's read has repeats.
spec fn Job.is_plain(self, rounded: [Int], steps: [Size]) -> Bool {
  opaque
  has_no_repeats(@target.original)
    and has_no_repeats(@stock)
    and @batch.units % @step.units == 0
    and (@is_unswapped(rounded, steps) or any short in 0..rounded.size {
      any other in 0..@stock.size { @is_swap(rounded, steps, short, other) }
    })
}

// The steps for each row of the old recipe, without what burns away, scaled to the batch. The spare
// steps go to the largest remainders. It's none if the whole recipe burns away.
fn Job.rounded_recipe(self) -> List<Int>? {
  spec original = @target.original
  spec total = @batch.units / @step.units
  spec whole = original.sum(portion => kept_parts(portion))

  claim (result is not none) == (whole > 0)
  claim if result is some(rounded) {
    rounded.size == original.size and rounded.sum() == total and every row in 0..rounded.size {
      rounded[row] >= 0 and (rounded[row] * whole - kept_parts(original[row]) * total).abs() < whole
    }
  }

  parts = @target.original.map(portion => {
    if portion.material.analysis.loss > max_usable_loss { 0 } else { portion.weight.units }
  })

  decimal.split_by_weights(@total_steps(), parts)
}

// The rounded recipe as steps of each jar. If the usable stock is short of one of its materials,
// that gets none, and `missing` has all of its steps.
data Draft { steps: List<Size>, missing: Size }

// The steps are the draft's, with whatever is missing given to the other jar.
spec fn Draft.gives_to(self, steps: [Size], other: Int) -> Bool {
  steps.size == @steps.size and every at in 0..steps.size {
    steps[at] == @steps[at] + if at == other { @missing } else { 0 }
  }
}

spec fn Draft.gives(self, steps: [Size]) -> Bool {
  any other in 0..steps.size { @gives_to(steps, other) }
}

// Returns none if the usable stock is short of several materials.
fn Job.draft(self, rounded: [Int]) -> Draft? {
  proved require rounded.size == @target.original.size, every count in rounded { count >= 0 }
  claim every plain: List<Size> {
    if @is_plain(rounded, plain) and plain.size > 0 { result is some(draft) and draft.gives(plain) }
  }

  var steps: List<Size> = List.filled(@stock.size, 0), missing: Size = 0
  for row, count in rounded {
    invariant steps.size == @stock.size
    invariant if has_no_repeats(@target.original) and has_no_repeats(@stock) {
      @has_drafted(rounded, steps, missing, row)
    }

    if count == 0 { continue }
    jar = @stock.find_where(jar => jar.material == @target.original[row].material)
    if jar is some(at) and count <= @usable_steps(@stock[at]) - steps[at] {
      steps[at] += count
    } else if missing == 0 {
      missing = count
    } else {
      return none
    }
  }

  draft = Draft { steps, missing }
  proof draft_gives_each_plain_recipe(self, rounded, draft)
  draft
}

// Whether nothing is swapped, and each row of the old recipe scales to whole steps of the batch.
fn Job.is_original(self, draft: Draft) -> Bool {
  parts = chemistry.raw_weight(@target.original)
  draft.missing == 0
    and @target.original.all(portion => i128(portion.weight.units) * @total_steps() % parts == 0)
}

// The rounded recipe or its swaps, as far as they fit the usable stock and are contenders. They may
// break a limit.
fn Job.plain_contenders(self, draft: Draft, to_beat: Int?) -> List<List<Size>> {
  claim every plain in result {
    if is_fluxed(@target.original) { @matches(plain) }
  }

  claim every plain: List<Size> {
    if draft.gives(plain)
        and @is_blend(plain, [])
        and is_shorter(plain, to_beat)
        and @matches(plain) {
      result.has(plain)
    }
  }

  Draft { steps, missing } = draft
  if missing == 0 {
    return if @is_contender(steps, to_beat) { [steps] } else { [] }
  }

  var swaps = List<List<Size>>()
  for at, jar in @stock {
    invariant every plain: List<Size> {
      every other in 0..at {
        if draft.gives_to(plain, other)
            and @is_blend(plain, [])
            and is_shorter(plain, to_beat)
            and @matches(plain) {
          swaps.has(plain)
        }
      }
    }

    if missing > @usable_steps(jar) - steps[at] { continue }
    var swapped = copy steps
    swapped[at] += missing
    if @is_contender(swapped, to_beat) { swaps.push(swapped) }
  }

  swaps
}
