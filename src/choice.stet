// Chooses between the search's blend and the plain recipes.
part of substitution

// `unlimited` is the blend that the job would get without its limits, if there's one.
data Choice { steps: List<Size>, unlimited: List<Size>? }

// Returns none if there's no blend within the limits to be found.
fn Job.choose(self, blender: Blender, draft: Draft?) -> Choice? {
  proved require has_no_repeats(@stock), are_distinct(@limits)
  claim if result is some(choice) { @is_blend(choice.steps, @limits) }
  claim if draft is some(drafted) and is_fluxed(@target.original) {
    every plain: List<Size> {
      if drafted.gives(plain) and @is_blend(plain, @limits) and @matches(plain) {
        result is some(choice)
          and @matches(choice.steps)
          and jars_used(choice.steps) <= jars_used(plain)
      }
    }
  }

  finder = Search { blender, batch: @in_steps(@limits) }

  // The search is bounded, so within the limits it might miss a blend that it finds without them.
  unlimited = @find_blend(Search { blender, batch: @in_steps([]) }, draft)
  steps = if unlimited is some(found) and finder.batch.admits(found) {
    found
  } else {
    try @find_blend(finder, draft)
  }

  Choice { steps, unlimited }
}

// The search is bounded and works in floats, so a plain recipe that matches stands unless a blend
// that it proposes is as good. Of two that are equally short, the one from the whole shelf is
// taken. Returns none if there's no such recipe and the solver is defeated.
fn Job.find_blend(self, finder: Search, draft: Draft?) -> List<Size>? {
  claim if result is some(steps) { finder.batch.allows(steps) }
  claim if draft is some(drafted) and is_fluxed(@target.original) {
    every plain: List<Size> {
      if drafted.gives(plain)
          and @is_blend(plain, [])
          and finder.batch.allows(plain)
          and @matches(plain) {
        result is some(steps) and @matches(steps) and jars_used(steps) <= jars_used(plain)
      }
    }
  }

  found: List<Size>? = finder.run() catch search.Unsolved(_) { none }
  drafted = draft else return found
  contenders = @plain_contenders(drafted, @length_to_beat(drafted, found))
  allowed = contenders.filter(steps => finder.batch.admits(steps))
  var best = copy allowed.min_by(steps => ingredient_count(steps)) else return found
  shortened = finder.shortened(best)
  if @is_as_good(shortened, best) { best = shortened }
  if found is some(steps) and @is_as_good(steps, best) { best = steps }
  best
}

fn Job.is_as_good(self, proposal: [Size], rival: [Size]) -> Bool {
  claim if result { @matches(proposal) }

  ingredient_count(proposal) <= ingredient_count(rival) and @is_match(proposal)
}

// Checking and pruning a long recipe is slow, so a plain one has to be shorter than the search's
// match. There's no length to beat if the search has no match, or if the draft is the old recipe
// itself, which is always pruned in case that ends up shorter than the search's.
fn Job.length_to_beat(self, draft: Draft, found: List<Size>?) -> Int? {
  claim if result is some(length) {
    found is some(steps) and @matches(steps) and length == jars_used(steps)
  }

  steps = try found
  if @is_original(draft) or not @is_match(steps) { none } else { ingredient_count(steps) }
}

// Whether a plain recipe may take the place of the search's blend.
fn Job.is_contender(self, steps: [Size], to_beat: Int?) -> Bool {
  claim if is_shorter(steps, to_beat) and @matches(steps) { result }
  claim if result and is_fluxed(@target.original) { @matches(steps) }

  if to_beat is some(length) and ingredient_count(steps) >= length { return false }
  if has_enough_flux(@target.original) { return @is_match(steps) }

  // If the old recipe has too little flux, so may this. It still stands, so that `rebuild` refuses
  // the job, where the search's blend might have been reported as the closest there is.
  @target.accepts_all(@weigh(steps))
}

spec fn is_shorter(steps: [Size], to_beat: Int?) -> Bool {
  if to_beat is some(length) { jars_used(steps) < length }
}
