// Rebuilds a glaze from the shelf. The rules that the potter relies on are claimed here.
import decimal
import ./blending { Blender }
import ./chemistry {
  Grams, Percent, Portion, flux_in, has_enough_flux, is_fluxed, oxide_in, weight_of,
}
import ./inputs { has_no_repeats }
import ./limits { Limit, Subject, are_distinct }
import ./matching { Target }
import ./oxides { Oxide }
import ./rounding { Batch }
import ./search { Search, ingredient_count }

part choice, plain, proofs/plain, proofs/substitution

pub type Weight = Grams where it > 0, "must be above 0"

// `excluded` has names as their analyses spell them. `step` is the least that the scale can weigh.
// `subjects` has every kind and material in the analyses, in the order for the sheet.
pub data Job {
  target: Target,
  stock: List<Portion>,
  excluded: List<Text>,
  batch: Weight,
  step: Weight,
  subjects: List<Subject> = [],
  limits: List<Limit> = [],
}

// `portions` has a weight for each material in stock, in the same order, which is 0 if it's unused.
// The two flags are hints at why it isn't a match, so both are false for a match.
pub data Substitute {
  portions: List<Portion>,
  misses: List<Oxide>,
  // A blend within the limits would match, if the scale could weigh any amount.
  is_scale_too_coarse: Bool,
  // The same job without its limits gets a match.
  matches_without_limits: Bool,
}

pub fn Substitute.is_match(self) -> Bool { @misses.is_empty() }

pub type Obstacle =
  | uneven_batch
  | no_flux_in_recipe
  | no_flux_in_stock
  | short_stock(usable_steps: Int)
  | impossible_limits(impossible_alone: Limit?)
  | unsolved

const max_usable_loss: Percent = 90

// A material that burns away, or nearly, is left out too. It would hardly change the formula, so
// the search could use it to pad the batch.
fn Job.usable_steps(self, jar: Portion) -> Size {
  burns_away = jar.material.analysis.loss > max_usable_loss or jar.material.is_gum()
  if burns_away or @excluded.has(jar.material.name) { return 0 }
  jar.weight.units / @step.units
}

fn Job.total_steps(self) -> Size { @batch.units / @step.units }

fn Job.in_steps(self, given: [Limit]) -> Batch {
  proved require has_no_repeats(@stock), are_distinct(given)
  claim every steps: List<Size> { result.allows(steps) == @is_blend(steps, given) }

  limits.bounded_batch(given, @stock, @stock.map(jar => @usable_steps(jar)), @total_steps())
}

// In steps this fine, no limit has to be rounded. Each jar still gives only the scale's whole
// steps.
fn Job.in_fine_steps(self) -> Batch {
  proved require has_no_repeats(@stock), are_distinct(@limits)

  usable = @stock.map(jar => Size(@usable_steps(jar) * limits.whole_share))
  limits.bounded_batch(@limits, @stock, usable, @total_steps() * limits.whole_share)
}

// Fails unless some weighable blend of the usable stock has a flux and keeps the limits.
fn Job.check_stock(self) {
  proved require has_no_repeats(@stock), are_distinct(@limits)
  claim if succeeds { @batch.units % @step.units == 0 and @is_keepable(@limits) }
  claim if fails Obstacle(obstacle) {
    obstacle is not :unsolved | :no_flux_in_recipe and @is_blocked_by(obstacle)
  }

  if @batch % @step != 0 { fail Obstacle.uneven_batch }
  usable = @stock.sum(jar => @usable_steps(jar))
  if usable < @total_steps() { fail Obstacle.short_stock(usable) }
  if not @stock.any(jar => @usable_steps(jar) > 0 and jar.material.flux_yield() > 0) {
    fail Obstacle.no_flux_in_stock
  }

  if not @can_keep(@limits) {
    fail Obstacle.impossible_limits(@limits.first_where(limit => not @can_keep([limit])))
  }
}

fn Job.can_keep(self, given: [Limit]) -> Bool {
  proved require has_no_repeats(@stock), are_distinct(given)
  claim result == @is_keepable(given)

  batch = @in_steps(given)
  for at, jar in @stock {
    invariant every steps: List<Size> {
      if batch.allows(steps) {
        every i in 0..at { steps[i] == 0 or flux_in([@stock[i]]) == 0 }
      }
    }

    if chemistry.flux_amount([jar]) > 0 and batch.blend_with(at) is some(steps) { return true }
  }

  false
}

// The whole steps that the new blend may take from a jar.
spec fn Job.steps_in(self, jar: Portion) -> Int {
  is_allowed = not @excluded.has(jar.material.name)
    and jar.material.analysis.loss <= 90
    and any amount in jar.material.yields { amount > 0 }
  if is_allowed { jar.weight.units / @step.units } else { 0 }
}

// These steps of each jar make the batch from usable stock, and keep the given limits.
spec fn Job.is_blend(self, steps: [Size], given: [Limit]) -> Bool {
  total = @batch.units / @step.units
  steps.size == @stock.size
    and steps.sum() == total
    and (every i in 0..steps.size { steps[i] <= @steps_in(@stock[i]) })
    and every limit in given {
      limit.allows(limit.subject.steps_in(@stock, steps, steps.size), total)
    }
}

spec fn Job.has_flux(self, steps: [Size]) -> Bool {
  steps.size == @stock.size and any i in 0..steps.size { steps[i] > 0 and flux_in([@stock[i]]) > 0 }
}

spec fn Job.is_keepable(self, given: [Limit]) -> Bool {
  any steps: List<Size> { @is_blend(steps, given) and @has_flux(steps) }
}

// The search may always give up, but `:unsolved` never stands in for limits that can't be kept.
spec fn Job.is_blocked_by(self, obstacle: Obstacle) -> Bool {
  match obstacle {
    :uneven_batch => @batch.units % @step.units != 0
    :no_flux_in_recipe => flux_in(@target.original) == 0
    :no_flux_in_stock => every jar in @stock { @steps_in(jar) == 0 or flux_in([jar]) == 0 }
    :short_stock(steps) =>
      steps == @stock.sum(jar => @steps_in(jar)) and steps * @step.units < @batch.units
    :impossible_limits(alone) => not @is_keepable(@limits) and match alone {
      some(limit) => @limits.has(limit) and not @is_keepable([limit])
      none => every limit in @limits { @is_keepable([limit]) }
    }
    :unsolved => @is_keepable(@limits)
  }
}

// Scaled to the batch, each material of the old recipe comes to whole steps, within its usable
// stock. No file that's read has repeats.
spec fn Job.can_weigh_original(self) -> Bool {
  parts = weight_of(@target.original)
  has_no_repeats(@target.original)
    and has_no_repeats(@stock)
    and parts > 0
    and @batch.units % @step.units == 0
    and every portion in @target.original {
      scaled = portion.weight.units * (@batch.units / @step.units)
      portion.weight == 0
        or (scaled % parts == 0 and any jar in @stock {
          jar.material == portion.material and scaled / parts <= @steps_in(jar)
        })
    }
}

spec fn Job.are_limits_kept(self, recipe: [Portion]) -> Bool {
  every limit in @limits { limit.is_kept_by(recipe) }
}

// These steps of each jar. No blend has more of one than a weight can be.
spec fn Job.weighed(self, steps: [Size]) -> [Portion] {
  opaque
  range_list(0, min(steps.size, @stock.size)).map(at => Portion {
    material: @stock[at].material,
    weight: Grams.units(min(steps[at] * @step.units, chemistry.max_grams.units)),
  })
}

// What the claims on length mean by a match: it meets every tolerance, and has enough flux.
spec fn Job.is_sound_match(self, portions: [Portion]) -> Bool {
  is_fluxed(portions) and every oxide in Oxide.all { @target.is_met(portions, oxide) }
}

spec fn Job.matches(self, steps: [Size]) -> Bool { @is_sound_match(@weighed(steps)) }

// The ingredients of a recipe, and of one that's given as steps of each jar.
spec fn length_of(recipe: [Portion]) -> Int { recipe.count(portion => portion.weight > 0) }
spec fn jars_used(steps: [Size]) -> Int { steps.count(count => count > 0) }

pub fn Job.rebuild(self) -> Substitute {
  proved require has_no_repeats(@stock), are_distinct(@limits)

  // The weights add up to the batch exactly.
  claim if succeeds {
    result.portions.sum(portion => portion.weight.units) == @batch.units
  }

  // Each is whole steps of a material in stock, no more than there is, and none if it's excluded.
  claim if succeeds {
    result.portions.size == @stock.size and every i in 0..@stock.size {
      portion = result.portions[i]
      portion.material == @stock[i].material
        and portion.weight.units % @step.units == 0
        and portion.weight <= @stock[i].weight
        and (portion.weight == 0 or not @excluded.has(portion.material.name))
    }
  }

  // Those weights keep every limit.
  claim if succeeds { @are_limits_kept(result.portions) }

  // It's called a match exactly when those weights meet every tolerance.
  claim if succeeds {
    result.is_match() == every oxide in Oxide.all { @target.is_met(result.portions, oxide) }
  }

  // The oxides that it names are just those that are outside their tolerances.
  claim if succeeds {
    every oxide in Oxide.all {
      result.misses.has(oxide) == not @target.is_met(result.portions, oxide)
    }
  }

  // Both glazes have a unity formula to print.
  claim if succeeds {
    flux_in(@target.original) > 0 and flux_in(result.portions) > 0
  }

  // Nothing that burns away entirely pads the batch.
  claim if succeeds {
    every portion in result.portions {
      portion.weight == 0 or any amount in portion.material.yields { amount > 0 }
    }
  }

  // Nothing that loses more than 90% in firing is on the sheet.
  claim if succeeds {
    every portion in result.portions { portion.weight == 0 or portion.material.analysis.loss <= 90 }
  }

  // The reason that's given for making no blend is true.
  claim if fails Obstacle(obstacle) { @is_blocked_by(obstacle) }

  // In a match, both glazes have enough flux for their formulas to be trusted.
  claim if succeeds and result.is_match() {
    is_fluxed(@target.original) and is_fluxed(result.portions)
  }

  // If the old recipe can be weighed, keeps the limits and has enough flux, the answer is a match
  // that's no longer.
  claim if @can_weigh_original()
      and @are_limits_kept(@target.original)
      and is_fluxed(@target.original) {
    succeeds and result.is_match() and length_of(result.portions) <= length_of(@target.original)
  }

  // So it is if the rounded recipe or a swap fits the stock, keeps the limits and matches.
  claim if @rounded_recipe() is some(rounded) and is_fluxed(@target.original) {
    every plain: List<Size> {
      if @is_plain(rounded, plain) and @is_blend(plain, @limits) and @matches(plain) {
        succeeds and result.is_match() and length_of(result.portions) <= jars_used(plain)
      }
    }
  }

  rounded_recipe = @rounded_recipe()
  proof original_is_plain(self, rounded_recipe)
  proof match_is_in_stock(self)

  if chemistry.flux_amount(@target.original) == 0 { fail Obstacle.no_flux_in_recipe }
  @check_stock()
  blender = Blender(@target, @stock.map(jar => jar.material))
  draft = if rounded_recipe is some(rounded) { @draft(rounded) } else { none }
  Choice { steps, unlimited } = @choose(blender, draft) else fail Obstacle.unsolved
  portions = @weigh(steps)
  proof weighing_keeps_length(self, steps, portions, steps.size)
  proof weighing_keeps_limits(self, steps, portions)

  if chemistry.flux_amount(portions) == 0 { fail Obstacle.unsolved }
  misses = @target.misses(portions)
  if misses.is_empty() and not @can_report_match(steps) { fail Obstacle.unsolved }

  Substitute {
    portions,
    misses,
    is_scale_too_coarse: not misses.is_empty()
      and Search { blender, batch: @in_fine_steps() }.matches_unrounded(),
    matches_without_limits: not misses.is_empty()
      and unlimited is some(found)
      and @can_report_match(found),
  }
}

// A match meets every tolerance, and has enough flux for its formula to be trusted.
fn Job.is_match(self, steps: [Size]) -> Bool {
  claim result == @matches(steps)

  portions = @weigh(steps)
  has_enough_flux(portions) and @target.accepts_all(portions)
}

// The potter is told of a match only if the old glaze's formula can be trusted too.
fn Job.can_report_match(self, steps: [Size]) -> Bool {
  has_enough_flux(@target.original) and @is_match(steps)
}

fn Job.weigh(self, steps: [Size]) -> List<Portion> {
  require steps.size == @stock.size
  claim result.size == steps.size and every i in 0..steps.size {
    result[i].material == @stock[i].material and result[i].weight.units == steps[i] * @step.units
  }

  claim result.sum(portion => portion.weight.units) == steps.sum() * @step.units
  claim result == @weighed(steps)

  var portions = List<Portion>()
  for at, count in steps {
    invariant portions.size == at and every i in 0..at {
      portions[i].material == @stock[i].material
        and portions[i].weight.units == steps[i] * @step.units
    }

    portions.push(Portion { material: @stock[at].material, weight: @step * count })
  }

  portions
}
