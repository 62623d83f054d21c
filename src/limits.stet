// The least and the most of a glaze that a material, or a kind of material, may be.
import unicode
import ./chemistry { Grams, Material, Portion, in_grams, raw_weight, weight_of }
import ./rounding { Batch, Bounds }

part proofs/limits

// What has a share of a recipe. Its name is spelled as in the analyses.
pub type Subject = kind(Text) | material(Text)

pub fn Subject.label(self) -> Str {
  match self {
    :kind(name) | :material(name) => name
  }
}

// Names match whatever their capitals.
pub fn Subject.is_named(self, name: Str) -> Bool {
  unicode.name_key(@label()) == unicode.name_key(name)
}

pub fn Subject.covers(self, material: Material) -> Bool {
  match self {
    :kind(name) => material.kind == name
    :material(name) => material.name == name
  }
}

pub fn Subject.milligrams_in(self, recipe: [Portion]) -> i128 {
  recipe.sum(portion => if @covers(portion.material) { i128(portion.weight.units) } else { 0 })
}

// In percent of the recipe's raw weight.
pub fn Subject.share_of(self, recipe: [Portion]) -> F64 {
  100.0 * in_grams(@milligrams_in(recipe)) / in_grams(raw_weight(recipe))
}

// A percentage of the batch's raw weight.
pub type Share = Hundredths where 0 <= it <= 100, "must be 0 to 100"
pub type Hundredths = Decimal(2)

// The whole batch, in a share's units.
pub const whole_share = 10_000

pub data Limit { subject: Subject, least: Share? = none, most: Share? = none }

// Whether so much of a whole keeps the limit.
pub spec fn Limit.allows(self, part: Int, whole: Int) -> Bool {
  (if @least is some(least) { 10_000 * part >= least.units * whole })
    and if @most is some(most) { 10_000 * part <= most.units * whole }
}

pub fn Limit.has_room_for(self, milligrams: i128, batch: Grams) -> Bool {
  share = @most else return true
  milligrams <= i128(share.units) * batch.units / whole_share
}

pub spec fn Limit.is_kept_by(self, recipe: [Portion]) -> Bool {
  @allows(@subject.weight_in(recipe), weight_of(recipe))
}

// In milligrams.
pub spec fn Subject.weight_in(self, recipe: [Portion]) -> Int {
  recipe.sum(portion => if @covers(portion.material) { portion.weight.units } else { 0 })
}

pub spec fn are_distinct(limits: [Limit]) -> Bool {
  every j in 0..limits.size {
    every i in 0..j { limits[i].subject != limits[j].subject }
  }
}

pub spec fn are_different(stock: [Portion]) -> Bool {
  every j in 0..stock.size {
    every i in 0..j { stock[i].material.name != stock[j].material.name }
  }
}

// The steps that it has in the first `end` jars.
pub spec fn Subject.steps_in(self, stock: [Portion], steps: [Size], end: Int) -> Int {
  if not (0 < end <= min(stock.size, steps.size)) { return 0 }
  @steps_in(stock, steps, end - 1)
    + if @covers(stock[end - 1].material) { steps[end - 1] } else { 0 }
}

// The steps add up to the total, take only what's usable of each jar, and keep every limit.
pub spec fn is_within(
  steps: [Size],
  limits: [Limit],
  stock: [Portion],
  usable: [Size],
  total: Int,
) -> Bool {
  steps.size == stock.size
    and usable.size == stock.size
    and steps.sum() == total
    and (every i in 0..steps.size { steps[i] <= usable[i] })
    and every limit in limits {
      limit.allows(limit.subject.steps_in(stock, steps, steps.size), total)
    }
}

fn Limit.fewest_steps(self, total: Size) -> Int {
  share = @least else return 0
  Int((i128(share.units) * total + whole_share - 1) / whole_share)
}

fn Limit.most_steps(self, total: Size) -> Int {
  share = @most else return total
  Int(i128(share.units) * total / whole_share)
}

// The batch whose blends keep the limits, and take no more than the usable steps of each jar.
//
// Each limit has the group at its own position, and the last group is for the other materials. A
// limit on a material in stock bounds that material instead, since it may be in a kind's group too.
pub fn bounded_batch(limits: [Limit], stock: [Portion], usable: [Size], total: Size) -> Batch {
  require usable.size == stock.size
  proved require are_distinct(limits), are_different(stock)
  claim result.total == total and result.group_of.size == stock.size
  claim every steps: List<Size> {
    result.allows(steps) == is_within(steps, limits, stock, usable, total)
  }

  var materials = Bounds {
    least: List.filled(stock.size, 0),
    most: usable.map(steps => Int(steps)),
  }

  var groups = Bounds {
    least: List.filled(limits.size + 1, 0),
    most: List.filled(limits.size + 1, Int(total)),
  }

  for group, limit in limits {
    // This is all that `bounds_are_the_limits` needs to know of the loop.
    invariant are_bounded(materials, groups, limits, group, stock, usable, total)

    if limit.jar(stock) is some(at) {
      materials.least[at] = limit.fewest_steps(total)
      materials.most[at] = min(usable[at], limit.most_steps(total))
    } else {
      groups.least[group] = limit.fewest_steps(total)
      groups.most[group] = limit.most_steps(total)
    }
  }

  batch = Batch {
    total,
    materials,
    group_of: stock.map(jar => group_for(jar.material, limits)),
    groups,
  }

  prove every steps: List<Size> {
    batch.allows(steps) == is_within(steps, limits, stock, usable, total)
  } by {
    bounds_are_the_limits(limits, stock, usable, batch, steps)
  }

  batch
}

// The position of the limit's material. It's none for a kind, or a material that's not in stock.
fn Limit.jar(self, stock: [Portion]) -> Size? {
  if @subject is :kind(_) { return none }
  stock.find_where(jar => @subject.covers(jar.material))
}

fn group_for(material: Material, limits: [Limit]) -> Size {
  limits.find_where(limit => limit.subject is :kind(_) and limit.subject.covers(material))
    else limits.size
}
