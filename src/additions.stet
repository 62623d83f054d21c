// Carries the old recipe's gums over to the new glaze, on top of the batch.
import ./chemistry { Grams, Material, Portion }
import ./substitution { Job }

spec fn leaves_nothing(material: Material) -> Bool {
  every amount in material.yields { amount == 0 }
}

spec fn glaze_parts(recipe: [Portion]) -> Int {
  recipe.sum(portion => if leaves_nothing(portion.material) { 0 } else { portion.weight.units })
}

// In milligrams, this is the batch times a gum's parts over the parts that aren't gum, to the
// nearest step with a half going up. It's 0 for an excluded gum, and for any other material.
spec fn dose(job: Job, portion: Portion) -> Int {
  divisor = glaze_parts(job.target.original) * job.step.units
  is_wanted = leaves_nothing(portion.material) and not job.excluded.has(portion.material.name)
  if not is_wanted or divisor <= 0 { return 0 }
  (2 * job.batch.units * portion.weight.units + divisor) / (2 * divisor) * job.step.units
}

spec fn is_in_stock(job: Job, material: Material, milligrams: Int) -> Bool {
  job.stock.first_where(jar => jar.material.name == material.name) is some(jar)
    and milligrams <= jar.weight.units
}

// The dose goes over no maximum, together with the blend and the additions above it.
spec fn has_room(job: Job, portion: Portion, blend: [Portion], above: [Portion]) -> Bool {
  every limit in job.limits {
    if limit.subject.covers(portion.material) and limit.most is some(most) {
      total = limit.subject.weight_in(blend) + limit.subject.weight_in(above) + dose(job, portion)
      10_000 * total <= most.units * job.batch.units
    }
  }
}

spec fn is_weighed(job: Job, blend: [Portion], added: [Portion], at: Int) -> Bool {
  portion = job.target.original[at]
  is_allowed = is_in_stock(job, portion.material, dose(job, portion))
    and has_room(job, portion, blend, added[..at])
  added[at].material == portion.material
    and added[at].weight.units == if is_allowed { dose(job, portion) } else { 0 }
}

// `portions` has a weight for each material of the old recipe, in the same order, which is 0 unless
// it's added. `omissions` has the gums that are wanted but left off.
pub data Additions { portions: List<Portion>, omissions: List<Omission> }

pub data Omission { name: Text, wanted_milligrams: i128, reason: Reason }
pub type Reason = short_stock(in_stock: Grams) | over_a_limit

// A gum gets its full weight or none, since a row with less would look like the right dose.
pub fn weigh(job: Job, blend: [Portion]) -> Additions {
  // Each gum gets its dose, unless the stock or a limit rules that out.
  claim result.portions.size == job.target.original.size
    and every i in 0..result.portions.size { is_weighed(job, blend, result.portions, i) }

  // An addition is whole steps of something that leaves no oxide, isn't excluded and is in stock.
  claim every addition in result.portions {
    addition.weight == 0
      or (addition.weight.units % job.step.units == 0
        and leaves_nothing(addition.material)
        and not job.excluded.has(addition.material.name)
        and is_in_stock(job, addition.material, addition.weight.units))
  }

  // A limit that the blend keeps is still kept with all of the additions.
  claim every limit in job.limits {
    in_blend = limit.subject.weight_in(blend)
    if limit.allows(in_blend, job.batch.units) {
      limit.allows(in_blend + limit.subject.weight_in(result.portions), job.batch.units)
    }
  }

  var added = List<Portion>(), omissions = List<Omission>()
  for portion in job.target.original {
    material = portion.material
    wanted = wanted_milligrams(job, portion)
    if reason_to_omit(job, portion, wanted, blend, added) is some(reason) {
      omissions.push(Omission { name: material.name, wanted_milligrams: wanted, reason })
      added.push(Portion { material, weight: 0 })
    } else {
      added.push(Portion { material, weight: Grams.units(Int(wanted)) })
    }
  }

  Additions { portions: added, omissions }
}

// Returns none if nothing is wanted, or if all that's wanted can be added.
fn reason_to_omit(
  job: Job,
  portion: Portion,
  wanted: i128,
  blend: [Portion],
  above: [Portion],
) -> Reason? {
  proved require wanted == dose(job, portion)
  claim (result is none)
    == (wanted == 0
      or (is_in_stock(job, portion.material, wanted) and has_room(job, portion, blend, above)))

  if wanted == 0 { return none }
  in_stock = stock_of(job, portion.material)
  if wanted > in_stock.units { return :short_stock(in_stock) }
  for limit in job.limits {
    if not limit.subject.covers(portion.material) { continue }
    total = limit.subject.milligrams_in(blend) + limit.subject.milligrams_in(above) + wanted
    if not limit.has_room_for(total, job.batch) { return :over_a_limit }
  }

  none
}

// The result may be more than any jar holds.
fn wanted_milligrams(job: Job, portion: Portion) -> i128 {
  claim result == dose(job, portion) and result >= 0 and result % job.step.units == 0

  if not portion.material.is_gum() or job.excluded.has(portion.material.name) { return 0 }
  divisor = parts_without_gums(job.target.original) * job.step.units
  steps = i128(job.batch.units).mul_div(portion.weight.units, divisor, :half_up)
    else panic("an old recipe with a flux isn't all gum")
  prove steps == (2 * job.batch.units * portion.weight.units + divisor) / (2 * divisor)
  steps * job.step.units
}

fn parts_without_gums(recipe: [Portion]) -> i128 {
  claim result == glaze_parts(recipe) and result >= 0

  recipe.sum(portion => if portion.material.is_gum() { 0 } else { i128(portion.weight.units) })
}

fn stock_of(job: Job, material: Material) -> Grams {
  job.stock.first_where(jar => jar.material.name == material.name)?.weight else 0
}
