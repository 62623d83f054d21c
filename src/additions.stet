// Carries the old recipe's gums over to the new glaze, on top of the batch.
import ./chemistry { Grams, Material, Portion }
import ./substitution { Job }

spec fn leaves_nothing(material: Material) -> Bool {
  every amount in material.yields { amount == 0 }
}

spec fn glaze_parts(recipe: [Portion]) -> Int {
  recipe.sum(portion => if leaves_nothing(portion.material) { 0 } else { portion.weight.units })
}

// In milligrams, this is the batch times a gum's parts over the parts that aren't gum, to the
// nearest step with a half going up. It's 0 for an excluded gum, and for any other material.
spec fn dose(job: Job, portion: Portion) -> Int {
  divisor = glaze_parts(job.target.original) * job.step.units
  is_wanted = leaves_nothing(portion.material) and not job.excluded.has(portion.material.name)
  if not is_wanted or divisor <= 0 { return 0 }
  (2 * job.batch.units * portion.weight.units + divisor) / (2 * divisor) * job.step.units
}

spec fn is_in_stock(job: Job, material: Material, milligrams: Int) -> Bool {
  job.stock.first_where(jar => jar.material.name == material.name) is some(jar)
    and milligrams <= jar.weight.units
}

// The dose goes over no maximum, together with the blend and the additions above it.
spec fn has_room(job: Job, portion: Portion, blend: [Portion], above: [Portion]) -> Bool {
  every limit in job.limits {
    if limit.subject.covers(portion.material) and limit.most is some(most) {
      total = limit.subject.weight_in(blend) + limit.subject.weight_in(above) + dose(job, portion)
      10_000 * total <= most.units * job.batch.units
    }
  }
}

spec fn is_weighed(job: Job, blend: [Portion], added: [Portion], at: Int) -> Bool {
  portion = job.target.original[at]
  is_allowed = is_in_stock(job, portion.material, dose(job, portion))
    and has_room(job, portion, blend, added[..at])
  added[at].material == portion.material
    and added[at].weight.units == if is_allowed { dose(job, portion) } else { 0 }
}

// Returns a weight for each material of the old recipe, in the same order, which is 0 unless it's
// added. A gum gets its full weight or none, since a row with less would look like the right dose.
pub fn weigh(job: Job, blend: [Portion]) -> List<Portion> {
  // Each gum gets its dose, unless the stock or a limit rules that out.
  claim result.size == job.target.original.size
    and every i in 0..result.size { is_weighed(job, blend, result, i) }

  // An addition is whole steps of something that leaves no oxide, isn't excluded and is in stock.
  claim every addition in result {
    addition.weight == 0
      or (addition.weight.units % job.step.units == 0
        and leaves_nothing(addition.material)
        and not job.excluded.has(addition.material.name)
        and is_in_stock(job, addition.material, addition.weight.units))
  }

  // A limit that the blend keeps is still kept with all of the additions.
  claim every limit in job.limits {
    in_blend = limit.subject.weight_in(blend)
    if limit.allows(in_blend, job.batch.units) {
      limit.allows(in_blend + limit.subject.weight_in(result), job.batch.units)
    }
  }

  var added = List<Portion>()
  for portion in job.target.original {
    added.push(Portion {
      material: portion.material,
      weight: allowed_weight(job, portion, blend, added),
    })
  }

  added
}

fn allowed_weight(job: Job, portion: Portion, blend: [Portion], above: [Portion]) -> Grams {
  claim result.units
    == if is_in_stock(job, portion.material, dose(job, portion))
        and has_room(job, portion, blend, above) {
          dose(job, portion)
        } else {
          0
        }

  wanted = wanted_milligrams(job, portion)
  if wanted == 0 or wanted > stock_of(job, portion.material).units { return 0 }
  for limit in job.limits {
    if not limit.subject.covers(portion.material) { continue }
    total = limit.subject.milligrams_in(blend) + limit.subject.milligrams_in(above) + wanted
    if not limit.has_room_for(total, job.batch) { return 0 }
  }

  Grams.units(Int(wanted))
}

// A gum that's left off. If there's enough of it in stock, a limit is the reason.
pub data Omission { name: Text, wanted_milligrams: i128, in_stock: Grams }

pub fn omissions(job: Job, blend: [Portion]) -> List<Omission> {
  added = weigh(job, blend)
  var omitted = List<Omission>()
  for at, portion in job.target.original {
    wanted = wanted_milligrams(job, portion)
    if wanted == 0 or added[at].weight > 0 { continue }
    omitted.push(Omission {
      name: portion.material.name,
      wanted_milligrams: wanted,
      in_stock: stock_of(job, portion.material),
    })
  }

  omitted
}

// The result may be more than any jar holds.
fn wanted_milligrams(job: Job, portion: Portion) -> i128 {
  claim result == dose(job, portion) and result >= 0 and result % job.step.units == 0

  if not portion.material.is_gum() or job.excluded.has(portion.material.name) { return 0 }
  divisor = parts_without_gums(job.target.original) * job.step.units
  steps = i128(job.batch.units).mul_div(portion.weight.units, divisor, :half_up)
    else panic("an old recipe with a flux isn't all gum")
  prove steps == (2 * job.batch.units * portion.weight.units + divisor) / (2 * divisor)
  steps * job.step.units
}

fn parts_without_gums(recipe: [Portion]) -> i128 {
  claim result == glaze_parts(recipe) and result >= 0

  recipe.sum(portion => if portion.material.is_gum() { 0 } else { i128(portion.weight.units) })
}

fn stock_of(job: Job, material: Material) -> Grams {
  job.stock.first_where(jar => jar.material.name == material.name)?.weight else 0
}
