// Carries the old recipe's gums over to the new glaze, on top of the batch.
import ./chemistry { Grams, Material, Portion }
import ./substitution { Job }

// Returns a weight for each material of the old recipe, in the same order, which is 0 unless it's
// added. A gum gets its full weight or none, since a row with less would look like the right dose.
pub fn weigh(job: Job, blend: [Portion]) -> List<Portion> {
  var added = List<Portion>()
  for portion in job.target.original {
    material = portion.material
    wanted = wanted_milligrams(job, portion)
    is_added = 0 < wanted <= stock_of(job, material).units and job.limits.all(limit => {
      not limit.subject.covers(material)
        or limit.has_room_for(
          limit.subject.milligrams_in(blend) + limit.subject.milligrams_in(added) + wanted,
          job.batch,
        )
    })

    added.push(Portion { material, weight: if is_added { Grams.units(Int(wanted)) } else { 0 } })
  }

  added
}

// A gum that's left off. If there's enough of it in stock, a limit is the reason.
pub data Omission { name: Text, wanted_milligrams: i128, in_stock: Grams }

pub fn omissions(job: Job, blend: [Portion]) -> List<Omission> {
  added = weigh(job, blend)
  var omitted = List<Omission>()
  for at, portion in job.target.original {
    wanted = wanted_milligrams(job, portion)
    if wanted == 0 or added[at].weight > 0 { continue }
    omitted.push(Omission {
      name: portion.material.name,
      wanted_milligrams: wanted,
      in_stock: stock_of(job, portion.material),
    })
  }

  omitted
}

// What a material of the old recipe comes to as an addition, which may be more than any jar holds.
// It's 0 unless that's a gum that isn't excluded.
fn wanted_milligrams(job: Job, portion: Portion) -> i128 {
  if not portion.material.is_gum() or job.excluded.has(portion.material.name) { return 0 }
  glaze_parts = job.target.original.sum(other => if other.material.is_gum() {
    0
  } else {
    i128(other.weight.units)
  })

  steps = i128(job.batch.units)
      .mul_div(portion.weight.units, glaze_parts * job.step.units, :half_up)
    else panic("an old recipe with a flux isn't all gum")
  steps * job.step.units
}

fn stock_of(job: Job, material: Material) -> Grams {
  job.stock.first_where(jar => jar.material.name == material.name)?.weight else 0
}
