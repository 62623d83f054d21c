// Decides which materials of a blend get a caution about lead or barium, and why.
import big { Integer }
import ./chemistry { Material, Percent, Portion, amount_of, formula_decimals, oxide_in, unity }
import ./oxides { Oxide }

// Why a source of a poison gets a caution. It gets only the first of these that applies.
pub type Reason = lacked_before | more_in_formula | more_by_weight | new_source

// `at` is the position of the material that brings the oxide in.
pub data Caution { oxide: Oxide, at: Int, reason: Reason }

spec fn needs_caution(oxide: Oxide, original: [Portion], portions: [Portion], at: Int) -> Bool {
  material = portions[at].material
  has_more = oxide_in(original, oxide) == 0
    or shows_more(oxide, original, portions)
    or rises_by_weight(oxide, original, portions)
  is_new = every portion in original {
    portion.weight == 0 or portion.material.name != material.name
  }

  (has_more and oxide_in([portions[at]], oxide) > 0)
    or (is_new and portions[at].weight > 0 and material.analysis.percents[Int(oxide)] >= 1)
}

// A poison is worth knowing about even in an amount that's within its tolerance.
pub fn for_blend(original: [Portion], portions: [Portion]) -> List<Caution> {
  claim every oxide in Oxide.all {
    every at in 0..portions.size {
      (any caution in result { caution.oxide == oxide and caution.at == at })
        == ((oxide is :lead | :barium) and needs_caution(oxide, original, portions, at))
    }
  }

  for_poison(:lead, original, portions) + for_poison(:barium, original, portions)
}

// A material that's new to the glaze gets a caution if it lists this much of a poison, since it may
// be far more dangerous to handle than the one that it replaces.
const notable_poison: Percent = 1

fn for_poison(oxide: Oxide, original: [Portion], portions: [Portion]) -> List<Caution> {
  claim every caution in result { caution.oxide == oxide }
  claim every at in 0..portions.size {
    (any caution in result { caution.at == at }) == needs_caution(oxide, original, portions, at)
  }

  increase = increase_in(oxide, original, portions)
  var cautions = List<Caution>()
  for at, Portion { material, weight } in portions {
    invariant every caution in cautions { caution.oxide == oxide and caution.at < at }

    if weight == 0 { continue }
    if increase is some(reason) and material.yield_of(oxide) > 0 {
      cautions.push(Caution { oxide, at, reason })
    } else if material.analysis.percents[Int(oxide)] >= notable_poison
        and not is_used(material, original) {
      cautions.push(Caution { oxide, at, reason: :new_source })
    }
  }

  cautions
}

// The reason to warn of every source of the oxide, if there is one.
fn increase_in(oxide: Oxide, original: [Portion], portions: [Portion]) -> Reason? {
  if amount_of(original, oxide) == 0 { return :lacked_before }
  if shows_more(oxide, original, portions) { return :more_in_formula }
  if rises_by_weight(oxide, original, portions) { return :more_by_weight }
  none
}

// Whether the oxide's New figure is above its Old one, as the sheet prints them.
fn shows_more(oxide: Oxide, original: [Portion], portions: [Portion]) -> Bool {
  before = unity(original, oxide)
  after = unity(portions, oxide)
  after > before and after.to_fixed(formula_decimals) != before.to_fixed(formula_decimals)
}

// Whether the oxide's share of the fired weight is over a percentage point more in the blend. It
// goes by the analyses and not the rounded moles, so that a rise of exactly a point never counts.
fn rises_by_weight(oxide: Oxide, original: [Portion], blend: [Portion]) -> Bool {
  before = fired_share(original, oxide)
  after = fired_share(blend, oxide)
  rise = after.part.mul(before.whole).sub(before.part.mul(after.whole))
  rise.mul_int(100).compare(before.whole.mul(after.whole)) > 0
}

data Ratio { part: Integer, whole: Integer }

// Each material's oxides share the weight that it has left after firing.
fn fired_share(recipe: [Portion], oxide: Oxide) -> Ratio {
  var fired: i128 = 0
  var of_oxide = Ratio { part: Integer.from_int(0), whole: Integer.from_int(1) }
  for Portion { material, weight } in recipe {
    if weight == 0 or material.is_gum() { continue }
    left = weight.units * (100_000 - material.analysis.loss.units)
    fired += left
    percent = material.analysis.percents[Int(oxide)].units
    if percent == 0 { continue }

    // This adds left * percent / total.
    total = material.analysis.oxide_total().units
    of_oxide = Ratio {
      part: of_oxide.part.mul_int(total).add(of_oxide.whole.mul_int(left).mul_int(percent)),
      whole: of_oxide.whole.mul_int(total),
    }
  }

  Ratio { part: of_oxide.part, whole: of_oxide.whole.mul(Integer.from_i128(fired)) }
}

// A material that's listed with a weight of 0 isn't used.
fn is_used(material: Material, recipe: [Portion]) -> Bool {
  recipe.any(portion => portion.weight > 0 and portion.material.name == material.name)
}
