import ./chemistry { Grams, Material, Percent, unity }
import ./samples { Sample, recipe }

fn target(take original: List<Portion>) -> Target {
  Target { original, tolerances: default_tolerances() }
}

// With these two materials, the formula's SiO2 is exactly a thousandth of the silica's weight.
fn lime_and_silica(silica: Grams) -> List<Portion> {
  [
    Portion { material: hundredth_of_a_mole(:calcium), weight: 1000 },
    Portion { material: hundredth_of_a_mole(:silicon), weight: silica },
  ]
}

// A gram of it leaves exactly a hundredth of a mole.
fn hundredth_of_a_mole(oxide: Oxide) -> Material {
  Material(
    oxide.symbol,
    samples.analysis([(oxide, 100)], Percent.units(100_000 - oxide.molar_mass.units)),
  )
}

test "the edge of a tolerance is inside it, and a milligram more is outside" {
  glaze = target(lime_and_silica(3000))
  expect glaze.misses(lime_and_silica(each(2900, 3000, 3100))) == []
  expect glaze.misses(lime_and_silica(each(2899.999, 3100.001))) == [:silicon]
}

test "an oxide that the old glaze lacks is judged too" {
  glaze = target(recipe([(:wollastonite, 100)]))
  expect glaze.misses(recipe([(:wollastonite, 100), (:tin_oxide, 1)])) == [:tin]
}

test "the size of the batch doesn't matter" {
  glaze = target(recipe([(:wollastonite, 0.001)]))
  expect glaze.misses(recipe([(:whiting, 1_000_000_000), (:quartz, 600_000_000)])) == []
}

test "a blend with no flux matches nothing" {
  expect target(recipe([(:quartz, 1)])).misses(recipe([(:quartz, 1)])).size == oxide_count
}

test "agrees with the unity formulas" (first: [(Sample, Grams)], second: [(Sample, Grams)]) {
  original = recipe(first)
  blend = recipe(second)
  if flux_amount(original) == 0 or flux_amount(blend) == 0 { return }
  for oxide in Oxide.all {
    excess = (unity(blend, oxide) - unity(original, oxide)).abs() - F64(oxide.default_tolerance)
    if excess.abs() > 1e-3 {
      expect target(original).accepts(blend, oxide) == (excess < 0.0)
    }
  }
}
