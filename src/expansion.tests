import ./chemistry { Material, Percent }
import ./samples { analysis, is_near }

fn glass(percents: [(Oxide, Percent)]) -> F64 {
  estimate([Portion { material: Material("glass", analysis(percents)), weight: 1 }])
}

test "comes close to the measured expansion of well-known glasses" {
  fused_silica = glass([(:silicon, 99.999), (:sodium, 0.001)])
  laboratory = glass([(:silicon, 80.6), (:boron, 13), (:sodium, 4), (:aluminum, 2.3)])
  window =
    glass([(:silicon, 72.6), (:sodium, 13.9), (:calcium, 8.4), (:magnesium, 3.9), (:aluminum, 1.1)])
  expect is_near(fused_silica, 5.5, 1.0)
  expect is_near(laboratory, 33.0, 2.0)
  expect is_near(window, 90.0, 4.0)
}

// Half of the moles are CaO, at 130, and half are SiO2, at 38.
expect is_near(estimate(samples.recipe([(:wollastonite, 1)])), 84.0, 0.01)

test "soda in place of lime expands more" {
  expect glass([(:silicon, 70), (:sodium, 20), (:calcium, 10)])
    > glass([(:silicon, 70), (:sodium, 10), (:calcium, 20)])
}

test "every glaze has an estimate within the range of the factors" (figures: chemistry.Analysis) {
  material = Material("any", figures)
  if material.flux_yield() == 0 { return }
  expect -60.01 <= estimate([Portion { material, weight: 1 }]) <= 465.01
}
