import ./chemistry { Grams, Material, Percent }
import ./samples { analysis, is_near }

fn glass(percents: [(Oxide, Percent)]) -> F64 {
  estimate([Portion { material: Material("glass", analysis(percents)), weight: 1 }])
}

test "comes close to the measured expansion of well-known glasses" {
  fused_silica = glass([(:silicon, 99.999), (:sodium, 0.001)])
  laboratory = glass([(:silicon, 80.6), (:boron, 13), (:sodium, 4), (:aluminum, 2.3)])
  window =
    glass([(:silicon, 72.6), (:sodium, 13.9), (:calcium, 8.4), (:magnesium, 3.9), (:aluminum, 1.1)])
  expect is_near(fused_silica, 5.5, 1.0)
  expect is_near(laboratory, 33.0, 2.0)
  expect is_near(window, 90.0, 4.0)
}

// Half of the moles are CaO, at 130, and half are SiO2, at 38.
expect is_near(estimate(samples.recipe([(:wollastonite, 1)])), 84.0, 0.01)

test "soda in place of lime expands more" {
  expect glass([(:silicon, 70), (:sodium, 20), (:calcium, 10)])
    > glass([(:silicon, 70), (:sodium, 10), (:calcium, 20)])
}

test "every glaze has an estimate within the range of the factors" (figures: chemistry.Analysis) {
  material = Material("any", figures)
  if material.flux_yield() == 0 { return }
  expect -60.01 <= estimate([Portion { material, weight: 1 }]) <= 465.01
}

fn of_moles(moles: [(Oxide, Int)]) -> F64 {
  estimate(moles.map(((oxide, count)) => Portion {
    material: Material(oxide.symbol, analysis([(oxide, 100)])),
    weight: Grams.units(oxide.molar_mass.units * count),
  }))
}

// This catches a slip in a later edit. It doesn't replace a check against a printed table.
test "each fixed factor counts for its share of the moles" {
  factors: List<(Text, F64)> = [
    ("Li2O", 270.0),
    ("Na2O", 395.0),
    ("K2O", 465.0),
    ("MgO", 60.0),
    ("CaO", 130.0),
    ("SrO", 160.0),
    ("BaO", 200.0),
    ("ZnO", 50.0),
    ("PbO", 130.0),
    ("Al2O3", -30.0),
    ("SnO2", -45.0),
    ("ZrO2", -60.0),
    ("P2O5", 140.0),
    ("Fe2O3", 55.0),
    ("MnO", 105.0),
    ("Sb2O3", 75.0),
    ("CuO", 30.0),
    ("NiO", 50.0),
    ("CoO", 50.0),
  ]

  for (symbol, expected) in factors {
    oxide = Oxide.from_symbol(symbol) else panic("it's an oxide")
    expect is_near(of_moles([(:calcium, 3), (oxide, 1)]), (3.0 * 130.0 + expected) / 4.0)
  }
}

test "chromium is left out" {
  expect is_near(of_moles([(:calcium, 1), (:chromium, 1)]), 130.0)
}

test "the factors of silica and titania fall as the silica rises" {
  expect is_near(of_moles([(:calcium, 1), (:titanium, 1)]), (130.0 + 30.0) / 2.0)
  expect is_near(
    of_moles([(:calcium, 1), (:titanium, 1), (:silicon, 3)]),
    (130.0 + 15.0 + 3.0 * 38.0) / 5.0,
  )
  expect is_near(
    of_moles([(:calcium, 1), (:titanium, 1), (:silicon, 18)]),
    (130.0 - 15.0 + 18.0 * 15.0) / 20.0,
  )
}

test "boron's factor follows the oxygen that each flux gives it" {
  (flux, oxygen) = each(
    (Oxide.sodium, 1.0),
    (Oxide.potassium, 1.0),
    (Oxide.barium, 1.0),
    (Oxide.calcium, 0.7),
    (Oxide.strontium, 0.7),
    (Oxide.lead, 0.7),
    (Oxide.lithium, 0.3),
    (Oxide.magnesium, 0.3),
    (Oxide.zinc, 0.3),
  )

  expect is_near(of_moles([(flux, 1), (:boron, 1)]), (of_moles([(flux, 1)]) - 12.5 * oxygen) / 2.0)
}

test "alumina takes oxygen from boron, whose factor stays from -50 to 0" {
  expect is_near(of_moles([(:sodium, 2), (:aluminum, 1), (:boron, 1)]), (790.0 - 30.0 - 12.5) / 4.0)
  expect is_near(of_moles([(:sodium, 1), (:aluminum, 2), (:boron, 1)]), (395.0 - 60.0) / 4.0)
  expect is_near(of_moles([(:sodium, 5), (:boron, 1)]), (1975.0 - 50.0) / 6.0)
}
