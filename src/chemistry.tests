import ./samples { analysis, is_near, recipe }

test "potash feldspar is K2O, Al2O3 and 6 SiO2" {
  feldspar = recipe([(:feldspar, 7)])
  expect unity(feldspar, :potassium) == 1.0
  expect is_near(unity(feldspar, :aluminum), 1.0)
  expect is_near(unity(feldspar, :silicon), 6.0)
}

test "a mole each of whiting and quartz fires to wollastonite, and loses a mole of CO2" {
  mix = recipe([(:whiting, 100.087), (:quartz, 60.084)])
  expect is_near(F64(amount_of(mix, :calcium)), 1e21, 1e17)
  expect is_near(unity(mix, :silicon), 1.0)
  expect is_near(firing_loss(mix), 100.0 * 44.01 / 160.171, 0.01)
}

// On paper it's exactly 9.55%. This catches an edit to the arithmetic that would change a sheet.
test "a tie in the loss is printed as it always was" {
  clay = Material("clay", analysis([(:silicon, 87.3)], 12.7))
  mix = recipe([(:quartz, 6.3)]) + [Portion { material: clay, weight: 19.1 }]
  expect firing_loss(mix).to_fixed(1) == "9.5"
}

expect raw_weight(recipe([(:quartz, 1_000_000_000), (:whiting, 0.001)])) == 1_000_000_000_001

// By hand, this has 0.0719 moles of K2O, 0.1998 of CaO, 0.1106 of Al2O3 and 1.0079 of SiO2.
test "Leach's 4-3-2-1 glaze" {
  glaze = recipe([(:feldspar, 40), (:quartz, 30), (:whiting, 20), (:kaolin, 10)])
  expect is_near(unity(glaze, :potassium), 0.2645)
  expect is_near(unity(glaze, :calcium), 0.7355)
  expect is_near(unity(glaze, :aluminum), 0.4071)
  expect is_near(unity(glaze, :silicon), 3.7099)
}

test "an analysis of the fired material gives the same as one of the raw material" {
  raw = analysis([(:aluminum, 36), (:silicon, 54)], 10)
  fired = analysis([(:aluminum, 40), (:silicon, 60)], 10)
  expect raw.is_complete() and fired.is_complete()
  expect Material("clay", raw).yields == Material("clay", fired).yields
}

test "the oxides weigh what's left after firing" (figures: Analysis) {
  if figures.oxide_total() == 0 { return }
  material = Material("any", figures)
  grams = Oxide.all.sum(oxide => F64(material.yield_of(oxide)) * 1e-18 * F64(oxide.molar_mass))
  expect is_near(grams, 1.0 - F64(figures.loss) / 100.0, 1e-8)
}

expect not analysis([(:calcium, 56.03)]).is_complete()
expect not analysis([(:aluminum, 59.5), (:silicon, 46.55)], 13.95).is_complete()
expect analysis([], 100).is_complete()

fn is_accepted(oxides: Percent, loss: Percent) -> Bool {
  analysis([(:silicon, oxides), (:calcium, 10)], loss).is_complete()
}

// With the 10% of CaO, these come to just either side of 95% and 105%, first raw and then fired.
test is_accepted {
  64.999, 20 => false
  65, 20     => true
  75, 20     => true
  75.001, 20 => false
  84.999, 30 => false
  85, 30     => true
  95, 30     => true
  95.001, 30 => false
}
