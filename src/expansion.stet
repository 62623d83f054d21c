// Estimates thermal expansion by Appen's method: each oxide has a factor, and a glass expands by
// the average of its moles' factors. The unit is 10^-7 per kelvin, between 20 and 400 °C.
import ./chemistry { Portion, unity }
import ./oxides { Oxide }

// The recipe has to have a flux.
pub fn estimate(recipe: [Portion]) -> F64 {
  var weighted = 0.0, moles = 0.0
  for oxide in Oxide.all {
    weighted += unity(recipe, oxide) * (factor(oxide, recipe) else continue)
    moles += unity(recipe, oxide)
  }

  weighted / moles
}

// A change of more than this percentage may make the glaze craze or shiver.
const notable_change = 3.0

pub fn is_about_the_same(before: F64, after: F64) -> Bool {
  (after - before).abs() <= before.abs() * notable_change / 100.0
}

// Three factors depend on the rest of the glass, within set ranges. Chromium has none.
fn factor(oxide: Oxide, recipe: [Portion]) -> F64? {
  match oxide {
    :silicon => 38.0 - max(silica_percent(recipe) - 67.0, 0.0)
    :titanium => 30.0 - 1.5 * (silica_percent(recipe).clamp(50.0, 80.0) - 50.0)
    :boron => boron_factor(recipe)
    :lithium => 270.0
    :sodium => 395.0
    :potassium => 465.0
    :magnesium => 60.0
    :calcium => 130.0
    :strontium => 160.0
    :barium => 200.0
    :zinc => 50.0
    :lead => 130.0
    :aluminum => -30.0
    :tin => -45.0
    :zirconium => -60.0
    :phosphorus => 140.0
    :iron => 55.0
    :manganese => 105.0
    :antimony => 75.0
    :copper => 30.0
    :nickel => 50.0
    :cobalt => 50.0
    :chromium => none
  }
}

fn silica_percent(recipe: [Portion]) -> F64 {
  100.0 * unity(recipe, :silicon) / Oxide.all.sum(oxide => unity(recipe, oxide))
}

// Boron stiffens a glass as far as the fluxes give it oxygen, after alumina has taken its share.
fn boron_factor(recipe: [Portion]) -> F64 {
  boron = unity(recipe, :boron)
  if boron == 0.0 { return 0.0 }
  oxygen = Oxide.all.sum(oxide => oxygen_given(oxide) * unity(recipe, oxide))
  -12.5 * (oxygen / boron).clamp(0.0, 4.0)
}

table oxygen_given(oxide: Oxide) -> F64 {
  :sodium or :potassium or :barium => 1.0
  :calcium or :strontium or :lead  => 0.7
  :lithium or :magnesium or :zinc  => 0.3
  :aluminum                        => -1.0
  else                             => 0.0
}
