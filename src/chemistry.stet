// Turns weights of raw materials into moles of fired oxides.
import ./oxides { Oxide, oxide_count }

pub type Thousandths = Decimal(3)

// The limit keeps a count of milligrams exact as a float.
pub const max_grams: Thousandths = 1_000_000_000

pub type Grams = Thousandths where 0 <= it <= max_grams, "must be 0 to 1000000000"
pub type Percent = Thousandths where 0 <= it <= 100

// Amounts are whole numbers, so that recipes can be compared exactly. A gram of the lightest oxide
// is about a third of this limit.
pub type Picomoles = Int where 0 <= it <= 100_000_000_000

// A supplier's analysis by weight. `loss` is the loss on ignition, which burns off in the kiln.
pub data Analysis { percents: [Percent; oxide_count], loss: Percent }

// `yields` has what a gram of the raw material leaves of each oxide after firing.
pub data Material { name: Text, yields: [Picomoles; oxide_count], loss: Percent }

pub data Portion { material: Material, weight: Grams }

pub fn Analysis.oxide_total(self) -> Thousandths { @percents.sum(percent => Thousandths(percent)) }

// Suppliers analyze either the raw material, whose oxides and loss come to about 100%, or the fired
// one, whose oxides alone do. Any other total means that a figure is missing or mistyped.
pub fn Analysis.is_complete(self) -> Bool {
  total = @oxide_total()
  95 <= total + @loss <= 105 or 95 <= total <= 105
}

// The oxides share the weight that's left after firing, which suits both kinds of analysis.
pub fn Material.new(name: Str, analysis: Analysis) -> Material {
  total = analysis.oxide_total().units
  kept = 100_000 - analysis.loss.units
  var yields: [Picomoles; oxide_count] = [0; oxide_count]
  for oxide in Oxide.all {
    share = analysis.percents[Int(oxide)].units
    if share == 0 { continue }

    // With these units, (share / total) * (kept / 100%) / molar mass is in 10^-2 moles.
    yields[Int(oxide)] = (share * kept).mul_div(
      10_000_000_000,
      total * oxide.molar_mass.units,
      :half_even,
    ) else panic("a gram of an oxide is less than a mole")
  }

  Material { name, yields, loss: analysis.loss }
}

pub fn Material.yield_of(self, oxide: Oxide) -> Picomoles { @yields[Int(oxide)] }

pub fn Material.flux_yield(self) -> Int {
  Oxide.all.sum(oxide => if oxide.is_flux { @yield_of(oxide) } else { 0 })
}

// The amount of an oxide in a fired recipe, in femtomoles.
pub fn amount_of(recipe: [Portion], oxide: Oxide) -> i128 {
  recipe.sum(portion => i128(portion.weight.units) * portion.material.yield_of(oxide))
}

// The amount of all the fluxes in a fired recipe, in femtomoles.
pub fn flux_amount(recipe: [Portion]) -> i128 {
  recipe.sum(portion => i128(portion.weight.units) * portion.material.flux_yield())
}

// An oxide's figure in the unity (Seger) formula: its moles for each mole of flux.
pub fn unity(recipe: [Portion], oxide: Oxide) -> F64 {
  require flux_amount(recipe) > 0

  F64(amount_of(recipe, oxide)) / F64(flux_amount(recipe))
}

// The percentage of a recipe's weight that burns off.
pub fn firing_loss(recipe: [Portion]) -> F64 {
  lost = recipe.sum(portion => F64(portion.weight) * F64(portion.material.loss))
  lost / recipe.sum(portion => F64(portion.weight))
}
