// Turns weights of raw materials into moles of fired oxides.
import ./oxides { Oxide, oxide_count }

part proofs/chemistry

pub type Thousandths = Decimal(3)

// The limit keeps a count of milligrams exact as a float.
pub const max_grams: Thousandths = 1_000_000_000

pub type Grams = Thousandths where 0 <= it <= max_grams, "must be 0 to 1000000000"
pub type Percent = Thousandths where 0 <= it <= 100

// Amounts are whole numbers, so that recipes can be compared exactly. A gram of the lightest oxide
// is about a third of this limit.
pub type Attomoles = Int where 0 <= it <= 100_000_000_000_000_000
const attomoles_per_mole = 1_000_000_000_000_000_000

// A supplier's analysis by weight. `loss` is the loss on ignition, which burns off in the kiln.
pub data Analysis { percents: [Percent; oxide_count], loss: Percent }

// `yields` has what a gram of the raw material leaves of each oxide after firing. Only
// `Material.new` sets them.
pub type Material {
  pub name: Text,
  pub kind: Text?,
  pub readonly analysis: Analysis,
  pub readonly yields: [Attomoles; oxide_count],
}

Material is Equal

pub data Portion { material: Material, weight: Grams }

pub fn Analysis.oxide_total(self) -> Thousandths { @percents.sum(percent => Thousandths(percent)) }

pub fn Analysis.total_with_loss(self) -> Thousandths { @oxide_total() + @loss }

// Suppliers analyze either the raw material, whose oxides and loss come to about 100%, or the fired
// one, whose oxides alone do. Any other total means that a figure is missing or mistyped.
pub fn Analysis.is_complete(self) -> Bool {
  95 <= @total_with_loss() <= 105 or 95 <= @oxide_total() <= 105
}

// It's too much for a raw material. It may be of the fired one, but a slip would look the same.
pub fn Analysis.is_doubtful(self) -> Bool { @total_with_loss() > 105 }

// The oxides share the weight that's left after firing, which suits both kinds of analysis. So a
// gram leaves (percent / total) * (1 - loss / 100) / molar mass moles of an oxide, and `amount` is
// that to the nearest attomole.
pub spec fn Analysis.leaves(self, oxide: Oxide, amount: Int) -> Bool {
  percent = @percents[Int(oxide)].units
  dividend = attomoles_per_mole * percent * (100_000 - @loss.units) * 1000
  divisor = @percents.sum(each => each.units) * 100_000 * oxide.molar_mass.units
  if percent == 0 { amount == 0 } else { -divisor <= 2 * (amount * divisor - dividend) <= divisor }
}

pub fn Material.new(name: Str, analysis: Analysis, take kind: Text? = none) -> Material {
  claim result.name == name and result.analysis == analysis
  claim every oxide in Oxide.all { analysis.leaves(oxide, result.yields[Int(oxide)]) }

  // No trace of an oxide, such as lead, is ever rounded away.
  claim every oxide in Oxide.all {
    (result.yields[Int(oxide)] > 0) == (analysis.percents[Int(oxide)] > 0 and analysis.loss < 100)
  }

  total = analysis.oxide_total().units
  kept = 100_000 - analysis.loss.units
  var yields: [Attomoles; oxide_count] = [0; oxide_count]
  for oxide in Oxide.all {
    share = analysis.percents[Int(oxide)].units
    if share == 0 { continue }

    // With these units, (share / total) * (kept / 100%) / molar mass is in 10^-2 moles.
    yields[Int(oxide)] = (share * kept).mul_div(
      attomoles_per_mole / 100,
      total * oxide.molar_mass.units,
      :half_even,
    ) else panic("a gram of an oxide is less than a mole")
  }

  Material { name, kind, analysis, yields }
}

// The conversion neither loses weight nor makes any up. Turned back into grams, a material's oxides
// weigh what's left after firing, to within a millionth of a gram.
pub proof fn oxides_weigh_what_is_left(analysis: Analysis, yields: [Attomoles; oxide_count]) {
  require analysis.percents.sum(percent => percent.units) > 0
  require every oxide in Oxide.all { analysis.leaves(oxide, yields[Int(oxide)]) }

  spec gram = attomoles_per_mole * 1000
  spec weight = Oxide.all.sum(oxide => yields[Int(oxide)] * oxide.molar_mass.units)
  claim (weight - gram / 100_000 * (100_000 - analysis.loss.units)).abs() <= gram / 1_000_000

  first_oxides_weigh_their_share(analysis, yields, oxide_count)
}

pub fn Material.yield_of(self, oxide: Oxide) -> Attomoles { @yields[Int(oxide)] }

// A gum leaves no oxide after firing.
pub fn Material.is_gum(self) -> Bool { @yields.all(amount => amount == 0) }

pub fn Material.flux_yield(self) -> Int {
  Oxide.all.sum(oxide => if oxide.is_flux { @yield_of(oxide) } else { 0 })
}

// The amount of an oxide in a fired recipe, in thousandths of an attomole.
pub spec fn oxide_in(recipe: [Portion], oxide: Oxide) -> Int {
  recipe.sum(portion => portion.weight.units * portion.material.yields[Int(oxide)])
}

// The amount of all the fluxes. They're named here, so that the claims don't rest on `is_flux`.
pub spec fn flux_in(recipe: [Portion]) -> Int {
  oxide_in(recipe, :lithium)
    + oxide_in(recipe, :sodium)
    + oxide_in(recipe, :potassium)
    + oxide_in(recipe, :magnesium)
    + oxide_in(recipe, :calcium)
    + oxide_in(recipe, :strontium)
    + oxide_in(recipe, :barium)
    + oxide_in(recipe, :zinc)
    + oxide_in(recipe, :lead)
}

// In milligrams.
pub fn raw_weight(recipe: [Portion]) -> i128 {
  claim result == weight_of(recipe)

  recipe.sum(portion => i128(portion.weight.units))
}

pub fn in_grams(milligrams: i128) -> F64 { F64(milligrams) / 1000.0 }

pub fn amount_of(recipe: [Portion], oxide: Oxide) -> i128 {
  claim result == oxide_in(recipe, oxide)

  recipe.sum(portion => i128(portion.weight.units) * portion.material.yield_of(oxide))
}

pub fn flux_amount(recipe: [Portion]) -> i128 {
  claim result == flux_in(recipe) and result >= 0

  recipe.sum(portion => i128(portion.weight.units) * portion.material.flux_yield())
}

// A unity formula divides by the flux, so with very little of it, even an attomole of rounding can
// move a figure by more than its tolerance. A real glaze has thousands of times this minimum, which
// is a micromole in each gram.
pub fn has_enough_flux(recipe: [Portion]) -> Bool {
  claim result == is_fluxed(recipe)

  flux_amount(recipe) >= raw_weight(recipe) * 1_000_000_000_000
}

pub spec fn is_fluxed(recipe: [Portion]) -> Bool {
  flux_in(recipe) >= weight_of(recipe) * attomoles_per_mole / 1_000_000
}

// In milligrams.
pub spec fn weight_of(recipe: [Portion]) -> Int { recipe.sum(portion => portion.weight.units) }

// With enough flux, rounding moves no figure of a unity formula by more than a millionth, which is
// 1% of the narrowest tolerance that can be given. The unrounded amounts are `amount / scale` and
// `flux / scale`, and can be any that are within half an attomole a gram for each oxide.
pub proof fn rounding_is_harmless(
  recipe: [Portion],
  oxide: Oxide,
  amount: Int,
  flux: Int,
  scale: Int,
) {
  require scale > 0, flux_in(recipe) > 0, is_fluxed(recipe)
  require 2 * (amount - scale * oxide_in(recipe, oxide)).abs() <= scale * weight_of(recipe)
  require 2 * (flux - scale * flux_in(recipe)).abs() <= 9 * scale * weight_of(recipe)
  claim flux > 0
  claim (amount * flux_in(recipe) - oxide_in(recipe, oxide) * flux).abs() * 1_000_000
    <= flux * flux_in(recipe)

  amount_is_bounded(recipe, oxide)

  ratio_barely_moves(
    oxide_in(recipe, oxide),
    flux_in(recipe),
    weight_of(recipe),
    amount,
    flux,
    scale,
  )
}

// An oxide's figure in the unity (Seger) formula: its moles for each mole of flux.
pub fn unity(recipe: [Portion], oxide: Oxide) -> F64 {
  require flux_amount(recipe) > 0

  F64(amount_of(recipe, oxide)) / F64(flux_amount(recipe))
}

// How many decimals the figures of a unity formula are printed with.
pub const formula_decimals = 4

// The percentage of a recipe's weight that burns off. Both sums are in floats, since dividing by
// the exact `raw_weight` would change how some ties, such as 9.55%, are printed.
pub fn firing_loss(recipe: [Portion]) -> F64 {
  lost = recipe.sum(portion => F64(portion.weight) * F64(portion.material.analysis.loss))
  lost / recipe.sum(portion => F64(portion.weight))
}
