part of chemistry

// Rounding puts each oxide off by less than half of its molar mass, and none is above 300 g.
proof fn first_oxides_weigh_their_share(
  analysis: Analysis,
  yields: [Attomoles; oxide_count],
  count: Int,
) {
  require 0 <= count <= oxide_count
  require every oxide in Oxide.all { analysis.leaves(oxide, yields[Int(oxide)]) }

  spec total = analysis.percents.sum(percent => percent.units)
  spec left = attomoles_per_mole / 100 * (100_000 - analysis.loss.units)
  spec weight = Oxide.all[..count].sum(oxide => yields[Int(oxide)] * oxide.molar_mass.units)
  spec share = analysis.percents[..count].sum(percent => percent.units)
  claim (weight * total - share * left).abs() <= count * 300_000 * total

  if count > 0 {
    first_oxides_weigh_their_share(analysis, yields, count - 1)
    oxide = Oxide.all[count - 1]
    part = yields[count - 1] * oxide.molar_mass.units
    prove Int(oxide) == count - 1 and analysis.leaves(oxide, yields[count - 1])
    prove (part * total - analysis.percents[count - 1].units * left).abs() <= 300_000 * total
  }
}

proof fn ratio_barely_moves(
  rounded: Int,
  rounded_flux: Int,
  weight: Int,
  amount: Int,
  flux: Int,
  scale: Int,
) {
  require scale > 0, rounded_flux > 0, 0 <= weight * 1_000_000_000_000 <= rounded_flux
  require 0 <= rounded <= 100_000 * rounded_flux
  require 2 * (amount - scale * rounded).abs() <= scale * weight
  require 2 * (flux - scale * rounded_flux).abs() <= 9 * scale * weight
  claim flux > 0
  claim (amount * rounded_flux - rounded * flux).abs() * 1_000_000 <= flux * rounded_flux

  // The left side is error * rounded_flux - rounded * (the flux's error). The second term is the
  // larger, and comes to at most 0.45 of the right side.
  error = amount - scale * rounded
  slack = scale * weight
  prove 2 * (error * rounded_flux).abs() <= slack * rounded_flux
}

proof fn amount_is_bounded(recipe: [Portion], oxide: Oxide) {
  claim 0 <= oxide_in(recipe, oxide) <= weight_of(recipe) * (attomoles_per_mole / 10)

  if recipe.last() is some(last) { amount_is_bounded(recipe[..recipe.size - 1], oxide) }
}
