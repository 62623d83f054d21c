part of chemistry

// Rounding puts each oxide off by less than half of its molar mass, and none is above 300 g.
proof fn first_oxides_weigh_their_share(
  analysis: Analysis,
  yields: [Attomoles; oxide_count],
  count: Int,
) {
  require 0 <= count <= oxide_count
  require every oxide in Oxide.all { analysis.leaves(oxide, yields[Int(oxide)]) }

  spec total = analysis.percents.sum(percent => percent.units)
  spec left = attomoles_per_mole / 100 * (100_000 - analysis.loss.units)
  spec weight = Oxide.all[..count].sum(oxide => yields[Int(oxide)] * oxide.molar_mass.units)
  spec share = analysis.percents[..count].sum(percent => percent.units)
  claim (weight * total - share * left).abs() <= count * 300_000 * total

  if count > 0 {
    first_oxides_weigh_their_share(analysis, yields, count - 1)
    oxide = Oxide.all[count - 1]
    part = yields[count - 1] * oxide.molar_mass.units
    prove Int(oxide) == count - 1 and analysis.leaves(oxide, yields[count - 1])
    prove (part * total - analysis.percents[count - 1].units * left).abs() <= 300_000 * total by {
      cases oxide
    }

    prove weight
      == Oxide.all[..count - 1].sum(each => yields[Int(each)] * each.molar_mass.units) + part
    prove share
      == analysis.percents[..count - 1].sum(percent => percent.units)
        + analysis.percents[count - 1].units
  }
}
