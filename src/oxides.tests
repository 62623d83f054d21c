const atomic_weights: Map<Text, F64> = Map.of_pairs([
  ("Li", 6.941),
  ("Na", 22.990),
  ("K", 39.098),
  ("Mg", 24.305),
  ("Ca", 40.078),
  ("Sr", 87.62),
  ("Ba", 137.327),
  ("Zn", 65.38),
  ("Pb", 207.2),
  ("Al", 26.982),
  ("B", 10.811),
  ("Si", 28.086),
  ("Sn", 118.710),
  ("Zr", 91.224),
  ("Ti", 47.867),
  ("P", 30.974),
  ("Fe", 55.845),
  ("Mn", 54.938),
  ("Sb", 121.760),
  ("Cu", 63.546),
  ("Ni", 58.693),
  ("Co", 58.933),
  ("Cr", 51.996),
])

test "each molar mass is the sum of its atoms" {
  oxide = each(Oxide.all)
  (metal, oxygen) = oxide.symbol.cut('O')
  metal_atoms = if metal.ends_with("2") { 2.0 } else { 1.0 }
  oxygen_atoms = oxygen?.to_float() else 1.0
  metal_weight = atomic_weights.get(metal.trim_suffix("2")) else panic("the element is listed")
  expect (F64(oxide.molar_mass) - metal_atoms * metal_weight - oxygen_atoms * 15.9994).abs() < 0.002
}

test "an oxide is found by its symbol" {
  oxide = each(Oxide.all)
  expect Oxide.from_symbol(oxide.symbol.upper_ascii()) == oxide
}

expect Oxide.from_symbol("Si02") is none

// The potter takes the fluxes and the tolerances from README.md, so these tests do too.
const readme: Str = embed "../README.md"

test "the fluxes are the ones that README.md lists" {
  (_, some(rest)) = readme.cut_text("The fluxes are") else panic("README.md lists the fluxes")
  listed = rest.cut('.').0.replace(" and ", ",").split(',').map(symbol => Text(symbol.trim()))
  expect Oxide.all.filter(oxide => oxide.is_flux).map(oxide => Text(oxide.symbol)) == listed
}

test "the default tolerances are the ones in README.md's table" {
  (_, some(rest)) =
    readme.cut_text("| Default tolerance | Oxides |\n|-|-|\n") else panic("README.md has the table")
  var listed = Map<Text, Fraction>()
  for row in rest.cut_text("\n\n").0.lines() {
    [_, figure, names, _] = row.split('|').list() else panic("a row has two cells")
    for symbol in names.split(',') {
      expect not listed.has(symbol.trim())
      listed[symbol.trim()] = Fraction.read(figure.trim()) else panic("a tolerance is a number")
    }
  }

  expect listed.size == oxide_count
  for oxide in Oxide.all { expect listed.get(oxide.symbol) == oxide.default_tolerance }
}
