// The oxides that a fired glaze is made of.

// How far an oxide may be from the old glaze's, in moles for each mole of flux.
pub type Tolerance = Fraction where it > 0, "must be above 0"
pub type Fraction = Decimal(4)

type MolarMass = Decimal(3)  // in grams

// The fluxes are the oxides that add up to 1 in a unity formula. Oxides that color a white glaze or
// make it opaque, and those that are poisonous, have the narrowest tolerances.
pub table Oxide | symbol: Str | molar_mass: MolarMass | is_flux: Bool
    | default_tolerance: Tolerance {
  lithium    | "Li2O"  | 29.881  | true  | 0.01
  sodium     | "Na2O"  | 61.979  | true  | 0.03
  potassium  | "K2O"   | 94.196  | true  | 0.03
  magnesium  | "MgO"   | 40.304  | true  | 0.02
  calcium    | "CaO"   | 56.077  | true  | 0.03
  strontium  | "SrO"   | 103.619 | true  | 0.02
  barium     | "BaO"   | 153.326 | true  | 0.005
  zinc       | "ZnO"   | 81.379  | true  | 0.02
  lead       | "PbO"   | 223.199 | true  | 0.005
  aluminum   | "Al2O3" | 101.961 | false | 0.02
  boron      | "B2O3"  | 69.620  | false | 0.03
  silicon    | "SiO2"  | 60.084  | false | 0.1
  tin        | "SnO2"  | 150.709 | false | 0.005
  zirconium  | "ZrO2"  | 123.223 | false | 0.01
  titanium   | "TiO2"  | 79.866  | false | 0.01
  phosphorus | "P2O5"  | 141.945 | false | 0.01
  iron       | "Fe2O3" | 159.688 | false | 0.005
  manganese  | "MnO"   | 70.937  | false | 0.002
  antimony   | "Sb2O3" | 291.518 | false | 0.002
  copper     | "CuO"   | 79.545  | false | 0.001
  nickel     | "NiO"   | 74.693  | false | 0.001
  cobalt     | "CoO"   | 74.933  | false | 0.0005
  chromium   | "Cr2O3" | 151.990 | false | 0.0005
}

pub const oxide_count = Oxide.all.size

// Capitals don't matter, since no two symbols differ only by them.
pub fn Oxide.from_symbol(symbol: Str) -> Oxide? {
  Oxide.all.first_where(oxide => oxide.symbol.equals_no_case_ascii(symbol))
}

pub fn symbols() -> Text { Oxide.all.map(oxide => oxide.symbol).join(", ") }
