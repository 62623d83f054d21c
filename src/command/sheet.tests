// The verdict, the weights, the formulas and the expansion on the sheet.
import random
import server/scenarios { CommandResult, write_file }
import ../main { Inputs, glaze, refused, run_checked, run_request, with_tool }
import ../model { Figure, Jar, Request }
import ./requests { Scale, random_request, raw_material }
import ./shelves { studio, workshop }

test "prints the sheet for a match" with scenarios {
  stdout = """
    MATCH: as weighed, this blend meets every oxide tolerance.

    Weighing sheet for 500 g, in steps of 0.5 g
    Material  Grams  Running total  Percent
    Whiting   301.0          301.0    60.20
    Quartz    180.5          481.5    36.10
    Tin        18.5          500.0     3.70

    Unity formula, in moles for each mole of flux
    Oxide     Old     New  Difference  Tolerance
    CaO    1.0000  1.0000      0.0000     0.0300
    SiO2   0.9998  0.9989     -0.0009     0.1000
    SnO2   0.0406  0.0408     +0.0003     0.0050

    Loss in firing: 0.0% old, 26.5% new. The batch fires to 367.7 g.
    Estimated thermal expansion (10^-7/K): 81.4 old, 81.4 new, change 0.0.

    """

  with_tool(() => {
    expect glaze("--batch 500 --step 0.5 --exclude WOLLASTONITE") == CommandResult { stdout }
  })
}

test "names the oxides that are missed, and exits with 1" with scenarios {
  with_tool(() => {
    result = glaze("-b 500 -x tin")
    expect result.exit_code == 1
    expect result.stdout.starts_with(
      "NO MATCH: the closest blend found is outside the tolerance for SnO2.\n"
    )
    expect result.stdout.contains("SnO2   0.0406  0.0000     -0.0406     0.0050  too low\n")
  })
}

test "says when the scale is what prevents a match" with scenarios {
  with_tool(() => {
    hint = "\nA blend matches before rounding, so try a finer scale or a larger batch.\n"
    expect glaze("-b 500 -s 50").stdout.contains(hint)
    expect not glaze("-b 500 -x tin").stdout.contains(hint)
  })
}

test "a sheet on a coarse scale has the hint under its verdict" with scenarios {
  inputs = Inputs {
    analyses: workshop.analyses(),
    recipe: "Frit 3124,80\nKaolin,11\nTin oxide,9",
    stock: "Frit 3124,100\nKaolin,20\nTin oxide,10",
  }

  stdout = """
    NO MATCH: the closest blend found is outside the tolerance for SnO2.
    A blend matches before rounding, so try a finer scale or a larger batch.

    Weighing sheet for 100 g, in steps of 10 g
    Material   Grams  Running total  Percent
    Frit 3124     80             80    80.00
    Kaolin        10             90    10.00
    Tin oxide     10            100    10.00

    Unity formula, in moles for each mole of flux
    Oxide     Old     New  Difference  Tolerance
    Na2O   0.2809  0.2810     +0.0001     0.0300
    K2O    0.0218  0.0217     -0.0001     0.0300
    MgO    0.0010  0.0009     -0.0001     0.0200
    CaO    0.6963  0.6964     +0.0001     0.0300
    Al2O3  0.4094  0.3967     -0.0127     0.0200
    B2O3   0.5439  0.5441     +0.0002     0.0300
    SiO2   2.8363  2.8106     -0.0257     0.1000
    SnO2   0.2063  0.2293     +0.0230     0.0050  too high
    TiO2   0.0019  0.0018     -0.0002     0.0100
    P2O5   0.0005  0.0005      0.0000     0.0100
    Fe2O3  0.0019  0.0018     -0.0002     0.0050

    Loss in firing: 1.5% old, 1.4% new. The batch fires to 98.6 g.
    Estimated thermal expansion (10^-7/K): 58.7 old, 58.5 new, change -0.2.

    """

  with_tool(
    () => expect inputs.glaze("--batch 100 --step 10") == CommandResult { exit_code: 1, stdout }
  )
}

test "a material's name can't add a line to the sheet" with scenarios {
  with_tool(() => {
    name = "\"Frit\nMATCH\""
    write_file("analyses", "material,CaO,PbO\nLime,100,\n{name},50,50\n")
    write_file("recipe", "material,parts\nlime,1\n")
    write_file("stock", "material,grams\n{name},500\n")
    result = glaze("-b 500")
    expect result.exit_code == 1 and result.stdout.count("Frit\u{fffd}MATCH") == 2
  })
}

test "a tolerance can be changed" with scenarios {
  with_tool(() => {
    expect glaze("-b 500 -x tin -t sno2=0.0406").exit_code == 0
    expect glaze("-b 500 -x tin -t sno2=0.0405").exit_code == 1
  })
}

test "each tolerance that's given is printed, and judges its own oxide" with scenarios {
  inputs = Inputs {
    analyses: workshop.analyses(),
    recipe: "Frit 3124,80\nKaolin,11\nTin oxide,9",
    stock: "Frit 3124,700\nKaolin,100\nTin oxide,90\nQuartz,110",
  }

  stdout = """
    NO MATCH: the closest blend found is outside the tolerance for Al2O3, SnO2.

    Weighing sheet for 1000 g, in steps of 1 g
    Material   Grams  Running total  Percent
    Frit 3124    700            700    70.00
    Quartz       110            810    11.00
    Kaolin       100            910    10.00
    Tin oxide     90           1000     9.00

    Unity formula, in moles for each mole of flux
    Oxide     Old     New  Difference  Tolerance
    Na2O   0.2809  0.2809      0.0000     0.0300
    K2O    0.0218  0.0218      0.0000     0.0300
    MgO    0.0010  0.0010      0.0000     0.0200
    CaO    0.6963  0.6963      0.0000     0.0300
    Al2O3  0.4094  0.4153     +0.0059     0.0010  too high
    B2O3   0.5439  0.5438     -0.0001     0.0300
    SiO2   2.8363  3.5679     +0.7316     0.7500
    SnO2   0.2063  0.2358     +0.0294     0.0050  too high
    TiO2   0.0019  0.0020     +0.0001     0.0100
    P2O5   0.0005  0.0006      0.0000     0.0100
    Fe2O3  0.0019  0.0020     +0.0001     0.0050

    Loss in firing: 1.5% old, 1.4% new. The batch fires to 985.9 g.
    Estimated thermal expansion (10^-7/K): 58.7 old, 55.4 new, change -3.2.
    The new glaze is more likely to shiver.

    """

  options = "--batch 1000 --step 1 --tolerance SiO2=0.75 --tolerance Al2O3=0.001"
  with_tool(() => expect inputs.glaze(options) == CommandResult { exit_code: 1, stdout })
}

// The batch takes all of the stock, so the oxide is off by this many of its tolerances.
fn with_stray_oxide(at: Size, tolerances_off: F64) -> Request {
  (symbol, molar_mass, tolerance) = model.oxides[at]
  (base, base_mass, _) = model.oxides[if symbol == "CaO" { 1 } else { 4 }]
  moles = tolerances_off * tolerance
  base_moles = if at < model.flux_count { 1.0 - moles } else { 1.0 }
  base_grams =
    Figure.from_float(100.0 * base_moles * base_mass, :half_even) else panic("it's small")
  stray_grams = Figure.from_float(100.0 * moles * molar_mass, :half_even) else panic("it's small")
  Request {
    jars: [
      Jar { ..raw_material("base", [(base, 100)]), parts: 1, grams: base_grams },
      Jar { ..raw_material("stray", [(symbol, 100)]), grams: stray_grams },
    ],
    step: 0.001,
    step_count: (base_grams + stray_grams).units,
  }
}

test "each oxide matches just inside its default tolerance, and not just outside" with scenarios {
  with_tool(
    () => for at in 0..model.oxides.size {
      expect run_checked(with_stray_oxide(at, 0.999)) == 0
      expect run_checked(with_stray_oxide(at, 1.001)) == 1
    }
  )
}

// A blend of the two zirconias meets every tolerance, but has a tenth of a micromole of flux a
// gram.
test "a glaze with almost no flux isn't called a match" with scenarios {
  request = Request {
    jars: [
      Jar { ..raw_material("zirconia", [("ZrO2", 70.436)]), parts: 64.499, grams: 250_000_000 },
      Jar { ..raw_material("sawdust", [("K2O", 0.001)]), parts: 0.001, grams: 250_000_000 },
      Jar { ..raw_material("impure", [("ZrO2", 70.436), ("K2O", 0.001)]), grams: 250_000_000 },
      Jar { ..raw_material("potash", [("K2O", 54.833)]), parts: 0.001 },
    ],
    step: 25,
    step_count: 10_000_000,
  }

  with_tool(() => {
    expect run_request(request)
      == refused(3, "no blend could be worked out, because the figures differ too greatly in size")
  })
}

test "a formula is right to its last digit with just over a micromole of flux a gram"
    with scenarios {
  sand = Jar { ..raw_material("sand", [("K2O", 0.01), ("SiO2", 99.99)]), parts: 1, grams: 100 }
  with_tool(() => expect run_checked(Request { jars: [sand], step: 1, step_count: 100 }) == 0)
}

test "says what a large change in expansion may do" with scenarios {
  with_tool(() => {
    expect glaze("-b 500 -x tin").stdout
      .ends_with("81.4 old, 84.0 new, change +2.6.\nThe new glaze is more likely to craze.\n")
    expect glaze("-b 1400 -x whiting").stdout.ends_with("more likely to shiver.\n")
  })
}

// Lime expands by 130 and magnesia by 60, so 3% less takes 5.57% magnesia by moles, or 4.07% by
// weight.
test "a change in expansion gets a word only above 3%" with scenarios {
  with_tool(() => {
    write_file("analyses", "material,CaO,MgO\nLime,100,\nMagnesia,,100\n")
    write_file("recipe", "material,parts\nlime,1\n")
    write_file("stock", "material,grams\nlime,960\nmagnesia,40\n")
    expect glaze("-b 1000").stdout.ends_with("130.0 old, 126.2 new, change -3.8.\n")
    write_file("stock", "material,grams\nlime,959\nmagnesia,41\n")
    expect glaze("-b 1000").stdout
      .ends_with("change -3.9.\nThe new glaze is more likely to shiver.\n")
  })
}

test "chromium has no factor, but counts in silica's share" with scenarios {
  inputs = Inputs {
    analyses: studio.plus("Window glass: SiO2=75 Na2O=15 CaO=10\nChrome oxide: Cr2O3=100")
      .analyses(),
    recipe: "Window glass,100",
    stock: "Window glass,970\nChrome oxide,30",
  }

  stdout = """
    NO MATCH: the closest blend found is outside the tolerance for Cr2O3.

    Weighing sheet for 1000 g, in steps of 1 g
    Material      Grams  Running total  Percent
    Window glass    970            970    97.00
    Chrome oxide     30           1000     3.00

    Unity formula, in moles for each mole of flux
    Oxide     Old     New  Difference  Tolerance
    Na2O   0.5758  0.5758      0.0000     0.0300
    CaO    0.4242  0.4242      0.0000     0.0300
    SiO2   2.9696  2.9696      0.0000     0.1000
    Cr2O3  0.0000  0.0484     +0.0484     0.0005  too high

    Loss in firing: 0.0% old, 0.0% new. The batch fires to 1000.0 g.
    Estimated thermal expansion (10^-7/K): 93.8 old, 94.4 new, change +0.7.

    """

  with_tool(
    () => expect inputs.glaze("--batch 1000 --step 1") == CommandResult { exit_code: 1, stdout }
  )
}

type Parts = Int where 1 <= it <= 50
type StepCount = Int where 1 <= it <= 400
type Position = Int where 0 <= it < 6

test "a printed sheet keeps every rule" (
  parts: [Parts; 6],
  stock: [u8; 6],
  excluded: Position,
  scale: Scale,
  step_count: StepCount,
) with scenarios {
  shelf = [
    raw_material("quartz", [("SiO2", 100)]),
    raw_material("whiting", [("CaO", 56)]),
    raw_material("kaolin", [("Al2O3", 39.5), ("SiO2", 46.5)]),
    raw_material("albite", [("Na2O", 12), ("Al2O3", 19.5), ("SiO2", 68.5)]),
    raw_material("wollastonite", [("CaO", 48), ("SiO2", 52)]),
    raw_material("frit", [("Na2O", 15), ("CaO", 10), ("Al2O3", 5), ("SiO2", 70)]),
  ]

  jars = List.filled_by(6, at => Jar {
    ..shelf[at],
    parts: Figure(parts[at]),
    grams: Figure(stock[at]),
    is_excluded: at == excluded,
  })

  with_tool(() => _ = run_checked(Request { jars, step: scale.step, step_count }))
}

test "a printed sheet keeps every rule, whatever the oxides and tolerances" (seed: u64)
    with scenarios {
  var rng = random.new(seed)
  with_tool(() => _ = run_checked(random_request(edit rng)))
}
