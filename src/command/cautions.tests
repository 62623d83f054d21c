// The cautions about lead and barium.
import random
import server/scenarios { CommandResult, write_file }
import ../main { Inputs, glaze, run_checked, with_tool }
import ../model { Figure, Jar, Request }
import ./requests { raw_material }
import ./shelves { studio, workshop }

test "warns of lead that the old glaze doesn't have, even in a match" with scenarios {
  with_tool(() => {
    write_file("analyses", "material,SiO2,CaO,PbO\nClean,52,48,\nLeaded,52,47.9,0.1\n")
    write_file("stock", "material,grams\nleaded,500\n")
    write_file("recipe", "material,parts\nclean,1\n")
    result = glaze("-b 500")
    expect result.exit_code == 0
    expect result.stdout.lines()[1]
      == "CAUTION: Leaded brings in lead (PbO), which the old glaze doesn't have."
    write_file("recipe", "material,parts\nleaded,1\n")
    expect not glaze("-b 500").stdout.contains("CAUTION")
  })
}

test "a rise too small to print gets a caution only if the old glaze has none" with scenarios {
  shelf = studio.plus("""
    Washed kaolin: SiO2=46.3 Al2O3=39.6 BaO=0.001 LOI=14.1
    China clay: SiO2=46.3 Al2O3=39.6 BaO=0.002 LOI=14.1
    Tin ash: PbO=0.01 SnO2=99.9
    """)

  inputs = Inputs {
    analyses: shelf.analyses(),
    recipe: "Frit 3124,80\nWashed kaolin,11\nTin oxide,9",
    stock: "Frit 3124,800\nChina clay,110\nTin ash,90",
  }

  stdout = """
    MATCH: as weighed, this blend meets every oxide tolerance.
    CAUTION: Tin ash brings in lead (PbO), which the old glaze doesn't have.

    Weighing sheet for 1000 g, in steps of 1 g
    Material    Grams  Running total  Percent
    Frit 3124     800            800    80.00
    China clay    110            910    11.00
    Tin ash        90           1000     9.00

    Unity formula, in moles for each mole of flux
    Oxide     Old     New  Difference  Tolerance
    Na2O   0.2819  0.2819      0.0000     0.0300
    K2O    0.0206  0.0206      0.0000     0.0300
    CaO    0.6974  0.6974      0.0000     0.0300
    BaO    0.0000  0.0000      0.0000     0.0050
    PbO    0.0000  0.0000      0.0000     0.0050
    Al2O3  0.4174  0.4174      0.0000     0.0200
    B2O3   0.5458  0.5458      0.0000     0.0300
    SiO2   2.8468  2.8468     -0.0001     0.1000
    SnO2   0.2071  0.2070      0.0000     0.0050

    Loss in firing: 1.6% old, 1.6% new. The batch fires to 984.5 g.
    Estimated thermal expansion (10^-7/K): 58.5 old, 58.5 new, change 0.0.

    """

  with_tool(() => expect inputs.glaze("--batch 1000 --step 1") == CommandResult { stdout })
}

test "the least trace of a poison gets a caution" with scenarios {
  lime = Jar { ..raw_material("lime", [("CaO", 100)]), parts: 1, grams: 99 }
  percents: Map<Text, Figure> = Map.of_pairs([("CaO", 99.999), (each("PbO", "BaO"), 0.001)])
  ash = Jar { name: "ash", percents, loss: 90, grams: 1 }
  with_tool(() => expect run_checked(Request { jars: [lime, ash], step: 1, step_count: 100 }) == 0)
}

test "warns of more lead when the old glaze has a trace" with scenarios {
  shelf = workshop.plus("""
    Old frit: SiO2=55.3 Al2O3=9.9 B2O3=13.7 Na2O=6.3 K2O=0.7 CaO=14.1 PbO=0.001
    New frit: SiO2=55.1 Al2O3=9.9 B2O3=13.6 Na2O=6.3 K2O=0.7 CaO=14 PbO=0.4
    """)

  inputs = Inputs {
    analyses: shelf.analyses(),
    recipe: "Old frit,80\nKaolin,11\nTin oxide,9",
    stock: "New frit,800\nKaolin,110\nTin oxide,90",
  }

  stdout = """
    MATCH: as weighed, this blend meets every oxide tolerance.
    CAUTION: New frit brings in lead (PbO), and the new glaze has more than the old.

    Weighing sheet for 1000 g, in steps of 1 g
    Material   Grams  Running total  Percent
    New frit     800            800    80.00
    Kaolin       110            910    11.00
    Tin oxide     90           1000     9.00

    Unity formula, in moles for each mole of flux
    Oxide     Old     New  Difference  Tolerance
    Na2O   0.2809  0.2809      0.0000     0.0300
    K2O    0.0218  0.0218      0.0000     0.0300
    MgO    0.0010  0.0010      0.0000     0.0200
    CaO    0.6963  0.6914     -0.0049     0.0300
    PbO    0.0000  0.0050     +0.0049     0.0050
    Al2O3  0.4094  0.4094      0.0000     0.0200
    B2O3   0.5439  0.5399     -0.0040     0.0300
    SiO2   2.8363  2.8271     -0.0092     0.1000
    SnO2   0.2063  0.2063      0.0000     0.0050
    TiO2   0.0019  0.0019      0.0000     0.0100
    P2O5   0.0005  0.0005      0.0000     0.0100
    Fe2O3  0.0019  0.0019      0.0000     0.0050

    Loss in firing: 1.5% old, 1.5% new. The batch fires to 984.7 g.
    Estimated thermal expansion (10^-7/K): 58.7 old, 58.8 new, change +0.1.

    """

  with_tool(() => expect inputs.glaze("--batch 1000 --step 1") == CommandResult { stdout })
}

test "warns of each source of more barium in the stock's order, and not of less lead"
    with scenarios {
  inputs = Inputs {
    analyses: workshop.analyses(),
    recipe: "Lead bisilicate,30\nBarium frit,50\nPotash feldspar,12\nKaolin,8",
    stock: "Spar,120\nLead bisilicate,298\nBarium frit,502\nKaolin,80",
  }

  stdout = """
    MATCH: as weighed, this blend meets every oxide tolerance.
    CAUTION: Spar brings in barium (BaO), and the new glaze has more than the old.
    CAUTION: Barium frit brings in barium (BaO), and the new glaze has more than the old.

    Weighing sheet for 1000 g, in steps of 1 g
    Material         Grams  Running total  Percent
    Barium frit        502            502    50.20
    Lead bisilicate    298            800    29.80
    Spar               120            920    12.00
    Kaolin              80           1000     8.00

    Unity formula, in moles for each mole of flux
    Oxide     Old     New  Difference  Tolerance
    Na2O   0.1868  0.1866     -0.0002     0.0300
    K2O    0.0451  0.0489     +0.0038     0.0300
    MgO    0.0007  0.0007      0.0000     0.0200
    CaO    0.4330  0.4308     -0.0021     0.0300
    BaO    0.0337  0.0353     +0.0016     0.0050
    PbO    0.3008  0.2976     -0.0031     0.0050
    Al2O3  0.3523  0.3509     -0.0014     0.0200
    B2O3   0.3338  0.3339     +0.0001     0.0300
    SiO2   2.8010  2.7857     -0.0154     0.1000
    TiO2   0.0014  0.0014      0.0000     0.0100
    P2O5   0.0004  0.0004      0.0000     0.0100
    Fe2O3  0.0017  0.0014     -0.0003     0.0050

    Loss in firing: 1.1% old, 1.2% new. The batch fires to 988.4 g.
    Estimated thermal expansion (10^-7/K): 64.0 old, 64.5 new, change +0.4.

    """

  with_tool(() => expect inputs.glaze("--batch 1000 --step 1") == CommandResult { stdout })
}

test "warns of more lead by weight when the formula has the same" with scenarios {
  inputs = Inputs {
    analyses: studio.analyses(),
    recipe: "Lead bisilicate,55\nQuartz,45",
    stock: "Lead bisilicate,950\nQuartz,50",
  }

  stdout = """
    NO MATCH: the closest blend found is outside the tolerance for SiO2.
    CAUTION: Lead bisilicate brings in lead (PbO), and the new glaze has more by weight than the old.

    Weighing sheet for 1000 g, in steps of 1 g
    Material         Grams  Running total  Percent
    Lead bisilicate    950            950    95.00
    Quartz              50           1000     5.00

    Unity formula, in moles for each mole of flux
    Oxide     Old     New  Difference  Tolerance
    PbO    1.0000  1.0000      0.0000     0.0050
    Al2O3  0.0701  0.0675     -0.0026     0.0200
    SiO2   6.5479  2.1859     -4.3620     0.1000  too low

    Loss in firing: 0.1% old, 0.0% new. The batch fires to 999.9 g.
    Estimated thermal expansion (10^-7/K): 33.2 old, 64.7 new, change +31.6.
    The new glaze is more likely to craze.

    """

  with_tool(
    () => expect inputs.glaze("--batch 1000 --step 1") == CommandResult { exit_code: 1, stdout }
  )
}

test "a rise of exactly one point by weight gets no caution" with scenarios {
  inputs = Inputs {
    analyses: studio.plus("Soft lead frit: SiO2=50 PbO=50\nPure quartz: SiO2=100").analyses(),
    recipe: "Soft lead frit,60\nPure quartz,40",
    stock: "Soft lead frit,620\nPure quartz,380",
  }

  stdout = """
    NO MATCH: the closest blend found is outside the tolerance for SiO2.

    Weighing sheet for 1000 g, in steps of 1 g
    Material        Grams  Running total  Percent
    Soft lead frit    620            620    62.00
    Pure quartz       380           1000    38.00

    Unity formula, in moles for each mole of flux
    Oxide     Old     New  Difference  Tolerance
    PbO    1.0000  1.0000      0.0000     0.0050
    SiO2   8.6678  8.2684     -0.3994     0.1000  too low

    Loss in firing: 0.0% old, 0.0% new. The batch fires to 1000.0 g.
    Estimated thermal expansion (10^-7/K): 27.2 old, 28.1 new, change +0.9.
    The new glaze is more likely to craze.

    """

  with_tool(
    () => expect inputs.glaze("--batch 1000 --step 1") == CommandResult { exit_code: 1, stdout }
  )
}

fn silicate(name: Str, symbol: Str, percent: Figure, loss: Figure) -> Jar {
  Jar { ..raw_material(name, [(symbol, percent), ("SiO2", 100 - percent)]), loss }
}

// The poison is the only flux, so the formula can't show more of it. The gum's LOI is under 100,
// but it leaves nothing in the fired glaze.
test "a rise by weight gets a caution only if it's over a point" (seed: u64) with scenarios {
  var rng = random.new(seed)
  symbol = ["PbO", "BaO"][rng.below(2)]
  before = Figure.units(1000 + rng.below(80_000))
  dropped = Jar { ..silicate("dropped", symbol, before, Figure(rng.below(50))), parts: 1 }
  gum = Jar { name: "gum", percents: Map(), loss: 95, parts: 1 }
  with_tool(
    () => for rise in [Figure(0.999), 1, 1.001] {
      frit = Jar { ..silicate("frit", symbol, before + rise, Figure(rng.below(50))), grams: 100 }
      request = Request { jars: [dropped, gum, frit], step: 1, step_count: 100 }
      _ = run_checked(request)
      expect glaze(request.options()).stdout.contains("more by weight") == (rise > 1)
    }
  )
}

test "warns of raw lead in place of a lead frit" with scenarios {
  inputs = Inputs {
    analyses: studio.analyses(),
    recipe: "Lead bisilicate,85\nKaolin,15",
    stock: "Red lead,551\nQuartz,269\nKaolin,180",
  }

  stdout = """
    MATCH: as weighed, this blend meets every oxide tolerance.
    CAUTION: Red lead brings in lead (PbO), and the old recipe didn't use it.

    Weighing sheet for 1000 g, in steps of 1 g
    Material  Grams  Running total  Percent
    Red lead    551            551    55.10
    Quartz      269            820    26.90
    Kaolin      180           1000    18.00

    Unity formula, in moles for each mole of flux
    Oxide     Old     New  Difference  Tolerance
    Na2O   0.0010  0.0012     +0.0002     0.0300
    K2O    0.0101  0.0124     +0.0023     0.0300
    MgO    0.0044  0.0054     +0.0010     0.0200
    CaO    0.0011  0.0013     +0.0002     0.0300
    PbO    0.9834  0.9796     -0.0038     0.0050
    Al2O3  0.2837  0.2681     -0.0156     0.0200
    SiO2   2.3238  2.3910     +0.0672     0.1000
    Fe2O3  0.0026  0.0032     +0.0006     0.0050

    Loss in firing: 1.9% old, 3.7% new. The batch fires to 963.4 g.
    Estimated thermal expansion (10^-7/K): 59.1 old, 59.3 new, change +0.2.

    """

  with_tool(() => expect inputs.glaze("--batch 1000 --step 1") == CommandResult { stdout })
}

test "warns of barium that has 0 parts in the old recipe, and not of under 1%" with scenarios {
  inputs = Inputs {
    analyses: studio.analyses(),
    recipe: "Barium frit,72\nPotash feldspar,10\nKaolin,8\nQuartz,10\nBarium carbonate,0",
    stock: "Barium frit,677\nSoda frit,34\nBarium carbonate,8\nSpar,108\nKaolin,86\nQuartz,87",
  }

  stdout = """
    NO MATCH: the closest blend found is outside the tolerance for BaO, SiO2.
    CAUTION: Barium carbonate brings in barium (BaO), and the old recipe didn't use it.

    Weighing sheet for 1000 g, in steps of 1 g
    Material          Grams  Running total  Percent
    Barium frit         677            677    67.70
    Spar                108            785    10.80
    Quartz               87            872     8.70
    Kaolin               86            958     8.60
    Soda frit            34            992     3.40
    Barium carbonate      8           1000     0.80

    Unity formula, in moles for each mole of flux
    Oxide     Old     New  Difference  Tolerance
    Na2O   0.2694  0.2705     +0.0011     0.0300
    K2O    0.0504  0.0497     -0.0007     0.0300
    MgO    0.0022  0.0023     +0.0001     0.0200
    CaO    0.4221  0.4276     +0.0054     0.0300
    BaO    0.2558  0.2499     -0.0059     0.0050  too low
    Al2O3  0.3771  0.3625     -0.0145     0.0200
    B2O3   0.4507  0.4522     +0.0015     0.0300
    SiO2   3.4082  3.2653     -0.1429     0.1000  too low
    Fe2O3  0.0015  0.0013     -0.0002     0.0050

    Loss in firing: 1.1% old, 1.3% new. The batch fires to 986.7 g.
    Estimated thermal expansion (10^-7/K): 66.5 old, 67.4 new, change +1.0.

    """

  with_tool(
    () => expect inputs.glaze("--batch 1000 --step 1") == CommandResult { exit_code: 1, stdout }
  )
}

// Of each poison it has none, a trace near the last digit that's printed, or up to 20%.
fn tainted_lime(edit rng: random.Rng, name: Str) -> Jar {
  var percents = Map<Text, Figure>()
  for symbol in ["PbO", "BaO"] {
    percents[symbol] = Figure.units(rng.below([1, 60, 60, 20_000][rng.below(4)]))
  }

  percents["CaO"] = 100 - percents.values().sum()
  Jar { name, percents }
}

test "whenever the sheet shows more of a poison, it warns of every source" (seed: u64)
    with scenarios {
  var rng = random.new(seed)
  var jars: List<Jar> = [Jar { ..tainted_lime(edit rng, "dropped"), parts: 1 }]
  for at in 0..3 {
    jars.push(Jar { ..tainted_lime(edit rng, "lime{at}"), grams: 60 })
  }

  with_tool(() => _ = run_checked(Request { jars, step: 1, step_count: 100 }))
}

// Of each poison it lists none, about 1% or up to 30%. It's analyzed as fired, with any loss.
fn poisonous_frit(edit rng: random.Rng, name: Str) -> Jar {
  var percents = Map<Text, Figure>()
  for symbol in ["PbO", "BaO"] {
    percents[symbol] = Figure.units([0, 999, 1000, rng.below(30_000)][rng.below(4)])
  }

  percents["CaO"] = Figure.units(1 + rng.below([100, 30_000][rng.below(2)]))
  percents["SiO2"] = Figure.units(95_000 + rng.below(5001)) - percents.values().sum()
  Jar { name, percents, loss: Figure.units(rng.below(2) * rng.below(50_000)) }
}

// The stock is often short of what the old recipe used.
fn poisonous_request(edit rng: random.Rng) -> Request {
  var jars = List<Jar>()
  for at in 0..5 {
    jars.push(Jar {
      ..poisonous_frit(edit rng, "frit{at}"),
      parts: Figure(rng.below(2) * rng.below(100)),
      grams: Figure(rng.below(70)),
    })
  }

  Request { jars, step: 1, step_count: 100 }
}

test "a source of a poison gets the first caution that applies, and otherwise none" (seed: u64)
    with scenarios {
  var rng = random.new(seed)
  with_tool(() => for _ in 0..4 { _ = run_checked(poisonous_request(edit rng)) })
}
