// Kinds, `--min` and `--max`.
import random
import server/scenarios { CommandResult, write_file }
import ../main { Inputs, glaze, lime_analyses, refused, run_checked, with_tool }
import ./requests { limited_request }
import ./shelves { workshop }

// The old recipe has 10% clay, and the shortest match has none.
const clay_glaze = Inputs {
  analyses: workshop.plus("Kaolin: kind=clay\nBorax: kind=soluble").analyses(),
  recipe: "Delft frit,80\nKaolin,10\nTin oxide,10",
  stock: "Majolica frit,90\nSoft frit,60\nKaolin,500\nBorax,100\nQuartz,500\nTin oxide,50",
}

test "shows the share of each kind, which doesn't change the blend" with scenarios {
  stdout = """
    MATCH: as weighed, this blend meets every oxide tolerance.

    Weighing sheet for 100 g, in steps of 5 g
    Material       Grams  Running total  Percent
    Majolica frit     70             70    70.00
    Soft frit         15             85    15.00
    Tin oxide         10             95    10.00
    Quartz             5            100     5.00

    Shares, in percent of the raw weight
    Name       Old   New  Min  Max
    clay     10.00  0.00    -    -
    soluble   0.00  0.00    -    -

    Unity formula, in moles for each mole of flux
    Oxide     Old     New  Difference  Tolerance
    Na2O   0.3041  0.3009     -0.0033     0.0300
    K2O    0.0650  0.0642     -0.0008     0.0300
    MgO    0.0788  0.0835     +0.0047     0.0200
    CaO    0.5521  0.5514     -0.0007     0.0300
    Al2O3  0.3140  0.2964     -0.0176     0.0200
    B2O3   0.5077  0.5000     -0.0077     0.0300
    SiO2   2.7138  2.8060     +0.0921     0.1000
    SnO2   0.2172  0.2158     -0.0014     0.0050
    TiO2   0.0017  0.0000     -0.0017     0.0100
    P2O5   0.0005  0.0000     -0.0005     0.0100
    Fe2O3  0.0017  0.0000     -0.0017     0.0050

    Loss in firing: 1.4% old, 0.0% new. The batch fires to 100.0 g.
    Estimated thermal expansion (10^-7/K): 64.2 old, 63.8 new, change -0.4.

    """

  with_tool(() => expect clay_glaze.glaze("-b 100 -s 5") == CommandResult { stdout })
}

test "a column of kinds that's empty adds no table" with scenarios {
  with_tool(() => {
    before = glaze("-b 500")
    write_file("analyses", lime_analyses.replace("\n", ",\n").replace("LOI,", "LOI,kind") + ",")
    expect glaze("-b 500") == before
  })
}

test "keeps a kind's least and most" with scenarios {
  stdout = """
    MATCH: as weighed, this blend meets every oxide tolerance.

    Weighing sheet for 100 g, in steps of 5 g
    Material       Grams  Running total  Percent
    Soft frit         60             60    60.00
    Majolica frit     15             75    15.00
    Kaolin            10             85    10.00
    Tin oxide         10             95    10.00
    Quartz             5            100     5.00

    Shares, in percent of the raw weight
    Name       Old    New    Min   Max
    clay     10.00  10.00  10.00     -
    soluble   0.00   0.00      -  0.00

    Unity formula, in moles for each mole of flux
    Oxide     Old     New  Difference  Tolerance
    Na2O   0.3041  0.3025     -0.0017     0.0300
    K2O    0.0650  0.0664     +0.0014     0.0300
    MgO    0.0788  0.0790     +0.0002     0.0200
    CaO    0.5521  0.5522     +0.0001     0.0300
    Al2O3  0.3140  0.3284     +0.0144     0.0200
    B2O3   0.5077  0.5067     -0.0009     0.0300
    SiO2   2.7138  2.7005     -0.0133     0.1000
    SnO2   0.2172  0.2177     +0.0005     0.0050
    TiO2   0.0017  0.0017      0.0000     0.0100
    P2O5   0.0005  0.0005      0.0000     0.0100
    Fe2O3  0.0017  0.0017      0.0000     0.0050

    Loss in firing: 1.4% old, 1.4% new. The batch fires to 98.6 g.
    Estimated thermal expansion (10^-7/K): 64.2 old, 64.0 new, change -0.2.

    """

  with_tool(() => {
    expect clay_glaze.glaze("-b 100 -s 5 --min clay=10 --max soluble=0") == CommandResult { stdout }
  })
}

test "judges limits on whole steps, whatever the capitals of their names" with scenarios {
  inputs = Inputs {
    analyses: workshop.plus("Kaolin: kind=Clay\nBentonite: kind=clay").analyses(),
    recipe: "Frit 3124,90\nTin oxide,10",
    stock: "Frit 3124,500\nKaolin,2\nBentonite,1\nTin oxide,50",
  }

  stdout = """
    MATCH: as weighed, this blend meets every oxide tolerance.

    Weighing sheet for 200 g, in steps of 1 g
    Material   Grams  Running total  Percent
    Frit 3124    177            177    88.50
    Tin oxide     20            197    10.00
    Kaolin         2            199     1.00
    Bentonite      1            200     0.50

    Shares, in percent of the raw weight
    Name         Old    New    Min    Max
    Clay        0.00   1.50   1.10      -
    Tin oxide  10.00  10.00  10.00  10.40

    Unity formula, in moles for each mole of flux
    Oxide     Old     New  Difference  Tolerance
    Na2O   0.2819  0.2821     +0.0001     0.0300
    K2O    0.0206  0.0208     +0.0002     0.0300
    MgO    0.0000  0.0009     +0.0009     0.0200
    CaO    0.6974  0.6962     -0.0012     0.0300
    Al2O3  0.2693  0.2834     +0.0141     0.0200
    B2O3   0.5458  0.5446     -0.0012     0.0300
    SiO2   2.5529  2.5866     +0.0337     0.1000
    SnO2   0.2045  0.2075     +0.0030     0.0050
    TiO2   0.0000  0.0002     +0.0002     0.0100
    P2O5   0.0000  0.0000      0.0000     0.0100
    Fe2O3  0.0000  0.0005     +0.0005     0.0050

    Loss in firing: 0.0% old, 0.2% new. The batch fires to 199.6 g.
    Estimated thermal expansion (10^-7/K): 62.3 old, 61.8 new, change -0.5.

    """

  with_tool(() => {
    expect inputs.glaze(
      "--batch 200 --step 1 --max 'tin oxide=10.4' --min 'TIN OXIDE=10' --min CLAY=1.1"
    ) == CommandResult { stdout }
  })
}

test "says when the limits can't be kept" with scenarios {
  no_blend = "no weighable blend of the usable stock, with some flux in it, keeps"
  with_tool(() => {
    expect clay_glaze.glaze("-b 100 -s 5 --exclude Kaolin --min clay=10 --max soluble=0")
      == refused(3, "{no_blend} the limits on clay")
    expect clay_glaze.glaze("-b 100 -s 5 --min Kaolin=10 --max clay=5")
      == refused(3, "{no_blend} all of the limits at once")
  })
}

test "refuses a wrong limit" with scenarios {
  with_tool(() => {
    expect clay_glaze.glaze("-b 100 -s 5 --min caly=10")
      == refused(2, "--min: caly is neither a material nor a kind")
    expect clay_glaze.glaze("-b 100 -s 5 --min clay=15 --max Clay=10")
      == refused(2, "the --min of clay is above its --max")
    expect clay_glaze.glaze("-b 100 -s 5 --max borax=5 --max BORAX=5")
      == refused(2, "--max: Borax is given twice")
    for figure in ["", "=", "=1,5", "=0.001", "=5%", "=ten", "=-0.01", "=100.01"] {
      problem = "must be a name, = and a number from 0 to 100 with at most 2 decimals"
      expect clay_glaze.glaze("-b 100 -s 5 --min clay{figure}")
        == refused(2, "--min {problem} (see --help)")
    }
  })
}

test "a limit's name may have an equals sign" with scenarios {
  inputs = Inputs {
    analyses: "material,CaO\nCaO=100,100",
    recipe: "CaO=100,1",
    stock: "CaO=100,500",
  }

  with_tool(
    () => expect inputs.glaze("-b 500 --min cao=100=5").stdout
      .contains("\nCaO=100  100.00  100.00  5.00    -\n")
  )
}

test "a kind may share a material's name, until a limit uses it" with scenarios {
  inputs = Inputs {
    analyses: "material,CaO,kind\nLime,100,\nChalk,100,lime",
    recipe: "lime,3\nchalk,1",
    stock: "lime,500",
  }

  with_tool(() => {
    expect inputs.glaze("-b 500").stdout.contains("\nlime  25.00  0.00    -    -\n")
    expect inputs.glaze("-b 500 --max LIME=100")
      == refused(2, "--max: LIME is both a material and a kind")
  })
}

test "says when the limits cost the match, before any caution" with scenarios {
  inputs = Inputs {
    analyses: workshop.analyses(),
    recipe: "Frit 3124,78\nKaolin,12\nTin oxide,10",
    stock: "Frit 3124,78\nLead bisilicate,4\nKaolin,12\nTin oxide,10",
  }

  stdout = """
    NO MATCH: the closest blend found is outside the tolerance for PbO, SnO2.
    A blend matches without the limits.
    CAUTION: Lead bisilicate brings in lead (PbO), which the old glaze doesn't have.

    Weighing sheet for 100 g, in steps of 1 g
    Material         Grams  Running total  Percent
    Frit 3124           78             78    78.00
    Kaolin              12             90    12.00
    Tin oxide            6             96     6.00
    Lead bisilicate      4            100     4.00

    Shares, in percent of the raw weight
    Name         Old   New  Min   Max
    Tin oxide  10.00  6.00    -  6.00

    Unity formula, in moles for each mole of flux
    Oxide     Old     New  Difference  Tolerance
    Na2O   0.2808  0.2697     -0.0111     0.0300
    K2O    0.0219  0.0210     -0.0009     0.0300
    MgO    0.0011  0.0010      0.0000     0.0200
    CaO    0.6962  0.6686     -0.0276     0.0300
    PbO    0.0000  0.0396     +0.0396     0.0050  too high
    Al2O3  0.4260  0.4118     -0.0142     0.0200
    B2O3   0.5437  0.5221     -0.0215     0.0300
    SiO2   2.8699  2.8309     -0.0390     0.1000
    SnO2   0.2350  0.1354     -0.0996     0.0050  too low
    TiO2   0.0022  0.0021     -0.0001     0.0100
    P2O5   0.0006  0.0006      0.0000     0.0100
    Fe2O3  0.0022  0.0021     -0.0001     0.0050

    Loss in firing: 1.7% old, 1.7% new. The batch fires to 98.3 g.
    Estimated thermal expansion (10^-7/K): 57.7 old, 59.8 new, change +2.1.
    The new glaze is more likely to craze.

    """

  with_tool(() => {
    expect inputs.glaze("--batch 100 --step 1 --max 'Tin oxide=6'")
      == CommandResult { exit_code: 1, stdout }
  })
}

// The lines between the verdict and the weighing sheet.
fn hints(options: Str) -> List<Text> {
  glaze(options).stdout.cut_text("\n\n").0.lines()[1..].map(line => Text(line))
}

// A match has from about 3.3% to 5.6% tin, and a step of 25 g is 5%.
test "the hint about a finer scale goes by the limits as they were given" with scenarios {
  finer = "A blend matches before rounding, so try a finer scale or a larger batch."
  unlimited = "A blend matches without the limits."
  with_tool(() => {
    expect hints("-b 500 -s 25 --max tin=4.9") == [finer, unlimited]
    expect hints("-b 500 -s 25 --min tin=5.1") == [finer, unlimited]
    expect hints("-b 500 -s 25 --max tin=2") == [unlimited]
    expect hints("-b 500 -s 25 --min tin=7") == [unlimited]
    expect hints("-b 500 -s 50 --max tin=4.9") == [finer]
    expect hints("-b 500 -s 50 --max tin=2") == []
  })
}

test "there's a sheet that keeps the limits exactly when they can be kept" (seed: u64)
    with scenarios {
  var rng = random.new(seed)
  with_tool(() => for _ in 0..4 { _ = run_checked(limited_request(edit rng)) })
}
