// Materials that all but burn away, and analyses that don't come to about 100%.
import server/scenarios { CommandResult }
import ../main { Inputs, refused, run_checked, with_tool }
import ../model { Figure, Jar, Request }
import ./requests { raw_material }
import ./shelves { studio, workshop }

// The batch can't be made without the ash, which is analyzed as fired.
test "a material is usable only if it loses at most 90%" with scenarios {
  loss: Figure = each(0, 89.999, 90, 90.001, 97, 99.999, 100)
  lime = Jar { ..raw_material("lime", [("CaO", 100)]), parts: 1, grams: 99 }
  ash = Jar { ..lime, name: "ash", loss, grams: 1 }
  request = Request { jars: [lime, ash], step: 1, step_count: 100 }
  with_tool(() => expect run_checked(request) == if loss <= 90 { 0 } else { 3 })
}

test "gum with some ash isn't usable stock" with scenarios {
  inputs = Inputs {
    analyses: workshop.analyses(),
    recipe: "Frit 3124,80\nKaolin,11\nTin oxide,9",
    stock: "Frit 3124,640\nKaolin,88\nTin oxide,72\nGum arabic,500",
  }

  with_tool(() => {
    expect inputs.glaze("--batch 1000 --step 1")
      == refused(3, "the usable stock comes to 800 g, which is less than the batch")
  })
}

test "an LOI of 90 is usable, and gum's ash counts in the old recipe" with scenarios {
  shelf = workshop.plus("""
    Lime water: CaO=10 LOI=90
    Thin lime water: CaO=9.999 LOI=90.001
    """)

  inputs = Inputs {
    analyses: shelf.analyses(),
    recipe: "Frit 3124,80\nKaolin,11\nLime water,9\nGum arabic,3",
    stock: "Thin lime water,500\nFrit 3124,800\nKaolin,110\nLime water,90",
  }

  stdout = """
    MATCH: as weighed, this blend meets every oxide tolerance.

    Weighing sheet for 1000 g, in steps of 1 g
    Material    Grams  Running total  Percent
    Frit 3124     800            800    80.00
    Kaolin        110            910    11.00
    Lime water     90           1000     9.00

    Unity formula, in moles for each mole of flux
    Oxide     Old     New  Difference  Tolerance
    Na2O   0.2649  0.2662     +0.0013     0.0300
    K2O    0.0216  0.0206     -0.0009     0.0300
    MgO    0.0021  0.0009     -0.0012     0.0200
    CaO    0.7114  0.7123     +0.0009     0.0300
    Al2O3  0.3860  0.3879     +0.0019     0.0200
    B2O3   0.5128  0.5153     +0.0025     0.0300
    SiO2   2.6742  2.6873     +0.0131     0.1000
    TiO2   0.0018  0.0018      0.0000     0.0100
    P2O5   0.0005  0.0005      0.0000     0.0100
    Fe2O3  0.0018  0.0018      0.0000     0.0050

    Loss in firing: 12.2% old, 9.6% new. The batch fires to 903.7 g.
    Estimated thermal expansion (10^-7/K): 63.9 old, 63.8 new, change -0.1.

    """

  with_tool(() => expect inputs.glaze("--batch 1000 --step 1") == CommandResult { stdout })
}

test "a row with only a name is refused, and isn't taken for a gum" with scenarios {
  inputs = Inputs {
    analyses: workshop.plus("Mystery frit:").analyses(),
    recipe: "Frit 3124,80\nKaolin,11\nTin oxide,9\nMystery frit,1",
    stock: "Frit 3124,800\nKaolin,110\nTin oxide,90",
  }

  line = inputs.analyses.lines().size
  message =
    "analyses: line {line}: the oxides and LOI of Mystery frit add up to 0%, and not to about 100%"
  with_tool(() => expect inputs.glaze("--batch 1000 --step 1") == refused(2, message))
}

test "warns of an LOI of 40 for 0.4, and still prints the sheet" with scenarios {
  inputs = Inputs {
    analyses: studio.plus("Potash feldspar: LOI=40").analyses(),
    recipe: "Delft frit,78\nKaolin,8\nQuartz,5\nTin oxide,9",
    stock: "Soda frit,414\nPotash feldspar,250\nKaolin,130\nQuartz,104\nTin oxide,80\nTalc,22",
  }

  stdout = """
    MATCH: as weighed, this blend meets every oxide tolerance.

    Weighing sheet for 1000 g, in steps of 1 g
    Material         Grams  Running total  Percent
    Soda frit          414            414    41.40
    Potash feldspar    250            664    25.00
    Kaolin             130            794    13.00
    Quartz             104            898    10.40
    Tin oxide           80            978     8.00
    Talc                22           1000     2.20

    Unity formula, in moles for each mole of flux
    Oxide     Old     New  Difference  Tolerance
    Na2O   0.3032  0.2860     -0.0172     0.0300
    K2O    0.0682  0.0798     +0.0116     0.0300
    MgO    0.0796  0.0681     -0.0115     0.0200
    CaO    0.5490  0.5661     +0.0171     0.0300
    Al2O3  0.2894  0.2832     -0.0062     0.0200
    B2O3   0.5054  0.5199     +0.0145     0.0300
    SiO2   2.9389  2.9690     +0.0301     0.1000
    SnO2   0.1996  0.2009     +0.0014     0.0050
    Fe2O3  0.0012  0.0028     +0.0016     0.0050

    Loss in firing: 1.0% old, 11.8% new. The batch fires to 882.2 g.
    Estimated thermal expansion (10^-7/K): 64.0 old, 63.7 new, change -0.3.

    """

  stderr = "glaze: check the analysis of Potash feldspar, which comes to 139.6% with its LOI\n"
  with_tool(() => expect inputs.glaze("--batch 1000 --step 1") == CommandResult { stdout, stderr })
}

test "warns of a fired analysis that comes to just over 105%" with scenarios {
  inputs = Inputs {
    analyses: studio.plus("Fired kaolin: SiO2=54 Al2O3=46 LOI=5.001").analyses(),
    recipe: "Frit 3124,80\nFired kaolin,11\nTin oxide,9",
    stock: "Frit 3124,800\nFired kaolin,110\nTin oxide,90",
  }

  stdout = """
    MATCH: as weighed, this blend meets every oxide tolerance.

    Weighing sheet for 1000 g, in steps of 1 g
    Material      Grams  Running total  Percent
    Frit 3124       800            800    80.00
    Fired kaolin    110            910    11.00
    Tin oxide        90           1000     9.00

    Unity formula, in moles for each mole of flux
    Oxide     Old     New  Difference  Tolerance
    Na2O   0.2819  0.2819      0.0000     0.0300
    K2O    0.0206  0.0206      0.0000     0.0300
    CaO    0.6974  0.6974      0.0000     0.0300
    Al2O3  0.4328  0.4328      0.0000     0.0200
    B2O3   0.5458  0.5458      0.0000     0.0300
    SiO2   2.8786  2.8786      0.0000     0.1000
    SnO2   0.2071  0.2071      0.0000     0.0050

    Loss in firing: 0.6% old, 0.6% new. The batch fires to 994.5 g.
    Estimated thermal expansion (10^-7/K): 58.1 old, 58.1 new, change 0.0.

    """

  stderr = "glaze: check the analysis of Fired kaolin, which comes to 105.001% with its LOI\n"
  with_tool(() => expect inputs.glaze("--batch 1000 --step 1") == CommandResult { stdout, stderr })
}

// The batch takes all of the lime and the chalk. The tin's LOI makes it a gum that's out of stock.
test "warns of each analysis over 105% that's used, in the analyses' order and before any gum"
    with scenarios {
  materials = """
    material,CaO,SnO2,LOI
    Chalk,100,,5.001
    Unused,100,,40
    Tin,,100,100
    Lime,100,,5
    Marble,100,,10
    """

  inputs = Inputs {
    analyses: materials,
    recipe: "marble,10\nunused,0\ntin,1",
    stock: "lime,50\nunused,0\nchalk,50",
  }

  stderr = """
    glaze: check the analysis of Chalk, which comes to 105.001% with its LOI
    glaze: check the analysis of Tin, which comes to 200% with its LOI
    glaze: check the analysis of Marble, which comes to 110% with its LOI
    glaze: Tin is left off the sheet, since 10 g is more than the 0 g in stock

    """

  with_tool(() => {
    result = inputs.glaze("-b 100")
    expect result.exit_code == 0 and result.stderr == stderr
  })
}
