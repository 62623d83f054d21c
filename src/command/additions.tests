// The gums that go on top of the batch, and the warnings about those that are left off.
import random
import server/scenarios { CommandResult }
import ../main { Inputs, glaze, refused, run_checked, run_request, with_tool }
import ../model { Figure, Jar, Request, Rule }
import ./requests { limited_request, random_percentage }
import ./shelves { workshop }

// A batch of 1,000 g needs 10 g of the gum.
fn gum_glaze(gum_stock: Str = "CMC gum,10") -> Inputs {
  Inputs {
    analyses: workshop.analyses(),
    recipe: "Frit 3124,80\nKaolin,11\nTin oxide,9\nCMC gum,1",
    stock: "Frit 3124,800\nKaolin,110\nTin oxide,90\n{gum_stock}",
  }
}

fn without_additions(printed: Str) -> Text {
  printed.split_text("\n\n").filter(section => not section.starts_with("Additions")).join("\n\n")
}

test "lists the gum on top of the batch" with scenarios {
  inputs = Inputs {
    analyses: workshop.analyses(),
    recipe: "Frit 3124,80\nKaolin,11\nCMC gum,1\nTin oxide,9",
    stock: "Frit 3124,800\nKaolin,110\nTin oxide,90\nCMC gum,250",
  }

  stdout = """
    MATCH: as weighed, this blend meets every oxide tolerance.

    Weighing sheet for 1000 g, in steps of 0.1 g
    Material   Grams  Running total  Percent
    Frit 3124  800.0          800.0    80.00
    Kaolin     110.0          910.0    11.00
    Tin oxide   90.0         1000.0     9.00

    Additions, on top of the batch
    Material  Grams
    CMC gum    10.0

    Unity formula, in moles for each mole of flux
    Oxide     Old     New  Difference  Tolerance
    Na2O   0.2809  0.2809      0.0000     0.0300
    K2O    0.0218  0.0218      0.0000     0.0300
    MgO    0.0010  0.0010      0.0000     0.0200
    CaO    0.6963  0.6963      0.0000     0.0300
    Al2O3  0.4094  0.4094      0.0000     0.0200
    B2O3   0.5439  0.5439      0.0000     0.0300
    SiO2   2.8363  2.8363      0.0000     0.1000
    SnO2   0.2063  0.2063      0.0000     0.0050
    TiO2   0.0019  0.0019      0.0000     0.0100
    P2O5   0.0005  0.0005      0.0000     0.0100
    Fe2O3  0.0019  0.0019      0.0000     0.0050

    Loss in firing: 2.5% old, 1.5% new. The batch fires to 984.7 g.
    Estimated thermal expansion (10^-7/K): 58.7 old, 58.7 new, change 0.0.

    """

  with_tool(() => expect inputs.glaze("--batch 1000 --step 0.1") == CommandResult { stdout })
}

test "additions are in the old recipe's order, and come before the shares" with scenarios {
  inputs = Inputs {
    analyses: workshop.plus("Kaolin: kind=clay").analyses(),
    recipe: "Dextrin,0.5\nFrit 3124,160\nKaolin,22\nTin oxide,18\ncmc GUM,1.48",
    stock: "CMC gum,100\nFrit 3124,800\nKaolin,110\nTin oxide,90\nDextrin,40",
  }

  stdout = """
    MATCH: as weighed, this blend meets every oxide tolerance.

    Weighing sheet for 1000 g, in steps of 1 g
    Material   Grams  Running total  Percent
    Frit 3124    800            800    80.00
    Kaolin       110            910    11.00
    Tin oxide     90           1000     9.00

    Additions, on top of the batch
    Material  Grams
    Dextrin       3
    CMC gum       7

    Shares, in percent of the raw weight
    Name    Old    New    Min  Max
    clay  10.89  11.00  10.00    -

    Unity formula, in moles for each mole of flux
    Oxide     Old     New  Difference  Tolerance
    Na2O   0.2809  0.2809      0.0000     0.0300
    K2O    0.0218  0.0218      0.0000     0.0300
    MgO    0.0010  0.0010      0.0000     0.0200
    CaO    0.6963  0.6963      0.0000     0.0300
    Al2O3  0.4094  0.4094      0.0000     0.0200
    B2O3   0.5439  0.5439      0.0000     0.0300
    SiO2   2.8363  2.8363      0.0000     0.1000
    SnO2   0.2063  0.2063      0.0000     0.0050
    TiO2   0.0019  0.0019      0.0000     0.0100
    P2O5   0.0005  0.0005      0.0000     0.0100
    Fe2O3  0.0019  0.0019      0.0000     0.0050

    Loss in firing: 2.5% old, 1.5% new. The batch fires to 984.7 g.
    Estimated thermal expansion (10^-7/K): 58.7 old, 58.7 new, change 0.0.

    """

  with_tool(
    () => expect inputs.glaze("--batch 1000 --step 1 --min clay=10") == CommandResult { stdout }
  )
}

test "a gum that rounds to 0 has no row" with scenarios {
  inputs = Inputs {
    analyses: workshop.analyses(),
    recipe: "Frit 3124,80\nKaolin,11\nTin oxide,9\nCMC gum,0.49\nDextrin,0",
    stock: "Frit 3124,80\nKaolin,11\nTin oxide,9\nCMC gum,100\nDextrin,100\nStarch,100",
  }

  stdout = """
    MATCH: as weighed, this blend meets every oxide tolerance.

    Weighing sheet for 100 g, in steps of 1 g
    Material   Grams  Running total  Percent
    Frit 3124     80             80    80.00
    Kaolin        11             91    11.00
    Tin oxide      9            100     9.00

    Unity formula, in moles for each mole of flux
    Oxide     Old     New  Difference  Tolerance
    Na2O   0.2809  0.2809      0.0000     0.0300
    K2O    0.0218  0.0218      0.0000     0.0300
    MgO    0.0010  0.0010      0.0000     0.0200
    CaO    0.6963  0.6963      0.0000     0.0300
    Al2O3  0.4094  0.4094      0.0000     0.0200
    B2O3   0.5439  0.5439      0.0000     0.0300
    SiO2   2.8363  2.8363      0.0000     0.1000
    SnO2   0.2063  0.2063      0.0000     0.0050
    TiO2   0.0019  0.0019      0.0000     0.0100
    P2O5   0.0005  0.0005      0.0000     0.0100
    Fe2O3  0.0019  0.0019      0.0000     0.0050

    Loss in firing: 2.0% old, 1.5% new. The batch fires to 98.5 g.
    Estimated thermal expansion (10^-7/K): 58.7 old, 58.7 new, change 0.0.

    """

  with_tool(() => expect inputs.glaze("--batch 100 --step 1") == CommandResult { stdout })
}

test "a sheet that isn't a match has the additions too" with scenarios {
  inputs = Inputs {
    analyses: workshop.analyses(),
    recipe: "Frit 3124,80\nKaolin,11\nTin oxide,9\nCMC gum,0.75",
    stock: "Frit 3124,420\nKaolin,60\nTin oxide,20\nCMC gum,100",
  }

  stdout = """
    NO MATCH: the closest blend found is outside the tolerance for SnO2.

    Weighing sheet for 500 g, in steps of 0.5 g
    Material   Grams  Running total  Percent
    Frit 3124  420.0          420.0    84.00
    Kaolin      60.0          480.0    12.00
    Tin oxide   20.0          500.0     4.00

    Additions, on top of the batch
    Material  Grams
    CMC gum     4.0

    Unity formula, in moles for each mole of flux
    Oxide     Old     New  Difference  Tolerance
    Na2O   0.2809  0.2809      0.0000     0.0300
    K2O    0.0218  0.0218      0.0000     0.0300
    MgO    0.0010  0.0010      0.0000     0.0200
    CaO    0.6963  0.6963      0.0000     0.0300
    Al2O3  0.4094  0.4148     +0.0054     0.0200
    B2O3   0.5439  0.5438     -0.0001     0.0300
    SiO2   2.8363  2.8473     +0.0110     0.1000
    SnO2   0.2063  0.0873     -0.1190     0.0050  too low
    TiO2   0.0019  0.0020     +0.0001     0.0100
    P2O5   0.0005  0.0006      0.0000     0.0100
    Fe2O3  0.0019  0.0020     +0.0001     0.0050

    Loss in firing: 2.3% old, 1.7% new. The batch fires to 491.7 g.
    Estimated thermal expansion (10^-7/K): 58.7 old, 61.1 new, change +2.4.
    The new glaze is more likely to craze.

    """

  with_tool(
    () => expect inputs.glaze("--batch 500 --step 0.5") == CommandResult { exit_code: 1, stdout }
  )
}

test "gum with some ash isn't an addition, and its parts count as glaze" with scenarios {
  inputs = Inputs {
    analyses: workshop.analyses(),
    recipe: "Frit 3124,80\nKaolin,11\nTin oxide,9\nGum arabic,3\nCMC gum,2",
    stock: "Frit 3124,800\nKaolin,110\nTin oxide,90\nGum arabic,500\nCMC gum,100",
  }

  stdout = """
    MATCH: as weighed, this blend meets every oxide tolerance.

    Weighing sheet for 1000 g, in steps of 0.1 g
    Material   Grams  Running total  Percent
    Frit 3124  800.0          800.0    80.00
    Kaolin     110.0          910.0    11.00
    Tin oxide   90.0         1000.0     9.00

    Additions, on top of the batch
    Material  Grams
    CMC gum    19.4

    Unity formula, in moles for each mole of flux
    Oxide     Old     New  Difference  Tolerance
    Na2O   0.2795  0.2809     +0.0014     0.0300
    K2O    0.0227  0.0218     -0.0010     0.0300
    MgO    0.0022  0.0010     -0.0013     0.0200
    CaO    0.6955  0.6963     +0.0008     0.0300
    Al2O3  0.4073  0.4094     +0.0021     0.0200
    B2O3   0.5411  0.5439     +0.0028     0.0300
    SiO2   2.8218  2.8363     +0.0146     0.1000
    SnO2   0.2053  0.2063     +0.0011     0.0050
    TiO2   0.0019  0.0019      0.0000     0.0100
    P2O5   0.0005  0.0005      0.0000     0.0100
    Fe2O3  0.0019  0.0019      0.0000     0.0050

    Loss in firing: 6.1% old, 1.5% new. The batch fires to 984.7 g.
    Estimated thermal expansion (10^-7/K): 58.8 old, 58.7 new, change -0.1.

    """

  with_tool(() => expect inputs.glaze("--batch 1000 --step 0.1") == CommandResult { stdout })
}

test "an addition doesn't help to fill the batch" with scenarios {
  inputs = Inputs {
    analyses: workshop.analyses(),
    recipe: "Frit 3124,80\nKaolin,11\nTin oxide,9\nCMC gum,1",
    stock: "Frit 3124,792\nKaolin,109\nTin oxide,89\nCMC gum,250",
  }

  with_tool(() => {
    expect inputs.glaze("--batch 1000 --step 1")
      == refused(3, "the usable stock comes to 990 g, which is less than the batch")
  })
}

test "an addition doesn't help to meet a minimum" with scenarios {
  message =
    "no weighable blend of the usable stock, with some flux in it, keeps the limits on CMC gum"
  with_tool(
    () => expect gum_glaze().glaze("-b 1000 -s 0.5 --min 'CMC gum=1'") == refused(3, message)
  )
}

test "an excluded gum isn't mentioned" with scenarios {
  with_tool(() => {
    stdout = without_additions(gum_glaze().glaze("-b 1000 -s 0.5").stdout)
    expect gum_glaze().glaze("-b 1000 -s 0.5 -x 'cmc GUM'") == CommandResult { stdout }
  })
}

test "warns of a gum that the stock is short of" with scenarios {
  (gum_stock, in_stock) = each(("CMC gum,9.999", "9.999"), ("", "0"))
  stderr =
    "glaze: CMC gum is left off the sheet, since 10.0 g is more than the {in_stock} g in stock\n"
  with_tool(() => {
    stdout = without_additions(gum_glaze().glaze("-b 1000 -s 0.5").stdout)
    expect gum_glaze(gum_stock).glaze("-b 1000 -s 0.5") == CommandResult { stdout, stderr }
  })
}

test "warns of a gum that would break a limit" with scenarios {
  with_tool(() => {
    expect gum_glaze()
      .glaze("-b 1000 -s 0.5 --max 'CMC gum=1'").stdout
      .contains("CMC gum    10.0\n")
    result = gum_glaze().glaze("-b 1000 -s 0.5 --max 'CMC gum=0.99'")
    expect result.exit_code == 0 and not result.stdout.contains("Additions")
    expect result.stderr
      == "glaze: CMC gum is left off the sheet, since 10.0 g would break a --max on it or its kind\n"
  })
}

test "each gum is added or left off for its own reason" with scenarios {
  inputs = Inputs {
    analyses: workshop.plus("Gum: LOI=100\nStarch: LOI=95").analyses(),
    recipe: "Frit 3124,80\nKaolin,11\nTin oxide,9\nCMC gum,1\nDextrin,2\nGum,1.5\nStarch,0.4",
    stock: "Frit 3124,800\nKaolin,110\nTin oxide,90\nCMC gum,9\nDextrin,100\nGum,100\nStarch,4",
  }

  stdout = """
    MATCH: as weighed, this blend meets every oxide tolerance.

    Weighing sheet for 1000 g, in steps of 1 g
    Material   Grams  Running total  Percent
    Frit 3124    800            800    80.00
    Kaolin       110            910    11.00
    Tin oxide     90           1000     9.00

    Additions, on top of the batch
    Material  Grams
    Starch        4

    Shares, in percent of the raw weight
    Name   Old   New  Min   Max
    Gum   1.43  0.00    -  1.49

    Unity formula, in moles for each mole of flux
    Oxide     Old     New  Difference  Tolerance
    Na2O   0.2809  0.2809      0.0000     0.0300
    K2O    0.0218  0.0218      0.0000     0.0300
    MgO    0.0010  0.0010      0.0000     0.0200
    CaO    0.6963  0.6963      0.0000     0.0300
    Al2O3  0.4094  0.4094      0.0000     0.0200
    B2O3   0.5439  0.5439      0.0000     0.0300
    SiO2   2.8363  2.8363      0.0000     0.1000
    SnO2   0.2063  0.2063      0.0000     0.0050
    TiO2   0.0019  0.0019      0.0000     0.0100
    P2O5   0.0005  0.0005      0.0000     0.0100
    Fe2O3  0.0019  0.0019      0.0000     0.0050

    Loss in firing: 6.1% old, 1.5% new. The batch fires to 984.7 g.
    Estimated thermal expansion (10^-7/K): 58.7 old, 58.7 new, change 0.0.

    """

  stderr = """
    glaze: CMC gum is left off the sheet, since 10 g is more than the 9 g in stock
    glaze: Gum is left off the sheet, since 15 g would break a --max on it or its kind

    """

  options = "--batch 1000 --step 1 --exclude Dextrin --max Gum=1.49"
  with_tool(() => expect inputs.glaze(options) == CommandResult { stdout, stderr })
}

// Two gums join the shelf, at any position. One may list oxides, but then loses all of its weight.
fn gummed_request(edit rng: random.Rng) -> Request {
  var request = limited_request(edit rng)
  for name in ["cmc", "dextrin"] {
    gum = if rng.below(2) == 0 {
      Jar { name, percents: Map(), loss: Figure.units(95_000 + rng.below(5001)) }
    } else {
      Jar { name, percents: Map.of_pairs([("CaO", 1)]), loss: 100 }
    }

    request.jars.push(Jar {
      ..gum,
      kind: request.jars[rng.below(request.jars.size)].kind,
      parts: Figure.units(rng.below(40_000)),
      grams: Figure.units(rng.below(request.step.units * request.step_count)),
      is_excluded: rng.below(6) == 0,
    })

    if rng.below(3) == 0 {
      most = random_percentage(edit rng, request.step_count, 40)
      request.rules.push(Rule { name, least: none, most })
    }
  }

  rng.shuffle(edit request.jars)
  request
}

test "a sheet lists just the gums that the stock, exclusions and limits allow" (seed: u64)
    with scenarios {
  var rng = random.new(seed)
  with_tool(() => for _ in 0..4 { _ = run_checked(gummed_request(edit rng)) })
}

test "the rest of the sheet is the same whether or not a gum is added" (seed: u64) with scenarios {
  var rng = random.new(seed)
  request = gummed_request(edit rng)
  with_tool(() => {
    added = run_request(request)
    excluded = glaze("{request.options()} -x cmc -x dextrin")
    expect added.exit_code == excluded.exit_code
    expect without_additions(added.stdout) == without_additions(excluded.stdout)
  })
}
