// The rounded recipe and its swaps, which the blend is never longer than if they match.
import random
import server/scenarios { CommandResult }
import ../main { Inputs, run_checked, with_tool }
import ../model { Figure, Jar, Percentage, Request, Rule }
import ./requests { raw_material }
import ./shelves { studio, workshop }

test "the old recipe doesn't come back longer when the jars hold just enough" with scenarios {
  stock = """
    Borax,1000
    Quartz,1000
    Frit 3124,1000
    Iron oxide,1000
    Frit 3134,60
    Rutile,1000
    Frit 3249,1000
    Alumina hydrate,1000
    Ball clay,60
    Frit 3195,80
    """

  inputs = Inputs {
    analyses: workshop.analyses(),
    recipe: "Frit 3195,40\nFrit 3134,30\nBall clay,30",
    stock,
  }

  stdout = """
    MATCH: as weighed, this blend meets every oxide tolerance.

    Weighing sheet for 200 g, in steps of 1 g
    Material   Grams  Running total  Percent
    Frit 3195     80             80    40.00
    Frit 3134     60            140    30.00
    Ball clay     60            200    30.00

    Unity formula, in moles for each mole of flux
    Oxide     Old     New  Difference  Tolerance
    Na2O   0.3091  0.3091      0.0000     0.0300
    K2O    0.0112  0.0112      0.0000     0.0300
    MgO    0.0139  0.0139      0.0000     0.0200
    CaO    0.6658  0.6658      0.0000     0.0300
    Al2O3  0.4546  0.4546      0.0000     0.0200
    B2O3   0.8009  0.8009      0.0000     0.0300
    SiO2   2.9124  2.9124      0.0000     0.1000
    TiO2   0.0158  0.0158      0.0000     0.0100
    Fe2O3  0.0073  0.0073      0.0000     0.0050

    Loss in firing: 3.8% old, 3.8% new. The batch fires to 192.4 g.
    Estimated thermal expansion (10^-7/K): 59.4 old, 59.4 new, change 0.0.

    """

  with_tool(() => expect inputs.glaze("--batch 200 --step 1") == CommandResult { stdout })
}

test "a part of gum doesn't get the old recipe rebuilt" with scenarios {
  stock = """
    Delft frit,69
    Borax frit,500
    Calcium borate frit,500
    Potash feldspar,500
    Soda feldspar,500
    Kaolin,19
    Quartz,500
    Wollastonite,500
    Talc,500
    Tin oxide,200
    CMC gum,50
    """

  inputs = Inputs {
    analyses: studio.analyses(),
    recipe: "Delft frit,69\nKaolin,19\nTin oxide,12\nCMC gum,1",
    stock,
  }

  stdout = """
    MATCH: as weighed, this blend meets every oxide tolerance.

    Weighing sheet for 100 g, in steps of 1 g
    Material    Grams  Running total  Percent
    Delft frit     69             69    69.00
    Kaolin         19             88    19.00
    Tin oxide      12            100    12.00

    Additions, on top of the batch
    Material  Grams
    CMC gum       1

    Unity formula, in moles for each mole of flux
    Oxide     Old     New  Difference  Tolerance
    Na2O   0.3002  0.3002      0.0000     0.0300
    K2O    0.0749  0.0749      0.0000     0.0300
    MgO    0.0819  0.0819      0.0000     0.0200
    CaO    0.5430  0.5430      0.0000     0.0300
    Al2O3  0.4480  0.4480      0.0000     0.0200
    B2O3   0.4992  0.4992      0.0000     0.0300
    SiO2   2.9789  2.9789      0.0000     0.1000
    SnO2   0.2971  0.2971      0.0000     0.0050
    Fe2O3  0.0031  0.0031      0.0000     0.0050

    Loss in firing: 3.4% old, 2.4% new. The batch fires to 97.6 g.
    Estimated thermal expansion (10^-7/K): 59.6 old, 59.6 new, change 0.0.

    """

  with_tool(() => expect inputs.glaze("--batch 100 --step 1") == CommandResult { stdout })
}

test "parts that total 102 don't get the old recipe rebuilt" with scenarios {
  stock = """
    Delft frit,73
    Soda frit,500
    Borax frit,500
    Calcium borate frit,500
    Potash feldspar,500
    Soda feldspar,500
    Kaolin,20
    Quartz,500
    Wollastonite,500
    Talc,500
    Tin oxide,200
    """

  inputs = Inputs {
    analyses: studio.analyses(),
    recipe: "Delft frit,75\nKaolin,20\nTin oxide,7",
    stock,
  }

  stdout = """
    MATCH: as weighed, this blend meets every oxide tolerance.

    Weighing sheet for 100 g, in steps of 1 g
    Material    Grams  Running total  Percent
    Delft frit     73             73    73.00
    Kaolin         20             93    20.00
    Tin oxide       7            100     7.00

    Unity formula, in moles for each mole of flux
    Oxide     Old     New  Difference  Tolerance
    Na2O   0.3004  0.3002     -0.0001     0.0300
    K2O    0.0746  0.0748     +0.0003     0.0300
    MgO    0.0818  0.0819     +0.0001     0.0200
    CaO    0.5433  0.5430     -0.0003     0.0300
    Al2O3  0.4401  0.4467     +0.0066     0.0200
    B2O3   0.4995  0.4992     -0.0003     0.0300
    SiO2   2.9631  2.9763     +0.0133     0.1000
    SnO2   0.1595  0.1638     +0.0043     0.0050
    Fe2O3  0.0030  0.0031     +0.0001     0.0050

    Loss in firing: 2.5% old, 2.5% new. The batch fires to 97.5 g.
    Estimated thermal expansion (10^-7/K): 62.6 old, 62.3 new, change -0.2.

    """

  with_tool(() => expect inputs.glaze("--batch 100 --step 1") == CommandResult { stdout })
}

test "a frit with the same analysis takes the place of an excluded one" with scenarios {
  stock = """
    Borax frit,500
    Calcium borate frit,500
    Potash feldspar,500
    Soda feldspar,500
    Nepheline syenite,500
    Kaolin,12
    Quartz,500
    Wollastonite,500
    Talc,500
    Tin oxide,200
    Twin frit,77
    """

  inputs = Inputs {
    analyses: studio.analyses(),
    recipe: "Delft frit,77\nKaolin,12\nTin oxide,11",
    stock,
  }

  stdout = """
    MATCH: as weighed, this blend meets every oxide tolerance.

    Weighing sheet for 100 g, in steps of 1 g
    Material   Grams  Running total  Percent
    Twin frit     77             77    77.00
    Kaolin        12             89    12.00
    Tin oxide     11            100    11.00

    Unity formula, in moles for each mole of flux
    Oxide     Old     New  Difference  Tolerance
    Na2O   0.3023  0.3023      0.0000     0.0300
    K2O    0.0703  0.0703      0.0000     0.0300
    MgO    0.0803  0.0803      0.0000     0.0200
    CaO    0.5471  0.5471      0.0000     0.0300
    Al2O3  0.3386  0.3386      0.0000     0.0200
    B2O3   0.5035  0.5035      0.0000     0.0300
    SiO2   2.7603  2.7603      0.0000     0.1000
    SnO2   0.2461  0.2461      0.0000     0.0050
    Fe2O3  0.0018  0.0018      0.0000     0.0050

    Loss in firing: 1.5% old, 1.5% new. The batch fires to 98.5 g.
    Estimated thermal expansion (10^-7/K): 63.1 old, 63.1 new, change 0.0.

    """

  with_tool(
    () => expect inputs.glaze("--batch 100 --step 1 --exclude 'Delft frit'")
      == CommandResult { stdout }
  )
}

test "a short frit is swapped in a recipe with gum and uneven parts" with scenarios {
  stock = """
    Delft frit,5
    Soda frit,500
    Calcium borate frit,500
    Potash feldspar,500
    Soda feldspar,500
    Kaolin,14
    Quartz,500
    Wollastonite,500
    Talc,500
    Tin oxide,200
    Twin frit,79
    CMC gum,50
    """

  inputs = Inputs {
    analyses: studio.analyses(),
    recipe: "Delft frit,81\nKaolin,15\nTin oxide,7\nCMC gum,1",
    stock,
  }

  stdout = """
    MATCH: as weighed, this blend meets every oxide tolerance.

    Weighing sheet for 100 g, in steps of 1 g
    Material   Grams  Running total  Percent
    Twin frit     79             79    79.00
    Kaolin        14             93    14.00
    Tin oxide      7            100     7.00

    Additions, on top of the batch
    Material  Grams
    CMC gum       1

    Unity formula, in moles for each mole of flux
    Oxide     Old     New  Difference  Tolerance
    Na2O   0.3018  0.3019     +0.0001     0.0300
    K2O    0.0714  0.0711     -0.0003     0.0300
    MgO    0.0807  0.0806     -0.0001     0.0200
    CaO    0.5461  0.5464     +0.0003     0.0300
    Al2O3  0.3657  0.3583     -0.0073     0.0200
    B2O3   0.5024  0.5027     +0.0003     0.0300
    SiO2   2.8143  2.7996     -0.0146     0.1000
    SnO2   0.1486  0.1524     +0.0038     0.0050
    Fe2O3  0.0021  0.0020     -0.0001     0.0050

    Loss in firing: 2.8% old, 1.8% new. The batch fires to 98.2 g.
    Estimated thermal expansion (10^-7/K): 64.7 old, 64.8 new, change +0.1.

    """

  with_tool(() => expect inputs.glaze("--batch 100 --step 1") == CommandResult { stdout })
}

// A material of the studio's, under a name of one word, since the model splits rows at their
// spaces.
fn studio_jar(name: Str) -> Jar {
  cells = studio.materials.get(name) else panic("it's on the shelf")
  figures =
    cells.map((heading, cell) => (Text(heading), Figure.read(cell) else panic("it's a number")))
  raw_material(name.lower_ascii().replace(" ", "_"), figures.filter(figure => figure.0 != "LOI"))
}

// The first six are for the old recipe. The others can make up the Delft frit in many ways, which
// is what leads the search astray.
const tin_glaze_materials: List<Text> = [
  "Delft frit",
  "Kaolin",
  "Tin oxide",
  "Quartz",
  "CMC gum",
  "Gum arabic",
  "Borax frit",
  "Calcium borate frit",
  "Potash feldspar",
  "Soda feldspar",
  "Wollastonite",
  "Talc",
]

// A tin glaze with any total of parts, and often gum. Each jar has plenty, or just enough for the
// rounded recipe, and the clay may be limited to about what that has.
fn tin_glaze_request(edit rng: random.Rng) -> Request {
  var jars = tin_glaze_materials.map(name => Jar { ..studio_jar(name), grams: 1000 })
  for at, (least, most) in [(65, 85), (4, 20), (5, 13), (0, 3), (0, 2), (0, 1)] {
    jars[at].parts = Figure(least + rng.below(most - least + 1))
  }

  rng.shuffle(edit jars)
  var request = Request { jars, step: 1, step_count: 100 * (1 + rng.below(3)) }
  for at, weight in request.rounded_recipe() {
    if weight > 0 and rng.below(2) == 0 { request.jars[at].grams = weight }
    if request.jars[at].name == "kaolin" and rng.below(3) == 0 {
      share = 10_000 * (weight.units / 1000) / request.step_count
      least = Percentage.units(share)
      request.rules.push(Rule { name: "kaolin", least, most: least + 0.01 })
    }
  }

  request
}

test "a rounded recipe that matches gets a match that's no longer" (seed: u64) with scenarios {
  var rng = random.new(seed)
  with_tool(() => _ = run_checked(tin_glaze_request(edit rng)))
}

// One material of the old recipe is excluded or short. Two others are its twins or nearly so, and
// may be in the recipe already, or have too little in stock.
fn swappable_request(edit rng: random.Rng) -> Request {
  var request = tin_glaze_request(edit rng)
  name = if rng.below(4) > 0 {
    "delft_frit"
  } else {
    ["kaolin", "tin_oxide", "quartz"][rng.below(3)]
  }

  at = request.jars.find_where(jar => jar.name == name) else panic("it's on the shelf")
  for number in 0..2 {
    var twin = Jar {
      ..request.jars[at],
      name: "twin{number}",
      grams: Figure(rng.below(2 * request.step_count)),
    }

    twin.parts = Figure(if rng.below(4) == 0 { rng.below(10) } else { 0 })
    twin.percents.get_or_insert("MgO", 0) += Figure.units(rng.below(2) * rng.below(500))
    request.jars.push(twin)
  }

  if rng.below(2) == 0 { request.jars[at].is_excluded = true } else { request.jars[at].grams = 1 }
  if rng.below(4) == 0 {
    request.rules.push(Rule { name: "twin0", least: none, most: 5 })
  }

  rng.shuffle(edit request.jars)
  request
}

test "a swap that matches gets a match that's no longer" (seed: u64) with scenarios {
  var rng = random.new(seed)
  with_tool(() => for _ in 0..4 { _ = run_checked(swappable_request(edit rng)) })
}
