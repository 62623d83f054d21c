// Jobs that are hard for the search.
import server/scenarios
import ../main { Inputs, with_tool }
import ./shelves { studio }

// The old recipe's materials get other names, so that the search has no recipe to fall back on.
fn Inputs.for_search_alone(self) -> Inputs {
  twins = @analyses.lines()[1..].map(row => "Old {row}").join("\n")
  recipe = @recipe.lines().map(row => "Old {row}").join("\n")
  Inputs { analyses: "{@analyses}\n{twins}", recipe, stock: @stock }
}

// Partway through this one, all of the solver's costs tie.
test "finds a match when many blends are equally good" with scenarios {
  recipe = """
    Potash feldspar,1390
    Colemanite,604
    Delft frit,474
    Bone ash,199
    Bentonite,2320
    """

  stock = """
    Ball clay,1574
    Quartz,5000
    Whiting,139
    Bentonite,2330
    Rutile,5000
    Red iron,2454
    Manganese,5000
    Cobalt carbonate,698
    Dolomite,5000
    Potash feldspar,1400
    Calcium borate frit,5000
    Delft frit,5000
    Bone ash,316
    Kaolin,5000
    Wood ash,5000
    Cobalt oxide,5000
    Nepheline syenite,5000
    Soda ash,5000
    Colemanite,600
    """

  inputs = Inputs { analyses: studio.analyses(), recipe, stock }
  with_tool(() => {
    expect inputs.glaze("-b 5000 -s 10").exit_code == 0
    expect inputs.for_search_alone().glaze("-b 5000 -s 10").exit_code == 0
  })
}

// The old recipe is itself 200 whole grams of what's in stock.
test "finds a match when a gram of cobalt is many tolerances" with scenarios {
  recipe = "Cobalt oxide,5\nWhiting,55\nBentonite,92\nNepheline syenite,21\nWollastonite,27"
  stock = """
    Wollastonite,5000
    Bentonite,5000
    Cobalt oxide,5000
    Nepheline syenite,42
    Soda feldspar,5000
    Alumina hydrate,62
    Whiting,5000
    Red iron,54
    Dolomite,5000
    """

  inputs = Inputs { analyses: studio.analyses(), recipe, stock }
  with_tool(() => {
    expect inputs.glaze("-b 200").exit_code == 0
    expect inputs.for_search_alone().glaze("-b 200").exit_code == 0
  })
}

// There's only one blend, which isn't a match.
test "prints a sheet when the batch takes all of the stock" with scenarios {
  stock = """
    Potash feldspar,3132
    Colemanite,973
    Delft frit,3
    Bone ash,19
    Bentonite,8
    Ball clay,4288
    Quartz,3355
    Whiting,8
    Rutile,3
    Red iron,1791
    Manganese,9
    Cobalt carbonate,17
    Dolomite,17
    Calcium borate frit,16
    Kaolin,4201
    Wood ash,3943
    Cobalt oxide,738
    Nepheline syenite,16
    Soda ash,13
    """

  inputs = Inputs {
    analyses: studio.analyses(),
    recipe: "Kaolin,45\nQuartz,5\nDelft frit,78",
    stock,
  }

  with_tool(() => expect inputs.glaze("-b 22550").exit_code == 1)
}
