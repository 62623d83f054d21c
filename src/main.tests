// These tests run the real main on a simulated machine.
import server/scenarios { CommandResult, run_command, start_command, write_file }

const analyses = """
  material,SiO2,CaO,SnO2,LOI
  Quartz,100,,,
  Whiting,,56.03,,43.97
  Wollastonite,51.72,48.28,,
  Tin,,,100,
  """

fn with_tool(scene: fn()) {
  scenarios.run(
    main,
    autostart: false,
    files: [
      ("analyses", analyses),
      ("recipe", "material,parts\nwollastonite,95\ntin,5\n"),
      ("stock", "material,grams\nquartz,900\ntin,50\nwollastonite,500\nwhiting,900\n"),
    ],
    scene,
  )
}

fn glaze(options: Str) -> CommandResult { run_command("recipe analyses stock {options}") }

fn refused(exit_code: u8, message: Str) -> CommandResult {
  CommandResult { exit_code, stderr: "glaze: {message}\n" }
}

test "prints the sheet for a match" with scenarios {
  stdout = """
    MATCH: as weighed, this blend meets every oxide tolerance.

    Weighing sheet for 500 g, in steps of 0.5 g
    Material  Grams  Running total  Percent
    Whiting   301.0          301.0    60.20
    Quartz    180.5          481.5    36.10
    Tin        18.5          500.0     3.70

    Unity formula, in moles for each mole of flux
    Oxide     Old     New  Difference  Tolerance
    CaO    1.0000  1.0000      0.0000     0.0300
    SiO2   0.9998  0.9989     -0.0009     0.1000
    SnO2   0.0406  0.0408     +0.0003     0.0050

    Loss in firing: 0.0% old, 26.5% new. The batch fires to 367.7 g.
    Estimated thermal expansion (10^-7/K): 81.4 old, 81.4 new, change 0.0.

    """

  with_tool(() => {
    expect glaze("--batch 500 --step 0.5 --exclude WOLLASTONITE") == CommandResult { stdout }
  })
}

test "names the oxides that are missed, and exits with 1" with scenarios {
  with_tool(() => {
    result = glaze("-b 500 -x tin")
    expect result.exit_code == 1
    expect result.stdout.starts_with(
      "NO MATCH: the closest blend found is outside the tolerance for SnO2.\n"
    )
    expect result.stdout.contains("SnO2   0.0406  0.0000     -0.0406     0.0050  too low\n")
  })
}

test "says what a large change in expansion may do" with scenarios {
  with_tool(() => {
    expect glaze("-b 500 -x tin").stdout
      .ends_with("81.4 old, 84.0 new, change +2.6.\nThe new glaze is more likely to craze.\n")
    expect glaze("-b 1400 -x whiting").stdout.ends_with("more likely to shiver.\n")
  })
}

test "says when the scale is what prevents a match" with scenarios {
  with_tool(() => {
    hint = "\nA blend matches before rounding, so try a finer scale or a larger batch.\n"
    expect glaze("-b 500 -s 50").stdout.contains(hint)
    expect not glaze("-b 500 -x tin").stdout.contains(hint)
  })
}

test "warns of lead that the old glaze doesn't have, even in a match" with scenarios {
  with_tool(() => {
    write_file("analyses", "material,SiO2,CaO,PbO\nClean,52,48,\nLeaded,52,47.9,0.1\n")
    write_file("stock", "material,grams\nleaded,500\n")
    write_file("recipe", "material,parts\nclean,1\n")
    result = glaze("-b 500")
    expect result.exit_code == 0
    expect result.stdout.lines()[1]
      == "CAUTION: Leaded brings in lead (PbO), which the old glaze doesn't have."
    write_file("recipe", "material,parts\nleaded,1\n")
    expect not glaze("-b 500").stdout.contains("CAUTION")
  })
}

test "a tolerance can be changed" with scenarios {
  with_tool(() => {
    expect glaze("-b 500 -x tin -t sno2=0.0406").exit_code == 0
    expect glaze("-b 500 -x tin -t sno2=0.0405").exit_code == 1
  })
}

test "refuses a wrong option" with scenarios {
  with_tool(() => {
    expect glaze("-b 500 -x tim") == refused(2, "--exclude: tim has no analysis")
    expect glaze("-b 500 -t CaO=1 -t cao=2") == refused(2, "--tolerance: CaO is given twice")
    expect glaze("-b 500 -t Si02=1").stderr.starts_with("glaze: --tolerance: Si02 isn't one of ")
    expect glaze("-b 500 -t SiO2=0") == refused(2, "--tolerance: must be above 0 (see --help)")
    expect glaze("-b 500 -s 0") == refused(2, "--step: must be above 0 (see --help)")
    expect glaze("-b 500 -s 0.3")
      == refused(2, "a batch of 500 g isn't a whole number of 0.3 g steps")
  })
}

test "says why there's no blend at all" with scenarios {
  with_tool(() => {
    expect glaze("-b 2000 -s 20 -x wollastonite")
      == refused(3, "the usable stock comes to 1840 g, which is less than the batch")
    expect glaze("-b 500 -x wollastonite -x whiting")
      == refused(3, "none of the usable stock has a flux, so no blend of it has a unity formula")
  })
}

test "says which file is wrong" with scenarios {
  with_tool(() => {
    expect run_command("x analyses stock -b 1") == refused(2, "x: no such file or folder")
    expect run_command("stock analyses recipe -b 1")
      == refused(2, "stock: line 1: the columns must be \"material\" and \"parts\"")
    write_file("recipe", "material,parts\nchalk,1\n")
    expect glaze("-b 1") == refused(2, "recipe: line 2: chalk has no analysis")
    write_file("recipe", "material,parts\nquartz,1\n")
    expect glaze("-b 1") == refused(2, "the old recipe has no flux, so it has no unity formula")
  })
}

test "lost output isn't reported as a match" with scenarios {
  with_tool(() => {
    process = start_command("recipe analyses stock -b 500")
    process.close_output()
    expect process.wait_for_exit(1m) == 4
  })
}

// The rest checks a printed sheet against SPEC.md, with none of the program's own code.

// Each has its percentages of Na2O, CaO, Al2O3 and SiO2. The rest of it burns off.
const model_materials: List<(Text, [F64; 4])> = [
  ("quartz", [0.0, 0.0, 0.0, 100.0]),
  ("whiting", [0.0, 56.0, 0.0, 0.0]),
  ("kaolin", [0.0, 0.0, 39.5, 46.5]),
  ("albite", [12.0, 0.0, 19.5, 68.5]),
  ("wollastonite", [0.0, 48.0, 0.0, 52.0]),
  ("frit", [15.0, 10.0, 5.0, 70.0]),
]

const model_molar_masses = [61.979, 56.077, 101.961, 60.084]
const model_tolerances = [0.03, 0.03, 0.02, 0.1]

fn model_formula(weights: [F64]) -> List<F64> {
  var moles = List.filled(4, 0.0)
  for at, (_, percents) in model_materials {
    for oxide in 0..4 {
      moles[oxide] += weights[at] * percents[oxide] / model_molar_masses[oxide]
    }
  }

  moles.map(amount => amount / (moles[0] + moles[1]))
}

type Hundredths = Decimal(2)
type Parts = Int where 1 <= it <= 50
type StepCount = Int where 1 <= it <= 400
type Position = Int where 0 <= it < 6

table Scale | step: Hundredths {
  fine      | 0.05
  half      | 0.5
  kitchen   | 2
}

fn write_model_files(parts: [Parts], stock: [u8]) {
  var table_text = "material,Na2O,CaO,Al2O3,SiO2,LOI\n"
  var recipe_text = "material,parts\n", stock_text = "material,grams\n"
  for at, (name, percents) in model_materials {
    table_text.add(
      "{name},{percents.map(percent => "{percent}").join(",")},{100.0 - percents.sum()}\n"
    )
    recipe_text.add("{name},{parts[at]}\n")
    stock_text.add("{name},{stock[at]}\n")
  }

  write_file("analyses", table_text)
  write_file("recipe", recipe_text)
  write_file("stock", stock_text)
}

fn printed_weight(printed: Str, name: Str) -> Hundredths {
  lines = printed.lines().filter(line => line.starts_with("{name} "))
  expect lines.size <= 1
  line = lines.first() else return 0
  Hundredths.read(line.words().get(1) else "") else panic("a weight follows the name")
}

test "a printed sheet keeps every rule" (
  parts: [Parts; 6],
  stock: [u8; 6],
  excluded: Position,
  scale: Scale,
  count: StepCount,
) with scenarios {
  with_tool(() => {
    write_model_files(parts, stock)
    result = glaze("-b {scale.step * count} -s {scale.step} -x {model_materials[excluded].0}")
    usable = List.filled_by(6, at => if at == excluded {
      0
    } else {
      Int(stock[at]) * 100 / scale.step.units
    })

    if usable.sum() < count or usable[1] + usable[3..].sum() == 0 {
      expect result.exit_code == 3 and result.stdout == ""
      return
    }

    weights = model_materials.map(((name, _)) => printed_weight(result.stdout, name))
    expect weights.sum() == scale.step * count
    expect weights[excluded] == 0
    for at, weight in weights {
      expect 0 <= weight <= Hundredths(stock[at]) and weight % scale.step == 0
    }

    before = model_formula(parts.map(part => F64(part)))
    after = model_formula(weights.map(weight => F64(weight)))
    errors =
      List.filled_by(4, oxide => (after[oxide] - before[oxide]).abs() / model_tolerances[oxide])
    expect result.exit_code == if result.stdout.starts_with("MATCH") { 0 } else { 1 }
    if errors.all(error => error < 0.9999) { expect result.exit_code == 0 }
    if errors.any(error => error > 1.0001) { expect result.exit_code == 1 }
  })
}
