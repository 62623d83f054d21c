// The helpers that run the real main on a simulated machine, and the tests of its options, files
// and exit codes. The rest of the command's tests are in command/, by subject.
import server/scenarios { CommandResult, run_command, start_command, write_file }
import ./command/shelves { workshop }
import ./model { Request }

pub const lime_analyses = """
  material,SiO2,CaO,SnO2,LOI
  Quartz,100,,,
  Whiting,,56.03,,43.97
  Wollastonite,51.72,48.28,,
  Tin,,,100,
  """

// The machine starts with files for a glaze of wollastonite and tin.
pub fn with_tool(scene: fn()) {
  scenarios.run(
    main,
    autostart: false,
    files: [
      ("analyses", lime_analyses),
      ("recipe", "material,parts\nwollastonite,95\ntin,5\n"),
      ("stock", "material,grams\nquartz,900\ntin,50\nwollastonite,500\nwhiting,900\n"),
    ],
    scene,
  )
}

pub fn glaze(options: Str) -> CommandResult { run_command("recipe analyses stock {options}") }

// The three files. The recipe and the stock are given without their headers.
pub data Inputs { analyses: Text, recipe: Text, stock: Text }

pub fn Inputs.glaze(self, options: Str) -> CommandResult {
  write_file("analyses", @analyses)
  write_file("recipe", "material,parts\n{@recipe}")
  write_file("stock", "material,grams\n{@stock}")
  glaze(options)
}

pub fn run_request(request: Request) -> CommandResult {
  for (name, text) in request.files() { write_file(name, text) }
  glaze(request.options())
}

// Checks all that's printed against the model, and returns the exit code.
pub fn run_checked(request: Request) -> Int {
  result = run_request(request)
  request.check(result.exit_code, result.stdout, result.stderr)
  costs_the_match =
    result.exit_code == 1 and glaze(Request { ..request, rules: [] }.options()).exit_code == 0
  expect result.stdout.contains("\nA blend matches without the limits.\n") == costs_the_match
  result.exit_code
}

pub fn refused(exit_code: u8, message: Str) -> CommandResult {
  CommandResult { exit_code, stderr: "glaze: {message}\n" }
}

test "refuses a wrong option" with scenarios {
  with_tool(() => {
    expect glaze("-b 500 -x tim") == refused(2, "--exclude: tim has no analysis")
    expect glaze("-b 500 -t CaO=1 -t cao=2") == refused(2, "--tolerance: CaO is given twice")
    expect glaze("-b 500 -t Si02=1").stderr.starts_with("glaze: --tolerance: Si02 isn't one of ")
    expect glaze("-b 500 -t SiO2=0") == refused(2, "--tolerance: must be above 0 (see --help)")
    expect glaze("-b 500 -s 0") == refused(2, "--step: must be above 0 (see --help)")
    expect glaze("-b 500 -s 0.3")
      == refused(2, "a batch of 500 g isn't a whole number of 0.3 g steps")
  })
}

test "refuses a malformed or repeated figure in an option" with scenarios {
  with_tool(() => {
    for figure in ["1,000", "500g", "0.0005", "ten"] {
      problem = "has to be a number with at most 3 decimal places (see --help)"
      expect glaze("-b {figure}") == refused(2, "--batch {problem}")
      expect glaze("-b 500 -s {figure}") == refused(2, "--step {problem}")
    }

    for figure in ["0,05", "0.00005", "5%"] {
      expect glaze("-b 500 -t SiO2={figure}")
        == refused(2, "--tolerance has to be a number with at most 4 decimal places (see --help)")
    }

    expect glaze("-b 0") == refused(2, "--batch: must be above 0 (see --help)")
    expect glaze("-b 1000000001") == refused(2, "--batch: must be 0 to 1000000000 (see --help)")
    expect glaze("-b 500 -b 600") == refused(2, "--batch was given twice (see --help)")
  })
}

test "the step is a gram unless it's given" with scenarios {
  with_tool(() => expect glaze("-b 500") == glaze("-b 500 -s 1"))
}

test "reads a Dutch spreadsheet's semicolons, decimal commas and line ends" with scenarios {
  recipe = "material;parts\r\nFrit 3124;79,5\r\nKaolin;11,5\r\nTin oxide;9\r\n"
  stock = "material;grams\r\nFrit 3124;397,7\r\nKaolin;57,9\r\nTin oxide;45,25\r\n"
  analyses = workshop.analyses().replace(",", ";").replace(".", ",").replace("\n", "\r\n") + "\r\n"
  stdout = """
    MATCH: as weighed, this blend meets every oxide tolerance.

    Weighing sheet for 500 g, in steps of 0.5 g
    Material   Grams  Running total  Percent
    Frit 3124  397.5          397.5    79.50
    Kaolin      57.5          455.0    11.50
    Tin oxide   45.0          500.0     9.00

    Unity formula, in moles for each mole of flux
    Oxide     Old     New  Difference  Tolerance
    Na2O   0.2809  0.2809      0.0000     0.0300
    K2O    0.0218  0.0218      0.0000     0.0300
    MgO    0.0010  0.0010      0.0000     0.0200
    CaO    0.6963  0.6963      0.0000     0.0300
    Al2O3  0.4167  0.4167      0.0000     0.0200
    B2O3   0.5438  0.5438      0.0000     0.0300
    SiO2   2.8510  2.8510      0.0000     0.1000
    SnO2   0.2076  0.2076      0.0000     0.0050
    TiO2   0.0020  0.0020      0.0000     0.0100
    P2O5   0.0006  0.0006      0.0000     0.0100
    Fe2O3  0.0020  0.0020      0.0000     0.0050

    Loss in firing: 1.6% old, 1.6% new. The batch fires to 492.0 g.
    Estimated thermal expansion (10^-7/K): 58.5 old, 58.5 new, change 0.0.

    """

  with_tool(() => {
    write_file("recipe", recipe)
    write_file("analyses", analyses)
    write_file("stock", stock)
    expect glaze("--batch 500 --step 0.5") == CommandResult { stdout }
  })
}

test "says why there's no blend at all" with scenarios {
  with_tool(() => {
    expect glaze("-b 2000 -s 20 -x wollastonite")
      == refused(3, "the usable stock comes to 1840 g, which is less than the batch")
    expect glaze("-b 500 -x wollastonite -x whiting")
      == refused(3, "none of the usable stock has a flux, so no blend of it has a unity formula")
  })
}

test "says which file is wrong" with scenarios {
  with_tool(() => {
    expect run_command("x analyses stock -b 1") == refused(2, "x: no such file or folder")
    expect run_command("stock analyses recipe -b 1")
      == refused(2, "stock: line 1: the columns must be \"material\" and \"parts\"")
    write_file("misspelled", "material,grams\nwhiting,900\nquarts,900\n")
    expect run_command("recipe analyses misspelled -b 1")
      == refused(2, "misspelled: line 3: quarts has no analysis")
    write_file("recipe", "material,parts\nchalk,1\n")
    expect glaze("-b 1") == refused(2, "recipe: line 2: chalk has no analysis")
    write_file("recipe", "material,parts\nquartz,1\n")
    expect glaze("-b 1") == refused(2, "the old recipe has no flux, so it has no unity formula")
  })
}

test "lost output isn't reported as a match" with scenarios {
  with_tool(() => {
    process = start_command("recipe analyses stock -b 500")
    process.close_output()
    expect process.wait_for_exit(1m) == 4
  })
}
