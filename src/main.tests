// These tests run the real main on a simulated machine.
import server/scenarios { CommandResult, run_command, start_command, write_file }

const analyses = """
  material,SiO2,CaO,SnO2,LOI
  Quartz,100,,,
  Whiting,,56.03,,43.97
  Wollastonite,51.72,48.28,,
  Tin,,,100,
  """

fn with_tool(scene: fn()) {
  scenarios.run(
    main,
    autostart: false,
    files: [
      ("analyses", analyses),
      ("recipe", "material,parts\nwollastonite,95\ntin,5\n"),
      ("stock", "material,grams\nquartz,900\ntin,50\nwollastonite,500\nwhiting,900\n"),
    ],
    scene,
  )
}

fn glaze(options: Str) -> CommandResult { run_command("recipe analyses stock {options}") }

fn refused(exit_code: u8, message: Str) -> CommandResult {
  CommandResult { exit_code, stderr: "glaze: {message}\n" }
}

test "prints the sheet for a match" with scenarios {
  stdout = """
    MATCH: as weighed, this blend meets every oxide tolerance.

    Weighing sheet for 500 g, in steps of 0.5 g
    Material  Grams  Running total  Percent
    Whiting   301.0          301.0    60.20
    Quartz    180.5          481.5    36.10
    Tin        18.5          500.0     3.70

    Unity formula, in moles for each mole of flux
    Oxide     Old     New  Difference  Tolerance
    CaO    1.0000  1.0000      0.0000     0.0300
    SiO2   0.9998  0.9989     -0.0009     0.1000
    SnO2   0.0406  0.0408     +0.0003     0.0050

    Loss in firing: 0.0% old, 26.5% new. The batch fires to 367.7 g.
    Estimated thermal expansion (10^-7/K): 81.4 old, 81.4 new, change 0.0.

    """

  with_tool(() => {
    expect glaze("--batch 500 --step 0.5 --exclude WOLLASTONITE") == CommandResult { stdout }
  })
}

test "names the oxides that are missed, and exits with 1" with scenarios {
  with_tool(() => {
    result = glaze("-b 500 -x tin")
    expect result.exit_code == 1
    expect result.stdout.starts_with(
      "NO MATCH: the closest blend found is outside the tolerance for SnO2.\n"
    )
    expect result.stdout.contains("SnO2   0.0406  0.0000     -0.0406     0.0050  too low\n")
  })
}

test "says what a large change in expansion may do" with scenarios {
  with_tool(() => {
    expect glaze("-b 500 -x tin").stdout
      .ends_with("81.4 old, 84.0 new, change +2.6.\nThe new glaze is more likely to craze.\n")
    expect glaze("-b 1400 -x whiting").stdout.ends_with("more likely to shiver.\n")
  })
}

test "says when the scale is what prevents a match" with scenarios {
  with_tool(() => {
    hint = "\nA blend matches before rounding, so try a finer scale or a larger batch.\n"
    expect glaze("-b 500 -s 50").stdout.contains(hint)
    expect not glaze("-b 500 -x tin").stdout.contains(hint)
  })
}

test "warns of lead that the old glaze doesn't have, even in a match" with scenarios {
  with_tool(() => {
    write_file("analyses", "material,SiO2,CaO,PbO\nClean,52,48,\nLeaded,52,47.9,0.1\n")
    write_file("stock", "material,grams\nleaded,500\n")
    write_file("recipe", "material,parts\nclean,1\n")
    result = glaze("-b 500")
    expect result.exit_code == 0
    expect result.stdout.lines()[1]
      == "CAUTION: Leaded brings in lead (PbO), which the old glaze doesn't have."
    write_file("recipe", "material,parts\nleaded,1\n")
    expect not glaze("-b 500").stdout.contains("CAUTION")
  })
}

test "a tolerance can be changed" with scenarios {
  with_tool(() => {
    expect glaze("-b 500 -x tin -t sno2=0.0406").exit_code == 0
    expect glaze("-b 500 -x tin -t sno2=0.0405").exit_code == 1
  })
}

test "refuses a wrong option" with scenarios {
  with_tool(() => {
    expect glaze("-b 500 -x tim") == refused(2, "--exclude: tim has no analysis")
    expect glaze("-b 500 -t CaO=1 -t cao=2") == refused(2, "--tolerance: CaO is given twice")
    expect glaze("-b 500 -t Si02=1").stderr.starts_with("glaze: --tolerance: Si02 isn't one of ")
    expect glaze("-b 500 -t SiO2=0") == refused(2, "--tolerance: must be above 0 (see --help)")
    expect glaze("-b 500 -s 0") == refused(2, "--step: must be above 0 (see --help)")
    expect glaze("-b 500 -s 0.3")
      == refused(2, "a batch of 500 g isn't a whole number of 0.3 g steps")
  })
}

test "says why there's no blend at all" with scenarios {
  with_tool(() => {
    expect glaze("-b 2000 -s 20 -x wollastonite")
      == refused(3, "the usable stock comes to 1840 g, which is less than the batch")
    expect glaze("-b 500 -x wollastonite -x whiting")
      == refused(3, "none of the usable stock has a flux, so no blend of it has a unity formula")
  })
}

test "says which file is wrong" with scenarios {
  with_tool(() => {
    expect run_command("x analyses stock -b 1") == refused(2, "x: no such file or folder")
    expect run_command("stock analyses recipe -b 1")
      == refused(2, "stock: line 1: the columns must be \"material\" and \"parts\"")
    write_file("recipe", "material,parts\nchalk,1\n")
    expect glaze("-b 1") == refused(2, "recipe: line 2: chalk has no analysis")
    write_file("recipe", "material,parts\nquartz,1\n")
    expect glaze("-b 1") == refused(2, "the old recipe has no flux, so it has no unity formula")
  })
}

test "lost output isn't reported as a match" with scenarios {
  with_tool(() => {
    process = start_command("recipe analyses stock -b 500")
    process.close_output()
    expect process.wait_for_exit(1m) == 4
  })
}
