// These tests run the real main on a simulated machine.
import server/scenarios { CommandResult, run_command, write_file }

fn with_tool(scene: fn()) {
  files = [
    ("analyses", "material,SiO2,CaO,LOI\nquartz,100,,\nwhiting,,56.03,43.97\n"),
    ("recipe", "material,parts\nquartz,60.084\nwhiting,100.087\n"),
  ]

  scenarios.run(main, autostart: false, files: files.map(x => (x.0, x.1.bytes)), scene)
}

fn refused(message: Str) -> CommandResult {
  CommandResult { exit_code: 2, stderr: "glaze: {message}\n" }
}

test "prints the unity formula" with scenarios {
  with_tool(() => {
    expect run_command("recipe analyses") == CommandResult { stdout: "CaO 1.0000\nSiO2 1.0000\n" }
  })
}

test "says which file is wrong" with scenarios {
  with_tool(() => {
    expect run_command("x analyses") == refused("x: no such file or folder")
    write_file("recipe", "material,parts\nchalk,1\n")
    expect run_command("recipe analyses") == refused("recipe: line 2: chalk has no analysis")
  })
}
