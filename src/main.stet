// The command line and the files. The other modules use no ports.
import cli
import io
import system
import ./chemistry
import ./inputs
import ./oxides { Oxide }

// Rebuilds a pottery glaze from the materials on the shelf.
data Options {
  recipe: cli.File,    // the old recipe, as CSV: material, parts
  analyses: cli.File,  // the materials, as CSV: material, each oxide's percentage, LOI
}

Options is cli.Cli { recipe as "RECIPE", analyses as "ANALYSES" }

data Failure { exit_code: u8, message: Text }

fn bad_input(take message: Text) -> Failure { Failure { exit_code: 2, message } }

fn read_file<T: Owned>(file: cli.File, parse: fn(Str) -> T fails inputs.Mistake) -> T {
  text = io.read_text(file.path()) catch e { fail bad_input("{e.unquoted()}") }
  parse(text) catch mistake { fail bad_input("{file.text()}: {mistake}") }
}

fn run(options: Options) -> u8 {
  catalog = read_file(options.analyses, text => inputs.read_analyses(text))
  original = read_file(options.recipe, text => inputs.read_portions(text, "parts", catalog))
  if chemistry.flux_amount(original) == 0 {
    fail bad_input("the old recipe has no flux, so it has no unity formula")
  }

  for oxide in Oxide.all {
    amount = chemistry.unity(original, oxide)
    if amount > 0.0 { Console.print("{oxide.symbol} {amount.to_fixed(4)}") }
  }

  0
}

fn main() -> u8 {
  options = cli.read<Options>("glaze") catch e { return cli.report(e) }
  run(options) catch failure {
    io.report(failure.exit_code, "glaze: {system.unquoted_line(failure.message)}")
  }
}
