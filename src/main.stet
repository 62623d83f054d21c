// The command line and the files. The other modules use no ports.
import cli
import io
import system
import ./inputs { Catalog, is_same_name }
import ./limits { Hundredths, Limit, Share, Subject }
import ./matching { Target }
import ./oxides { Oxide, Tolerance, oxide_count }
import ./sheet
import ./substitution { Job, Weight }

// Rebuilds a pottery glaze from the materials on the shelf.
data Options {
  recipe: cli.File,     // the old recipe, as CSV: material, parts
  analyses: cli.File,   // the materials, as CSV: material, each oxide's percentage, LOI, kind
  stock: cli.File,      // what's on the shelf, as CSV: material, grams
  batch: Weight,        // how much to make
  step: Weight = 1,     // the smallest step of the scale
  exclude: List<Text>,  // leave this material out
  // how far an oxide may be off in the unity formula, as in SiO2=0.05
  tolerance: List<(Text, Tolerance)>,
  min: List<NamedShare>,  // the least share of a material or a kind, as in clay=10
  max: List<NamedShare>,  // the most, as in soluble=0
}

Options is cli.Cli {
  recipe as "RECIPE"
  analyses as "ANALYSES"
  stock as "STOCK"
  batch as "-b --batch GRAMS"
  step as "-s --step GRAMS"
  exclude as "-x --exclude MATERIAL"
  tolerance as "-t --tolerance OXIDE=MOLES"
  min as "--min NAME=PERCENT"
  max as "--max NAME=PERCENT"
}

data NamedShare { name: Text, share: Share }

NamedShare is Shown {
  fn text(self) -> Text { "{@name}={@share}" }
}

NamedShare is FromText {
  misfit = "must be a name, = and a number from 0 to 100 with at most 2 decimals"

  // The name may have an equals sign too.
  fn read(text: Str) -> NamedShare? {
    (name, digits) = text.cut_last('=')
    NamedShare { name, share: try Share.of(try Hundredths.read(try digits)) }
  }
}

table Outcome | exit_code: u8 {
  matched     | 0
  unmatched   | 1
  bad_input   | 2
  no_blend    | 3
  output_lost | 4
}

data Failure { outcome: Outcome, message: Text }

fn bad_input(take message: Text) -> Failure { Failure { outcome: :bad_input, message } }

fn read_file<T: Owned>(file: cli.File, parse: fn(Str) -> T fails inputs.Mistake) -> T {
  text = io.read_text(file.path()) catch e { fail bad_input("{e.unquoted()}") }
  parse(text) catch mistake { fail bad_input("{file.text()}: {mistake}") }
}

// A misspelled name is refused, or the material that she meant would stay in the blend.
fn read_exclusions(names: [Text], catalog: Catalog) -> List<Text> {
  claim succeeds == every name in names { catalog.find(name) is not none }
  claim if succeeds {
    result.size == names.size
      and every i in 0..names.size { catalog.find(names[i])?.name == result[i] }
  }

  names.map(
    name => catalog.find(name)?.name else fail bad_input("--exclude: {name} has no analysis")
  )
}

// Each tolerance that's given names an oxide and is used for it, and the others keep their
// defaults.
spec fn are_as_given(tolerances: [Tolerance; oxide_count], given: [(Text, Tolerance)]) -> Bool {
  are_used = every pair in given {
    Oxide.from_symbol(pair.0) is some(oxide) and tolerances[Int(oxide)] == pair.1
  }

  are_used and every oxide in Oxide.all {
    tolerances[Int(oxide)] == oxide.default_tolerance
      or any pair in given { Oxide.from_symbol(pair.0) == oxide }
  }
}

fn read_tolerances(given: [(Text, Tolerance)]) -> [Tolerance; oxide_count] {
  claim if succeeds { are_as_given(result, given) }

  var tolerances = matching.default_tolerances(), seen = Set<Oxide>()
  for at, (symbol, tolerance) in given {
    // The claim holds of the pairs that have been read.
    invariant are_as_given(tolerances, given[..at])
    invariant every pair in given[..at] {
      Oxide.from_symbol(pair.0) is some(named) and seen.has(named)
    }

    oxide = Oxide.from_symbol(symbol)
      else fail bad_input("--tolerance: {symbol} isn't one of {oxides.symbols()}")
    if not seen.add(oxide) { fail bad_input("--tolerance: {oxide.symbol} is given twice") }
    tolerances[Int(oxide)] = tolerance
  }

  tolerances
}

spec fn are_shares_given(
  shares: Map<Subject, Share>,
  given: [NamedShare],
  subjects: [Subject],
) -> Bool {
  (every named in given {
    any subject in subjects {
      subject.is_named(named.name) and shares.get(subject) == named.share
    }
  })
    and every subject, share in shares {
      any named in given { subject.is_named(named.name) and share == named.share }
    }
}

fn read_shares(option: Str, given: [NamedShare], subjects: [Subject]) -> Map<Subject, Share> {
  claim if fails Failure(failure) { failure.outcome == :bad_input }
  claim if succeeds { are_shares_given(result, given, subjects) }

  var shares = Map<Subject, Share>()
  for at, NamedShare { name, share } in given {
    invariant are_shares_given(shares, given[..at], subjects)

    subject = match subjects.filter(subject => subject.is_named(name)) {
      [only] => only
      [] => fail bad_input("{option}: {name} is neither a material nor a kind")
      else => fail bad_input("{option}: {name} is both a material and a kind")
    }

    if shares.has(subject) { fail bad_input("{option}: {subject.label()} is given twice") }
    shares[subject] = share
  }

  shares
}

// Each `--min` and `--max` is in the limit on something of that name, and no limit has any other
// figure.
spec fn are_limits_given(given: [Limit], options: Options) -> Bool {
  (every named in options.min {
    any limit in given {
      limit.subject.is_named(named.name) and limit.least == named.share
    }
  })
    and (every named in options.max {
      any limit in given {
        limit.subject.is_named(named.name) and limit.most == named.share
      }
    })
    and every limit in given {
      (limit.least is none or any named in options.min {
        limit.subject.is_named(named.name) and limit.least == named.share
      })
        and (limit.most is none or any named in options.max {
          limit.subject.is_named(named.name) and limit.most == named.share
        })
    }
}

// The limits are in the subjects' order.
fn read_limits(options: Options, subjects: [Subject]) -> List<Limit> {
  claim if fails Failure(failure) { failure.outcome == :bad_input }
  claim if succeeds {
    are_limits_given(result, options) and limits.are_distinct(result)
  }

  minimums = read_shares("--min", options.min, subjects)
  maximums = read_shares("--max", options.max, subjects)
  var given = List<Limit>()
  for at, subject in subjects {
    invariant every limit in given {
      limit.least == minimums.get(limit.subject) and limit.most == maximums.get(limit.subject)
    }

    invariant every done in subjects[..at] {
      if minimums.has(done) or maximums.has(done) {
        any limit in given { limit.subject == done }
      }
    }

    limit = Limit { subject, least: minimums.get(subject), most: maximums.get(subject) }
    if limit.least is some(least) and limit.most is some(most) and least > most {
      fail bad_input("the --min of {subject.label()} is above its --max")
    }

    if limit.least is not none or limit.most is not none { given.push_unique(limit) }
  }

  given
}

fn read_job(options: Options) -> Job {
  claim if fails Failure(failure) { failure.outcome == :bad_input }
  claim if succeeds {
    result.batch == options.batch
      and result.step == options.step
      and are_as_given(result.target.tolerances, options.tolerance)
  }

  claim if succeeds {
    are_limits_given(result.limits, options) and limits.are_distinct(result.limits)
  }

  // The old recipe and the stock are just as they were read, whatever is excluded.
  claim if succeeds {
    inputs.read_portions(heading: "parts") returned result.target.original
      and inputs.read_portions(heading: "grams") returned result.stock
  }

  claim if succeeds {
    inputs.has_no_repeats(result.target.original) and inputs.has_no_repeats(result.stock)
  }

  // A material in stock is excluded exactly when an `--exclude` names it, whatever the capitals.
  claim if succeeds {
    every jar in result.stock {
      result.excluded.has(jar.material.name)
        == any name in options.exclude { is_same_name(name, jar.material.name) }
    }
  }

  catalog = read_file(options.analyses, text => inputs.read_analyses(text))
  original = read_file(options.recipe, text => inputs.read_portions(text, "parts", catalog))
  subjects = catalog.subjects()
  Job {
    target: Target { original, tolerances: read_tolerances(options.tolerance) },
    stock: read_file(options.stock, text => inputs.read_portions(text, "grams", catalog)),
    excluded: read_exclusions(options.exclude, catalog),
    batch: options.batch,
    step: options.step,
    limits: read_limits(options, subjects),
    subjects,
  }
}

fn run(options: Options) -> Outcome {
  job = read_job(options)
  substitute = job.rebuild() catch obstacle {
    outcome: Outcome = match obstacle {
      :uneven_batch | :no_flux_in_recipe => :bad_input
      :no_flux_in_stock | :short_stock(_) | :impossible_limits(_) | :unsolved => :no_blend
    }

    fail Failure { outcome, message: sheet.explain(job, obstacle) }
  }

  io.write_stdout(sheet.render(job, substitute)) catch e {
    fail Failure { outcome: :output_lost, message: "the sheet is incomplete: {e.unquoted()}" }
  }

  for warning in sheet.warnings(job, substitute) {
    Log.line("glaze: {system.unquoted_line(warning)}")
  }

  if substitute.is_match() { :matched } else { :unmatched }
}

fn main() -> u8 {
  // Apart from the help, all that's printed is the sheet of the blend for these options.
  claim never uses Console except [cli.read, cli.report, io.write_stdout]
  claim before io.write_stdout(printed) {
    any cli.read<Options>(_, _, _, _, _) returned options {
      any sheet.render(job, substitute) returned text {
        printed == text.bytes
          and read_job(options) returned job
          and Job.rebuild(job) returned substitute
      }
    }
  }

  // Apart from the help, it reports success only for a match whose sheet was written.
  claim if result == 0 {
    cli.report returned 0
      or (io.write_stdout returned _
        and any Job.rebuild(_) returned substitute { substitute.is_match() })
  }

  options = cli.read<Options>("glaze", reject_repeats: true) catch e { return cli.report(e) }
  outcome = run(options) catch failure {
    return io.report(failure.outcome.exit_code, "glaze: {system.unquoted_line(failure.message)}")
  }

  outcome.exit_code
}
