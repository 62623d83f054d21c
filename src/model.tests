// Checks a printed sheet against SPEC.md, README.md and NOTES.md, with none of the program's own
// code or tables. Keep it that way, or one slip would change both.

// Each oxide's symbol, molar mass and default tolerance. The first nine are the fluxes.
pub const oxides: List<(Text, F64, F64)> = [
  ("Li2O", 29.881, 0.01),
  ("Na2O", 61.979, 0.03),
  ("K2O", 94.196, 0.03),
  ("MgO", 40.304, 0.02),
  ("CaO", 56.077, 0.03),
  ("SrO", 103.619, 0.02),
  ("BaO", 153.326, 0.005),
  ("ZnO", 81.379, 0.02),
  ("PbO", 223.199, 0.005),
  ("Al2O3", 101.961, 0.02),
  ("B2O3", 69.620, 0.03),
  ("SiO2", 60.084, 0.1),
  ("SnO2", 150.709, 0.005),
  ("ZrO2", 123.223, 0.01),
  ("TiO2", 79.866, 0.01),
  ("P2O5", 141.945, 0.01),
  ("Fe2O3", 159.688, 0.005),
  ("MnO", 70.937, 0.002),
  ("Sb2O3", 291.518, 0.002),
  ("CuO", 79.545, 0.001),
  ("NiO", 74.693, 0.001),
  ("CoO", 74.933, 0.0005),
  ("Cr2O3", 151.990, 0.0005),
]

pub const flux_count = 9

pub type Figure = Decimal(3)

// All that the three files and `--exclude` say about one material.
pub data Jar {
  name: Text,
  percents: Map<Text, Figure>,
  loss: Figure = 0,
  parts: Figure = 0,
  grams: Figure = 0,
  is_excluded: Bool = false,
}

// `tolerances` has only those that are given by `--tolerance`.
pub data Request {
  jars: List<Jar>,
  step: Figure,
  step_count: Int,
  tolerances: Map<Text, F64> = Map(),
  is_dutch: Bool = false,
}

pub fn Request.files(self) -> List<(Text, Text)> {
  var analyses = "material,{oxides.map(oxide => oxide.0).join(",")},LOI\n"
  var recipe = "material,parts\n", stock = "material,grams\n"
  for jar in @jars {
    cells = oxides.map(oxide => jar.percents.get(oxide.0)?.text() else "")
    analyses.add("{jar.name},{cells.join(",")},{jar.loss}\n")
    recipe.add("{jar.name},{jar.parts}\n")
    stock.add("{jar.name},{jar.grams}\n")
  }

  [("analyses", analyses), ("recipe", recipe), ("stock", stock)].map(((name, text)) => {
    (Text(name), if @is_dutch { text.replace(",", ";").replace(".", ",") } else { text })
  })
}

pub fn Request.options(self) -> Text {
  var options = "-b {@batch()} -s {@step}"
  for jar in @jars {
    if jar.is_excluded { options.add(" -x {jar.name.upper_ascii()}") }
  }

  for symbol, tolerance in @tolerances { options.add(" -t {symbol}={tolerance.to_fixed(4)}") }
  options
}

fn Request.batch(self) -> Figure { @step * @step_count }

// The moles of each oxide that a gram leaves after firing.
fn Jar.moles(self) -> List<F64> {
  total = F64(@percents.values().sum())
  oxides.map(((symbol, molar_mass, _)) => {
    percent = F64(@percents.get(symbol) else 0)
    if percent == 0.0 { 0.0 } else { percent / total * (1.0 - F64(@loss) / 100.0) / molar_mass }
  })
}

fn Jar.has_flux(self) -> Bool { @moles()[..flux_count].sum() > 0.0 }

fn Jar.is_usable(self) -> Bool { not @is_excluded and @loss <= 90 and @moles().sum() > 0.0 }

fn Request.formula(self, weights: [Figure]) -> List<F64> {
  var moles = List.filled(oxides.size, 0.0)
  for at, jar in @jars {
    for oxide, amount in jar.moles() { moles[oxide] += F64(weights[at]) * amount }
  }

  moles.map(amount => amount / moles[..flux_count].sum())
}

fn Request.loss(self, weights: [Figure]) -> F64 {
  List.filled_by(@jars.size, at => F64(weights[at]) * F64(@jars[at].loss)).sum()
    / F64(weights.sum())
}

// The exit code, if there should be no sheet.
fn Request.refusal(self) -> Int? {
  if not @jars.any(jar => jar.parts > 0 and jar.has_flux()) { return 2 }
  usable = @jars.filter(jar => jar.is_usable() and jar.grams >= @step)
  is_enough = usable.sum(jar => jar.grams.units / @step.units) >= @step_count
  if is_enough and usable.any(jar => jar.has_flux()) { none } else { 3 }
}

pub fn Request.check(self, exit_code: Int, printed: Str) {
  if @refusal() is some(code) {
    expect exit_code == code and printed == ""
    return
  }

  [heading, weighing, formula, firing] =
    printed.split_text("\n\n").list() else panic("a sheet has four parts")
  weights = @check_weighing(weighing.lines())
  missed = @check_formula(formula.lines(), weights).join(", ")
  expect exit_code == if missed.is_empty() { 0 } else { 1 }
  expect heading.lines()[0]
    == if missed.is_empty() {
      "MATCH: as weighed, this blend meets every oxide tolerance."
    } else {
      "NO MATCH: the closest blend found is outside the tolerance for {missed}."
    }

  expect heading.lines().filter(line => line.starts_with("CAUTION")).join("\n")
    == @cautions(weights, formula.lines()).join("\n")
  @check_firing(firing.lines()[0], weights)
}

// Whether the printed figure is this one, rounded to as many decimals as are printed.
fn shows(printed: Str, figure: F64) -> Bool {
  last_digit = F64(10).powi(-(printed.cut('.').1?.size else 0))
  printed.to_float() is some(shown) and (shown - figure).abs() <= 0.51 * last_digit
}

// Returns the printed weight of each jar.
fn Request.check_weighing(self, lines: [Str]) -> List<Figure> {
  var weights = List.filled(@jars.size, Figure(0)), previous = @batch()
  for line in lines[2..] {
    [name, grams, total, percent] = line.words().list() else panic("a row has four cells")
    at = @jars.find_where(jar => jar.name == name) else panic("a row names a material")
    weight = Figure.read(grams) else panic("a weight is a number")
    expect weights[at] == 0 and @jars[at].is_usable()
    expect 0 < weight <= min(@jars[at].grams, previous) and weight % @step == 0
    weights[at] = weight
    previous = weight
    expect Figure.read(total) == weights.sum()
    expect shows(percent, 100.0 * F64(weight) / F64(@batch()))
  }

  expect weights.sum() == @batch()
  weights
}

// Returns the oxides that the table marks as missed.
fn Request.check_formula(self, lines: [Str], weights: [Figure]) -> List<Text> {
  before = @formula(@jars.map(jar => jar.parts))
  after = @formula(weights)
  var missed = List<Text>(), next = 2
  for at, (symbol, _, default_tolerance) in oxides {
    if before[at] == 0.0 and after[at] == 0.0 { continue }
    tolerance = @tolerances.get(symbol) else default_tolerance
    difference = after[at] - before[at]
    cells = lines[next].words().list()
    next += 1
    expect cells[0] == symbol and cells[4] == tolerance.to_fixed(4)
    expect shows(cells[1], before[at])
      and shows(cells[2], after[at])
      and shows(cells[3], difference)

    mark = cells[5..].join(" ")
    if difference.abs() < 0.9999 * tolerance { expect mark == "" }
    if difference > 1.0001 * tolerance { expect mark == "too high" }
    if difference < -1.0001 * tolerance { expect mark == "too low" }
    if mark != "" { missed.push(symbol) }
  }

  expect lines.size == next
  missed
}

// Whether the table prints a New figure for the oxide that's above the Old one.
fn shows_a_rise(formula: [Str], symbol: Str) -> Bool {
  row = formula.first_where(line => line.starts_with("{symbol} ")) else return false
  [before, after] = row.words().list()[1..3].filter_map(cell => cell.to_float())
    else panic("a row begins with two figures")
  after > before
}

fn Request.cautions(self, weights: [Figure], formula: [Str]) -> List<Text> {
  var lines = List<Text>()
  for (poison, symbol) in [("lead", "PbO"), ("barium", "BaO")] {
    oxide = oxides.find_where(row => row.0 == symbol) else panic("it's listed")
    had_some = @jars.any(jar => jar.parts > 0 and jar.moles()[oxide] > 0.0)
    if had_some and not shows_a_rise(formula, symbol) { continue }
    ending = if had_some {
      "and the new glaze has more than the old"
    } else {
      "which the old glaze doesn't have"
    }

    for at, jar in @jars {
      if weights[at] == 0 or jar.moles()[oxide] == 0.0 { continue }
      lines.push("CAUTION: {jar.name} brings in {poison} ({symbol}), {ending}.")
    }
  }

  lines
}

fn Request.check_firing(self, line: Str, weights: [Figure]) {
  [_, _, _, before, _, after, _, _, _, _, _, fired, _] =
    line.words().list() else panic("the line has three figures")
  expect shows(before.trim_suffix("%"), @loss(@jars.map(jar => jar.parts)))
  expect shows(after.trim_suffix("%"), @loss(weights))
  expect shows(fired, F64(@batch()) * (1.0 - @loss(weights) / 100.0))
}
