// Checks a printed sheet against SPEC.md, README.md and NOTES.md, with none of the program's own
// code or tables. Keep it that way, or one slip would change both.

// Each oxide's symbol, molar mass and default tolerance. The first nine are the fluxes.
pub const oxides: List<(Text, F64, F64)> = [
  ("Li2O", 29.881, 0.01),
  ("Na2O", 61.979, 0.03),
  ("K2O", 94.196, 0.03),
  ("MgO", 40.304, 0.02),
  ("CaO", 56.077, 0.03),
  ("SrO", 103.619, 0.02),
  ("BaO", 153.326, 0.005),
  ("ZnO", 81.379, 0.02),
  ("PbO", 223.199, 0.005),
  ("Al2O3", 101.961, 0.02),
  ("B2O3", 69.620, 0.03),
  ("SiO2", 60.084, 0.1),
  ("SnO2", 150.709, 0.005),
  ("ZrO2", 123.223, 0.01),
  ("TiO2", 79.866, 0.01),
  ("P2O5", 141.945, 0.01),
  ("Fe2O3", 159.688, 0.005),
  ("MnO", 70.937, 0.002),
  ("Sb2O3", 291.518, 0.002),
  ("CuO", 79.545, 0.001),
  ("NiO", 74.693, 0.001),
  ("CoO", 74.933, 0.0005),
  ("Cr2O3", 151.990, 0.0005),
]

pub const flux_count = 9

pub type Figure = Decimal(3)

// All that the three files and `--exclude` say about one material.
pub data Jar {
  name: Text,
  kind: Text = "",
  percents: Map<Text, Figure>,
  loss: Figure = 0,
  parts: Figure = 0,
  grams: Figure = 0,
  is_excluded: Bool = false,
}

pub type Percentage = Decimal(2)

// What `--min` and `--max` say about a material or a kind.
pub data Rule { name: Text, least: Percentage?, most: Percentage? }

// `tolerances` has only those that are given by `--tolerance`.
pub data Request {
  jars: List<Jar>,
  step: Figure,
  step_count: Int,
  tolerances: Map<Text, F64> = Map(),
  rules: List<Rule> = [],
  is_dutch: Bool = false,
}

pub fn Request.files(self) -> List<(Text, Text)> {
  has_kinds = @jars.any(jar => jar.kind != "")
  var analyses = "material,{oxides.map(oxide => oxide.0).join(",")},LOI"
  analyses.add(if has_kinds { ",kind\n" } else { "\n" })
  var recipe = "material,parts\n", stock = "material,grams\n"
  for jar in @jars {
    cells = oxides.map(oxide => jar.percents.get(oxide.0)?.text() else "")
    analyses.add("{jar.name},{cells.join(",")},{jar.loss}")
    analyses.add(if has_kinds { ",{jar.kind}\n" } else { "\n" })
    recipe.add("{jar.name},{jar.parts}\n")
    stock.add("{jar.name},{jar.grams}\n")
  }

  [("analyses", analyses), ("recipe", recipe), ("stock", stock)].map(((name, text)) => {
    (Text(name), if @is_dutch { text.replace(",", ";").replace(".", ",") } else { text })
  })
}

pub fn Request.options(self) -> Text {
  var options = "-b {@batch()} -s {@step}"
  for jar in @jars {
    if jar.is_excluded { options.add(" -x {jar.name.upper_ascii()}") }
  }

  for symbol, tolerance in @tolerances { options.add(" -t {symbol}={tolerance.to_fixed(4)}") }
  for rule in @rules {
    if rule.least is some(least) { options.add(" --min {rule.name.upper_ascii()}={least}") }
    if rule.most is some(most) { options.add(" --max {rule.name}={most}") }
  }

  options
}

fn Request.batch(self) -> Figure { @step * @step_count }

// The moles of each oxide that a gram leaves after firing.
fn Jar.moles(self) -> List<F64> {
  total = F64(@percents.values().sum())
  oxides.map(((symbol, molar_mass, _)) => {
    percent = F64(@percents.get(symbol) else 0)
    if percent == 0.0 { 0.0 } else { percent / total * (1.0 - F64(@loss) / 100.0) / molar_mass }
  })
}

fn Jar.has_flux(self) -> Bool { @moles()[..flux_count].sum() > 0.0 }

fn Jar.is_usable(self) -> Bool { not @is_excluded and @loss <= 90 and @moles().sum() > 0.0 }

fn Request.formula(self, weights: [Figure]) -> List<F64> {
  var moles = List.filled(oxides.size, 0.0)
  for at, jar in @jars {
    for oxide, amount in jar.moles() { moles[oxide] += F64(weights[at]) * amount }
  }

  moles.map(amount => amount / moles[..flux_count].sum())
}

// The oxide's share of the fired glaze.
fn Request.percent_by_weight(self, weights: [Figure], oxide: Int) -> F64 {
  formula = @formula(weights)
  grams = List.filled_by(oxides.size, at => formula[at] * oxides[at].1)
  100.0 * grams[oxide] / grams.sum()
}

fn Request.loss(self, weights: [Figure]) -> F64 {
  List.filled_by(@jars.size, at => F64(weights[at]) * F64(@jars[at].loss)).sum()
    / F64(weights.sum())
}

fn Jar.is_called(self, name: Str) -> Bool { @name == name or @kind == name }

fn Rule.is_kept(self, part: Int, whole: Int) -> Bool {
  (@least?.units else 0) * whole <= part * 10_000 <= (@most?.units else 10_000) * whole
}

// A number of steps that some jars can make, and whether that has any flux.
data Heap { steps: Int, has_flux: Bool }

fn Request.mixed(self, heaps: [Heap], others: [Heap]) -> List<Heap> {
  var sums = Set<Heap>()
  for a in heaps {
    for b in others {
      if a.steps + b.steps > @step_count { continue }
      _ = sums.add(Heap { steps: a.steps + b.steps, has_flux: a.has_flux or b.has_flux })
    }
  }

  sums.keys()
}

// Tries every weight of every jar, one kind at a time.
fn Request.can_keep(self, rules: [Rule]) -> Bool {
  var batches: List<Heap> = [Heap { steps: 0, has_flux: false }]
  for kind in Set.of(@jars.map(jar => jar.kind)) {
    var heaps: List<Heap> = [Heap { steps: 0, has_flux: false }]
    for jar in @jars.filter(jar => jar.kind == kind) {
      most = if jar.is_usable() { min(jar.grams.units / @step.units, @step_count) } else { 0 }
      choices =
        List.filled_by(most + 1, steps => Heap { steps, has_flux: steps > 0 and jar.has_flux() })
      heaps = @mixed(heaps, @keeping(rules, jar.name, choices))
    }

    batches = @mixed(batches, @keeping(rules, kind, heaps))
  }

  batches.has(Heap { steps: @step_count, has_flux: true })
}

fn Request.keeping(self, rules: [Rule], name: Str, heaps: [Heap]) -> List<Heap> {
  heaps.filter(
    heap => rules.all(rule => rule.name != name or rule.is_kept(heap.steps, @step_count))
  )
}

fn Request.check_impossible_limits(self, message: Str) {
  impossible = @rules.filter(rule => not @can_keep([rule]))
  named = @rules.filter(rule => message.contains(rule.name))
  expect named.size == min(impossible.size, 1) and named.all(rule => impossible.has(rule))
}

// The exit code, if there should be no sheet.
fn Request.refusal(self) -> Int? {
  if not @jars.any(jar => jar.parts > 0 and jar.has_flux()) { return 2 }
  usable = @jars.filter(jar => jar.is_usable() and jar.grams >= @step)
  is_enough = usable.sum(jar => jar.grams.units / @step.units) >= @step_count
  if is_enough and usable.any(jar => jar.has_flux()) { none } else { 3 }
}

pub fn Request.check(self, exit_code: Int, printed: Str, message: Str) {
  if @refusal() is some(code) {
    expect exit_code == code and printed == "" and not message.contains("limits")
    return
  }

  if not @rules.is_empty() and not @can_keep(@rules) {
    expect exit_code == 3 and printed == "" and message.contains("limits")
    @check_impossible_limits(message)
    return
  }

  var parts = printed.split_text("\n\n").list()
  has_additions = parts[2].starts_with("Additions")
  additions = if has_additions { parts.remove(2).lines()[2..].map(line => Text(line)) } else { [] }
  has_shares = not @rules.is_empty() or @jars.any(jar => jar.kind != "")
  shares = if has_shares { parts.remove(2).lines()[2..].map(line => Text(line)) } else { [] }
  [heading, weighing, formula, firing] = parts else panic("a sheet has four other parts")
  weights = @check_weighing(weighing.lines())
  expect has_additions == not additions.is_empty()
  doubts = @doubts(weights)
  expect message.starts_with(doubts)
  @check_additions(additions, message[doubts.size..].lines(), weights)
  @check_shares(shares, weights)
  missed = @check_formula(formula.lines(), weights).join(", ")
  expect exit_code == if missed.is_empty() { 0 } else { 1 }
  for plain in @plain_recipes().filter(plain => @is_usable_match(plain)) {
    expect missed.is_empty() and length(weights) <= length(plain)
  }

  expect heading.lines()[0]
    == if missed.is_empty() {
      "MATCH: as weighed, this blend meets every oxide tolerance."
    } else {
      "NO MATCH: the closest blend found is outside the tolerance for {missed}."
    }

  expect heading.lines().filter(line => line.starts_with("CAUTION")).join("\n")
    == @cautions(weights, formula.lines()).join("\n")
  @check_firing(firing.lines()[0], weights)
}

fn length(weights: [Figure]) -> Int { weights.count(weight => weight > 0) }

// Each weight is rounded down, and the largest remainders get the spare steps.
pub fn Request.rounded_recipe(self) -> List<Figure> {
  parts = @jars.map(jar => if jar.loss > 90 { 0 } else { jar.parts.units })
  whole = parts.sum()
  if whole == 0 { return List.filled(parts.size, Figure(0)) }
  var steps = parts.map(share => share * @step_count / whole)
  spare = @step_count - steps.sum()
  order =
    List.filled_by(parts.size, at => at).sorted_by(at => (-(parts[at] * @step_count % whole), at))
  for at in order[..spare] { steps[at] += 1 }
  steps.map(count => @step * count)
}

// The rounded recipe, or its swaps if the stock is short of exactly one of its weights.
fn Request.plain_recipes(self) -> List<List<Figure>> {
  rounded = @rounded_recipe()
  positions = List.filled_by(@jars.size, at => at)
  [short] = positions.filter(at => not @jars[at].can_give(rounded[at])) else return [rounded]
  positions.filter(at => at != short).map(other => {
    var swapped = copy rounded
    swapped[other] += rounded[short]
    swapped[short] = 0
    swapped
  })
}

fn Jar.can_give(self, weight: Figure) -> Bool { weight == 0 or (@is_usable() and weight <= @grams) }

// Whether it fits the usable stock, keeps the limits and is clearly within every tolerance.
fn Request.is_usable_match(self, weights: [Figure]) -> Bool {
  for at, jar in @jars {
    if not jar.can_give(weights[at]) { return false }
  }

  before = @formula(@jars.map(jar => jar.parts))
  after = @formula(weights)
  for at, (symbol, _, default_tolerance) in oxides {
    tolerance = @tolerances.get(symbol) else default_tolerance
    if not ((after[at] - before[at]).abs() < 0.9999 * tolerance) { return false }
  }

  @rules.all(rule => rule.is_kept(@weight_called(rule.name, weights), @batch().units))
}

// Whether the printed figure is this one, rounded to as many decimals as are printed.
fn shows(printed: Str, figure: F64) -> Bool {
  last_digit = F64(10).powi(-(printed.cut('.').1?.size else 0))
  printed.to_float() is some(shown) and (shown - figure).abs() <= 0.51 * last_digit
}

// Returns the printed weight of each jar.
fn Request.check_weighing(self, lines: [Str]) -> List<Figure> {
  var weights = List.filled(@jars.size, Figure(0)), previous = @batch()
  for line in lines[2..] {
    [name, grams, total, percent] = line.words().list() else panic("a row has four cells")
    at = @jars.find_where(jar => jar.name == name) else panic("a row names a material")
    weight = Figure.read(grams) else panic("a weight is a number")
    expect weights[at] == 0 and @jars[at].is_usable()
    expect 0 < weight <= min(@jars[at].grams, previous) and weight % @step == 0
    weights[at] = weight
    previous = weight
    expect Figure.read(total) == weights.sum()
    expect shows(percent, 100.0 * F64(weight) / F64(@batch()))
  }

  expect weights.sum() == @batch()
  weights
}

fn Request.weight_called(self, name: Str, weights: [Figure]) -> Int {
  List
    .filled_by(@jars.size, at => if @jars[at].is_called(name) { weights[at].units } else { 0 })
    .sum()
}

// The warnings about analyses, which come before any about gum.
fn Request.doubts(self, weights: [Figure]) -> Text {
  var lines = ""
  for at, jar in @jars {
    total = jar.percents.values().sum() + jar.loss
    if total <= 105 or (jar.parts == 0 and weights[at] == 0) { continue }
    figure = F64(total.units) / 1000.0
    lines.add("glaze: check the analysis of {jar.name}, which comes to {figure}% with its LOI\n")
  }

  lines
}

fn Jar.is_gum(self) -> Bool {
  @loss == 100 or @percents.values().all(percent => percent == 0)
}

// The jar's share of the batch, to the nearest step.
fn Request.dose(self, jar: Jar) -> Figure {
  whole = @jars.filter(other => not other.is_gum()).sum(other => other.parts.units)
  scaled = @step_count * jar.parts.units
  @step * (scaled / whole + if 2 * (scaled % whole) >= whole { 1 } else { 0 })
}

fn Request.check_additions(self, rows: [Text], warnings: [Str], blend: [Figure]) {
  var weights = copy blend, next = 0, next_warning = 0
  for at, jar in @jars {
    if not jar.is_gum() or jar.is_excluded or @dose(jar) == 0 { continue }
    weights[at] = @dose(jar)
    are_limits_kept = @rules.all(rule => {
      rule.most is none or rule.is_kept(@weight_called(rule.name, weights), @batch().units)
    })

    if weights[at] > jar.grams or not are_limits_kept {
      warning = warnings[next_warning]
      next_warning += 1
      expect warning.starts_with("glaze: {jar.name} is left off the sheet")
      expect Figure.read(warning.words().list()[8]) == weights[at]
      expect warning.contains(if weights[at] > jar.grams { "in stock" } else { "--max" })
      weights[at] = 0
      continue
    }

    [name, grams] = rows[next].words().list() else panic("a row has two cells")
    next += 1
    expect name == jar.name and Figure.read(grams) == weights[at]
  }

  expect rows.size == next and warnings.size == next_warning
}

fn Request.check_shares(self, rows: [Text], weights: [Figure]) {
  for rule in @rules {
    expect rule.is_kept(@weight_called(rule.name, weights), @batch().units)
  }

  kinds = Set.of(@jars.map(jar => jar.kind)).keys().filter(kind => kind != "")
  limited = @jars.map(jar => jar.name).filter(name => @rules.any(rule => rule.name == name))
  parts = @jars.map(jar => jar.parts)
  expect rows.size == kinds.size + limited.size
  for at, name in kinds + limited {
    [shown, before, after, least, most] = rows[at].words().list() else panic("a row has five cells")
    rule = @rules.first_where(rule => rule.name == name) else Rule { name, least: none, most: none }
    expect shown == name
    expect shows(before, 100.0 * F64(@weight_called(name, parts)) / F64(parts.sum().units))
    expect shows(after, 100.0 * F64(@weight_called(name, weights)) / F64(@batch().units))
    expect least == (rule.least?.text() else "-") and most == (rule.most?.text() else "-")
  }
}

// Returns the oxides that the table marks as missed.
fn Request.check_formula(self, lines: [Str], weights: [Figure]) -> List<Text> {
  before = @formula(@jars.map(jar => jar.parts))
  after = @formula(weights)
  var missed = List<Text>(), next = 2
  for at, (symbol, _, default_tolerance) in oxides {
    if before[at] == 0.0 and after[at] == 0.0 { continue }
    tolerance = @tolerances.get(symbol) else default_tolerance
    difference = after[at] - before[at]
    cells = lines[next].words().list()
    next += 1
    expect cells[0] == symbol and cells[4] == tolerance.to_fixed(4)
    expect shows(cells[1], before[at])
      and shows(cells[2], after[at])
      and shows(cells[3], difference)

    mark = cells[5..].join(" ")
    if difference.abs() < 0.9999 * tolerance { expect mark == "" }
    if difference > 1.0001 * tolerance { expect mark == "too high" }
    if difference < -1.0001 * tolerance { expect mark == "too low" }
    if mark != "" { missed.push(symbol) }
  }

  expect lines.size == next
  missed
}

// Whether the table prints a New figure for the oxide that's above the Old one.
fn shows_a_rise(formula: [Str], symbol: Str) -> Bool {
  row = formula.first_where(line => line.starts_with("{symbol} ")) else return false
  [before, after] = row.words().list()[1..3].filter_map(cell => cell.to_float())
    else panic("a row begins with two figures")
  after > before
}

fn Request.cautions(self, weights: [Figure], formula: [Str]) -> List<Text> {
  var lines = List<Text>()
  for (poison, symbol) in [("lead", "PbO"), ("barium", "BaO")] {
    oxide = oxides.find_where(row => row.0 == symbol) else panic("it's listed")
    had_some = @jars.any(jar => jar.parts > 0 and jar.moles()[oxide] > 0.0)
    rise =
      @percent_by_weight(weights, oxide) - @percent_by_weight(@jars.map(jar => jar.parts), oxide)

    // In floats, a rise of exactly one point may come out a hair above it.
    is_heavier = rise > 1.0 + 1e-12
    for at, jar in @jars {
      if weights[at] == 0 or jar.moles()[oxide] == 0.0 { continue }
      ending = if not had_some {
        "which the old glaze doesn't have"
      } else if shows_a_rise(formula, symbol) {
        "and the new glaze has more than the old"
      } else if is_heavier {
        "and the new glaze has more by weight than the old"
      } else if jar.parts == 0 and (jar.percents.get(symbol) else 0) >= 1 {
        "and the old recipe didn't use it"
      } else {
        continue
      }

      lines.push("CAUTION: {jar.name} brings in {poison} ({symbol}), {ending}.")
    }
  }

  lines
}

fn Request.check_firing(self, line: Str, weights: [Figure]) {
  [_, _, _, before, _, after, _, _, _, _, _, fired, _] =
    line.words().list() else panic("the line has three figures")
  expect shows(before.trim_suffix("%"), @loss(@jars.map(jar => jar.parts)))
  expect shows(after.trim_suffix("%"), @loss(weights))
  expect shows(fired, F64(@batch()) * (1.0 - @loss(weights) / 100.0))
}
