import random
import ./samples { Sample, recipe }

fn job(
  original: [(Sample, Grams)],
  stock: [(Sample, Grams)],
  batch: Weight = 1000,
  step: Weight = 1,
) -> Job {
  target = Target { original: recipe(original), tolerances: matching.default_tolerances() }
  Job { target, stock: recipe(stock), excluded: [], batch, step }
}

fn Substitute.weights(self) -> List<Grams> { @portions.map(portion => portion.weight) }

const lime_shelf: List<(Sample, Grams)> = [(:whiting, 5000), (:quartz, 5000), (:wollastonite, 5000)]

test "rebuilds an excluded material from others" {
  substitute = Job { ..job([(:wollastonite, 1)], lime_shelf), excluded: ["wollastonite"] }.rebuild()
  expect substitute.weights() == [625, 375, 0]
  expect substitute.is_match()
}

test "uses no part of a step that's left in a jar" {
  substitute = job([(:wollastonite, 1)], [(:whiting, 624.9), (:quartz, 5000)], step: 5).rebuild()
  expect substitute.weights() == [620, 380]
}

test "a blend that only matches before rounding isn't a match" {
  shelf = lime_shelf[..2]
  expect job([(:wollastonite, 1)], shelf, batch: 100, step: 1).rebuild().is_match()
  expect job([(:wollastonite, 1)], shelf, batch: 100, step: 25).rebuild().misses == [:silicon]
}

test "only the oxide that the shelf lacks is missed" {
  expect job([(:wollastonite, 90), (:tin_oxide, 10)], lime_shelf).rebuild().misses == [:tin]
}

test "a minor ingredient is dropped if the tolerances allow it" {
  original: List<(Sample, Grams)> = [(:wollastonite, 99), (:dolomite, 1)]
  shelf: List<(Sample, Grams)> = [(:wollastonite, 5000), (:dolomite, 5000)]
  var strict = job(original, shelf)
  expect strict.rebuild().weights() == [1000, 0]
  strict.target.tolerances[Int(Oxide.magnesium)] = 0.001
  expect strict.rebuild().weights() == [990, 10]
}

test "a minor ingredient stays if it matters" {
  shelf: List<(Sample, Grams)> = [(:wollastonite, 5000), (:tin_oxide, 5000)]
  expect job([(:wollastonite, 99), (:tin_oxide, 1)], shelf).rebuild().weights() == [990, 10]
}

test "one material replaces two, though it's less close" {
  substitute = job([(:whiting, 100), (:quartz, 63)], lime_shelf).rebuild()
  expect substitute.weights() == [0, 0, 1000] and substitute.is_match()
}

test "a blend that isn't a match is pruned too" {
  original: List<(Sample, Grams)> = [(:wollastonite, 90), (:dolomite, 1), (:tin_oxide, 9)]
  substitute = job(original, [(:wollastonite, 5000), (:dolomite, 5000)]).rebuild()
  expect substitute.weights() == [1000, 0] and substitute.misses == [:tin]
}

// Quartz would thin out the flux, and so bring the tin a little closer, at a greater cost in
// silica.
test "with no match, other oxides aren't spoiled for the sake of the worst" {
  shelf: List<(Sample, Grams)> = [(:wollastonite, 5000), (:tin_oxide, 40), (:quartz, 5000)]
  substitute = job([(:wollastonite, 90), (:tin_oxide, 10)], shelf).rebuild()
  expect substitute.weights() == [960, 40, 0] and substitute.misses == [:tin]
}

// In this batch, a tolerance of tin is about 6.5 g.
test "pruning takes a missed oxide at most half a tolerance further" {
  original: List<(Sample, Grams)> = [(:wollastonite, 90), (:tin_oxide, 10)]
  expect job(original, [(:wollastonite, 5000), (:tin_oxide, 3)]).rebuild().weights() == [1000, 0]
  expect job(original, [(:wollastonite, 5000), (:tin_oxide, 4)]).rebuild().weights() == [996, 4]
}

// Without the dolomite, MgO would be off by 1.03 tolerances, and with the 8 g it's off by 0.78.
test "pruning a blend that isn't a match takes no other oxide out of tolerance" {
  original: List<(Sample, Grams)> = [(:wollastonite, 88), (:dolomite, 3), (:tin_oxide, 9)]
  substitute = job(original, [(:wollastonite, 5000), (:dolomite, 8)]).rebuild()
  expect substitute.weights() == [992, 8] and substitute.misses == [:tin]
}

// Kaolin in place of the 7 g of quartz leaves no oxide worse off.
test "with no match, an ingredient is dropped even if the closest blend without it won't do" {
  original: List<(Sample, Grams)> = [(:kaolin, 33), (:feldspar, 54), (:lime_frit, 44)]
  shelf: List<(Sample, Grams)> = [
    (:feldspar, 30),
    (:quartz, 360),
    (:kaolin, 5000),
    (:wollastonite, 5000),
    (:soda_frit, 5000),
  ]
  expect job(original, shelf).rebuild().weights()[1] == 0
}

test "gum isn't used to pad the batch" {
  var padded = job([(:wollastonite, 1)], [(:wollastonite, 999)])
  padded.stock.push(Portion {
    material: chemistry.Material("gum", samples.analysis([], 100)),
    weight: 50,
  })

  expect padded.rebuild() fails :short_stock(999)
}

expect job([(:whiting, 1)], lime_shelf, step: 3).rebuild() fails :uneven_batch
expect job([(:quartz, 1)], lime_shelf).rebuild() fails :no_flux_in_recipe
expect job([], lime_shelf).rebuild() fails :no_flux_in_recipe
expect job([(:whiting, 1)], []).rebuild() fails :short_stock(0)
expect job([(:whiting, 1)], [(:quartz, 5000), (:whiting, 0.5)]).rebuild() fails :no_flux_in_stock

type Part = Int where 0 <= it <= 100
type StepCount = Int where 1 <= it <= 2000

test "gives a blend with a flux whenever the stock has one and is enough" (
  parts: [Part; 9],
  jars: [u16; 9],
  total: StepCount,
) {
  original = List.filled_by(9, at => (Sample.all[at], Grams(parts[at])))
  stock = List.filled_by(9, at => (Sample.all[at], Grams(jars[at])))
  has_flux =
    chemistry.flux_amount(recipe(original)) > 0 and chemistry.flux_amount(recipe(stock)) > 0
  if not has_flux or jars.sum(grams => Int(grams)) < total { return }
  expect chemistry.flux_amount(job(original, stock, Weight(total)).rebuild().portions) > 0
}

type Few = Int where 0 <= it <= 4

// The old recipe is itself a match in whole steps, but with so few of them, the closest blend
// often rounds to something else.
test "finds a match on a coarse scale" (parts: [Few; 9], errors: [Few; 9]) {
  total = parts.sum()
  whole = List.filled_by(9, at => (Sample.all[at], Grams(parts[at])))
  original = List.filled_by(9, at => (Sample.all[at], Grams(parts[at] * (200 + errors[at]))))
  if total == 0 { return }
  coarse = job(original, Sample.all.map(sample => (sample, Grams(100))), Weight(total))
  if coarse.target.misses(recipe(whole)).is_empty() {
    expect coarse.rebuild().is_match() and coarse.search_finds_a_match()
  }
}

// The search has to find a match by itself too, without the old recipe to fall back on.
fn Job.search_finds_a_match(self) -> Bool {
  blender = Blender(@target, @stock.map(jar => jar.material))
  @target.misses(@weigh(Search { blender, batch: @in_steps(@limits) }.run())).is_empty()
}

type Spare = Int where 0 <= it <= 300

// The shelf has only just enough of what the old recipe uses, apart from what's in `spare`.
test "finds a match when the old recipe can be weighed" (parts: [Part; 9], spare: [Spare; 9]) {
  original = List.filled_by(9, at => (Sample.all[at], Grams(parts[at])))
  stock = List.filled_by(9, at => (Sample.all[at], Grams(parts[at] + spare[at])))
  if chemistry.flux_amount(recipe(original)) == 0 { return }
  weighable = job(original, stock, Weight(parts.sum()))
  substitute = weighable.rebuild()
  expect substitute.is_match() and not substitute.is_scale_too_coarse
  expect weighable.search_finds_a_match()
}

fn pure_oxide(oxide: Oxide) -> chemistry.Material {
  chemistry.Material(oxide.symbol, samples.analysis([(oxide, 100)]))
}

// A gram of a colorant is many tolerances, and the pure oxides give a great many blends that match
// before rounding. The seeds are fixed because a bounded search can't promise this of all.
test "finds a match when an old recipe with colorants can be weighed" {
  var rng = random.new(each(0..40))
  colorants = [Oxide.manganese, :copper, :nickel, :cobalt, :chromium]
  var original = recipe([(:soda_frit, Grams(10 + rng.below(20)))])
  for _ in 0..3 {
    sample = Sample.all[rng.below(Sample.all.size)]
    original.push(Portion { material: sample.material(), weight: Grams(1 + rng.below(30)) })
  }

  for _ in 0..2 {
    colorant = pure_oxide(colorants[rng.below(colorants.size)])
    original.push(Portion { material: colorant, weight: Grams(1 + rng.below(3)) })
  }

  shelf = Sample.all.map(sample => sample.material()) + Oxide.all.map(oxide => pure_oxide(oxide))
  colored = Job {
    target: Target { original, tolerances: matching.default_tolerances() },
    stock: shelf.map(material => Portion { material, weight: 1000 }),
    excluded: [],
    batch: original.sum(portion => portion.weight),
    step: 1,
  }

  expect colored.rebuild().is_match() and colored.search_finds_a_match()
}

// The plain recipes that are still worth a try once the search has found this blend.
fn Job.contenders_after(self, found: List<Size>?) -> List<List<Size>> {
  rounded = @rounded_recipe() else return []
  draft = @draft(rounded) else return []
  @plain_contenders(draft, @length_to_beat(draft, found))
}

fn Job.every_plain_match(self) -> List<List<Size>> { @contenders_after(none) }

test "the rounded recipe has to fit its own usable stock" {
  original: List<(Sample, Grams)> = [(:quartz, 3), (:tin_oxide, 0), (:whiting, 5)]
  exact = job(original, [(:whiting, 625), (:wollastonite, 5000), (:quartz, 375)], step: 5)
  expect exact.every_plain_match() == [[125, 0, 75]]

  var spoiled = copy exact
  match each(0..4) {
    0 => spoiled.step = 10
    1 => spoiled.stock[2].weight = 374.999
    2 => spoiled.excluded.push("quartz")
    else => spoiled.stock.truncate(2)
  }

  expect spoiled.every_plain_match().is_empty()
}

fn rounded(original: [(Sample, Grams)], batch: Weight) -> List<Int>? {
  job(original, lime_shelf, batch).rounded_recipe()
}

test "spare steps go to the largest remainders, and on a tie to the earlier in the old recipe" {
  expect rounded([(:whiting, 75), (:quartz, 20), (:kaolin, 7)], 100) == [73, 20, 7]
  expect rounded([(:kaolin, 0), (:quartz, 1), (:dolomite, 1), (:whiting, 1)], 5) == [0, 2, 2, 1]
  expect rounded([(:quartz, 1), (:whiting, 3)], 2) == [1, 1]
  expect rounded([(:whiting, 3), (:quartz, 1)], 2) == [2, 0]
}

test "the rounded recipe leaves out only what loses more than 90%" {
  loss: Percent = each(90, 90.001)
  var wet = job([(:whiting, 1)], lime_shelf)
  ash = chemistry.Material("ash", samples.analysis([(:calcium, 10)], loss))
  wet.target.original.push(Portion { material: ash, weight: 1 })
  expect wet.rounded_recipe() == if loss == 90 { [500, 500] } else { [1000, 0] }
}

test "an old recipe that all but burns away is left to the search" {
  ash = chemistry.Material("ash", samples.analysis([(:calcium, 3)], 97))
  var ashen = job([], lime_shelf)
  ashen.target.original.push(Portion { material: ash, weight: 1 })
  expect ashen.rebuild().weights() == [1000, 0, 0]
}

// Chalk and marble are whiting under other names.
fn with_twins(original: [(Sample, Grams)], stock: [(Sample, Grams)], twins: Grams) -> Job {
  var twinned = job(original, stock)
  for name in ["chalk", "marble"] {
    var material = Sample.whiting.material()
    material.name = name
    twinned.stock.push(Portion { material, weight: twins })
  }

  twinned
}

test "a swap gives all of the one short weight to a material that has enough" {
  original: List<(Sample, Grams)> = [(:whiting, 5), (:quartz, 3)]
  expect with_twins(original, [(:whiting, 624), (:quartz, 375)], 625).every_plain_match()
    == [[0, 375, 625, 0], [0, 375, 0, 625]]
  expect with_twins(original, [(:quartz, 375)], 625).every_plain_match()
    == [[375, 625, 0], [375, 0, 625]]
  expect with_twins(original, [(:quartz, 375)], 624).every_plain_match().is_empty()
  expect with_twins(original, [(:quartz, 374)], 5000).every_plain_match().is_empty()
}

test "a swap adds to a material that's in the recipe already" {
  var twinned = with_twins([(:whiting, 500), (:quartz, 375)], [(:quartz, 375)], each(624, 625))
  twinned.target.original.push(Portion { ..twinned.stock[1], weight: 125 })
  expect twinned.every_plain_match().has([375, 625, 0]) == (twinned.stock[1].weight == 625)
  expect twinned.every_plain_match().has([375, 125, 500])
}

test "a material that rounds to nothing needn't be in stock" {
  original: List<(Sample, Grams)> = [(:whiting, 625), (:tin_oxide, 0.1), (:quartz, 375)]
  expect with_twins(original, [(:quartz, 375)], 625).every_plain_match().size == 2
}

test "a plain recipe that's too long is left out, unless it's the old one exactly" {
  exact: List<(Sample, Grams)> = [(:whiting, 625), (:quartz, 375)]
  uneven = job([(:whiting, 625), (:quartz, 375.1)], lime_shelf)
  swapped = with_twins(exact, [(:quartz, 375)], 625)
  expect job(exact, lime_shelf).contenders_after([0, 0, 1000]).size == 1
  expect job(exact, lime_shelf).contenders_after([624, 376, 0]).size == 1
  expect uneven.contenders_after([620, 372, 8]).size == 1
  expect uneven.contenders_after([624, 376, 0]).is_empty()
  expect swapped.contenders_after([375, 600, 25]).size == 2
  expect swapped.contenders_after([376, 624, 0]).is_empty()
}

test "a blend that isn't a match leaves out no plain recipe, however short it is" {
  uneven = job([(:whiting, 625), (:quartz, 375.1)], lime_shelf)
  expect uneven.contenders_after([1000, 0, 0]) == [[625, 375, 0]]
}

test "the largest old recipe can be weighed in the finest steps" {
  most: List<(Sample, Grams)> = [(:whiting, 1_000_000_000), (:quartz, 1_000_000_000)]
  largest = job(most, most, 1_000_000_000, 0.001)
  expect largest.rebuild().weights() == [500_000_000, 500_000_000]
}

test "a match that's shorter than the old recipe is still better" {
  expect job([(:whiting, 625), (:quartz, 375)], lime_shelf).rebuild().weights() == [0, 0, 1000]
}

// Without the potash, it's still a match, but has under a micromole of flux in each gram.
test "the old recipe stands if a shorter match has too little flux" {
  sand = chemistry.Material("sand", samples.analysis([(:silicon, 99.99), (:potassium, 0.009)]))
  var sandy = job([], [])
  sandy.stock = [
    Portion { material: sand, weight: 999.9 },
    Portion { material: pure_oxide(:potassium), weight: 0.1 },
  ]
  sandy.target.original = sandy.stock
  sandy.stock[0].weight = 1000
  sandy.step = 0.1
  sandy.target.tolerances[Int(Oxide.silicon)] = 100_000
  expect sandy.rebuild().weights() == [999.9, 0.1]
}

test "an old recipe with almost no flux is refused even if it can be weighed" {
  sandy: List<(Sample, Grams)> = [(:quartz, 999.99), (:whiting, 0.01)]
  expect job(sandy, sandy, step: 0.01).rebuild() fails :unsolved
}

// The jars hold just enough for the old recipe, whose parts aren't the grams of the batch.
fn weighable_job(edit rng: random.Rng) -> Job {
  var shelf = Sample.all.map(sample => sample.material())
  rng.shuffle(edit shelf)
  shelf.extend(Oxide.all.map(oxide => pure_oxide(oxide)).filter(_ => rng.below(2) == 0))
  var weighable = job([], [], step: [Weight(0.1), 1, 5][rng.below(3)])
  length = 2 + rng.below(4)
  scale = 1 + rng.below(4)
  var total = 0
  for at, material in shelf {
    parts = if at < length { 1 + rng.below(50) } else { 0 }
    steps = if at < length { parts * scale } else { 1000 }
    weighable.target.original.push(Portion { material, weight: Grams(parts) })
    weighable.stock.push(Portion { material, weight: weighable.step * steps })
    total += parts * scale
  }

  rng.shuffle(edit weighable.stock)
  Job { ..weighable, batch: weighable.step * total }
}

test "an old recipe that can be weighed gets a match that's no longer" (seed: u64) {
  var rng = random.new(seed)
  weighable = weighable_job(edit rng)
  if chemistry.flux_amount(weighable.target.original) == 0 { return }
  substitute = weighable.rebuild()
  expect substitute.is_match()
  expect substitute.weights().count(weight => weight > 0)
    <= weighable.target.original.count(portion => portion.weight > 0)
}

// Whether the other blend has every oxide either within its tolerance or closer than this one has.
fn Job.is_no_worse(self, other: [Portion], portions: [Portion]) -> Bool {
  chemistry.flux_amount(other) > 0 and Oxide.all.all(oxide => {
    wanted = chemistry.unity(@target.original, oxide)
    allowed = 0.9999 * F64(@target.tolerance(oxide))
    (chemistry.unity(other, oxide) - wanted).abs()
      <= max(allowed, (chemistry.unity(portions, oxide) - wanted).abs())
  })
}

test "no ingredient could give way to another on the sheet at no cost" (seed: u64) {
  var rng = random.new(seed)
  shelf = Sample.all.map(sample => sample.material()) + Oxide.all.map(oxide => pure_oxide(oxide))
  var sparse = job([(:soda_frit, 50)], [(:soda_frit, 1000)])
  for material in shelf.filter(material => material.name != "soda_frit") {
    if rng.below(5) == 0 {
      sparse.target.original.push(Portion { material, weight: Grams(rng.below(30)) })
    }

    if rng.below(2) == 0 {
      sparse.stock.push(Portion { material, weight: Grams(rng.below(500)) })
    }
  }

  portions = sparse.rebuild().portions
  for from, dropped in portions {
    for to, kept in portions {
      weight = dropped.weight + kept.weight
      if from == to or dropped.weight == 0 or kept.weight == 0 { continue }
      if weight > sparse.stock[to].weight { continue }
      var shorter = copy portions
      shorter[from].weight = 0
      shorter[to].weight = weight
      expect not sparse.is_no_worse(shorter, portions)
    }
  }
}

// Wollastonite is the old recipe, and it and whiting are of the kind "lime".
fn limited(given: [Limit], step: Weight = 10) -> Job {
  var limy = Job { ..job([(:wollastonite, 1)], lime_shelf, step: step), limits: given }
  for at in [0, 2] { limy.stock[at].material.kind = "lime" }
  limy.target.original[0].material.kind = "lime"
  limy
}

const lime: Subject = :kind("lime")
const quartz: Subject = :material("quartz")

test "a limit that the blend keeps anyway changes nothing" {
  expect limited([Limit { subject: lime, least: 100 }]).rebuild() == limited([]).rebuild()
}

test "an old recipe that breaks a limit gives way to a longer match" {
  substitute = limited([Limit { subject: :material("wollastonite"), most: 0 }], 5).rebuild()
  expect substitute.weights() == [625, 375, 0] and substitute.is_match()
}

test "a limit outranks the chemistry, and is judged on whole steps" {
  expect limited([Limit { subject: quartz, least: 70 }]).rebuild().weights() == [300, 700, 0]
  expect limited([Limit { subject: quartz, least: 70.01 }]).rebuild().weights() == [290, 710, 0]
  expect limited([Limit { subject: lime, most: 29.99 }]).rebuild().weights() == [290, 710, 0]
  expect limited([Limit { subject: lime, most: 1 }]).rebuild().weights() == [10, 990, 0]
}

test "names a limit that couldn't be kept even alone" {
  impossible = each(
    Limit { subject: lime, most: 0.99 },
    Limit { subject: lime, least: 50.1, most: 50.9 },
    Limit { subject: quartz, least: 99.01 },
    Limit { subject: :material("kaolin"), least: 0.01 },
    Limit { subject: :kind("clay"), least: 0.01 },
  )

  harmless = Limit { subject: :material("whiting"), most: 0 }
  expect limited([harmless, impossible]).rebuild() fails :impossible_limits(some(named))
    and named == impossible
}

test "names no limit if they only clash with each other" {
  rival = each(
    Limit { subject: quartz, least: 50.01 },
    Limit { subject: :material("whiting"), least: 60.01 },
  )

  expect limited([Limit { subject: lime, least: 50, most: 60 }, rival])
    .rebuild() fails :impossible_limits(none)
}

test "short stock and stock with no flux are refused before the limits" {
  impossible = limited([Limit { subject: quartz, least: 100 }])
  expect Job { ..impossible, batch: 20_000 }.rebuild() fails :short_stock(1500)
  expect Job {
    ..impossible,
    excluded: ["whiting", "wollastonite"],
  }.rebuild() fails :no_flux_in_stock
}

// The limits are the old recipe's own shares, to the nearest that can be given.
test "an old recipe that keeps its limits gets a match that's no longer" (seed: u64) {
  var rng = random.new(seed)
  var weighable = weighable_job(edit rng)
  if chemistry.flux_amount(weighable.target.original) == 0 { return }
  whole = weighable.target.original.sum(portion => portion.weight.units)
  for portion in weighable.target.original.filter(_ => rng.below(2) == 0) {
    scaled = portion.weight.units * 10_000
    weighable.limits.push(Limit {
      subject: :material(portion.material.name),
      least: limits.Hundredths.units(scaled / whole),
      most: limits.Hundredths.units(scaled.ceil_div(whole)),
    })
  }

  substitute = weighable.rebuild()
  expect substitute.is_match()
  expect substitute.weights().count(weight => weight > 0)
    <= weighable.target.original.count(portion => portion.weight > 0)

  // The search has to find a match by itself too.
  expect weighable.search_finds_a_match()
}
