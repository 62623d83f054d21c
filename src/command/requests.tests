// Generates the requests that several of the command's test files check against the model.
import random
import ../model { Figure, Jar, Percentage, Request, Rule }

// What the oxides leave of 100% burns off.
pub fn raw_material(name: Str, percents: [(Text, Figure)]) -> Jar {
  Jar { name, percents: Map.of_pairs(percents), loss: 100 - percents.sum(pair => pair.1) }
}

pub table Scale | step: Figure {
  finest        | 0.001
  fine          | 0.05
  half          | 0.5
  kitchen       | 2
}

// It has some of the given oxides, and is analyzed raw or fired, to a total that may be a little
// off.
fn random_jar(edit rng: random.Rng, name: Str, symbols: [Text]) -> Jar {
  loss = Figure.units(rng.below(2) * rng.below(50_000))
  total = Figure.units(95_000 + rng.below(5001)) - loss * rng.below(2)
  shares = List.filled_by(symbols.size, _ => rng.below(2) * rng.below(100))
  percents = total.split_by_weights(shares) else return raw_material(name, [])
  Jar {
    name,
    percents: Map.of_pairs(List.filled_by(symbols.size, at => (symbols[at], percents[at]))),
    loss,
  }
}

// Its materials share a few oxides, so that a match is often possible.
pub fn random_request(edit rng: random.Rng) -> Request {
  var symbols: List<Text> = [model.oxides[rng.below(model.flux_count)].0]
  for _ in 0..4 {
    symbols.push_unique(model.oxides[rng.below(model.oxides.size)].0)
  }

  step = Scale.all[rng.below(Scale.all.size)].step
  var request = Request { jars: [], step, step_count: 1 + rng.below(400) }
  request.is_dutch = rng.below(2) == 0
  for at in 0..6 {
    request.jars.push(Jar {
      ..random_jar(edit rng, "powder{at}", symbols),
      parts: Figure.units(rng.below(2) * rng.below(100_000)),
      grams: Figure.units(rng.below(2 * step.units * request.step_count)),
      is_excluded: rng.below(6) == 0,
    })
  }

  for symbol in symbols {
    if rng.below(3) == 0 {
      request.tolerances[symbol] = F64(1 + rng.below(2000)) / 10_000.0
    }
  }

  request
}

// It's often a whole number of steps, or just beside one.
pub fn random_percentage(edit rng: random.Rng, step_count: Int, most: Int) -> Percentage {
  on_a_step = 10_000 * rng.below(step_count * most / 100 + 1) / step_count
  units = if rng.below(2) == 0 { on_a_step + rng.below(2) } else { rng.below(100 * most + 1) }
  Percentage.units(min(units, 10_000))
}

// The batch has few steps, so that the model can try every blend.
pub fn limited_request(edit rng: random.Rng) -> Request {
  var request = Request { ..random_request(edit rng), step_count: 1 + rng.below(40) }
  for edit jar in request.jars {
    jar.kind = ["", "clay", "soluble"][rng.below(3)]
    jar.grams = Figure.units(rng.below(2 * request.step.units * request.step_count))
  }

  for name in Set.of(request.jars.map(jar => jar.name) + request.jars.map(jar => jar.kind)) {
    if name == "" or rng.below(3) > 0 { continue }
    least = random_percentage(edit rng, request.step_count, 40)
    most = max(least, random_percentage(edit rng, request.step_count, 100))
    request.rules.push(match rng.below(3) {
      0 => Rule { name, least, most: none }
      1 => Rule { name, least: none, most }
      else => Rule { name, least, most }
    })
  }

  rng.shuffle(edit request.rules)
  request
}
