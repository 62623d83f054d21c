import ./chemistry { Grams, Portion }
import ./samples { Sample, is_near, recipe }

fn blender(original: [(Sample, Grams)], shelf: [Sample]) -> Blender {
  target = Target { original: recipe(original), tolerances: matching.default_tolerances() }
  Blender(target, shelf.map(sample => sample.material()))
}

fn up_to(highs: [F64]) -> List<Range> { highs.map(high => Range { low: 0.0, high }) }

test "whiting and quartz replace wollastonite mole for mole, not gram for gram" {
  mixer = blender([(:wollastonite, 100)], [:whiting, :quartz, :tin_oxide])
  shares = mixer.closest(up_to([1.0, 1.0, 1.0]), each(Aim.all)) else panic("there's a blend")
  expect is_near(shares[0], 100.087 / 160.171) and is_near(shares[1], 60.084 / 160.171)
  expect shares[2] == 0.0
}

test "keeps each share in its range" {
  mixer = blender([(:wollastonite, 100)], [:whiting, :quartz, :wollastonite])
  ranges = [
    Range { low: 0.0, high: 1.0 },
    Range { low: 0.3, high: 1.0 },
    Range { low: 0.0, high: 0.1 },
  ]
  shares = mixer.closest(ranges, :least_worst) else panic("there's a blend")
  expect shares[1] >= 0.3 and is_near(shares[2], 0.1)
  expect worst(mixer.errors(shares)) < 0.001
}

test "keeps a group's share in its range" {
  mixer = blender([(:wollastonite, 100)], [:whiting, :wollastonite, :quartz])
  ranges = [Range { low: 0.0, high: 1.0 }, Range { low: 0.4, high: 0.4 }]
  groups = Groups { group_of: [1, 0, 1], ranges }
  shares = mixer.closest(up_to([1.0; 3]), each(Aim.all), groups) else panic("there's a blend")
  expect is_near(shares[0] + shares[2], 0.4) and worst(mixer.errors(shares)) < 0.001
}

test "without tin, the other oxides are still right" {
  mixer = blender([(:wollastonite, 90), (:tin_oxide, 10)], [:whiting, :quartz])
  shares = mixer.closest(up_to([1.0, 1.0]), :least_total) else panic("there's a blend")
  expect mixer.errors(shares).count(error => error > 0.001) == 1
}

expect blender([(:whiting, 1)], [:quartz]).closest(up_to([1.0]), :least_worst) is none
expect blender([(:whiting, 1)], [:whiting]).closest(up_to([0.9]), :least_worst) is none

type Part = Int where 0 <= it <= 100

test "finds the old formula when the stock is only just enough" (parts: [Part; 9], aim: Aim) {
  original = List.filled_by(parts.size, at => (Sample.all[at], Grams(parts[at])))
  if chemistry.flux_amount(recipe(original)) == 0 { return }
  mixer = blender(original, Sample.all)
  ranges = up_to(parts.map(part => F64(part) / F64(parts.sum())))
  shares = mixer.closest(ranges, aim) else panic("the old recipe is a blend")
  expect worst(mixer.errors(shares)) < 0.01
}
