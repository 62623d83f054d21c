import ./matching { Target }
import ./samples { Sample, batch_without_limits, recipe }

// Makes 100 steps of wollastonite from whiting, quartz and wollastonite.
fn lime_search() -> Search {
  target = Target {
    original: recipe([(:wollastonite, 1)]),
    tolerances: matching.default_tolerances(),
  }

  shelf = [Sample.whiting, :quartz, :wollastonite].map(sample => sample.material())
  Search { blender: Blender(target, shelf), batch: batch_without_limits(100, [100, 100, 100]) }
}

test "fewer ingredients come first, and then closeness" {
  aim = each(Aim.all)
  expect lime_search().is_better([61, 39, 0], [5, 3, 92], aim)
  expect not lime_search().is_better([5, 3, 92], [61, 39, 0], aim)
  expect lime_search().is_better([62, 38, 0], [61, 39, 0], aim)
  expect not lime_search().is_better([61, 39, 0], [62, 38, 0], aim)
}

// The exact shares are 62.49% and 37.51%.
test "a rounded blend moves to the closest whole steps of its own materials" {
  expect lime_search().polished([0.55, 0.45, 0.0], each(Aim.all)) == [62, 38, 0]
}

test "an ingredient that the batch needs isn't pruned" {
  var needy = lime_search()
  needy.batch.materials.most[0] = 0
  expect needy.run() == [0, 0, 100]
  needy.batch.materials.least[1] = 2
  expect needy.run() == [0, 2, 98]
}

test "a group's least is met by as few of its members as can match" {
  var needy = lime_search()
  needy.batch.groups = Bounds { least: [0, 2], most: [100, 100] }
  needy.batch.group_of = [1, 1, 0]
  expect ingredient_count(needy.run()) == 2
  needy.batch.groups.least[1] = 40
  steps = needy.run()
  expect steps[2] == 0 and worst(needy.errors(steps)) < 1.0
}
