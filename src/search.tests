import ./matching { Target }
import ./samples { Sample, recipe }

// Makes 100 steps of wollastonite from whiting, quartz and wollastonite.
fn lime_search() -> Search {
  target = Target {
    original: recipe([(:wollastonite, 1)]),
    tolerances: matching.default_tolerances(),
  }

  shelf = [Sample.whiting, :quartz, :wollastonite].map(sample => sample.material())
  Search { blender: Blender(target, shelf), batch: Batch(100, [100, 100, 100]) }
}

test "fewer ingredients come first, and then closeness" {
  aim = each(Aim.all)
  expect lime_search().is_better([61, 39, 0], [5, 3, 92], aim)
  expect not lime_search().is_better([5, 3, 92], [61, 39, 0], aim)
  expect lime_search().is_better([62, 38, 0], [61, 39, 0], aim)
  expect not lime_search().is_better([61, 39, 0], [62, 38, 0], aim)
}

// The exact shares are 62.49% and 37.51%.
test "a rounded blend moves to the closest whole steps of its own materials" {
  expect lime_search().polished([0.55, 0.45, 0.0], each(Aim.all)) == [62, 38, 0]
}
