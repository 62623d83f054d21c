// Materials for the tests, with their textbook analyses.
import ./chemistry { Analysis, Grams, Material, Percent, Portion }
import ./oxides { Oxide, oxide_count }
import ./rounding { Batch, Bounds }

pub fn analysis(parts: [(Oxide, Percent)], loss: Percent = 0) -> Analysis {
  var percents: [Percent; oxide_count] = [0; oxide_count]
  for (oxide, percent) in parts { percents[Int(oxide)] = percent }
  Analysis { percents, loss }
}

pub type Sample =
  | quartz
  | whiting
  | kaolin
  | feldspar
  | wollastonite
  | dolomite
  | soda_frit
  | lime_frit
  | tin_oxide

pub fn Sample.material(self) -> Material {
  Material(@name, match self {
    :quartz => analysis([(:silicon, 100)])
    :whiting => analysis([(:calcium, 56.03)], 43.97)
    :kaolin => analysis([(:aluminum, 39.5), (:silicon, 46.55)], 13.95)
    :feldspar => analysis([(:potassium, 16.92), (:aluminum, 18.32), (:silicon, 64.76)])
    :wollastonite => analysis([(:calcium, 48.28), (:silicon, 51.72)])
    :dolomite => analysis([(:calcium, 30.41), (:magnesium, 21.86)], 47.73)
    :soda_frit => analysis([(:sodium, 10.3), (:calcium, 20.1), (:boron, 23.1), (:silicon, 46.5)])
    :lime_frit => analysis([(:calcium, 27), (:aluminum, 5), (:boron, 50), (:silicon, 18)])
    :tin_oxide => analysis([(:tin, 100)])
  })
}

pub fn recipe(parts: [(Sample, Grams)]) -> List<Portion> {
  parts.map(((sample, weight)) => Portion { material: sample.material(), weight })
}

pub fn is_near(a: F64, b: F64, within_distance: F64 = 0.001) -> Bool {
  (a - b).abs() <= within_distance
}

// A batch that's bounded only by the most that each material can give.
pub fn batch_without_limits(total: Size, most: [Int]) -> Batch {
  Batch {
    total,
    materials: Bounds { least: List.filled(most.size, 0), most },
    group_of: List.filled(most.size, 0),
    groups: Bounds { least: [0], most: [total] },
  }
}
