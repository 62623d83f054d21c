// The least and the most of a glaze that a material, or a kind of material, may be.
import ./chemistry { Material, Portion }

// What has a share of a recipe. Its name is spelled as in the analyses.
pub type Subject = kind(Text) | material(Text)

pub fn Subject.label(self) -> Str {
  match self {
    :kind(name) | :material(name) => name
  }
}

pub fn Subject.covers(self, material: Material) -> Bool {
  match self {
    :kind(name) => material.kind == name
    :material(name) => material.name == name
  }
}

// In percent of the recipe's raw weight.
pub fn Subject.share_of(self, recipe: [Portion]) -> F64 {
  covered = recipe.filter(portion => @covers(portion.material))
  100.0 * raw_weight(covered) / raw_weight(recipe)
}

fn raw_weight(recipe: [Portion]) -> F64 {
  F64(recipe.sum(portion => i128(portion.weight.units))) / 1000.0
}
