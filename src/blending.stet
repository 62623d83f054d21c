// Finds the proportions of materials that come closest to the old glaze, before any rounding.
// This works in floats, and only proposes. The matching module decides what's a match.
import ./chemistry { Material }
import ./lists { positions_where }
import ./matching { Target }
import ./oxides { Oxide }
import ./simplex { Constraint }

// What a weight of material adds to a blend. `gaps` has, for each oxide, how much more there is
// than the old glaze would have with that much flux, so a gap divided by `flux` is the oxide's
// error, in tolerances. Both add up over the materials in a blend.
data Effect { flux: F64, gaps: List<F64> }

// `effects` is for one unit of each material. It covers only the oxides that could ever differ.
pub type Blender { effects: List<Effect>, pub readonly gap_count: Size }

// A match needs the worst error to be small. When there's no match, that would let every oxide be
// as far off as the worst, so it's better to keep the total small.
pub table Aim | weight_of_worst: F64 {
  least_worst | 10_000.0
  least_total | 0.0
}

// The least and the most of a batch that a material may be, from 0 to 1.
pub data Range { low: F64, high: F64 }

// `ranges` is for the members of each group together, and `group_of` has each material's group.
pub data Groups { group_of: List<Size> = [], ranges: List<Range> = [] }

// Of two equally close blends, this prefers the one that takes less raw weight for the same glaze.
const cost_of_weight = 0.001

pub fn Blender.new(target: Target, materials: [Material]) -> Blender {
  original = target.original
  present = Oxide.all.filter(oxide => {
    chemistry.amount_of(original, oxide) > 0
      or materials.any(material => material.yield_of(oxide) > 0)
  })

  // Scaling the old glaze's flux to 1 keeps the solver's numbers near 1.
  old_flux = F64(chemistry.flux_amount(original)) / F64(chemistry.raw_weight(original))
  formula = present.map(oxide => (oxide, chemistry.unity(original, oxide)))
  effects = materials.map(material => {
    flux = F64(material.flux_yield()) / old_flux
    gaps = formula.map(((oxide, wanted)) => {
      (F64(material.yield_of(oxide)) / old_flux - wanted * flux) / F64(target.tolerance(oxide))
    })

    Effect { flux, gaps }
  })

  Blender { effects, gap_count: present.size }
}

// Each oxide's distance from the old glaze, in tolerances. It's infinite if the blend has no flux.
pub fn Blender.errors(self, amounts: [F64]) -> List<F64> {
  var flux = 0.0, gaps = List.filled(@gap_count, 0.0)
  for material, amount in amounts {
    if amount == 0.0 { continue }
    flux += amount * @effects[material].flux
    for at, gap in @effects[material].gaps { gaps[at] += amount * gap }
  }

  for edit gap in gaps {
    gap = if flux > 0.0 { gap.abs() / flux } else { F64.infinity() }
  }

  gaps
}

// How far a unit of the material moves the oxide that it moves most, in tolerances.
pub fn Blender.strength(self, material: Size) -> F64 {
  worst(@effects[material].gaps.map(gap => gap.abs()))
}

pub fn worst(errors: [F64]) -> F64 { errors.max() else 0.0 }

// Returns each material's share of the closest blend, or none if the solver finds no blend with
// any flux in these ranges.
//
// A unity formula is a ratio, which isn't linear. But scaling the blend to one unit of flux makes
// the errors equal to the gaps, which are (the Charnes-Cooper transformation). The variables are
// the amounts of the usable materials, then each oxide's error, and last the worst error.
pub fn Blender.closest(self, ranges: [Range], aim: Aim, groups: Groups = Groups {}) -> List<F64>? {
  usable = positions_where(ranges, range => range.high > 0.0)
  costs =
    List.filled(usable.size, cost_of_weight) + List.filled(@gap_count, 1.0) + [aim.weight_of_worst]
  var constraints = @error_constraints(usable)
  for material in usable {
    constraints.append(ranges[material].constraints(usable, costs.size, other => other == material))
  }

  for group, range in groups.ranges {
    constraints.append(
      range.constraints(usable, costs.size, other => groups.group_of[other] == group)
    )
  }

  values = try simplex.minimize(costs, constraints)
  total = values[..usable.size].sum()
  if not (total > 0.0) { return none }

  var shares = List.filled(ranges.size, 0.0)
  for column, material in usable { shares[material] = values[column] / total }
  shares
}

fn Blender.error_constraints(self, usable: [Int]) -> List<Constraint> {
  width = usable.size + @gap_count + 1
  var enough_flux = Constraint {
    factors: usable.map(material => -@effects[material].flux),
    bound: -1.0,
  }

  enough_flux.factors.grow_to(width, 0.0)
  var constraints: List<Constraint> = [enough_flux]
  for at in 0..@gap_count {
    error_column = usable.size + at
    for sign in [1.0, -1.0] {
      var within_error = usable.map(material => sign * @effects[material].gaps[at])
      within_error.grow_to(width, 0.0)
      within_error[error_column] = -1.0
      constraints.push(Constraint { factors: within_error, bound: 0.0 })
    }

    var within_worst = List.filled(width, 0.0)
    within_worst[error_column] = 1.0
    within_worst[width - 1] = -1.0
    constraints.push(Constraint { factors: within_worst, bound: 0.0 })
  }

  constraints
}

// Keeps the share of the members, taken together, in this range.
fn Range.constraints(
  self,
  usable: [Int],
  width: Size,
  is_member: fn(Int) -> Bool,
) -> List<Constraint> {
  var constraints = List<Constraint>()
  if @high < 1.0 {
    constraints.push(share_constraint(usable.map(is_member), 1.0, @high, width))
  }

  if @low > 0.0 {
    constraints.push(share_constraint(usable.map(is_member), -1.0, @low, width))
  }

  constraints
}

// Says that sign * (the members' amounts - share * the sum of all the amounts) is at most 0.
fn share_constraint(members: [Bool], sign: F64, share: F64, width: Size) -> Constraint {
  var factors =
    members.map(is_member => if is_member { sign - sign * share } else { -sign * share })
  factors.grow_to(width, 0.0)
  Constraint { factors, bound: 0.0 }
}

// What `closest` minimizes, apart from its preference for less weight.
pub fn Aim.cost(self, errors: [F64]) -> F64 {
  if worst(errors) == F64.infinity() { return F64.infinity() }
  @weight_of_worst * worst(errors) + errors.sum()
}
