import random
import ./samples { is_near }

fn at_most(take factors: List<F64>, bound: F64) -> Constraint { Constraint { factors, bound } }

test "finds the cheapest corner" {
  constraints = [at_most([-1.0, -1.0], -4.0), at_most([-1.0, -3.0], -6.0)]
  values = minimize([2.0, 3.0], constraints) else panic("it's feasible")
  expect is_near(values[0], 3.0) and is_near(values[1], 1.0)
}

expect minimize([1.0], [at_most([-1.0], -2.0), at_most([1.0], 1.0)]) is none
expect minimize([1.0], []) == [0.0]

type Small = Int where -3 <= it <= 3
type Cost = Int where 0 <= it <= 3

// The best point is a corner, so the model tries every place where two edges cross.
test "agrees with trying every corner" (rows: [(Small, Small, Small); 5], costs: (Cost, Cost)) {
  var edges = rows.map(((a, b, c)) => (F64(a), F64(b), F64(c)))
  constraints = edges.map(((a, b, c)) => at_most([a, b], c))
  edges.extend([(-1.0, 0.0, 0.0), (0.0, -1.0, 0.0)])
  var corners = List<F64>()
  for (a, b, c) in edges {
    for (d, e, f) in edges {
      if a * e == b * d { continue }
      x = (c * e - b * f) / (a * e - b * d)
      y = (a * f - c * d) / (a * e - b * d)
      if is_feasible(edges, x, y) { corners.push(F64(costs.0) * x + F64(costs.1) * y) }
    }
  }

  found = minimize([F64(costs.0), F64(costs.1)], constraints)
  expect (found is none) == corners.is_empty()
  if found is some(values) {
    expect is_feasible(edges, values[0], values[1])
    cost = F64(costs.0) * values[0] + F64(costs.1) * values[1]
    expect corners.all(corner => cost <= corner + 1e-6)
  }
}

fn is_feasible(edges: [(F64, F64, F64)], x: F64, y: F64) -> Bool {
  edges.all(((a, b, c)) => a * x + b * y <= c + 1e-6)
}

type Room = Int where 0 <= it <= 3

// The constraints are built around a point that meets them all. Like a blend's, they differ in
// scale, many of the costs tie, and with no room, that point is the only one.
fn expect_solved(seed: u64, cost_range: Cost, room: Room) {
  var rng = random.new(seed)
  point = List.filled_by(15, _ => F64(rng.below(2) * rng.below(10)))
  constraints = List.filled_by(40, _ => {
    scale = F64(10).powi(rng.below(5) - 2)
    factors = point.map(_ => scale * F64(rng.below(19) - 9))
    at_most(factors, weighted_sum(factors, point) + scale * F64(rng.below(room + 1)))
  })

  costs = point.map(_ => F64(rng.below(cost_range + 1)))
  values = minimize(costs, constraints) else panic("the point meets the constraints")
  for row in constraints {
    scale = row.factors.sum(factor => factor.abs())
    expect weighted_sum(row.factors, values) <= row.bound + 1e-6 * scale
  }

  expect weighted_sum(costs, values) <= weighted_sum(costs, point) + 1e-3
}

test "finds values whenever there are some" (seed: u64, cost_range: Cost, room: Room) {
  for offset in 0..50 { expect_solved(seed +% u64(offset), cost_range, room) }
}

// Rounding error leaves these 5e-9 and 1.5e-6 outside a constraint that no pivot can mend.
test "finds the only values that there are" {
  expect_solved(1_678_982_016_768_046_867, 1, 3)
  for offset in 0..50 {
    expect_solved(15_369_061_655_031_209_569 + u64(offset), 3, 0)
  }
}

fn weighted_sum(factors: [F64], values: [F64]) -> F64 {
  List.filled_by(values.size, at => factors[at] * values[at]).sum()
}
