// Solves linear programs whose costs aren't negative, by the dual simplex method. With such costs
// it can start from all zeros, and needs no first phase.

// The sum of each factor times its variable may not exceed the bound.
pub data Constraint { factors: List<F64>, bound: F64 }

// Anything this small is taken for rounding error.
const noise = 1e-9

// Over many pivots, rounding error can add up to this much in a bound, or more with large factors.
const drift = 1e-6

// Enough to tell two costs apart from noise, and too little to change which values are cheap.
const nudge = 1e-6

// Each row defines a basic variable as its bound minus its factors times the columns' variables,
// which are all 0. Variables are numbered with the caller's first, and then each row's slack.
type Tableau {
  rows: List<Constraint>,
  costs: List<F64>,
  row_variables: List<Int>,
  column_variables: List<Int>,
}

// Returns the nonnegative values of least cost that meet the constraints. Returns none if there are
// no such values, or if rounding error keeps it from finding them.
pub fn minimize(take costs: List<F64>, take constraints: List<Constraint>) -> List<F64>? {
  require costs.all(cost => cost >= 0.0)
  require constraints.all(constraint => constraint.factors.size == costs.size)

  count = costs.size
  var tableau = Tableau {
    row_variables: List.filled_by(constraints.size, row => count + row),
    column_variables: List.filled_by(count, column => column),
    rows: constraints,
    costs,
  }

  // A solution usually takes fewer pivots than there are rows and columns.
  usual = tableau.rows.size + count
  for pivots in 1..=20 * usual + 1 {
    row = tableau.most_violated_row() else return tableau.values()
    if pivots % usual == 0 { tableau.break_ties() }
    match tableau.entering_column(row) {
      some(column) => tableau.pivot(row, column)
      none if tableau.rows[row].is_nearly_met() => tableau.rows[row].bound = 0.0
      none => return none
    }
  }

  none
}

// Where only one solution fits, rounding error can be enough to put it outside.
fn Constraint.is_nearly_met(self) -> Bool { -@bound <= drift + noise * (@factors.max() else 0.0) }

// While costs tie, a pivot makes no progress, and the pivots can go round in a circle.
fn Tableau.break_ties(edit self) {
  for column, edit cost in @costs { cost += nudge * F64(column + 2).sqrt() }
}

fn Tableau.most_violated_row(self) -> Size? {
  row = try @rows.find_min_by(each_row => each_row.bound)
  if @rows[row].bound < -noise { row } else { none }
}

// Returns the column that mends the row most cheaply. Among near ties it takes the largest factor,
// since dividing by a small one magnifies rounding error (Harris's ratio test).
fn Tableau.entering_column(self, row: Size) -> Size? {
  factors = @rows[row].factors
  var price = F64.infinity()
  for column, factor in factors {
    if factor < -noise { price = min(price, (@costs[column] + noise) / -factor) }
  }

  var best: Size? = none, largest = noise
  for column, factor in factors {
    if -factor > largest and @costs[column] / -factor <= price {
      best = column
      largest = -factor
    }
  }

  best
}

// Exchanges the row's variable with the column's.
fn Tableau.pivot(edit self, row: Size, column: Size) {
  scale = 1.0 / @rows[row].factors[column]
  var solved = Constraint {
    factors: @rows[row].factors.map(factor => factor * scale),
    bound: @rows[row].bound * scale,
  }

  solved.factors[column] = scale
  for edit other in @rows {
    other.bound -= other.factors[column] * solved.bound
    substitute(edit other.factors, column, solved.factors)
  }

  substitute(edit @costs, column, solved.factors)
  @rows[row] = solved
  swap(edit @row_variables[row], edit @column_variables[column])
}

fn substitute(edit factors: [F64], column: Size, solved: [F64]) {
  require factors.size == solved.size

  multiple = replace(edit factors[column], 0.0)
  if multiple == 0.0 { return }
  for at, factor in solved { factors[at] -= multiple * factor }
}

fn Tableau.values(self) -> List<F64> {
  var values = List.filled(@costs.size, 0.0)
  for row, variable in @row_variables {
    if variable < values.size and @rows[row].bound > 0.0 { values[variable] = @rows[row].bound }
  }

  values
}
