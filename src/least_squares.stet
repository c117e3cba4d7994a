// Linear least squares by the sweep operator, which solves for one unknown at a time. That lets the
// caller see how well an unknown is determined before choosing to solve for it. An unknown that's
// never solved for is held at zero.

pub type System {
  // The normal equations, with the target as the last row and column.
  matrix: List<List<F64>>,
  pub readonly solved: List<Size> = [],
}

// The factors, each multiplied by its unknown, should add up to the target.
pub data Equation { factors: List<F64>, target: F64 }

pub fn Equation.value_at(self, unknowns: [F64]) -> F64 {
  var total = 0.0
  for unknown, factor in @factors { total += factor * unknowns[unknown] }
  total
}

pub fn System.new(unknowns: Size, equations: [Equation]) -> System {
  var matrix = List.filled(unknowns + 1, List.filled(unknowns + 1, 0.0))
  for equation in equations {
    terms = equation.factors + [equation.target]
    for i, left in terms {
      for j, right in terms { matrix[i][j] += left * right }
    }
  }

  System { matrix }
}

// How much the equations say about an unsolved unknown, beyond what the solved ones could explain.
// It's a sum of squared factors, and is zero if they don't determine the unknown.
pub fn System.information(self, unknown: Size) -> F64 { @matrix[unknown][unknown] }

pub fn System.solve_for(edit self, unknown: Size) {
  pivot_row = @matrix[unknown]
  pivot = pivot_row[unknown]
  for i, left in pivot_row {
    for j, right in pivot_row { @matrix[i][j] -= left * right / pivot }
  }

  for i, term in pivot_row {
    @matrix[i][unknown] = term / pivot
    @matrix[unknown][i] = term / pivot
  }

  @matrix[unknown][unknown] = -1.0 / pivot
  @solved.push(unknown)
}

pub fn System.value(self, solved: Size) -> F64 { @matrix[solved][@matrix.size - 1] }

// How far a solved unknown would move if one that's held at zero were really 1.
pub fn System.dependence(self, solved: Size, held: Size) -> F64 { @matrix[solved][held].abs() }

pub fn System.residual(self, equation: Equation) -> F64 {
  equation.target - @solved.sum(unknown => equation.factors[unknown] * @value(unknown))
}

// How much an equation decides its own fit, from 0 for not at all to 1 for entirely.
pub fn System.leverage(self, equation: Equation) -> F64 {
  -@solved.sum(i => equation.factors[i] * @solved.sum(j => @matrix[i][j] * equation.factors[j]))
}

// How far each unknown would move if this equation's target were 1 more.
pub fn System.response(self, equation: Equation) -> List<F64> {
  var moves = List.filled(equation.factors.size, 0.0)
  for i in @solved {
    moves[i] = -@solved.sum(j => @matrix[i][j] * equation.factors[j])
  }

  moves
}

test "it fits a level, and then a line, through three points" {
  points =
    [(0.0, 1.0), (1.0, 4.0), (2.0, 4.0)].map(((x, y)) => Equation { factors: [1.0, x], target: y })
  var system = System.new(2, points)
  system.solve_for(0)
  expect system.value(0) == 3.0 and system.information(1) == 2.0 and system.dependence(0, 1) == 1.0

  system.solve_for(1)
  expect system.value(0) == 1.5 and system.value(1) == 1.5
  expect system.residual(points[1]) == 1.0
  expect points.map(point => system.leverage(point).to_fixed(3)) == ["0.833", "0.333", "0.833"]

  response = system.response(points[2])
  expect points.map(point => point.value_at(response).to_fixed(3)) == ["-0.167", "0.333", "0.833"]
}
