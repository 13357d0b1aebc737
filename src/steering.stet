// Predicts which whole clicks of the knobs would best cancel the errors, if the rig were linear.

// `slopes` has a change in each error for one click. The knob may move from `least` to `most`
// clicks, and `span` is how many its whole dial has.
pub data Lever { slopes: List<F64>, least: Int, most: Int, span: Int }

// Returns a move for each lever that keeps the sum of the squared errors low. Turning a knob
// through its whole dial counts as `caution` of that sum, so knobs that don't help stay put.
//
// Levers are fixed one at a time, and the rest make up for each. First come those that would
// overshoot their ends, and then the coarsest, whose rounding matters most.
pub fn steer(errors: [F64], levers: [Lever], caution: F64) -> List<Int> {
  var moves = List.filled(levers.size, 0), free = List.filled_by(levers.size, i => i)
  var left = copy errors
  while not free.is_empty() {
    ideal = ideal_moves(left, free.map(i => levers[i]), caution)
    urgencies = List.filled_by(free.size, i => levers[free[i]].urgency(ideal[i]))
    next = urgencies.find_max_by(urgency => urgency) else panic("a lever is free")
    index = free.remove(next)
    lever = levers[index]
    moves[index] = ideal[next].round().to_int_clamped(lever.least, lever.most)
    for i, edit error in left { error += lever.slopes[i] * F64(moves[index]) }
  }

  moves
}

fn Lever.urgency(self, move: F64) -> (Bool, F64, F64) {
  overshoot = max(max(F64(@least) - move, move - F64(@most)), 0.0)
  coarseness = dot(@slopes, @slopes)
  (@least == @most, overshoot * overshoot * coarseness, coarseness)
}

// Damped least squares, with no regard for clicks or ends.
fn ideal_moves(errors: [F64], levers: [Lever], caution: F64) -> List<F64> {
  var matrix = levers.map(row => levers.map(column => dot(row.slopes, column.slopes)))
  for i, lever in levers {
    // The small share keeps this solvable when two knobs do just the same thing.
    matrix[i][i] += 1e-10 * matrix[i][i] + caution / F64(lever.span + 1).powi(2)
  }

  solve(matrix, levers.map(lever => -dot(lever.slopes, errors)))
}

// Gaussian elimination. The matrix is positive definite, so it needs no pivoting.
fn solve(take matrix: List<List<F64>>, take values: List<F64>) -> List<F64> {
  for pivot in 0..values.size {
    for row in 0..values.size {
      if row == pivot { continue }
      factor = matrix[row][pivot] / matrix[pivot][pivot]
      for column in pivot..values.size { matrix[row][column] -= factor * matrix[pivot][column] }
      values[row] -= factor * values[pivot]
    }
  }

  List.filled_by(values.size, i => values[i] / matrix[i][i])
}

pub fn dot(a: [F64], b: [F64]) -> F64 {
  require a.size == b.size

  var total = 0.0
  for i, value in a { total += value * b[i] }
  total
}
