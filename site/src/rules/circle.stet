// Estimates how high or low each evaluator in one circle marks, which is called their lean.
//
// The model is that a score is the child's ability, plus the evaluator's lean, plus noise. It's
// fitted by least squares, so an evaluator who happened to see a strong group isn't taken for a
// generous one. The leans of a circle add up to zero, and say nothing about any other circle.
import ./cholesky { Factor }
import ./links
import ./tryout { Player, points }

pub type Circle {
  pub readonly evaluators: List<Int>,
  // How many children they scored between them.
  pub readonly children: Int,
  leans: List<F64>,
  equations: Factor,
}
  claim @leans.size == @evaluators.size and @equations.size() == @evaluators.size and @children >= 0

pub fn Circle.new(players: [Player], evaluators: [Int]) -> Circle {
  // This is the only place where evaluators are compared.
  proved require links.is_chained(players, evaluators)
  claim result.evaluators == evaluators
  claim every player in players {
    every id in evaluators {
      if player.scores.has(id) { result.children > 0 }
    }
  }

  // Each equation begins with the mean of the leans, which the solution then makes zero.
  size = evaluators.size
  var matrix = List.filled(size, List.filled(size, 1.0 / F64(size)))
  var surplus = List.filled(size, 0.0)
  var children = 0
  for done, player in players {
    invariant surplus.size == size
      and matrix.size == size
      and every row in matrix { row.size == size }
    invariant every other in players[..done] {
      every id in evaluators {
        if other.scores.has(id) { children > 0 }
      }
    }

    seen_by = positions(evaluators, player.scores.keys())
    if seen_by.is_empty() { continue }
    average = player.average() else continue
    children += 1

    // An evaluator's gap from the child's average is their lean less the average lean.
    for i in seen_by {
      surplus[i] += points(player.scores[evaluators[i]]) - average
      matrix[i][i] += 1.0
      for j in seen_by { matrix[i][j] -= 1.0 / F64(seen_by.size) }
    }
  }

  equations = Factor(matrix)
  Circle { evaluators, children, leans: equations.solve(surplus), equations }
}

fn positions(evaluators: [Int], wanted: [Int]) -> List<Int> {
  claim every at in result { 0 <= at < evaluators.size and wanted.has(evaluators[at]) }
  claim every id in wanted {
    if evaluators.has(id) { not result.is_empty() }
  }

  wanted.filter_map(id => evaluators.find(id))
}

// The average lean of these evaluators, who are in the circle.
pub fn Circle.lean_of(self, ids: [Int]) -> F64 {
  positions(@evaluators, ids).sum(at => @leans[at]) / F64(ids.size)
}

// The error in `lean_of(ids)`, as amounts of independent errors that are each as large as one
// score's. Two of these can be subtracted, so that the error which they share cancels.
pub fn Circle.lean_error(self, ids: [Int]) -> List<F64> {
  claim result.size == @evaluators.size

  var weights = List.filled(@evaluators.size, -1.0 / F64(@evaluators.size))
  for at in positions(@evaluators, ids) { weights[at] += 1.0 / F64(ids.size) }

  @equations.half_solve(weights)
}
