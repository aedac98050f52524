// Solves a system of linear equations whose matrix is symmetric and positive definite.

// The lower triangle L, where the matrix is L times its transpose.
pub type Factor { rows: List<List<F64>> }
  claim every i, row in @rows { row.size == i + 1 }

pub fn Factor.size(self) -> Size { @rows.size }

pub fn Factor.new(matrix: [List<F64>]) -> Factor {
  proved require every equation in matrix { equation.size == matrix.size }
  claim result.size() == matrix.size

  var factor = Factor { rows: [] }
  for i, equation in matrix {
    var row = factor.half_solve(equation[..i])
    row.push((equation[i] - squared_length(row)).sqrt())
    factor.rows.push(row)
  }

  factor
}

// Returns y, where L y = right.
pub fn Factor.half_solve(self, right: [F64]) -> List<F64> {
  proved require right.size == @size()
  claim result.size == @size()

  var y = List<F64>()
  for i, row in @rows {
    var rest = right[i]
    for j in 0..i { rest -= row[j] * y[j] }

    y.push(rest / row[i])
  }

  y
}

// Returns x, where the matrix times x is `right`.
pub fn Factor.solve(self, right: [F64]) -> List<F64> {
  proved require right.size == @size()
  claim result.size == @size()

  var x = @half_solve(right)
  for i in reverse 0..x.size {
    for j in i + 1..x.size { x[i] -= @rows[j][i] * x[j] }

    x[i] /= @rows[i][i]
  }

  x
}

pub fn squared_length(vector: [F64]) -> F64 { vector.sum(x => x * x) }

test "three equations are solved" {
  factor = Factor([[4.0, 2.0, 2.0], [2.0, 10.0, 4.0], [2.0, 4.0, 6.0]])
  expect factor.solve([6.0, -6.0, 12.0]) == [1.0, -2.0, 3.0]
}
