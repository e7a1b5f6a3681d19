fn is_near(a: F64, b: F64) -> Bool { (a - b).abs() < 1e-9 }

test "two columns share two resources" {
  first = Column { gain: 3.0, shares: [(0, 0.5), (1, 0.25)] }
  second = Column { gain: 2.0, shares: [(0, 0.25), (1, 0.5)] }
  solution = solve(2, [first, second])
  expect solution.weights.all(weight => is_near(weight, 4.0 / 3.0))
  expect is_near(solution.prices[0], 16.0 / 3.0) and is_near(solution.prices[1], 4.0 / 3.0)
}

// Small whole numbers make many ties, which is where the simplex method goes wrong.
type Small = Int where 0 <= it <= 4

// Weights and prices that are both feasible, and have the same total, are both optimal.
test "the prices certify the weights" (drawn: List<(Small, [Small; 4])>) {
  columns = drawn.filter(((_, shares)) => shares.any(share => share > 0)).map(((gain, shares)) => {
    Column { gain: F64(gain - 1), shares: List.filled_by(4, row => (row, F64(shares[row]) / 3.0)) }
  })

  solution = solve(4, columns)
  var used = [0.0; 4], gap = 0.0
  for at, column in columns {
    var worth = 0.0
    for (row, share) in column.shares {
      used[row] += share * solution.weights[at]
      worth += share * solution.prices[row]
    }

    expect solution.weights[at] >= 0.0 and column.gain < worth + 1e-9
    gap -= column.gain * solution.weights[at]
  }

  for row, price in solution.prices {
    expect price > -1e-9 and used[row] < 1.0 + 1e-9
    gap += price
  }

  expect is_near(gap, 0.0)
}
