import random

fn is_near(a: F64, b: F64) -> Bool { (a - b).abs() < 1e-9 }

test "two columns share two resources" {
  first = Column { gain: 3.0, shares: [(0, 0.5), (1, 0.25)] }
  second = Column { gain: 2.0, shares: [(0, 0.25), (1, 0.5)] }
  solution = solve([1.0, 1.0], [first, second])
  expect solution.weights.all(weight => is_near(weight, 4.0 / 3.0))
  expect is_near(solution.prices[0], 16.0 / 3.0) and is_near(solution.prices[1], 4.0 / 3.0)
}

// Small whole numbers make many ties, which is where the simplex method goes wrong.
type Small = Int where 0 <= it <= 4

test "the prices certify the weights" (drawn: List<(Small, [Small; 4])>) {
  columns = drawn.filter(((_, shares)) => shares.any(share => share > 0)).map(((gain, shares)) => {
    Column { gain: F64(gain - 1), shares: List.filled_by(4, row => (row, F64(shares[row]) / 3.0)) }
  })

  expect_optimal(columns, margin: 1e-9)
}

// Telling such columns apart takes a huge price, which may have to come down again.
test "the prices certify the weights when columns are nearly alike" (seed: u32) {
  var rng = random.new(seed)
  columns = List.filled_by(6, _ => {
    shares = List.filled_by(4, row => {
      (row, if row == 0 { 1.0 } else { F64(rng.below(3)) + 1e-9 * F64(rng.below(3)) })
    })

    Column { gain: 4.0 * rng.float(), shares }
  })

  // Shares this close may be taken for a tie, and a price multiplies their difference.
  expect_optimal(columns, margin: 5e-8)
}

test "the prices certify the weights when supplies and shares may be negative" (seed: u32) {
  var rng = random.new(seed)
  columns = List.filled_by(rng.below(9), _ => {
    shares =
      List.filled_by(4, row => (row, if row == 0 { 1.0 } else { F64(rng.between(-3, 2)) / 3.0 }))
    Column { gain: F64(rng.between(-2, 2)), shares }
  })

  var supplies = [1.0; 4]
  for row in 1..4 { supplies[row] = F64(rng.between(-2, 2)) / 4.0 }
  expect_optimal(columns, 1e-9, supplies, penalty: each(1.0, 1000.0))
}

// Weights and prices that are both feasible, and have the same total, are both optimal.
fn expect_optimal(
  columns: [Column],
  margin: F64,
  supplies: [F64; 4] = [1.0; 4],
  penalty: F64 = 0.0,
) {
  solution = solve(supplies, columns, penalty)
  var used = [0.0; 4], gap = 0.0
  for at, column in columns {
    var worth = 0.0
    for (row, share) in column.shares {
      used[row] += share * solution.weights[at]
      worth += share * solution.prices[row]
    }

    expect solution.weights[at] >= 0.0 and column.gain < worth + margin
    gap -= column.gain * solution.weights[at]
  }

  var shortage = 0.0, short_prices = 0.0
  for row, price in solution.prices {
    expect price > -margin
    if supplies[row] < 0.0 {
      shortage = max(shortage, used[row] - supplies[row])
      short_prices += price
    } else {
      expect used[row] < supplies[row] + margin
    }

    gap += price * supplies[row]
  }

  expect solution.is_short == (shortage > margin) and short_prices < penalty + margin
  gap += penalty * shortage

  expect gap.abs() < margin
}
