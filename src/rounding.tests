import ./flow { Bounds }
import ./worlds

fn fits(problem: Problem, mixes: [Mix]) -> Bool {
  problem.rooms_after(mixes).all(room => room >= 0)
}

test "a rounded plan fits the caps, and no one more server would improve it" (seed: u32) {
  problem = worlds.generate(seed).problem()
  relaxed = relaxation.solve(problem, problem.markets.map(market => Bounds.widest(market)))
    else panic("buying nothing is within the caps")
  mixes = round(problem, relaxed.blends)
  expect fits(problem, mixes)
  expect problem.cost(mixes) >= relaxed.floor
  for market, mix in mixes {
    for option in 0..mix.size {
      var more = copy mixes
      more[market][option] += 1
      expect not fits(problem, more) or problem.cost(more) >= problem.cost(mixes)
    }
  }
}

test "a blend that is far over the caps is cut down to them" (seed: u32) {
  problem = worlds.generate(seed).problem()
  blends = problem.markets.map(market => {
    Blend { mixes: [List.filled(market.options.size, 1000)], weights: [1.0] }
  })

  expect fits(problem, round(problem, blends))
}
