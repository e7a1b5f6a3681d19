import ./demand
import ./flow { Bounds }
import ./portfolio
import ./worlds

fn fits(problem: Problem, mixes: [Mix]) -> Bool {
  problem.rooms_after(mixes).all(room => room >= 0)
}

test "a rounded plan fits the caps, and no one more server would improve it" (seed: u32) {
  problem = worlds.generate(seed).problem()
  relaxed = relaxation.solve(problem, problem.markets.map(market => Bounds.widest(market)))
    else panic("buying nothing is within the caps")
  mixes = down_and_top_up(problem, relaxed.blends)
  expect fits(problem, mixes)
  expect problem.cost(mixes) >= relaxed.floor
  for market, mix in mixes {
    for option in 0..mix.size {
      var more = copy mixes
      more[market][option] += 1
      expect not fits(problem, more) or problem.cost(more) >= problem.cost(mixes)
    }
  }
}

test "a blend that is far over the caps is cut down to them" (seed: u32) {
  problem = worlds.generate(seed).problem()
  blends = problem.markets.map(market => {
    Blend { mixes: [List.filled(market.options.size, 1000)], weights: [1.0] }
  })

  expect fits(problem, down_and_top_up(problem, blends))
}

// Buying them one at a time once made the search take minutes, as it rounds thousands of times.
test "money left over from a dear server buys cheap ones in bulk" {
  sample = `
    {
      "first_month": "2027-04", "last_month": "2027-04", "fiscal_year_starts": 1,
      "caps": [{"fiscal_year": 2027, "amount": 900000.50}],
      "scenarios": [{"name": "base", "probability": 1}],
      "services": [
        {"name": "a", "hourly_rate": 9000, "offers": [{"name": "x", "term_months": 1, "upfront": 1000000}]},
        {"name": "b", "hourly_rate": 0.002, "offers": [{"name": "x", "term_months": 1, "upfront": 1}]}
      ]
    }
    `
  rows = """
    scenario,service,from,to
    base,a,2027-04-01,2027-04-30,1
    base,b,2027-04-01,2027-04-30,1000000
    """
  given = portfolio.read(sample)
  problem = Problem.new(given, demand.read(given, rows))
  var basket = Basket.new(problem)
  expect basket.batch(problem, Pick { market: 1, option: 0 }) == 262_144
  basket.top_up(problem)
  expect basket.mixes == [[0], [900_000]]
}
