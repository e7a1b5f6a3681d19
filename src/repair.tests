import ./model
import ./search
import ./worlds

test "a repaired plan keeps every limit, and is found where the nearest one isn't" {
  var rescued = 0
  for seed in u32(0)..200 {
    problem = model.with_budgets(worlds.generate_long(seed), seed).problem()
    relaxed = search.unrounded(problem) else continue
    widest = problem.markets.map(market => Bounds.widest(market))
    var repairer = Repairer.new()
    nearest = nearest_if_it_fits(problem, widest, relaxed)
    expect repairer.repair(problem, widest, relaxed, stop_at: 0) == nearest
    repaired = repairer.repair(problem, widest, relaxed, stop_at: 500_000)
    expect repairer.effort < 550_000
    if repaired is some(mixes) {
      expect problem.can_afford(mixes) and problem.cost(mixes) >= relaxed.floor
      if nearest is some(other) {
        expect problem.cost(mixes) <= problem.cost(other)
      } else {
        rescued += 1
      }
    } else {
      expect nearest is none
    }
  }

  expect rescued >= 30
}
