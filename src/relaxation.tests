import ./demand
import ./model
import ./portfolio
import ./reference
import ./worlds

fn solve_widest(problem: Problem) -> Relaxation {
  solve(problem, problem.markets.map(market => Bounds.widest(market)))
    else panic("buying nothing is within the caps")
}

test "the cap buys two and a half servers" {
  sample = `
    {
      "first_month": "2027-04", "last_month": "2027-04", "fiscal_year_starts": 1,
      "caps": [{"fiscal_year": 2027, "amount": 1000}],
      "scenarios": [{"name": "base", "probability": 1}],
      "services": [{
        "name": "web", "hourly_rate": 1,
        "offers": [{"name": "one", "term_months": 1, "upfront": 400}]
      }]
    }
    `
  given = portfolio.read(sample)
  demands = demand.read(given, "scenario,service,from,to\nbase,web,2027-04-01,2027-04-30,5")
  relaxed = solve_widest(Problem.new(given, demands))
  expect (relaxed.blends[0].servers(0) - 2.5).abs() < 1e-9
  expect money.nearest_cents(relaxed.floor) == (1000 + 1800) * 100
}

test "a cent of the cap can be worth more than an Int holds" {
  sample = `
    {
      "first_month": "2027-01", "last_month": "2027-12", "fiscal_year_starts": 1,
      "caps": [{"fiscal_year": 2027, "amount": 0.03}],
      "scenarios": [{"name": "base", "probability": 1}],
      "services": [{
        "name": "web", "hourly_rate": 10000,
        "offers": [{"name": "year", "term_months": 12, "upfront": 0.02}]
      }]
    }
    `
  given = portfolio.read(sample)
  demands = demand.read(given, "scenario,service,from,to\nbase,web,2027-01-01,2027-12-31,5")
  relaxed = solve_widest(Problem.new(given, demands))
  expect money.nearest_cents(relaxed.floor) == 3 + 35_000 * 8760 * 100
}

// Each year's cent buys one server for a, which then runs to the period's end.
test "fifty years of dear payments at huge prices don't overflow" {
  caps = List.filled_by(50, at => "\{\"fiscal_year\": {2027 + at}, \"amount\": 0.01}")
  sample = `
    {
      "first_month": "2027-01", "last_month": "2076-12", "fiscal_year_starts": 1, "caps": [CAPS],
      "scenarios": [{"name": "base", "probability": 1}],
      "services": [
        {"name": "a", "hourly_rate": 10000, "offers": [{"name": "x", "term_months": 600, "upfront": 0.01}]},
        {"name": "b", "hourly_rate": 10000, "offers": [{"name": "x", "term_months": 600, "monthly": 7000000}]}
      ]
    }
    `
  rows = ["a", "b"].map(service => "base,{service},2027-01-01,2076-12-31,1000000\n")
  given = portfolio.read(sample.replace("CAPS", caps.join(",")))
  demands = demand.read(given, "scenario,service,from,to\n" + rows.join(""))
  relaxed = solve_widest(Problem.new(given, demands))
  for year in 0..50 {
    expect (relaxed.blends[0].servers(12 * year) - 1.0).abs() < 1e-6
  }
}

// The expected amount is from a linear program that was solved in exact fractions.
test "a server for a cent beside very dear ones doesn't lower the floor" {
  sample = `
    {
      "first_month": "2027-01", "last_month": "2027-03", "fiscal_year_starts": 2,
      "caps": [{"fiscal_year": 2027, "amount": 73437141.01}, {"fiscal_year": 2028, "amount": 69765286.98}],
      "scenarios": [{"name": "base", "probability": 1}],
      "services": [
        {"name": "a", "hourly_rate": 1794.03, "offers": [{"name": "x", "term_months": 1, "upfront": 734371.41}]},
        {"name": "b", "hourly_rate": 102.76, "offers": [{"name": "x", "term_months": 3, "monthly": 0.01}]}
      ]
    }
    `
  rows = """
    scenario,service,from,to
    base,a,2027-01-01,2027-01-31,100
    base,a,2027-02-01,2027-02-28,4
    base,a,2027-03-01,2027-03-31,51
    base,b,2027-01-01,2027-02-28,100
    base,b,2027-03-01,2027-03-31,10
    """
  given = portfolio.read(sample)
  relaxed = solve_widest(Problem.new(given, demand.read(given, rows)))
  expect money.nearest_cents(relaxed.floor) == 11_382_757_236
}

// A blend costs no more than the average of its mixes, since costs are convex. So if one that fits
// the caps costs what the floor says, the floor is the optimum and not just a bound on it.
test "the blend fits the caps, and meets the floor" (seed: u32) {
  problem = worlds.generate(seed).problem()
  (rooms, above_floor) = what_the_blend_leaves(problem)
  expect rooms.all(room => room > -1e-6)
  expect above_floor.abs() < 1e-4 * F64(cent)
}

test "with amounts of any size, the floor is as close as README.md says" (seed: u32) {
  problem = worlds.generate_extreme(seed).problem()
  (rooms, above_floor) = what_the_blend_leaves(problem)
  for year, room in rooms { expect room >= -1e-9 * F64(problem.rooms[year]) }
  expect above_floor < F64(cent + problem.cost(problem.no_purchases()) / 10_000_000_000)
}

// Each year's room after the blend, and how far its cost is above the floor.
fn what_the_blend_leaves(problem: Problem) -> (List<F64>, F64) {
  relaxed = solve_widest(problem)
  var cost = 0.0, rooms = problem.rooms.map(room => F64(room))
  for at, blend in relaxed.blends {
    market = problem.markets[at]
    expect (blend.weights.sum() - 1.0).abs() < 1e-9
    for i, mix in blend.mixes {
      cost += blend.weights[i] * F64(market.cost(mix))
      for year, due in market.payments(mix) { rooms[year] -= blend.weights[i] * F64(due) }
    }
  }

  (rooms, cost - F64(relaxed.floor))
}

test "with budgets, the floor is a plain linear program's, and there is none if no fractions fit" {
  seed = u32(each(0..300))
  world = model.with_budgets(
    if each(false, true) { worlds.generate_long(seed) } else { worlds.generate(seed) },
    seed,
  )
  problem = world.problem()
  relaxed = solve(problem, problem.markets.map(market => Bounds.widest(market)))
  expect (relaxed is not none) == reference.fractions_fit(world)
  if relaxed is some(found) {
    expect (reference.in_cents(found.floor) - reference.unrounded_cents(world)).abs() < 0.001
  }
}
