import ./demand
import ./portfolio

// Two services that each need two servers for 720 hours, and share a cap of 1,000.
fn two_services(rates: [Str], prices: [Str]) -> Problem {
  services = List.filled_by(2, at => {
    offer = "\{\"name\": \"x\", \"term_months\": 1, \"upfront\": {prices[at]}}"
    "\{\"name\": \"{at}\", \"hourly_rate\": {rates[at]}, \"offers\": [{offer}]}"
  })

  sample = `
    {
      "first_month": "2027-04", "last_month": "2027-04", "fiscal_year_starts": 1,
      "caps": [{"fiscal_year": 2027, "amount": 1000}],
      "scenarios": [{"name": "base", "probability": 1}],
      "services": [SERVICES]
    }
    `
  rows = "scenario,service,from,to\nbase,0,2027-04-01,2027-04-30,2\nbase,1,2027-04-01,2027-04-30,2"
  given = portfolio.read(sample.replace("SERVICES", services.join(",")))
  Problem.new(given, demand.read(given, rows))
}

// The cap buys one server that saves 840 for 600, or two that each save 580 for 500.
fn knapsack() -> Problem { two_services(rates: ["2", "1.5"], prices: ["600", "500"]) }

test "the search finds a plan that rounding misses" {
  found = best_plan(knapsack())
  expect found.mixes == [[0], [2]] and found.is_cheapest
  expect found.cost == (5040 - 1160) * 100 * cent
  expect money.nearest_cents(found.unrounded_cost) == (5040 - 1400) * 100
}

// The first service's server saves 1,159.99, and the second's saves 1,160.00.
test "the search finds a plan that saves just one cent more" {
  problem = two_services(rates: ["2.5", "3"], prices: ["640.01", "1000"])
  expect best_plan(problem, max_effort: 0).cost - best_plan(problem).cost == cent
}

test "a search that runs out of effort keeps the rounded plan, and says so" {
  found = best_plan(knapsack(), max_effort: 0)
  expect found.mixes == [[1], [0]] and not found.is_cheapest
}

// Trading January's servers for February's one at a time makes a branch thousands of splits deep,
// which once used up all the memory.
test "a deep branch keeps one cut for each option" {
  other = Cut { market: 1, option: 0, least: 0, most: 5 }
  var cuts: List<Cut> = [other]
  for least in 1..=1000 {
    cuts = with_cut(cuts, Cut { market: 0, option: 0, least, most: 2000 })
  }

  expect cuts == [other, Cut { market: 0, option: 0, least: 1000, most: 2000 }]
}

// A blend's weights once added up to a little over 1. At a million servers that looked like a
// fraction of one, on an option that was already fixed, and splitting it stopped the program.
test "rounding error isn't taken for a fraction of a server" {
  sample = `
    {
      "first_month": "2027-01", "last_month": "2028-12", "fiscal_year_starts": 1,
      "caps": [
        {"fiscal_year": 2027, "amount": 904000000},
        {"fiscal_year": 2028, "amount": 11200000},
        {"fiscal_year": 2029, "amount": 54600000}
      ],
      "scenarios": [{"name": "base", "probability": 1}],
      "services": [
        {"name": "web", "hourly_rate": 10, "offers": [{"name": "x", "term_months": 12, "monthly": 3}]}
      ]
    }
    `
  given = portfolio.read(sample)
  rows = "scenario,service,from,to\nbase,web,2027-01-01,2028-12-31,1000000"
  problem = Problem.new(given, demand.read(given, rows))
  found = best_plan(problem, max_effort: 10_000_000)
  expect problem.rooms_after(found.mixes).all(room => room >= 0)

  // The plan is within the rental for one server's year of the unrounded optimum.
  expect 0 <= found.cost - found.unrounded_cost < 8784 * 1000 * cent
}

// The unrounded optimum buys 1.9999998 of the dearer servers, which is nearly a whole number.
test "a cap that's a cent short of a server doesn't end the search" {
  sample = `
    {
      "first_month": "2027-01", "last_month": "2027-12", "fiscal_year_starts": 1,
      "caps": [{"fiscal_year": 2027, "amount": 99999.99}],
      "scenarios": [{"name": "base", "probability": 1}],
      "services": [
        {"name": "a", "hourly_rate": 15, "offers": [{"name": "x", "term_months": 12, "upfront": 50000}]},
        {"name": "b", "hourly_rate": 9, "offers": [{"name": "x", "term_months": 12, "upfront": 33000}]}
      ]
    }
    `
  rows = "scenario,service,from,to\nbase,a,2027-01-01,2027-12-31,3\nbase,b,2027-01-01,2027-12-31,3"
  given = portfolio.read(sample)
  found = best_plan(Problem.new(given, demand.read(given, rows)))
  expect found.mixes.map(mix => mix.sum()) == [0, 3]
  expect found.cost == 493_200 * 100 * cent and found.is_cheapest
}

// Caps that swing from year to year make one branch take thousands of rounds to solve.
test "a slow branch doesn't take the search far past its limit" {
  amounts = ["100000", "0.01", "1000000000000", "100", "100000000"]
  caps = List.filled_by(20, at => "\{\"fiscal_year\": {2027 + at}, \"amount\": {amounts[at % 5]}}")
  sample = `
    {
      "first_month": "2027-01", "last_month": "2046-12", "fiscal_year_starts": 1, "caps": [CAPS],
      "scenarios": [{"name": "base", "probability": 1}],
      "services": [
        {"name": "web", "hourly_rate": 9000, "offers": [{"name": "x", "term_months": 12, "monthly": 64583.12}]}
      ]
    }
    `
  given = portfolio.read(sample.replace("CAPS", caps.join(",")))
  rows = "scenario,service,from,to\nbase,web,2027-01-01,2046-12-31,100000"
  found = best_plan(Problem.new(given, demand.read(given, rows)), max_effort: 1_000_000)
  expect found.effort < 2_000_000 and not found.is_cheapest
}
