import random
import ./demand
import ./market { Limit }
import ./money { cent }
import ./portfolio
import ./worlds

fn at_list_prices(market: Market, bounds: Bounds, start: Mix) -> Mix {
  var effort = 0
  charges = market.options.map(option => option.contract.total() * cent)
  cheapest(market, bounds, Tariff { charges, hourly: [], counts_cost: true }, start, edit effort)
}

test "no mix is cheaper" (seed: u32) {
  market = worlds.generate(seed).problem().markets[0]
  bounds = Bounds.widest(market)
  best = market.cost(at_list_prices(market, bounds, bounds.least))
  expect worlds.every_mix(market.options.size).map(mix => market.cost(mix)).min() == best
}

test "no mix inside narrower bounds is cheaper, from any start" (seed: u32) {
  var rng = random.new(seed)
  market = worlds.generate(seed).problem().markets[0]
  least = market.options.map(_ => rng.below(2))
  bounds = Bounds { least, most: least.map(servers => servers + rng.below(3)) }
  found = at_list_prices(market, bounds, least.map(_ => rng.below(9)))
  allowed = worlds.every_mix(least.size).filter(mix => bounds.nearest(mix) == mix)
  expect allowed.has(found)
  expect allowed.map(mix => market.cost(mix)).min() == market.cost(found)
}

test "no mix is cheaper when scenarios' rented hours are charged for" (
  seed: u32,
  counts_cost: Bool,
) {
  var rng = random.new(seed), effort = 0
  world = worlds.generate(seed)
  given = portfolio.read(world.json())
  limits = List.filled_by(4, at => Limit { year: 2027 + at / 2, scenario: at % 2 })
  market = Market.new(given, given.services[0], demand.read(given, world.csv())[0], limits)
  charges = market.options.map(option => option.contract.total() * cent)
  tariff = Tariff { charges, hourly: limits.map(_ => Charge(rng.below(6) * cent)), counts_cost }
  bounds = Bounds.widest(market)
  found = cheapest(market, bounds, tariff, bounds.least, edit effort)
  expect worlds.every_mix(charges.size).map(mix => bill(market, tariff, mix)).min()
    == bill(market, tariff, found)
}

fn bill(market: Market, tariff: Tariff, mix: Mix) -> Cost {
  prices = market.purchases(mix).sum(entry => entry.contract.total()) * cent
  var total = if tariff.counts_cost { market.cost(mix) } else { prices }
  for limit, hours in market.metered_hours(mix) { total += i128(hours) * tariff.hourly[limit] }
  total
}

test "overlapping contracts follow a step up in demand, at a million servers" {
  sample = `
    {
      "first_month": "2027-01", "last_month": "2027-03", "fiscal_year_starts": 1, "caps": [],
      "scenarios": [{"name": "base", "probability": 1}],
      "services": [{
        "name": "web", "hourly_rate": 1,
        "offers": [{"name": "two", "term_months": 2, "upfront": 1000}]
      }]
    }
    `
  rows = """
    scenario,service,from,to
    base,web,2027-01-01,2027-01-31,400001
    base,web,2027-02-01,2027-02-28,1000000
    base,web,2027-03-01,2027-03-31,599999
    """
  given = portfolio.read(sample)
  market = Market.new(given, given.services[0], demand.read(given, rows)[0], [])
  bounds = Bounds.widest(market)
  expect at_list_prices(market, bounds, bounds.least) == [400_001, 599_999, 0]
}
