import ./demand
import ./months

// April to June, with 3 servers needed throughout, and a fiscal year that starts in June.
fn market_retiring(month: Str, scenario: Int? = none) -> Market {
  sample = `
    {
      "first_month": "2027-04", "last_month": "2027-06", "fiscal_year_starts": 6, "caps": [],
      "scenarios": [{"name": "base", "probability": 1}],
      "services": [{
        "name": "web", "hourly_rate": 0.1, "retires": "MONTH",
        "offers": [{"name": "two", "term_months": 2, "upfront": 5, "monthly": 20}],
        "commitments": [{"name": "old", "servers": 1, "start": "2027-02", "term_months": 3, "monthly": 0}]
      }]
    }
    `
  given = portfolio.read(sample.replace("MONTH", month))
  demands = demand.read(given, "scenario,service,from,to\nbase,web,2027-04-01,2027-06-30,3")
  limits = [2027, 2028].map(year => Limit { year, scenario })
  Market.new(given, given.services[0], demands[0], limits)
}

fn starts(market: Market) -> List<Text> {
  market.options.map(option => months.text(option.contract.start))
}

test "a contract may end in the retirement month, and no later" {
  expect starts(market_retiring("2027-04")).is_empty()
  expect starts(market_retiring("2027-05")) == ["2027-04"]
  expect starts(market_retiring("2027-06")) == ["2027-04", "2027-05"]
  expect starts(market_retiring("2027-07")) == ["2027-04", "2027-05", "2027-06"]
}

test "a mix costs its contracts in full, plus the rental that's left" {
  market = market_retiring("2030-01")
  mix: Mix = [0, 1, 3]
  expect market.capacity(mix) == [1, 1, 4]
  expect market.cost(mix) == (4 * 4500 + 2 * (720 + 744) * 10) * cent
  expect market.payments(mix) == [2500, 2000 + 3 * 4500]
  expect market.purchases(mix).map(entry => entry.contract.servers) == [1, 3]
}

test "a budget counts its own year's rental until the service retires, and a cap counts none" {
  mix: Mix = [0, 1, 1]
  expect market_retiring("2030-01").spending(mix) == [2500 * cent, 6500 * cent]
  expect market_retiring("2030-01", scenario: 0).metered_hours(mix) == [2 * (720 + 744), 720]
  expect market_retiring("2030-01", scenario: 0).spending(mix)[1] == (6500 + 7200) * cent
  expect market_retiring("2027-04", scenario: 0).metered_hours([]) == [2 * 720, 0]
}
