// The whole planning problem: markets that are independent, except that they share the limits.
import ./contracts { Contract, billed_between }
import ./costs { bought_for, plan_cost, service_cost }
import ./demand { Demand }
import ./ledger { Entry, Ledger, billed_in, is_within_caps }
import ./market {
  Limit, Market, Mix, allowed_contracts, costs_agree, has_allowed_options, has_meters_for,
  has_payments_for, is_allowed, is_bought_from, mix_cost, paid, spent,
}
import ./money { Cents, Cost, cent }
import ./months { year_start }
import ./portfolio { Budget, Portfolio, Service, given_entries }

// `rooms` is what each limit has left after existing commitments and renewals. A budget's may be
// negative.
pub type Problem {
  pub readonly markets: List<Market>,
  pub readonly limits: List<Limit>,
  pub readonly rooms: List<Cents>,
}
  claim every market in @markets { market.limit_count() == @rooms.size }

// The problem of keeping the portfolio's caps and these budgets. Fails if the existing commitments
// and renewals already exceed a cap.
pub fn Problem.new(portfolio: Portfolio, demands: [Demand], budgets: [Budget] = []) -> Problem {
  proved require demand.covers(portfolio, demands)
  claim succeeds == is_within_caps(portfolio.fiscal, portfolio.existing_and_renewals())
  claim if succeeds { has_markets_for(result, portfolio, demands) }
  claim if succeeds { has_rooms_for(result, portfolio, budgets) }

  // The search is given every cap that could limit a purchase, and never learns of the others.
  claim if succeeds { has_reachable_caps(result.limits, portfolio) }

  given = Ledger.new(portfolio.fiscal, portfolio.existing_and_renewals())
  (limits, rooms) = limits_and_rooms(portfolio, given, budgets)
  markets = List.filled_by(portfolio.services.size, at => {
    Market.new(portfolio, portfolio.services[at], demands[at], limits)
  })

  Problem { markets, limits, rooms }
}

fn limits_and_rooms(
  portfolio: Portfolio,
  given: Ledger,
  budgets: [Budget],
) -> (List<Limit>, List<Cents>) {
  proved require identical(given.fiscal, portfolio.fiscal),
    identical(given.entries, given_entries(portfolio))
  claim result.0.size == result.1.size
  claim every at, limit in result.0 { is_room_for(result.1[at], limit, portfolio, budgets) }
  claim has_reachable_caps(result.0, portfolio)

  years = reachable_caps(portfolio)
  var limits = years.map(year => Limit { year, scenario: none })
  var rooms = years.map(year => given.room_in(year) else panic("the year has a cap"))
  for budget in budgets {
    invariant limits.size == rooms.size and has_reachable_caps(limits, portfolio)

    limits.push(Limit { year: budget.year, scenario: budget.scenario })
    rooms.push(budget.amount.units - given.due_in(budget.year))
  }

  (limits, rooms)
}

// Each cap uses up some of the search's effort, even if nothing can be paid in its year.
fn reachable_caps(portfolio: Portfolio) -> List<Int> {
  claim every year: Int { result.has(year) == is_reachable_cap(portfolio, year) }

  portfolio.fiscal.caps.keys()
    .sorted()
    .filter(year => portfolio.services.any(service => may_pay_in(portfolio, service, year)))
}

spec fn is_reachable_cap(portfolio: Portfolio, year: Int) -> Bool {
  portfolio.fiscal.caps.has(year)
    and any service in portfolio.services { reaches(portfolio, service, year) }
}

spec fn has_reachable_caps(limits: [Limit], portfolio: Portfolio) -> Bool {
  every cap: Limit {
    if cap.scenario is none { limits.has(cap) == is_reachable_cap(portfolio, cap.year) }
  }
}

// Some purchase that's allowed for the service would have a payment in this fiscal year.
spec fn reaches(portfolio: Portfolio, service: Service, year: Int) -> Bool {
  first = year_start(portfolio.fiscal.calendar, year)
  any contract: Contract {
    is_allowed(portfolio, service, contract) and billed_between(contract, first, first + 12) > 0
  }
}

fn may_pay_in(portfolio: Portfolio, service: Service, year: Int) -> Bool {
  claim result == reaches(portfolio, service, year)

  calendar = portfolio.fiscal.calendar
  allowed_contracts(portfolio, service).any(contract => contract.due_in(calendar, year) > 0)
}

pub spec fn has_markets_for(problem: Problem, portfolio: Portfolio, demands: [Demand]) -> Bool {
  problem.markets.size == portfolio.services.size == demands.size
    and every at, market in problem.markets {
      market.service == portfolio.services[at]
        and market.first_month == portfolio.first_month
        and identical(market.forecast, demands[at].expected)
        and has_allowed_options(market, portfolio)
        and has_meters_for(market, portfolio, demands[at], problem.limits)
    }
}

pub spec fn has_rooms_for(problem: Problem, portfolio: Portfolio, budgets: [Budget]) -> Bool {
  problem.rooms.size == problem.limits.size
    and every at, limit in problem.limits {
      is_room_for(problem.rooms[at], limit, portfolio, budgets)
    }
    and every market in problem.markets {
      every option in market.options {
        has_payments_for(option, portfolio.fiscal.calendar, problem.limits)
      }
    }
}

pub spec fn is_room_for(room: Int, limit: Limit, portfolio: Portfolio, budgets: [Budget]) -> Bool {
  amount = room + billed_in(portfolio.fiscal.calendar, given_entries(portfolio), limit.year)
  if limit.scenario is some(scenario) {
    any budget in budgets {
      budget.year == limit.year and budget.scenario == scenario and budget.amount.units == amount
    }
  } else {
    portfolio.fiscal.caps.get(limit.year) is some(cap) and cap.units == amount
  }
}

pub fn Problem.has_budgets(self) -> Bool { @limits.any(limit => limit.scenario is not none) }

// Takes a share off each budget's room.
pub fn Problem.with_budgets_cut(self, one_part_in: Int) -> Problem {
  var tighter = copy self
  for at, limit in @limits {
    if limit.scenario is not none { tighter.rooms[at] -= @rooms[at] / one_part_in }
  }

  tighter
}

pub spec fn empty_mixes(markets: [Market]) -> List<List<Int>> {
  markets.map(market => market.options.map(_ => 0))
}

pub fn Problem.no_purchases(self) -> List<Mix> {
  claim result == empty_mixes(@markets)
  claim total_cost(@markets, result) == cost_of(@markets, [])

  prove every market in @markets {
    mix_cost(market, List.filled(market.options.size, 0)) == cost_in(market, [])
  } by {
    costs_agree(market, List.filled(market.options.size, 0), [])
  }

  @markets.map(market => List.filled(market.options.size, 0))
}

pub spec fn total_cost(markets: [Market], mixes: [Mix]) -> Int {
  range_list(0, min(markets.size, mixes.size)).sum(at => mix_cost(markets[at], mixes[at]))
}

// Here and below, `mixes` has one mix for each market.
pub fn Problem.cost(self, mixes: [Mix]) -> Cost {
  require mixes.size == @markets.size
  claim result == total_cost(@markets, mixes)

  var cost: Cost = 0
  for at, market in @markets { cost += market.cost(mixes[at]) }
  cost
}

pub spec fn total_paid(markets: [Market], mixes: [Mix], limit: Int) -> Int {
  range_list(0, min(markets.size, mixes.size))
    .sum(at => paid(markets[at].options, mixes[at], limit))
}

pub spec fn total_spent(markets: [Market], mixes: [Mix], limit: Int) -> Int {
  range_list(0, min(markets.size, mixes.size)).sum(at => spent(markets[at], mixes[at], limit))
}

pub spec fn is_affordable(problem: Problem, mixes: [Mix]) -> Bool {
  every limit, room in problem.rooms { total_spent(problem.markets, mixes, limit) <= room * cent }
}

pub fn Problem.can_afford(self, mixes: [Mix]) -> Bool {
  claim result == is_affordable(self, mixes)

  @excesses(mixes).all(excess => excess <= 0)
}

// How far the mixes are over each limit, with the rental that counts toward it.
pub fn Problem.excesses(self, mixes: [Mix]) -> List<Cost> {
  require mixes.size == @markets.size
  claim result.size == @rooms.size
  claim every limit, excess in result {
    excess == total_spent(@markets, mixes, limit) - @rooms[limit] * cent
  }

  var excesses = @rooms.map(room => -room * cent)
  for at, market in @markets {
    invariant excesses.size == @rooms.size

    for limit, amount in market.spending(mixes[at]) { excesses[limit] += amount }
  }

  excesses
}

// What each limit has left after the mixes' payments, and before any rental.
pub fn Problem.rooms_after(self, mixes: [Mix]) -> List<Cents> {
  require mixes.size == @markets.size
  claim result.size == @rooms.size
  claim every limit, room in result { room == @rooms[limit] - total_paid(@markets, mixes, limit) }

  var rooms = copy @rooms
  for at, market in @markets {
    invariant rooms.size == @rooms.size

    for limit, due in market.payments(mixes[at]) { rooms[limit] -= due }
  }

  rooms
}

pub fn Problem.purchases(self, mixes: [Mix]) -> List<Entry> {
  proved require mixes.size == @markets.size, has_distinct_names(@markets)
  claim every entry in result {
    any market in @markets { is_bought_from(market, entry) }
  }

  claim cost_of(@markets, result) == total_cost(@markets, mixes)

  var entries = List<Entry>()
  for at, market in @markets {
    invariant every entry in entries {
      any done in 0..at { is_bought_from(@markets[done], entry) }
    }

    invariant every done in 0..at {
      cost_in(@markets[done], entries) == mix_cost(@markets[done], mixes[done])
    }

    bought = market.purchases(mixes[at])
    prove bought_for(market.service, entries + bought) == bought
    prove every done in 0..at {
      bought_for(@markets[done].service, entries + bought)
        == bought_for(@markets[done].service, entries)
    }

    entries.append(bought)
  }

  entries
}

pub spec fn has_distinct_names(markets: [Market]) -> Bool {
  every at, market in markets {
    every other in 0..at { markets[other].service.name != market.service.name }
  }
}

pub spec fn cost_in(market: Market, purchases: [Entry]) -> Int {
  service_cost(
    market.service,
    market.first_month,
    market.forecast,
    bought_for(market.service, purchases),
  )
}

pub spec fn cost_of(markets: [Market], purchases: [Entry]) -> Int {
  range_list(0, markets.size).sum(at => cost_in(markets[at], purchases))
}

pub proof fn costs_match(
  problem: Problem,
  portfolio: Portfolio,
  demands: [Demand],
  purchases: [Entry],
) {
  require has_markets_for(problem, portfolio, demands)
  claim cost_of(problem.markets, purchases) == plan_cost(portfolio, demands, purchases)
}
