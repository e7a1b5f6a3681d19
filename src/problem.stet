// The whole planning problem: markets that are independent, except that they share the caps.
import ./contracts { Contract, billed_between }
import ./costs { bought_for, plan_cost, service_cost }
import ./demand { Demand }
import ./ledger { Entry, Ledger, billed_in, is_within_caps }
import ./market {
  Market, Mix, allowed_contracts, costs_agree, has_allowed_options, has_payments_for, is_allowed,
  is_bought_from, mix_cost, paid,
}
import ./money { Cents, Cost }
import ./months { year_start }
import ./portfolio { Portfolio, Service }

// `years` are the capped years in which a purchase could have a payment, and `rooms` is what each
// has left after existing commitments.
pub data Problem { markets: List<Market>, years: List<Int>, rooms: List<Cents> }

// Fails if the existing commitments already exceed a cap.
pub fn Problem.new(portfolio: Portfolio, demands: [Demand]) -> Problem {
  proved require demand.covers(portfolio, demands)
  claim succeeds == is_within_caps(portfolio.fiscal, portfolio.commitment_entries())
  claim if succeeds { has_markets_for(result, portfolio, demands) }
  claim if succeeds { has_rooms_for(result, portfolio) }

  // The search is given every cap that could limit a purchase, and never learns of the others.
  claim if succeeds {
    every year: Int {
      is_reachable = any service in portfolio.services { reaches(portfolio, service, year) }
      result.years.has(year) == (portfolio.fiscal.caps.has(year) and is_reachable)
    }
  }

  existing = Ledger.new(portfolio.fiscal, portfolio.commitment_entries())

  // Each year uses up some of the search's effort, even if nothing can be paid in it.
  years = portfolio.fiscal.caps.keys()
    .sorted()
    .filter(year => portfolio.services.any(service => may_pay_in(portfolio, service, year)))
  rooms = years.map(year => existing.room_in(year) else panic("the year has a cap"))
  markets = List.filled_by(portfolio.services.size, at => {
    Market.new(portfolio, portfolio.services[at], demands[at].expected, years)
  })

  Problem { markets, years, rooms }
}

// Some purchase that's allowed for the service would have a payment in this fiscal year.
spec fn reaches(portfolio: Portfolio, service: Service, year: Int) -> Bool {
  first = year_start(portfolio.fiscal.calendar, year)
  any contract: Contract {
    is_allowed(portfolio, service, contract) and billed_between(contract, first, first + 12) > 0
  }
}

fn may_pay_in(portfolio: Portfolio, service: Service, year: Int) -> Bool {
  claim result == reaches(portfolio, service, year)

  calendar = portfolio.fiscal.calendar
  allowed_contracts(portfolio, service).any(contract => contract.due_in(calendar, year) > 0)
}

pub spec fn has_markets_for(problem: Problem, portfolio: Portfolio, demands: [Demand]) -> Bool {
  problem.markets.size == portfolio.services.size == demands.size
    and every at, market in problem.markets {
      market.service == portfolio.services[at]
        and market.first_month == portfolio.first_month
        and identical(market.forecast, demands[at].expected)
        and has_allowed_options(market, portfolio)
    }
}

pub spec fn has_rooms_for(problem: Problem, portfolio: Portfolio) -> Bool {
  fiscal = portfolio.fiscal
  problem.rooms.size == problem.years.size
    and every at, year in problem.years {
      fiscal.caps.get(year) is some(cap)
        and problem.rooms[at]
          == cap.units - billed_in(fiscal.calendar, portfolio.commitment_entries(), year)
    }
    and every market in problem.markets {
      every option in market.options { has_payments_for(option, fiscal.calendar, problem.years) }
    }
}

pub fn Problem.no_purchases(self) -> List<Mix> {
  claim result.size == @markets.size
  claim total_cost(@markets, result) == cost_of(@markets, [])

  prove every market in @markets {
    mix_cost(market, List.filled(market.options.size, 0)) == cost_in(market, [])
  } by {
    costs_agree(market, List.filled(market.options.size, 0), [])
  }

  @markets.map(market => List.filled(market.options.size, 0))
}

pub spec fn total_cost(markets: [Market], mixes: [Mix]) -> Int {
  range_list(0, min(markets.size, mixes.size)).sum(at => mix_cost(markets[at], mixes[at]))
}

// Here and below, `mixes` has one mix for each market.
pub fn Problem.cost(self, mixes: [Mix]) -> Cost {
  require mixes.size == @markets.size
  claim result == total_cost(@markets, mixes)

  var cost: Cost = 0
  for at, market in @markets { cost += market.cost(mixes[at]) }
  cost
}

pub spec fn total_paid(markets: [Market], mixes: [Mix], year: Int) -> Int {
  range_list(0, min(markets.size, mixes.size)).sum(at => paid(markets[at].options, mixes[at], year))
}

pub spec fn is_affordable(problem: Problem, mixes: [Mix]) -> Bool {
  every year, room in problem.rooms { total_paid(problem.markets, mixes, year) <= room }
}

// A year's room is negative if the mixes break its cap.
pub fn Problem.rooms_after(self, mixes: [Mix]) -> List<Cents> {
  require mixes.size == @markets.size
  claim result.size == @rooms.size
  claim every year, room in result { room == @rooms[year] - total_paid(@markets, mixes, year) }

  var rooms = copy @rooms
  for at, market in @markets {
    invariant rooms.size == @rooms.size

    for year, due in market.payments(mixes[at], rooms.size) { rooms[year] -= due }
  }

  rooms
}

pub fn Problem.purchases(self, mixes: [Mix]) -> List<Entry> {
  proved require mixes.size == @markets.size, has_distinct_names(@markets)
  claim every entry in result {
    any market in @markets { is_bought_from(market, entry) }
  }

  claim cost_of(@markets, result) == total_cost(@markets, mixes)

  var entries = List<Entry>()
  for at, market in @markets {
    invariant every entry in entries {
      any done in 0..at { is_bought_from(@markets[done], entry) }
    }

    invariant every done in 0..at {
      cost_in(@markets[done], entries) == mix_cost(@markets[done], mixes[done])
    }

    bought = market.purchases(mixes[at])
    prove bought_for(market.service, entries + bought) == bought
    prove every done in 0..at {
      bought_for(@markets[done].service, entries + bought)
        == bought_for(@markets[done].service, entries)
    }

    entries.append(bought)
  }

  entries
}

pub spec fn has_distinct_names(markets: [Market]) -> Bool {
  every at, market in markets {
    every other in 0..at { markets[other].service.name != market.service.name }
  }
}

pub spec fn cost_in(market: Market, purchases: [Entry]) -> Int {
  service_cost(
    market.service,
    market.first_month,
    market.forecast,
    bought_for(market.service, purchases),
  )
}

pub spec fn cost_of(markets: [Market], purchases: [Entry]) -> Int {
  range_list(0, markets.size).sum(at => cost_in(markets[at], purchases))
}

pub proof fn costs_match(
  problem: Problem,
  portfolio: Portfolio,
  demands: [Demand],
  purchases: [Entry],
) {
  require has_markets_for(problem, portfolio, demands)
  claim cost_of(problem.markets, purchases) == plan_cost(portfolio, demands, purchases)
}
