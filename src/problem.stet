// The whole planning problem: markets that are independent, except that they share the caps.
import ./demand { Forecast }
import ./ledger { Ledger, is_within_caps }
import ./market { Market, Mix, has_allowed_options }
import ./money { Cents, Cost }
import ./portfolio { Portfolio }

// `rooms` is what each capped year has left after existing commitments.
pub data Problem { markets: List<Market>, rooms: List<Cents> }

// Fails if the existing commitments already exceed a cap.
pub fn Problem.new(portfolio: Portfolio, forecasts: [Forecast]) -> Problem {
  proved require demand.covers(portfolio, forecasts)
  claim succeeds == is_within_caps(portfolio.budget, portfolio.commitment_entries())
  claim if succeeds { has_markets_for(result, portfolio, forecasts) }

  existing = Ledger.new(portfolio.budget, portfolio.commitment_entries())
  years = portfolio.budget.caps.keys().sorted()
  rooms = years.map(year => existing.room_in(year) else panic("the year has a cap"))
  markets = List.filled_by(portfolio.services.size, at => {
    Market.new(portfolio, portfolio.services[at], forecasts[at], years)
  })

  Problem { markets, rooms }
}

pub spec fn has_markets_for(problem: Problem, portfolio: Portfolio, forecasts: [Forecast]) -> Bool {
  problem.markets.size == portfolio.services.size == forecasts.size
    and every at, market in problem.markets {
      market.service == portfolio.services[at]
        and market.first_month == portfolio.first_month
        and identical(market.forecast, forecasts[at])
        and has_allowed_options(market, portfolio)
    }
}

pub fn Problem.no_purchases(self) -> List<Mix> {
  @markets.map(market => List.filled(market.options.size, 0))
}

// Here and below, `mixes` has one mix for each market.
pub fn Problem.cost(self, mixes: [Mix]) -> Cost {
  var cost: Cost = 0
  for at, market in @markets { cost += market.cost(mixes[at]) }
  cost
}

// A year's room is negative if the mixes break its cap.
pub fn Problem.rooms_after(self, mixes: [Mix]) -> List<Cents> {
  var rooms = copy @rooms
  for at, market in @markets {
    for year, due in market.payments(mixes[at], rooms.size) { rooms[year] -= due }
  }

  rooms
}
