// What a list of purchases is expected to cost, and what it spends in a scenario. The claims use
// these definitions, and the code doesn't, so they say nothing of how a plan is found.
import ./contracts { price, servers_in }
import ./curve { Curve, shortfall }
import ./demand { Demand, Forecast }
import ./hours { Millionths, Whole, millionths_per_hour }
import ./ledger { Entry, billed_in }
import ./money { cent }
import ./months { year_start }
import ./portfolio { Budget, Portfolio, Service, already_committed, given_entries }

pub spec fn plan_cost(portfolio: Portfolio, demands: [Demand], purchases: [Entry]) -> Int {
  range_list(0, min(portfolio.services.size, demands.size)).sum(at => {
    service = portfolio.services[at]
    service_cost(
      service,
      portfolio.first_month,
      demands[at].expected,
      bought_for(service, purchases),
    )
  })
}

pub spec fn bought_for(service: Service, purchases: [Entry]) -> [Entry] {
  purchases.filter(entry => entry.service == service.name)
}

// The whole price of the purchases, plus the rental for what they, the existing commitments and
// the renewals leave unserved.
pub spec fn service_cost(
  service: Service,
  first_month: Int,
  forecast: Forecast<Millionths>,
  purchases: [Entry],
) -> Int {
  rental = range_list(0, forecast.size).sum(at => {
    committed =
      already_committed(service, first_month + at) + servers_bought(purchases, first_month + at)
    shortfall(forecast[at].levels, committed) * service.hourly_rate.units
  })

  purchases.sum(entry => price(entry.contract)) * cent + rental
}

pub spec fn servers_bought(purchases: [Entry], month: Int) -> Int {
  purchases.sum(entry => servers_in(entry.contract, month))
}

pub spec fn keeps_budgets(
  portfolio: Portfolio,
  demands: [Demand],
  budgets: [Budget],
  purchases: [Entry],
) -> Bool {
  every budget in budgets {
    spent_in(portfolio, demands, purchases, budget.year, budget.scenario)
      <= budget.amount.units * cent
  }
}

// The whole year's committed payments, old, renewed and new, plus the scenario's rental.
pub spec fn spent_in(
  portfolio: Portfolio,
  demands: [Demand],
  purchases: [Entry],
  year: Int,
  scenario: Int,
) -> Int {
  billed_in(portfolio.fiscal.calendar, given_entries(portfolio) + purchases, year) * cent
    + scenario_rental(portfolio, demands, purchases, year, scenario)
}

pub spec fn scenario_rental(
  portfolio: Portfolio,
  demands: [Demand],
  purchases: [Entry],
  year: Int,
  scenario: Int,
) -> Int {
  range_list(0, min(portfolio.services.size, demands.size)).sum(at => {
    service_rental(portfolio, portfolio.services[at], demands[at], purchases, year, scenario)
  })
}

pub spec fn service_rental(
  portfolio: Portfolio,
  service: Service,
  needed: Demand,
  purchases: [Entry],
  year: Int,
  scenario: Int,
) -> Int {
  forecast = needed.by_scenario.get(scenario) else return 0
  hours_rented(portfolio, service, forecast, purchases, year) * service.hourly_rate.units
    * millionths_per_hour
}

pub spec fn hours_rented(
  portfolio: Portfolio,
  service: Service,
  forecast: [Curve<Whole>],
  purchases: [Entry],
  year: Int,
) -> Int {
  range_list(0, forecast.size).sum(at => {
    committed = all_committed(service, purchases, portfolio.first_month + at)
    if is_in_year(portfolio, at, year) { shortfall(forecast[at].levels, committed) } else { 0 }
  })
}

// `at` counts months from the period's first.
pub spec fn is_in_year(portfolio: Portfolio, at: Int, year: Int) -> Bool {
  first = year_start(portfolio.fiscal.calendar, year)
  first <= portfolio.first_month + at < first + 12
}

pub spec fn all_committed(service: Service, purchases: [Entry], month: Int) -> Int {
  already_committed(service, month) + servers_bought(bought_for(service, purchases), month)
}
