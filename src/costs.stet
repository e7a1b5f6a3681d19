// What a list of purchases is expected to cost. The claims use these definitions, and the code
// doesn't, so they say nothing of how a plan is found.
import ./contracts { price, servers_in }
import ./curve { shortfall }
import ./demand { Demand, Forecast }
import ./ledger { Entry }
import ./money { cent }
import ./portfolio { Portfolio, Service, already_committed }

pub spec fn plan_cost(portfolio: Portfolio, demands: [Demand], purchases: [Entry]) -> Int {
  range_list(0, min(portfolio.services.size, demands.size)).sum(at => {
    service = portfolio.services[at]
    service_cost(
      service,
      portfolio.first_month,
      demands[at].expected,
      bought_for(service, purchases),
    )
  })
}

pub spec fn bought_for(service: Service, purchases: [Entry]) -> [Entry] {
  purchases.filter(entry => entry.service == service.name)
}

// The whole price of the purchases, plus the rental for what they and the existing commitments
// leave unserved.
pub spec fn service_cost(
  service: Service,
  first_month: Int,
  forecast: Forecast,
  purchases: [Entry],
) -> Int {
  rental = range_list(0, forecast.size).sum(at => {
    committed =
      already_committed(service, first_month + at) + servers_bought(purchases, first_month + at)
    shortfall(forecast[at].levels, committed) * service.hourly_rate.units
  })

  purchases.sum(entry => price(entry.contract)) * cent + rental
}

pub spec fn servers_bought(purchases: [Entry], month: Int) -> Int {
  purchases.sum(entry => servers_in(entry.contract, month))
}
