// A fiscal year's whole bill in each scenario: its committed payments, plus the hourly rental.
import ./curve { Hours, hour }
import ./demand { Demand, Forecast }
import ./ledger { Entry }
import ./money { Cap, Cents, Cost, cent }
import ./portfolio { Portfolio, Service }

pub data Spending {
  year: Int,
  first_month: Int,  // These are the year's first and last months inside the period.
  last_month: Int,
  scenario: Text?,  // This is none for the expected spending.
  committed: Cents,
  rental: Cost,
  budget: Cap?,
}

// Each of the period's fiscal years has a row for each scenario, and then an expected one.
pub fn rows(portfolio: Portfolio, demands: [Demand], purchases: [Entry]) -> List<Spending> {
  proved require demand.covers(portfolio, demands)

  calendar = portfolio.fiscal.calendar
  entries = portfolio.commitment_entries() + purchases
  capacities = capacities_with(portfolio, purchases)
  var all = List<Spending>()
  for year in calendar.year_of(portfolio.first_month)..=calendar.year_of(portfolio.last_month) {
    var expected = Spending {
      year,
      first_month: max(calendar.first_month(year), portfolio.first_month),
      last_month: min(calendar.first_month(year) + 11, portfolio.last_month),
      scenario: none,
      committed: ledger.total_due(calendar, entries, year),
      rental: 0,
      budget: none,
    }

    for at, scenario in portfolio.scenarios {
      rental = rental_in(portfolio, demands, capacities, year, at)
      budget = portfolio.budgets.first_where(each => each.year == year and each.scenario == at)
      all.push(Spending { ..expected, scenario: scenario.name, rental, budget: budget?.amount })

      // A scenario rents whole hours, so this division is exact.
      expected.rental += rental / hour * scenario.probability.units
    }

    all.push(expected)
  }

  all
}

pub data Overrun { year: Int, scenario: Text, amount: Cost }

// The budgets that these purchases break, and by how much.
pub fn overruns(portfolio: Portfolio, demands: [Demand], purchases: [Entry]) -> List<Overrun> {
  proved require demand.covers(portfolio, demands)

  entries = portfolio.commitment_entries() + purchases
  capacities = capacities_with(portfolio, purchases)
  var found = List<Overrun>()
  for budget in portfolio.budgets {
    committed = ledger.total_due(portfolio.fiscal.calendar, entries, budget.year)
    rental = rental_in(portfolio, demands, capacities, budget.year, budget.scenario)
    amount = (committed - budget.amount.units) * cent + rental
    if amount <= 0 { continue }
    found.push(Overrun {
      year: budget.year,
      scenario: portfolio.scenarios[budget.scenario].name,
      amount,
    })
  }

  found
}

// A service's committed servers, old and new, in each of the period's months until it retires.
type Capacity = List<Int>

fn capacities_with(portfolio: Portfolio, purchases: [Entry]) -> List<Capacity> {
  portfolio.services.map(service => capacity_of(portfolio, service, purchases))
}

fn capacity_of(portfolio: Portfolio, service: Service, purchases: [Entry]) -> Capacity {
  bought = purchases.filter(entry => entry.service == service.name)
  List.filled_by(portfolio.months_in_service(service), at => {
    month = portfolio.first_month + at
    service.committed_in(month) + bought.sum(entry => if entry.contract.covers(month) {
      Int(entry.contract.servers)
    } else {
      0
    })
  })
}

fn rental_in(
  portfolio: Portfolio,
  demands: [Demand],
  capacities: [Capacity],
  year: Int,
  scenario: Int,
) -> Cost {
  from = portfolio.fiscal.calendar.first_month(year) - portfolio.first_month
  var rental: Cost = 0
  for at, service in portfolio.services {
    hours = rented_in_year(demands[at].by_scenario[scenario], capacities[at], from)
    rental += hours * service.hourly_rate.units * hour
  }

  rental
}

// The year's months are from..from + 12, which may reach past either end of the forecast.
fn rented_in_year(forecast: Forecast, capacity: Capacity, from: Int) -> Hours {
  var hours: Hours = 0
  for at, curve in forecast {
    if from <= at < from + 12 { hours += curve.rented(capacity[at]) }
  }

  hours
}
