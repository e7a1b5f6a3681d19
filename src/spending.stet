// A fiscal year's whole bill in each scenario: its committed payments, plus the hourly rental.
import ./contracts { running_in }
import ./costs { all_committed, hours_rented, keeps_budgets, scenario_rental, spent_in }
import ./demand { Demand, Forecast }
import ./hours { Whole, WholeHours, whole_rental }
import ./ledger { Entry, billed_in }
import ./money { LimitAmount, Cents, Cost, cent }
import ./portfolio { Portfolio, Service }

pub data Spending {
  year: Int,
  first_month: Int,  // These are the year's first and last months inside the period.
  last_month: Int,
  scenario: Text?,  // This is none for the expected spending.
  committed: Cents,
  rental: Cost,
  budget: LimitAmount?,
}

// Each of the period's fiscal years has a row for each scenario, and then an expected one.
pub fn rows(portfolio: Portfolio, demands: [Demand], purchases: [Entry]) -> List<Spending> {
  proved require demand.covers(portfolio, demands)

  calendar = portfolio.fiscal.calendar
  entries = portfolio.existing_and_renewals() + purchases
  capacities = capacities_with(portfolio, purchases)
  budgets = Map.of(portfolio.budgets, budget => ((budget.year, budget.scenario), budget.amount))
  var all = List<Spending>()
  for year in calendar.year_of(portfolio.first_month)..=calendar.year_of(portfolio.last_month) {
    var expected = Spending {
      year,
      first_month: max(calendar.first_month(year), portfolio.first_month),
      last_month: min(calendar.first_month(year) + 11, portfolio.last_month),
      scenario: none,
      committed: ledger.total_due(calendar, entries, year),
      rental: 0,
      budget: none,
    }

    for at, scenario in portfolio.scenarios {
      rental = year_rental(portfolio, demands, capacities, year, at)
      budget = budgets.get((year, at))
      all.push(Spending { ..expected, scenario: scenario.name, rental, budget })
      expected.rental += money.expected_share(rental, scenario.probability)
    }

    all.push(expected)
  }

  all
}

pub data Overrun { year: Int, scenario: Text, amount: Cost }

// The budgets that these purchases break, and by how much.
pub fn overruns(portfolio: Portfolio, demands: [Demand], purchases: [Entry]) -> List<Overrun> {
  proved require demand.covers(portfolio, demands)
  claim result.is_empty() == keeps_budgets(portfolio, demands, portfolio.budgets, purchases)

  amounts = excesses(portfolio, demands, purchases)
  var found = List<Overrun>()
  for at, budget in portfolio.budgets {
    invariant found.is_empty()
      == keeps_budgets(portfolio, demands, portfolio.budgets[..at], purchases)

    amount = amounts[at]
    if amount <= 0 { continue }
    found.push(Overrun {
      year: budget.year,
      scenario: portfolio.scenarios[budget.scenario].name,
      amount,
    })
  }

  found
}

// How far these purchases are over each budget, which is negative if they're under it.
pub fn excesses(portfolio: Portfolio, demands: [Demand], purchases: [Entry]) -> List<Cost> {
  proved require demand.covers(portfolio, demands)
  claim result.size == portfolio.budgets.size
  claim every at, budget in portfolio.budgets {
    result[at]
      == spent_in(portfolio, demands, purchases, budget.year, budget.scenario)
        - budget.amount.units * cent
  }

  calendar = portfolio.fiscal.calendar
  entries = portfolio.existing_and_renewals() + purchases
  capacities = capacities_with(portfolio, purchases)
  var amounts = List<Cost>(), due_by_year = Map<Int, Cents>()
  for budget in portfolio.budgets {
    invariant every year, due in due_by_year { due == billed_in(calendar, entries, year) }

    committed = due_by_year.get_or_insert_by(
      budget.year,
      () => ledger.total_due(calendar, entries, budget.year),
    )
    rental = year_rental(portfolio, demands, capacities, budget.year, budget.scenario)
    amounts.push((committed - budget.amount.units) * cent + rental)
  }

  amounts
}

// A service's committed servers, old and new, in each of the period's months until it retires.
type Capacity = List<Int>

spec fn is_capacity(
  capacity: [Int],
  portfolio: Portfolio,
  service: Service,
  purchases: [Entry],
) -> Bool {
  capacity.size == portfolio.months_in_service(service) and every at, servers in capacity {
    servers == all_committed(service, purchases, portfolio.first_month + at)
  }
}

spec fn are_capacities(capacities: [Capacity], portfolio: Portfolio, purchases: [Entry]) -> Bool {
  capacities.size == portfolio.services.size and every at, service in portfolio.services {
    is_capacity(capacities[at], portfolio, service, purchases)
  }
}

fn capacities_with(portfolio: Portfolio, purchases: [Entry]) -> List<Capacity> {
  claim are_capacities(result, portfolio, purchases)

  portfolio.services.map(service => capacity_of(portfolio, service, purchases))
}

fn capacity_of(portfolio: Portfolio, service: Service, purchases: [Entry]) -> Capacity {
  claim is_capacity(result, portfolio, service, purchases)

  bought = purchases.filter(entry => entry.service == service.name).map(entry => entry.contract)
  List.filled_by(portfolio.months_in_service(service), at => {
    month = portfolio.first_month + at
    service.committed_in(month) + running_in(bought, month)
  })
}

fn year_rental(
  portfolio: Portfolio,
  demands: [Demand],
  capacities: [Capacity],
  year: Int,
  scenario: Int,
) -> Cost {
  proved require demand.covers(portfolio, demands)
  claim every purchases: List<Entry> {
    if are_capacities(capacities, portfolio, purchases) {
      result == scenario_rental(portfolio, demands, purchases, year, scenario)
    }
  }

  var rental: Cost = 0
  for at, service in portfolio.services {
    invariant every purchases: List<Entry> {
      if are_capacities(capacities, portfolio, purchases) {
        rental == scenario_rental(portfolio, demands[..at], purchases, year, scenario)
      }
    }

    hours = rented_in(portfolio, demands[at].by_scenario[scenario], capacities[at], year)
    rental += whole_rental(hours, service.hourly_rate)
  }

  rental
}

fn rented_in(
  portfolio: Portfolio,
  forecast: Forecast<Whole>,
  capacity: Capacity,
  year: Int,
) -> WholeHours {
  claim every service: Service, purchases: List<Entry> {
    if is_capacity(capacity, portfolio, service, purchases) {
      i128(result) == hours_rented(portfolio, service, forecast, purchases, year)
    }
  }

  from = portfolio.fiscal.calendar.first_month(year) - portfolio.first_month
  var hours: WholeHours = 0
  for at, curve in forecast {
    if from <= at < from + 12 { hours += curve.rented(capacity[at]) }
  }

  hours
}
