// Reads a portfolio from the officer's JSON file, and refuses one with a mistake in it.
part of portfolio

import json { Json }
import time

pub data Invalid { message: Text }

data PortfolioFile is Json {
  first_month: time.YearMonth,
  last_month: time.YearMonth,
  fiscal_year_starts: time.Month,
  caps: List<CapFile>,
  budgets: List<BudgetFile> = [],
  scenarios: List<Scenario>,
  services: List<ServiceFile>,
}

Scenario is Json

data CapFile is Json { fiscal_year: Int, amount: LimitAmount }
data BudgetFile is Json { fiscal_year: Int, amount: LimitAmount, scenario: Text? }

data ServiceFile is Json {
  name: Name,
  hourly_rate: HourlyRate,
  retires: time.YearMonth?,
  offers: List<OfferFile> = [],
  commitments: List<CommitmentFile> = [],
}

data OfferFile is Json {
  name: Name,
  term_months: MonthCount,
  upfront: Price = 0,
  monthly: Price = 0,
}

data CommitmentFile {
  name: Name,
  servers: Servers,
  start: time.YearMonth,
  term_months: MonthCount,
  upfront: Price?,
  monthly: Price?,
  renews: Bool = false,
}

CommitmentFile is Json { null_is_none = false }

pub fn read(source: [u8]) -> Portfolio {
  file = json.decode_strict<PortfolioFile>(source) catch e { fail Invalid { message: "{e}" } }
  first_month = months.of(file.first_month)
  last_month = months.of(file.last_month)
  if last_month < first_month { fail Invalid { message: "last_month is before first_month" } }
  if last_month - first_month >= months.max_months {
    fail Invalid { message: "the period is longer than {months.max_months} months" }
  }

  check_unique(file.caps.map(cap => "{cap.fiscal_year}"), "caps for the fiscal year")
  check_unique(file.scenarios.map(scenario => "{scenario.name}"), "scenarios named")
  check_unique(file.services.map(service => "{service.name}"), "services named")

  total = file.scenarios.sum(scenario => money.Chance(scenario.probability))
  if total != 1 {
    fail Invalid { message: "the scenarios' probabilities add up to {total}, and not to 1" }
  }

  fiscal = FiscalRules {
    calendar: FiscalCalendar { start_month: file.fiscal_year_starts },
    caps: Map.of(file.caps, cap => (cap.fiscal_year, cap.amount)),
  }

  services =
    file.services.map(service => read_service(service, first_month, last_month, fiscal.calendar))
  check_years(first_month, last_month, fiscal, services)
  (first_year, last_year) =
    (fiscal.calendar.year_of(first_month), fiscal.calendar.year_of(last_month))
  check_budgets(file, first_year, last_year)
  budgets = budgets_by_scenario(file, first_year, last_year)
  Portfolio { first_month, last_month, fiscal, budgets, scenarios: file.scenarios, services }
}

fn BudgetFile.label(self) -> Text {
  name = @scenario else return "FY{@fiscal_year}"
  "FY{@fiscal_year} in the scenario {name}"
}

fn check_budgets(file: PortfolioFile, first_year: Int, last_year: Int) {
  names = Set.of(file.scenarios.map(scenario => "{scenario.name}"))
  for budget in file.budgets {
    if budget.fiscal_year < first_year or budget.fiscal_year > last_year {
      fail Invalid {
        message: "there is a budget for {budget.label()}, but that year has no month in the period",
      }
    }

    if budget.scenario is some(name) and not names.has(name) {
      fail Invalid { message: "there is a budget for {budget.label()}, but no such scenario" }
    }
  }

  check_unique(file.budgets.map(budget => budget.label()), "budgets for")
}

// A budget with no scenario stands in for each scenario that has none of its own in that year.
fn budgets_by_scenario(file: PortfolioFile, first_year: Int, last_year: Int) -> List<Budget> {
  amounts = Map.of(file.budgets, budget => ((budget.fiscal_year, budget.scenario), budget.amount))
  var budgets = List<Budget>()
  for year in first_year..last_year + 1 {
    for at, scenario in file.scenarios {
      amount = amounts.get((year, scenario.name)) else amounts.get((year, none)) else continue
      budgets.push(Budget { year, scenario: at, amount })
    }
  }

  budgets
}

// A cap or a commitment that's further than this from the period is taken to be mistyped.
const max_years_away = 50

fn check_years(first_month: Month, last_month: Month, fiscal: FiscalRules, services: [Service]) {
  claim succeeds == are_near(first_month, last_month, fiscal, services)

  earliest = fiscal.calendar.year_of(first_month) - max_years_away
  latest = fiscal.calendar.year_of(last_month) + max_years_away
  outside = "outside the allowed years {earliest} to {latest}"
  for year, _ in fiscal.caps {
    if year < earliest or year > latest {
      fail Invalid { message: "a cap has the fiscal_year {year}, {outside}" }
    }
  }

  for service in services {
    for contract in service.commitments {
      year = fiscal.calendar.year_of(contract.start)
      if year < earliest or year > latest {
        fail Invalid {
          message: "the commitment {contract.offer.name} for {service.name} starts in "
            + "{months.text(contract.start)}, which is in FY{year}, {outside}",
        }
      }
    }
  }
}

fn read_service(
  file: ServiceFile,
  first_month: Month,
  last_month: Month,
  calendar: FiscalCalendar,
) -> Service {
  claim if succeeds { result.name == file.name }
  claim if succeeds {
    last_start = calendar.year_end(last_month)
    renews_in_time(result, first_month, last_start)
      and are_renewals_for(result.renewals, file.commitments, last_start, result.retires)
      and are_stopped_for(result.stopped_renewals, file.commitments, last_start, result.retires)
  }

  check_offers(file)
  for commitment in file.commitments {
    check_price(commitment, file.name)
    check_current_term(commitment, file.name, first_month)
  }

  retires = file.retires.map(month => months.of(month))
  last_start = calendar.year_end(last_month)
  (renewals, stopped_renewals) = renewals_of(file.commitments, last_start, retires)
  Service {
    name: file.name,
    hourly_rate: file.hourly_rate,
    retires,
    offers: file.offers.map(offer => offer.terms()),
    commitments: file.commitments.map(commitment => commitment.contract()),
    renewals,
    stopped_renewals,
  }
}

fn check_offers(file: ServiceFile) {
  check_unique(file.offers.map(offer => "{offer.name}"), "offers for {file.name} named")

  // Both prices are optional, so a forgotten one would otherwise make the servers look free.
  if file.offers.first_where(offer => offer.upfront == 0 and offer.monthly == 0) is some(free) {
    fail Invalid { message: "the offer {free.name} for {file.name} has no price" }
  }
}

// Unlike an offer, a commitment may be free, but only if it says so.
fn check_price(commitment: CommitmentFile, service: Str) {
  if commitment.upfront is none and commitment.monthly is none {
    fail Invalid {
      message: "the commitment {commitment.name} for {service} has no price, so give upfront "
        + "or monthly",
    }
  }
}

fn check_current_term(commitment: CommitmentFile, service: Str, first_month: Month) {
  next_start = commitment.contract().last_month() + 1
  if commitment.renews and next_start < first_month {
    fail Invalid {
      message: "the commitment {commitment.name} for {service} would renew in "
        + "{months.text(next_start)}, before first_month, so give its current term",
    }
  }
}

// The renewals that count, and those that retirement stops.
fn renewals_of(
  commitments: [CommitmentFile],
  last_start: StartMonth,
  retires: Month?,
) -> (List<Contract>, List<Contract>) {
  claim are_renewals_for(result.0, commitments, last_start, retires)
  claim are_stopped_for(result.1, commitments, last_start, retires)

  var all_counted = List<Contract>(), all_stopped = List<Contract>()
  for commitment in commitments {
    if not commitment.renews { continue }
    Renewals { counted, stopped } = commitment.contract().renewals(last_start, retires)
    all_counted.append(counted)
    if stopped is some(renewal) { all_stopped.push(renewal) }
  }

  (all_counted, all_stopped)
}

// The list has each renewal once for each commitment that renews into it.
spec fn are_renewals_for(
  renewals: [Contract],
  commitments: [CommitmentFile],
  last_start: Int,
  retires: Month?,
) -> Bool {
  every renewal: Contract {
    renewals.count_of(renewal) == commitments.count(given => {
      given.renews and is_renewal_of(renewal, given.contract(), last_start, retires)
    })
  }
}

// Likewise, it has the first renewal of each commitment that retirement stops.
spec fn are_stopped_for(
  stopped: [Contract],
  commitments: [CommitmentFile],
  last_start: Int,
  retires: Month?,
) -> Bool {
  every renewal: Contract {
    stopped.count_of(renewal) == commitments.count(given => {
      given.renews and is_stopped_renewal_of(renewal, given.contract(), last_start, retires)
    })
  }
}

fn OfferFile.terms(self) -> Offer {
  Offer { name: @name, term_months: @term_months, upfront: @upfront, monthly: @monthly }
}

fn CommitmentFile.contract(self) -> Contract {
  (upfront, monthly) = (@upfront else 0, @monthly else 0)
  offer = Offer { name: @name, term_months: @term_months, upfront, monthly }
  Contract { offer, start: months.of(@start), servers: @servers }
}

fn check_unique(names: [Text], what: Str) {
  claim if succeeds {
    every at, name in names { not names[..at].has(name) }
  }

  var seen = Set<Text>()
  for name in names {
    if seen.has(name) { fail Invalid { message: "there are two {what} {name}" } }
    seen.add(name)
  }
}
