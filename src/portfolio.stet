// The officer's JSON file: the period, caps, budgets, scenarios, services, offers and commitments.
import json { Json }
import time
import ./contracts { Contract, Offer, Servers, is_renewal_of, is_stopped_renewal_of, servers_in }
import ./ledger { FiscalRules, Entry, Status }
import ./money { Cap, HourlyRate, Price, Probability }
import ./months { FiscalCalendar, Month, MonthCount, year_start }

pub type Portfolio {
  pub readonly first_month: Month,
  pub readonly last_month: Month,
  pub readonly fiscal: FiscalRules,
  pub readonly budgets: List<Budget>,  // These are in order of year, and then of scenario.
  pub readonly scenarios: List<Scenario>,
  pub readonly services: List<Service>,
}
  // A contract names its service, so no two may share a name.
  claim every at, service in @services {
    every other in 0..at { @services[other].name != service.name }
  }

  // No plan is made from a cap or a commitment whose year is far from the period.
  claim are_near(@first_month, @last_month, @fiscal, @services)
  claim every budget in @budgets { 0 <= budget.scenario < @scenarios.size }

  // No renewal is backdated, starts after the period's last fiscal year or runs past its service's
  // retirement.
  claim every service in @services {
    renews_in_time(service, @first_month, @fiscal.calendar.year_end(@last_month))
  }

spec fn renews_in_time(service: Service, first_month: Int, last_start: Int) -> Bool {
  every renewal in service.renewals {
    first_month <= renewal.start <= last_start
      and if service.retires is some(last) { renewal.start + renewal.offer.term_months <= last + 1 }
  }
}

spec fn are_near(
  first_month: Int,
  last_month: Int,
  fiscal: FiscalRules,
  services: [Service],
) -> Bool {
  calendar = fiscal.calendar
  every year, _ in fiscal.caps { is_near(calendar, first_month, last_month, year) }
    and every service in services {
      every contract in service.commitments {
        is_near(calendar, first_month, last_month, calendar.year_of(contract.start))
      }
    }
}

// The fiscal year has a month that's within fifty years of the period.
spec fn is_near(calendar: FiscalCalendar, first_month: Int, last_month: Int, year: Int) -> Bool {
  first_month < year_start(calendar, year + 51) and year_start(calendar, year - 50) <= last_month
}

pub data Scenario is Json { name: Name, probability: Probability }

// A limit on one scenario's spending in one fiscal year. `scenario` is a position in the portfolio.
pub data Budget { year: Int, scenario: Int, amount: Cap }

pub data Service {
  name: Text,
  hourly_rate: HourlyRate,
  retires: Month?,  // This is its last month in service.
  offers: List<Offer>,
  commitments: List<Contract>,
  renewals: List<Contract>,          // These are in the order of the commitments that they follow.
  stopped_renewals: List<Contract>,  // Retirement rules these out, so they're only reported.
}

pub data Invalid { message: Text }

pub fn Portfolio.month_count(self) -> Int { @last_month - @first_month + 1 }

// How many of the period's months, counted from its first, come before the service has retired.
pub fn Portfolio.months_in_service(self, service: Service) -> Int {
  claim result >= 0
  claim every at: Size {
    month = @first_month + at
    (at < result) == (month <= @last_month and if service.retires is some(last) { month <= last })
  }

  last = min(@last_month, service.retires else @last_month)
  max(last - @first_month + 1, 0)
}

// The servers that the service's existing commitments and renewals provide in a month.
pub spec fn already_committed(service: Service, month: Int) -> Int {
  service.commitments.sum(contract => servers_in(contract, month))
    + service.renewals.sum(contract => servers_in(contract, month))
}

pub fn Service.committed_in(self, month: Int) -> Int {
  claim result == already_committed(self, month)

  running_in(@commitments, month) + running_in(@renewals, month)
}

fn running_in(contracts: [Contract], month: Int) -> Int {
  claim result == contracts.sum(contract => servers_in(contract, month))

  contracts.sum(contract => if contract.covers(month) { Int(contract.servers) } else { 0 })
}

// How many times the portfolio has this entry, as an existing commitment or a renewal.
pub spec fn times_given(services: [Service], entry: Entry) -> Int {
  services.sum(service => {
    if service.name != entry.service { return 0 }
    match entry.status {
      :existing => service.commitments.count_of(entry.contract)
      :renewal => service.renewals.count_of(entry.contract)
      :new => 0
    }
  })
}

pub spec fn given_entries(portfolio: Portfolio) -> [Entry] {
  portfolio.services.flat_map(service => service.entries(service.commitments, :existing))
    + portfolio.services.flat_map(service => service.entries(service.renewals, :renewal))
}

// The existing commitments, and then their renewals, each in the portfolio's order.
pub fn Portfolio.commitment_entries(self) -> List<Entry> {
  claim identical(result, given_entries(self))
  claim every entry: Entry { result.count_of(entry) == times_given(@services, entry) } by {
    entries_are_counted(@services, entry)
  }

  claim every entry in result { entry.status is not :new }

  @services.flat_map(service => service.entries(service.commitments, :existing))
    + @services.flat_map(service => service.entries(service.renewals, :renewal))
}

pub fn Portfolio.stopped_renewals(self) -> List<Entry> {
  @services.flat_map(service => service.entries(service.stopped_renewals, :renewal))
}

proof fn entries_are_counted(services: [Service], entry: Entry) {
  decreases services.size
  claim services
        .flat_map(service => service.entries(service.commitments, :existing))
        .count_of(entry)
      + services.flat_map(service => service.entries(service.renewals, :renewal)).count_of(entry)
    == times_given(services, entry)

  if services.size > 0 { entries_are_counted(services[..services.size - 1], entry) }
}

fn Service.entries(self, contracts: [Contract], status: Status) -> List<Entry> {
  claim every entry: Entry {
    is_owner = entry.service == @name and entry.status == status
    result.count_of(entry) == if is_owner { contracts.count_of(entry.contract) } else { 0 }
  }

  contracts.map(contract => Entry { service: @name, contract, status })
}

type Name = Text where not it.is_blank(), "can't be blank"

data PortfolioFile is Json {
  first_month: time.YearMonth,
  last_month: time.YearMonth,
  fiscal_year_starts: time.Month,
  caps: List<CapFile>,
  budgets: List<BudgetFile> = [],
  scenarios: List<Scenario>,
  services: List<ServiceFile>,
}

data CapFile is Json { fiscal_year: Int, amount: Cap }
data BudgetFile is Json { fiscal_year: Int, amount: Cap, scenario: Text? }

data ServiceFile is Json {
  name: Name,
  hourly_rate: HourlyRate,
  retires: time.YearMonth?,
  offers: List<OfferFile> = [],
  commitments: List<CommitmentFile> = [],
}

data OfferFile is Json {
  name: Name,
  term_months: MonthCount,
  upfront: Price = 0,
  monthly: Price = 0,
}

data CommitmentFile {
  name: Name,
  servers: Servers,
  start: time.YearMonth,
  term_months: MonthCount,
  upfront: Price?,
  monthly: Price?,
  renews: Bool = false,
}

CommitmentFile is Json { null_is_none = false }

pub fn read(source: [u8]) -> Portfolio {
  file = json.decode_strict<PortfolioFile>(source) catch e { fail Invalid { message: "{e}" } }
  first_month = months.of(file.first_month)
  last_month = months.of(file.last_month)
  if last_month < first_month { fail Invalid { message: "last_month is before first_month" } }
  if last_month - first_month >= months.max_months {
    fail Invalid { message: "the period is longer than {months.max_months} months" }
  }

  check_unique(file.caps.map(cap => "{cap.fiscal_year}"), "caps for the fiscal year")
  check_unique(file.scenarios.map(scenario => "{scenario.name}"), "scenarios named")
  check_unique(file.services.map(service => "{service.name}"), "services named")

  total = file.scenarios.sum(scenario => money.Chance(scenario.probability))
  if total != 1 {
    fail Invalid { message: "the scenarios' probabilities add up to {total}, and not to 1" }
  }

  fiscal = FiscalRules {
    calendar: FiscalCalendar { start_month: file.fiscal_year_starts },
    caps: Map.of(file.caps, cap => (cap.fiscal_year, cap.amount)),
  }

  services =
    file.services.map(service => read_service(service, first_month, last_month, fiscal.calendar))
  check_years(first_month, last_month, fiscal, services)
  (first_year, last_year) =
    (fiscal.calendar.year_of(first_month), fiscal.calendar.year_of(last_month))
  check_budgets(file, first_year, last_year)
  budgets = budgets_by_scenario(file, first_year, last_year)
  Portfolio { first_month, last_month, fiscal, budgets, scenarios: file.scenarios, services }
}

fn BudgetFile.label(self) -> Text {
  name = @scenario else return "FY{@fiscal_year}"
  "FY{@fiscal_year} in the scenario {name}"
}

fn check_budgets(file: PortfolioFile, first_year: Int, last_year: Int) {
  names = Set.of(file.scenarios.map(scenario => "{scenario.name}"))
  for budget in file.budgets {
    if budget.fiscal_year < first_year or budget.fiscal_year > last_year {
      fail Invalid {
        message: "there is a budget for {budget.label()}, but that year has no month in the period",
      }
    }

    if budget.scenario is some(name) and not names.has(name) {
      fail Invalid { message: "there is a budget for {budget.label()}, but no such scenario" }
    }
  }

  check_unique(file.budgets.map(budget => budget.label()), "budgets for")
}

// A budget with no scenario stands in for each scenario that has none of its own in that year.
fn budgets_by_scenario(file: PortfolioFile, first_year: Int, last_year: Int) -> List<Budget> {
  amounts = Map.of(file.budgets, budget => ((budget.fiscal_year, budget.scenario), budget.amount))
  var budgets = List<Budget>()
  for year in first_year..last_year + 1 {
    for at, scenario in file.scenarios {
      amount = amounts.get((year, scenario.name)) else amounts.get((year, none)) else continue
      budgets.push(Budget { year, scenario: at, amount })
    }
  }

  budgets
}

// A cap or a commitment that's further than this from the period is taken to be mistyped.
const max_years_away = 50

fn check_years(first_month: Month, last_month: Month, fiscal: FiscalRules, services: [Service]) {
  claim succeeds == are_near(first_month, last_month, fiscal, services)

  earliest = fiscal.calendar.year_of(first_month) - max_years_away
  latest = fiscal.calendar.year_of(last_month) + max_years_away
  outside = "outside the allowed years {earliest} to {latest}"
  for year, _ in fiscal.caps {
    if year < earliest or year > latest {
      fail Invalid { message: "a cap has the fiscal_year {year}, {outside}" }
    }
  }

  for service in services {
    for contract in service.commitments {
      year = fiscal.calendar.year_of(contract.start)
      if year < earliest or year > latest {
        fail Invalid {
          message: "the commitment {contract.offer.name} for {service.name} starts in "
            + "{months.text(contract.start)}, which is in FY{year}, {outside}",
        }
      }
    }
  }
}

fn read_service(
  file: ServiceFile,
  first_month: Month,
  last_month: Month,
  calendar: FiscalCalendar,
) -> Service {
  spec year_end = calendar.year_end(last_month)
  claim if succeeds { result.name == file.name }
  claim if succeeds { renews_in_time(result, first_month, year_end) }

  // It has each renewal once for each commitment that renews into it.
  claim if succeeds {
    every renewal: Contract {
      result.renewals.count_of(renewal) == file.commitments.count(given => {
        given.renews and is_renewal_of(renewal, given.contract(), year_end, result.retires)
      })
    }
  }

  // Likewise, it has the first renewal of each commitment that retirement stops.
  claim if succeeds {
    every renewal: Contract {
      result.stopped_renewals.count_of(renewal) == file.commitments.count(given => {
        given.renews and is_stopped_renewal_of(renewal, given.contract(), year_end, result.retires)
      })
    }
  }

  check_unique(file.offers.map(offer => "{offer.name}"), "offers for {file.name} named")

  // Both prices are optional, so a forgotten one would otherwise make the servers look free.
  if file.offers.first_where(offer => offer.upfront == 0 and offer.monthly == 0) is some(free) {
    fail Invalid { message: "the offer {free.name} for {file.name} has no price" }
  }

  retires = file.retires.map(month => months.of(month))
  last_start = calendar.year_end(last_month)
  var renewals = List<Contract>(), stopped_renewals = List<Contract>()
  for commitment in file.commitments {
    // Unlike an offer, a commitment may be free, but only if it says so.
    if commitment.upfront is none and commitment.monthly is none {
      fail Invalid {
        message: "the commitment {commitment.name} for {file.name} has no price, so give upfront "
          + "or monthly",
      }
    }

    if not commitment.renews { continue }
    contract = commitment.contract()
    next_start = contract.last_month() + 1
    if next_start < first_month {
      fail Invalid {
        message: "the commitment {commitment.name} for {file.name} would renew in "
          + "{months.text(next_start)}, before first_month, so give its current term",
      }
    }

    renewals.append(contract.renewals(last_start, retires))
    if contract.stopped_renewal(last_start, retires) is some(stopped) {
      stopped_renewals.push(stopped)
    }
  }

  Service {
    name: file.name,
    hourly_rate: file.hourly_rate,
    retires,
    offers: file.offers.map(offer => offer.terms()),
    commitments: file.commitments.map(commitment => commitment.contract()),
    renewals,
    stopped_renewals,
  }
}

fn OfferFile.terms(self) -> Offer {
  Offer { name: @name, term_months: @term_months, upfront: @upfront, monthly: @monthly }
}

fn CommitmentFile.contract(self) -> Contract {
  (upfront, monthly) = (@upfront else 0, @monthly else 0)
  offer = Offer { name: @name, term_months: @term_months, upfront, monthly }
  Contract { offer, start: months.of(@start), servers: @servers }
}

fn check_unique(names: [Text], what: Str) {
  claim if succeeds {
    every at, name in names { not names[..at].has(name) }
  }

  var seen = Set<Text>()
  for name in names {
    if seen.has(name) { fail Invalid { message: "there are two {what} {name}" } }
    seen.add(name)
  }
}
