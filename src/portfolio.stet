// What a plan is made for: the period, caps, budgets, scenarios, services, offers and commitments.
part portfolio_file

import ./contracts {
  Contract, Offer, Renewals, Servers, is_renewal_of, is_stopped_renewal_of, running_in, servers_in,
}
import ./ledger { FiscalRules, Entry, Status }
import ./money { LimitAmount, HourlyRate, Price, Probability }
import ./months { FiscalCalendar, Month, MonthCount, StartMonth, year_start }

pub type Portfolio {
  pub readonly first_month: Month,
  pub readonly last_month: Month,
  pub readonly fiscal: FiscalRules,
  pub readonly budgets: List<Budget>,  // These are in order of year, and then of scenario.
  pub readonly scenarios: List<Scenario>,
  pub readonly services: List<Service>,
}
  // A contract names its service, so no two may share a name.
  claim every at, service in @services {
    every other in 0..at { @services[other].name != service.name }
  }

  // No plan is made from a cap or a commitment whose year is far from the period.
  claim are_near(@first_month, @last_month, @fiscal, @services)
  claim every budget in @budgets { 0 <= budget.scenario < @scenarios.size }

  // No renewal is backdated, starts after the period's last fiscal year or runs past its service's
  // retirement.
  claim every service in @services {
    renews_in_time(service, @first_month, @fiscal.calendar.year_end(@last_month))
  }

spec fn renews_in_time(service: Service, first_month: Int, last_start: Int) -> Bool {
  every renewal in service.renewals {
    first_month <= renewal.start <= last_start
      and if service.retires is some(last) { renewal.start + renewal.offer.term_months <= last + 1 }
  }
}

spec fn are_near(
  first_month: Int,
  last_month: Int,
  fiscal: FiscalRules,
  services: [Service],
) -> Bool {
  calendar = fiscal.calendar
  every year, _ in fiscal.caps { is_near(calendar, first_month, last_month, year) }
    and every service in services {
      every contract in service.commitments {
        is_near(calendar, first_month, last_month, calendar.year_of(contract.start))
      }
    }
}

// The fiscal year has a month that's within fifty years of the period.
spec fn is_near(calendar: FiscalCalendar, first_month: Int, last_month: Int, year: Int) -> Bool {
  first_month < year_start(calendar, year + 51) and year_start(calendar, year - 50) <= last_month
}

type Name = Text where not it.is_blank(), "can't be blank"

pub data Scenario { name: Name, probability: Probability }

// A limit on one scenario's spending in one fiscal year. `scenario` is a position in the portfolio.
pub data Budget { year: Int, scenario: Int, amount: LimitAmount }

pub data Service {
  name: Text,
  hourly_rate: HourlyRate,
  retires: Month?,  // This is its last month in service.
  offers: List<Offer>,
  commitments: List<Contract>,
  renewals: List<Contract>,          // These are in the order of the commitments that they follow.
  stopped_renewals: List<Contract>,  // Retirement rules these out, so they're only reported.
}

// How many of the period's months, counted from its first, come before the service has retired.
pub fn Portfolio.months_in_service(self, service: Service) -> Int {
  claim result >= 0
  claim every at: Size {
    month = @first_month + at
    (at < result) == (month <= @last_month and if service.retires is some(last) { month <= last })
  }

  last = min(@last_month, service.retires else @last_month)
  max(last - @first_month + 1, 0)
}

// The servers that the service's existing commitments and renewals provide in a month.
pub spec fn already_committed(service: Service, month: Int) -> Int {
  service.commitments.sum(contract => servers_in(contract, month))
    + service.renewals.sum(contract => servers_in(contract, month))
}

pub fn Service.committed_in(self, month: Int) -> Int {
  claim result == already_committed(self, month)

  running_in(@commitments, month) + running_in(@renewals, month)
}

// How many times the portfolio has this entry, as an existing commitment or a renewal.
pub spec fn times_given(services: [Service], entry: Entry) -> Int {
  services.sum(service => {
    if service.name != entry.service { return 0 }
    match entry.status {
      :existing => service.commitments.count_of(entry.contract)
      :renewal => service.renewals.count_of(entry.contract)
      :new => 0
    }
  })
}

pub spec fn given_entries(portfolio: Portfolio) -> [Entry] {
  portfolio.services.flat_map(service => service.entries(service.commitments, :existing))
    + portfolio.services.flat_map(service => service.entries(service.renewals, :renewal))
}

// The existing commitments, and then their renewals, each in the portfolio's order.
pub fn Portfolio.existing_and_renewals(self) -> List<Entry> {
  claim identical(result, given_entries(self))
  claim every entry: Entry { result.count_of(entry) == times_given(@services, entry) } by {
    entries_are_counted(@services, entry)
  }

  claim every entry in result { entry.status is not :new }

  @services.flat_map(service => service.entries(service.commitments, :existing))
    + @services.flat_map(service => service.entries(service.renewals, :renewal))
}

pub fn Portfolio.stopped_renewals(self) -> List<Entry> {
  @services.flat_map(service => service.entries(service.stopped_renewals, :renewal))
}

proof fn entries_are_counted(services: [Service], entry: Entry) {
  decreases services.size
  claim services
        .flat_map(service => service.entries(service.commitments, :existing))
        .count_of(entry)
      + services.flat_map(service => service.entries(service.renewals, :renewal)).count_of(entry)
    == times_given(services, entry)

  if services.size > 0 { entries_are_counted(services[..services.size - 1], entry) }
}

fn Service.entries(self, contracts: [Contract], status: Status) -> List<Entry> {
  claim every entry: Entry {
    is_owner = entry.service == @name and entry.status == status
    result.count_of(entry) == if is_owner { contracts.count_of(entry.contract) } else { 0 }
  }

  contracts.map(contract => Entry { service: @name, contract, status })
}
