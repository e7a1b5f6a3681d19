// Offers, the contracts that are signed on them, and when each payment falls due.
import ./money { Cents, Price }
import ./months { FiscalCalendar, Month, MonthCount, StartMonth }

pub type Servers = Int where 0 <= it <= 1_000_000

// Prices are for one server. `upfront` is due in the first month, and `monthly` in every month.
pub data Offer { name: Text, term_months: MonthCount, upfront: Price, monthly: Price }

pub data Contract { offer: Offer, start: StartMonth, servers: Servers }

pub fn Contract.last_month(self) -> Int { @start + @offer.term_months - 1 }

pub fn Contract.covers(self, month: Int) -> Bool { @start <= month <= @last_month() }

// `renewal` is the same contract, a whole number of terms later. Like any new contract, it's
// running in no month after its service retires.
pub spec fn is_renewal_of(
  renewal: Contract,
  contract: Contract,
  last_start: Int,
  retires: Month?,
) -> Bool {
  term = contract.offer.term_months
  renewal.offer == contract.offer
    and renewal.servers == contract.servers
    and contract.start < renewal.start <= last_start
    and (renewal.start - contract.start) % term == 0
    and if retires is some(last) { renewal.start + term <= last + 1 }
}

// Only retirement rules `renewal` out, and it follows the contract or a renewal that counts.
pub spec fn is_stopped_renewal_of(
  renewal: Contract,
  contract: Contract,
  last_start: Int,
  retires: Month?,
) -> Bool {
  last = retires else return false
  term = contract.offer.term_months
  is_renewal_of(renewal, contract, last_start, none)
    and renewal.start + term > last + 1
    and (renewal.start == contract.start + term or renewal.start <= last + 1)
}

// `counted` is in order. `stopped` would have come next, but it would outlast the service.
pub data Renewals { counted: List<Contract>, stopped: Contract? }

// The renewals that start by `last_start`.
pub fn Contract.renewals(self, last_start: StartMonth, retires: Month?) -> Renewals {
  claim every at, renewal in result.counted {
    before = if at == 0 { self } else { result.counted[at - 1] }
    renewal.start == before.last_month() + 1
      and renewal.servers == before.servers
      and renewal.offer == before.offer
  }

  // None is left out or repeated.
  claim every renewal: Contract {
    result.counted.count_of(renewal) == Int(is_renewal_of(renewal, self, last_start, retires))
  }

  claim every renewal: Contract {
    (result.stopped == renewal) == is_stopped_renewal_of(renewal, self, last_start, retires)
  }

  // If nothing is stopped, the contract or one of its renewals lasts until `last_start`.
  claim if result.stopped is none {
    @last_month() >= last_start
      or any renewal in result.counted { renewal.last_month() >= last_start }
  }

  var counted = List<Contract>(), start = @last_month() + 1
  while start <= last_start {
    renewal = Contract { ..self, start }
    if retires is some(last) and renewal.last_month() > last {
      return Renewals { counted, stopped: renewal }
    }

    counted.push(renewal)
    start = renewal.last_month() + 1
  }

  Renewals { counted, stopped: none }
}

pub spec fn servers_in(contract: Contract, month: Int) -> Int {
  if contract.start <= month < contract.start + contract.offer.term_months {
    contract.servers
  } else {
    0
  }
}

pub fn running_in(contracts: [Contract], month: Int) -> Int {
  claim result == contracts.sum(contract => servers_in(contract, month))

  contracts.sum(contract => if contract.covers(month) { Int(contract.servers) } else { 0 })
}

// The price of the whole term, for all of its servers.
pub spec fn price(contract: Contract) -> Int {
  contract.servers
    * (contract.offer.upfront.units + contract.offer.monthly.units * contract.offer.term_months)
}

pub fn Contract.total(self) -> Cents {
  claim result == price(self)

  i128(@servers) * (@offer.upfront.units + @offer.monthly.units * @offer.term_months)
}

// One month's bill, as the contract's own words would give it.
pub spec fn billed(contract: Contract, month: Int) -> Int {
  offer = contract.offer
  upfront = if month == contract.start { contract.servers * offer.upfront.units } else { 0 }
  is_running = contract.start <= month < contract.start + offer.term_months
  upfront + if is_running { contract.servers * offer.monthly.units } else { 0 }
}

// The sum of the bills from the month `from` up to, but not including, the month `to`.
pub spec fn billed_between(contract: Contract, from: Int, to: Int) -> Int {
  range_list(from, to).sum(month => billed(contract, month))
}

pub fn Contract.due_in(self, calendar: FiscalCalendar, year: Int) -> Cents {
  claim result == billed_between(self, calendar.first_month(year), calendar.first_month(year) + 12)
  claim result >= 0

  first = calendar.first_month(year)
  proof bills_add_up(self, first, first + 12)
  @paid_before(first + 12) - @paid_before(first)
}

fn Contract.paid_before(self, month: Int) -> Cents {
  claim result == billed_before(self, month)

  if month <= @start { return 0 }
  months_paid = min(month - @start, @offer.term_months)
  i128(@servers) * (@offer.upfront.units + @offer.monthly.units * months_paid)
}

spec fn billed_before(contract: Contract, month: Int) -> Int {
  if month <= contract.start { return 0 }
  months_paid = min(month - contract.start, contract.offer.term_months)
  contract.servers * (contract.offer.upfront.units + contract.offer.monthly.units * months_paid)
}

proof fn bills_add_up(contract: Contract, from: Int, to: Int) {
  require from <= to
  decreases to - from
  claim billed_between(contract, from, to)
    == billed_before(contract, to) - billed_before(contract, from)

  if from < to { bills_add_up(contract, from, to - 1) }
}

pub proof fn paid_only_while_running(calendar: FiscalCalendar, contract: Contract) {
  claim every year: Int {
    first = months.year_start(calendar, year)
    if first + 12 <= contract.start or contract.last_month() < first {
      billed_between(contract, first, first + 12) == 0
    }
  }
}

pub proof fn bills_scale(contract: Contract, from: Int, to: Int) {
  require from <= to

  one = Contract { ..contract, servers: 1 }
  claim billed_between(contract, from, to) == contract.servers * billed_between(one, from, to)

  bills_add_up(one, from, to)
  bills_add_up(contract, from, to)
}

// Splitting a contract's price among fiscal years neither loses a cent nor adds one.
pub proof fn years_add_up(contract: Contract, from: Int, year_count: Int) {
  require from <= contract.start, contract.last_month() < from + 12 * year_count
  claim billed_in_years(contract, from, year_count) == contract.total()

  years_so_far(contract, from, year_count)
}

pub spec fn billed_in_years(contract: Contract, from: Int, year_count: Int) -> Int {
  range_list(0, year_count).sum(i => billed_between(contract, from + 12 * i, from + 12 * i + 12))
}

proof fn years_so_far(contract: Contract, from: Int, year_count: Int) {
  require year_count >= 0
  decreases year_count
  claim billed_in_years(contract, from, year_count)
    == billed_before(contract, from + 12 * year_count) - billed_before(contract, from)

  if year_count > 0 {
    years_so_far(contract, from, year_count - 1)
    bills_add_up(contract, from + 12 * (year_count - 1), from + 12 * year_count)
  }
}

test "a contract's payments fall in the fiscal years that it spans" {
  offer = Offer { name: "1-year", term_months: 12, upfront: 100.01, monthly: 10.10 }
  contract = Contract { offer, start: 2027 * 12 + 6, servers: 3 }  // July 2027 to June 2028
  calendar = FiscalCalendar { start_month: 10 }
  due = [2026, 2027, 2028, 2029].map(year => contract.due_in(calendar, year))
  expect due == [0, 39_093, 27_270, 0]
  expect contract.total() == 66_363
  expect months.text(contract.last_month()) == "2028-06"
}
