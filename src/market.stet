// One service as the optimizer sees it: the contracts that it may buy, and what a mix of them is
// expected to cost.
import ./contracts { Contract, Servers, billed_between, price }
import ./costs { is_in_year, servers_bought, service_cost }
import ./curve { Curve, shortfall }
import ./demand { Demand, Forecast }
import ./hours { Millionths, Whole, WholeHours, expected_rental, millionths_per_hour, whole_rental }
import ./ledger { Entry }
import ./money { Cents, Cost, cent }
import ./months { FiscalCalendar, Month, year_start }
import ./portfolio { Portfolio, Service, already_committed }

// A cap limits a year's committed payments. A budget limits those plus one scenario's rental.
pub data Limit { year: Int, scenario: Int? }

// The demand whose rental counts toward a limit, in each month from `from` on. A cap has none.
pub data Meter { from: Int, curves: List<Curve<Whole>> }

// An offer taken up in one particular month.
pub data Option {
  contract: Contract,  // It's for one server.
  from: Int,           // The months from..to of the forecast are the ones that it serves.
  to: Int,
  payments: List<Cents>,  // One for each limit.
}

// The number of servers to buy on each of a market's options.
pub type Mix = List<Int>

pub type Market {
  pub readonly service: Service,
  pub readonly first_month: Month,
  pub readonly forecast: Forecast<Millionths>,
  // By month of the forecast, with renewals.
  pub readonly already_committed: List<Int>,
  pub readonly options: List<Option>,
  pub readonly meters: List<Meter>,  // One for each limit.
}
  claim every option in @options { serves_its_term(option, @first_month, @forecast.size) }
  claim every option in @options {
    every due in option.payments { due >= 0 }
  }
  claim every meter in @meters { 0 <= meter.from <= @forecast.size - meter.curves.size }
  claim @already_committed.size == @forecast.size
  claim every at, servers in @already_committed {
    servers == already_committed(@service, @first_month + at)
  }

pub spec fn serves_its_term(option: Option, first_month: Int, month_count: Int) -> Bool {
  option.contract.servers == 1
    and option.contract.start == first_month + option.from
    and 0 <= option.from < month_count
    and option.to == min(option.from + option.contract.offer.term_months, month_count)
}

// A new contract is on one of the service's offers, starts inside the period, and is running in no
// month after the service retires.
pub spec fn is_allowed(portfolio: Portfolio, service: Service, contract: Contract) -> Bool {
  service.offers.has(contract.offer)
    and portfolio.first_month <= contract.start <= portfolio.last_month
    and if service.retires is some(last) { contract.start + contract.offer.term_months <= last + 1 }
}

// Each contract that the service is allowed, for one server.
pub fn allowed_contracts(portfolio: Portfolio, service: Service) -> List<Contract> {
  claim every contract in result {
    contract.servers == 1 and is_allowed(portfolio, service, contract)
  }

  claim every contract: Contract {
    if is_allowed(portfolio, service, contract) { result.has(Contract { ..contract, servers: 1 }) }
  }

  var allowed = List<Contract>()
  for at in 0..portfolio.months_in_service(service) {
    invariant every contract: Contract {
      if is_allowed(portfolio, service, contract) and contract.start < portfolio.first_month + at {
        allowed.has(Contract { ..contract, servers: 1 })
      }
    }

    for offer in service.offers {
      contract = Contract { offer, start: portfolio.first_month + at, servers: 1 }
      if service.retires is some(last) and contract.last_month() > last { continue }
      allowed.push(contract)
    }
  }

  allowed
}

pub spec fn is_option_for(option: Option, contract: Contract) -> Bool {
  option.contract.offer == contract.offer and option.contract.start == contract.start
}

// The market's options are all of the service's allowed contracts, and no others.
pub spec fn has_allowed_options(market: Market, portfolio: Portfolio) -> Bool {
  every option in market.options { is_allowed(portfolio, market.service, option.contract) }
    and every contract: Contract {
      if is_allowed(portfolio, market.service, contract) {
        any option in market.options { is_option_for(option, contract) }
      }
    }
}

pub spec fn has_payments_for(option: Option, calendar: FiscalCalendar, limits: [Limit]) -> Bool {
  every at, limit in limits {
    first = year_start(calendar, limit.year)
    due_on(option, at) == billed_between(option.contract, first, first + 12)
  }
}

// The meter has the limit's scenario in the months of its year, and nothing else.
pub spec fn is_meter_for(meter: Meter, portfolio: Portfolio, needed: Demand, limit: Limit) -> Bool {
  scenario = limit.scenario else return meter.curves.size == 0
  forecast = needed.by_scenario.get(scenario) else return false
  every month, curve in forecast {
    is_metered = meter.from <= month < meter.from + meter.curves.size
    is_metered == is_in_year(portfolio, month, limit.year)
      and if is_metered { identical(meter.curves[month - meter.from], curve) }
  }
}

pub spec fn has_meters_for(
  market: Market,
  portfolio: Portfolio,
  needed: Demand,
  limits: [Limit],
) -> Bool {
  market.meters.size == limits.size
    and every at, limit in limits { is_meter_for(market.meters[at], portfolio, needed, limit) }
}

pub fn Market.new(
  portfolio: Portfolio,
  take service: Service,
  needed: Demand,
  limits: [Limit],
) -> Market {
  proved require demand.is_complete(
    needed,
    portfolio.scenarios.size,
    portfolio.months_in_service(service),
  )
  claim result.service == old service and result.first_month == portfolio.first_month
  claim identical(result.forecast, needed.expected)
  claim has_allowed_options(result, portfolio)
  claim has_meters_for(result, portfolio, needed, limits)
  claim every option in result.options {
    has_payments_for(option, portfolio.fiscal.calendar, limits)
  }

  forecast = needed.expected
  options = allowed_contracts(portfolio, service).map(contract => {
    from = contract.start - portfolio.first_month
    to = min(from + contract.offer.term_months, forecast.size)
    payments = limits.map(limit => contract.due_in(portfolio.fiscal.calendar, limit.year))
    Option { contract, from, to, payments }
  })

  committed = List.filled_by(forecast.size, at => service.committed_in(portfolio.first_month + at))
  meters = limits.map(limit => Meter.new(portfolio, needed, limit))
  Market {
    service,
    first_month: portfolio.first_month,
    forecast,
    already_committed: committed,
    options,
    meters,
  }
}

fn Meter.new(portfolio: Portfolio, needed: Demand, limit: Limit) -> Meter {
  proved require every forecast in needed.by_scenario { forecast.size == needed.expected.size }
  claim is_meter_for(result, portfolio, needed, limit)
  claim 0 <= result.from <= needed.expected.size - result.curves.size

  scenario = limit.scenario else return Meter { from: 0, curves: [] }
  forecast = needed.by_scenario[scenario]

  // The year may begin before the period, and end after it or after the service retires.
  first = portfolio.fiscal.calendar.first_month(limit.year) - portfolio.first_month
  (from, to) = (first.clamp(0, forecast.size), (first + 12).clamp(0, forecast.size))
  Meter { from, curves: copy forecast[from..to] }
}

// Adds up something that each server has, such as its price, over a mix.
pub spec fn over_mix(options: [Option], mix: [Int], each_server: fn(Option) -> Int) -> Int {
  range_list(0, min(options.size, mix.size)).sum(at => mix[at] * each_server(options[at]))
}

pub spec fn servers_added(options: [Option], mix: [Int], month: Int) -> Int {
  over_mix(options, mix, option => serves(option, month))
}

pub spec fn serves(option: Option, month: Int) -> Int {
  if option.from <= month < option.to { 1 } else { 0 }
}

// Here and below, `limit` is a position among the limits.
pub spec fn paid(options: [Option], mix: [Int], limit: Int) -> Int {
  over_mix(options, mix, option => due_on(option, limit))
}

pub spec fn due_on(option: Option, limit: Int) -> Int { option.payments.get(limit) else 0 }

pub spec fn month_rental(market: Market, month: Int, committed: Int) -> Int {
  require 0 <= month < market.forecast.size

  shortfall(market.forecast[month].levels, committed) * market.service.hourly_rate.units
}

pub spec fn mix_rental(market: Market, mix: [Int]) -> Int {
  range_list(0, market.forecast.size).sum(month => {
    month_rental(
      market,
      month,
      market.already_committed[month] + servers_added(market.options, mix, month),
    )
  })
}

pub spec fn mix_cost(market: Market, mix: [Int]) -> Int {
  over_mix(market.options, mix, option => price(option.contract)) * cent + mix_rental(market, mix)
}

// The whole rented server-hours that count toward a limit.
pub spec fn metered_in(market: Market, limit: Int, month: Int, committed: Int) -> Int {
  claim result >= 0

  meter = market.meters.get(limit) else return 0
  curve = meter.curves.get(month - meter.from) else return 0
  shortfall(curve.levels, committed)
}

pub spec fn metered(market: Market, mix: [Int], limit: Int) -> Int {
  claim result >= 0

  range_list(0, market.forecast.size).sum(month => {
    metered_in(
      market,
      limit,
      month,
      market.already_committed[month] + servers_added(market.options, mix, month),
    )
  })
}

// All that a mix counts toward a limit, as a Cost.
pub spec fn spent(market: Market, mix: [Int], limit: Int) -> Int {
  claim result >= paid(market.options, mix, limit) * cent

  paid(market.options, mix, limit) * cent
    + metered(market, mix, limit) * market.service.hourly_rate.units * millionths_per_hour
}

pub fn Market.limit_count(self) -> Int { @meters.size }

// The committed servers in each month of the forecast, old and new.
pub fn Market.capacity(self, mix: Mix) -> List<Int> {
  require mix.size == @options.size
  claim result.size == @forecast.size
  claim every month, servers in result {
    servers == @already_committed[month] + servers_added(@options, mix, month)
  }

  var capacity = copy @already_committed
  for at, servers in mix {
    invariant every month, total in capacity {
      total == @already_committed[month] + servers_added(@options, mix[..at], month)
    }

    if servers == 0 { continue }
    for month in @options[at].from..@options[at].to { capacity[month] += servers }
  }

  capacity
}

// The expected cost of renting what the committed servers can't serve in a month.
pub fn Market.rental(self, month: Int, committed: Int) -> Cost {
  require 0 <= month < @forecast.size
  claim result == month_rental(self, month, committed)

  expected_rental(@forecast[month].rented(committed), @service.hourly_rate)
}

// The rental that the nth committed server saves in a month.
pub fn Market.saving(self, month: Int, nth: Int) -> Cost {
  require 0 <= month < @forecast.size
  claim result == month_rental(self, month, nth - 1) - month_rental(self, month, nth)

  expected_rental(@forecast[month].busy_hours(nth), @service.hourly_rate)
}

// The whole price of the new contracts, plus the expected rental. Existing commitments are left
// out, as no choice changes them.
pub fn Market.cost(self, mix: Mix) -> Cost {
  require mix.size == @options.size
  claim result == mix_cost(self, mix)

  var cost: Cost = 0
  for at, servers in mix {
    invariant cost == over_mix(@options, mix[..at], option => price(option.contract)) * cent

    cost += @options[at].contract.total() * servers * cent
  }

  spec prices = cost
  for month, committed in @capacity(mix) {
    invariant cost
      == prices + range_list(0, month).sum(
        each => month_rental(
          self,
          each,
          @already_committed[each] + servers_added(@options, mix, each),
        )
      )

    cost += @rental(month, committed)
  }

  cost
}

// The new contracts' payments toward each of the limits.
pub fn Market.payments(self, mix: Mix) -> List<Cents> {
  require mix.size == @options.size
  claim result.size == @limit_count()
  claim every limit, total in result { total == paid(@options, mix, limit) }

  var totals = List.filled(@limit_count(), Cents(0))
  for at, servers in mix {
    invariant every limit, total in totals { total == paid(@options, mix[..at], limit) }

    if servers == 0 { continue }
    spec before = totals
    for limit, due in @options[at].payments {
      invariant every other, total in totals {
        total
          == before[other] + if other < limit { servers * due_on(@options[at], other) } else { 0 }
      }

      totals[limit] += due * servers
    }
  }

  totals
}

pub fn Market.metered_hours(self, mix: Mix) -> List<WholeHours> {
  require mix.size == @options.size
  claim result.size == @limit_count()
  claim every limit, hours in result { i128(hours) == metered(self, mix, limit) }

  capacity = @capacity(mix)
  List.filled_by(@limit_count(), limit => @rented_toward(limit, capacity))
}

fn Market.rented_toward(self, limit: Int, capacity: [Int]) -> WholeHours {
  claim i128(result)
    == range_list(0, capacity.size).sum(month => metered_in(self, limit, month, capacity[month]))

  meter = @meters[limit]
  if meter.curves.is_empty() { return 0 }
  var hours: WholeHours = 0
  for month, committed in capacity {
    if meter.curves.get(month - meter.from) is some(curve) { hours += curve.rented(committed) }
  }

  hours
}

pub fn Market.rental_for(self, hours: WholeHours) -> Cost {
  whole_rental(hours, @service.hourly_rate)
}

pub fn Market.spending(self, mix: Mix) -> List<Cost> {
  claim result.size == @limit_count()
  claim every limit, total in result { total == spent(self, mix, limit) }

  payments = @payments(mix)
  hours = @metered_hours(mix)
  List.filled_by(@limit_count(), limit => payments[limit] * cent + @rental_for(hours[limit]))
}

// With this many servers on an option, nothing is rented in any of its months.
pub spec fn is_enough(market: Market, option: Option, servers: Int) -> Bool {
  servers >= 0 and every month, curve in market.forecast {
    if option.from <= month < option.to {
      every level in curve.levels { level.key <= market.already_committed[month] + servers }
        and every meter in market.meters {
          is_covered(meter, month, market.already_committed[month] + servers)
        }
    }
  }
}

pub spec fn is_covered(meter: Meter, month: Int, committed: Int) -> Bool {
  if meter.curves.get(month - meter.from) is some(curve) {
    every level in curve.levels { level.key <= committed }
  }
}

// Servers beyond this many on an option would be idle in every hour.
pub fn Market.most_useful(self, option: Option) -> Int {
  claim is_enough(self, option, result)

  var most = 0
  for month in option.from..option.to {
    most = max(most, @forecast[month].peak() - @already_committed[month])
  }

  for meter in @meters { most = max(most, @most_metered(option, meter)) }
  most
}

fn Market.most_metered(self, option: Option, meter: Meter) -> Int {
  claim every month, held in @already_committed {
    if option.from <= month < option.to { is_covered(meter, month, held + result) }
  }

  var most = 0
  for month in max(option.from, meter.from)..min(option.to, meter.from + meter.curves.size) {
    most = max(most, meter.curves[month - meter.from].peak() - @already_committed[month])
  }

  most
}

pub fn Market.purchases(self, mix: Mix) -> List<Entry> {
  require mix.size == @options.size
  claim service_cost(@service, @first_month, @forecast, result) == mix_cost(self, mix)
  claim every entry in result { is_bought_from(self, entry) }

  var entries = List<Entry>()
  for at, count in mix {
    invariant is_listed_by(self, mix[..at], entries)

    if count == 0 { continue }
    contract = Contract { ..@options[at].contract, servers: Servers(count) }
    entries.push(Entry { service: @service.name, contract, status: :new })
  }

  proof costs_agree(self, mix, entries)
  entries
}

pub spec fn is_bought_from(market: Market, entry: Entry) -> Bool {
  entry.status is :new
    and entry.service == market.service.name
    and entry.contract.servers >= 1
    and any option in market.options { is_option_for(option, entry.contract) }
}

// The purchases have the mix's price, and its servers in every month.
pub spec fn is_listed_by(market: Market, mix: [Int], purchases: [Entry]) -> Bool {
  purchases.sum(entry => price(entry.contract))
      == over_mix(market.options, mix, option => price(option.contract))
    and every month in 0..market.forecast.size {
      servers_bought(purchases, market.first_month + month)
        == servers_added(market.options, mix, month)
    }
}

pub proof fn costs_agree(market: Market, mix: [Int], purchases: [Entry]) {
  require is_listed_by(market, mix, purchases)
  claim service_cost(market.service, market.first_month, market.forecast, purchases)
    == mix_cost(market, mix)
}

pub spec fn is_purchase_for(portfolio: Portfolio, service: Service, entry: Entry) -> Bool {
  entry.status is :new
    and entry.service == service.name
    and entry.contract.servers >= 1
    and is_allowed(portfolio, service, entry.contract)
}

pub spec fn are_allowed(portfolio: Portfolio, purchases: [Entry]) -> Bool {
  every entry in purchases {
    any service in portfolio.services { is_purchase_for(portfolio, service, entry) }
  }
}
