// The hourly demand file. Each CSV row gives one scenario's demand for one service over a range of
// days, as hourly values that repeat until the range is full.
import csv
import time
import ./contracts { Servers }
import ./curve { Curve, Histogram }
import ./hours { Millionths, Whole }
import ./months
import ./portfolio { Invalid, Portfolio }

const columns: List<Text> = ["scenario", "service", "from", "to"]

// A service's curves, one for each of the period's months until it retires.
pub type Forecast<Unit> = List<Curve<Unit>>

// `expected` counts each scenario at its probability. `by_scenario` is in the portfolio's order.
pub data Demand { expected: Forecast<Millionths>, by_scenario: List<Forecast<Whole>> }

pub spec fn is_complete(demand: Demand, scenario_count: Int, month_count: Int) -> Bool {
  demand.expected.size == month_count
    and demand.by_scenario.size == scenario_count
    and every forecast in demand.by_scenario { forecast.size == month_count }
}

// There is demand for each of the portfolio's services, in order, and it lacks no scenario or
// month.
pub spec fn covers(portfolio: Portfolio, demands: [Demand]) -> Bool {
  demands.size == portfolio.services.size and every at, service in portfolio.services {
    is_complete(demands[at], portfolio.scenarios.size, portfolio.months_in_service(service))
  }
}

pub fn read(portfolio: Portfolio, text: Str) -> List<Demand> {
  claim if succeeds { covers(portfolio, result) }

  var tallies = portfolio.services.map(service => {
    Tally.new(portfolio, portfolio.months_in_service(service))
  })

  var reader = csv.reader(text, ',')
  if not next_row(edit reader) or reader.row.first_items(columns.size) != columns {
    fail Invalid { message: "the first row must begin with {columns.join(",")}" }
  }

  var scenarios = Map<Text, Int>()
  for at, scenario in portfolio.scenarios { scenarios[scenario.name] = at }
  while next_row(edit reader) {
    cells = without_padding(reader.row)
    if cells.is_empty() { continue }
    {
      row = parse_row(portfolio, scenarios, cells)
      check_retirement(portfolio, row)
      tallies[row.service].add(portfolio, row)
    } catch e {
      fail Invalid { message: "line {reader.line}: {e.message}" }
    }
  }

  for at, tally in tallies { tally.check_complete(portfolio, portfolio.services[at].name) }

  // Each tally is freed as soon as it has its curves, since many scenarios make both large.
  var demands = List<Demand>()
  for tally in take tallies { demands.push(tally.demand(portfolio)) }
  demands
}

fn next_row(edit reader: csv.Reader) -> Bool {
  reader.next() catch e { fail Invalid { message: "{e}" } }
}

// A spreadsheet pads its short rows with empty cells.
fn without_padding(cells: [Text]) -> [Text] {
  last = cells.find_last_where(cell => not cell.is_blank()) else return cells[..0]
  cells[..last + 1]
}

// `scenario` and `service` are positions in the portfolio.
type Row { scenario: Int, service: Int, from: time.Date, to: time.Date, pattern: List<Servers> }
  // Values that repeat are for an hour, a day, or at least a week.
  claim if @pattern.size != 24 * (time.days_between(@from, @to) + 1) {
    @pattern.size == 1 or @pattern.size == 24 or @pattern.size >= 168
  }

// `scenarios` has each scenario's position, by its name.
fn parse_row(portfolio: Portfolio, scenarios: Map<Text, Int>, cells: [Text]) -> Row {
  if cells.size <= columns.size {
    fail Invalid { message: "expected a scenario, a service, two dates and the hourly demand" }
  }

  scenario = scenarios.get(cells[0])
    else fail Invalid { message: "there is no scenario named \"{cells[0]}\"" }
  service = portfolio.services.find_where(each => each.name == cells[1])
    else fail Invalid { message: "there is no service named \"{cells[1]}\"" }
  from = parse_date(cells[2])
  to = parse_date(cells[3])
  if to < from { fail Invalid { message: "{to} is before {from}" } }

  // A dropped or extra cell would shift every later day's hours, so only whole days may repeat.
  pattern = cells[columns.size..].map(cell => parse_servers(cell))
  if pattern.size != 1 and pattern.size % 24 != 0 {
    fail Invalid { message: "expected 1 value or a multiple of 24, but there are {pattern.size}" }
  }

  hours = 24 * (time.days_between(from, to) + 1)
  if pattern.size > hours {
    fail Invalid { message: "there are {pattern.size} values for only {hours} hours" }
  }

  // This is probably a week whose last days were left blank.
  if 24 < pattern.size < min(hours, 7 * 24) {
    fail Invalid {
      message: "{pattern.size} values would repeat every {pattern.size / 24} days, so give a whole "
        + "week or all of the row's hours, with 0 where no servers are needed",
    }
  }

  Row { scenario, service, from, to, pattern }
}

fn parse_date(cell: Str) -> time.Date {
  time.Date.parse(cell.trim())
    else fail Invalid { message: "\"{cell}\" isn't a date such as 2027-04-01" }
}

fn parse_servers(cell: Str) -> Servers {
  if cell.trim().to_int() is some(number) and Servers.of(number) is some(servers) { return servers }
  fail Invalid { message: "\"{cell}\" isn't a whole number of servers from 0 to 1,000,000" }
}

// A service that retired before the period has all of its days ignored. If it still needs servers,
// its retirement is probably mistyped.
fn check_retirement(portfolio: Portfolio, row: Row) {
  service = portfolio.services[row.service]
  retires = service.retires else return
  is_in_period = months.of(row.from.year_month()) <= portfolio.last_month
    and months.of(row.to.year_month()) >= portfolio.first_month
  if retires < portfolio.first_month and is_in_period and row.pattern.any(servers => servers > 0) {
    fail Invalid {
      message: "{service.name} has demand in the period, but it retired in {months.text(retires)}",
    }
  }
}

// One service's demand so far. `days` are those that have to be covered, and `is_given` has a flag
// for each of them in each scenario. `histograms` is by month, and then by scenario.
type Tally {
  days: List<time.Date>,
  is_given: List<List<Bool>>,
  histograms: List<List<Histogram<Whole>>>,
}

fn Tally.new(portfolio: Portfolio, month_count: Int) -> Tally {
  claim result.histograms.size == month_count

  var days = List<time.Date>()
  for at in 0..month_count {
    month = months.in_calendar(portfolio.first_month + at)
    days.append(month.first_day().through(month.last_day()))
  }

  is_given = List.filled(portfolio.scenarios.size, List.filled(days.size, false))
  histograms =
    List.filled(month_count, List.filled(portfolio.scenarios.size, Histogram<Whole>.new()))
  Tally { days, is_given, histograms }
}

// Days before the period, after it or after the service retires are left out.
fn Tally.add(edit self, portfolio: Portfolio, row: Row) {
  claim @histograms.size == (old @histograms).size

  first = @days.partition_point(day => day < row.from)
  end = @days.partition_point(day => day <= row.to)
  for at in first..end {
    day = @days[at]
    if @is_given[row.scenario][at] {
      fail Invalid { message: "an earlier row already gives this demand for {day}" }
    }

    @is_given[row.scenario][at] = true
    edit histogram = @histograms[months.of(day.year_month()) - portfolio.first_month][row.scenario]
    midnight = 24 * time.days_between(row.from, day)
    for hour in midnight..midnight + 24 { histogram.add(row.pattern[hour % row.pattern.size], 1) }
  }
}

fn Tally.check_complete(self, portfolio: Portfolio, service: Str) {
  for at, scenario in portfolio.scenarios {
    if @is_given[at].find(false) is some(missing) {
      fail Invalid {
        message: "there is no demand for {service} on {@days[missing]} in the scenario {scenario.name}",
      }
    }
  }
}

fn Tally.demand(self, portfolio: Portfolio) -> Demand {
  claim is_complete(result, portfolio.scenarios.size, @histograms.size)

  Demand {
    expected: @histograms.map(month => expected_curve(portfolio, month)),
    by_scenario: List.filled_by(portfolio.scenarios.size, scenario => {
      @histograms.map(month => Curve.new(month[scenario]))
    }),
  }
}

fn expected_curve(portfolio: Portfolio, by_scenario: [Histogram<Whole>]) -> Curve<Millionths> {
  var expected = Histogram<Millionths>.new()
  for at, scenario in portfolio.scenarios {
    curve.add_scenario(edit expected, by_scenario[at], scenario.probability)
  }

  Curve.new(expected)
}
