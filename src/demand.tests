import random
import ./hours { ExpectedHours, Hours, WholeHours }

const hour = ExpectedHours(1_000_000)

// February 2028 has 29 days, and the service retires a month before the period ends.
const sample = `
  {
    "first_month": "2028-02", "last_month": "2028-04", "fiscal_year_starts": 1, "caps": [],
    "scenarios": [{"name": "low", "probability": 0.75}, {"name": "high", "probability": 0.25}],
    "services": [{"name": "web", "hourly_rate": 1, "retires": "2028-03"}]
  }
  `

// Reads these rows after one that gives the low scenario no demand at all.
fn forecast(rows: Str) -> Forecast<Millionths> {
  text = "scenario,service,from,to,servers\nlow,web,2028-02-01,2028-03-31,0\n{rows}"
  read(portfolio.read(sample), text)[0].expected
}

fn complaint(rows: Str) -> Text {
  _ = forecast(rows) catch e { return e.message }
  "accepted"
}

test "each hour counts once, at its scenario's probability" {
  curves = forecast("high,web,2028-03-01,2028-03-31,8\nhigh,web,2028-02-01,2028-02-29,4")
  expect curves.map(curve => curve.rented(0)) == [29 * 24 * hour, 31 * 24 * 2 * hour]
  expect curves[0].idle(4) == 29 * 24 * 3 * hour
}

test "a pattern repeats from its own first day, even one before the period" {
  week = ",0".repeat(23) + ",4" + ",0".repeat(6 * 24)
  from_february = forecast("high,web,2028-02-01,2029-01-01{week}")
  expect from_february.map(curve => curve.rented(0)) == [5 * hour, 4 * hour]
  from_january = forecast("high,web,2028-01-31,2029-01-01{week}")
  expect from_january.map(curve => curve.rented(0)) == [4 * hour, 4 * hour]
}

test "a spreadsheet's byte-order mark, line endings and padding are accepted" {
  text = "\u{feff}scenario,service,from,to,0,1\r\nlow,web,2028-02-01,2028-03-31, 1,\r\n,,,,,\r\n"
    + "high,web,2028-02-01,2028-03-31,1,\r\n"
  expect read(portfolio.read(sample), text)[0].expected[0].rented(0) == 29 * 24 * hour
}

test "a gap or an overlap is refused" {
  expect complaint("") == "there is no demand for web on 2028-02-01 in the scenario high"
  expect complaint("high,web,2028-02-01,2028-03-30,1")
    == "there is no demand for web on 2028-03-31 in the scenario high"
  expect complaint("low,web,2028-03-31,2028-04-30,1")
    == "line 3: an earlier row already gives this demand for 2028-03-31"
}

test "a malformed row is refused, with its line" {
  day = "high,web,2028-02-01,2028-02-01"
  expect complaint(day) == "line 3: expected a scenario, a service, two dates and the hourly demand"
  expect complaint("{day},1,2") == "line 3: expected 1 value or a multiple of 24, but there are 2"
  expect complaint(day + ",1".repeat(48)) == "line 3: there are 48 values for only 24 hours"
  bad = each("1.5", "-1", "1000001", "")
  expect complaint("{day},{bad},1")
    == "line 3: \"{bad}\" isn't a whole number of servers from 0 to 1,000,000"
  expect complaint("mid,web,2028-02-01,2028-02-01,1") == `line 3: there is no scenario named "mid"`
  expect complaint("low,app,2028-02-01,2028-02-01,1") == `line 3: there is no service named "app"`
  expect complaint("low,web,2028-02-02,2028-02-01,1") == "line 3: 2028-02-01 is before 2028-02-02"
  expect complaint("low,web,2028-02-30,2028-03-01,1")
    == `line 3: "2028-02-30" isn't a date such as 2027-04-01`
}

test "two to six days' values are accepted just if they don't repeat, wherever the row is" {
  days = each(1..=16)
  pattern_days = each(1..=days)
  padding = each("", ",", ", ".repeat(48))

  // The service's days in the period are 31..91.
  from = each(1, 28, 40, 100)
  others = file_of([
    Stretch { scenario: "low", from: 0, to: 120, pattern: [0] },
    Stretch { scenario: "high", from: 0, to: from - 1, pattern: [0] },
    Stretch { scenario: "high", from: from + days, to: 120, pattern: [0] },
  ])

  row = "high,web,{date_of(from)},{date_of(from + days - 1)}" + ",3".repeat(24 * pattern_days)
  if 2 <= pattern_days <= 6 and pattern_days < days {
    expect read(portfolio.read(sample), others + row + padding) fails Invalid {
      message: "line 5: {24 * pattern_days} values would repeat every {pattern_days} days, so give "
        + "a whole week or all of the row's hours, with 0 where no servers are needed",
    }
  } else {
    expect read(portfolio.read(sample), others + row + padding) succeeds
  }
}

test "the header is required" {
  expect read(portfolio.read(sample), each("", "low,web,2028-02-01,2028-03-31,0")) fails Invalid {
    message: "the first row must begin with scenario,service,from,to",
  }
}

// Days are counted from 1 January 2028, so the sample's February and March are 31..60 and 60..91.
data Stretch { scenario: Text, from: Int, to: Int, pattern: List<Int> }

fn date_of(day: Int) -> Text {
  firsts = [0, 31, 60, 91, 121]
  month = firsts.count(first => first <= day)
  "2028-0{month}-{(day - firsts[month - 1] + 1).zero_pad(2)}"
}

fn file_of(stretches: [Stretch]) -> Text {
  rows = stretches.map(each => {
    values = each.pattern.map(servers => "{servers}").join(",")
    "{each.scenario},web,{date_of(each.from)},{date_of(each.to)},{values}\n"
  })

  "scenario,service,from,to\n" + rows.join("")
}

// Rows in any order, which cut January to April at random days and repeat patterns of any length
// that's allowed.
fn random_stretches(edit rng: random.Rng) -> List<Stretch> {
  var stretches = List<Stretch>()
  for scenario in ["low", "high"] {
    var from = rng.below(32)
    while from < 91 {
      days = rng.between(1, 30)
      var size = if rng.chance(0.2) { 1 } else { 24 * rng.between(1, days) }
      if 48 <= size <= 144 { size = 24 * min(days, 7) }
      pattern = List.filled_by(size, _ => rng.below(6))
      stretches.push(Stretch { scenario, from, to: from + days - 1, pattern })
      from += days
    }
  }

  rng.shuffle(edit stretches)
  stretches
}

test "however the rows are cut, every hour counts once, at its probability" (seed: u32) {
  var rng = random.new(seed)
  stretches = random_stretches(edit rng)
  var hours_at = List.filled(2, List.filled(6, ExpectedHours(0)))
  var by_scenario = List.filled(2, List.filled(2, List.filled(6, WholeHours(0))))
  for stretch in stretches {
    weight = if stretch.scenario == "low" { 3 * hour / 4 } else { hour / 4 }
    for at in 0..24 * (stretch.to - stretch.from + 1) {
      day = stretch.from + at / 24
      servers = stretch.pattern[at % stretch.pattern.size]
      if day < 31 or day >= 91 { continue }
      hours_at[Int(day >= 60)][servers] += weight
      by_scenario[Int(stretch.scenario == "high")][Int(day >= 60)][servers] += 1
    }
  }

  found = read(portfolio.read(sample), file_of(stretches))[0]
  expect hours_at_each_level(found.expected) == hours_at
  expect found.by_scenario.map(curves => hours_at_each_level(curves)) == by_scenario
}

fn hours_at_each_level<Unit>(curves: Forecast<Unit>) -> List<List<Hours<Unit>>> {
  curves.map(curve => {
    List.filled_by(6, servers => curve.busy_hours(servers) - curve.busy_hours(servers + 1))
  })
}

test "any one day that's missing or given twice is refused, in any scenario" {
  day = each(31..91)
  (scenario, other) = each(("low", "high"), ("high", "low"))
  given = portfolio.read(sample)
  all_days = Stretch { scenario, from: 0, to: 120, pattern: [1] }
  complete = Stretch { ..all_days, scenario: other }

  gap = [complete, Stretch { ..all_days, to: day - 1 }, Stretch { ..all_days, from: day + 1 }]
  expect read(given, file_of(gap)) fails Invalid {
    message: "there is no demand for web on {date_of(day)} in the scenario {scenario}",
  }

  overlap = [complete, Stretch { ..all_days, to: day }, Stretch { ..all_days, from: day }]
  expect read(given, file_of(overlap)) fails Invalid {
    message: "line 4: an earlier row already gives this demand for {date_of(day)}",
  }
}

test "a gap is refused in a later service, and in a scenario that can't happen" {
  two_services = sample.replace(`"2028-03"}`, `"2028-03"}, {"name": "app", "hourly_rate": 1}`)
  given = portfolio.read(two_services.replace("0.75", "1").replace("0.25", "0"))
  rows = ["low,web", "high,web", "low,app"].map(row => "{row},2028-02-01,2028-04-30,1\n")
  expect read(given, "scenario,service,from,to\n" + rows.join("")) fails Invalid {
    message: "there is no demand for app on 2028-02-01 in the scenario high",
  }
}

test "each of many scenarios is required, and counts at its own probability" {
  millionths = [1, 20_304, 500_000, 79_695, 400_000]
  scenarios =
    millionths.map(share => "\{\"name\": \"{share}\", \"probability\": 0.{share.zero_pad(6)}}")
  two = `{"name": "low", "probability": 0.75}, {"name": "high", "probability": 0.25}`
  given = portfolio.read(sample.replace(two, scenarios.join(",")))
  busy = each(0..millionths.size)
  var stretches = List.filled_by(millionths.size, at => {
    Stretch { scenario: "{millionths[at]}", from: 0, to: 120, pattern: [Int(at == busy)] }
  })

  expect read(given, file_of(stretches))[0].expected[0].rented(0)
    == ExpectedHours(29 * 24 * millionths[busy])
  missing = stretches.remove(busy).scenario
  expect read(given, file_of(stretches)) fails Invalid {
    message: "there is no demand for web on 2028-02-01 in the scenario {missing}",
  }
}

test "a row is refused just if it needs servers in a period that its service retired before" {
  retires = each("2018-03", "2027-12", "2028-01", "2028-02", "2028-04")
  services =
    "\{\"name\": \"fax\", \"hourly_rate\": 1, \"retires\": \"2020-01\"}, \{\"name\": \"web\""
  source = sample.replace("2028-03", retires).replace(`{"name": "web"`, services)
  given = portfolio.read(source.replace("0.75", "1").replace("0.25", "0"))
  (scenario, other) = each(("low", "high"), ("high", "low"))

  // The period's days are 31..=120.
  edges = [1, 30, 31, 75, 120, 121, 149]
  from = each(edges)
  to = each(edges.filter(day => day >= from))
  quiet = List.filled(24 * (to - from + 1) - 1, 0)
  patterns: List<List<Int>> = [[0], [1], quiet + [0], [1] + quiet, quiet + [1]]
  for pattern in patterns {
    file = file_of([
      Stretch { scenario: other, from: 0, to: 150, pattern: [0] },
      Stretch { scenario, from: 0, to: from - 1, pattern: [0] },
      Stretch { scenario, from, to, pattern },
      Stretch { scenario, from: to + 1, to: 150, pattern: [0] },
    ])

    if retires < "2028-02" and from <= 120 and to >= 31 and pattern.has(1) {
      expect read(given, file) fails Invalid {
        message: "line 4: web has demand in the period, but it retired in {retires}",
      }
    } else {
      expect read(given, file) succeeds
    }
  }
}
