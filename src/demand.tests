import ./curve { hour }

// February 2028 has 29 days, and the service retires a month before the period ends.
const sample = `
  {
    "first_month": "2028-02", "last_month": "2028-04", "fiscal_year_starts": 1, "caps": [],
    "scenarios": [{"name": "low", "probability": 0.75}, {"name": "high", "probability": 0.25}],
    "services": [{"name": "web", "hourly_rate": 1, "retires": "2028-03"}]
  }
  `

// Reads these rows after one that gives the low scenario no demand at all.
fn forecast(rows: Str) -> Forecast {
  text = "scenario,service,from,to,servers\nlow,web,2028-02-01,2028-03-31,0\n{rows}"
  read(portfolio.read(sample), text)[0]
}

fn complaint(rows: Str) -> Text {
  _ = forecast(rows) catch e { return e.message }
  "accepted"
}

test "each hour counts once, at its scenario's probability" {
  curves = forecast("high,web,2028-03-01,2028-03-31,8\nhigh,web,2028-02-01,2028-02-29,4")
  expect curves.map(curve => curve.rented(0)) == [29 * 24 * hour, 31 * 24 * 2 * hour]
  expect curves[0].idle(4) == 29 * 24 * 3 * hour
}

test "a pattern repeats from its own first day, even one before the period" {
  two_days = ",0".repeat(23) + ",4" + ",0".repeat(24)
  from_february = forecast("high,web,2028-02-01,2029-01-01{two_days}")
  expect from_february.map(curve => curve.rented(0)) == [15 * hour, 15 * hour]
  from_january = forecast("high,web,2028-01-31,2029-01-01{two_days}")
  expect from_january.map(curve => curve.rented(0)) == [14 * hour, 16 * hour]
}

test "a spreadsheet's byte-order mark, line endings and padding are accepted" {
  text = "\u{feff}scenario,service,from,to,0,1\r\nlow,web,2028-02-01,2028-03-31, 1,\r\n,,,,,\r\n"
    + "high,web,2028-02-01,2028-03-31,1,\r\n"
  expect read(portfolio.read(sample), text)[0][0].rented(0) == 29 * 24 * hour
}

test "a gap or an overlap is refused" {
  expect complaint("") == "there is no demand for web on 2028-02-01 in the scenario high"
  expect complaint("high,web,2028-02-01,2028-03-30,1")
    == "there is no demand for web on 2028-03-31 in the scenario high"
  expect complaint("low,web,2028-03-31,2028-04-30,1")
    == "line 3: an earlier row already gives this demand for 2028-03-31"
}

test "a malformed row is refused, with its line" {
  day = "high,web,2028-02-01,2028-02-01"
  expect complaint(day) == "line 3: expected a scenario, a service, two dates and the hourly demand"
  expect complaint("{day},1,2") == "line 3: expected 1 value or a multiple of 24, but there are 2"
  expect complaint(day + ",1".repeat(48)) == "line 3: there are 48 values for only 24 hours"
  bad = each("1.5", "-1", "1000001", "")
  expect complaint("{day},{bad},1")
    == "line 3: \"{bad}\" isn't a whole number of servers from 0 to 1,000,000"
  expect complaint("mid,web,2028-02-01,2028-02-01,1") == `line 3: there is no scenario named "mid"`
  expect complaint("low,app,2028-02-01,2028-02-01,1") == `line 3: there is no service named "app"`
  expect complaint("low,web,2028-02-02,2028-02-01,1") == "line 3: 2028-02-01 is before 2028-02-02"
  expect complaint("low,web,2028-02-30,2028-03-01,1")
    == `line 3: "2028-02-30" isn't a date such as 2027-04-01`
}

test "the header is required" {
  expect read(portfolio.read(sample), each("", "low,web,2028-02-01,2028-03-31,0")) fails Invalid {
    message: "the first row must begin with scenario,service,from,to",
  }
}
