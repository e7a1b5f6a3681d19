// How the command reads the scenarios and their demand.
import server/scenarios { CommandResult }
import ../main { golden_plan, refusal, run_planner, web_demand, web_portfolio }

fn working_day(peak: Int) -> Text { ",2".repeat(8) + ",{peak}".repeat(10) + ",2".repeat(6) }

test "other padded rows are accepted, and so is a commitment's price of 0" with scenarios {
  given = `
    {
      "first_month": "2027-01", "last_month": "2027-03", "fiscal_year_starts": 1,
      "caps": [{"fiscal_year": 2027, "amount": 5000}], "scenarios": [{"name": "s", "probability": 1}],
      "services": [{
        "name": "a", "hourly_rate": 0.2, "offers": [{"name": "q", "term_months": 3, "monthly": 100}],
        "commitments": [{"name": "donated", "servers": 1, "start": "2026-03", "term_months": 12, "monthly": 0}]
      }]
    }
    `
  rows = """
    scenario,service,from,to
    s,a,2027-01-01,2027-01-05{working_day(6).repeat(5)}{",".repeat(72)}
    s,a,2027-01-06,2027-01-07{",0".repeat(48)}{",".repeat(144)}
    s,a,2027-01-08,2027-01-31{working_day(6).repeat(5)}{",0".repeat(48)}{",".repeat(24)}
    s,a,2027-02-01,2027-02-14{working_day(7)}{",".repeat(168)}
    s,a,2027-02-15,2027-02-28,4{",".repeat(191)}
    s,a,2027-03-01,2027-03-31{working_day(5).repeat(7)}{working_day(9)}
    """
  expect run_planner(given, rows) == golden_plan("padded_rows")
}

test "a spreadsheet's week repeats from before the period, through a leap day" with scenarios {
  given = `
    {
      "first_month": "2028-02", "last_month": "2028-02", "fiscal_year_starts": 4, "caps": [],
      "scenarios": [{"name": "s", "probability": 1}],
      "services": [
        {"name": "tax, online", "hourly_rate": 0.25, "offers": [{"name": "month", "term_months": 1, "monthly": 120}]}
      ]
    }
    `
  week = [6, 9, 4, 4, 4, 1, 1].map(servers => ",{servers}".repeat(24)).join("")
  rows = "\u{feff}scenario,service,from,to\r\ns,\"tax, online\",2028-01-31,2028-03-05{week}\r\n"
  expect run_planner(given, rows) == golden_plan("spreadsheet_week")
}

const leap_year_portfolio = `
  {
    "first_month": "2028-02", "last_month": "2028-03", "fiscal_year_starts": 1, "caps": [],
    "scenarios": [{"name": "usual", "probability": 1}, {"name": "stress", "probability": 0}],
    "services": [{"name": "web", "hourly_rate": 0.2}]
  }
  `

test "a missing leap day is refused, even in a scenario that can't happen" with scenarios {
  rows = """
    scenario,service,from,to
    usual,web,2028-02-01,2028-03-31,3
    stress,web,2028-02-01,2028-02-28,9
    stress,web,2028-03-01,2028-03-31,9
    """
  expect run_planner(leap_year_portfolio, rows)
    == refusal("d.csv: there is no demand for web on 2028-02-29 in the scenario stress")
}

test "a day that's given twice is refused, even with the same demand" with scenarios {
  rows = """
    scenario,service,from,to
    usual,web,2028-02-01,2028-03-01,3
    stress,web,2028-02-01,2028-03-31,9
    usual,web,2028-03-01,2028-03-31,3
    """
  expect run_planner(leap_year_portfolio, rows)
    == refusal("d.csv: line 4: an earlier row already gives this demand for 2028-03-01")
}

test "probabilities that add up to a millionth under 1 are refused" with scenarios {
  given = `
    {
      "first_month": "2028-02", "last_month": "2028-03", "fiscal_year_starts": 1, "caps": [],
      "scenarios": [
        {"name": "a", "probability": 0.333333}, {"name": "b", "probability": 0.333333},
        {"name": "c", "probability": 0.333333}
      ],
      "services": [{"name": "web", "hourly_rate": 0.2}]
    }
    `
  rows = ["a", "b", "c"].map(scenario => "{scenario},web,2028-02-01,2028-03-31,3\n")
  expect run_planner(given, "scenario,service,from,to\n" + rows.join(""))
    == refusal("p.json: the scenarios' probabilities add up to 0.999999, and not to 1")
}

fn part_week_refusal(line: Int, days: Int) -> CommandResult {
  refusal(
    "d.csv: line {line}: {24 * days} values would repeat every {days} days, so give a whole week "
      + "or all of the row's hours, with 0 where no servers are needed"
  )
}

test "a week with a blank weekend is refused" with scenarios {
  week = ",120".repeat(120) + ",".repeat(48)
  expect run_planner(web_portfolio, web_demand.replace(",10", week))
    == part_week_refusal(line: 2, days: 5)
}

test "two days' values for three days are refused" with scenarios {
  rows = web_demand.replace("12-31", "12-28") + "base,web,2027-12-29,2027-12-31" + ",2".repeat(48)
  expect run_planner(web_portfolio, rows) == part_week_refusal(line: 3, days: 2)
}

test "demand for a service with a mistyped retirement is refused" with scenarios {
  given = web_portfolio.replace(`"offers"`, `"retires": "2017-12", "offers"`)
  expect run_planner(given, web_demand)
    == refusal("d.csv: line 2: web has demand in the period, but it retired in 2017-12")
}
