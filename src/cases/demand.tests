// How the command reads the demand file.
import server/scenarios { CommandResult }
import ../main { golden_plan, refusal, run_planner, web_demand, web_portfolio }

fn working_day(peak: Int) -> Text { ",2".repeat(8) + ",{peak}".repeat(10) + ",2".repeat(6) }

test "other padded rows are accepted, and so is a commitment's price of 0" with scenarios {
  given = `
    {
      "first_month": "2027-01", "last_month": "2027-03", "fiscal_year_starts": 1,
      "caps": [{"fiscal_year": 2027, "amount": 5000}], "scenarios": [{"name": "s", "probability": 1}],
      "services": [{
        "name": "a", "hourly_rate": 0.2, "offers": [{"name": "q", "term_months": 3, "monthly": 100}],
        "commitments": [{"name": "donated", "servers": 1, "start": "2026-03", "term_months": 12, "monthly": 0}]
      }]
    }
    `
  rows = """
    scenario,service,from,to
    s,a,2027-01-01,2027-01-05{working_day(6).repeat(5)}{",".repeat(72)}
    s,a,2027-01-06,2027-01-07{",0".repeat(48)}{",".repeat(144)}
    s,a,2027-01-08,2027-01-31{working_day(6).repeat(5)}{",0".repeat(48)}{",".repeat(24)}
    s,a,2027-02-01,2027-02-14{working_day(7)}{",".repeat(168)}
    s,a,2027-02-15,2027-02-28,4{",".repeat(191)}
    s,a,2027-03-01,2027-03-31{working_day(5).repeat(7)}{working_day(9)}
    """
  expect run_planner(given, rows) == golden_plan("padded_rows")
}

fn part_week_refusal(line: Int, days: Int) -> CommandResult {
  refusal(
    "d.csv: line {line}: {24 * days} values would repeat every {days} days, so give a whole week "
      + "or all of the row's hours, with 0 where no servers are needed"
  )
}

test "a week with a blank weekend is refused" with scenarios {
  week = ",120".repeat(120) + ",".repeat(48)
  expect run_planner(web_portfolio, web_demand.replace(",10", week))
    == part_week_refusal(line: 2, days: 5)
}

test "two days' values for three days are refused" with scenarios {
  rows = web_demand.replace("12-31", "12-28") + "base,web,2027-12-29,2027-12-31" + ",2".repeat(48)
  expect run_planner(web_portfolio, rows) == part_week_refusal(line: 3, days: 2)
}

test "demand for a service with a mistyped retirement is refused" with scenarios {
  given = web_portfolio.replace(`"offers"`, `"retires": "2017-12", "offers"`)
  expect run_planner(given, web_demand)
    == refusal("d.csv: line 2: web has demand in the period, but it retired in 2017-12")
}
