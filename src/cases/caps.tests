// How the command plans within caps.
import server/scenarios
import ../main {
  example_demand, example_portfolio, golden_plan, over_cap, printed_rows, refusal, run_planner,
  web_demand, web_portfolio,
}

test "a cap that existing commitments use up leaves that year without purchases" with scenarios {
  rows = printed_rows(run_planner(example_portfolio.replace("30000", "1908"), example_demand))
  expect rows.has("FY2028 2027-04 to 2028-03 1,908.00 1,908.00 0.00")
}

test "a cap after the period limits monthly payments, but not a prepaid contract" with scenarios {
  given = `
    {
      "first_month": "2027-11", "last_month": "2027-12", "fiscal_year_starts": 1,
      "caps": [{"fiscal_year": 2028, "amount": 25}], "scenarios": [{"name": "s", "probability": 1}],
      "services": [{
        "name": "web", "hourly_rate": 1,
        "offers": [
          {"name": "monthly", "term_months": 3, "monthly": 10},
          {"name": "prepaid", "term_months": 15, "upfront": 800}
        ]
      }]
    }
    `
  expect run_planner(given, "scenario,service,from,to\ns,web,2027-11-01,2027-12-31,3\n")
    == golden_plan("later_cap")
}

test "there is no plan if existing commitments break a cap" with scenarios {
  expect run_planner(example_portfolio.replace("30000", "1907.99"), example_demand)
    == over_cap(2028, due: "1,908.00", cap: "1,907.99")
}

test "there is no plan if existing commitments broke a past cap" with scenarios {
  expect run_planner(example_portfolio.replace("2030", "2026"), example_demand)
    == over_cap(2026, due: "1,908.00", cap: "0.00")
}

test "twenty past caps don't stop the search early" with scenarios {
  caps = List.filled_by(21, at => "\{\"fiscal_year\": {2007 + at}, \"amount\": 291000}")
  var services = List<Text>(), rows = "scenario,service,from,to,servers\n"
  for (name, rate, price, servers) in [
    ("a", "0.63", 3318, 30),
    ("b", "0.47", 2465, 30),
    ("c", "0.24", 1265, 20),
    ("d", "0.59", 3108, 40),
    ("e", "0.42", 2213, 30),
    ("f", "0.91", 4794, 40),
  ] {
    offers = "\"offers\": [\{\"name\": \"1-year\", \"term_months\": 12, \"upfront\": {price}}]"
    services.push(
      "\{\"name\": \"{name}\", \"hourly_rate\": {rate}, \"retires\": \"2027-12\", {offers}}"
    )
    rows.add("base,{name},2027-01-01,2027-12-31,{servers}\n")
  }

  sample = `
    {
      "first_month": "2027-01", "last_month": "2027-12", "fiscal_year_starts": 1, "caps": [CAPS],
      "scenarios": [{"name": "base", "probability": 1}], "services": [SERVICES]
    }
    `
  given = sample.replace("CAPS", caps.join(",")).replace("SERVICES", services.join(","))
  expect run_planner(given, rows) == golden_plan("past_caps")
}

// The cap is so large that rounding error hides the fraction that the search should split. Buying
// 1,000,000 of a, 1 of b and 2 of c would save 371,999.33.
test "a search with nothing left to split doesn't call its plan the cheapest" with scenarios {
  given = `
    {
      "first_month": "2027-01", "last_month": "2027-01", "fiscal_year_starts": 1,
      "caps": [{"fiscal_year": 2027, "amount": 744000744000.67}],
      "scenarios": [{"name": "base", "probability": 1}],
      "services": [
        {"name": "a", "hourly_rate": 10000, "offers": [{"name": "x", "term_months": 1, "upfront": 744000.0}]},
        {"name": "b", "hourly_rate": 0.001, "offers": [{"name": "x", "term_months": 1, "upfront": 0.67}]},
        {"name": "c", "hourly_rate": 1000, "offers": [{"name": "x", "term_months": 1, "upfront": 372000.0}]}
      ]
    }
    `
  rows = """
    scenario,service,from,to,servers
    base,a,2027-01-01,2027-01-31,1000000
    base,b,2027-01-01,2027-01-31,10
    base,c,2027-01-01,2027-01-31,2
    """
  expect run_planner(given, rows) == golden_plan("nothing_to_split")
}

test "a cap with a mistyped year is refused" with scenarios {
  year = each(27, 20_277, -2027)
  expect run_planner(web_portfolio.replace(": 2027,", ": {year},"), web_demand)
    == refusal("p.json: a cap has the fiscal_year {year}, outside the allowed years 1977 to 2077")
}

test "a cap may be fifty fiscal years from the period, and no more" with scenarios {
  caps = `
    {"fiscal_year": 1977, "amount": 0}, {"fiscal_year": 2027, "amount": 1300},
    {"fiscal_year": 2028, "amount": 5000}, {"fiscal_year": 2078, "amount": 0}
    `
  given = web_portfolio
    .replace(`"fiscal_year_starts": 1`, `"fiscal_year_starts": 4`)
    .replace(`{"fiscal_year": 2027, "amount": 5000}`, caps)
  too_late = "p.json: a cap has the fiscal_year 2079, outside the allowed years 1977 to 2078"
  (year, expected) = each(("2078", golden_plan("distant_caps")), ("2079", refusal(too_late)))
  expect run_planner(given.replace("2078", year), web_demand) == expected
}
