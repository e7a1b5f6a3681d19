// How the command treats existing commitments.
import server/scenarios
import ../main { golden_plan, refusal, run_planner, web_demand, web_portfolio }

test "a retired service with no demand in the period is still paid for" with scenarios {
  others = `
    100}]},
    {
      "name": "fax", "hourly_rate": 0.1, "retires": "2026-12",
      "commitments": [{"name": "old order", "servers": 2, "start": "2026-03", "term_months": 12, "monthly": 60}]
    },
    {"name": "mail", "hourly_rate": 0.1, "retires": "2027-01"}
    `
  rows = """
    base,fax,2026-01-01,2026-12-31,2
    base,fax,2027-01-01,2027-12-31,0
    base,mail,2027-01-01,2027-12-31,1
    """
  expect run_planner(web_portfolio.replace("100}]}", others), web_demand + rows)
    == golden_plan("retired_services")
}

test "a commitment with a mistyped start is refused" with scenarios {
  order =
    `{"name": "old order", "servers": 3, "start": "2207-01", "term_months": 12, "monthly": 90}`
  given = web_portfolio.replace(`"offers"`, "\"commitments\": [{order}], \"offers\"")
  expect run_planner(given, web_demand) == refusal(
    "p.json: the commitment old order for web starts in 2207-01, which is in FY2207, "
      + "outside the allowed years 1977 to 2077"
  )
}

test "a commitment with no price is refused" with scenarios {
  order = `{"name": "bulk order", "servers": 100, "start": "2027-01", "term_months": 12}`
  given = web_portfolio.replace(`"offers"`, "\"commitments\": [{order}], \"offers\"")
  expect run_planner(given, web_demand)
    == refusal("p.json: the commitment bulk order for web has no price, so give upfront or monthly")
}
