// How the command counts and lists renewals.
import server/scenarios
import ../main {
  example_demand, example_portfolio, golden_plan, over_budget, over_cap, printed_rows, refusal,
  run_planner,
}

const renewing_portfolio = `
  {
    "first_month": "2027-08", "last_month": "2028-01", "fiscal_year_starts": 10, "caps": [],
    "scenarios": [{"name": "base", "probability": 1}],
    "services": [{
      "name": "portal", "hourly_rate": 0.2,
      "offers": [{"name": "half-year", "term_months": 6, "monthly": 90}],
      "commitments": [{
        "name": "support deal", "servers": 3, "start": "2027-06", "term_months": 3,
        "upfront": 60.01, "monthly": 80, "renews": true
      }]
    }]
  }
  `
const renewing_demand = "scenario,service,from,to,servers\nbase,portal,2027-08-01,2028-01-31,5\n"

test "servers that renew aren't bought again" with scenarios {
  expect run_planner(renewing_portfolio, renewing_demand) == golden_plan("renewals")
}

test "renewals are listed by start, between the existing contracts and the new" with scenarios {
  given = `
    {
      "first_month": "2027-09", "last_month": "2027-11", "fiscal_year_starts": 10, "caps": [],
      "scenarios": [{"name": "base", "probability": 1}],
      "services": [
        {
          "name": "portal", "hourly_rate": 0.2,
          "offers": [{"name": "quarter", "term_months": 3, "upfront": 300}],
          "commitments": [
            {"name": "yearly", "servers": 2, "start": "2026-09", "term_months": 12, "monthly": 70, "renews": true},
            {"name": "ends last", "servers": 1, "start": "2027-06", "term_months": 6, "monthly": 75, "renews": true}
          ]
        },
        {
          "name": "mail", "hourly_rate": 0.1,
          "commitments": [
            {"name": "monthly", "servers": 1, "start": "2027-08", "term_months": 1, "monthly": 50, "renews": true},
            {"name": "signed", "servers": 1, "start": "2027-09", "term_months": 2, "upfront": 99.99, "renews": true}
          ]
        }
      ]
    }
    `
  rows = """
    scenario,service,from,to,servers
    base,portal,2027-09-01,2027-11-30,4
    base,mail,2027-09-01,2027-11-30,3
    """
  expect run_planner(given, rows) == golden_plan("renewals_in_order")
}

test "the report mentions renewals only if one starts in the period's fiscal years" with scenarios {
  given = `
    {
      "first_month": "2027-08", "last_month": "2027-10", "fiscal_year_starts": 10, "caps": [],
      "scenarios": [{"name": "base", "probability": 1}],
      "services": [{
        "name": "portal", "hourly_rate": 0.2,
        "commitments": [
          {"name": "ends last", "servers": 2, "start": "2026-11", "term_months": 12, "monthly": 70, "renews": true},
          {"name": "lapses", "servers": 1, "start": "2026-09", "term_months": 12, "monthly": 75, "renews": false},
          {"name": "long gone", "servers": 1, "start": "2025-01", "term_months": 3, "monthly": 75, "renews": false}
        ]
      }]
    }
    `
  rows = "scenario,service,from,to,servers\nbase,portal,2027-08-01,2027-10-31,3"
  (term, name) = each((12, "lapsing"), (23, "no_renewal"))
  expect run_planner(given.replace(`12, "monthly": 70`, "{term}, \"monthly\": 70"), rows)
    == golden_plan(name)
}

test "renewals leave less of a cap for purchases, or exceed it" with scenarios {
  (amount, expected) = each(
    ("3960.12", golden_plan("renewals_under_a_cap")),
    ("1740.03", over_cap(2028, due: "3,600.12", cap: "1,740.03")),
  )
  caps = "\"caps\": [\{\"fiscal_year\": 2028, \"amount\": {amount}}]"
  expect run_planner(renewing_portfolio.replace(`"caps": []`, caps), renewing_demand) == expected
}

test "a cap leaves room for a renewal that starts in its year, after the period" with scenarios {
  given = `
    {
      "first_month": "2027-01", "last_month": "2027-12", "fiscal_year_starts": 4,
      "caps": [
        {"fiscal_year": 2027, "amount": 5000}, {"fiscal_year": 2028, "amount": 5000},
        {"fiscal_year": 2029, "amount": 5000}
      ],
      "scenarios": [{"name": "s", "probability": 1}],
      "services": [{
        "name": "a", "hourly_rate": 0.2, "offers": [{"name": "y", "term_months": 12, "monthly": 80}],
        "commitments": [
          {"name": "deal", "servers": 2, "start": "2027-01", "term_months": 12, "upfront": 960, "renews": true}
        ]
      }]
    }
    `
  expect run_planner(given, "scenario,service,from,to\ns,a,2027-01-01,2027-12-31,120")
    == golden_plan("renewal_after_the_period")
}

test "there is no plan if a renewal breaks a cap after the period" with scenarios {
  given = example_portfolio.replace("79.50", `79.50, "renews": true`)
  expect run_planner(given, example_demand) == over_cap(2030, due: "1,908.00", cap: "0.00")
}

test "a renewal's upfront price counts toward a budget" with scenarios {
  given = `
    {
      "first_month": "2027-10", "last_month": "2028-03", "fiscal_year_starts": 10, "caps": [],
      "budgets": [{"fiscal_year": 2028, "amount": 2878.39}],
      "scenarios": [{"name": "base", "probability": 1}],
      "services": [{
        "name": "portal", "hourly_rate": 0.2,
        "commitments": [
          {"name": "prepaid", "servers": 2, "start": "2027-01", "term_months": 12, "upfront": 1000, "renews": true}
        ]
      }]
    }
    `
  expect run_planner(given, "scenario,service,from,to,servers\nbase,portal,2027-10-01,2028-03-31,3")
    == over_budget(2028, ["base"], amount: "0.01")
}

test "a renewal that would outlast its service is neither counted nor paid for" with scenarios {
  given = renewing_portfolio.replace(`"offers"`, `"retires": "2028-01", "offers"`)
  rows = printed_rows(run_planner(given, renewing_demand))
  expect rows.filter(row => row.contains(" renewal ")) == [
    "FY2027 2027-09 portal support deal renewal 420.03",
    "FY2028 2027-09 portal support deal renewal 480.00",
  ]

  // Its servers are rented instead.
  expect rows.has("portal 2027-12 2 0 0.00% 2,232 446.40")
}

test "the report says not to renew past retirement" with scenarios {
  given = `
    {
      "first_month": "2027-01", "last_month": "2027-12", "fiscal_year_starts": 1,
      "caps": [{"fiscal_year": 2027, "amount": 5000}], "scenarios": [{"name": "s", "probability": 1}],
      "services": [{
        "name": "a", "hourly_rate": 0.2, "retires": "2028-05",
        "offers": [{"name": "y", "term_months": 12, "monthly": 80}],
        "commitments": [
          {"name": "deal", "servers": 5, "start": "2026-07", "term_months": 12, "monthly": 80, "renews": true}
        ]
      }]
    }
    `
  expect run_planner(given, "scenario,service,from,to\ns,a,2027-01-01,2027-12-31,120")
    == golden_plan("do_not_renew")
}

test "renewals that retirement stops follow the others, even if they start after it"
    with scenarios {
  given = `
    {
      "first_month": "2027-11", "last_month": "2027-12", "fiscal_year_starts": 4, "caps": [],
      "budgets": [{"fiscal_year": 2028, "amount": 9000}], "scenarios": [{"name": "s", "probability": 1}],
      "services": [
        {
          "name": "web", "hourly_rate": 0.2, "retires": "2028-02",
          "commitments": [
            {"name": "quarterly", "servers": 2, "start": "2027-09", "term_months": 3, "upfront": 10.01, "monthly": 80, "renews": true},
            {"name": "year end", "servers": 1, "start": "2027-04", "term_months": 12, "monthly": 70, "renews": true}
          ]
        },
        {
          "name": "mail", "hourly_rate": 0.2, "retires": "2027-11",
          "commitments": [
            {"name": "half year", "servers": 1, "start": "2027-05", "term_months": 6, "monthly": 60, "renews": true},
            {"name": "signed", "servers": 1, "start": "2027-03", "term_months": 12, "monthly": 50, "renews": true}
          ]
        },
        {
          "name": "files", "hourly_rate": 0.2,
          "commitments": [
            {"name": "march", "servers": 1, "start": "2027-03", "term_months": 12, "upfront": 900, "renews": true},
            {"name": "april", "servers": 1, "start": "2027-04", "term_months": 12, "upfront": 900, "renews": true}
          ]
        }
      ]
    }
    `
  rows = ["web", "mail", "files"].map(service => "s,{service},2027-11-01,2027-12-31,3\n")
  expect run_planner(given, "scenario,service,from,to\n" + rows.join(""))
    == golden_plan("do_not_renew_in_order")
}

test "a renewing commitment that isn't in its current term is refused" with scenarios {
  given = renewing_portfolio
    .replace("support deal", "stale order")
    .replace(`"2027-06", "term_months": 3`, `"2026-07", "term_months": 12`)
  expect run_planner(given, renewing_demand) == refusal(
    "p.json: the commitment stale order for portal would renew in 2027-07, before first_month, "
      + "so give its current term"
  )
}

test "a renews that isn't true or false is refused" with scenarios {
  outcome = run_planner(renewing_portfolio.replace("true", `"yes"`), renewing_demand)
  expect outcome.exit_code == 2 and outcome.stdout.is_empty()
  expect outcome.stderr.contains("services[0].commitments[0].renews")
}
