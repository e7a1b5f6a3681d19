// How the command plans within budgets.
import server/scenarios { CommandResult }
import ../main { golden_plan, over_budget, refusal, run_planner }

// Runs a year of one service, which spans two fiscal years, with one budget.
fn run_with_budget(budget: Str) -> CommandResult {
  given = `
    {
      "first_month": "2027-07", "last_month": "2028-06", "fiscal_year_starts": 1,
      "caps": [{"fiscal_year": 2027, "amount": 9000}], "budgets": [BUDGET],
      "scenarios": [{"name": "steady", "probability": 0.7}, {"name": "growth", "probability": 0.3}],
      "services": [{
        "name": "portal", "hourly_rate": 0.1923, "retires": "2028-06",
        "offers": [{"name": "1-year", "term_months": 12, "monthly": 88.33}]
      }]
    }
    `
  rows = """
    scenario,service,from,to,servers
    steady,portal,2027-07-01,2028-06-30,10,10,10,10,10,10,10,10,13,13,13,13,13,13,13,13,13,13,10,10,10,10,10,10
    growth,portal,2027-07-01,2027-12-31,17
    growth,portal,2028-01-01,2028-06-30,22
    """
  run_planner(given.replace("BUDGET", budget), rows)
}

test "a printed total is enough as a budget" with scenarios {
  expect run_with_budget(`{"fiscal_year": 2027, "amount": 11244.18}`) == golden_plan("budget_met")
}

test "a budget that's short by a fraction of a cent calls for another server" with scenarios {
  expect run_with_budget(`{"fiscal_year": 2027, "amount": 11244.17}`)
    == golden_plan("budget_a_cent_short")
}

test "a budget with no scenario limits those that have none of their own" with scenarios {
  given = `
    {
      "first_month": "2027-10", "last_month": "2028-09", "fiscal_year_starts": 4,
      "caps": [{"fiscal_year": 2029, "amount": 5000}],
      "budgets": [
        {"fiscal_year": 2028, "amount": 14500},
        {"fiscal_year": 2028, "scenario": "growth", "amount": 20000},
        {"fiscal_year": 2029, "scenario": "growth", "amount": 9000}
      ],
      "scenarios": [{"name": "steady", "probability": 0.75}, {"name": "growth", "probability": 0.25}],
      "services": [
        {
          "name": "portal", "hourly_rate": 0.192, "retires": "2028-09",
          "offers": [
            {"name": "monthly", "term_months": 12, "monthly": 88.33},
            {"name": "prepaid", "term_months": 12, "upfront": 940}
          ],
          "commitments": [{"name": "old order", "servers": 3, "start": "2026-01", "term_months": 24, "monthly": 79.5}]
        },
        {
          "name": "archive", "hourly_rate": 0.34, "retires": "2028-03",
          "offers": [
            {"name": "6-month", "term_months": 6, "upfront": 1000},
            {"name": "1-year", "term_months": 12, "monthly": 50}
          ]
        }
      ]
    }
    `
  rows = """
    scenario,service,from,to,servers
    steady,portal,2027-10-01,2028-09-30,10,10,10,10,10,10,10,10,14,14,14,14,14,14,14,14,14,14,10,10,10,10,10,10
    growth,portal,2027-10-01,2028-09-30,15,15,15,15,15,15,15,15,20,20,20,20,20,20,20,20,20,20,15,15,15,15,15,15
    steady,archive,2027-10-01,2028-09-30,3
    growth,archive,2027-10-01,2028-09-30,5
    """
  expect run_planner(given, rows) == golden_plan("shared_budget")
}

test "a budget for a scenario that can't happen may make the saving negative" with scenarios {
  given = `
    {
      "first_month": "2027-10", "last_month": "2028-09", "fiscal_year_starts": 10, "caps": [],
      "budgets": [{"fiscal_year": 2028, "scenario": "emergency", "amount": 30000}],
      "scenarios": [{"name": "usual", "probability": 1}, {"name": "emergency", "probability": 0}],
      "services": [{
        "name": "claims", "hourly_rate": 0.5, "retires": "2028-09",
        "offers": [{"name": "1-year", "term_months": 12, "monthly": 200}]
      }]
    }
    `
  rows = """
    scenario,service,from,to,servers
    usual,claims,2027-10-01,2028-09-30,2
    emergency,claims,2027-10-01,2028-09-30,10
    """
  expect run_planner(given, rows) == golden_plan("stress_test")
}

test "a negative saving has no percentage if buying nothing is free" with scenarios {
  given = `
    {
      "first_month": "2027-04", "last_month": "2027-04", "fiscal_year_starts": 4, "caps": [],
      "budgets": [{"fiscal_year": 2028, "amount": 1000}],
      "scenarios": [{"name": "calm", "probability": 1}, {"name": "flood", "probability": 0}],
      "services": [
        {"name": "alerts", "hourly_rate": 0.5, "offers": [{"name": "month", "term_months": 1, "monthly": 150}]}
      ]
    }
    `
  rows = """
    scenario,service,from,to
    calm,alerts,2027-04-01,2027-04-30,0
    flood,alerts,2027-04-01,2027-04-30,4
    """
  expect run_planner(given, rows) == golden_plan("nothing_expected")
}

test "a budget that the cap puts out of reach gives no plan" with scenarios {
  expect run_with_budget(`{"fiscal_year": 2028, "amount": 13000}`)
    == over_budget(2028, ["growth"], amount: "2,379.40")
}

// One budget needs at least 4.44 servers, and the other allows at most 4.79.
test "no plan fits budgets that only a fraction of a server would" with scenarios {
  given = `
    {
      "first_month": "2027-01", "last_month": "2027-12", "fiscal_year_starts": 1, "caps": [],
      "budgets": [
        {"fiscal_year": 2027, "scenario": "low", "amount": 11500},
        {"fiscal_year": 2027, "scenario": "high", "amount": 35000}
      ],
      "scenarios": [{"name": "low", "probability": 0.5}, {"name": "high", "probability": 0.5}],
      "services": [{
        "name": "web", "hourly_rate": 0.5, "retires": "2027-12",
        "offers": [{"name": "1-year", "term_months": 12, "monthly": 200}]
      }]
    }
    `
  rows = """
    scenario,service,from,to,servers
    low,web,2027-01-01,2027-12-31,2
    high,web,2027-01-01,2027-12-31,10
    """
  expect run_planner(given, rows) == over_budget(2027, ["high"], amount: "4,840.00")
}

// The busy scenario spends the most until servers are bought for it, and then the spiky one does.
test "every scenario's budget counts, and not just that of the dearest" with scenarios {
  given = `
    {
      "first_month": "2027-01", "last_month": "2027-01", "fiscal_year_starts": 1, "caps": [],
      "budgets": [{"fiscal_year": 2027, "amount": 1290}],
      "scenarios": [
        {"name": "quiet", "probability": 0.8}, {"name": "busy", "probability": 0.2},
        {"name": "spiky", "probability": 0}
      ],
      "services": [{"name": "a", "hourly_rate": 0.2, "offers": [{"name": "m", "term_months": 1, "monthly": 100}]}]
    }
    `
  rows = """
    scenario,service,from,to
    quiet,a,2027-01-01,2027-01-31,2
    busy,a,2027-01-01,2027-01-31,10
    spiky,a,2027-01-01,2027-01-31,0,0,0,0,0,0,0,0,0,0,0,0,0,0,0,0,0,0,0,0,40,40,40,40
    """
  expect run_planner(given, rows) == over_budget(2027, ["busy"], amount: "100.40")
}

// Fifty years of 21 scenarios make 1,050 budgets. The busy scenarios fill the first shortlist.
test "a budget that the shortlist leaves out at first still counts" with scenarios {
  sample = `
    {
      "first_month": "2027-01", "last_month": "2076-12", "fiscal_year_starts": 1, "caps": [],
      "budgets": [BUDGETS],
      "scenarios": [{"name": "quiet", "probability": 0.81}, BUSY, {"name": "spiky", "probability": 0}],
      "services": [{
        "name": "a", "hourly_rate": 0.2, "retires": "2027-01",
        "offers": [{"name": "m", "term_months": 1, "monthly": 100}]
      }]
    }
    `
  busy = List.filled_by(19, at => "busy{at + 1}")
  budgets = List.filled_by(50, at => "\{\"fiscal_year\": {2027 + at}, \"amount\": 1290}")
  given = sample
    .replace("BUDGETS", budgets.join(","))
    .replace("BUSY", busy.map(name => "\{\"name\": \"{name}\", \"probability\": 0.01}").join(","))
  rows = """
    scenario,service,from,to
    quiet,a,2027-01-01,2027-01-31,2
    {busy.map(name => "{name},a,2027-01-01,2027-01-31,10").join("\n")}
    spiky,a,2027-01-01,2027-01-31{",0".repeat(20)}{",40".repeat(4)}
    """
  expect run_planner(given, rows) == over_budget(2027, busy, amount: "100.40")
}

test "a budget outside the period, or for an unknown scenario, is refused" with scenarios {
  (budget, message) = each(
    (`{"fiscal_year": 2029, "amount": 20000}`, "FY2029, but that year has no month in the period"),
    (
      `{"fiscal_year": 2028, "scenario": "grwoth", "amount": 20000}`,
      "FY2028 in the scenario grwoth, but no such scenario",
    ),
  )
  expect run_with_budget(budget) == refusal("p.json: there is a budget for {message}")
}
