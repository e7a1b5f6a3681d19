// These tests run the real main on a simulated machine.
import server/scenarios { CommandResult, run_command, start_command }
import ./spending { Overrun }

const example_portfolio: Str = embed "../example/portfolio.json"
const example_demand: Str = embed "../example/demand.csv"
const example_plan: Str = embed "../example/plan.txt"
const golden = embed "../golden/"

const both_files = "p.json d.csv"

fn with_files(portfolio_text: [u8], demand_text: [u8], scene: fn()) {
  files: [(Str, [u8])] = [("p.json", portfolio_text), ("d.csv", demand_text)]
  scenarios.run(main, autostart: false, files: files, scene)
}

fn run_planner(portfolio_text: [u8], demand_text: [u8]) -> CommandResult {
  var outcome = CommandResult {}
  with_files(portfolio_text, demand_text, () => { outcome = run_command(both_files) })
  outcome
}

// A run that prints the report in golden/NAME.txt.
fn golden_plan(name: Str) -> CommandResult {
  (_, report) =
    golden.first_where(file => file.0 == "{name}.txt") else panic("no report is named {name}")
  CommandResult { stdout: report.utf8() else panic("a report is text") }
}

fn refusal(message: Str) -> CommandResult {
  CommandResult { exit_code: 2, stderr: "planner: {message}\n" }
}

fn over_cap(year: Int, due: Str, cap: Str) -> CommandResult {
  stderr = "planner: existing commitments of {due} in FY{year} already exceed its cap of {cap}\n"
  CommandResult { exit_code: 1, stderr }
}

fn over_budget(year: Int, scenario: Str, amount: Str) -> CommandResult {
  stderr = "planner: no plan fits the budgets\n"
    + "planner: the plan without budgets overspends in FY{year}, {scenario}, by {amount}\n"
  CommandResult { exit_code: 1, stderr }
}

// The report's lines, with one space between their words.
fn printed_rows(outcome: CommandResult) -> List<Text> {
  outcome.stdout.lines().map(line => line.words().list().join(" "))
}

test "the example prints its plan" with scenarios {
  expect run_planner(example_portfolio, example_demand) == CommandResult { stdout: example_plan }
}

test "there is no plan if existing commitments break a cap" with scenarios {
  expect run_planner(example_portfolio.replace("30000", "1907.99"), example_demand)
    == over_cap(2028, due: "1,908.00", cap: "1,907.99")
}

test "a cap that existing commitments use up leaves that year without purchases" with scenarios {
  rows = printed_rows(run_planner(example_portfolio.replace("30000", "1908"), example_demand))
  expect rows.has("FY2028 2027-04 to 2028-03 1,908.00 1,908.00 0.00")
}

test "a mistake in the input names its file" with scenarios {
  with_files(example_portfolio, example_demand.replace("2028-06-30,7", "2028-06-29,7"), () => {
    expect run_command(both_files)
      == refusal("d.csv: there is no demand for archive on 2028-06-30 in the scenario growth")
    expect run_command("x d.csv") == refusal("x: no such file or folder")
    swapped = run_command("d.csv p.json")
    expect swapped.exit_code == 2 and swapped.stderr.starts_with("planner: d.csv: ")
    expect run_command("p.json").exit_code == 2
  })
}

test "a portfolio with no services has an empty plan" with scenarios {
  empty = `
    {
      "first_month": "2027-04", "last_month": "2027-04", "fiscal_year_starts": 1, "caps": [],
      "scenarios": [{"name": "base", "probability": 1}], "services": []
    }
    `
  expect run_planner(empty, "scenario,service,from,to").stdout
    .contains("Purchase calendar\n  None\n")
}

test "a damaged file gets a plan or a message, and never a crash" (
  is_demand: Bool,
  position: u16,
  digit: u8,
) with scenarios {
  var files = [copy example_portfolio.bytes, copy example_demand.bytes]
  edit damaged = files[Int(is_demand)]
  damaged[Int(position) % damaged.size] = "0123456789-.,\"\n".bytes[Int(digit) % 15]
  outcome = run_planner(files[0], files[1])
  expect outcome.exit_code <= 2
  expect outcome.stdout.is_empty() == (outcome.exit_code != 0)
}

test "a reader that goes away ends the tool with 141" with scenarios {
  with_files(example_portfolio, example_demand, () => {
    process = start_command(both_files)
    process.close_output()
    expect process.wait_for_exit(1m) == 141
  })
}

const web_portfolio = `
  {
    "first_month": "2027-01", "last_month": "2027-12", "fiscal_year_starts": 1,
    "caps": [{"fiscal_year": 2027, "amount": 5000}],
    "scenarios": [{"name": "base", "probability": 1}],
    "services": [
      {"name": "web", "hourly_rate": 0.2, "offers": [{"name": "1-year", "term_months": 12, "monthly": 100}]}
    ]
  }
  `
const web_demand = "scenario,service,from,to,servers\nbase,web,2027-01-01,2027-12-31,10\n"

fn part_week_refusal(line: Int, days: Int) -> CommandResult {
  refusal(
    "d.csv: line {line}: {24 * days} values would repeat every {days} days, so give a whole week "
      + "or all of the row's hours, with 0 where no servers are needed"
  )
}

test "a week with a blank weekend is refused" with scenarios {
  week = ",120".repeat(120) + ",".repeat(48)
  expect run_planner(web_portfolio, web_demand.replace(",10", week))
    == part_week_refusal(line: 2, days: 5)
}

test "two days' values for three days are refused" with scenarios {
  rows = web_demand.replace("12-31", "12-28") + "base,web,2027-12-29,2027-12-31" + ",2".repeat(48)
  expect run_planner(web_portfolio, rows) == part_week_refusal(line: 3, days: 2)
}

fn working_day(peak: Int) -> Text { ",2".repeat(8) + ",{peak}".repeat(10) + ",2".repeat(6) }

test "other padded rows are accepted, and so is a commitment's price of 0" with scenarios {
  given = `
    {
      "first_month": "2027-01", "last_month": "2027-03", "fiscal_year_starts": 1,
      "caps": [{"fiscal_year": 2027, "amount": 5000}], "scenarios": [{"name": "s", "probability": 1}],
      "services": [{
        "name": "a", "hourly_rate": 0.2, "offers": [{"name": "q", "term_months": 3, "monthly": 100}],
        "commitments": [{"name": "donated", "servers": 1, "start": "2026-03", "term_months": 12, "monthly": 0}]
      }]
    }
    `
  rows = """
    scenario,service,from,to
    s,a,2027-01-01,2027-01-05{working_day(6).repeat(5)}{",".repeat(72)}
    s,a,2027-01-06,2027-01-07{",0".repeat(48)}{",".repeat(144)}
    s,a,2027-01-08,2027-01-31{working_day(6).repeat(5)}{",0".repeat(48)}{",".repeat(24)}
    s,a,2027-02-01,2027-02-14{working_day(7)}{",".repeat(168)}
    s,a,2027-02-15,2027-02-28,4{",".repeat(191)}
    s,a,2027-03-01,2027-03-31{working_day(5).repeat(7)}{working_day(9)}
    """
  expect run_planner(given, rows) == golden_plan("padded_rows")
}

test "a cap with a mistyped year is refused" with scenarios {
  year = each(27, 20_277, -2027)
  expect run_planner(web_portfolio.replace(": 2027,", ": {year},"), web_demand)
    == refusal("p.json: a cap has the fiscal_year {year}, outside the allowed years 1977 to 2077")
}

test "a commitment with a mistyped start is refused" with scenarios {
  order =
    `{"name": "old order", "servers": 3, "start": "2207-01", "term_months": 12, "monthly": 90}`
  given = web_portfolio.replace(`"offers"`, "\"commitments\": [{order}], \"offers\"")
  expect run_planner(given, web_demand) == refusal(
    "p.json: the commitment old order for web starts in 2207-01, which is in FY2207, "
      + "outside the allowed years 1977 to 2077"
  )
}

test "a commitment with no price is refused" with scenarios {
  order = `{"name": "bulk order", "servers": 100, "start": "2027-01", "term_months": 12}`
  given = web_portfolio.replace(`"offers"`, "\"commitments\": [{order}], \"offers\"")
  expect run_planner(given, web_demand)
    == refusal("p.json: the commitment bulk order for web has no price, so give upfront or monthly")
}

test "a cap may be fifty fiscal years from the period, and no more" with scenarios {
  caps = `
    {"fiscal_year": 1977, "amount": 0}, {"fiscal_year": 2027, "amount": 1300},
    {"fiscal_year": 2028, "amount": 5000}, {"fiscal_year": 2078, "amount": 0}
    `
  given = web_portfolio
    .replace(`"fiscal_year_starts": 1`, `"fiscal_year_starts": 4`)
    .replace(`{"fiscal_year": 2027, "amount": 5000}`, caps)
  too_late = "p.json: a cap has the fiscal_year 2079, outside the allowed years 1977 to 2078"
  (year, expected) = each(("2078", golden_plan("distant_caps")), ("2079", refusal(too_late)))
  expect run_planner(given.replace("2078", year), web_demand) == expected
}

test "demand for a service with a mistyped retirement is refused" with scenarios {
  given = web_portfolio.replace(`"offers"`, `"retires": "2017-12", "offers"`)
  expect run_planner(given, web_demand)
    == refusal("d.csv: line 2: web has demand in the period, but it retired in 2017-12")
}

test "a retired service with no demand in the period is still paid for" with scenarios {
  others = `
    100}]},
    {
      "name": "fax", "hourly_rate": 0.1, "retires": "2026-12",
      "commitments": [{"name": "old order", "servers": 2, "start": "2026-03", "term_months": 12, "monthly": 60}]
    },
    {"name": "mail", "hourly_rate": 0.1, "retires": "2027-01"}
    `
  rows = """
    base,fax,2026-01-01,2026-12-31,2
    base,fax,2027-01-01,2027-12-31,0
    base,mail,2027-01-01,2027-12-31,1
    """
  expect run_planner(web_portfolio.replace("100}]}", others), web_demand + rows)
    == golden_plan("retired_services")
}

test "twenty past caps don't stop the search early" with scenarios {
  caps = List.filled_by(21, at => "\{\"fiscal_year\": {2007 + at}, \"amount\": 291000}")
  var services = List<Text>(), rows = "scenario,service,from,to,servers\n"
  for (name, rate, price, servers) in [
    ("a", "0.63", 3318, 30),
    ("b", "0.47", 2465, 30),
    ("c", "0.24", 1265, 20),
    ("d", "0.59", 3108, 40),
    ("e", "0.42", 2213, 30),
    ("f", "0.91", 4794, 40),
  ] {
    offers = "\"offers\": [\{\"name\": \"1-year\", \"term_months\": 12, \"upfront\": {price}}]"
    services.push(
      "\{\"name\": \"{name}\", \"hourly_rate\": {rate}, \"retires\": \"2027-12\", {offers}}"
    )
    rows.add("base,{name},2027-01-01,2027-12-31,{servers}\n")
  }

  sample = `
    {
      "first_month": "2027-01", "last_month": "2027-12", "fiscal_year_starts": 1, "caps": [CAPS],
      "scenarios": [{"name": "base", "probability": 1}], "services": [SERVICES]
    }
    `
  given = sample.replace("CAPS", caps.join(",")).replace("SERVICES", services.join(","))
  expect run_planner(given, rows) == golden_plan("past_caps")
}

test "there is no plan if existing commitments broke a past cap" with scenarios {
  expect run_planner(example_portfolio.replace("2030", "2026"), example_demand)
    == over_cap(2026, due: "1,908.00", cap: "0.00")
}

// The cap is so large that rounding error hides the fraction that the search should split. Buying
// 1,000,000 of a, 1 of b and 2 of c would save 371,999.33.
test "a search with nothing left to split doesn't call its plan the cheapest" with scenarios {
  given = `
    {
      "first_month": "2027-01", "last_month": "2027-01", "fiscal_year_starts": 1,
      "caps": [{"fiscal_year": 2027, "amount": 744000744000.67}],
      "scenarios": [{"name": "base", "probability": 1}],
      "services": [
        {"name": "a", "hourly_rate": 10000, "offers": [{"name": "x", "term_months": 1, "upfront": 744000.0}]},
        {"name": "b", "hourly_rate": 0.001, "offers": [{"name": "x", "term_months": 1, "upfront": 0.67}]},
        {"name": "c", "hourly_rate": 1000, "offers": [{"name": "x", "term_months": 1, "upfront": 372000.0}]}
      ]
    }
    `
  rows = """
    scenario,service,from,to,servers
    base,a,2027-01-01,2027-01-31,1000000
    base,b,2027-01-01,2027-01-31,10
    base,c,2027-01-01,2027-01-31,2
    """
  expect run_planner(given, rows) == golden_plan("nothing_to_split")
}

// Runs a year of one service, which spans two fiscal years, with one budget.
fn run_with_budget(budget: Str) -> CommandResult {
  given = `
    {
      "first_month": "2027-07", "last_month": "2028-06", "fiscal_year_starts": 1,
      "caps": [{"fiscal_year": 2027, "amount": 9000}], "budgets": [BUDGET],
      "scenarios": [{"name": "steady", "probability": 0.7}, {"name": "growth", "probability": 0.3}],
      "services": [{
        "name": "portal", "hourly_rate": 0.1923, "retires": "2028-06",
        "offers": [{"name": "1-year", "term_months": 12, "monthly": 88.33}]
      }]
    }
    `
  rows = """
    scenario,service,from,to,servers
    steady,portal,2027-07-01,2028-06-30,10,10,10,10,10,10,10,10,13,13,13,13,13,13,13,13,13,13,10,10,10,10,10,10
    growth,portal,2027-07-01,2027-12-31,17
    growth,portal,2028-01-01,2028-06-30,22
    """
  run_planner(given.replace("BUDGET", budget), rows)
}

test "a printed total is enough as a budget" with scenarios {
  expect run_with_budget(`{"fiscal_year": 2027, "amount": 11244.18}`) == golden_plan("budget_met")
}

test "a budget outside the period, or for an unknown scenario, is refused" with scenarios {
  (budget, message) = each(
    (`{"fiscal_year": 2029, "amount": 20000}`, "FY2029, but that year has no month in the period"),
    (
      `{"fiscal_year": 2028, "scenario": "grwoth", "amount": 20000}`,
      "FY2028 in the scenario grwoth, but no such scenario",
    ),
  )
  expect run_with_budget(budget) == refusal("p.json: there is a budget for {message}")
}

test "a budget that the cap puts out of reach gives no plan" with scenarios {
  expect run_with_budget(`{"fiscal_year": 2028, "amount": 13000}`)
    == over_budget(2028, "growth", amount: "2,379.40")
}

test "a budget that's short by a fraction of a cent calls for another server" with scenarios {
  expect run_with_budget(`{"fiscal_year": 2027, "amount": 11244.17}`)
    == golden_plan("budget_a_cent_short")
}

test "a budget for a scenario that can't happen may make the saving negative" with scenarios {
  given = `
    {
      "first_month": "2027-10", "last_month": "2028-09", "fiscal_year_starts": 10, "caps": [],
      "budgets": [{"fiscal_year": 2028, "scenario": "emergency", "amount": 30000}],
      "scenarios": [{"name": "usual", "probability": 1}, {"name": "emergency", "probability": 0}],
      "services": [{
        "name": "claims", "hourly_rate": 0.5, "retires": "2028-09",
        "offers": [{"name": "1-year", "term_months": 12, "monthly": 200}]
      }]
    }
    `
  rows = """
    scenario,service,from,to,servers
    usual,claims,2027-10-01,2028-09-30,2
    emergency,claims,2027-10-01,2028-09-30,10
    """
  expect run_planner(given, rows) == golden_plan("stress_test")
}

test "a budget with no scenario limits those that have none of their own" with scenarios {
  given = `
    {
      "first_month": "2027-10", "last_month": "2028-09", "fiscal_year_starts": 4,
      "caps": [{"fiscal_year": 2029, "amount": 5000}],
      "budgets": [
        {"fiscal_year": 2028, "amount": 14500},
        {"fiscal_year": 2028, "scenario": "growth", "amount": 20000},
        {"fiscal_year": 2029, "scenario": "growth", "amount": 9000}
      ],
      "scenarios": [{"name": "steady", "probability": 0.75}, {"name": "growth", "probability": 0.25}],
      "services": [
        {
          "name": "portal", "hourly_rate": 0.192, "retires": "2028-09",
          "offers": [
            {"name": "monthly", "term_months": 12, "monthly": 88.33},
            {"name": "prepaid", "term_months": 12, "upfront": 940}
          ],
          "commitments": [{"name": "old order", "servers": 3, "start": "2026-01", "term_months": 24, "monthly": 79.5}]
        },
        {
          "name": "archive", "hourly_rate": 0.34, "retires": "2028-03",
          "offers": [
            {"name": "6-month", "term_months": 6, "upfront": 1000},
            {"name": "1-year", "term_months": 12, "monthly": 50}
          ]
        }
      ]
    }
    `
  rows = """
    scenario,service,from,to,servers
    steady,portal,2027-10-01,2028-09-30,10,10,10,10,10,10,10,10,14,14,14,14,14,14,14,14,14,14,10,10,10,10,10,10
    growth,portal,2027-10-01,2028-09-30,15,15,15,15,15,15,15,15,20,20,20,20,20,20,20,20,20,20,15,15,15,15,15,15
    steady,archive,2027-10-01,2028-09-30,3
    growth,archive,2027-10-01,2028-09-30,5
    """
  expect run_planner(given, rows) == golden_plan("shared_budget")
}

// One budget needs at least 4.44 servers, and the other allows at most 4.79.
test "no plan fits budgets that only a fraction of a server would" with scenarios {
  given = `
    {
      "first_month": "2027-01", "last_month": "2027-12", "fiscal_year_starts": 1, "caps": [],
      "budgets": [
        {"fiscal_year": 2027, "scenario": "low", "amount": 11500},
        {"fiscal_year": 2027, "scenario": "high", "amount": 35000}
      ],
      "scenarios": [{"name": "low", "probability": 0.5}, {"name": "high", "probability": 0.5}],
      "services": [{
        "name": "web", "hourly_rate": 0.5, "retires": "2027-12",
        "offers": [{"name": "1-year", "term_months": 12, "monthly": 200}]
      }]
    }
    `
  rows = """
    scenario,service,from,to,servers
    low,web,2027-01-01,2027-12-31,2
    high,web,2027-01-01,2027-12-31,10
    """
  expect run_planner(given, rows) == over_budget(2027, "high", amount: "4,840.00")
}

// The busy scenario spends the most until servers are bought for it, and then the spiky one does.
test "every scenario's budget counts, and not just that of the dearest" with scenarios {
  given = `
    {
      "first_month": "2027-01", "last_month": "2027-01", "fiscal_year_starts": 1, "caps": [],
      "budgets": [{"fiscal_year": 2027, "amount": 1290}],
      "scenarios": [
        {"name": "quiet", "probability": 0.8}, {"name": "busy", "probability": 0.2},
        {"name": "spiky", "probability": 0}
      ],
      "services": [{"name": "a", "hourly_rate": 0.2, "offers": [{"name": "m", "term_months": 1, "monthly": 100}]}]
    }
    `
  rows = """
    scenario,service,from,to
    quiet,a,2027-01-01,2027-01-31,2
    busy,a,2027-01-01,2027-01-31,10
    spiky,a,2027-01-01,2027-01-31,0,0,0,0,0,0,0,0,0,0,0,0,0,0,0,0,0,0,0,0,40,40,40,40
    """
  expect run_planner(given, rows) == over_budget(2027, "busy", amount: "100.40")
}

test "a search that stopped early says so, and rounds up what's overspent" {
  overruns = [2027, 2028].map(year => Overrun { year, scenario: "base", amount: 1 })
  expect explain_budgets(OverBudget { is_certain: false, overruns }) == [
    "the search stopped early without a plan within the budgets",
    "the plan without budgets overspends in FY2027, base, by 0.01",
    "the plan without budgets overspends in FY2028, base, by 0.01",
  ]
}

const renewing_portfolio = `
  {
    "first_month": "2027-08", "last_month": "2028-01", "fiscal_year_starts": 10, "caps": [],
    "scenarios": [{"name": "base", "probability": 1}],
    "services": [{
      "name": "portal", "hourly_rate": 0.2,
      "offers": [{"name": "half-year", "term_months": 6, "monthly": 90}],
      "commitments": [{
        "name": "support deal", "servers": 3, "start": "2027-06", "term_months": 3,
        "upfront": 60.01, "monthly": 80, "renews": true
      }]
    }]
  }
  `
const renewing_demand = "scenario,service,from,to,servers\nbase,portal,2027-08-01,2028-01-31,5\n"

test "servers that renew aren't bought again" with scenarios {
  expect run_planner(renewing_portfolio, renewing_demand) == golden_plan("renewals")
}

test "renewals are listed by start, between the existing contracts and the new" with scenarios {
  given = `
    {
      "first_month": "2027-09", "last_month": "2027-11", "fiscal_year_starts": 10, "caps": [],
      "scenarios": [{"name": "base", "probability": 1}],
      "services": [
        {
          "name": "portal", "hourly_rate": 0.2,
          "offers": [{"name": "quarter", "term_months": 3, "upfront": 300}],
          "commitments": [
            {"name": "yearly", "servers": 2, "start": "2026-09", "term_months": 12, "monthly": 70, "renews": true},
            {"name": "ends last", "servers": 1, "start": "2027-06", "term_months": 6, "monthly": 75, "renews": true}
          ]
        },
        {
          "name": "mail", "hourly_rate": 0.1,
          "commitments": [
            {"name": "monthly", "servers": 1, "start": "2027-08", "term_months": 1, "monthly": 50, "renews": true},
            {"name": "signed", "servers": 1, "start": "2027-09", "term_months": 2, "upfront": 99.99, "renews": true}
          ]
        }
      ]
    }
    `
  rows = """
    scenario,service,from,to,servers
    base,portal,2027-09-01,2027-11-30,4
    base,mail,2027-09-01,2027-11-30,3
    """
  expect run_planner(given, rows) == golden_plan("renewals_in_order")
}

test "renewals leave less of a cap for purchases, or exceed it" with scenarios {
  (amount, expected) = each(
    ("3960.12", golden_plan("renewals_under_a_cap")),
    ("1740.03", over_cap(2028, due: "3,600.12", cap: "1,740.03")),
  )
  caps = "\"caps\": [\{\"fiscal_year\": 2028, \"amount\": {amount}}]"
  expect run_planner(renewing_portfolio.replace(`"caps": []`, caps), renewing_demand) == expected
}

test "the report mentions renewals only if one starts in the period's fiscal years" with scenarios {
  given = `
    {
      "first_month": "2027-08", "last_month": "2027-10", "fiscal_year_starts": 10, "caps": [],
      "scenarios": [{"name": "base", "probability": 1}],
      "services": [{
        "name": "portal", "hourly_rate": 0.2,
        "commitments": [
          {"name": "ends last", "servers": 2, "start": "2026-11", "term_months": 12, "monthly": 70, "renews": true},
          {"name": "lapses", "servers": 1, "start": "2026-09", "term_months": 12, "monthly": 75, "renews": false},
          {"name": "long gone", "servers": 1, "start": "2025-01", "term_months": 3, "monthly": 75, "renews": false}
        ]
      }]
    }
    `
  rows = "scenario,service,from,to,servers\nbase,portal,2027-08-01,2027-10-31,3"
  (term, name) = each((12, "lapsing"), (23, "no_renewal"))
  expect run_planner(given.replace(`12, "monthly": 70`, "{term}, \"monthly\": 70"), rows)
    == golden_plan(name)
}

test "a cap leaves room for a renewal that starts in its year, after the period" with scenarios {
  given = `
    {
      "first_month": "2027-01", "last_month": "2027-12", "fiscal_year_starts": 4,
      "caps": [
        {"fiscal_year": 2027, "amount": 5000}, {"fiscal_year": 2028, "amount": 5000},
        {"fiscal_year": 2029, "amount": 5000}
      ],
      "scenarios": [{"name": "s", "probability": 1}],
      "services": [{
        "name": "a", "hourly_rate": 0.2, "offers": [{"name": "y", "term_months": 12, "monthly": 80}],
        "commitments": [
          {"name": "deal", "servers": 2, "start": "2027-01", "term_months": 12, "upfront": 960, "renews": true}
        ]
      }]
    }
    `
  expect run_planner(given, "scenario,service,from,to\ns,a,2027-01-01,2027-12-31,120")
    == golden_plan("renewal_after_the_period")
}

test "there is no plan if a renewal breaks a cap after the period" with scenarios {
  given = example_portfolio.replace("79.50", `79.50, "renews": true`)
  expect run_planner(given, example_demand) == over_cap(2030, due: "1,908.00", cap: "0.00")
}

test "a renewal's upfront price counts toward a budget" with scenarios {
  given = `
    {
      "first_month": "2027-10", "last_month": "2028-03", "fiscal_year_starts": 10, "caps": [],
      "budgets": [{"fiscal_year": 2028, "amount": 2878.39}],
      "scenarios": [{"name": "base", "probability": 1}],
      "services": [{
        "name": "portal", "hourly_rate": 0.2,
        "commitments": [
          {"name": "prepaid", "servers": 2, "start": "2027-01", "term_months": 12, "upfront": 1000, "renews": true}
        ]
      }]
    }
    `
  expect run_planner(given, "scenario,service,from,to,servers\nbase,portal,2027-10-01,2028-03-31,3")
    == over_budget(2028, "base", amount: "0.01")
}

test "a renewing commitment that isn't in its current term is refused" with scenarios {
  given = renewing_portfolio
    .replace("support deal", "stale order")
    .replace(`"2027-06", "term_months": 3`, `"2026-07", "term_months": 12`)
  expect run_planner(given, renewing_demand) == refusal(
    "p.json: the commitment stale order for portal would renew in 2027-07, before first_month, "
      + "so give its current term"
  )
}

test "a renews that isn't true or false is refused" with scenarios {
  outcome = run_planner(renewing_portfolio.replace("true", `"yes"`), renewing_demand)
  expect outcome.exit_code == 2 and outcome.stdout.is_empty()
  expect outcome.stderr.contains("services[0].commitments[0].renews")
}

test "a renewal that would outlast its service is neither counted nor paid for" with scenarios {
  given = renewing_portfolio.replace(`"offers"`, `"retires": "2028-01", "offers"`)
  rows = printed_rows(run_planner(given, renewing_demand))
  expect rows.filter(row => row.contains(" renewal ")) == [
    "FY2027 2027-09 portal support deal renewal 420.03",
    "FY2028 2027-09 portal support deal renewal 480.00",
  ]

  // Its servers are rented instead.
  expect rows.has("portal 2027-12 2 0 0.00% 2,232 446.40")
}

test "the report says not to renew past retirement" with scenarios {
  given = `
    {
      "first_month": "2027-01", "last_month": "2027-12", "fiscal_year_starts": 1,
      "caps": [{"fiscal_year": 2027, "amount": 5000}], "scenarios": [{"name": "s", "probability": 1}],
      "services": [{
        "name": "a", "hourly_rate": 0.2, "retires": "2028-05",
        "offers": [{"name": "y", "term_months": 12, "monthly": 80}],
        "commitments": [
          {"name": "deal", "servers": 5, "start": "2026-07", "term_months": 12, "monthly": 80, "renews": true}
        ]
      }]
    }
    `
  expect run_planner(given, "scenario,service,from,to\ns,a,2027-01-01,2027-12-31,120")
    == golden_plan("do_not_renew")
}

test "renewals that retirement stops follow the others, even if they start after it"
    with scenarios {
  given = `
    {
      "first_month": "2027-11", "last_month": "2027-12", "fiscal_year_starts": 4, "caps": [],
      "budgets": [{"fiscal_year": 2028, "amount": 9000}], "scenarios": [{"name": "s", "probability": 1}],
      "services": [
        {
          "name": "web", "hourly_rate": 0.2, "retires": "2028-02",
          "commitments": [
            {"name": "quarterly", "servers": 2, "start": "2027-09", "term_months": 3, "upfront": 10.01, "monthly": 80, "renews": true},
            {"name": "year end", "servers": 1, "start": "2027-04", "term_months": 12, "monthly": 70, "renews": true}
          ]
        },
        {
          "name": "mail", "hourly_rate": 0.2, "retires": "2027-11",
          "commitments": [
            {"name": "half year", "servers": 1, "start": "2027-05", "term_months": 6, "monthly": 60, "renews": true},
            {"name": "signed", "servers": 1, "start": "2027-03", "term_months": 12, "monthly": 50, "renews": true}
          ]
        },
        {
          "name": "files", "hourly_rate": 0.2,
          "commitments": [
            {"name": "march", "servers": 1, "start": "2027-03", "term_months": 12, "upfront": 900, "renews": true},
            {"name": "april", "servers": 1, "start": "2027-04", "term_months": 12, "upfront": 900, "renews": true}
          ]
        }
      ]
    }
    `
  rows = ["web", "mail", "files"].map(service => "s,{service},2027-11-01,2027-12-31,3\n")
  expect run_planner(given, "scenario,service,from,to\n" + rows.join(""))
    == golden_plan("do_not_renew_in_order")
}
