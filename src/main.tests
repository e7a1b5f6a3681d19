// Runs the real main on a simulated machine. The tests here are about the command itself. Those in
// cases/ use the same helpers, with a file for each subject.
import server/scenarios { CommandResult, run_command, start_command }
import ./spending { Overrun }

pub const example_portfolio: Str = embed "../example/portfolio.json"
pub const example_demand: Str = embed "../example/demand.csv"
const example_plan: Str = embed "../example/plan.txt"
const golden = embed "../golden/"

// One service for 2027, which many cases vary.
pub const web_portfolio = `
  {
    "first_month": "2027-01", "last_month": "2027-12", "fiscal_year_starts": 1,
    "caps": [{"fiscal_year": 2027, "amount": 5000}],
    "scenarios": [{"name": "base", "probability": 1}],
    "services": [
      {"name": "web", "hourly_rate": 0.2, "offers": [{"name": "1-year", "term_months": 12, "monthly": 100}]}
    ]
  }
  `
pub const web_demand = "scenario,service,from,to,servers\nbase,web,2027-01-01,2027-12-31,10\n"

const both_files = "p.json d.csv"

fn with_files(portfolio_text: [u8], demand_text: [u8], scene: fn()) {
  files: [(Str, [u8])] = [("p.json", portfolio_text), ("d.csv", demand_text)]
  scenarios.run(main, autostart: false, files: files, scene)
}

pub fn run_planner(portfolio_text: [u8], demand_text: [u8]) -> CommandResult {
  var outcome = CommandResult {}
  with_files(portfolio_text, demand_text, () => { outcome = run_command(both_files) })
  outcome
}

// A run that prints the report in golden/NAME.txt.
pub fn golden_plan(name: Str) -> CommandResult {
  (_, report) =
    golden.first_where(file => file.0 == "{name}.txt") else panic("no report is named {name}")
  CommandResult { stdout: report.utf8() else panic("a report is text") }
}

pub fn refusal(message: Str) -> CommandResult {
  CommandResult { exit_code: 2, stderr: "planner: {message}\n" }
}

pub fn over_cap(year: Int, due: Str, cap: Str) -> CommandResult {
  stderr = "planner: existing commitments of {due} in FY{year} already exceed its cap of {cap}\n"
  CommandResult { exit_code: 1, stderr }
}

// No plan fits, and the one without budgets overspends by `amount` in each of the named scenarios.
pub fn over_budget(year: Int, names: [Text], amount: Str) -> CommandResult {
  overruns = names.map(name => {
    "planner: the plan without budgets overspends in FY{year}, {name}, by {amount}\n"
  })

  CommandResult { exit_code: 1, stderr: "planner: no plan fits the budgets\n" + overruns.join("") }
}

// The report's lines, with one space between their words.
pub fn printed_rows(outcome: CommandResult) -> List<Text> {
  outcome.stdout.lines().map(line => line.words().list().join(" "))
}

test "the example prints its plan" with scenarios {
  expect run_planner(example_portfolio, example_demand) == CommandResult { stdout: example_plan }
}

test "a mistake in the input names its file" with scenarios {
  with_files(example_portfolio, example_demand.replace("2028-06-30,7", "2028-06-29,7"), () => {
    expect run_command(both_files)
      == refusal("d.csv: there is no demand for archive on 2028-06-30 in the scenario growth")
    expect run_command("x d.csv") == refusal("x: no such file or folder")
    swapped = run_command("d.csv p.json")
    expect swapped.exit_code == 2 and swapped.stderr.starts_with("planner: d.csv: ")
    expect run_command("p.json").exit_code == 2
  })
}

test "a portfolio with no services has an empty plan" with scenarios {
  empty = `
    {
      "first_month": "2027-04", "last_month": "2027-04", "fiscal_year_starts": 1, "caps": [],
      "scenarios": [{"name": "s", "probability": 1}], "services": []
    }
    `
  expect run_planner(empty, "scenario,service,from,to" + each("", "\n"))
    == golden_plan("no_services")
}

test "a damaged file gets a plan or a message, and never a crash" (
  is_demand: Bool,
  position: u16,
  digit: u8,
) with scenarios {
  var files = [copy example_portfolio.bytes, copy example_demand.bytes]
  edit damaged = files[Int(is_demand)]
  damaged[Int(position) % damaged.size] = "0123456789-.,\"\n".bytes[Int(digit) % 15]
  outcome = run_planner(files[0], files[1])
  expect outcome.exit_code <= 2
  expect outcome.stdout.is_empty() == (outcome.exit_code != 0)
}

test "a reader that goes away ends the tool with 141" with scenarios {
  with_files(example_portfolio, example_demand, () => {
    process = start_command(both_files)
    process.close_output()
    expect process.wait_for_exit(1m) == 141
  })
}

test "a search that stopped early says so, and rounds up what's overspent" {
  overruns = [2027, 2028].map(year => Overrun { year, scenario: "base", amount: 1 })
  expect explain_budgets(OverBudget { is_certain: false, overruns }) == [
    "the search stopped early without a plan within the budgets",
    "the plan without budgets overspends in FY2027, base, by 0.01",
    "the plan without budgets overspends in FY2028, base, by 0.01",
  ]
}
