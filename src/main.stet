// planner PORTFOLIO DEMAND
//
// Reads the two files and prints the plan. This is the only module that does input or output.
import cli
import io
import system
import ./demand
import ./ledger { OverCap }
import ./money
import ./plan { OverBudget }
import ./portfolio
import ./report

// Finds the cheapest mix of server commitments and hourly rental within yearly caps and budgets.
data Options {
  portfolio: cli.File,  // JSON with the period, caps, budgets, scenarios, offers and commitments
  demand: cli.File,     // CSV with each scenario's hourly demand for each service
}

Options is cli.Cli { portfolio as "PORTFOLIO", demand as "DEMAND" }

// Each case holds the message for the user.
type Failure = no_plan(lines: List<Text>) | bad_input(Text) | write_failed(Text)

fn read_file(file: cli.File) -> Text {
  io.read_text(file.path()) catch e { fail Failure.bad_input(e.unquoted()) }
}

fn run(options: Options) {
  portfolio_text = read_file(options.portfolio)
  given = portfolio.read(portfolio_text) catch e {
    fail Failure.bad_input("{options.portfolio.text()}: {e.message}")
  }

  demand_text = read_file(options.demand)
  demands = demand.read(given, demand_text) catch e {
    fail Failure.bad_input("{options.demand.text()}: {e.message}")
  }

  best = plan.make(given, demands) catch e {
    fail Failure.no_plan(match e {
      OverCap(over) => [explain_cap(over)]
      OverBudget(over) => explain_budgets(over)
    })
  }

  output = report.text(best)
  io.with_stdout(printer => printer(output)) catch e {
    fail Failure.write_failed("the output is incomplete: {e.text()}")
  }
}

fn explain_cap(over: OverCap) -> Text {
  "existing commitments of {money.text(over.due)} in FY{over.year} already exceed its cap of "
    + money.text(over.cap)
}

fn explain_budgets(over: OverBudget) -> List<Text> {
  verdict: Text = if over.is_certain {
    "no plan fits the budgets"
  } else {
    "the search stopped early without a plan within the budgets"
  }

  [verdict] + over.overruns.map(overrun => {
    amount = money.text(money.cents_rounded_up(overrun.amount))
    "the plan without budgets overspends in FY{overrun.year}, {overrun.scenario}, by {amount}"
  })
}

fn report_error(exit_code: u8, lines: [Text]) -> u8 {
  for line in lines {
    _ = io.report(exit_code, "planner: {system.unquoted_line(line)}")
  }

  exit_code
}

fn main() -> u8 {
  options = cli.read<Options>("planner") catch e { return cli.report(e) }
  run(options) catch failure {
    return match failure {
      :no_plan(lines) => report_error(1, lines)
      :bad_input(message) => report_error(2, [message])
      :write_failed(message) => report_error(3, [message])
    }
  }

  0
}
