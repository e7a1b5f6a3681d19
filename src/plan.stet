// Makes the plan, and gathers all that the report says about it.
part proofs/plan

import ./contracts { Contract, billed_between, price, servers_in }
import ./costs {
  bought_for, hours_rented, keeps_budgets, plan_cost, scenario_rental, servers_bought,
  service_rental,
}
import ./demand { Demand }
import ./ledger { Entry, Ledger, OverCap, billed_in, is_within_caps }
import ./market {
  Limit, Market, Mix, Option, are_allowed, costs_agree, due_on, has_payments_for, is_listed_by,
  is_meter_for, is_option_for, metered, mix_cost, over_mix, paid, servers_added, serves, spent,
}
import ./money { Cost, cent }
import ./months { FiscalCalendar }
import ./portfolio { Budget, Portfolio, given_entries }
import ./problem {
  Problem, cost_in, costs_match, empty_mixes, has_markets_for, has_rooms_for, is_affordable,
  is_room_for, total_cost, total_paid, total_spent,
}
import ./relaxation { Rivals }
import ./search { are_mixes_for, is_impossible, is_mix_for, is_never_beaten }
import ./shortlist { Shortlist, ShortlistSizes }
import ./spending { Overrun, Spending }
import ./usage { Usage }

// Each cost is for new contracts and expected rental, and leaves out the existing commitments and
// their renewals.
pub data Plan {
  ledger: Ledger,
  stopped_renewals: List<Entry>,  // These would run past retirement, and aren't in the ledger.
  spending: List<Spending>,
  usage: List<Usage>,
  cost: Cost,
  unrounded_cost: Cost,
  cost_without_purchases: Cost,
  is_cheapest: Bool,  // The search ruled out every other whole-server plan.
}

// `is_certain` says that the search ruled out every plan. `overruns` are those of the plan that
// would be made without budgets.
pub data OverBudget { is_certain: Bool, overruns: List<Overrun> }

// Fails if the existing commitments and renewals already exceed a cap, or it finds no plan within
// the budgets. It can't read a clock or a random number, so the same input always gives the same
// plan.
pub fn make(
  portfolio: Portfolio,
  demands: [Demand],
  max_effort: Int = search.usual_effort,
  sizes: ShortlistSizes = ShortlistSizes {},
) -> Plan uses nothing {
  proved require demand.covers(portfolio, demands)
  claim (fails OverCap { .. })
    == not is_within_caps(portfolio.fiscal, portfolio.existing_and_renewals())
  claim if succeeds { identical(result.ledger.fiscal, portfolio.fiscal) }
  claim if succeeds { given_in(result.ledger) == portfolio.existing_and_renewals() }
  claim if succeeds { are_allowed(portfolio, new_in(result.ledger)) }
  claim if succeeds {
    result.cost == plan_cost(portfolio, demands, new_in(result.ledger))
  }

  claim if succeeds {
    result.cost_without_purchases == plan_cost(portfolio, demands, [])
  }

  // No plan overspends, and none is missed when it's certain that none fits.
  claim if succeeds {
    keeps_budgets(portfolio, demands, portfolio.budgets, new_in(result.ledger))
  }

  claim if fails OverBudget { is_certain: true, .. } {
    has_no_plan(portfolio, demands, portfolio.budgets)
  }

  // If buying nothing keeps the caps and budgets, there is a plan, and it costs no more.
  claim if are_legal(portfolio, demands, portfolio.budgets, []) {
    succeeds and result.cost <= result.cost_without_purchases
  }

  // No plan could save more than the gap.
  claim if succeeds {
    is_floor(portfolio, demands, portfolio.budgets, result.unrounded_cost)
  }

  // No plan saves a cent on one that's called the cheapest.
  claim if succeeds and result.is_cheapest {
    is_floor(portfolio, demands, portfolio.budgets, result.cost - cent + 1)
  }

  problem = Problem.new(portfolio, demands)
  var found = choose(problem, portfolio, demands, [], max_effort) catch _ {
    panic("buying nothing is within the caps")
  }

  if not portfolio.budgets.is_empty() {
    found = within_budgets(portfolio, demands, found, max_effort, sizes)
  }

  proof costs_match(problem, portfolio, demands, [])
  ledger = ledger_for(portfolio, found.purchases)
  Plan {
    ledger,
    stopped_renewals: portfolio.stopped_renewals(),
    spending: spending.rows(portfolio, demands, found.purchases),
    usage: usage.rows(portfolio, problem.markets, found.mixes),
    cost: found.cost,
    unrounded_cost: found.unrounded_cost,
    cost_without_purchases: problem.cost(problem.no_purchases()),
    is_cheapest: found.is_cheapest,
  }
}

// What a search found, with its mixes also listed as purchases.
data Choice {
  mixes: List<Mix>,
  purchases: List<Entry>,
  cost: Cost,
  unrounded_cost: Cost,
  is_cheapest: Bool,
}

// Its figures are true of the plans that keep these budgets.
spec fn figures_hold(
  choice: Choice,
  portfolio: Portfolio,
  demands: [Demand],
  budgets: [Budget],
) -> Bool {
  are_allowed(portfolio, choice.purchases)
    and choice.cost == plan_cost(portfolio, demands, choice.purchases)
    and is_floor(portfolio, demands, budgets, choice.unrounded_cost)
    and if choice.is_cheapest {
      is_floor(portfolio, demands, budgets, choice.cost - cent + 1)
    }
}

fn choose(
  problem: Problem,
  portfolio: Portfolio,
  demands: [Demand],
  budgets: [Budget],
  max_effort: Int,
) -> Choice {
  proved require is_problem_for(problem, portfolio, demands, budgets)
  claim if succeeds { figures_hold(result, portfolio, demands, budgets) }
  claim if fails search.NoPlan { is_certain: true } { has_no_plan(portfolio, demands, budgets) }
  claim if are_legal(portfolio, demands, budgets, []) {
    succeeds and result.cost <= plan_cost(portfolio, demands, [])
  }

  proof if is_impossible(problem) { no_purchases_fit(problem, portfolio, demands, budgets) }
  proof if are_legal(portfolio, demands, budgets, []) {
    legal_mixes_fit(problem, portfolio, demands, budgets, [])
  }

  prove mixes_for(problem.markets, []) == empty_mixes(problem.markets)
  search.Outcome { mixes, cost, unrounded_cost, is_cheapest, .. } =
    search.best_plan(problem, max_effort)

  purchases = problem.purchases(mixes)
  proof costs_match(problem, portfolio, demands, purchases)
  proof no_purchases_beat(problem, portfolio, demands, budgets, unrounded_cost)
  proof if is_cheapest {
    no_purchases_beat(problem, portfolio, demands, budgets, cost - cent + 1)
  }

  Choice { mixes, purchases, cost, unrounded_cost, is_cheapest }
}

// `usual` is the choice without budgets. Its purchases stand if they keep them all.
fn within_budgets(
  portfolio: Portfolio,
  demands: [Demand],
  take usual: Choice,
  max_effort: Int,
  sizes: ShortlistSizes,
) -> Choice {
  proved require demand.covers(portfolio, demands)
  proved require figures_hold(usual, portfolio, demands, [])
  claim (fails OverCap { .. })
    == not is_within_caps(portfolio.fiscal, portfolio.existing_and_renewals())
  claim if succeeds { figures_hold(result, portfolio, demands, portfolio.budgets) }
  claim if succeeds {
    keeps_budgets(portfolio, demands, portfolio.budgets, result.purchases)
  }

  claim if fails OverBudget { is_certain: true, .. } {
    has_no_plan(portfolio, demands, portfolio.budgets)
  }

  claim if are_legal(portfolio, demands, portfolio.budgets, []) {
    succeeds and result.cost <= max((old usual).cost, plan_cost(portfolio, demands, []))
  }

  claim if keeps_budgets(portfolio, demands, portfolio.budgets, (old usual).purchases) {
    (fails OverCap { .. }) or (succeeds and result.purchases == (old usual).purchases)
  }

  shortlist = Shortlist.new(portfolio, demands, usual.purchases, sizes)
  overruns = spending.overruns(portfolio, demands, usual.purchases)
  if overruns.is_empty() {
    return with_floor_for(portfolio, demands, shortlist.budgets(portfolio), usual)
  }

  choose_with_shortlist(portfolio, demands, shortlist, max_effort) catch search.NoPlan(e) {
    fail OverBudget { is_certain: e.is_certain, overruns }
  }
}

// Budgets that the usual choice keeps may still rule out the fractions that were cheapest, which
// narrows its gap.
fn with_floor_for(
  portfolio: Portfolio,
  demands: [Demand],
  budgets: [Budget],
  take usual: Choice,
) -> Choice {
  proved require demand.covers(portfolio, demands)
  proved require figures_hold(usual, portfolio, demands, [])
  claim succeeds == is_within_caps(portfolio.fiscal, portfolio.existing_and_renewals())
  claim if succeeds { figures_hold(result, portfolio, demands, budgets) }
  claim if succeeds {
    result.purchases == (old usual).purchases and result.cost == (old usual).cost
  }

  problem = Problem.new(portfolio, demands, budgets)
  root = search.unrounded(problem) else panic("the usual choice fits")
  proof no_purchases_beat(problem, portfolio, demands, budgets, root.floor)
  unrounded_cost = max(root.floor, usual.unrounded_cost)
  is_cheapest = usual.is_cheapest or usual.cost < unrounded_cost + cent
  Choice { ..usual, unrounded_cost, is_cheapest }
}

// Searches with the listed budgets, and again with more of them until its choice keeps them all.
fn choose_with_shortlist(
  portfolio: Portfolio,
  demands: [Demand],
  take shortlist: Shortlist,
  max_effort: Int,
) -> Choice {
  proved require demand.covers(portfolio, demands)
  claim (fails OverCap { .. })
    == not is_within_caps(portfolio.fiscal, portfolio.existing_and_renewals())
  claim if succeeds { figures_hold(result, portfolio, demands, portfolio.budgets) }
  claim if succeeds {
    keeps_budgets(portfolio, demands, portfolio.budgets, result.purchases)
  }

  claim if fails search.NoPlan { is_certain: true } {
    has_no_plan(portfolio, demands, portfolio.budgets)
  }

  claim if are_legal(portfolio, demands, portfolio.budgets, []) {
    succeeds and result.cost <= plan_cost(portfolio, demands, [])
  }

  loop {
    budgets = shortlist.budgets(portfolio)
    problem = Problem.new(portfolio, demands, budgets)
    found = choose(problem, portfolio, demands, budgets, max_effort)
    if spending.overruns(portfolio, demands, found.purchases).is_empty() { return found }
    if shortlist.is_complete() { panic("the optimizer broke a budget") }
    shortlist.grow(portfolio, demands, found.purchases)
  }
}

spec fn are_legal(
  portfolio: Portfolio,
  demands: [Demand],
  budgets: [Budget],
  purchases: [Entry],
) -> Bool {
  are_allowed(portfolio, purchases)
    and is_within_caps(portfolio.fiscal, given_entries(portfolio) + purchases)
    and keeps_budgets(portfolio, demands, budgets, purchases)
}

spec fn is_floor(portfolio: Portfolio, demands: [Demand], budgets: [Budget], floor: Int) -> Bool {
  every others: List<Entry> {
    if are_legal(portfolio, demands, budgets, others) {
      floor <= plan_cost(portfolio, demands, others)
    }
  }
}

spec fn has_no_plan(portfolio: Portfolio, demands: [Demand], budgets: [Budget]) -> Bool {
  every others: List<Entry> { not are_legal(portfolio, demands, budgets, others) }
}

spec fn new_in(ledger: Ledger) -> [Entry] { ledger.entries.filter(entry => entry.status is :new) }

spec fn given_in(ledger: Ledger) -> [Entry] {
  ledger.entries.filter(entry => entry.status is not :new)
}

fn ledger_for(portfolio: Portfolio, purchases: [Entry]) -> Ledger {
  proved require every entry in purchases { entry.status is :new }
  claim identical(result.fiscal, portfolio.fiscal)
  claim identical(given_in(result), portfolio.existing_and_renewals())
  claim identical(new_in(result), purchases)

  // These steps aren't strictly needed, but the search is slow without them.
  proof filter_none(portfolio.existing_and_renewals(), entry => entry.status is :new)
  proof filter_all(purchases, entry => entry.status is :new)

  entries = portfolio.existing_and_renewals() + purchases
  Ledger.new(portfolio.fiscal, entries) catch _ { panic("the optimizer broke a cap") }
}
