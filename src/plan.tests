// Checks whole plans against the slow model.
import ./hours { ExpectedHours }
import ./model { due_in, expected_cost, is_legal, over_hours, purchases_in }
import ./reference { in_cents }
import ./worlds { World }
import ./report

// The model counts hours at their percentages.
const hundredth_hour = ExpectedHours(10_000)

fn cheapest_by_trying_all(world: World) -> Cost {
  costs_of_legal_plans(world).min() else panic("buying nothing is legal")
}

fn costs_of_legal_plans(world: World) -> List<Cost> {
  choices = model.choices(world)
  var costs = List<Cost>()
  for counts in worlds.every_mix(choices.size) {
    var purchases = copy choices
    for at, servers in counts { purchases[at].holding.servers = servers }
    purchases.retain(purchase => purchase.holding.servers > 0)
    if is_legal(world, purchases) { costs.push(expected_cost(world, purchases)) }
  }

  costs
}

test "a plan is legal, and its figures match the model's" (seed: u32) {
  world = if each(false, true) { worlds.generate_long(seed) } else { worlds.generate(seed) }
  plan = world.plan(max_effort: 1_000_000)
  purchases = purchases_in(world, plan)
  expect is_legal(world, purchases)
  for year in worlds.years {
    expect plan.ledger.due_in(year) == due_in(world, purchases, year)
  }

  expect plan.cost == expected_cost(world, purchases)
  expect plan.cost_without_purchases == expected_cost(world, [])
  expect plan.cost <= plan.cost_without_purchases
  idle = over_hours(world, purchases, (_, needed, have) => max(have - needed, 0))
  expect plan.usage.sum(month => month.idle) == hundredth_hour * idle
  available = over_hours(world, purchases, (_, _, have) => have)
  expect plan.usage.sum(month => month.available) == hundredth_hour * available
}

test "no legal plan beats the unrounded optimum, or saves a cent on the one that's found" {
  seed = u32(each(0..400))
  world = if each(false, true) { worlds.generate_near_caps(seed) } else { worlds.generate(seed) }
  plan = world.plan()
  cheapest = cheapest_by_trying_all(world)
  expect plan.unrounded_cost <= cheapest
  expect plan.is_cheapest and cheapest <= plan.cost < cheapest + money.cent
}

test "over several years, the unrounded optimum is that of a plain linear program" (seed: u32) {
  world = worlds.generate_long(seed)
  unrounded = in_cents(world.plan(max_effort: 0).unrounded_cost)
  expect (unrounded - reference.unrounded_cents(world)).abs() < 0.001
}

test "over several years, a plan that's called the cheapest is, to the cent" {
  var checked = 0
  for seed in 0..100 {
    world = worlds.generate_long(u32(seed))
    plan = world.plan(max_effort: 200_000)
    if not plan.is_cheapest { continue }
    expect not reference.has_whole_plan_below(world, in_cents(plan.cost) - 1.0)
    checked += 1
  }

  expect checked >= 50
}

test "the reference agrees with trying every plan" {
  world = worlds.generate(u32(each(0..100)))
  cheapest = in_cents(cheapest_by_trying_all(world))
  expect reference.has_whole_plan_below(world, cheapest + 0.001)
  expect not reference.has_whole_plan_below(world, cheapest - 0.001)
}

test "without caps, rounding loses nothing" (seed: u32) {
  world = if each(false, true) { worlds.generate_long(seed) } else { worlds.generate(seed) }
  plan = World { ..world, caps: Map() }.plan()
  expect plan.cost == plan.unrounded_cost
}

test "amounts of any size give a legal plan" (seed: u32) {
  world = worlds.generate_extreme(seed)
  plan = world.plan(max_effort: 300_000)
  expect is_legal(world, purchases_in(world, plan))
  expect report.text(plan) succeeds
}

test "the largest amounts over the longest period give a legal plan" {
  world = worlds.generate_largest(u32(each(0..60)))
  plan = world.plan(max_effort: 300_000)
  expect is_legal(world, purchases_in(world, plan))
  expect report.text(plan) succeeds
}

// How many worlds had each kind of answer, so that a test can see that it tried enough of them.
data Answers {
  refused: Int = 0,
  changed_by_budgets: Int = 0,
  dearer_than_nothing: Int = 0,
  renewed: Int = 0,
}

// Makes `count` small worlds, and passes each through `vary`. Its plan has to be the cheapest of
// all, and no plan may fit just if none does.
fn compare_with_every_plan(
  count: u32,
  sizes: ShortlistSizes,
  vary: fn(World, u32) -> World,
) -> Answers {
  var answers = Answers {}
  for seed in 0..count {
    usual = if seed % 3 == 0 { worlds.generate_near_caps(seed) } else { worlds.generate(seed) }
    world = vary(usual, seed)
    cheapest = costs_of_legal_plans(world).min() else {
      expect world.plan(sizes: sizes) fails OverBudget { is_certain: true, .. }
      answers.refused += 1
      continue
    }

    plan = world.plan(sizes: sizes)
    purchases = purchases_in(world, plan)
    expect is_legal(world, purchases) and plan.cost == expected_cost(world, purchases)
    expect plan.unrounded_cost <= cheapest
    expect (in_cents(plan.unrounded_cost) - reference.unrounded_cents(world)).abs() < 0.01
    expect plan.is_cheapest and plan.cost < cheapest + money.cent
    answers.changed_by_budgets += Int(plan.cost > World { ..world, budgets: Map() }.plan().cost)
    answers.dearer_than_nothing += Int(plan.cost > plan.cost_without_purchases)
    answers.renewed += Int(plan.ledger.entries.any(entry => entry.status is :renewal))
  }

  answers
}

test "with budgets, the answer is that of trying every plan" {
  answers = compare_with_every_plan(
    600,
    ShortlistSizes {},
    (world, seed) => model.with_budgets(world, seed),
  )
  expect answers.refused >= 50 and answers.changed_by_budgets >= 20
  expect answers.dearer_than_nothing > 0
}

test "with renewals, the answer is that of trying every plan" {
  answers = compare_with_every_plan(200, ShortlistSizes {}, (usual, seed) => {
    world = worlds.with_renewals(usual, seed)
    if seed % 2 == 0 { model.with_budgets(world, seed) } else { world }
  })

  expect answers.refused >= 10 and answers.renewed >= 50
}

// The search starts with just one of each year's budgets.
const one_at_a_time = ShortlistSizes { list_all_up_to: 0, first_batch: 1 }

test "with a shortlist, the answer is that of trying every plan" {
  answers = compare_with_every_plan(400, one_at_a_time, (world, seed) => {
    model.with_budgets(worlds.with_scenarios(world, seed), seed)
  })

  expect answers.refused >= 50 and answers.changed_by_budgets >= 50
}

test "over several years, a shortlist gives the unrounded optimum for all of the budgets" (
  seed: u32,
) {
  world = model.with_budgets(worlds.with_scenarios(worlds.generate_long(seed), seed), seed)
  plan = world.plan(max_effort: 100_000, sizes: one_at_a_time) catch OverBudget(over) {
    expect over.is_certain or reference.fractions_fit(world)
    return
  }

  expect is_legal(world, purchases_in(world, plan))
  expect (in_cents(plan.unrounded_cost) - reference.unrounded_cents(world)).abs() < 0.001
}

// The search is cut short, so that searching again with the budgets would often buy something else.
test "budgets that the usual plan keeps don't change its purchases" (seed: u32) {
  var world = worlds.generate_long(seed)
  usual = purchases_in(world, world.plan(max_effort: 50_000))
  for month in 0..world.month_count {
    year = world.fiscal_year_of(month)
    for scenario in 0..2 {
      world.budgets[(year, scenario)] = model.spending(world, usual, year, scenario)
    }
  }

  plan = world.plan(max_effort: 50_000)
  expect purchases_in(world, plan) == usual
  expect (in_cents(plan.unrounded_cost) - reference.unrounded_cents(world)).abs() < 0.001
}

test "a search that's cut short doesn't say that no plan fits" {
  var stopped = 0
  for seed in u32(0)..100 {
    world = model.with_budgets(worlds.generate_long(seed), seed)
    _ = world.plan(max_effort: 0) catch OverBudget(over) {
      expect over.is_certain == not reference.fractions_fit(world)
      stopped += Int(not over.is_certain)
      continue
    }
  }

  expect stopped > 0
}

// Halves the first scenario's demand, and sets budgets that a plan for the less likely one keeps.
fn with_budgets_for_one_side(take world: World, spare_percent: Int) -> World {
  for edit site in world.sites {
    site.demand[0] = site.demand[0].map(day => day.map(servers => servers / 2))
  }

  one_sided = World { ..world, percents: if world.percents[0] < 50 { [100, 0] } else { [0, 100] } }
  purchases = purchases_in(world, one_sided.plan(max_effort: 0))
  for month in 0..world.month_count {
    year = world.fiscal_year_of(month)
    for scenario in 0..2 {
      if world.budgets.has((year, scenario)) { continue }
      spent = model.spending(world, purchases, year, scenario)
      amount = spent + (spent * spare_percent).ceil_div(100)
      if amount <= 10.pow(14) { world.budgets[(year, scenario)] = amount }
    }
  }

  world
}

test "amounts of any size give a plan within budgets that have 1% to spare" {
  // The last few once gave no plan.
  seed = u32(each(List.filled_by(150, at => at) + [301, 334, 666, 849, 1002, 1138, 1312]))
  world = with_budgets_for_one_side(worlds.generate_extreme(seed), spare_percent: 1)
  sizes = each(ShortlistSizes {}, one_at_a_time)

  // A search uses all of its effort, so only the few that need more are given it.
  plan = world.plan(300_000, sizes) catch OverBudget { is_certain: false, .. } {
    world.plan(20_000_000, sizes)
  }

  expect is_legal(world, purchases_in(world, plan))
  expect report.text(plan) succeeds
}

test "with amounts of any size, budgets that one plan just keeps aren't said to fit none" (
  seed: u32,
) {
  world = with_budgets_for_one_side(worlds.generate_extreme(seed), spare_percent: 0)
  plan = world.plan(max_effort: 300_000) catch OverBudget { is_certain: false, .. } { return }
  expect is_legal(world, purchases_in(world, plan))
  expect plan.unrounded_cost <= plan.cost
}

test "with amounts of any size, budgets far out of reach don't stop the program" (seed: u32) {
  var world = with_budgets_for_one_side(worlds.generate_extreme(seed), spare_percent: 0)
  divisor = each(2, 1_000_000, Int.max_value())
  for key in world.budgets.keys() { world.budgets[key] /= divisor }
  plan = world.plan(max_effort: 300_000) catch OverBudget(_) { return }
  expect is_legal(world, purchases_in(world, plan))
}

test "with no plan, each budget that the usual plan breaks is listed, in order" (seed: u32) {
  world = model.with_budgets(worlds.generate_long(seed), seed)
  usual = purchases_in(world, World { ..world, budgets: Map() }.plan(max_effort: 0))
  var overruns = List<Overrun>()
  for (year, scenario), amount in world.budgets {
    cents = model.spending(world, usual, year, scenario) - amount
    if cents > 0 {
      overruns.push(Overrun { year, scenario: "{scenario}", amount: cents * cent })
    }
  }

  _ = world.plan(max_effort: 0) catch OverBudget(over) {
    expect over.overruns == overruns and not overruns.is_empty()
    return
  }
}

test "commitments and renewals may use up a cap, but not exceed it by a cent" (seed: u32) {
  usual = worlds.with_renewals(worlds.generate_long(seed), seed)
  for year in worlds.years {
    due = usual.already_due(year)
    if due == 0 { continue }
    var world = World { ..usual, caps: Map.of_pairs([(year, due)]) }
    expect world.plan(max_effort: 0).ledger.due_in(year) == due
    world.caps[year] -= 1
    expect world.plan(max_effort: 0) fails OverCap { year, due, cap: due - 1 }
  }
}

test "a longer period finds no more renewals to pay for in this period's fiscal years" (seed: u32) {
  longer = worlds.with_renewals(worlds.generate_long(seed), seed)
  world = World { ..longer, month_count: each(1..=13) }
  ledgers = [world, longer].map(each => {
    given = portfolio.read(each.json())
    Ledger.new(given.fiscal, given.existing_and_renewals())
  })

  for month in 0..world.month_count {
    year = world.fiscal_year_of(month)
    expect ledgers[0].due_in(year) == ledgers[1].due_in(year)
  }
}
