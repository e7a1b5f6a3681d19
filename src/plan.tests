// Checks whole plans against the slow model.
import ./model { due_in, expected_cost, is_legal, over_hours, purchases_in }
import ./reference { in_cents }
import ./worlds { World }
import ./report

fn cheapest_by_trying_all(world: World) -> Cost {
  choices = model.choices(world)
  var best = expected_cost(world, [])
  for counts in worlds.every_mix(choices.size) {
    var purchases = copy choices
    for at, servers in counts { purchases[at].holding.servers = servers }
    purchases.retain(purchase => purchase.holding.servers > 0)
    if is_legal(world, purchases) { best = min(best, expected_cost(world, purchases)) }
  }

  best
}

test "a plan is legal, and its figures match the model's" (seed: u32) {
  world = if each(false, true) { worlds.generate_long(seed) } else { worlds.generate(seed) }
  plan = world.plan(max_effort: 1_000_000)
  purchases = purchases_in(world, plan)
  expect is_legal(world, purchases)
  for year in worlds.years {
    expect plan.ledger.due_in(year) == due_in(world, purchases, year)
  }

  expect plan.cost == expected_cost(world, purchases)
  expect plan.cost_without_purchases == expected_cost(world, [])
  expect plan.cost <= plan.cost_without_purchases
  idle = over_hours(world, purchases, (_, needed, have) => max(have - needed, 0))
  expect plan.usage.sum(month => month.idle) == hour / 100 * idle
  available = over_hours(world, purchases, (_, _, have) => have)
  expect plan.usage.sum(month => month.available) == hour / 100 * available
}

test "no legal plan beats the unrounded optimum, or saves a cent on the one that's found" {
  seed = u32(each(0..400))
  world = if each(false, true) { worlds.generate_near_caps(seed) } else { worlds.generate(seed) }
  plan = world.plan()
  cheapest = cheapest_by_trying_all(world)
  expect plan.unrounded_cost <= cheapest
  expect plan.is_cheapest and cheapest <= plan.cost < cheapest + money.cent
}

test "over several years, the unrounded optimum is that of a plain linear program" (seed: u32) {
  world = worlds.generate_long(seed)
  unrounded = in_cents(world.plan(max_effort: 0).unrounded_cost)
  expect (unrounded - reference.unrounded_cents(world)).abs() < 0.001
}

test "over several years, a plan that's called the cheapest is, to the cent" {
  var checked = 0
  for seed in 0..100 {
    world = worlds.generate_long(u32(seed))
    plan = world.plan(max_effort: 200_000)
    if not plan.is_cheapest { continue }
    expect not reference.has_whole_plan_below(world, in_cents(plan.cost) - 1.0)
    checked += 1
  }

  expect checked >= 50
}

test "the reference agrees with trying every plan" {
  world = worlds.generate(u32(each(0..100)))
  cheapest = in_cents(cheapest_by_trying_all(world))
  expect reference.has_whole_plan_below(world, cheapest + 0.001)
  expect not reference.has_whole_plan_below(world, cheapest - 0.001)
}

test "without caps, rounding loses nothing" (seed: u32) {
  world = if each(false, true) { worlds.generate_long(seed) } else { worlds.generate(seed) }
  plan = World { ..world, caps: Map() }.plan()
  expect plan.cost == plan.unrounded_cost
}

test "amounts of any size give a legal plan" (seed: u32) {
  world = worlds.generate_extreme(seed)
  plan = world.plan(max_effort: 300_000)
  expect is_legal(world, purchases_in(world, plan))
  expect report.text(plan) succeeds
}

test "the largest amounts over the longest period give a legal plan" {
  world = worlds.generate_largest(u32(each(0..60)))
  plan = world.plan(max_effort: 300_000)
  expect is_legal(world, purchases_in(world, plan))
  expect report.text(plan) succeeds
}
