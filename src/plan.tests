// Checks whole plans against a slow model that goes through the hours and the monthly bills.
import ./demand
import ./worlds { Holding, Site, World, days_in_month }

data Purchase { site: Int, holding: Holding }

// The model's costs are in hundredths of a cent, as its probabilities are percentages.
const model_unit: Cost = 100_000_000

fn World.plan(self) -> Plan {
  given = portfolio.read(@json())
  make(given, demand.read(given, @csv()))
}

fn purchases_in(world: World, plan: Plan) -> List<Purchase> {
  plan.ledger.entries.filter(entry => entry.is_new).map(entry => {
    site = entry.service.to_int() else panic("a service is named by its position")
    deal = entry.contract.offer.name.to_int() else panic("so is an offer")
    start = entry.contract.start - 2027 * 12
    holding = Holding {
      deal: world.sites[site].deals[deal],
      start,
      servers: entry.contract.servers,
    }

    Purchase { site, holding }
  })
}

fn due_in(world: World, purchases: [Purchase], year: Int) -> Int {
  world.sites.sum(site => site.existing.sum(holding => holding.due_in(year)))
    + purchases.sum(purchase => purchase.holding.due_in(year))
}

fn is_legal(world: World, purchases: [Purchase]) -> Bool {
  for year, cap in world.caps {
    if cap is some(cents) and due_in(world, purchases, year) > cents { return false }
  }

  purchases.all(
    each => each.holding.start + each.holding.deal.term - 1 <= world.sites[each.site].retires
  )
}

fn servers_in(holding: Holding, month: Int) -> Int {
  if holding.start <= month < holding.start + holding.deal.term { holding.servers } else { 0 }
}

// Adds up `amount(site, demand, committed)` over every hour, weighted by its percentage.
fn over_hours(world: World, purchases: [Purchase], amount: fn(Site, Int, Int) -> Int) -> Int {
  var total = 0
  for at, site in world.sites {
    for month in 0..world.month_count {
      committed = site.existing.sum(holding => servers_in(holding, month))
        + purchases.sum(each => if each.site == at { servers_in(each.holding, month) } else { 0 })
      for scenario, percent in world.percents {
        for servers in site.demand[scenario][month] {
          needed = if month <= site.retires { servers } else { 0 }
          total += percent * days_in_month[month] * amount(site, needed, committed)
        }
      }
    }
  }

  total
}

fn expected_cost(world: World, purchases: [Purchase]) -> Cost {
  prices = purchases.sum(each => each.holding.due_in(0) + each.holding.due_in(1))
  rental = over_hours(world, purchases, (site, needed, have) => site.rate * max(needed - have, 0))
  model_unit * (100 * prices + rental)
}

fn cheapest_by_trying_all(world: World) -> Cost {
  var choices = List<Purchase>()
  for at, site in world.sites {
    for deal in site.deals {
      for start in 0..world.month_count {
        choices.push(Purchase { site: at, holding: Holding { deal, start, servers: 0 } })
      }
    }
  }

  var best = expected_cost(world, [])
  for counts in worlds.every_mix(choices.size) {
    var purchases = copy choices
    for at, servers in counts { purchases[at].holding.servers = servers }
    purchases.retain(purchase => purchase.holding.servers > 0)
    if is_legal(world, purchases) { best = min(best, expected_cost(world, purchases)) }
  }

  best
}

test "a plan is legal, and its figures match the model's" (seed: u32) {
  world = worlds.generate(seed)
  plan = world.plan()
  purchases = purchases_in(world, plan)
  expect is_legal(world, purchases)
  for year in 0..2 {
    expect plan.ledger.due_in(2027 + year) == due_in(world, purchases, year)
  }

  expect plan.cost == expected_cost(world, purchases)
  expect plan.cost_without_purchases == expected_cost(world, [])
  expect plan.cost <= plan.cost_without_purchases
  idle = over_hours(world, purchases, (_, needed, have) => max(have - needed, 0))
  expect plan.usage.sum(month => month.idle) == hour / 100 * idle
  available = over_hours(world, purchases, (_, _, have) => have)
  expect plan.usage.sum(month => month.available) == hour / 100 * available
}

test "no legal plan beats the unrounded optimum, or saves a cent on the one that's found" {
  world = worlds.generate(u32(each(0..400)))
  plan = world.plan()
  cheapest = cheapest_by_trying_all(world)
  expect plan.unrounded_cost <= cheapest
  expect plan.is_cheapest and cheapest <= plan.cost < cheapest + money.cent
}

test "without caps, rounding loses nothing" (seed: u32) {
  plan = World { ..worlds.generate(seed), caps: [none, none] }.plan()
  expect plan.cost == plan.unrounded_cost
}
