// A slow model of the rules, which goes through the hours and the monthly bills. It calls none of
// the planner's code.
import random
import ./money { Cost }
import ./plan { Plan }
import ./worlds { Holding, Site, World }

pub data Purchase { site: Int, holding: Holding }

// The model's costs are in hundredths of a cent, as its probabilities are percentages.
pub const unit: Cost = 100_000_000

pub fn purchases_in(world: World, plan: Plan) -> List<Purchase> {
  plan.ledger.entries.filter(entry => entry.status is :new).map(entry => {
    site = entry.service.to_int() else panic("a service is named by its position")
    deal = entry.contract.offer.name.to_int() else panic("so is an offer")
    holding = Holding {
      deal: world.sites[site].deals[deal],
      start: entry.contract.start - world.first_month,
      servers: entry.contract.servers,
    }

    Purchase { site, holding }
  })
}

pub fn price(holding: Holding) -> Int {
  holding.servers * (holding.deal.upfront + holding.deal.term * holding.deal.monthly)
}

pub fn due_in(world: World, purchases: [Purchase], year: Int) -> Int {
  world.already_due(year) + purchases.sum(purchase => world.billed(purchase.holding, year))
}

fn is_in_time(world: World, purchase: Purchase) -> Bool {
  start = purchase.holding.start
  0 <= start < world.month_count
    and start + purchase.holding.deal.term - 1 <= world.sites[purchase.site].retires
}

pub fn is_legal(world: World, purchases: [Purchase]) -> Bool {
  is_legal_without_budgets(world, purchases)
    and world.budgets.all(
      ((year, scenario), amount) => spending(world, purchases, year, scenario) <= amount
    )
}

pub fn is_legal_without_budgets(world: World, purchases: [Purchase]) -> Bool {
  world.caps.all((year, cap) => due_in(world, purchases, year) <= cap)
    and purchases.all(purchase => is_in_time(world, purchase))
}

// Every purchase of one server that's allowed, leaving the caps aside.
pub fn choices(world: World) -> List<Purchase> {
  var all = List<Purchase>()
  for site in 0..world.sites.size {
    for deal in world.sites[site].deals {
      for start in 0..world.month_count {
        all.push(Purchase { site, holding: Holding { deal, start, servers: 1 } })
      }
    }
  }

  all.filter(purchase => is_in_time(world, purchase))
}

fn servers_in(holding: Holding, month: Int) -> Int {
  if holding.start <= month < holding.start + holding.deal.term { holding.servers } else { 0 }
}

pub fn provided(purchase: Purchase, site: Int, month: Int) -> Int {
  if purchase.site == site { servers_in(purchase.holding, month) } else { 0 }
}

pub fn committed(world: World, purchases: [Purchase], site: Int, month: Int) -> Int {
  world.already_held(world.sites[site]).sum(holding => servers_in(holding, month))
    + purchases.sum(purchase => provided(purchase, site, month))
}

// Adds up `amount(demand)` over every hour of a month, weighted by its percentage.
pub fn over_month(world: World, site: Site, month: Int, amount: fn(Int) -> Int) -> Int {
  var total = 0
  for scenario, percent in world.percents {
    for servers in site.demand[scenario][month] {
      total += percent * amount(if month <= site.retires { servers } else { 0 })
    }
  }

  total * world.days_in(month)
}

// Adds up `amount(site, demand, committed)` over every hour, weighted by its percentage.
pub fn over_hours(world: World, purchases: [Purchase], amount: fn(Site, Int, Int) -> Int) -> Int {
  var total = 0
  for at, site in world.sites {
    for month in 0..world.month_count {
      have = committed(world, purchases, at, month)
      total += over_month(world, site, month, needed => amount(site, needed, have))
    }
  }

  total
}

pub fn expected_cost(world: World, purchases: [Purchase]) -> Cost {
  rental = over_hours(world, purchases, (site, needed, have) => site.rate * max(needed - have, 0))
  unit * (100 * purchases.sum(each => price(each.holding)) + rental)
}

// One scenario's rental in a fiscal year, in cents.
pub fn rental_in(world: World, purchases: [Purchase], year: Int, scenario: Int) -> Int {
  var rental = 0
  for month in world.months_in(year) {
    for at, site in world.sites {
      if month > site.retires { continue }
      have = committed(world, purchases, at, month)
      daily = site.demand[scenario][month].sum(needed => max(needed - have, 0))
      rental += daily * world.days_in(month) * site.rate
    }
  }

  rental
}

pub fn spending(world: World, purchases: [Purchase], year: Int, scenario: Int) -> Int {
  due_in(world, purchases, year) + rental_in(world, purchases, year, scenario)
}

// Random purchases within the caps. Most of them help one scenario, with no regard for the rest.
pub fn one_sided_purchases(world: World, edit rng: random.Rng) -> List<Purchase> {
  var favored = World { ..world, percents: world.percents.map(_ => 0) }
  favored.percents[1 - rng.below(2)] = 100
  all = choices(world)
  var bought = List<Purchase>()
  for _ in 0..20 {
    more = bought + [rng.choice(all) else break]
    helps = expected_cost(favored, more) < expected_cost(favored, bought)
    if (helps or rng.chance(0.02)) and is_legal_without_budgets(world, more) { bought = more }
  }

  bought
}

// Adds budgets at about what some purchases would spend. They may be a cent too low for those, or
// have 1% to spare.
pub fn with_budgets(take world: World, seed: u32) -> World {
  var rng = random.new(seed)

  // One scenario is often much the quieter, so that the two call for different plans.
  divisor = rng.between(1, 3)
  for edit site in world.sites {
    site.demand[0] = site.demand[0].map(day => day.map(servers => servers / divisor))
  }

  bought = one_sided_purchases(world, edit rng)
  percent = rng.between(100, 101)
  for year in worlds.years.filter(each => not world.months_in(each).is_empty()) {
    for scenario in 0..world.percents.size {
      amount = spending(world, bought, year, scenario) * percent / 100 - Int(rng.chance(0.2))
      if rng.chance(0.7) { world.budgets[(year, scenario)] = max(amount, 0) }
    }
  }

  world
}
