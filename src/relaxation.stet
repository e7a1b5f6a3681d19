// The unrounded optimum: the cheapest plan within the limits if servers came in fractions.
//
// This is Dantzig-Wolfe decomposition. Put a price on each limit, and each service can find its
// cheapest mix alone. The simplex method blends the mixes found so far to fit the limits, which
// gives new prices. The blend is optimal once no service has a better mix at those prices.
//
// The first mixes may break a budget however they're blended. So a blend may overspend at a
// penalty, which rises until it fits, or until the prices show that nothing could.
part proofs/relaxation

import ./contracts
import ./flow {
  Bounds, Charge, Rival, Tariff, charged, charged_rental, is_unbeaten, is_within, metered_charges,
}
import ./hours { WholeHours }
import ./market {
  Market, Mix, Option, due_on, metered, metered_in, mix_cost, mix_rental, over_mix, paid,
  servers_added, spent,
}
import ./money { Cents, Cost, cent }
import ./problem { Problem, is_affordable, total_cost, total_paid, total_spent }
import ./simplex { Column }

// The effort that even the smallest market takes in each round.
const upkeep = 500

// One market's purchases, as a weighted average of whole mixes. The weights add up to 1.
pub data Blend { mixes: List<Mix>, weights: List<F64> }

pub fn Blend.servers(self, option: Int) -> F64 {
  var servers = 0.0
  for at, mix in @mixes { servers += @weights[at] * F64(mix[option]) }
  servers
}

// No plan within the limits and the bounds costs less than `floor`. It's worked out in integers,
// and holds for any prices, so a rounding error in the simplex method can only leave it too low.
// `effort` is a rough count of the inner loops' steps.
pub data Relaxation { floor: Cost, blends: List<Blend>, prices: List<LimitPrice>, effort: Int }

// A mix for each market, however large.
pub spec data Rivals { mixes: List<List<Int>> }

pub spec fn are_within(bounds: [Bounds], mixes: [Mix]) -> Bool {
  mixes.size == bounds.size and every at, mix in mixes { is_within(bounds[at], mix) }
}

pub spec fn is_floor_within(problem: Problem, bounds: [Bounds], floor: Int) -> Bool {
  every rivals: Rivals {
    if are_within(bounds, rivals.mixes) and is_affordable(problem, rivals.mixes) {
      floor <= total_cost(problem.markets, rivals.mixes)
    }
  }
}

pub spec fn has_no_plan_within(problem: Problem, bounds: [Bounds]) -> Bool {
  every rivals: Rivals {
    not (are_within(bounds, rivals.mixes) and is_affordable(problem, rivals.mixes))
  }
}

// The Cost that's charged for each cent of a limit.
pub type LimitPrice = Charge

// A mix, with its cost, and the payments and rented server-hours that count toward each limit.
data Proposal { mix: Mix, cost: Cost, payments: List<Cents>, hours: List<WholeHours> }

// A market's proposals so far. The first buys the least that its bounds allow.
data Pool { bounds: Bounds, proposals: List<Proposal> }

// The penalty for overspending starts at about ten times the amount.
const penalties: List<F64> = [1e1, 1e4, 1e7, 1e10, 1e13]

// Returns none if it finds that nothing within the bounds keeps the limits. It's quicker with
// `hints`, the blends from a solution for similar bounds. It stops after the round that reaches
// `max_effort`, and then its floor may be well below the optimum.
pub fn solve(
  problem: Problem,
  bounds: [Bounds],
  hints: [Blend] = [],
  max_effort: Int = Int.max_value(),
) -> Relaxation? {
  claim if result is some(relaxed) { is_floor_within(problem, bounds, relaxed.floor) }
  claim if result is none { has_no_plan_within(problem, bounds) }

  // Only the first round may begin once the effort is used up.
  claim before best_blends(_, _, _, _, used) { used == 0 or used < max_effort }

  rooms = problem.rooms_after(bounds.map(each => each.least))
  if rooms.any(room => room < 0) {
    proof more_is_no_better(problem, bounds)
    return none
  }

  var pools = List.filled_by(bounds.size, at => Pool.new(problem.markets[at], bounds[at], rooms))
  spec open = bounds_of(pools)
  proof nothing_is_lost(problem, bounds, rooms, open)
  for at, hint in hints {
    for mix in hint.mixes {
      nearest = pools[at].bounds.nearest(mix)
      pools[at].proposals.push_unique(Proposal.new(problem.markets[at], nearest))
    }
  }

  var effort = 0, stage = 0, best: Trial? = none
  loop {
    invariant bounds_of(pools) == open
    invariant if best is some(trial) { is_floor_within(problem, open, trial.floor) }

    (blends, prices, overspends) =
      best_blends(problem.markets, pools, rooms, penalties[stage], edit effort)

    // From a cold start, the simplex method's prices swing widely. Staying near the best prices so
    // far takes fewer rounds, but only the method's own can show that the blend is optimal.
    if hints.is_empty() and best is some(center) {
      trial = try_prices(problem, edit pools, tenth_of_the_way(center.prices, prices), edit effort)
      has_news = trial.has_news
      if trial.floor > center.floor { best = trial }
      if has_news and effort < max_effort { continue }
    }

    trial = try_prices(problem, edit pools, prices, edit effort)
    floor = max(trial.floor, best?.floor else trial.floor)
    var is_done = not trial.has_news
    if overspends {
      // Leaving its cost aside, a plan within the limits can't be charged more than they're worth.
      if try_prices(problem, edit pools, prices, edit effort, counts_cost: false).floor > 0 {
        return none
      }

      if is_done and stage + 1 < penalties.size { (stage, is_done) = (stage + 1, false) }
    }

    if is_done or effort >= max_effort { return Relaxation { floor, blends, prices, effort } }
    if trial.floor == floor { best = trial }
  }
}

// The floor that some prices give, and whether any market had a new mix to propose at them.
data Trial { prices: List<LimitPrice>, floor: Cost, has_news: Bool }

fn try_prices(
  problem: Problem,
  edit pools: [Pool],
  prices: [LimitPrice],
  edit effort: Int,
  counts_cost: Bool = true,
) -> Trial {
  require pools.size == problem.markets.size
  claim bounds_of(pools) == bounds_of(old pools)
  claim if counts_cost { is_floor_within(problem, bounds_of(pools), result.floor) }
  claim if not counts_cost and result.floor > 0 { has_no_plan_within(problem, bounds_of(pools)) }

  spec bounds = bounds_of(pools)
  var floor = -worth(problem.rooms, prices), has_news = false
  for at, market in problem.markets {
    // No rival is cheaper, at these prices, in the markets so far.
    invariant is_floor_at_prices(problem, bounds, prices, counts_cost, at, floor)

    best = pools[at].best_proposal(market, prices, counts_cost, edit effort)
    proof one_more_market(problem, bounds, prices, counts_cost, at, floor, best.mix)
    hourly = hourly_charges(market, prices)
    proof figures_are_priced(best, market, prices, hourly, counts_cost)
    floor += best.priced(prices, hourly, counts_cost)
      else panic("the best mix is no dearer than the least")
    if pools[at].proposals.has(best) { continue }
    pools[at].proposals.push(best)
    has_news = true
  }

  proof prices_only_lower(problem, bounds, prices, counts_cost, floor)
  Trial { prices: copy prices, floor, has_news }
}

fn tenth_of_the_way(from: [LimitPrice], to: [LimitPrice]) -> List<LimitPrice> {
  List.filled_by(from.size, limit => from[limit] + (to[limit] - from[limit]) / 10)
}

fn worth(amounts: [Cents], prices: [LimitPrice]) -> Cost {
  require amounts.size == prices.size
  claim result == at_prices(prices, limit => amounts.get(limit) else 0)

  var total: Cost = 0
  for limit, amount in amounts { total += amount * prices[limit] }
  total
}

fn Proposal.new(market: Market, take mix: Mix) -> Proposal {
  claim result.mix == old mix and has_true_figures(result, market)

  Proposal {
    cost: market.cost(mix),
    payments: market.payments(mix),
    hours: market.metered_hours(mix),
    mix,
  }
}

// A rate is in ten-thousandths of a cent. Rounding a charge down can only lower the floor.
fn hourly_charges(market: Market, prices: [LimitPrice]) -> List<Charge> {
  claim are_hourly_for(market, prices, result)

  prices.map(price => Charge(price * market.service.hourly_rate.units / 10_000))
}

// Returns none if it's too large for a Cost, which can only happen to a mix that's far over the
// limits.
fn Proposal.priced(self, prices: [LimitPrice], hourly: [Charge], counts_cost: Bool) -> Cost? {
  require @payments.size == prices.size, @hours.size == hourly.size
  claim if result is some(priced) { priced == priced_figures(self, prices, hourly, counts_cost) }

  var total: Cost = if counts_cost { @cost } else { 0 }
  for limit, due in @payments { total = try plus_charge(total, due, prices[limit]) }
  for limit, hours in @hours { total = try plus_charge(total, i128(hours), hourly[limit]) }
  total
}

fn plus_charge(total: Cost, amount: i128, charge: Charge) -> Cost? {
  claim if result is some(sum) { sum == total + amount * charge }

  if amount == 0 { return total }
  total.checked_add(try amount.checked_mul(charge))
}

// A limit with no room can't be shared out in fractions, so options that pay toward one are ruled
// out.
fn Pool.new(market: Market, take bounds: Bounds, rooms: [Cents]) -> Pool {
  claim only_rules_out_full_limits(market, old bounds, rooms, result.bounds)

  for at, option in market.options {
    invariant only_rules_out_full_limits(market, old bounds, rooms, bounds)

    for limit, due in option.payments {
      if due > 0 and rooms[limit] == 0 { bounds.most[at] = bounds.least[at] }
    }
  }

  Pool { proposals: [Proposal.new(market, bounds.least)], bounds }
}

// The cheapest mix at these prices. It's only a new one if it beats all of those in the pool.
fn Pool.best_proposal(
  self,
  market: Market,
  prices: [LimitPrice],
  counts_cost: Bool,
  edit effort: Int,
) -> Proposal {
  claim has_true_figures(result, market)
  claim is_best_at_prices(market, @bounds, prices, counts_cost, result.mix)

  effort += upkeep + market.options.size * prices.size
  hourly = hourly_charges(market, prices)
  start = @proposals.min_by(
    proposal => proposal.priced(prices, hourly, counts_cost) else Cost.max_value()
  ) else panic("a pool isn't empty")
  charges = market.options.map(option => {
    (if counts_cost { option.contract.total() * cent } else { 0 }) + worth(option.payments, prices)
  })

  tariff = Tariff { charges, hourly, counts_cost }
  mix = flow.cheapest(market, @bounds, tariff, start.mix, edit effort)
  proof best_at_charges(market, @bounds, prices, tariff, mix)
  Proposal.new(market, mix)
}

// The resources are the limits' rooms, followed by one for each pool, which its proposals share.
// Whatever weight they leave goes to the pool's first proposal. The Bool says that the blends
// overspend.
fn best_blends(
  markets: [Market],
  pools: [Pool],
  rooms: [Cents],
  penalty: F64,
  edit effort: Int,
) -> (List<Blend>, List<LimitPrice>, Bool) {
  resources = List.filled_by(rooms.size, limit => Resource.new(markets, pools, limit, rooms[limit]))
  var columns = List<Column>(), at_stake = resources.sum(resource => resource.cents) * F64(cent)
  for at, pool in pools {
    at_stake += F64(pool.proposals[0].cost)
    for proposal in pool.proposals[1..] {
      columns.push(column_for(markets[at], proposal, pool.proposals[0], resources, rooms.size + at))
    }
  }

  supplies = resources.map(resource => resource.supply) + List.filled(pools.size, 1.0)
  effort += supplies.size * (supplies.size + columns.size * (rooms.size + 1))
  solution = simplex.solve(supplies, columns, penalty * at_stake)
  var blends = List<Blend>(), first = 0
  for pool in pools {
    end = first + pool.proposals.size - 1
    blends.push(pool.blend(solution.weights[first..end]))
    first = end
  }

  prices = List.filled_by(
    rooms.size,
    limit => price_per_cent(solution.prices[limit], resources[limit].cents),
  )
  (blends, prices, solution.is_short)
}

// A limit as the simplex method sees it, in shares of `cents`. `supply` is the share that the
// pools' first proposals leave.
data Resource { cents: F64, supply: F64 }

fn Resource.new(markets: [Market], pools: [Pool], limit: Int, room: Cents) -> Resource {
  var rental: Cost = 0
  for at, pool in pools {
    rental += markets[at].rental_for(pool.proposals[0].hours[limit])
  }

  if rental == 0 { return Resource { cents: F64(room), supply: 1.0 } }

  whole = F64(max(room * cent, rental))
  Resource { cents: whole / F64(cent), supply: F64(room * cent - rental) / whole }
}

fn column_for(
  market: Market,
  proposal: Proposal,
  least: Proposal,
  resources: [Resource],
  pool_resource: Int,
) -> Column {
  var shares: List<(Int, F64)> = [(pool_resource, 1.0)]
  for limit, resource in resources {
    var extra = F64(proposal.payments[limit] - least.payments[limit])
    hours = proposal.hours[limit] - least.hours[limit]
    if hours != 0 { extra += F64(market.rental_for(hours)) / F64(cent) }
    if extra != 0.0 { shares.push((limit, extra / resource.cents)) }
  }

  Column { gain: F64(least.cost - proposal.cost), shares }
}

// This is more than one server can save at the highest rate over the longest period, so a higher
// price for a cent of a cap would change nothing.
const prohibitive_price = 1e22

// With no whole resource priced above this, a floor fits in a Cost.
const highest_whole_price = 1e33

// The floor holds for any price from zero up, so it's safe to round one.
fn price_per_cent(whole_price: F64, cents: F64) -> LimitPrice {
  if cents == 0.0 { return 0 }
  price = (min(whole_price, highest_whole_price) / cents).clamp(0.0, prohibitive_price)

  // A float only converts to an Int, which is too small, so the price goes over in two parts.
  high = (price / F64(1 << 32)).to_int() else panic("a price is finite")
  low = (price - F64(high) * F64(1 << 32)).round().to_int() else panic("a price is finite")
  Cost(high) * (1 << 32) + low
}

fn Pool.blend(self, later_weights: [F64]) -> Blend {
  // Rounding error can take the later weights over 1. Left in, that would add a fraction of a
  // server to a large purchase on which all of the mixes agree.
  total = max(later_weights.sum(), 1.0)
  weights = [total - later_weights.sum()] + later_weights
  var blend = Blend { mixes: [], weights: [] }
  for at, weight in weights {
    if weight <= 0.0 { continue }
    blend.mixes.push(@proposals[at].mix)
    blend.weights.push(weight / total)
  }

  blend
}
