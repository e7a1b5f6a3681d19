// Why the floor holds for any prices.
//
// Charge a plan for its spending at the prices, and credit it with the whole of each limit's room.
// If it's within the limits, that can only make it look cheaper. The markets then share nothing, so
// no plan beats the sum of their cheapest mixes.
//
// The same goes if every cost is left out. A plan within the limits then comes to zero at most, so
// a floor above zero shows that there is none.
part of relaxation

spec fn bounds_of(pools: [Pool]) -> [Bounds] { pools.map(pool => pool.bounds) }

spec fn at_prices(prices: [LimitPrice], amount: fn(Int) -> Int) -> Int {
  range_list(0, prices.size).sum(limit => amount(limit) * prices[limit])
}

spec fn priced_cost(market: Market, prices: [LimitPrice], counts_cost: Bool, mix: [Int]) -> Int {
  counted(counts_cost, mix_cost(market, mix))
    + at_prices(prices, limit => paid(market.options, mix, limit))
    + priced_hours(market, prices, mix)
}

spec fn counted(counts_cost: Bool, cost: Int) -> Int {
  if counts_cost { cost } else { 0 }
}

spec fn priced_hours(market: Market, prices: [LimitPrice], mix: [Int]) -> Int {
  range_list(0, prices.size)
    .sum(limit => metered(market, mix, limit) * hourly_at(market, prices[limit]))
}

spec fn hourly_at(market: Market, price: Int) -> Int {
  price * market.service.hourly_rate.units / 10_000
}

spec fn are_hourly_for(market: Market, prices: [LimitPrice], hourly: [Charge]) -> Bool {
  hourly.size == prices.size
    and every limit, charge in hourly { charge == hourly_at(market, prices[limit]) }
}

spec fn has_true_figures(proposal: Proposal, market: Market) -> Bool {
  proposal.cost == mix_cost(market, proposal.mix)
    and proposal.payments.size == proposal.hours.size == market.limit_count()
    and every limit, total in proposal.payments {
      total == paid(market.options, proposal.mix, limit)
    }
    and every limit, hours in proposal.hours { i128(hours) == metered(market, proposal.mix, limit) }
}

spec fn priced_figures(
  proposal: Proposal,
  prices: [LimitPrice],
  hourly: [Charge],
  counts_cost: Bool,
) -> Int {
  counted(counts_cost, proposal.cost)
    + at_prices(prices, limit => proposal.payments.get(limit) else 0)
    + at_prices(hourly, limit => i128(proposal.hours.get(limit) else 0))
}

proof fn figures_are_priced(
  proposal: Proposal,
  market: Market,
  prices: [LimitPrice],
  hourly: [Charge],
  counts_cost: Bool,
) {
  require has_true_figures(proposal, market), prices.size == market.limit_count()
  require are_hourly_for(market, prices, hourly)
  claim priced_figures(proposal, prices, hourly, counts_cost)
    == priced_cost(market, prices, counts_cost, proposal.mix)

  prove at_prices(hourly, limit => i128(proposal.hours.get(limit) else 0))
    == priced_hours(market, prices, proposal.mix)
}

spec fn is_best_at_prices(
  market: Market,
  bounds: Bounds,
  prices: [LimitPrice],
  counts_cost: Bool,
  mix: [Int],
) -> Bool {
  every rival: Rival {
    if is_within(bounds, rival.mix) {
      priced_cost(market, prices, counts_cost, mix)
        <= priced_cost(market, prices, counts_cost, rival.mix)
    }
  }
}

spec fn are_charges_for(
  market: Market,
  prices: [LimitPrice],
  counts_cost: Bool,
  charges: [Cost],
) -> Bool {
  charges.size == market.options.size and every at, option in market.options {
    charges[at]
      == counted(counts_cost, contracts.price(option.contract) * cent)
        + at_prices(prices, limit => due_on(option, limit))
  }
}

proof fn best_at_charges(
  market: Market,
  bounds: Bounds,
  prices: [LimitPrice],
  tariff: Tariff,
  mix: [Int],
) {
  require are_charges_for(market, prices, tariff.counts_cost, tariff.charges),
    is_unbeaten(market, bounds, tariff, mix)
  require mix.size == bounds.least.size == tariff.charges.size,
    are_hourly_for(market, prices, tariff.hourly)
  claim is_best_at_prices(market, bounds, prices, tariff.counts_cost, mix)

  tariff_is_priced(market, prices, tariff, mix)
}

proof fn tariff_is_priced(market: Market, prices: [LimitPrice], tariff: Tariff, mix: [Int]) {
  require are_charges_for(market, prices, tariff.counts_cost, tariff.charges)
  require are_hourly_for(market, prices, tariff.hourly), mix.size == tariff.charges.size
  claim charged(market, tariff, mix) == priced_cost(market, prices, tariff.counts_cost, mix)

  charged_is_priced(market, prices, tariff.counts_cost, tariff.charges, mix)
  hours_either_way(market, tariff.hourly, mix)
  prove at_prices(tariff.hourly, limit => metered(market, mix, limit))
    == priced_hours(market, prices, mix)
  prove charged_rental(market, tariff, mix)
    == counted(tariff.counts_cost, mix_rental(market, mix)) + priced_hours(market, prices, mix)
}

spec fn capacity_in(market: Market, mix: [Int], month: Int) -> Int {
  (market.already_committed.get(month) else 0) + servers_added(market.options, mix, month)
}

// The charges for rented hours come to the same by month as by limit.
proof fn hours_either_way(market: Market, hourly: [Charge], mix: [Int]) {
  decreases hourly.size

  all = range_list(0, market.forecast.size)
  claim all.sum(month => metered_charges(market, hourly, month, capacity_in(market, mix, month)))
    == at_prices(hourly, limit => metered(market, mix, limit))

  last = hourly.size - 1
  if last >= 0 {
    hours_either_way(market, hourly[..last], mix)
    prove every month in 0..market.forecast.size {
      servers = capacity_in(market, mix, month)
      metered_charges(market, hourly, month, servers)
        == metered_charges(market, hourly[..last], month, servers)
          + hourly[last] * metered_in(market, last, month, servers)
    }

    sum_scaled(
      all,
      hourly[last],
      month => metered_in(market, last, month, capacity_in(market, mix, month)),
      month => hourly[last] * metered_in(market, last, month, capacity_in(market, mix, month)),
    )
    prove metered(market, mix, last)
      == all.sum(month => metered_in(market, last, month, capacity_in(market, mix, month)))
    prove at_prices(hourly, limit => metered(market, mix, limit))
      == at_prices(hourly[..last], limit => metered(market, mix, limit))
        + metered(market, mix, last) * hourly[last]
  }
}

proof fn charged_is_priced(
  market: Market,
  prices: [LimitPrice],
  counts_cost: Bool,
  charges: [Cost],
  mix: [Int],
) {
  require are_charges_for(market, prices, counts_cost, charges), mix.size <= charges.size
  decreases mix.size
  claim range_list(0, mix.size).sum(at => mix[at] * charges[at])
    == counted(
      counts_cost,
      over_mix(market.options, mix, option => contracts.price(option.contract)) * cent,
    ) + at_prices(prices, limit => paid(market.options, mix, limit))

  options = market.options
  last = mix.size - 1
  if last >= 0 {
    (rest, option) = (mix[..last], options[last])
    charged_is_priced(market, prices, counts_cost, charges, rest)
    at_prices_adds(
      prices,
      limit => paid(options, rest, limit),
      mix[last],
      limit => due_on(option, limit),
      limit => paid(options, mix, limit),
    )
  }
}

proof fn at_prices_adds(
  prices: [LimitPrice],
  first: fn(Int) -> Int,
  factor: Int,
  second: fn(Int) -> Int,
  both: fn(Int) -> Int,
) {
  require every limit in 0..prices.size { both(limit) == first(limit) + factor * second(limit) }
  decreases prices.size
  claim at_prices(prices, both) == at_prices(prices, first) + factor * at_prices(prices, second)

  last = prices.size - 1
  if last >= 0 {
    at_prices_adds(prices[..last], first, factor, second, both)
    prove at_prices(prices, first) == at_prices(prices[..last], first) + first(last) * prices[last]
    prove at_prices(prices, second)
      == at_prices(prices[..last], second) + second(last) * prices[last]
    prove at_prices(prices, both) == at_prices(prices[..last], both) + both(last) * prices[last]
    prove both(last) * prices[last]
      == first(last) * prices[last] + factor * (second(last) * prices[last])
  }
}

spec fn priced_total(
  markets: [Market],
  prices: [LimitPrice],
  counts_cost: Bool,
  mixes: [Mix],
  end: Int,
) -> Int {
  range_list(0, min(end, min(markets.size, mixes.size)))
    .sum(at => priced_cost(markets[at], prices, counts_cost, mixes[at]))
}

// `floor` has the credit for the rooms, and the markets before `end`.
spec fn is_floor_at_prices(
  problem: Problem,
  bounds: [Bounds],
  prices: [LimitPrice],
  counts_cost: Bool,
  end: Int,
  floor: Int,
) -> Bool {
  every rivals: Rivals {
    if are_within(bounds, rivals.mixes) {
      floor + at_prices(prices, limit => problem.rooms.get(limit) else 0)
        <= priced_total(problem.markets, prices, counts_cost, rivals.mixes, end)
    }
  }
}

proof fn one_more_market(
  problem: Problem,
  bounds: [Bounds],
  prices: [LimitPrice],
  counts_cost: Bool,
  at: Int,
  floor: Int,
  mix: [Int],
) {
  require 0 <= at < bounds.size, bounds.size == problem.markets.size
  require is_floor_at_prices(problem, bounds, prices, counts_cost, at, floor)
  require is_best_at_prices(problem.markets[at], bounds[at], prices, counts_cost, mix)
  claim is_floor_at_prices(
    problem,
    bounds,
    prices,
    counts_cost,
    at + 1,
    floor + priced_cost(problem.markets[at], prices, counts_cost, mix),
  )
}

proof fn prices_only_lower(
  problem: Problem,
  bounds: [Bounds],
  prices: [LimitPrice],
  counts_cost: Bool,
  floor: Int,
) {
  require bounds.size == problem.markets.size, prices.size == problem.rooms.size
  require is_floor_at_prices(problem, bounds, prices, counts_cost, bounds.size, floor)
  claim every rivals: Rivals {
    if are_within(bounds, rivals.mixes) and is_affordable(problem, rivals.mixes) {
      floor <= counted(counts_cost, total_cost(problem.markets, rivals.mixes))
    }
  } by {
    priced_total_splits(problem.markets, prices, counts_cost, rivals.mixes)

    // The charges are no more than the credit, since no price is negative.
    sum_le(
      range_list(0, prices.size),
      limit => total_spent(problem.markets, rivals.mixes, limit) * prices[limit],
      limit => cent * ((problem.rooms.get(limit) else 0) * prices[limit]),
    )
    sum_scaled(
      range_list(0, prices.size),
      cent,
      limit => (problem.rooms.get(limit) else 0) * prices[limit],
      limit => cent * ((problem.rooms.get(limit) else 0) * prices[limit]),
    )
  }
}

proof fn priced_total_splits(
  markets: [Market],
  prices: [LimitPrice],
  counts_cost: Bool,
  mixes: [Mix],
) {
  require mixes.size <= markets.size
  decreases mixes.size
  claim priced_total(markets, prices, counts_cost, mixes, mixes.size) * cent
    <= counted(counts_cost, total_cost(markets, mixes)) * cent
      + at_prices(prices, limit => total_spent(markets, mixes, limit))

  last = mixes.size - 1
  if last >= 0 {
    (rest, market, mix) = (mixes[..last], markets[last], mixes[last])
    priced_total_splits(markets, prices, counts_cost, rest)
    charges_err_low(market, prices, mix)
    at_prices_adds(
      prices,
      limit => total_spent(markets, rest, limit),
      1,
      limit => spent(market, mix, limit),
      limit => total_spent(markets, mixes, limit),
    )
    prove priced_total(markets, prices, counts_cost, mixes, mixes.size)
      == priced_total(markets, prices, counts_cost, rest, last)
        + priced_cost(market, prices, counts_cost, mix)
    prove total_cost(markets, mixes) == total_cost(markets, rest) + mix_cost(market, mix)
  }
}

// An hour's charge was rounded down, so a mix is charged no more than its spending is worth.
proof fn charges_err_low(market: Market, prices: [LimitPrice], mix: [Int]) {
  claim (
    at_prices(prices, limit => paid(market.options, mix, limit)) + priced_hours(market, prices, mix)
  ) * cent <= at_prices(prices, limit => spent(market, mix, limit))

  prove every limit, price in prices {
    (
      paid(market.options, mix, limit) * price
        + metered(market, mix, limit) * hourly_at(market, price)
    ) * cent <= spent(market, mix, limit) * price
  }
}

// Rental only adds to what counts toward a limit.
proof fn payments_fit(problem: Problem, mixes: [Mix]) {
  require is_affordable(problem, mixes)
  claim every limit, room in problem.rooms { total_paid(problem.markets, mixes, limit) <= room }
}

// `open` is `given`, except that an option which pays toward a limit with no room may be held at
// its least.
spec fn only_rules_out_full_limits(
  market: Market,
  given: Bounds,
  rooms: [Cents],
  open: Bounds,
) -> Bool {
  open.least == given.least and open.most.size == given.most.size and every at, most in open.most {
    most == given.most[at]
      or (given.least.get(at) == most
        and market.options.get(at) is some(option)
        and pays_toward_full_limit(option, rooms))
  }
}

spec fn pays_toward_full_limit(option: Option, rooms: [Cents]) -> Bool {
  any limit in 0..rooms.size { rooms[limit] == 0 and due_on(option, limit) > 0 }
}

proof fn nothing_is_lost(problem: Problem, bounds: [Bounds], rooms: [Cents], open: [Bounds]) {
  least = bounds.map(each => each.least)

  require bounds.size == open.size == problem.markets.size, rooms.size == problem.rooms.size
  require every limit, room in rooms {
    room == problem.rooms[limit] - total_paid(problem.markets, least, limit)
  }

  require every at, market in problem.markets {
    only_rules_out_full_limits(market, bounds[at], rooms, open[at])
  }

  claim every rivals: Rivals {
    if are_within(bounds, rivals.mixes) and is_affordable(problem, rivals.mixes) {
      are_within(open, rivals.mixes)
    }
  } by {
    payments_fit(problem, rivals.mixes)
    prove every limit in 0..rooms.size {
      if rooms[limit] == 0 {
        every at, mix in least {
          agree_where_due(problem.markets[at].options, mix, rivals.mixes[at], limit)
        }
      }
    } by {
      paid_more_overall(problem.markets, least, rivals.mixes, limit)
    }
  }
}

proof fn more_is_no_better(problem: Problem, bounds: [Bounds]) {
  least = bounds.map(each => each.least)

  require bounds.size == problem.markets.size
  require any limit, room in problem.rooms { total_paid(problem.markets, least, limit) > room }

  claim has_no_plan_within(problem, bounds)

  prove every rivals: Rivals {
    if are_within(bounds, rivals.mixes) { not is_affordable(problem, rivals.mixes) }
  } by {
    if is_affordable(problem, rivals.mixes) { payments_fit(problem, rivals.mixes) }
    prove every limit in 0..problem.rooms.size {
      total_paid(problem.markets, least, limit) <= total_paid(problem.markets, rivals.mixes, limit)
    } by {
      paid_more_overall(problem.markets, least, rivals.mixes, limit)
    }
  }
}

proof fn paid_more_overall(markets: [Market], less: [Mix], more: [Mix], limit: Int) {
  require less.size == more.size, more.size <= markets.size
  require every at, mix in less { is_at_most(mix, more[at]) }
  decreases less.size
  claim total_paid(markets, less, limit) <= total_paid(markets, more, limit)
  claim if total_paid(markets, less, limit) == total_paid(markets, more, limit) {
    every at, mix in less { agree_where_due(markets[at].options, mix, more[at], limit) }
  }

  last = less.size - 1
  if last >= 0 {
    paid_more_overall(markets, less[..last], more[..last], limit)
    paid_more(markets[last], less[last], more[last], limit)
  }
}

pub spec fn is_at_most(less: [Int], more: [Int]) -> Bool {
  less.size == more.size and every at, servers in less { servers <= more[at] }
}

spec fn agree_where_due(options: [Option], mix: [Int], other: [Int], limit: Int) -> Bool {
  every at in 0..min(options.size, min(mix.size, other.size)) {
    if due_on(options[at], limit) > 0 { mix[at] == other[at] }
  }
}

pub proof fn paid_more(market: Market, less: [Int], more: [Int], limit: Int) {
  require is_at_most(less, more)
  decreases less.size
  claim paid(market.options, less, limit) <= paid(market.options, more, limit)
  claim if paid(market.options, less, limit) == paid(market.options, more, limit) {
    agree_where_due(market.options, less, more, limit)
  }

  if less.size > 0 {
    paid_more(market, less[..less.size - 1], more[..less.size - 1], limit)
  }
}
