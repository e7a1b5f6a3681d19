// Why the floor holds for any prices.
//
// Charge a plan for its payments at the prices, and credit it with the whole of each year's room.
// If it's within the limits, that can only make it look cheaper. The markets then share nothing, so
// no plan beats the sum of their cheapest mixes.
part of relaxation

spec fn bounds_of(pools: [Pool]) -> [Bounds] { pools.map(pool => pool.bounds) }

spec fn at_prices(prices: [LimitPrice], amount: fn(Int) -> Int) -> Int {
  range_list(0, prices.size).sum(limit => amount(limit) * prices[limit])
}

spec fn priced_cost(market: Market, prices: [LimitPrice], mix: [Int]) -> Int {
  mix_cost(market, mix) + at_prices(prices, limit => paid(market.options, mix, limit))
}

spec fn is_best_at_prices(
  market: Market,
  bounds: Bounds,
  prices: [LimitPrice],
  mix: [Int],
) -> Bool {
  every rival: Rival {
    if is_within(bounds, rival.mix) {
      priced_cost(market, prices, mix) <= priced_cost(market, prices, rival.mix)
    }
  }
}

spec fn are_charges_for(market: Market, prices: [LimitPrice], charges: [Cost]) -> Bool {
  charges.size == market.options.size and every at, option in market.options {
    charges[at]
      == contracts.price(option.contract) * cent + at_prices(prices, limit => due_on(option, limit))
  }
}

proof fn best_at_charges(
  market: Market,
  bounds: Bounds,
  prices: [LimitPrice],
  tariff: Tariff,
  mix: [Int],
) {
  require are_charges_for(market, prices, tariff.charges), is_unbeaten(market, bounds, tariff, mix)
  require mix.size == bounds.least.size == tariff.charges.size
  claim is_best_at_prices(market, bounds, prices, mix)

  charged_is_priced(market, prices, tariff.charges, mix)
}

proof fn charged_is_priced(market: Market, prices: [LimitPrice], charges: [Cost], mix: [Int]) {
  require are_charges_for(market, prices, charges), mix.size <= charges.size
  decreases mix.size
  claim range_list(0, mix.size).sum(at => mix[at] * charges[at])
    == over_mix(market.options, mix, option => contracts.price(option.contract)) * cent
      + at_prices(prices, limit => paid(market.options, mix, limit))

  options = market.options
  last = mix.size - 1
  if last >= 0 {
    (rest, option) = (mix[..last], options[last])
    charged_is_priced(market, prices, charges, rest)
    at_prices_adds(
      prices,
      limit => paid(options, rest, limit),
      mix[last],
      limit => due_on(option, limit),
      limit => paid(options, mix, limit),
    )
  }
}

proof fn at_prices_adds(
  prices: [LimitPrice],
  first: fn(Int) -> Int,
  factor: Int,
  second: fn(Int) -> Int,
  both: fn(Int) -> Int,
) {
  require every limit in 0..prices.size { both(limit) == first(limit) + factor * second(limit) }
  decreases prices.size
  claim at_prices(prices, both) == at_prices(prices, first) + factor * at_prices(prices, second)

  last = prices.size - 1
  if last >= 0 {
    at_prices_adds(prices[..last], first, factor, second, both)
    prove at_prices(prices, first) == at_prices(prices[..last], first) + first(last) * prices[last]
    prove at_prices(prices, second)
      == at_prices(prices[..last], second) + second(last) * prices[last]
    prove at_prices(prices, both) == at_prices(prices[..last], both) + both(last) * prices[last]
    prove both(last) * prices[last]
      == first(last) * prices[last] + factor * (second(last) * prices[last])
  }
}

spec fn priced_total(markets: [Market], prices: [LimitPrice], mixes: [Mix], end: Int) -> Int {
  range_list(0, min(end, min(markets.size, mixes.size)))
    .sum(at => priced_cost(markets[at], prices, mixes[at]))
}

// `floor` has the credit for the rooms, and the markets before `end`.
spec fn is_floor_at_prices(
  problem: Problem,
  bounds: [Bounds],
  prices: [LimitPrice],
  end: Int,
  floor: Int,
) -> Bool {
  every rivals: Rivals {
    if are_within(bounds, rivals.mixes) {
      floor + at_prices(prices, limit => problem.rooms.get(limit) else 0)
        <= priced_total(problem.markets, prices, rivals.mixes, end)
    }
  }
}

proof fn one_more_market(
  problem: Problem,
  bounds: [Bounds],
  prices: [LimitPrice],
  at: Int,
  floor: Int,
  mix: [Int],
) {
  require 0 <= at < bounds.size, bounds.size == problem.markets.size
  require is_floor_at_prices(problem, bounds, prices, at, floor)
  require is_best_at_prices(problem.markets[at], bounds[at], prices, mix)
  claim is_floor_at_prices(
    problem,
    bounds,
    prices,
    at + 1,
    floor + priced_cost(problem.markets[at], prices, mix),
  )
}

proof fn prices_only_lower(problem: Problem, bounds: [Bounds], prices: [LimitPrice], floor: Int) {
  require bounds.size == problem.markets.size, prices.size == problem.rooms.size
  require is_floor_at_prices(problem, bounds, prices, bounds.size, floor)
  claim is_floor(problem, bounds, floor)

  prove every rivals: Rivals {
    if are_within(bounds, rivals.mixes) and is_affordable(problem, rivals.mixes) {
      floor <= total_cost(problem.markets, rivals.mixes)
    }
  } by {
    priced_total_splits(problem.markets, prices, rivals.mixes)

    // The charges are no more than the credit, since no price is negative.
    sum_le(
      range_list(0, prices.size),
      limit => total_paid(problem.markets, rivals.mixes, limit) * prices[limit],
      limit => (problem.rooms.get(limit) else 0) * prices[limit],
    )
  }
}

proof fn priced_total_splits(markets: [Market], prices: [LimitPrice], mixes: [Mix]) {
  require mixes.size <= markets.size
  decreases mixes.size
  claim priced_total(markets, prices, mixes, mixes.size)
    == total_cost(markets, mixes) + at_prices(prices, limit => total_paid(markets, mixes, limit))

  last = mixes.size - 1
  if last >= 0 {
    (rest, options, mix) = (mixes[..last], markets[last].options, mixes[last])
    priced_total_splits(markets, prices, rest)
    at_prices_adds(
      prices,
      limit => total_paid(markets, rest, limit),
      1,
      limit => paid(options, mix, limit),
      limit => total_paid(markets, mixes, limit),
    )
  }
}

// `open` is `given`, except that an option which pays in a limit with no room may be held at its
// least.
spec fn only_rules_out_full_limits(
  market: Market,
  given: Bounds,
  rooms: [Cents],
  open: Bounds,
) -> Bool {
  open.least == given.least and open.most.size == given.most.size and every at, most in open.most {
    most == given.most[at]
      or (given.least.get(at) == most
        and market.options.get(at) is some(option)
        and pays_toward_full_limit(option, rooms))
  }
}

spec fn pays_toward_full_limit(option: Option, rooms: [Cents]) -> Bool {
  any limit in 0..rooms.size { rooms[limit] == 0 and due_on(option, limit) > 0 }
}

proof fn nothing_is_lost(problem: Problem, bounds: [Bounds], rooms: [Cents], open: [Bounds]) {
  least = bounds.map(each => each.least)

  require bounds.size == open.size == problem.markets.size, rooms.size == problem.rooms.size
  require every limit, room in rooms {
    room == problem.rooms[limit] - total_paid(problem.markets, least, limit)
  }

  require every at, market in problem.markets {
    only_rules_out_full_limits(market, bounds[at], rooms, open[at])
  }

  claim every rivals: Rivals {
    if are_within(bounds, rivals.mixes) and is_affordable(problem, rivals.mixes) {
      are_within(open, rivals.mixes)
    }
  } by {
    prove every limit in 0..rooms.size {
      if rooms[limit] == 0 {
        every at, mix in least {
          agree_where_due(problem.markets[at].options, mix, rivals.mixes[at], limit)
        }
      }
    } by {
      paid_more_overall(problem.markets, least, rivals.mixes, limit)
    }
  }
}

proof fn more_is_no_better(problem: Problem, bounds: [Bounds]) {
  least = bounds.map(each => each.least)

  require bounds.size == problem.markets.size, not is_affordable(problem, least)

  claim has_no_plan(problem, bounds)

  prove every rivals: Rivals {
    if are_within(bounds, rivals.mixes) { not is_affordable(problem, rivals.mixes) }
  } by {
    prove every limit in 0..problem.rooms.size {
      total_paid(problem.markets, least, limit) <= total_paid(problem.markets, rivals.mixes, limit)
    } by {
      paid_more_overall(problem.markets, least, rivals.mixes, limit)
    }
  }
}

pub proof fn paid_more_overall(markets: [Market], less: [Mix], more: [Mix], limit: Int) {
  require less.size == more.size, more.size <= markets.size
  require every at, mix in less { is_at_most(mix, more[at]) }
  decreases less.size
  claim total_paid(markets, less, limit) <= total_paid(markets, more, limit)
  claim if total_paid(markets, less, limit) == total_paid(markets, more, limit) {
    every at, mix in less { agree_where_due(markets[at].options, mix, more[at], limit) }
  }

  last = less.size - 1
  if last >= 0 {
    paid_more_overall(markets, less[..last], more[..last], limit)
    paid_more(markets[last], less[last], more[last], limit)
  }
}

pub spec fn is_at_most(less: [Int], more: [Int]) -> Bool {
  less.size == more.size and every at, servers in less { servers <= more[at] }
}

spec fn agree_where_due(options: [Option], mix: [Int], other: [Int], limit: Int) -> Bool {
  every at in 0..min(options.size, min(mix.size, other.size)) {
    if due_on(options[at], limit) > 0 { mix[at] == other[at] }
  }
}

proof fn paid_more(market: Market, less: [Int], more: [Int], limit: Int) {
  require is_at_most(less, more)
  decreases less.size
  claim paid(market.options, less, limit) <= paid(market.options, more, limit)
  claim if paid(market.options, less, limit) == paid(market.options, more, limit) {
    agree_where_due(market.options, less, more, limit)
  }

  if less.size > 0 {
    paid_more(market, less[..less.size - 1], more[..less.size - 1], limit)
  }
}
