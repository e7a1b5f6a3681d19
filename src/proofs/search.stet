// Why a floor for the widest bounds is one for every plan.
//
// Cut each of a rival's purchases down to the most that's useful. It then pays no more in any year,
// and rents no more in any month or scenario.
part of search

proof fn widest_lose_nothing(problem: Problem, widest: [Bounds], floor: Int) {
  require are_all_widest(problem.markets, widest), is_floor_within(problem, widest, floor)
  claim is_never_beaten(problem, floor)

  prove every rivals: Rivals {
    if are_mixes_for(problem.markets, rivals.mixes) and is_affordable(problem, rivals.mixes) {
      floor <= total_cost(problem.markets, rivals.mixes)
    }
  } by {
    trimming_all_helps(problem, widest, rivals.mixes)
  }
}

proof fn widest_miss_no_plan(problem: Problem, widest: [Bounds]) {
  require are_all_widest(problem.markets, widest), has_no_plan_within(problem, widest)
  claim is_impossible(problem)

  prove every rivals: Rivals {
    if are_mixes_for(problem.markets, rivals.mixes) { not is_affordable(problem, rivals.mixes) }
  } by {
    if is_affordable(problem, rivals.mixes) { trimming_all_helps(problem, widest, rivals.mixes) }
  }
}

spec fn are_all_widest(markets: [Market], widest: [Bounds]) -> Bool {
  widest.size == markets.size and every at, market in markets { are_widest(market, widest[at]) }
}

spec fn all_trimmed(widest: [Bounds], mixes: [Mix]) -> Rivals {
  Rivals {
    mixes: range_list(0, min(widest.size, mixes.size)).map(at => trimmed(widest[at], mixes[at])),
  }
}

proof fn trimming_all_helps(problem: Problem, widest: [Bounds], mixes: [Mix]) {
  markets = problem.markets

  require are_all_widest(markets, widest),
    are_mixes_for(markets, mixes),
    is_affordable(problem, mixes)

  smaller = all_trimmed(widest, mixes)
  claim are_within(widest, smaller.mixes) and is_affordable(problem, smaller.mixes)
  claim total_cost(markets, smaller.mixes) <= total_cost(markets, mixes)

  prove every at, market in markets {
    is_no_worse(market, smaller.mixes[at], mixes[at]) and is_within(widest[at], smaller.mixes[at])
  } by {
    trimming_helps(market, widest[at], mixes[at])
  }

  prove every limit in 0..problem.rooms.size {
    total_spent(markets, smaller.mixes, limit) <= total_spent(markets, mixes, limit)
  } by {
    prove every at, market in markets {
      spent(market, smaller.mixes[at], limit) <= spent(market, mixes[at], limit)
    } by {
      trimming_spends_no_more(market, widest[at], mixes[at], limit)
    }
  }
}

proof fn trimming_spends_no_more(market: Market, widest: Bounds, mix: [Int], limit: Int) {
  require are_widest(market, widest), is_mix_for(market, mix)

  smaller = trimmed(widest, mix)
  claim spent(market, smaller, limit) <= spent(market, mix, limit)

  relaxation.paid_more(market, smaller, mix, limit)
  prove every month, held in market.already_committed {
    metered_in(market, limit, month, held + servers_added(market.options, smaller, month))
      <= metered_in(market, limit, month, held + servers_added(market.options, mix, month))
  } by {
    trimming_rents_no_more(market, widest, mix, month, limit)
  }
}

spec fn trimmed(bounds: Bounds, mix: [Int]) -> List<Int> {
  range_list(0, min(mix.size, bounds.most.size)).map(at => min(mix[at], bounds.most[at]))
}

spec fn is_no_worse(market: Market, mix: [Int], other: [Int]) -> Bool {
  is_at_most(mix, other) and mix_cost(market, mix) <= mix_cost(market, other)
}

proof fn trimming_helps(market: Market, widest: Bounds, mix: [Int]) {
  require are_widest(market, widest), is_mix_for(market, mix)

  smaller = trimmed(widest, mix)
  claim is_no_worse(market, smaller, mix) and is_within(widest, smaller)

  options = market.options
  prove every at, option in options {
    smaller[at] * price(option.contract) <= mix[at] * price(option.contract)
  }

  prove over_mix(options, smaller, option => price(option.contract))
    <= over_mix(options, mix, option => price(option.contract))
  prove every month, held in market.already_committed {
    month_rental(market, month, held + servers_added(options, smaller, month))
      <= month_rental(market, month, held + servers_added(options, mix, month))
  } by {
    trimming_rents_no_more(market, widest, mix, month, 0)
  }
}

proof fn trimming_rents_no_more(
  market: Market,
  widest: Bounds,
  mix: [Int],
  month: Int,
  limit: Int,
) {
  require are_widest(market, widest), is_mix_for(market, mix), 0 <= month < market.forecast.size

  (options, smaller) = (market.options, trimmed(widest, mix))
  after = market.already_committed[month] + servers_added(options, smaller, month)
  before = market.already_committed[month] + servers_added(options, mix, month)
  claim month_rental(market, month, after) <= month_rental(market, month, before)
  claim metered_in(market, limit, month, after) <= metered_in(market, limit, month, before)

  levels = market.forecast[month].levels

  // If an option that serves the month was trimmed, it alone still covers the peak. Otherwise the
  // month has the same servers.
  if range_list(0, mix.size)
        .first_where(at => serves(options[at], month) == 1 and smaller[at] != mix[at])
      is some(at) {
    one_option_adds(options, smaller, month, at)
    prove every level in levels { level.key <= after }
    prove every meter in market.meters { is_covered(meter, month, after) }
    prove metered_in(market, limit, month, after) == 0
  }
}

proof fn one_option_adds(options: [Option], mix: [Int], month: Int, at: Int) {
  require 0 <= at < mix.size <= options.size, every servers in mix { servers >= 0 }
  claim mix[at] * serves(options[at], month) <= servers_added(options, mix, month)
}
