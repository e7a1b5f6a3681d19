// Why a floor for the widest bounds is one for every plan.
//
// Cut each of a rival's purchases down to the most that's useful. It then pays no more in any year,
// and rents no more in any month.
part of search

proof fn widest_lose_nothing(problem: Problem, widest: [Bounds], floor: Int) {
  markets = problem.markets

  require widest.size == markets.size,
    every at, market in markets { are_widest(market, widest[at]) }
  require is_floor(problem, widest, floor)

  claim is_never_beaten(problem, floor)

  prove every rivals: Rivals {
    if are_mixes_for(markets, rivals.mixes) and is_affordable(problem, rivals.mixes) {
      floor <= total_cost(markets, rivals.mixes)
    }
  } by {
    smaller = Rivals {
      mixes: range_list(0, markets.size).map(at => trimmed(widest[at], rivals.mixes[at])),
    }

    prove every at, market in markets {
      is_no_worse(market, smaller.mixes[at], rivals.mixes[at])
        and is_within(widest[at], smaller.mixes[at])
    } by {
      trimming_helps(market, widest[at], rivals.mixes[at])
    }

    prove every year, room in problem.rooms {
      total_paid(markets, smaller.mixes, year) <= room
    } by {
      relaxation.paid_more_overall(markets, smaller.mixes, rivals.mixes, year)
    }

    prove total_cost(markets, smaller.mixes) <= total_cost(markets, rivals.mixes)
  }
}

spec fn trimmed(bounds: Bounds, mix: [Int]) -> List<Int> {
  range_list(0, min(mix.size, bounds.most.size)).map(at => min(mix[at], bounds.most[at]))
}

spec fn is_no_worse(market: Market, mix: [Int], other: [Int]) -> Bool {
  is_at_most(mix, other) and mix_cost(market, mix) <= mix_cost(market, other)
}

proof fn trimming_helps(market: Market, widest: Bounds, mix: [Int]) {
  require are_widest(market, widest), is_mix_for(market, mix)

  smaller = trimmed(widest, mix)
  claim is_no_worse(market, smaller, mix) and is_within(widest, smaller)

  options = market.options
  prove every at, option in options {
    smaller[at] * price(option.contract) <= mix[at] * price(option.contract)
  }

  prove over_mix(options, smaller, option => price(option.contract))
    <= over_mix(options, mix, option => price(option.contract))
  prove every month, existing in market.existing {
    rental_in(market, month, existing + servers_added(options, smaller, month))
      <= rental_in(market, month, existing + servers_added(options, mix, month))
  } by {
    trimming_rents_no_more(market, widest, mix, month)
  }
}

proof fn trimming_rents_no_more(market: Market, widest: Bounds, mix: [Int], month: Int) {
  require are_widest(market, widest), is_mix_for(market, mix), 0 <= month < market.forecast.size

  (options, smaller) = (market.options, trimmed(widest, mix))
  after = market.existing[month] + servers_added(options, smaller, month)
  before = market.existing[month] + servers_added(options, mix, month)
  claim rental_in(market, month, after) <= rental_in(market, month, before)

  levels = market.forecast[month].levels

  // If an option that serves the month was trimmed, it alone still covers the peak. Otherwise the
  // month has the same servers.
  if range_list(0, mix.size)
        .first_where(at => serves(options[at], month) == 1 and smaller[at] != mix[at])
      is some(at) {
    one_option_adds(options, smaller, month, at)
    prove every level in levels { level.key <= after }
  }
}

proof fn one_option_adds(options: [Option], mix: [Int], month: Int, at: Int) {
  require 0 <= at < mix.size <= options.size, every servers in mix { servers >= 0 }
  claim mix[at] * serves(options[at], month) <= servers_added(options, mix, month)
}
