// Why a cost that no mixes beat is one that no purchases beat.
//
// Every allowed purchase is on one of its market's options. So any legal purchases add up to mixes
// with the same cost, and the same spending toward each limit.
part of plan

spec fn is_problem_for(
  problem: Problem,
  portfolio: Portfolio,
  demands: [Demand],
  budgets: [Budget],
) -> Bool {
  demand.covers(portfolio, demands)
    and has_markets_for(problem, portfolio, demands)
    and has_rooms_for(problem, portfolio, budgets)
}

proof fn no_purchases_beat(
  problem: Problem,
  portfolio: Portfolio,
  demands: [Demand],
  budgets: [Budget],
  floor: Int,
) {
  require is_problem_for(problem, portfolio, demands, budgets), is_never_beaten(problem, floor)
  claim every others: List<Entry> {
    if are_legal(portfolio, demands, budgets, others) {
      floor <= plan_cost(portfolio, demands, others)
    }
  } by {
    legal_mixes_fit(problem, portfolio, demands, budgets, others)
  }
}

proof fn no_purchases_fit(
  problem: Problem,
  portfolio: Portfolio,
  demands: [Demand],
  budgets: [Budget],
) {
  require is_problem_for(problem, portfolio, demands, budgets), is_impossible(problem)
  claim every others: List<Entry> { not are_legal(portfolio, demands, budgets, others) } by {
    if are_legal(portfolio, demands, budgets, others) {
      legal_mixes_fit(problem, portfolio, demands, budgets, others)
    }
  }
}

proof fn legal_mixes_fit(
  problem: Problem,
  portfolio: Portfolio,
  demands: [Demand],
  budgets: [Budget],
  purchases: [Entry],
) {
  require is_problem_for(problem, portfolio, demands, budgets),
    are_legal(portfolio, demands, budgets, purchases)

  rivals = Rivals { mixes: mixes_for(problem.markets, purchases) }
  claim are_mixes_for(problem.markets, rivals.mixes) and is_affordable(problem, rivals.mixes)
  claim total_cost(problem.markets, rivals.mixes) == plan_cost(portfolio, demands, purchases)

  mixes_match(problem, portfolio, demands, budgets, purchases)
  prove every at, room in problem.rooms {
    total_spent(problem.markets, rivals.mixes, at) <= room * cent
  } by {
    rental_matches(problem, portfolio, demands, purchases, at)
    fits_room(portfolio, demands, budgets, purchases, problem.limits[at], room)
  }
}

spec fn rental_toward(
  portfolio: Portfolio,
  demands: [Demand],
  purchases: [Entry],
  limit: Limit,
) -> Int {
  scenario = limit.scenario else return 0
  scenario_rental(portfolio, demands, purchases, limit.year, scenario)
}

proof fn fits_room(
  portfolio: Portfolio,
  demands: [Demand],
  budgets: [Budget],
  purchases: [Entry],
  limit: Limit,
  room: Int,
) {
  require are_legal(portfolio, demands, budgets, purchases),
    is_room_for(room, limit, portfolio, budgets)
  claim billed_in(portfolio.fiscal.calendar, purchases, limit.year) * cent
      + rental_toward(portfolio, demands, purchases, limit)
    <= room * cent
}

proof fn rental_matches(
  problem: Problem,
  portfolio: Portfolio,
  demands: [Demand],
  purchases: [Entry],
  at: Int,
) {
  require demand.covers(portfolio, demands), has_markets_for(problem, portfolio, demands)
  require are_allowed(portfolio, purchases), 0 <= at < problem.limits.size

  (markets, limit) = (problem.markets, problem.limits[at])
  mixes = mixes_for(markets, purchases)
  claim total_spent(markets, mixes, at)
    == total_paid(markets, mixes, at) * cent + rental_toward(portfolio, demands, purchases, limit)

  if limit.scenario is some(scenario) {
    prove every place, market in markets {
      spent(market, mixes[place], at)
        == paid(market.options, mixes[place], at) * cent + service_rental(
          portfolio,
          portfolio.services[place],
          demands[place],
          purchases,
          limit.year,
          scenario,
        )
    } by {
      mix_is_listed(market, bought_for(market.service, purchases))
      hours_match(market, portfolio, demands[place], purchases, mixes[place], limit, at)
    }
  } else {
    prove every place, market in markets { metered(market, mixes[place], at) == 0 }
  }
}

proof fn hours_match(
  market: Market,
  portfolio: Portfolio,
  needed: Demand,
  purchases: [Entry],
  mix: [Int],
  limit: Limit,
  at: Int,
) {
  require 0 <= at < market.meters.size, is_meter_for(market.meters[at], portfolio, needed, limit)
  require is_listed_by(market, mix, bought_for(market.service, purchases)),
    market.first_month == portfolio.first_month
  require every forecast in needed.by_scenario { forecast.size == market.forecast.size }
  claim if limit.scenario is some(scenario) {
    needed.by_scenario.get(scenario) is some(forecast)
      and metered(market, mix, at)
        == hours_rented(portfolio, market.service, forecast, purchases, limit.year)
  }
}

spec fn mixes_for(markets: [Market], purchases: [Entry]) -> List<List<Int>> {
  markets.map(market => mix_for(market.options, bought_for(market.service, purchases)))
}

spec fn mix_for(options: [Option], purchases: [Entry]) -> List<Int> {
  claim result.size == options.size and every servers in result { servers >= 0 }

  entry = purchases.last() else return options.map(_ => 0)
  rest = mix_for(options, purchases[..purchases.size - 1])
  at = options.find_where(option => is_option_for(option, entry.contract)) else return rest
  rest.with_item_at(at, rest[at] + entry.contract.servers)
}

proof fn mixes_match(
  problem: Problem,
  portfolio: Portfolio,
  demands: [Demand],
  budgets: [Budget],
  purchases: [Entry],
) {
  require has_markets_for(problem, portfolio, demands), has_rooms_for(problem, portfolio, budgets)
  require are_allowed(portfolio, purchases)

  (markets, calendar) = (problem.markets, portfolio.fiscal.calendar)
  mixes = mixes_for(markets, purchases)
  claim total_cost(markets, mixes) == plan_cost(portfolio, demands, purchases)
  claim every at, limit in problem.limits {
    total_paid(markets, mixes, at) == billed_in(calendar, purchases, limit.year)
  }

  prove every at, market in markets {
    mix_cost(market, mixes[at]) == cost_in(market, purchases)
  } by {
    mix_is_listed(market, bought_for(market.service, purchases))
  }

  prove every at, limit in problem.limits {
    total_paid(markets, mixes, at) == billed_in(calendar, purchases, limit.year)
  } by {
    prove every place, market in markets {
      paid(market.options, mixes[place], at)
        == billed_in(calendar, bought_for(market.service, purchases), limit.year)
    } by {
      mix_pays_the_bills(
        market,
        calendar,
        problem.limits,
        at,
        bought_for(market.service, purchases),
      )
    }

    bills_by_service(portfolio, purchases, limit.year)
  }
}

spec fn are_on_options(options: [Option], purchases: [Entry]) -> Bool {
  every entry in purchases {
    any option in options { is_option_for(option, entry.contract) }
  }
}

proof fn mix_is_listed(market: Market, purchases: [Entry]) {
  require are_on_options(market.options, purchases)

  options = market.options
  claim is_listed_by(market, mix_for(options, purchases), purchases)

  same_total(options, purchases, option => price(option.contract), entry => price(entry.contract))
  prove every month in 0..market.forecast.size {
    servers_bought(purchases, market.first_month + month)
      == servers_added(options, mix_for(options, purchases), month)
  } by {
    same_total(
      options,
      purchases,
      option => serves(option, month),
      entry => servers_in(entry.contract, market.first_month + month),
    )
  }
}

proof fn mix_pays_the_bills(
  market: Market,
  calendar: FiscalCalendar,
  limits: [Limit],
  at: Int,
  purchases: [Entry],
) {
  options = market.options

  require are_on_options(options, purchases), 0 <= at < limits.size
  require every option in options { has_payments_for(option, calendar, limits) }

  claim paid(options, mix_for(options, purchases), at)
    == billed_in(calendar, purchases, limits[at].year)

  first = months.year_start(calendar, limits[at].year)
  prove every entry in purchases {
    every option in options {
      if is_option_for(option, entry.contract) {
        billed_between(entry.contract, first, first + 12)
          == entry.contract.servers * due_on(option, at)
      }
    }
  } by {
    contracts.bills_scale(entry.contract, first, first + 12)
  }

  same_total(
    options,
    purchases,
    option => due_on(option, at),
    entry => billed_between(entry.contract, first, first + 12),
  )
}

// Whatever is in proportion to a purchase's servers has the same total over the mix.
proof fn same_total(
  options: [Option],
  purchases: [Entry],
  each_server: fn(Option) -> Int,
  whole: fn(Entry) -> Int,
) {
  require are_on_options(options, purchases)
  require every entry in purchases {
    every option in options {
      if is_option_for(option, entry.contract) {
        whole(entry) == entry.contract.servers * each_server(option)
      }
    }
  }

  decreases purchases.size
  claim over_mix(options, mix_for(options, purchases), each_server) == purchases.sum(whole)

  if purchases.last() is some(entry)
      and options.find_where(option => is_option_for(option, entry.contract)) is some(at) {
    rest = purchases[..purchases.size - 1]
    same_total(options, rest, each_server, whole)
    more_on_one_option(options, mix_for(options, rest), at, entry.contract.servers, each_server)
  }
}

proof fn more_on_one_option(
  options: [Option],
  mix: [Int],
  at: Int,
  servers: Int,
  each_server: fn(Option) -> Int,
) {
  require 0 <= at < mix.size <= options.size
  decreases mix.size

  more = mix.with_item_at(at, mix[at] + servers)
  claim over_mix(options, more, each_server)
    == over_mix(options, mix, each_server) + servers * each_server(options[at])

  last = mix.size - 1
  prove over_mix(options, mix, each_server)
    == over_mix(options, mix[..last], each_server) + mix[last] * each_server(options[last])
  prove over_mix(options, more, each_server)
    == over_mix(options, more[..last], each_server) + more[last] * each_server(options[last])
  if at < last {
    more_on_one_option(options, mix[..last], at, servers, each_server)
    prove more[..last] == mix[..last].with_item_at(at, mix[at] + servers)
  } else {
    prove more[..last] == mix[..last]
  }
}

proof fn bills_by_service(portfolio: Portfolio, purchases: [Entry], year: Int) {
  require are_allowed(portfolio, purchases)

  (services, calendar) = (portfolio.services, portfolio.fiscal.calendar)

  decreases purchases.size

  claim range_list(0, services.size)
      .sum(at => billed_in(calendar, bought_for(services[at], purchases), year))
    == billed_in(calendar, purchases, year)

  if purchases.last() is some(entry)
      and services.find_where(service => service.name == entry.service) is some(owner) {
    rest = purchases[..purchases.size - 1]
    bills_by_service(portfolio, rest, year)
    prove every at, service in services {
      billed_in(calendar, bought_for(service, purchases), year)
        == billed_in(calendar, bought_for(service, rest), year)
          + if at == owner { billed_in(calendar, [entry], year) } else { 0 }
    }
  }
}
