// Why a mix with no negative cycle is the cheapest.
//
// The distances put a value on a server in each month. A server that could be bought is charged at
// least its months' value, and one that could be canceled at most that. The value also lies between
// the rental curve's two slopes. So whatever a rival saves in rental, it pays in charges.
part of flow

spec fn is_settled(arcs: [Arc], distance: [Cost]) -> Bool {
  every arc in arcs {
    0 <= arc.from < distance.size
      and 0 <= arc.to < distance.size
      and distance[arc.to] <= distance[arc.from] + arc.cost
  }
}

spec fn has_arc(arcs: [Arc], from: Int, to: Int, cost: Int) -> Bool {
  any arc in arcs { arc.from == from and arc.to == to and arc.cost == cost }
}

// A month's rental with `extra` servers more than the mix has.
spec fn rental_with(market: Market, tariff: Tariff, mix: [Int], month: Int, extra: Int) -> Int {
  require 0 <= month < market.forecast.size

  charged_in(
    market,
    tariff,
    month,
    market.already_committed[month] + servers_added(market.options, mix, month) + extra,
  )
}

// Each of these says that one kind of arc is there for one server, up to `end` or from `start` on.
spec fn can_rent_more(market: Market, tariff: Tariff, mix: [Int], arcs: [Arc], end: Int) -> Bool {
  every month in 0..min(end, market.forecast.size) {
    has_arc(
      arcs,
      month,
      month + 1,
      rental_with(market, tariff, mix, month, -1) - rental_with(market, tariff, mix, month, 0),
    )
  }
}

spec fn can_rent_less(market: Market, tariff: Tariff, mix: [Int], arcs: [Arc], start: Int) -> Bool {
  every month in max(start, 0)..market.forecast.size {
    has_arc(
      arcs,
      month + 1,
      month,
      rental_with(market, tariff, mix, month, 1) - rental_with(market, tariff, mix, month, 0),
    )
  }
}

spec fn can_buy(
  market: Market,
  bounds: Bounds,
  tariff: Tariff,
  mix: [Int],
  arcs: [Arc],
  end: Int,
) -> Bool {
  require mix.size == tariff.charges.size == market.options.size

  every at, option in market.options {
    if at < end and bounds.most.get(at) is some(most) and mix[at] < most {
      has_arc(arcs, option.from, option.to, tariff.charges[at])
    }
  }
}

spec fn can_cancel(
  market: Market,
  bounds: Bounds,
  tariff: Tariff,
  mix: [Int],
  arcs: [Arc],
  start: Int,
) -> Bool {
  require mix.size == tariff.charges.size == market.options.size

  every at, option in market.options {
    if at >= start and bounds.least.get(at) is some(least) and mix[at] > least {
      has_arc(arcs, option.to, option.from, -tariff.charges[at])
    }
  }
}

spec fn has_every_arc(
  market: Market,
  bounds: Bounds,
  tariff: Tariff,
  mix: [Int],
  arcs: [Arc],
) -> Bool {
  mix.size == tariff.charges.size == market.options.size
    and can_rent_more(market, tariff, mix, arcs, market.forecast.size)
    and can_rent_less(market, tariff, mix, arcs, 0)
    and can_buy(market, bounds, tariff, mix, arcs, mix.size)
    and can_cancel(market, bounds, tariff, mix, arcs, 0)
}

proof fn settled_is_unbeaten(
  market: Market,
  bounds: Bounds,
  tariff: Tariff,
  mix: [Int],
  arcs: [Arc],
  distance: [Cost],
) {
  require has_every_arc(market, bounds, tariff, mix, arcs)
  require distance.size == market.forecast.size + 1, is_settled(arcs, distance)
  require bounds.least.size == mix.size
  claim is_unbeaten(market, bounds, tariff, mix)

  prove every rival: Rival {
    if is_within(bounds, rival.mix) {
      charged(market, tariff, mix) <= charged(market, tariff, rival.mix)
    }
  } by {
    charges_outweigh_value(market, bounds, tariff, mix, arcs, distance, rival.mix)
    value_outweighs_rental(market, bounds, tariff, mix, arcs, distance, rival.mix)
    value_either_way(market, distance, mix)
    value_either_way(market, distance, rival.mix)
  }
}

spec fn value_by_option(market: Market, distance: [Cost], mix: [Int]) -> Int {
  require distance.size == market.forecast.size + 1, mix.size == market.options.size

  range_list(0, mix.size)
    .sum(at => mix[at] * (distance[market.options[at].to] - distance[market.options[at].from]))
}

spec fn value_by_month(market: Market, distance: [Cost], mix: [Int]) -> Int {
  require distance.size == market.forecast.size + 1

  range_list(0, market.forecast.size).sum(
    month => servers_added(market.options, mix, month) * (distance[month + 1] - distance[month])
  )
}

proof fn value_either_way(market: Market, distance: [Cost], mix: [Int]) {
  require distance.size == market.forecast.size + 1, mix.size == market.options.size
  claim value_by_option(market, distance, mix) == value_by_month(market, distance, mix)

  value_so_far(market.options, distance, mix, market.forecast.size)
}

// The same, for the months before `end`.
proof fn value_so_far(options: [Option], distance: [Cost], mix: [Int], end: Int) {
  require 0 <= end < distance.size, mix.size == options.size
  require every option in options { 0 <= option.from <= option.to }
  decreases end
  claim range_list(0, mix.size).sum(at => mix[at] * value_before(options[at], distance, end))
    == range_list(0, end)
      .sum(month => servers_added(options, mix, month) * (distance[month + 1] - distance[month]))

  if end > 0 {
    value_so_far(options, distance, mix, end - 1)
    one_more_month(options, distance, mix, end - 1)
  }
}

spec fn value_before(option: Option, distance: [Cost], end: Int) -> Int {
  (distance.get(min(option.to, end)) else 0) - (distance.get(min(option.from, end)) else 0)
}

proof fn one_more_month(options: [Option], distance: [Cost], mix: [Int], month: Int) {
  require 0 <= month < distance.size - 1, mix.size == options.size
  require every option in options { 0 <= option.from <= option.to }
  claim range_list(0, mix.size).sum(at => mix[at] * value_before(options[at], distance, month + 1))
    == range_list(0, mix.size).sum(at => mix[at] * value_before(options[at], distance, month))
      + servers_added(options, mix, month) * (distance[month + 1] - distance[month])

  value = distance[month + 1] - distance[month]
  prove every at in 0..mix.size {
    mix[at] * value_before(options[at], distance, month + 1)
      == mix[at] * value_before(options[at], distance, month)
        + value * (mix[at] * serves(options[at], month))
  } by {
    cases options[at].from <= month < options[at].to
  }

  sum_scaled(
    range_list(0, mix.size),
    value,
    at => mix[at] * serves(options[at], month),
    at => value * (mix[at] * serves(options[at], month)),
  )
}

proof fn charges_outweigh_value(
  market: Market,
  bounds: Bounds,
  tariff: Tariff,
  mix: [Int],
  arcs: [Arc],
  distance: [Cost],
  rival: [Int],
) {
  require has_every_arc(market, bounds, tariff, mix, arcs)
  require distance.size == market.forecast.size + 1, is_settled(arcs, distance)
  require rival.size == mix.size, is_within(bounds, rival)
  claim range_list(0, mix.size).sum(at => mix[at] * tariff.charges[at])
      - value_by_option(market, distance, mix)
    <= range_list(0, mix.size).sum(at => rival[at] * tariff.charges[at])
      - value_by_option(market, distance, rival)

  prove every at in 0..mix.size {
    value = distance[market.options[at].to] - distance[market.options[at].from]
    mix[at] * tariff.charges[at] - mix[at] * value
      <= rival[at] * tariff.charges[at] - rival[at] * value
  }
}

proof fn value_outweighs_rental(
  market: Market,
  bounds: Bounds,
  tariff: Tariff,
  mix: [Int],
  arcs: [Arc],
  distance: [Cost],
  rival: [Int],
) {
  require has_every_arc(market, bounds, tariff, mix, arcs)
  require distance.size == market.forecast.size + 1, is_settled(arcs, distance)
  claim charged_rental(market, tariff, mix) + value_by_month(market, distance, mix)
    <= charged_rental(market, tariff, rival) + value_by_month(market, distance, rival)

  prove every month in 0..market.forecast.size {
    value = distance[month + 1] - distance[month]
    rental_with(market, tariff, mix, month, 0) + servers_added(market.options, mix, month) * value
      <= rental_with(market, tariff, rival, month, 0)
        + servers_added(market.options, rival, month) * value
  } by {
    between_slopes(
      market,
      tariff,
      month,
      servers_added(market.options, mix, month),
      servers_added(market.options, rival, month),
      distance[month + 1] - distance[month],
    )
  }
}

proof fn between_slopes(
  market: Market,
  tariff: Tariff,
  month: Int,
  added: Int,
  other: Int,
  value: Int,
) {
  require 0 <= month < market.forecast.size

  committed = market.already_committed[month] + added
  here = charged_in(market, tariff, month, committed)

  require here - charged_in(market, tariff, month, committed + 1)
    <= value
    <= charged_in(market, tariff, month, committed - 1) - here

  claim here + added * value
    <= charged_in(market, tariff, month, market.already_committed[month] + other) + other * value

  there = market.already_committed[month] + other
  charges_are_convex(market, tariff, month, committed, there)
}

spec fn next_toward(from: Int, to: Int) -> Int {
  if to >= from { from + 1 } else { from - 1 }
}

// `there` isn't below the line through `here` and `next`, which it's `steps` along.
spec fn is_above_line(here: Int, next: Int, there: Int, steps: Int) -> Bool {
  there >= here - (here - next) * steps
}

spec fn is_convex(amount: fn(Int) -> Int, from: Int, to: Int) -> Bool {
  is_above_line(amount(from), amount(next_toward(from, to)), amount(to), (to - from).abs())
}

// A month's charges are a sum of convex curves, none with a negative factor.
proof fn charges_are_convex(market: Market, tariff: Tariff, month: Int, from: Int, to: Int) {
  require 0 <= month < market.forecast.size
  claim is_convex(servers => charged_in(market, tariff, month, servers), from, to)

  levels = market.forecast[month].levels
  above_its_slopes(levels, from, to)
  meters_are_convex(market, tariff.hourly, month, from, to)
  sum_is_convex(
    servers => metered_charges(market, tariff.hourly, month, servers),
    servers => shortfall(levels, servers),
    market.service.hourly_rate.units,
    from,
    to,
  )
}

proof fn meters_are_convex(market: Market, hourly: [Charge], month: Int, from: Int, to: Int) {
  decreases hourly.size
  claim is_convex(servers => metered_charges(market, hourly, month, servers), from, to)

  last = hourly.size - 1
  if last >= 0 {
    rest = hourly[..last]
    meters_are_convex(market, rest, month, from, to)
    if market.meters.get(last) is some(meter)
        and meter.curves.get(month - meter.from) is some(curve) {
      above_its_slopes(curve.levels, from, to)
    }

    prove every servers in [from, next_toward(from, to), to] {
      metered_charges(market, hourly, month, servers)
        == metered_charges(market, rest, month, servers)
          + metered_in(market, last, month, servers) * hourly[last]
    }

    sum_is_convex(
      servers => metered_charges(market, rest, month, servers),
      servers => metered_in(market, last, month, servers),
      hourly[last],
      from,
      to,
    )
  }
}

proof fn sum_is_convex(
  first: fn(Int) -> Int,
  second: fn(Int) -> Int,
  factor: Int,
  from: Int,
  to: Int,
) {
  require is_convex(first, from, to), is_convex(second, from, to), factor >= 0
  claim is_convex(servers => first(servers) + second(servers) * factor, from, to)
}

spec fn hours_saved(market: Market, limit: Int, month: Int, nth: Int) -> Int {
  metered_in(market, limit, month, nth - 1) - metered_in(market, limit, month, nth)
}

// What the nth server saves in a month, counting only the limits before `end`.
spec fn saved_so_far(market: Market, tariff: Tariff, end: Int, month: Int, nth: Int) -> Int {
  require 0 <= month < market.forecast.size, 0 <= end <= tariff.hourly.size

  expected = month_rental(market, month, nth - 1) - month_rental(market, month, nth)
  metered_charges(market, tariff.hourly[..end], month, nth - 1)
    - metered_charges(market, tariff.hourly[..end], month, nth)
    + if tariff.counts_cost { expected } else { 0 }
}
