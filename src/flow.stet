// Finds one service's cheapest mix when there are no limits.
//
// This is a minimum-cost flow. The nodes are the boundaries between months. An arc that runs
// forward adds cover for the months that it spans, by buying or renting, and one that runs back
// gives cover up. A cycle is then a swap that leaves every month covered. Since rental costs are
// convex, a mix that no cycle improves is the cheapest, even among mixes with fractions of servers.
part proofs/flow

import ./curve { above_its_slopes, shortfall }
import ./market { Market, Mix, Option, is_enough, metered_in, month_rental, servers_added, serves }
import ./money { Cost }

// The fewest and the most servers that each option may have.
pub data Bounds { least: Mix, most: Mix }

pub spec fn is_within(bounds: Bounds, mix: [Int]) -> Bool {
  bounds.least.size == mix.size == bounds.most.size
    and every at, servers in mix { bounds.least[at] <= servers <= bounds.most[at] }
}

pub type Charge = Cost where it >= 0

// What a mix is charged for.
pub data Tariff {
  charges: List<Cost>,   // For a server on each option.
  hourly: List<Charge>,  // For a whole rented server-hour that counts toward each limit.
  counts_cost: Bool,     // The expected rental is charged too.
}

pub spec fn charged_in(market: Market, tariff: Tariff, month: Int, committed: Int) -> Int {
  require 0 <= month < market.forecast.size

  expected = if tariff.counts_cost { month_rental(market, month, committed) } else { 0 }
  expected + metered_charges(market, tariff.hourly, month, committed)
}

pub spec fn metered_charges(market: Market, hourly: [Charge], month: Int, committed: Int) -> Int {
  range_list(0, hourly.size)
    .sum(limit => metered_in(market, limit, month, committed) * hourly[limit])
}

pub spec fn charged_rental(market: Market, tariff: Tariff, mix: [Int]) -> Int {
  range_list(0, market.forecast.size).sum(month => {
    charged_in(
      market,
      tariff,
      month,
      market.already_committed[month] + servers_added(market.options, mix, month),
    )
  })
}

pub spec fn charged(market: Market, tariff: Tariff, mix: [Int]) -> Int {
  range_list(0, min(tariff.charges.size, mix.size)).sum(at => mix[at] * tariff.charges[at])
    + charged_rental(market, tariff, mix)
}

// Any list of numbers, however large.
pub spec data Rival { mix: List<Int> }

pub spec fn is_unbeaten(market: Market, bounds: Bounds, tariff: Tariff, mix: [Int]) -> Bool {
  every rival: Rival {
    if is_within(bounds, rival.mix) {
      charged(market, tariff, mix) <= charged(market, tariff, rival.mix)
    }
  }
}

pub spec fn are_widest(market: Market, bounds: Bounds) -> Bool {
  bounds.least.size == bounds.most.size == market.options.size
    and every at, option in market.options {
      bounds.least[at] == 0 and is_enough(market, option, bounds.most[at])
    }
}

pub fn Bounds.widest(market: Market) -> Bounds {
  claim are_widest(market, result)

  most = market.options.map(option => market.most_useful(option))
  Bounds { least: List.filled(most.size, 0), most }
}

pub fn Bounds.nearest(self, mix: Mix) -> Mix {
  List.filled_by(mix.size, at => mix[at].clamp(@least[at], @most[at]))
}

// Any `start` gives an answer of the same cost, but one that's close gives it sooner. It adds the
// number of arcs that it visits to `effort`.
pub fn cheapest(
  market: Market,
  bounds: Bounds,
  tariff: Tariff,
  start: Mix,
  edit effort: Int,
) -> Mix {
  require start.size == tariff.charges.size == bounds.least.size == market.options.size
  claim result.size == market.options.size
  claim is_unbeaten(market, bounds, tariff, result)

  var mix = bounds.nearest(start)

  // Swaps grow while they succeed, so that a million servers don't take a million swaps.
  var step = 1
  while step > 0 {
    invariant step > 0 or is_unbeaten(market, bounds, tariff, mix)

    arcs = possible_arcs(market, bounds, tariff, mix, step)
    match negative_cycle(market.forecast.size + 1, arcs, edit effort) {
      :found(cycle) => {
        for arc in cycle {
          if arc.option is some(at) {
            mix[at] += if arc.from < arc.to { step } else { -step }
          }
        }

        step *= 2
      }
      :ruled_out(distance) => {
        prove if step == 1 { is_unbeaten(market, bounds, tariff, mix) } by {
          settled_is_unbeaten(market, bounds, tariff, mix, arcs, distance)
        }

        step /= 2
      }
    }
  }

  mix
}

// An arc with no option is a change in rental.
data Arc { from: Int, to: Int, cost: Cost, option: Int? }

// The arcs that can carry `step` servers. Each is priced at its dearest server, so a cycle with a
// negative cost is a real saving.
fn possible_arcs(market: Market, bounds: Bounds, tariff: Tariff, mix: Mix, step: Int) -> List<Arc> {
  require mix.size == tariff.charges.size == market.options.size
  claim if step == 1 { has_every_arc(market, bounds, tariff, mix, result) }

  capacity = market.capacity(mix)
  var arcs = List<Arc>()
  for month, cost in savings(market, tariff, capacity, 1 - step) {
    invariant if step == 1 { can_rent_more(market, tariff, mix, arcs, month) }

    arcs.push(Arc { from: month, to: month + 1, cost, option: none })
  }

  for at, option in market.options {
    invariant if step == 1 { can_rent_more(market, tariff, mix, arcs, capacity.size) }
    invariant if step == 1 { can_buy(market, bounds, tariff, mix, arcs, at) }

    if mix[at] + step > bounds.most[at] { continue }
    arcs.push(Arc { from: option.from, to: option.to, cost: tariff.charges[at], option: at })
  }

  // Arcs are listed in the order that a path would take them, so that the search needs few passes.
  spec forward = arcs
  for month, saving in reverse savings(market, tariff, capacity, step) {
    invariant if step == 1 { can_rent_less(market, tariff, mix, arcs, month) }

    arcs.push(Arc { from: month + 1, to: month, cost: -saving, option: none })
  }

  for at, option in reverse market.options {
    invariant every arc in forward { arcs.has(arc) }
    invariant if step == 1 { can_rent_less(market, tariff, mix, arcs, 0) }
    invariant if step == 1 { can_cancel(market, bounds, tariff, mix, arcs, at) }

    if mix[at] - step < bounds.least[at] { continue }
    arcs.push(Arc { from: option.to, to: option.from, cost: -tariff.charges[at], option: at })
  }

  arcs
}

// The charges for rental that one server saves in each month, if it's `beyond` past the capacity.
fn savings(market: Market, tariff: Tariff, capacity: [Int], beyond: Int) -> List<Cost> {
  require capacity.size == market.forecast.size
  claim result.size == capacity.size
  claim every month, saving in result {
    nth = capacity[month] + beyond
    saving == charged_in(market, tariff, month, nth - 1) - charged_in(market, tariff, month, nth)
  }

  var saved = List.filled_by(capacity.size, month => {
    if tariff.counts_cost { market.saving(month, capacity[month] + beyond) } else { 0 }
  })

  for limit, charge in tariff.hourly {
    invariant saved.size == capacity.size
    invariant every month, saving in saved {
      saving == saved_so_far(market, tariff, limit, month, capacity[month] + beyond)
    }

    prove every month, committed in capacity {
      nth = committed + beyond
      saved_so_far(market, tariff, limit + 1, month, nth)
        == saved_so_far(market, tariff, limit, month, nth)
          + hours_saved(market, limit, month, nth) * charge
    }

    if charge == 0 { continue }
    meter = market.meters[limit]
    spec before = saved
    for at, curve in meter.curves {
      invariant every month, saving in saved {
        more = hours_saved(market, limit, month, capacity[month] + beyond) * charge
        saving == before[month] + if month < meter.from + at { more } else { 0 }
      }

      saved[meter.from + at] += i128(curve.busy_hours(capacity[meter.from + at] + beyond)) * charge
    }
  }

  saved
}

// A distance for each node, which no arc can shorten, shows that there is no negative cycle.
type Cycle = found(List<Arc>) | ruled_out(List<Cost>)

// Bellman-Ford, which stops as soon as the arcs that last reached each node form a cycle.
fn negative_cycle(node_count: Int, arcs: [Arc], edit effort: Int) -> Cycle {
  claim if result is :ruled_out(distance) {
    distance.size == node_count and is_settled(arcs, distance)
  }

  var distance = List.filled(node_count, Cost(0))
  var reached_by = List<Arc?>.filled(node_count, none)
  loop {
    effort += arcs.size
    var has_changed = false
    for arc in arcs {
      through = distance[arc.from] + arc.cost
      if through < distance[arc.to] {
        distance[arc.to] = through
        reached_by[arc.to] = arc
        has_changed = true
      }
    }

    if not has_changed { return :ruled_out(distance) }
    if node_on_cycle(reached_by) is some(node) { return :found(cycle_through(reached_by, node)) }
  }
}

fn node_on_cycle(reached_by: [Arc?]) -> Int? {
  var visited_from = List<Int?>.filled(reached_by.size, none)
  for origin in 0..reached_by.size {
    var node = origin
    while visited_from[node] is none and reached_by[node] is some(arc) {
      visited_from[node] = origin
      node = arc.from
    }

    if visited_from[node] == origin { return node }
  }

  none
}

fn cycle_through(reached_by: [Arc?], first: Int) -> List<Arc> {
  var cycle = List<Arc>(), node = first
  loop {
    arc = reached_by[node] else panic("every node on a cycle was reached")
    cycle.push(arc)
    node = arc.from
    if node == first { return cycle }
  }
}
