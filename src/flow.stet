// Finds one service's cheapest mix when there are no caps.
//
// This is a minimum-cost flow. The nodes are the boundaries between months. An arc that runs
// forward adds cover for the months that it spans, by buying or renting, and one that runs back
// gives cover up. A cycle is then a swap that leaves every month covered. Since rental costs are
// convex, a mix that no cycle improves is the cheapest, even among mixes with fractions of servers.
import ./market { Market, Mix }
import ./money { Cost }

// The fewest and the most servers that each option may have.
pub data Bounds { least: Mix, most: Mix }

pub fn Bounds.widest(market: Market) -> Bounds {
  most = market.options.map(option => market.most_useful(option))
  Bounds { least: List.filled(most.size, 0), most }
}

pub fn Bounds.nearest(self, mix: Mix) -> Mix {
  List.filled_by(mix.size, at => mix[at].clamp(@least[at], @most[at]))
}

// `charges` is what a server costs on each option. Any `start` gives an answer of the same cost,
// but one that's close gives it sooner. It adds the number of arcs that it visits to `effort`.
pub fn cheapest(
  market: Market,
  bounds: Bounds,
  charges: [Cost],
  start: Mix,
  edit effort: Int,
) -> Mix {
  var mix = bounds.nearest(start)

  // Swaps grow while they succeed, so that a million servers don't take a million swaps.
  var step = 1
  while step > 0 {
    arcs = possible_arcs(market, bounds, charges, mix, step)
    if negative_cycle(market.forecast.size + 1, arcs, edit effort) is some(cycle) {
      for arc in cycle {
        if arc.option is some(at) {
          mix[at] += if arc.from < arc.to { step } else { -step }
        }
      }

      step *= 2
    } else {
      step /= 2
    }
  }

  mix
}

// An arc with no option is a change in rental.
data Arc { from: Int, to: Int, cost: Cost, option: Int? }

// The arcs that can carry `step` servers. Each is priced at its dearest server, so a cycle with a
// negative cost is a real saving.
fn possible_arcs(
  market: Market,
  bounds: Bounds,
  charges: [Cost],
  mix: Mix,
  step: Int,
) -> List<Arc> {
  capacity = market.capacity(mix)
  var arcs = List<Arc>()
  for month, committed in capacity {
    cost = market.saving(month, committed - step + 1)
    arcs.push(Arc { from: month, to: month + 1, cost, option: none })
  }

  for at, option in market.options {
    if mix[at] + step > bounds.most[at] { continue }
    arcs.push(Arc { from: option.from, to: option.to, cost: charges[at], option: at })
  }

  // Arcs are listed in the order that a path would take them, so that the search needs few passes.
  for month, committed in reverse capacity {
    cost = -market.saving(month, committed + step)
    arcs.push(Arc { from: month + 1, to: month, cost, option: none })
  }

  for at, option in reverse market.options {
    if mix[at] - step < bounds.least[at] { continue }
    arcs.push(Arc { from: option.to, to: option.from, cost: -charges[at], option: at })
  }

  arcs
}

// Bellman-Ford, which stops as soon as the arcs that last reached each node form a cycle.
fn negative_cycle(node_count: Int, arcs: [Arc], edit effort: Int) -> List<Arc>? {
  var distance = List.filled(node_count, Cost(0))
  var reached_by = List<Arc?>.filled(node_count, none)
  loop {
    effort += arcs.size
    var has_changed = false
    for arc in arcs {
      through = distance[arc.from] + arc.cost
      if through < distance[arc.to] {
        distance[arc.to] = through
        reached_by[arc.to] = arc
        has_changed = true
      }
    }

    if not has_changed { return none }
    if node_on_cycle(reached_by) is some(node) { return cycle_through(reached_by, node) }
  }
}

fn node_on_cycle(reached_by: [Arc?]) -> Int? {
  var visited_from = List<Int?>.filled(reached_by.size, none)
  for origin in 0..reached_by.size {
    var node = origin
    while visited_from[node] is none and reached_by[node] is some(arc) {
      visited_from[node] = origin
      node = arc.from
    }

    if visited_from[node] == origin { return node }
  }

  none
}

fn cycle_through(reached_by: [Arc?], first: Int) -> List<Arc> {
  var cycle = List<Arc>(), node = first
  loop {
    arc = reached_by[node] else panic("every node on a cycle was reached")
    cycle.push(arc)
    node = arc.from
    if node == first { return cycle }
  }
}
