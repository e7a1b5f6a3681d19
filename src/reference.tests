// Finds the optimum by textbook methods, from the slow model. It calls none of the planner's code.
import ./model { Purchase }
import ./worlds { World, peak }
import ./money

pub fn in_cents(cost: money.Cost) -> F64 { F64(cost) / F64(money.cent) }

// The cost of the cheapest plan in fractions of servers.
pub fn unrounded_cents(world: World) -> F64 {
  relax(world, [], model.choices(world))?.cents else panic("some fractions fit")
}

pub fn fractions_fit(world: World) -> Bool { relax(world, [], model.choices(world)) is not none }

pub fn has_whole_plan_below(world: World, cents: F64) -> Bool {
  can_complete(world, [], model.choices(world), cents)
}

// A plan that adds to `bought` has either one more server on some choice, or no more.
fn can_complete(world: World, bought: [Purchase], choices: [Purchase], below: F64) -> Bool {
  if not model.is_legal_without_budgets(world, bought) { return false }
  best = relax(world, bought, choices) else return false
  if best.cents >= below { return false }

  fractions = best.servers.map(servers => (servers - servers.round()).abs())
  if fractions.all(fraction => fraction < 1e-7) { return true }
  split = List
      .filled_by(choices.size, at => fractions[at] * F64(model.price(choices[at].holding)))
      .find_max_by(stake => stake)
    else panic("there is a fraction")
  can_complete(world, bought + [choices[split]], choices, below)
    or can_complete(world, bought, choices[..split] + choices[split + 1..], below)
}

// `servers` has an amount for each choice.
data Relaxed { cents: F64, servers: List<F64> }

// The best fractions to add to `bought`, as one linear program. It has a variable for each choice,
// and one from 0 to 1 for the use of each further server in each month.
fn relax(world: World, bought: [Purchase], choices: [Purchase]) -> Relaxed? {
  var gains = choices.map(choice => -F64(model.price(choice.holding))), limits = List<Limit>()
  for year, cap in world.caps {
    terms = List.filled_by(choices.size, at => (at, world.billed(choices[at].holding, year)))
    limits.push(Limit { terms, most: cap - model.due_in(world, bought, year) })
  }

  var budgets = world.budgets.map(((year, scenario), amount) => {
    terms = List.filled_by(choices.size, at => (at, world.billed(choices[at].holding, year)))
    Limit { terms, most: amount - model.spending(world, bought, year, scenario) }
  })

  for place, site in world.sites {
    for month in 0..world.month_count {
      // A month can't use more servers than are bought for it.
      var terms =
        List.filled_by(choices.size, at => (at, -model.provided(choices[at], place, month)))
      for nth in model.committed(world, bought, place, month) + 1..=peak {
        terms.push((gains.size, 1))
        limits.push(Limit { terms: [(gains.size, 1)], most: 1 })
        for at, (year, scenario) in world.budgets.keys() {
          if year != world.fiscal_year_of(month) or month > site.retires { continue }
          hours = site.demand[scenario][month].count(needed => needed >= nth) * world.days_in(month)
          budgets[at].terms.push((gains.size, -site.rate * hours))
        }

        busy_hours = model.over_month(world, site, month, needed => Int(needed >= nth))
        gains.push(F64(site.rate * busy_hours) / 100.0)
      }

      limits.push(Limit { terms, most: 0 })
    }
  }

  (gain, values) = try maximize(gains, limits + budgets, limits.size)
  Relaxed {
    cents: in_cents(model.expected_cost(world, bought)) - gain,
    servers: values[..choices.size],
  }
}

// Each term is a variable and its factor. They may add up to `most`.
data Limit { terms: List<(Int, Int)>, most: Int }

// The simplex method, on a full tableau whose last row is the objective. Returns the greatest gain,
// and the variables' values, or none if no values fit. Zeros have to fit the first `easy_count`
// limits. It solves for those, and then brings in the rest by the dual method.
fn maximize(gains: [F64], limits: [Limit], easy_count: Int) -> (F64, List<F64>)? {
  last = gains.size + limits.size
  var rows = List.filled(limits.size + 1, List.filled(last + 1, 0.0))
  for at, limit in limits {
    // With no factor above 1, the same thresholds suit prices of any size.
    scale = F64(1 + limit.terms.sum(term => term.1.abs()))
    for (variable, factor) in limit.terms { rows[at][variable] = F64(factor) / scale }
    rows[at][gains.size + at] = 1.0
    rows[at][last] = F64(limit.most) / scale
  }

  for variable, gain in gains { rows[limits.size][variable] = -gain }
  var basis = List.filled_by(limits.size, at => gains.size + at)
  while rows[limits.size][..last].find_min_by(entry => entry) is some(column)
      and rows[limits.size][column] < -1e-7 {
    leaving = rows[..easy_count].find_min_by(row => {
      if row[column] > 1e-7 { row[last] / row[column] } else { F64.infinity() }
    }) else panic("there are limits")

    pivot(edit rows, leaving, column)
    basis[leaving] = column
  }

  while rows[..limits.size].find_min_by(row => row[last]) is some(leaving)
      and rows[leaving][last] < -1e-11 {
    columns = List.filled_by(last, at => at).filter(at => rows[leaving][at] < -1e-9)
    column = try columns.min_by(at => rows[limits.size][at] / -rows[leaving][at])
    pivot(edit rows, leaving, column)
    basis[leaving] = column
  }

  var values = List.filled(last, 0.0)
  for at, variable in basis { values[variable] = rows[at][last] }
  (rows[limits.size][last], values)
}

fn pivot(edit rows: [List<F64>], leaving: Int, column: Int) {
  scaled = rows[leaving].map(entry => entry / rows[leaving][column])
  for edit row in rows {
    factor = row[column]
    if factor == 0.0 { continue }
    for at, entry in scaled { row[at] -= factor * entry }
  }

  rows[leaving] = scaled
}
