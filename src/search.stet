// Looks for a cheaper whole-server plan than plain rounding gives, by branch and bound.
//
// A purchase of 2.4 servers splits the plans into those with at most 2 and those with at least 3.
// Each part is solved in fractions and rounded, and is dropped if its floor shows that it can't
// win.
part proofs/search, proofs/verdict

import ./contracts { price }
import ./curve { shortfall }
import ./flow { Bounds, are_widest, is_within }
import ./market {
  Market, Mix, Option, is_covered, metered, metered_in, mix_cost, over_mix, month_rental,
  servers_added, serves, spent,
}
import ./money { Cost, cent }
import ./problem { Problem, cost_of, empty_mixes, is_affordable, total_cost, total_spent }
import ./relaxation {
  Relaxation, Rivals, are_within, has_no_plan_within, is_at_most, is_floor_within,
}
import ./rounder { Rounder }

// The work allowed, in the units of `Relaxation.effort`. It takes a few seconds. It isn't a time
// limit, so that the same input always gives the same plan.
pub const usual_effort = 500_000_000

// `is_cheapest` says that the search finished, so no whole-server plan saves a cent on this one.
// `effort` is the work that it did after finding the unrounded optimum, apart from rounding.
pub data Outcome {
  mixes: List<Mix>,
  cost: Cost,
  unrounded_cost: Cost,
  is_cheapest: Bool,
  effort: Int,
}

// `is_certain` says that the search finished, so no whole-server plan keeps the limits.
pub data NoPlan { is_certain: Bool }

// The cheapest whole-server plan within the limits that has been seen.
data Leader { mixes: List<Mix>, cost: Cost }

// A narrower range for one option's servers.
data Cut { market: Int, option: Int, least: Int, most: Int }

data Branch { cuts: List<Cut>, relaxed: Relaxation }

pub spec fn is_mix_for(market: Market, mix: [Int]) -> Bool {
  mix.size == market.options.size and every servers in mix { servers >= 0 }
}

pub spec fn are_mixes_for(markets: [Market], mixes: [Mix]) -> Bool {
  mixes.size == markets.size and every at, mix in mixes { is_mix_for(markets[at], mix) }
}

pub spec fn is_never_beaten(problem: Problem, cost: Int) -> Bool {
  every rivals: Rivals {
    if are_mixes_for(problem.markets, rivals.mixes) and is_affordable(problem, rivals.mixes) {
      cost <= total_cost(problem.markets, rivals.mixes)
    }
  }
}

pub spec fn is_impossible(problem: Problem) -> Bool {
  every rivals: Rivals {
    not (are_mixes_for(problem.markets, rivals.mixes) and is_affordable(problem, rivals.mixes))
  }
}

pub fn best_plan(problem: Problem, max_effort: Int = usual_effort) -> Outcome {
  claim if succeeds { result.mixes.size == problem.markets.size }
  claim if succeeds { result.cost == total_cost(problem.markets, result.mixes) }
  claim if succeeds { is_never_beaten(problem, result.unrounded_cost) }
  claim if succeeds and result.is_cheapest { is_never_beaten(problem, result.cost - cent + 1) }
  claim if fails NoPlan { is_certain: true } { is_impossible(problem) }
  claim if is_affordable(problem, empty_mixes(problem.markets)) {
    succeeds and result.cost <= cost_of(problem.markets, [])
  }

  widest = problem.markets.map(market => Bounds.widest(market))
  root = unrounded(problem) else fail NoPlan { is_certain: true }
  var best: Leader? = none, is_thorough = true, effort = 0, rounder = Rounder.new()
  consider(edit best, problem, problem.no_purchases())
  consider(edit best, problem, rounder.plan_for_root(problem, widest, root, max_effort))
  var open = Heap<Branch>()
  open.push(Branch { cuts: [], relaxed: root }, has_lower_floor)
  while open.pop(has_lower_floor) is some(branch) and may_lose_to(best, branch.relaxed) {
    invariant is_heap(open.items(), has_lower_floor)
    invariant has_true_cost(problem, best) and beats_nothing(problem, best)
    invariant if is_thorough {
      loses_no_winner(problem, widest, best?.cost, open.items(), [], [])
    }

    allowed = patience(best) * max_effort
    if effort >= allowed {
      is_thorough = false
      break
    }

    halves = split(problem, narrowed(copy widest, branch.cuts), branch.relaxed)

    // Only floating-point error leaves a floor too low with no fraction to split.
    if halves.is_empty() { is_thorough = false }
    for at, cut in halves {
      invariant if is_thorough {
        loses_no_winner(problem, widest, best?.cost, open.items(), branch.cuts, halves[at..])
      }

      cuts = with_cut(branch.cuts, cut)
      bounds = narrowed(copy widest, cuts)

      // These bounds hold all of the branch's plans on this side of the cut.
      prove every rivals: Rivals {
        if are_within(widest, rivals.mixes)
            and obeys_all(branch.cuts, rivals.mixes)
            and obeys(cut, rivals.mixes) {
          obeys_all(cuts, rivals.mixes) and are_within(bounds, rivals.mixes)
        }
      }

      effort_left = allowed - effort
      relaxed = relaxation.solve(problem, bounds, branch.relaxed.blends, effort_left) else continue
      effort += relaxed.effort
      if not may_lose_to(best, relaxed) { continue }
      earned = patience(best) * effort
      rounded = rounder.plan_for_branch(problem, widest, relaxed, earned, allowed - effort)
      consider(edit best, problem, rounded)
      spec before = open.items()
      spec added = Branch { cuts, relaxed }
      open.push(Branch { cuts, relaxed }, has_lower_floor)

      // Reordering the heap loses no plan.
      prove every rivals: Rivals {
        if is_in(problem, added, rivals.mixes)
            or any each in before { is_in(problem, each, rivals.mixes) } {
          any each in open.items() { is_in(problem, each, rivals.mixes) }
        }
      }
    }
  }

  proof if is_thorough and best is none { widest_miss_no_plan(problem, widest) }
  Leader { mixes, cost } = best else fail NoPlan { is_certain: is_thorough }
  proof if is_thorough { widest_lose_nothing(problem, widest, cost - cent + 1) }
  Outcome { mixes, cost, unrounded_cost: root.floor, is_cheapest: is_thorough, effort }
}

// The unrounded optimum. Returns none if it finds that not even fractions of servers would fit.
pub fn unrounded(problem: Problem) -> Relaxation? {
  claim if result is some(root) { is_never_beaten(problem, root.floor) }
  claim if result is none { is_impossible(problem) }

  widest = problem.markets.map(market => Bounds.widest(market))
  root = relaxation.solve(problem, widest) else {
    proof widest_miss_no_plan(problem, widest)
    return none
  }

  proof widest_lose_nothing(problem, widest, root.floor)
  root
}

fn has_lower_floor(a: Branch, b: Branch) -> Bool { a.relaxed.floor < b.relaxed.floor }

fn may_lose_to(best: Leader?, relaxed: Relaxation) -> Bool {
  leader = best else return true
  relaxed.floor + cent <= leader.cost
}

// A search that has no plan yet works this many times as long.
fn patience(best: Leader?) -> Int {
  if best is none { 2 } else { 1 }
}

spec fn has_true_cost(problem: Problem, best: Leader?) -> Bool {
  if best is some(leader) {
    leader.mixes.size == problem.markets.size
      and leader.cost == total_cost(problem.markets, leader.mixes)
  }
}

spec fn beats_nothing(problem: Problem, best: Leader?) -> Bool {
  if is_affordable(problem, empty_mixes(problem.markets)) {
    best is some(leader) and leader.cost <= cost_of(problem.markets, [])
  }
}

fn consider(edit best: Leader?, problem: Problem, take found: List<Mix>?) {
  claim if has_true_cost(problem, old best) { has_true_cost(problem, best) }
  claim if old best is some(before) { best is some(after) and after.cost <= before.cost }
  claim if old found is some(given) and is_affordable(problem, given) {
    best is some(after) and after.cost <= total_cost(problem.markets, given)
  }

  mixes = take found else return
  cost = problem.cost(mixes)
  if best is some(leader) and leader.cost <= cost { return }
  if problem.can_afford(mixes) { best = Leader { mixes, cost } }
}

// A branch can split the same option thousands of times, so only its latest cut is kept.
fn with_cut(cuts: [Cut], cut: Cut) -> List<Cut> {
  claim every each in result { each == cut or cuts.has(each) }

  cuts.filter(each => each.market != cut.market or each.option != cut.option) + [cut]
}

fn narrowed(take bounds: List<Bounds>, cuts: [Cut]) -> List<Bounds> {
  claim only_cuts_off(old bounds, cuts, result)

  for cut in cuts {
    bounds[cut.market].least[cut.option] = cut.least
    bounds[cut.market].most[cut.option] = cut.most
  }

  bounds
}

// The cuts share out one option's whole range, and neither is empty.
spec fn are_halves(bounds: [Bounds], lower: Cut, upper: Cut) -> Bool {
  (lower.market, lower.option) == (upper.market, upper.option)
    and bounds.get(lower.market) is some(whole)
    and whole.least.get(lower.option) == lower.least
    and whole.most.get(lower.option) == upper.most
    and lower.least <= lower.most
    and lower.most + 1 == upper.least
    and upper.least <= upper.most
}

// Splits at the fraction that's worth the most money. Returns no cuts if every purchase is whole.
// No fraction is too small to count, since a cap may be only a cent short of a dear server.
fn split(problem: Problem, bounds: [Bounds], relaxed: Relaxation) -> List<Cut> {
  claim result.is_empty() or (result is [lower, upper] and are_halves(bounds, lower, upper))

  var halves = List<Cut>(), largest_stake = 0.0
  for market, blend in relaxed.blends {
    for option, terms in problem.markets[market].options {
      servers = blend.servers(option)
      fraction = (servers - servers.round()).abs()
      stake = fraction * F64(terms.contract.total())
      if stake <= largest_stake { continue }

      whole = Cut {
        market,
        option,
        least: bounds[market].least[option],
        most: bounds[market].most[option],
      }

      // A fraction outside the bounds is only rounding error.
      below = servers.floor().to_int() else panic("a blend is finite")
      if below < whole.least or below >= whole.most { continue }
      halves = [Cut { ..whole, most: below }, Cut { ..whole, least: below + 1 }]
      largest_stake = stake
    }
  }

  halves
}
