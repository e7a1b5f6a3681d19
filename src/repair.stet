// Turns fractions of servers into whole ones that keep the budgets.
//
// Rounding down keeps a cap, but a budget can be broken by too few servers as well as too many. So
// this rounds to the nearest, fines the plan for each cent that it's over a limit, and swaps
// servers while that lowers its cost plus its fines. Then it raises the fines that are still being
// paid, and goes on. It may miss a plan that exists, which only leaves the search more to do.
import random
import ./flow { Bounds }
import ./market { Market, Mix, Option }
import ./money { Cost, cent }
import ./problem { Problem }
import ./relaxation { Relaxation }
import ./rounding

// Each pass has one plain turn and one shaken one.
const passes = 40
const drops_per_shake = 3

// Breaking a limit pays unless its fine is above its price. So a fine starts at its price with a
// markup, plus a little more, since a limit that the fractions don't reach has no price.
const fine_markup = 1.2
const base_fine = 0.05

// After each pass, every fine is eased if the plan fits, and otherwise those being paid are raised.
const fine_easing = 0.7
const fine_raise = 1.6

// One is kept for a whole search. Its seed is fixed, so the same input always gives the same plan.
pub type Repairer { rng: random.Rng, pub readonly effort: Int }

pub fn Repairer.new() -> Repairer { Repairer { rng: random.new(1), effort: 0 } }

// The plan that a repair would start from, which takes no effort.
pub fn nearest_if_it_fits(problem: Problem, widest: [Bounds], relaxed: Relaxation) -> List<Mix>? {
  plan = FinedPlan.new(problem, widest, relaxed)
  if plan.fits() { plan.mixes } else { none }
}

// Returns the cheapest plan within the limits that it comes across. It stops swapping once its
// effort, over all of its calls, reaches `stop_at`.
pub fn Repairer.repair(
  edit self,
  problem: Problem,
  widest: [Bounds],
  relaxed: Relaxation,
  stop_at: Int,
) -> List<Mix>? {
  var plan = FinedPlan.new(problem, widest, relaxed)
  var best: FinedPlan? = if plan.fits() { plan } else { none }
  for turn in 0..2 * passes {
    if @effort >= stop_at { break }

    // Every other turn starts from a shaken copy, to find trades that no single swap would.
    is_shaken = turn % 2 == 1
    var trial = copy plan
    if is_shaken { @shake(edit trial, problem) }
    @settle(edit trial, problem, widest, stop_at)
    if trial.fits() and trial.cost < (best?.cost else Cost.max_value()) { best = trial }
    if trial.score() < plan.score() { plan = trial }
    if is_shaken { plan.adjust_fines() }
  }

  best?.mixes
}

// Gives up a few servers at random, so that another service can use their room.
fn Repairer.shake(edit self, edit plan: FinedPlan, problem: Problem) {
  for _ in 0..drops_per_shake {
    at = @rng.choice(positive(plan.mixes.map(mix => mix.sum()))) else return
    drop = Swap { dropped: @rng.choice(positive(plan.mixes[at])), added: none }
    plan.set_mix(problem.markets[at], at, drop.applied(plan.mixes[at], 1))
  }
}

// Makes each market's best swap, in a random order, until none has one that helps.
fn Repairer.settle(
  edit self,
  edit plan: FinedPlan,
  problem: Problem,
  widest: [Bounds],
  stop_at: Int,
) {
  var has_moved = true, order = List.filled_by(widest.size, at => at)
  @rng.shuffle(edit order)
  while has_moved {
    has_moved = false
    for at in order {
      if @effort >= stop_at { return }
      market = problem.markets[at]
      chosen = plan.best_swap(market, plan.mixes[at], edit @effort) else continue

      // A swap grows while it succeeds, since it may take many cheap servers to offset a dear one.
      var servers = 1
      while plan.adopt(market, at, widest[at].nearest(chosen.applied(plan.mixes[at], servers))) {
        (servers, has_moved) = (2 * servers, true)
      }
    }
  }
}

// The positions of the counts that are above zero.
fn positive(counts: [Int]) -> List<Int> {
  List.filled_by(counts.size, at => at).filter(at => counts[at] > 0)
}

// `excesses` is how far the mixes are over each limit, and `fines` is the charge for a cent of
// that.
type FinedPlan { mixes: List<Mix>, cost: Cost, excesses: List<Cost>, fines: List<F64> }

// It gives up a server on one of a market's options, or buys one, or both.
data Swap { dropped: Int?, added: Int? }

fn in_cents(cost: Cost) -> F64 { F64(cost) / F64(cent) }

fn FinedPlan.new(problem: Problem, widest: [Bounds], relaxed: Relaxation) -> FinedPlan {
  mixes = List.filled_by(widest.size, at => {
    widest[at].nearest(rounding.nearest(problem.markets[at], relaxed.blends[at]))
  })

  fines = relaxed.prices.map(price => fine_markup * in_cents(price) + base_fine)
  FinedPlan { cost: problem.cost(mixes), excesses: problem.excesses(mixes), mixes, fines }
}

fn FinedPlan.fits(self) -> Bool { @excesses.all(excess => excess <= 0) }

// Once a plan fits, lower fines let it cross a limit on the way to a cheaper one.
fn FinedPlan.adjust_fines(edit self) {
  fits = @fits()
  for limit, excess in @excesses {
    if fits { @fines[limit] *= fine_easing } else if excess > 0 { @fines[limit] *= fine_raise }
  }
}

fn Swap.applied(self, mix: Mix, servers: Int) -> Mix {
  var swapped = copy mix
  if @dropped is some(at) { swapped[at] -= servers }
  if @added is some(at) { swapped[at] += servers }
  swapped
}

// Gives a market this mix if that lowers the cost plus the fines.
fn FinedPlan.adopt(edit self, market: Market, at: Int, take mix: Mix) -> Bool {
  (before, previous) = (@score(), @mixes[at])
  @set_mix(market, at, mix)
  if @score() < before { return true }
  @set_mix(market, at, previous)
  false
}

fn FinedPlan.set_mix(edit self, market: Market, at: Int, take mix: Mix) {
  @cost += market.cost(mix) - market.cost(@mixes[at])
  (before, after) = (market.spending(@mixes[at]), market.spending(mix))
  for limit in 0..@fines.size { @excesses[limit] += after[limit] - before[limit] }
  @mixes[at] = mix
}

fn FinedPlan.score(self) -> F64 { in_cents(@cost) + @fined() }

fn FinedPlan.fined(self) -> F64 {
  var total = 0.0
  for limit, excess in @excesses { total += @fines[limit] * in_cents(max(excess, 0)) }
  total
}

// The swap that would help most, going by floating point. Returns none if none would help. A long
// period has a great many trades, so they're only tried if no lone purchase or drop helps.
fn FinedPlan.best_swap(self, market: Market, mix: Mix, edit effort: Int) -> Swap? {
  now = Estimate { cost: 0.0, excesses: @excesses.map(excess => in_cents(excess)) }
  var best = Candidate { chosen: none, score: @fined() }
  @try_purchases(edit best, market, mix, none, now, edit effort)

  losses = Margins.new(market, mix, 0)
  drops = positive(mix).map(at => (at, now.without(market.options[at], losses)))
  for (at, after) in drops {
    var score = after.cost
    for limit, fine in @fines { score += fine * max(after.excesses[limit], 0.0) }
    if score < best.score {
      best = Candidate { chosen: Swap { dropped: at, added: none }, score }
    }
  }

  if best.chosen is none {
    for (at, after) in drops {
      @try_purchases(edit best, market, mix, at, after, edit effort)
    }
  }

  best.chosen
}

// `score` is the change in cost, plus the fines that would be left.
data Candidate { chosen: Swap?, score: F64 }

// A change in the cost, and the excesses after it, in cents.
data Estimate { cost: F64, excesses: List<F64> }

fn Estimate.without(self, option: Option, losses: Margins) -> Estimate {
  Estimate {
    cost: @cost - losses.cost_of(option),
    excesses: List.filled_by(@excesses.size, at => @excesses[at] - losses.spending_of(option, at)),
  }
}

// Tries one more server on each option. `after` is the estimate once any server has been dropped.
fn FinedPlan.try_purchases(
  self,
  edit best: Candidate,
  market: Market,
  mix: Mix,
  dropped: Int?,
  after: Estimate,
  edit effort: Int,
) {
  gains = Margins.new(market, Swap { dropped, added: none }.applied(mix, 1), 1)
  effort += effort_to_try(market)
  for at, option in market.options {
    var score = after.cost + gains.cost_of(option)
    for limit, fine in @fines {
      score += fine * max(after.excesses[limit] + gains.spending_of(option, limit), 0.0)
    }

    if score < best.score and dropped != at {
      best = Candidate { chosen: Swap { dropped, added: at }, score }
    }
  }
}

// These are in the units of `Relaxation.effort`, in which pricing one option takes 1.
const upkeep = 200  // Even the smallest market takes this.
const effort_per_month = 4

// Checking this many limits takes as long again as working out the cost.
const limits_per_cost = 4

// The effort of trying one more server on each of a market's options.
fn effort_to_try(market: Market) -> Int {
  for_cost = market.options.size + effort_per_month * market.forecast.size
  upkeep + for_cost + for_cost * market.limit_count() / limits_per_cost
}

// The cents of rental that one server saves before each month, in the expected cost and toward
// each limit.
type Margins { expected: List<F64>, metered: List<List<F64>> }

// The server is the mix's last if `beyond` is 0, and its next if that's 1.
fn Margins.new(market: Market, mix: Mix, beyond: Int) -> Margins {
  nth = market.capacity(mix).map(servers => servers + beyond)
  rate = in_cents(market.rental_for(1))
  Margins {
    expected: running_totals(nth.size, month => in_cents(market.saving(month, nth[month]))),
    metered: market.meters.map(meter => {
      running_totals(nth.size, month => {
        curve = meter.curves.get(month - meter.from) else return 0.0
        rate * F64(Int(curve.busy_hours(nth[month])))
      })
    }),
  }
}

fn running_totals(size: Int, amount: fn(Int) -> F64) -> List<F64> {
  var totals = List.filled(size + 1, 0.0)
  for at in 0..size { totals[at + 1] = totals[at] + amount(at) }
  totals
}

// What the server adds to the expected cost if it's on this option.
fn Margins.cost_of(self, option: Option) -> F64 {
  F64(Int(option.contract.total())) - (@expected[option.to] - @expected[option.from])
}

fn Margins.spending_of(self, option: Option, limit: Int) -> F64 {
  F64(Int(option.payments[limit])) - (@metered[limit][option.to] - @metered[limit][option.from])
}
