// Decides which rounding turns the search's fractions into whole servers.
//
// With caps alone, rounding down and topping up always fits. Too few servers can break a budget, so
// with budgets the nearest whole servers are repaired instead, which takes far more effort.
import ./flow { Bounds }
import ./market { Mix }
import ./problem { Problem }
import ./relaxation { Relaxation }
import ./repair { Repairer }
import ./rounding

// To leave room for rounding, a budget may be cut by one part in this many. The deep cut is just
// under 1%, so that a plan with 1% to spare still fits.
const slight_cut = 2000
const deep_cut = 110

// One is kept for a whole search, as it counts the effort of all of the repairs.
pub type Rounder { repairer: Repairer }

pub fn Rounder.new() -> Rounder { Rounder { repairer: Repairer.new() } }

// Rounds the unrounded optimum. That often just meets its budgets, so if it gives no plan, this
// aims at lower ones.
pub fn Rounder.plan_for_root(
  edit self,
  problem: Problem,
  widest: [Bounds],
  root: Relaxation,
  max_effort: Int,
) -> List<Mix>? {
  if not problem.has_budgets() { return rounding.down_and_top_up(problem, root.blends) }
  if @repairer.repair(problem, widest, root, stop_at: max_effort) is some(mixes) { return mixes }
  for cut in [slight_cut, deep_cut] {
    // Like the unrounded optimum, this has no work limit, as a blend that's cut short may
    // overspend.
    lower = try relaxation.solve(problem.with_budgets_cut(one_part_in: cut), widest)
    if @best_of_every_rounding(problem, widest, lower, max_effort) is some(mixes) { return mixes }
  }

  none
}

// A repair only begins if those so far have taken no more effort than the search has `earned` for
// them, which leaves it time to finish. One repair may go `effort_left` past that.
pub fn Rounder.plan_for_branch(
  edit self,
  problem: Problem,
  widest: [Bounds],
  relaxed: Relaxation,
  earned: Int,
  effort_left: Int,
) -> List<Mix>? {
  if not problem.has_budgets() { return rounding.down_and_top_up(problem, relaxed.blends) }
  if @repairer.effort > earned { return repair.nearest_if_it_fits(problem, widest, relaxed) }
  @repairer.repair(problem, widest, relaxed, stop_at: earned + effort_left)
}

// Returns none if none of them keeps the limits.
fn Rounder.best_of_every_rounding(
  edit self,
  problem: Problem,
  widest: [Bounds],
  relaxed: Relaxation,
  max_effort: Int,
) -> List<Mix>? {
  repaired = @repairer.repair(problem, widest, relaxed, stop_at: @repairer.effort + max_effort)
  var plans = List<List<Mix>>()
  if repaired is some(mixes) { plans.push(mixes) }
  plans.push(rounding.down_and_top_up(problem, relaxed.blends))
  plans.push(rounding.down(problem, relaxed.blends))
  plans.filter(mixes => problem.can_afford(mixes)).min_by(mixes => problem.cost(mixes))
}
