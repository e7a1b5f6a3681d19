// Picks the budgets that the search is given.
//
// The search's time and memory grow with the square of its limits, and of thousands of scenarios'
// budgets only a few bind. So it's given the tightest, and more whenever its answer breaks another.
// Leaving a budget out only allows more plans, so a floor, or a finding that no plan fits, holds
// for all of the budgets too.
import ./demand { Demand }
import ./ledger { Entry, is_within_caps }
import ./portfolio { Budget, Portfolio }
import ./problem { Problem, has_distinct_names }
import ./relaxation { Blend }
import ./search
import ./spending

pub data Sizes {
  few: Int = 1000,    // The search is quick enough with this many budgets to be given them all.
  batch: Batch = 10,  // Otherwise, up to this many of each year's are added at a time.
}

pub type Batch = Int where it >= 1

// `is_listed` has a flag for each of the portfolio's budgets.
pub type Shortlist { is_listed: List<Bool>, batch: Batch }

pub fn Shortlist.new(portfolio: Portfolio, sizes: Sizes) -> Shortlist {
  count = portfolio.budgets.size
  Shortlist { is_listed: List.filled(count, count <= sizes.few), batch: sizes.batch }
}

pub fn Shortlist.is_complete(self) -> Bool { not @is_listed.has(false) }

pub fn Shortlist.budgets(self, portfolio: Portfolio) -> List<Budget> {
  claim every budget in result { portfolio.budgets.has(budget) }

  var listed = List<Budget>()
  for at, budget in portfolio.budgets {
    if @is_listed[at] { listed.push(budget) }
  }

  listed
}

// Adds the budgets that are tightest for these purchases. It then adds any that the unrounded
// optimum breaks, since finding that again is far quicker than another search.
pub fn Shortlist.extend(edit self, portfolio: Portfolio, demands: [Demand], purchases: [Entry]) {
  proved require demand.covers(portfolio, demands)
  claim if fails {
    not is_within_caps(portfolio.fiscal, portfolio.commitment_entries())
  }

  if @is_complete() { return }
  excesses = spending.excesses(portfolio, demands, purchases).map(excess => F64(excess))
  for year in by_year(portfolio) { _ = @add_tightest(year, excesses, above: -F64.infinity()) }
  while not @is_complete() {
    problem = Problem.new(portfolio, demands, @budgets(portfolio))
    root = search.unrounded(problem) else break
    blended = blended_excesses(portfolio, demands, problem, root.blends)
    if not @add_broken(portfolio, blended) { break }
  }

  // Each call costs another search, so the next one adds more.
  @batch *= 2
}

// The positions of each fiscal year's budgets.
fn by_year(portfolio: Portfolio) -> List<List<Int>> {
  List
    .filled_by(portfolio.budgets.size, at => at)
    .group_by(at => portfolio.budgets[at].year)
    .values()
}

// Rounding error can leave a blend just over a listed budget, and over thousands that are like it.
// So another only counts as broken if the blend is further over that. Returns false if none is.
fn Shortlist.add_broken(edit self, portfolio: Portfolio, excesses: [F64]) -> Bool {
  var has_grown = false
  for year in by_year(portfolio) {
    var noise = 0.0
    for at in year {
      if @is_listed[at] { noise = max(noise, excesses[at]) }
    }

    if @add_tightest(year, excesses, above: noise) { has_grown = true }
  }

  has_grown
}

// Adds a batch of these budgets, those with the largest excesses. Returns false if it adds none.
fn Shortlist.add_tightest(edit self, positions: [Int], excesses: [F64], above: F64) -> Bool {
  candidates = positions.filter(at => not @is_listed[at] and excesses[at] > above)
  for at in candidates.sorted_by(each => -excesses[each]).first_items(@batch) {
    @is_listed[at] = true
  }

  not candidates.is_empty()
}

// How far the blends are over each of the portfolio's budgets. Services' spending adds up, so this
// starts from each one's first mix, and adds a share of the difference that each other mix makes.
fn blended_excesses(
  portfolio: Portfolio,
  demands: [Demand],
  problem: Problem,
  blends: [Blend],
) -> List<F64> {
  proved require demand.covers(portfolio, demands), has_distinct_names(problem.markets)

  firsts = List.filled_by(problem.markets.size, at => blends[at].mixes[0])
  base = spending.excesses(portfolio, demands, problem.purchases(firsts))
  var blended = base.map(excess => F64(excess))
  for market, blend in blends {
    for other in 1..blend.mixes.size {
      var mixes = copy firsts
      mixes[market] = blend.mixes[other]
      for at, excess in spending.excesses(portfolio, demands, problem.purchases(mixes)) {
        blended[at] += blend.weights[other] * F64(excess - base[at])
      }
    }
  }

  blended
}
