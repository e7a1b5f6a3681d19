// Picks the budgets that the search is given.
//
// The search's time and memory grow with the square of its limits, and of thousands of scenarios'
// budgets only a few bind. So it's given the tightest, and more whenever its answer breaks another.
// Leaving a budget out only allows more plans, so a floor, or a finding that no plan fits, holds
// for all of the budgets too.
import ./demand { Demand }
import ./ledger { Entry, is_within_caps }
import ./portfolio { Budget, Portfolio }
import ./problem { Problem, has_distinct_names }
import ./relaxation { Blend }
import ./search
import ./spending

// How many budgets are listed, at first and as the list grows.
pub data ShortlistSizes {
  list_all_up_to: Int = 1000,  // The search is quick enough with this many to be given them all.
  first_batch: Batch = 10,
}

// The most of each year's budgets that are added at a time.
pub type Batch = Int where it >= 1

// `is_listed` has a flag for each of the portfolio's budgets.
pub type Shortlist { is_listed: List<Bool>, batch: Batch }

// Starts with the budgets that matter most for these purchases, or with all of them if they're few.
pub fn Shortlist.new(
  portfolio: Portfolio,
  demands: [Demand],
  purchases: [Entry],
  sizes: ShortlistSizes,
) -> Shortlist {
  proved require demand.covers(portfolio, demands)
  claim if fails {
    not is_within_caps(portfolio.fiscal, portfolio.existing_and_renewals())
  }

  are_few = portfolio.budgets.size <= sizes.list_all_up_to
  is_listed = List.filled(portfolio.budgets.size, are_few)
  var shortlist = Shortlist { is_listed, batch: sizes.first_batch }
  if not are_few {
    shortlist.add_tightest(portfolio, demands, purchases)
    shortlist.add_until_fractions_fit(portfolio, demands)
  }

  shortlist
}

// Adds more, after a search whose purchases broke a budget that wasn't listed.
pub fn Shortlist.grow(edit self, portfolio: Portfolio, demands: [Demand], purchases: [Entry]) {
  proved require demand.covers(portfolio, demands)
  claim if fails {
    not is_within_caps(portfolio.fiscal, portfolio.existing_and_renewals())
  }

  // Each call costs another search, so it adds more than the last.
  @batch *= 2
  @add_tightest(portfolio, demands, purchases)
  @add_until_fractions_fit(portfolio, demands)
}

pub fn Shortlist.is_complete(self) -> Bool { not @is_listed.has(false) }

pub fn Shortlist.budgets(self, portfolio: Portfolio) -> List<Budget> {
  claim every budget in result { portfolio.budgets.has(budget) }

  var listed = List<Budget>()
  for at, budget in portfolio.budgets {
    if @is_listed[at] { listed.push(budget) }
  }

  listed
}

// Adds each year's budgets that are tightest for these purchases, whether or not they're broken.
fn Shortlist.add_tightest(edit self, portfolio: Portfolio, demands: [Demand], purchases: [Entry]) {
  proved require demand.covers(portfolio, demands)

  excesses = spending.excesses(portfolio, demands, purchases).map(excess => F64(excess))
  for positions in positions_by_year(portfolio) {
    @add_batch(positions.filter(at => not @is_listed[at]), excesses)
  }
}

// Adds the budgets that the unrounded optimum breaks, since finding that again is far quicker than
// another search.
fn Shortlist.add_until_fractions_fit(edit self, portfolio: Portfolio, demands: [Demand]) {
  proved require demand.covers(portfolio, demands)

  while not @is_complete() {
    problem = Problem.new(portfolio, demands, @budgets(portfolio))
    root = search.unrounded(problem) else return
    excesses = blended_excesses(portfolio, demands, problem, root.blends)
    broken_by_year =
      positions_by_year(portfolio).map(positions => @broken_among(positions, excesses))
    if broken_by_year.all(broken => broken.is_empty()) { return }
    for broken in broken_by_year { @add_batch(broken, excesses) }
  }
}

// Rounding error can leave a blend just over a listed budget, and over thousands that are like it.
// So another only counts as broken if the blend is further over that.
fn Shortlist.broken_among(self, positions: [Int], excesses: [F64]) -> List<Int> {
  var noise = 0.0
  for at in positions {
    if @is_listed[at] { noise = max(noise, excesses[at]) }
  }

  positions.filter(at => not @is_listed[at] and excesses[at] > noise)
}

// Adds a batch of the budgets at these positions, those with the largest excesses.
fn Shortlist.add_batch(edit self, positions: [Int], excesses: [F64]) {
  for at in positions.sorted_by(each => -excesses[each]).first_items(@batch) {
    @is_listed[at] = true
  }
}

// The positions of each fiscal year's budgets.
fn positions_by_year(portfolio: Portfolio) -> List<List<Int>> {
  List
    .filled_by(portfolio.budgets.size, at => at)
    .group_by(at => portfolio.budgets[at].year)
    .values()
}

// How far the blends are over each of the portfolio's budgets. Services' spending adds up, so this
// starts from each one's first mix, and adds a share of the difference that each other mix makes.
fn blended_excesses(
  portfolio: Portfolio,
  demands: [Demand],
  problem: Problem,
  blends: [Blend],
) -> List<F64> {
  proved require demand.covers(portfolio, demands), has_distinct_names(problem.markets)

  firsts = List.filled_by(problem.markets.size, at => blends[at].mixes[0])
  base = spending.excesses(portfolio, demands, problem.purchases(firsts))
  var blended = base.map(excess => F64(excess))
  for market, blend in blends {
    for other in 1..blend.mixes.size {
      var mixes = copy firsts
      mixes[market] = blend.mixes[other]
      for at, excess in spending.excesses(portfolio, demands, problem.purchases(mixes)) {
        blended[at] += blend.weights[other] * F64(excess - base[at])
      }
    }
  }

  blended
}
