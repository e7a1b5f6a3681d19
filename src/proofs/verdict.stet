// Why no plan saves a cent on one that's called the cheapest.
//
// A winner is a plan that would. Each winner is in an open branch whose floor is no more than its
// cost, and splitting that branch leaves it in one of the halves. So once no open branch has a
// floor that low, there are no winners.
part of search

spec fn is_winner(problem: Problem, widest: [Bounds], cost: Cost?, mixes: [Mix]) -> Bool {
  are_within(widest, mixes)
    and is_affordable(problem, mixes)
    and if cost is some(to_beat) { total_cost(problem.markets, mixes) + cent <= to_beat }
}

spec fn obeys(cut: Cut, mixes: [Mix]) -> Bool {
  0 <= cut.market < mixes.size
    and 0 <= cut.option < mixes[cut.market].size
    and cut.least <= mixes[cut.market][cut.option] <= cut.most
}

spec fn obeys_all(cuts: [Cut], mixes: [Mix]) -> Bool {
  every cut in cuts { obeys(cut, mixes) }
}

spec fn only_cuts_off(wide: [Bounds], cuts: [Cut], narrow: [Bounds]) -> Bool {
  every rivals: Rivals {
    if are_within(wide, rivals.mixes) and obeys_all(cuts, rivals.mixes) {
      are_within(narrow, rivals.mixes)
    }
  }
}

spec fn is_in(problem: Problem, branch: Branch, mixes: [Mix]) -> Bool {
  obeys_all(branch.cuts, mixes) and branch.relaxed.floor <= total_cost(problem.markets, mixes)
}

// Each winner is in an open branch, or obeys `cuts` and one of the `halves` that are still to
// solve.
spec fn loses_no_winner(
  problem: Problem,
  widest: [Bounds],
  cost: Cost?,
  open: [Branch],
  cuts: [Cut],
  halves: [Cut],
) -> Bool {
  every rivals: Rivals {
    if is_winner(problem, widest, cost, rivals.mixes) {
      any branch in open { is_in(problem, branch, rivals.mixes) }
        or (obeys_all(cuts, rivals.mixes) and any half in halves { obeys(half, rivals.mixes) })
    }
  }
}
