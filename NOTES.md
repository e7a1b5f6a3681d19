# Notes

## Open questions
None.

## Rules that must always hold
1. I'm only told to buy whole servers, on terms that I was offered.
2. Committed payments, old, renewed and new together, never exceed a fiscal year's cap. Every listed
   renewal's payments count toward my caps and budgets exactly once.
3. No new contract runs past its service's retirement month, whether it's a purchase or a renewal.
4. Each renewal starts in the month after the contract that it follows ends, with the same servers,
   term and prices. A commitment's renewals count through the end of the period's last fiscal year, or
   the report shows where retirement stops them.
5. Each year's payment total matches the listed contracts to the cent.
6. Every hour of every scenario counts once, at its probability. Missing demand isn't taken for zero.
7. The plan never costs more than buying nothing, unless buying nothing breaks a budget.
8. The report never makes a plan look better than it is. No whole-server plan within the caps and
   budgets costs less than the unrounded optimum, so the gap is never too small. "No whole-server plan
   is cheaper" is never printed when one of them is.
9. No plan that I'm given spends more than a budget, in any scenario that it limits, by even a
   fraction of a cent. That holds however many scenarios I give, and for those with probability 0.
10. "no plan fits the budgets" is never said when one does.
11. If the plan that I'd get without budgets keeps them all, I get those same purchases.
12. A cap that no purchase could reach never changes what I'm told to buy, the gap, or whether the
    plan is called the cheapest.
13. These likely mistakes never give me a plan:
    - a cap, or the start of an existing commitment, more than 50 fiscal years from the period
    - a commitment that gives no price
    - demand in the period for a service that retired before it
    - a demand row that repeats two to six days

## Other rules
- The same files always give the same plan.
- Every day has 24 hours. There are no time zones or clock changes.
- Money isn't discounted, and prices don't change over the period.
- A server committed to one service can't serve another.
- A new contract's months after the period earn nothing, so it's bought only if it pays off inside the
  period or helps to keep a budget.
- Whether a purchase could reach a cap goes by the offers, the period and the retirements alone. It
  counts even if there's no demand for it, or another year's cap leaves no room for it.
- An existing commitment may run past its service's retirement. It's still paid for.
- Any two commitments that are alike count as two contracts.
- A commitment whose first renewal would start before the period is refused even if its service's
  retirement would rule that renewal out.
- A renewal in the period's last fiscal year counts even if it starts after 9999-12.
- A renewal that retirement stops is listed under "Do not renew" even if it's also typed in.
- An offer with no price above 0 is refused, as are two caps for a year, and two scenarios, two
  services or two of a service's offers with the same name.
- A budget with no scenario is accepted even if every scenario has its own for that year.
- A demand row is refused if it has more values than its days have hours, or if it repeats two to six
  days, even when all of its days are outside the period.
- Empty cells at the end of a demand row are ignored, so one value and 23 blanks is flat demand.
- The report says "no cap" beside a year that has none.
- If buying nothing costs 0.00, a negative saving has "-" for its percentage.
- When there's no plan, each overspent amount is rounded up to the cent, so it's never 0.00.
- If the plan without budgets keeps them but its search stopped early, there is no further search, so
  the report still says that it stopped early, unless the gap is now under a cent.
