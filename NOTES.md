# Notes

## Open questions
None.

## Rules that must always hold
1. I'm only told to buy whole servers, on terms that I was offered.
2. Committed payments, old, renewed and new together, never exceed a fiscal year's cap.
3. No new contract runs past its service's retirement month, whether it's a purchase or a renewal.
4. Each year's payment total matches the listed contracts to the cent.
5. Every hour of every scenario counts once, at its probability. Missing demand isn't taken for zero.
6. The plan never costs more than buying nothing, unless buying nothing breaks a budget. The gap
   never makes it look better than it is.
7. A cap, or the start of an existing commitment, that's more than 50 fiscal years from the period
   never gives me a plan.
8. Demand in the period for a service that retired before it never gives me a plan.
9. A cap that no purchase could reach never changes what I'm told to buy, the gap, or whether the
   plan is called the cheapest.
10. "No whole-server plan is cheaper" is never printed when one within the caps and budgets is.
11. No plan that I'm given spends more than a budget, in any scenario that it limits, by even a
    fraction of a cent. That holds however many scenarios I give, and for those with probability 0.
12. "no plan fits the budgets" is never said when one does.
13. No whole-server plan within the caps and budgets costs less than the unrounded optimum.
14. If the plan that I'd get without budgets keeps them all, I get those same purchases.
15. Each renewal starts in the month after the contract that it follows ends, with the same servers,
    term and prices.
16. Every listed renewal's payments count toward my caps and budgets, exactly once.
17. A row that repeats two to six days, or a commitment that gives no price, never gives me a plan.
18. Each renewing commitment's renewals count through the end of the period's last fiscal year, or the
    report shows where retirement stops them.

## Other rules
- Hourly rental doesn't count toward a cap.
- A new contract may outlast the period. Its whole price counts against it and its later months earn
  nothing, so it's bought only if it pays off inside the period or helps to keep a budget. Its later
  payments obey any caps given for those years, and no budget limits them.
- A year with no cap is unlimited, also after the period. The report says "no cap" beside it.
- The retirement month is in service, so a contract may end in that month.
- Finding the unrounded optimum has no work limit.
- If existing commitments and their renewals already exceed a cap, there is no plan, even if that year
  is in the past or after the period.
- Whether a purchase could reach a cap goes by the offers, the period and the retirements alone. It
  counts even if there's no demand for it, or another year's cap leaves no room for it.
- An existing commitment may run past its service's retirement. It's still paid for.
- A commitment whose first renewal would start before the period is refused even if its service's
  retirement would rule that renewal out.
- A renewal in the period's last fiscal year counts even if it starts after 9999-12.
- A renewal that's also typed in as a commitment counts as two contracts, as any two alike do.
- A renewal that retirement stops is listed under "Do not renew" even if it's also typed in.
- Every day has 24 hours. There are no time zones or clock changes.
- Money isn't discounted, and prices don't change over the period.
- A server committed to one service can't serve another.
- An offer with no price above 0 is refused, as are two caps for a year, and two scenarios, two
  services or two of a service's offers with the same name.
- A demand row with more values than its days have hours is refused.
- A row that repeats two to six days is refused even if all of its days are outside the period.
- A row that reaches into the period, for a service that retired before it, is refused even if its
  only values above zero fall on days outside the period, or its scenario's probability is 0.
- Empty cells at the end of a demand row are ignored, so one value and 23 blanks is flat demand.
- A plan that saves less than a cent doesn't count as cheaper.
- A budget with no scenario is accepted even if every scenario has its own for that year.
- When there's no plan, each overspent amount is rounded up to the cent, so it's never 0.00.
- If buying nothing costs 0.00, a negative saving has "-" for its percentage.
- If the plan without budgets keeps them but its search stopped early, there is no further search, so
  the report still says that it stopped early, unless the gap is now under a cent.
- The same files always give the same plan.
