# Hosting Commitment Planner

Finds the cheapest mix of long-term server commitments and hourly rental, across uncertain demand
and yearly caps and budgets. It prints a purchase calendar, each fiscal year's payments and whole
spending, the expected idle capacity, and the gap from the unrounded optimum.

    stet build -o out/planner
    out/planner example/portfolio.json example/demand.csv

The report begins like this, and [example/plan.txt](example/plan.txt) has all of it.

    Expected cost, apart from existing commitments
      New contracts      39,269.20
      Hourly rental      27,058.48
      This plan          66,327.68
      Unrounded optimum  66,192.63
      Gap                   135.05   0.20%
      Buying nothing     93,653.30
      Saving             27,325.62  29.18%
      No whole-server plan is cheaper.

    Purchase calendar
      Start    End      Service  Contract  Servers    Upfront  Monthly      Total
      2027-04  2029-03  portal   2-year         15  12,600.00   525.60  25,214.40
      2027-04  2028-03  archive  1-year          5   8,755.00     0.00   8,755.00
      2028-02  2029-01  portal   1-year          2       0.00   176.66   2,119.92
      2028-04  2029-03  portal   1-year          3       0.00   264.99   3,179.88

It exits with 0 for a plan, 1 if existing commitments and their renewals already exceed a cap or it has
no plan within the budgets, 2 for a mistake in the input, 3 if the report couldn't be written, and 141
if its reader closed the pipe.

## The portfolio
A JSON file, like [example/portfolio.json](example/portfolio.json). Unknown names are refused.

| Name | Meaning |
|-|-|
| `first_month`, `last_month` | The planning period, such as `"2027-04"`. A purchase may start in any of its months. |
| `fiscal_year_starts` | A month from 1 to 12. A fiscal year is named for the calendar year in which it ends. |
| `caps` | Each has a `fiscal_year` and an `amount`. A year that's left out has no cap. Hourly rental doesn't count toward a cap. |
| `budgets` | Optional. Each has a `fiscal_year`, an `amount`, and perhaps a `scenario`. See [Budgets](#budgets). |
| `scenarios` | Each has a `name` and a `probability`. The probabilities add up to exactly 1. |
| `services` | Each has a `name` and an `hourly_rate`. It may have `offers`, `commitments` and `retires`, its last month in service. |
| an offer | A `name`, `term_months`, and prices per server: `upfront`, due in the first month, `monthly`, or both. |
| a commitment | An existing contract. It has an offer's fields, with `servers`, its `start` month, and perhaps `renews`. See [Renewals](#renewals). |

Prices, caps and budgets have up to 2 decimal places, and rates and probabilities up to 6. The
arithmetic allows periods and terms of 600 months, 1,000,000 servers, prices of 10,000,000, hourly
rates of 10,000, and caps and budgets of 1,000,000,000,000.

A commitment that gives neither `upfront` nor `monthly` is refused. If it's free, write a price of 0.

**A plan can commit money in years after the period.** A new contract may outlast the period, and a
year with no cap is unlimited. So a one-year plan with one cap can buy three-year contracts. To limit
what's committed in those later years, give them caps too.

To catch a mistyped year, a cap is refused if its fiscal year is more than 50 years before that of
`first_month`, or more than 50 after that of `last_month`. The same limit applies to the fiscal year
in which a commitment starts, but not to `retires`. A nearer slip, such as 2072 for 2027, isn't caught.

## Renewals
Give a commitment `"renews": true` if you renew it as a matter of course. It's false if left out.

    {"name": "support deal", "servers": 3, "start": "2027-06", "term_months": 3,
     "upfront": 60.01, "monthly": 80, "renews": true}

A *renewal* starts in the month after the contract ends, with the same name, servers, term and prices.
Its upfront price is due again, and it renews in turn. Each one that starts by the end of the fiscal
year that holds `last_month` counts, with all of its payments, even those after that. For a period that
ends in 2028-01, in a fiscal year that ends in 2028-09, the report gains this table:

    Renewals
      Start    End      Service  Contract      Servers  Upfront  Monthly   Total
      2027-09  2027-11  portal   support deal        3   180.03   240.00  900.03
      2027-12  2028-02  portal   support deal        3   180.03   240.00  900.03
      2028-03  2028-05  portal   support deal        3   180.03   240.00  900.03
      2028-06  2028-08  portal   support deal        3   180.03   240.00  900.03
      2028-09  2028-11  portal   support deal        3   180.03   240.00  900.03

- Renewals serve demand, and their payments count toward caps, spending and budgets. The message that
  existing commitments exceed a cap includes them in its sum.
- The planner doesn't choose them, so they aren't in the purchase calendar or the summary's costs.
  "Buying nothing" still has their servers.
- Demand, purchases and the table of idle capacity stop at `last_month`, even if renewals go on.
- Give the commitment's current term. It's refused if its first renewal would start before
  `first_month`.
- Remove any renewals of it that you typed in before, or you'll be counted as holding both.

**A later year's cap leaves no room for later renewals.** Those that start after the period's last
fiscal year aren't counted, so take them off the caps that you give for the years after it.

**Renewals stop before the first that would run past the service's retirement month,** since no new
contract may. That one counts nowhere, and the plan may spend its money on something else. So if it
would otherwise have counted, the report lists it, even if it starts after the retirement month. If the
portal above retired in 2028-04, this table would follow its first two renewals:

    Do not renew: these would run past retirement
      Start    End      Service  Contract      Servers  Upfront  Monthly   Total
      2028-03  2028-05  portal   support deal        3   180.03   240.00  900.03

If it will be signed anyway, give it as a commitment of its own.

## Budgets
A cap limits what's committed, and a budget limits the whole bill. A scenario's *spending* in a fiscal
year is that whole year's committed payments, old, renewed and new, plus the scenario's hourly rental
in the year's months inside the period. Every report lists it. In that table rental is rounded up to the
cent, so a printed total is always enough as a budget.

Add this to the example's portfolio:

    "budgets": [
      {"fiscal_year": 2028, "amount": 50000},
      {"fiscal_year": 2029, "amount": 25000},
      {"fiscal_year": 2029, "scenario": "growth", "amount": 38000}
    ],

The plan above would spend 38,579.99 in FY2029 if demand grew, so two contracts now start later:

    Spending by fiscal year and scenario
      Year    Rental months       Scenario    Committed     Rental      Total     Budget       Left
      FY2028  2027-04 to 2028-03  steady      29,923.52   9,414.82  39,338.34  50,000.00  10,661.66
      FY2028  2027-04 to 2028-03  growth      29,923.52  19,909.92  49,833.44  50,000.00     166.56
      FY2028  2027-04 to 2028-03  (expected)  29,923.52  12,563.35  42,486.87
      FY2029  2028-04 to 2029-03  steady      11,253.68   9,314.31  20,567.99  25,000.00   4,432.01
      FY2029  2028-04 to 2029-03  growth      11,253.68  26,583.75  37,837.43  38,000.00     162.57
      FY2029  2028-04 to 2029-03  (expected)  11,253.68  14,495.14  25,748.82

- A budget with no `scenario` limits each scenario that has none of its own for that year. Scenarios
  with probability 0 count too, so they can be stress tests. Spending may equal its budget.
- A budget is refused if its year has no month in the period or its scenario is unknown. So are two
  for one year with the same scenario, or both with none.
- If the plan that you'd get without budgets keeps them all, you get those same purchases.
- A budget may call for contracts that don't pay off on average. So where buying nothing breaks a
  budget, the saving may be negative. Such a contract may run on after the period, where only caps
  limit it.

**Where the period covers only part of a fiscal year, take the other months' rental off its budget.**
The planner counts all twelve months' committed payments, but knows of no demand outside the period.

If there's no plan, it prints no report, and lists what the plan without budgets overspends. With
36000 in place of 38000 above, it says:

    planner: no plan fits the budgets
    planner: the plan without budgets overspends in FY2029, growth, by 2,579.99

If the first line is "the search stopped early without a plan within the budgets", one may exist.

## The demand
A CSV file, like [example/demand.csv](example/demand.csv). Its header begins with
`scenario,service,from,to`. Each row has those four cells, and then the whole servers needed in each
hour from midnight on `from`. The values repeat until the end of the day `to`, so a row can hold one
value for flat demand, 24 for a typical day, 168 for a typical week, or another number of whole days.

**Two to six days' values may not repeat,** since they may be a week whose weekend was left blank. So a
row with 48, 72, 96, 120 or 144 values is refused if its days have more hours than that, whether or not
empty cells follow. Give the whole week, with 0 for each hour that needs no servers.

Every scenario has to cover each service's days exactly once, until the period ends or the service
retires. Other days are ignored, with one exception that catches a mistyped `retires`. If a service
retired before `first_month`, a row for it is refused if it covers any day of the period and has any
value above zero. Such a service is otherwise accepted, since you may still be paying for it.

## How it plans
Each month's hours become an expected cost curve. The *unrounded optimum* is the cheapest plan within
the caps and budgets if servers came in fractions. The planner rounds that to whole servers, and
searches for a better rounding for a few seconds' worth of steps. The report says if that search
stopped early, and the gap is then the most that a better plan could save.

It plans without budgets first. If that plan breaks one, it searches again with them, swaps servers to
mend each rounding, and keeps going for longer while it has no plan.

With over 1,000 budgets, counting one for each year and scenario, the search starts with a *shortlist*
of each year's tightest. Its answer is checked against them all, and if it breaks one, the list grows
and the search runs again. So every scenario's budget counts, toward the unrounded optimum too.

A cap for a year in which no allowed purchase could have a payment, past or future, changes nothing
in the report but the table of fiscal years. Existing commitments and renewals still have to fit it.

Payments are exact. Expected amounts are rounded only as they're printed, so the months' rental may
differ from its total by some cents. The unrounded optimum errs low. In tests, that's by up to a cent
or about one part in ten billion of the cost of buying nothing. It can be much lower if buying nothing
would spend many thousands of times a budget.

Fifty services over five years take about 5 seconds. There is no limit on the work of finding the
unrounded optimum, and many services or tightly capped years slow it. Two thousand services took 50
seconds, and fifty years took 35. Fifty caps that swung between cents and billions took over 9 minutes.

Budgets that bind take longer. With three scenarios, six services over three years took up to 20
seconds, and fifty over five years took 10. Five hundred services took 3 minutes, two over thirty years
took over 2, and two over fifty years took 25. Those last two ended with gaps of 2%.

One service over five years, with binding budgets in 2,000 scenarios, took under 10 seconds and 35 MB.
With 5,000 scenarios and budgets that didn't bind, it took 2 seconds and 75 MB. Six small services,
with tight budgets of their own in each of 1,000 scenarios, took up to 25 seconds.

A thousand commitments that each renew monthly for fifty years took 7 seconds and 860 MB.

## What's proved, and what isn't
**Proved,** for any portfolio and monthly demand, once they've been read from the files:
- Every purchase is *allowed*: it's a whole number of servers on one of its service's offers, starts
  inside the period, and ends no later than the service's retirement month.
- Each renewal starts in the month after the contract that it follows ends, with the same servers, term
  and prices. Renewals go on until the next would start after the period's last fiscal year or run
  past retirement.
- If retirement stops a commitment's renewals by the end of that year, the first that it stops is
  found, and no other.
- Each existing commitment and each renewal counts toward the caps and budgets exactly once.
- A fiscal year's total is the sum of the contracts' bills in that year, and a contract's years add up
  to its whole price, to the cent. No year with a payment or a cap is left out or repeated.
- The plan's cost is the whole price of its purchases, plus the expected rental for the demand that no
  contract serves. It's never more than the cost of buying nothing, unless buying nothing breaks a
  budget.
- No allowed purchases within the caps and budgets cost less than the unrounded optimum. So no plan
  could save more than the gap, even if the search stopped early.
- If a plan is called the cheapest, no allowed purchases within the caps and budgets save a cent on it.
- There is no plan if existing commitments and renewals exceed a cap. Otherwise, a plan can only be
  refused if buying nothing breaks a budget.
- If the planner is certain that no plan fits the budgets, no allowed purchases keep both the caps and
  the budgets.
- No cap, and no commitment's start, is accepted more than 50 fiscal years from the period.

The proofs stop at the plan's exact figures, before they're rounded and printed. They cover the runs
that finish, so they don't rule out a crash or an endless search. The claims on `make` in
src/plan.stet are the place to start. src/costs.stet defines cost and spending, and src/proofs/ has
the longer arguments.

**Checked on every run:** a plan's payments, old, renewed and new, are within each cap, and its exact
spending is within each budget. Both checks are proved to pass exactly the contracts that fit. If the
optimizer ever broke a cap or a budget, the program would stop without a plan.

**Proved in part:**
- Every hour of every scenario counts once, at its probability. A month's rented and idle hours are
  proved right for the demand that was counted in it. Putting each row's hours in their months, and
  weighting the scenarios by probability, are only tested. Every expected cost above relies on both.
- If the plan that you'd get without budgets keeps them all, you get those same purchases. It's proved
  that the step which applies budgets doesn't change a plan that keeps them. That it starts from the
  plan you'd get without budgets is only tested.
- A cap for a year in which no allowed purchase has a payment changes only the table of fiscal years.
  It's proved that the search leaves out those caps, and no others. That the report stays the same is
  only tested, on random portfolios with and without such caps.

**Only tested:**
- Reading the two files. Demand rows that are cut at random are compared with counting the hours,
  and a missing or repeated day has to be refused. So does demand for a service that retired before
  the period, which is tried on both sides of the period's edges.
- Which budgets are refused, and which scenarios a budget with no scenario limits.
- Reading `renews`, which commitments are refused for it, and how renewals are listed and ordered.
  Random portfolios that renew are compared with a model that goes through the months, and with the
  same portfolios with every renewal typed in. Each fiscal year has to owe the same wherever in it
  the period ends.
- Printing "Do not renew". Each renewing commitment of a random portfolio is followed through the
  report, and has to reach either the end of the last fiscal year or a row of that table.
- Printing the report, including each year's spending and each month's idle capacity and rental.
  Reports for random periods of up to 40 months are read back, and compared with a model that goes
  through the hours and the bills. So are the overspent amounts. Scripts also re-bill the printed
  contracts of large plans.
- That the unrounded optimum isn't too low, which would overstate the gap. It's compared with a
  plain linear program, for up to 40 months.
- That "No whole-server plan is cheaper" is printed just when the search says so, and that small
  searches get that far. Plans are compared with trying every plan for up to 4 months, also with caps
  that are within a cent of a purchase, and with a separate search for up to 40.
- That thousands of scenarios' budgets take under 40 seconds, with a gap under 0.05%.
  test/scenarios.py tries five portfolios, and more if it's given seeds. Memory is only measured by hand.
  With up to 14 scenarios, plans from the shortest shortlists are compared with trying every plan, and
  their unrounded optimum with a plain linear program that has every budget.
- That a plan is found at all, with amounts and periods up to the largest allowed.
- That a plan is found when one has 1% to spare in every budget. test/budgets.py tries three hard
  portfolios of six services, and more if it's given seeds. For up to 4 months, both the plan and "no
  plan fits the budgets" are compared with trying every plan. With less to spare, the search may stop
  without a plan, even if the budgets are another plan's printed totals.
