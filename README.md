# Hosting Commitment Planner

A department can rent servers by the hour, or commit to them for years at a discount. This command
tells its budget officer what to commit to, and when. It finds the cheapest mix of the two across
uncertain demand, within each fiscal year's limits on spending.

## A first plan
A plan takes two files. The *portfolio* has the period, the prices and the limits, and the *demand* has
the servers that are needed in each hour. To plan the example, run this in the project's folder:

    stet build -o out/planner
    out/planner example/portfolio.json example/demand.csv

The report begins like this:

    Expected cost, apart from existing commitments
      New contracts      39,269.20
      Hourly rental      27,058.48
      This plan          66,327.68
      Unrounded optimum  66,192.63
      Gap                   135.05   0.20%
      Buying nothing     93,653.30
      Saving             27,325.62  29.18%
      No whole-server plan is cheaper.

    Purchase calendar
      Start    End      Service  Contract  Servers    Upfront  Monthly      Total
      2027-04  2029-03  portal   2-year         15  12,600.00   525.60  25,214.40
      2027-04  2028-03  archive  1-year          5   8,755.00     0.00   8,755.00
      2028-02  2029-01  portal   1-year          2       0.00   176.66   2,119.92
      2028-04  2029-03  portal   1-year          3       0.00   264.99   3,179.88

The *unrounded optimum* is what the cheapest plan would cost if servers came in fractions. The *gap* is
what this plan costs above that, and so the most that a better plan could save. The rest of the report,
in [example/plan.txt](example/plan.txt), gives each fiscal year's payments and spending, and the
expected idle capacity.

To make your own plan, copy the example's two files and change them as the next two sections describe.
[Renewals](#renewals) and [budgets](#budgets) are optional.

| Exit code | Meaning |
|-|-|
| 0 | It printed a plan. |
| 1 | Existing commitments and their renewals already exceed a cap, or it has no plan within the budgets. |
| 2 | There is a mistake in the input. |
| 3 | The report couldn't be written. |
| 141 | The report's reader closed the pipe. |

## The portfolio
The portfolio is a JSON file, like [example/portfolio.json](example/portfolio.json). Unknown names are
refused.

| Name | Meaning |
|-|-|
| `first_month`, `last_month` | The planning period, such as `"2027-04"`. A purchase may start in any of its months. |
| `fiscal_year_starts` | A month from 1 to 12. A fiscal year is named for the calendar year in which it ends. |
| `caps` | Limits on committed payments. Each has a `fiscal_year` and an `amount`. A year that's left out has no cap. Hourly rental doesn't count toward a cap. |
| `budgets` | Optional limits on the whole bill. See [Budgets](#budgets). |
| `scenarios` | The ways that demand may turn out. Each has a `name` and a `probability`. The probabilities add up to exactly 1. |
| `services` | Each has a `name` and an `hourly_rate`. It may have `offers`, `commitments` and `retires`, its last month in service. |
| an offer | A `name`, `term_months`, and prices per server: `upfront`, due in the first month, `monthly`, or both. |
| a commitment | An existing contract. It has an offer's fields, with `servers`, its `start` month, and perhaps `renews`. See [Renewals](#renewals). |

Prices, caps and budgets have up to 2 decimal places, and rates and probabilities up to 6. The most
that's allowed is 600 months for a period or a term, 1,000,000 servers, 10,000,000 for a price, 10,000
for an hourly rate, and 1,000,000,000,000 for a cap or a budget.

A commitment that gives neither `upfront` nor `monthly` is refused. If it's free, write a price of 0.

**A plan can commit money in years after the period.** A new contract may outlast the period, so a
one-year plan with one cap can buy three-year contracts. To limit those later years, give them caps too.

Existing commitments and renewals have to fit every cap, past or future. Apart from that, a cap for a
year in which no allowed purchase could have a payment changes only the report's table of fiscal years.

To catch a mistyped year, a cap or a commitment's start is refused if its fiscal year is more than 50
before that of `first_month`, or more than 50 after that of `last_month`. That doesn't apply to
`retires`, and a nearer slip, such as 2072 for 2027, isn't caught.

## The demand
The demand is a CSV file, like [example/demand.csv](example/demand.csv). Its header begins with
`scenario,service,from,to`. Each row has those four cells, and then the whole servers needed in each
hour from midnight on `from`. The values repeat until the end of the day `to`, so a row can hold one
value for flat demand, 24 for a typical day, 168 for a typical week, or another number of whole days.
Here the archive needs 5 servers around the clock in one scenario, and 7 in the other:

    scenario,service,from,to,servers
    steady,archive,2027-04-01,2028-06-30,5
    growth,archive,2027-04-01,2028-06-30,7

**Two to six days' values may not repeat,** since they may be a week whose weekend was left blank. So a
row with 48, 72, 96, 120 or 144 values is refused if its days have more hours than that, whether or not
empty cells follow. Give the whole week, with 0 for each hour that needs no servers.

Every scenario has to cover each service's days exactly once, until the period ends or the service
retires. Other days are ignored, with one exception that catches a mistyped `retires`. If a service
retired before `first_month`, a row for it is refused if it covers any day of the period and has any
value above zero. Such a service is otherwise accepted, since you may still be paying for it.

## Renewals
Give a commitment `"renews": true` if you renew it as a matter of course. It's false if left out.

    {"name": "support deal", "servers": 3, "start": "2027-06", "term_months": 3,
     "upfront": 60.01, "monthly": 80, "renews": true}

A *renewal* starts in the month after the contract ends, with the same name, servers, term and prices.
Its upfront price is due again, and it renews in turn. Each one that starts by the end of the fiscal
year that holds `last_month` counts, with all of its payments, even those after that. The report lists
them under "Renewals".

- Renewals serve demand, and their payments count toward caps, spending and budgets. The message that
  existing commitments exceed a cap includes them in its sum.
- The planner doesn't choose them, so they aren't in the purchase calendar or the summary's costs.
  "Buying nothing" still has their servers.
- Demand, purchases and the table of idle capacity stop at `last_month`, even if renewals go on.
- Give the commitment's current term. It's refused if its first renewal would start before
  `first_month`.
- Remove any renewals of it that you typed in before, or you'll be counted as holding both.

**A later year's cap leaves no room for later renewals.** Those that start after the period's last
fiscal year aren't counted, so take them off the caps that you give for the years after it.

**Renewals stop before the first that would run past the service's retirement month,** since no new
contract may. That one counts nowhere, and the plan may spend its money on something else. So if it
would otherwise have counted, the report lists it under "Do not renew", even if it starts after the
retirement month. If it will be signed anyway, give it as a commitment of its own.

## Budgets
A cap limits what's committed, and a budget limits the whole bill. A scenario's *spending* in a fiscal
year is that whole year's committed payments, old, renewed and new, plus the scenario's hourly rental
in the year's months inside the period. Every report lists it. In that table rental is rounded up to the
cent, so a printed total is always enough as a budget.

Each budget has a `fiscal_year`, an `amount`, and perhaps a `scenario`. To try some, add these to
the example's portfolio, before `"scenarios"`:

    "budgets": [
      {"fiscal_year": 2028, "amount": 50000},
      {"fiscal_year": 2029, "amount": 25000},
      {"fiscal_year": 2029, "scenario": "growth", "amount": 38000}
    ],

The plan above would spend 38,579.99 in FY2029 if demand grew, so two contracts now start later:

    Spending by fiscal year and scenario
      Year    Rental months       Scenario    Committed     Rental      Total     Budget       Left
      ...
      FY2029  2028-04 to 2029-03  steady      11,253.68   9,314.31  20,567.99  25,000.00   4,432.01
      FY2029  2028-04 to 2029-03  growth      11,253.68  26,583.75  37,837.43  38,000.00     162.57
      FY2029  2028-04 to 2029-03  (expected)  11,253.68  14,495.14  25,748.82

- A budget with no `scenario` limits each scenario that has none of its own for that year. Scenarios
  with probability 0 count too, so they can be stress tests. Spending may equal its budget.
- A budget is refused if its year has no month in the period or its scenario is unknown. So are two
  for one year with the same scenario, or both with none.
- If the plan that you'd get without budgets keeps them all, you get those same purchases.
- A budget may call for contracts that don't pay off on average. So where buying nothing breaks a
  budget, the saving may be negative. Such a contract may run on after the period, where only caps
  limit it.

**Where the period covers only part of a fiscal year, take the other months' rental off its budget.**
The planner counts all twelve months' committed payments, but knows of no demand outside the period.

If there's no plan, it prints no report, and lists what the plan without budgets overspends. With
36000 in place of 38000 above, it says:

    planner: no plan fits the budgets
    planner: the plan without budgets overspends in FY2029, growth, by 2,579.99

If the first line is "the search stopped early without a plan within the budgets", one may exist.

## How it plans
Each month's hours become an expected cost curve. The planner finds the unrounded optimum within the
caps and budgets, rounds it to whole servers, and searches for a better rounding for a few seconds'
worth of steps. The report says if that search stopped early.

It plans without budgets first. If that plan breaks one, it searches again with them, and keeps going
for longer while it has no plan. With over 1,000 budgets, counting one for each year and scenario, it
starts with a *shortlist* of each year's tightest, and adds more until its answer keeps them all. So
every scenario's budget counts, toward the unrounded optimum too.

Payments are exact. Expected amounts are rounded only as they're printed, so the months' rental may
differ from its total by some cents. The unrounded optimum errs low. In tests, that's by up to a cent
or about one part in ten billion of the cost of buying nothing. It can be much lower if buying nothing
would spend many thousands of times a budget.

Most plans take seconds. On the test machine, fifty services over five years took about 5 seconds, and
binding budgets for six services or for 2,000 scenarios took about 10, all in under 100 MB. Finding the
unrounded optimum has no work limit, so many services, long periods and tight limits can take minutes.
Fifty capped years took about one, thirty years with budgets took two, and two thousand services took
four and 1.4 GB. A thousand commitments that each renew monthly for fifty years took 740 MB.

## What's proved, and what isn't
### Proved
These hold for any portfolio and monthly demand, once they've been read from the files:
- Every purchase is *allowed*: it's a whole number of servers on one of its service's offers, starts
  inside the period, and ends no later than the service's retirement month.
- Each renewal starts in the month after the contract that it follows ends, with the same servers, term
  and prices. Renewals go on until the next would start after the period's last fiscal year or run
  past retirement.
- If retirement stops a commitment's renewals by the end of that year, the first that it stops is
  found, and no other.
- Each existing commitment and each renewal counts toward the caps and budgets exactly once.
- A fiscal year's total is the sum of the contracts' bills in that year, and a contract's years add up
  to its whole price, to the cent. No year with a payment or a cap is left out or repeated.
- The plan's cost is the whole price of its purchases, plus the expected rental for the demand that no
  contract serves. It's never more than the cost of buying nothing, unless buying nothing breaks a
  budget.
- No allowed purchases within the caps and budgets cost less than the unrounded optimum. So no plan
  could save more than the gap, even if the search stopped early.
- If a plan is called the cheapest, no allowed purchases within the caps and budgets save a cent on it.
- There is no plan if existing commitments and renewals exceed a cap. Otherwise, a plan can only be
  refused if buying nothing breaks a budget.
- If the planner is certain that no plan fits the budgets, no allowed purchases keep both the caps and
  the budgets.
- No cap, and no commitment's start, is accepted more than 50 fiscal years from the period.

The proofs stop at the plan's exact figures, before they're rounded and printed. They cover the runs
that finish, so they don't rule out a crash or an endless search. The claims on `make` in
src/plan.stet are the place to start. src/costs.stet defines cost and spending, and src/proofs/ has
the longer arguments.

### Checked on every run
A plan's payments, old, renewed and new, are within each cap, and its exact
spending is within each budget. Both checks are proved to pass exactly the contracts that fit. If the
optimizer ever broke a cap or a budget, the program would stop without a plan.

### Proved in part
- Every hour of every scenario counts once, at its probability. A month's rented and idle hours are
  proved right for the demand that was counted in it. Putting each row's hours in their months, and
  weighting the scenarios by probability, are only tested. Every expected cost above relies on both.
- If the plan that you'd get without budgets keeps them all, you get those same purchases. It's proved
  that the step which applies budgets doesn't change a plan that keeps them. That it starts from the
  plan you'd get without budgets is only tested.
- A cap for a year in which no allowed purchase has a payment changes only the table of fiscal years.
  It's proved that the search leaves out those caps, and no others. That the report stays the same is
  only tested, on random portfolios with and without such caps.

### Only tested
- Reading the two files is only tested. That includes which rows, commitments and budgets are refused,
  which commitments renew, and which scenarios a budget with no scenario limits.
- Printing the report is only tested. Reports for random periods of up to 40 months are read back, and
  compared with a slow model that goes through the hours and the bills. That covers renewals, "Do not
  renew", spending and idle capacity, and the overspent amounts are compared too. Scripts re-bill the
  printed contracts of large plans.
- The unrounded optimum shouldn't be too low, which would overstate the gap. It's compared with a plain
  linear program for up to 40 months, also when the search has a shortlist.
- "No whole-server plan is cheaper" should be printed just when the search says so, and small searches
  should get that far. Plans, and "no plan fits the budgets", are compared with trying every plan for up
  to 4 months. Plans with caps alone are also compared with a separate search for up to 40.
- A plan should be found with amounts and periods up to the largest allowed, and whenever one has 1% to
  spare in every budget. With less to spare, the search may stop without a plan, even if the budgets
  are another plan's printed totals.
- Budgets for thousands of scenarios should take under 40 seconds, with a gap under 0.05%. Memory is
  only measured by hand.

To check all of this, run `stet prove --thorough` and then `stet test --thorough --scripts`. The scripts
test/budgets.py and test/scenarios.py try more portfolios if they're given seeds, and slow/longest.sh
tries the longest period. [NOTES.md](NOTES.md) has the finer rules.
