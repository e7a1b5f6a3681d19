# Reviews

## 2027-01-08, at 6faf3ca
**No bug found.**

### What I tried
A separate script worked out each random portfolio's printed plan again, exactly: its cost, yearly
payments, spending, caps, budgets, renewals and retirements.
- About 2,700 tiny portfolios, many with caps and budgets within a cent of a plan, against trying every
  plan. Every cost and every refusal agreed.
- About 1,100 of up to 50 services and 10 years, with tight limits, identical services and scenarios,
  and stress tests. A few more had up to 200 scenarios. None took over 47 seconds.
- About 1,350 of six services, three scenarios and three years, with budgets 1% above a known plan.
  Each got a plan within 12 seconds.
- About 3,500 with amounts from the smallest allowed to the largest. None crashed.
- A demand file of 7.9 million hourly values, which took a second.
- Odd files: byte-order marks, line endings, UTF-16, repeated keys, doubled content, odd numbers and
  dates, the years 0000 and 9999, control characters in names, links and pipes.

### For the owner to decide
Each of these could hurt a user, though the documents allow it or don't rule it out. Unless it says
otherwise, the input is this portfolio, with the demand row `s,a,2027-01-01,2027-12-31,120`. As it
stands, that buys 5 servers and costs 206,280.00.

    {"first_month": "2027-01", "last_month": "2027-12", "fiscal_year_starts": 1,
     "caps": [{"fiscal_year": 2027, "amount": 5000}], "scenarios": [{"name": "s", "probability": 1}],
     "services": [{"name": "a", "hourly_rate": 0.2,
                   "offers": [{"name": "y", "term_months": 12, "monthly": 80}]}]}

1. **Should the report say when retirement stops a renewal?** Retire the service in 2028-05, and add a
   renewing commitment of 5 servers from 2026-07, for 12 months at 80. Its 2027-07 renewal is left out
   without a word, and the plan spends the room: 4,960.00 of the cap. If it's renewed as usual, FY2027
   commits 7,360.00. This is the open question in NOTES.md.
2. **Should a commitment with no price be refused, as an offer is?** Add one of 100 servers for 2027,
   and forget `monthly`. It's listed at 0.00 and takes nothing off the cap, so the plan still spends
   4,800.00 of that. No document mentions this.
3. **Should demand after a retirement inside the period get a warning?** Mistype `retires` as 2027-01,
   and add a budget of 20,000. Eleven months' demand is dropped, and the year is shown as spending
   17,856.00, within its budget.
4. **Should a year of the period with no cap get a warning?** Mistype the cap's year as 2072. The plan
   commits 115,200.00 in FY2027. Only the table of years shows it, with "no cap" and a row for FY2072.
5. **Should a budget be kept by committing later years' money?** Remove the cap, make the offer 36
   months, and add a budget of 120,000. The cost rises from 210,240.00 to 338,832.00, of which
   218,880.00 falls after the period, where no budget can be given.
6. **Should a plan's own printed totals always give a plan when used as budgets?** README.md calls a
   printed total "always enough", but also lets the search stop with no plan. It did so for 7 of 146
   portfolios with such budgets. For a small case:
   - Plan 2027-01 to 2029-12, with fiscal years from April and caps of 50,000 for FY2027 to FY2029.
     Add a 24-month offer for 1,500 upfront.
   - Give three scenarios, at 0.3, 0.4 and 0.3. Their flat demand starts at 80, 50 and 40 servers, and
     rises each month by 1, 1 and 3.
   - Replace the caps with the report's twelve scenario totals as budgets. The first plan keeps them,
     but after 14 seconds it says "the search stopped early without a plan within the budgets".
7. **Should a demand row that may be incomplete get a warning?** Cut the file short so that it ends in
   `12`, or give 12 and then 23 empty cells. Each is read as 12 servers all year, for 17,064.00.
8. **Should a renewal that's also typed in get a warning?** Add a renewing commitment of 2 servers from
   2026-07, for 12 months at 80, and the same one from 2027-07. Both count, so the plan relies on 2
   servers that don't exist, and loses 960.00 of the cap.
9. **Should the report warn of a budget for part of a year?** Start fiscal years in April, and give
   FY2027 a budget of 60,000. It shows 12,425.60 left, with nine months' rental uncounted. Only the
   "Rental months" column shows it.

README.md's other gaps did no harm in what I tried. Two services over thirty years with budgets took
up to 35 seconds. With a stress test millions of times its budget, the gap was overstated by 12% of the
plan, which was still rightly called the cheapest. I didn't repeat README.md's runs of 9 and 25 minutes.

## 2027-01-08, at 76a16b5
**One bug found,** in time and memory. I saw no wrong figure.

### Bug: with thousands of scenarios, a yearly budget takes minutes and gigabytes
**Input.** Plan 2027-01 to 2031-12, with fiscal years from January and no caps.
- One service, `a`, rents at 0.2 an hour. It has offers of 12 months at 105 monthly, and 36 at 73.
- There are 2,000 scenarios, `s1` to `s2000`, each at 0.0005, as a simulation might give.
- The budgets for FY2027 to FY2031 are 250,000, 380,000, 420,000, 620,000 and 750,000, with no `scenario`.
- This prints the demand:

      print("scenario,service,from,to")
      for i in range(1, 2001):
          for y in range(1, 6):
              print(f"s{i},a,{2026 + y}-01-01,{2026 + y}-12-31,{100 + 100 * y * i // 2000}")

**The right answer** is a plan within seconds. No scenario ever needs more servers than `s2000`, so
adding `"scenario": "s2000"` to each budget allows exactly the same plans. Written that way, it takes
17 seconds and 29 MB. With no budgets, it takes a second. README.md puts no limit on this work, but it
warns only of many services, long periods and tight caps, and not of many scenarios.

**The program** took 200 seconds and 1.6 GB, for a plan that's 71.99 dearer. Two other inputs did worse:
- With 2,000 scenarios whose demand drifts at random each month, and each year's budget 3% under its
  worst total, it had printed nothing when I stopped it after 23 minutes. Other jobs shared the machine.
  Budgeting only each year's worst scenario took 19 seconds, and that plan kept all of the budgets.
- With 5,000 in place of 2,000 above, and budgets of 1,000,000 that the usual plan already keeps, it took
  9.7 GB, against 73 MB without them. At that rate 10,000 need nearly 40 GB, so I didn't try them.

### What I tried
- Budgets from 40% to 150% of the worst scenario's spending, on 17 portfolios of up to 2,000 scenarios,
  30 services or 15 years. Apart from the run above, each plan took under 90 seconds, and each "no plan
  fits the budgets" took 10 at most.
- 138 portfolios of up to 20 services, 8 scenarios and 7 years, with seasons, jumps and few servers, and
  budgets 1% or 3% above a known plan. Each got a plan.
- Reversing their services, offers and scenarios, wherever the search stopped early. The unrounded
  optimum stayed within two cents, and the plan's cost within 0.2%.
- Dropping one server from each of their plans. That improved two plans with caps alone, by under 33.00
  in over 23 million. Both reports said that the search stopped early.
- Nulls, quoted and overflowing numbers, stray quotes, dates with times, a repeated header, names with
  commas and line breaks, wrong arguments and a closed output. Each was read rightly or refused.

### For the owner to decide
These start from the first review's portfolio and demand row.

10. **Should a cap leave room for a renewal that starts just after the period?** Start fiscal years in
    April, and cap FY2027 to FY2029 at 5,000 each. Add a renewing commitment of 2 servers from 2027-01,
    for 12 months at 960 upfront. The plan commits 4,320.00 in FY2028, and shows 680.00 left. The
    renewal in 2028-01 then takes that year to 6,240.00. The ticket asks for it to be left out, but the
    report doesn't say that the cap's year has one to come.
11. **Should a week with a blank weekend be refused?** Remove the cap, and make the offer 120 monthly.
    Give the row 120 values of 120, and then 48 empty cells. It's read as five days that repeat with no
    weekend, and the plan commits 172,800.00. With zeros in those cells, it buys nothing and costs
    150,336.00. This is like question 7, but the row is complete.
12. **Should a commitment that ended long before the period get a warning?** Add one of 4 servers for
    12 months at 80, and mistype its start of 2027-01 as 2017-01. The plan spends 4,800.00 of the cap,
    so FY2027 really commits 8,640.00. Only the dates in the report's tables show it.
