# Reviews

## 2027-01-08, at 6faf3ca
**No bug found.**

### What I tried
A separate script worked out each random portfolio's printed plan again, exactly: its cost, yearly
payments, spending, caps, budgets, renewals and retirements.
- About 2,700 tiny portfolios, many with caps and budgets within a cent of a plan, against trying every
  plan. Every cost and every refusal agreed.
- About 1,100 of up to 50 services and 10 years, with tight limits, identical services and scenarios,
  and stress tests. A few more had up to 200 scenarios. None took over 47 seconds.
- About 1,350 of six services, three scenarios and three years, with budgets 1% above a known plan.
  Each got a plan within 12 seconds.
- About 3,500 with amounts from the smallest allowed to the largest. None crashed.
- A demand file of 7.9 million hourly values, which took a second.
- Odd files: byte-order marks, line endings, UTF-16, repeated keys, doubled content, odd numbers and
  dates, the years 0000 and 9999, control characters in names, links and pipes.

### For the owner to decide
Each of these could hurt a user, though the documents allow it or don't rule it out. Unless it says
otherwise, the input is this portfolio, with the demand row `s,a,2027-01-01,2027-12-31,120`. As it
stands, that buys 5 servers and costs 206,280.00.

    {"first_month": "2027-01", "last_month": "2027-12", "fiscal_year_starts": 1,
     "caps": [{"fiscal_year": 2027, "amount": 5000}], "scenarios": [{"name": "s", "probability": 1}],
     "services": [{"name": "a", "hourly_rate": 0.2,
                   "offers": [{"name": "y", "term_months": 12, "monthly": 80}]}]}

1. **Should the report say when retirement stops a renewal?** Retire the service in 2028-05, and add a
   renewing commitment of 5 servers from 2026-07, for 12 months at 80. Its 2027-07 renewal is left out
   without a word, and the plan spends the room: 4,960.00 of the cap. If it's renewed as usual, FY2027
   commits 7,360.00. This is the open question in NOTES.md.
2. **Should a commitment with no price be refused, as an offer is?** Add one of 100 servers for 2027,
   and forget `monthly`. It's listed at 0.00 and takes nothing off the cap, so the plan still spends
   4,800.00 of that. No document mentions this.
3. **Should demand after a retirement inside the period get a warning?** Mistype `retires` as 2027-01,
   and add a budget of 20,000. Eleven months' demand is dropped, and the year is shown as spending
   17,856.00, within its budget.
4. **Should a year of the period with no cap get a warning?** Mistype the cap's year as 2072. The plan
   commits 115,200.00 in FY2027. Only the table of years shows it, with "no cap" and a row for FY2072.
5. **Should a budget be kept by committing later years' money?** Remove the cap, make the offer 36
   months, and add a budget of 120,000. The cost rises from 210,240.00 to 338,832.00, of which
   218,880.00 falls after the period, where no budget can be given.
6. **Should a plan's own printed totals always give a plan when used as budgets?** README.md calls a
   printed total "always enough", but also lets the search stop with no plan. It did so for 7 of 146
   portfolios with such budgets. For a small case:
   - Plan 2027-01 to 2029-12, with fiscal years from April and caps of 50,000 for FY2027 to FY2029.
     Add a 24-month offer for 1,500 upfront.
   - Give three scenarios, at 0.3, 0.4 and 0.3. Their flat demand starts at 80, 50 and 40 servers, and
     rises each month by 1, 1 and 3.
   - Replace the caps with the report's twelve scenario totals as budgets. The first plan keeps them,
     but after 14 seconds it says "the search stopped early without a plan within the budgets".
7. **Should a demand row that may be incomplete get a warning?** Cut the file short so that it ends in
   `12`, or give 12 and then 23 empty cells. Each is read as 12 servers all year, for 17,064.00.
8. **Should a renewal that's also typed in get a warning?** Add a renewing commitment of 2 servers from
   2026-07, for 12 months at 80, and the same one from 2027-07. Both count, so the plan relies on 2
   servers that don't exist, and loses 960.00 of the cap.
9. **Should the report warn of a budget for part of a year?** Start fiscal years in April, and give
   FY2027 a budget of 60,000. It shows 12,425.60 left, with nine months' rental uncounted. Only the
   "Rental months" column shows it.

README.md's other gaps did no harm in what I tried. Two services over thirty years with budgets took
up to 35 seconds. With a stress test millions of times its budget, the gap was overstated by 12% of the
plan, which was still rightly called the cheapest. I didn't repeat README.md's runs of 9 and 25 minutes.
